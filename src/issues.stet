// After an article, a shorthand can mean just the same periodical, as in "Ibid., 92 (1987): 14" or
// "Bell, loc. cit., May 5, 1920, 7". This reads the issue that it names, and compares that with the
// article's.
import ./dates { Date }
import ./locators { Locator }
import ./tokens { Passage }
import ./vocabulary
import ./works { Publication }

pub data Issue {
  date: Date,
  is_of_journal: Bool,  // Its date has a number with it, or is a month that stands for the issue.
  numbers: List<Text> = [],  // Its volume and number, if a later page shows that they aren't pages.
  locator: Locator = Locator {},  // What's written after its date.
}

pub fn Issue.differs_from(self, earlier: Publication) -> Bool {
  has_other_date = @date.differs_from(earlier.date)
  if @date.is_day() and earlier.date.is_day() {
    return has_other_date or @date.is_in_figures or earlier.date.is_in_figures
  }

  earlier.kind is :article(numbers)
    and @is_of_journal
    and (has_other_date or not @numbers.all(number => numbers.has(number)))
}

// Says whether this is the earlier article's own issue, and has a page after it.
pub fn Issue.gives_page_of(self, earlier: Publication) -> Bool {
  is_comparable = @is_of_journal or (@date.is_day() and earlier.date.is_day())
  @locator.pages is not none
    and earlier.kind is :article(_)
    and is_comparable
    and not @differs_from(earlier)
}

// Says whether what's written names a volume that this essay isn't in. `cited_in` is the last that
// it was cited in.
pub fn leaves_essay(written: Locator, earlier: Publication, cited_in: Text?) -> Bool {
  :essay(collection) = earlier.kind else return false
  known = [collection.volume, cited_in].filter_map(volume => volume)
  not known.is_empty() and known.all(volume => written.leaves(volume))
}

// The same for a journal's article. A newspaper's sections are written like volumes, as in "2:14",
// and a roman numeral is more likely a part of the article, unless the journal is numbered in them.
pub fn leaves_article(written: Locator, earlier: Publication) -> Bool {
  :article(numbers) = earlier.kind else return false
  volume = written.volume else return false
  not earlier.date.is_day()
    and (volume.to_int() is not none or numbers.any(number => not number[0].is_digit()))
    and not numbers.any(number => locators.is_same_number(number, volume))
}

// from..place_end is what was read as the shorthand's pages. Returns the issue that's named in
// those or just after them, with the position after it and its page.
pub fn read(passage: Passage, from: Int, place_end: Int) -> (Issue, Int)? {
  var at = from, numbers = List<Text>(), last = passage.skip_comma(place_end)
  if locators.is_large_roman(passage, last) { last += 1 }
  while at <= last {
    if is_date_alone(passage, at) { return read_in_parenthesis(passage, at, numbers) }

    if dates.read(passage, at) is some((date, end)) and (date.month is not none or date.is_day()) {
      (locator, pages_end) = read_pages(passage, end)
      is_prose = locators.runs_into_prose(passage, pages_end)
        or (date.year is none and passage.kind(pages_end) == :word)
      if end > place_end and is_prose { return none }  // As in "Ibid. May 5 was quiet."

      is_of_journal = not date.is_day() and at == passage.skip_comma(from)
      return (Issue { date, is_of_journal, locator }, pages_end)
    }

    if locators.is_issue_number(passage, at) { numbers.push(passage.key(at)) }
    at = passage.skip_group(at)
  }

  none
}

// "(1987)" and "(May 5, 1920)" can date an issue, but "(repr. 1987)" doesn't.
fn is_date_alone(passage: Passage, opener: Int) -> Bool {
  closer = passage.closer(opener) else return false
  for at in opener + 1..closer {
    is_date_word = passage.is_number(at) or vocabulary.months.has(passage.key(at))
    if passage.kind(at) == :word and not is_date_word { return false }
  }

  passage.kind(opener) == :parenthesis
}

fn read_in_parenthesis(passage: Passage, opener: Int, numbers: [Text]) -> (Issue, Int)? {
  date = try dates.in_parenthesis(passage, opener)
  date_end = passage.skip_group(opener)
  (locator, end) = read_pages(passage, works.skip_law_journal(passage, date_end))
  has_pages = end > date_end
  is_of_journal = has_pages or not numbers.is_empty() or date.month is not none
  (Issue { date, is_of_journal, numbers: if has_pages { copy numbers } else { [] }, locator }, end)
}

fn read_pages(passage: Passage, from: Int) -> (Locator, Int) {
  locators.read(passage, from) else (Locator {}, from)
}
