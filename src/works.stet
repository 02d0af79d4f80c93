// A work, as its full citation describes it.
part imprints, law_style

import unicode
import ./authors { Authors }
import ./credits
import ./dates { Date }
import ./locators { Locator }
import ./titles { Title }
import ./tokens { Passage }
import ./vocabulary

pub data Work {
  authors: Authors?,
  publication: Publication,
  // If it has no authors, those of the citations that it's been listed after.
  possible_authors: List<Authors> = [],
  abbreviations: List<Text> = [],  // The spellings of those that the bibliography gives it.
}

// Returns the book that an abbreviation stands for, if that isn't an entry. With no authors and no
// title, nothing but its abbreviations can fit it.
pub fn Work.known_only_as(wording: Str) -> Work {
  passage = Passage(wording)
  publication = Publication {
    wording: unicode.words(wording).join(" "),
    title: [],
    main_title: titles.keywords(passage, 0, passage.size()),
    everything: [],
    date: Date {},
    years: [],
    is_dated_in_parentheses: false,
    kind: :book,
    is_only_named: true,
  }

  Work { authors: none, publication }
}

// All that a full citation says between its authors and its pages.
pub data Publication {
  // Such as ", ed." or " (eds)". It stays with the work, since idem doesn't repeat it.
  role: Text = "",
  wording: Text,
  title: List<Text>,       // These three are keywords.
  main_title: List<Text>,  // The title without its subtitle.
  everything: List<Text>,
  // An entry's period may show that its main title ends sooner than in a note, as before a series.
  // And a year before the imprint may be part of the main title, or not.
  set_off_title: List<Text>? = none,
  nickname: List<Text> = [],  // The keywords of a "hereafter cited as".
  date: Date,
  years: List<Int>,               // All those in its date, such as a reprint's.
  earlier_years: List<Int> = [],  // Those that would be its date, if no imprint followed them.
  is_dated_in_parentheses: Bool,
  kind: Kind,
  is_set_as_book: Bool = false,  // Its title is in italics, or is plain and has an imprint.
  periodical: List<Text> = [],   // The keywords of its name, if only a date follows that.
  is_only_named: Bool = false,   // It's an abbreviation's wording, which wasn't read as a citation.
}

inline fn Publication.has_title_of(self, other: Publication) -> Bool {
  @main_title == other.main_title
    or (@set_off_title is some(title) and title == other.main_title)
    or (other.set_off_title is some(title) and title == @main_title)
}

// One's words can all be among the other's, as with "The Times" and "New York Times", and yet not
// be fewer details of the same thing.
fn Publication.rules_out(self, other: Publication) -> Bool {
  (@kind is :book and @is_set_as_book and other.kind is not :book)
    or (not @periodical.is_empty() and @periodical.size < other.periodical.size)
}

// "Ethic (1905)" has fewer words than each translation that gives that year, but is none of them.
fn Publication.is_original_of(self, other: Publication) -> Bool {
  @years != other.years
    and not @years.is_empty()
    and @years.all(year => other.earlier_years.has(year))
}

pub fn Publication.has_year(self, year: Int) -> Bool {
  @years.has(year) or @earlier_years.has(year)
}

pub type Kind =
  | book
  | essay(Collection)
  | article(numbers: List<Text>)  // It's in a periodical, whose volume and issue are among these.

// A book, as it's written after an essay's "in".
pub data Collection {
  wording: Text,
  keywords: List<Text>,
  main_title: List<Text>? = none,  // It's only known if the book was cited by itself.
  volume: Text? = none,            // If the wording is that of just one volume.
}

// Its editors may come before its title or after it, so the order of the words doesn't matter.
fn Collection.is_same_as(self, other: Collection) -> Bool {
  titles_differ =
    @main_title is not none and other.main_title is not none and @main_title != other.main_title
  not titles_differ and (@has_all_of(other) or other.has_all_of(self))
}

fn Collection.has_all_of(self, other: Collection) -> Bool {
  other.keywords.all(word => {
    is_initial = word.char_count() == 1 and not word[0].is_digit() and word != "i"
    is_role = word == "edited" or vocabulary.editor_roles.has(word.trim_suffix("."))
    is_role or @keywords.any(ours => ours == word or (is_initial and ours.starts_with(word)))
  })
}

// Returns the book that an essay is in, if it's cited as being in this work.
pub fn Work.collection(self) -> Collection? {
  claim match @publication.kind {
    :book => result is some(collection) and collection.wording == @wording()
    :essay(collection) => result == collection
    :article(_) => result is none
  }

  match @publication.kind {
    :book => {
      wording = @wording()
      passage = Passage(wording)
      keywords = titles.keywords(passage, 0, passage.size())
      Collection { wording, keywords, main_title: @publication.main_title }
    }
    :essay(collection) => collection
    :article(_) => none
  }
}

// Says whether both are essays in one book, and the other's author and title fit this one.
pub fn Work.is_same_essay_as(self, other: Work) -> Bool {
  @publication.kind is :essay(ours)
    and other.publication.kind is :essay(theirs)
    and @may_be_by(other.authors)
    and (titles.is_shortening(other.publication.title, @publication.title) or @is_same_as(other))
    and ours.is_same_as(theirs)
}

pub fn Work.is_by(self, named: Authors?) -> Bool {
  @authors is some(ours) and named is some(theirs) and ours.agrees_with(theirs)
}

pub fn Work.may_be_by(self, named: Authors?) -> Bool {
  theirs = named else return false
  if @authors is some(ours) { return ours.agrees_with(theirs) }
  @possible_authors.any(ours => ours.agrees_with(theirs))
}

// Returns the possible author that this name fits.
pub fn Work.possible_author(self, named: Authors?) -> Authors? {
  theirs = try named
  try @possible_authors.first_where(ours => ours.agrees_with(theirs))
}

// A collection is often named after one of its essays.
fn Work.is_title_essay_of(self, book: Work) -> Bool {
  @publication.kind is :essay(collection)
    and book.publication.kind is :book
    and titles.is_shortening(book.publication.everything, collection.keywords)
}

pub fn Work.wording(self) -> Text {
  authors = @authors else return @publication.wording
  "{authors.wording}{@publication.role}, {@publication.wording}"
}

// Books often cite a work in full again in each chapter, perhaps with fewer details. Another
// edition has another year, and so counts as another work. `other` is the later citation's.
pub inline fn Work.is_same_as(self, other: Work) -> Bool {
  claim if self == other { result }

  @publication.has_title_of(other.publication) and @has_details_of(other)
}

// This is kept apart so that the test of the title, which most works fail, costs no call.
fn Work.has_details_of(self, other: Work) -> Bool {
  if @publication.is_only_named or other.publication.is_only_named {
    return @publication == other.publication
  }

  if @is_title_essay_of(other) or other.is_title_essay_of(self) { return false }
  if @publication.is_original_of(other.publication) { return false }
  if @publication.rules_out(other.publication) or other.publication.rules_out(@publication) {
    return false
  }

  authors_agree = if other.authors is none {
    @authors is none or other.may_be_by(@authors)
  } else {
    @may_be_by(other.authors)
  }

  (ours, theirs) = (@publication.everything[..], other.publication.everything[..])
  authors_agree and (titles.is_shortening(ours, theirs) or titles.is_shortening(theirs, ours))
}

// How a full citation gives its date. The earlier ones are less easily mistaken for prose.
pub type Dating =
  | imprint      // (London, 1963)
  | parenthesis  // (1963)
  | bare         // , London, 1963

pub data Reading {
  publication: Publication,
  dating: Dating,
  locator: Locator,  // What's given before the date, as in "Title, vol. 2 (London, 1963)".
  may_be_shortened: Bool,
  end: Int,
}

// Where the parts of a publication are. A locator may stand in details_end..rest_at(), and is no
// part of the work.
type Layout {
  title_end: Int,
  details_end: Int,
  locator: Locator = Locator {},
  editor_at: Int? = none,  // Where an editor or an edition comes between the locator and the date.
  date_at: Int,  // These two are those of the first year, even if an imprint follows that.
  dating: Dating,
  // "Diary, 45 (1666)" could be a short title, a page and a remark.
  may_be_shortened: Bool = false,
}

fn Layout.rest_at(self) -> Int { @editor_at else @date_at }

// These two leave out the locator.
fn Layout.wording(self, passage: Passage, from: Int, to: Int) -> Text {
  if @details_end == @date_at { return passage.wording(from, to) }

  gap = if @editor_at is none { " " } else { ", " }
  passage.wording(from, @details_end) + gap + passage.wording(@rest_at(), to)
}

fn Layout.keywords(self, passage: Passage, from: Int, to: Int) -> List<Text> {
  if @details_end == @date_at { return titles.keywords(passage, from, to) }
  titles.keywords(passage, from, @details_end) + titles.keywords(passage, @rest_at(), to)
}

// Reads the details that follow a title, as far as the date. With no date, it's not a full
// citation.
pub fn read(passage: Passage, title: Title) -> Reading? {
  found = find_date(passage, title)
  layout = law_layout(passage, title, found) else usual_layout(passage, title, try found)
  read_laid_out(passage, title, layout)
}

// The same for a bibliography's entry, whose date is known. Only a law review's article has pages
// before that.
pub fn read_dated(passage: Passage, title: Title, last_date: (Int, Dating)) -> Reading {
  date = if find_date(passage, title) is some(first)
      and imprint_after(passage, first.0)?.at == last_date.0 {
    first
  } else {
    last_date
  }

  is_law_article = skip_first_page(passage, title) is not none
  law = if is_law_article { law_layout(passage, title, date) } else { none }
  read_laid_out(passage, title, law else usual_layout(passage, title, date))
}

fn read_laid_out(passage: Passage, title: Title, layout: Layout) -> Reading {
  Layout { title_end, locator, may_be_shortened, .. } = layout
  imprint = imprint_after(passage, layout.date_at)
  date_at = imprint?.at else layout.date_at
  dating: Dating = if imprint is none { layout.dating } else { :imprint }
  date_end = passage.skip_group(date_at)
  end = if title.style == :quoted { skip_law_journal(passage, date_end) } else { date_end }

  date = read_date(passage, date_at)
  kind = kind_of(passage, title, layout, (date, dating), end)
  long_title_end = if imprint is some(later) and follows_title(passage, title_end, layout.date_at) {
    later.title_end
  } else {
    title_end
  }

  publication = Publication {
    wording: layout.wording(passage, title.start, end),
    title: titles.keywords(passage, title.start, long_title_end),
    main_title: main_keywords(passage, title.start, title_end),
    set_off_title: if long_title_end > title_end {
      main_keywords(passage, title.start, long_title_end)
    } else {
      none
    },
    everything: layout.keywords(passage, title.start, end),
    // A reprinted article is still in the same issue.
    date: if kind is :article(_) and imprint is not none {
      read_date(passage, layout.date_at)
    } else {
      date
    },
    years: years_in(passage, date_at, date_end),
    earlier_years: years_in(passage, layout.date_at, date_at),
    is_dated_in_parentheses: dating != :bare,
    kind,
    is_set_as_book: title.style == :italic or (title.style != :quoted and dating == :imprint),
    periodical: if kind is :article(_) {
      periodical_name(passage, title, layout.date_at)
    } else {
      []
    },
  }

  Reading { publication, dating, locator, may_be_shortened, end }
}

// Takes a bare date's year, or the parenthesis that holds a date.
fn read_date(passage: Passage, at: Int) -> Date {
  if passage.kind(at) == :parenthesis { return dates.in_parenthesis(passage, at) else Date {} }
  dates.ending_at(passage, at) else Date {}
}

fn follows_title(passage: Passage, title_end: Int, year_at: Int) -> Bool {
  next = passage.skip_comma(title_end)
  next == year_at or dates.read(passage, next)?.1 == year_at + 1
}

fn main_keywords(passage: Passage, from: Int, to: Int) -> List<Text> {
  titles.keywords(passage, from, subtitle_at(passage, from, to))
}

fn years_in(passage: Passage, from: Int, to: Int) -> List<Int> {
  var years = List<Int>()
  for at in from..to {
    if dates.is_year(passage, at) and passage.key(at).to_int() is some(year) { years.push(year) }
  }

  years
}

fn usual_layout(passage: Passage, title: Title, date: (Int, Dating)) -> Layout {
  (date_at, dating) = date

  // Nothing marks the end of a plain title in "Title, London, 1963".
  is_place_in_title = dating == :bare
    and not title.is_marked()
    and date_at == title.end + 1
    and imprint_after(passage, date_at) is none
  place_comma = if is_place_in_title { last_comma(passage, title) } else { none }
  layout = Layout { title_end: place_comma else title.end, details_end: date_at, date_at, dating }

  if title.style == :quoted { return layout }

  if passage.kind(title.end) == :comma
      and locators.read_volume(passage, title.end + 1) is some((volume, volume_end))
      and passage.kind(volume_end) == :comma
      and volume_end + 1 < date_at
      and credits.may_begin(passage, volume_end + 1) {
    return Layout {
      ..layout,
      details_end: title.end,
      locator: Locator { volume },
      editor_at: volume_end + 1,
    }
  }

  volume_comma = date_at - 3
  if passage.kind(volume_comma) == :comma
      and locators.read_volume(passage, volume_comma + 1) is some((volume, volume_end))
      and volume_end == date_at {
    return Layout { ..layout, details_end: volume_comma, locator: Locator { volume } }
  }

  layout
}

fn kind_of(
  passage: Passage,
  title: Title,
  layout: Layout,
  dated: (Date, Dating),
  end: Int,
) -> Kind {
  (date, dating) = dated
  year_end = passage.skip_group(layout.date_at)
  book_at = collection_at(passage, title, layout.details_end)
  is_collected = book_at is not none
  is_quoted = title.style == :quoted
  names_journal = is_quoted
    and not is_collected
    and (layout.date_at > passage.skip_comma(title.end)
      or skip_law_journal(passage, year_end) > year_end)
  is_dated_as_issue =
    dating != :imprint and (date.day is not none or (date.month is not none and is_collected))
  is_article = names_journal
    or is_dated_as_issue
    or skip_first_page(passage, title) is not none
    or is_numbered_as_issue(passage, title, layout)
  if not is_article {
    from = book_at else return :book
    wording = layout.wording(passage, from, end)
    keywords = layout.keywords(passage, from, end)
    return :essay(Collection {
      wording,
      keywords,
      volume: volume_in(passage, from, layout.details_end),
    })
  }

  var numbers = List<Text>()
  for at in title.start..end {
    if locators.is_issue_number(passage, at) { numbers.push(passage.key(at)) }
  }

  :article(numbers)
}

// Finds the volume of "Works, vol. 3", "vol. 3 of Works" or "Works, iii", but not of "Works, 6
// vols.".
fn volume_in(passage: Passage, from: Int, to: Int) -> Text? {
  for at in from..to {
    is_marker = passage.key(at) != "vols" and vocabulary.volume_markers.has(passage.key(at))
    if is_marker and locators.read_volume(passage, at) is some((volume, _)) { return volume }
  }

  is_numeral = passage.kind(to - 2) == :comma and locators.is_roman(passage, to - 1)
  if is_numeral { passage.wording(to - 1, to) } else { none }
}

// Only its name tells one newspaper from another on a given day. A journal has its volume too, so
// its name may be cut short, and none is returned.
fn periodical_name(passage: Passage, title: Title, date_at: Int) -> List<Text> {
  start = passage.skip_comma(title.end)
  var end = start
  while end < date_at and passage.kind(end) != :comma and dates.read(passage, end) is none {
    if passage.is_number(end) { return [] }
    end += 1
  }

  next = passage.skip_comma(end)
  has_volume = dates.read(passage, next) is none
    and (locators.is_issue_number(passage, next)
      or vocabulary.volume_markers.has(passage.key(next)))
  if has_volume { [] } else { titles.keywords(passage, start, end) }
}

// "Gender, AHR 91 (1986)" has a journal's number before its date. "Catch 22 (1961)", "Rome 300–600
// (1961)" and "Rome, vol. 2 (1961)" don't, unless a colon leads on to the page.
fn is_numbered_as_issue(passage: Passage, title: Title, layout: Layout) -> Bool {
  at = layout.date_at - 1
  if layout.dating != :parenthesis or not locators.is_issue_number(passage, at) { return false }
  if at < layout.title_end and last_comma(passage, title) is none { return false }
  if passage.kind(skip_date(passage, layout.date_at)) == :colon { return true }
  if layout.details_end < layout.date_at or passage.is_italic(at) { return false }

  is_name = passage.is_capitalized(at) and passage.kind(at - 1) != :comma  // As in "Henry VIII".
  not is_name
    and not dates.is_year(passage, at)
    and passage.kind(at - 1) != :dash
    and not vocabulary.volume_markers.has(passage.key(at - 1))
}

// Returns the position after the "in" that leads from an essay's title to the book that it's in.
// "Studies in History" and "in three volumes" have no such "in".
fn collection_at(passage: Passage, title: Title, date_at: Int) -> Int? {
  for at in title.end..date_at {
    is_set_off = at == title.end or passage.kind(at - 1) == :comma or passage.key(at - 1) == "repr"
    if passage.key(at) != "in" or not is_set_off { continue }

    next = if passage.kind(at + 1) == :colon { at + 2 } else { at + 1 }
    if title.style == :quoted or passage.is_capitalized(next) { return next }
  }

  none
}

fn last_comma(passage: Passage, title: Title) -> Int? {
  for at in reverse title.start..title.end {
    if passage.kind(at) == :comma { return at }
  }

  none
}

pub fn subtitle_at(passage: Passage, from: Int, to: Int) -> Int {
  for at in from..to {
    if passage.kind(at) == :colon { return at }
  }

  to
}

// Steps over editors, journals, editions and the like, and gives up at anything else.
fn find_date(passage: Passage, title: Title) -> (Int, Dating)? {
  if find_date_after_period(passage, title) is some(year) { return (year, :bare) }
  if passage.kind(title.end) == :comma
      and passage.is_number(title.end + 1)
      and imprint_after(passage, title.end + 1) is not none {
    return (title.end + 1, :bare)
  }

  if has_pages_next(passage, title) or not starts_details(passage, title) { return none }

  var at = title.end, has_prose = false, lists_editors = false
  loop {
    match passage.kind(at) {
      :parenthesis => {
        if dating_of(passage, at) is some(dating) { return (at, dating) }
        if imprint_after(passage, at) is not none { return (at, :parenthesis) }
        if not vocabulary.editor_roles.has(passage.key(at + 1)) { return none }
      }
      :comma => {
        is_last_editor = passage.key(at + 1) == "and" and lists_editors
        if not is_last_editor and not starts_detail(passage, at + 1) { return none }
      }
      :stop => if not is_in_journal_name(passage, at, title) { return none }
      :closer | :edge => return none
      :word => {
        if is_bare_date(passage, at) and not has_prose { return (at, :bare) }
        if vocabulary.back_references.has(passage.key(at)) { return none }
        if passage.key(at) is "in" | "ed" | "eds" | "edited" | "trans" { lists_editors = true }
        if titles.is_prose_word(passage, at) and not vocabulary.detail_words.has(passage.key(at)) {
          has_prose = true
        }
      }
      :colon | :dash | :quote | :symbol => {}
    }

    at = passage.skip_group(at)
  }
}

// Finds the year in "Title. Oxford: Clarendon Press, 1992", as a bibliography has it.
fn find_date_after_period(passage: Passage, title: Title) -> Int? {
  if passage.key(title.end) != "." { return none }

  var at = title.end + 1, has_publisher = false
  while passage.is_capitalized(at) or passage.key(at) is ":" | "of" | "&" {
    if passage.kind(at) == :colon { has_publisher = true }
    at += 1
  }

  if has_publisher and is_bare_date(passage, at + 1) { at + 1 } else { none }
}

// "Making, 45" is a shortened citation, whatever date comes later in the sentence.
fn has_pages_next(passage: Passage, title: Title) -> Bool {
  (locator, end) = locators.read(passage, title.end) else return false
  locator.pages is not none
    and not dates.is_year(passage, passage.skip_comma(title.end))
    and not locators.is_lettered_page(passage, passage.skip_comma(title.end))
    and not locators.runs_into_prose(passage, end)
    and dating_of(passage, end) != :imprint
}

fn starts_details(passage: Passage, title: Title) -> Bool {
  passage.kind(title.end) is :comma | :parenthesis
    or (title.style == :quoted and passage.key(title.end) == "in")
    or (ends_with_comma(passage, title) and starts_detail(passage, title.end))
}

// American style puts the comma inside the quotation marks.
fn ends_with_comma(passage: Passage, title: Title) -> Bool {
  last = if title.style == :quoted { title.end - 2 } else { title.end - 1 }
  passage.key(last) is "," | "?" | "!"
}

fn starts_detail(passage: Passage, at: Int) -> Bool {
  key = passage.key(at)
  if vocabulary.page_markers.has(key) and not passage.is_capitalized(at) { return false }

  passage.is_capitalized(at)
    or passage.is_number(at)
    or passage.is_italic(at)
    or passage.kind(at) is :quote | :parenthesis
    or (passage.is_abbreviated(at) and key != "cf")
    or vocabulary.detail_words.has(key)
    or vocabulary.roman_numerals.has(key)
}

// The periods in "Am. Hist. Rev." don't end the sentence.
fn is_in_journal_name(passage: Passage, stop: Int, title: Title) -> Bool {
  passage.is_italic(stop)
    or (passage.key(stop) == "."
      and stop > title.end
      and passage.is_capitalized(stop - 1)
      and passage.key(stop - 1).size <= 5)
}

fn is_bare_date(passage: Passage, at: Int) -> Bool {
  dates.is_year(passage, at)
    and not passage.is_italic(at)
    and passage.kind(at + 1) != :dash
    and (passage.kind(at - 1) == :comma or vocabulary.months.has(passage.key(at - 1)))
}

// Returns none unless a parenthesis opens here that holds the facts of publication.
pub fn dating_of(passage: Passage, opener: Int) -> Dating? {
  closer = try passage.closer(opener)
  if passage.kind(opener) != :parenthesis or not starts_detail(passage, opener + 1) { return none }
  if passage.key(opener + 1) is "see" | "in" | "ibid" { return none }

  last = if passage.kind(closer - 1) == :closer { closer - 2 } else { closer - 1 }
  ends_with_date = dates.is_year(passage, last)
    or (passage.kind(last - 1) == :dash and dates.is_year(passage, last - 2))
    or (passage.key(last - 1) == "n" and passage.key(last) == "d")
    or passage.key(last) == "forthcoming"
  if not ends_with_date { return none }

  for at in opener + 1..closer {
    if passage.is_capitalized(at) and not vocabulary.months.has(passage.key(at)) { return :imprint }
  }

  :parenthesis
}

pub fn has_imprint(passage: Passage, from: Int, to: Int) -> Bool {
  for at in from..to {
    if dating_of(passage, at) == :imprint { return true }
  }

  false
}

// Skips the "64 CLJ" of "'Title' (2005) 64 CLJ 100".
pub fn skip_law_journal(passage: Passage, from: Int) -> Int {
  if not passage.is_number(from) { return from }

  name_at = if passage.kind(from + 1) == :parenthesis {
    passage.skip_group(from + 1)
  } else {
    from + 1
  }

  var end = name_at
  while passage.kind(end) == :word and not passage.is_number(end) { end += 1 }
  if passage.is_capitalized(name_at) and passage.is_number(end) { end } else { from }
}
