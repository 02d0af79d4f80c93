// Says what a year is, and reads a date as far as it's needed to tell one issue of a periodical
// from another.
import ./tokens { Passage }
import ./vocabulary

// `month` is the first three letters of a month or a season.
pub data Date {
  year: Int? = none,
  month: Text? = none,
  day: Int? = none,
  is_in_figures: Bool = false,  // It's a day, but nothing shows which figure is its month.
}

pub fn Date.is_day(self) -> Bool { @day is not none or @is_in_figures }

// A part that either date leaves out can't differ.
pub fn Date.differs_from(self, other: Date) -> Bool {
  differ(@year, other.year) or differ(@month, other.month) or differ(@day, other.day)
}

fn differ<T: Equal>(ours: T?, theirs: T?) -> Bool {
  ours is not none and theirs is not none and ours != theirs
}

// Nothing was printed before about 1450, but a title can name a year that's earlier. A number of
// three figures is more likely a page.
const first_year_in_titles = 1000
const first_year_in_print = 1450
const last_year = 2100

// Says whether this could be the year of a publication.
pub fn is_year(passage: Passage, at: Int) -> Bool {
  passage.key(at).to_int() is some(number)
    and first_year_in_print <= number <= last_year
    and not passage.is_high_page(at)
}

// Says whether this could be any year that's named, as in "Hastings, 1066".
pub fn is_like_year(number: Int?) -> Bool {
  number is some(year) and first_year_in_titles <= year <= last_year
}

// Reads "May 5, 1920", "5th of May", "5/5/1920", "May 1920" or "1920". Returns it with the position
// after it.
pub fn read(passage: Passage, at: Int) -> (Date, Int)? {
  if read_figures(passage, at) is some(found) { return found }
  if is_year(passage, at) { return (Date { year: passage.key(at).to_int() }, at + 1) }
  if read_day(passage, at) is some((day, day_end)) {
    month_at = if passage.key(day_end) == "of" { day_end + 1 } else { day_end }
    (month, end) = try read_month(passage, month_at)
    return with_year(passage, Date { month, day }, end)
  }

  (month, month_end) = try read_month(passage, at)
  if read_day(passage, month_end) is some((day, end)) {
    return with_year(passage, Date { month, day }, end)
  }

  (date, end) = with_year(passage, Date { month }, month_end)
  if date.year is none { none } else { (date, end) }
}

// Reads "5/5/1920", "5.5.20" or "1920-05-05".
pub fn read_figures(passage: Passage, at: Int) -> (Date, Int)? {
  if not passage.is_number(at) { return none }

  var figures = passage.key(at).split('.').list(), end = at + 1
  separator = if figures.size > 1 { "." } else { passage.key(end) }
  if separator is not "." | "/" and passage.kind(end) != :dash { return none }

  while figures.size < 3 and passage.key(end) == separator and passage.is_number(end + 1) {
    figures.append(passage.key(end + 1).split('.').list())
    end += 2
  }

  [first, middle, last] = figures else return none
  (year, other) = if first.size == 4 { (first, last) } else { (last, first) }
  (one, two, number) = (try other.to_int(), try middle.to_int(), try year.to_int())
  is_date = 1 <= min(one, two) <= 12 and max(one, two) <= 31 and year.size is 2 | 4
  if not is_date { return none }

  (Date { year: if year.size == 4 { number } else { none }, is_in_figures: true }, end)
}

fn with_year(passage: Passage, take date: Date, from: Int) -> (Date, Int) {
  at = passage.skip_comma(from)
  if not is_year(passage, at) { return (date, from) }
  (Date { ..date, year: passage.key(at).to_int() }, at + 1)
}

fn read_month(passage: Passage, at: Int) -> (Text, Int)? {
  key = passage.key(at)
  if not vocabulary.months.has(key) or not passage.is_capitalized(at) { return none }

  has_period = key is "jun" | "jul" | "sep" and passage.key(at + 1) == "."
  (key.first_chars(3), if has_period { at + 2 } else { at + 1 })
}

// A double issue, such as "3–4", goes by its first day.
fn read_day(passage: Passage, at: Int) -> (Int, Int)? {
  day = try passage.key(at).trim_end_chars(ordinal_endings).to_int()
  if not (1 <= day <= 31) { return none }

  is_range = passage.kind(at + 1) == :dash and passage.is_number(at + 2)
  (day, if is_range { at + 3 } else { at + 1 })
}

const ordinal_endings = ascii_set("stndrh")

// Returns the first date in the parenthesis that opens here.
pub fn in_parenthesis(passage: Passage, opener: Int) -> Date? {
  for at in opener + 1..try passage.closer(opener) {
    if read(passage, at) is some((date, _)) { return date }
  }

  none
}

// Returns the date that ends with the year at this position.
pub fn ending_at(passage: Passage, year: Int) -> Date? {
  for at in year - longest_before_year..=year {
    if read(passage, at) is some((date, end)) and end == year + 1 { return date }
  }

  none
}

const longest_before_year = 6  // The tokens of "Sep. 3–4,".
