// Reads the pages that law style puts before the date, as in "The Concept of Law 79 (1961)" and
// "35 U. Chi. L. Rev. 14, 22 (1967)". A title can end in a number too, so the rule is a narrow one.
part of works

// `usual_date` is what find_date made of the citation.
fn law_layout(passage: Passage, title: Title, usual_date: (Int, Dating)?) -> Layout? {
  if skip_first_page(passage, title) is some(end) { return law_article_layout(passage, title, end) }
  if usual_date is some((date_at, _)) and collection_at(passage, title, date_at) is some(start) {
    return law_essay_layout(passage, title, start, date_at)
  }

  if title.style == :quoted { none } else { law_book_layout(passage, title) }
}

// Skips the ", 35 U. Chi. L. Rev. 14" after an article's title.
fn skip_first_page(passage: Passage, title: Title) -> Int? {
  if passage.kind(title.end) != :comma and not ends_with_comma(passage, title) { return none }

  volume = passage.skip_comma(title.end)
  var at = volume + 1
  if not is_whole_number(passage, volume) or not passage.is_capitalized(at) { return none }
  if vocabulary.months.has(passage.key(at)) { return none }

  while passage.is_capitalized(at)
      or vocabulary.minor_words.has(passage.key(at))
      or passage.key(at) is "." | "&" {
    at += 1
  }

  if is_whole_number(passage, at) { at + 1 } else { none }
}

fn law_article_layout(passage: Passage, title: Title, first_page_end: Int) -> Layout? {
  (locator, date_at) = locators.read(passage, first_page_end) else (Locator {}, first_page_end)
  dating = try law_dating(passage, date_at)
  if date_at > first_page_end and has_pages_after(passage, date_at) { return none }

  for at in first_page_end..date_at {
    if locators.is_lettered_page(passage, at) { return none }
  }

  Layout { title_end: title.end, details_end: first_page_end, locator, date_at, dating }
}

// The pages of an essay follow the title of the book that it's in.
fn law_essay_layout(passage: Passage, title: Title, book_at: Int, usual_at: Int) -> Layout? {
  // In "45, 1500 (1961)", a page has been taken for the date.
  (_, date_at) = locators.read(passage, usual_at) else (Locator {}, usual_at)
  dating = try law_dating(passage, date_at)
  if has_pages_after(passage, date_at) { return none }

  start = try list_before(passage, book_at, date_at)
  (locator, details_end) = try read_law_pages(passage, start, date_at)
  Layout { title_end: title.end, details_end, locator, date_at, dating }
}

// A plain title has been read as far as a comma, so it may have taken in the first of the pages.
fn law_book_layout(passage: Passage, title: Title) -> Layout? {
  after = if passage.key(title.end) is "?" | "!" { title.end + 1 } else { title.end }
  (_, date_at) = locators.read(passage, after) else (Locator {}, after)
  dating = try law_dating(passage, date_at)
  if has_pages_after(passage, date_at) { return none }

  start = try list_before(passage, title.start, date_at)
  if start > passage.skip_comma(after) or is_bare_date(passage, start) { return none }

  (locator, end) = read_law_pages(passage, start, date_at) else (Locator {}, date_at)
  may_be_shortened = passage.kind(title.end) == :comma and passage.closer(date_at) == date_at + 2
  Layout { title_end: end, details_end: end, locator, date_at, dating, may_be_shortened }
}

// Returns none unless a parenthesis opens here that's like "(1961)" or "(5th ed. 1998)".
fn law_dating(passage: Passage, opener: Int) -> Dating? {
  year = (try passage.closer(opener)) - 1
  role = if passage.kind(year - 1) == :comma { year - 2 } else { year - 1 }
  has_role = passage.key(role) is "ed" | "eds" | "trans" and passage.is_abbreviated(role)
  if dates.is_year(passage, year) and (year == opener + 1 or has_role) {
    dating_of(passage, opener)
  } else {
    none
  }
}

fn has_pages_after(passage: Passage, date_at: Int) -> Bool {
  locators.read(passage, skip_date(passage, date_at)) is some((locator, _))
    and locator.pages is not none
}

// Returns the start of the number, range or list that ends at `end`, and follows the title that
// begins at `title_at`. Two numbers side by side aren't a list, as in "Fahrenheit 451 79".
fn list_before(passage: Passage, title_at: Int, end: Int) -> Int? {
  var start: Int? = none
  for at in reverse title_at + 1..end {
    is_in_list = if is_page(passage, at) {
      not is_page(passage, at + 1)
    } else {
      passage.kind(at) is :comma | :dash | :colon or vocabulary.page_joiners.has(passage.key(at))
    }

    if not is_in_list or passage.is_italic(at) { break }
    if can_begin_pages(passage, at) { start = at }
  }

  start
}

// A roman numeral in capitals is more likely a name's, as in "Henry VIII".
fn is_page(passage: Passage, at: Int) -> Bool {
  passage.is_number(at) or (locators.is_roman(passage, at) and not passage.is_capitalized(at))
}

// The numbers in "Catch-22", "The 1960s", "vol. 2", "no. 5" and "Rome, ii" aren't pages.
fn can_begin_pages(passage: Passage, at: Int) -> Bool {
  is_number = if locators.is_roman(passage, at) {
    passage.kind(at - 1) != :comma
  } else {
    is_whole_number(passage, at) or passage.key(at) is "§" | "¶"
  }

  is_number
    and passage.end(at - 1) < passage.start(at)
    and not vocabulary.volume_markers.has(passage.key(at - 1))
    and not (locators.is_marker(passage, at - 1) and passage.is_abbreviated(at - 1))
}

// Returns the pages in start..end, and where the wording before them ends. What could be a year, as
// in "The Century of Revolution 1603-1714", is left in the title.
fn read_law_pages(passage: Passage, start: Int, end: Int) -> (Locator, Int)? {
  if dates.is_like_year(passage.key(start).to_int()) and not passage.is_high_page(start) {
    return none
  }

  (locator, pages_end) = try locators.read(passage, start)
  is_set_off =
    passage.kind(start - 1) is :comma | :colon | :dash and not passage.is_italic(start - 1)
  if pages_end == end {
    (locator, if is_set_off { start - 1 } else { start })
  } else {
    none
  }
}

fn is_whole_number(passage: Passage, at: Int) -> Bool { passage.key(at).to_int() is not none }
