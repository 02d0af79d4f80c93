// Splits an entry in bibliography style at the periods between its parts. An abbreviation's period
// can be one of those too, as in "2nd ed. London, 1973".
part of bibliography

// The tokens start..end, without the period after them.
data Part { start: Int, end: Int }

// All that follows the authors, as far as the date.
data Parts { title: Part, details: List<Part>, imprint: Part? }

fn Parts.is_one_part(self) -> Bool { @imprint is none and @details.is_empty() }

// Says whether the first part is set off as a title is, and doesn't look like a detail.
fn Parts.has_own_title(self, passage: Passage) -> Bool {
  if @is_one_part() { return false }
  if is_marked(passage, @title.start) { return true }

  for at in @title.start..@title.end {
    if vocabulary.series_words.has(passage.key(at)) { return false }
  }

  true
}

fn split(passage: Passage, from: Int) -> Parts? {
  starts_title = passage.is_capitalized(from) or passage.is_number(from) or is_marked(passage, from)
  if not starts_title or credits.surely_begins(passage, from) { return none }

  (date_at, end) = try find_last_date(passage, from)
  is_in_parentheses = passage.kind(date_at) == :parenthesis
  var parts = split_at_periods(passage, from, end)
  is_article = is_in_periodical(passage, parts, date_at)
  imprint = if is_in_parentheses or is_article { none } else { take_imprint(passage, edit parts) }
  if imprint is some(part) and not is_credible_imprint(passage, part) { return none }
  if is_article { join_journal_name(passage, edit parts) }

  // An earlier date means that the line has two entries.
  if works.has_imprint(passage, from, date_at) { return none }

  undated = if imprint is none { parts.size - 1 } else { parts.size }
  if parts[..undated].any(part => part.start > from and has_date(passage, part)) { return none }

  // With no imprint, "Duby, Georges. Chicago, 1980" would have Chicago for its title.
  if parts.size == 1
      and imprint is none
      and not is_in_parentheses
      and not is_marked(passage, from) {
    return none
  }

  // In "(2005) 64 CLJ 100", it takes the page to show that a journal follows the date.
  if is_in_parentheses and end > passage.skip_group(date_at) { parts[parts.size - 1].end += 1 }

  Parts { title: parts[0], details: parts[1..], imprint }
}

// A title in quotation marks is an article's, unless it's "in" a book or only an imprint follows.
fn is_in_periodical(passage: Passage, parts: [Part], date_at: Int) -> Bool {
  date = dates.ending_at(passage, date_at) else Date {}
  if date.is_day() { return true }
  if passage.kind(parts[0].start) != :quote
      or parts[1..].any(part => opens_book(passage, part.start)) {
    return false
  }

  for at in parts[parts.size - 1].start..date_at {
    if passage.is_italic(at)
        or locators.is_issue_number(passage, at) and not passage.is_abbreviated(at) {
      return true
    }
  }

  date.month is not none or passage.kind(date_at) == :parenthesis
}

// The periods of "Am. Hist. Rev." aren't between parts.
fn join_journal_name(passage: Passage, edit parts: List<Part>) {
  for index in reverse 2..parts.size {
    (before, part) = (parts[index - 1], parts[index])
    is_own_part = opens_detail(passage, before.start)
      or opens_detail(passage, part.start)
      or dates.read(passage, part.start) is not none
      or passage.is_italic(before.end - 1)
      or has_date(passage, before)
    if not is_own_part { parts[index - 1].end = parts.remove(index).end }
  }
}

// Returns where the date is that only pages follow, and the position after it.
fn find_last_date(passage: Passage, from: Int) -> (Int, Int)? {
  var at = passage.skip_group(from)
  while at < passage.size() {
    if skip_date(passage, at) is some(end) and has_only_pages(passage, end) { return (at, end) }
    at = passage.skip_group(at)
  }

  none
}

fn skip_date(passage: Passage, at: Int) -> Int? {
  if works.dating_of(passage, at) is not none {
    return works.skip_law_journal(passage, passage.skip_group(at))
  }

  if passage.key(at) == "n" and passage.key(at + 1) == "d" { return at + 2 }
  if passage.key(at) == "forthcoming" { return at + 1 }
  if not dates.is_year(passage, at) or passage.is_italic(at) { return none }

  if passage.kind(at + 1) == :dash and passage.is_number(at + 2) { at + 3 } else { at + 1 }
}

fn has_only_pages(passage: Passage, from: Int) -> Bool {
  at = if passage.key(from) == "." { from + 1 } else { from }
  is_date = skip_date(passage, at) is some(end) and ends_entry(passage, end)
  not is_date and ends_entry(passage, locators.read(passage, at)?.1 else at)
}

fn split_at_periods(passage: Passage, from: Int, to: Int) -> List<Part> {
  var parts = List<Part>(), start = from, at = from
  while at < to {
    next = passage.skip_group(at)
    follows_title =
      passage.kind(from) == :quote and at == passage.skip_group(from) and start == from
    is_period = passage.key(at) == "." or (follows_title and passage.kind(at) == :comma)
    part = Part { start, end: if is_period { at } else { next } }
    if next < to and part.start < part.end and ends_part(passage, part, next) {
      parts.push(part)
      start = next
    }

    at = next
  }

  parts + [Part { start, end: to }]
}

// Says whether another part begins at `next`.
fn ends_part(passage: Passage, part: Part, next: Int) -> Bool {
  last = next - 1
  if passage.continues_italics(last) { return false }
  if passage.kind(next) is :comma | :colon { return false }  // As in "Cambridge, Mass.: Harvard".
  if passage.kind(part.start) == :quote and passage.skip_group(part.start) == next {
    if ends_quoted_title(passage, next) { return true }
  }

  if part.end < next {
    if passage.is_capitalized(last - 1) and vocabulary.clipped_words.has(passage.key(last - 1)) {
      return false
    }

    return passage.key(next) is not "reprint" | "reprinted" | "repr"
  }

  may_end = passage.is_abbreviated(last) or passage.key(last) is "?" | "!"
  may_end
    and not passage.is_lower_case(next)
    and (opens_detail(passage, next) or credits.ends_edition(passage, last))
}

// `"Race" and Empire` is one title.
fn ends_quoted_title(passage: Passage, next: Int) -> Bool {
  last = last_quoted(passage, next)
  passage.kind(next) != :stop
    and (passage.kind(last) is :stop | :comma
      or passage.is_abbreviated(last)
      or opens_book(passage, next))
}

// Returns the last token inside the quotation marks that close just before `end`.
fn last_quoted(passage: Passage, end: Int) -> Int {
  var at = end - 1
  while passage.kind(at) == :closer and passage.key(at) is not ")" | "]" { at -= 1 }
  at
}

// The last part holds the imprint. It may begin after a title's "?" or an abbreviation.
fn take_imprint(passage: Passage, edit parts: List<Part>) -> Part? {
  last = parts[parts.size - 1]
  if parts.size > 1 and not opens_detail(passage, last.start) { return parts.pop() }

  var start: Int? = none, at = last.start
  while at < last.end and not (start is not none and passage.kind(at) == :colon) {
    at = passage.skip_group(at)
    if could_end_part(passage, at - 1) and at < last.end and not passage.is_lower_case(at) {
      if passage.kind(at) == :word and not passage.is_italic(at) { start = at }
    }
  }

  imprint = Part { start: try start, end: last.end }
  parts[parts.size - 1].end = imprint.start
  imprint
}

// These end "What Is History?", "Charles I.", "the U.S." and "John Smith Jr.".
fn could_end_part(passage: Passage, at: Int) -> Bool {
  if not passage.is_abbreviated(at) { return passage.key(at) is "?" | "!" }
  if passage.is_italic(at) { return not passage.continues_italics(at) }
  if passage.key(at).char_count() > 1 { return not vocabulary.name_prefixes.has(passage.key(at)) }

  is_joined = passage.is_abbreviated(at - 1) and passage.end(at - 1) == passage.start(at)
  is_regnal_number(passage, at) or (is_joined and passage.key(at - 2) is not "by" | "and")
}

fn is_regnal_number(passage: Passage, at: Int) -> Bool {
  passage.key(at) is "i" | "v" | "x"
    and passage.is_capitalized(at - 1)
    and passage.key(at - 1).char_count() > 1
}

// "It was written, 1990" names no place or publisher.
fn is_credible_imprint(passage: Passage, part: Part) -> Bool {
  var end = part.start + 1
  while end < part.end and passage.kind(end) is not :comma | :colon { end += 1 }
  end == part.start + 1 or not titles.is_prose_word(passage, end - 1)
}

// Says whether the part dates a work, as an imprint or a journal's issue does.
fn has_date(passage: Passage, part: Part) -> Bool {
  if opens_detail(passage, part.start) { return false }

  for at in part.start..part.end {
    if works.dating_of(passage, at) is not none { return true }
  }

  dates.is_year(passage, part.end - 1) and passage.kind(part.end - 2) == :comma
}

fn opens_detail(passage: Passage, at: Int) -> Bool {
  credits.surely_begins(passage, at)
    or opens_book(passage, at)
    or (vocabulary.volume_markers.has(passage.key(at))
      and locators.read_volume(passage, at) is not none)
}

fn opens_book(passage: Passage, at: Int) -> Bool {
  passage.key(at) == "in" and not passage.is_italic(at)
}

// Returns an essay's detail without the pages at its end, as in "edited by Douglas Hay, 17–63", and
// any volume that they name. A number that could be a year is left in the title of its book.
fn without_pages(passage: Passage, detail: Part) -> (Part, Text?) {
  for at in detail.start..detail.end {
    is_set_off =
      at == detail.start or (passage.kind(at) == :comma and opens_detail(passage, detail.start))
    first = passage.skip_comma(at)
    if not is_set_off or passage.is_italic(first) { continue }

    (locator, end) = locators.read(passage, at) else continue
    is_page = passage.is_number(first) and not dates.is_like_year(passage.key(first).to_int())
    is_plain = is_page
      or (passage.is_number(first) and follows_editor(passage, detail.start, at))
      or vocabulary.page_markers.has(passage.key(first))
      or (locators.is_roman(passage, first) and passage.is_lower_case(first))
      or locator.volume is not none
    if end == detail.end and locator.pages is not none and is_plain {
      return (Part { start: detail.start, end: at }, locator.volume)
    }
  }

  (detail, none)
}

fn follows_editor(passage: Passage, from: Int, to: Int) -> Bool {
  for at in from..to {
    if credits.shorten_role(passage, at) is some((_, end))
        and (at == from or passage.key(end - 1) == "by") {
      return true
    }
  }

  false
}

fn is_marked(passage: Passage, at: Int) -> Bool {
  passage.kind(at) == :quote or passage.is_italic(at)
}
