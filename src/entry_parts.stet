// Splits an entry in bibliography style at the periods between its parts. An abbreviation's period
// can be one of those too, as in "2nd ed. London, 1973".
part of bibliography

// The tokens start..end, without the period after them.
data Part { start: Int, end: Int }

// All that follows the authors, as far as the date.
data Parts { title: Part, details: List<Part>, imprint: Part? }

fn Parts.has_own_title(self) -> Bool { @imprint is not none or not @details.is_empty() }

fn split(passage: Passage, from: Int) -> Parts? {
  starts_title = passage.is_capitalized(from) or passage.is_number(from) or is_marked(passage, from)
  if not starts_title or names_role_or_edition(passage, from) { return none }

  (date_at, end) = try find_last_date(passage, from)
  is_in_parentheses = passage.kind(date_at) == :parenthesis
  var parts = split_at_periods(passage, from, end)
  imprint = if is_in_parentheses { none } else { take_imprint(passage, edit parts) }

  // An earlier imprint means that the line has two entries.
  if parts[1..].any(part => is_imprint(passage, part)) { return none }

  // With no imprint, "Duby, Georges. Chicago, 1980" would have Chicago for its title.
  if parts.size == 1
      and imprint is none
      and not is_in_parentheses
      and not is_marked(passage, from) {
    return none
  }

  Parts { title: parts[0], details: parts[1..], imprint }
}

// Returns where the date is that only pages follow, and the position after it.
fn find_last_date(passage: Passage, from: Int) -> (Int, Int)? {
  var at = passage.skip_group(from)
  while at < passage.size() {
    if skip_date(passage, at) is some(end) and has_only_pages(passage, end) { return (at, end) }
    at = passage.skip_group(at)
  }

  none
}

fn skip_date(passage: Passage, at: Int) -> Int? {
  if works.dating_of(passage, at) is not none { return passage.skip_group(at) }
  if passage.key(at) == "n" and passage.key(at + 1) == "d" { return at + 2 }
  if passage.key(at) == "forthcoming" { return at + 1 }
  if not is_year(passage, at) or passage.is_italic(at) { return none }

  if passage.kind(at + 1) == :dash and passage.is_number(at + 2) { at + 3 } else { at + 1 }
}

fn has_only_pages(passage: Passage, from: Int) -> Bool {
  at = if passage.key(from) == "." { from + 1 } else { from }
  is_date = skip_date(passage, at) is some(end) and ends_entry(passage, end)
  not is_date and ends_entry(passage, locators.read(passage, at)?.1 else at)
}

fn split_at_periods(passage: Passage, from: Int, to: Int) -> List<Part> {
  var parts = List<Part>(), start = from, at = from
  while at < to {
    next = passage.skip_group(at)
    is_period = passage.key(at) == "."
    part = Part { start, end: if is_period { at } else { next } }
    if next < to and part.start < part.end and ends_part(passage, part, next) {
      parts.push(part)
      start = next
    }

    at = next
  }

  parts + [Part { start, end: to }]
}

// Says whether another part begins at `next`.
fn ends_part(passage: Passage, part: Part, next: Int) -> Bool {
  last = next - 1
  if passage.is_italic(last) and passage.is_italic(next) and not closes_italics(passage, last) {
    return false
  }

  if passage.kind(next) is :comma | :colon { return false }  // As in "Cambridge, Mass.: Harvard".
  if part.end < next {
    return passage.key(next) is not "reprint" | "reprinted" | "repr"
  }

  may_end = passage.is_abbreviated(last) or passage.key(last) is "?" | "!"
  may_end
    and not passage.is_lower_case(next)
    and (opens_detail(passage, next) or ends_edition(passage, last))
}

fn closes_italics(passage: Passage, at: Int) -> Bool {
  wording = passage.wording(at, at + 1)
  wording.ends_with("*") or wording.ends_with("_")
}

// The last part holds the imprint. It may begin after a title's "?" or an abbreviation.
fn take_imprint(passage: Passage, edit parts: List<Part>) -> Part? {
  last = parts[parts.size - 1]
  if parts.size > 1 and not opens_detail(passage, last.start) {
    return if is_credible_imprint(passage, last) { parts.pop() } else { none }
  }

  var start: Int? = none, at = last.start
  while at < last.end and not (start is not none and passage.kind(at) == :colon) {
    at = passage.skip_group(at)
    if could_end_part(passage, at - 1) and at < last.end and not passage.is_lower_case(at) {
      if passage.kind(at) == :word and not passage.is_italic(at) { start = at }
    }
  }

  imprint = Part { start: try start, end: last.end }
  if not is_credible_imprint(passage, imprint) { return none }

  parts[parts.size - 1].end = imprint.start
  imprint
}

// These end "What Is History?", "Charles I.", "the U.S." and "John Smith Jr.".
fn could_end_part(passage: Passage, at: Int) -> Bool {
  if not passage.is_abbreviated(at) { return passage.key(at) is "?" | "!" }
  if passage.key(at).char_count() > 1 { return not vocabulary.name_prefixes.has(passage.key(at)) }

  is_joined = passage.is_abbreviated(at - 1) and passage.end(at - 1) == passage.start(at)
  is_regnal_number(passage, at) or (is_joined and passage.key(at - 2) is not "by" | "and")
}

fn is_regnal_number(passage: Passage, at: Int) -> Bool {
  passage.key(at) is "i" | "v" | "x"
    and passage.is_capitalized(at - 1)
    and passage.key(at - 1).char_count() > 1
}

// "It was written, 1990" names no place or publisher.
fn is_credible_imprint(passage: Passage, part: Part) -> Bool {
  var end = part.start + 1
  while end < part.end and passage.kind(end) is not :comma | :colon { end += 1 }
  end == part.start + 1 or not titles.is_prose_word(passage, end - 1)
}

fn is_imprint(passage: Passage, part: Part) -> Bool {
  not opens_detail(passage, part.start)
    and (works.dating_of(passage, opener_of(passage, part)) is not none
      or (is_year(passage, part.end - 1) and passage.kind(part.end - 2) == :comma))
}

fn opener_of(passage: Passage, part: Part) -> Int {
  var at = part.start
  while passage.skip_group(at) < part.end { at = passage.skip_group(at) }
  at
}

fn opens_detail(passage: Passage, at: Int) -> Bool {
  names_role_or_edition(passage, at)
    or (vocabulary.volume_markers.has(passage.key(at))
      and locators.read_volume(passage, at) is not none)
}

fn names_role_or_edition(passage: Passage, at: Int) -> Bool {
  has_role = passage.key(at) is "edited" | "translated"
    and passage.key(at + 1) is "by" | "and" | "with" | "from"
  not passage.is_italic(at)
    and (has_role or read_role(passage, at) is not none or ends_edition(passage, at + 1))
}

// As in "2nd ed.", "Rev. ed." and "3 vols.".
fn ends_edition(passage: Passage, at: Int) -> Bool {
  passage.key(at) is "ed" | "edn" | "vols"
    and passage.is_abbreviated(at)
    and passage.is_lower_case(at)
    and passage.kind(at - 1) == :word
    and passage.key(at - 1) != "and"
}

fn is_marked(passage: Passage, at: Int) -> Bool {
  passage.kind(at) == :quote or passage.is_italic(at)
}
