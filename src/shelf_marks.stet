// A shelf mark is a place that's taken word for word, as in "TNA, HO 42/95, fols. 3 ff.". This says
// where one goes on past a slash, and which of its periods end the sentence.
part of citations

// from..end was read as pages. Returns where they begin, if they're only the first part of a place
// such as "42/95". A date in figures has been read whole, so no slash follows it.
fn find_slashed_place(passage: Passage, from: Int, end: Int) -> Int? {
  if passage.key(end) != "/" or passage.kind(end + 1) != :word { return none }

  is_joined = passage.is_number(end + 1) or passage.end(end - 1) + 1 == passage.start(end + 1)
  if not is_joined or not has_digit(passage, end - 1, end) { return none }

  first = locators.skip_lead_in(passage, from)
  for at in first..end {
    if passage.kind(at) == :comma { return none }
  }

  if vocabulary.page_markers.has(passage.key(first)) and passage.is_lower_case(first) {
    first + 1
  } else {
    first
  }
}

// Says whether "of" and a shelf mark follow this citation's leaves. They needn't have been read as
// part of its place, as they aren't in "Id. at fol. 4 of HO 42/96".
fn Match.gives_own_shelf_mark(self, passage: Passage, from: Int) -> Bool {
  if not @form.may_inherit() { return false }

  var at = from
  while at < @end and not locators.is_leaf(passage, at) { at += 1 }
  if at == @end { return false }

  start = skip_leaves_of(passage, at) else return false
  var end = start
  while not ends_free_place(passage, end, start) { end = passage.skip_group(end) }
  locators.has_shelf_mark(passage, start, end)
}

// Skips "fols. 4–5 of".
fn skip_leaves_of(passage: Passage, from: Int) -> Int? {
  if not locators.is_leaf(passage, from) { return none }

  var at = from
  while is_among_leaves(passage, at) { at += 1 }
  if passage.key(at) == "of" and passage.is_lower_case(at) { at + 1 } else { none }
}

fn is_among_leaves(passage: Passage, at: Int) -> Bool {
  locators.is_leaf(passage, at)
    or could_number_page(passage, at)
    or passage.kind(at) is :comma | :dash
    or vocabulary.page_joiners.has(passage.key(at))
    or passage.key(at) is "to" | "r" | "d" | "recto" | "verso" | "dorse" | "et" | "seq"
}

// Says whether this is the period of "Add. MS 32712" or "MS Rawl. D 912", in the place that begins
// at `start`.
fn clips_word(passage: Passage, start: Int, at: Int) -> Bool {
  passage.key(at) == "."
    and passage.is_capitalized(at - 1)
    and (says_manuscript(passage, at - 2) or says_manuscript(passage, at + 1))
    and not has_digit(passage, skip_leaves_of(passage, start) else start, at)
    and continues_shelf_mark(passage, at + 1)
}

// Says whether the sentence ends with the place start..end, though it has no period of its own.
fn ends_with_sentence(passage: Passage, start: Int, end: Int) -> Bool {
  leads_on = passage.kind(end - 1) == :comma
    or (vocabulary.minor_words.has(passage.key(end - 1)) and not passage.is_capitalized(end - 1))
    or locators.is_marker(passage, end - 1)
  if passage.follows_blank_line(end) and not leads_on { return true }
  if not holds_period(passage, end) or has_digit(passage, end, end + 1) { return false }

  last = end - 1
  follows_digit = last > start and has_digit(passage, last - 1, last)
  if passage.key(last) == "v" and not follows_digit { return false }  // As in "s.v. The Mayor".
  if could_end_shelf_mark(passage, start, last) {
    is_suffix = follows_digit and passage.is_lower_case(last)
    return is_suffix or not continues_shelf_mark(passage, end)
  }

  opens_sentence(passage, end)
    and (says_manuscript(passage, last) or has_digit(passage, start, end))
}

// That's so of the last word in "3 ff.", "3 Jan.", "95/A.", "MS Nero D." and "Harley MSS.", but not
// of the initial in "Smith to J. Jones".
fn could_end_shelf_mark(passage: Passage, start: Int, last: Int) -> Bool {
  if says_manuscript(passage, last) { return passage.kind(last - 1) != :comma }

  key = passage.key(last)
  if key.size > 1 and key != "ff" and not vocabulary.months.has(key) { return false }

  for at in reverse start..last {
    is_in_mark = has_digit(passage, at, at + 1)
      or says_manuscript(passage, at)
      or passage.key(at) == "/"
      or (locators.is_marker(passage, at)
        and passage.is_lower_case(at)
        and has_digit(passage, start, at))
    if is_in_mark or not passage.is_capitalized(at) { return is_in_mark }
  }

  false
}

// Says whether the words after a period are more of a shelf mark, and not a sentence or a citation.
fn continues_shelf_mark(passage: Passage, from: Int) -> Bool {
  if passage.follows_blank_line(from) { return false }

  var end = from
  while names_collection(passage, end) {
    if says_manuscript(passage, end) and passage.is_abbreviated(end) { return true }
    end += 1
  }

  is_number = has_digit(passage, end, end + 1)
    or (passage.is_lower_case(end) and locators.is_roman(passage, end))
  last = end - 1
  is_class = says_manuscript(passage, last)
    or passage.key(last).size == 1
    or locators.is_roman(passage, last)
  if end > from and is_class {
    names_part = passage.is_abbreviated(end)
      or locators.is_marker(passage, end)
      or vocabulary.shelf_words.has(passage.key(end))
    return is_number or names_part or passage.kind(end) != :word
  }

  // With no "MS" or letter before it, a number could be that of "Only 3 survive".
  if is_number {
    return not titles.is_prose_word(passage, end + 1) and passage.key(end + 1) != "of"
  }

  // As in "MS Rawl. letters 51". A sentence wouldn't begin in lower case, though a "cf." might.
  if end == from {
    return passage.is_lower_case(from) and not opens_sentence(passage, from)
  }

  // "Nero, fol. 3" is more of it, but "Bloch, p. 9" isn't.
  next = passage.skip_comma(end)
  passage.kind(end) is :stop | :edge
    or shows_page(passage, next)
    or vocabulary.leaf_word(passage.key(next))?.is_marker == true
}

fn names_collection(passage: Passage, at: Int) -> Bool {
  is_other_work = (passage.is_italic(at) and not passage.continues_italics(at - 1))
    or (passage.abbreviation_at(at) is not none and passage.key(at).size > 1)
  says_manuscript(passage, at)
    or (passage.is_capitalized(at)
      and not has_digit(passage, at, at + 1)
      and not opens_sentence(passage, at)
      and not is_other_work)
}

// "A" and "I" can be a shelf mark's letters.
fn opens_sentence(passage: Passage, at: Int) -> Bool {
  passage.key(at).size > 1 and vocabulary.common_words.has(passage.key(at))
}

fn has_digit(passage: Passage, from: Int, to: Int) -> Bool {
  for at in from..to {
    if passage.key(at).bytes.any(byte => byte.is_digit()) { return true }
  }

  false
}
