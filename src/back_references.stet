// Reads the words that refer back to an earlier citation: ibid., op. cit. and loc. cit.
part of citations

// Reads what follows a shorthand's authors or title, as in ", op. cit., 45" or " (n 3) 45".
fn read_reference_after(passage: Passage, from: Int, clue: Clue) -> Match? {
  if passage.kind(from) == :parenthesis {
    inside = read_reference(passage, from + 1, clue)
      else return read_parenthesized_pointer(passage, from, clue)

    return with_parentheses(passage, from, inside)
  }

  at = passage.skip_comma(from)
  read_reference(passage, at, clue) else read_pointer(passage, at, clue, is_expected: false)
}

fn read_parenthesized_pointer(passage: Passage, opener: Int, clue: Clue) -> Match? {
  with_parentheses(passage, opener, try read_pointer(passage, opener + 1, clue, is_expected: true))
}

// Widens a match that fills a parenthesis to take in that, and any pages after it.
fn with_parentheses(passage: Passage, opener: Int, inside: Match) -> Match? {
  if passage.closer(opener) != inside.end { return none }

  outside = with_usual_place(passage, inside.form, inside.end + 1)

  // In "BL (ibid., MS 5), fol. 4", an earlier shelf mark mustn't replace the one that's written.
  locator = if inside.form.may_inherit() {
    outside.locator.following(inside.locator)
  } else {
    outside.locator.inheriting(inside.locator)
  }

  Match {
    ..outside,
    locator,
    issue: inside.issue else outside.issue,
    any_place_at: inside.any_place_at,
  }
}

fn read_reference(passage: Passage, at: Int, clue: Clue) -> Match? {
  if is_ibid(passage, at) { return with_any_place(passage, :ibid(clue), at + 1) }
  if passage.key(at) is not "op" | "art" | "loc" or passage.key(at + 1) != "cit" { return none }

  is_loc_cit = passage.key(at) == "loc"
  after = at + 2
  numbered = if passage.kind(after) == :parenthesis {
    read_parenthesized_pointer(passage, after, clue)
  } else {
    read_pointer(passage, passage.skip_comma(after), clue, passage.kind(after) != :comma)
  }

  if numbered is some(matched) and matched.form is :pointer(pointer) {
    return Match { ..matched, form: :pointer(Pointer { ..pointer, means_same_place: is_loc_cit }) }
  }

  with_any_place(passage, if is_loc_cit { :loc_cit(clue) } else { :op_cit(clue) }, after)
}

fn with_any_place(passage: Passage, take form: Form, from: Int) -> Match {
  // "Ibid., at m. 4" is taken word for word, but has to lose its "at" to begin with a leaf.
  first = locators.skip_lead_in(passage, from)
  is_free_leaf = form.may_inherit()
    and passage.kind(from) == :comma
    and locators.is_leaf(passage, first)
    and not locators.is_marker(passage, first)
  place = if is_free_leaf { read_free_place(passage, first) } else { read_any_place(passage, from) }
  (locator, end) = place else (Locator {}, from)
  Match { ..with_place(passage, form, locator, from, end), any_place_at: from }
}

fn is_ibid(passage: Passage, at: Int) -> Bool {
  passage.key(at) is "ibid" | "ibidem" or (passage.key(at) == "ib" and passage.is_abbreviated(at))
}

// An ibid. with no locator inherits a page, so it's important not to overlook one that has an
// unusual form, such as "Ibid., Smith to Jones, 3 May 1820". That's taken word for word.
fn read_any_place(passage: Passage, from: Int) -> (Locator, Int)? {
  starts_sentence = passage.is_capitalized(from)
    and not passage.is_abbreviated(from)
    and locators.is_marker(passage, from)
  if starts_sentence { return none }  // As in "Ibid. Table 4 has the figures."

  usual = locators.read(passage, from)
  if usual is some((locator, end)) {
    if locator.volume is none and find_slashed_place(passage, from, end) is some(first) {
      return read_free_place(passage, first) else usual
    }

    if locators.is_whole_place(passage, end) { return usual }
  }

  start = passage.skip_comma(from)
  if passage.kind(start) == :parenthesis {
    (_, end) = locators.read(passage, passage.skip_group(start)) else return usual
    return (Locator { pages: passage.wording(start, end) }, end)
  }

  if start == from { usual } else { read_free_place(passage, start) else usual }
}

fn read_free_place(passage: Passage, start: Int) -> (Locator, Int)? {
  var end = start, has_number = false
  while not ends_free_place(passage, end, start) {
    if locators.is_page_number(passage, end) { has_number = true }
    end = passage.skip_group(end)
  }

  is_place = has_number
    or passage.is_abbreviated(start)
    or passage.kind(start) == :quote
    or (passage.is_capitalized(start) and passage.key(start) != "i")
  if end == start or not is_place { return none }

  as_volume = locators.as_volume(passage, start, end)
  var pages = passage.wording(start, end)
  if passage.continues_italics(start - 1) { pages = without_italics(pages) }
  (Locator { pages, as_volume }, end)
}

fn ends_free_place(passage: Passage, at: Int, start: Int) -> Bool {
  if passage.is_past_place(at) { return true }
  if clips_word(passage, start, at) or clips_word(passage, start, at - 1) { return false }

  word_at = passage.skip_comma(at)
  passage.kind(at) is :stop | :parenthesis | :closer | :edge
    or (at > start and (ends_with_stop(passage, at) or ends_with_sentence(passage, start, at)))
    or vocabulary.back_references.has(passage.key(word_at))
    or ((word_at > at or at == start) and vocabulary.connectives.has(passage.key(word_at)))
}
