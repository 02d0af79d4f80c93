// Reads a citation by one of the bibliography's abbreviations, as in "CJ, ii, 45".
part of citations

// Returns none if there's no name here, or if it's only commentary.
fn read_abbreviation(passage: Passage, at: Int, context: Context) -> Match? {
  name = try passage.name_at(at)
  clue = name_clue(passage, at, name)
  if not holds_period(passage, name.end)
      and read_reference_after(passage, name.end, clue) is some(matched) {
    return matched
  }

  placed = with_any_place(passage, :short(clue), name.end)
  if is_exact_place(passage, name.end, placed.end) { return placed }

  // As in "OED s.v. class" and "DNB, ii, s.v. Pym".
  next = passage.skip_comma(placed.end)
  if says_sub_verbo(passage, next) and read_free_place(passage, next) is some((_, end)) {
    locator = Locator { pages: passage.wording(passage.skip_comma(name.end), end) }
    return Match { form: :short(clue), locator, end }
  }

  if placed.end > name.end {
    // An essay's "in" has already shown that it's a citation, as in "in MECW, iii".
    is_usual = locators.read(passage, name.end)?.1 == placed.end
    return if context == :after_essay and is_usual { placed } else { none }
  }

  if not stands_alone(passage, at, name.end, context) { return none }

  has_italic_stop = passage.kind(name.end) == :stop and passage.is_italic(name.end)
  Match { ..placed, end: if has_italic_stop { name.end + 1 } else { name.end } }
}

// The name's words may also be an author's name or a short title, which other works fit.
fn name_clue(passage: Passage, at: Int, name: Name) -> Clue {
  keywords = titles.keywords(passage, at, name.end)
  abbreviation = Abbreviation { spelling: name.spelling, keywords }
  if authors.read(passage, at, starts_clause: true) is some((cited, names_end)) {
    if names_end == name.end {
      return Clue { authors: cited, name_as_title: keywords, abbreviation }
    }

    comma = authors.skip_role(passage, names_end)
    if comma < name.end and passage.kind(comma) == :comma {
      title = titles.keywords(passage, comma + 1, name.end)
      return Clue { authors: cited, title, abbreviation }
    }
  }

  Clue { title: keywords, abbreviation }
}

// Says whether the place from..to has a digit or "s.v." in it.
fn is_exact_place(passage: Passage, from: Int, to: Int) -> Bool {
  for at in from..to {
    if passage.key(at).bytes.any(byte => byte.is_digit()) or says_sub_verbo(passage, at) {
      return true
    }
  }

  false
}

fn says_sub_verbo(passage: Passage, at: Int) -> Bool {
  passage.key(at) == "s" and passage.key(at + 1) == "v" and passage.is_abbreviated(at + 1)
}

// Says whether the name at..end is all of its clause, apart from "see" and the like.
fn stands_alone(passage: Passage, at: Int, end: Int, context: Context) -> Bool {
  if context == :prose { return false }
  if passage.kind(end) is :stop | :closer | :edge { return true }

  // The E of "E. P. Thompson" doesn't end a sentence.
  if holds_period(passage, end) { return end - at > 1 or not authors.is_initial(passage, at) }

  context != :opening and passage.kind(end) == :comma and ends_clause(passage, end)
}
