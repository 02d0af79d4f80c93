// Reads a citation by one of the bibliography's abbreviations, as in "CJ, ii, 45".
part of citations

// Takes the `other` reading of words that may begin with an abbreviation, where that's no citation
// by itself. It isn't a shortened citation instead, unless its words fit a work.
fn unless_mere_mention(passage: Passage, at: Int, take other: Match, earlier: Resolver) -> Match? {
  mention = passage.abbreviation_at(at) else return other
  :short(clue) = other.form else return other
  if other.essay is not none { return other }

  if earlier.has_fit(clue) {
    abbreviated = abbreviation_clue(passage, at, mention)
    return if clue.has_words_of(abbreviated) {
      Match { ..other, form: :short(abbreviated) }
    } else {
      other
    }
  }

  if is_exact_place(passage, mention.end, other.end) or runs_into_author(passage, mention.end) {
    other
  } else {
    none
  }
}

// As in "Bede Jarrett" and "Bede and Smith", but not "CJ and LJ".
fn runs_into_author(passage: Passage, end: Int) -> Bool {
  if holds_period(passage, end) { return false }

  at = if passage.key(passage.skip_comma(end)) is "and" | "&" {
    passage.skip_comma(end) + 1
  } else {
    end
  }

  passage.is_capitalized(at) and passage.abbreviation_at(at) is none
}

// Returns none if there's no abbreviation here, or if it's only commentary.
fn read_abbreviation(passage: Passage, at: Int, context: Context) -> Match? {
  matched = try read_after_abbreviation(passage, at, try passage.abbreviation_at(at), context)
  Match { ..matched, abbreviation_at: at }
}

fn read_after_abbreviation(
  passage: Passage,
  at: Int,
  mention: Mention,
  context: Context,
) -> Match? {
  clue = abbreviation_clue(passage, at, mention)
  if not holds_period(passage, mention.end)
      and read_reference_after(passage, mention.end, clue) is some(matched) {
    return matched
  }

  placed = with_any_place(passage, :short(clue), mention.end)
  if is_exact_place(passage, mention.end, placed.end) { return placed }

  // As in "OED s.v. class" and "DNB, ii, s.v. Pym".
  next = passage.skip_comma(placed.end)
  if says_sub_verbo(passage, next) and read_free_place(passage, next) is some((_, end)) {
    locator = Locator { pages: passage.wording(passage.skip_comma(mention.end), end) }
    return Match { form: :short(clue), locator, end, any_place_at: mention.end }
  }

  if placed.end > mention.end {
    // An essay's "in" has already shown that it's a citation, as in "in MECW, iii".
    is_usual = locators.read(passage, mention.end)?.1 == placed.end
    return if context == :after_essay and is_usual { placed } else { none }
  }

  if not stands_alone(passage, at, mention.end, context) { return none }

  has_italic_stop = passage.kind(mention.end) == :stop and passage.is_italic(mention.end)
  Match { ..placed, end: if has_italic_stop { mention.end + 1 } else { mention.end } }
}

// Its words may also be an author's name or a short title, which other works fit.
fn abbreviation_clue(passage: Passage, at: Int, mention: Mention) -> Clue {
  keywords = titles.keywords(passage, at, mention.end)
  abbreviation = Abbreviation { spelling: mention.spelling, keywords }
  if authors.read(passage, at, starts_clause: true) is some((cited, names_end)) {
    if names_end == mention.end {
      return Clue { authors: cited, name_as_title: keywords, abbreviation }
    }

    comma = authors.skip_role(passage, names_end)
    if comma < mention.end and passage.kind(comma) == :comma {
      title = titles.keywords(passage, comma + 1, mention.end)
      return Clue { authors: cited, title, abbreviation }
    }
  }

  Clue { title: keywords, abbreviation }
}

// Says whether the place from..to has a digit or "s.v." in it.
fn is_exact_place(passage: Passage, from: Int, to: Int) -> Bool {
  for at in from..to {
    if has_digit(passage, at, at + 1) or says_sub_verbo(passage, at) { return true }
  }

  false
}

fn says_sub_verbo(passage: Passage, at: Int) -> Bool {
  passage.key(at) == "s" and passage.key(at + 1) == "v" and passage.is_abbreviated(at + 1)
}

// Says whether the abbreviation at..end is all of its clause, apart from "see" and the like.
fn stands_alone(passage: Passage, at: Int, end: Int, context: Context) -> Bool {
  if context == :prose { return false }
  if passage.kind(end) is :stop | :closer | :edge { return true }

  // The E of "E. P. Thompson" doesn't end a sentence.
  if holds_period(passage, end) { return end - at > 1 or not authors.is_initial(passage, at) }

  context != :opening and passage.kind(end) == :comma and ends_clause(passage, end)
}

// Says whether the abbreviation at `at` only begins a longer citation, as an author's name does in
// "WHO, Report 2000 (Geneva, 2000)". A shelf mark can look like a title, so it has to be plain.
fn Match.is_other_citation(
  self,
  passage: Passage,
  at: Int,
  context: Context,
  earlier: Resolver,
) -> Bool {
  mention = passage.abbreviation_at(at) else return false
  within: Context = if @essay is none { context } else { :after_essay }
  other = read_by_fit_or_shape(passage, at, at, within, earlier) else return false
  if other.end <= mention.end { return false }
  if other.essay is not none { return true }

  :full(work) = other.form else {
    clue = other.form.clue() else return false
    return not clue.has_words_of(abbreviation_clue(passage, at, mention)) and earlier.has_fit(clue)
  }

  // "PL 54 (Paris, 1846)" is a volume of the work that's named, and not a title.
  is_volume = work.authors is none and passage.kind(@end) == :parenthesis
  has_title = passage.kind(passage.skip_comma(mention.end)) == :quote
  has_title
    or (works.has_imprint(passage, mention.end, other.end)
      and work.publication.date.month is none
      and not is_volume)
    or earlier.recognizes(other.form)
}

// Says whether this only looks like a shortened citation, and runs on over one by an abbreviation.
// That's so of "The CJ, 45", "CJ and LJ, 45" and "Famously, Pym said so in CJ, 45".
fn Match.hides_abbreviation(self, passage: Passage, from: Int, earlier: Resolver) -> Bool {
  :short(clue) = @form else return false
  if @essay is not none { return false }

  var is_prose = @is_tentative or passage.abbreviation_at(from) is not none
  for at in from + 1..@end {
    follows_article = at == from + 1 and passage.key(from) == "the"
    if (is_prose or follows_article) and read_abbreviation(passage, at, :prose) is not none {
      return not earlier.has_fit(clue)
    }

    if titles.is_prose_word(passage, at) { is_prose = true }
  }

  false
}
