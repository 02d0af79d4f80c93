// Any words can be taken for a place, and so can another citation among them, as in "Ibid.,
// following Bloch, Feudal, 9". This finds one, and marks the passage so that the place ends sooner.
part of citations

// Returns where the first other citation in this one's place begins.
fn Match.find_second_citation(self, passage: Passage, earlier: Resolver) -> Int? {
  var at = try @any_place_at
  var names_from = at, context: Context = :opening
  while at < @end and not passage.is_past_place(at) {
    if names_division(passage, at) {
      at += 2
      (names_from, context) = (at, :prose)  // The B of "appendix B. Bloch" is no initial.
      continue
    }

    if @yields_to(passage, at, context, earlier) and not is_inside_name(passage, names_from, at) {
      return at
    }

    is_set_off = context == :prose and passage.kind(at) == :comma
    context = if is_set_off { :opening } else { context.after(passage, at) }
    at = passage.skip_group(at)
  }

  none
}

// Says whether a citation begins here that's no part of this one's place.
fn Match.yields_to(self, passage: Passage, at: Int, context: Context, earlier: Resolver) -> Bool {
  if passage.kind(at) is not :word | :quote or passage.is_number(at) { return false }
  if is_recipient(passage, at) and is_dated_letter(passage, at) { return false }
  if names_and_titles(passage, at).any(clue => earlier.fits_another(@form, clue)) { return true }

  other = read_by_shape(passage, at, :opening) else return false
  if other.essay is not none { return true }

  match other.form {
    :full(work) => is_full_citation(passage, at, other.end, work, context, earlier)
    :idem_full(publication) => not publication.date.is_day()
    :idem_short(title) => earlier.fits_another(@form, Clue { title })
    :op_cit(_) | :loc_cit(_) | :pointer(_) => other.form.clue() is some(clue)
      and not clue.is_empty()
      and not is_recipient(passage, at)
      and earlier.fits_another(@form, clue)
    else => false
  }
}

// An archive's documents have names, places and dates too, and so look like the work in at..end.
fn is_full_citation(
  passage: Passage,
  at: Int,
  end: Int,
  work: Work,
  context: Context,
  earlier: Resolver,
) -> Bool {
  if context == :after_signal or earlier.recognizes(:full(work)) { return true }

  publication = work.publication
  is_document = publication.date.is_day() and publication.periodical.is_empty()
  if is_document or is_more_of_place(passage, at) { return false }

  is_marked = titles.read(Passage(publication.wording), 0)?.is_marked() == true
  has_shelf_mark = locators.has_shelf_mark(passage, at, end)
  has_imprint = publication.date.month is none and works.has_imprint(passage, at, end)
  cited = work.authors else {
    if not has_imprint {
      return passage.kind(at) == :quote and publication.kind is :article(_)
    }

    is_set_off = context == :opening or passage.key(at - 1) == "in"
    return is_marked
      or (is_set_off and not has_shelf_mark and not leads_to_author(passage, at, end))
  }

  if has_imprint or is_marked { return true }

  // With a bare year, it takes a given name and a place, as in "Ann Bell, Rome, York, 1990".
  has_name_and_place = not cited.names[0].others.is_empty()
    and publication.wording.count(",") > 1
    and publication.date.month is none
    and passage.key(at - 1) is not "from" | "of"
  not has_shelf_mark and (publication.is_dated_in_parentheses or has_name_and_place)
}

// "Printed in Ann Bell, Rome" isn't a title.
fn leads_to_author(passage: Passage, from: Int, to: Int) -> Bool {
  for at in from + 1..to {
    if passage.key(at - 1) is "in" | "by" | "from" | "to" | "with"
        and starts_author_and_title(passage, at) {
      return true
    }
  }

  false
}

// That's so of "Preface", "3 May", "Second Edition" and "New Series, No. 3", both names in "Smith
// to Jones", and the word after "s.v." or "trans.".
fn is_more_of_place(passage: Passage, at: Int) -> Bool {
  locators.read(passage, at) is not none
    or dates.read(passage, at - 1)?.0.day is not none
    or passage.key(at) is "appendix" | "conclusion"
    or passage.key(at + 1) is "ed" | "edn" | "edition"
    or is_recipient(passage, at)
    or (authors.read_first(passage, at) is some((_, end))
      and (is_recipient(passage, end + 1) or names_division(passage, end + 1)))
    or says_sub_verbo(passage, at - 2)
    or vocabulary.editor_roles.has(passage.key(at - 1))
}

fn is_recipient(passage: Passage, at: Int) -> Bool {
  passage.key(at - 1) == "to"
    and passage.is_capitalized(at)
    and passage.key(at - 2) is not "contrary" | "similar" | "reply" | "introduction" | "preface"
    and authors.read_first(passage, at - 2) is not none
}

// As in "Bell, Rome, 3 May 1820", whose place could be a title.
fn is_dated_letter(passage: Passage, at: Int) -> Bool {
  read_by_shape(passage, at, :opening)?.form is some(:full(work)) and work.publication.date.is_day()
}

// "Bloch, Feudal, and Duby, Orders" may begin with one author or with three.
fn names_and_titles(passage: Passage, at: Int) -> List<Clue> {
  readings = [authors.read(passage, at, starts_clause: true), authors.read_first(passage, at)]
  readings.filter_map(reading => {
    (cited, names_end) = try reading
    comma = authors.skip_role(passage, names_end)
    title = try without_pages(passage, try titles.read(passage, passage.skip_comma(comma)))
    is_possessive = passage.key(names_end - 1).ends_with("'s") and title.is_marked()
    if passage.kind(comma) != :comma and not is_possessive { return none }

    Clue { authors: cited, title: title.keywords(passage) }
  })
}

// "TNA, HO 42/95, Bo Bell, Rome (York, 1990)" isn't one work with a long title.
fn is_author_after_mark(passage: Passage, from: Int, second: Int) -> Bool {
  locators.has_shelf_mark(passage, from, second)
    and not names_and_titles(passage, second).is_empty()
}

// Ends the place that begins at `from` before the citation at `second`, and whatever leads up to
// it.
fn end_place(edit passage: Passage, from: Int, second: Int) {
  if passage.kind(second - 1) == :comma { return passage.mark_as_stop(second - 1) }

  var start = second
  while start > from and may_lead_up(passage, start - 1) { start -= 1 }
  while start > from and passage.kind(start - 1) is :comma | :colon | :dash | :symbol { start -= 1 }
  passage.mark_second_citation(start, second)
}

// Says whether this is a word with no number or punctuation. The period of "repr." doesn't count.
fn may_lead_up(passage: Passage, at: Int) -> Bool {
  key = passage.key(at)
  if passage.kind(at) != :word or has_digit(passage, at, at + 1) { return false }
  if passage.is_abbreviated(at) {
    is_latin = key is "e" | "g" or (key == "i" and passage.key(at + 1) == "e")
    return key is "cf" | "esp" | "repr" | "vs"
      or vocabulary.editor_roles.has(key)
      or (is_latin and passage.is_lower_case(at))
  }

  is_numeral = locators.is_roman(passage, at)
    and (key != "i" or passage.is_lower_case(at) or names_division(passage, at - 1))
  not is_numeral and not finishes_shelf_mark(passage, at)
}

// That's so of the last word in "95/A", "MS 286 B" and "MS Nero".
fn finishes_shelf_mark(passage: Passage, last: Int) -> Bool {
  if passage.key(last - 1) == "/" { return passage.end(last - 1) == passage.start(last) }

  var at = last
  while passage.is_capitalized(at) and (at == last or not passage.is_abbreviated(at)) {
    if says_manuscript(passage, at) { return true }
    at -= 1
  }

  at == last - 1 and passage.key(last).size == 1 and has_digit(passage, at, last)
}
