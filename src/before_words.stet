// Reads a name and a title that run on into other words, as in "Bloch, Feudal, conclusion". Prose
// often has that shape, so unless an earlier work fits, the scan goes on just as if it didn't.
part of citations

fn read_before_words(
  passage: Passage,
  prose_from: Int,
  at: Int,
  context: Context,
  earlier: Resolver,
) -> Match? {
  (cited, names_end) = try authors.read(passage, at, starts_clause: true)
  matched = read_title_before_words(passage, cited, names_end, context, earlier)
    else try read_start_of_list(passage, at, cited, names_end, context, earlier)
  if is_inside_name(passage, prose_from, at) { none } else { matched }
}

// "Bloch, Feudal, and Duby" looks like a list of three authors.
fn read_start_of_list(
  passage: Passage,
  at: Int,
  listed: Authors,
  list_end: Int,
  context: Context,
  earlier: Resolver,
) -> Match? {
  if listed.names.size < 3 { return none }

  (first, first_end) = try authors.read_first(passage, at)
  matched = try read_title_before_words(passage, first, first_end, context, earlier)
  if matched.end < list_end and not earlier.has_fit(Clue { authors: listed }) {
    matched
  } else {
    none
  }
}

fn read_title_before_words(
  passage: Passage,
  cited: Authors,
  names_end: Int,
  context: Context,
  earlier: Resolver,
) -> Match? {
  comma = authors.skip_role(passage, names_end)
  if passage.kind(comma) != :comma or names_place(passage, comma + 1) { return none }

  title = try titles.read(passage, comma + 1)
  if not precedes_lower_case(passage, title) { return none }

  // The words may be the rest of another form, such as "op. cit." or "ed. Bell (York, 1990)".
  if read_after_authors(passage, cited, names_end, context) is some(longer)
      and longer.end > title.end
      and not longer.is_prose(earlier) {
    return none
  }

  clue = Clue { authors: cited, title: title.keywords(passage) }
  if not earlier.has_fit(clue) { return none }

  // If it names an essay, "Hay, Property, in ibid." is one citation, which is read from its
  // shorthand.
  if skip_in(passage, title.end) is some(book_at)
      and (read_abbreviation(passage, book_at, :prose) else read_by_shape(passage, book_at, :prose))
        is some(shorthand)
      and not shorthand.is_prose(earlier)
      and earlier.has_fit(Clue { ..clue, is_of_essay: true }) {
    return none
  }

  (locator, end) = read_short_pages(passage, title.end, title.is_marked()) else return Match {
    ..with_place(passage, :short(clue), Locator {}, title.end, title.end),
    remark_at: skip_emphasis(passage, title.end),
  }

  with_place(passage, :short(clue), locator, title.end, end)
}

// The comma may be inside the title's quotation marks or italics.
fn precedes_lower_case(passage: Passage, title: Title) -> Bool {
  word_at = passage.skip_comma(title.end)
  last = if title.style == :quoted { title.end - 2 } else { title.end - 1 }
  (word_at > title.end or passage.kind(last) == :comma) and passage.is_lower_case(word_at)
}

// Unlike "and", "especially" and "e.g." lead on to more about the same work.
fn skip_emphasis(passage: Passage, from: Int) -> Int {
  var at = passage.skip_comma(from)
  while passage.key(at) is "especially" | "esp" | "generally" | "e" | "g" { at += 1 }
  at
}

fn Match.is_prose(self, earlier: Resolver) -> Bool {
  @is_tentative and @form is :short(clue) and not earlier.has_fit(clue)
}

// Bloch is only part of "Maurice Bloch" and "Duby and Bloch", but not of "in France, and Bloch".
fn is_inside_name(passage: Passage, prose_from: Int, at: Int) -> Bool {
  if passage.kind(at - 1) == :comma { return false }

  follows_comma_and = passage.key(at - 1) == "and" and passage.kind(at - 2) == :comma
  for start in reverse prose_from..at {
    (cited, end) = authors.read(passage, start, starts_clause: false) else {
      if titles.is_prose_word(passage, start) { break }
      continue
    }

    if end > at and (cited.names.size > 2 or not follows_comma_and) { return true }
  }

  false
}
