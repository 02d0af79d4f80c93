// Reads a citation that's only a name, a shortened title or both, perhaps with pages. These can
// look just like prose: compare "Thompson, Making" with "Paris, France".
part of citations

// Reads a citation that has only the name at..end, and perhaps pages.
fn read_name_alone(
  passage: Passage,
  cited: Authors,
  at: Int,
  end: Int,
  context: Context,
) -> Match? {
  // "See Chapter Three" points elsewhere in the book.
  if locators.is_marker(passage, at) and passage.key(at).size > 1 { return none }
  if passage.key(end - 1).ends_with("'s") { return none }

  clue = Clue { authors: cited, name_as_title: titles.keywords(passage, at, end) }
  matched = try read_short(passage, clue, none, end, context)

  // "Hill, who disagreed" and "one critic (Hill)" are about the person.
  is_in_sentence = passage.kind(end) == :comma or passage.kind(at - 1) is :parenthesis | :colon
  if matched.end == end and matched.is_tentative and is_in_sentence { none } else { matched }
}

// `title` is none if there's only a name, and `end` is where the name or the title ends.
fn read_short(passage: Passage, clue: Clue, title: Title?, end: Int, context: Context) -> Match? {
  style = title?.style
  is_marked = style is some(:quoted | :italic)
  starts_clause = context != :prose
  has_both = clue.authors is not none and title is not none
  if style == :sentence and not starts_clause { return none }

  if read_short_pages(passage, end, is_marked) is some((locator, pages_end)) {
    if read_parenthesized_pointer(passage, pages_end, clue) is some(pointer) {
      return Match { ..pointer, locator: pointer.locator.inheriting(locator) }
    }

    is_sure = starts_clause or has_both or is_marked or has_marker(passage, end)
    matched = with_place(passage, :short(clue), locator, end, pages_end)
    return Match { ..matched, is_tentative: not is_sure }
  }

  if not ends_clause(passage, end) or not (starts_clause or has_both) { return none }

  is_sure = style != :sentence and (context == :after_signal or (has_both and starts_clause))
  Match { form: :short(clue), locator: Locator {}, end, is_tentative: not is_sure }
}

// After plain words, a number needs a comma or a marker, and mustn't be a year or count something.
fn read_short_pages(passage: Passage, from: Int, follows_marked_title: Bool) -> (Locator, Int)? {
  (locator, end) = try locators.read(passage, from)
  if has_marker(passage, from)
      or passage.is_high_page(passage.skip_comma(from))
      or (passage.kind(from) == :comma and locator.has_roman_volume()) {
    return (locator, end)
  }

  is_year = dates.is_year(passage, passage.skip_comma(from))
  is_page = if follows_marked_title {
    passage.kind(from) == :comma or not locators.runs_into_prose(passage, end)
  } else {
    (passage.kind(from) == :comma or passage.key(from) == "at")
      and not is_year
      and not locators.runs_into_prose(passage, end)
  }

  if is_page { (locator, end) } else { none }
}

fn has_marker(passage: Passage, from: Int) -> Bool {
  at = if passage.kind(from) == :parenthesis { from + 1 } else { passage.skip_comma(from) }
  passage.is_abbreviated(at) and locators.is_marker(passage, at)
}

fn ends_clause(passage: Passage, end: Int) -> Bool {
  passage.kind(end) is :stop | :closer | :edge
    or ends_with_stop(passage, end)
    or (passage.kind(end) == :comma and vocabulary.connectives.has(passage.key(end + 1)))
}
