// Reads the words that refer back to an earlier citation: ibid., op. cit. and loc. cit.
part of citations

// Reads what follows a shorthand's authors or title, as in ", op. cit., 45" or " (ibid., 45)".
fn read_reference_after(passage: Passage, from: Int, clue: Clue) -> Match? {
  if passage.kind(from) != :parenthesis {
    return read_reference(passage, passage.skip_comma(from), clue)
  }

  inside = try read_reference(passage, from + 1, clue)
  if passage.closer(from) != inside.end { return none }

  (locator, end) = locators.read(passage, inside.end + 1) else (Locator {}, inside.end + 1)
  Match { form: inside.form, locator: locator.inheriting(inside.locator), end }
}

fn read_reference(passage: Passage, at: Int, clue: Clue) -> Match? {
  if is_ibid(passage, at) { return with_any_place(passage, :ibid(clue), at + 1) }
  if passage.key(at + 1) != "cit" { return none }

  match passage.key(at) {
    "op" | "art" => with_any_place(passage, :short(clue), at + 2)
    "loc" => with_any_place(passage, :loc_cit(clue), at + 2)
    else => none
  }
}

fn with_any_place(passage: Passage, take form: Form, from: Int) -> Match {
  (locator, end) = read_any_place(passage, from) else (Locator {}, from)
  Match { form, locator, end }
}

fn is_ibid(passage: Passage, at: Int) -> Bool {
  passage.key(at) is "ibid" | "ibidem" or (passage.key(at) == "ib" and passage.is_abbreviated(at))
}

// An ibid. with no locator inherits a page, so it's important not to overlook one that has an
// unusual form, such as "Ibid., Smith to Jones, 3 May 1820". That's taken word for word.
fn read_any_place(passage: Passage, from: Int) -> (Locator, Int)? {
  usual = locators.read(passage, from)
  if usual is some((_, end)) and not locators.runs_into_prose(passage, end) { return usual }
  if passage.kind(from) != :comma { return usual }

  start = from + 1
  var end = start, has_number = false
  while not ends_free_place(passage, end, start) {
    if passage.is_number(end) { has_number = true }
    end = passage.skip_group(end)
  }

  is_place = has_number
    or passage.is_abbreviated(start)
    or passage.kind(start) == :quote
    or (passage.is_capitalized(start) and passage.key(start) != "i")
  if end == start or not is_place { return usual }

  (Locator { pages: passage.wording(start, end) }, end)
}

fn ends_free_place(passage: Passage, at: Int, start: Int) -> Bool {
  word_at = passage.skip_comma(at)
  passage.kind(at) is :stop | :parenthesis | :closer | :edge
    or (at > start and ends_with_stop(passage, at))
    or vocabulary.back_references.has(passage.key(word_at))
    or ((word_at > at or at == start) and vocabulary.connectives.has(passage.key(word_at)))
}
