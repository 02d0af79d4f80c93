// A plain title runs on over capitalized words, so it takes in a page such as A15. That's right in
// "Everest, K2 (London, 1990)" and wrong in "Liptak, Justices, A15". This tells them apart.
part of citations

// Returns the title as a shortened citation would have it, or none if it's all pages.
fn without_pages(passage: Passage, whole: Title) -> Title? {
  at = first_page(passage, whole) else return whole
  if at >= whole.end { return whole }
  if at == whole.start { return none }

  lead_in = if passage.kind(at - 2) == :comma and at - 2 > whole.start { at - 2 } else { at - 1 }
  if lead_in == whole.start { whole } else { whole.ending_at(passage, lead_in) }
}

// Returns the position of the first lettered page that's in a plain title, or just after any title.
fn first_page(passage: Passage, title: Title) -> Int? {
  from = if title.is_marked() { title.end } else { title.start }
  for at in from..=passage.skip_comma(title.end) {
    is_led_in =
      at == title.end or passage.kind(at - 1) == :comma or passage.key(at - 1) is "at" | "p" | "pp"
    if is_led_in and locators.is_lettered_page(passage, at) and not continues_title(passage, at) {
      return at
    }
  }

  none
}

// "B52 Bombers", "K2: A History" and "U2 and the Cold War" are titles.
fn continues_title(passage: Passage, page: Int) -> Bool {
  (_, end) = locators.read(passage, page) else return true
  var next = end
  while vocabulary.minor_words.has(passage.key(next)) { next += 1 }
  passage.kind(end) == :colon
    or (passage.is_capitalized(next) and not precedes_citation(passage, end))
}

fn precedes_citation(passage: Passage, pages_end: Int) -> Bool {
  at = passage.skip_comma(pages_end)
  passage.key(at) == "and" and starts_author_and_title(passage, at + 1)
}

// Reads the rest of a full citation. A lettered page before its date stays in it, unless it's plain
// that the date is no imprint of this work's.
fn read_publication(passage: Passage, whole: Title) -> works.Reading? {
  reading = try works.read(passage, whole)
  page = first_page(passage, whole) else return reading
  (_, end) = locators.read(passage, page) else return reading
  has_month = reading.publication.date.month is not none
  if precedes_citation(passage, end) { return none }
  if page == whole.start {
    return if has_month { none } else { reading }
  }

  has_only_year = passage.closer(end) == end + 2 and passage.kind(page - 1) != :word
  works.Reading { ..reading, may_be_shortened: has_month or has_only_year }
}

// "Dornberger, V2, 45" has a title and not two pages, if an earlier work fits that.
fn read_lettered_title(passage: Passage, at: Int, context: Context, earlier: Resolver) -> Match? {
  (cited, names_end) = try authors.read(passage, at, starts_clause: context != :prose)
  if passage.kind(names_end) != :comma { return none }

  whole = try titles.read(passage, names_end + 1)
  if without_pages(passage, whole) == whole { return none }

  clue = Clue { authors: cited, title: whole.keywords(passage) }
  if not earlier.has_fit(clue) or works.read(passage, whole) is not none { return none }

  read_reference_after(passage, whole.end, clue)
    else read_short(passage, clue, whole, whole.end, context)
}
