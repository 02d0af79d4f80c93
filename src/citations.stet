// Separates a note's citations from its commentary. This only reads what's written, and knows
// nothing of earlier notes.
import ./authors { Authors }
import ./locators { Locator }
import ./titles { Title }
import ./tokens { Passage }
import ./vocabulary
import ./works { Work }

pub type Form = full(Work) | ibid

pub data Citation {
  start: Int,  // These are byte offsets in the note.
  end: Int,
  form: Form,
  locator: Locator,    // Only what's written here, with nothing inherited.
  holds_period: Bool,  // Its last period also ends the sentence, as in a bare "Ibid."
}

// A citation that ends before the token `end`.
type Match { form: Form, locator: Locator, end: Int }

// Where in a clause the scan is. A form that could pass for prose only counts near the start.
type Context = opening | after_signal | prose

pub fn find(note: Str) -> List<Citation> {
  passage = Passage(note)
  var found = List<Citation>(), at = 0, context: Context = :opening
  while at < passage.size() {
    if read_citation(passage, at, starts_clause: context != :prose) is some(matched) {
      found.push(matched.citation(passage, at))
      at = matched.end
      context = :opening
    } else {
      // What a quotation cites isn't cited by this book.
      next = if passage.kind(at) == :quote { passage.skip_group(at) } else { at + 1 }
      context = if ends_with_stop(passage, next) { :opening } else { context.after(passage, at) }
      at = next
    }
  }

  found
}

fn Context.after(self, passage: Passage, at: Int) -> Context {
  key = passage.key(at)
  if passage.kind(at) is :parenthesis | :colon { return :opening }
  if vocabulary.signals.has(key) { return :after_signal }
  if passage.kind(at) == :comma or vocabulary.fillers.has(key) { return self }
  if self == :after_signal and vocabulary.fillers_after_signal.has(key) { return self }
  :prose
}

// The stop may be inside a closing quotation mark or parenthesis.
fn ends_with_stop(passage: Passage, end: Int) -> Bool {
  passage.kind(if passage.kind(end - 1) == :closer { end - 2 } else { end - 1 }) == :stop
}

fn Match.citation(self, passage: Passage, from: Int) -> Citation {
  has_period = passage.is_abbreviated(@end - 1) or ends_with_stop(passage, @end)
  is_sentence_over = passage.kind(@end) is :edge | :quote or passage.is_capitalized(@end)
  Citation {
    start: passage.start(from),
    end: passage.end(@end - 1),
    form: @form,
    locator: @locator,
    holds_period: has_period and is_sentence_over,
  }
}

fn read_citation(passage: Passage, at: Int, starts_clause: Bool) -> Match? {
  if is_ibid(passage, at, starts_clause) { return read_ibid(passage, at) }

  read_with_authors(passage, at, starts_clause)
    else read_without_authors(passage, at, starts_clause)
}

// Id. is the lawyers' ibid., but it's also a word that can end a sentence.
fn is_ibid(passage: Passage, at: Int, starts_clause: Bool) -> Bool {
  match passage.key(at) {
    "ibid" | "ibidem" => true
    "ib" | "id" =>
      passage.is_abbreviated(at) and (starts_clause or locators.read(passage, at + 1) is not none)
    else => false
  }
}

fn read_ibid(passage: Passage, at: Int) -> Match {
  after = at + 1
  (locator, end) = read_any_place(passage, after) else (Locator {}, after)
  Match { form: :ibid, locator, end }
}

// An ibid. with no locator inherits a page, so it's important not to overlook one that has an
// unusual form, such as "Ibid., Smith to Jones, 3 May 1820". That's taken word for word.
fn read_any_place(passage: Passage, from: Int) -> (Locator, Int)? {
  usual = locators.read(passage, from)
  if usual is some((_, end)) and not locators.runs_into_prose(passage, end) { return usual }
  if passage.kind(from) != :comma { return usual }

  start = from + 1
  var end = start, has_number = false
  while not ends_free_place(passage, end, start) {
    if passage.is_number(end) { has_number = true }
    end = passage.skip_group(end)
  }

  is_place = has_number
    or passage.is_abbreviated(start)
    or passage.kind(start) == :quote
    or (passage.is_capitalized(start) and passage.key(start) != "i")
  if end == start or not is_place { return usual }

  (Locator { pages: passage.wording(start, end) }, end)
}

fn ends_free_place(passage: Passage, at: Int, start: Int) -> Bool {
  word_at = passage.skip_comma(at)
  passage.kind(at) is :stop | :parenthesis | :closer | :edge
    or (at > start and ends_with_stop(passage, at))
    or vocabulary.back_references.has(passage.key(word_at))
    or ((word_at > at or at == start) and vocabulary.connectives.has(passage.key(word_at)))
}

fn read_with_authors(passage: Passage, at: Int, starts_clause: Bool) -> Match? {
  (cited, authors_end) = try authors.read(passage, at, starts_clause)
  if passage.kind(authors_end) != :comma { return none }

  title = try titles.read(passage, authors_end + 1)
  reading = try works.read(passage, title)
  has_full_name = not cited.names[0].others.is_empty()
  is_credible = match reading.dating {
    :imprint => true
    :parenthesis => title.style != :sentence or (starts_clause and has_full_name)
    :bare => title.is_marked() or (starts_clause and (title.style != :sentence or has_full_name))
  }

  if not is_credible { return none }

  with_pages(passage, :full(Work { authors: cited, publication: reading.publication }), reading)
}

fn read_without_authors(passage: Passage, at: Int, starts_clause: Bool) -> Match? {
  if not starts_clause and not passage.is_italic(at) and passage.kind(at) != :quote { return none }
  if passage.is_italic(at) and passage.is_italic(at - 1) { return none }

  // In "As Bell, Rome (Oxford, 1990) shows", the citation begins at the second word.
  is_lead_in = vocabulary.common_words.has(passage.key(at)) and passage.key(at) is not "the" | "a"
  if is_lead_in and not passage.is_italic(at) { return none }

  title = try titles.read(passage, at)
  reading = try works.read(passage, title)
  is_credible = if title.is_marked() {
    reading.dating == :imprint or (starts_clause and passage.kind(reading.end) != :word)
  } else {
    reading.dating == :imprint and title.style == :capitalized
  }

  if not is_credible { return none }

  with_pages(passage, :full(Work { authors: none, publication: reading.publication }), reading)
}

fn with_pages(passage: Passage, take form: Form, reading: works.Reading) -> Match {
  (locator, end) = locators.read(passage, reading.end) else (Locator {}, reading.end)
  Match { form, locator: locator.inheriting(Locator { volume: reading.volume }), end }
}
