// Separates a note's citations from its commentary. This only reads what's written, and knows
// nothing of earlier notes.
part back_references

import ./authors { Authors }
import ./clues { Clue }
import ./locators { Locator }
import ./titles { Title }
import ./tokens { Passage }
import ./vocabulary
import ./works { Work }

pub type Form =
  | full(Work)
  | ibid(Clue)
  | short(Clue)  // An author's name or a shortened title, with or without op. cit.
  | loc_cit(Clue)

pub data Citation {
  start: Int,  // These are byte offsets in the note.
  end: Int,
  form: Form,
  locator: Locator,    // Only what's written here, with nothing inherited.
  holds_period: Bool,  // Its last period also ends the sentence, as in a bare "Ibid."
}

// A citation that ends before the token `end`.
type Match { form: Form, locator: Locator, end: Int }

// Where in a clause the scan is. A form that could pass for prose only counts near the start.
type Context = opening | after_signal | prose

pub fn find(note: Str) -> List<Citation> {
  passage = Passage(note)
  var found = List<Citation>(), at = 0, context: Context = :opening
  while at < passage.size() {
    if read_citation(passage, at, starts_clause: context != :prose) is some(matched) {
      found.push(matched.citation(passage, at))
      at = matched.end
      context = :opening
    } else {
      // What a quotation cites isn't cited by this book.
      next = if passage.kind(at) == :quote { passage.skip_group(at) } else { at + 1 }
      context = if ends_with_stop(passage, next) { :opening } else { context.after(passage, at) }
      at = next
    }
  }

  found
}

fn Context.after(self, passage: Passage, at: Int) -> Context {
  key = passage.key(at)
  if passage.kind(at) is :parenthesis | :colon { return :opening }
  if vocabulary.signals.has(key) { return :after_signal }
  if passage.kind(at) == :comma or vocabulary.fillers.has(key) { return self }
  if self == :after_signal and vocabulary.fillers_after_signal.has(key) { return self }
  :prose
}

// The stop may be inside a closing quotation mark or parenthesis.
fn ends_with_stop(passage: Passage, end: Int) -> Bool {
  passage.kind(if passage.kind(end - 1) == :closer { end - 2 } else { end - 1 }) == :stop
}

fn Match.citation(self, passage: Passage, from: Int) -> Citation {
  has_period = passage.is_abbreviated(@end - 1) or ends_with_stop(passage, @end)
  is_sentence_over = passage.kind(@end) is :edge | :quote or passage.is_capitalized(@end)
  Citation {
    start: passage.start(from),
    end: passage.end(@end - 1),
    form: @form,
    locator: @locator,
    holds_period: has_period and is_sentence_over,
  }
}

fn read_citation(passage: Passage, at: Int, starts_clause: Bool) -> Match? {
  read_reference(passage, at, Clue {}, starts_clause)
    else read_with_authors(passage, at, starts_clause)
    else read_without_authors(passage, at, starts_clause)
}

fn read_with_authors(passage: Passage, at: Int, starts_clause: Bool) -> Match? {
  (cited, end) = try authors.read(passage, at, starts_clause)
  if read_reference_after(passage, end, Clue { authors: cited }) is some(matched) { return matched }
  if passage.kind(end) != :comma { return none }

  title = try titles.read(passage, end + 1)
  read_reference_after(passage, title.end, Clue { authors: cited, title: title.keywords(passage) })
    else read_full(passage, cited, title, starts_clause)
}

fn read_full(passage: Passage, cited: Authors, title: Title, starts_clause: Bool) -> Match? {
  reading = try works.read(passage, title)
  has_full_name = not cited.names[0].others.is_empty()
  is_credible = match reading.dating {
    :imprint => true
    :parenthesis => title.style != :sentence or (starts_clause and has_full_name)
    :bare => title.is_marked() or (starts_clause and (title.style != :sentence or has_full_name))
  }

  if not is_credible { return none }

  with_pages(passage, :full(Work { authors: cited, publication: reading.publication }), reading)
}

fn read_without_authors(passage: Passage, at: Int, starts_clause: Bool) -> Match? {
  if not starts_clause and not passage.is_italic(at) and passage.kind(at) != :quote { return none }
  if passage.is_italic(at) and passage.is_italic(at - 1) { return none }

  // In "As Bell, Rome (Oxford, 1990) shows", the citation begins at the second word.
  is_lead_in = vocabulary.common_words.has(passage.key(at)) and passage.key(at) is not "the" | "a"
  if is_lead_in and not passage.is_italic(at) { return none }

  title = try titles.read(passage, at)
  clue = Clue { title: title.keywords(passage) }
  if title.style == :italic and read_reference_after(passage, title.end, clue) is some(matched) {
    return matched
  }

  reading = try works.read(passage, title)
  is_credible = if title.is_marked() {
    reading.dating == :imprint or (starts_clause and passage.kind(reading.end) != :word)
  } else {
    reading.dating == :imprint and title.style == :capitalized
  }

  if not is_credible { return none }

  with_pages(passage, :full(Work { authors: none, publication: reading.publication }), reading)
}

fn with_pages(passage: Passage, take form: Form, reading: works.Reading) -> Match {
  (locator, end) = locators.read(passage, reading.end) else (Locator {}, reading.end)
  Match { form, locator: locator.inheriting(Locator { volume: reading.volume }), end }
}
