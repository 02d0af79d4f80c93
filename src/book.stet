// Reads a book's notes in order, and resolves every citation in them.
import ./citations { Citation }
import ./notes { Note }
import ./resolver { Outcome, Place, Resolver }
import ./works { Work }

pub data Entry { note: Note, citation: Citation, outcome: Outcome }

// An entry's wording is at these offsets in the book's text.
pub fn Entry.start(self) -> Int { @note.start + @citation.start }
pub fn Entry.end(self) -> Int { @note.start + @citation.end }

pub data Book { text: Str, entries: List<Entry>, works: List<Work> }

pub fn read(text: Str) -> Book {
  var resolver = Resolver(), entries = List<Entry>(), chapter = 1
  for note in notes.split(text) {
    if note.chapter != chapter { resolver.start_chapter() }
    chapter = note.chapter

    var read_to = 0  // An issue that turns out to be part of an ibid. isn't a citation as well.
    var scanner = citations.Scanner(text[note.start..note.end])
    while not scanner.is_done() {
      for found in scanner.read_on(clue => resolver.has_fit(clue)) {
        var citation = best_reading(found, resolver) else continue
        if citation.start < read_to { continue }

        outcome = resolve(edit citation, edit resolver)
        read_to = citation.end
        entries.push(Entry { note, citation, outcome })
      }
    }

    resolver.finish_note(note.label)
  }

  Book { text, entries, works: resolver.works }
}

// The outcome decides whether the citation takes in an issue that's named after it.
fn resolve(edit citation: Citation, edit resolver: Resolver) -> Outcome {
  issue = citation.named_issue?.issue
  outcome = if citation.essay is some(essay) {
    resolver.resolve_essay(essay, citation.form, citation.locator, issue)
  } else {
    resolver.resolve(citation.form, citation.locator, issue)
  }

  gives_page = issue is some(named)
    and outcome.places().any(place => named.gives_page_of(resolver.works[place.work].publication))
  if outcome is :unresolved(_) or gives_page { citation.take_in_issue() }

  outcome
}

// Some wordings can be read in two ways, and the works cited so far decide. Returns none for prose.
fn best_reading(take citation: Citation, resolver: Resolver) -> Citation? {
  if citation.is_tentative and citation.form is :short(clue) and not resolver.has_fit(clue) {
    return none
  }

  if citation.piece is some(piece) and resolver.means_other_essay(citation.form, piece.clue) {
    return Citation { ..citation, start: piece.start, form: :unreadable, essay: none }
  }

  if citation.alternative is some(alternative)
      and not resolver.recognizes(citation.form)
      and resolver.recognizes(alternative.form) {
    return alternative.value
  }

  citation
}

pub fn Book.original(self, entry: Entry) -> Str { @text[entry.start()..entry.end()] }

pub fn Book.full_citation(self, place: Place) -> Text {
  // A work is spelled out with this place's volume and pages, and nothing else.
  spec volume = if place.locator.volume is some(number) {
    ", vol. ".bytes + number.bytes
  } else {
    []
  }

  spec pages = if place.locator.pages is some(numbers) { ", ".bytes + numbers.bytes } else { [] }
  claim result.bytes == @works[place.work].wording().bytes + volume + pages

  @works[place.work].wording() + place.locator.suffix()
}
