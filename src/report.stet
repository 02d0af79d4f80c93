// Writes out a book whose citations have been resolved.
import json { Json }
import ./book { Book, Entry }
import ./resolver { Place }

// Returns the book's text with each shorthand spelled out, and all the rest as it was.
pub fn rewritten(book: Book) -> Text {
  var text = "", position = 0
  for entry in book.entries {
    text.add(book.text[position..entry.start()])
    text.add(rewritten_citation(book, entry))
    position = entry.end()
  }

  text + book.text[position..]
}

fn rewritten_citation(book: Book, entry: Entry) -> Text {
  original = book.original(entry)
  period = if entry.citation.holds_period { "." } else { "" }
  match entry.outcome {
    :resolved(_) if entry.citation.form is :full(_) => original
    :resolved(place) => "{book.full_citation(place)} [was: {original}]{period}"
    :ambiguous(places) => {
      candidates = places.map(place => book.full_citation(place)).join(" | ")
      "{original} [candidates: {candidates}]{period}"
    }
    :unresolved(reason) => "{original} [unresolved: {reason.message}]{period}"
  }
}

type Status = resolved | ambiguous | unresolved

data Record is Json {
  chapter: Int,
  note: Text,
  original: Text,
  status: Status,
  work: Int? = none,  // This and the next three are as in Cited, for a resolved citation.
  citation: Text? = none,
  volume: Text? = none,
  pages: Text? = none,
  candidates: List<Cited>? = none,
  reason: Text? = none,
}

// `work` numbers the works from 1, so that citations of the same one can be counted.
data Cited { work: Int, citation: Text, volume: Text?, pages: Text? }

// Returns a line of JSON for each citation.
pub fn json_lines(book: Book) -> Text {
  book.entries.map(entry => json.encode(record(book, entry)) + "\n").join("")
}

fn record(book: Book, entry: Entry) -> Record {
  base = Record {
    chapter: entry.note.chapter,
    note: entry.note.label,
    original: book.original(entry),
    status: :resolved,
  }

  match entry.outcome {
    :resolved(place) => {
      Cited { work, citation, volume, pages } = cited(book, place)
      Record { ..base, work, citation, volume, pages }
    }
    :ambiguous(places) => Record {
      ..base,
      status: :ambiguous,
      candidates: places.map(place => cited(book, place)),
    }
    :unresolved(reason) => Record { ..base, status: :unresolved, reason: reason.message }
  }
}

fn cited(book: Book, place: Place) -> Cited {
  Cited {
    work: place.work + 1,
    citation: book.full_citation(place),
    volume: place.locator.volume,
    pages: place.locator.pages,
  }
}

// Returns none if there's nothing for a curator to look into.
pub fn warning(book: Book) -> Text? {
  ambiguous = book.entries.count(entry => entry.outcome is :ambiguous(_))
  unresolved = book.entries.count(entry => entry.outcome is :unresolved(_))
  if ambiguous == 0 and unresolved == 0 { return none }

  total = book.entries.size.with_noun("citation", "citations")
  "{ambiguous} ambiguous and {unresolved} unresolved, of {total}"
}
