// Writes out a book whose citations have been resolved.
import ./book { Book, Entry }

// Returns the book's text with each shorthand spelled out, and all the rest as it was.
pub fn rewritten(book: Book) -> Text {
  var text = "", position = 0
  for entry in book.entries {
    text.add(book.text[position..entry.start()])
    text.add(rewritten_citation(book, entry))
    position = entry.end()
  }

  text + book.text[position..]
}

fn rewritten_citation(book: Book, entry: Entry) -> Text {
  original = book.original(entry)
  period = if entry.citation.holds_period { "." } else { "" }
  match entry.outcome {
    :resolved(_) if entry.citation.form is :full(_) => original
    :resolved(place) => "{book.full_citation(place)} [was: {original}]{period}"
    :ambiguous(places) => {
      candidates = places.map(place => book.full_citation(place)).join(" | ")
      "{original} [candidates: {candidates}]{period}"
    }
    :unresolved(reason) => "{original} [unresolved: {reason.message}]{period}"
  }
}

// Returns none if there's nothing for a curator to look into.
pub fn warning(book: Book) -> Text? {
  ambiguous = book.entries.count(entry => entry.outcome is :ambiguous(_))
  unresolved = book.entries.count(entry => entry.outcome is :unresolved(_))
  if ambiguous == 0 and unresolved == 0 { return none }

  total = book.entries.size.with_noun("citation", "citations")
  "{ambiguous} ambiguous and {unresolved} unresolved, of {total}"
}
