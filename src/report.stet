// Writes out a book whose citations have been resolved.
import json { Json }
import ./book { Book, Finding }
import ./resolver { Target }

spec fn start_of(finding: Finding) -> Int { finding.note.start + finding.citation.start }
spec fn end_of(finding: Finding) -> Int { finding.note.start + finding.citation.end }

// Where the first `count` citations end.
spec fn read_to(book: Book, count: Int) -> Int {
  finding = book.findings.get(count - 1) else return 0
  end_of(finding)
}

// The book's text up to there, with `wordings` in place of those citations.
spec fn with_wordings(book: Book, wordings: [[u8]], count: Int) -> [u8] {
  if not (0 < count <= min(book.findings.size, wordings.size)) { return [] }

  finding = book.findings[count - 1]
  commentary = between(book, read_to(book, count - 1), start_of(finding))
  with_wordings(book, wordings, count - 1) + commentary + wordings[count - 1]
}

spec fn between(book: Book, start: Int, end: Int) -> [u8] {
  if 0 <= start <= end <= book.text.size { book.text.bytes[start..end] } else { [] }
}

spec fn whole_text(book: Book, wordings: [[u8]]) -> [u8] {
  with_wordings(book, wordings, book.findings.size)
    + between(book, read_to(book, book.findings.size), book.text.size)
}

// Returns the book's text with each shorthand spelled out, and all the rest as it was.
pub fn rewritten(book: Book) -> Text {
  // The input and the output have the same commentary, and differ only in their citations.
  spec originals = book.findings.map(finding => between(book, start_of(finding), end_of(finding)))
  spec rewordings = book.findings.map(finding => rewritten_citation(book, finding).bytes)
  claim book.text.bytes == whole_text(book, originals)
  claim result.bytes == whole_text(book, rewordings)

  var text = "", position = 0
  for index, finding in book.findings {
    invariant position == read_to(book, index)
    invariant between(book, 0, position) == with_wordings(book, originals, index)

    // The output has got just as far, with the same commentary.
    invariant text.bytes == with_wordings(book, rewordings, index)

    text.add(book.text[position..finding.start()])
    text.add(rewritten_citation(book, finding))
    position = finding.end()
  }

  text + book.text[position..]
}

spec fn is_marked(text: Str, before: [u8], label: Str, inside: [u8]) -> Bool {
  marked = before + " [".bytes + label.bytes + ": ".bytes + inside + "]".bytes
  text.bytes == marked or text.bytes == marked + ".".bytes
}

fn rewritten_citation(book: Book, finding: Finding) -> Text {
  // Each keeps its own wording, and gains nothing but its expansion, its mark and a period.
  spec wording = between(book, start_of(finding), end_of(finding))
  claim match finding.outcome {
    :resolved(_) if finding.citation.form is :full(_) => result.bytes == wording
    :resolved(target) => is_marked(result, book.full_citation(target).bytes, "was", wording)
    :ambiguous(targets) => is_marked(
      result,
      wording,
      "candidates",
      targets.map(target => book.full_citation(target)).join(" | ").bytes,
    )
    :unresolved(reason) => is_marked(result, wording, "unresolved", reason.message.bytes)
  }

  original = book.original(finding)
  period = if finding.citation.holds_period { "." } else { "" }
  match finding.outcome {
    :resolved(_) if finding.citation.form is :full(_) => original
    :resolved(target) => "{book.full_citation(target)} [was: {original}]{period}"
    :ambiguous(targets) => {
      candidates = targets.map(target => book.full_citation(target)).join(" | ")
      "{original} [candidates: {candidates}]{period}"
    }
    :unresolved(reason) => "{original} [unresolved: {reason.message}]{period}"
  }
}

type Status = resolved | ambiguous | unresolved

data Record is Json {
  chapter: Int,
  note: Text,
  original: Text,
  status: Status,
  work: Int? = none,  // This and the next three are as in SpelledOut, for a resolved citation.
  citation: Text? = none,
  volume: Text? = none,
  pages: Text? = none,
  candidates: List<SpelledOut>? = none,
  reason: Text? = none,
}

// A work and a place in it, as the JSON gives them. `work` numbers the works from 1, so that
// citations of the same one can be counted.
data SpelledOut { work: Int, citation: Text, volume: Text?, pages: Text? }

// Returns a line of JSON for each citation.
pub fn json_lines(book: Book) -> Text {
  book.findings.map(finding => json.encode(record(book, finding)) + "\n").join("")
}

spec fn SpelledOut.describes(self, target: Target) -> Bool {
  @work == target.work + 1 and @volume == target.locator.volume and @pages == target.locator.pages
}

fn record(book: Book, finding: Finding) -> Record {
  claim result.original == book.original(finding)

  // Only a resolved citation has a work to count, and an ambiguous one shows every candidate.
  claim match finding.outcome {
    :resolved(target) => result.status == :resolved
      and result.work == target.work + 1
      and result.citation == book.full_citation(target)
      and result.volume == target.locator.volume
      and result.pages == target.locator.pages
    :ambiguous(targets) => result.status == :ambiguous
      and result.work is none
      and result.candidates is some(shown)
      and shown.size == targets.size
      and every at, target in targets {
        shown[at].describes(target) and shown[at].citation == book.full_citation(target)
      }
    :unresolved(_) => result.status == :unresolved and result.work is none
  }

  base = Record {
    chapter: finding.note.chapter,
    note: finding.note.label,
    original: book.original(finding),
    status: :resolved,
  }

  match finding.outcome {
    :resolved(target) => {
      SpelledOut { work, citation, volume, pages } = spell_out(book, target)
      Record { ..base, work, citation, volume, pages }
    }
    :ambiguous(targets) => Record {
      ..base,
      status: :ambiguous,
      candidates: targets.map(target => spell_out(book, target)),
    }
    :unresolved(reason) => Record { ..base, status: :unresolved, reason: reason.message }
  }
}

fn spell_out(book: Book, target: Target) -> SpelledOut {
  SpelledOut {
    work: target.work + 1,
    citation: book.full_citation(target),
    volume: target.locator.volume,
    pages: target.locator.pages,
  }
}

// Returns none if there's nothing for a curator to look into.
pub fn warning(book: Book) -> Text? {
  ambiguous = book.findings.count(finding => finding.outcome is :ambiguous(_))
  unresolved = book.findings.count(finding => finding.outcome is :unresolved(_))
  if ambiguous == 0 and unresolved == 0 { return none }

  total = book.findings.size.with_noun("citation", "citations")
  "{ambiguous} ambiguous and {unresolved} unresolved, of {total}"
}
