// Reads a book's notes in order, and resolves every citation in them.
import unicode
import ./authors { Authors }
import ./bibliography { Bibliography }
import ./citations { Citation }
import ./notes { Note }
import ./resolver { Outcome, Target, Resolver }
import ./works { Work }

// A citation in a note, and what it was found to mean.
pub data Finding { note: Note, citation: Citation, outcome: Outcome }

// Its wording is at these offsets in the book's text.
pub fn Finding.start(self) -> Int { @note.start + @citation.start }
pub fn Finding.end(self) -> Int { @note.start + @citation.end }

pub data Book { text: Str, findings: List<Finding>, works: List<Work> }

spec fn Finding.is_shorthand(self) -> Bool {
  @citation.essay is none and @citation.form is not :full(_) | :idem_full(_)
}

spec fn introduces(findings: [Finding], work: Int) -> Bool {
  any finding in findings {
    not finding.is_shorthand() and finding.outcome is :resolved(target) and target.work == work
  }
}

// The first `given` works are the bibliography's. Each of the rest was introduced by a citation,
// and a shorthand only gets it after that.
spec fn cites_known_works(findings: [Finding], given: Int, work_count: Int) -> Bool {
  opaque
  (every work in given..work_count { introduces(findings, work) })
    and every at, finding in findings {
      every target in finding.outcome.targets() {
        0 <= target.work < work_count
          and (not finding.is_shorthand()
            or target.work < given
            or introduces(findings[..at], target.work))
      }
    }
}

proof fn one_more_finding(findings: [Finding], given: Int, before: Int, next: Finding, after: Int) {
  require cites_known_works(findings, given, before)
  require every target in next.outcome.targets() { 0 <= target.work < after }
  require after == before
    or (after == before + 1
      and not next.is_shorthand()
      and next.outcome is :resolved(target)
      and target.work == before)
  claim cites_known_works(findings + [next], given, after)

  longer = findings + [next]
  prove longer[..findings.size] == findings
}

pub fn read(text: Str, bibliography: Bibliography = Bibliography()) -> Book {
  from text
  spec given = bibliography.works.size
  claim result.text == text
  claim cites_known_works(result.findings, given, result.works.size)

  // The bibliography is never counted, and its works keep their numbers and their wording.
  claim every finding in result.findings { notes.split(text).has(finding.note) }
  claim resolver.keeps_works(bibliography.works, result.works)

  var resolver = Resolver(bibliography.works), findings = List<Finding>(), chapter = 1
  for note in notes.split(text) {
    if note.chapter != chapter { resolver.start_chapter() }
    chapter = note.chapter

    var read_to = 0  // An issue that turns out to be part of a shorthand isn't a citation as well.
    var scanner = citations.Scanner(text[note.start..note.end], bibliography.abbreviations)
    while not scanner.is_done() {
      for found in scanner.read_on(resolver) {
        var citation = best_reading(found, resolver) else continue
        if citation.start < read_to { continue }

        if findings.last() is some(last) and last.note == note {
          offer_authors(edit citation, last, text, resolver)
        }

        spec known = resolver.works.size
        outcome = resolve(edit citation, edit resolver)
        proof one_more_finding(
          findings,
          given,
          known,
          Finding { note, citation, outcome },
          resolver.works.size,
        )
        read_to = citation.end
        findings.push(Finding { note, citation, outcome })
      }
    }

    resolver.finish_note(notes.plain_label(note.label))
  }

  Book { text, findings, works: resolver.works }
}

// A work with no author may be by the author of the citation that it's listed after. A day's news
// often has no author at all.
fn offer_authors(edit citation: Citation, before: Finding, text: Str, resolver: Resolver) {
  :full(work) = citation.form else return
  if work.authors is not none or work.publication.date.is_day() { return }

  between = text[before.end()..before.note.start + citation.start]
  if unicode.words(between).join("") is not "," | "and" | ",and" { return }

  citation.form = :full(Work { ..work, possible_authors: before.possible_authors(resolver) })
}

// Returns each author that this citation may have.
fn Finding.possible_authors(self, resolver: Resolver) -> List<Authors> {
  var possible = List<Authors>()
  if @outcome is :unresolved(_) or (@outcome is :ambiguous(_) and @citation.essay is not none) {
    written = if @citation.essay is some(essay) { essay.authors } else { @citation.form.authors() }
    if written is some(authors) { possible.push(authors) }
    return possible
  }

  for target in @outcome.targets() {
    if resolver.author_at(target) is some(authors) {
      possible.push_unique(authors)
    } else {
      for authors in resolver.works[target.work].possible_authors { possible.push_unique(authors) }
    }
  }

  possible
}

// The outcome decides whether the citation takes in an issue that's named after it.
fn resolve(edit citation: Citation, edit resolver: Resolver) -> Outcome {
  claim every target in result.targets() { 0 <= target.work < resolver.works.size }
  claim resolver.works.size == (old resolver.works).size
    or (resolver.works.size == (old resolver.works).size + 1
      and result is :resolved(target)
      and target.work == (old resolver.works).size
      and (citation.essay is not none or citation.form is :full(_) | :idem_full(_)))

  issue = citation.named_issue?.issue
  outcome = if citation.essay is some(essay) {
    resolver.resolve_essay(essay, citation.form, citation.locator, issue)
  } else {
    resolver.resolve(citation.form, citation.locator, issue)
  }

  gives_page = issue is some(named)
    and outcome.targets()
      .any(target => named.gives_page_of(resolver.works[target.work].publication))
  if outcome is :unresolved(_) or gives_page { citation.take_in_issue() }

  outcome
}

// Some wordings can be read in two ways, and the works cited so far decide. Returns none for prose.
fn best_reading(take citation: Citation, resolver: Resolver) -> Citation? {
  if citation.is_tentative and citation.form is :short(clue) and not resolver.has_fit(clue) {
    return none
  }

  for caption in citation.captions {
    if caption.joined_to(citation, resolver) is some(joined) { return joined }
  }

  if citation.alternative is some(alternative)
      and not resolver.recognizes(citation.form)
      and resolver.recognizes(alternative.form) {
    return alternative.value
  }

  citation
}

pub fn Book.original(self, finding: Finding) -> Str { @text[finding.start()..finding.end()] }

pub fn Book.full_citation(self, target: Target) -> Text {
  // A work is spelled out with this target's volume and pages, and nothing else.
  spec volume = if target.locator.volume is some(number) {
    ", vol. ".bytes + number.bytes
  } else {
    []
  }

  spec pages = if target.locator.pages is some(numbers) { ", ".bytes + numbers.bytes } else { [] }
  claim result.bytes == @works[target.work].wording().bytes + volume + pages

  @works[target.work].wording() + target.locator.suffix()
}
