// Reads the list of works at the back of a book, which has an entry or an abbreviation on each
// line.
part entry_commas, entry_parts, entry_style

import unicode
import ./abbreviations { Abbreviations }
import ./authors
import ./bylines { Byline }
import ./citations
import ./credits
import ./dates { Date }
import ./locators
import ./resolver { Resolver }
import ./titles { Title }
import ./tokens { Passage }
import ./unreadable
import ./vocabulary
import ./works { Publication, Work }

pub type Bibliography {
  pub readonly works: List<Work> = [],  // In the file's order, each with its first wording.
  pub readonly abbreviations: Abbreviations = Abbreviations(),
  last_byline: Byline? = none,  // That of the last entry, for a dash.
}

pub fn Bibliography.new() -> Bibliography { Bibliography {} }

pub table Problem | message: LogLine {
  not_an_entry    | "is neither an entry with a date nor an abbreviation with both sides"
  no_authors      | "has a dash with no authors to stand for"
}

pub data BadLine { number: Int, problem: Problem }
pub data BadLines { lines: List<BadLine> }

// Fails with all of the bad lines, if there are any.
pub fn read(text: Str) -> Bibliography {
  var bibliography = Bibliography(), bad = List<BadLine>()
  for index, line in text.trim_prefix("\u{feff}").lines() {
    wording = unicode.trim(line)
    if wording.is_empty() or wording.starts_with("#") { continue }

    bibliography.add(line) catch problem { bad.push(BadLine { number: index + 1, problem }) }
  }

  if not bad.is_empty() { fail BadLines { lines: bad } }
  bibliography
}

fn Bibliography.add(edit self, line: Str) {
  if line.cut_text(" = ") is (abbreviation, some(rest)) {
    return @add_abbreviation(unicode.trim(abbreviation), unicode.trim(rest))
  }

  work = @read_entry(unicode.trim(line)) else fail Problem.not_an_entry
  resolver.introduce(edit @works, work)
}

fn Bibliography.add_abbreviation(edit self, abbreviation: Str, wording: Str) {
  // Marks for italics alone, as in "CJ = ___", are no wording.
  if abbreviation.is_empty() or Passage(wording).size() == 0 { fail Problem.not_an_entry }

  spelling = @abbreviations.add(abbreviation)
  work = @read_entry(wording) else Work.known_only_as(wording)
  resolver.introduce(edit @works, work)
  for edit each in @works {
    if each.is_same_as(work) { each.abbreviations.push_unique(spelling) }
  }
}

// Returns none if this isn't an entry, and fails if it has a dash that stands for nobody.
fn Bibliography.read_entry(edit self, line: Str) -> Work? {
  passage = Passage(line)
  if passage.skip_long_dash(0) is some(end) {
    byline = @last_byline else fail Problem.no_authors
    repeated = try byline.repeated(passage, end)
    if byline.is_in_note_form and read_as_note_by(passage, repeated) is some(work) { return work }
    return read_after(passage, repeated)?.work
  }

  // Some lines can be read in either style, such as "Peter Ackroyd, T. S. Eliot (London, 1984)".
  styled = read_styled(passage)
  is_sure = styled?.is_sure == true
  if (not is_sure or has_place_after_comma(passage))
      and read_inverted(passage, line) is some((work, byline)) {
    @last_byline = byline
    return work
  }

  noted = if is_sure { none } else { read_as_note(line) }
  work = noted else (try styled).work
  @last_byline = if work.authors is some(authors) {
    Byline { wording: authors.wording, authors }
  } else if noted is none {
    styled?.byline
  } else {
    none
  }

  work
}

// Returns none unless the line is one full citation, and nothing else.
fn read_as_note(line: Str) -> Work? {
  var scanner = citations.Scanner(line)
  [citation] = scanner.read_on(Resolver()) else return none
  :full(work) = citation.form else return none
  if citation.start == 0 and ends_entry(Passage(line[citation.end..]), 0) { work } else { none }
}

// Only a web address and punctuation may follow an entry's pages.
fn ends_entry(passage: Passage, from: Int) -> Bool {
  for at in from..passage.size() {
    if passage.key(at) is not "." | "," and not unreadable.is_address(passage, at) { return false }
  }

  true
}
