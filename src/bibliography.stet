// Reads the list of works at the back of a book, which has an entry on each line.
part entry_parts, entry_style

import unicode
import ./bylines { Byline }
import ./citations
import ./dates { Date }
import ./locators
import ./resolver { Resolver }
import ./titles { Title, is_year }
import ./tokens { Passage }
import ./unreadable
import ./vocabulary
import ./works { Publication, Work }

pub type Bibliography {
  pub readonly works: List<Work> = [],  // In the file's order, each with its first wording.
}

pub fn Bibliography.new() -> Bibliography { Bibliography {} }

pub table Problem | message: LogLine {
  not_an_entry    | "is neither an entry with a date nor an abbreviation with both sides"
}

pub data BadLine { number: Int, problem: Problem }
pub data BadLines { lines: List<BadLine> }

// Fails with all of the bad lines, if there are any.
pub fn read(text: Str) -> Bibliography {
  var bibliography = Bibliography(), bad = List<BadLine>()
  for index, line in text.trim_prefix("\u{feff}").lines() {
    wording = unicode.trim(line)
    if wording.is_empty() or wording.starts_with("#") { continue }

    bibliography.add(wording) catch problem { bad.push(BadLine { number: index + 1, problem }) }
  }

  if not bad.is_empty() { fail BadLines { lines: bad } }
  bibliography
}

fn Bibliography.add(edit self, line: Str) {
  work = read_entry(line) else fail Problem.not_an_entry
  resolver.introduce(edit @works, work)
}

// Some lines can be read in either style, such as "Peter Ackroyd, T. S. Eliot (London, 1984)".
fn read_entry(line: Str) -> Work? {
  styled = read_styled(Passage(line)) else return read_as_note(line)
  if styled.is_sure { styled.work } else { read_as_note(line) else styled.work }
}

// Returns none unless the line is one full citation, and nothing else.
fn read_as_note(line: Str) -> Work? {
  var scanner = citations.Scanner(line)
  [citation] = scanner.read_on(Resolver()) else return none
  :full(work) = citation.form else return none
  if citation.start == 0 and ends_entry(Passage(line[citation.end..]), 0) { work } else { none }
}

// Only a web address and punctuation may follow an entry's pages.
fn ends_entry(passage: Passage, from: Int) -> Bool {
  for at in from..passage.size() {
    if passage.key(at) is not "." | "," and not unreadable.is_address(passage, at) { return false }
  }

  true
}
