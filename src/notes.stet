// Finds the notes in a book's text. A note is kept as a position in that text, so that whatever
// isn't rewritten can be copied exactly.
part headings, labels

import unicode
import ./dates
import ./vocabulary

pub data Note {
  label: Text,   // The note's number, or a Markdown footnote's name.
  chapter: Int,  // Starts at 1, and goes up each time that the numbering starts again.
  start: Int,    // The wording, without the label, is book[start..end].
  end: Int,
}

// Returns a label in the form by which pointers find it, so that "note 1" finds note 01.
pub fn plain_label(label: Str) -> Text {
  number = label.to_int() else return label
  "{number}"
}

type Line {
  text: Str,
  start: Int,
  is_indented: Bool,
  is_set_as_title: Bool = false,  // It's laid out as a later chapter's title would be.
}

fn Line.end(self) -> Int { @start + @text.size }

// Returns the notes in order. If no line has a label, each line is a note.
pub fn split(book: Str) -> List<Note> {
  lines = trimmed_lines(book)
  labels = read_labels(lines)
  if are_labeled(lines, labels) { return labeled_notes(lines, labels) }

  var unlabeled = List<Note>()
  for line in lines {
    if line.text.is_empty() or is_markdown_heading(line.text) { continue }
    label = "{unlabeled.size + 1}"
    unlabeled.push(Note { label, chapter: 1, start: line.start, end: line.end() })
  }

  unlabeled
}

fn trimmed_lines(book: Str) -> List<Line> {
  body = book.trim_prefix("\u{feff}")
  var lines = List<Line>(), start = book.size - body.size
  for line in body.split('\n') {
    (indent, rest) = unicode.split_prefix_where(line, c => c.is_space())
    is_indented = indent.char_count() > 1 or indent == "\t"
    lines.push(Line { text: unicode.trim(rest), start: start + indent.size, is_indented })
    start += line.size + 1
  }

  for index in 0..lines.size { lines[index].is_set_as_title = is_set_as_title(lines, index) }
  lines
}

// A note with no label can begin with a number too, as "42 U.S.C. § 1983" and "[1932] AC 562" do.
// If that passed for a label, all the lines before it would go unread.
fn are_labeled(lines: [Line], labels: [Label]) -> Bool {
  for at, label in labels {
    may_be_stray = label.style == :bare or (label.style == :bracketed and label.is_like_year())
    if not may_be_stray or (at > 0 and label.follows(labels[at - 1])) { return true }
  }

  first = labels.first() else return false
  if first.number == 1 { return count_text(lines[..first.line]) == 0 }
  count_text(lines) == labels.size and not first.is_like_year()
}

fn count_text(lines: [Line]) -> Int {
  lines.count(line => not line.text.is_empty() and not looks_like_heading(line.text))
}

fn labeled_notes(lines: [Line], labels: [Label]) -> List<Note> {
  var splitter = Splitter { lines, labels }
  for index, line in lines {
    if line.text.is_empty() { continue }

    match splitter.kind_of(index) {
      :heading => splitter.is_in_note = false
      :first_of_note => splitter.begin_note()
      :first_of_list(items) => {
        splitter.next += items
        splitter.extend_note(line)
      }
      :text => splitter.extend_note(line)
    }

    if splitter.has_label(index) { splitter.next += 1 }
  }

  splitter.notes
}

type LineKind = heading | first_of_note | first_of_list(items: Int) | text

// How far the lines of a book with labels have been sorted into notes.
type Splitter {
  lines: [Line],
  labels: [Label],
  next: Int = 0,  // The first label that may yet begin a note.
  notes: List<Note> = [],
  chapter: Int = 1,
  last: Label? = none,       // That of the last note that has a number.
  is_in_note: Bool = false,  // A note has begun, and there's been no heading since.
}

fn Splitter.kind_of(self, index: Int) -> LineKind {
  later = @labels[if @has_label(index) { @next + 1 } else { @next }..]
  if is_chapter_title(@lines[index], @last, later) { return :heading }
  if @is_in_note and is_worded_heading(@lines, index, @last, later) { return :heading }
  if not @has_label(index) { return :text }

  items = if @is_in_note and @last is some(open) { list_size(@labels[@next..], open) } else { 0 }
  if items > 0 { return :first_of_list(items) }

  above = if @is_in_note { @lines[index - 1].text } else { "" }
  if @labels[@next].starts_note(above, @last, later.first()) { :first_of_note } else { :text }
}

fn Splitter.has_label(self, index: Int) -> Bool { @labels.get(@next)?.line == index }

fn Splitter.begin_note(edit self) {
  label = @labels[@next]
  if label.number is some(number) {
    if @last?.number is some(before) and number <= before { @chapter += 1 }
    @last = label
  }

  end = @lines[label.line].end()
  @notes.push(Note { label: label.name, chapter: @chapter, start: end - label.rest.size, end })
  @is_in_note = true
}

// Text before the first note, or between a heading and the next note, is in no note.
fn Splitter.extend_note(edit self, line: Line) {
  if @is_in_note { @notes[@notes.size - 1].end = line.end() }
}
