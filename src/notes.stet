// Finds the notes in a book's text. A note is kept as a position in that text, so that whatever
// isn't rewritten can be copied exactly.
part headings, labels

import unicode
import ./dates
import ./vocabulary

pub data Note {
  label: Text,   // The note's number, or a Markdown footnote's name.
  chapter: Int,  // Starts at 1, and goes up each time that the numbering starts again.
  start: Int,    // The wording, without the label, is book[start..end].
  end: Int,
}

// Returns a label in the form by which pointers find it, so that "note 1" finds note 01.
pub fn plain_label(label: Str) -> Text {
  number = label.to_int() else return label
  "{number}"
}

type Line { text: Str, start: Int, is_indented: Bool }

fn Line.end(self) -> Int { @start + @text.size }

// Returns the notes in order. If no line has a label, each line is a note.
pub fn split(book: Str) -> List<Note> {
  lines = trimmed_lines(book)
  labels = read_labels(lines)
  if are_labeled(lines, labels) { return labeled_notes(lines, labels) }

  var unlabeled = List<Note>()
  for line in lines {
    if line.text.is_empty() or is_markdown_heading(line.text) { continue }
    label = "{unlabeled.size + 1}"
    unlabeled.push(Note { label, chapter: 1, start: line.start, end: line.end() })
  }

  unlabeled
}

fn trimmed_lines(book: Str) -> List<Line> {
  body = book.trim_prefix("\u{feff}")
  var lines = List<Line>(), start = book.size - body.size
  for line in body.split('\n') {
    (indent, rest) = unicode.split_prefix_where(line, c => c.is_space())
    is_indented = indent.char_count() > 1 or indent == "\t"
    lines.push(Line { text: unicode.trim(rest), start: start + indent.size, is_indented })
    start += line.size + 1
  }

  lines
}

// A note with no label can begin with a number too, as "42 U.S.C. § 1983" and "[1932] AC 562" do.
// If that passed for a label, all the lines before it would go unread.
fn are_labeled(lines: [Line], labels: [Label]) -> Bool {
  for at, label in labels {
    may_be_stray = label.style == :bare or (label.style == :bracketed and label.is_like_year())
    if not may_be_stray or (at > 0 and label.follows(labels[at - 1])) { return true }
  }

  first = labels.first() else return false
  if first.number == 1 { return count_text(lines[..first.line]) == 0 }
  count_text(lines) == labels.size and not first.is_like_year()
}

fn count_text(lines: [Line]) -> Int {
  lines.count(line => not line.text.is_empty() and not looks_like_heading(line.text))
}

fn labeled_notes(lines: [Line], labels: [Label]) -> List<Note> {
  var notes = List<Note>(), chapter = 1, is_in_note = false
  var last: Label? = none  // That of the last note that has a number.
  var next = 0             // The first label that's still to be considered.
  for index, line in lines {
    if line.text.is_empty() { continue }
    if last is some(open)
        and is_set_as_title(lines, index)
        and not open.is_carried_on_by(line.text) {
      first = if labels[next].line == index { next + 1 } else { next }
      if begins_chapter(labels[first..], open) {
        (next, is_in_note) = (first, false)
        continue
      }
    }

    above = if is_in_note { lines[index - 1].text } else { "" }

    if labels.get(next) is some(label) and label.line == index {
      items = if is_in_note and last is some(open) { list_size(labels[next..], open) } else { 0 }
      next += max(items, 1)
      if items == 0 and label.starts_note(above, last, labels.get(next)) {
        if label.number is some(number) {
          if last?.number is some(before) and number <= before { chapter += 1 }
          last = label
        }

        start = line.end() - label.rest.size
        notes.push(Note { label: label.name, chapter, start, end: line.end() })
        is_in_note = true
        continue
      }
    }

    if not is_in_note { continue }

    if looks_like_heading(line.text) {
      end = labels[next..].first_where(label => label.may_come_after(last))?.line else lines.size
      if is_heading(lines[index..end], above) { is_in_note = false }
    }

    if is_in_note { notes[notes.size - 1].end = line.end() }
  }

  notes
}
