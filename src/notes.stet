// Finds the notes in a book's text. A note is kept as a position in that text, so that whatever
// isn't rewritten can be copied exactly.

pub data Note {
  label: Text,   // The note's number, or a Markdown footnote's name.
  chapter: Int,  // Starts at 1, and goes up each time that the numbering starts again.
  start: Int,    // The wording, without the label, is book[start..end].
  end: Int,
}

type Line { text: Str, start: Int }

fn Line.end(self) -> Int { @start + @text.size }

// Returns the notes in order. If no line has a label, each line is a note.
pub fn split(book: Str) -> List<Note> {
  lines = trimmed_lines(book)
  notes = labeled_notes(lines)
  if not notes.is_empty() { return notes }

  var unlabeled = List<Note>()
  for line in lines {
    if line.text.is_empty() or line.text.starts_with("#") { continue }
    label = "{unlabeled.size + 1}"
    unlabeled.push(Note { label, chapter: 1, start: line.start, end: line.end() })
  }

  unlabeled
}

fn trimmed_lines(book: Str) -> List<Line> {
  body = book.trim_prefix("\u{feff}")
  var lines = List<Line>(), start = book.size - body.size
  for line in body.split('\n') {
    lines.push(Line { text: line.trim(), start: start + line.size - line.trim_start().size })
    start += line.size + 1
  }

  lines
}

fn labeled_notes(lines: [Line]) -> List<Note> {
  var notes = List<Note>(), chapter = 1, last_number: Int? = none
  var is_in_note = false
  for index, line in lines {
    if line.text.is_empty() { continue }
    above = if is_in_note { lines[index - 1].text } else { "" }

    if read_label(line.text) is some(label) and label.starts_note(above, last_number) {
      if label.name.to_int() is some(number) {
        if last_number is some(last) and number <= last { chapter += 1 }
        last_number = number
      }

      start = line.end() - label.rest.size
      notes.push(Note { label: label.name, chapter, start, end: line.end() })
      is_in_note = true
    } else if is_heading(line.text, above) {
      is_in_note = false
    } else if is_in_note {
      notes[notes.size - 1].end = line.end()
    }
  }

  notes
}

type LabelStyle =
  | bracketed   // [3], [^3]: or [^name]:
  | punctuated  // 3. or 3) or 3 and a tab
  | bare        // 3 and a space

type Label { name: Str, style: LabelStyle, rest: Str }

const digits = ascii_set("0123456789")

fn read_label(line: Str) -> Label? {
  if line.strip_prefix("[^") is some(inside) and inside.cut_text("]:") is (name, some(rest)) {
    return Label { name, style: :bracketed, rest: rest.trim_start() }
  }

  if line.strip_prefix("[") is some(inside) and inside.cut(']') is (name, some(rest)) {
    if name.parse_digits(10) is none { return none }
    return Label { name, style: :bracketed, rest: rest.trim_start() }
  }

  after = line.trim_start_chars(digits)
  number = line.first_bytes(line.size - after.size)
  rest = after.strip_prefix(".") else after.trim_prefix(")")
  is_set_off = if rest.is_empty() { not after.is_empty() } else { rest[0].is_space() }
  if number.to_int() is none or not is_set_off { return none }

  is_bare = after.starts_with(" ")
  Label { name: number, style: if is_bare { :bare } else { :punctuated }, rest: rest.trim_start() }
}

// A wrapped line can begin with a page or a year that looks just like a label. `above` is the line
// before, if that's part of a note.
fn Label.starts_note(self, above: Str, last_number: Int?) -> Bool {
  if @style == :bracketed { return not awaits_number(above) }

  number = @name.to_int() else panic("only a bracketed label can be a name")
  is_next = last_number is some(last) and number - 1 == last
  if is_next { return not awaits_number(above) }
  if @style == :bare and number != 1 { return above.is_empty() and not looks_like_year(number) }
  if above.is_empty() { return true }

  ends_mid_sentence = above[above.size - 1] is 'a'..='z'
  not (ends_mid_sentence or awaits_number(above) or looks_like_year(number))
}

fn looks_like_year(number: Int) -> Bool { 1000 <= number <= 2100 }

const number_markers: List<Text> = ["p.", "pp.", "vol.", "no.", "n.", "fol.", "chap.", "note", "at"]

fn awaits_number(line: Str) -> Bool {
  last_word = line.words().last() else return false
  number_markers.has(last_word) or [",", ":", "-", "–"].any(mark => last_word.ends_with(mark))
}

fn ends_sentence(line: Str) -> Bool {
  [".", "?", "!", ")", "]", "\"", "”", "'", "’", "*"].any(mark => line.ends_with(mark))
    and not awaits_number(line)
}

const heading_words: List<Text> = [
  "acknowledgments", "afterword", "appendix", "chapter", "conclusion", "epilogue", "introduction",
  "notes", "part", "preface", "prologue",
]

fn is_heading(line: Str, above: Str) -> Bool {
  if line.starts_with("#") { return true }

  first_word = line.words().first() else return false
  heading_words.has(first_word.trim_suffix(":").lower_ascii())
    and first_word[0] is 'A'..='Z'
    and line.words().count() <= 8
    and not ends_sentence(line)
    and not awaits_number(line)
    and (above.is_empty() or ends_sentence(above))
}
