// Finds the notes in a book's text. A note is kept as a position in that text, so that whatever
// isn't rewritten can be copied exactly.
import unicode
import ./dates
import ./vocabulary

pub data Note {
  label: Text,   // The note's number, or a Markdown footnote's name.
  chapter: Int,  // Starts at 1, and goes up each time that the numbering starts again.
  start: Int,    // The wording, without the label, is book[start..end].
  end: Int,
}

// Returns a label in the form by which pointers find it, so that "note 1" finds note 01.
pub fn plain_label(label: Str) -> Text {
  number = label.to_int() else return label
  "{number}"
}

type Line { text: Str, start: Int, is_indented: Bool }

fn Line.end(self) -> Int { @start + @text.size }

// Returns the notes in order. If no line has a label, each line is a note.
pub fn split(book: Str) -> List<Note> {
  lines = trimmed_lines(book)
  labels = read_labels(lines)
  if are_labeled(lines, labels) { return labeled_notes(lines, labels) }

  var unlabeled = List<Note>()
  for line in lines {
    if line.text.is_empty() or is_markdown_heading(line.text) { continue }
    label = "{unlabeled.size + 1}"
    unlabeled.push(Note { label, chapter: 1, start: line.start, end: line.end() })
  }

  unlabeled
}

fn trimmed_lines(book: Str) -> List<Line> {
  body = book.trim_prefix("\u{feff}")
  var lines = List<Line>(), start = book.size - body.size
  for line in body.split('\n') {
    (indent, rest) = unicode.split_prefix_where(line, c => c.is_space())
    is_indented = indent.char_count() > 1 or indent == "\t"
    lines.push(Line { text: unicode.trim(rest), start: start + indent.size, is_indented })
    start += line.size + 1
  }

  lines
}

// A note with no label can begin with a number too, as "42 U.S.C. § 1983" and "[1932] AC 562" do.
// If that passed for a label, all the lines before it would go unread.
fn are_labeled(lines: [Line], labels: [Label]) -> Bool {
  for at, label in labels {
    may_be_stray = label.style == :bare or (label.style == :bracketed and label.is_like_year())
    if not may_be_stray or (at > 0 and label.follows(labels[at - 1])) { return true }
  }

  first = labels.first() else return false
  if first.number == 1 { return count_text(lines[..first.line]) == 0 }
  count_text(lines) == labels.size and not first.is_like_year()
}

fn count_text(lines: [Line]) -> Int {
  lines.count(line => not line.text.is_empty() and not looks_like_heading(line.text))
}

fn labeled_notes(lines: [Line], labels: [Label]) -> List<Note> {
  var notes = List<Note>(), chapter = 1, is_in_note = false
  var last: Label? = none  // That of the last note that has a number.
  var next = 0             // The first label that's still to be considered.
  for index, line in lines {
    if line.text.is_empty() { continue }
    if last is some(open)
        and is_set_as_title(lines, index)
        and not open.is_carried_on_by(line.text) {
      first = if labels[next].line == index { next + 1 } else { next }
      if begins_chapter(labels[first..], open) {
        (next, is_in_note) = (first, false)
        continue
      }
    }

    above = if is_in_note { lines[index - 1].text } else { "" }

    if labels.get(next) is some(label) and label.line == index {
      items = if is_in_note and last is some(open) { list_size(labels[next..], open) } else { 0 }
      next += max(items, 1)
      if items == 0 and label.starts_note(above, last, labels.get(next)) {
        if label.number is some(number) {
          if last?.number is some(before) and number <= before { chapter += 1 }
          last = label
        }

        start = line.end() - label.rest.size
        notes.push(Note { label: label.name, chapter, start, end: line.end() })
        is_in_note = true
        continue
      }
    }

    if not is_in_note { continue }

    if looks_like_heading(line.text) {
      end = labels[next..].first_where(label => label.may_come_after(last))?.line else lines.size
      if is_heading(lines[index..end], above) { is_in_note = false }
    }

    if is_in_note { notes[notes.size - 1].end = line.end() }
  }

  notes
}

type LabelStyle =
  | markdown     // [^3]: or [^name]:
  | bracketed    // [3]
  | period       // 3.
  | parenthesis  // 3)
  | tab          // 3 and a tab
  | bare         // 3 and a space

// What a line begins with, if that looks like a note's label.
type Label {
  name: Str,
  number: Int?,
  style: LabelStyle,
  rest: Str,
  line: Int,
  is_indented: Bool,
  may_be_title: Bool,
}

fn read_labels(lines: [Line]) -> List<Label> {
  var labels = List<Label>()
  for index, line in lines {
    (name, style, rest) = read_label(line.text) else continue
    labels.push(Label {
      name,
      number: name.to_int(),
      style,
      rest: unicode.trim(rest),
      line: index,
      is_indented: line.is_indented,
      may_be_title: is_set_as_title(lines, index),
    })
  }

  labels
}

const digits = ascii_set("0123456789")

// Returns the label's name and style, and the rest of the line.
fn read_label(line: Str) -> (Str, LabelStyle, Str)? {
  if line.strip_prefix("[^") is some(inside) and inside.cut_text("]:") is (name, some(rest)) {
    return (name, :markdown, rest)
  }

  if line.strip_prefix("[") is some(inside) and inside.cut(']') is (name, some(rest)) {
    return if name.parse_digits(10) is none { none } else { (name, :bracketed, rest) }
  }

  after = line.trim_start_chars(digits)
  number = line.first_bytes(line.size - after.size)
  rest = after.strip_prefix(".") else after.trim_prefix(")")
  is_set_off = if rest.chars.first() is some(next) { next.is_space() } else { not after.is_empty() }
  if number.to_int() is none or not is_set_off { return none }

  style: LabelStyle = match after[0] {
    '.' => :period
    ')' => :parenthesis
    '\t' => :tab
    else => :bare
  }

  (number, style, rest)
}

fn Label.follows(self, earlier: Label) -> Bool {
  @number is some(number) and number > 0 and earlier.number == number - 1
}

fn Label.may_come_after(self, last: Label?) -> Bool {
  before = last else return true
  @style == :markdown or @follows(before) or (@style == before.style and not @is_like_year())
}

fn Label.is_like_year(self) -> Bool { @style != :markdown and dates.is_like_year(@number) }

fn Label.looks_like(self, other: Label) -> Bool {
  @style == other.style and @is_indented == other.is_indented
}

// A longer list is more likely a chapter whose own numbering has a slip in it.
const longest_list = 12

// A list inside a note begins at 1, as a chapter does, but the note's numbering goes on after it.
// Returns how many of these labels are such a list in the `open` note.
fn list_size(labels: [Label], open: Label) -> Int {
  first = labels[0]
  if first.number != 1 or first.style == :markdown { return 0 }

  var size = 1
  while labels.get(size) is some(item)
      and item.follows(labels[size - 1])
      and item.looks_like(first) {
    size += 1
  }

  after = labels.get(size) else return 0

  // If numbers are aligned on the right, a chapter's 9 is indented further than its 10.
  continues_chapter = after.follows(labels[size - 1]) and first.looks_like(open)
  if after.follows(open) and not continues_chapter and size <= longest_list { size } else { 0 }
}

// A wrapped line can begin with a page or a date that looks just like a label. The numbers of the
// `last` note and of the `next` label say the most about which it is. `above` is the line before,
// if that's part of a note.
fn Label.starts_note(self, above: Str, last: Label?, next: Label?) -> Bool {
  if @style == :markdown { return true }

  number = @number else panic("only a Markdown label can be a name")
  is_odd = last is some(before) and before.style != @style
  is_repeat = last?.number == number
  is_continued = next is some(after) and after.follows(self) and after.style == @style
  if is_continued and not is_repeat and not (is_odd and @is_like_year()) { return true }

  if last is some(before) and @follows(before) {
    is_cut_off = not above.is_empty() and not ends_sentence(above)
    comes_again = next is some(after)
      and after.number == number
      and not (after.may_be_title and not ends_with_word(above))
    doubts = [is_odd, is_cut_off, comes_again].count(doubt => doubt)
    return not awaits_number(above) and doubts < 2
  }

  // Numbers may be skipped, so it takes a second sign to say that the numbering passes this by.
  if last is some(before) and next is some(after) and after.follows(before) {
    lacks_period = not above.is_empty() and not above.ends_with(".")
    is_doubtful = if @style == :bare {
      lacks_period or number != 1
    } else {
      lacks_period and not is_repeat
    }

    if is_odd or is_doubtful { return false }
  }

  @stands_out(above) and (above.is_empty() or not is_odd)
}

// Says whether this could only be a label, going by the line above alone.
fn Label.stands_out(self, above: Str) -> Bool {
  if @style == :bare and @number != 1 { return above.is_empty() and not @is_like_year() }
  if above.is_empty() { return true }

  ends_mid_sentence = @style != :bracketed and ends_with_word(above)
  not (ends_mid_sentence or awaits_number(above) or @is_like_year())
}

fn ends_with_word(line: Str) -> Bool { line.bytes.last() is some('a'..='z') }

const number_markers: List<Text> = ["p.", "pp.", "vol.", "no.", "n.", "chap.", "note", "at"]

fn awaits_number(line: Str) -> Bool {
  last_word = line.words().last() else return false

  // A note can end with "30 mm." or "in mm.", but not with "C 66/12, mm.".
  if last_word == "mm." {
    before = line.trim_suffix("mm.").words().last() else return false
    return before.ends_with(",") or before.contains("/")
  }

  number_markers.has(last_word)
    or (last_word.strip_suffix(".") is some(word)
      and vocabulary.leaf_word(word)?.awaits_number == true)
    or [",", ":", "-", "–"].any(mark => last_word.ends_with(mark))
}

fn ends_sentence(line: Str) -> Bool {
  [".", "?", "!", ")", "]", "\"", "”", "'", "’", "*"].any(mark => line.ends_with(mark))
    and not awaits_number(line)
}

const heading_words: List<Text> = [
  "acknowledgments", "afterword", "appendix", "chapter", "conclusion", "epilogue", "introduction",
  "notes", "part", "preface", "prologue",
]

// "#12" is a number.
fn is_markdown_heading(line: Str) -> Bool {
  line.starts_with("#") and line.get(1) is not some('0'..='9')
}

fn looks_like_heading(line: Str) -> Bool {
  if is_markdown_heading(line) { return true }

  first_word = line.words().first() else return false
  heading_words.has(first_word.trim_suffix(":").lower_ascii())
    and first_word[0] is 'A'..='Z'
    and line.words().count() <= 8
    and not ends_sentence(line)
    and not awaits_number(line)
}

// Takes the lines from one that looks like a heading as far as the next note. If they go straight
// on from the note above and end as running text does, they're more of that note.
fn is_heading(lines: [Line], above: Str) -> Bool {
  if above.is_empty() or is_markdown_heading(lines[0].text) { return true }

  size = lines.find_where(line => line.text.is_empty()) else lines.size
  last = lines[size - 1].text
  ends_sentence(above) and not ends_sentence(last) and not awaits_number(last)
}

// Says whether the line stands between blank lines, just before a label 1, and has no period after
// its last word.
fn is_set_as_title(lines: [Line], index: Int) -> Bool {
  if index == 0 or not lines[index - 1].text.is_empty() { return false }

  below = lines[index + 1..]
  gap = below.find_where(line => not line.text.is_empty()) else return false
  if gap == 0 or read_label(below[gap].text)?.0.to_int() != 1 { return false }

  text = lines[index].text
  last = text.char_list().last_where(c => c == '.' or c.is_digit() or unicode.is_letter(c))
  last != '.' and read_label(text)?.1 != :markdown
}

fn Label.is_carried_on_by(self, line: Str) -> Bool {
  start = line.trim_prefix("[")
  start[..start.skip(0, digits)].to_int() is some(number) and @number == number - 1
}

// Says whether these labels, which begin at 1, are a new chapter's and not a list in the `open`
// note. The next chapter's title may happen to have the number that would follow that note's.
fn begins_chapter(labels: [Label], open: Label) -> Bool {
  items = list_size(labels, open)
  not labels[0].follows(open)
    and (items == 0 or (labels[items].may_be_title and labels[0].looks_like(open)))
}
