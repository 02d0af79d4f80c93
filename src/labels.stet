// Reads the labels that notes begin with, and tells them from the numbers of a list or a wrapped
// line.
part of notes

type LabelStyle =
  | markdown     // [^3]: or [^name]:
  | bracketed    // [3]
  | period       // 3.
  | parenthesis  // 3)
  | tab          // 3 and a tab
  | bare         // 3 and a space

// What a line begins with, if that looks like a note's label.
type Label {
  name: Str,
  number: Int?,
  style: LabelStyle,
  rest: Str,
  line: Int,
  is_indented: Bool,  // These two are its line's.
  is_set_as_title: Bool,
}

fn read_labels(lines: [Line]) -> List<Label> {
  var labels = List<Label>()
  for index, line in lines {
    (name, style, rest) = read_label(line.text) else continue
    labels.push(Label {
      name,
      number: name.to_int(),
      style,
      rest: unicode.trim(rest),
      line: index,
      is_indented: line.is_indented,
      is_set_as_title: line.is_set_as_title,
    })
  }

  labels
}

const digits = ascii_set("0123456789")

// Returns the label's name and style, and the rest of the line.
fn read_label(line: Str) -> (Str, LabelStyle, Str)? {
  if line.strip_prefix("[^") is some(inside) and inside.cut_text("]:") is (name, some(rest)) {
    return (name, :markdown, rest)
  }

  if line.strip_prefix("[") is some(inside) and inside.cut(']') is (name, some(rest)) {
    return if name.parse_digits(10) is none { none } else { (name, :bracketed, rest) }
  }

  after = line.trim_start_chars(digits)
  number = line.first_bytes(line.size - after.size)
  rest = after.strip_prefix(".") else after.trim_prefix(")")
  is_set_off = if rest.chars.first() is some(next) { next.is_space() } else { not after.is_empty() }
  if number.to_int() is none or not is_set_off { return none }

  style: LabelStyle = match after[0] {
    '.' => :period
    ')' => :parenthesis
    '\t' => :tab
    else => :bare
  }

  (number, style, rest)
}

fn Label.follows(self, earlier: Label) -> Bool {
  @number is some(number) and number > 0 and earlier.number == number - 1
}

fn Label.may_come_after(self, last: Label?) -> Bool {
  before = last else return true
  @style == :markdown or @follows(before) or (@style == before.style and not @is_like_year())
}

fn Label.is_like_year(self) -> Bool { @style != :markdown and dates.is_like_year(@number) }

fn Label.looks_like(self, other: Label) -> Bool {
  @style == other.style and @is_indented == other.is_indented
}

// A longer list is more likely a chapter whose own numbering has a slip in it.
const longest_list = 12

// A list inside a note begins at 1, as a chapter does, but the note's numbering goes on after it.
// Returns how many of these labels are such a list in the `open` note.
fn list_size(labels: [Label], open: Label) -> Int {
  first = labels[0]
  if first.number != 1 or first.style == :markdown { return 0 }

  var size = 1
  while labels.get(size) is some(item)
      and item.follows(labels[size - 1])
      and item.looks_like(first) {
    size += 1
  }

  after = labels.get(size) else return 0

  // If numbers are aligned on the right, a chapter's 9 is indented further than its 10.
  continues_chapter = after.follows(labels[size - 1]) and first.looks_like(open)
  if after.follows(open) and not continues_chapter and size <= longest_list { size } else { 0 }
}

// A wrapped line can begin with a page or a date that looks just like a label. The numbers of the
// `last` note and of the `next` label say the most about which it is. `above` is the line before,
// if that's part of a note.
fn Label.starts_note(self, above: Str, last: Label?, next: Label?) -> Bool {
  if @style == :markdown { return true }

  number = @number else panic("only a Markdown label can be a name")
  is_odd = last is some(before) and before.style != @style
  is_repeat = last?.number == number
  is_continued = next is some(after) and after.follows(self) and after.style == @style
  if is_continued and not is_repeat and not (is_odd and @is_like_year()) { return true }

  if last is some(before) and @follows(before) {
    is_cut_off = not above.is_empty() and not ends_sentence(above)
    comes_again = next is some(after) and after.takes_number_of(self, above)
    doubts = [is_odd, is_cut_off, comes_again].count(doubt => doubt)
    return not awaits_number(above) and doubts < 2
  }

  // Numbers may be skipped, so it takes a second sign to say that the numbering passes this by.
  if last is some(before) and next is some(after) and after.follows(before) {
    lacks_period = not above.is_empty() and not above.ends_with(".")
    is_doubtful = if @style == :bare {
      lacks_period or number != 1
    } else {
      lacks_period and not is_repeat
    }

    if is_odd or is_doubtful { return false }
  }

  @stands_out(above) and (above.is_empty() or not is_odd)
}

// Says whether this label could be the real note with the earlier one's number. A chapter's title
// can't, since "3. The Terror" may well follow note 3. But if the line `above` the earlier label
// breaks off after a word, that was more likely wrapped, and this is a last note with no period.
fn Label.takes_number_of(self, earlier: Label, above: Str) -> Bool {
  @number == earlier.number and (not @is_set_as_title or ends_with_word(above))
}

// Says whether this could only be a label, going by the line above alone.
fn Label.stands_out(self, above: Str) -> Bool {
  if @style == :bare and @number != 1 { return above.is_empty() and not @is_like_year() }
  if above.is_empty() { return true }

  ends_mid_sentence = @style != :bracketed and ends_with_word(above)
  not (ends_mid_sentence or awaits_number(above) or @is_like_year())
}

fn ends_with_word(line: Str) -> Bool { line.bytes.last() is some('a'..='z') }

const number_markers: List<Text> = ["p.", "pp.", "vol.", "no.", "n.", "chap.", "note", "at"]

fn awaits_number(line: Str) -> Bool {
  last_word = line.words().last() else return false

  // A note can end with "30 mm." or "in mm.", but not with "C 66/12, mm.".
  if last_word == "mm." {
    before = line.trim_suffix("mm.").words().last() else return false
    return before.ends_with(",") or before.contains("/")
  }

  number_markers.has(last_word)
    or (last_word.strip_suffix(".") is some(word)
      and vocabulary.leaf_word(word)?.awaits_number == true)
    or [",", ":", "-", "–"].any(mark => last_word.ends_with(mark))
}

fn ends_sentence(line: Str) -> Bool {
  [".", "?", "!", ")", "]", "\"", "”", "'", "’", "*"].any(mark => line.ends_with(mark))
    and not awaits_number(line)
}
