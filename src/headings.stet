// Tells a heading, which is only copied, from a line of a note. One kind is known by its first
// word, as "Chapter 2" is. The other can have any words, and is known by where it stands. Both
// tests take the label of the `last` note, and the labels that come `later` than the line.
part of notes

const heading_words: List<Text> = [
  "acknowledgments", "afterword", "appendix", "chapter", "conclusion", "epilogue", "introduction",
  "notes", "part", "preface", "prologue",
]

// "#12" is a number.
fn is_markdown_heading(line: Str) -> Bool {
  line.starts_with("#") and line.get(1) is not some('0'..='9')
}

fn looks_like_heading(line: Str) -> Bool {
  if is_markdown_heading(line) { return true }

  first_word = line.words().first() else return false
  heading_words.has(first_word.trim_suffix(":").lower_ascii())
    and first_word[0] is 'A'..='Z'
    and line.words().count() <= 8
    and not ends_sentence(line)
    and not awaits_number(line)
}

// Looks at the lines from this one as far as the next note. If they go straight on from the note
// above and end as running text does, they're more of that note.
fn is_worded_heading(lines: [Line], index: Int, last: Label?, later: [Label]) -> Bool {
  (above, text) = (lines[index - 1].text, lines[index].text)
  if not looks_like_heading(text) { return false }
  if above.is_empty() or is_markdown_heading(text) { return true }

  next_note = later.first_where(label => label.may_come_after(last))?.line else lines.size
  size = lines[index..next_note].find_where(line => line.text.is_empty()) else next_note - index
  ending = lines[index + size - 1].text
  ends_sentence(above) and not ends_sentence(ending) and not awaits_number(ending)
}

// The layout isn't enough, since a last note with no period, or the line before a list, has it too.
fn is_chapter_title(line: Line, last: Label?, later: [Label]) -> Bool {
  line.is_set_as_title
    and last is some(open)
    and not open.is_carried_on_by(line.text)
    and begins_chapter(later, open)
}

// Says whether the line stands between blank lines, just before a label 1, and has no period after
// its last word.
fn is_set_as_title(lines: [Line], index: Int) -> Bool {
  text = lines[index].text
  if text.is_empty() or index == 0 or not lines[index - 1].text.is_empty() { return false }

  below = lines[index + 1..]
  gap = below.find_where(line => not line.text.is_empty()) else return false
  if gap == 0 or read_label(below[gap].text)?.0.to_int() != 1 { return false }

  last = text.char_list().last_where(c => c == '.' or c.is_digit() or unicode.is_letter(c))
  last != '.' and read_label(text)?.1 != :markdown
}

fn Label.is_carried_on_by(self, line: Str) -> Bool {
  start = line.trim_prefix("[")
  start[..start.skip(0, digits)].to_int() is some(number) and @number == number - 1
}

// Says whether these labels, which begin at 1, are a new chapter's and not a list in the `open`
// note. The next chapter's title may happen to have the number that would follow that note's.
fn begins_chapter(labels: [Label], open: Label) -> Bool {
  items = list_size(labels, open)
  not labels[0].follows(open)
    and (items == 0 or (labels[items].is_set_as_title and labels[0].looks_like(open)))
}
