// Tells a heading, which is only copied, from a line of a note.
part of notes

const heading_words: List<Text> = [
  "acknowledgments", "afterword", "appendix", "chapter", "conclusion", "epilogue", "introduction",
  "notes", "part", "preface", "prologue",
]

// "#12" is a number.
fn is_markdown_heading(line: Str) -> Bool {
  line.starts_with("#") and line.get(1) is not some('0'..='9')
}

fn looks_like_heading(line: Str) -> Bool {
  if is_markdown_heading(line) { return true }

  first_word = line.words().first() else return false
  heading_words.has(first_word.trim_suffix(":").lower_ascii())
    and first_word[0] is 'A'..='Z'
    and line.words().count() <= 8
    and not ends_sentence(line)
    and not awaits_number(line)
}

// Takes the lines from one that looks like a heading as far as the next note. If they go straight
// on from the note above and end as running text does, they're more of that note.
fn is_heading(lines: [Line], above: Str) -> Bool {
  if above.is_empty() or is_markdown_heading(lines[0].text) { return true }

  size = lines.find_where(line => line.text.is_empty()) else lines.size
  last = lines[size - 1].text
  ends_sentence(above) and not ends_sentence(last) and not awaits_number(last)
}

// Says whether the line stands between blank lines, just before a label 1, and has no period after
// its last word.
fn is_set_as_title(lines: [Line], index: Int) -> Bool {
  if index == 0 or not lines[index - 1].text.is_empty() { return false }

  below = lines[index + 1..]
  gap = below.find_where(line => not line.text.is_empty()) else return false
  if gap == 0 or read_label(below[gap].text)?.0.to_int() != 1 { return false }

  text = lines[index].text
  last = text.char_list().last_where(c => c == '.' or c.is_digit() or unicode.is_letter(c))
  last != '.' and read_label(text)?.1 != :markdown
}

fn Label.is_carried_on_by(self, line: Str) -> Bool {
  start = line.trim_prefix("[")
  start[..start.skip(0, digits)].to_int() is some(number) and @number == number - 1
}

// Says whether these labels, which begin at 1, are a new chapter's and not a list in the `open`
// note. The next chapter's title may happen to have the number that would follow that note's.
fn begins_chapter(labels: [Label], open: Label) -> Bool {
  items = list_size(labels, open)
  not labels[0].follows(open)
    and (items == 0 or (labels[items].may_be_title and labels[0].looks_like(open)))
}
