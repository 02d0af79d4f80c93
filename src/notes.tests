// Shows each note as "chapter/label wording".
fn shown(book: Str) -> List<Text> {
  split(book).map(note => "{note.chapter}/{note.label} {book[note.start..note.end]}")
}

test "each style of label" {
  expect shown("1. A.\n2) B.\n3\tC.\n4 D.\n[5] E.\n[^6]: F.\n[^last]: G.")
    == ["1/1 A.", "1/2 B.", "1/3 C.", "1/4 D.", "1/5 E.", "1/6 F.", "1/last G."]
}

test "a note can have several lines and paragraphs" {
  expect shown("1. A\n   b.\n\n   C.\n\n2. D.\n") == ["1/1 A\n   b.\n\n   C.", "1/2 D."]
}

test "a label can be alone on its line" {
  expect shown("1. ") == ["1/1 "]
  expect shown("1.\nA.\n2.\nB.") == ["1/1 \nA.", "1/2 \nB."]
}

test "a wrapped line that begins with a number isn't a note" {
  expect shown("1. Ibid.,\n2. See also.") == ["1/1 Ibid.,\n2. See also."]
  expect shown("1. Ibid., p.\n45. See also.") == ["1/1 Ibid., p.\n45. See also."]
  expect shown("1. He died in\n1832. So did she.") == ["1/1 He died in\n1832. So did she."]
  expect shown("1. He left.\n40 men stayed.") == ["1/1 He left.\n40 men stayed."]
}

test "numbers may be skipped, and a note needn't end with a period" {
  expect shown("7. A, 4\n12. b\n13. C") == ["1/7 A, 4", "1/12 b", "1/13 C"]
}

test "a new chapter begins where the numbering starts again" {
  expect shown("Notes\n\n1. A.\n2. B.\n\nChapter 2: 1914\n\n1. C.\n# Three\nAn epigraph.\n2. D.")
    == ["1/1 A.", "1/2 B.", "2/1 C.", "2/2 D."]
}

test "without labels, each line is a note" {
  expect shown("A.\n\nB.\n") == ["1/1 A.", "1/2 B."]
  expect shown("").is_empty()
}

test "a byte-order mark and CR LF aren't part of a note" {
  expect shown("\u{feff}1. A.\r\n2. B.\r\n") == ["1/1 A.", "1/2 B."]
}

test "notes are in order and don't overlap" (lines: List<Text>) {
  book = lines.join("\n")
  var position = 0
  for note in split(book) {
    expect position <= note.start <= note.end <= book.size
    position = note.end
  }
}

// Writes two chapters with `wording` as one of the first five notes, and expects each note back.
fn expect_whole_notes(wording: Str, position: Int, label: Str) {
  var book = "", expected = List<Text>()
  for chapter in 1..=2 {
    for number in 1..=5 {
      note = if chapter == 1 and number == position { wording } else { "So it is." }
      book.add("{label.replace("~", "{number}")}{note}\n")
      expected.push("{chapter}/{number} {note}")
    }
  }

  expect shown(book) == expected
}

const labels: List<Text> = ["~. ", "~.\u{a0}", "~) ", "~\t", "~ ", "[~] ", "[^~]: "]

test "whatever number a wrapped line begins with, each note comes back whole" {
  number = each(1..=7)
  wording = each(
    "He died on\n{number} May 1820.",
    "See p.\n{number}. So it is.",
    "See Rome,\n{number}. So it is.",
    "See AHR\n{number} (1986): 4.",
    "See Rome (1986)\n45. So it is.",
    "So held in Donoghue\n[1932] AC 562.",
    "He left.\n40 men stayed.",
    "He left.\n\n40 men stayed.",
  )
  expect_whole_notes(wording, each(1..=4), each(labels))
}

test "whatever list a note has in it, each note comes back whole" {
  (position, label) = (each(1..=4), each(labels))
  (size, marker) = (each(2..=6), each("~. ", "~) ", "   ~. ", "\t~. "))

  // Such a list looks just like a new chapter, whose numbering the next note continues.
  if size == position and marker == label.replace("\u{a0}", " ") { return }

  var wording: Text = each("There are reasons.", "These are the reasons:\n")
  for item in 1..=size { wording.add("\n{marker.replace("~", "{item}")}It is so.") }
  expect_whole_notes(wording, position, label)
}

test "however a note ends, the next one is found" {
  wording = each("Ibid., passim", "Ibid., 46ff", "Ibid., 4,", "As follows:", "See a.example/b-")
  expect_whole_notes(wording, each(1, 2, 3, 5), each(labels))
}

test "wherever a note is wrapped, all of it is read" (breaks: [Bool; 24]) {
  opening = each("Part of it is in", "Introduction to", "Chapter Two of", "Notes on", "#12 of")
  var wording = "So."
  for at, word in "{opening} the Study of Rome on 30 May 1820. {opening} Troy.".words().list() {
    wording.add("{if breaks[at] { "\n" } else { " " }}{word}")
  }

  expect_whole_notes(wording, each(1, 5), each("~. ", "[^~]: "))
}

table Unlabeled | text: Str {
  citation      | "Bo Bell, Rome (York, 1990), 4."
  ibid          | "Ibid."
  statute       | "42 U.S.C. § 1983."
  article       | "35 U. Chi. L. Rev. 14."
  volume        | "1 Blackstone, Commentaries 45."
  report        | "[1932] AC 562."
}

test "without labels, each line is a note, whatever it begins with" (drawn: List<Unlabeled>) {
  first = each(Unlabeled.citation, Unlabeled.statute)
  lines = ([first, Unlabeled.ibid] + drawn).map(line => line.text)
  expect shown(lines.join(each("\n", "\n\n")))
    == List.filled_by(lines.size, at => "1/{at + 1} {lines[at]}")
}

test "labels needn't begin at 1" {
  label = each(labels)
  book = "{label.replace("~", "1001")}A\nb.\n{label.replace("~", "1002")}C."
  expect shown(book) == ["1/1001 A\nb.", "1/1002 C."]
  expect shown("7 A.\n\n12 B.") == ["1/7 A.", "1/12 B."]
  expect shown("Notes\n1 A\nb.") == ["1/1 A\nb."]
}

table Heading | text: Str {
  plain       | "The French Revolution"
  year        | "The Crisis of 1789"
  year_first  | "1789 and After"
  question    | "Who Was Mr. Pitt?"
  italic      | "*The Terror*"
  roman       | "IV. The Terror"
  period      | "~. The Terror"
  parenthesis | "~) The Terror"
  bare        | "~ The Terror"
  in_part     | "Part Two\n\n~. The Terror"
}

type Count = Int where 1 <= it <= 5

test "a chapter's title is in no note, and adds no chapter" (sizes: [Count; 4], is_spaced: Bool) {
  (heading, label) = (each(Heading.all), each(labels))
  for wording in ["So it is.", "Ibid., 4"] {
    var book = "", expected = List<Text>()
    for index, size in sizes {
      chapter = index + 1
      if index > 0 {
        // A title can't have the number that would carry on the notes.
        number = if chapter == sizes[index - 1] + 1 { chapter + 5 } else { chapter }
        book.add("\n{heading.text.replace("~", "{number}")}\n\n")
      }

      for number in 1..=size {
        // A chapter's only note looks just like a title if it has no period.
        note = if size == 1 { "So it is." } else { wording }
        book.add("{label.replace("~", "{number}")}{note}\n{if is_spaced { "\n" } else { "" }}")
        expected.push("{chapter}/{number} {note}")
      }
    }

    expect (book, shown(book)) == (book, expected)
  }
}

test "a line that lacks any sign of a title stays in its note" {
  ending = each(
    "\n\nBloch, Feudal, 4.\n\n",
    "\n\n(See \"Rome.\")\n\n",
    "\n\n*Ibid.*\n\n",
    "\nBloch, Feudal, 4\n\n",
    "\n\nBloch, Feudal, 4\n",
    "\n\n3.Bloch, Feudal, 4\n\n",
  )
  expect shown("1. A.\n2. B.{ending}1. C.\n2. D.")
    == ["1/1 A.", "1/2 B.{ending.trim_end()}", "2/1 C.", "2/2 D."]
  expect_whole_notes("So it is.\n\nThe reasons\n\n1. One.\n2. Two.", 3, each(labels))
}

test "a note with no period is still one if it carries on the numbering, or is in Markdown" {
  label = each(labels)
  (one, two) = (label.replace("~", "1"), label.replace("~", "2"))
  expect shown("\n{one}A\n\n{two}B\n\n{one}C") == ["1/1 A", "1/2 B", "2/1 C"]
  expect shown("\n1. A\n\n1. B") == ["1/1 A", "2/1 B"]
  expect shown("[^1]: A\n\n[^7]: B\n\n[^1]: C") == ["1/1 A", "1/7 B", "2/1 C"]
}
