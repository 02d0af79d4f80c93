// Reads a pointer to another note, such as "supra note 3", "n. 3 above" or "(n 3)".
part of citations

pub data Pointer {
  label: Text,
  clue: Clue,
  means_same_place: Bool,  // It stands for that note's pages as well as its work.
}

pub fn Pointer.by(self, writers: Authors?) -> Pointer {
  Pointer { ..self, clue: Clue { ..@clue, authors: writers } }
}

// A "note 3" on its own may be a note in the cited work, so it takes a word such as "above" to make
// it a pointer, unless one `is_expected` here.
fn read_pointer(passage: Passage, from: Int, clue: Clue, is_expected: Bool) -> Match? {
  var at = from
  if not clue.is_empty() {
    while passage.key(at) is "see" | "as" | "cited" | "in" { at += 1 }
  }

  has_lead_in = at > from and (passage.key(from) is "as" | "cited" or not clue.title.is_empty())
  var direction = direction_at(passage, at)
  if direction is not none {
    after = passage.skip_comma(at + 1)
    note_at = if passage.key(after) is "in" | "at" { after + 1 } else { after }
    if not names_note(passage, note_at) { return read_unnumbered_pointer(passage, from, at, clue) }
    at = note_at
  }

  if not names_note(passage, at) { return none }

  label = notes.plain_label(passage.key(at + 1))
  var end = at + 2
  if lists_more_notes(passage, end) { return none }

  if direction is none and direction_at(passage, passage.skip_comma(end)) is some(trailing) {
    direction = trailing
    end = passage.skip_comma(end) + 1
  }

  precedes_pages = at == from and not clue.is_empty() and locators.read(passage, end) is not none
  if direction is none and not (has_lead_in or precedes_pages or is_expected) { return none }
  if is_elsewhere(passage, from, end) { return none }
  if clue.is_empty() and follows_section(passage, from) { return none }
  if clue.is_empty() and direction is none and precedes_its_place(passage, end) { return none }

  pointer = Pointer { label, clue, means_same_place: clue.is_empty() }
  form: Form = if direction == :later { :forward } else { :pointer(pointer) }
  with_usual_place(passage, form, end)
}

// "Smith, supra" and "Smith, cited above" say no more than op. cit. does.
fn read_unnumbered_pointer(passage: Passage, from: Int, direction: Int, clue: Clue) -> Match? {
  is_pointer = passage.key(direction) is "supra" | "infra" or passage.key(from) == "cited"
  if clue.is_empty() or not is_pointer { return none }

  form: Form = if direction_at(passage, direction) == :later { :forward } else { :op_cit(clue) }
  with_usual_place(passage, form, direction + 1)
}

type Direction = earlier | later

fn direction_at(passage: Passage, at: Int) -> Direction? {
  match passage.key(at) {
    "above" | "supra" => :earlier
    "below" | "infra" => :later
    else => none
  }
}

fn names_note(passage: Passage, at: Int) -> Bool {
  passage.key(at) is "n" | "note" | "footnote" | "fn" and passage.key(at + 1).to_int() is not none
}

// As in "note 3–5" or "note 3 and 4 above", where `at` is just after the 3.
fn lists_more_notes(passage: Passage, at: Int) -> Bool {
  is_joined = passage.key(at) is "and" | "&"
    or (passage.kind(at) == :dash and passage.start(at) == passage.end(at - 1))
  is_joined
    and passage.is_number(at + 1)
    and (direction_at(passage, at + 2) is not none or not locators.runs_into_prose(passage, at + 2))
}

// "Chapter 1, note 3", "p. 45, note 3", "note 3 to the introduction" and "note 3 in Duby" needn't
// mean this chapter's.
fn is_elsewhere(passage: Passage, from: Int, end: Int) -> Bool {
  before = if passage.kind(from - 1) == :comma { from - 3 } else { from - 2 }
  names_other = names_chapter(passage, end + 1)
    or passage.is_capitalized(end + 1)
    or passage.key(end + 1) is "the" | "his" | "her" | "their"
  names_chapter(passage, before)
    or vocabulary.page_markers.has(passage.key(before))
    or (passage.key(end) is "in" | "of" | "to" and names_other)
}

// As in "Introduction, note 3".
fn follows_section(passage: Passage, from: Int) -> Bool {
  passage.kind(from - 1) == :comma and vocabulary.unnumbered_places.has(passage.key(from - 2))
}

// With no name and no "above", "note 3, chapter 2" and "note 3 on p. 45" say where the note is.
fn precedes_its_place(passage: Passage, end: Int) -> Bool {
  (passage.kind(end) is :comma | :parenthesis and names_chapter(passage, end + 1))
    or (passage.key(end) == "on" and vocabulary.page_markers.has(passage.key(end + 1)))
}

fn names_chapter(passage: Passage, at: Int) -> Bool { passage.key(at) is "chapter" | "chap" | "ch" }
