// A pointer is counted for a note's work only if it names that one note, in this chapter.
import ./examples { counted, customs, feudal, last, last_of, making, orders, world }

test "a pointer chooses among an author's works" {
  expect last(["{making}, 45.", customs, "Thompson, supra note 1, at 9."]) == "{making}, 9"
  expect last(["{making}, 45.", customs, "Thompson (n 1)."]) == making
  expect last(["{making}; {world}.", "Hill (n 1) 9."]) == "{world}, 9"
}

test "a bare pointer, or one with loc. cit., inherits that note's page" {
  pointer = each("See note 1 above.", "Thompson, loc. cit. (n. 1).")
  expect last(["{making}, 45.", "Ibid., 50.", world, pointer]) == "{making}, 45"
  expect last(["{making}, 45.", "Ibid., 50.", world, "See note 2."]) == "{making}, 50"
  expect last(["{making}, 45.", world, "Supra note 1, at 9."]) == "{making}, 9"
}

test "a pointer lists each work in the note that fits" {
  expect last(["{making}; {world}; {customs}.", "Thompson (n 1)."]) == "{making} | {customs}"
}

test "a pointer after idem only gets that author's works in its note" {
  pointer = each("Idem, supra note 1, at 9.", "Idem (n 1) 9.", "Idem, op. cit. (n. 1), 9.")
  expect last(["{making}, 45; {world}.", customs, pointer]) == "{making}, 9"
  expect last([making, world, pointer]) == "unresolved: not_in_note"
  expect last([making, "It is disputed.", pointer]) == "unresolved: after_uncited"

  expect last(["{making}, 45; {customs}.", "Idem, Making, supra note 1."]) == making
  expect last([making, customs, "Idem, Making, supra note 2."]) == "unresolved: not_in_note"
  expect last([making, customs, world, "Thompson, \"Time,\" in idem, supra note 2, at 9."])
    == "Thompson, \"Time,\" in {customs}, 9"
}

test "a pointer that leads nowhere is unresolved" {
  expect last([making, each("See note 2.", "See note 3.")]) == "unresolved: no_such_note"
  expect last([making, "Thompson, infra note 1."]) == "unresolved: later_note"
  expect last([making, world, "Thompson, supra note 2."]) == "unresolved: not_in_note"
  expect last([making, "It is disputed.", "See note 2."]) == "unresolved: not_in_note"
  expect last(["Bell, op. cit.; {making}.", "See note 1."]) == "unresolved: note_unresolved"
}

test "a pointer stays in its chapter, though works are remembered" {
  start = "1. {making}.\n2. {customs}.\n\n1. {world}.\n2. "
  expect last_of("{start}See note 1.") == world
  expect last_of("{start}See note 2.") == "unresolved: no_such_note"
  expect last_of("{start}Thompson, Making.") == making
}

test "a note in another book or chapter isn't this chapter's" {
  pointer = each("See note 1 in Duby, Three Orders.", "See note 1 (chapter 3).")
  expect last(["{feudal}, 45.", "{orders}, 5.", pointer]) == "unresolved: unreadable"
  expect counted(["{feudal}, 45.", "{orders}, 5.", pointer]).size == 3
}

test "a pointer to two notes isn't counted for the first alone" {
  expect last(["{feudal}, 45.", "{orders}, 5.", "See supra note 1-2.", "Ibid."])
    == "unresolved: after_unresolved"
}

const pointers: List<Text> = ["note 1", "n. 1", "footnote 1"]

// A ~ stands for the pointer.
fn after_two_notes(wording: Str, pointer: Str) -> List<Text> {
  counted(["{making}, 45.", "{world}, 7.", "See {wording.replace("~", pointer)}."])[2..]
}

test "a pointer that says it leads elsewhere isn't counted for this chapter's note" {
  wording = each(
    "chapter 3, ~",
    "introduction, ~ above",
    "the preface, ~ above",
    "~, chapter 3",
    "~ (ch. 3)",
    "~ in chapter 3",
    "~ to the introduction",
    "~ on p. 33",
    "~ in Hill, World",
    "~ of Hill, World, 9",
    "~ of *The World*",
    "~ of his book",
    "~-2",
    "supra ~–2",
    "~ and 2 above",
    "supra ~ & 2",
  )
  cited = after_two_notes(wording, each(pointers))
  expect not cited.is_empty() and not cited.any(line => line.starts_with("1: "))
}

test "words after a pointer that name no other note leave it in this chapter" {
  wording = each(
    "~ above in passing",
    "~ for the introduction",
    "~ above, chap. 3",
    "supra ~, ch. 3",
    "Thompson, ~, chap. 3",
    "supra ~ and accompanying text",
    "supra ~ and 40 other studies",
    "~ above on Chartism",
    "~ — 40 were there",
  )
  expect after_two_notes(wording, each(pointers))[0].starts_with("1: ")
}
