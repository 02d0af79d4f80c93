// A pointer is counted for a note's work only if it names that one note, in this chapter.
import ./examples { counted, making, world }

const pointers: List<Text> = ["note 1", "n. 1", "footnote 1"]

// A ~ stands for the pointer.
fn after_two_notes(wording: Str, pointer: Str) -> List<Text> {
  counted(["{making}, 45.", "{world}, 7.", "See {wording.replace("~", pointer)}."])[2..]
}

test "a pointer that says it leads elsewhere isn't counted for this chapter's note" {
  wording = each(
    "chapter 3, ~",
    "introduction, ~ above",
    "the preface, ~ above",
    "~, chapter 3",
    "~ (ch. 3)",
    "~ in chapter 3",
    "~ to the introduction",
    "~ on p. 33",
    "~ in Hill, World",
    "~ of Hill, World, 9",
    "~ of *The World*",
    "~ of his book",
    "~-2",
    "supra ~–2",
    "~ and 2 above",
    "supra ~ & 2",
  )
  cited = after_two_notes(wording, each(pointers))
  expect not cited.is_empty() and not cited.any(line => line.starts_with("1: "))
}

test "other words after a pointer leave it as it is" {
  wording = each(
    "~ above in passing",
    "~ for the introduction",
    "~ above, chap. 3",
    "supra ~, ch. 3",
    "Thompson, ~, chap. 3",
    "supra ~ and accompanying text",
    "supra ~ and 40 other studies",
    "~ above on Chartism",
    "~ — 40 were there",
  )
  expect after_two_notes(wording, each(pointers))[0].starts_with("1: ")
}
