// Shows the locator at the start of the text, and then what's left.
fn shown(text: Str) -> Text {
  passage = Passage(text)
  (locator, end) = read(passage, 0) else return "none"
  "{locator.suffix()}|{passage.wording(end, passage.size())}"
}

test "pages" {
  expect shown(", 45.") == ", 45|."
  expect shown(", pp. 45–47, 50 n. 3 and 61 ff. So") == ", 45–47, 50 n. 3 and 61 ff.|So"
  expect shown("at 45") == ", 45|"
  expect shown(": 1053-75, esp. 1060;") == ", 1053-75, esp. 1060|;"
  expect shown(", xii-xiv.") == ", xii-xiv|."
  expect shown(", p. x.") == ", x|"
}

test "folios, chapters and passim" {
  expect shown(", fol. 3r.") == ", fol. 3r|."
  expect shown(", chap. 4, §§ 2–3.") == ", chap. 4, §§ 2–3|."
  expect shown(", *passim*.") == ", passim|."
}

test "volumes" {
  expect shown(", vol. 2, p. 45.") == ", vol. 2, 45|."
  expect shown(", 2:45.") == ", vol. 2, 45|."
  expect shown(", II, 45.") == ", vol. II, 45|."
  expect shown(", ii. 45.") == ", vol. ii, 45|."
  expect shown(", i. 45.") == ", vol. i, 45|."
  expect shown(", vol. 3.") == ", vol. 3|."
}

test "commentary isn't part of a locator" {
  expect shown(", 45, and 300 others died") == ", 45|, and 300 others died"
  expect shown(", 45, and I. Berlin") == ", 45|, and I. Berlin"
  expect shown(", I think") == "none"
  expect shown(", part of it") == "none"
}

test "what's left out is inherited" {
  earlier = Locator { volume: "2", pages: "45" }
  expect Locator {}.inheriting(earlier) == earlier
  expect Locator { pages: "9" }.inheriting(earlier) == Locator { volume: "2", pages: "9" }
  expect Locator { volume: "3" }.inheriting(earlier) == Locator { volume: "3" }
}
