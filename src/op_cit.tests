// Op. cit. and loc. cit. mean an author's work that's been cited already.
import ./book
import ./examples { customs, last, making, numbered, world }

test "op. cit. finds the author's work, and inherits no page" {
  expect last(["{making}, 45.", world, "Thompson, op. cit., p. 9."]) == "{making}, 9"
  expect last(["{making}, 45.", world, "Thompson, op. cit."]) == making
  expect last([making, customs, "Thompson, Customs, op. cit."]) == customs
}

test "op. cit. lists both of an author's works" {
  expect last([making, customs, "Thompson, op. cit., 9."]) == "{making}, 9 | {customs}, 9"
}

test "op. cit. can't mean a work that's cited later, or nobody's" {
  expect book.read(numbered(["Hill, op. cit.", world])).findings[0].outcome == :unresolved(:no_fit)
  expect last([making, "Hill, op. cit.", "Ibid."]) == "unresolved: after_unresolved"
  expect last([making, "Op. cit., 4."]) == "unresolved: no_clue"
}

test "loc. cit. inherits the page at which that work was last cited" {
  expect last(["{making}, 45.", "Ibid., 50.", "{world}, 7.", "Thompson, loc. cit."])
    == "{making}, 50"
  expect last(["{making}, 45.", world, "Thompson, loc. cit., 46."]) == "{making}, 46"
}

test "loc. cit. inherits no page if the work may have been cited since" {
  notes: List<Str> = [
    "{making}, 45.",
    customs,
    "Thompson, op. cit., 9.",
    "Thompson, Making, loc. cit.",
  ]
  expect last(notes) == making
}
