import ./examples { customs, last, making, numbered, world }

test "ibid. inherits the page, unless it has its own" {
  expect last(["{making}, 45.", "Ibid."]) == "{making}, 45"
  expect last(["{making}, 45.", "Ibid., 50."]) == "{making}, 50"
  expect last(["{making}, 45.", "Ibid., 50.", "Ibid."]) == "{making}, 50"
  expect last(["{making}.", "Ibid."]) == making
}

test "ibid. stays in the same volume, unless it names another" {
  expect last(["{making}, 2:45.", "Ibid., 50."]) == "{making}, vol. 2, 50"
  expect last(["{making}, 2:45.", "Ibid., vol. 3."]) == "{making}, vol. 3"
}

test "ibid. reaches over commentary" {
  expect last(["{making}, 45.", "This is still disputed.", "Ibid."]) == "{making}, 45"
}

test "inside a note, ibid. means the citation just before it" {
  expect last(["{making}, 45; {world}, 7. But see ibid., 9."]) == "{world}, 9"
}

test "after a note that cites two works, ibid. lists both" {
  expect last(["{making}, 45; {world}, 7.", "Ibid."]) == "{making}, 45 | {world}, 7"
  expect last(["{making}; {customs}.", "Ibid.", "Ibid., 9."]) == "{making}, 9 | {customs}, 9"
  expect last(["{making}, 45; ibid., 50.", "Ibid."]) == "{making}, 50"
}

test "an ibid. after an unresolved citation stays unresolved" {
  expect last(["Ibid., 4."]) == "unresolved: nothing_before"
  expect last(["Ibid., 4.", "Ibid."]) == "unresolved: after_unresolved"
  expect last(["Ibid., 4; {making}.", "Ibid."]) == "unresolved: after_unresolved"
}

test "a work that's cited in full twice is one work, but another edition isn't" {
  again = "Thompson, *The Making of the English Working Class* (1963), 9."
  expect read(numbered([making, again])).works.size == 1
  expect read(numbered([making, again.replace("1963", "1968")])).works.size == 2
}
