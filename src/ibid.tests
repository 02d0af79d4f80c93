// An ibid. means the citation just before it, at the same page unless it gives another.
import ./book
import ./examples { customs, last, making, numbered, orders, printed, riot, world }

test "ibid. inherits the page, unless it has its own" {
  expect last(["{making}, 45.", "Ibid."]) == "{making}, 45"
  expect last(["{making}, 45.", "Ibid., 50."]) == "{making}, 50"
  expect last(["{making}, 45.", "Ibid., 50.", "Ibid."]) == "{making}, 50"
  expect last(["{making}.", "Ibid."]) == making
}

test "ibid. stays in the same volume, unless it names another" {
  expect last(["{making}, 2:45.", "Ibid., 50."]) == "{making}, vol. 2, 50"
  expect last(["{making}, 2:45.", "Ibid., vol. 3."]) == "{making}, vol. 3"
}

test "inside a note, ibid. means the citation just before it" {
  expect last(["{making}, 45; {world}, 7. But see ibid., 9."]) == "{world}, 9"
}

test "after a note that cites two works, ibid. lists both" {
  expect last(["{making}, 45; {world}, 7.", "Ibid."]) == "{making}, 45 | {world}, 7"
  expect last(["{making}; {customs}.", "Ibid.", "Ibid., 9."]) == "{making}, 9 | {customs}, 9"
  expect last(["{making}, 45; ibid., 50.", "Ibid."]) == "{making}, 50"
}

test "an ibid. after an unresolved citation stays unresolved" {
  expect last(["Ibid., 4."]) == "unresolved: nothing_before"
  expect last(["Ibid., 4.", "Ibid."]) == "unresolved: after_unresolved"
  expect last(["Ibid., 4; {making}.", "Ibid."]) == "unresolved: after_unresolved"
}

test "a name before ibid. has to agree with it" {
  expect last(["{making}, 45; {world}, 7.", "Thompson, ibid."]) == "{making}, 45"
  expect last([making, world, "Thompson, ibid."]) == "unresolved: other_work"
}

test "ibid. doesn't reach over a reference that can't be read" {
  expect last([making, "TNA HO 42/95.", "Ibid., fol. 4."]) == "unresolved: after_unresolved"
}

test "only an ibid. with a name reaches over a note with no citation" {
  before: List<Str> = [
    "{making}, 45.",
    each("This is still disputed.", "", "Born in Paris, France."),
  ]
  expect last(before + ["Thompson, ibid."]) == "{making}, 45"
  expect last(before + ["{riot} Thompson, ibid."]) == "{riot} {making}"

  nameless = each(
    "Ibid.",
    "Id. at 9.",
    "It's doubtful. See ibid.",
    "*The Making*, ibid.",
    "Eadem, Making, 9.",
    "Idem, op. cit.",
    "———, Whigs (London, 1975).",
    "Idem, \"Time,\" in Thompson, op. cit.",
    "Idem, \"Time,\" in Hill, op. cit.",
    "{riot} idem, 9.",
  )
  expect last(before + [nameless]) == "unresolved: after_uncited"
  expect book.read(numbered(before + [nameless])).works.size == 1
  expect last([before[1], nameless]) == "unresolved: nothing_before"
}

const none_found = "[unresolved: no citation was found in the note before it]"

test "an ibid. or idem doesn't skip a source that wasn't recognized" {
  notes: List<Str> = [
    "{orders}, 5.",
    "John Smith, interview with the author, May 3, 1990.",
    "Ibid.",
    "Ibid., 7.",
    "Duby, Three Orders, 8.",
    "Oxford English Dictionary, s.v. \"fief.\"",
    "Idem, The Knight (Paris, 1981), 3.",
    "Duby, op. cit., 4.",
  ]
  expect printed(notes) == [
    "{orders}, 5.",
    "John Smith, interview with the author, May 3, 1990.",
    "Ibid. {none_found}.",
    "Ibid., 7 [unresolved: it follows an unresolved citation].",
    "{orders}, 8 [was: Duby, Three Orders, 8].",
    "Oxford English Dictionary, s.v. \"fief.\"",
    "Idem, The Knight (Paris, 1981), 3 {none_found}.",
    "{orders}, 4 [was: Duby, op. cit., 4].",
  ]
}

test "an ibid. reaches back with a name, or over commentary in its own note" {
  notes: List<Str> = [
    "I owe this to a colleague.",
    "Ibid., 2.",
    "{orders}, 5.",
    "Few now agree.",
    "Duby, ibid., 9.",
    "This is doubtful. See ibid., 10.",
    "Few now agree.",
    "Douglas Hay, \"Property,\" in ibid., 17.",
  ]
  expect printed(notes) == [
    "I owe this to a colleague.",
    "Ibid., 2 [unresolved: nothing is cited before it].",
    "{orders}, 5.",
    "Few now agree.",
    "{orders}, 9 [was: Duby, ibid., 9].",
    "This is doubtful. See {orders}, 10 [was: ibid., 10].",
    "Few now agree.",
    "Douglas Hay, \"Property,\" in ibid., 17 {none_found}.",
  ]
}
