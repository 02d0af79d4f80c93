// A work that's listed after an author's citation is found by that name, just as if the name had
// been written before it again.
import ./book
import ./examples { counted, feudal, gender, last, numbered, orders, printed, strike, world }

const touch = "The Royal Touch (London, 1973)"
const defeat = "Strange Defeat (Oxford, 1949)"

test "an author's name fits the works that are listed after the first" {
  notes: List<Str> = [
    "{feudal}, 45, {touch}, 6, and {defeat}, 8.",
    "Bloch, op. cit., 3.",
    "Bloch, Strange Defeat, 7.",
    "{orders}, 5; Domesday Book (London, 1783), 2.",
    "Duby, op. cit., 6.",
  ]
  expect printed(notes) == [
    "{feudal}, 45, {touch}, 6, and {defeat}, 8.",
    "Bloch, op. cit., 3 [candidates: {feudal}, 3 | {touch}, 3 | {defeat}, 3].",
    "{defeat}, 7 [was: Bloch, Strange Defeat, 7].",
    "{orders}, 5; Domesday Book (London, 1783), 2.",
    "{orders}, 6 [was: Duby, op. cit., 6].",
  ]
}

test "a listed work can be cited in full with the name, but a day's news isn't the author's" {
  experience = "\"Experience,\" Critical Inquiry 17 (1991)"
  notes: List<Str> = [
    "{gender}: 1053, and {experience}: 773.",
    "Joan Scott, {experience}: 780.",
    "{feudal}, 45, and \"Strike Ends,\" New York Times, May 3, 1920, 4.",
    "Bloch, op. cit., 3.",
  ]
  expect counted(notes) == [
    "1: {gender}, 1053",
    "2: {experience}, 773",
    "2: {experience}, 780",
    "3: {feudal}, 45",
    "4: {strike}, 4",
    "3: {feudal}, 3",
  ]
}

test "a listed work was cited earlier with its author's name" {
  notes: List<Str> = [
    "Marc Bloch, {defeat}, 7.",
    "{feudal}, 45, and {defeat}, 8.",
    "Bloch, Strange Defeat, 9.",
    "Bloch, op. cit., 3.",
  ]
  expect printed(notes)[1..] == [
    "{feudal}, 45, and {defeat}, 8.",
    "Marc Bloch, {defeat}, 9 [was: Bloch, Strange Defeat, 9].",
    "Bloch, op. cit., 3 [candidates: Marc Bloch, {defeat}, 3 | {feudal}, 3].",
  ]
}

const nameless_works: List<Text> = [
  "Strange Defeat (Oxford, 1949)",
  "*Strange Defeat* (1949)",
  "\"Strange Defeat,\" Annales 9 (1949)",
  "\"Strange Defeat,\" in Essays (Oxford, 1949)",
]

// Lists the works that each citation may mean, by their numbers.
fn meanings(notes: [Str]) -> List<List<Int>> {
  book.read(numbered(notes)).findings
    .map(finding => finding.outcome.targets().map(target => target.work))
}

test "a listed work is found as it would be with its author's name" {
  first = each(
    "{feudal}, 45",
    "Ibid.",
    "Bloch, Feudal, 9",
    "Bloch, op. cit., 9",
    "See note 2 above",
    "Marc Bloch, Rome, 9",
    "Idem, Rome (York, 1990)",
    "Marc Bloch, \"Rome,\" in ibid., 9",
    "Marc Bloch, \"Rome,\" in Hill, op. cit., 9",
    "Marc Bloch, \"Rome,\" in Duby, op. cit., 9",
    "{feudal}, The Royal Touch (London, 1973), 6",
  )
  (joiner, work) = (each(", and ", " and ", ",\nand "), each(nameless_works))
  opening: List<Str> = ["{world}; idem, Puritanism (York, 1958).", "{feudal}."]
  for later in [
    "Bloch, op. cit., 3",
    "Bloch, loc. cit.",
    "Bloch, 3",
    "M. Bloch, Defeat, 3",
    "Bloch, Defeat, conclusion",
    "Bloch, supra note 3",
    "Bloch, Defeat, ibid.",
    "Bloch, Feudal, 2; idem, Defeat, 3",
    "Marc Bloch, {work}, 3",
    "Hill, op. cit., 3",
    "Maurice Bloch, Defeat, 3",
  ] {
    // An idem after it goes by the name that it was cited with.
    after = "{later}; ibid.; idem, Feudal, 8."
    expect meanings(opening + ["{first}{joiner}{work}, 8.", after])
      == meanings(opening + ["{first}; Marc Bloch, {work}, 8.", after])
  }
}

test "an author's name fits no work after a semicolon or other words, or one dated to a day" {
  rest = each(
    "; {defeat}",
    "; and {defeat}",
    ". {defeat}",
    ", and see {defeat}",
    ", quoting {defeat}",
    ", and \"Strike Ends,\" The Times, May 3, 1920",
    ", \"Strike Ends,\" The Times, May 3, 1920, 4, and {defeat}",
    ", {world}, and {defeat}",
    ".\n2. {defeat}",
  )
  expect last(["{feudal}, 45{rest}. Bloch, op. cit."]) == feudal
}

test "a listed work may be by any author that the citation before it may have" {
  name = each("Bloch", "Hill")
  after_either: List<Str> = ["{feudal}; {world}.", "Ibid., 4, and {defeat}."]
  in_two_lists: List<Str> = ["{feudal}, and {defeat}.", "{world}, and {defeat}."]
  cited_before: List<Str> = ["{defeat}.", "{feudal}, and {defeat}; {world}, and {defeat}."]
  expect last(each(after_either, in_two_lists, cited_before) + ["{name}, Defeat."]) == defeat
}

test "a listed essay is found in its book by the name" {
  essay = "\"Rome,\" in Essays (Oxford, 1949)"
  expect counted(["{feudal}, and {essay}. Bloch, \"Rome,\" in ibid., 9; idem, Feudal."])[2..]
    == ["2: {essay}, 9", "1: {feudal}"]
}

test "an idem has no certain author after a listed work that was cited with no name" {
  between = each("", "Ibid., 4; ", "*Defeat*, 4; ")
  expect last(["{feudal}, and {defeat}.", "{between}idem, Rome (York, 1990)."])
    == "unresolved: no_author"
}

test "a listed work is an earlier one, just as it would be with its author's name" {
  (first, work) = (each("{feudal}, 45", "Bloch, Feudal, 9", "Bloch, Rome, 9"), each(nameless_works))
  earlier = "{feudal}; {each("Marc", "M.")} Bloch, {work}, 7."
  after = "Ibid.; idem, Feudal, 8; Bloch, Defeat, 9; Bloch, op. cit., 3."
  expect meanings([earlier, "{first}, and {work}, 8.", after])
    == meanings([earlier, "{first}; Marc Bloch, {work}, 8.", after])
}

test "a listed work isn't another author's, or another edition" {
  earlier = each("Maurice Bloch, {defeat}", "Marc Bloch, Strange Defeat (Oxford, 1968)")
  expect counted(["{earlier}.", "{feudal}, and {defeat}."])[2] == "3: {defeat}"
}

test "a listed work that's the same as two earlier ones lists both" {
  expect last(["{defeat}; Marc Bloch, {defeat}.", "{feudal}, and {defeat}."])
    == "{defeat} | Marc Bloch, {defeat}"
  expect last(["Hill, {defeat}; Bloch, {defeat}.", "{feudal}; {world}.", "Ibid., and {defeat}."])
    == "Hill, {defeat} | Bloch, {defeat}"
}
