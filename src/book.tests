import ./examples { counted, feudal, gender, last_of, making, orders, printed, strike }

test "a list inside a note doesn't take the place of the first notes" {
  text = "1. {feudal}, 45.\n2. {orders}, 5.\n3. There are two reasons.\n"
    + "1. The first is in {making}, 3.\n2. The second is plain.\n4. See note 1 above."
  expect last_of(text) == "{feudal}, 45"
}

test "a wrapped date or law report isn't a note" {
  wrapped = each("He died on\n3 May 1820.", "So held in Donoghue\n[1932] AC 562.")
  expect last_of("1. {feudal}, 45.\n2. {wrapped}\n3. See note 1.") == "{feudal}, 45"
}

test "a note's number isn't a page of the note before it" {
  expect last_of("1. {feudal}, 45.\n2. Ibid., 46ff\n1. {orders}, 5.\n2. See note 1.")
    == "{orders}, 5"
  expect counted(["{feudal}, 45,", "Ibid.", "Ibid."]) == List.filled(3, "1: {feudal}, 45")
}

test "notes with no labels are all read, even if one begins with a number" {
  notes: List<Str> = ["{feudal}, 45.", "Ibid., 7.", "42 U.S.C. § 1983.", "Bloch, op. cit., 9."]
  expect last_of(notes.join("\n")) == "{feudal}, 9"
}

test "a wrapped line that begins like a heading doesn't end its note" {
  wrapped = each("It's disputed.\nPart of this is in\n", "See file\n#12 and ")
  expect last_of("1. {feudal}, 45. {wrapped}{orders}, 5.\n2. Ibid.") == "{feudal}, 45 | {orders}, 5"
}

test "a label can have a no-break space after it, or zeros before it" {
  label = each("~.\u{a0}", "0~. ")
  notes: List<Str> = ["{feudal}, 45.", "{orders}, 5.", "See note 1."]
  text = List.filled_by(3, at => label.replace("~", "{at + 1}") + notes[at]).join("\n")
  expect last_of(text) == "{feudal}, 45"
}

const touch = "The Royal Touch (London, 1973)"
const defeat = "Strange Defeat (Oxford, 1949)"

test "an author's name fits the works that are listed after the first" {
  notes: List<Str> = [
    "{feudal}, 45, {touch}, 6, and {defeat}, 8.",
    "Bloch, op. cit., 3.",
    "Bloch, Strange Defeat, 7.",
    "{orders}, 5; Domesday Book (London, 1783), 2.",
    "Duby, op. cit., 6.",
  ]
  expect printed(notes) == [
    "{feudal}, 45, {touch}, 6, and {defeat}, 8.",
    "Bloch, op. cit., 3 [candidates: {feudal}, 3 | {touch}, 3 | {defeat}, 3].",
    "{defeat}, 7 [was: Bloch, Strange Defeat, 7].",
    "{orders}, 5; Domesday Book (London, 1783), 2.",
    "{orders}, 6 [was: Duby, op. cit., 6].",
  ]
}

test "a listed work can be cited in full with the name, but a day's news isn't the author's" {
  experience = "\"Experience,\" Critical Inquiry 17 (1991)"
  notes: List<Str> = [
    "{gender}: 1053, and {experience}: 773.",
    "Joan Scott, {experience}: 780.",
    "{feudal}, 45, and \"Strike Ends,\" New York Times, May 3, 1920, 4.",
    "Bloch, op. cit., 3.",
  ]
  expect counted(notes) == [
    "1: {gender}, 1053",
    "2: {experience}, 773",
    "2: {experience}, 780",
    "3: {feudal}, 45",
    "4: {strike}, 4",
    "3: {feudal}, 3",
  ]
}

test "a citation after an ibid. and a comma isn't its page" {
  expect printed(["{feudal}, 45.", "{orders}, 5.", "Ibid., Bloch, Feudal, 9."])[2]
    == "{orders}, 5 [was: Ibid.], {feudal}, 9 [was: Bloch, Feudal, 9]."
}

test "a listed work was cited earlier with its author's name" {
  notes: List<Str> = [
    "Marc Bloch, {defeat}, 7.",
    "{feudal}, 45, and {defeat}, 8.",
    "Bloch, Strange Defeat, 9.",
    "Bloch, op. cit., 3.",
  ]
  expect printed(notes)[1..] == [
    "{feudal}, 45, and {defeat}, 8.",
    "Marc Bloch, {defeat}, 9 [was: Bloch, Strange Defeat, 9].",
    "Bloch, op. cit., 3 [candidates: Marc Bloch, {defeat}, 3 | {feudal}, 3].",
  ]
}
