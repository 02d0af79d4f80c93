import ./examples {
  concept, counted, feudal, gender, justices, last, last_of, making, numbered, orders, printed,
  strike,
}

test "a page before the date is inherited and replaced like any other" {
  posner = "Richard Posner, Economic Analysis of Law"
  notes: List<Str> = [
    "{concept} 79 (1961).",
    "Id. at 80.",
    "{concept} 100 (1961).",
    "{posner} 23-25, 40 (5th ed. 1998).",
    "Id.",
    "Hart, supra note 3, at 7.",
  ]
  expect counted(notes) == [
    "1: {concept} (1961), 79",
    "1: {concept} (1961), 80",
    "1: {concept} (1961), 100",
    "2: {posner} (5th ed. 1998), 23-25, 40",
    "2: {posner} (5th ed. 1998), 23-25, 40",
    "1: {concept} (1961), 7",
  ]
}

test "a law article keeps its first page, and any others are the pages" {
  rules = "Ronald Dworkin, The Model of Rules, 35 U. Chi. L. Rev. 14"
  cost = "R. H. Coase, The Problem of Social Cost, 3 J.L. & Econ. 1 (1960)"
  notes: List<Str> = [
    "{rules}, 22 (1967).",
    "Id.",
    "Id. at 25.",
    "{cost}.",
    "Id.",
    "{rules}, 30 (1967).",
    "Dworkin, op. cit., 31.",
  ]
  expect counted(notes) == [
    "1: {rules} (1967), 22",
    "1: {rules} (1967), 22",
    "1: {rules} (1967), 25",
    "2: {cost}",
    "2: {cost}",
    "1: {rules} (1967), 30",
    "1: {rules} (1967), 31",
  ]
}

test "a number that belongs to the work isn't a page" {
  work = each(
    "C. Hill, The Century of Revolution 1603-1714 (1961)",
    "Ray Bradbury, *Fahrenheit 451* (1953)",
    "Leon Uris, Mila 18 (New York, 1961)",
    "Joan Scott, \"Gender,\" AHR 91 (1986)",
  )
  expect last(["{work}.", "Ibid., 4."]) == "{work}, 4"
  expect last(["Joseph Heller, Catch 22 (1961), 9.", "Ibid., 4."])
    == "Joseph Heller, Catch 22 (1961), 4"
}

test "only a number that stands alone after a title is a page" {
  work = each(
    "Joseph Heller, Catch-22 (1961)",
    "J. Scarisbrick, Henry VIII (1968)",
    "Bo Bell, The 1960s (1990)",
    "Bo Bell, Rome 1000 (1990)",
    "Bo Bell, Rome 2100-2200 (1990)",
    "Bo Bell, Rome vol. 2 (1990)",
    "Bo Bell, Rome 79 (May 1990)",
    "C. Hill, *The Century of Revolution* 1603-1714 (1961)",
    "Joan Scott, Gender, *AHR* 91 (1986)",
    "Joan Scott, \"Gender,\" in AHR 91, no. 5 (1986)",
  )
  expect last(["{work}.", "Ibid., 4."]) == "{work}, 4"
}

test "the pages before a date may be sections, or follow a number or a volume" {
  expect last(["J. Wigmore, Evidence § 1983 (1961)."]) == "J. Wigmore, Evidence (1961), § 1983"
  expect last(["{concept} vii-ix (1961)."]) == "{concept} (1961), vii-ix"
  expect last(["Ray Bradbury, Fahrenheit 451 79 (1953)."])
    == "Ray Bradbury, Fahrenheit 451 (1953), 79"
  expect last(["{concept} 79 (1961), vol. 2."]) == "{concept} (1961), vol. 2, 79"
  expect last([concept + " (1961).", "Idem, Law and Morals 7 (1963).", "Id."])
    == "H.L.A. Hart, Law and Morals (1963), 7"
}

test "a shortened citation with a year after its page isn't a new work" {
  short = each("Thompson, Making", "Idem, Making", "*The Making*")
  expect counted([making, "{short}, 45 (1832)."]) == ["1: {making}", "1: {making}, 45"]
}

test "another edition in law style is another work" {
  later = each("{concept} 9 (1994).", "{concept}, 9 (2d ed. 1994).")
  expect read(numbered(["{concept} 79 (1961).", later])).works.size == 2
}

test "a page with a letter is inherited, replaced and spelled out like any other" {
  court = "Linda Greenhouse, Court Hears Case, N.Y. Times, Mar. 4, 2010"
  notes: List<Str> = [
    "{justices}, A1.",
    "Ibid.",
    "Id. at A14.",
    "{court}, at B3.",
    "Id.",
    "Liptak, \"Justices,\" A15.",
    "Ibid., p. A16.",
    "Greenhouse, supra note 4, at B4.",
  ]
  expect printed(notes) == [
    "{justices}, A1.",
    "{justices}, A1 [was: Ibid.].",
    "{justices}, A14 [was: Id. at A14].",
    "{court}, at B3.",
    "{court}, B3 [was: Id.].",
    "{justices}, A15 [was: Liptak, \"Justices,\" A15].",
    "{justices}, A16 [was: Ibid., p. A16].",
    "{court}, B4 [was: Greenhouse, supra note 4, at B4].",
  ]
}

test "a list inside a note doesn't take the place of the first notes" {
  text = "1. {feudal}, 45.\n2. {orders}, 5.\n3. There are two reasons.\n"
    + "1. The first is in {making}, 3.\n2. The second is plain.\n4. See note 1 above."
  expect last_of(text) == "{feudal}, 45"
}

test "a wrapped date or law report isn't a note" {
  wrapped = each("He died on\n3 May 1820.", "So held in Donoghue\n[1932] AC 562.")
  expect last_of("1. {feudal}, 45.\n2. {wrapped}\n3. See note 1.") == "{feudal}, 45"
}

test "a note's number isn't a page of the note before it" {
  expect last_of("1. {feudal}, 45.\n2. Ibid., 46ff\n1. {orders}, 5.\n2. See note 1.")
    == "{orders}, 5"
  expect counted(["{feudal}, 45,", "Ibid.", "Ibid."]) == List.filled(3, "1: {feudal}, 45")
}

test "notes with no labels are all read, even if one begins with a number" {
  notes: List<Str> = ["{feudal}, 45.", "Ibid., 7.", "42 U.S.C. § 1983.", "Bloch, op. cit., 9."]
  expect last_of(notes.join("\n")) == "{feudal}, 9"
}

test "a wrapped line that begins like a heading doesn't end its note" {
  wrapped = each("It's disputed.\nPart of this is in\n", "See file\n#12 and ")
  expect last_of("1. {feudal}, 45. {wrapped}{orders}, 5.\n2. Ibid.") == "{feudal}, 45 | {orders}, 5"
}

test "a label can have a no-break space after it, or zeros before it" {
  label = each("~.\u{a0}", "0~. ")
  notes: List<Str> = ["{feudal}, 45.", "{orders}, 5.", "See note 1."]
  text = List.filled_by(3, at => label.replace("~", "{at + 1}") + notes[at]).join("\n")
  expect last_of(text) == "{feudal}, 45"
}

test "commentary after a page isn't part of the page" {
  notes: List<Str> = [
    "{feudal}, 45.",
    "Bloch, op. cit., 46 discusses this at length.",
    "Ibid. I, too, doubt it.",
  ]
  expect printed(notes)[1..] == [
    "{feudal}, 46 [was: Bloch, op. cit., 46] discusses this at length.",
    "{feudal}, 46 [was: Ibid.]. I, too, doubt it.",
  ]
}

test "a page isn't cut short, or lost after a nickname" {
  expect last(["{feudal}, 46--48.", "Ibid."]) == "{feudal}, 46--48"
  expect last(["{feudal} (hereafter FS), 46.", "Ibid."]) == "{feudal}, 46"
}

const touch = "The Royal Touch (London, 1973)"
const defeat = "Strange Defeat (Oxford, 1949)"

test "an author's name fits the works that are listed after the first" {
  notes: List<Str> = [
    "{feudal}, 45, {touch}, 6, and {defeat}, 8.",
    "Bloch, op. cit., 3.",
    "Bloch, Strange Defeat, 7.",
    "{orders}, 5; Domesday Book (London, 1783), 2.",
    "Duby, op. cit., 6.",
  ]
  expect printed(notes) == [
    "{feudal}, 45, {touch}, 6, and {defeat}, 8.",
    "Bloch, op. cit., 3 [candidates: {feudal}, 3 | {touch}, 3 | {defeat}, 3].",
    "{defeat}, 7 [was: Bloch, Strange Defeat, 7].",
    "{orders}, 5; Domesday Book (London, 1783), 2.",
    "{orders}, 6 [was: Duby, op. cit., 6].",
  ]
}

test "a listed work can be cited in full with the name, but a day's news isn't the author's" {
  experience = "\"Experience,\" Critical Inquiry 17 (1991)"
  notes: List<Str> = [
    "{gender}: 1053, and {experience}: 773.",
    "Joan Scott, {experience}: 780.",
    "{feudal}, 45, and \"Strike Ends,\" New York Times, May 3, 1920, 4.",
    "Bloch, op. cit., 3.",
  ]
  expect counted(notes) == [
    "1: {gender}, 1053",
    "2: {experience}, 773",
    "2: {experience}, 780",
    "3: {feudal}, 45",
    "4: {strike}, 4",
    "3: {feudal}, 3",
  ]
}

test "a number like a year is a page after a work that's dated in parentheses" {
  (cases, report) =
    ("Ronald Dworkin, Hard Cases, 88 Harv. L. Rev. 1457", "Board of Trade, Annual Report")
  notes: List<Str> = [
    "{cases}, 1460 (1975).",
    "Dworkin, Hard Cases, 1470.",
    "Id. at 1471.",
    "{feudal}, 45.",
    "Bloch, Feudal Society, 1961.",
    "Bloch, Feudal Society, 1500.",
    "{report}, 1901, 4.",
    "{report}, 1902.",
    "Ibid., 6.",
  ]
  expect printed(notes) == [
    "{cases}, 1460 (1975).",
    "{cases} (1975), 1470 [was: Dworkin, Hard Cases, 1470].",
    "{cases} (1975), 1471 [was: Id. at 1471].",
    "{feudal}, 45.",
    "Bloch, Feudal Society, 1961.",
    "{feudal}, 1500 [was: Bloch, Feudal Society, 1500].",
    "{report}, 1901, 4.",
    "{report}, 1902.",
    "{report}, 1902, 6 [was: Ibid., 6].",
  ]
}

test "no page is inherited where another place is named in words" {
  notes: List<Str> = [
    "{feudal}, vol. 2, 45.",
    "Ibid., emphasis added.",
    "Ibid., appendix B.",
    "Ibid., 46.",
    "Bloch, loc. cit., conclusion.",
    "{orders}, 5.",
    "Ibid., loc. 1234.",
    "Ibid., 6.",
    "Ibid., e1234.",
  ]
  expect printed(notes) == [
    "{feudal}, vol. 2, 45.",
    "{feudal}, vol. 2, 45 [was: Ibid.], emphasis added.",
    "{feudal}, vol. 2 [was: Ibid.], appendix B.",
    "{feudal}, vol. 2, 46 [was: Ibid., 46].",
    "{feudal}, vol. 2 [was: Bloch, loc. cit.], conclusion.",
    "{orders}, 5.",
    "{orders} [was: Ibid.], loc. 1234.",
    "{orders}, 6 [was: Ibid., 6].",
    "{orders} [was: Ibid.], e1234.",
  ]
}

test "a citation after an ibid. and a comma isn't its page" {
  expect printed(["{feudal}, 45.", "{orders}, 5.", "Ibid., Bloch, Feudal, 9."])[2]
    == "{orders}, 5 [was: Ibid.], {feudal}, 9 [was: Bloch, Feudal, 9]."
}

test "a listed work was cited earlier with its author's name" {
  notes: List<Str> = [
    "Marc Bloch, {defeat}, 7.",
    "{feudal}, 45, and {defeat}, 8.",
    "Bloch, Strange Defeat, 9.",
    "Bloch, op. cit., 3.",
  ]
  expect printed(notes)[1..] == [
    "{feudal}, 45, and {defeat}, 8.",
    "Marc Bloch, {defeat}, 9 [was: Bloch, Strange Defeat, 9].",
    "Bloch, op. cit., 3 [candidates: Marc Bloch, {defeat}, 3 | {feudal}, 3].",
  ]
}
