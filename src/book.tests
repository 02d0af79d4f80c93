import ./examples {
  counted, feudal, gender, justices, last, last_of, making, no_match, numbered, orders, printed,
  strike,
}

const concept = "H.L.A. Hart, The Concept of Law"

test "a page before the date is inherited and replaced like any other" {
  posner = "Richard Posner, Economic Analysis of Law"
  notes: List<Str> = [
    "{concept} 79 (1961).",
    "Id. at 80.",
    "{concept} 100 (1961).",
    "{posner} 23-25, 40 (5th ed. 1998).",
    "Id.",
    "Hart, supra note 3, at 7.",
  ]
  expect counted(notes) == [
    "1: {concept} (1961), 79",
    "1: {concept} (1961), 80",
    "1: {concept} (1961), 100",
    "2: {posner} (5th ed. 1998), 23-25, 40",
    "2: {posner} (5th ed. 1998), 23-25, 40",
    "1: {concept} (1961), 7",
  ]
}

test "a law article keeps its first page, and any others are the pages" {
  rules = "Ronald Dworkin, The Model of Rules, 35 U. Chi. L. Rev. 14"
  cost = "R. H. Coase, The Problem of Social Cost, 3 J.L. & Econ. 1 (1960)"
  notes: List<Str> = [
    "{rules}, 22 (1967).",
    "Id.",
    "Id. at 25.",
    "{cost}.",
    "Id.",
    "{rules}, 30 (1967).",
    "Dworkin, op. cit., 31.",
  ]
  expect counted(notes) == [
    "1: {rules} (1967), 22",
    "1: {rules} (1967), 22",
    "1: {rules} (1967), 25",
    "2: {cost}",
    "2: {cost}",
    "1: {rules} (1967), 30",
    "1: {rules} (1967), 31",
  ]
}

test "a number that belongs to the work isn't a page" {
  work = each(
    "C. Hill, The Century of Revolution 1603-1714 (1961)",
    "Ray Bradbury, *Fahrenheit 451* (1953)",
    "Leon Uris, Mila 18 (New York, 1961)",
    "Joan Scott, \"Gender,\" AHR 91 (1986)",
  )
  expect last(["{work}.", "Ibid., 4."]) == "{work}, 4"
  expect last(["Joseph Heller, Catch 22 (1961), 9.", "Ibid., 4."])
    == "Joseph Heller, Catch 22 (1961), 4"
}

test "only a number that stands alone after a title is a page" {
  work = each(
    "Joseph Heller, Catch-22 (1961)",
    "J. Scarisbrick, Henry VIII (1968)",
    "Bo Bell, The 1960s (1990)",
    "Bo Bell, Rome 1000 (1990)",
    "Bo Bell, Rome 2100-2200 (1990)",
    "Bo Bell, Rome vol. 2 (1990)",
    "Bo Bell, Rome 79 (May 1990)",
    "C. Hill, *The Century of Revolution* 1603-1714 (1961)",
    "Joan Scott, Gender, *AHR* 91 (1986)",
    "Joan Scott, \"Gender,\" in AHR 91, no. 5 (1986)",
  )
  expect last(["{work}.", "Ibid., 4."]) == "{work}, 4"
}

test "the pages before a date may be sections, or follow a number or a volume" {
  expect last(["J. Wigmore, Evidence § 1983 (1961)."]) == "J. Wigmore, Evidence (1961), § 1983"
  expect last(["{concept} vii-ix (1961)."]) == "{concept} (1961), vii-ix"
  expect last(["Ray Bradbury, Fahrenheit 451 79 (1953)."])
    == "Ray Bradbury, Fahrenheit 451 (1953), 79"
  expect last(["{concept} 79 (1961), vol. 2."]) == "{concept} (1961), vol. 2, 79"
  expect last([concept + " (1961).", "Idem, Law and Morals 7 (1963).", "Id."])
    == "H.L.A. Hart, Law and Morals (1963), 7"
}

test "a shortened citation with a year after its page isn't a new work" {
  short = each("Thompson, Making", "Idem, Making", "*The Making*")
  expect counted([making, "{short}, 45 (1832)."]) == ["1: {making}", "1: {making}, 45"]
}

test "another edition in law style is another work" {
  later = each("{concept} 9 (1994).", "{concept}, 9 (2d ed. 1994).")
  expect read(numbered(["{concept} 79 (1961).", later])).works.size == 2
}

test "an ibid. that names another issue is unresolved, as a whole" {
  notes: List<Str> = [
    "{gender}: 1053.",
    "Ibid., 92 (1987): 14.",
    "Ibid., 15.",
    "{strike}, 4.",
    "Ibid., 5.",
    "Ibid., May 5, 1920, 7.",
  ]
  expect counted(notes) == [
    "1: {gender}, 1053",
    "other_work: Ibid., 92 (1987): 14",
    "after_unresolved: Ibid., 15",
    "2: {strike}, 4",
    "2: {strike}, 5",
    "other_work: Ibid., May 5, 1920, 7",
  ]
}

test "a date after a book is still its page" {
  diary = "Samuel Pepys, Diary (London, 1970)"
  expect last(["{diary}, 12.", "Ibid., 2 September 1666."]) == "{diary}, 2 September 1666"
  expect last(["{diary}, 12.", "Ibid., 92 (1666)."]) == "{diary}, 92"
  expect last(["{diary}, 12.", "Id., September 2, 1666."]) == "{diary}, September 2, 1666"
  expect last([diary, "Idem, May 1660 (London, 1971)."]) == "Samuel Pepys, May 1660 (London, 1971)"
}

test "each way of naming another issue" {
  ibid = each(
    "Ibid., 92, no. 3 (Spring 1987): 14",
    "Ibid., 91, no. 3 (1986): 14",
    "Ibid., xcii (1987), 14",
    "Ibid., n.s., 2 (1987–88)",
    "Ibid. (1987) 92 AHR 14",
    "Idem, 92 (1987): 14",
    "Idem, \"Gender,\" ibid., 92 (1987): 14",
    "Bo Bell, \"Rome,\" ibid., 92 (1987): 14",
  )
  expect counted(["{gender}: 1053.", "{ibid}."])[1..] == ["other_work: {ibid}"]
  expect last(["{gender}: 1053.", "Scott (ibid., 92 (1987): 14)."]) == "unresolved: other_work"
  expect last(["{strike}, 4.", each("Ibid., May 5, 7.", "Ibid., May 3, 1921.")])
    == "unresolved: other_work"
}

test "a date that names no issue leaves an ibid. with its article" {
  remark = each(" (1986)", " (repr. 1990)", " (written in 1832)", ", on the strike of May 5, 1920")
  expect last(["{gender}: 1053.", "Ibid., 1060{remark}."]) == "{gender}, 1060"
  expect last(["{gender}: 1053.", "Ibid., letter of 3 May 1820."])
    == "{gender}, letter of 3 May 1820"
  expect last(["{strike}, 4.", each("Ibid. May 5 was quiet.", "Ibid., on May 5, 1920.")])
    == "{strike}, 4"
}

test "a book with a number in it has no other issue" {
  work = each(
    "Joseph Heller, Catch 22 (1961), 9",
    "Bo Bell, Rome, East and West 300–600 (1961), 9",
    "Bo Bell, Rome, vol. 2 (1961), 9",
    "Bo Bell, Rome, Greece and Henry VIII (1961), 9",
    "Bo Bell, *The Coup of 18 May*, London, 1961, 9",
    "{concept} 79 (1961)",
  )
  ibid = each("Ibid., 92 (1987).", "Ibid., 2 September 1666.")
  expect counted(["{work}.", ibid])[1].starts_with("1: ")
}

test "another issue isn't given to a book in the same note" {
  expect last(["{making}; {gender}.", "Ibid., 92 (1987): 14."]) == "unresolved: other_work"
}

test "a page with a letter is inherited, replaced and spelled out like any other" {
  court = "Linda Greenhouse, Court Hears Case, N.Y. Times, Mar. 4, 2010"
  notes: List<Str> = [
    "{justices}, A1.",
    "Ibid.",
    "Id. at A14.",
    "{court}, at B3.",
    "Id.",
    "Liptak, \"Justices,\" A15.",
    "Ibid., p. A16.",
    "Greenhouse, supra note 4, at B4.",
  ]
  expect printed(notes) == [
    "{justices}, A1.",
    "{justices}, A1 [was: Ibid.].",
    "{justices}, A14 [was: Id. at A14].",
    "{court}, at B3.",
    "{court}, B3 [was: Id.].",
    "{justices}, A15 [was: Liptak, \"Justices,\" A15].",
    "{justices}, A16 [was: Ibid., p. A16].",
    "{court}, B4 [was: Greenhouse, supra note 4, at B4].",
  ]
}

test "an ibid. that names the same issue again has the page that follows" {
  diary = "Samuel Pepys, Diary (London, 1970)"
  notes: List<Str> = [
    "{gender}: 1053.",
    "Ibid., 91 (1986): 1060.",
    "Ibid.",
    "{strike}, 4.",
    "Ibid., May 3, 1920, 7.",
    "{diary}, 12.",
    "Ibid., 2 September 1666.",
  ]
  expect printed(notes) == [
    "{gender}: 1053.",
    "{gender}, 1060 [was: Ibid., 91 (1986): 1060].",
    "{gender}, 1060 [was: Ibid.].",
    "{strike}, 4.",
    "{strike}, 7 [was: Ibid., May 3, 1920, 7].",
    "{diary}, 12.",
    "{diary}, 2 September 1666 [was: Ibid., 2 September 1666].",
  ]
}

test "the page after an issue is only the page of an article in that issue" {
  expect last(["{making}; {strike}, 4.", "Ibid., May 3, 1920, 7."])
    == "{making}, May 3, 1920, 7 | {strike}, 7"
  expect last(["{gender}: 1053.", "Ibid., 3 May 1820, 7."]) == "{gender}, 3 May 1820, 7"
  expect last(["{strike}, 4.", "Ibid., 7 (May 3, 1920)."]) == "{strike}, 7"
  expect last(["{gender}: 1053.", "Idem, \"Gender,\" ibid., 91 (1986): 1060."]) == "{gender}, 1060"
}

test "a list inside a note doesn't take the place of the first notes" {
  text = "1. {feudal}, 45.\n2. {orders}, 5.\n3. There are two reasons.\n"
    + "1. The first is in {making}, 3.\n2. The second is plain.\n4. See note 1 above."
  expect last_of(text) == "{feudal}, 45"
}

test "a wrapped date or law report isn't a note" {
  wrapped = each("He died on\n3 May 1820.", "So held in Donoghue\n[1932] AC 562.")
  expect last_of("1. {feudal}, 45.\n2. {wrapped}\n3. See note 1.") == "{feudal}, 45"
}

test "a note's number isn't a page of the note before it" {
  expect last_of("1. {feudal}, 45.\n2. Ibid., 46ff\n1. {orders}, 5.\n2. See note 1.")
    == "{orders}, 5"
  expect counted(["{feudal}, 45,", "Ibid.", "Ibid."]) == List.filled(3, "1: {feudal}, 45")
}

test "notes with no labels are all read, even if one begins with a number" {
  notes: List<Str> = ["{feudal}, 45.", "Ibid., 7.", "42 U.S.C. § 1983.", "Bloch, op. cit., 9."]
  expect last_of(notes.join("\n")) == "{feudal}, 9"
}

test "a wrapped line that begins like a heading doesn't end its note" {
  wrapped = each("It's disputed.\nPart of this is in\n", "See file\n#12 and ")
  expect last_of("1. {feudal}, 45. {wrapped}{orders}, 5.\n2. Ibid.") == "{feudal}, 45 | {orders}, 5"
}

test "a label can have a no-break space after it, or zeros before it" {
  label = each("~.\u{a0}", "0~. ")
  notes: List<Str> = ["{feudal}, 45.", "{orders}, 5.", "See note 1."]
  text = List.filled_by(3, at => label.replace("~", "{at + 1}") + notes[at]).join("\n")
  expect last_of(text) == "{feudal}, 45"
}

test "commentary after a page isn't part of the page" {
  notes: List<Str> = [
    "{feudal}, 45.",
    "Bloch, op. cit., 46 discusses this at length.",
    "Ibid. I, too, doubt it.",
  ]
  expect printed(notes)[1..] == [
    "{feudal}, 46 [was: Bloch, op. cit., 46] discusses this at length.",
    "{feudal}, 46 [was: Ibid.]. I, too, doubt it.",
  ]
}

test "a page isn't cut short, or lost after a nickname" {
  expect last(["{feudal}, 46--48.", "Ibid."]) == "{feudal}, 46--48"
  expect last(["{feudal} (hereafter FS), 46.", "Ibid."]) == "{feudal}, 46"
}

test "a volume before the translator isn't part of the work" {
  capital = "Karl Marx, Capital, vol. 1, trans. Ben Fowkes (London, 1976), 4."
  expect last([capital, "Ibid., vol. 2, 7."])
    == "Karl Marx, Capital, trans. Ben Fowkes (London, 1976), vol. 2, 7"
}

const touch = "The Royal Touch (London, 1973)"
const defeat = "Strange Defeat (Oxford, 1949)"

test "an author's name fits the works that are listed after the first" {
  notes: List<Str> = [
    "{feudal}, 45, {touch}, 6, and {defeat}, 8.",
    "Bloch, op. cit., 3.",
    "Bloch, Strange Defeat, 7.",
    "{orders}, 5; Domesday Book (London, 1783), 2.",
    "Duby, op. cit., 6.",
  ]
  expect printed(notes) == [
    "{feudal}, 45, {touch}, 6, and {defeat}, 8.",
    "Bloch, op. cit., 3 [candidates: {feudal}, 3 | {touch}, 3 | {defeat}, 3].",
    "{defeat}, 7 [was: Bloch, Strange Defeat, 7].",
    "{orders}, 5; Domesday Book (London, 1783), 2.",
    "{orders}, 6 [was: Duby, op. cit., 6].",
  ]
}

test "a listed work can be cited in full with the name, but a day's news isn't the author's" {
  experience = "\"Experience,\" Critical Inquiry 17 (1991)"
  notes: List<Str> = [
    "{gender}: 1053, and {experience}: 773.",
    "Joan Scott, {experience}: 780.",
    "{feudal}, 45, and \"Strike Ends,\" New York Times, May 3, 1920, 4.",
    "Bloch, op. cit., 3.",
  ]
  expect counted(notes) == [
    "1: {gender}, 1053",
    "2: {experience}, 773",
    "2: {experience}, 780",
    "3: {feudal}, 45",
    "4: {strike}, 4",
    "3: {feudal}, 3",
  ]
}

test "a number like a year is a page after a work that's dated in parentheses" {
  (cases, report) =
    ("Ronald Dworkin, Hard Cases, 88 Harv. L. Rev. 1457", "Board of Trade, Annual Report")
  notes: List<Str> = [
    "{cases}, 1460 (1975).",
    "Dworkin, Hard Cases, 1470.",
    "Id. at 1471.",
    "{feudal}, 45.",
    "Bloch, Feudal Society, 1961.",
    "Bloch, Feudal Society, 1500.",
    "{report}, 1901, 4.",
    "{report}, 1902.",
    "Ibid., 6.",
  ]
  expect printed(notes) == [
    "{cases}, 1460 (1975).",
    "{cases} (1975), 1470 [was: Dworkin, Hard Cases, 1470].",
    "{cases} (1975), 1471 [was: Id. at 1471].",
    "{feudal}, 45.",
    "Bloch, Feudal Society, 1961.",
    "{feudal}, 1500 [was: Bloch, Feudal Society, 1500].",
    "{report}, 1901, 4.",
    "{report}, 1902.",
    "{report}, 1902, 6 [was: Ibid., 6].",
  ]
}

test "no page is inherited where another place is named in words" {
  notes: List<Str> = [
    "{feudal}, vol. 2, 45.",
    "Ibid., emphasis added.",
    "Ibid., appendix B.",
    "Ibid., 46.",
    "Bloch, loc. cit., conclusion.",
    "{orders}, 5.",
    "Ibid., loc. 1234.",
    "Ibid., 6.",
    "Ibid., e1234.",
  ]
  expect printed(notes) == [
    "{feudal}, vol. 2, 45.",
    "{feudal}, vol. 2, 45 [was: Ibid.], emphasis added.",
    "{feudal}, vol. 2 [was: Ibid.], appendix B.",
    "{feudal}, vol. 2, 46 [was: Ibid., 46].",
    "{feudal}, vol. 2 [was: Bloch, loc. cit.], conclusion.",
    "{orders}, 5.",
    "{orders} [was: Ibid.], loc. 1234.",
    "{orders}, 6 [was: Ibid., 6].",
    "{orders} [was: Ibid.], e1234.",
  ]
}

test "a roman numeral before a page is a volume if it's low, or follows one" {
  notes: List<Str> = [
    "{feudal}, i, 45.",
    "Ibid., 46.",
    "Ibid., ii, 8.",
    "Ibid., xii, 3.",
    "Ibid., 9.",
    "{orders}, 5.",
    "Ibid., xii, 8.",
    "Ibid., pp. ii, 8.",
  ]
  expect printed(notes) == [
    "{feudal}, i, 45.",
    "{feudal}, vol. i, 46 [was: Ibid., 46].",
    "{feudal}, vol. ii, 8 [was: Ibid., ii, 8].",
    "{feudal}, vol. xii, 3 [was: Ibid., xii, 3].",
    "{feudal}, vol. xii, 9 [was: Ibid., 9].",
    "{orders}, 5.",
    "{orders}, xii, 8 [was: Ibid., xii, 8].",
    "{orders}, ii, 8 [was: Ibid., pp. ii, 8].",
  ]
}

test "a date in figures names another issue of a newspaper, and a page of a diary" {
  diary = "Samuel Pepys, Diary (London, 1970)"
  expect printed(["{strike}, 4.", "Ibid., 5/5/1920, 7.", "{diary}, 5.", "Ibid., 3/5/1666."]) == [
    "{strike}, 4.",
    "Ibid., 5/5/1920, 7 {no_match}.",
    "{diary}, 5.",
    "{diary}, 3/5/1666 [was: Ibid., 3/5/1666].",
  ]
}

test "loc. cit. follows ibid.'s rules for issues" {
  (same, other) = ("Scott, loc. cit., 91 (1986): 1060", "Scott, loc. cit., 92 (1987): 14")
  expect printed(["{gender}: 1053.", "{same}.", "{other}."])[1..]
    == ["{gender}, 1060 [was: {same}].", "{other} {no_match}."]
}

test "another volume isn't counted for the essay before it" {
  rome = "Ann Smith, \"Rome,\" in Works, vol. 3 (York, 1990)"
  expect printed(["{rome}, 5.", "Ibid., vol. 4, 7."])[1] == "Ibid., vol. 4, 7 {no_match}."
}

test "a citation after an ibid. and a comma isn't its page" {
  expect printed(["{feudal}, 45.", "{orders}, 5.", "Ibid., Bloch, Feudal, 9."])[2]
    == "{orders}, 5 [was: Ibid.], {feudal}, 9 [was: Bloch, Feudal, 9]."
}

test "a listed work was cited earlier with its author's name" {
  notes: List<Str> = [
    "Marc Bloch, {defeat}, 7.",
    "{feudal}, 45, and {defeat}, 8.",
    "Bloch, Strange Defeat, 9.",
    "Bloch, op. cit., 3.",
  ]
  expect printed(notes)[1..] == [
    "{feudal}, 45, and {defeat}, 8.",
    "Marc Bloch, {defeat}, 9 [was: Bloch, Strange Defeat, 9].",
    "Bloch, op. cit., 3 [candidates: Marc Bloch, {defeat}, 3 | {feudal}, 3].",
  ]
}
