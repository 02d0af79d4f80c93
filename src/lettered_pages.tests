// Wherever a number is a page after a comma, a colon, "at" or "p.", so is a capital with digits.
import ./examples { counted, feudal, justices, last, printed }

test "a page with a letter is inherited, replaced and spelled out like any other" {
  court = "Linda Greenhouse, Court Hears Case, N.Y. Times, Mar. 4, 2010"
  notes: List<Str> = [
    "{justices}, A1.",
    "Ibid.",
    "Id. at A14.",
    "{court}, at B3.",
    "Id.",
    "Liptak, \"Justices,\" A15.",
    "Ibid., p. A16.",
    "Greenhouse, supra note 4, at B4.",
  ]
  expect printed(notes) == [
    "{justices}, A1.",
    "{justices}, A1 [was: Ibid.].",
    "{justices}, A14 [was: Id. at A14].",
    "{court}, at B3.",
    "{court}, B3 [was: Id.].",
    "{justices}, A15 [was: Liptak, \"Justices,\" A15].",
    "{justices}, A16 [was: Ibid., p. A16].",
    "{court}, B4 [was: Greenhouse, supra note 4, at B4].",
  ]
}

// A ~ stands for the page's letter. No other number in these notes has a 7 in it.
const citations: List<Text> = [
  "{justices}",
  "{feudal}",
  "Bo Bell, Court Hears Case, N.Y. Times, Mar. 4, 2010",
  "Joan Scott, \"Gender,\" AHR 91 (1986)",
  "Joseph Heller, Catch 22 (1961)",
  "Ibid.",
  "Id.",
  "Idem",
  "Bloch, ibid.",
  "Ibid., editorial",
  "Ibid., vol. 2",
  "Ibid., II",
  "Ibid., 92 (1988)",
  "Idem, Feudal",
  "Idem, Strange Defeat (Oxford, 1949)",
  "Liptak",
  "Liptak, Justices",
  "Liptak, *Justices*",
  "Liptak, 'Justices'",
  "*Feudal*",
  "The Feudal Society",
  "Hill, Puritanism",
  "Liptak, op. cit.",
  "Liptak, loc. cit.",
  "Liptak, supra note 1",
  "Liptak (n 1)",
  "See note 1 above",
  "Al Ames, \"Troy,\" in ibid.",
  "Al Ames, \"Troy,\" in Bloch, Feudal",
  "Smith to Jones, 3 May 1820",
]

const lead_ins: List<Text> = [", ", ": ", " at ", ", at ", ", p. ", " pp. "]
const pages: List<Text> = ["~7", "~74–~75", "~74-75, ~79", "~7 and ~74 n. 3", "~74ff."]
const endings: List<Text> = [".", ", which is brief.", ", and Bloch, Feudal, 9.", "; ibid."]

test "a lettered page is read just as a number is" {
  (citation, lead_in) = (each(citations), each(lead_ins))
  for page in pages {
    for ending in endings {
      note = citation + lead_in + page + ending
      lettered = with_letter(note, "Q")
      expect lettered.map(line => line.replace("Q7", "7")) == with_letter(note, "")
    }
  }
}

fn with_letter(note: Str, letter: Str) -> List<Text> {
  counted(["{justices}, 1.", "{feudal}, 2.", note.replace("~", letter), "Ibid."])
}

test "a lettered page may follow a comma in quotation marks, or stand alone after an ibid." {
  short = each("Liptak, \"Justices,\" A15", "Ibid. A15", "*Id. at A15*", "Liptak, loc. cit. A15")
  expect last(["{justices}, 1.", "{short}."]) == "{justices}, A15"
}

test "a word with digits is no page unless it has one capital and is set off as one" {
  rest = each(" at AB12.", " at H2O.", " at a14.", " A4 paper was used.")
  expect last(["{justices}, 1.", "Id.{rest}"]) == "{justices}, 1"
  expect last(["{justices}, 1.", "Id., table A1."]) == justices
  expect counted(["It was printed on A4, like the rest."]) == []
}

test "before a date, a letter and digits stay in the work" {
  work = each(
    "Bo Bell, V2 (York, 1954)",
    "Bo Bell, Vitamin B12 (1990)",
    "Bo Bell, Roads, A1 (1961)",
    "Bo Bell, *Roads*, A1 (1961)",
    "Bo Bell, Death at K2: A History (York, 1990)",
    "Bo Bell, Everest, K2, and Annapurna (York, 1990)",
    "Bo Bell, \"Rome,\" G2, March 3, 2010",
    "Bo Bell, Rules, 35 U. Chi. L. Rev. 14, A22 (1967)",
    "Bo Bell, \"Rome,\" in Essays, A17 (1975)",
  )
  expect counted(["{work}.", "Ibid., 4.", "{work}."]) == ["1: {work}", "1: {work}, 4", "1: {work}"]
}

test "a title with a letter and digits can be shortened" {
  title = each("V2", "B52 Bombers", "Death at K2", "Everest, K2", "U2 and the Cold War")
  work = "Bo Bell, {title} (York, 1990)"
  short = "Bell, {title}{each(", 4", ", op. cit., 4")}."
  expect last([work, "Bo Bell, Rome (York, 1991)", short]) == "{work}, 4"
}

test "a date after a shortened citation's lettered page doesn't make a new work" {
  short = each("Liptak, Justices, A15", "Liptak, \"Justices,\" A15", "Idem, Justices, A15")
  date = each(" (2010)", " (March 3, 2010)")
  expect counted([justices, "{short}{date}."])[1..] == ["1: {justices}, A15"]
  expect counted([justices, "Id., A15 (March 3, 2010)."])[1..] == ["1: {justices}, A15"]
}

test "a full citation after a lettered page is another work" {
  short = each("Liptak, Justices, A15", "Liptak, \"Justices,\" A15", "Liptak, A15", "Id., A15")
  expect counted([justices, "{short}{each(",", "")} and {feudal}."])[1..]
    == ["1: {justices}, A15", "2: {feudal}"]
}
