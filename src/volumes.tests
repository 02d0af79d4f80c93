// A citation is in the volume that its author named, and at the page after that.
import ./examples { counted, feudal, last, no_match, orders, printed, world }

test "a roman numeral before a page is a volume if it's low, or follows one" {
  notes: List<Str> = [
    "{feudal}, i, 45.",
    "Ibid., 46.",
    "Ibid., ii, 8.",
    "Ibid., xii, 3.",
    "Ibid., 9.",
    "{orders}, 5.",
    "Ibid., xii, 8.",
    "Ibid., pp. ii, 8.",
  ]
  expect printed(notes) == [
    "{feudal}, i, 45.",
    "{feudal}, vol. i, 46 [was: Ibid., 46].",
    "{feudal}, vol. ii, 8 [was: Ibid., ii, 8].",
    "{feudal}, vol. xii, 3 [was: Ibid., xii, 3].",
    "{feudal}, vol. xii, 9 [was: Ibid., 9].",
    "{orders}, 5.",
    "{orders}, xii, 8 [was: Ibid., xii, 8].",
    "{orders}, ii, 8 [was: Ibid., pp. ii, 8].",
  ]
}

test "another volume isn't counted for the essay before it" {
  essay = "{rome} Works, vol. 3 (York, 1990)"
  expect printed(["{essay}, 5.", "Ibid., vol. 4, 7."])[1] == "Ibid., vol. 4, 7 {no_match}."
}

test "a volume before the translator isn't part of the work" {
  capital = "Karl Marx, Capital, vol. 1, trans. Ben Fowkes (London, 1976), 4."
  expect last([capital, "Ibid., vol. 2, 7."])
    == "Karl Marx, Capital, trans. Ben Fowkes (London, 1976), vol. 2, 7"
}

table Opening | text: Str                                   | stays_in_volume: Bool {
  ibid        | "Ibid."                                     | true
  idem        | "Id."                                       | true
  named       | "Bloch, ibid."                              | true
  loc_cit     | "Bloch, loc. cit."                          | true
  bare_note   | "See note 1 above"                          | true
  essay       | "Al Ames, \"Troy,\" in ibid."               | true
  op_cit      | "Bloch, op. cit."                           | false
  short       | "Bloch, Feudal"                             | false
  name        | "Bloch"                                     | false
  pointer     | "Bloch, supra note 1"                       | false
  full        | "Marc Bloch, Feudal Society (London, 1961)" | false
}

test "a lower-case numeral before a page is a volume if it's i to iv, or follows such a volume" {
  (opening, earlier) = (each(Opening.all), each("", "2", "II", "i", "xi"))
  first = if earlier.is_empty() { "{feudal}, 45." } else { "{feudal}, vol. {earlier}, 45." }
  stays = opening.stays_in_volume and not earlier.is_empty()
  (work, kept) = (
    if opening == :essay { "2: Al Ames, \"Troy,\" in {feudal}" } else { "1: {feudal}" },
    if stays { ", vol. {earlier}" } else { "" },
  )
  for numeral in ["i", "ii", "iii", "iv", "v", "x", "xii", "xlix"] {
    is_volume = numeral is "i" | "ii" | "iii" | "iv" or (stays and earlier is "i" | "xi")
    for pages in ["8", "8–12, 20 n. 3"] {
      (place, next) = if is_volume {
        (", vol. {numeral}, {pages}", ", vol. {numeral}, 9")
      } else {
        ("{kept}, {numeral}, {pages}", "{kept}, 9")
      }

      expect counted([first, "{opening.text}, {numeral}, {pages}.", "Ibid., 9."])[1..]
        == [work + place, work + next]
      expect counted([first, "{opening.text}, pp. {numeral}, {pages}."])[1]
        == "{work}{kept}, {numeral}, {pages}"
    }
  }
}

test "any numeral can follow a roman volume, and each candidate goes by its own volume" {
  numeral = each("xii", "l", "xcii")
  expect last(["{feudal}, i, 45; {world}, 7.", "Ibid., {numeral}, 8."])
    == "{feudal}, vol. {numeral}, 8 | {world}, {numeral}, 8"
}

test "a low volume's page may have commentary after it" {
  shorthand = each("Ibid.", "Bloch, Feudal")
  expect last([feudal, "{shorthand}, ii, 8 discusses this."]) == "{feudal}, vol. ii, 8"
}

test "a numeral isn't a volume after another, or before what's no page in figures" {
  place = each("ii, iv", "ii-iv, 8", "ii, A8", "chap. ii, 8", "vol. 2, ii, 8")
  expect last([feudal, "Ibid., {place}."]) == "{feudal}, {place}"
  expect last([feudal, "Ibid., ii, 3 May 1820."]) == "{feudal}, ii"
  expect last(["Marc Bloch, Feudal Society, vol. 2 (London, 1961), ii, 8."])
    == "{feudal}, vol. 2, ii, 8"
}

const rome = "Ann Smith, \"Rome,\" in"

// Each of these puts the essay in its book's third volume.
const essays: List<Text> = [
  "{rome} Works, vol. 3 (York, 1990), 5",
  "{rome} *Works*, vol. III, ed. Bo Bell (York, 1990), 5",
  "{rome} vol. 3 of Works (York, 1990), 5",
  "{rome} Works, iii (York, 1990), 5",
  "{rome} Works (York, 1990), vol. 3, 5",
  "{rome} Works, 6 vols. (York, 1990), iii, 5",
  "Ann Smith, Rome, in Works, vol. 3 (York, 1990), 5",
  "{rome} Works (York, 1990). Ibid., 3:5",
  "{rome} Works (York, 1990), 3:5; Smith, op. cit., 6",
  "Bo Bell, Works (York, 1990), 3:2; {rome} ibid., 5",
  "Bo Bell, \"Troy,\" in Works, vol. 3 (York, 1990); {rome} ibid., 5",
]

test "an essay is only counted in its own volume" {
  essay = each(essays)
  shorthand = each(
    "Smith, ibid.,",
    "Smith, loc. cit.,",
    "Smith, op. cit.,",
    "Smith, \"Rome,\"",
    "Smith (n 1),",
  )
  for place in ["vol. 3, 7", "3:7", "III, 7", "iii, 7", "vol. 3", "7"] {
    expect counted(["{essay}.", "{shorthand} {place}."]).last() is some(line)
      and line.contains("Rome")
      and line[0].is_digit()
  }

  for place in ["vol. 4, 7", "4:7", "IV, 7", "iv, 7", "vol. 30"] {
    expect counted(["{essay}.", "{shorthand} {place}.", "Ibid."]).last_items(2)
      == ["other_work: {shorthand} {place}", "after_unresolved: Ibid."]
  }
}

test "a higher numeral is another volume of an essay that's in a roman one" {
  essay = each("Works, vol. iii (York, 1990), 5", "Works (York, 1990), iii, 5")
  expect last(["{rome} {essay}.", "Ibid., xii, 7."]) == "unresolved: other_work"
}

test "another essay can be in another volume, unless its book is only the one volume" {
  troy = "Bo Bell, \"Troy,\" in"
  expect last(["{rome} Works (York, 1990), 3:5.", "{troy} ibid., 4:7."])
    == "{troy} Works (York, 1990), vol. 4, 7"
  expect last(["{rome} Works, vol. 3 (York, 1990), 5.", "{troy} ibid., 4:7."])
    == "unresolved: other_work"
}

test "a journal's article is only counted in its own volume, but a newspaper has sections" {
  gender = "Joan Scott, \"Gender,\" AHR {each("91", "xci")} (1986)"
  expect last([gender, each("Ibid., vol. 92, 14.", "Ibid., 92:14.")]) == "unresolved: other_work"
  expect last([gender, "Ibid., vol. 91, 14."]) == "{gender}, vol. 91, 14"

  strike = "\"Strike Ends,\" The Times, May 3, 1920"
  expect last([strike, "Ibid., 2:14."]) == "{strike}, vol. 2, 14"
}

test "a journal that's numbered in roman numerals has other volumes in them" {
  time = "Bo Bell, \"Time,\" Past and Present, iv (1953)"
  expect last([time, "Ibid., iii, 7."]) == "unresolved: other_work"
  expect last([time, "Ibid., iv, 7."]) == "{time}, vol. iv, 7"
}

test "a volume that may be a book's isn't taken for another of the author's journal" {
  article = "Marc Bloch, \"Time,\" AHR 91 (1986)"
  expect last([feudal, article, "Bloch, op. cit., 2:45."])
    == "{feudal}, vol. 2, 45 | {article}, vol. 2, 45"
}

test "a work is one work in any volume" {
  title = each("Karl Marx, Capital", "Karl Marx, *Capital*")
  details = each("", ", trans. Bo Bell", ", edited by Bo Bell", ", 2nd ed.")
  date = each(" (London, 1976)", " (1976)")
  notes: List<Str> = [
    "{title}, vol. 1{details}{date}, 4.",
    "Ibid., 5.",
    "Ibid., 3:6.",
    "{title}, vol. 2{details}{date}, 7.",
  ]
  expect counted(notes)
    == ["1, 4", "1, 5", "3, 6", "2, 7"].map(place => "1: {title}{details}{date}, vol. {place}")
}
