// After a work that's dated in parentheses, a page that looks like a year is read like any other.
import ./examples { counted, feudal, last, printed, world }

test "a number like a year is a page after a work that's dated in parentheses" {
  (cases, report) =
    ("Ronald Dworkin, Hard Cases, 88 Harv. L. Rev. 1457", "Board of Trade, Annual Report")
  notes: List<Str> = [
    "{cases}, 1460 (1975).",
    "Dworkin, Hard Cases, 1470.",
    "Id. at 1471.",
    "{feudal}, 45.",
    "Bloch, Feudal Society, 1961.",
    "Bloch, Feudal Society, 1500.",
    "{report}, 1901, 4.",
    "{report}, 1902.",
    "Ibid., 6.",
  ]
  expect printed(notes) == [
    "{cases}, 1460 (1975).",
    "{cases} (1975), 1470 [was: Dworkin, Hard Cases, 1470].",
    "{cases} (1975), 1471 [was: Id. at 1471].",
    "{feudal}, 45.",
    "Bloch, Feudal Society, 1961.",
    "{feudal}, 1500 [was: Bloch, Feudal Society, 1500].",
    "{report}, 1901, 4.",
    "{report}, 1902.",
    "{report}, 1902, 6 [was: Ibid., 6].",
  ]
}

const earlier_notes: List<Text> = [
  "Marc Bloch, Feudal Society (London, 1961)",
  "Marc Bloch, *Feudal Society* (1961)",
  "Marc Bloch, Feudal Society, 88 Harv. L. Rev. 1457 (1961)",
  "Marc Bloch, 'Feudal Society', AHR 91 (1961)",
  "Marc Bloch, \"Feudal Society,\" in ibid.",
  "Marc Bloch, Rome (York, 1950), and Feudal Society (London, 1961); Bloch, Feudal",
  "Marc Bloch, Feudal Society (London, 1961); idem, Feudal Lords, Paris, 1950",
]

const shorthands: List<Text> = [
  "Bloch, Feudal Society",
  "Marc Bloch, Feudal",
  "Bloch, *Feudal*",
  "Bloch, 'Feudal'",
  "Bloch, ed., Feudal",
  "Bloch's *Feudal*",
  "Idem, Feudal",
  "———, Feudal",
  "It's shown by Bloch, Feudal",
  "Al Ames, \"Troy,\" in Bloch, Feudal",
  "Bloch, \"Troy,\" in idem, Feudal",
]

test "a high page is read just as a low one is" {
  (work, shorthand) = (each(earlier_notes), each(shorthands))
  for ending in [".", " ff.", " (1961).", ", which is brief.", ", and Hill, World, 4.", "; ibid."] {
    at_page = printed(["{world}.", "{work}.", "{shorthand}, 777{ending}", "Ibid."])
    for page in ["1450", "1457", "2100"] {
      expect printed(["{world}.", "{work}.", "{shorthand}, {page}{ending}", "Ibid."])
        == at_page.map(note => note.replace("777", page))
    }
  }
}

test "a high page is a page in commentary too, and after a comma in italics" {
  note = each(
    "Bloch, Feudal Society, 1500 discusses this.",
    "Unlike Weber, Bloch, Feudal, 1500.",
    "Bloch, *Feudal Society,* 1500.",
  )
  expect counted([feudal, note])[1..] == ["1: {feudal}, 1500"]
}

test "a number like a year is a date if more follow, or no work dated in parentheses fits" {
  (full, place) = each(
    ("Bloch, Feudal Society, 1989", ", 4"),
    ("Bloch, Feudal Society, 1989", ", p. 4"),
    ("Bloch, Feudal Society, 1989", ", vol. 2"),
    ("Bloch, Feudal Society, London, 1989", ""),
    ("Bloch, Strange Defeat, 1989", ""),
    ("Maurice Bloch, Feudal Society, 1989", ""),
  )
  expect last([feudal, "{full}{place}."]).starts_with(full)
  expect counted([feudal, "It's shown by Maurice Bloch, Feudal Society, 1989."]).size == 1
  expect counted(["Bo Bell, Rome, York, 1961.", "Bell, Rome, 1500."])[1] == "2: Bell, Rome, 1500"
}

test "a work's own year isn't a page, even if another work fits too" {
  reprinted = "Marc Bloch, Feudal Society (London, 1961; repr. 1989)"
  expect last([reprinted, "Bloch, Feudal Society, {each(1961, 1989)}."]) == reprinted

  edition = "Marc Bloch, Feudal Society{each(" (York, 1989)", ", York, 1989")}"
  expect last([feudal, edition, "Bloch, Feudal Society, 1989."]) == edition
  expect last([feudal, edition, "Bloch, Feudal Society, 1500."])
    == "{feudal}, 1500 | {edition}, 1500"
}
