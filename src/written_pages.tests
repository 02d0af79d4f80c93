// A page that the author wrote is never replaced by an inherited one. These tests begin from the
// text, since the claims can't see a page that's overlooked.
import ./examples { counted, feudal, inheritors, orders, printed }

test "no page is inherited where another place is named in words" {
  notes: List<Str> = [
    "{feudal}, vol. 2, 45.",
    "Ibid., emphasis added.",
    "Ibid., appendix B.",
    "Ibid., 46.",
    "Bloch, loc. cit., conclusion.",
    "{orders}, 5.",
    "Ibid., loc. 1234.",
    "Ibid., 6.",
    "Ibid., e1234.",
  ]
  expect printed(notes) == [
    "{feudal}, vol. 2, 45.",
    "{feudal}, vol. 2, 45 [was: Ibid.], emphasis added.",
    "{feudal}, vol. 2 [was: Ibid.], appendix B.",
    "{feudal}, vol. 2, 46 [was: Ibid., 46].",
    "{feudal}, vol. 2 [was: Bloch, loc. cit.], conclusion.",
    "{orders}, 5.",
    "{orders} [was: Ibid.], loc. 1234.",
    "{orders}, 6 [was: Ibid., 6].",
    "{orders} [was: Ibid.], e1234.",
  ]
}

const remarks: List<Text> = ["", ", emphasis added", " (my translation)", ", \"the fief\""]

// A ~ stands for the page.
const places: List<Text> = [
  ", ~",
  " ~",
  ": ~",
  " at ~",
  ", esp. at ~",
  ", e.g., ~",
  " — ~",
  " (~)",
  " [~]",
  " (at ~)",
  ", p. ~",
  ", p. [~]",
  " on p. ~",
  " on page ~",
  ", see pp. ~",
  ", pg. ~",
  ", sig. ~",
  " (fol. ~)",
  " supra at ~",
]

const pages: List<Text> = ["9", "9–12", "9n", "xii", "xcii", "cxii", "A9"]

test "however a page is written after a shorthand, the earlier one isn't shown" {
  (shorthand, place) = (each(inheritors), each(places))
  var wrong = List<Text>()
  for page in pages {
    for remark in remarks {
      // After a remark, a page has to be set off or marked.
      if not remark.is_empty() and not place.starts_with(",") and not place.contains("on p") {
        continue
      }

      note = "{shorthand}{remark}{place.replace("~", page)}."
      cited = counted(["{feudal}, 45.", note, "Ibid."])[1..]
      if cited.any(line => line.contains("45")) or not cited[0].starts_with("1: ") {
        wrong.push(note)
      }
    }
  }

  expect wrong == []
}

test "a page that can't be read stays where it is, and the volume is kept" {
  place = each(", xcii", ", p9", " (9)", ", my italics, p. 9", ", sig. B2")
  expect printed(["{feudal}, 2:45.", "Ibid.{place}.", "Ibid."])[1..]
    == ["{feudal}, vol. 2 [was: Ibid.]{place}.", "{feudal}, vol. 2 [was: Ibid.]."]
}

test "a page that's written before a shorthand isn't replaced" {
  page = each("See p. 9", "See pp. 9–12, 14", "Page xii")
  shorthand = each("ibid.", "Bloch, loc. cit.")
  expect counted(["{feudal}, 45.", "{page} of {shorthand}"])[1] == "1: {feudal}"
  expect counted(["{feudal}, 45.", "He quotes 9 of {shorthand}"])[1] == "1: {feudal}, 45"
}

test "a book's page isn't inherited when another follows a date" {
  expect counted(["{feudal}, 45.", "Ibid. May 5, 1920, 7."])[1] == "1: {feudal}"
}

test "a number in the commentary, or another citation's page, leaves the page inherited" {
  rest = each(
    ", where 40 are listed.",
    ", where the total is 1,500.",
    ", on the years 1830-40.",
    ", which gives the total (40).",
    ", on the title page. 40 were sold.",
    ", on the meeting at 3 p.m. that day.",
    " (1963).",
    " (c. 1830).",
    " (i.e., the fief).",
    " (see p. 12 above).",
    " (\"turn to p. 9\").",
    ", and p. 9.",
    ", quoting Duby, Orders, p. 9.",
    ", on which Duby, p. 9, differs.",
    ", unlike ibid., p. 9.",
    "; p. 9 differs.",
  )
  expect counted(["{feudal}, 45.", "{each(inheritors)}{rest}"])[1] == "1: {feudal}, 45"
}

test "a page isn't looked for in the next sentence, or outside a parenthesis" {
  note = each("Ibid. C. Hill agrees.", "Ibid. K2 was climbed.", "He says so (ibid.), as on p. 9.")
  expect counted(["{feudal}, 45.", note])[1] == "1: {feudal}, 45"
}

test "the \"I\" of the commentary isn't a page" {
  remark = "I {each("have doubts", "was wrong", "also doubt it", "see no reason", "doubt it")}."
  notes: List<Str> = [
    "{feudal}, 45.",
    "Ibid. {remark}",
    "Ibid., 4, and {remark}",
    "Ibid., {remark}",
  ]
  expect printed(notes)[1..] == [
    "{feudal}, 45 [was: Ibid.]. {remark}",
    "{feudal}, 4 [was: Ibid., 4], and {remark}",
    "{feudal}, 4 [was: Ibid.], {remark}",
  ]

  place = each("vol. I", "chap. I")
  expect counted([feudal, "Ibid., {place} also has a map."])[1] == "1: {feudal}, {place}"
}

type Letter = u8 where 'a' <= it <= 'z'

test "no page is inherited before an unknown word in lower case" (letters: List<Letter>) {
  // No word that opens commentary has a z in it. One letter would be an abbreviation.
  made_up = letters.first_items(8).map(letter => "{Char(letter)}").join("") + "zz"
  shorthand = each(inheritors)
  for word in [made_up[..], "appendix B", "e1234", "notes", "nine", "édition", "see appendix B"] {
    notes: List<Str> = ["{feudal}, 2:45.", "{shorthand}, {word}.", "Ibid."]
    expect counted(notes)[1..] == List.filled(2, "1: {feudal}, vol. 2")
    expect printed(notes)[1].ends_with("], {word}.")
  }
}

test "the page is inherited before each word that README.md says opens commentary" {
  openers = "also although and are argues as because but cf. cited citing compare emphasis for has "
    + "have is italics my on or quoted quoting since though unlike was were when where whereas "
    + "which while who whose with"
  shorthand = each(inheritors)
  for opener in openers.words().list() + ["see also"] {
    expect counted(["{feudal}, 45.", "{shorthand}, {opener} the rest."])[1] == "1: {feudal}, 45"
  }
}
