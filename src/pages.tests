// A work is one work at whatever page it's cited, and is spelled out with that citation's pages
// alone. Its pages may be on either side of the date, and end where the commentary begins.
import ./book
import ./examples { concept, counted, feudal, last, making, numbered, printed }

test "a page before the date is inherited and replaced like any other" {
  posner = "Richard Posner, Economic Analysis of Law"
  notes: List<Str> = [
    "{concept} 79 (1961).",
    "Id. at 80.",
    "{concept} 100 (1961).",
    "{posner} 23-25, 40 (5th ed. 1998).",
    "Id.",
    "Hart, supra note 3, at 7.",
  ]
  expect counted(notes) == [
    "1: {concept} (1961), 79",
    "1: {concept} (1961), 80",
    "1: {concept} (1961), 100",
    "2: {posner} (5th ed. 1998), 23-25, 40",
    "2: {posner} (5th ed. 1998), 23-25, 40",
    "1: {concept} (1961), 7",
  ]
}

test "a law article keeps its first page, and any others are the pages" {
  rules = "Ronald Dworkin, The Model of Rules, 35 U. Chi. L. Rev. 14"
  cost = "R. H. Coase, The Problem of Social Cost, 3 J.L. & Econ. 1 (1960)"
  notes: List<Str> = [
    "{rules}, 22 (1967).",
    "Id.",
    "Id. at 25.",
    "{cost}.",
    "Id.",
    "{rules}, 30 (1967).",
    "Dworkin, op. cit., 31.",
  ]
  expect counted(notes) == [
    "1: {rules} (1967), 22",
    "1: {rules} (1967), 22",
    "1: {rules} (1967), 25",
    "2: {cost}",
    "2: {cost}",
    "1: {rules} (1967), 30",
    "1: {rules} (1967), 31",
  ]
}

test "a number that belongs to the work isn't a page" {
  work = each(
    "C. Hill, The Century of Revolution 1603-1714 (1961)",
    "Ray Bradbury, *Fahrenheit 451* (1953)",
    "Leon Uris, Mila 18 (New York, 1961)",
    "Joan Scott, \"Gender,\" AHR 91 (1986)",
  )
  expect last(["{work}.", "Ibid., 4."]) == "{work}, 4"
  expect last(["Joseph Heller, Catch 22 (1961), 9.", "Ibid., 4."])
    == "Joseph Heller, Catch 22 (1961), 4"
}

test "only a number that stands alone after a title is a page" {
  work = each(
    "Joseph Heller, Catch-22 (1961)",
    "J. Scarisbrick, Henry VIII (1968)",
    "Bo Bell, The 1960s (1990)",
    "Bo Bell, Rome 1000 (1990)",
    "Bo Bell, Rome 2100-2200 (1990)",
    "Bo Bell, Rome vol. 2 (1990)",
    "Bo Bell, Rome 79 (May 1990)",
    "C. Hill, *The Century of Revolution* 1603-1714 (1961)",
    "Joan Scott, Gender, *AHR* 91 (1986)",
    "Joan Scott, \"Gender,\" in AHR 91, no. 5 (1986)",
  )
  expect last(["{work}.", "Ibid., 4."]) == "{work}, 4"
}

test "the pages before a date may be sections, or follow a number or a volume" {
  expect last(["J. Wigmore, Evidence § 1983 (1961)."]) == "J. Wigmore, Evidence (1961), § 1983"
  expect last(["{concept} vii-ix (1961)."]) == "{concept} (1961), vii-ix"
  expect last(["Ray Bradbury, Fahrenheit 451 79 (1953)."])
    == "Ray Bradbury, Fahrenheit 451 (1953), 79"
  expect last(["{concept} 79 (1961), vol. 2."]) == "{concept} (1961), vol. 2, 79"
  expect last([concept + " (1961).", "Idem, Law and Morals 7 (1963).", "Id."])
    == "H.L.A. Hart, Law and Morals (1963), 7"
}

test "a shortened citation with a year after its page isn't a new work" {
  short = each("Thompson, Making", "Idem, Making", "*The Making*")
  expect counted([making, "{short}, 45 (1832)."]) == ["1: {making}", "1: {making}, 45"]
}

test "another edition in law style is another work" {
  later = each("{concept} 9 (1994).", "{concept}, 9 (2d ed. 1994).")
  expect book.read(numbered(["{concept} 79 (1961).", later])).works.size == 2
}

test "commentary after a page isn't part of the page" {
  notes: List<Str> = [
    "{feudal}, 45.",
    "Bloch, op. cit., 46 discusses this at length.",
    "Ibid. I, too, doubt it.",
  ]
  expect printed(notes)[1..] == [
    "{feudal}, 46 [was: Bloch, op. cit., 46] discusses this at length.",
    "{feudal}, 46 [was: Ibid.]. I, too, doubt it.",
  ]
}

test "a page isn't cut short, or lost after a nickname" {
  expect last(["{feudal}, 46--48.", "Ibid."]) == "{feudal}, 46--48"
  expect last(["{feudal} (hereafter FS), 46.", "Ibid."]) == "{feudal}, 46"
}

table Source | surname: Str | opening: Str                                        | gap: Str {
  plain      | "Hart"       | "H.L.A. Hart, The Concept of Law"                   | " "
  marker     | "Kipling"    | "R. Kipling, The Jungle Book"                       | " "
  question   | "Carr"       | "E. H. Carr, What Is History?"                      | " "
  sentence   | "Bloch"      | "Marc Bloch, La société féodale"                    | " "
  hyphen     | "Heller"     | "Joseph Heller, Catch-22"                           | " "
  years      | "Hill"       | "C. Hill, The Century of Revolution, 1603-1714"     | " "
  comma      | "Rawls"      | "John Rawls, A Theory of Justice"                   | ", "
  italic     | "Bradbury"   | "Ray Bradbury, *Fahrenheit 451*"                    | " "
  essay      | "Hay"        | "Douglas Hay, \"Property,\" in Albion's Fatal Tree" | " "
  article    | "Dworkin"    | "R. Dworkin, The Model, 35 U. Chi. L. Rev. 14"      | ", "
  late       | "Reich"      | "C. Reich, *Property*, 73 Yale L.J. 1733"           | ", "
  quoted     | "Coase"      | "R. Coase, \"Social Cost,\" 3 J.L. & Econ. 1"       | ", "
  by_year    | "Fiss"       | "O. Fiss, Groups, 1961 Law & Contemp. Probs. 107"   | ", "
}

table Date   | text: Str {
  year       | "(1961)"
  edition    | "(2d ed. 1961)"
  editor     | "(Bo Bell ed., 1961)"
  editors    | "(Bo Bell & Cy Cole eds., 1961)"
  translator | "(Bo Bell trans. 1961)"
}

table Pages | text: Str {
  one       | "79"
  below     | "999"
  above     | "2101"
  range     | "23–25"
  list      | "23-25, 40"
  like_year | "45, 1500"
  footnote  | "79 n.3"
}

type Way = before_date | after_date | op_cit | ibid

test "a work is one work at any page" (date: Date, citations: List<(Way, Pages)>) {
  source = each(Source.all)
  work = "{source.opening} {date.text}"
  var notes = List<Text>(), expected = List<Text>()
  for (way, pages) in citations.first_items(4) {
    notes.push(match if notes.is_empty() { Way.before_date } else { way } {
      :before_date => "{source.opening}{source.gap}{pages.text} {date.text}."
      :after_date => "{work}, {pages.text}."
      :op_cit => "{source.surname}, op. cit., {pages.text}."
      :ibid => "Id. at {pages.text}."
    })

    notes.push("Id.")
    expected.grow_by(2, "1: {work}, {pages.text}")
  }

  expect counted(notes.map(note => note[..])) == expected
}

test "a citation's pages are all that was written of them, and none of the commentary" {
  citation = each(
    "Ibid.",
    "Idem",
    "Bloch, op. cit.",
    "Bloch, loc. cit.",
    "Bloch (n 1)",
    feudal,
    "{feudal} (hereafter FS)",
  )
  (marker, pages) = (each("", "p. ", "at "), each("46", "46n", "xii", "46–48", "46--48", "46−48"))
  remark = each(
    "",
    " discusses this",
    " in the second edition",
    " lists 300 villages",
    ", and I, too, agree",
  )
  notes: List<Str> = ["{feudal}, 45.", "{citation}, {marker}{pages}{remark}.", "Ibid."]
  expect counted(notes)[1..] == List.filled(2, "1: {feudal}, {pages}")
  expect printed(notes)[1].ends_with("{remark}.")
}

test "a place that has words in it is kept whole" {
  place = each("3 May 1820", "3 mai 1820", "3rd of May", "2nd series, 45", "46 to 48", "3 verse 4")
  expect counted([feudal, "Ibid., {place}."])[1] == "1: {feudal}, {place}"
}

test "a number that begins the next paragraph isn't a page" {
  citation = each("Ibid.", "Id.", "Bloch, loc. cit.", "See note 1 above", "{feudal}, 45")
  paragraph = each("40 men stayed.", "112 NOTES TO CHAPTER ONE", "112")
  text = numbered(["{feudal}, 45.", "{citation}\n\n{paragraph}\n", "So it is."])
  resolved = book.read(text)
  expect resolved.findings[1].outcome.targets().map(target => target.locator.suffix()) == [", 45"]
}
