// A work is one work at whatever page it's cited, and is spelled out with that citation's pages
// alone. This tries that with the pages on either side of the date.
import ./book
import ./examples { counted, feudal, numbered, printed }

table Source | surname: Str | opening: Str                                        | gap: Str {
  plain      | "Hart"       | "H.L.A. Hart, The Concept of Law"                   | " "
  marker     | "Kipling"    | "R. Kipling, The Jungle Book"                       | " "
  question   | "Carr"       | "E. H. Carr, What Is History?"                      | " "
  sentence   | "Bloch"      | "Marc Bloch, La société féodale"                    | " "
  hyphen     | "Heller"     | "Joseph Heller, Catch-22"                           | " "
  years      | "Hill"       | "C. Hill, The Century of Revolution, 1603-1714"     | " "
  comma      | "Rawls"      | "John Rawls, A Theory of Justice"                   | ", "
  italic     | "Bradbury"   | "Ray Bradbury, *Fahrenheit 451*"                    | " "
  essay      | "Hay"        | "Douglas Hay, \"Property,\" in Albion's Fatal Tree" | " "
  article    | "Dworkin"    | "R. Dworkin, The Model, 35 U. Chi. L. Rev. 14"      | ", "
  late       | "Reich"      | "C. Reich, *Property*, 73 Yale L.J. 1733"           | ", "
  quoted     | "Coase"      | "R. Coase, \"Social Cost,\" 3 J.L. & Econ. 1"       | ", "
  by_year    | "Fiss"       | "O. Fiss, Groups, 1961 Law & Contemp. Probs. 107"   | ", "
}

table Date   | text: Str {
  year       | "(1961)"
  edition    | "(2d ed. 1961)"
  editor     | "(Bo Bell ed., 1961)"
  editors    | "(Bo Bell & Cy Cole eds., 1961)"
  translator | "(Bo Bell trans. 1961)"
}

table Pages | text: Str {
  one       | "79"
  below     | "999"
  above     | "2101"
  range     | "23–25"
  list      | "23-25, 40"
  like_year | "45, 1500"
  footnote  | "79 n.3"
}

type Way = before_date | after_date | op_cit | ibid

test "a work is one work at any page" (date: Date, citations: List<(Way, Pages)>) {
  source = each(Source.all)
  work = "{source.opening} {date.text}"
  var notes = List<Text>(), expected = List<Text>()
  for (way, pages) in citations.first_items(4) {
    notes.push(match if notes.is_empty() { Way.before_date } else { way } {
      :before_date => "{source.opening}{source.gap}{pages.text} {date.text}."
      :after_date => "{work}, {pages.text}."
      :op_cit => "{source.surname}, op. cit., {pages.text}."
      :ibid => "Id. at {pages.text}."
    })

    notes.push("Id.")
    expected.grow_by(2, "1: {work}, {pages.text}")
  }

  expect counted(notes.map(note => note[..])) == expected
}

test "a citation's pages are all that was written of them, and none of the commentary" {
  citation = each(
    "Ibid.",
    "Idem",
    "Bloch, op. cit.",
    "Bloch, loc. cit.",
    "Bloch (n 1)",
    feudal,
    "{feudal} (hereafter FS)",
  )
  (marker, pages) = (each("", "p. ", "at "), each("46", "46n", "xii", "46–48", "46--48", "46−48"))
  remark = each(
    "",
    " discusses this",
    " in the second edition",
    " lists 300 villages",
    ", and I, too, agree",
  )
  notes: List<Str> = ["{feudal}, 45.", "{citation}, {marker}{pages}{remark}.", "Ibid."]
  expect counted(notes)[1..] == List.filled(2, "1: {feudal}, {pages}")
  expect printed(notes)[1].ends_with("{remark}.")
}

test "a place that has words in it is still kept whole" {
  place = each("3 May 1820", "3 mai 1820", "3rd of May", "2nd series, 45", "46 to 48", "3 verse 4")
  expect counted([feudal, "Ibid., {place}."])[1] == "1: {feudal}, {place}"
}

test "a number that begins the next paragraph isn't a page" {
  citation = each("Ibid.", "Id.", "Bloch, loc. cit.", "See note 1 above", "{feudal}, 45")
  paragraph = each("40 men stayed.", "112 NOTES TO CHAPTER ONE", "112")
  text = numbered(["{feudal}, 45.", "{citation}\n\n{paragraph}\n", "So it is."])
  resolved = book.read(text)
  expect resolved.findings[1].outcome.targets().map(target => target.locator.suffix()) == [", 45"]
}
