// A citation is in the volume that its author named, and at the page after that.
import ./examples { counted, last, world }

const feudal = "Marc Bloch, Feudal Society (London, 1961)"

table Opening | text: Str                                   | stays_in_volume: Bool {
  ibid        | "Ibid."                                     | true
  idem        | "Id."                                       | true
  named       | "Bloch, ibid."                              | true
  loc_cit     | "Bloch, loc. cit."                          | true
  bare_note   | "See note 1 above"                          | true
  essay       | "Al Ames, \"Troy,\" in ibid."               | true
  op_cit      | "Bloch, op. cit."                           | false
  short       | "Bloch, Feudal"                             | false
  name        | "Bloch"                                     | false
  pointer     | "Bloch, supra note 1"                       | false
  full        | "Marc Bloch, Feudal Society (London, 1961)" | false
}

test "a lower-case numeral before a page is a volume or a page, by the rule" {
  (opening, earlier) = (each(Opening.all), each("", "2", "II", "i", "xi"))
  first = if earlier.is_empty() { "{feudal}, 45." } else { "{feudal}, vol. {earlier}, 45." }
  stays = opening.stays_in_volume and not earlier.is_empty()
  (work, kept) = (
    if opening == :essay { "2: Al Ames, \"Troy,\" in {feudal}" } else { "1: {feudal}" },
    if stays { ", vol. {earlier}" } else { "" },
  )
  for numeral in ["i", "ii", "iii", "iv", "v", "x", "xii", "xlix"] {
    is_volume = numeral is "i" | "ii" | "iii" | "iv" or (stays and earlier is "i" | "xi")
    for pages in ["8", "8–12, 20 n. 3"] {
      (place, next) = if is_volume {
        (", vol. {numeral}, {pages}", ", vol. {numeral}, 9")
      } else {
        ("{kept}, {numeral}, {pages}", "{kept}, 9")
      }

      expect counted([first, "{opening.text}, {numeral}, {pages}.", "Ibid., 9."])[1..]
        == [work + place, work + next]
      expect counted([first, "{opening.text}, pp. {numeral}, {pages}."])[1]
        == "{work}{kept}, {numeral}, {pages}"
    }
  }
}

test "any numeral can follow a roman volume, and each candidate goes by its own volume" {
  numeral = each("xii", "l", "xcii")
  expect last(["{feudal}, i, 45; {world}, 7.", "Ibid., {numeral}, 8."])
    == "{feudal}, vol. {numeral}, 8 | {world}, {numeral}, 8"
}

test "a low volume's page may have commentary after it" {
  shorthand = each("Ibid.", "Bloch, Feudal")
  expect last([feudal, "{shorthand}, ii, 8 discusses this."]) == "{feudal}, vol. ii, 8"
}

test "a numeral isn't a volume after another, or before what's no page in figures" {
  place = each("ii, iv", "ii-iv, 8", "ii, A8", "chap. ii, 8", "vol. 2, ii, 8")
  expect last([feudal, "Ibid., {place}."]) == "{feudal}, {place}"
  expect last([feudal, "Ibid., ii, 3 May 1820."]) == "{feudal}, ii"
  expect last(["Marc Bloch, Feudal Society, vol. 2 (London, 1961), ii, 8."])
    == "{feudal}, vol. 2, ii, 8"
}
