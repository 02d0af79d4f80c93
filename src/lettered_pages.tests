// Wherever a number is a page after a comma, a colon, "at" or "p.", so is a capital with digits.
import ./examples { counted, printed }

const justices = "Adam Liptak, \"Justices Weigh Limits,\" New York Times, March 3, 2010"
const feudal = "Marc Bloch, Feudal Society (London, 1961)"

// A ~ stands for the page's letter. No other number in these notes has a 7 in it.
const citations: List<Text> = [
  "{justices}",
  "{feudal}",
  "Bo Bell, Court Hears Case, N.Y. Times, Mar. 4, 2010",
  "Joan Scott, \"Gender,\" AHR 91 (1986)",
  "Joseph Heller, Catch 22 (1961)",
  "Ibid.",
  "Id.",
  "Idem",
  "Bloch, ibid.",
  "Ibid., editorial",
  "Ibid., vol. 2",
  "Ibid., II",
  "Ibid., 92 (1988)",
  "Idem, Feudal",
  "Idem, Strange Defeat (Oxford, 1949)",
  "Liptak",
  "Liptak, Justices",
  "Liptak, *Justices*",
  "Liptak, 'Justices'",
  "*Feudal*",
  "The Feudal Society",
  "Hill, Puritanism",
  "Liptak, op. cit.",
  "Liptak, loc. cit.",
  "Liptak, supra note 1",
  "Liptak (n 1)",
  "See note 1 above",
  "Al Ames, \"Troy,\" in ibid.",
  "Al Ames, \"Troy,\" in Bloch, Feudal",
  "Smith to Jones, 3 May 1820",
]

const lead_ins: List<Text> = [", ", ": ", " at ", ", at ", ", p. ", " pp. "]
const pages: List<Text> = ["~7", "~74–~75", "~74-75, ~79", "~7 and ~74 n. 3", "~74ff."]
const endings: List<Text> = [".", ", which is brief.", ", and Bloch, Feudal, 9.", "; ibid."]

test "a lettered page is read just as a number is" {
  (citation, lead_in) = (each(citations), each(lead_ins))
  for page in pages {
    for ending in endings {
      note = citation + lead_in + page + ending
      lettered = with_letter(note, "Q")
      expect lettered.map(line => line.replace("Q7", "7")) == with_letter(note, "")
    }
  }
}

fn with_letter(note: Str, letter: Str) -> List<Text> {
  counted(["{justices}, 1.", "{feudal}, 2.", note.replace("~", letter), "Ibid."])
}
