// A shelf mark that's read is kept whole, and takes in nothing from the sentence after it.
import server/scenarios
import ./examples { feudal, numbered, printed, read_with }
import ./main { check_with_works }
import ./report

const given: List<Str> = ["TNA = Archives", "HO = Home Office", "MS = Manuscript"]

const sentences: List<Str> = [
  "Few have read it.",
  "The 1731 fire spared it.",
  "A copy survives.",
  "I doubt it.",
  "Only 3 leaves survive.",
  "Folio 3 is lost.",
  "MS copies went round.",
  "C. Hill agrees.",
  "Sadly, it's lost.",
  "\"Burn this,\" it says.",
  "See Bloch, Feudal, 9.",
  "Bloch, Feudal, 9.",
  "Bloch, p. 9.",
  "*Feudal*, 9.",
  "HO 40.",
]

// Expects the mark to be the whole place after each shorthand, whatever comes next. What comes next
// has to be read as it is after a plain page.
fn check_whole(mark: Str, gap: Str = ", ") {
  period = if mark.ends_with(".") { "" } else { "." }
  for shorthand in ["TNA", "*TNA*", "Ibid.", "TNA, loc. cit."] {
    citation = "{shorthand}{gap}{mark}"
    expanded = "Archives, {mark} [was: {citation}]"
    expect after_archives("{citation}{period}\n4. Ibid.")
      == "{expanded}.\n4. Archives, {mark} [was: Ibid.]."
    expect after_archives("{citation}\n\nSo few have read it.").starts_with(expanded)
    for rest in ["; few have read it.", ", which few have read.", " (a draft)."] {
      expect after_archives(citation + rest) == expanded + rest
    }

    for sentence in sentences {
      usual = after_archives("TNA, 7. {sentence}").trim_prefix("Archives, 7 [was: TNA, 7]")
      expect after_archives("{citation}{period} {sentence}") == expanded + usual
    }
  }
}

fn after_archives(note: Str) -> Text {
  output = report.rewritten(read_with(given, numbered([feudal, "TNA, 1.", note])))
  (output.cut_text("\n3. ").1 else panic("there's a third note")).trim_end()
}

test "the sentence after a shelf mark's \"ff.\" is no part of it" {
  expect printed(["TNA, HO 42/95, fols. 3 ff. Few have read it."], given)
    == ["Archives, HO 42/95, fols. 3 ff. [was: TNA, HO 42/95, fols. 3 ff.]. Few have read it."]
}

test "a shelf mark ends with its sentence, whatever its last word is" {
  check_whole(
    each(
      "HO 42/95",
      "HO 42/95/A.",
      "HO 42/95, unfoliated",
      "HO 42/95, fols. 3 ff.",
      "HO 42/95, fol. 3 v.",
      "HO 42/95, pt. I.",
      "HO 42/95, Smith to Jones, 3 Jan.",
      "HO 42/95, Smith to Jones, n.d.",
      "Harley MS 286 B.",
      "Cotton MS Titus B. i. 4",
    )
  )
}

test "the period of an initial or a title inside a shelf mark doesn't end it" {
  check_whole(
    each(
      "HO 42/95, Col. Fletcher to Mr. J. C. Smith, 3 Jan. 1820",
      "HO 42/95, J. Smith's deposition, f. A3",
      "HO 42/95 Smith v. The Mayor",
      "HO 42/95, s.v. The Mayor",
      "Portland MSS, J. Smith to Jones, 3 May 1820",
      "MS. Diary of Smith 12",
      "Harley MS. 286",
      "bk. I. The Fief, 3",
    )
  )
}

test "a word that can only begin a sentence ends one after any abbreviation" {
  mark = each(
    "HO 42/95, Smith to J. B.",
    "HO 42/95, Smith & Co.",
    "Harley MSS.",
    "MS.",
    "Cotton MS Nero D.",
  )
  expect after_archives("Ibid., {mark} The rest is lost.")
    == "Archives, {mark} [was: Ibid., {mark}]. The rest is lost."
}

type Number = Int where 1 <= it <= 2000

test "numbers that are joined by slashes are kept whole" (first: Number, more: List<Number>) {
  // A last number of three figures keeps them from being a date.
  numbers = ([first] + more.first_items(3) + [451]).map(number => "{number}").join("/")
  shorthand = each("TNA ", "TNA, ", "Ibid., ", "Id. at ")
  for rest in ["", ", fol. 3", ", Smith to Jones, 3 May 1820"] {
    citation = "{shorthand}{numbers}{rest}"
    expect after_archives("{citation}. Few agree.")
      == "Archives, {numbers}{rest} [was: {citation}]. Few agree."
  }
}

test "a shelf mark with slashes needs no comma, and ends as one that begins with a word does" {
  mark = each(
    "42/95",
    "42/95/A.",
    "42a/B/95b",
    "42/95–97, 99",
    "16/4/57/2",
    "1640/1, p. 12",
    "42/95 m. 3d",
    "42/95, fols. 3 ff.",
    "42/95, Col. Fletcher to Jones, 3 Jan.",
  )
  check_whole(mark, each(", ", " "))
  check_whole("SP {mark}")
}

test "a shelf mark isn't cut at a slash if it begins like a lettered page or a folio" {
  check_whole(each("E179/12/3, m. 2", "F 16/4", "no. 42/95"))
}

test "what leads up to the numbers is no part of the place" {
  citation = each("Ibid., p. 45/6", "Ibid., at pp. 45/6", "TNA: 45/6")
  expect after_archives("{citation}.") == "Archives, 45/6 [was: {citation}]."
}

test "a date in figures, a volume and a slash between citations make no shelf mark" {
  (citation, place, rest) = each(
    ("Ibid., 3/5/1666", "3/5/1666", " records the fire."),
    ("Ibid., 2:45", "vol. 2, 45", "/6."),
    ("Ibid., 45", "45", " / so few agree."),
    ("Ibid.", "1", "\n\n42/95 of them agreed."),
  )
  period = if citation == "Ibid." { "." } else { "" }
  expect after_archives(citation + rest) == "Archives, {place} [was: {citation}]{period}{rest}"
}

test "a manuscript's shelf mark goes on past a clipped word" {
  check_whole(
    each(
      "Add. MS 32712",
      "Add. MS. 32712, fols. 45 ff.",
      "Harl. MSS 286",
      "Add. MSS box 3",
      "Cotton MS Vesp. Psalter, f. 3",
      "Add. MSS, Smith to Jones, 3 May 1820",
      "Newcastle Papers, Add. MS 32712",
      "Cott. MS Vesp. F. xiii, fol. 3",
      "MS Rawl. D 912",
      "MS. Rawl. A. 912",
      "MS Rawl. letters 51",
      "MS Bodl. 264",
      "MS Bodl. Rolls 5",
      "MSS Cott. Nero, fol. 3",
    )
  )
}

type Letter = u8 where 'a' <= it <= 'z'

test "any capitalized word beside MS can be clipped" (letters: List<Letter>) {
  word = "Z" + letters.first_items(6).map(letter => "{Char(letter)}").join("") + "z"
  manuscript = each("MS", "MSS", "MS.", "MSS.")
  for mark in ["{word}. {manuscript} 12", "{manuscript} {word}. 12"] {
    expect after_archives("See TNA, {mark}. Few agree.")
      == "See Archives, {mark} [was: TNA, {mark}]. Few agree."
  }
}

test "a period beside MS ends a place that has a digit, or that a sentence follows" {
  mark = each("Cotton MS Nero", "Preface", "Add. MS 32712, Index", "Box 3, MS Diary")
  for sentence in sentences
      + ["Ms. Smith agrees.", "E. P. Thompson, Making, 4.", "cf. Bloch, 9.", "40 survive."] {
    usual = after_archives("TNA, 7. {sentence}").trim_prefix("Archives, 7 [was: TNA, 7]")
    expect after_archives("Ibid., {mark}. {sentence}")
      == "Archives, {mark} [was: Ibid., {mark}]{usual}"
  }

  expect after_archives("TNA, MS 3, Index. MS 4 has none.")
    .starts_with("Archives, MS 3, Index [was")
}

test "a manuscript with no number is an ibid.'s whole place" {
  expect after_archives("Ibid., Harl. MSS. Few have read them.")
    == "Archives, Harl. MSS. [was: Ibid., Harl. MSS.]. Few have read them."
}

test "a shelf mark doesn't keep the mark that closes its shorthand's italics" {
  (citation, mark) =
    each(("*TNA 42/95*", "42/95"), ("_TNA, HO 42/95_", "HO 42/95"), ("*TNA*, *HO* 4", "*HO* 4"))
  expect after_archives("{citation}.") == "Archives, {mark} [was: {citation}]."
}

test "a shelf mark that begins with a number is kept whole" with scenarios {
  works = """
    HO = Home Office Papers
    SP = State Papers
    TNA = The National Archives
    """
  notes = """
    1. HO 42/95, fol. 3. Few have read it.
    2. Ibid.
    3. Ibid., 42/97.
    4. SP 16/451/57; HO 40/1.
    5. TNA, SP 16/451/58.
    """
  expected = """
    1. Home Office Papers, 42/95, fol. 3 [was: HO 42/95, fol. 3]. Few have read it.
    2. Home Office Papers, 42/95, fol. 3 [was: Ibid.].
    3. Home Office Papers, 42/97 [was: Ibid., 42/97].
    4. State Papers, 16/451/57 [was: SP 16/451/57]; Home Office Papers, 40/1 [was: HO 40/1].
    5. The National Archives, SP 16/451/58 [was: TNA, SP 16/451/58].
    """
  check_with_works(works, notes, expected)
}

test "a shelf mark goes on past a clipped word beside MS" with scenarios {
  works = """
    BL = British Library
    Bodl. = Bodleian Library
    """
  notes = """
    1. BL, Add. MS 32712, fol. 45.
    2. Ibid., Add. MS 32713, fol. 2. MS copies went round.
    3. BL, Harl. MSS 286; Bodl., MS Rawl. D 912.
    """
  expected = """
    1. British Library, Add. MS 32712, fol. 45 [was: BL, Add. MS 32712, fol. 45].
    2. British Library, Add. MS 32713, fol. 2 [was: Ibid., Add. MS 32713, fol. 2]. MS copies went round.
    3. British Library, Harl. MSS 286 [was: BL, Harl. MSS 286]; Bodleian Library, MS Rawl. D 912 [was: Bodl., MS Rawl. D 912].
    """
  check_with_works(works, notes, expected)
}
