// Leaves, such as "fol. 3" and "m. 4d".
import server/scenarios
import ./examples { archives, counted, feudal, inheritors, printed }
import ./main { check_with_works }

const given: List<Str> = ["TNA = Archives", "SP = State Papers"]

const leaf_words: List<Str> = [
  "fol.", "fols.", "fo.", "fos.", "f.", "ff.", "folio", "folios", "m.", "mm.",
]

// A ~ in the note stands for the word.
fn check_read_as_fol(word: Str, note: Str) {
  usual = printed(["{feudal}, 45.", note.replace("~", "fol.")], given)
  expect printed(["{feudal}, 45.", note.replace("~", word)], given)
    == usual.map(line => line.replace("fol.", word))
}

test "before a number, fo., fos. and mm. are read wherever fol. is" {
  note = each(
    "TNA, HO 42/95, ~ 3. Few agree.",
    "TNA, Roll 12 ~ 3 and 4.",
    "TNA, C 66/12 ~ 3 shows this.",
    "TNA, HO 42/95, ~ iv.",
    "TNA, MSS Cott. Nero, ~ 3.",
    "SP 16/4/57, ~3r–4v.",
    "Ibid. ~\u{a0}3 shows this.",
    "Ibid. (~ 3).",
    "*Ibid., ~* 3.",
    "Bloch, Feudal ~ 3.",
    "Bloch (n 1) 7, ~ *3*.",
    "Bo Bell, Rome (York, 1990), ~ 3; ibid.",
    "It is on ~ 3 of the roll; ibid.",
    "TNA, C 66/12, ~\n3. Few agree.",
    "TNA, C 66/12 ~\n3. Few agree.",
  )
  check_read_as_fol(each("fo.", "fos.", "mm."), note)
}

test "fo. may have a capital, or its period outside its italics" {
  (written, read) = each(("Fo. 3", "Fo. 3"), ("*fo*. 3", "fo. 3"))
  expect counted([feudal, "Ibid., {written}."])[1..] == ["1: {feudal}, {read}"]
}

test "a length in mm. or the name Fo ends its sentence" {
  (mark, sentence) = each(
    ("HO 42/95, a strip of 30 mm", "Few agree."),
    ("HO 42/95, a strip of 30 mm", "I doubt it."),
    ("HO 42/95, a strip of 30 mm", "40 copies survive."),
    ("HO 42/95, Smith to Dario Fo", "40 copies survive."),
    ("HO 42/95, Smith to the FO", "40 copies survive."),
  )
  expect printed(["TNA, {mark}. {sentence}"], given)
    == ["Archives, {mark} [was: TNA, {mark}]. {sentence}"]
}

test "a length is no page, and doesn't run on into the next note" {
  remark = each("30 mm.", "30 mm. I think.", "30 mm. x 20 mm.", "30 mm., 40 at most.", "in mm.")
  expect printed(["{feudal}, 45.", "Ibid., which is {remark}", "Ibid."])[1..]
    == ["{feudal}, 45 [was: Ibid.], which is {remark}", "{feudal}, 45 [was: Ibid.]."]
  expect counted([feudal, "It is {remark}", "Ibid."])[1..] == ["after_uncited: Ibid."]
}

test "any leaf after a date in figures is part of its place" {
  word = each(leaf_words)
  expect counted(["SP 16/4/57, {word} 3."], given) == ["2: State Papers, 16/4/57, {word} 3"]

  note = each(
    "SP 16/4/57 ~ 3d. Few agree.",
    "SP 16/4/57, ~ iv; ibid.",
    "SP 16/4/57, no. 2 ~ 3–4, 7 and ~ 9, which few have read.",
    "Ibid., 7, 5.5.20, ~ 3.",
    "Bloch, Feudal, 5/5/1920, ~ 3.",
    "Bloch, op. cit., 1920-05-05, ~ 3.",
    "Bo Bell, Diary (York, 1990), 3/5/1666, ~ 3; ibid.",
  )
  check_read_as_fol(word, note)
}

test "an m. is no part of a place after a plain page, or with no number" {
  (place, rest) = each(("45", ", m. 3."), ("16/4/57", ", m. Ann Bell."))
  expect printed(["SP {place}{rest}"], given)[0]
    .starts_with("State Papers, {place} [was: SP {place}], m. ")
}

// In prose, an "id." is only a citation if a comma or a place follows it, as one always does here.
const before_leaf: List<Str> = inheritors + ["It says so, id."]

// Returns the place that the note's one citation gets, after Bloch is cited at the earlier place.
fn place_after(earlier: Str, note: Str) -> Text {
  [_, _, cited] = counted(["{feudal}; ibid., {earlier}", note]) else panic("one citation in {note}")
  cited.trim_prefix("1: {feudal}").trim_prefix(", ")
}

test "each shorthand that can inherit a page keeps the shelf mark" {
  (shorthand, gap) = (each(before_leaf), each(", ", " ", " at ", ", at ", ", esp. ", ": "))
  for word in leaf_words {
    for leaf in ["{word} 4", "{word} 4r–5v, 7"] {
      expect place_after("HO 42/95, fol. 3", "{shorthand}{gap}{leaf}.") == "HO 42/95, {leaf}"
    }
  }
}

test "a leaf that begins a sentence or a paragraph isn't the shorthand's" {
  note = each("Ibid. Folios 4 and 5 are lost.", "Ibid.\n\nfolios 4 and 5 are lost.")
  expect place_after("HO 42/95, fol. 3", note) == "HO 42/95, fol. 3"
}

test "a shelf mark in the shorthand's parentheses is the one that's kept" {
  expect place_after("MS 4, fol. 3", "Bloch (ibid., MS 5), fol. 4.") == "MS 5, fol. 4"
}

test "a shorthand that inherits no page keeps no shelf mark" {
  shorthand =
    each("Bloch, op. cit.", "Bloch, Feudal", "Bloch", "Idem, Feudal", "Bloch, supra note 1")
  expect place_after("HO 42/95, fol. 3", "{shorthand}, fol. 4.") == "fol. 4"
  expect counted(["TNA, HO 42/95.", "Al Ames, \"Troy,\" in ibid., fol. 4."], given)[1]
    == "3: Al Ames, \"Troy,\" in Archives, fol. 4"
}

test "a shelf mark is kept as far as its first leaf or page, before each kind of leaf" {
  (earlier, kept) = each(
    ("42/95", "42/95"),
    ("E179/12, m. 2", "E179/12"),
    ("42a/B/95b", "42a/B/95b"),
    ("HO 42/95, Smith to Jones, 3 May 1820", "HO 42/95, Smith to Jones, 3 May 1820"),
    ("Harl. MSS 286, f. 2", "Harl. MSS 286"),
    ("MS. Rawl. A. 912", "MS. Rawl. A. 912"),
    ("Box 3", "Box 3"),
    ("*HO 42/95, fol. 3*", "HO 42/95"),
    ("box 3, folder 2", "box 3, folder 2"),
    ("Newcastle Papers, Add. MS 32712", "Newcastle Papers, Add. MS 32712"),
    ("Add. MS 32,712", "Add. MS 32,712"),
    ("HO 42/95 fol. 3", "HO 42/95"),
    // The rest are the limits that README.md gives.
    ("HO 42/95, 3", "HO 42/95, 3"),
    ("HO 42/95, f. A3", "HO 42/95, f. A3"),
    ("HO 42/95, fol. 3, HO 42/96, fol. 1", "HO 42/95"),
    ("3/5/1666", "3/5/1666"),
  )
  for word in leaf_words {
    expect place_after(earlier, "Ibid., {word} 4.") == "{kept}, {word} 4"
  }
}

test "all of a place that begins with a leaf follows the shelf mark" {
  place = each("Fol. 4", "Folio 4", "fol. iv", "f.4v", "fols. 4 ff.", "m. 4, Smith to Jones")
  expect place_after("HO 42/95, fol. 3", "Ibid., {place}") == "HO 42/95, {place}"
}

test "nothing is kept of an earlier place that has no shelf mark before its leaf" {
  earlier = each(
    "45",
    "fol. 3",
    "HO 42",
    "HO 42, A/B, 95",
    "D/EX 12",
    "Ms. Smith to Jones",
    "Boxer 3",
    "fol. 3 of MS 5",
  )
  expect place_after(earlier, "Ibid., fol. 4.") == "fol. 4"
}

test "nothing is kept before a place that doesn't begin with a leaf" {
  place =
    each("4", "4, fol. 5", "no. 4", "fol 4", "f. A3", "F. 16/4", "FO 371/12", "vol. 2, fol. 4")
  expect place_after("HO 42/95, fol. 3", "Ibid., {place}.") == place
}

test "a leaf keeps the volume as well as the shelf mark" {
  expect counted(["TNA, vol. 2.", "Ibid., MS 3, f. 1.", "Ibid., f. 2.", "Ibid., f. 3."], given)[3]
    == "1: Archives, vol. 2, MS 3, f. 3"
}

test "a leaf can follow any text at all" (earlier: Text) {
  place = Locator { pages: "fol. 4" }.following(Locator { pages: earlier + each("", " MS") })
  expect place.pages is some(pages) and pages.ends_with("fol. 4")
}

table Piece  | text: Str                          | is_mark: Bool {
  slashed    | "HO 42/95"                         | true
  manuscript | "MS 32,712"                        | true
  box        | "box 3"                            | true
  papers     | "Newcastle Papers"                 | false
  folder     | "folder 2"                         | false
  letter     | "P. Smith to M. Jones, 3 May 1820" | false
  time       | "at 3 p.m. 4 May"                  | false
  pleas      | "C.P. 40"                          | false
}

test "a kept shelf mark is whole, and has none of the earlier leaf" (
  first: Piece,
  more: List<Piece>,
) {
  pieces = [first] + more.first_items(3)
  mark = "Series {pieces.map(piece => piece.text).join(", ")}"
  kept = if pieces.any(piece => piece.is_mark) { "{mark}, " } else { "" }
  word = each(leaf_words + ["p.", "pp."])
  for ending in ["", ", ~ 3", " ~ 3–4", ": ~ iv", ", at ~ 3", ", ~ 3, MS 9, ~ 7"] {
    notes: List<Str> = [
      "{feudal}; ibid., {mark}{ending.replace("~", word)}.",
      "Ibid., fol. 8.",
      "Ibid., m. 9.",
    ]
    expect counted(notes)[2..] == ["1: {feudal}, {kept}fol. 8", "1: {feudal}, {kept}m. 9"]
  }
}

test "nothing is kept before a leaf that's of another shelf mark" {
  (shorthand, gap) = (each(before_leaf), each(", ", " ", " at "))
  for leaf in ["fol. 4", "fols. 4r–5v", "mm. 4, 7 and 9", "fols. 4 ff.", "folio iv", "fol. 4 v."] {
    for mark in [
      "HO 42/96",
      "Add. MS 5",
      "box 2",
      "the Newcastle Papers, MS 5",
      "the file HO 42/96",
    ] {
      note = "{shorthand}{gap}{leaf} of {mark}."
      cited = counted(["{feudal}; ibid., HO 42/95, fol. 3", note])[2]
      expect cited.starts_with("1: {feudal}, {leaf.first_bytes(5)}")
    }

    for rest in [" of the letter", ", a copy of HO 42/96", " of it. HO is in box 2"] {
      cited = counted(["{feudal}; ibid., HO 42/95", "{shorthand}{gap}{leaf}{rest}."])[2]
      expect cited.starts_with("1: {feudal}, HO 42/95, {leaf.first_bytes(5)}")
    }
  }
}

test "an ibid. that gives only a folio keeps the shelf mark" with scenarios {
  notes = """
    1. TNA, HO 42/95, fol. 3.
    2. Ibid., fol. 4.
    3. Ibid.
    4. Ibid., HO 42/96, fol. 1.
    5. Ibid., ff. 2–3.
    """
  expected = """
    1. The National Archives, HO 42/95, fol. 3 [was: TNA, HO 42/95, fol. 3].
    2. The National Archives, HO 42/95, fol. 4 [was: Ibid., fol. 4].
    3. The National Archives, HO 42/95, fol. 4 [was: Ibid.].
    4. The National Archives, HO 42/96, fol. 1 [was: Ibid., HO 42/96, fol. 1].
    5. The National Archives, HO 42/96, ff. 2–3 [was: Ibid., ff. 2–3].
    """
  check_with_works(archives, notes, expected)
}

test "id. and loc. cit. keep a manuscript or a box" with scenarios {
  notes = """
    1. BL, Add. MS 32712.
    2. Ibid., fols. 3r–4v. Few have read it.
    3. AP, box 3, fol. 4.
    4. Id., folio 5.
    5. BL, loc. cit., f. 9.
    """
  expected = """
    1. British Library, Add. MS 32712 [was: BL, Add. MS 32712].
    2. British Library, Add. MS 32712, fols. 3r–4v [was: Ibid., fols. 3r–4v]. Few have read it.
    3. Adams Papers, box 3, fol. 4 [was: AP, box 3, fol. 4].
    4. Adams Papers, box 3, folio 5 [was: Id., folio 5].
    5. British Library, Add. MS 32712, f. 9 [was: BL, loc. cit., f. 9].
    """
  check_with_works(archives, notes, expected)
}

test "membranes and \"fo.\" are read, and keep their shelf marks" with scenarios {
  notes = """
    1. TNA, C 66/12, m. 3.
    2. Ibid., m. 4d.
    3. SP 16/4/57, m. 3.
    4. Ibid., mm. 5–6.
    5. HO 42/95, fo. 3.
    6. Ibid., fos. 8–9.
    """
  expected = """
    1. The National Archives, C 66/12, m. 3 [was: TNA, C 66/12, m. 3].
    2. The National Archives, C 66/12, m. 4d [was: Ibid., m. 4d].
    3. State Papers, 16/4/57, m. 3 [was: SP 16/4/57, m. 3].
    4. State Papers, 16/4/57, mm. 5–6 [was: Ibid., mm. 5–6].
    5. Home Office Papers, 42/95, fo. 3 [was: HO 42/95, fo. 3].
    6. Home Office Papers, 42/95, fos. 8–9 [was: Ibid., fos. 8–9].
    """
  check_with_works(archives, notes, expected)
}

test "each candidate keeps its own shelf mark" with scenarios {
  notes = """
    1. TNA, HO 42/95, fol. 3; BL, Add. MS 32712, fol. 45; Marc Bloch, Feudal Society (London, 1961), 45.
    2. Ibid., fol. 4.
    """
  expected = """
    1. The National Archives, HO 42/95, fol. 3 [was: TNA, HO 42/95, fol. 3]; British Library, Add. MS 32712, fol. 45 [was: BL, Add. MS 32712, fol. 45]; Marc Bloch, Feudal Society (London, 1961), 45.
    2. Ibid., fol. 4 [candidates: The National Archives, HO 42/95, fol. 4 | British Library, Add. MS 32712, fol. 4 | Marc Bloch, Feudal Society (London, 1961), fol. 4].
    """
  check_with_works(archives, notes, expected)
}

test "op. cit. and an abbreviation keep no shelf mark, and a page isn't one" with scenarios {
  notes = """
    1. BL, Add. MS 32712, fol. 45.
    2. BL, op. cit., f. 9.
    3. TNA, HO 42/95, fol. 3.
    4. TNA, fol. 4.
    5. Ibid., fol. 5.
    6. Marc Bloch, Feudal Society (London, 1961), 45.
    7. Ibid., fol. 4.
    """
  expected = """
    1. British Library, Add. MS 32712, fol. 45 [was: BL, Add. MS 32712, fol. 45].
    2. British Library, f. 9 [was: BL, op. cit., f. 9].
    3. The National Archives, HO 42/95, fol. 3 [was: TNA, HO 42/95, fol. 3].
    4. The National Archives, fol. 4 [was: TNA, fol. 4].
    5. The National Archives, fol. 5 [was: Ibid., fol. 5].
    6. Marc Bloch, Feudal Society (London, 1961), 45.
    7. Marc Bloch, Feudal Society (London, 1961), fol. 4 [was: Ibid., fol. 4].
    """
  check_with_works(archives, notes, expected)
}

test "the JSON's pages have the shelf mark that was kept" with scenarios {
  first = `{"chapter":1,"note":"1","original":"HO 42/95, fol. 3","status":"resolved","work":2,"citation":"Home Office Papers, 42/95, fol. 3","pages":"42/95, fol. 3"}`
  second = `{"chapter":1,"note":"1","original":"ibid., fol. 7","status":"resolved","work":2,"citation":"Home Office Papers, 42/95, fol. 7","pages":"42/95, fol. 7"}`
  notes = "1. HO 42/95, fol. 3; ibid., fol. 7."
  check_with_works(archives, notes, "{first}\n{second}", "--json")
}

test "a folio keeps all of the shelf mark, and none of the earlier leaf" with scenarios {
  notes = """
    1. BL, Add. MS 32,712, fol. 3.
    2. Ibid., fol. 4.
    3. AP, box 3, folder 2.
    4. Ibid., fol. 4.
    5. TNA, HO 42/95 fol. 3.
    6. Ibid., fol. 4.
    7. TNA, HO 40/1, p. 3.
    8. Ibid., fol. 4.
    9. BL, Newcastle Papers, Add. MS 32712, fol. 3.
    10. Ibid., fol. 4.
    11. Ibid., fol. 5.
    12. TNA, HO 42/95, fol. 3.
    13. Ibid., fol. 4 of HO 42/96.
    """
  expected = """
    1. British Library, Add. MS 32,712, fol. 3 [was: BL, Add. MS 32,712, fol. 3].
    2. British Library, Add. MS 32,712, fol. 4 [was: Ibid., fol. 4].
    3. Adams Papers, box 3, folder 2 [was: AP, box 3, folder 2].
    4. Adams Papers, box 3, folder 2, fol. 4 [was: Ibid., fol. 4].
    5. The National Archives, HO 42/95 fol. 3 [was: TNA, HO 42/95 fol. 3].
    6. The National Archives, HO 42/95, fol. 4 [was: Ibid., fol. 4].
    7. The National Archives, HO 40/1, p. 3 [was: TNA, HO 40/1, p. 3].
    8. The National Archives, HO 40/1, fol. 4 [was: Ibid., fol. 4].
    9. British Library, Newcastle Papers, Add. MS 32712, fol. 3 [was: BL, Newcastle Papers, Add. MS 32712, fol. 3].
    10. British Library, Newcastle Papers, Add. MS 32712, fol. 4 [was: Ibid., fol. 4].
    11. British Library, Newcastle Papers, Add. MS 32712, fol. 5 [was: Ibid., fol. 5].
    12. The National Archives, HO 42/95, fol. 3 [was: TNA, HO 42/95, fol. 3].
    13. The National Archives, fol. 4 of HO 42/96 [was: Ibid., fol. 4 of HO 42/96].
    """
  check_with_works(archives, notes, expected)
}
