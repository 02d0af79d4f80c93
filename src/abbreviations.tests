import server/scenarios
import ./bibliography
import ./examples { counted, feudal, printed }
import ./main { check_with_works }

const journals = "Journals of the House of Commons"
const collected = "Karl Marx and Friedrich Engels, Collected Works (London, 1975)"

const given: List<Str> = [
  "CJ = {journals}",
  "MECW = Marx, Karl, and Friedrich Engels. Collected Works. London, 1975.",
  "Plato, Rep. = Plato, Republic",
  "Rot. Parl. = Rotuli Parliamentorum",
  "PL = Patrologia Latina",
  "L&P = Letters and Papers",
  "VCH = Victoria County History",
  "VCH Essex = Victoria History of Essex",
]

const meanings: List<(Str, Str)> = [
  ("CJ", journals),
  ("*CJ*", journals),
  ("MECW", collected),
  ("Plato, Rep.", "Plato, Republic"),
  ("Plato, *Rep.*", "Plato, Republic"),
  ("Rot. Parl.", "Rotuli Parliamentorum"),
  ("PL", "Patrologia Latina"),
  ("L&P", "Letters and Papers"),
  ("VCH Essex", "Victoria History of Essex"),
]

test "an abbreviation's place is read as after an ibid., wherever it is in a sentence" {
  ((name, work), lead) = (each(meanings), each("", "See ", "The figures are in "))
  place = each(
    ", 45",
    " 514a",
    ", ii, 45",
    ", xii, 3",
    " 3:175",
    ", vol. 2, pp. 4–9",
    ", 1640, 12",
    ", SP 16/451/57",
    ", Smith to Jones, 3 May 1820",
    ", s.v. \"class\"",
    ", at A14",
  )
  (after_ibid, _) = printed(["{feudal}.", "Ibid.{place}."])[1].cut_text(" [was")
  expect printed(["{lead}{name}{place}. Few agree."], given)
    == ["{lead}{work}{after_ibid.trim_prefix(feudal)} [was: {name}{place}]. Few agree."]
}

test "s.v. needs no comma or digit" {
  place = each("s.v. Pym", "ii, s.v. Pym")
  expect counted(["CJ {place}."], given) == ["1: {journals}, {place}"]
}

test "an abbreviation that's alone in its clause is a citation" {
  (name, work) = each(meanings)
  (before, after) = each(("", ""), ("See also ", " Few agree."), ("Few agree; cf. ", " So."))
  period = if name.contains(".") { "" } else { "." }
  [citation] = counted(["{before}{name}{period}{after}"], given) else panic("not one citation")
  expect citation.ends_with(": {work}")
  expect printed(["{before}{name}{period}{after}"], given)[0].ends_with("].{after}")
  expect printed(["Few (see {name}) agree."], given) == ["Few (see {work} [was: {name}]) agree."]
}

test "an abbreviation only matches whole words with the same capitals, and not in a quotation" {
  note = each("It's in Cj, 45.", "It's in CJs, 45.", "It's in ECJ, 45.", "He said \"see CJ, 45.\"")
  expect printed([note], given) == printed([note])
}

test "an abbreviation inherits nothing, but an ibid. after it does" {
  expect counted(["CJ, ii, 45.", "Ibid.", "Ibid., 47.", "CJ, 48.", "See CJ."], given) == [
    "1: {journals}, vol. ii, 45",
    "1: {journals}, vol. ii, 45",
    "1: {journals}, vol. ii, 47",
    "1: {journals}, 48",
    "1: {journals}",
  ]
}

test "an abbreviation can come before a reference, as a hereafter name can" {
  reference = each("CJ, ibid., 9", "CJ, op. cit., 9", "*CJ*, loc. cit., 9", "CJ (n 1) 9")
  expect counted(["CJ, 4.", "{reference}."], given)[1] == "1: {journals}, 9"
  expect counted(["CJ, op. cit., 9."], given) == ["no_fit: CJ, op. cit., 9"]
}

test "an abbreviated entry is fitted in the usual ways, but other wording only by its abbreviations" {
  expect counted(["Marx and Engels, Works, 4."], given) == ["2: {collected}, 4"]
  expect counted(["MECW, 4; idem, Works, 5."], given)[1] == "2: {collected}, 5"

  shorthand = each("Plato, Republic, 4", "*Journals*, 4", "Plato, op. cit.")
  expect counted(["Plato, Rep. 3; CJ, 3.", shorthand], given)[2] == "no_fit: {shorthand}"
  expect counted(["Plato, Rep. 3; idem, Laws, 4."], given)[1] == "no_author: idem, Laws, 4"
}

test "the same wording or the same entry twice is one work" {
  lines: List<Str> = [
    "Bloch, Marc. Feudal Society. London: Routledge, 1961.",
    "FS = {feudal}",
    "PRO = The Archives, Kew",
    "TNA  =  The Archives,  Kew ",
    "NA = Archives, Kew",
    "EQ = E = mc2",
  ]
  expect counted(["FS 2:9; PRO, 4; TNA, 5; NA, 6; EQ, 7."], lines) == [
    "1: Marc Bloch, Feudal Society (London: Routledge, 1961), vol. 2, 9",
    "2: The Archives, Kew, 4",
    "2: The Archives, Kew, 5",
    "3: Archives, Kew, 6",
    "4: E = mc2, 7",
  ]
}

test "an abbreviation that's given to two works lists both" {
  (name, work) = each(meanings)
  expect printed(["{name}, 45."], given + ["{name} = Paston Letters"])
    == ["{name}, 45 [candidates: {work}, 45 | Paston Letters, 45]."]
}

test "an abbreviation that a hereafter also gives lists both works, and isn't replaced" {
  (name, work) = each(("CJ", journals), ("Plato, Rep.", "Plato, Republic"))
  expect printed(["{feudal} (hereafter {name}).", "{name}, 45."], given)[1]
    == "{name}, 45 [candidates: {work}, 45 | {feudal}, 45]."
  expect counted(["{collected} (hereafter CW).", "MECW, 4; CW, 5."], given)[1..]
    == ["2: {collected}, 4", "2: {collected}, 5"]
}

test "an abbreviation hides no work that its words fit" {
  name = each("Bloch", "Feudal", "*Feudal*", "Bloch, Feudal", "The Feudal Society")
  expect printed(["{feudal}.", "{name}, 45."], ["{name} = Papers"])[1]
    == "{name}, 45 [candidates: Papers, 45 | {feudal}, 45]."
}

test "an essay can be in an abbreviation" {
  essay = "Karl Marx, \"Theses,\" in"
  (name, work) = each(meanings)
  (place, shown) = each((", 5:3", ", vol. 5, 3"), (", iii", ", iii"), (";", ""))
  expect counted(["{essay} {name}{place}", "Marx, Theses, 4."], given)
    == ["9: {essay} {work}{shown}", "9: {essay} {work}, 4"]
}

test "essays in two abbreviations aren't one, however alike the wordings are" {
  essay = "Bo Bell, \"Trade,\" in"
  lines: List<Str> = ["A1 = County History", "A2 = County History of Essex"]
  expect counted(["{essay} A1, 4; {essay} A2, 5."], lines)
    == ["3: {essay} County History, 4", "4: {essay} County History of Essex, 5"]
}

test "an abbreviation needs both sides" {
  line = each("CJ = ", "CJ =", " = {feudal}", "= {journals}", " = ", "CJ={journals}")
  expect bibliography.read(line) fails bibliography.BadLines {
    lines: [bibliography.BadLine { problem: :not_an_entry, .. }],
  }
}

test "an abbreviation's entry can have a dash, and be the entry before one" {
  lines: List<Str> = ["FS = {feudal}", "CJ = {journals}", "SD = ———. Strange Defeat. Oxford, 1949."]
  expect counted(["SD, 4."], lines) == ["3: Marc Bloch, Strange Defeat (Oxford, 1949), 4"]
  expect bibliography.read(lines[2]) fails bibliography.BadLines { .. }
}

test "an abbreviation that's inside another citation is left alone" {
  names: List<Str> = [
    "AHR = American Historical Review",
    "WHO = World Health Organization",
    "Bede = Bede, Opera",
    "E = Exchequer",
  ]
  before = "Bede, Church History (York, 1955); WHO, Report 1999 (Geneva, 1999)."
  note = each(
    "Joan Scott, \"Gender,\" AHR 91 (1986): 1053.",
    "Joan Scott, \"Gender,\" in *AHR* 91 (1986): 1053.",
    "Joan Scott, Gender, AHR 91 (1986): 1053.",
    "Scott, \"Gender,\" AHR 91, 1060.",
    "Scott, \"On gender\", *AHR*, 1060.",
    "Scott, Gender, AHR 91, 1060.",
    "Few read her \"Gender,\" AHR 91 (1986): 1053.",
    "Scott, Gender, 91 AHR 1053.",
    "Ibid., AHR 92, 14.",
    "WHO, Report 2000 (Geneva, 2000), 5.",
    "WHO, Report 1999 (1999), 5.",
    "WHO, Report 1999, 5.",
    "WHO, \"Measles,\" Lancet 5 (1990): 4.",
    "WHO, \"Measles,\" in Bede, History, 4.",
    "WHO (Geneva, 2000), 5.",
    "Bede, History, 45.",
    "Bede and Bell, Rome, 45.",
    "Bo Bell, \"Rome,\" in Bede, History, 45.",
    "Bo Bell, \"Rome,\" in AHR (York, 1990), 45.",
    "Bell, Studies in Bede, 45.",
    "*Life of Bede* 45 times over.",
    "E. P. Thompson, Making, 45.",
    "E. P. Thompson disagrees.",
  )
  expect printed([before, note], names) == printed([before, note])
}

test "an abbreviation is found among words that only look like another citation" {
  (before, place, after) = each(
    ("", "1640, 12", ""),
    ("", "SP 16/4, Smith to Jones, 3 May 1820", ""),
    ("", "HO 42/95", " (Smith to Jones, 3 May 1820)"),
    ("", "54", " (Paris, 1846)"),
    ("The ", "45", ""),
    ("PL and ", "45", ""),
    ("Smith to Jones, ", "HO 42/95", ""),
    ("Famously, Pym said so in ", "45", ""),
    ("In 1641 ", "45", " records it"),
    ("\"We shall fight,\" ", "45", ""),
    ("Pym wrote \"No.\" ", "45", ""),
  )
  name = each("CJ", "*CJ*")
  expect printed(["{before}{name}, {place}{after}."], given + ["SP = State Papers"])
    == ["{before}{journals}, {place} [was: {name}, {place}]{after}."]
}

test "an abbreviation is commentary if it has no exact place and isn't alone in its clause" {
  (name, _) = each(meanings)
  (before, after) = each(
    ("The ", " printed no reply."),
    ("", " is silent."),
    ("", ", which is silent, was printed later."),
    ("", ", passim."),
    ("", ", xii."),
    ("", ", Home Office Papers."),
    ("See ", " for details."),
    ("See ", " and VCH."),
    ("Few have read ", ", alas."),
  )
  note = "{before}{name}{after}"
  expect counted([note], given).is_empty()
  expect counted(["{feudal}.", note, "Ibid."], given)[1..] == ["after_uncited: Ibid."]
}

test "the longest abbreviation wins, even if it's only commentary" {
  lines: List<Str> = ["CSP = Calendar", "CSP, 1640 = Calendar for 1640", "1640 = Annals"]
  expect counted(["CSP, 1640, 12; CSP, 1641, 12; CSP, 1640 is silent."], lines)[..2]
    == ["2: Calendar for 1640, 12", "1: Calendar, 1641, 12"]
  expect counted(["It's in no volume of CSP, 1640."], lines).is_empty()
}

test "an abbreviation that's commentary hides no other reference" {
  note = each("See CJ Bell.", "See CJ and Bell, Rome.", "CJ and HO 42/95.", "CJ SP 16/4.")
  expect printed([note], given) == printed([note])
  expect printed(["{feudal} (hereafter CJ).", "CJ, passim."], given)[1]
    == "CJ, passim [candidates: {journals}, passim | {feudal}, passim]."
}

test "an abbreviation with no word in it is never found" {
  expect printed(["Few agree (alas.)", "See †.", "See **."], [") = A", "† = B", "** = C"])
    == ["Few agree (alas.)", "See †.", "See **."]
}

test "an abbreviation is spelled out with its place" with scenarios {
  works = """
    CJ = Journals of the House of Commons
    CSPD = Calendar of State Papers, Domestic
    MECW = Marx, Karl, and Friedrich Engels. Collected Works. London, 1975.
    Plato, Rep. = Plato, Republic
    TNA = The National Archives, Kew
    """
  notes = """
    1. *CJ*, ii, 45.
    2. Ibid., 47.
    3. See CJ.
    4. CSPD, 1640, 12.
    5. TNA, SP 16/451/57.
    6. Ibid.
    7. MECW 3:175.
    8. Marx and Engels, Collected Works, 4:12.
    9. Karl Marx, "Theses on Feuerbach," in MECW, 5:3.
    10. Plato, Rep. 514a.
    11. Ibid., 515c.
    """
  expected = """
    1. Journals of the House of Commons, vol. ii, 45 [was: *CJ*, ii, 45].
    2. Journals of the House of Commons, vol. ii, 47 [was: Ibid., 47].
    3. See Journals of the House of Commons [was: CJ].
    4. Calendar of State Papers, Domestic, 1640, 12 [was: CSPD, 1640, 12].
    5. The National Archives, Kew, SP 16/451/57 [was: TNA, SP 16/451/57].
    6. The National Archives, Kew, SP 16/451/57 [was: Ibid.].
    7. Karl Marx and Friedrich Engels, Collected Works (London, 1975), vol. 3, 175 [was: MECW 3:175].
    8. Karl Marx and Friedrich Engels, Collected Works (London, 1975), vol. 4, 12 [was: Marx and Engels, Collected Works, 4:12].
    9. Karl Marx, "Theses on Feuerbach," in Karl Marx and Friedrich Engels, Collected Works (London, 1975), vol. 5, 3 [was: Karl Marx, "Theses on Feuerbach," in MECW, 5:3].
    10. Plato, Republic, 514a [was: Plato, Rep. 514a].
    11. Plato, Republic, 515c [was: Ibid., 515c].
    """
  check_with_works(works, notes, expected)
}

test "the longest abbreviation wins, a journal's is left alone, and one for two works lists both"
    with scenarios {
  works = """
    AHR = American Historical Review
    PL = Patrologia Latina
    PL = Paston Letters
    VCH = Victoria County History
    VCH Essex = Victoria History of the County of Essex
    """
  notes = """
    1. Joan Scott, "Gender," AHR 91 (1986): 1053.
    2. Ibid., 1060. The AHR printed no reply.
    3. Ibid., pl. 4.
    4. PL, 45.
    5. Ibid., 46.
    6. The figures are in VCH Essex, ii, 229.
    """
  expected = """
    1. Joan Scott, "Gender," AHR 91 (1986): 1053.
    2. Joan Scott, "Gender," AHR 91 (1986), 1060 [was: Ibid., 1060]. The AHR printed no reply.
    3. Joan Scott, "Gender," AHR 91 (1986), pl. 4 [was: Ibid., pl. 4].
    4. PL, 45 [candidates: Patrologia Latina, 45 | Paston Letters, 45].
    5. Ibid., 46 [candidates: Patrologia Latina, 46 | Paston Letters, 46].
    6. The figures are in Victoria History of the County of Essex, vol. ii, 229 [was: VCH Essex, ii, 229].
    """
  check_with_works(works, notes, expected)
}
