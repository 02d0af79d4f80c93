// A year before an imprint stays in the wording, and the imprint dates the work.
import server/scenarios
import ./examples { counted }
import ./main { check_with_works }

const years: List<Str> = [
  " (1905)", " [1905]", ", 1815", ", 1066", ", 18 June 1815", " (1769–1821)", " (742–814)",
  ", 1914–18", ", 1815 [1905]",
]

const details: List<Str> = [
  "",
  ": Six Months",
  ": six months that changed the world",
  ", trans. Talcott Parsons",
  ", translated from the German by H. H. Gerth and C. Wright Mills",
  ", ed. and trans. Al Ames, Bo Bell, and Guy de Vries",
  ", Cy Cole (ed.)",
  ", Cy Cole, trans.",
  ", edited by Jean d'Arcy and others",
  ", 2nd ed.",
  ", rev. edn",
  ", second edition",
  ": A Life, ed. Cy Cole, Jr., trans. J.-P. Dunn et al., 3rd ed.",
]

test "a work is read as far as its imprint, whatever year comes before that" {
  (year, detail) = (each(years), each(details))
  for opening in ["Ann Bell, Rome", "Ann Bell, *Rome*", "Al Ames, \"Troy,\" in Rome"] {
    for imprint in ["(York, 1990)", "(York: Cape, 1990)", "(York, n.d.)"] {
      (work, other) = ("{opening}{year}{detail} {imprint}", "{opening}{year}{detail} (Bath, 2002)")
      notes: List<Str> = ["{work}, 4.", "Ibid.", "{other}, 5.", "See {work}, p. 6."]
      expected: List<Text> = ["1: {work}, 4", "1: {work}, 4", "2: {other}, 5", "1: {work}, 6"]
      expect counted(notes) == expected
      expect counted(notes, [work]) == expected
    }
  }
}

const paris = "Ann Bell, Paris, 1919: Six Months (York, 1990)"

test "a year and a subtitle before the imprint are part of the title" {
  again = each(
    "Bell, Paris",
    "Bell, Paris 1919",
    "Bell, Six Months",
    "Bell, Paris, 1919",
    "Ann Bell, *Paris, 1919* (York, 1990)",
    "Ann Bell, Paris (York, 1990)",
  )
  expect counted([paris, "{again}, 7.", "{again}."])[1..] == ["1: {paris}, 7", "1: {paris}"]
  expect counted([paris], ["Bell, Ann. Paris, 1919: Six Months. York, 1990."]) == ["1: {paris}"]
  expect counted(["Ann Bell, Paris (York, 1980)", paris])[1..] == ["2: {paris}"]
}

test "a work that's dated by the earlier year doesn't stand for its later editions" {
  (first, later) =
    ("Max Weber, Ethic (1905)", "Max Weber, Ethic (1905), trans. Bo Bell (York, 1930)")
  expect counted([first, later]) == ["1: {first}", "2: {later}"]

  entry = "Weber, Max. Ethic (1905). Translated by Bo Bell. York, 1930."
  expect counted([later], [first, entry]) == ["2: {later}"]
}

test "a volume or a page before an earlier year is no part of the work" {
  expect counted(["Karl Marx, Capital, vol. 1 [1867] (London, 1976), 4."])
    == ["1: Karl Marx, Capital [1867] (London, 1976), vol. 1, 4"]
  expect counted(["H. Hart, Law 79 (1961) (Oxford, 1994)."])
    == ["1: H. Hart, Law (1961) (Oxford, 1994), 79"]
  expect counted(["J. Heller, Catch 22 (1961) (London, 1994), 4."])
    == ["1: J. Heller, Catch 22 (1961) (London, 1994), 4"]
}

test "another issue isn't counted for an article that's reprinted" {
  (article, ibid) = each(
    ("\"Riot,\" The Times, 3 May 1820", "Ibid., 5 May 1820, 7"),
    ("Joan Scott, \"Gender,\" AHR 91 (1986)", "Ibid., 91 (1990): 14"),
  )
  expect counted(["{article} (repr. York, 1990), 4.", ibid])
    == ["1: {article} (repr. York, 1990), 4", "other_work: {ibid}"]
}

test "a year is the date before a remark, a page or another citation" {
  work = each("Marc Bloch, Feudal Society (1961)", "Marc Bloch, *Feudal Society*, London, 1961")
  rest = each(
    " (Duby replied in 1980)",
    " (Smith to Jones, 3 May 1820)",
    ", 45 (York, 1990)",
    ", 1200 (York, 1990)",
    ": 1500 (York, 1990)",
    ", Georges Duby, Orders (Chicago, 1980)",
    ", and Strange Defeat (Oxford, 1949)",
    ": see Duby, Orders (Chicago, 1980)",
    ": this is disputed by Duby, Orders (Chicago, 1980)",
    ", Peter Burke, ed., Essays (Oxford, 1991)",
    ", trans. Bo Bell, and Georges Duby, Orders (Chicago, 1980)",
    ", trans. Bo Bell, in Essays (Oxford, 1991)",
  )
  expect counted(["{work}{rest}.", "Bloch, Feudal, 7."]).last() == "1: {work}, 7"
}

test "a full citation isn't cut off at a year before its imprint" with scenarios {
  notes = """
    1. Max Weber, The Protestant Ethic (1905), trans. Talcott Parsons (London, 1930), 47.
    2. Ibid.
    3. Max Weber, The Protestant Ethic (1905), trans. Peter Baehr (New York, 2002), 9.
    4. Weber, Protestant Ethic, 10.
    5. Karl Marx, Capital [1867] (London, 1976), 4.
    6. Ibid.
    7. Bo Cole, Waterloo, 1815 (York, 1990), 4.
    8. Ibid.
    9. Cy Dunn, Napoleon (1769–1821) (York, 1990), 4.
    10. Ibid.
    11. Ann Bell, Paris, 1919: Six Months (York, 1990), 4.
    12. Ibid.
    """
  expected = """
    1. Max Weber, The Protestant Ethic (1905), trans. Talcott Parsons (London, 1930), 47.
    2. Max Weber, The Protestant Ethic (1905), trans. Talcott Parsons (London, 1930), 47 [was: Ibid.].
    3. Max Weber, The Protestant Ethic (1905), trans. Peter Baehr (New York, 2002), 9.
    4. Weber, Protestant Ethic, 10 [candidates: Max Weber, The Protestant Ethic (1905), trans. Talcott Parsons (London, 1930), 10 | Max Weber, The Protestant Ethic (1905), trans. Peter Baehr (New York, 2002), 10].
    5. Karl Marx, Capital [1867] (London, 1976), 4.
    6. Karl Marx, Capital [1867] (London, 1976), 4 [was: Ibid.].
    7. Bo Cole, Waterloo, 1815 (York, 1990), 4.
    8. Bo Cole, Waterloo, 1815 (York, 1990), 4 [was: Ibid.].
    9. Cy Dunn, Napoleon (1769–1821) (York, 1990), 4.
    10. Cy Dunn, Napoleon (1769–1821) (York, 1990), 4 [was: Ibid.].
    11. Ann Bell, Paris, 1919: Six Months (York, 1990), 4.
    12. Ann Bell, Paris, 1919: Six Months (York, 1990), 4 [was: Ibid.].
    """
  check_with_works("", notes, expected)
}
