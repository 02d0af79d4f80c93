// A year before an imprint stays in the wording, and the imprint dates the work.
import ./examples { counted }

const years: List<Str> = [
  " (1905)", " [1905]", ", 1815", ", 1066", ", 18 June 1815", " (1769–1821)", " (742–814)",
  ", 1914–18", ", 1815 [1905]",
]

const details: List<Str> = [
  "",
  ": Six Months",
  ": six months that changed the world",
  ", trans. Talcott Parsons",
  ", translated from the German by H. H. Gerth and C. Wright Mills",
  ", ed. and trans. Al Ames, Bo Bell, and Guy de Vries",
  ", Cy Cole (ed.)",
  ", 2nd ed.",
  ", rev. edn",
  ", second edition",
  ": A Life, ed. Cy Cole, Jr., trans. J.-P. Dunn et al., 3rd ed.",
]

test "a work is read as far as its imprint, whatever year comes before that" {
  (year, detail) = (each(years), each(details))
  for opening in ["Ann Bell, Rome", "Ann Bell, *Rome*", "Al Ames, \"Troy,\" in Rome"] {
    for imprint in ["(York, 1990)", "(York: Cape, 1990)", "(York, n.d.)"] {
      (work, other) = ("{opening}{year}{detail} {imprint}", "{opening}{year}{detail} (Bath, 2002)")
      notes: List<Str> = ["{work}, 4.", "Ibid.", "{other}, 5.", "See {work}, p. 6."]
      expected: List<Text> = ["1: {work}, 4", "1: {work}, 4", "2: {other}, 5", "1: {work}, 6"]
      expect counted(notes) == expected
      expect counted(notes, [work]) == expected
    }
  }
}
