// A place never takes in a citation of another known work, or a full citation.
import ./examples { counted, printed }

const given: List<Str> = ["TNA = Archives"]

table Source | full: Str                                      | short: Str {
  plain      | "Marc Bloch, Feudal Society (London, 1961)"    | "Bloch, Feudal,"
  italic     | "Marc Bloch, *Feudal Society*, London, 1961"   | "M. Bloch, *Feudal Society*,"
  year       | "Marc Bloch, Feudal Society (1961)"            | "Bloch's *Feudal Society*,"
  sentence   | "Marc Bloch, La société féodale (Paris, 1939)" | "Bloch, La société féodale,"
  initials   | "E. P. Thompson, The Making, London, 1963"     | "Thompson, op. cit.,"
  two_names  | "Marx and Engels, Manifesto (London, 1848)"    | "Marx and Engels, Manifesto,"
  with_of    | "Gregory of Tours, Histories (London, 1974)"   | "Gregory of Tours, Histories,"
  editor     | "Peter Burke, ed., New Perspectives (Oxford, 1991)" | "Burke, supra note 1,"
  article    | "Joan Scott, \"Gender,\" AHR 91 (1986)"        | "Scott, \"Gender,\""
  news       | "Bo Cole, \"Riot,\" The Times, 3 May 1820"     | "Cole, 'Riot',"
}

const places: List<Str> = [
  "HO 42/95, fol. 3",
  "HO 42/95",
  "HO 42/95/A",
  "Harley MS 286 B",
  "HO 42/95, fol. iv",
  "HO 42/95, fols. 3 ff.",
  "HO 42/95, Smith to Jones, 3 May 1820",
  "45",
  "vol. 2, 45",
]

const leads: List<Str> = [
  ", printed in ", ", following ", ", repr. in ", " in ", " cf. ", ": ", " — see also ",
]

test "a place ends before the words that lead up to another citation" {
  (source, shorthand) = (each(Source.all), each("TNA", "Ibid.", "TNA, loc. cit."))
  (earlier, second) = each(
    (source.full, "{source.short} 9"),
    (source.full, "{source.full}, 9"),
    ("So it is", "{source.full}, 9"),
  )
  for place in places {
    for lead in leads {
      // Prose after a plain page was never part of it, and hides some citations as any prose does.
      if place.ends_with("45") and source is :sentence | :initials | :with_of { continue }

      note = "{shorthand}, {place}{lead}{second}."
      notes: List<Str> = ["{earlier}.", "TNA, 1.", note]
      expect (note, counted(notes, given).last_items(2))
        == (note, ["1: Archives, {place}", "2: {source.full}, 9"])
      expect printed(notes, given)[2].contains("{place}]{lead}")
    }
  }
}

const feudal = "Marc Bloch, Feudal Society (London, 1961)"
const orders = "Georges Duby, The Three Orders (Chicago, 1980)"

test "if those words are all of it, the page is only inherited before one that opens commentary" {
  (lead, page) = each(
    ("following", ""),
    ("disagrees with", ""),
    ("appendix B. See also", ""),
    ("appendix B.", ""),
    ("Appendix B.", ", Appendix B."),
    ("Smith to Jones in", ""),
    ("unlike", ", 5"),
    ("", ", 5"),
  )
  second = each("Bloch, Feudal, 9", "Marc Bloch, *Feudal Society*, p. 9")
  expect counted([feudal, "{orders}, 5.", "Ibid., {lead} {second}."])[2..]
    == ["2: {orders}{page}", "1: {feudal}, 9"]
}
