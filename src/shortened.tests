// A name and a title that an earlier work fits are counted for that work, whatever leads up to them
// and whatever words come after their comma.
import ./examples { counted, printed, world }

table Source | full: Str                                      | short: Str {
  plain      | "Marc Bloch, Feudal Society (London, 1961)"    | "Bloch, Feudal Society,"
  one_word   | "Marc Bloch, Feudal Society (London, 1961)"    | "Bloch, Feudal,"
  given_name | "Marc Bloch, Feudal Society (London, 1961)"    | "Marc Bloch, Feudal Society,"
  italic     | "Marc Bloch, Feudal Society (London, 1961)"    | "Bloch, *Feudal Society*,"
  sentence   | "Marc Bloch, La société féodale (Paris, 1939)" | "Bloch, La société féodale,"
  like_prose | "J. S. Mill, On Liberty (London, 1859)"        | "Mill, On Liberty,"
  two_names  | "Karl Marx and F. Engels, Manifesto (London, 1848)" | "Marx and Engels, Manifesto,"
  with_of    | "Gregory of Tours, Histories (London, 1974)"   | "Gregory of Tours, Histories,"
  editor     | "Peter Burke, ed., New Perspectives (Oxford, 1991)" | "Burke, ed., Perspectives,"
  american   | "Joan Scott, \"Gender,\" AHR 91 (1986)"        | "Scott, \"Gender,\""
  british    | "Joan Scott, \"Gender,\" AHR 91 (1986)"        | "Scott, 'Gender',"
}

table Lead  | text: Str {
  nothing   | ""
  signal    | "See "
  prose     | "The point is made by "
  adverb    | "Famously, "
  other     | "Unlike Weber, "
  same_note | "See ibid., 3, and "
}

table Words  | text: Str {
  verb       | "discusses this at length"
  connective | "is clear"
  place      | "conclusion"
  appendix   | "appendix B"
  within     | "in its last pages"
  later_page | "has a map on p. 45"
  filler     | "especially the map on p. 45"
  number     | "mentions the levy of 1215, no. 3"
}

test "words after a shortened citation stay as they are" {
  (source, lead, words) = (each(Source.all), each(Lead.all), each(Words.all))
  note = "{lead.text}{source.short} {words.text}."
  notes: List<Str> = ["{source.full}, 45.", "{world}, 7.", note]
  original = source.short.trim_suffix(",")
  rest = source.short[original.size..]
  expect printed(notes)[2].ends_with("{source.full} [was: {original}]{rest} {words.text}.")
  expect counted(notes[..2] + ["{note} See ibid."]).last_items(2)
    == ["1: {source.full}", "1: {source.full}"]
}

test "another citation may follow it" {
  (source, lead) = (each(Source.all), each(Lead.all))
  next = each("Hill, World, 4", "Hill, *World*, 4", "Hill, op. cit., 4", "{world}, 4")
  note = "{lead.text}{source.short} and {next}."
  expect counted([source.full, world, note]).last_items(2) == ["1: {source.full}", "2: {world}, 4"]
}

test "the work that fits may be earlier in the same sentence" {
  source = each(Source.all)
  expect counted(["{source.full}, 45, and {source.short} conclusion."])[1..] == ["1: {source.full}"]
}

test "it's counted for no work that only part of its name fits" {
  (source, lead) = (each(Source.all), each("", "The point is made by "))
  note = "{lead}{each("Weber and ", "Sombart, Weber, and ")}{source.short} discusses this."
  expect counted([source.full, note]).count(line => line.starts_with("1: ")) == 1
  expect counted([Source.plain.full, "{lead}Maurice {Source.plain.short} discusses this."]).size
    == 1
}
