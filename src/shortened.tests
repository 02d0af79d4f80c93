// A name, a title or both are counted for each earlier work that they fit, whatever leads up to
// them and whatever words come after their comma.
import server/scenarios
import ./examples {
  Source, counted, customs, feudal, justices, last, making, orders, printed, shortened_sources,
  world,
}
import ./main { check_with_works }

test "a shortened title finds its work, and inherits no page" {
  short = each("Thompson, Making", "E. Thompson, *English Working Class*", "*The Making*", "Making")
  expect last(["{making}, 45.", customs, "{short}, 9."]) == "{making}, 9"
  expect last(["{making}, 45.", customs, "{short}."]) == making
}

test "a name alone finds the author's work" {
  expect last([making, world, "Thompson, 9."]) == "{making}, 9"
  expect last([making, world, "See Thompson."]) == making
}

test "a shortened title that fits two works lists both" {
  second = making.replace("1963", "1968")
  expect last([making, second, "Thompson, Making, 9."]) == "{making}, 9 | {second}, 9"
}

test "both the name and the title have to fit" {
  short = each("Hill, Making, 9.", "Thompson, Whigs, 9.", "Dorothy Thompson, Making, 9.")
  expect last([making, world, short]) == "unresolved: no_fit"
}

test "what could be prose counts only if a work fits it" {
  expect last([making, world, "It's discussed in Thompson, Making.", "Ibid."]) == making
  expect last([making, world, "He was born in Paris, France. Ibid."]) == world
}

test "an author can be in the possessive" {
  notes: List<Str> = [
    "See Marx’s *Capital* (London, 1887).",
    world,
    "Marx's *Capital*, 9, differs.",
  ]
  expect last(notes) == "Marx, *Capital* (London, 1887), 9"
}

test "a work can be given a nickname, even when it's cited again" {
  declaration = each(" (hereafter *MEWC*)", "; hereafter cited as MEWC", " [hereinafter MEWC]")
  short = each("MEWC, 9.", "*MEWC*, 9.", "Thompson, MEWC, 9.")
  expect last(["{making}, 4{declaration}.", world, short]) == "{making}, 9"
  expect last([making, "{making}{declaration}.", world, short]) == "{making}, 9"
  expect last([making, short]) == "unresolved: no_fit"
}

test "a father isn't taken for his son" {
  son = "Arthur Schlesinger Jr., The Age of Jackson (Boston, 1945)"
  expect last([son, "Schlesinger Sr., op. cit., 5."]) == "unresolved: no_fit"
}

test "a shortened citation counts when words follow it" {
  notes: List<Str> = [
    "{feudal}, 45.",
    "{orders}, 5.",
    "Bloch, Feudal Society, discusses this at length.",
    "Ibid., 9.",
    "Duby, *Three Orders*, appendix B.",
    "Ibid.",
    "See Bloch, Feudal, conclusion.",
    "Duby, Three Orders, chap. 3.",
  ]
  expect printed(notes) == [
    "{feudal}, 45.",
    "{orders}, 5.",
    "{feudal} [was: Bloch, Feudal Society], discusses this at length.",
    "{feudal}, 9 [was: Ibid., 9].",
    "{orders} [was: Duby, *Three Orders*], appendix B.",
    "{orders} [was: Ibid.].",
    "See {feudal} [was: Bloch, Feudal], conclusion.",
    "{orders}, chap. 3 [was: Duby, Three Orders, chap. 3].",
  ]
}

test "a shortened citation before words may fit several works, or none" {
  lords = "Marc Bloch, Feudal Lords (Paris, 1950)"
  notes: List<Str> = [
    "{feudal}, 45.",
    "{lords}, 2.",
    "{justices}, 1.",
    "Bloch, Feudal, makes this point.",
    "Ibid., 9.",
    "Liptak, \"Justices,\" and Bloch, Feudal Lords, 4.",
    "Hill, Puritanism, discusses this at length.",
  ]
  expect printed(notes) == [
    "{feudal}, 45.",
    "{lords}, 2.",
    "{justices}, 1.",
    "Bloch, Feudal [candidates: {feudal} | {lords}], makes this point.",
    "Ibid., 9 [candidates: {feudal}, 9 | {lords}, 9].",
    "{justices} [was: Liptak, \"Justices,\"] and {lords}, 4 [was: Bloch, Feudal Lords, 4].",
    "Hill, Puritanism, discusses this at length.",
  ]
}

table Lead  | text: Str {
  nothing   | ""
  signal    | "See "
  prose     | "The point is made by "
  adverb    | "Famously, "
  other     | "Unlike Weber, "
  same_note | "See ibid., 3, and "
}

table Words  | text: Str {
  verb       | "discusses this at length"
  connective | "is clear"
  place      | "conclusion"
  appendix   | "appendix B"
  within     | "in its last pages"
  later_page | "has a map on p. 45"
  filler     | "especially the map on p. 45"
  number     | "mentions the levy of 1215, no. 3"
}

test "words after a shortened citation stay as they are" {
  (source, lead, words) = (each(shortened_sources), each(Lead.all), each(Words.all))
  note = "{lead.text}{source.short} {words.text}."
  notes: List<Str> = ["{source.full}, 45.", "{world}, 7.", note]
  original = source.short.trim_suffix(",")
  rest = source.short[original.size..]
  expect printed(notes)[2].ends_with("{source.full} [was: {original}]{rest} {words.text}.")
  expect counted(notes[..2] + ["{note} See ibid."]).last_items(2)
    == ["1: {source.full}", "1: {source.full}"]
}

test "another citation may follow a shortened one and an \"and\"" {
  (source, lead) = (each(shortened_sources), each(Lead.all))
  next = each("Hill, World, 4", "Hill, *World*, 4", "Hill, op. cit., 4", "{world}, 4")

  // "Weber, Bloch, Feudal, and Hill, World (London, 1972)" is a full citation of a long title.
  if lead is :adverb | :other and next.starts_with(world) { return }

  note = "{lead.text}{source.short} and {next}."
  expect counted([source.full, world, note]).last_items(2) == ["1: {source.full}", "2: {world}, 4"]
}

test "the work that a shortened citation fits may be earlier in the same sentence" {
  source = each(shortened_sources)
  expect counted(["{source.full}, 45, and {source.short} conclusion."])[1..] == ["1: {source.full}"]
}

test "a shortened citation is counted for no work that only part of its name fits" {
  (source, lead) = (each(shortened_sources), each("", "The point is made by "))
  expect counted([source.full, "{lead}Weber and {source.short} discusses this."]).size == 1

  other = each("Maurice", "Sombart, Weber, and")
  expect counted([feudal, "{lead}{other} Bloch, Feudal, discusses this."]).size == 1
}

test "a name before a comma and \"and\" needn't be a coauthor's" {
  expect counted([feudal, "It began in France, and Bloch, Feudal, shows why."])[1..]
    == ["1: {feudal}"]
}

test "a page is read even after a title that looks like prose" {
  source = Source.sentence
  expect counted([source.full, "It's shown by {source.short} p. 45."])[1..]
    == ["1: {source.full}, 45"]
}

test "a name and a title that begin a longer citation aren't a shortened one" {
  hay = "Douglas Hay, \"Property,\" in Albion (London, 1975)"
  expect counted([hay, "Hay, Property, in ibid., 9."])[1..] == ["1: {hay}, 9"]
  expect counted([hay, "Hay, \"Property,\" in Albion, 9."])[1..]
    == ["no_fit: Hay, \"Property,\" in Albion, 9"]

  edition = "Marc Bloch, Feudal Society, trans. Bo Bell (York, 1989)"
  expect counted([feudal, edition])[1..] == ["2: {edition}"]

  (letters, three) = ("Karl Marx, Letters to Engels (York, 1970)", "Marx, Engels, and Lenin")
  works = "{three}, *Works* (York, 1980)"
  expect counted([works, letters, "{three}, op. cit."])[2..] == ["1: {works}"]
}

test "a book before \"in\" and a shorthand isn't an essay, and counts as well" {
  expect counted([feudal, world, "Bloch, Feudal, in Hill, World, 4."])[2..]
    == ["1: {feudal}", "2: {world}, 4"]
}

test "a name and a title before words are no citation if no work fits them" {
  expect counted([feudal, "Hill, Puritanism, discusses this."])[1..] == []
  expect counted([feudal, "See Hill, Puritanism, conclusion."])[1..]
    == ["unreadable: Hill, Puritanism, conclusion"]
}

test "a reference that can't be read is marked after a shortened citation and a comma" {
  expect counted([feudal, "It's in Bloch, Feudal, and HO 42/95."])[1..]
    == ["1: {feudal}", "unreadable: HO 42/95"]
}

test "a name fits whatever its case and accents, but not without its coauthors or generation"
    with scenarios {
  notes = """
    1. Karl Marx and Friedrich Engels, The German Ideology (London, 1965), 4.
    2. Claude Lévi-Strauss, Tristes Tropiques (Paris, 1955), 5.
    3. Arthur Schlesinger Jr., The Age of Jackson (Boston, 1945), 6.
    4. Marx et al., German Ideology, 7.
    5. Marx, German Ideology, 8.
    6. LEVI-STRAUSS, op. cit., 9.
    7. Schlesinger, Jackson, 10.
    8. Schlesinger Sr., op. cit., 11.
    """
  expected = """
    1. Karl Marx and Friedrich Engels, The German Ideology (London, 1965), 4.
    2. Claude Lévi-Strauss, Tristes Tropiques (Paris, 1955), 5.
    3. Arthur Schlesinger Jr., The Age of Jackson (Boston, 1945), 6.
    4. Karl Marx and Friedrich Engels, The German Ideology (London, 1965), 7 [was: Marx et al., German Ideology, 7].
    5. Marx, German Ideology, 8 [unresolved: no earlier work fits].
    6. Claude Lévi-Strauss, Tristes Tropiques (Paris, 1955), 9 [was: LEVI-STRAUSS, op. cit., 9].
    7. Arthur Schlesinger Jr., The Age of Jackson (Boston, 1945), 10 [was: Schlesinger, Jackson, 10].
    8. Schlesinger Sr., op. cit., 11 [unresolved: no earlier work fits].
    """
  check_with_works("", notes, expected)
}
