// Idem stands for a name, and changes nothing else about a citation.
import server/scenarios
import ./examples { counted, customs, feudal, last, making, printed, world }
import ./main { check_with_works }

test "idem introduces another work by the same author" {
  mark = each("Idem,", "*eadem*,", "Id.,", "———,", "---.")
  idem = "{mark} Customs in Common (London, 1991), 4."
  expect last([world, "{making}, 45.", idem]) == "{customs}, 4"
  expect last([making, idem, world, "Thompson, Customs, 9."]) == "{customs}, 9"
}

test "idem with a shortened title looks among that author's works" {
  expect last([making, "{customs}, 4; idem, Making, 9."]) == "{making}, 9"
  expect last([making, world, "Idem, Making, 9."]) == "unresolved: no_fit"
  expect last([making, customs, "Idem, op. cit., 9."]) == "{making}, 9 | {customs}, 9"
}

test "idem with no title is the same work" {
  expect last([making, "{customs}, 4.", "Idem."]) == "{customs}, 4"
  expect last([making, "{customs}, 4.", "Idem, 9."]) == "{customs}, 9"
}

test "idem needs one certain author" {
  idem = "Idem, Whigs (London, 1975)."
  expect last([making, customs, "Thompson, 4.", idem]) == "E. P. Thompson, Whigs (London, 1975)"
  expect last(["{making}; {world}.", "Ibid.", idem]) == "unresolved: no_author"
  expect last(["*Domesday Book* (London, 1783).", idem]) == "unresolved: no_author"
  expect last([making, "Hill, op. cit.", idem]) == "unresolved: after_unresolved"
}

test "idem repeats the name, but not that it's an editor's" {
  edited = "Bo Bell, ed., Essays (Oxford, 1990)"
  expect last([edited, "Ibid."]) == edited
  expect last([edited, "Idem, Rome (York, 1991)"]) == "Bo Bell, Rome (York, 1991)"
  expect last([edited, "Idem (trans.), Troy (York, 1992)"]) == "Bo Bell (trans.), Troy (York, 1992)"
}

test "loc. cit. and ibid. inherit their page after idem and a title too" {
  shorthand = each("Idem, Making, loc. cit.", "Idem, Making, ibid.", "Idem, loc. cit. (n. 1).")
  expect last(["{making}, 45.", shorthand]) == "{making}, 45"
  expect last([making, customs, "Idem, Making, ibid., 9."]) == "unresolved: other_work"
}

test "a citation with idem comes to what it would with the author's name" {
  before = each("{making}, 8.", "{customs}, 8.", "{world}, 3; {making}, 8.", "Thompson, 8.")
  rest = each(
    "Making",
    "op. cit.",
    "supra note 1",
    "op. cit. (n. 1)",
    "loc. cit. (n. 1)",
    "Making, op. cit.",
    "Making, loc. cit.",
    "Making, ibid.",
    "World, ibid.",
    "Making (ibid.)",
    "Making, supra note 1",
    "Making, loc. cit. (n. 1)",
    "Making, infra note 9",
  )
  place = each("", ", 9", ", vol. 2", ", xcii")
  expect as_cited_by("Idem", before, rest + place) == as_cited_by("Thompson", before, rest + place)
}

// Shows each citation, and then the last one's candidates.
fn as_cited_by(name: Str, before: Str, rest: Str) -> List<Text> {
  notes: List<Str> = ["{making}, 45.", "{customs}, 6.", before, "{name}, {rest}."]
  (counted(notes) + [last(notes)]).map(line => line.replace("{name}, ", "Thompson, "))
}

const marks: List<Text> = ["idem", "eadem", "*idem*", "Idem", "eidem"]

test "straight after a word of prose, an idem by itself is commentary" {
  (before, mark) =
    (each("Et", "Semper", "He wrote: et", "Factum est anno 1200", "It says (dedit"), each(marks))
  after = each(".", " rex dedit terram.", ", ut supra.", " was his motto.", "; et cetera.")
  notes: List<Str> = ["{making}, 45.", "{before} {mark}{after}"]
  expect printed(notes)[1] == notes[1]
}

test "after a word that leads up to a citation, or after punctuation, an idem is a citation" {
  before = each(
    "See",
    "Cf.",
    "See also",
    "But see, e.g.,",
    "It's quoted in",
    "It's shown in",
    "It's shown by",
    "This is taken from",
    "That's true of",
    "According to",
    "He relies on",
    "Accord",
    "Vide",
    "Few agree;",
    "Few agree.",
    "Few agree\n\n",
  )
  expect counted(["{making}, 45.", "{before} {each(marks)}."])[1..] == ["1: {making}, 45"]
  expect counted(["{making}, 45.", "It began under Henry I. Idem."])[1..] == ["1: {making}, 45"]
}

test "with a page, a title or a pointer, an idem is a citation even in prose" {
  rest =
    each(", 9", " at 9", ", xcii", " (9)", ", Making", ", op. cit.", ", supra note 1", " (n 1)")
  expect counted(["{making}, 45.", "Few follow {each(marks)}{rest}."])[1].starts_with("1: ")
}

test "an idem in Latin prose isn't a citation" {
  charter = "The charter runs: et idem rex dedit terram."
  expect printed(["{feudal}, 45.", "Bloch, Feudal, 10. {charter}", "See idem."])[1..]
    == ["{feudal}, 10 [was: Bloch, Feudal, 10]. {charter}", "See {feudal}, 10 [was: idem]."]
}

test "a same-author mark is spelled out, unless the work before it has no author" with scenarios {
  notes = """
    1. Natalie Davis, Society and Culture (Stanford, 1975), 4 (hereafter SC).
    2. Eadem, Fiction in the Archives (Stanford, 1987), 7.
    3. ———, Society, 8.
    4. SC, 9.
    5. *Domesday Book* (London, 1783), 2.
    6. Idem, Kent (York, 1990), 3.
    7. Joan Scott, "Gender," AHR 91 (1986): 1053.
    8. Bo Cole, "Reply," in ibid., 1080.
    """
  expected = """
    1. Natalie Davis, Society and Culture (Stanford, 1975), 4 (hereafter SC).
    2. Natalie Davis, Fiction in the Archives (Stanford, 1987), 7 [was: Eadem, Fiction in the Archives (Stanford, 1987), 7].
    3. Natalie Davis, Society and Culture (Stanford, 1975), 8 [was: ———, Society, 8].
    4. Natalie Davis, Society and Culture (Stanford, 1975), 9 [was: SC, 9].
    5. *Domesday Book* (London, 1783), 2.
    6. Idem, Kent (York, 1990), 3 [unresolved: the citation before it has no certain author].
    7. Joan Scott, "Gender," AHR 91 (1986): 1053.
    8. Bo Cole, "Reply," in ibid., 1080 [unresolved: it puts an essay in an article, and not in a book].
    """
  check_with_works("", notes, expected)
}
