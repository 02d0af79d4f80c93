// Idem stands for a name, and changes nothing else about a citation.
import ./examples { counted, customs, last, making, printed, world }

test "a citation with idem comes to what it would with the author's name" {
  before = each("{making}, 8.", "{customs}, 8.", "{world}, 3; {making}, 8.", "Thompson, 8.")
  rest = each(
    "Making",
    "op. cit.",
    "supra note 1",
    "op. cit. (n. 1)",
    "loc. cit. (n. 1)",
    "Making, op. cit.",
    "Making, loc. cit.",
    "Making, ibid.",
    "World, ibid.",
    "Making (ibid.)",
    "Making, supra note 1",
    "Making, loc. cit. (n. 1)",
    "Making, infra note 9",
  )
  place = each("", ", 9", ", vol. 2", ", xcii")
  expect as_cited_by("Idem", before, rest + place) == as_cited_by("Thompson", before, rest + place)
}

// Shows each citation, and then the last one's candidates.
fn as_cited_by(name: Str, before: Str, rest: Str) -> List<Text> {
  notes: List<Str> = ["{making}, 45.", "{customs}, 6.", before, "{name}, {rest}."]
  (counted(notes) + [last(notes)]).map(line => line.replace("{name}, ", "Thompson, "))
}

const marks: List<Text> = ["idem", "eadem", "*idem*", "Idem", "eidem"]

test "straight after a word of prose, an idem by itself is commentary" {
  (before, mark) =
    (each("Et", "Semper", "He wrote: et", "Factum est anno 1200", "It says (dedit"), each(marks))
  after = each(".", " rex dedit terram.", ", ut supra.", " was his motto.", "; et cetera.")
  notes: List<Str> = ["{making}, 45.", "{before} {mark}{after}"]
  expect printed(notes)[1] == notes[1]
}

test "after a word that leads up to a citation, or after punctuation, it's a citation" {
  before = each(
    "See",
    "Cf.",
    "See also",
    "But see, e.g.,",
    "It's quoted in",
    "It's shown in",
    "It's shown by",
    "This is taken from",
    "That's true of",
    "According to",
    "He relies on",
    "Accord",
    "Vide",
    "Few agree;",
    "Few agree.",
    "Few agree\n\n",
  )
  expect counted(["{making}, 45.", "{before} {each(marks)}."])[1..] == ["1: {making}, 45"]
  expect counted(["{making}, 45.", "It began under Henry I. Idem."])[1..] == ["1: {making}, 45"]
}

test "with a page, a title or a pointer, it's a citation even in prose" {
  rest =
    each(", 9", " at 9", ", xcii", " (9)", ", Making", ", op. cit.", ", supra note 1", " (n 1)")
  expect counted(["{making}, 45.", "Few follow {each(marks)}{rest}."])[1].starts_with("1: ")
}
