// Idem stands for a name, and changes nothing else about a citation.
import ./examples { counted, customs, last, making, world }

test "a citation with idem comes to what it would with the author's name" {
  before = each("{making}, 8.", "{customs}, 8.", "{world}, 3; {making}, 8.", "Thompson, 8.")
  rest = each(
    "Making",
    "op. cit.",
    "supra note 1",
    "op. cit. (n. 1)",
    "loc. cit. (n. 1)",
    "Making, op. cit.",
    "Making, loc. cit.",
    "Making, ibid.",
    "World, ibid.",
    "Making (ibid.)",
    "Making, supra note 1",
    "Making, loc. cit. (n. 1)",
    "Making, infra note 9",
  )
  place = each("", ", 9", ", vol. 2", ", xcii")
  expect as_cited_by("Idem", before, rest + place) == as_cited_by("Thompson", before, rest + place)
}

// Shows each citation, and then the last one's candidates.
fn as_cited_by(name: Str, before: Str, rest: Str) -> List<Text> {
  notes: List<Str> = ["{making}, 45.", "{customs}, 6.", before, "{name}, {rest}."]
  (counted(notes) + [last(notes)]).map(line => line.replace("{name}, ", "Thompson, "))
}
