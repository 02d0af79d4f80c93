// A shelf mark that's read is kept whole, and takes in nothing from the sentence after it.
import ./examples { printed }

const given: List<Str> = ["TNA = Archives", "HO = Home Office"]

test "the sentence after a shelf mark's \"ff.\" is no part of it" {
  expect printed(["TNA, HO 42/95, fols. 3 ff. Few have read it."], given)
    == ["Archives, HO 42/95, fols. 3 ff. [was: TNA, HO 42/95, fols. 3 ff.]. Few have read it."]
}
