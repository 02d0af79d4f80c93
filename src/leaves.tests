// Leaves, such as "fol. 3" and "m. 4d".
import ./examples { counted, printed }

const given: List<Str> = ["TNA = Archives", "SP = State Papers"]
const feudal = "Marc Bloch, Feudal Society (London, 1961)"

const leaf_words: List<Str> = [
  "fol.", "fols.", "fo.", "fos.", "f.", "ff.", "folio", "folios", "m.", "mm.",
]

// A ~ in the note stands for the word.
fn check_read_as_fol(word: Str, note: Str) {
  usual = printed(["{feudal}, 45.", note.replace("~", "fol.")], given)
  expect printed(["{feudal}, 45.", note.replace("~", word)], given)
    == usual.map(line => line.replace("fol.", word))
}

test "before a number, fo., fos. and mm. are read wherever fol. is" {
  note = each(
    "TNA, HO 42/95, ~ 3. Few agree.",
    "TNA, C 66/12 ~ 3 and 4.",
    "TNA, HO 42/95, ~ iv.",
    "TNA, MSS Cott. Nero, ~ 3.",
    "SP 16/4/57, ~3r–4v.",
    "Ibid. ~\u{a0}3 shows this.",
    "Ibid. (~ 3).",
    "*Ibid., ~* 3.",
    "Bloch, Feudal ~ 3.",
    "Bloch (n 1) 7, ~ *3*.",
    "Bo Bell, Rome (York, 1990), ~ 3; ibid.",
    "It is on ~ 3 of the roll; ibid.",
    "TNA, C 66/12, ~\n3. Few agree.",
    "TNA, C 66/12 ~\n3. Few agree.",
  )
  check_read_as_fol(each("fo.", "fos.", "mm."), note)
}

test "one may have a capital, or its period outside its italics" {
  (written, read) = each(("Fo. 3", "Fo. 3"), ("*fo*. 3", "fo. 3"))
  expect counted([feudal, "Ibid., {written}."])[1..] == ["1: {feudal}, {read}"]
}

test "a length or a name still ends its sentence" {
  (mark, sentence) = each(
    ("HO 42/95, a strip of 30 mm", "Few agree."),
    ("HO 42/95, a strip of 30 mm", "I doubt it."),
    ("HO 42/95, a strip of 30 mm", "40 copies survive."),
    ("HO 42/95, Smith to Dario Fo", "40 copies survive."),
    ("HO 42/95, Smith to the FO", "40 copies survive."),
  )
  expect printed(["TNA, {mark}. {sentence}"], given)
    == ["Archives, {mark} [was: TNA, {mark}]. {sentence}"]
}

test "a length is no page, and doesn't run on into the next note" {
  remark = each("30 mm.", "30 mm. I think.", "30 mm. x 20 mm.", "30 mm., 40 at most.", "in mm.")
  expect printed(["{feudal}, 45.", "Ibid., which is {remark}", "Ibid."])[1..]
    == ["{feudal}, 45 [was: Ibid.], which is {remark}", "{feudal}, 45 [was: Ibid.]."]
  expect counted([feudal, "It is {remark}", "Ibid."])[1..] == ["after_uncited: Ibid."]
}

test "any leaf after a date in figures is part of its place" {
  word = each(leaf_words)
  expect counted(["SP 16/4/57, {word} 3."], given) == ["2: State Papers, 16/4/57, {word} 3"]

  note = each(
    "SP 16/4/57 ~ 3d. Few agree.",
    "SP 16/4/57, ~ iv; ibid.",
    "SP 16/4/57, no. 2 ~ 3–4, 7 and ~ 9, which few have read.",
    "Ibid., 7, 5.5.20, ~ 3.",
    "Bloch, Feudal, 5/5/1920, ~ 3.",
    "Bloch, op. cit., 1920-05-05, ~ 3.",
    "Bo Bell, Diary (York, 1990), 3/5/1666, ~ 3; ibid.",
  )
  check_read_as_fol(word, note)
}

test "an m. is no part of a place after a plain page, or with no number" {
  (place, rest) = each(("45", ", m. 3."), ("16/4/57", ", m. Ann Bell."))
  expect printed(["SP {place}{rest}"], given)[0]
    .starts_with("State Papers, {place} [was: SP {place}], m. ")
}
