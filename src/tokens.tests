fn keys(text: Str) -> Text { Passage(text).tokens.map(token => token.key).join("|") }
fn kinds(text: Str) -> Text { Passage(text).tokens.map(token => token.kind.name).join(" ") }

test "words are compared without case or accents" {
  expect keys("Lévi-Strauss, O’Brien, 45-47, 3.2") == "levi-strauss|,|o'brien|,|45|-|47|,|3.2"
  expect keys("Le\u{301}vi\u{a0}X") == "levi|x"
}

test "the period of an abbreviation or an initial doesn't end a sentence" {
  expect kinds("E.P. Thompson, Hist., p. 4. So")
    == "word word word comma word comma word word stop word"
}

test "a web address is one word" {
  expect keys("(https://a.example/b_c?d=1).") == "(|https://a.example/b_c?d=1|)|."
}

test "italics keep their marks" {
  passage = Passage("A, *The\n  Making*, 4 * 5")
  expect passage.tokens.map(token => token.is_italic)
    == [false, false, true, true, false, false, false]
  expect passage.wording(2, 4) == "*The Making*"
}

test "quotations and parentheses are paired" {
  expect Passage("“A ‘b’ (c)” d").skip_group(0) == 9
  expect kinds("'Workers' control', x") == "quote word symbol word closer comma word"
  expect kinds("« Titre » x") == "quote word closer word"
  expect kinds("the '60s") == "word symbol word"
  expect Passage("(a").closer(0) is none
}

test "tokens are in order and don't overlap" (pieces: List<Piece>) {
  text = pieces.map(piece => piece.text).join("")
  var position = 0
  for token in Passage(text).tokens {
    expect position <= token.start < token.end <= text.size
    position = token.end
  }
}

table Piece  | text: Str {
  word       | "é"
  number     | "4"
  space      | " "
  period     | "."
  star       | "*"
  underscore | "_"
  quote      | "\""
  apostrophe | "’"
  open       | "("
  close      | ")"
  address    | "www."
}
