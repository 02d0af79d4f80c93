// A credit names a work's editors, its translators or its edition, as in "trans. Bo Bell" and "2nd
// ed.". There are three tests for one, from the widest to the narrowest. Which is right depends on
// what else the words could be.
import ./tokens { Passage }
import ./vocabulary

// Says whether this word can be anywhere in a credit. It's for use between a year and an imprint,
// where an imprint has yet to bear the guess out, so even "revised" or "edition" is enough.
pub fn is_credit_word(passage: Passage, at: Int) -> Bool {
  is_role(passage, at) or passage.key(at) is "revised" | "rev" | "edition" | "edn"
}

// This is for use after a note's title and volume. The volume's own title could come there too, so
// "Revised" isn't enough, and an edition needs its "ed." or "edn".
pub fn may_begin(passage: Passage, at: Int) -> Bool {
  is_role(passage, at) or passage.key(at + 1) is "ed" | "edn"
}

// This is for use in a bibliography, where any part of an entry has a capital and could be its
// title, as "Translated Lives" is. So a role needs its period or a word such as "by", and italics
// rule it out. "3 vols." counts too, since it's no more a title than an edition is.
pub fn surely_begins(passage: Passage, at: Int) -> Bool {
  has_role = is_participle(passage, at) and passage.key(at + 1) is "by" | "and" | "with" | "from"
  not passage.is_italic(at)
    and (has_role or shorten_role(passage, at) is not none or ends_edition(passage, at + 1))
}

fn is_role(passage: Passage, at: Int) -> Bool {
  vocabulary.editor_roles.has(passage.key(at)) or is_participle(passage, at)
}

fn is_participle(passage: Passage, at: Int) -> Bool { passage.key(at) is "edited" | "translated" }

// As in "2nd ed.", "Rev. ed." and "3 vols.".
pub fn ends_edition(passage: Passage, at: Int) -> Bool {
  passage.key(at) is "ed" | "edn" | "vols"
    and passage.is_abbreviated(at)
    and passage.is_lower_case(at)
    and passage.kind(at - 1) == :word
    and passage.key(at - 1) != "and"
}

// Shortens "edited by", "translated by" and "edited and translated by".
pub fn shorten_role(passage: Passage, at: Int) -> (Text, Int)? {
  role = try short_role(passage.key(at))
  if passage.is_italic(at) { return none }
  if passage.key(at + 1) == "by" { return (role, at + 2) }
  if passage.is_abbreviated(at) { return (role, at + 1) }

  other = try short_role(passage.key(at + 2))
  if passage.key(at + 1) != "and" or passage.key(at + 3) != "by" { return none }
  ("{role} and {other}", at + 4)
}

table short_role(word: Str) -> Str? {
  "edited" or "ed"        => "ed."
  "translated" or "trans" => "trans."
  else                    => none
}
