// Reads a title, and decides whether a shortened title fits a full one.
import ./authors
import ./locators
import ./tokens { Passage }
import ./vocabulary
import ./dates

pub type Style =
  | quoted
  | italic
  | capitalized  // Plain text, with each main word capitalized.
  | sentence     // Plain text that could as well be prose.

// The title is the tokens start..end.
pub data Title { start: Int, end: Int, style: Style }

pub fn Title.is_marked(self) -> Bool { @style is :quoted | :italic }

pub fn read(passage: Passage, start: Int) -> Title? {
  if passage.kind(start) == :quote {
    is_title = passage.is_capitalized(start + 1)
      or passage.is_number(start + 1)
      or passage.kind(start + 1) == :quote
    return if is_title {
      Title { start, end: passage.skip_group(start), style: :quoted }
    } else {
      none
    }
  }

  if vocabulary.back_references.has(passage.key(start)) { return none }
  if not passage.is_italic(start) { return read_plain(passage, start) }
  if not passage.is_capitalized(start) and not passage.is_number(start) { return none }

  var end = start
  while passage.is_italic(end) { end += 1 }
  Title { start, end, style: :italic }
}

fn read_plain(passage: Passage, start: Int) -> Title? {
  is_year_title = dates.is_year(passage, start) and passage.kind(start + 1) is :colon | :parenthesis
  if passage.is_capitalized(start) or is_year_title { read_words(passage, start) } else { none }
}

// Reads as far as a plain title would go, whatever it begins with.
pub fn read_words(passage: Passage, start: Int) -> Title {
  var end = start + 1, style: Style = :capitalized, has_comma = false
  loop {
    continues = match passage.kind(end) {
      :word => not ends_title(passage, end)
      :comma => continues_after_comma(passage, end + 1, has_comma)
      :stop => passage.key(end) is "?" | "!" and passage.kind(end + 1) is :comma | :parenthesis
      :colon | :dash | :quote | :symbol => true
      :parenthesis | :closer | :edge => false
    }

    if not continues { return Title { start, end, style } }

    if is_prose_word(passage, end) { style = :sentence }
    if passage.kind(end) == :comma { has_comma = true }
    end = passage.skip_group(end)
  }
}

fn ends_title(passage: Passage, at: Int) -> Bool {
  vocabulary.back_references.has(passage.key(at))
    or passage.is_italic(at)
    or (locators.is_marker(passage, at)
      and passage.is_abbreviated(at)
      and passage.is_number(at + 1))
    or (passage.key(at) == "at" and passage.is_number(at + 1))
}

// "Guns, Germs, and Steel" and "England, 1485–1603" go on, but "Making, and Hill" doesn't.
fn continues_after_comma(passage: Passage, at: Int, has_comma: Bool) -> Bool {
  if passage.key(at) is "and" | "or" { return has_comma and passage.is_capitalized(at + 1) }
  if dates.is_year(passage, at) { return passage.kind(at + 1) == :dash }

  // Whether a lettered page ends a title depends on what follows, so that's left to the caller.
  passage.is_capitalized(at)
    and not ends_title(passage, at)
    and (locators.read(passage, at) is none or locators.is_lettered_page(passage, at))
}

pub fn starts_author_and_title(passage: Passage, at: Int) -> Bool {
  (_, end) = authors.read(passage, at, starts_clause: false) else return false
  passage.kind(end) == :comma
    and (read(passage, end + 1) is not none or passage.key(end + 1) is "op" | "loc" | "supra")
}

// Returns the first part of a plain title.
pub fn Title.ending_at(self, passage: Passage, end: Int) -> Title {
  for at in @start + 1..end {
    if is_prose_word(passage, at) { return Title { start: @start, end, style: :sentence } }
  }

  Title { start: @start, end, style: :capitalized }
}

// Says whether this is a lower-case word that a capitalized title or a reference wouldn't have.
pub fn is_prose_word(passage: Passage, at: Int) -> Bool {
  passage.kind(at) == :word
    and not passage.is_capitalized(at)
    and not passage.is_number(at)
    and not passage.is_abbreviated(at)
    and not passage.is_italic(at)
    and not vocabulary.minor_words.has(passage.key(at))
}

// Returns the words in from..to that tell one title from another. An abbreviation keeps its period.
pub fn keywords(passage: Passage, from: Int, to: Int) -> List<Text> {
  var words = List<Text>()
  for at in from..to {
    if passage.kind(at) != :word { continue }

    word = passage.key(at).trim_prefix("l'").trim_prefix("d'")
    for part in word.split('-') { words.push(part) }
    if passage.is_abbreviated(at) and word.char_count() > 1 { words[words.size - 1].push('.') }
  }

  main_words = words.filter(word => not vocabulary.minor_words.has(word))
  if main_words.is_empty() { words } else { main_words }
}

pub fn Title.keywords(self, passage: Passage) -> List<Text> { keywords(passage, @start, @end) }

// Says whether all of the short title's keywords are among the full one's, in order.
pub fn is_shortening(short: [Text], full: [Text]) -> Bool {
  claim if short == full or short.is_empty() { result }

  var matched = 0
  for word in full {
    wanted = short.get(matched) else break
    if wanted == word or (wanted.strip_suffix(".") is some(stem) and word.starts_with(stem)) {
      matched += 1
    }
  }

  matched == short.size
}
