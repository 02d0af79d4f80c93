// The abbreviations that a bibliography gives to works, such as "CJ" and "Plato, Rep.", and where
// they are in a note. Each is compared by its spelling, which leaves out its italics and spacing.
import ./titles
import ./tokens { Mention, Passage, without_italics }
import ./dates

pub type Abbreviations {
  spellings: Set<Text> = Set(),
  beginnings: Set<Text> = Set(),  // The first pieces of each, so that a search knows when to stop.
}

pub fn Abbreviations.new() -> Abbreviations { Abbreviations {} }

// Returns its spelling. Abbreviations match as words, so one that's all punctuation is never found.
pub fn Abbreviations.add(edit self, abbreviation: Str) -> Text {
  passage = Passage(abbreviation)
  var spelling = "", has_word = false
  for at in 0..passage.size() {
    if passage.kind(at) == :word { has_word = true }
    for piece in pieces(passage, at) {
      spelling.add(piece)
      @beginnings.add(spelling)
    }
  }

  if has_word { @spellings.add(spelling) }
  spelling
}

pub fn Abbreviations.mark_in(self, edit passage: Passage) {
  if @spellings.is_empty() { return }

  var at = 0
  while at < passage.size() {
    mention = @longest_at(passage, at) else {
      at += 1
      continue
    }

    if not is_inside_title(passage, at) and not names_journal(passage, at) {
      passage.mark_abbreviation(at, mention)
    }

    at = mention.end
  }
}

// As in "*Life of Bede*".
fn is_inside_title(passage: Passage, at: Int) -> Bool {
  passage.is_italic(at) and passage.continues_italics(at - 1) and passage.kind(at - 1) == :word
}

// As in "88 HLR 1457" and `Scott, "Gender," AHR 91, 1060`, which have no date to make them full
// citations. A quotation that isn't a title has words of prose, and no author just before it.
fn names_journal(passage: Passage, at: Int) -> Bool {
  if passage.key(at - 1).to_int() is not none { return not dates.is_year(passage, at - 1) }

  closer = if passage.kind(at - 1) == :comma { at - 2 } else { at - 1 }
  ends_quotation = passage.kind(closer) == :closer and passage.key(closer) is not ")" | "]"
  ends_sentence = passage.key(closer - 1) == "." or passage.is_abbreviated(closer - 1)
  if not ends_quotation or ends_sentence { return false }

  var opener = closer, has_prose = false
  while passage.closer(opener) != closer {
    if titles.is_prose_word(passage, opener) { has_prose = true }
    opener -= 1
  }

  has_author = passage.kind(opener - 1) == :comma and not titles.is_prose_word(passage, opener - 2)
  titles.read(passage, opener)?.style == :quoted and (has_author or not has_prose)
}

fn Abbreviations.longest_at(self, passage: Passage, from: Int) -> Mention? {
  var longest: Mention? = none, spelling = ""
  for at in from..passage.size() {
    for piece in pieces(passage, at) {
      spelling.add(piece)
      if not @beginnings.has(spelling) { return longest }
      if @spellings.has(spelling) { longest = Mention { spelling, end: at + 1 } }
    }
  }

  longest
}

// Whether a period is part of its word's token depends on what follows, so it's always split off.
fn pieces(passage: Passage, at: Int) -> List<Text> {
  wording = without_italics(passage.wording(at, at + 1)).replace("’", "'")
  if passage.is_abbreviated(at) { ["{wording.trim_suffix(".")} ", ". "] } else { ["{wording} "] }
}
