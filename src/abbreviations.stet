// The names that a bibliography gives to works, such as "CJ" and "Plato, Rep.", and where they are
// in a note. A name is compared by its spelling, which leaves out its italics and spacing.
import ./tokens { Name, Passage }

pub type Names {
  spellings: Set<Text> = Set(),
  beginnings: Set<Text> = Set(),  // The first pieces of each, so that a search knows when to stop.
}

pub fn Names.new() -> Names { Names {} }

// Returns the name's spelling, or none if there's nothing in it.
pub fn Names.add(edit self, name: Str) -> Text? {
  passage = Passage(name)
  if passage.size() == 0 { return none }

  var spelling = ""
  for at in 0..passage.size() {
    for piece in pieces(passage, at) {
      spelling.add(piece)
      @beginnings.add(spelling)
    }
  }

  @spellings.add(spelling)
  spelling
}

pub fn Names.mark_in(self, edit passage: Passage) {
  if @spellings.is_empty() { return }

  var at = 0
  while at < passage.size() {
    name = @longest_at(passage, at) else {
      at += 1
      continue
    }

    passage.mark_as_name(at, name)
    at = name.end
  }
}

fn Names.longest_at(self, passage: Passage, from: Int) -> Name? {
  var longest: Name? = none, spelling = ""
  for at in from..passage.size() {
    for piece in pieces(passage, at) {
      spelling.add(piece)
      if not @beginnings.has(spelling) { return longest }
      if @spellings.has(spelling) { longest = Name { spelling, end: at + 1 } }
    }
  }

  longest
}

// Whether a period is part of its word's token depends on what follows, so it's always split off.
fn pieces(passage: Passage, at: Int) -> List<Text> {
  wording = passage.wording(at, at + 1).replace("*", "").replace("_", "").replace("’", "'")
  if passage.is_abbreviated(at) { ["{wording.trim_suffix(".")} ", ". "] } else { ["{wording} "] }
}
