// Reads the authors that a bibliography's entry begins with, as in "Clark, Peter, and Paul Slack,
// eds.", and words them as a note would.
part inverted_bylines

import ./authors { Authors }
import ./tokens { Passage }
import ./vocabulary

pub data Byline {
  wording: Text,
  authors: Authors?,  // This is none if a note's reader wouldn't take the wording for names.
  role: Text = "",
  end: Int = 0,                   // Where the title begins.
  is_in_note_form: Bool = false,  // It's been turned round from an entry that has only commas.
}

// Says whether the entry begins with a surname, a comma and a given name.
pub fn is_inverted(passage: Passage) -> Bool { find_given_names(passage, 0) is not none }

// An initial's period may end the byline too. If `has_middle_name`, one more name follows it, as in
// "Woodward, C. Vann."
pub fn read(passage: Passage, has_middle_name: Bool = false) -> Byline? {
  first = try read_person(passage, 0, has_middle_name)
  byline = try read_list(passage, first, at => read_person(passage, at, false), name_of)
  Byline { ..byline, end: try skip_period(passage, byline.end) }
}

// Reads any coauthors and role that follow the first author, and ends just after them.
fn read_list(
  passage: Passage,
  first: (Text, Int),
  read_coauthor: fn(Int) -> (Text, Int)?,
  to_name: fn(Str) -> authors.Name?,
) -> Byline? {
  var (wording, end) = first
  var people: List<Text> = [wording], is_complete = true
  while people.size == 1 or not is_complete {
    at = passage.skip_comma(end)
    is_last = passage.key(at) is "and" | "&"
    if not is_last and at == end { break }

    name_at = if is_last { at + 1 } else { at }
    (person, person_end) = read_coauthor(name_at) else break

    // In a list of two, the comma only closed the name that was turned round.
    if at > end and (people.size > 1 or not is_last) { wording.add(",") }
    if is_last { wording.add(" {passage.wording(at, name_at)}") }
    wording.add(" {person}")
    people.push(person)
    (end, is_complete) = (person_end, is_last)
  }

  et = passage.skip_comma(end)
  has_more = passage.key(et) is "et" | "and" and passage.key(et + 1) is "al" | "others"
  if not is_complete and not has_more { return none }
  if has_more {
    end = et + 2
    wording.add(" {passage.wording(et, end)}")
  }

  (role, role_end) = read_role(passage, end)
  names = people.filter_map(person => to_name(person))
  Byline {
    wording,
    authors: if names.size == people.size { Authors { wording, names, has_more } } else { none },
    role,
    end: role_end,
  }
}

// Returns these authors as a dash repeats them. It may have a role of its own.
pub fn Byline.repeated(self, passage: Passage, dash_end: Int) -> Byline? {
  (role, end) = read_role(passage, dash_end)
  title_at = if passage.kind(end) == :comma { end + 1 } else { try skip_period(passage, end) }
  Byline { ..self, role, end: title_at }
}

fn name_of(person: Str) -> authors.Name? {
  passage = Passage(person)
  (named, end) = try authors.read_first(passage, 0)
  if end == passage.size() { named.names[0] } else { none }
}

// Reads ", ed.", " (eds.)" or ", ed. and trans.", if there is one.
fn read_role(passage: Passage, from: Int) -> (Text, Int) {
  if not vocabulary.editor_roles.has(passage.key(from + 1)) { return ("", from) }
  if passage.closer(from) is some(closer) {
    return (" " + passage.wording(from, closer + 1), closer + 1)
  }

  if passage.kind(from) != :comma { return ("", from) }

  has_two = passage.key(from + 2) == "and" and vocabulary.editor_roles.has(passage.key(from + 3))
  end = if has_two { from + 4 } else { from + 2 }
  (passage.wording(from, end), end)
}

fn skip_period(passage: Passage, at: Int) -> Int? {
  if passage.key(at) == "." { return at + 1 }
  if passage.is_abbreviated(at - 1) or passage.kind(at - 1) == :closer { at } else { none }
}

// Returns a name with the surname last, and the position after it.
fn read_person(passage: Passage, from: Int, has_middle_name: Bool) -> (Text, Int)? {
  var name = "", end = from
  if find_given_names(passage, from) is some(given) {
    end = skip_given_names(passage, given, has_middle_name)
    name = "{name_wording(passage, given, end)} {passage.wording(from, given - 1)}"
  } else {
    if not is_name_word(passage, from) { return none }

    while is_name_word(passage, end) or passage.key(end) is "of" | "on" | "for" | "the" {
      end += 1
      if closes_name(passage, end - 1) { break }
    }

    name = name_wording(passage, from, end)
  }

  with_generation(passage, name, end)
}

// Adds any "Jr." or "III" that follows the name.
fn with_generation(passage: Passage, take name: Text, end: Int) -> (Text, Int) {
  if passage.key(end) is "jr" | "sr" { return ("{name} {passage.wording(end, end + 1)}", end + 1) }
  if passage.kind(end) != :comma { return (name, end) }

  match passage.key(end + 1) {
    "jr" | "sr" => (name + passage.wording(end, end + 2), end + 2)
    "ii" | "iii" | "iv" => ("{name} {passage.wording(end + 1, end + 2)}", end + 2)
    else => (name, end)
  }
}

// Returns the position after the comma of "Le Roy Ladurie, Emmanuel". Only the first author can
// have a surname of several words, since "Paul Slack, John Doe" is two of the others.
fn find_given_names(passage: Passage, from: Int) -> Int? {
  var comma = from, capitals = 0
  while is_name_word(passage, comma) and not is_initial(passage, comma) {
    if not vocabulary.name_particles.has(passage.key(comma)) { capitals += 1 }
    comma += 1
  }

  is_surname = comma > from and passage.kind(comma) == :comma and (from == 0 or capitals <= 1)
  is_given = is_name_word(passage, comma + 1) and passage.key(comma + 1) is not "jr" | "sr"
  if is_surname and is_given { comma + 1 } else { none }
}

fn skip_given_names(passage: Passage, from: Int, has_middle_name: Bool) -> Int {
  var end = from
  while is_name_word(passage, end) and not is_initial(passage, end) {
    if passage.key(end) is "jr" | "sr" { return end }

    end += 1
    if closes_name(passage, end - 1) { return end }
  }

  may_go_on = has_middle_name and end == from
  while is_initial(passage, end) { end += 1 }
  if may_go_on and is_name_word(passage, end) and not passage.is_abbreviated(end) { end += 1 }
  while is_particle(passage, end) { end += 1 }
  end
}

// The period after Jan or Al has been taken for an abbreviation's.
fn closes_name(passage: Passage, at: Int) -> Bool {
  passage.is_abbreviated(at)
    and not is_initial(passage, at)
    and not vocabulary.name_prefixes.has(passage.key(at))
}

fn name_wording(passage: Passage, from: Int, to: Int) -> Text {
  wording = passage.wording(from, to)
  keeps_period = passage.kind(to) == :comma or passage.key(to - 1) is "jr" | "sr"
  if closes_name(passage, to - 1) and not keeps_period { wording.trim_suffix(".") } else { wording }
}

fn is_name_word(passage: Passage, at: Int) -> Bool {
  if passage.kind(at) != :word { return is_initial(passage, at) }
  if passage.is_italic(at) or passage.key(at) == "the" { return false }

  passage.is_capitalized(at)
    or is_particle(passage, at)
    or ["d'", "al-"].any(prefix => passage.key(at).starts_with(prefix))
}

fn is_particle(passage: Passage, at: Int) -> Bool {
  passage.is_lower_case(at) and vocabulary.name_particles.has(passage.key(at))
}

// The hyphen of J.-P. counts as one.
fn is_initial(passage: Passage, at: Int) -> Bool {
  authors.is_initial(passage, if passage.key(at) == "-" { at + 1 } else { at })
}
