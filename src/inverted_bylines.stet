// Reads authors who are given surname first and have only a comma after them, as in "Thomas, Keith,
// Religion". "Marx, Capital, Penguin" has the same shape, so the rule for a name is a narrow one.
part of bylines

const max_given_names = 3

// Returns each way to read them, the longest first, since a title can look like coauthors.
pub fn read_before_comma(passage: Passage) -> List<Byline> {
  first = read_inverted_person(passage, 0) else return []
  readings = [
    read_list(passage, first, at => read_inverted_person(passage, at), any_name),
    read_list(passage, first, at => read_whole_name(passage, at), any_name),
    read_list(passage, first, _ => none, any_name),
  ]
  readings.filter_map(reading => {
    byline = try reading
    if passage.kind(byline.end) != :comma { return none }
    Byline { ..byline, end: byline.end + 1, is_in_note_form: true }
  })
}

// A note's reader wouldn't take "A Ames" or "Aziz al-Azmeh" for a name, but here it has to be one.
fn any_name(person: Str) -> authors.Name? {
  if name_of(person) is some(name) { return name }

  passage = Passage(person)
  var words = List<Text>()
  for at in 0..passage.size() {
    if is_name_part(passage, at) { words.push(passage.key(at)) }
  }

  surname = try words.pop()
  authors.Name { surname, others: words }
}

fn read_inverted_person(passage: Passage, from: Int) -> (Text, Int)? {
  comma = skip_name_words(passage, from)
  if comma == from or passage.kind(comma) != :comma { return none }

  end = skip_name_words(passage, comma + 1)
  (surname, given) = (main_names(passage, from, comma), main_names(passage, comma + 1, end))
  spelled_out = given.filter(at => passage.key(at).char_count() > 1)
  is_name = 1 <= given.size <= max_given_names
    and (surname.size <= 1 or spelled_out.is_empty())
    and could_be_surname(passage, surname)
    and spelled_out.all(at => could_be_given_name(passage, at))
  precedes_volume =
    passage.is_lower_case(end + 1) and vocabulary.roman_numerals.has(passage.key(end + 1))
  if not is_name or precedes_volume { return none }

  with_generation(passage, "{passage.wording(comma + 1, end)} {passage.wording(from, comma)}", end)
}

// "Idem", "See Bell" and "E. P. Thompson" aren't surnames.
fn could_be_surname(passage: Passage, words: [Int]) -> Bool {
  not words.any(at => {
    is_signal = words.size > 1 and vocabulary.signals.has(passage.key(at))
    is_signal or vocabulary.citation_leads.has(passage.key(at)) or is_initial(passage, at)
  })
}

// "On Liberty" is a title, and "Ed." is a role, though Ed is a name.
fn could_be_given_name(passage: Passage, at: Int) -> Bool {
  key = passage.key(at)
  is_role = vocabulary.editor_roles.has(key) and (key != "ed" or passage.is_abbreviated(at))
  not is_role and not vocabulary.common_words.has(key)
}

// A coauthor needs a given name too, since "Ames, Bell, and Cole" is three surnames.
fn read_whole_name(passage: Passage, from: Int) -> (Text, Int)? {
  end = skip_name_words(passage, from)
  if main_names(passage, from, end).size < 2 { return none }

  with_generation(passage, passage.wording(from, end), end)
}

fn skip_name_words(passage: Passage, from: Int) -> Int {
  var end = from
  while is_name_part(passage, end) { end += 1 }
  end
}

fn is_name_part(passage: Passage, at: Int) -> Bool {
  is_name_word(passage, at) and passage.key(at) is not "jr" | "sr"
}

// Returns the positions of the names and initials in from..to. "De", "Le" and "St" go with the name
// after them, and J.-P. is one.
fn main_names(passage: Passage, from: Int, to: Int) -> List<Int> {
  var positions = List<Int>()
  for at in from..to {
    key = passage.key(at)
    is_prefix = at + 1 < to and (vocabulary.name_particles.has(key) or key == "st")
    is_joined = key == "-" or passage.key(at - 1) == "-"
    if not is_prefix and not is_joined and not is_particle(passage, at) { positions.push(at) }
  }

  positions
}
