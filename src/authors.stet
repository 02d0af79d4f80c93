// Reads the authors at the start of a citation, and decides whether two lists of them agree.
import ./locators
import ./tokens { Passage }
import ./vocabulary

// `others` holds the given names and initials, and the end of a name such as Gregory of Tours.
pub data Name {
  surname: Text,
  others: List<Text> = [],
  generation: Text? = none,  // "jr" or "sr"
}

pub data Authors {
  wording: Text,
  names: List<Name>,
  has_more: Bool = false,  // The list ends with "et al.".
}

// Says whether these could be the same people. Smith alone isn't Smith and Jones.
pub fn Authors.agrees_with(self, other: Authors) -> Bool {
  claim if self == other { result }

  // People with different surnames are never taken for each other.
  claim if result {
    every at in 0..min(@names.size, other.names.size) {
      @names[at].surname == other.names[at].surname
    }
  }

  counts_agree = (@has_more or @names.size >= other.names.size)
    and (other.has_more or other.names.size >= @names.size)
    and (@has_more or @names.size > 1) == (other.has_more or other.names.size > 1)
  if not counts_agree { return false }

  for index, name in @names {
    if other.names.get(index) is some(other_name) and not name.agrees_with(other_name) {
      return false
    }
  }

  true
}

fn Name.agrees_with(self, other: Name) -> Bool {
  @surname == other.surname
    and (@generation is none or other.generation is none or @generation == other.generation)
    and (is_shorter_form(@others, other.others) or is_shorter_form(other.others, @others))
}

// Says whether each of the short form's names is in the long one, in order, at least as an initial.
fn is_shorter_form(short: [Text], long: [Text]) -> Bool {
  claim if short == long { result }

  var matched = 0
  for name in long {
    wanted = short.get(matched) else break
    if wanted == name or is_initial_of(wanted, name) or is_initial_of(name, wanted) { matched += 1 }
  }

  matched == short.size
}

fn is_initial_of(initial: Str, name: Str) -> Bool { initial == name.first_chars(1) }

// Returns the authors with the position after them. A name can have "of" in it only at the start of
// a clause, since elsewhere that's more likely to be prose, as in "the Memoirs of Smith". Unless it
// `takes_any_list`, only the first name is read of one that could be a name and a title.
pub fn read(
  passage: Passage,
  from: Int,
  starts_clause: Bool,
  takes_any_list: Bool = false,
) -> (Authors, Int)? {
  (first, first_end) = try read_name(passage, from, starts_clause)
  (names, names_end) =
    read_coauthors(passage, first, first_end, takes_any_list) else ([first], first_end)

  var end = names_end
  et = passage.skip_comma(end)
  has_more = passage.key(et) is "et" | "and" and passage.key(et + 1) is "al" | "others"
  if has_more { end = et + 2 }

  wording = passage.wording(from, end).trim_suffix("'s").trim_suffix("’s")
  (Authors { wording, names, has_more }, end)
}

// Reads just the first author of a list.
pub fn read_first(passage: Passage, from: Int) -> (Authors, Int)? {
  (name, end) = try read_name(passage, from, starts_clause: true)
  (Authors { wording: passage.wording(from, end), names: [name] }, end)
}

// Reads the rest of "A and B" or "A, B, and C".
fn read_coauthors(
  passage: Passage,
  first: Name,
  from: Int,
  takes_any_list: Bool,
) -> (List<Name>, Int)? {
  var names: List<Name> = [first], end = from
  loop {
    at = passage.skip_comma(end)
    is_last = passage.key(at) is "and" | "&"
    if not is_last and at == end { return none }

    (name, name_end) =
      try read_name(passage, if is_last { at + 1 } else { at }, starts_clause: false)
    names.push(name)
    end = name_end
    if is_last { break }
  }

  is_list_like_title = names.size > 2 and not continues_as_citation(passage, names, end)
  if is_list_like_title and not takes_any_list { none } else { (names, end) }
}

// "Marx, Engels and Lenin" has the same shape as "Tolstoy, War and Peace", so what follows decides.
fn continues_as_citation(passage: Passage, names: [Name], end: Int) -> Bool {
  if passage.kind(end) != :comma { return passage.key(end + 1) is "eds" | "n" }

  next = end + 1
  if passage.is_italic(next) or passage.kind(next) == :quote { return true }
  if passage.key(next) is "eds" | "op" | "loc" | "supra" { return true }

  is_place_and_year = passage.kind(next + 1) is :comma | :colon and passage.is_number(next + 2)
  passage.is_capitalized(next)
    and (names.all(name => not name.others.is_empty())
      or (names.all(name => name.others.is_empty()) and not is_place_and_year))
}

// Skips ", ed." or "(eds.)".
pub fn skip_role(passage: Passage, at: Int) -> Int {
  if not vocabulary.editor_roles.has(passage.key(at + 1)) { return at }
  if passage.closer(at) == at + 2 { return at + 3 }
  if passage.kind(at) == :comma and passage.kind(at + 2) == :comma { at + 2 } else { at }
}

fn read_name(passage: Passage, from: Int, starts_clause: Bool) -> (Name, Int)? {
  var end = from
  while is_name_word(passage, end) or vocabulary.name_particles.has(passage.key(end)) { end += 1 }
  if end == from or not is_name_word(passage, end - 1) or is_initial(passage, end - 1) {
    return none
  }

  if end - from > 1 and is_generation(passage, end - 1) {
    others = parts(passage, from, end - 2)
    return (Name { surname: passage.key(end - 2), others, generation: passage.key(end - 1) }, end)
  }

  surname = passage.key(end - 1).trim_suffix("'s")
  var name = Name { surname, others: parts(passage, from, end - 1) }
  if starts_clause and passage.key(end) == "of" and is_name_word(passage, end + 1) {
    name.others.append(parts(passage, end, end + 2))
    end += 2
  } else if name.others.is_empty()
      and not is_generation(passage, end + 1)
      and skip_given_names(passage, end, starts_clause) is some(given_end) {
    name.others = parts(passage, end + 1, given_end)
    end = given_end
  }

  if passage.kind(end) == :comma and is_generation(passage, end + 1) {
    name.generation = passage.key(end + 1)
    end += 2
  }

  (name, end)
}

// Skips the ", E. P." of "Thompson, E. P., The Making". A name that's spelled out, as in "Bloch,
// Marc, *La société*", can only be told from a title if a marked title follows.
fn skip_given_names(passage: Passage, from: Int, starts_clause: Bool) -> Int? {
  if passage.kind(from) != :comma or not is_name_word(passage, from + 1) { return none }

  var end = from + 1
  while is_name_word(passage, end) { end += 1 }
  is_whole = if is_initial(passage, end - 1) {
    passage.kind(end) is :comma | :parenthesis or passage.key(end) is "and" | "&"
  } else {
    starts_clause
      and passage.kind(end) == :comma
      and (passage.is_italic(end + 1) or passage.kind(end + 1) == :quote)
      and not vocabulary.back_references.has(passage.key(end + 1))
  }

  if is_whole { end } else { none }
}

// Jean-Paul counts as two names, so that it agrees with J.-P.
fn parts(passage: Passage, from: Int, to: Int) -> List<Text> {
  var words = List<Text>()
  for at in from..to {
    for part in passage.key(at).split('-') {
      if not part.is_empty() { words.push(part) }
    }
  }

  words
}

fn is_name_word(passage: Passage, at: Int) -> Bool {
  if passage.is_italic(at) or locators.is_lettered_page(passage, at) { return false }
  if is_initial(passage, at) { return true }
  if passage.key(at) == "-" {
    return is_initial(passage, at - 1) and is_initial(passage, at + 1)
  }

  if passage.is_abbreviated(at) and passage.key(at) is "id" | "ib" | "ead" { return false }

  key = passage.key(at)
  passage.is_capitalized(at)
    and (not vocabulary.common_words.has(key) or is_bare_initial(passage, at))
}

pub fn is_initial(passage: Passage, at: Int) -> Bool {
  passage.is_capitalized(at) and passage.is_abbreviated(at) and passage.key(at).char_count() == 1
}

// Some styles write "A J Ayer", with no periods.
fn is_bare_initial(passage: Passage, at: Int) -> Bool {
  passage.key(at).size == 1 and passage.is_capitalized(at + 1) and passage.key(at + 1).size == 1
}

fn is_generation(passage: Passage, at: Int) -> Bool { passage.key(at) is "jr" | "sr" }
