// Reads a citation that begins with a same-author mark: idem, eadem, id. or a long dash.
part of citations

fn read_idem(passage: Passage, at: Int, context: Context) -> Match? {
  mark_end = try skip_idem(passage, at, context)
  if read_reference_after(passage, mark_end, Clue {}) is some(matched) {
    form: Form = match matched.form {
      :ibid(_) | :loc_cit(_) => :ibid(Clue {})
      else => by_same_author(matched.form, [], says_loc_cit(passage, mark_end))
    }

    return Match { ..matched, form }
  }

  if read_idem_title(passage, mark_end, context) is some(matched) { return matched }
  if passage.kind(at) == :dash { return none }

  // With no title, it's the same work as well.
  matched = with_any_place(passage, :ibid(Clue {}), mark_end)
  if follows_prose(passage, at, context) and not matched.has_place(passage) {
    none
  } else {
    matched
  }
}

// As in "et idem rex". An abbreviation may have ended the sentence, and "id." has its own rule.
fn follows_prose(passage: Passage, at: Int, context: Context) -> Bool {
  starts_sentence = passage.is_abbreviated(at - 1) and passage.is_capitalized(at)
  context == :prose
    and passage.key(at).ends_with("dem")
    and passage.kind(at - 1) == :word
    and not leads_to_citation(passage.key(at - 1))
    and not starts_sentence
    and not passage.follows_blank_line(at)
}

fn leads_to_citation(word: Str) -> Bool {
  vocabulary.fillers.has(word)
    or vocabulary.fillers_after_signal.has(word)
    or word is "of" | "on" | "to" | "or" | "vide" | "accord"
}

// A page that can't be read counts, unless it only comes after more prose.
fn Match.has_place(self, passage: Passage) -> Bool {
  is_next = passage.kind(@end) != :word or could_number_page(passage, @end)
  @locator != Locator {} or @issue is not none or (is_next and has_page(passage, @end))
}

fn skip_idem(passage: Passage, at: Int, context: Context) -> Int? {
  key = passage.key(at)
  if key is "idem" | "eadem" | "iidem" | "eidem" | "eaedem" { return at + 1 }
  if key is "id" | "ead" | "iid" and passage.is_abbreviated(at) {
    // "The id." can end a sentence.
    is_mark = context != :prose
      or passage.kind(at + 1) == :comma
      or locators.read(passage, at + 1) is not none
      or locators.read_leaves(passage, at + 1) is not none
    return if is_mark { at + 1 } else { none }
  }

  // In a note, unlike an entry, a dash can also be the punctuation of prose.
  if context == :prose or passage.kind(at - 1) == :dash { return none }
  passage.skip_long_dash(at)
}

fn read_idem_title(passage: Passage, mark_end: Int, context: Context) -> Match? {
  role_end = authors.skip_role(passage, mark_end)
  is_separated = passage.kind(role_end) == :comma
    or (passage.kind(role_end - 1) == :dash and passage.key(role_end) == ".")
  if not is_separated or names_place(passage, role_end + 1) { return none }
  if names_date(passage, role_end + 1) { return none }

  whole = try titles.read(passage, role_end + 1)
  role = role_wording(passage, mark_end, role_end)
  title = without_pages(passage, whole) else return read_idem_full(passage, role, whole)
  keywords = title.keywords(passage)
  if read_reference_after(passage, title.end, Clue {}) is some(matched) {
    form = by_same_author(matched.form, keywords, says_loc_cit(passage, title.end))
    return Match { ..matched, form }
  }

  essay = read_essay(passage, none, role, title, context)
  essay_or_full(passage, essay, read_idem_full(passage, role, whole))
    else with_usual_place(passage, :idem_short(keywords), title.end)
}

// Returns the form of an idem and a title, which may be empty, that come before a reference.
fn by_same_author(reference: Form, take title: List<Text>, means_same_place: Bool) -> Form {
  match reference {
    :forward => :forward
    :pointer(pointer) =>
      :idem_pointer(Pointer { label: pointer.label, clue: Clue { title }, means_same_place })
    :ibid(_) => :idem_ibid(title)
    :loc_cit(_) => :idem_loc_cit(title)
    else => :idem_op_cit(title)
  }
}

// A comma or a parenthesis may come first.
fn says_loc_cit(passage: Passage, from: Int) -> Bool {
  passage.key(from) == "loc" or passage.key(from + 1) == "loc"
}

// Unlike read_full, this doesn't ask whether it's credible. The idem shows that it's a citation.
fn read_idem_full(passage: Passage, role: Str, whole: Title) -> Match? {
  reading = try read_publication(passage, whole)
  full_or_short(
    passage,
    reading,
    role,
    whole,
    full => :idem_full(full),
    title => :idem_short(title),
  )
}

// "Id., May 5, 1920, 7" gives a date, but "Idem, May 1968 (Paris, 1998)" gives a title.
fn names_date(passage: Passage, at: Int) -> Bool {
  (date, end) = dates.read(passage, at) else return false
  date.month is not none
    and not passage.is_italic(at)
    and (passage.kind(end) is :stop | :closer | :edge or locators.read(passage, end) is not none)
}
