// Spots a page beside a shorthand that isn't in a form that we can read, as in "Ibid., xcii" or
// "Ibid., my italics, p. 9". If it passed for commentary, the earlier page would be shown instead.
part of citations

fn Match.leaves_page_unread(self, passage: Passage, from: Int) -> Bool {
  if not @form.may_inherit() or @locator != Locator {} { return false }

  (@issue is some((issue, _)) and issue.locator.pages is not none)
    or (has_page(passage, @end) and not passage.follows_blank_line(@end))
    or follows_page(passage, from)
    or precedes_other_place(passage, @end)
}

// Too many words can name a place to list them, so it's those that open commentary that are listed.
fn precedes_other_place(passage: Passage, end: Int) -> Bool {
  word = if passage.key(end + 1) == "see" { end + 2 } else { end + 1 }
  passage.kind(end) == :comma
    and (passage.is_lower_case(word) or passage.past_place(word) == :lead_in)
    and not vocabulary.commentary_openers.has(passage.key(word))
}

// As in "pp. 9–12 of ibid."
fn follows_page(passage: Passage, from: Int) -> Bool {
  if passage.key(from - 1) != "of" { return false }

  var at = from - 2
  while could_number_page(passage, at) or passage.kind(at) is :dash | :comma { at -= 1 }
  at < from - 2 and vocabulary.page_markers.has(passage.key(at))
}

// Looks through the rest of the clause, as far as anything that could begin another citation.
fn has_page(passage: Passage, from: Int) -> Bool {
  var at = from, open_parentheses = 0, is_set_off = true
  loop {
    if is_marked_page(passage, at) or (is_set_off and is_bare_page(passage, at)) {
      return not is_in_this_book(passage, at)
    }

    if ends_with_stop(passage, at) or may_begin_citation(passage, at) { return false }

    match passage.kind(at) {
      :stop | :edge => return false
      :parenthesis => open_parentheses += 1
      :closer => if open_parentheses == 0 { return false } else { open_parentheses -= 1 }
      // The comma in "1,500" or "tables 1, 2" sets nothing off.
      :comma => is_set_off = at == from or not passage.is_number(at - 1)
      :word => if not vocabulary.page_leads.has(passage.key(at)) { is_set_off = false }
      :quote | :colon | :dash | :symbol => {}
    }

    at = if passage.kind(at) == :quote { passage.skip_group(at) } else { at + 1 }
  }
}

// "p9", "p. [9]" and "sig. B2" are pages wherever they are.
fn is_marked_page(passage: Passage, at: Int) -> Bool {
  key = passage.key(at)
  if passage.is_capitalized(at) { return false }
  if key.starts_with("p") and key.trim_start_chars("p").get(0) is some('0'..='9') { return true }
  if not vocabulary.page_markers.has(key) and not shows_page(passage, at) { return false }

  has_period = passage.key(at + 1) == "." and not key.starts_with("page")
  has_mark = has_period or passage.kind(at + 1) is :parenthesis | :symbol
  could_number_page(passage, if has_mark { at + 2 } else { at + 1 })
}

// Says whether this word shows that a page follows, as "p." does.
fn shows_page(passage: Passage, at: Int) -> Bool {
  vocabulary.unread_page_markers.has(passage.key(at))
    or vocabulary.leaf_word(passage.key(at))?.shows_page == true
    or passage.is_clipped_leaf(at)
}

fn is_bare_page(passage: Passage, at: Int) -> Bool {
  // As in "C. Hill agrees", "K2 was climbed" or "c. 1830".
  begins_phrase =
    (passage.is_capitalized(at) or passage.is_abbreviated(at)) and passage.kind(at + 1) == :word
  could_number_page(passage, at)
    and not begins_phrase
    and not locators.is_pronoun(passage, at)
    and not dates.is_year(passage, at)
    and not locators.runs_into_prose(passage, at + 1)
}

fn could_number_page(passage: Passage, at: Int) -> Bool {
  locators.is_issue_number(passage, at) or locators.is_letter_and_digits(passage, at)
}

// As in "see p. 12 above".
fn is_in_this_book(passage: Passage, page: Int) -> Bool {
  locators.read(passage, page) is some((_, end)) and passage.key(end) is "above" | "below"
}

fn may_begin_citation(passage: Passage, at: Int) -> Bool {
  passage.is_capitalized(at)
    or names_note(passage, at)
    or vocabulary.citation_leads.has(passage.key(at))
}
