// Spots a reference that's in no form that we can read, such as a shelf mark or a legal case. If it
// passed for commentary, the next ibid. would be credited to the work before it.
import ./locators
import ./titles
import ./tokens { Passage }
import ./vocabulary
import ./works
import ./dates

// Takes a clause, or the rest of one, with no citation in it. Returns the tokens of the reference.
pub fn find(passage: Passage, from: Int, to: Int, follows_citation: Bool) -> (Int, Int)? {
  var start = from, end = to, has_signal = false
  while start < end and is_lead_in(passage, start, has_signal) {
    if vocabulary.signals.has(passage.key(start)) { has_signal = true }
    start += 1
  }

  while start < end and passage.kind(end - 1) is :stop | :comma { end -= 1 }
  if start == end or (follows_citation and is_afterthought(passage, from, start)) { return none }
  if points_inside_book(passage, start, end) { return none }

  // An abbreviation that wasn't read as a citation is commentary.
  could_be_work = (passage.is_capitalized(start) or passage.kind(start) == :quote)
    and passage.abbreviation_at(start) is none
  is_reference = (has_signal and could_be_work)
    or (vocabulary.source_openers.has(passage.key(start)) and passage.is_capitalized(start))
    or unquoted(passage, start, end).any(at => is_telltale(passage, at))
    or is_terse_with_number(passage, start, end)
  if is_reference { (start, end) } else { none }
}

fn is_lead_in(passage: Passage, at: Int, has_signal: Bool) -> Bool {
  key = passage.key(at)
  is_initial = passage.is_capitalized(at) and key.size == 1 and passage.key(at + 1) != "g"
  passage.kind(at) is :comma | :stop | :closer
    or vocabulary.signals.has(key)
    or (vocabulary.fillers.has(key) and not is_initial)
    or (has_signal and vocabulary.fillers_after_signal.has(key))
}

// "(table 3)" or a web address after a citation says more about the same work.
fn is_afterthought(passage: Passage, from: Int, start: Int) -> Bool {
  is_same_clause = passage.kind(from - 1) != :stop and start == passage.skip_comma(from)
  (is_same_clause and not (start == from and passage.is_capitalized(start)))
    or is_address(passage, start)
    or passage.key(start) is "doi" | "accessed" | "available"
}

// "See chapter 3" and "see p. 45 above" cite no other work, but "see notes 3–5 above" does.
fn points_inside_book(passage: Passage, start: Int, end: Int) -> Bool {
  positions = unquoted(passage, start, end)
  if positions.any(at => names_notes(passage, at)) { return false }

  passage.key(end - 1) is "above" | "below"
    or (passage.key(start) is "chapter" | "chap" | "table" | "figure" | "fig" | "appendix" | "part"
      and not positions.any(at => passage.kind(at) == :comma))
}

fn names_notes(passage: Passage, at: Int) -> Bool {
  passage.key(at) is "n" | "nn" | "note" | "notes" | "fn" | "footnote" | "footnotes"
    and passage.is_number(at + 1)
}

// Lists the positions in from..to, apart from those inside a quotation.
fn unquoted(passage: Passage, from: Int, to: Int) -> List<Int> {
  var positions = List<Int>(), at = from
  while at < to {
    positions.push(at)
    at = if passage.kind(at) == :quote { passage.skip_group(at) } else { at + 1 }
  }

  positions
}

// Says whether something begins here that prose doesn't have.
fn is_telltale(passage: Passage, at: Int) -> Bool {
  is_marker = locators.is_marker(passage, at) and passage.is_abbreviated(at)
  is_author_and_date = passage.is_capitalized(at)
    and not vocabulary.months.has(passage.key(at))
    and not vocabulary.common_words.has(passage.key(at))
    and dates.is_year(passage, at + 1)
    and passage.kind(at + 2) is :comma | :colon
    and locators.is_page_number(passage, at + 3)
  is_lifetime = passage.kind(at + 2) == :dash

  ((is_marker or vocabulary.shelf_words.has(passage.key(at)))
      and locators.is_page_number(passage, at + 1))
    or names_notes(passage, at)
    or is_author_and_date
    or (works.dating_of(passage, at) is not none and not is_lifetime)
    or is_address(passage, at)
}

pub fn is_address(passage: Passage, at: Int) -> Bool {
  passage.key(at).contains("://") or passage.key(at).starts_with("www.")
}

fn is_terse_with_number(passage: Passage, start: Int, end: Int) -> Bool {
  positions = unquoted(passage, start, end)
  ends_with_page = passage.kind(end - 2) == :comma
    and locators.is_page_number(passage, end - 1)
    and not dates.is_year(passage, end - 1)
  ends_with_page
    or (positions.any(at => locators.is_page_number(passage, at))
      and not positions.any(at => titles.is_prose_word(passage, at)))
}
