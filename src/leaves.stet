// A leaf is a folio or a membrane of a document, as in "fol. 3" or "m. 4d". It's no use without the
// document's shelf mark, so a shorthand that gives only a leaf keeps the earlier one.
part of locators

pub fn is_leaf(passage: Passage, at: Int) -> Bool {
  word = vocabulary.leaf_word(passage.key(at)) else return false
  is_leaf_word = match word.spelling {
    :whole => true
    :abbreviated | :clipped => passage.is_abbreviated(at)
    // "F. 16/4" is a shelf mark of its own, and "p.m." is a time.
    :letter => passage.is_abbreviated(at)
      and not passage.is_capitalized(at)
      and not (passage.key(at - 1) is "a" | "p" and passage.end(at - 1) == passage.start(at))
  }

  is_leaf_word
    and (passage.is_number(at + 1) or (passage.is_lower_case(at + 1) and is_roman(passage, at + 1)))
}

// Reads a list of places that begins with a leaf. "Folios 3–4" would begin a sentence.
pub fn read_leaves(passage: Passage, from: Int) -> (Locator, Int)? {
  at = skip_lead_in(passage, from)
  if not is_leaf(passage, at) or passage.is_capitalized(at) or passage.follows_blank_line(from) {
    return none
  }

  end = skip_more_places(passage, try skip_place(passage, at + 1), follows_leaf_or_date: true)
  (Locator { pages: numbers_wording(passage, at, end) }, end)
}

pub fn begins_with_leaf(place: Str) -> Bool {
  // This is asked for each candidate, so a plain page isn't broken into tokens.
  place.get(0) is not some('0'..='9') and is_leaf(Passage(place), 0)
}

// Returns all that comes before the place's first leaf or page, if that has a shelf mark in it.
pub fn shelf_mark_of(place: Str) -> Text? {
  passage = Passage(place)
  var end = 0
  while end < passage.size() and not is_leaf(passage, end) and not says_page(passage, end) {
    end = passage.skip_group(end)
  }

  while passage.kind(end - 1) is :comma | :colon | :dash or is_lead_word(passage, end - 1) {
    end -= 1
  }

  if not has_shelf_mark(passage, 0, end) { return none }

  mark = passage.wording(0, end)
  if passage.continues_italics(end - 1) { without_italics(mark) } else { mark }
}

// "P. Smith", "p.m." and "n.p." have no page.
fn says_page(passage: Passage, at: Int) -> Bool {
  is_joined = passage.is_abbreviated(at - 1) and passage.end(at - 1) == passage.start(at)
  passage.key(at) is "p" | "pp"
    and passage.is_abbreviated(at)
    and passage.is_lower_case(at)
    and passage.key(at + 1) != "m"
    and not is_joined
}

pub fn has_shelf_mark(passage: Passage, from: Int, to: Int) -> Bool {
  var joined_numbers = 0  // Letters may be among them, as in "E179/B/12".
  for at in from..to {
    if passage.key(at) != "/" and passage.key(at - 1) != "/" { joined_numbers = 0 }
    if passage.key(at).bytes.any(byte => byte.is_digit()) { joined_numbers += 1 }
    if joined_numbers > 1 or says_manuscript(passage, at) or passage.key(at) == "box" {
      return true
    }
  }

  false
}

// The capitals tell it from the "Ms." before a name.
pub fn says_manuscript(passage: Passage, at: Int) -> Bool {
  passage.key(at) is "ms" | "mss" and passage.wording(at, at + 1).contains("MS")
}
