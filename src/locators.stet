// A locator says where in a work to look, as in "vol. 2, pp. 45–47".
part leaves

import unicode
import ./dates
import ./titles
import ./tokens { Passage, without_italics }
import ./vocabulary

// `pages` is as it was written, less any "p." or "pp.". It may name a folio or a chapter instead.
pub data Locator {
  volume: Text? = none,
  pages: Text? = none,
  has_unread_page: Bool = false,     // A page is written, but not in a form that can be read.
  has_own_shelf_mark: Bool = false,  // One follows its leaf, as in "fol. 4 of HO 42/96".
  as_volume: (Text, Text)? = none,   // Pages such as "xii, 3", read as a volume and its pages.
}

pub fn Locator.has_roman_volume(self) -> Bool {
  @volume is some(volume) and volume.trim_chars(roman_letters).is_empty()
}

const roman_letters = ascii_set("ivxlc-")

// Says whether this has just the pages that were written, though their first may be its volume.
pub spec fn Locator.has_pages_of(self, written: Locator) -> Bool {
  @pages == written.pages
    or (written.as_volume is some((volume, pages)) and @volume == volume and @pages == pages)
}

// Fills in what this locator leaves out from the one that it refers back to.
pub fn Locator.inheriting(self, earlier: Locator) -> Locator {
  claim if @pages is not none or @has_unread_page { result.has_pages_of(self) }
  claim if @volume is not none { result == self }  // One volume's page is never put in another.
  claim if @volume is none and @pages is none and not @has_unread_page { result == earlier }
  claim if @volume is none {
    if @pages is not none and @as_volume is some((volume, pages)) and earlier.has_roman_volume() {
      result == Locator { volume, pages }
    } else {
      result.volume == earlier.volume and (@pages is none or result.pages == @pages)
    }
  }

  if @volume is not none { return self }
  if @pages is none and not @has_unread_page { return earlier }
  if @pages is not none and @as_volume is some((volume, pages)) and earlier.has_roman_volume() {
    return Locator { volume, pages }
  }

  Locator { ..self, volume: earlier.volume }
}

// Says whether this place is the shelf mark, a comma and the leaf.
spec fn Locator.joins(self, mark: Text, leaf: Text) -> Bool {
  @pages is some(pages) and pages.bytes == mark.bytes + ", ".bytes + leaf.bytes
}

// Says whether this has the pages that were written. Only a leaf may have anything before it.
pub spec fn Locator.keeps_pages_of(self, written: Locator) -> Bool {
  @has_pages_of(written)
    or (written.pages is some(leaf)
      and begins_with_leaf(leaf)
      and any mark: Text { @joins(mark, leaf) })
}

// Inherits from the earlier locator, and also keeps its shelf mark if this begins with a leaf.
pub fn Locator.following(self, earlier: Locator) -> Locator {
  claim if @volume is none
      and @pages is some(leaf)
      and begins_with_leaf(leaf)
      and not @has_own_shelf_mark
      and earlier.pages is some(place)
      and shelf_mark_of(place) is some(mark) {
    result.joins(mark, leaf) and result.volume == earlier.volume
  } else {
    result == @inheriting(earlier)
  }

  // Nothing that the author wrote is lost to a shelf mark.
  claim if @pages is not none or @has_unread_page { result.keeps_pages_of(self) }

  if @volume is none
      and @pages is some(leaf)
      and earlier.pages is some(place)
      and begins_with_leaf(leaf)
      and not @has_own_shelf_mark
      and shelf_mark_of(place) is some(mark) {
    return Locator { volume: earlier.volume, pages: "{mark}, {leaf}" }
  }

  @inheriting(earlier)
}

// Says whether this names a volume other than the one that it would stay in.
pub fn Locator.leaves(self, volume: Str) -> Bool {
  @inheriting(Locator { volume }).volume is some(named) and not is_same_number(named, volume)
}

pub fn is_same_number(one: Str, other: Str) -> Bool {
  one == other or (value_of(one) is some(value) and value_of(other) == value)
}

// Reads a number in figures or in roman numerals.
fn value_of(number: Str) -> Int? {
  if number.to_int() is some(value) { return value }

  var total = 0, previous = 0
  for letter in number.lower_ascii().chars {
    value = try roman_value(letter)
    total += if previous < value { value - 2 * previous } else { value }
    previous = value
  }

  total
}

table roman_value(letter: Char) -> Int? {
  'i'  => 1
  'v'  => 5
  'x'  => 10
  'l'  => 50
  'c'  => 100
  else => none
}

// Returns what to write after a work to cite this place in it.
pub fn Locator.suffix(self) -> Text {
  var text = ""
  if @volume is some(volume) { text.add(", vol. {volume}") }
  if @pages is some(pages) { text.add(", {pages}") }
  text
}

// Reads a locator and the comma, colon or parentheses that set it off. Returns it with the position
// after it. If the citation `has_volume` already, "ii, 8" is two pages.
pub fn read(passage: Passage, from: Int, has_volume: Bool = false) -> (Locator, Int)? {
  if passage.follows_blank_line(from) { return none }
  if passage.kind(from) != :parenthesis { return read_open(passage, from, has_volume) }
  if not vocabulary.page_markers.has(passage.key(from + 1)) { return none }

  (locator, end) = try read_open(passage, from + 1, has_volume)
  if passage.closer(from) == end { (locator, end + 1) } else { none }
}

fn read_open(passage: Passage, from: Int, has_volume: Bool) -> (Locator, Int)? {
  at = skip_lead_in(passage, from)
  (volume, volume_end) = read_volume(passage, at) else {
    if not has_volume and read_in_low_volume(passage, at) is some(found) { return found }

    (pages, end) = try read_pages(passage, at)
    return (Locator { pages, as_volume: as_volume(passage, at, end) }, end)
  }

  has_period = passage.key(volume_end) == "." and passage.is_number(volume_end + 1)
  pages_at = if has_period { volume_end + 1 } else { skip_lead_in(passage, volume_end) }
  (pages, end) = read_pages(passage, pages_at) else return (Locator { volume }, volume_end)
  (Locator { volume, pages }, end)
}

// Reads "ii, 8". A higher numeral is more likely a page of the preface.
fn read_in_low_volume(passage: Passage, at: Int) -> (Locator, Int)? {
  if passage.key(at) is not "i" | "ii" | "iii" | "iv" { return none }

  (_, end) = try read_pages(passage, at + 2)
  (volume, pages) = try as_volume(passage, at, end)
  if is_whole_place(passage, end) { (Locator { volume, pages }, end) } else { none }
}

// Splits the place at..end, if it's a lower-case roman numeral, a comma and a page in figures.
pub fn as_volume(passage: Passage, at: Int, end: Int) -> (Text, Text)? {
  is_numeral = vocabulary.roman_numerals.has(passage.key(at)) or is_large_roman(passage, at)
  has_page = passage.kind(at + 1) == :comma and passage.is_number(at + 2) and at + 2 < end
  if not is_numeral or passage.is_capitalized(at) or not has_page { return none }

  (passage.key(at), numbers_wording(passage, at + 2, end))
}

pub fn skip_lead_in(passage: Passage, from: Int) -> Int {
  at = if passage.kind(from) is :comma | :colon { from + 1 } else { from }
  if is_lead_word(passage, at) { at + 1 } else { at }
}

fn is_lead_word(passage: Passage, at: Int) -> Bool {
  passage.key(at) is "at" | "esp" | "especially" | "here"
}

pub fn is_page_number(passage: Passage, at: Int) -> Bool {
  passage.is_number(at) or is_lettered_page(passage, at)
}

// A word such as A14 is only a page if something leads up to it as one.
pub fn is_lettered_page(passage: Passage, at: Int) -> Bool {
  starts_italics = passage.is_italic(at) and not passage.is_italic(at - 1)
  if not is_letter_and_digits(passage, at) or starts_italics { return false }

  before = at - 1
  listed = if passage.kind(before - 1) == :comma { before - 2 } else { before - 1 }
  continues_list = (passage.kind(before) == :dash or passage.key(before) is "and" | "&")
    and (passage.is_number(listed) or is_letter_and_digits(passage, listed))

  // "Ibid. A14" would otherwise inherit a page, but "Ibid. A4 paper was used" should.
  follows_ibid = passage.key(before) is "ibid" | "ibidem" | "ib" | "id" | "idem" | "cit"
    and passage.kind(at + 1) != :word

  passage.kind(before) is :comma | :colon
    or (passage.kind(before) == :closer and passage.kind(before - 1) == :comma)
    or is_lead_word(passage, before)
    or vocabulary.page_markers.has(passage.key(before))
    or continues_list
    or follows_ibid
}

// Like a number, it may have a suffix, as in A14ff. H2O has a second capital, and isn't one.
pub fn is_letter_and_digits(passage: Passage, at: Int) -> Bool {
  passage.is_capitalized(at)
    and passage.key(at).chars.get(1) is some('0'..='9')
    and passage.wording(at, at + 1).char_list().count(c => unicode.is_upper(c)) == 1
}

// Reads the volume of "vol. 2", "2:45", "II, 45" or "ii. 45".
pub fn read_volume(passage: Passage, at: Int) -> (Text, Int)? {
  if vocabulary.volume_markers.has(passage.key(at)) {
    end = try skip_range(passage, at + 1)
    return (numbers_wording(passage, at + 1, end), end)
  }

  is_volume = if is_roman(passage, at) {
    after_comma = passage.skip_comma(at + 1)
    passage.key(at) != "l"
      and ((passage.is_capitalized(at) and is_page_number(passage, after_comma))
        or (passage.is_abbreviated(at) and passage.is_number(at + 1))
        or (passage.key(at + 1) is "." | ":" and is_page_number(passage, at + 2))
        or vocabulary.page_markers.has(passage.key(after_comma)))
  } else {
    passage.is_number(at)
      and passage.kind(at + 1) == :colon
      and is_numeral(passage, at + 2)
      and dates.read_figures(passage, at) is none
  }

  if is_volume { (numbers_wording(passage, at, at + 1), at + 1) } else { none }
}

// Reads a list such as "pp. 45–47, 50 n. 3 and 61ff.".
fn read_pages(passage: Passage, from: Int) -> (Text, Int)? {
  end = skip_more_places(passage, try skip_place(passage, from), is_dated_place(passage, from))
  start = if vocabulary.page_markers.has(passage.key(from)) { from + 1 } else { from }
  (numbers_wording(passage, start, end), end)
}

fn is_dated_place(passage: Passage, at: Int) -> Bool {
  dates.read_figures(passage, skip_markers(passage, at)) is not none
}

// Skips the rest of a list. A date in figures may be a shelf mark, so any leaf can follow one.
fn skip_more_places(passage: Passage, from: Int, follows_leaf_or_date: Bool) -> Int {
  var end = from, takes_leaves = follows_leaf_or_date
  loop {
    if passage.follows_blank_line(end) { break }

    var at = skip_lead_in(passage, end)
    if passage.key(at) is "and" | "&" { at += 1 }
    if takes_leaves and is_leaf(passage, at) { at += 1 }
    next_end = skip_place(passage, at) else break
    if is_dated_place(passage, at) { takes_leaves = true }
    if runs_into_prose(passage, next_end) and not (takes_leaves and is_leaf(passage, next_end)) {
      break
    }

    end = next_end
  }

  end
}

// Says whether the number that ends here counts something else, as in "45 people".
pub fn runs_into_prose(passage: Passage, end: Int) -> Bool {
  passage.kind(end) == :word
    and not passage.is_abbreviated(end - 1)
    and not vocabulary.connectives.has(passage.key(end))
    and not is_marker(passage, end)
    and not passage.is_past_place(end)
}

// "46 discusses this" is a page and a remark, but "3 mai 1820" and "2nd series" are places.
pub fn is_whole_place(passage: Passage, end: Int) -> Bool {
  if not runs_into_prose(passage, end) { return true }

  var word = end
  while vocabulary.minor_words.has(passage.key(word)) { word += 1 }
  next = passage.skip_comma(word + 1)
  leads_to_number = passage.is_number(next) and not runs_into_prose(passage, next + 1)
  is_ordinal = passage.key(end - 1).last_bytes(2) is "st" | "nd" | "rd" | "th"
  titles.is_prose_word(passage, word) and not leads_to_number and not is_ordinal
}

pub fn is_marker(passage: Passage, at: Int) -> Bool {
  key = passage.key(at)
  if key == "s" { return passage.is_number(at + 1) }  // A section, or a page in German.

  vocabulary.page_markers.has(key)
    or vocabulary.division_markers.has(key)
    or passage.is_clipped_leaf(at)
}

fn skip_place(passage: Passage, from: Int) -> Int? {
  is_title = passage.is_italic(from) and passage.is_capitalized(from)
  if is_title and not is_lettered_page(passage, from) { return none }
  if vocabulary.unnumbered_places.has(passage.key(from)) {
    return if passage.kind(from + 1) == :word { none } else { from + 1 }
  }

  end = try skip_range(passage, skip_markers(passage, from))
  if passage.key(end) == "et" and passage.key(end + 1) == "seq" { return end + 2 }

  has_suffix = passage.key(end) is "f" | "ff" | "n" | "sq" | "sqq" | "passim"
  if has_suffix and not passage.is_number(end + 1) { end + 1 } else { end }
}

fn skip_markers(passage: Passage, from: Int) -> Int {
  var at = from
  while is_marker(passage, at) { at += 1 }
  at
}

fn skip_range(passage: Passage, at: Int) -> Int? {
  end = try skip_numeral(passage, at)
  if passage.kind(end) is :dash | :colon { skip_numeral(passage, end + 1) else end } else { end }
}

// A date in figures is one place, such as a diary's entry.
fn skip_numeral(passage: Passage, at: Int) -> Int? {
  if dates.read_figures(passage, at) is some((_, end)) { return end }
  if is_numeral(passage, at) { at + 1 } else { none }
}

// Unless it's like "xii", a roman numeral before a word is more likely a word or an initial, as in
// "I think".
fn is_numeral(passage: Passage, at: Int) -> Bool {
  if is_page_number(passage, at) { return true }

  if not is_roman(passage, at) { return false }
  if not passage.is_capitalized(at) and passage.key(at).size > 1 { return true }

  is_initial = passage.is_capitalized(at) and passage.is_capitalized(at + 1)
  not is_initial and not is_pronoun(passage, at) and not runs_into_prose(passage, at + 1)
}

// These words can follow a page, as in "45 also has a map", so "I have" doesn't run into prose.
pub fn is_pronoun(passage: Passage, at: Int) -> Bool {
  has_aside = passage.kind(at + 1) == :comma
    and passage.kind(at - 1) != :comma
    and passage.key(at + 2) is "too" | "however" | "though" | "myself" | "for"
  has_verb = passage.key(at + 1) is "have" | "was" | "also" | "see" | "compare" | "cited" | "quoted"
  passage.key(at) == "i"
    and passage.is_capitalized(at)
    and (has_verb or has_aside)
    and not is_marker(passage, at - 1)
    and not vocabulary.volume_markers.has(passage.key(at - 1))
}

pub fn is_roman(passage: Passage, at: Int) -> Bool {
  passage.key(at).split('-').all(part => vocabulary.roman_numerals.has(part))
}

// Says whether this could number a periodical's volume or issue, which can run past lxxxix.
pub fn is_issue_number(passage: Passage, at: Int) -> Bool {
  passage.is_number(at) or is_roman(passage, at) or is_large_roman(passage, at)
}

pub fn is_large_roman(passage: Passage, at: Int) -> Bool {
  key = passage.key(at)
  rest = key.trim_start_chars("c").trim_prefix("xc")
  rest.size < key.size and (rest.is_empty() or vocabulary.roman_numerals.has(rest))
}

// The period after a numeral such as x. is taken for an initial's, and isn't part of the number.
fn numbers_wording(passage: Passage, from: Int, to: Int) -> Text {
  wording = without_italics(passage.wording(from, to))
  if is_roman(passage, to - 1) { wording.trim_suffix(".") } else { wording }
}
