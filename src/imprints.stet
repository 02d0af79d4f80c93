// A year isn't a work's date if an imprint follows it, as in "Waterloo, 1815 (York, 1990)" and "The
// Protestant Ethic (1905), trans. Talcott Parsons (London, 1930)".
part of works

pub data Imprint {
  at: Int,
  title_end: Int,  // Where the year and any subtitle end.
}

// Returns none unless a year or a range is here, and at most a subtitle, translators, editors and
// an edition come between that and an imprint.
pub fn imprint_after(passage: Passage, year_at: Int) -> Imprint? {
  years_end = skip_years(passage, try skip_year(passage, year_at))
  title_end = skip_years(passage, try skip_subtitle(passage, year_at, years_end))
  var at = title_end
  while not is_plain_imprint(passage, at) { at = try skip_credit(passage, passage.skip_comma(at)) }
  Imprint { at, title_end }
}

// Skips a date, and any imprint that takes its place.
fn skip_date(passage: Passage, at: Int) -> Int {
  passage.skip_group(imprint_after(passage, at)?.at else at)
}

fn skip_years(passage: Passage, from: Int) -> Int {
  var end = from
  loop {
    // After a comma, a number is more likely a page.
    at = if passage.key(end) is "and" | "to" { end + 1 } else { end }
    end = skip_year(passage, at) else return end
  }
}

// A title's year may be too early to date a book, as in "Hastings, 1066" and "Bede (673–735)".
fn skip_year(passage: Passage, at: Int) -> Int? {
  if passage.kind(at) == :parenthesis {
    first = if passage.key(at + 1) == "c" { at + 2 } else { at + 1 }
    is_range = passage.is_number(first) and passage.closer(at) == skip_range(passage, first)
    return if is_range or dating_of(passage, at) == :parenthesis {
      passage.skip_group(at)
    } else {
      none
    }
  }

  if dates.is_like_year(passage.key(at).to_int()) { skip_range(passage, at) } else { none }
}

fn skip_range(passage: Passage, number: Int) -> Int {
  is_joined = passage.kind(number + 1) == :dash or passage.key(number + 1) == "/"
  if is_joined and passage.is_number(number + 2) { number + 3 } else { number + 1 }
}

// Returns none if a colon leads on to a page or another citation, as in "(1961): Duby, Orders".
fn skip_subtitle(passage: Passage, year_at: Int, colon: Int) -> Int? {
  if passage.kind(colon) != :colon { return colon }
  if locators.read(passage, colon) is some((_, end)) and passage.kind(end) != :word { return none }
  if vocabulary.signals.has(passage.key(colon + 1)) { return none }

  subtitle = titles.read(passage, colon + 1) else titles.read_words(passage, colon)
  var may_cite = passage.closer(year_at) == year_at + 2
  for at in subtitle.start..subtitle.end {
    if may_cite and titles.starts_author_and_title(passage, at) { return none }
    if titles.is_prose_word(passage, at) { may_cite = true }
  }

  subtitle.end
}

const longest_credit = 5  // The words of "2nd rev. and enlarged ed.".

// Skips "trans. Bo Bell", "Bo Bell (ed.)", "2nd ed." or "new edition by Bo Bell".
fn skip_credit(passage: Passage, from: Int) -> Int? {
  if credits.is_credit_word(passage, from) { return skip_names(passage, from) }
  if vocabulary.connectives.has(passage.key(from)) { return none }

  for at in from..from + longest_credit {
    if passage.kind(at) != :word { return none }
    if credits.is_credit_word(passage, at) {
      return if passage.key(at + 1) == "by" { skip_names(passage, at) } else { at + 1 }
    }

    if passage.closer(at + 1) == at + 3 and credits.is_credit_word(passage, at + 2) {
      return at + 4
    }

    if passage.kind(at + 1) == :comma and credits.is_credit_word(passage, at + 2) { return at + 3 }
  }

  none
}

// Skips a role and its names. A comma is only among them if an "and" closes the list.
fn skip_names(passage: Passage, role: Int) -> Int {
  var end = role + 1, is_open = false, is_closed = false
  for at in role + 1..passage.size() {
    if passage.kind(at) == :comma and passage.key(at + 1) is not "jr" | "sr" {
      if is_closed or credits.is_credit_word(passage, at + 1) { break }
      is_open = true
    } else if passage.key(at) is "and" | "&" | "et" {
      (is_open, is_closed) = (false, not credits.is_credit_word(passage, at - 1))
    } else if not may_be_in_credit(passage, at) {
      break
    }

    if not is_open { end = at + 1 }
  }

  end
}

fn may_be_in_credit(passage: Passage, at: Int) -> Bool {
  key = passage.key(at)
  if passage.is_italic(at) or key is "in" | "as" or vocabulary.signals.has(key) { return false }

  passage.is_capitalized(at)
    or credits.is_credit_word(passage, at)
    or vocabulary.minor_words.has(key)
    or vocabulary.name_particles.has(key)
    or key.starts_with("d'")
    or key is "," | "-" | "others" | "introduction" | "notes"
    or (key == "." and vocabulary.clipped_words.has(passage.key(at - 1)))
}

// After a year, "(Duby replied in 1980)" and "(Smith to Jones, 3 May 1820)" are more likely
// remarks.
fn is_plain_imprint(passage: Passage, opener: Int) -> Bool {
  if dating_of(passage, opener) != :imprint { return false }

  closer = passage.skip_group(opener) - 1
  ends_as_prose = passage.is_lower_case(closer - 2) and not passage.is_abbreviated(closer - 2)
  not ends_as_prose
    and dates.in_parenthesis(passage, opener)?.month is none
    and not has_imprint(passage, opener + 1, closer)
}
