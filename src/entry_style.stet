// Spells out an entry in bibliography style as a note would give it, and reads that.
part of bibliography

data Styled {
  work: Work,
  byline: Byline?,
  is_sure: Bool,  // No note is punctuated like this.
}

fn read_styled(passage: Passage) -> Styled? {
  if passage.key(0) is "idem" | "eadem" | "id" | "ibid" { return none }

  // In "Hobbes, T. Leviathan. London, 1651", no title would be left after a middle name.
  if bylines.read(passage, has_middle_name: true) is some(byline)
      and split(passage, byline.end)?.has_own_title(passage) == true
      and read_after(passage, byline) is some(styled) {
    return styled
  }

  if bylines.read(passage) is some(byline) and read_after(passage, byline) is some(styled) {
    return styled
  }

  if bylines.is_inverted(passage) { none } else { read_after(passage, none) }
}

fn read_after(passage: Passage, byline: Byline?) -> Styled? {
  parts = try split(passage, byline?.end else 0)
  if byline is none and parts.is_one_part() { return none }  // Only a note's style is like that.

  (text, title_size) = parts.spelled_out(passage)
  is_sure = if bylines.is_inverted(passage) {
    parts.imprint is not none or passage.kind(parts.title.start) == :quote
  } else {
    parts.imprint is not none and is_marked(passage, 0)
  }

  if byline is some(named) and named.authors is not none {
    publication = try read_spelled_out(text, title_size)
    work = Work {
      authors: named.authors,
      publication: Publication { ..publication, role: named.role },
    }

    return Styled { work, byline, is_sure }
  }

  // A body such as "Royal Commission on the Poor Laws" is part of the title, as it is in a note.
  before = if byline is some(named) { "{named.wording}{named.role}, " } else { "" }
  work = read_as_note(before + text) else Work {
    authors: none,
    publication: try read_spelled_out(before + text, before.size + title_size),
  }

  Styled { work, byline, is_sure }
}

// Returns all that follows the authors, and how many of its bytes are the title.
fn Parts.spelled_out(self, passage: Passage) -> (Text, Int) {
  var details = List<Text>()
  for detail in @details {
    (part, volume) = without_pages(passage, detail)
    if part.start < part.end { details.push(part_wording(passage, part)) }
    if volume is some(number) { details.push("vol. {number}") }
  }

  has_comma = not details.is_empty() and passage.kind(@details[0].start) != :parenthesis
  (title, gap) = title_wording(passage, @title, has_comma)
  var text = title + if details.is_empty() { "" } else { gap + details.join(", ") }
  if @imprint is some(imprint) { text.add(" ({part_wording(passage, imprint)})") }

  (text, title.size)
}

// Returns the title, and what sets it off from any details. A period inside its quotation marks
// becomes a comma there.
fn title_wording(passage: Passage, title: Part, has_comma: Bool) -> (Text, Text) {
  comma = if has_comma { "," } else { "" }
  last = last_quoted(passage, title.end)
  is_quoted = passage.kind(title.start) == :quote and passage.skip_group(title.start) == title.end
  if not is_quoted or passage.key(title.end) is "." | "," {
    return (part_wording(passage, title, is_title: true), "{comma} ")
  }

  if passage.key(last) is not "." | "," and not passage.is_abbreviated(last) {
    return (passage.wording(title.start, title.end), " ")
  }

  words = passage.wording(title.start, if passage.kind(last) == :word { last + 1 } else { last })
  kept = if is_regnal_number(passage, last) { words.trim_suffix(".") } else { words[..] }
  (kept + italics_end(passage, last) + comma + passage.wording(last + 1, title.end), " ")
}

// Returns the marks that close the italics which a period or a comma is inside.
fn italics_end(passage: Passage, at: Int) -> Text {
  if passage.key(at) is not "." | "," { return "" }
  passage.wording(at, at + 1).replace(passage.key(at), "")
}

fn part_wording(passage: Passage, part: Part, is_title: Bool = false) -> Text {
  var text = "", at = part.start
  if not is_title and opens_book(passage, at) { (text, at) = ("in", at + 1) }
  while at < part.end {
    if at > part.start and passage.end(at - 1) < passage.start(at) { text.add(" ") }

    // "Poems Translated by Pope" is a title.
    may_be_role = if at == part.start {
      not is_title
    } else {
      passage.is_lower_case(at) and (not is_title or passage.kind(at - 1) == :comma)
    }

    (wording, end) = (if may_be_role { credits.shorten_role(passage, at) } else { none })
      else (passage.wording(at, passage.skip_group(at)), passage.skip_group(at))
    text.add(wording)
    at = end
  }

  // The period that ends the part may be inside its italics, or have been taken for an initial's.
  text.add(italics_end(passage, part.end))
  if is_regnal_number(passage, part.end - 1) { text.trim_suffix(".") } else { text }
}

// The text ends with its date. It's read as it would be in a note, so that it's the same work as
// one there, but the entry's punctuation has also shown where its title ends.
fn read_spelled_out(text: Str, title_size: Int) -> Publication? {
  passage = Passage(text)
  var title_end = 0
  while title_end < passage.size() and passage.start(title_end) < title_size { title_end += 1 }

  (date_at, _) = try find_last_date(passage, 0)
  dating = works.dating_of(passage, date_at) else :bare
  title = titles.read(passage, 0) else Title { start: 0, end: title_end, style: :capitalized }
  publication = works.read_dated(passage, title, (date_at, dating)).publication
  if date_at < title_end or title.end == title_end { return publication }

  Publication {
    ..publication,
    title: titles.keywords(passage, 0, max(title.end, title_end)),
    set_off_title: titles.keywords(passage, 0, works.subtitle_at(passage, 0, title_end)),
  }
}
