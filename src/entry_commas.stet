// Reads an entry in a note's form whose authors are given surname first, as in "Thomas, Keith,
// Religion and the Decline of Magic (London, 1971)".
part of bibliography

fn read_inverted(passage: Passage, line: Str) -> (Work, Byline)? {
  for byline in bylines.read_before_comma(passage) {
    if has_title_at(passage, byline.end, line) and read_as_note_by(passage, byline) is some(work) {
      return (work, byline)
    }
  }

  none
}

// Reads the note that has these authors and what follows their comma, so that it's the same work.
fn read_as_note_by(passage: Passage, byline: Byline) -> Work? {
  if passage.kind(byline.end - 1) != :comma { return none }

  rest = passage.wording(byline.end, passage.size())
  noted = read_as_note("{byline.wording}{byline.role}, {rest}")
  if noted?.authors is not none { return noted }

  // A note's reader can't get past some bylines, such as "Wm. Bell".
  named = try byline.authors
  own = (try read_as_note("A. N. Other, {rest}")).publication
  work = noted
    else return Work { authors: named, publication: Publication { ..own, role: byline.role } }

  // It takes others for a title, such as "Bo Bell, ed. and trans.", but the name should still fit.
  publication = Publication { ..work.publication, title: own.title }
  Work { ..work, publication, possible_authors: [named] }
}

// In "Rome, trans. Bo Bell, York, 1990", that shows that the period isn't one between two parts.
fn has_place_after_comma(passage: Passage) -> Bool {
  (date_at, _) = find_last_date(passage, 0) else return false
  var at = date_at - 2
  while passage.kind(at) is :word | :colon and not passage.is_abbreviated(at) { at -= 1 }
  passage.kind(at) == :comma and passage.kind(date_at - 1) == :comma
}

// Says whether a title begins here, and not just the details of one that was taken for a name.
fn has_title_at(passage: Passage, at: Int, line: Str) -> Bool {
  title = titles.read(passage, at) else return false
  if title.is_marked() or authors.is_initial(passage, at - 2) { return true }

  is_detail = passage.is_number(at)
    or credits.surely_begins(passage, at)
    or passage.key(at + 1) is "edition" | "edn"
    or locators.read(passage, at)?.1 == title.end
  not is_detail and not only_says_where(passage, title, line)
}

// Says whether this is the place of "Hobbes, Leviathan, London, 1651", or the periodical of "Scott,
// Gender, AHR 91 (1986): 4". If it were the title, another name would follow it.
fn only_says_where(passage: Passage, title: Title, line: Str) -> Bool {
  var end = title.start
  while passage.kind(end) is not :comma | :stop | :parenthesis | :edge { end += 1 }
  for at in end..passage.size() {
    is_name = passage.is_capitalized(at)
      and not passage.is_abbreviated(at)
      and not locators.is_issue_number(passage, at)
      and not vocabulary.months.has(passage.key(at))
    if is_name { return false }
  }

  publication = (read_as_note(line) else return false).publication
  publication.kind is :article(_)
    or (not publication.is_dated_in_parentheses and could_be_imprint(passage, title.start, end))
}

const longest_place = 3  // The words of "Newcastle upon Tyne".

fn could_be_imprint(passage: Passage, from: Int, to: Int) -> Bool {
  works.subtitle_at(passage, from, to) - from <= longest_place or passage.key(to - 1) == "press"
}
