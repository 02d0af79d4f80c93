// A number from 1450 to 2100 after a name and a title could be the date of a full citation, or a
// page, as in "Dworkin, Hard Cases, 1470". The earlier works decide.
part of citations

// Returns the position of such a number, if it's a page of the citation that begins here. An idem
// means `essayists` if there are any.
fn find_high_page(
  passage: Passage,
  at: Int,
  context: Context,
  earlier: Resolver,
  essayists: Authors? = none,
) -> Int? {
  (cited, names_end) = if skip_idem(passage, at, context) is some(end) {
    (essayists, end)
  } else {
    (named, end) = try authors.read(passage, at, starts_clause: true)
    (some(named), end)
  }

  role_end = authors.skip_role(passage, names_end)
  follows_dash = passage.kind(role_end - 1) == :dash and passage.key(role_end) == "."
  title =
    try titles.read(passage, if follows_dash { role_end + 1 } else { passage.skip_comma(role_end) })
  if title.style == :quoted
      and context != :after_essay
      and skip_in(passage, title.end) is some(book_at) {
    return find_high_page(passage, book_at, :after_essay, earlier, cited)
  }

  page = passage.skip_comma(title.end)
  if passage.kind(page - 1) != :comma or not is_lone_year(passage, page) { return none }

  keywords = title.keywords(passage)
  form: Form = if cited is none {
    :idem_short(keywords)
  } else {
    :short(Clue { authors: cited, title: keywords })
  }

  if earlier.takes_for_page(form, try passage.key(page).to_int()) { page } else { none }
}

// No other number goes with it, as one does in "1902, 4", "1902/3" and "1500 (York, 1990)".
fn is_lone_year(passage: Passage, at: Int) -> Bool {
  dates.is_year(passage, at)
    and locators.read(passage, at + 1) is none
    and not (passage.kind(at + 1) == :symbol and passage.is_number(at + 2))
    and works.dating_of(passage, at + 1) != :imprint
    and works.imprint_after(passage, at) is none
}
