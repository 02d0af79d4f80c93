// Separates a note's citations from its commentary. Some wordings can only be told apart by the
// earlier works that a name and a title fit.
part abbreviated, back_references, before_words, captions, essays, high_pages, lettered_pages
part pointers, same_author, scanner, second_citations, shelf_marks, short_titles, unread_pages

import ./abbreviations { Abbreviations }
import ./authors { Authors }
import ./clues { Abbreviation, Clue }
import ./dates
import ./issues { Issue }
import ./locators { Locator, says_manuscript }
import ./notes
import ./resolver { Resolver }
import ./titles { Title, starts_author_and_title }
import ./tokens { Mention, Passage, without_italics }
import ./unreadable
import ./vocabulary
import ./works { Publication, Work }

pub type Form =
  | full(Work)
  | ibid(Clue)
  | short(Clue)  // An author's name or a shortened title.
  | op_cit(Clue)
  | loc_cit(Clue)
  | idem_full(Publication)    // Another work by the author who was just cited.
  | idem_short(List<Text>)    // A shortened title of that author's, as keywords.
  | idem_ibid(List<Text>)     // The same before ibid.
  | idem_op_cit(List<Text>)   // The same before op. cit.
  | idem_loc_cit(List<Text>)  // The same before loc. cit.
  | idem_pointer(Pointer)     // A work of that author's in an earlier note.
  | pointer(Pointer)
  | forward     // A pointer to a later note.
  | unreadable  // It looks like a reference, but has none of these forms.

// Returns the name that's written in a citation of this form.
pub fn Form.authors(self) -> Authors? {
  if self is :full(work) { work.authors } else { @clue()?.authors }
}

fn Form.clue(self) -> Clue? {
  match self {
    :ibid(clue) | :short(clue) | :op_cit(clue) | :loc_cit(clue) => clue
    :pointer(pointer) => pointer.clue
    else => none
  }
}

pub fn Form.is_idem(self) -> Bool {
  self is :idem_full(_)
    | :idem_short(_)
    | :idem_ibid(_)
    | :idem_op_cit(_)
    | :idem_loc_cit(_)
    | :idem_pointer(_)
}

fn Form.may_inherit(self) -> Bool {
  self is :ibid(_) | :loc_cit(_) | :idem_ibid(_) | :idem_loc_cit(_)
    or (self is :pointer(pointer) | :idem_pointer(pointer) and pointer.means_same_place)
}

pub data Citation {
  start: Int,  // These are byte offsets in the note.
  end: Int,
  form: Form,
  locator: Locator,  // Only what's written here, with nothing inherited.
  holds_period: Bool,  // Its last period also ends the sentence, as in a bare "Ibid."
  is_tentative: Bool,  // It could be prose, so it's a citation only if an earlier work fits it.
  alternative: Box<Citation>?,  // Another reading, in case an earlier work fits only that one.
  named_issue: NamedIssue?,
  essay: Essay?,            // What's cited is this essay, and `form` is the shorthand for its book.
  captions: List<Caption>,  // The words before it that may say which article or essay is cited.
}

// A shorthand may be followed by the date of an issue. If that turns out to be part of the
// citation, this is how the citation ends.
pub data NamedIssue { issue: Issue, end: Int, holds_period: Bool }

pub fn Citation.take_in_issue(edit self) {
  named = @named_issue else return
  @end = named.end
  @holds_period = named.holds_period
}

// A citation that ends before the token `end`.
type Match {
  form: Form,
  locator: Locator,
  end: Int,
  is_tentative: Bool = false,
  alternative: Box<Match>? = none,
  issue: (Issue, Int)? = none,  // With the position after it, which may be past `end`.
  essay: Essay? = none,
  remark_at: Int? = none,        // Where the words begin that say more about this work.
  any_place_at: Int? = none,     // Where its place begins, if any words can be one.
  abbreviation_at: Int? = none,  // Where its abbreviation is.
}

// Where in a clause the scan is. A form that could pass for prose only counts near the start.
type Context = opening | after_signal | after_essay | prose

fn Context.after(self, passage: Passage, at: Int) -> Context {
  key = passage.key(at)
  if passage.kind(at) is :parenthesis | :colon { return :opening }
  if vocabulary.signals.has(key) { return :after_signal }
  if passage.kind(at) == :comma or vocabulary.fillers.has(key) { return self }
  if self == :after_signal and vocabulary.fillers_after_signal.has(key) { return self }
  :prose
}

// The stop may be inside a closing quotation mark or parenthesis.
fn ends_with_stop(passage: Passage, end: Int) -> Bool {
  passage.kind(if passage.kind(end - 1) == :closer { end - 2 } else { end - 1 }) == :stop
}

fn Match.citation(self, passage: Passage, from: Int) -> Citation {
  Citation {
    start: passage.start(from),
    end: passage.end(@end - 1),
    form: @form,
    locator: Locator {
      ..@locator,
      has_unread_page: @leaves_page_unread(passage, from),
      has_own_shelf_mark: @gives_own_shelf_mark(passage, from),
    },
    holds_period: holds_period(passage, @end),
    is_tentative: @is_tentative,
    alternative: @alternative.map(matched => Box.of(matched.value.citation(passage, from))),
    named_issue: @issue.map(((issue, issue_end)) => {
      end = max(@end, issue_end)
      NamedIssue { issue, end: passage.end(end - 1), holds_period: holds_period(passage, end) }
    }),
    essay: @essay,
    captions: [],
  }
}

fn holds_period(passage: Passage, end: Int) -> Bool {
  has_period = passage.is_abbreviated(end - 1) or ends_with_stop(passage, end)
  is_sentence_over = passage.kind(end) is :edge | :quote
    or passage.is_capitalized(end)
    or passage.follows_blank_line(end)
  has_period and is_sentence_over
}

// Reads the citation that begins here, after the tokens prose_from..at have been passed over. There
// are three ways to tell one, and each falls back on the next: by the bibliography's abbreviations,
// by an earlier work that its words fit, and by its shape.
fn read_citation(
  passage: Passage,
  prose_from: Int,
  at: Int,
  context: Context,
  earlier: Resolver,
) -> Match? {
  if read_abbreviation(passage, at, context) is some(matched) { return matched }

  other = try read_by_fit_or_shape(passage, prose_from, at, context, earlier)
  unless_mere_mention(passage, at, other, earlier)
}

fn read_by_fit_or_shape(
  passage: Passage,
  prose_from: Int,
  at: Int,
  context: Context,
  earlier: Resolver,
) -> Match? {
  known = read_lettered_title(passage, at, context, earlier)
    else read_before_words(passage, prose_from, at, context, earlier)
  if known is not none { return known }

  matched = try read_by_shape(passage, at, context)
  if matched.hides_abbreviation(passage, at, earlier) { return none }

  // What's left of a place doesn't run on into the citation that was found in it.
  for inner in at + 1..(matched.any_place_at else matched.end) {
    if passage.is_past_place(inner) { return none }
  }

  // In "Unlike Weber, Bloch, Feudal, is clear", Weber isn't an author.
  if matched.essay is none and matched.form is :short(clue) | :op_cit(clue) {
    for inner in at + 1..(matched.any_place_at else matched.end) {
      if read_before_words(passage, prose_from, inner, :prose, earlier) is not none {
        return if earlier.has_fit(clue) { matched } else { none }
      }
    }
  }

  matched
}

// This needs no earlier works, so other readers use it to look ahead.
fn read_by_shape(passage: Passage, at: Int, context: Context) -> Match? {
  matched = read_idem(passage, at, context)
    else read_reference(passage, at, Clue {})
    else read_pointer(passage, at, Clue {}, is_expected: context == :after_signal)
    else read_with_authors(passage, at, context)
    else try read_without_authors(passage, at, context)

  // "m. 4" is usually no place, but it has to be one where the earlier leaf would be inherited.
  if matched.form.may_inherit()
      and matched.locator == Locator {}
      and locators.read_leaves(passage, matched.end) is some((locator, end)) {
    return Match { ..matched, locator, end }
  }

  matched
}

fn read_with_authors(passage: Passage, at: Int, context: Context) -> Match? {
  (cited, names_end) = try authors.read(passage, at, starts_clause: context != :prose)
  if is_opening_phrase(passage, at, names_end) { return none }

  end = authors.skip_role(passage, names_end)
  by_name = Clue { authors: cited }
  if read_reference_after(passage, end, by_name) is some(matched) { return matched }
  if read_after_authors(passage, cited, names_end, context) is some(matched) { return matched }

  read_name_alone(passage, cited, at, end, context)
}

// Says whether the name at..end is only how a sentence opens, with a citation still to come. That's
// so of "In England, Royle, Chartism" and of "Famously, Hill disagreed with Royle, Chartism".
fn is_opening_phrase(passage: Passage, at: Int, end: Int) -> Bool {
  if passage.kind(end) != :comma { return false }
  if passage.is_capitalized(at - 1) and passage.key(at - 1) is "in" | "on" | "for" | "at" {
    if starts_author_and_title(passage, end + 1) { return true }
  }

  if end - at > 1 { return false }

  title = titles.read(passage, end + 1) else return false
  if title.style != :sentence { return false }

  for next in title.start + 1..title.end {
    follows_english = passage.key(next - 1) is "with" | "by" | "in" | "from" | "see" | "and" | "to"
    if follows_english and starts_author_and_title(passage, next) { return true }
  }

  false
}

fn read_after_authors(passage: Passage, cited: Authors, from: Int, context: Context) -> Match? {
  role_end = authors.skip_role(passage, from)
  title_at = passage.skip_comma(role_end)
  is_possessive = passage.key(from - 1).ends_with("'s")
  if (title_at == role_end and not is_possessive) or names_place(passage, title_at) { return none }

  whole = try titles.read(passage, title_at)
  if is_possessive and not whole.is_marked() { return none }

  role = role_wording(passage, from, role_end)
  title = without_pages(passage, whole) else return read_full(passage, cited, role, whole, context)
  clue = Clue { authors: cited, title: title.keywords(passage) }
  essay = read_essay(passage, cited, role, title, context)

  // `Scott, "Gender," in note 3 above` means that note's own work, if it fits.
  if read_reference_after(passage, title.end, clue) is some(matched) {
    return Match { ..matched, alternative: essay.map(reading => Box.of(reading)) }
  }

  essay_or_full(passage, essay, read_full(passage, cited, role, whole, context))
    else read_short(passage, clue, title, title.end, context)
}

// "II, 45" and "Vol. 2" are capitalized, but they aren't titles.
fn names_place(passage: Passage, at: Int) -> Bool { locators.read_volume(passage, at) is not none }

fn role_wording(passage: Passage, from: Int, to: Int) -> Text {
  gap = if from < to and passage.kind(from) == :parenthesis { " " } else { "" }
  gap + passage.wording(from, to)
}

fn read_without_authors(passage: Passage, at: Int, context: Context) -> Match? {
  is_marked =
    passage.kind(at) == :quote or (passage.is_italic(at) and not passage.is_italic(at - 1))

  // In "As Bell, Rome (Oxford, 1990) shows", the citation begins at the second word.
  is_lead_in = vocabulary.common_words.has(passage.key(at)) and passage.key(at) is not "the" | "a"
  if not is_marked and (context == :prose or is_lead_in) { return none }

  whole = try titles.read(passage, at)
  title = without_pages(passage, whole) else whole
  if title.style == :sentence { return none }

  clue = Clue { title: title.keywords(passage) }
  if title.style == :italic and read_reference_after(passage, title.end, clue) is some(matched) {
    return matched
  }

  if whole.style != :sentence and read_full(passage, none, "", whole, context) is some(matched) {
    return matched
  }

  if not is_marked and passage.key(at) is not "the" | "a" and context != :after_essay {
    return none
  }

  read_short(passage, clue, title, title.end, context)
}

fn read_full(
  passage: Passage,
  cited: Authors?,
  role: Str,
  whole: Title,
  context: Context,
) -> Match? {
  reading = try read_publication(passage, whole)
  if not is_credible(passage, cited, whole, reading, starts_clause: context != :prose) {
    return none
  }

  full_or_short(
    passage,
    reading,
    role,
    whole,
    publication => :full(Work { authors: cited, publication }),
    title => :short(Clue { authors: cited, title }),
  )
}

// Finishes a full citation, and adds its other reading if it could be a shortened one. Both forms
// depend on who wrote it.
fn full_or_short(
  passage: Passage,
  reading: works.Reading,
  role: Str,
  whole: Title,
  full_form: fn(Publication) -> Form,
  short_form: fn(List<Text>) -> Form,
) -> Match {
  full = with_pages(passage, reading, role, full_form)
  if not reading.may_be_shortened { return full }

  title = without_pages(passage, whole) else return full
  shortened = with_usual_place(passage, short_form(title.keywords(passage)), title.end)
  Match { ..full, alternative: Box.of(shortened) }
}

// Reads the pages and any nickname after a publication.
fn with_pages(
  passage: Passage,
  reading: works.Reading,
  role: Str,
  form: fn(Publication) -> Form,
) -> Match {
  has_volume = reading.locator.volume is not none
  (before, pages_end) =
    locators.read(passage, reading.end, has_volume) else (Locator {}, reading.end)
  (nickname, nickname_end) = read_nickname(passage, pages_end) else (List<Text>(), pages_end)

  // The pages may come before a nickname or after it.
  after = if before == Locator {} { locators.read(passage, nickname_end, has_volume) } else { none }
  (locator, end) = after else (before, nickname_end)
  Match {
    form: form(Publication { ..reading.publication, role, nickname }),
    locator: Locator {
      volume: locator.volume else reading.locator.volume,
      pages: locator.pages else reading.locator.pages,
    },
    end,
  }
}

// Reads "(hereafter MECW)" or "; hereafter cited as MECW".
fn read_nickname(passage: Passage, from: Int) -> (List<Text>, Int)? {
  if passage.key(from + 1) is not "hereafter" | "hereinafter" | "henceforth" { return none }

  var start = from + 2
  while passage.key(start) is "cited" | "abbreviated" | "referred" | "to" | "as" | "," | ":" {
    start += 1
  }

  title = try titles.read(passage, start)
  if passage.kind(from) != :parenthesis { return (title.keywords(passage), title.end) }

  (title.keywords(passage), (try passage.closer(from)) + 1)
}

fn with_usual_place(passage: Passage, take form: Form, from: Int) -> Match {
  (locator, end) = locators.read(passage, from) else (Locator {}, from)
  with_place(passage, form, locator, from, end)
}

// Finishes a shorthand whose locator is from..end. What looks like its pages may name an issue.
fn with_place(
  passage: Passage,
  take form: Form,
  take locator: Locator,
  from: Int,
  end: Int,
) -> Match {
  Match { form, locator, end, issue: issues.read(passage, from, end) }
}

// The less that a date looks like an imprint, the more the rest has to look like a citation.
fn is_credible(
  passage: Passage,
  cited: Authors?,
  title: Title,
  reading: works.Reading,
  starts_clause: Bool,
) -> Bool {
  if reading.dating == :imprint { return true }

  some(named) =
    cited else return title.is_marked() and starts_clause and passage.kind(reading.end) != :word

  match title.style {
    :quoted | :italic => true
    :capitalized => starts_clause or reading.dating == :parenthesis
    :sentence => starts_clause and not named.names[0].others.is_empty()
  }
}
