// A shorthand after an article or an essay may mean only its periodical or book. The words before
// it then say which one is cited, as in `"Fire at York," ibid.` or "Linebaugh, in ibid.".
part of citations

// A name, a title or both, before a shorthand. `start` is a byte offset in the note.
pub data Caption { kind: CaptionKind, start: Int, clue: Clue }

// The same words can be a caption of both kinds, and then the first that applies is taken.
pub type CaptionKind =
  // It comes before "in" and any shorthand, and would be read as an essay if it had both an author
  // and quotation marks. It can only stop the shorthand from being counted for another essay.
  | like_essay
  // It comes before an ibid. that means one article or essay, with or without "in". It becomes the
  // ibid.'s own name and title, so it's part of the citation whether or not it fits.
  | of_ibid

// Returns the citation as it is with this caption, or none if the caption doesn't apply.
pub fn Caption.joined_to(self, citation: Citation, earlier: Resolver) -> Citation? {
  match @kind {
    :like_essay if earlier.means_other_essay(citation.form, @clue) => Citation {
      ..citation,
      start: @start,
      form: :unreadable,
      essay: none,
    }
    :of_ibid if earlier.recognizes(citation.form) => Citation {
      ..citation,
      start: @start,
      form: :ibid(@clue),
    }
    :like_essay | :of_ibid => none
  }
}

// This kind is found by looking back. The tokens from..to were passed over before the shorthand.
fn read_caption_like_essay(passage: Passage, from: Int, to: Int, shorthand: Match) -> Caption? {
  if from == to or shorthand.form is :full(_) | :idem_full(_) { return none }

  named = authors.read(passage, from, starts_clause: true)
  title_at = if named is some((_, end)) { passage.skip_comma(end) } else { from }
  title = try titles.read(passage, title_at)
  is_like_essay = if named is none { title.style == :quoted } else { title.style != :sentence }
  if not is_like_essay or skip_in(passage, title.end) != to { return none }

  clue = Clue { authors: named?.0, title: title.keywords(passage) }
  Caption { kind: :like_essay, start: passage.start(from), clue }
}

// An ibid.'s caption is found by looking ahead, since its words might otherwise be counted as a
// citation of their own. It then waits until the scan reaches the token `ibid_at`.
type WaitingCaption { caption: Caption, ibid_at: Int, begins_with_article: Bool }

// Returns none unless the ibid. by itself would mean one article or essay.
fn read_caption_of_ibid(passage: Passage, at: Int, earlier: Resolver) -> WaitingCaption? {
  readings = caption_readings(passage, at)
  if readings.is_empty() { return none }

  meant = earlier.works[try earlier.only_meaning(:ibid(Clue {}))]
  if meant.publication.kind is :book { return none }

  readings.first_where(reading => reading.caption.clue.fits(meant)) else readings[0]
}

// "Ames, Bell and Cole" may be three names, or a name and a title.
fn caption_readings(passage: Passage, at: Int) -> List<WaitingCaption> {
  if not may_begin_caption(passage, at) { return [] }

  named = [
    passage.abbreviation_at(at).map(found => (abbreviation_clue(passage, at, found), found.end)),
    read_names_only(passage, at),
    read_name_and_title(passage, at),
  ].filter_map(reading => before_ibid(passage, at, try reading))
  if not named.is_empty() { return named }

  title = titles.read(passage, at) else return []
  if title.style == :sentence or is_announced_quotation(passage, title) { return [] }

  [before_ibid(passage, at, (Clue { title: title.keywords(passage) }, title.end)) else return []]
}

// Takes the clue that begins at `start`, with its end. Returns none unless an ibid. follows.
fn before_ibid(passage: Passage, start: Int, reading: (Clue, Int)) -> WaitingCaption? {
  (clue, end) = reading
  ibid_at = skip_in(passage, end) else passage.skip_comma(end)
  if not is_ibid(passage, ibid_at) and skip_idem(passage, ibid_at, :prose) is none { return none }

  // The comma may be inside the title's quotation marks or italics.
  last = if passage.kind(end - 1) == :closer { end - 2 } else { end - 1 }
  if passage.kind(end) != :comma and passage.kind(last) != :comma { return none }
  if read_by_shape(passage, ibid_at, :prose)?.form is not some(:ibid(_)) { return none }

  caption = Caption { kind: :of_ibid, start: passage.start(start), clue }
  WaitingCaption { caption, ibid_at, begins_with_article: is_article(passage, start) }
}

fn read_names_only(passage: Passage, at: Int) -> (Clue, Int)? {
  (cited, end) = try authors.read(passage, at, starts_clause: true, takes_any_list: true)
  clue = Clue { authors: cited, name_as_title: titles.keywords(passage, at, end) }
  (clue, authors.skip_role(passage, end))
}

fn read_name_and_title(passage: Passage, at: Int) -> (Clue, Int)? {
  (cited, names_end) = try authors.read(passage, at, starts_clause: true)
  title = try titles.read(passage, passage.skip_comma(authors.skip_role(passage, names_end)))
  if title.style == :sentence and cited.names[0].others.is_empty() { return none }

  name_as_title = if title.is_marked() { [] } else { titles.keywords(passage, at, title.end) }
  (Clue { authors: cited, title: title.keywords(passage), name_as_title }, title.end)
}

// Any word is capitalized at the start of a sentence, as in "See", "Notably" and "Discussed by".
fn may_begin_caption(passage: Passage, at: Int) -> Bool {
  key = passage.key(at)
  if passage.kind(at) == :quote or vocabulary.name_particles.has(key) { return true }
  if not passage.is_capitalized(at) and not passage.is_italic(at) { return false }
  if authors.is_initial(passage, at) { return passage.is_capitalized(at + 1) or key != "e" }
  if vocabulary.signals.has(key) or vocabulary.fillers.has(key) { return false }
  if passage.is_italic(at) or is_article(passage, at) { return true }

  is_adverb = adverb_endings.any(ending => key.ends_with(ending))
  is_participle = key.ends_with("ed") and passage.key(at + 1) is "by" | "from" | "in"
  not (vocabulary.common_words.has(key)
    or is_adverb
    or is_participle
    or names_division(passage, at))
}

// As in `He concludes: "The law was a fiction," ibid.`
fn is_announced_quotation(passage: Passage, title: Title) -> Bool {
  if title.style != :quoted or passage.kind(title.start - 1) != :colon { return false }

  for at in title.start..title.end {
    if titles.is_prose_word(passage, at) { return true }
  }

  false
}

// Too many names end in "ly" for that alone to mark an adverb.
const adverb_endings: List<Text> = [
  "ably", "antly", "edly", "ently", "ially", "ically", "ingly", "ively", "onally", "ously",
]

fn is_article(passage: Passage, at: Int) -> Bool { passage.key(at) is "the" | "a" | "an" }

// As in "Table 3" and "appendix B", but not "P. J. Smith".
fn names_division(passage: Passage, at: Int) -> Bool {
  (locators.is_marker(passage, at) or vocabulary.volume_markers.has(passage.key(at)))
    and not authors.is_initial(passage, at)
    and passage.kind(at + 1) == :word
    and (could_number_page(passage, at + 1) or passage.key(at + 1).size == 1)
}

// "Scott, Gender, in ibid." is one citation, unless its first part has to be marked.
fn Match.can_join_caption(self, earlier: Resolver) -> Bool {
  @form is :short(_) and (earlier.only_meaning(@form) is not none or @is_prose(earlier))
}

// Takes the start of the shorthand that has the caption's ibid. That may have a name of its own,
// which is the end of a title in "A Reply to Scott, ibid.", but not in "Details in Scott, ibid.".
fn WaitingCaption.for_shorthand(self, passage: Passage, shorthand_at: Int) -> Caption? {
  has_own_name = shorthand_at < @ibid_at
  ends_title = @begins_with_article and @caption.start < passage.start(shorthand_at)
  if has_own_name and not ends_title { none } else { @caption }
}
