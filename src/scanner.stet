// Goes through a note from start to end, and asks at each word whether a citation begins there.
part of citations

pub type Scanner {
  passage: Passage,
  at: Int = 0,
  context: Context = :opening,
  unread_from: Int = 0,             // Where this clause begins, or its last certain citation ends.
  prose_from: Int = 0,              // The first of the words that have been passed over as prose.
  follows_citation: Bool = false,   // A certain citation has been found in this note.
  caption: WaitingCaption? = none,  // One that's been found since the last certain citation.
}
  where at <= passage.size()  // A scan that passed the end would never stop.

pub fn Scanner.new(note: Str, given: Abbreviations = Abbreviations()) -> Scanner {
  from note

  var passage = Passage(note)
  given.mark_in(edit passage)
  Scanner { passage }
}

pub fn Scanner.is_done(self) -> Bool { @at == @passage.size() }

// Returns the citations as far as the next certain one, or else to the end of the clause.
pub fn Scanner.read_on(edit self, earlier: Resolver) -> List<Citation> {
  var found = List<Citation>()
  @caption = none
  while not @is_done() {
    @skip_lead_in()
    if @context != :prose and @caption is none {
      // What its ibid. means may depend on the tentative citations, so those are settled first.
      if not found.is_empty() and not caption_readings(@passage, @at).is_empty() { return found }
      @caption = read_caption_of_ibid(@passage, @at, earlier)
    }

    @mark_high_page(earlier)
    matched = read_citation(@passage, @prose_from, @at, @context, earlier) else {
      may_end_clause = @pass_over_prose()
      if may_end_clause and @is_at_clause_end() { break }
      continue
    }

    if matched.correction(@passage, @context, earlier) is some(correction) {
      correction.mark_in(edit @passage)
      continue  // The same words are read again. Correction says why that can't go on forever.
    }

    if @accept(matched, earlier) is some(citation) {
      found.push(citation)
      if not matched.is_tentative { return found }
    }

    if @is_at_clause_end() { break }
  }

  @end_clause(found)
}

// Moves to where a citation could begin. The words that lead up to a second citation in a place
// announce it, as "see" would.
fn Scanner.skip_lead_in(edit self) {
  while @passage.past_place(@at) == :lead_in { @at += 1 }
  if @passage.past_place(@at) == :second_citation { @context = :after_signal }
  if @context != :prose { @prose_from = @at }
}

// This has to come before the citation is read, or its page would be taken for a date.
fn Scanner.mark_high_page(edit self, earlier: Resolver) {
  page = find_high_page(@passage, @at, @context, earlier) else return
  if not is_inside_name(@passage, @prose_from, @at) { @passage.mark_as_page(page) }
}

// Passes over a token, a quotation or an abbreviation. Says whether that could end the clause,
// which the period of "Plato, Rep." needn't.
fn Scanner.pass_over_prose(edit self) -> Bool {
  @context = @context.after(@passage, @at)
  if @passage.abbreviation_at(@at)?.end is some(end) {
    @at = end
    return holds_period(@passage, end)
  }

  // What a quotation cites isn't cited by this book.
  @at = if @passage.kind(@at) == :quote { @passage.skip_group(@at) } else { @at + 1 }
  true
}

// Moves past the match. Returns none if it's only part of the caption of an ibid. that's to come.
fn Scanner.accept(edit self, matched: Match, earlier: Resolver) -> Citation? {
  start = @at
  (@at, @context) = (matched.end, :opening)
  if @is_in_caption() {
    if matched.can_join_caption(earlier) { return none }
    @caption = none
  }

  if not matched.is_tentative {
    @unread_from = matched.remark_at else @at
    @follows_citation = true
  }

  var citation = matched.citation(@passage, start)
  if read_caption_like_essay(@passage, @prose_from, start, matched) is some(caption) {
    citation.captions.push(caption)
  }

  if @caption?.for_shorthand(@passage, start) is some(caption) { citation.captions.push(caption) }

  citation
}

fn Scanner.is_in_caption(self) -> Bool { @caption is some(waiting) and @at <= waiting.ibid_at }

// A question mark in a caption's title doesn't end the clause.
fn Scanner.is_at_clause_end(self) -> Bool { not @is_in_caption() and ends_with_stop(@passage, @at) }

// An unreadable reference takes the place of any tentative citations in its clause.
fn Scanner.end_clause(edit self, take tentative: List<Citation>) -> List<Citation> {
  reference = unreadable.find(@passage, @unread_from, @at, @follows_citation)
  @unread_from = @at
  @context = :opening
  (start, end) = reference else return tentative

  @follows_citation = true
  [Match { form: :unreadable, locator: Locator {}, end }.citation(@passage, start)]
}

// A reading can show that some of its own tokens were misjudged. They're then marked, so that every
// reader sees them rightly. That ends, since no mark is ever undone and each correction uses
// something up: an abbreviation, a comma, or a token that wasn't yet past a place. The methods of
// Passage that make the marks require that.
type Correction =
  | not_abbreviation(at: Int)           // It only begins a longer citation.
  | place_ends(from: Int, second: Int)  // The place has taken in a second citation.

fn Match.correction(self, passage: Passage, context: Context, earlier: Resolver) -> Correction? {
  second = @find_second_citation(passage, earlier)
  if @abbreviation_at is some(at)
      and not (second is some(start) and is_author_after_mark(passage, at, start))
      and @is_other_citation(passage, at, context, earlier) {
    return :not_abbreviation(at)
  }

  :place_ends(try @any_place_at, try second)
}

fn Correction.mark_in(self, edit passage: Passage) {
  match self {
    :not_abbreviation(at) => passage.unmark_abbreviation(at)
    :place_ends(from, second) => end_place(edit passage, from, second)
  }
}
