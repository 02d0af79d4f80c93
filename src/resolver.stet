// Remembers what a book has cited so far, and works out what each citation refers to.
import ./authors { Authors }
import ./citations { Form, Pointer }
import ./clues { Clue }
import ./locators { Locator }
import ./works { Work }

// `work` is a position in Resolver.works.
pub data Place { work: Int, locator: Locator }

pub type Outcome = resolved(Place) | ambiguous(List<Place>) | unresolved(Reason)

pub table Reason   | message: Str {
  nothing_before   | "nothing is cited before it"
  after_unresolved | "it follows an unresolved citation"
  no_fit           | "no earlier work fits"
  no_clue          | "it names no author or title"
  no_author        | "the citation before it has no certain author"
  no_such_note     | "no earlier note in this chapter has that number"
  later_note       | "it points to a later note"
  note_unresolved  | "that note has an unresolved citation"
  not_in_note      | "no work in that note fits"
  unreadable       | "it isn't in a form that can be read"
  other_work       | "it doesn't fit the citation before it"
}

pub fn Outcome.places(self) -> List<Place> {
  match self {
    :resolved(place) => [place]
    :ambiguous(places) => places
    :unresolved(_) => []
  }
}

// A note's citations are history[start..end].
type Span { start: Size, end: Size }

pub type Resolver {
  pub readonly works: List<Work> = [],  // In the order that they were first cited in full.
  history: List<Outcome> = [],  // One for each citation so far.
  last_cited: Map<Int, Locator> = Map(),  // Where each work was last cited, if that's certain.
  notes: Map<Text, Span> = Map(),  // This chapter's finished notes, by label.
  note_start: Size = 0,  // Where in the history the current note begins.
  previous_start: Size = 0,  // The same for the last finished note that cites anything.
}

pub fn Resolver.new() -> Resolver { Resolver {} }

pub fn Resolver.start_chapter(edit self) { @notes.clear() }

pub fn Resolver.finish_note(edit self, label: Str) {
  @notes[label] = Span { start: @note_start, end: @history.size }
  if @note_start < @history.size { @previous_start = @note_start }
  @note_start = @history.size
}

pub fn Resolver.has_fit(self, clue: Clue) -> Bool { @works.any(work => clue.fits(work)) }

// Takes the book's next citation, whose own volume and pages are `written`.
pub fn Resolver.resolve(edit self, form: Form, written: Locator) -> Outcome {
  if @introduced_by(form) is some(work) { introduce(edit @works, work) }

  outcome = @outcome_of(form, written)
  @remember(outcome)
  outcome
}

// A work that's known already keeps its first wording, but may gain a nickname.
fn introduce(edit known: List<Work>, work: Work) {
  id = known.find_where(each => each.is_same_as(work)) else return known.push(work)
  if not work.publication.nickname.is_empty() {
    known[id].publication.nickname = work.publication.nickname
  }
}

fn Resolver.introduced_by(self, form: Form) -> Work? {
  match form {
    :full(work) => work
    // If the author isn't known, the citation's outcome says why.
    :idem_full(publication) => Work {
      authors: @last_authors() catch _ { return none },
      publication,
    }
    :ibid(_) | :short(_) | :loc_cit(_) | :idem_short(_) | :pointer(_) | :forward | :unreadable =>
      none
  }
}

fn Resolver.remember(edit self, outcome: Outcome) {
  match outcome {
    :resolved(place) => @last_cited[place.work] = place.locator
    :ambiguous(places) => for place in places { _ = @last_cited.swap_remove(place.work) }
    :unresolved(_) => {}
  }

  @history.push(outcome)
}

fn Resolver.outcome_of(self, form: Form, written: Locator) -> Outcome {
  candidates = @candidates(form) catch reason { return :unresolved(reason) }
  decide(candidates.map(place => Place { ..place, locator: written.inheriting(place.locator) }))
}

// Returns each work that fits, with the locator that a citation of this form would inherit.
fn Resolver.candidates(self, form: Form) -> List<Place> {
  match form {
    :full(work) => @works_where(known => known.is_same_as(work))
    :idem_full(publication) => {
      work = Work { authors: @last_authors(), publication }
      @works_where(known => known.is_same_as(work))
    }
    :idem_short(title) => @fitting(Clue { authors: @last_authors(), title })
    :pointer(pointer) => @cited_in_note(pointer)
    :forward => fail Reason.later_note
    :unreadable => fail Reason.unreadable
    :ibid(clue) => @just_cited(clue)
    :short(clue) => @fitting(clue)
    :loc_cit(clue) => @fitting(clue).map(place => Place {
      work: place.work,
      locator: @last_cited.get(place.work) else Locator {},
    })
  }
}

fn Resolver.fitting(self, clue: Clue) -> List<Place> {
  if clue.is_empty() { fail Reason.no_clue }
  @works_where(work => clue.fits(work))
}

fn Resolver.works_where(self, fits: fn(Work) -> Bool) -> List<Place> {
  var places = List<Place>()
  for id, work in @works {
    if fits(work) { places.push(Place { work: id, locator: Locator {} }) }
  }

  places
}

// An ibid. that opens a note could mean any work in the note before.
fn Resolver.just_cited(self, clue: Clue) -> List<Place> {
  if @history.is_empty() { fail Reason.nothing_before }

  antecedents = if @note_start == @history.size {
    @history[@previous_start..]
  } else {
    @history.last_items(1)
  }

  if antecedents.any(outcome => outcome is :unresolved(_)) { fail Reason.after_unresolved }

  // A name chooses among the citations, but doesn't settle one that was ambiguous.
  named =
    antecedents.filter(outcome => outcome.places().any(place => clue.fits(@works[place.work])))
  if named.is_empty() { fail Reason.other_work }

  named.flat_map(outcome => outcome.places())
}

fn Resolver.cited_in_note(self, pointer: Pointer) -> List<Place> {
  span = @notes.get(pointer.label) else fail Reason.no_such_note
  outcomes = @history[span.start..span.end]
  places = outcomes
    .flat_map(outcome => outcome.places())
    .filter(place => pointer.clue.fits(@works[place.work]))

  // With no clue, the pointer could mean the unresolved citation as well as any other.
  has_unresolved = outcomes.any(outcome => outcome is :unresolved(_))
  if has_unresolved and (pointer.clue.is_empty() or places.is_empty()) {
    fail Reason.note_unresolved
  }

  if places.is_empty() { fail Reason.not_in_note }
  if pointer.means_same_place { return places }

  places.map(place => Place { work: place.work, locator: Locator {} })
}

// An ambiguous citation still has an author, if its candidates all have the same one.
fn Resolver.last_authors(self) -> Authors {
  last = @history.last() else fail Reason.nothing_before
  if last is :unresolved(_) { fail Reason.after_unresolved }

  each_work = last.places().map(place => @works[place.work].authors else fail Reason.no_author)
  if not each_work.all(one => each_work.all(other => one.agrees_with(other))) {
    fail Reason.no_author
  }

  each_work[0]
}

// A work that's among the candidates twice counts once, at its later place.
fn decide(candidates: [Place]) -> Outcome {
  var latest = Map<Int, Place>()
  for place in candidates { latest[place.work] = place }

  places = latest.values()
  match places {
    [] => :unresolved(:no_fit)
    [only] => :resolved(only)
    else => :ambiguous(places)
  }
}
