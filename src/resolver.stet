// Remembers what a book has cited so far, and works out what each citation refers to.
part resolver_lemmas, resolver_specs

import ./authors { Authors }
import ./citations { Essay, Form, Pointer }
import ./clues { Clue }
import ./issues { Issue }
import ./locators { Locator }
import ./titles
import ./works { Publication, Work }

// What a citation may mean: a work, and a place in it. `work` is a position in Resolver.works.
pub data Target {
  work: Int,
  locator: Locator,
  is_by_another: Bool = false,   // It's only a candidate for the book of someone else's essay.
  cited_as_by: Authors? = none,  // The one of the work's possible authors that it was cited under.
}

pub type Outcome = resolved(Target) | ambiguous(List<Target>) | unresolved(Reason)

pub table Reason   | message: Str {
  nothing_before   | "nothing is cited before it"
  after_unresolved | "it follows an unresolved citation"
  after_uncited    | "no citation was found in the note before it"
  no_fit           | "no earlier work fits"
  no_clue          | "it names no author or title"
  no_author        | "the citation before it has no certain author"
  no_such_note     | "no earlier note in this chapter has that number"
  later_note       | "it points to a later note"
  note_unresolved  | "that note has an unresolved citation"
  not_in_note      | "no work in that note fits"
  unreadable       | "it isn't in a form that can be read"
  other_work       | "it doesn't fit the citation before it"
  not_a_book       | "it puts an essay in an article, and not in a book"
}

pub fn Outcome.targets(self) -> List<Target> {
  match self {
    :resolved(target) => [target]
    :ambiguous(targets) => targets
    :unresolved(_) => []
  }
}

// What the resolver is asked: a citation's form, with the place and the issue that are written
// after it.
data Query {
  form: Form,
  written: Locator,
  issue: Issue?,
  is_for_book: Bool = false,  // It's the shorthand for an essay's book.
}

// A note's citations are history[start..end].
type Span { start: Size, end: Size }

pub type Resolver {
  // The bibliography's come first, and then the rest in the order that they were cited in full.
  pub readonly works: List<Work> = [],
  given: Size = 0,  // How many of them are the bibliography's.
  history: List<Outcome> = [],  // One for each citation so far.
  cited: Set<Int> = Set(),  // Each work that one of those was counted for, or has as a candidate.
  last_cited: Map<Int, Locator> = Map(),  // Where each work was last cited, if that's certain.
  volumes: Map<Int, Text> = Map(),  // The last volume that each work was certainly cited in.
  notes: Map<Text, Span> = Map(),  // This chapter's finished notes, by label.
  note_start: Size = 0,  // Where in the history the current note begins.
  previous_start: Size = 0,  // The same for the note before it.
  citing_start: Size = 0,  // The same for the last finished note that cites anything.
}
  claim every outcome in @history {
    every target in outcome.targets() { 0 <= target.work < @works.size }
  }
  claim every outcome in @history { has_real_choice(outcome) }
  claim every id: Int { @last_cited.get(id) == last_certain_locator(@history, id) }
  claim every id: Int { @cited.has(id) == cites(@history, id) }
  claim every _, span in @notes { span.start <= span.end <= @note_start }
  claim @citing_start <= @previous_start <= @note_start <= @history.size
  claim @history.is_empty() or @citing_start < @history.size
  claim if @previous_start < @note_start { @citing_start == @previous_start }

  // The output is written from the final list of works, so nothing may disturb the earlier ones.
  claim every method {
    keeps_works(old @works, @works)
      and (old @history).is_prefix_of(@history)
      and @given == old @given
  }

pub fn Resolver.new(entries: [Work] = []) -> Resolver {
  // An entry is no citation, so there's nothing yet to refer back to or to inherit from.
  claim result.works == entries and result.given == entries.size
  claim result.history.is_empty() and result.notes.is_empty()

  Resolver { works: entries, given: entries.size }
}

pub fn Resolver.start_chapter(edit self) {
  claim identical(self, Resolver { ..old self, notes: @notes }) and @notes.is_empty()

  @notes.clear()
}

pub fn Resolver.finish_note(edit self, label: Str) {
  claim @previous_start == old @note_start and @note_start == @history.size
  claim @works == old @works and @history == old @history
  claim @citing_start
    == if old @note_start < @history.size { old @note_start } else { old @citing_start }

  // A pointer with this label will find this note's citations, and other notes stay as they were.
  claim every other: Text {
    @note(other)
      == if other == label { @history[old @note_start..] } else { (old self).note(other) }
  }

  @notes[label] = Span { start: @note_start, end: @history.size }
  if @note_start < @history.size { @citing_start = @note_start }
  @previous_start = @note_start
  @note_start = @history.size
}

pub fn Resolver.has_fit(self, clue: Clue) -> Bool { @works.any(work => clue.fits(work)) }

// Says whether a citation of this form would mean a work that's been cited already.
pub fn Resolver.recognizes(self, form: Form) -> Bool {
  candidates = @candidates(form) catch _ { return false }
  not candidates.is_empty()
}

// Returns the work that a citation of this form would mean, if there's just one.
pub fn Resolver.only_meaning(self, form: Form) -> Int? {
  candidates = @candidates(form) catch _ { return none }
  if decide(candidates, @given) is :resolved(target) { target.work } else { none }
}

// Says whether the clue fits a work, other than the only one that a citation of this form can mean.
pub fn Resolver.fits_another(self, form: Form, clue: Clue) -> Bool {
  meant = @only_meaning(form)
  @works_where(work => clue.fits(work)).any(fitting => meant != fitting.work)
}

// Says whether a number that looks like a year is a page after this name and title.
pub fn Resolver.takes_for_page(self, form: Form, number: Int) -> Bool {
  candidates = @candidates(form) catch _ { return false }
  candidates.any(target => @works[target.work].publication.is_dated_in_parentheses)
    and not candidates.any(target => @works[target.work].publication.has_year(number))
}

// Says whether a citation of this form could only mean essays that the clue doesn't fit.
pub fn Resolver.means_other_essay(self, form: Form, clue: Clue) -> Bool {
  candidates = @candidates(form) catch _ { return false }
  not candidates.is_empty() and candidates.all(target => {
    work = @works[target.work]
    work.publication.kind is :essay(_) and not clue.fits(work)
  })
}

// Takes the book's next citation, whose own volume and pages are `written`.
pub fn Resolver.resolve(edit self, form: Form, written: Locator, issue: Issue?) -> Outcome {
  claim @history == old @history + [result]
  claim @previous_start == old @previous_start and @note_start == old @note_start
  claim @citing_start == old @citing_start and identical(@notes, old @notes)

  // A shorthand gets every work that it may mean and no others, and is resolved if there's just
  // one.
  claim if form is not :full(_) | :idem_full(_) {
    (old self).lists_meanings(result.targets(), Query { form, written, issue })
  }

  claim has_real_choice(result)

  // A full citation is counted for its own work, and an idem's is by the last citation's author.
  claim if form is :full(work) { counts_full(old @works, @works, work, result) }
  claim if form is :idem_full(publication) {
    if (old self).last_author() is some(authors) {
      counts_full(old @works, @works, Work { authors, publication }, result)
    } else {
      result is :unresolved(_) and @works == old @works
    }
  }

  claim if form is :full(_) | :idem_full(_) and issue is none {
    every target in result.targets() {
      target.locator.volume == written.volume and target.locator.pages == written.pages
    }
  }

  // A shorthand adds no work, and is only credited to one that's been cited already.
  claim if form is not :full(_) | :idem_full(_) { @works == old @works }
  claim every target in result.targets() { 0 <= target.work < @works.size }

  // A page that's written is never replaced, though a leaf may gain a shelf mark.
  claim @keeps_written_pages(result.targets(), written, issue)

  // Only a shorthand for the same place inherits a page, and that's the one last given there for
  // the same work. That goes for a leaf's shelf mark too.
  claim if form is not :full(_) | :idem_full(_) {
    (old self).has_right_pages(result.targets(), form, written, issue)
  }

  // So a work that no citation has listed yet, such as an entry, only gets the page that's written.
  claim if form is not :full(_) | :idem_full(_) {
    every target in result.targets() {
      if not cites(old @history, target.work) {
        target.locator == (old self).written_for(target.work, written, issue).inheriting(Locator {})
      }
    }
  }

  // A name or a short title gets all the works that fit it, and no others.
  claim if form is :short(clue)
      and not clue.is_empty()
      and not (old self).names_other_part(Query { form, written, issue }) {
    every id, work in @works { clue.fits(work) == lists(result.targets(), id) }
  }

  // So does an op. cit. or a loc. cit., apart from the entries that no citation has listed yet.
  claim if form is :op_cit(clue) | :loc_cit(clue)
      and not clue.is_empty()
      and not (old self).names_other_part(Query { form, written, issue }) {
    every id, work in @works {
      lists(result.targets(), id) == (clue.fits(work) and (id >= @given or cites(old @history, id)))
    }
  }

  // A plain ibid. is resolved whenever all that it refers to is one resolved citation.
  claim if form == :ibid(Clue {})
      and issue is none
      and written.volume is none
      and written.as_volume is none
      and (old self).antecedents(Clue {}) is [:resolved(earlier)] {
    result is :resolved(target) and target.work == earlier.work
  }

  // An ibid. after an unresolved citation stays unresolved.
  claim if form is :ibid(_) and (old @history).last() is some(:unresolved(_)) {
    result is :unresolved(_)
  }

  // So does one that follows it less closely in the note before, or a bare pointer to that note.
  claim if form is :ibid(_)
      and old @note_start == (old @history).size
      and has_unresolved((old self).recent()) {
    result is :unresolved(_)
  }

  claim if form is :pointer(pointer)
      and pointer.clue.is_empty()
      and has_unresolved((old self).note(pointer.label)) {
    result is :unresolved(_)
  }

  // A pointer only gets works that are cited in the note that it names.
  claim if form is :pointer(pointer) | :idem_pointer(pointer) {
    every target in result.targets() { cites((old self).note(pointer.label), target.work) }
  }

  // An ibid. never wanders off: each work that the last citation may mean is a candidate, unless a
  // name before the ibid. rules it out.
  claim if form is :ibid(clue) and result is not :unresolved(_) {
    (old self).lists_last_cited(result.targets(), clue)
  }

  // An ibid. or an idem with no name never reaches past the note before it.
  claim if form is :ibid(clue) and clue.authors is none {
    (old self).cited_recently(result.targets())
  }

  claim if has_no_name(form) and (old self).recent().is_empty() {
    result is :unresolved(_) and @works == old @works
  }

  // A shorthand that names another issue is never counted for the earlier one.
  claim if form is not :full(_) | :idem_full(_) and issue is some(named) {
    every target in result.targets() { not named.differs_from(@works[target.work].publication) }
  }

  // Nor is one that names another volume than an essay's or an article's.
  claim if form is not :full(_) | :idem_full(_) {
    every target in result.targets() {
      not issues.leaves_essay(
        written,
        @works[target.work].publication,
        (old @volumes).get(target.work),
      )
    }
  }

  claim if form is not :full(_) | :idem_full(_) and result is :resolved(target) {
    not issues.leaves_article(written, @works[target.work].publication)
  }

  spec before = self
  if @introduced_by(form) is some(work) { introduce(edit @works, work) }
  prove @last_author() == before.last_author() by { same_last_author(before, self) }

  outcome = @outcome_of(Query { form, written, issue })
  proof uncited_has_written_page(self, outcome.targets(), Query { form, written, issue })
  prove if before.introduced_by(form) is some(work) {
    counts_full(before.works, @works, work, outcome)
  } by {
    if before.introduced_by(form) is some(work) {
      introduced_is_counted(before.works, @works, work, outcome)
    }
  }

  prove if form == :ibid(Clue {})
      and issue is none
      and written.volume is none
      and written.as_volume is none
      and @antecedents(Clue {}) is [:resolved(earlier)] {
    outcome is :resolved(target) and target.work == earlier.work
  } by {
    plain_ibid_is_resolved(self, written, outcome)
  }

  update_last_cited(edit @last_cited, outcome)
  update_volumes(edit @volumes, outcome)
  update_cited(edit @cited, outcome)
  @history.push(outcome)
  outcome
}

// Takes the book's next citation, if that's of an essay whose book is given by a shorthand.
pub fn Resolver.resolve_essay(
  edit self,
  essay: Essay,
  shorthand: Form,
  written: Locator,
  issue: Issue?,
) -> Outcome {
  claim @history == old @history + [result]
  claim @previous_start == old @previous_start and @note_start == old @note_start
  claim @citing_start == old @citing_start and identical(@notes, old @notes)
  claim has_real_choice(result)
  claim every target in result.targets() { 0 <= target.work < @works.size }

  // It's never counted for a book, an article or another essay. Either an earlier essay fits it, or
  // it's a new work, which is spelled out with a book that's been named already.
  claim if result is :resolved(target) {
    if target.work < (old @works).size {
      fits_essay(@works[target.work], essay)
    } else {
      is_new_essay(@works[target.work], essay, old @works)
    }
  }

  spec for_book = Query { form: shorthand, written, issue, is_for_book: true }

  // Its book comes from the one work that its shorthand means, and an idem from the last citation.
  claim every id, meant in old @works {
    if (old self).means_only(for_book, id) {
      if (old self).writers_of(essay) is some(named) and essay.as_work(named, meant) is some(work) {
        counts_essay(old @works, @works, work, result)
      } else {
        result is :unresolved(_)
      }
    }
  }

  // If the shorthand means no work or several, it's marked as the shorthand would be.
  claim if not any id in 0..(old @works).size { (old self).means_only(for_book, id) } {
    result is not :resolved(_)
      and ((essay.authors is none and (old self).recent().is_empty())
        or (old self).lists_meanings(result.targets(), for_book))
  }

  // An idem after it won't take the author of a book that the essay may be in for the essay's.
  claim if not any id in 0..(old @works).size { (old self).means_only(for_book, id) } {
    every target in result.targets() {
      target.is_by_another == not @works[target.work].is_by((old self).writers_of(essay))
    }
  }

  // It adds no work but the one that it's counted for.
  claim @works == old @works
    or (result is :resolved(target)
      and target.work == (old @works).size
      and @works == old @works + [@works[target.work]])

  // It inherits no page, and one that's written is never replaced.
  claim if result is :resolved(target) { target.locator.has_pages_of(written) }
  claim if result is :ambiguous(targets) { @keeps_written_pages(targets, written, issue) }

  claim if shorthand is :ibid(_) and (old @history).last() is some(:unresolved(_)) {
    result is :unresolved(_)
  }

  claim if (essay.authors is none or has_no_name(shorthand)) and (old self).recent().is_empty() {
    result is :unresolved(_)
  }

  writers = @authors_of(essay)
  book: Outcome = if essay.authors is none and @gap() is some(reason) {
    :unresolved(reason)
  } else {
    @outcome_of(Query { form: shorthand, written, issue, is_for_book: true })
  }

  prove if not (essay.authors is none and @recent().is_empty()) {
    every id in 0..@works.size {
      @means_only(for_book, id) == (book is :resolved(target) and target.work == id)
    }
  } by {
    resolved_means_only(self, for_book, book)
  }

  outcome: Outcome = match book {
    :resolved(target) => {
      locator = written.inheriting(Locator { volume: target.locator.volume })
      place_essay(edit @works, essay, writers, Target { work: target.work, locator })
    }
    :ambiguous(targets) => :ambiguous(targets.map(target => Target {
      ..target,
      is_by_another: not @works[target.work].is_by(writers),
    }))
    :unresolved(reason) => :unresolved(reason)
  }

  update_last_cited(edit @last_cited, outcome)
  update_volumes(edit @volumes, outcome)
  update_cited(edit @cited, outcome)
  @history.push(outcome)
  outcome
}

// Finds the essay among the known works, or else adds it. `within` is what its shorthand means.
fn place_essay(edit known: List<Work>, essay: Essay, writers: Authors?, within: Target) -> Outcome {
  require 0 <= within.work < known.size
  claim has_real_choice(result)
  claim every target in result.targets() {
    0 <= target.work < known.size and target.locator == within.locator
  }

  claim known == old known
    or (result is :resolved(target) and known == old known + [known[target.work]])
  claim if result is :resolved(target) and (essay.authors is none or writers == essay.authors) {
    if target.work < (old known).size {
      fits_essay(known[target.work], essay)
    } else {
      is_new_essay(known[target.work], essay, old known)
    }
  }

  claim if writers is some(named) and essay.as_work(named, (old known)[within.work]) is some(work) {
    counts_essay(old known, known, work, result)
  } else {
    result is :unresolved(_)
  }

  named = writers else return :unresolved(:no_author)
  work = essay.as_work(named, known[within.work]) else return :unresolved(:not_a_book)
  earlier = same_essays(known, work, within.locator)
  if not earlier.is_empty() { return decide(earlier) }

  known.push(work)
  :resolved(Target { work: known.size - 1, locator: within.locator })
}

fn same_essays(known: [Work], work: Work, locator: Locator) -> List<Target> {
  claim every target in result {
    0 <= target.work < known.size
      and target.locator == locator
      and known[target.work].is_same_essay_as(work)
  }

  claim every id, each in known { lists(result, id) == each.is_same_essay_as(work) }

  var targets = List<Target>()
  for id, each in known {
    if each.is_same_essay_as(work) {
      targets.push(Target { work: id, locator, cited_as_by: each.possible_author(work.authors) })
    }
  }

  targets
}

// A work that's known already keeps its first wording, but may gain a nickname or a possible
// author.
pub fn introduce(edit known: List<Work>, work: Work) {
  claim keeps_works(old known, known)
  claim every id, each in old known { known[id].is_same_as(work) == each.is_same_as(work) }
  claim if any each in old known { each.is_same_as(work) } {
    known.size == (old known).size
  } else {
    known == old known + [work]
  }

  id = known.find_where(each => each.is_same_as(work)) else return known.push(work)
  if not work.publication.nickname.is_empty() {
    known[id].publication.nickname = work.publication.nickname
  }

  if work.authors is not none or work.possible_authors.is_empty() { return }

  for edit each in known {
    if each.authors is none and each.is_same_as(work) {
      for authors in work.possible_authors { each.possible_authors.push_unique(authors) }
    }
  }
}

fn Resolver.introduced_by(self, form: Form) -> Work? {
  match form {
    :full(work) => work
    // If the author isn't known, the citation's outcome says why.
    :idem_full(publication) => Work {
      authors: @last_authors() catch _ { return none },
      publication,
    }
    :ibid(_)
      | :short(_)
      | :op_cit(_)
      | :loc_cit(_)
      | :idem_short(_)
      | :idem_ibid(_)
      | :idem_op_cit(_)
      | :idem_loc_cit(_)
      | :idem_pointer(_)
      | :pointer(_)
      | :forward
      | :unreadable => none
  }
}

fn update_last_cited(edit last_cited: Map<Int, Locator>, outcome: Outcome) {
  claim every id: Int {
    last_cited.get(id)
      == if not lists(outcome.targets(), id) {
        (old last_cited).get(id)
      } else if outcome is :resolved(target) {
        target.locator
      } else {
        none
      }
  }

  match outcome {
    :resolved(target) => last_cited[target.work] = target.locator
    :ambiguous(targets) => for at, target in targets {
      invariant every id: Int {
        last_cited.get(id) == if lists(targets[..at], id) { none } else { (old last_cited).get(id) }
      }

      _ = last_cited.swap_remove(target.work)
    }
    :unresolved(_) => {}
  }
}

fn update_cited(edit cited: Set<Int>, outcome: Outcome) {
  claim every id: Int {
    cited.has(id) == ((old cited).has(id) or lists(outcome.targets(), id))
  }

  for target in outcome.targets() { cited.add(target.work) }
}

fn update_volumes(edit volumes: Map<Int, Text>, outcome: Outcome) {
  if outcome is :resolved(target) and target.locator.volume is some(volume) {
    volumes[target.work] = volume
  }
}

// Says whether the citation names an issue that this article isn't in, or a volume that this essay
// isn't in.
fn Resolver.is_elsewhere(self, id: Int, query: Query) -> Bool {
  publication = @works[id].publication

  // Another essay in the same book may well be in another volume.
  cited_in = if query.is_for_book { none } else { @volumes.get(id) }
  (query.issue is some(named) and named.differs_from(publication))
    or issues.leaves_essay(query.written, publication, cited_in)
}

fn Resolver.outcome_of(self, query: Query) -> Outcome {
  claim @knows_all(result.targets()) and has_real_choice(result)
  claim @lists_meanings(result.targets(), query)
  claim @has_right_pages(result.targets(), query.form, query.written, query.issue)
  claim @keeps_written_pages(result.targets(), query.written, query.issue)

  claim if query.form is :short(clue) and not clue.is_empty() and not @names_other_part(query) {
    @lists_what_fits(result.targets(), clue)
  }

  claim if query.form is :op_cit(clue) | :loc_cit(clue)
      and not clue.is_empty()
      and not @names_other_part(query) {
    @lists_cited_fits(result.targets(), clue)
  }

  claim if query.form is :ibid(_) and @history.last() is some(:unresolved(_)) {
    result is :unresolved(_)
  }

  claim if query.form is :ibid(clue) and result is not :unresolved(_) {
    @lists_last_cited(result.targets(), clue)
  }

  claim if query.form is :ibid(clue) and clue.authors is none { @cited_recently(result.targets()) }
  claim if query.form is not :full(_) | :idem_full(_) and query.issue is some(named) {
    every target in result.targets() { not named.differs_from(@works[target.work].publication) }
  }

  Query { form, written, issue, .. } = query
  candidates = @candidates(form) catch reason { return :unresolved(reason) }

  // With several candidates, the shorthand may well mean the periodical of any one that has another
  // issue or volume, so it isn't given to the rest.
  if form is not :full(_) | :idem_full(_)
      and candidates.any(target => @is_elsewhere(target.work, query)) {
    return :unresolved(:other_work)
  }

  // A volume with no date is more likely a book's, so it only rules out articles if they're all
  // that fits.
  if form is not :full(_) | :idem_full(_)
      and not candidates.is_empty()
      and candidates.all(
        target => issues.leaves_article(written, @works[target.work].publication)
      ) {
    return :unresolved(:other_work)
  }

  name = if form.is_idem() {
    @last_authors() catch _ { none }
  } else {
    form.authors()
  }

  decide(@as_cited(candidates, name, written, issue), @given)
}

// Gives each target the citation's own name and locator.
fn Resolver.as_cited(
  self,
  targets: [Target],
  name: Authors?,
  written: Locator,
  issue: Issue?,
) -> List<Target> {
  proved require @knows_all(targets)
  claim every id: Int { lists(result, id) == lists(targets, id) }
  claim @keeps_written_pages(result, written, issue)
  claim every target in result {
    last_locator(result, target.work)
      == @written_for(target.work, written, issue).following(last_locator(targets, target.work))
  }

  targets.map(target => {
    own = if issue is some(named) and named.gives_page_of(@works[target.work].publication) {
      named.locator
    } else {
      written
    }

    cited_as_by = @works[target.work].possible_author(name) else target.cited_as_by
    Target { ..target, locator: own.following(target.locator), cited_as_by }
  })
}

// Returns each work that fits, with the locator that a citation of this form would inherit.
fn Resolver.candidates(self, form: Form) -> List<Target> {
  claim if succeeds { @knows_all(result) }
  claim every id in 0..@works.size { @may_mean(form, id) == (succeeds and lists(result, id)) }
  claim if succeeds {
    every target in result {
      last_locator(result, target.work) == @inherited(form, target.work)
    }
  }

  claim if form is :short(clue) and not clue.is_empty() {
    succeeds and @lists_what_fits(result, clue)
  }

  claim if form is :op_cit(clue) | :loc_cit(clue) and not clue.is_empty() {
    succeeds and @lists_cited_fits(result, clue)
  }

  claim if form is :ibid(_) and @history.last() is some(:unresolved(_)) { fails }
  claim if form is :ibid(clue) and succeeds { @lists_last_cited(result, clue) }
  claim if form is :ibid(clue) and clue.authors is none and succeeds { @cited_recently(result) }

  match form {
    :full(work) => @works_where(known => known.is_same_as(work))
    :idem_full(publication) => {
      work = Work { authors: @last_authors(), publication }
      @works_where(known => known.is_same_as(work))
    }
    :idem_short(title) => @fitting(Clue { authors: @last_authors(), title })
    :idem_ibid(title) => @just_cited(Clue { authors: @last_authors(), title })
    :idem_op_cit(title) => @cited_before(Clue { authors: @last_authors(), title })
    :idem_loc_cit(title) => @where_last_cited(Clue { authors: @last_authors(), title })
    :idem_pointer(pointer) => @cited_in_note(pointer.by(@last_authors()))
    :pointer(pointer) => @cited_in_note(pointer)
    :forward => fail Reason.later_note
    :unreadable => fail Reason.unreadable
    :ibid(clue) => @just_cited(clue)
    :short(clue) => @fitting(clue)
    :op_cit(clue) => @cited_before(clue)
    :loc_cit(clue) => @where_last_cited(clue)
  }
}

fn Resolver.where_last_cited(self, clue: Clue) -> List<Target> {
  claim fails == clue.is_empty()
  claim if succeeds { @knows_all(result) and @lists_cited_fits(result, clue) }
  claim if succeeds {
    every target in result {
      target.locator == (last_certain_locator(@history, target.work) else Locator {})
    }
  }

  @cited_before(clue).map(target => Target {
    work: target.work,
    locator: @last_cited.get(target.work) else Locator {},
  })
}

// "The work cited" can't be one that's only in the bibliography.
fn Resolver.cited_before(self, clue: Clue) -> List<Target> {
  claim fails == clue.is_empty()
  claim if succeeds { @knows_all(result) and @lists_cited_fits(result, clue) }
  claim if succeeds {
    every target in result { target.locator == Locator {} }
  }

  @fitting(clue).filter(target => target.work >= @given or @cited.has(target.work))
}

fn Resolver.fitting(self, clue: Clue) -> List<Target> {
  claim fails == clue.is_empty()
  claim if succeeds {
    every target in result { target.locator == Locator {} }
  }

  claim if succeeds { @knows_all(result) and @lists_what_fits(result, clue) }

  if clue.is_empty() { fail Reason.no_clue }
  @works_where(work => clue.fits(work))
}

fn Resolver.works_where(self, fits: fn(Work) -> Bool) -> List<Target> {
  var targets = List<Target>()
  for id, work in @works {
    if fits(work) { targets.push(Target { work: id, locator: Locator {} }) }
  }

  targets
}

// Says why an ibid. or an idem with no name has nothing to mean here. A note with no citation may
// well name a source that wasn't recognized, so neither reaches over one.
fn Resolver.gap(self) -> Reason? {
  if @previous_start < @history.size { return none }
  if @history.is_empty() { :nothing_before } else { :after_uncited }
}

// An ibid. that opens a note could mean any work in the note before.
fn Resolver.just_cited(self, clue: Clue) -> List<Target> {
  claim if @history.last() is some(:unresolved(_)) { fails }
  claim if succeeds { @knows_all(result) and @lists_last_cited(result, clue) }
  claim if succeeds and clue.authors is none { @cited_recently(result) }
  claim if succeeds {
    result == targets_in(@antecedents(clue).filter(outcome => @fits_one_of(outcome, clue)))
  }

  claim every id in 0..@works.size { @ibid_may_mean(clue, id) == (succeeds and lists(result, id)) }

  if @history.is_empty() { fail Reason.nothing_before }
  if clue.authors is none and @gap() is some(reason) { fail reason }

  antecedents = if @note_start == @history.size {
    @history[@citing_start..]
  } else {
    @history.last_items(1)
  }

  if antecedents.any(outcome => outcome is :unresolved(_)) { fail Reason.after_unresolved }

  // A name chooses among the citations, but doesn't settle one that was ambiguous.
  named =
    antecedents.filter(outcome => outcome.targets().any(target => clue.fits(@works[target.work])))
  if named.is_empty() { fail Reason.other_work }

  all_targets(named)
}

fn all_targets(outcomes: [Outcome]) -> List<Target> {
  claim result == targets_in(outcomes)
  claim every id: Int { lists(result, id) == cites(outcomes, id) }

  outcomes.flat_map(outcome => outcome.targets())
}

fn Resolver.cited_in_note(self, pointer: Pointer) -> List<Target> {
  claim if succeeds { @knows_all(result) }
  claim every id in 0..@works.size {
    @pointer_may_mean(pointer.label, pointer.clue, id) == (succeeds and lists(result, id))
  }

  claim if succeeds {
    every target in result {
      last_locator(result, target.work)
        == if pointer.means_same_place {
          last_locator(targets_in(@note(pointer.label)), target.work)
        } else {
          Locator {}
        }
    }
  }

  span = @notes.get(pointer.label) else fail Reason.no_such_note
  outcomes = @history[span.start..span.end]
  cited = all_targets(outcomes)
  targets = cited.filter(target => pointer.clue.fits(@works[target.work]))
  prove every id, work in @works {
    lists(targets, id) == (lists(cited, id) and pointer.clue.fits(work))
  }

  prove every kept in targets {
    last_locator(targets, kept.work) == last_locator(cited, kept.work)
  } by {
    last_locator_survives_filter(
      cited,
      kept.work,
      target => @works.get(target.work) is some(work) and pointer.clue.fits(work),
    )
  }

  // With no clue, the pointer could mean the unresolved citation as well as any other.
  has_unresolved = outcomes.any(outcome => outcome is :unresolved(_))
  if has_unresolved and (pointer.clue.is_empty() or targets.is_empty()) {
    fail Reason.note_unresolved
  }

  if targets.is_empty() { fail Reason.not_in_note }
  if pointer.means_same_place { return targets }

  without_locators(targets)
}

fn without_locators(targets: [Target]) -> List<Target> {
  claim every id: Int { lists(result, id) == lists(targets, id) }
  claim every target in result { target.locator == Locator {} }

  targets.map(target => Target { work: target.work, locator: Locator {} })
}

fn Resolver.authors_of(self, essay: Essay) -> Authors? {
  if essay.authors is not none { return essay.authors }
  @last_authors() catch _ { none }
}

// An ambiguous citation still has an author, if its candidates all have the same one.
fn Resolver.last_authors(self) -> Authors {
  claim if succeeds { @last_author() == result } else { @last_author() is none }

  if @gap() is some(reason) { fail reason }

  last = @history[@history.size - 1]
  if last is :unresolved(_) { fail Reason.after_unresolved }
  if last.targets().any(target => target.is_by_another) { fail Reason.no_author }

  each_work = last.targets().map(target => @author_at(target) else fail Reason.no_author)
  if not each_work.all(one => each_work.all(other => one.agrees_with(other))) {
    fail Reason.no_author
  }

  each_work[0]
}

pub fn Resolver.author_at(self, target: Target) -> Authors? {
  @works[target.work].authors else target.cited_as_by
}

// A work that's among the candidates twice counts once, at its later place. The first `given` works
// are listed first, in order, and the rest stay as they come.
fn decide(candidates: [Target], given: Int = 0) -> Outcome {
  claim every target in result.targets() { candidates.has(target) }
  claim every target in candidates { lists(result.targets(), target.work) }
  claim has_real_choice(result)
  claim every target in result.targets() { target.locator == last_locator(candidates, target.work) }

  var latest = Map<Int, Target>()
  for target in candidates.filter(each => each.work < given).sorted_by(each => each.work) {
    invariant every id, kept in latest { kept.work == id and candidates.has(kept) }

    latest[target.work] = target
  }

  for at, target in candidates {
    invariant every id, kept in latest {
      if lists(candidates[..at], id) { kept.locator == last_locator(candidates[..at], id) }
    }

    invariant every id, kept in latest { kept.work == id and candidates.has(kept) }

    latest[target.work] = target
  }

  targets = latest.values()
  match targets {
    [] => :unresolved(:no_fit)
    [only] => :resolved(only)
    else => :ambiguous(targets)
  }
}
