// The terms that the resolver's claims use. None of this runs, and the code doesn't call it.
part of resolver

spec fn lists(targets: [Target], work: Int) -> Bool {
  any target in targets { target.work == work }
}

spec fn Resolver.knows_all(self, targets: [Target]) -> Bool {
  every target in targets { 0 <= target.work < @works.size }
}

spec fn Resolver.lists_what_fits(self, targets: [Target], clue: Clue) -> Bool {
  every id, work in @works { clue.fits(work) == lists(targets, id) }
}

// Each work after the bibliography's came from a citation.
spec fn Resolver.was_cited(self, id: Int) -> Bool { id >= @given or cites(@history, id) }

spec fn Resolver.lists_cited_fits(self, targets: [Target], clue: Clue) -> Bool {
  every id, work in @works { (clue.fits(work) and @was_cited(id)) == lists(targets, id) }
}

spec fn Resolver.lists_last_cited(self, targets: [Target], clue: Clue) -> Bool {
  last = @history.last() else return false
  every target in last.targets() {
    if clue.fits(@works[target.work]) { lists(targets, target.work) }
  }
}

// If a shorthand names an article's issue again, the page that's written is the one after that.
spec fn Resolver.keeps_written_pages(
  self,
  targets: [Target],
  written: Locator,
  issue: Issue?,
) -> Bool {
  every target in targets {
    if issue is some(named) and named.gives_page_of(@works[target.work].publication) {
      target.locator.pages is not none and target.locator.keeps_pages_of(named.locator)
    } else {
      (written.pages is none and not written.has_unread_page)
        or target.locator.keeps_pages_of(written)
    }
  }
}

spec fn has_no_name(form: Form) -> Bool {
  form is :idem_full(_)
      | :idem_short(_)
      | :idem_ibid(_)
      | :idem_op_cit(_)
      | :idem_loc_cit(_)
      | :idem_pointer(_)
    or (form is :ibid(clue) and clue.authors is none)
}

// The citations so far in this note, and those in the note just before it.
spec fn Resolver.recent(self) -> [Outcome] { @history[@previous_start..] }

spec fn Resolver.cited_recently(self, targets: [Target]) -> Bool {
  every target in targets {
    any outcome in @recent() { lists(outcome.targets(), target.work) }
  }
}

spec fn fits_essay(work: Work, essay: Essay) -> Bool {
  work.publication.kind is :essay(_)
    and (essay.authors is none or work.may_be_by(essay.authors))
    and (titles.is_shortening(essay.title, work.publication.title)
      or essay.main_title == work.publication.main_title
      or essay.main_title == work.publication.set_off_title)
}

spec fn is_new_essay(work: Work, essay: Essay, earlier: [Work]) -> Bool {
  work.publication.title == essay.title
    and (essay.authors is none or work.authors == essay.authors)
    and work.publication.kind is :essay(collection)
    and any named in earlier { named.collection() == collection }
}

// Only a work's nickname and possible authors can change, and they're no part of how it's spelled
// out.
pub spec fn keeps_works(before: [Work], after: [Work]) -> Bool {
  before.size <= after.size and every id, work in before {
    after[id].authors == work.authors
      and after[id].abbreviations == work.abbreviations
      and Publication { ..after[id].publication, nickname: work.publication.nickname }
        == work.publication
  }
}

spec fn cites(outcomes: [Outcome], work: Int) -> Bool {
  any outcome in outcomes { lists(outcome.targets(), work) }
}

spec fn has_unresolved(outcomes: [Outcome]) -> Bool {
  any outcome in outcomes { outcome is :unresolved(_) }
}

spec fn has_real_choice(outcome: Outcome) -> Bool {
  :ambiguous(targets) = outcome else return true
  targets.size >= 2 and every i in 0..targets.size {
    every j in 0..i { targets[j].work != targets[i].work }
  }
}

// An ibid. refers to the last citation in its own note, or else to all of those in the note before.
// Only with a name does it reach over notes that cite nothing.
spec fn Resolver.antecedents(self, clue: Clue) -> [Outcome] {
  if @note_start < @history.size { return @history[@history.size - 1..] }
  if clue.authors is none { @recent() } else { @history[@citing_start..] }
}

// The citations in a finished note of this chapter.
spec fn Resolver.note(self, label: Text) -> [Outcome] {
  span = @notes.get(label) else return []
  @history[span.start..span.end]
}

// Whom an idem means: the one author of all that the last recent citation may mean.
spec fn Resolver.last_author(self) -> Authors? {
  last = try @recent().last()
  first = try last.targets().first()
  is_certain = every one in last.targets() {
    not one.is_by_another and every other in last.targets() {
      @cited_author(one) is some(ours)
        and @cited_author(other) is some(theirs)
        and ours.agrees_with(theirs)
    }
  }

  if is_certain { @cited_author(first) } else { none }
}

// A work that's only listed after an author has that author just where it's cited by the name.
spec fn Resolver.cited_author(self, target: Target) -> Authors? {
  if @works[target.work].authors is none { target.cited_as_by } else { @works[target.work].authors }
}

spec fn Resolver.fits_one_of(self, outcome: Outcome, clue: Clue) -> Bool {
  any target in outcome.targets() { @works.get(target.work) is some(work) and clue.fits(work) }
}

spec fn Resolver.ibid_may_mean(self, clue: Clue, id: Int) -> Bool {
  not has_unresolved(@antecedents(clue)) and any outcome in @antecedents(clue) {
    @fits_one_of(outcome, clue) and lists(outcome.targets(), id)
  }
}

spec fn Resolver.pointer_may_mean(self, label: Text, clue: Clue, id: Int) -> Bool {
  work = @works.get(id) else return false
  cites(@note(label), id)
    and clue.fits(work)
    and not (clue.is_empty() and has_unresolved(@note(label)))
}

// Says whether the next citation, if it has this form, may mean the work with this id.
spec fn Resolver.may_mean(self, form: Form, id: Int) -> Bool {
  work = @works.get(id) else return false
  match form {
    :full(cited) => work.is_same_as(cited)
    :short(clue) => not clue.is_empty() and clue.fits(work)
    :op_cit(clue) | :loc_cit(clue) => not clue.is_empty() and clue.fits(work) and @was_cited(id)
    :ibid(clue) => @ibid_may_mean(clue, id)
    :pointer(pointer) => @pointer_may_mean(pointer.label, pointer.clue, id)
    :idem_full(publication) =>
      @last_author() is some(authors) and work.is_same_as(Work { authors, publication })
    :idem_short(title) => @last_author() is some(authors) and Clue { authors, title }.fits(work)
    :idem_op_cit(title) | :idem_loc_cit(title) =>
      @last_author() is some(authors) and Clue { authors, title }.fits(work) and @was_cited(id)
    :idem_ibid(title) =>
      @last_author() is some(authors) and @ibid_may_mean(Clue { authors, title }, id)
    :idem_pointer(pointer) => @last_author() is some(authors)
      and @pointer_may_mean(pointer.label, Clue { ..pointer.clue, authors }, id)
    :forward | :unreadable => false
  }
}

// Says whether it names another issue or volume of a work that it may mean. A journal's volume only
// counts if it's another for all of them.
spec fn Resolver.names_other_part(self, query: Query) -> Bool {
  if query.form is :full(_) | :idem_full(_) { return false }

  (any id in 0..@works.size { @may_mean(query.form, id) and @is_elsewhere(id, query) })
    or ((any id in 0..@works.size { @may_mean(query.form, id) }) and every id, work in @works {
      if @may_mean(query.form, id) { issues.leaves_article(query.written, work.publication) }
    })
}

// Says whether these are all the works that such a citation may mean, and no others.
spec fn Resolver.lists_meanings(self, targets: [Target], query: Query) -> Bool {
  if @names_other_part(query) { return targets.is_empty() }
  every id in 0..@works.size { lists(targets, id) == @may_mean(query.form, id) }
}

// The place of the last of these targets that's in this work.
spec fn last_locator(targets: [Target], id: Int) -> Locator {
  claim if lists(targets, id) {
    any target in targets { target.work == id and target.locator == result }
  }

  claim if not lists(targets, id) { result == Locator {} }

  last = targets.last() else return Locator {}
  if last.work == id { last.locator } else { last_locator(targets[..targets.size - 1], id) }
}

// Where the work was last cited, or none if that citation was ambiguous.
spec fn last_certain_locator(history: [Outcome], id: Int) -> Locator? {
  claim if not cites(history, id) { result is none }

  last = try history.last()
  if not lists(last.targets(), id) { return last_certain_locator(history[..history.size - 1], id) }
  if last is :resolved(target) { target.locator } else { none }
}

spec fn targets_in(outcomes: [Outcome]) -> [Target] {
  outcomes.flat_map(outcome => outcome.targets())
}

spec fn Resolver.inherited_by_ibid(self, clue: Clue, id: Int) -> Locator {
  last_locator(targets_in(@antecedents(clue).filter(outcome => @fits_one_of(outcome, clue))), id)
}

// What the next citation inherits, if it has this form and means this work.
spec fn Resolver.inherited(self, form: Form, id: Int) -> Locator {
  match form {
    :ibid(clue) => @inherited_by_ibid(clue, id)
    :idem_ibid(title) => @inherited_by_ibid(Clue { authors: @last_author(), title }, id)
    :pointer(pointer) | :idem_pointer(pointer) if pointer.means_same_place =>
      last_locator(targets_in(@note(pointer.label)), id)
    :loc_cit(_) | :idem_loc_cit(_) => last_certain_locator(@history, id) else Locator {}
    else => Locator {}
  }
}

// If a shorthand names an article's issue again, what's written for that article comes after it.
spec fn Resolver.written_for(self, id: Int, written: Locator, issue: Issue?) -> Locator {
  work = @works.get(id) else return written
  if issue is some(named) and named.gives_page_of(work.publication) {
    named.locator
  } else {
    written
  }
}

spec fn Resolver.has_right_pages(
  self,
  targets: [Target],
  form: Form,
  written: Locator,
  issue: Issue?,
) -> Bool {
  opaque
  every target in targets {
    target.locator
      == @written_for(target.work, written, issue).following(@inherited(form, target.work))
  }
}

// Says whether such a citation means this work, and can mean no other.
spec fn Resolver.means_only(self, query: Query, id: Int) -> Bool {
  not @names_other_part(query)
    and every other in 0..@works.size { @may_mean(query.form, other) == (other == id) }
}

spec fn Resolver.writers_of(self, essay: Essay) -> Authors? {
  if essay.authors is none { @last_author() } else { essay.authors }
}

// An essay gets every earlier one in its book that fits it, or else it's a new work.
spec fn counts_essay(before: [Work], after: [Work], essay: Work, outcome: Outcome) -> Bool {
  if any known in before { known.is_same_essay_as(essay) } {
    after == before and every id, known in before {
      lists(outcome.targets(), id) == known.is_same_essay_as(essay)
    }
  } else {
    after == before + [essay] and outcome is :resolved(target) and target.work == before.size
  }
}

// A full citation gets every earlier work that's the same, or else it's a new one.
spec fn counts_full(before: [Work], after: [Work], cited: Work, outcome: Outcome) -> Bool {
  if any known in before { known.is_same_as(cited) } {
    after.size == before.size
      and every id, known in before { lists(outcome.targets(), id) == known.is_same_as(cited) }
  } else {
    after == before + [cited] and outcome is :resolved(target) and target.work == before.size
  }
}
