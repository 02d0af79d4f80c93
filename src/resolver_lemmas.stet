// Lemmas for the resolver's proofs.
part of resolver

proof fn last_locator_survives_filter(targets: [Target], id: Int, keep: fn(Target) -> Bool) {
  require every target in targets {
    if target.work == id { keep(target) }
  }

  claim last_locator(targets.filter(keep), id) == last_locator(targets, id)

  if not targets.is_empty() {
    last_locator_survives_filter(targets[..targets.size - 1], id, keep)
  }
}

proof fn plain_ibid_is_resolved(resolver: Resolver, written: Locator, outcome: Outcome) {
  require written.volume is none, written.as_volume is none
  require resolver.knows_all(outcome.targets()), has_real_choice(outcome)
  require resolver.lists_meanings(outcome.targets(), Query {
    form: :ibid(Clue {}),
    written,
    issue: none,
  })

  claim if resolver.antecedents(Clue {}) is [:resolved(earlier)] {
    outcome is :resolved(target) and target.work == earlier.work
  }

  if resolver.antecedents(Clue {}) is [:resolved(earlier)] {
    prove every id in 0..resolver.works.size {
      resolver.ibid_may_mean(Clue {}, id) == (id == earlier.work)
    }

    prove every target in outcome.targets() { target.work == earlier.work } by {
      prove lists(outcome.targets(), target.work)
    }
  }
}

proof fn resolved_means_only(resolver: Resolver, query: Query, outcome: Outcome) {
  require resolver.knows_all(outcome.targets()), has_real_choice(outcome)
  require resolver.lists_meanings(outcome.targets(), query)
  claim every id in 0..resolver.works.size {
    resolver.means_only(query, id) == (outcome is :resolved(target) and target.work == id)
  }

  if outcome is :ambiguous(targets) {
    prove lists(targets, targets[0].work) and lists(targets, targets[1].work)
  }
}

proof fn same_last_author(before: Resolver, after: Resolver) {
  require keeps_works(before.works, after.works), before.recent() == after.recent()
  claim before.last_author() == after.last_author()
}

proof fn introduced_is_counted(before: [Work], after: [Work], cited: Work, outcome: Outcome) {
  require before.size <= after.size, has_real_choice(outcome)
  require every target in outcome.targets() { 0 <= target.work < after.size }
  require every id, known in after { lists(outcome.targets(), id) == known.is_same_as(cited) }
  require every id, known in before { after[id].is_same_as(cited) == known.is_same_as(cited) }
  require if any known in before { known.is_same_as(cited) } {
    after.size == before.size
  } else {
    after == before + [cited]
  }

  claim counts_full(before, after, cited, outcome)

  if outcome is :ambiguous(targets) {
    prove lists(targets, targets[0].work) and lists(targets, targets[1].work)
  }
}

proof fn uncited_inherits_nothing(resolver: Resolver, form: Form, id: Int) {
  require not cites(resolver.history, id)
  claim resolver.inherited(form, id) == Locator {}
}

proof fn uncited_has_written_page(resolver: Resolver, targets: [Target], query: Query) {
  require resolver.has_right_pages(targets, query.form, query.written, query.issue)
  claim every target in targets {
    if not cites(resolver.history, target.work) {
      target.locator
        == resolver.written_for(target.work, query.written, query.issue).inheriting(Locator {})
    }
  } by {
    if not cites(resolver.history, target.work) {
      uncited_inherits_nothing(resolver, query.form, target.work)
    }
  }
}
