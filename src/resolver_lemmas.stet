// Lemmas for the resolver's proofs.
part of resolver

proof fn last_locator_survives_filter(places: [Place], id: Int, keep: fn(Place) -> Bool) {
  require every place in places {
    if place.work == id { keep(place) }
  }

  claim last_locator(places.filter(keep), id) == last_locator(places, id)

  if not places.is_empty() {
    last_locator_survives_filter(places[..places.size - 1], id, keep)
  }
}

proof fn plain_ibid_is_resolved(resolver: Resolver, written: Locator, outcome: Outcome) {
  require written.volume is none, written.as_volume is none
  require resolver.knows_all(outcome.places()), has_real_choice(outcome)
  require resolver.lists_meanings(outcome.places(), Query {
    form: :ibid(Clue {}),
    written,
    issue: none,
  })

  claim if resolver.antecedents(Clue {}) is [:resolved(earlier)] {
    outcome is :resolved(place) and place.work == earlier.work
  }

  if resolver.antecedents(Clue {}) is [:resolved(earlier)] {
    prove every id in 0..resolver.works.size {
      resolver.ibid_may_mean(Clue {}, id) == (id == earlier.work)
    }

    prove every place in outcome.places() { place.work == earlier.work } by {
      prove lists(outcome.places(), place.work)
    }
  }
}

proof fn resolved_means_only(resolver: Resolver, query: Query, outcome: Outcome) {
  require resolver.knows_all(outcome.places()), has_real_choice(outcome)
  require resolver.lists_meanings(outcome.places(), query)
  claim every id in 0..resolver.works.size {
    resolver.means_only(query, id) == (outcome is :resolved(place) and place.work == id)
  }

  if outcome is :ambiguous(places) {
    prove lists(places, places[0].work) and lists(places, places[1].work)
  }
}

proof fn same_last_author(before: Resolver, after: Resolver) {
  require keeps_works(before.works, after.works), before.recent() == after.recent()
  claim before.last_author() == after.last_author()
}

proof fn introduced_is_counted(before: [Work], after: [Work], cited: Work, outcome: Outcome) {
  require before.size <= after.size, has_real_choice(outcome)
  require every place in outcome.places() { 0 <= place.work < after.size }
  require every id, known in after { lists(outcome.places(), id) == known.is_same_as(cited) }
  require every id, known in before { after[id].is_same_as(cited) == known.is_same_as(cited) }
  require if any known in before { known.is_same_as(cited) } {
    after.size == before.size
  } else {
    after == before + [cited]
  }

  claim counts_full(before, after, cited, outcome)

  if outcome is :ambiguous(places) {
    prove lists(places, places[0].work) and lists(places, places[1].work)
  }
}

proof fn uncited_inherits_nothing(resolver: Resolver, form: Form, id: Int) {
  require not cites(resolver.history, id)
  claim resolver.inherited(form, id) == Locator {}
}

proof fn uncited_has_written_page(resolver: Resolver, places: [Place], query: Query) {
  require resolver.has_right_pages(places, query.form, query.written, query.issue)
  claim every place in places {
    if not cites(resolver.history, place.work) {
      place.locator
        == resolver.written_for(place.work, query.written, query.issue).inheriting(Locator {})
    }
  } by {
    if not cites(resolver.history, place.work) {
      uncited_inherits_nothing(resolver, query.form, place.work)
    }
  }
}
