// The terms that the resolver's claims use. None of this runs, and the code doesn't call it.
part of resolver

spec fn lists(places: [Place], work: Int) -> Bool {
  any place in places { place.work == work }
}

spec fn Resolver.knows_all(self, places: [Place]) -> Bool {
  every place in places { 0 <= place.work < @works.size }
}

spec fn Resolver.lists_what_fits(self, places: [Place], clue: Clue) -> Bool {
  every id, work in @works { clue.fits(work) == lists(places, id) }
}

spec fn Resolver.lists_last_cited(self, places: [Place], clue: Clue) -> Bool {
  last = @history.last() else return false
  every place in last.places() {
    if clue.fits(@works[place.work]) { lists(places, place.work) }
  }
}

// If an ibid. names an article's issue again, the page that's written is the one after that.
spec fn Resolver.keeps_written_pages(
  self,
  places: [Place],
  written: Locator,
  issue: Issue?,
) -> Bool {
  every place in places {
    if issue is some(named) and named.gives_page_of(@works[place.work].publication) {
      place.locator.pages is not none and place.locator.pages == named.locator.pages
    } else {
      (written.pages is none and not written.has_unread_page)
        or place.locator.pages == written.pages
    }
  }
}

spec fn has_no_name(form: Form) -> Bool {
  form is :idem_full(_) | :idem_short(_) | :idem_pointer(_)
    or (form is :ibid(clue) and clue.authors is none)
}

// The citations so far in this note, and those in the note just before it.
spec fn Resolver.recent(self) -> [Outcome] { @history[@previous_start..] }

spec fn Resolver.cited_recently(self, places: [Place]) -> Bool {
  every place in places {
    any outcome in @recent() { lists(outcome.places(), place.work) }
  }
}

spec fn fits_essay(work: Work, essay: Essay) -> Bool {
  work.publication.kind is :essay(_)
    and (essay.authors is none or work.is_by(essay.authors))
    and (titles.is_shortening(essay.title, work.publication.title)
      or essay.main_title == work.publication.main_title)
}

spec fn is_new_essay(work: Work, essay: Essay, earlier: [Work]) -> Bool {
  work.publication.title == essay.title
    and (essay.authors is none or work.authors == essay.authors)
    and work.publication.kind is :essay(collection)
    and any named in earlier { named.collection() == collection }
}

// Only a work's nickname can change, and that's no part of how it's spelled out.
spec fn keeps_works(before: [Work], after: [Work]) -> Bool {
  before.size <= after.size and every id, work in before {
    after[id].authors == work.authors
      and Publication { ..after[id].publication, nickname: work.publication.nickname }
        == work.publication
  }
}
