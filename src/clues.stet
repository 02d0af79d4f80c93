// What a shorthand says about the work that it means.
import ./authors { Authors }
import ./titles
import ./works { Work }

// A clue with nothing in it fits every work.
pub data Clue {
  authors: Authors? = none,
  title: List<Text> = [],
  name_as_title: List<Text> = [],  // "Leviathan, 45" could name an author or begin a title.
  is_of_essay: Bool = false,
  abbreviation: Abbreviation? = none,  // If its words are one of the bibliography's.
}

pub data Abbreviation { spelling: Text, keywords: List<Text> }

// A "hereafter" may have given the same abbreviation to another work.
fn Abbreviation.stands_for(self, work: Work) -> Bool {
  nickname = work.publication.nickname
  work.abbreviations.has(@spelling)
    or (not nickname.is_empty() and without_periods(nickname) == without_periods(@keywords))
}

fn without_periods(keywords: [Text]) -> List<Str> { keywords.map(word => word.trim_suffix(".")) }

pub fn Clue.is_empty(self) -> Bool {
  @authors is none and @title.is_empty() and @abbreviation is none
}

pub fn Clue.has_words_of(self, other: Clue) -> Bool {
  @authors?.names == other.authors?.names and @title == other.title
}

pub fn Clue.fits(self, work: Work) -> Bool {
  claim if self == Clue {} { result }

  // An abbreviation fits every work that it was given to.
  claim if @abbreviation is some(abbreviation)
      and work.abbreviations.has(abbreviation.spelling)
      and not @is_of_essay {
    result
  }

  if @is_of_essay and work.publication.kind is not :essay(_) { return false }
  if @abbreviation is some(abbreviation) {
    if abbreviation.stands_for(work) { return true }
    if @authors is none and @title.is_empty() { return false }
  }

  if not @name_as_title.is_empty() {
    opening = work.publication.title.first_items(@name_as_title.size)
    if titles.is_shortening(@name_as_title, opening) { return true }
    if @name_as_title == work.publication.nickname { return true }
  }

  if @authors is not none and not work.may_be_by(@authors) { return false }

  titles.is_shortening(@title, work.publication.title) or @title == work.publication.nickname
}
