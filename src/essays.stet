// Reads an essay whose book is given by a shorthand, as in `Linebaugh, "The Riot," in ibid., 65`.
part of citations

// All that such a citation says before its shorthand.
pub data Essay {
  authors: Authors?,  // This is none for idem.
  role: Text,
  wording: Text,      // From the title as far as "in".
  title: List<Text>,  // These two are keywords.
  main_title: List<Text>,
}

// Returns the work that the essay is, given what its shorthand means, or none if that's an article.
pub fn Essay.as_work(self, writers: Authors, meant: Work) -> Work? {
  claim if meant.collection() is some(collection) {
    result is some(work) and work.authors == writers and work.publication.kind == :essay(collection)
  } else {
    result is none
  }

  collection = try meant.collection()
  publication = Publication {
    role: @role,
    wording: "{@wording} {collection.wording}",
    title: @title,
    main_title: @main_title,
    everything: @title + collection.keywords,
    date: meant.publication.date,
    years: meant.publication.years,
    earlier_years: meant.publication.earlier_years,
    is_dated_in_parentheses: meant.publication.is_dated_in_parentheses,
    kind: :essay(collection),
  }

  Work { authors: writers, publication }
}

// The match has the shorthand's form and pages.
fn read_essay(
  passage: Passage,
  cited: Authors?,
  role: Str,
  title: Title,
  context: Context,
) -> Match? {
  if title.style != :quoted or context == :after_essay { return none }

  book_at = try skip_in(passage, title.end)
  shorthand = read_abbreviation(passage, book_at, :after_essay)
    else try read_by_shape(passage, book_at, :after_essay)
  form: Form = match shorthand.form {
    :full(_) | :idem_full(_) => return none
    // In `Hay, "Property," in idem, Essays`, the last author is the essay's own.
    :idem_short(keywords) if cited is not none => :short(Clue { authors: cited, title: keywords })
    :idem_ibid(keywords) if cited is not none => :ibid(Clue { authors: cited, title: keywords })
    :idem_op_cit(keywords) if cited is not none => :op_cit(Clue { authors: cited, title: keywords })
    :idem_loc_cit(keywords) if cited is not none =>
      :loc_cit(Clue { authors: cited, title: keywords })
    :idem_pointer(pointer) if cited is not none => :pointer(pointer.by(cited))
    else => shorthand.form
  }

  essay = Essay {
    authors: cited,
    role,
    wording: passage.wording(title.start, book_at),
    title: title.keywords(passage),
    main_title: titles.keywords(
      passage,
      title.start,
      works.subtitle_at(passage, title.start, title.end),
    ),
  }

  Match { ..shorthand, form, essay, is_tentative: shorthand.is_tentative and context == :prose }
}

fn skip_in(passage: Passage, title_end: Int) -> Int? {
  at = passage.skip_comma(title_end)
  if passage.key(at) != "in" or passage.is_capitalized(at) { return none }
  if passage.kind(at + 1) == :colon { at + 2 } else { at + 1 }
}

// "in Essays, vol. 2 (1990)" only begins like a shorthand, but "in Essays, 42, and Hill, World
// (1972)" is one, whatever date comes later.
fn essay_or_full(passage: Passage, take essay: Match?, take full: Match?) -> Match? {
  is_complete = essay is some(matched)
    and matched.locator.pages is not none
    and ends_clause(passage, matched.end)
  if is_complete { essay } else { full else essay }
}
