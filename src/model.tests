// Compares the program with a plain model of the spec, on generated books. The model is told what
// each citation means, while the program has to read that from the text.
import ./book
import ./report

// Two of these share an author, and two share a word of their titles.
table Source | given: Str | surname: Str | title: Str              | keyword: Str | year: Int {
  making     | "Edward"   | "Thompson"   | "The Making of a Class" | "Making"     | 1963
  customs    | "Edward"   | "Thompson"   | "Customs in Common"     | "Customs"    | 1991
  europe     | "Robert"   | "Bartlett"   | "The Making of Europe"  | "Making"     | 1993
}

// Any of the books may have these essays in it. One is by the author of two of the books.
table Piece | given: Str | surname: Str | title: Str        | keyword: Str {
  riot      | "Peter"    | "Linebaugh"  | "The Tyburn Riot" | "Riot"
  time      | "Edward"   | "Thompson"   | "Time"            | "Time"
}

// A book, or an essay in it.
data Item { source: Source, piece: Piece? }

fn Source.full(self) -> Text { "{@given} {@surname}, {@title} (London, {@year})" }
fn Piece.heading(self) -> Text { "{@given} {@surname}, \"{@title},\" in " }

fn Item.full(self) -> Text { (@piece?.heading() else "") + @source.full() }
fn Item.surname(self) -> Str { @piece?.surname else @source.surname }
fn Item.keyword(self) -> Str { @piece?.keyword else @source.keyword }

type Page = Int where 1 <= it <= 3
type NoteNumber = Int where 1 <= it <= 4

type Kind =
  | full(Item)
  | ibid
  | named_ibid(Item)
  | op_cit(Item)
  | loc_cit(Item)
  | short_title(Item)
  | title_alone(Item)
  | idem(Item)
  | supra(Item, NoteNumber)
  | see_note(NoteNumber)
  | shelf_mark

type Step =
  | cite(Kind, Page?)
  | cite_essay(Piece, Kind, Page?)
  | cite_before_words(Item)
  | commentary
  | new_note

fn written(kind: Kind, page: Page?) -> Text {
  wording: Text = match kind {
    :full(item) => item.full()
    :ibid => "Ibid."
    :named_ibid(item) => "{item.surname()}, ibid."
    :op_cit(item) => "{item.surname()}, op. cit."
    :loc_cit(item) => "{item.surname()}, loc. cit."
    :short_title(item) => "{item.surname()}, {item.keyword()}"
    :title_alone(item) => "*{item.keyword()}*"
    :idem(item) => "Idem, {item.keyword()}"
    :supra(item, number) => "{item.surname()}, supra note {number}"
    :see_note(number) => "note {number} above"
    :shelf_mark => "HO 42/95"
  }

  with_page(wording, page)
}

fn with_page(wording: Str, page: Page?) -> Text {
  match page {
    none => wording
    some(3) => "{wording}, A3"
    some(number) => "{wording}, {number}"
  }
}

// `essay` is one that was cited "in" the item, if it wasn't certain which item was meant.
data Meaning { item: Item, page: Page? = none, essay: Piece? = none }

// What a citation may mean. It's empty if the citation is unresolved.
type Meanings = List<Meaning>

type Model { cited: List<Item> = [], notes: List<List<Meanings>> = [[]] }

fn Model.all(self) -> List<Meanings> { @notes.flat_map(note => copy note) }

fn Model.works(self, fits: fn(Item) -> Bool) -> Meanings {
  @cited.filter(item => fits(item)).map(item => Meaning { item })
}

fn Model.works_of(self, surname: Str, keyword: Str) -> Meanings {
  @works(each => each.surname() == surname and each.keyword() == keyword)
}

fn merged(citations: [Meanings]) -> Meanings {
  var meanings: Meanings = []
  for meaning in citations.flat_map(each => copy each) {
    if meanings.find_where(each => each.item == meaning.item) is some(at) {
      meanings[at] = meaning
    } else {
      meanings.push(meaning)
    }
  }

  meanings
}

fn whole_note(citations: [Meanings]) -> Meanings {
  if citations.any(each => each.is_empty()) { [] } else { merged(citations) }
}

fn Model.earlier_note(self, number: Int) -> List<Meanings> {
  if number < @notes.size { @notes[number - 1] } else { [] }
}

// The last citation in this note, or else all of those in the note before.
fn Model.just_before(self) -> List<Meanings> {
  if @notes[@notes.size - 1].last() is some(last) { return [last] }
  @notes.get(@notes.size - 2) else []
}

fn Model.last_page(self, item: Item) -> Page? {
  last = try @all().last_where(meanings => meanings.any(each => each.item == item))
  if last.size == 1 { last[0].page } else { none }
}

fn Model.meanings(self, kind: Kind) -> Meanings {
  match kind {
    :full(item) => [Meaning { item }]
    :ibid => whole_note(@just_before())
    :named_ibid(item) => {
      citations = if @just_before().is_empty() {
        @notes.last_where(note => not note.is_empty()) else return []
      } else {
        @just_before()
      }

      if whole_note(citations).is_empty() { return [] }
      merged(citations.filter(each => each.any(one => one.item.surname() == item.surname())))
    }
    :op_cit(item) => @works(each => each.surname() == item.surname())
    :loc_cit(item) => @works(each => each.surname() == item.surname())
      .map(each => Meaning { ..each, page: @last_page(each.item) })
    :short_title(item) => @works_of(item.surname(), item.keyword())
    :title_alone(item) => @works(each => each.keyword() == item.keyword())
    :idem(item) => {
      last = @just_before().last() else return []
      surnames = last.map(each => "{each.item.surname()}")
        + last.filter_map(each => each.essay).map(essay => "{essay.surname}")
      [surname] = Set.of(surnames).keys() else return []
      @works_of(surname, item.keyword())
    }
    :supra(item, number) => merged(@earlier_note(number))
      .filter(each => each.item.surname() == item.surname())
      .map(each => Meaning { item: each.item })
    :see_note(number) => whole_note(@earlier_note(number))
    :shelf_mark => []
  }
}

// These return the full citations that this one may stand for.
fn Model.cite(edit self, kind: Kind, page: Page?) -> List<Text> {
  if kind is :full(item) { @cited.push_unique(item) }
  @record(@meanings(kind), page)
}

fn Model.cite_essay(edit self, piece: Piece, kind: Kind, page: Page?) -> List<Text> {
  // An essay "in note 3" may simply be cited there.
  if kind is :see_note(number) {
    cited = merged(@earlier_note(number)).filter(each => each.item.piece == piece)
    if not cited.is_empty() {
      return @record(cited.map(each => Meaning { item: each.item }), page)
    }
  }

  books = if kind is :idem(item) {
    @works_of(piece.surname, item.keyword())
  } else {
    @meanings(kind)
  }

  if books is [only] {
    return @cite(:full(Item { source: only.item.source, piece }), page)
  }

  @record(books.map(each => Meaning { ..each, essay: piece }), page)
}

fn Model.record(edit self, inherited: Meanings, page: Page?) -> List<Text> {
  meanings: Meanings = inherited.map(each => Meaning { ..each, page: page else each.page })
  @notes[@notes.size - 1].push(meanings)
  meanings.map(each => with_page(each.item.full(), each.page))
}

test "every citation means what the model says" (first: List<Item>, steps: List<Step>) {
  opening: List<Step> = first.first_items(3).flat_map(item => [:cite(:full(item), 1), :new_note])
  var model = Model {}, text = "1. ", expected = List<(Text, List<Text>)>()
  for step in opening + steps {
    match step {
      :cite(kind, page) => {
        text.add("see {written(kind, page)}; ")
        expected.push((written(kind, page), model.cite(kind, page)))
      }
      :cite_essay(piece, kind, page) => {
        // An essay is in a book, and not in another essay's full citation.
        within: Kind = if kind is :full(item) { :full(Item { ..item, piece: none }) } else { kind }
        wording = piece.heading() + written(within, page)
        text.add("see {wording}; ")
        expected.push((wording, model.cite_essay(piece, within, page)))
      }
      :cite_before_words(item) => {
        wording = written(:short_title(item), none)
        text.add("{wording}, discusses this; ")
        if not model.meanings(:short_title(item)).is_empty() {
          expected.push((wording, model.cite(:short_title(item), none)))
        }
      }
      :commentary => text.add("In 1832, few in London agreed. ")
      :new_note => {
        model.notes.push([])
        text.add("\n{model.notes.size}. So it goes. ")
      }
    }
  }

  resolved = book.read(text)
  actual: List<(Text, List<Text>)> = resolved.entries.map(
    entry => (
      resolved.original(entry),
      entry.outcome.places().map(place => resolved.full_citation(place)),
    )
  )
  expect actual == expected

  // Each is counted once, however it was cited.
  expect resolved.works.map(work => work.wording()) == model.cited.map(item => item.full())
}

table Scrap   | text: Str {
  name        | "Bell"
  initial     | "I."
  title       | "Rome"
  imprint     | "(York, 1990)"
  full        | "Bo Bell, Rome (York, 1990)"
  year        | "1990"
  page        | "4"
  lettered    | "A4"
  marker      | "p."
  volume      | "vol. 2"
  ibid        | "ibid."
  idem        | "idem"
  op_cit      | "op. cit."
  note        | "note 1"
  above       | "above"
  see         | "see"
  hereafter   | "hereafter"
  within      | "in"
  essay       | "Al Ames, \"Troy,\" in"
  law_date    | "(1990)"
  day         | "May 5"
  conjunction | "and"
  prose       | "é"
  comma       | ","
  period      | "."
  colon       | ":"
  dash        | "—"
  star        | "*"
  quote       | "\""
  open        | "("
  close       | ")"
  new_note    | "\n\n2."
}

// Says whether deleting some of the text's bytes leaves the original.
fn keeps_all_of(text: Str, original: Str) -> Bool {
  var kept = 0
  for byte in text.bytes {
    if original.get(kept) == byte { kept += 1 }
  }

  kept == original.size
}

test "however jumbled the notes are, nothing in them is lost" (scraps: List<(Scrap, Bool)>) {
  text = "1. "
    + scraps.map(((scrap, is_spaced)) => scrap.text + if is_spaced { " " } else { "" }).join("")
  expect keeps_all_of(report.rewritten(book.read(text)), text)
}

test "any text at all can be read" (text: Text) {
  expect keeps_all_of(report.rewritten(book.read(text)), text)
}
