// Compares the program with a plain model of the spec, on generated books. The model is told what
// each citation means, while the program has to read that from the text.
import ./book
import ./report

// Two of these share an author, and two share a word of their titles.
table Source | given: Str | surname: Str | title: Str              | keyword: Str | year: Int {
  making     | "Edward"   | "Thompson"   | "The Making of a Class" | "Making"     | 1963
  customs    | "Edward"   | "Thompson"   | "Customs in Common"     | "Customs"    | 1991
  europe     | "Robert"   | "Bartlett"   | "The Making of Europe"  | "Making"     | 1993
}

fn Source.publication(self) -> Text { "{@title} (London, {@year})" }
fn Source.full(self) -> Text { "{@given} {@surname}, {@publication()}" }

type Page = Int where 1 <= it <= 3
type NoteNumber = Int where 1 <= it <= 4

type Kind =
  | full(Source)
  | ibid
  | op_cit(Source)
  | loc_cit(Source)
  | short_title(Source)
  | title_alone(Source)
  | idem(Source)
  | supra(Source, NoteNumber)
  | see_note(NoteNumber)
  | shelf_mark

type Step = cite(Kind, Page?) | commentary | new_note

fn written(kind: Kind, page: Page?) -> Text {
  wording: Text = match kind {
    :full(source) => source.full()
    :ibid => "Ibid."
    :op_cit(source) => "{source.surname}, op. cit."
    :loc_cit(source) => "{source.surname}, loc. cit."
    :short_title(source) => "{source.surname}, {source.keyword}"
    :title_alone(source) => "*{source.keyword}*"
    :idem(source) => "Idem, {source.keyword}"
    :supra(source, number) => "{source.surname}, supra note {number}"
    :see_note(number) => "note {number} above"
    :shelf_mark => "HO 42/95"
  }

  with_page(wording, page)
}

fn with_page(wording: Str, page: Page?) -> Text {
  if page is some(number) { "{wording}, {number}" } else { wording }
}

// What a citation may mean. It's empty if the citation is unresolved.
type Meanings = List<(Source, Page?)>

type Model { cited: List<Source> = [], notes: List<List<Meanings>> = [[]] }

fn Model.all(self) -> List<Meanings> { @notes.flat_map(note => copy note) }

fn Model.works(self, fits: fn(Source) -> Bool) -> Meanings {
  @cited.filter(source => fits(source)).map(source => (source, none))
}

fn merged(citations: [Meanings]) -> Meanings {
  var meanings: Meanings = []
  for (source, page) in citations.flat_map(each => copy each) {
    if meanings.find_where(each => each.0 == source) is some(at) {
      meanings[at] = (source, page)
    } else {
      meanings.push((source, page))
    }
  }

  meanings
}

fn whole_note(citations: [Meanings]) -> Meanings {
  if citations.any(each => each.is_empty()) { [] } else { merged(citations) }
}

fn Model.earlier_note(self, number: Int) -> List<Meanings> {
  if number < @notes.size { @notes[number - 1] } else { [] }
}

fn Model.last_page(self, source: Source) -> Page? {
  last = try @all().last_where(meanings => meanings.any(each => each.0 == source))
  if last.size == 1 { last[0].1 } else { none }
}

fn Model.meanings(self, kind: Kind) -> Meanings {
  match kind {
    :full(source) => [(source, none)]
    :ibid => if @notes[@notes.size - 1].last() is some(last) {
      last
    } else {
      whole_note(@notes.last_where(note => not note.is_empty()) else return [])
    }
    :op_cit(source) => @works(each => each.surname == source.surname)
    :loc_cit(source) =>
      @works(each => each.surname == source.surname).map(each => (each.0, @last_page(each.0)))
    :short_title(source) => @works(each => each == source)
    :title_alone(source) => @works(each => each.keyword == source.keyword)
    :idem(source) => {
      last = @all().last() else return []
      surnames = Set.of(last.map(each => "{each.0.surname}"))
      @works(each => surnames.keys() == ["{each.surname}"] and each.keyword == source.keyword)
    }
    :supra(source, number) => merged(@earlier_note(number))
      .filter(each => each.0.surname == source.surname)
      .map(each => (each.0, none))
    :see_note(number) => whole_note(@earlier_note(number))
    :shelf_mark => []
  }
}

// Returns the full citations that this one may stand for.
fn Model.cite(edit self, kind: Kind, page: Page?) -> List<Text> {
  if kind is :full(source) { @cited.push_unique(source) }
  meanings: Meanings = @meanings(kind).map(each => (each.0, page else each.1))
  @notes[@notes.size - 1].push(meanings)
  meanings.map(each => with_page(each.0.full(), each.1))
}

test "every citation means what the model says" (first: List<Source>, steps: List<Step>) {
  opening: List<Step> =
    first.first_items(3).flat_map(source => [:cite(:full(source), 1), :new_note])
  var model = Model {}, text = "1. ", expected = List<(Text, List<Text>)>()
  for step in opening + steps {
    match step {
      :cite(kind, page) => {
        text.add("see {written(kind, page)}; ")
        expected.push((written(kind, page), model.cite(kind, page)))
      }
      :commentary => text.add("In 1832, few in London agreed. ")
      :new_note => {
        model.notes.push([])
        text.add("\n{model.notes.size}. So it goes. ")
      }
    }
  }

  resolved = book.read(text)
  actual: List<(Text, List<Text>)> = resolved.entries.map(
    entry => (
      resolved.original(entry),
      entry.outcome.places().map(place => resolved.full_citation(place)),
    )
  )
  expect actual == expected
}

table Scrap   | text: Str {
  name        | "Bell"
  initial     | "I."
  title       | "Rome"
  imprint     | "(York, 1990)"
  full        | "Bo Bell, Rome (York, 1990)"
  year        | "1990"
  page        | "4"
  marker      | "p."
  volume      | "vol. 2"
  ibid        | "ibid."
  idem        | "idem"
  op_cit      | "op. cit."
  note        | "note 1"
  above       | "above"
  see         | "see"
  hereafter   | "hereafter"
  conjunction | "and"
  prose       | "é"
  comma       | ","
  period      | "."
  colon       | ":"
  dash        | "—"
  star        | "*"
  quote       | "\""
  open        | "("
  close       | ")"
  new_note    | "\n\n2."
}

// Says whether deleting some of the text's bytes leaves the original.
fn keeps_all_of(text: Str, original: Str) -> Bool {
  var kept = 0
  for byte in text.bytes {
    if original.get(kept) == byte { kept += 1 }
  }

  kept == original.size
}

test "however jumbled the notes are, nothing in them is lost" (scraps: List<(Scrap, Bool)>) {
  text = "1. "
    + scraps.map(((scrap, is_spaced)) => scrap.text + if is_spaced { " " } else { "" }).join("")
  expect keeps_all_of(report.rewritten(book.read(text)), text)
}

test "any text at all can be read" (text: Text) {
  expect keeps_all_of(report.rewritten(book.read(text)), text)
}
