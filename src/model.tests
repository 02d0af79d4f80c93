// Compares the program with a plain model of the spec, on generated books. The model is told what
// each citation means, while the program has to read that from the text.
import ./bibliography { Bibliography }
import ./book
import ./report
import ./resolver { Reason }

// Two of these share an author, and two share a word of their titles.
table Source | given: Str | surname: Str | title: Str              | keyword: Str | year: Int {
  making     | "Edward"   | "Thompson"   | "The Making of a Class" | "Making"     | 1963
  customs    | "Edward"   | "Thompson"   | "Customs in Common"     | "Customs"    | 1991
  europe     | "Robert"   | "Bartlett"   | "The Making of Europe"  | "Making"     | 1993
}

// Any of the books may have these essays in it. One is by the author of two of the books.
table Piece | given: Str | surname: Str | title: Str        | keyword: Str {
  riot      | "Peter"    | "Linebaugh"  | "The Tyburn Riot" | "Riot"
  time      | "Edward"   | "Thompson"   | "Time"            | "Time"
}

// A book, or an essay in it.
data Item { source: Source, piece: Piece? }

fn Source.full(self) -> Text { "{@given} {@surname}, {@title} (London, {@year})" }
fn Piece.heading(self) -> Text { "{@given} {@surname}, \"{@title},\" in " }

fn Item.full(self) -> Text { (@piece?.heading() else "") + @source.full() }
fn Item.surname(self) -> Str { @piece?.surname else @source.surname }
fn Item.keyword(self) -> Str { @piece?.keyword else @source.keyword }

// An item in the bibliography, which may have an abbreviation.
data Given { item: Item, style: Style, abbreviation: Abbreviation? }

type Style = as_in_note | surname_first | with_periods

table Abbreviation | text: Str {
  initials         | "AB"
  words            | "AB Hist."
}

fn Given.line(self) -> Text {
  source = @item.source
  opening = if @abbreviation is some(short) { "{short.text} = " } else { "" }
  if @style == :surname_first {
    (given, surname) = (@item.piece?.given else source.given, @item.surname())
    return "{opening}{surname}, {given}{@item.full().trim_prefix("{given} {surname}")}"
  }

  if @style == :as_in_note or @item.piece is not none { return "{opening}{@item.full()}, 99." }
  "{opening}{source.surname}, {source.given}. {source.title}. London, {source.year}."
}

// A place as it's written, with what a later leaf would keep of it.
table Page     | text: Str       | is_leaf: Bool | mark: Str? {
  one          | "1"             | false         | none
  two          | "2"             | false         | none
  lettered     | "A3"            | false         | none
  folio        | "fol. 4"        | true          | none
  membranes    | "mm. 5–6"       | true          | none
  file         | "16/4/57"       | false         | "16/4/57"
  leaf_in_file | "16/4/58, m. 3" | false         | "16/4/58"
}

// A place as it's spelled out.
data Spot { text: Text, mark: Text? }

fn Page.after(self, inherited: Spot?) -> Spot {
  if @is_leaf and inherited is some(earlier) and earlier.mark is some(mark) {
    return Spot { text: "{mark}, {@text}", mark }
  }

  Spot { text: @text, mark: @mark }
}

type NoteNumber = Int where 1 <= it <= 4

type Kind =
  | full(Item)
  | ibid
  | named_ibid(Item)
  | op_cit(Item)
  | loc_cit(Item)
  | short_title(Item)
  | title_alone(Item)
  | idem(Item)
  | supra(Item, NoteNumber)
  | idem_supra(NoteNumber)
  | loc_cit_in(Item, NoteNumber)
  | see_note(NoteNumber)
  | shelf_mark
  | abbreviation(Abbreviation)

type Step =
  | cite(Kind, Page?)
  | cite_essay(Piece, Kind, Page?)
  | cite_before_words(Item)
  | commentary
  | new_note
  | new_chapter

fn written(kind: Kind, page: Page?) -> Text {
  wording: Text = match kind {
    :full(item) => item.full()
    :ibid => "Ibid."
    :named_ibid(item) => "{item.surname()}, ibid."
    :op_cit(item) => "{item.surname()}, op. cit."
    :loc_cit(item) => "{item.surname()}, loc. cit."
    :short_title(item) => "{item.surname()}, {item.keyword()}"
    :title_alone(item) => "*{item.keyword()}*"
    :idem(item) => "Idem, {item.keyword()}"
    :supra(item, number) => "{item.surname()}, supra note {number}"
    :idem_supra(number) => "Idem, supra note {number}"
    :loc_cit_in(item, number) => "{item.surname()}, loc. cit. (n. {number})"
    :see_note(number) => "note {number} above"
    :shelf_mark => "HO 42/95"
    :abbreviation(abbreviation) => abbreviation.text
  }

  with_page(wording, page?.text)
}

fn with_page(wording: Str, page: Text?) -> Text {
  if page is some(text) { "{wording}, {text}" } else { wording }
}

// `essay` is one that was cited "in" the item, if it wasn't certain which item was meant.
data Meaning { item: Item, page: Spot? = none, essay: Piece? = none }

// What a citation may mean. It's empty if the citation is unresolved.
type Meanings = List<Meaning>

type Model {
  given: List<Given> = [],
  cited: List<Item> = [],  // The bibliography's come first.
  notes: List<List<Meanings>> = [[]],
  earlier_notes: Int = 0,  // How many of those are in earlier chapters.
}

fn Model.all(self) -> List<Meanings> { @notes.flat_map(note => copy note) }

fn Model.works(self, fits: fn(Item) -> Bool) -> Meanings {
  @cited.filter(item => fits(item)).map(item => Meaning { item })
}

fn Model.works_of(self, surname: Str, keyword: Str) -> Meanings {
  @works(each => each.surname() == surname and each.keyword() == keyword)
}

// Op. cit. and loc. cit. only fit what an earlier citation may mean.
fn Model.cited_works_of(self, surname: Str) -> Meanings {
  @works(item => item.surname() == surname)
    .filter(each => @all().any(citation => citation.any(one => one.item == each.item)))
}

fn Model.in_order(self, meanings: Meanings) -> Meanings {
  meanings.sorted_by(each => @given.find_where(given => given.item == each.item) else @given.size)
}

fn merged(citations: [Meanings]) -> Meanings {
  var meanings: Meanings = []
  for meaning in citations.flat_map(each => copy each) {
    if meanings.find_where(each => each.item == meaning.item) is some(at) {
      meanings[at] = meaning
    } else {
      meanings.push(meaning)
    }
  }

  meanings
}

fn whole_note(citations: [Meanings]) -> Meanings {
  if citations.any(each => each.is_empty()) { [] } else { merged(citations) }
}

fn Model.earlier_note(self, number: Int) -> List<Meanings> {
  at = @earlier_notes + number - 1
  if at < @notes.size - 1 { @notes[at] } else { [] }
}

fn Model.in_note(self, number: Int, surname: Str) -> Meanings {
  merged(@earlier_note(number)).filter(each => each.item.surname() == surname)
}

fn without_pages(meanings: Meanings) -> Meanings {
  meanings.map(each => Meaning { item: each.item })
}

// The last citation in this note, or else all of those in the note before.
fn Model.just_before(self) -> List<Meanings> {
  if @notes[@notes.size - 1].last() is some(last) { return [last] }
  @notes.get(@notes.size - 2) else []
}

fn Model.last_surname(self) -> Text? {
  last = try @just_before().last()
  surnames = last.map(each => "{each.item.surname()}")
    + last.filter_map(each => each.essay).map(essay => "{essay.surname}")
  if Set.of(surnames).keys() is [surname] { surname } else { none }
}

fn Model.last_page(self, item: Item) -> Spot? {
  last = try @all().last_where(meanings => meanings.any(each => each.item == item))
  if last.size == 1 { last[0].page } else { none }
}

fn Model.meanings(self, kind: Kind) -> Meanings {
  match kind {
    :full(item) => [Meaning { item }]
    :ibid => whole_note(@just_before())
    :named_ibid(item) => {
      citations = if @just_before().is_empty() {
        @notes.last_where(note => not note.is_empty()) else return []
      } else {
        @just_before()
      }

      if whole_note(citations).is_empty() { return [] }
      merged(citations.filter(each => each.any(one => one.item.surname() == item.surname())))
    }
    :op_cit(item) => @cited_works_of(item.surname())
    :loc_cit(item) =>
      @cited_works_of(item.surname()).map(each => Meaning { ..each, page: @last_page(each.item) })
    :short_title(item) => @works_of(item.surname(), item.keyword())
    :title_alone(item) => @works(each => each.keyword() == item.keyword())
    :idem(item) => @works_of(@last_surname() else return [], item.keyword())
    :supra(item, number) => without_pages(@in_note(number, item.surname()))
    :idem_supra(number) => without_pages(@in_note(number, @last_surname() else return []))
    :loc_cit_in(item, number) => @in_note(number, item.surname())
    :see_note(number) => whole_note(@earlier_note(number))
    :shelf_mark => []
    :abbreviation(abbreviation) =>
      @works(item => @given.any(each => each.item == item and each.abbreviation == abbreviation))
  }
}

// These return the full citations that this one may stand for.
fn Model.cite(edit self, kind: Kind, page: Page?) -> List<Text> {
  if kind is :full(item) { @cited.push_unique(item) }
  @record(@meanings(kind), page)
}

fn Model.cite_essay(edit self, piece: Piece, kind: Kind, page: Page?) -> List<Text> {
  // An essay "in note 3" may simply be cited there.
  if kind is :see_note(number) {
    cited = merged(@earlier_note(number)).filter(each => each.item.piece == piece)
    if not cited.is_empty() {
      return @record(cited.map(each => Meaning { item: each.item }), page)
    }
  }

  books = match kind {
    :idem(item) => @works_of(piece.surname, item.keyword())
    :idem_supra(number) => without_pages(@in_note(number, piece.surname))
    else => @meanings(kind)
  }

  if books is [only] {
    return @cite(:full(Item { source: only.item.source, piece }), page)
  }

  @record(books.map(each => Meaning { ..each, essay: piece }), page)
}

fn Model.record(edit self, inherited: Meanings, page: Page?) -> List<Text> {
  meanings: Meanings = @in_order(inherited)
    .map(each => Meaning { ..each, page: page?.after(each.page) else each.page })
  @notes[@notes.size - 1].push(meanings)
  meanings.map(each => with_page(each.item.full(), each.page?.text))
}

// A citation as it's written, with the full citations that it may stand for.
data Citation { wording: Text, meanings: List<Text>, is_full: Bool = false }

type Stretch = commentary(Text) | citation(Citation)

// Returns what the step adds to the book.
fn Model.write(edit self, step: Step) -> List<Stretch> {
  // An abbreviation that isn't in the bibliography is just a word.
  if step is :cite(:abbreviation(abbreviation), _) | :cite_essay(_, :abbreviation(abbreviation), _)
      and not @given.any(each => each.abbreviation == abbreviation) {
    return []
  }

  match step {
    :cite(kind, page) => after_see(Citation {
      wording: written(kind, page),
      meanings: @cite(kind, page),
      is_full: kind is :full(_),
    })
    :cite_essay(piece, kind, page) => {
      // An essay is in a book, and not in another essay's full citation.
      within: Kind = if kind is :full(item) { :full(Item { ..item, piece: none }) } else { kind }
      after_see(Citation {
        wording: piece.heading() + written(within, page),
        meanings: @cite_essay(piece, within, page),
        is_full: kind is :full(_),
      })
    }
    :cite_before_words(item) => {
      (wording, words) = (written(:short_title(item), none), ", discusses this; ")
      if @meanings(:short_title(item)).is_empty() { return [:commentary(wording + words)] }

      [
        :citation(Citation { wording, meanings: @cite(:short_title(item), none) }),
        :commentary(words),
      ]
    }
    :commentary => [:commentary("In 1832, few in London agreed. ")]
    :new_note => {
      @notes.push([])
      [:commentary("\n{@notes.size - @earlier_notes}. So it goes. ")]
    }
    :new_chapter => {
      // With no period after its last word, a later chapter's only note would be a heading.
      is_only_note = @earlier_notes > 0 and @notes.size == @earlier_notes + 1
      @earlier_notes = @notes.size
      [:commentary(if is_only_note { "so it ends.\n" } else { "\n" })] + @write(:new_note)
    }
  }
}

fn after_see(citation: Citation) -> List<Stretch> {
  [:commentary("see "), :citation(citation), :commentary("; ")]
}

fn Stretch.input(self) -> Str {
  match self {
    :commentary(words) => words
    :citation(citation) => citation.wording
  }
}

// The model doesn't say why a citation is unresolved.
fn Stretch.output(self) -> Text {
  :citation(citation) = self else return @input()
  match citation.meanings {
    [] => "{citation.wording} [unresolved]"
    [only] => if citation.is_full { citation.wording } else { "{only} [was: {citation.wording}]" }
    else => "{citation.wording} [candidates: {citation.meanings.join(" | ")}]"
  }
}

fn without_reasons(output: Str) -> Text {
  var text: Text = output
  for reason in Reason.all {
    text = text.replace("[unresolved: {reason.message}]", "[unresolved]")
  }

  text
}

test "every citation means what the model says" (first: List<(Item, Page)>, steps: List<Step>) {
  opening: List<Step> =
    first.first_items(3).flat_map(((item, page)) => [:cite(:full(item), page), :new_note])
  check_against_model([], opening + steps)
}

test "with a bibliography, every citation means what the model says" (
  given: List<Given>,
  steps: List<Step>,
) {
  check_against_model(given.first_items(4), steps)
}

fn check_against_model(given: [Given], steps: [Step]) {
  var model = Model { given }, stretches: List<Stretch> = [:commentary("1. ")]
  for each in given { model.cited.push_unique(each.item) }
  for step in steps { stretches.append(model.write(step)) }

  text = stretches.map(stretch => stretch.input()).join("")
  resolved = book.read(text, bibliography.read(given.map(each => each.line()).join("\n")))
  actual: List<(Text, List<Text>)> = resolved.findings.map(
    finding => (
      resolved.original(finding),
      finding.outcome.targets().map(target => resolved.full_citation(target)),
    )
  )
  expect actual == stretches.filter_map(stretch => {
    :citation(citation) = stretch else return none
    (citation.wording, citation.meanings)
  })

  // Each is counted once, however it was cited.
  expect resolved.works.map(work => work.wording()) == model.cited.map(item => item.full())

  expect without_reasons(report.rewritten(resolved))
    == stretches.map(stretch => stretch.output()).join("")
}

table Scrap   | text: Str {
  name        | "Bell"
  initial     | "I."
  title       | "Rome"
  imprint     | "(York, 1990)"
  full        | "Bo Bell, Rome (York, 1990)"
  year        | "1990"
  page        | "4"
  lettered    | "A4"
  marker      | "p."
  volume      | "vol. 2"
  leaf        | "m."
  leaves      | "mm."
  shelf_mark  | "16/4/57"
  ibid        | "ibid."
  idem        | "idem"
  op_cit      | "op. cit."
  note        | "note 1"
  above       | "above"
  see         | "see"
  hereafter   | "hereafter"
  within      | "in"
  essay       | "Al Ames, \"Troy,\" in"
  law_date    | "(1990)"
  translator  | "trans. Cy Cole"
  article     | "\"Riot,\" The Times, 3 May 1820"
  lead_in     | "ibid., following"
  day         | "May 5"
  conjunction | "and"
  prose       | "é"
  comma       | ","
  period      | "."
  colon       | ":"
  dash        | "—"
  star        | "*"
  quote       | "\""
  open        | "("
  close       | ")"
  new_note    | "\n\n2."
}

// Rewrites the text, and then takes out each mark and expansion again. It finds them by their
// wording, so that it doesn't rely on the positions that the program used.
fn rewritten_and_undone(text: Str, given: Bibliography = Bibliography()) -> Text {
  resolved = book.read(text, given)
  output = report.rewritten(resolved)
  var undone = "", rest = output[..]
  for finding in resolved.findings {
    original = resolved.original(finding)
    targets = finding.outcome.targets().map(target => resolved.full_citation(target)).join(" | ")
    marked = match finding.outcome {
      :resolved(_) if finding.citation.form is :full(_) => continue
      :resolved(_) => "{targets} [was: {original}]"
      :ambiguous(_) => "{original} [candidates: {targets}]"
      :unresolved(reason) => "{original} [unresolved: {reason.message}]"
    }

    // A period is only repeated after a citation that took the end of its sentence with it.
    period = if finding.citation.holds_period { "." } else { "" }
    if finding.citation.holds_period { expect ends_sentence(original) }

    (before, some(after)) = rest.cut_text(marked + period) else panic("no {marked} in {output}")
    undone.add(before + original)
    rest = after
  }

  undone + rest
}

fn ends_sentence(wording: Str) -> Bool {
  words = wording.trim_end_chars(closing_marks)
  [".", ";", "?", "!"].any(stop => words.ends_with(stop))
}

const closing_marks = ascii_set(" *_\"')]")

type Jumble = List<(Scrap, Bool)>

fn jumbled(scraps: Jumble) -> Text {
  scraps.map(((scrap, is_spaced)) => scrap.text + if is_spaced { " " } else { "" }).join("")
}

test "however jumbled the notes are, nothing is lost or put in" (scraps: Jumble) {
  text = "1. " + jumbled(scraps)
  expect rewritten_and_undone(text) == text
}

test "nothing is lost or put in if any words of jumbled notes are abbreviations" (
  scraps: Jumble,
  names: List<Scrap>,
) {
  lines = names.filter(name => name != :new_note).map(name => "{name.text} = Papers")
  text = "1. " + jumbled(scraps)
  expect rewritten_and_undone(text, bibliography.read(lines.join("\n"))) == text
}

test "a jumbled entry is either a work or a bad line" (scraps: Jumble) {
  for byline in ["", "Bell, Bo. ", "Bell, B. ", "———. "] {
    for imprint in ["", ". York, 1990."] {
      line = "{byline}Rome {jumbled(scraps).replace("\n", "")}{imprint}"
      given = bibliography.read("Al Ames, Troy (Bath, 1800)\n{line}") catch bad {
        expect bad.lines.map(each => each.number) == [2]
        continue
      }

      expect given.works.size == 2
    }
  }
}

test "any text at all can be read" (text: Text) { expect rewritten_and_undone(text) == text }
