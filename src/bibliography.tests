import ./examples { counted, feudal, orders, printed }

const defeat = "Marc Bloch, Strange Defeat (Oxford, 1949)"

fn wordings(lines: [Str]) -> List<Text> { read(lines.join("\n")).works.map(work => work.wording()) }

fn bad_lines(lines: [Str]) -> List<Int> {
  _ = read(lines.join("\n")) catch bad { return bad.lines.map(line => line.number) }
  []
}

test "an entry that's given as in a note keeps its wording, without its pages" {
  entry = each(
    "{feudal}",
    "E. P. Thompson, *The Making*, London, 1963",
    "Marc Bloch, Feudal Society. London: Routledge, 1961",
    "Bloch, Feudal Society, trans. L. A. Manyon (London, 1961)",
    "Peter Ackroyd, T. S. Eliot (London, 1984)",
    "Joan Scott, \"Gender,\" Am. Hist. Rev. 91 (1986)",
    "Hay, \"Property,\" in Essays, edited by Bo Bell (London, 1975)",
    "\"Strike Ends,\" The Times, May 3, 1920",
    "Domesday Book (London, 1783)",
  )
  ending = each("", ".", ", 45.", ", pp. 45–47", ", 45, https://doi.org/10.1/2.")
  expect wordings([entry + ending]) == [entry]
}

test "blank lines and comments are skipped, but they're numbered" {
  expect wordings(["\u{feff}# Books\r", "\r", " \t", "  {feudal}. \r", "#{orders}"]) == [feudal]
  expect bad_lines(["# Books", "", "Bloch", feudal, "Duby"]) == [3, 5]
}

test "a line is bad unless it's just one full citation" {
  line = each(
    "Marc Bloch, Feudal Society.",
    "Bloch, Feudal, 45.",
    "Ibid.",
    "Idem, Strange Defeat (Oxford, 1949).",
    "See {feudal}.",
    "{feudal}; {orders}.",
    "{feudal}. A classic.",
    "Secondary works",
    "Works that came later (1990)",
    "See E. P. Thompson, The Making (London, 1963).",
    "E. P. Thompson, The Making (London, 1963); {orders}.",
    "Bell, Bo. Rome (York, 1990); {orders}.",
    "Idem, The Royal Touch (London, 1973).",
    "Idem. The Royal Touch. London, 1973.",
  )
  expect bad_lines([feudal, line]) == [2]
}

test "a shortened citation fits an entry, and inherits no page from it" {
  (shorthand, page) = each(
    ("Bloch, Feudal", ""),
    ("Bloch, 7", ", 7"),
    ("*Feudal*, 7", ", 7"),
    ("Bloch, Feudal, 1500", ", 1500"),
    ("Bloch, Feudal, conclusion", ""),
    ("FS, 7", ", 7"),
  )
  given: List<Str> = [orders, "{feudal}, 2:45 (hereafter FS)."]
  expect counted(["{shorthand}.", "Ibid."], given) == ["2: {feudal}{page}", "2: {feudal}{page}"]
}

test "so does one after idem or an essay's in" {
  expect counted(
    ["Bloch, Feudal, 4; idem, Defeat, 5; Hay, \"Rome,\" in Duby, Orders, 6."],
    [feudal, defeat, orders],
  ) == ["1: {feudal}, 4", "2: {defeat}, 5", "4: Hay, \"Rome,\" in {orders}, 6"]
}

test "an entry is never the citation before an ibid. or an idem, and is in no note" {
  first = each("Ibid.", "Bloch, ibid.", "Idem, Feudal, 4")
  expect counted([first], [feudal]) == ["nothing_before: {first}"]

  pointer = "Bloch, supra note 1"
  expect counted(["{orders}.", pointer], [feudal])[1] == "not_in_note: {pointer}"
  expect counted(["Few agree."], [feudal]).is_empty()
}

test "an entry ranks equally with a work from the notes" {
  expect printed(["{defeat}.", "Bloch, 7."], [feudal])[1]
    == "Bloch, 7 [candidates: {feudal}, 7 | {defeat}, 7]."
}

test "a work that's given again keeps the first entry's wording and number" {
  again = "M. Bloch, *Feudal Society* (1961)"
  expect counted(["{defeat}; {again}, 4; {orders}."], [feudal, again, orders])
    == ["3: {defeat}", "1: {feudal}, 4", "2: {orders}"]
}

test "a work that's listed after its author's citation is the entry" {
  expect counted(["Bloch, Feudal, 4, and Strange Defeat (Oxford, 1949), 8."], [feudal, defeat])
    == ["1: {feudal}, 4", "2: {defeat}, 8"]
}

test "op. cit. and loc. cit. only fit an entry that's been counted, or listed as a candidate" {
  shorthand = each(
    "Bloch, op. cit., 3",
    "Bloch, art. cit., 3",
    "Bloch, loc. cit., 3",
    "Bloch (op. cit.), 3",
    "Bloch, supra, 3",
    "*Feudal*, op. cit., 3",
  )
  given: List<Str> = [feudal, defeat, orders]
  expect counted(["Duby, 4.", "{shorthand}."], given)[1] == "no_fit: {shorthand}"

  before = each("Bloch, Feudal, 4.", "{feudal}.")
  expect counted([before, "Duby, 4.", "{shorthand}."], given)[2] == "1: {feudal}, 3"

  dreams = "Ernst Weber, Feudal Dreams (Berlin, 1930)"
  expect counted(["*Feudal*, 4.", "Bloch, op. cit., 3."], given + [dreams])
    == ["ambiguous: *Feudal*, 4", "1: {feudal}, 3"]
}

test "that goes for one after idem, or after an essay's in" {
  cit = each("op. cit.", "loc. cit.")
  given: List<Str> = [feudal, defeat]
  expect counted(["Bloch, Feudal, 4; idem, op. cit., 5."], given)[1] == "1: {feudal}, 5"

  uncited = each(
    "idem, Defeat, {cit}",
    "Hay, \"Rome,\" in Bloch, Defeat, {cit}",
    "Bloch, \"Rome,\" in idem, Defeat, {cit}",
  )
  expect counted(["Bloch, Feudal, 4; {uncited}"], given)[1] == "no_fit: {uncited}"
}

test "candidates are listed in the file's order, and then in the notes'" {
  (rome, troy) = ("Bo Bell, Rome (York, 1990)", "Al Ames, Troy (York, 1980)")
  notes: List<Str> = ["{rome}; {troy}.", "Ames, 1; Duby, 2; Bell, 3; Bloch, 4; Duby, 5."]
  shorthand = each("ibid.", "note 2 above")
  expect printed(notes + ["See {shorthand}, 9."], [feudal, orders])[2]
    == "See {shorthand}, 9 [candidates: {feudal}, 9 | {orders}, 9 | {troy}, 9 | {rome}, 9]."
  expect printed(notes + ["See {shorthand} now."], [feudal, orders])[2]
    == "See {shorthand} [candidates: {feudal}, 4 | {orders}, 5 | {troy}, 1 | {rome}, 3] now."
}

const marks: List<Str> = ["*", "_", " ", "\u{a0}", "-", "—", ".", ",", "~", "•", "(", ")", "\""]

type MarkIndex = Int where 0 <= it < marks.size

test "any line with no word in it is bad" (first: MarkIndex, more: List<MarkIndex>) {
  line = each("*", "_") + ([first] + more).map(index => marks[index]).join("")
  expect bad_lines([feudal, line, orders]) == [2]
}

test "so is an abbreviation that stands for nothing but marks for italics" {
  expect bad_lines([feudal, "CJ = {each("*", "_", "* * *", "___", "*_\u{a0}_*")}"]) == [2]
}
