import server/scenarios
import ./examples { counted, feudal, orders, printed }
import ./main { check_with_works }

const defeat = "Marc Bloch, Strange Defeat (Oxford, 1949)"

fn wordings(lines: [Str]) -> List<Text> { read(lines.join("\n")).works.map(work => work.wording()) }

fn bad_lines(lines: [Str]) -> List<Int> {
  _ = read(lines.join("\n")) catch bad { return bad.lines.map(line => line.number) }
  []
}

test "an entry that's given as in a note keeps its wording, without its pages" {
  entry = each(
    "{feudal}",
    "E. P. Thompson, *The Making*, London, 1963",
    "Marc Bloch, Feudal Society. London: Routledge, 1961",
    "Bloch, Feudal Society, trans. L. A. Manyon (London, 1961)",
    "Peter Ackroyd, T. S. Eliot (London, 1984)",
    "Joan Scott, \"Gender,\" Am. Hist. Rev. 91 (1986)",
    "Hay, \"Property,\" in Essays, edited by Bo Bell (London, 1975)",
    "\"Strike Ends,\" The Times, May 3, 1920",
    "Domesday Book (London, 1783)",
  )
  ending = each("", ".", ", 45.", ", pp. 45–47", ", 45, https://doi.org/10.1/2.")
  expect wordings([entry + ending]) == [entry]
}

test "blank lines and comments are skipped, but they're numbered" {
  expect wordings(["\u{feff}# Books\r", "\r", " \t", "  {feudal}. \r", "#{orders}"]) == [feudal]
  expect bad_lines(["# Books", "", "Bloch", feudal, "Duby"]) == [3, 5]
}

test "a line is bad unless it's just one full citation" {
  line = each(
    "Marc Bloch, Feudal Society.",
    "Bloch, Feudal, 45.",
    "Ibid.",
    "Idem, Strange Defeat (Oxford, 1949).",
    "See {feudal}.",
    "{feudal}; {orders}.",
    "{feudal}. A classic.",
    "Secondary works",
    "Works that came later (1990)",
    "See E. P. Thompson, The Making (London, 1963).",
    "E. P. Thompson, The Making (London, 1963); {orders}.",
    "Bell, Bo. Rome (York, 1990); {orders}.",
    "Idem, The Royal Touch (London, 1973).",
    "Idem. The Royal Touch. London, 1973.",
  )
  expect bad_lines([feudal, line]) == [2]
}

test "a shortened citation fits an entry, and inherits no page from it" {
  (shorthand, page) = each(
    ("Bloch, Feudal", ""),
    ("Bloch, 7", ", 7"),
    ("*Feudal*, 7", ", 7"),
    ("Bloch, Feudal, 1500", ", 1500"),
    ("Bloch, Feudal, conclusion", ""),
    ("FS, 7", ", 7"),
  )
  given: List<Str> = [orders, "{feudal}, 2:45 (hereafter FS)."]
  expect counted(["{shorthand}.", "Ibid."], given) == ["2: {feudal}{page}", "2: {feudal}{page}"]
}

test "a shortened citation after idem or an essay's in fits an entry" {
  expect counted(
    ["Bloch, Feudal, 4; idem, Defeat, 5; Hay, \"Rome,\" in Duby, Orders, 6."],
    [feudal, defeat, orders],
  ) == ["1: {feudal}, 4", "2: {defeat}, 5", "4: Hay, \"Rome,\" in {orders}, 6"]
}

test "an entry is never the citation before an ibid. or an idem, and is in no note" {
  first = each("Ibid.", "Bloch, ibid.", "Idem, Feudal, 4")
  expect counted([first], [feudal]) == ["nothing_before: {first}"]

  pointer = "Bloch, supra note 1"
  expect counted(["{orders}.", pointer], [feudal])[1] == "not_in_note: {pointer}"
  expect counted(["Few agree."], [feudal]).is_empty()
}

test "an entry ranks equally with a work from the notes" {
  expect printed(["{defeat}.", "Bloch, 7."], [feudal])[1]
    == "Bloch, 7 [candidates: {feudal}, 7 | {defeat}, 7]."
}

test "a work that's given again keeps the first entry's wording and number" {
  again = "M. Bloch, *Feudal Society* (1961)"
  expect counted(["{defeat}; {again}, 4; {orders}."], [feudal, again, orders])
    == ["3: {defeat}", "1: {feudal}, 4", "2: {orders}"]
}

test "a work that's listed after its author's citation is the entry" {
  expect counted(["Bloch, Feudal, 4, and Strange Defeat (Oxford, 1949), 8."], [feudal, defeat])
    == ["1: {feudal}, 4", "2: {defeat}, 8"]
}

test "op. cit. and loc. cit. only fit an entry that's been counted, or listed as a candidate" {
  shorthand = each(
    "Bloch, op. cit., 3",
    "Bloch, art. cit., 3",
    "Bloch, loc. cit., 3",
    "Bloch (op. cit.), 3",
    "Bloch, supra, 3",
    "*Feudal*, op. cit., 3",
  )
  given: List<Str> = [feudal, defeat, orders]
  expect counted(["Duby, 4.", "{shorthand}."], given)[1] == "no_fit: {shorthand}"

  before = each("Bloch, Feudal, 4.", "{feudal}.")
  expect counted([before, "Duby, 4.", "{shorthand}."], given)[2] == "1: {feudal}, 3"

  dreams = "Ernst Weber, Feudal Dreams (Berlin, 1930)"
  expect counted(["*Feudal*, 4.", "Bloch, op. cit., 3."], given + [dreams])
    == ["ambiguous: *Feudal*, 4", "1: {feudal}, 3"]
}

test "op. cit. and loc. cit. after idem or an essay's in only fit an entry that's been cited" {
  cit = each("op. cit.", "loc. cit.")
  given: List<Str> = [feudal, defeat]
  expect counted(["Bloch, Feudal, 4; idem, op. cit., 5."], given)[1] == "1: {feudal}, 5"

  uncited = each(
    "idem, Defeat, {cit}",
    "Hay, \"Rome,\" in Bloch, Defeat, {cit}",
    "Bloch, \"Rome,\" in idem, Defeat, {cit}",
  )
  expect counted(["Bloch, Feudal, 4; {uncited}"], given)[1] == "no_fit: {uncited}"
}

test "candidates are listed in the file's order, and then in the notes'" {
  (rome, troy) = ("Bo Bell, Rome (York, 1990)", "Al Ames, Troy (York, 1980)")
  notes: List<Str> = ["{rome}; {troy}.", "Ames, 1; Duby, 2; Bell, 3; Bloch, 4; Duby, 5."]
  shorthand = each("ibid.", "note 2 above")
  expect printed(notes + ["See {shorthand}, 9."], [feudal, orders])[2]
    == "See {shorthand}, 9 [candidates: {feudal}, 9 | {orders}, 9 | {troy}, 9 | {rome}, 9]."
  expect printed(notes + ["See {shorthand} now."], [feudal, orders])[2]
    == "See {shorthand} [candidates: {feudal}, 4 | {orders}, 5 | {troy}, 1 | {rome}, 3] now."
}

const marks: List<Str> = ["*", "_", " ", "\u{a0}", "-", "—", ".", ",", "~", "•", "(", ")", "\""]

type MarkIndex = Int where 0 <= it < marks.size

test "any line with no word in it is bad" (first: MarkIndex, more: List<MarkIndex>) {
  line = each("*", "_") + ([first] + more).map(index => marks[index]).join("")
  expect bad_lines([feudal, line, orders]) == [2]
}

test "an abbreviation that stands for nothing but marks for italics is a bad line" {
  expect bad_lines([feudal, "CJ = {each("*", "_", "* * *", "___", "*_\u{a0}_*")}"]) == [2]
}

test "shortened citations fit the entries of a bibliography in either style" with scenarios {
  works = """
    # Secondary works
    Bloch, Marc. Feudal Society. Translated by L. A. Manyon. London, 1961.
    Georges Duby, The Three Orders (Chicago, 1980).
    Hobsbawm, E. J., and George Rudé. Captain Swing. 2nd ed. London, 1973.

    Thompson, E. P. The Making of the English Working Class. London: Gollancz, 1963.
    ———. “The Moral Economy of the English Crowd.” Past & Present 50 (1971): 76–136.
    ---. Whigs and Hunters. London, 1975.
    """
  notes = """
    1. Thompson, Making, 9–11.
    2. Ibid., 194.
    3. Idem, Whigs, 258.
    4. Thompson, Moral Economy.
    5. Ibid.
    6. Hobsbawm and Rudé, Captain Swing, 15.
    7. Bloch, Feudal, 2:45.
    8. Duby, 5.
    9. Tawney, Religion, 230.
    """
  expected = """
    1. E. P. Thompson, The Making of the English Working Class (London: Gollancz, 1963), 9–11 [was: Thompson, Making, 9–11].
    2. E. P. Thompson, The Making of the English Working Class (London: Gollancz, 1963), 194 [was: Ibid., 194].
    3. E. P. Thompson, Whigs and Hunters (London, 1975), 258 [was: Idem, Whigs, 258].
    4. E. P. Thompson, “The Moral Economy of the English Crowd,” Past & Present 50 (1971) [was: Thompson, Moral Economy].
    5. E. P. Thompson, “The Moral Economy of the English Crowd,” Past & Present 50 (1971) [was: Ibid.].
    6. E. J. Hobsbawm and George Rudé, Captain Swing, 2nd ed. (London, 1973), 15 [was: Hobsbawm and Rudé, Captain Swing, 15].
    7. Marc Bloch, Feudal Society, trans. L. A. Manyon (London, 1961), vol. 2, 45 [was: Bloch, Feudal, 2:45].
    8. Georges Duby, The Three Orders (Chicago, 1980), 5 [was: Duby, 5].
    9. Tawney, Religion, 230 [unresolved: no earlier work fits].
    """
  check_with_works(works, notes, expected)
}

test "an entry can be an essay, or the book that one is in" with scenarios {
  works = """
    Clark, Peter, and Paul Slack, eds. Crisis and Order in English Towns. London, 1972.
    Hay, Douglas. "Property and Authority." In Albion's Fatal Tree, edited by Douglas Hay, 17–63. London, 1975.
    """
  notes = """
    1. Hay, "Property," 25.
    2. Cal Winslow, "Sussex Smugglers," in ibid., 119.
    3. D. M. Palliser, "The Trade Gilds of York," in Clark and Slack, Crisis and Order, 86.
    4. Palliser, "Trade Gilds," 90.
    """
  expected = """
    1. Douglas Hay, "Property and Authority," in Albion's Fatal Tree, ed. Douglas Hay (London, 1975), 25 [was: Hay, "Property," 25].
    2. Cal Winslow, "Sussex Smugglers," in Albion's Fatal Tree, ed. Douglas Hay (London, 1975), 119 [was: Cal Winslow, "Sussex Smugglers," in ibid., 119].
    3. D. M. Palliser, "The Trade Gilds of York," in Peter Clark and Paul Slack, eds., Crisis and Order in English Towns (London, 1972), 86 [was: D. M. Palliser, "The Trade Gilds of York," in Clark and Slack, Crisis and Order, 86].
    4. D. M. Palliser, "The Trade Gilds of York," in Peter Clark and Paul Slack, eds., Crisis and Order in English Towns (London, 1972), 90 [was: Palliser, "Trade Gilds," 90].
    """
  check_with_works(works, notes, expected)
}

test "an entry is cited already, but isn't a citation" with scenarios {
  works = """
    Bloch, Marc. Feudal Society. London, 1961.
    ———. Strange Defeat. Oxford, 1949.
    Duby, Georges. The Three Orders. Chicago, 1980.
    """
  notes = """
    1. Ibid., 4.
    2. Duby, op. cit., 3.
    3. Bloch, Feudal, 45.
    4. Duby, supra note 3, at 9.
    5. Bloch, op. cit., 46.
    6. Bloch, loc. cit.
    7. Bloch, 7.
    8. Bloch, op. cit., 8.
    9. Ernst Bloch, Feudal Dreams (Berlin, 1930), 2.
    10. Bloch, Feudal, 3.
    """
  expected = """
    1. Ibid., 4 [unresolved: nothing is cited before it].
    2. Duby, op. cit., 3 [unresolved: no earlier work fits].
    3. Marc Bloch, Feudal Society (London, 1961), 45 [was: Bloch, Feudal, 45].
    4. Duby, supra note 3, at 9 [unresolved: no work in that note fits].
    5. Marc Bloch, Feudal Society (London, 1961), 46 [was: Bloch, op. cit., 46].
    6. Marc Bloch, Feudal Society (London, 1961), 46 [was: Bloch, loc. cit.].
    7. Bloch, 7 [candidates: Marc Bloch, Feudal Society (London, 1961), 7 | Marc Bloch, Strange Defeat (Oxford, 1949), 7].
    8. Bloch, op. cit., 8 [candidates: Marc Bloch, Feudal Society (London, 1961), 8 | Marc Bloch, Strange Defeat (Oxford, 1949), 8].
    9. Ernst Bloch, Feudal Dreams (Berlin, 1930), 2.
    10. Bloch, Feudal, 3 [candidates: Marc Bloch, Feudal Society (London, 1961), 3 | Ernst Bloch, Feudal Dreams (Berlin, 1930), 3].
    """
  check_with_works(works, notes, expected)
}

test "the bibliography's works are numbered first" with scenarios {
  works = """
    Duby, Georges. The Three Orders. Chicago, 1980.
    Bloch, Marc. Feudal Society. London: Routledge, 1961.
    FS = Marc Bloch, Feudal Society (London, 1961)
    PRO = The National Archives, Kew
    TNA = The National Archives, Kew
    """
  notes = """
    1. Joan Scott, "Gender," AHR 91 (1986): 1053.
    2. Marc Bloch, Feudal Society (London, 1961), 45.
    3. FS 2:9.
    4. PRO, SP 16/451/57.
    5. TNA, HO 42/95.
    """
  expected = """
    \{"chapter":1,"note":"1","original":"Joan Scott, \\"Gender,\\" AHR 91 (1986): 1053","status":"resolved","work":4,"citation":"Joan Scott, \\"Gender,\\" AHR 91 (1986), 1053","pages":"1053"}
    \{"chapter":1,"note":"2","original":"Marc Bloch, Feudal Society (London, 1961), 45","status":"resolved","work":2,"citation":"Marc Bloch, Feudal Society (London: Routledge, 1961), 45","pages":"45"}
    \{"chapter":1,"note":"3","original":"FS 2:9","status":"resolved","work":2,"citation":"Marc Bloch, Feudal Society (London: Routledge, 1961), vol. 2, 9","volume":"2","pages":"9"}
    \{"chapter":1,"note":"4","original":"PRO, SP 16/451/57","status":"resolved","work":3,"citation":"The National Archives, Kew, SP 16/451/57","pages":"SP 16/451/57"}
    \{"chapter":1,"note":"5","original":"TNA, HO 42/95","status":"resolved","work":3,"citation":"The National Archives, Kew, HO 42/95","pages":"HO 42/95"}
    """
  check_with_works(works, notes, expected, "--json")
}
