// The helpers and the works that the tests of whole books share.
import ./bibliography
import ./book
import ./report

// Numbers the notes from 1.
pub fn numbered(notes: [Str]) -> Text {
  var text = ""
  for index, note in notes { text.add("{index + 1}. {note}\n") }
  text
}

// `given` is the bibliography's lines.
pub fn read_with(given: [Str], text: Str) -> book.Book {
  from text

  book.read(text, bibliography.read(given.join("\n")))
}

// Shows what the book's last citation comes to: its candidates, or why it has none.
pub fn last_of(text: Str) -> Text {
  resolved = book.read(text)
  finding = resolved.findings.last() else return "no citations"
  if finding.outcome is :unresolved(reason) { return "unresolved: {reason.name}" }

  finding.outcome.targets().map(target => resolved.full_citation(target)).join(" | ")
}

pub fn last(notes: [Str]) -> Text { last_of(numbered(notes)) }

pub const making = "E. P. Thompson, The Making of the English Working Class (London, 1963)"
pub const customs = "E. P. Thompson, Customs in Common (London, 1991)"
pub const world = "Christopher Hill, The World Turned Upside Down (London, 1972)"
pub const feudal = "Marc Bloch, Feudal Society (London, 1961)"
pub const orders = "Georges Duby, The Three Orders (Chicago, 1980)"
pub const gender = "Joan Scott, \"Gender,\" AHR 91 (1986)"
pub const strike = "\"Strike Ends,\" New York Times, May 3, 1920"
pub const justices = "Adam Liptak, \"Justices Weigh Limits,\" New York Times, March 3, 2010"
pub const concept = "H.L.A. Hart, The Concept of Law"        // Its date follows.
pub const riot = "Peter Linebaugh, \"The Tyburn Riot,\" in"  // A book or a shorthand follows.

pub const no_match = "[unresolved: it doesn't fit the citation before it]"

// A bibliography, for shelf marks.
pub const archives = """
  TNA = The National Archives
  HO = Home Office Papers
  BL = British Library
  SP = State Papers
  AP = Adams Papers
  """

// Shows each citation with the number of the work that it's counted for.
pub fn counted(notes: [Str], given: [Str] = []) -> List<Text> {
  resolved = read_with(given, numbered(notes))
  resolved.findings.map(finding => match finding.outcome {
    :resolved(target) => "{target.work + 1}: {resolved.full_citation(target)}"
    :ambiguous(_) => "ambiguous: {resolved.original(finding)}"
    :unresolved(reason) => "{reason.name}: {resolved.original(finding)}"
  })
}

// Returns each note as the program prints it, without its number.
pub fn printed(notes: [Str], given: [Str] = []) -> List<Text> {
  text = report.rewritten(read_with(given, numbered(notes)))
  text.lines().map(line => "{line.cut(' ').1 else panic("each note has a number")}")
}

// A work's full citation, and a shorthand for it with the comma that comes before its page.
pub table Source | full: Str                                      | short: Str {
  plain          | "Marc Bloch, Feudal Society (London, 1961)"    | "Bloch, Feudal Society,"
  one_word       | "Marc Bloch, Feudal Society (London, 1961)"    | "Bloch, Feudal,"
  given_name     | "Marc Bloch, Feudal Society (London, 1961)"    | "Marc Bloch, Feudal Society,"
  italic         | "Marc Bloch, Feudal Society (London, 1961)"    | "Bloch, *Feudal Society*,"
  bare_year      | "Marc Bloch, *Feudal Society*, London, 1961"   | "M. Bloch, *Feudal Society*,"
  sentence       | "Marc Bloch, La société féodale (Paris, 1939)" | "Bloch, La société féodale,"
  like_prose     | "J. S. Mill, On Liberty (London, 1859)"        | "Mill, On Liberty,"
  two_names      | "Karl Marx and F. Engels, Manifesto (London, 1848)" | "Marx and Engels, Manifesto,"
  surnames       | "Marx and Engels, Manifesto (London, 1848)"    | "Marx and Engels, Manifesto,"
  with_of        | "Gregory of Tours, Histories (London, 1974)"   | "Gregory of Tours, Histories,"
  editor         | "Peter Burke, ed., New Perspectives (Oxford, 1991)" | "Burke, ed., Perspectives,"
  american       | "Joan Scott, \"Gender,\" AHR 91 (1986)"        | "Scott, \"Gender,\""
  british        | "Joan Scott, \"Gender,\" AHR 91 (1986)"        | "Scott, 'Gender',"
  news           | "Bo Cole, \"Riot,\" The Times, 3 May 1820"     | "Cole, 'Riot',"
  possessive     | "Marc Bloch, Feudal Society (1961)"            | "Bloch's *Feudal Society*,"
  op_cit         | "E. P. Thompson, The Making, London, 1963"     | "Thompson, op. cit.,"
  pointer        | "Peter Burke, ed., New Perspectives (Oxford, 1991)" | "Burke, supra note 1,"
}

// Those whose shorthand is a name, a comma and a title.
pub const shortened_sources =
  Source.all.filter(source => source is not :possessive | :op_cit | :pointer)

// With no place of its own, each of these inherits that of Bloch's citation in the note before,
// note 1.
pub const inheritors: List<Str> = [
  "Ibid.",
  "Id.",
  "Idem",
  "*Ibid.*",
  "*Ibid*.",
  "Bloch, ibid.",
  "Bloch (ibid.)",
  "Bloch, loc. cit.",
  "Bloch, loc. cit. (n. 1)",
  "Idem, Feudal, ibid.",
  "Idem, Feudal, loc. cit.",
  "Idem, loc. cit. (n. 1)",
  "See note 1 above",
  "Supra note 1",
]
