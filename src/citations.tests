fn find(note: Str) -> List<Citation> {
  var scanner = Scanner(note), found = List<Citation>()
  while not scanner.is_done() { found.append(scanner.read_on(Resolver())) }
  found
}

// Shows the note with each citation marked, as <form: wording>.
fn marked(note: Str) -> Text {
  var text = "", position = 0
  for citation in find(note) {
    wording = note[citation.start..citation.end]
    doubt = if citation.is_tentative { "?" } else { "" }
    text.add("{note[position..citation.start]}<{form_name(citation.form)}{doubt}: {wording}>")
    position = citation.end
  }

  text + note[position..]
}

fn form_name(form: Form) -> Str {
  match form {
    :full(_) => "full"
    :ibid(_) => "ibid"
    :short(_) | :op_cit(_) => "short"
    :loc_cit(_) => "loc_cit"
    :idem_full(_)
      | :idem_short(_)
      | :idem_ibid(_)
      | :idem_op_cit(_)
      | :idem_loc_cit(_)
      | :idem_pointer(_) => "idem"
    :pointer(_) => "pointer"
    :forward => "forward"
    :unreadable => "unreadable"
  }
}

fn locator_of(note: Str) -> Text { find(note)[0].locator.suffix() }

test "full citations" {
  citation = each(
    "E. P. Thompson, The Making of the English Working Class (London, 1963), 45–47",
    "Thompson, E. P., *The Making*, London, 1963, p. 45",
    "Marc Bloch, La société féodale (Paris, 1939)",
    "Joan Scott, \"Gender,\" *American Historical Review* 91, no. 5 (1986): 1053–75",
    "*Oxford English Dictionary* (Oxford, 1989)",
    "The Cambridge History of India, vol. 2 (Cambridge, 1922), 4",
    "“Strike Ends,” *New York Times*, May 5, 1990",
  )
  lead = each("", "See ", "It's disputed. See, e.g., ", "On this, cf. ")
  expect marked("{lead}{citation}. So it goes.") == "{lead}<full: {citation}>. So it goes."
}

test "citations in the middle of commentary" {
  expect marked("As Bo Bell, Rome (Oxford, 1990), 4, shows, few did (but see ibid., 9); Ibid.")
    == "As <full: Bo Bell, Rome (Oxford, 1990), 4>, shows, few did (but see <ibid: ibid., 9>); <ibid: Ibid.>"
}

test "each spelling of ibid." {
  ibid = each("Ibid.", "ibid", "*Ibid.*", "_Ibid_", "Ibidem", "Ib.", "Id.")
  expect marked("{ibid}, 45.") == "<ibid: {ibid}, 45>."
  expect locator_of("Id. at 45.") == ", 45"
}

test "an unusual place after ibid. is kept word for word" {
  place = each("Smith to Jones, 3 May 1820", "Appendix B", "s.v. “Rome”", "letter of 3 May")
  expect locator_of("Ibid., {place}, where he says so.") == ", {place}"
  expect locator_of(each("Ibid., emphasis added.", "Ibid., where 40 are listed.")) == ""
}

test "commentary isn't a citation" {
  note = each(
    "Afterwards, Thompson (1924–1993) published his book.",
    "In England, Parliament met in May 1640.",
    "See chapter 3, and see p. 45 above.",
    "Freud called it the id.",
    "Hill, who knew better, said nothing.",
    "One critic (Hill) said nothing.",
    "Her note says only \"ibid., 4\" here.",
  )
  expect marked(note) == note
}

test "op. cit. and loc. cit. take in the name before them" {
  expect marked("As Bell (*op. cit.*, 4) says.") == "As <short: Bell (*op. cit.*, 4)> says."
  expect marked("Bell, Rome, loc. cit.; Ames art. cit.")
    == "<loc_cit: Bell, Rome, loc. cit.>; <short: Ames art. cit.>"
}

test "shortened citations" {
  citation = each(
    "Thompson, Making, 45",
    "Thompson, *Making*",
    "Scott, “Gender,” 1660",
    "Bloch, La société féodale, 45",
    "Thompson, p. 45",
    "Gibbon, II, 45",
    "*Making*, 45",
    "The Making, 45",
  )
  expect marked("{citation}; see {citation}, for more.")
    == "<short: {citation}>; see <short: {citation}>, for more."
}

test "what could be prose is tentative" {
  expect marked("He was born in Paris, France.") == "He was born in <short?: Paris, France>."
  expect marked("Yes.") == "<short?: Yes>."
}

test "a number or a name in prose isn't a citation" {
  note = each(
    "In Springfield, Illinois, 45 people died.",
    "It began in March, 1848.",
    "See Chapter Three.",
  )
  expect marked(note) == note
}

test "each style of pointer" {
  pointer = each(
    "Bell, supra note 3, at 45",
    "Bell, *supra* n. 3, p. 45",
    "Bell (n 3) 45",
    "Bell, note 3, 45",
    "Bell, Rome, see note 3, p. 45",
    "Bell, Rome (cited in n. 3), 45",
    "Bell, *Rome* (above, n. 3), 45",
    "Bell, note 3 above, 45",
    "Bell, op. cit. (n. 3), 45",
    "Bell, op. cit. note 3, p. 45",
    "Bell, Rome, 45 (see note 3)",
    "note 3, at 45",
    "above, n. 3, p. 45",
  )
  expect marked("See {pointer}.") == "See <pointer: {pointer}>."
  expect locator_of("See {pointer}.") == ", 45"
}

test "a note in the cited work isn't a pointer" {
  expect marked("Bell, Rome, 45, n. 3; ibid., n. 4.")
    == "<short: Bell, Rome, 45, n. 3>; <ibid: ibid., n. 4>."
}

test "a reference in another form is marked, and isn't taken for a work" {
  reference = each(
    "TNA HO 42/95",
    "Smith to Jones, 3 May 1820, Bodleian, box 4",
    "Interview with Bo Bell",
    "Roe v. Wade, 410 U.S. 113 (1973)",
    "Few agree (Bell 1990, 45)",
    "https://a.example/b",
    "Chapter 1, note 3 above",
    "Notes 3–5 above",
    "Page 45, n. 3 above",
    "March, 1848",
    "Afterwards, Thompson published his book (1963)",
    "*Capital* (1867) sold poorly",
  )
  expect marked("{reference}. So it goes.") == "<unreadable: {reference}>. So it goes."
}

test "an unreadable reference beside a citation" {
  expect marked("Ibid., 4, and HO 42/95; see also Bell's book.")
    == "<ibid: Ibid., 4>, and <unreadable: HO 42/95>; see also <unreadable: Bell's book>."
  expect marked("Letter of 3 May 1820, quoted in ibid., 4 (table 3). https://a.example/b.")
    == "Letter of 3 May 1820, quoted in <ibid: ibid., 4> (table 3). https://a.example/b."
}

test "no page after an ibid. is overlooked" {
  expect locator_of(each("*Ibid*., p. 70.", "Ibid. (p. 70).", "Ibid.: 70", "Ibid. 70")) == ", 70"
  expect locator_of("Ibid. (1963), 4.") == ", (1963), 4"
  expect locator_of("Ibid. S. 4.") == ", S. 4"
  expect locator_of(each("Ibid. Page 45 has the table.", "Ibid. (emphasis added).")) == ""
  expect locator_of("Bell, *Rome* (pp. 4–5).") == ", 4–5"
}

test "the words that open a sentence aren't an author" {
  opening = each("In England, ", "Famously, Hill disagreed with ")
  citation = each("Edward Royle, Chartism (London, 1980)", "Royle, *Chartism* (London, 1980)")
  expect marked("{opening}{citation}.") == "{opening}<full: {citation}>."
  expect marked("{opening}Royle, Chartism, 4.") == "{opening}<short: Royle, Chartism, 4>."
}
