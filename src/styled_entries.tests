// An entry in bibliography style is the work that a note would give in its own style.
import ./bibliography
import ./examples { counted }

// Returns the entry as it's spelled out.
fn spelled(entry: Str) -> Text {
  given = bibliography.read(entry) catch _ { return "bad" }
  given.works.map(work => work.wording()).join(" | ")
}

test "a book is spelled out as in a note, and is the same work as that note's" {
  (byline, name) = each(
    ("Bloch, Marc.", "Marc Bloch"),
    ("Thompson, E. P.", "E. P. Thompson"),
    ("Woodward, C. Vann.", "C. Vann Woodward"),
    ("Clark, Peter, and Paul Slack, eds.", "Peter Clark and Paul Slack, eds."),
  )
  (title, in_note) = each(
    ("Rome.", "Rome"),
    ("*Rome*.", "*Rome*"),
    ("*Mr. Gibbon. A Life.*", "*Mr. Gibbon. A Life*"),
    ("Rome: A History of St. Peter's.", "Rome: A History of St. Peter's"),
    ("Charles I.", "Charles I"),
    ("What Is History?", "What Is History?"),
    ("In Search of England, 1485–1603.", "In Search of England, 1485–1603"),
    ("Guns, Germs, and Steel.", "Guns, Germs, and Steel"),
  )
  (details, shortened) = each(
    ("", ""),
    (" Translated by L. A. Manyon.", ", trans. L. A. Manyon"),
    (" 2nd ed.", ", 2nd ed."),
    (" Edited by Bo Bell Jr. 3 vols.", ", ed. Bo Bell Jr., 3 vols."),
  )
  imprint = each("London, 1961", "Cambridge, Mass.: J. M. Dent, 1961")
  work = "{name}, {in_note}{shortened} ({imprint})"
  expect counted(["{work}, 4."], ["{byline} {title}{details} {imprint}."]) == ["1: {work}, 4"]
}

test "the imprint goes in parentheses, and any pages are dropped" {
  imprint = each(
    "London: Smith & Co., 1961",
    "St. Albans, 1961",
    "Washington, D.C.: GPO, 1961",
    "Frankfurt am Main, 1961",
    "Paris: Presses universitaires de France, 1961",
    "Oxford, 1901–4",
    "London, 1961; repr. 1980",
    "1961",
  )
  (title, ending) =
    (each("Rome.", "Rome. 2nd ed."), each("", ".", ", 45.", ". Pp. 4–9.", ". https://a.org/b."))
  expect spelled("Bell, Bo. {title} {imprint}{ending}")
    == "Bo Bell, {title.replace(". 2nd ed.", ", 2nd ed..").trim_suffix(".")} ({imprint})"
}

test "books with unusual titles, details or authors are spelled out as in a note" {
  (entry, wording) = each(
    ("Plato. Republic. London, n.d.", "Plato, Republic (London, n.d.)"),
    ("Orwell, George. 1984. London, 1949.", "George Orwell, 1984 (London, 1949)"),
    ("Bell, B. St. Paul. York, 1990.", "B. Bell, St. Paul (York, 1990)"),
    ("Bell, Bo. Life in the U.S. York, 1990.", "Bo Bell, Life in the U.S. (York, 1990)"),
    ("Bell, Bo. *Rome, 44 B. C.* York, 1990.", "Bo Bell, *Rome, 44 B. C.* (York, 1990)"),
    ("Bell, Bo. Whose? Which? York, 1990.", "Bo Bell, Whose? Which? (York, 1990)"),
    ("Bell, Bo. Rome (York, 1990), 4.", "Bo Bell, Rome (York, 1990)"),
    ("Bell, Bo. Rome. Vol. 2. York, 1990.", "Bo Bell, Rome (York, 1990)"),
    ("Bell, Bo. Poems Edited by Pope. York, 1990.", "Bo Bell, Poems Edited by Pope (York, 1990)"),
    (
      "Bede. Works. Edited and translated by Bo Bell. York, 1990.",
      "Bede, Works, ed. and trans. Bo Bell (York, 1990)",
    ),
    (
      "Bell, Bo. Rome. York, 1963. Reprint, Bath, 1980.",
      "Bo Bell, Rome (York, 1963. Reprint, Bath, 1980)",
    ),
    ("Domesday Book. London: Cape, 1783.", "Domesday Book (London: Cape, 1783)"),
    ("*Domesday Book*. London: Cape, 1783.", "*Domesday Book* (London: Cape, 1783)"),
    ("Domesday Book. Edited by Bo Bell. York, 1975.", "Domesday Book, ed. Bo Bell (York, 1975)"),
    ("Commission on the Poor. Report. York, 1909.", "Commission on the Poor, Report (York, 1909)"),
  )
  expect spelled(entry) == wording
}

test "an entry's periods show where a title ends that a note's reader would misjudge" {
  apologie = "Apologie pour l'histoire, ou métier d'historien"
  expect counted(["Bloch, Métier, 4."], ["Bloch, Marc. {apologie}. Paris, 1949."])
    == ["1: Marc Bloch, {apologie} (Paris, 1949), 4"]

  again = each("Bell, Rome (York, 1990)", "Bell, Rome, Penguin Classics (York, 1990)")
  expect counted([again], ["Bell, Bo. Rome. Penguin Classics. York, 1990."])
    == ["1: Bo Bell, Rome, Penguin Classics (York, 1990)"]
}

test "a line with no title or no date, or with more than an entry, is bad" {
  line = each(
    "Duby, Georges. The Three Orders.",
    "Duby, Georges. The Three Orders. Chicago.",
    "Duby, Georges. The Three Orders, 1500–1700.",
    "Duby, Georges. Chicago, 1980.",
    "Duby, Georges. Edited by Bo Bell. Chicago, 1980.",
    "Duby, Georges. 1980. The Three Orders. Chicago.",
    "Duby, Georges. The Three Orders. Chicago, 1980. A classic.",
    "Duby, Georges. The Three Orders. Chicago, 1980. Bell, Bo. Rome. York, 1990.",
    "This is a list. It was drawn up, 1990.",
  )
  expect spelled(line) == "bad"
}

test "an article is spelled out as in a note, and is the same work as that note's" {
  (byline, name) = each(
    ("Scott, Joan.", "Joan Scott"),
    ("Scott, J. W.", "J. W. Scott"),
    ("Scott, Joan, ed.", "Joan Scott, ed."),
  )
  (title, in_note) = each(
    ("\"Gender.\"", "\"Gender,\""),
    ("“Gender. A Category.”", "“Gender. A Category,”"),
    ("‘Gender’.", "‘Gender’,"),
    ("'Gender',", "'Gender',"),
    ("\"Gender,\"", "\"Gender,\""),
    ("\"Why Gender?\"", "\"Why Gender?\""),
    ("\"Gender in the U.S.\"", "\"Gender in the U.S.,\""),
    ("\"Gender and Charles I.\"", "\"Gender and Charles I,\""),
  )
  (issue, pages) = each(
    ("Past & Present 50 (1971)", ": 76–136."),
    ("*Annales* 91, no. 5 (December 1986)", ": 1500–22. https://doi.org/10.1/2."),
    ("Am. Hist. Rev. 91 (1986)", "."),
    ("Past and Present, xxxviii (1967)", ", pp. 56–97."),
    ("Annales, vol. 9, 1986", ", pp. 4–9."),
    ("The Times, May 3, 1920", ", A1."),
  )
  work = "{name}, {in_note} {issue}"
  expect counted(["{work}, 4.", "Scott, Gender."], ["{byline} {title} {issue}{pages}"])
    == ["1: {work}, 4", "1: {work}"]
}

test "an essay is spelled out in its book, without its pages" {
  (book, in_note) = each(
    ("In Trees, edited by Bo Bell", "in Trees, ed. Bo Bell"),
    ("In *Trees*. Edited by Bo Bell and Cy Cole", "in *Trees*, ed. Bo Bell and Cy Cole"),
    ("In Bo Bell, ed., Trees, 1500–1700", "in Bo Bell, ed., Trees, 1500–1700"),
    ("In Trees, vol. 2", "in Trees, vol. 2"),
  )
  (title, quoted) = each(("\"Property.\"", "\"Property,\""), ("Property.", "Property,"))
  rest = each(
    ". York, 1975.",
    ", 17–63. York, 1975.",
    ", pp. 17–63. York, 1975.",
    ". Pp. 17–63. York, 1975.",
    ". York, 1975, 17–63.",
  )

  // As in a note, the volume just before the date is only an essay's if that's in quotation marks.
  within = if title == "Property." { in_note.trim_suffix(", vol. 2") } else { in_note }
  notes: List<Str> = ["Hay, Property.", "Cal Winslow, \"Smugglers,\" in ibid., 119."]
  expect counted(notes, ["Hay, Douglas. {title} {book}{rest}"]) == [
    "1: Douglas Hay, {quoted} {within} (York, 1975)",
    "2: Cal Winslow, \"Smugglers,\" {within} (York, 1975), 119",
  ]
}

test "articles and essays with unusual titles or details are spelled out as in a note" {
  (entry, wording) = each(
    (`"Strike Ends." The Times. May 3, 1920.`, `"Strike Ends," The Times, May 3, 1920`),
    (`Bell, B. "On 'Class.'" AHR 9 (1986): 4.`, `B. Bell, "On 'Class,'" AHR 9 (1986)`),
    (`Bell, B. "On *Emma.*" AHR 9 (1986): 4.`, `B. Bell, "On *Emma*," AHR 9 (1986)`),
    ("Bell, B. Time. Past and Present 38 (1967): 56.", "B. Bell, Time, Past and Present 38 (1967)"),
    ("Bell, B. Time. Past and Present 38 (1967).", "B. Bell, Time, Past and Present 38 (1967)"),
    (
      `Bell, B. "Cases." 8 Harv. L. Rev. 14, 22 (1975).`,
      `B. Bell, "Cases," 8 Harv. L. Rev. 14 (1975)`,
    ),
    ("Bell, Bo. 'Privacy' (2005) 64 CLJ 100.", "Bo Bell, 'Privacy' (2005) 64 CLJ"),
    (`Bell, Bo. "Rome." PhD diss., Yale, 2008.`, `Bo Bell, "Rome" (PhD diss., Yale, 2008)`),
    (`Bell, Bo. "Race" and Empire. York, 1990.`, `Bo Bell, "Race" and Empire (York, 1990)`),
    (
      `Bell, Bo. "Rome." Translated by Cy Cole. Annales 9 (1986): 4.`,
      `Bo Bell, "Rome," trans. Cy Cole, Annales 9 (1986)`,
    ),
    (
      `Bell, Bo. "Rome." In Works, edited by Cy Cole, 3:1500–22. York, 1990.`,
      `Bo Bell, "Rome," in Works, ed. Cy Cole, vol. 3 (York, 1990)`,
    ),
    (`Bell, Bo. "Rome." AHR 9 (1986): 4. Cole, Cy. "Troy." AHR 9 (1987): 5.`, "bad"),
    (`Bell, Bo. "Rome." In Works, 17–63.`, "bad"),
  )
  expect spelled(entry) == wording
}

test "a dash stands for the authors of the entry before" {
  (first, name) = each(
    ("Thompson, E. P. Rome. York, 1990.", "E. P. Thompson"),
    ("E. P. Thompson, Rome (York, 1990)", "E. P. Thompson"),
    ("Clark, Peter, and Paul Slack, eds. Rome. York, 1990.", "Peter Clark and Paul Slack"),
    ("Commission on the Poor. Rome. York, 1990.", "Commission on the Poor"),
  )
  dash = each("———", "---", "⸻")
  lines: List<Str> = [
    first,
    "\n# More",
    "{dash}. Troy. York, 1991.",
    "{dash}, ed. Essays. York, 1992.",
    "{dash}. \"Time.\" Annales 9 (1993): 4.",
    "{dash}, Bath (York, 1994).",
  ]
  expect spelled(lines.join("\n")).split_text(" | ").list()[1..] == [
    "{name}, Troy (York, 1991)",
    "{name}, ed., Essays (York, 1992)",
    "{name}, \"Time,\" Annales 9 (1993)",
    "{name}, Bath (York, 1994)",
  ]
}

test "a dash with no authors to stand for is bad" {
  before = each("", "# Books", "Bell, Bo. Rome. York, 1990.\nDomesday Book. London, 1783.")
  expect bibliography.read("{before}\n———. Troy. York, 1991.") fails bibliography.BadLines {
    lines: [bibliography.BadLine { problem: :no_authors, .. }],
  }
}

test "a title of one word after initials isn't taken for a middle name" {
  (rest, wording) = each(
    ("York, 1990", " (York, 1990)"),
    ("Rev. ed. York, 1990", ", Rev. ed. (York, 1990)"),
    ("Second edition. York, 1990", ", Second edition (York, 1990)"),
    ("With a preface by Bo Bell. York, 1990", ", With a preface by Bo Bell (York, 1990)"),
    ("Penguin Classics. York, 1990", ", Penguin Classics (York, 1990)"),
    ("Berkeley: Univ. of Calif. Press, 1990", " (Berkeley: Univ. of Calif. Press, 1990)"),
    ("New York: Chas. Scribner, 1990", " (New York: Chas. Scribner, 1990)"),
  )
  expect spelled("Tawney, R. H. Equality. {rest}.") == "R. H. Tawney, Equality{wording}"
}
