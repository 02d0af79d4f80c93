// An entry in a note's form is the same work whether its authors are given surname first or last.
import server/scenarios
import ./bibliography
import ./examples { counted }
import ./main { check_with_works }

const bylines: List<(Str, Str)> = [
  ("Thomas, Keith", "Keith Thomas"),
  ("Davis, Natalie Zemon", "Natalie Zemon Davis"),
  ("Tolkien, J. R. R.", "J. R. R. Tolkien"),
  ("Thompson, E.P.", "E.P. Thompson"),
  ("Ayer, A J", "A J Ayer"),
  ("Kuhn, Thomas S.", "Thomas S. Kuhn"),
  ("Woodward, C. Vann", "C. Vann Woodward"),
  ("Sartre, J.-P. C. A.", "J.-P. C. A. Sartre"),
  ("Trevor-Roper, Hugh", "Hugh Trevor-Roper"),
  ("Le Goff, Jacques", "Jacques Le Goff"),
  ("van der Wee, Herman", "Herman van der Wee"),
  ("Vries, Jan de", "Jan de Vries"),
  ("St Clair, William", "William St Clair"),
  ("Le Roy Ladurie, E.", "E. Le Roy Ladurie"),
  ("Stedman Jones, G", "G Stedman Jones"),
  ("Gates, Henry Louis, Jr.", "Henry Louis Gates, Jr."),
]

const others: List<(Str, Str)> = [
  ("", ""),
  (", ed.", ", ed."),
  (" (ed.)", " (ed.)"),
  (", et al.", " et al."),
  (", and George Rudé", " and George Rudé"),
  (" & G. Rudé (eds)", " & G. Rudé (eds)"),
  (", and Rudé, George, eds.", " and George Rudé, eds."),
  (" and Lloyd George, D.", " and D. Lloyd George"),
  (", Bo Bell, and Cy Cole", ", Bo Bell, and Cy Cole"),
  (", Bell, B. and Cole, C.", ", B. Bell and C. Cole"),
]

const publications: List<Str> = [
  "Rome (London, 1971)",
  "*Rome*, London, 1971",
  "Rome, London, 1971",
  "Rome and the Decline of Magic, 1971",
  "Rome and Troy, 2nd ed. (London, 1971)",
  "Rome and Troy, New York, 1971",
  "Rome, Troy, and Bath (London, 1971)",
  "Rome, Troy and Old Bath, 1500–1700 (London, 1971)",
  "In Search of Rome, edited by Al Ames (London, 1971)",
  "A History of Rome, trans. Al Ames, London, 1971",
  "T. S. Eliot in Rome (London, 1971)",
  "*1066 in Rome* (London, 1971)",
  "‘Rome’, Past and Present, 28 (1964)",
  "\"Rome,\" The Times, May 3, 1920",
  "Rome, 88 Harv. L. Rev. 1057 (1975)",
  "‘Rome’, in Al Ames (ed.), Essays (London, 1971)",
  "Rome, in Essays, ed. Al Ames (London, 1971)",
]

test "an entry is the work that a note gives with its names turned round" {
  ((first, first_turned), (rest, rest_turned)) = (each(bylines), each(others))
  for publication in publications {
    (entry, work) = ("{first}{rest}, {publication}", "{first_turned}{rest_turned}, {publication}")
    expect counted(["{work}, 4.", "AB, 5."], ["{entry}, 41–80.", work, "AB = {entry}"])
      == ["1: {work}, 4", "1: {work}, 5"]
  }
}

test "an entry's given names are no part of its title, and go with an idem" {
  ((written, name), publication) = (each(bylines), each(publications))
  surname = written.cut(',').0
  notes: List<Str> = ["{surname}, Rome, 4.", "Idem, Bath (York, 1990).", "Zeb {surname}, Rome, 5."]
  expect counted(notes, ["{written}, {publication}"]) == [
    "1: {name}, {publication}, 4",
    "2: {name}, Bath (York, 1990)",
    "no_fit: Zeb {surname}, Rome, 5",
  ]
}

test "an entry is found by its surname even if a note's reader can't read its byline" {
  (written, name, surname) = each(
    ("Ames, A", "A Ames", "Ames"),
    ("Bell, Wm.", "Wm. Bell", "Bell"),
    ("Bell, Bo, ed. and trans.", "Bo Bell, ed. and trans.", "Bell"),
  )
  work = "{name}, Rome (York, 1990)"
  notes: List<Str> = ["{work}, 3.", "{surname}, Rome, 4.", "Zeb {surname}, Rome, 5."]
  expect counted(notes, ["{written}, Rome (York, 1990)"])
    == ["1: {work}, 3", "1: {work}, 4", "no_fit: Zeb {surname}, Rome, 5"]
}

test "a dash stands for authors who were given surname first with commas" {
  (written, name) = each(bylines + [("Hill, C., and Bo Bell, eds.", "C. Hill and Bo Bell")])
  for publication in publications {
    work = "{name}, {publication}"
    expect counted(
      ["*Rome*, 3.", "{work}, 4."],
      ["{written}, Kent (York, 1990)", "———, {publication}"],
    ) == ["2: {work}, 3", "2: {work}, 4"]
  }
}

test "an entry with no given names after its first comma keeps its wording" {
  entry = each(
    "Karl Marx, Capital, Penguin Classics (London, 1976)",
    "Le Roy Ladurie, Emmanuel, Montaillou (London, 1978)",
    "Peter Ackroyd, T. S. Eliot, Penguin Classics (London, 1984)",
    "Bell, Early Modern English Towns, Penguin Classics (London, 1976)",
    "Mill, On Liberty, Penguin Classics (London, 1974)",
    "Tolstoy, War and Peace, Penguin Classics (London, 1982)",
    "Marx, *Capital*, Penguin Classics (London, 1976)",
    "Ames, Bell, and Cole, Rome (York, 1990)",
    "Ames, Bell, and Cole, Rome, York, 1990",
    "Ames, Ed., Rome (York, 1990)",
    "King, Jr., Why We Can't Wait (New York, 1964)",
    "Hay, Property, in Essays (London, 1975)",
    "Scott, Gender, Past and Present 91 (1986)",
    "Bell, Rome, The Times, May 3, 1920",
  )
  expect counted(["AB, 4."], ["AB = {entry}: 9."]) == ["1: {entry}, 4"]
}

test "an entry whose title only has details after it keeps its wording" {
  details = each(
    "trans. Bo Bell (York, 1990)",
    "Translated by Bo Bell (York, 1990)",
    "ed. Bo Bell (York, 1990)",
    "2nd ed. (York, 1990)",
    "Rev. ed. (York, 1990)",
    "Second Edition (York, 1990)",
    "Book II (York, 1990)",
    "Vol. 2, The Cave (York, 1990)",
    "York, 1990",
    "New York, 1990",
    "Cambridge, Mass., 1990",
    "London: Allen and Unwin, 1990",
    "University of Chicago Press, 1990",
  )
  entry = "Plato, Republic, {details}"
  expect counted(["Plato, Republic, 4."], [entry]) == ["1: {entry}, 4"]
}

test "a line isn't made into an entry by taking its title for a name" {
  line = each(
    "Plato, Republic, ii, The Cave (York, 1990)",
    "Ames, Bell, and Cole, see Rome (1990)",
    "See Bell, B., Rome (York, 1990)",
    "Idem, Rome, Penguin (York, 1990)",
  )
  expect bibliography.read(line) fails bibliography.BadLines { .. }
}

test "an entry with commas is the work that a note cites in full" with scenarios {
  works = """
    Thomas, Keith, Religion and the Decline of Magic (London, 1971)
    """
  notes = """
    1. Keith Thomas, Religion and the Decline of Magic (London, 1971), p. 3.
    2. Thomas, Religion, p. 4.
    3. Idem, Man and the Natural World (London, 1983), 5.
    4. Hugh Thomas, Religion, 6.
    """
  expected = """
    1. Keith Thomas, Religion and the Decline of Magic (London, 1971), p. 3.
    2. Keith Thomas, Religion and the Decline of Magic (London, 1971), 4 [was: Thomas, Religion, p. 4].
    3. Keith Thomas, Man and the Natural World (London, 1983), 5 [was: Idem, Man and the Natural World (London, 1983), 5].
    4. Hugh Thomas, Religion, 6 [unresolved: no earlier work fits].
    """
  check_with_works(works, notes, expected)
}

test "an entry with commas is spelled out with its names turned round" with scenarios {
  works = """
    Hill, C., The World Turned Upside Down (London, 1972)
    ———, Milton and the English Revolution (London, 1977)
    Hobsbawm, Eric, and George Rudé, Captain Swing (London, 1969)
    Le Goff, Jacques, The Birth of Purgatory (Chicago, 1984)
    Stone, Lawrence, ‘The Educational Revolution’, Past and Present, 28 (1964), 41–80
    AHEW = Thirsk, Joan, ed., The Agrarian History of England (Cambridge, 1967)
    """
  notes = """
    1. Hill, Milton, 9.
    2. Hobsbawm and Rudé, Captain Swing, 15.
    3. Le Goff, Purgatory, 3.
    4. Stone, ‘Educational Revolution’, p. 45.
    5. AHEW, 200.
    """
  expected = """
    1. C. Hill, Milton and the English Revolution (London, 1977), 9 [was: Hill, Milton, 9].
    2. Eric Hobsbawm and George Rudé, Captain Swing (London, 1969), 15 [was: Hobsbawm and Rudé, Captain Swing, 15].
    3. Jacques Le Goff, The Birth of Purgatory (Chicago, 1984), 3 [was: Le Goff, Purgatory, 3].
    4. Lawrence Stone, ‘The Educational Revolution’, Past and Present, 28 (1964), 45 [was: Stone, ‘Educational Revolution’, p. 45].
    5. Joan Thirsk, ed., The Agrarian History of England (Cambridge, 1967), 200 [was: AHEW, 200].
    """
  check_with_works(works, notes, expected)
}

test "an entry with commas is the same work as one with periods" with scenarios {
  works = """
    Burke, Peter, Popular Culture (London, 1978)
    Burke, Peter. Popular Culture. London, 1978.
    Davis, Natalie Zemon, Society and Culture (Stanford, 1975)
    """
  notes = """
    1. Natalie Zemon Davis, Society and Culture (Stanford, 1975), 7.
    2. Peter Burke, Popular Culture (London, 1978), 3.
    3. Burke, 4.
    """
  expected = """
    \{"chapter":1,"note":"1","original":"Natalie Zemon Davis, Society and Culture (Stanford, 1975), 7","status":"resolved","work":2,"citation":"Natalie Zemon Davis, Society and Culture (Stanford, 1975), 7","pages":"7"}
    \{"chapter":1,"note":"2","original":"Peter Burke, Popular Culture (London, 1978), 3","status":"resolved","work":1,"citation":"Peter Burke, Popular Culture (London, 1978), 3","pages":"3"}
    \{"chapter":1,"note":"3","original":"Burke, 4","status":"resolved","work":1,"citation":"Peter Burke, Popular Culture (London, 1978), 4","pages":"4"}
    """
  check_with_works(works, notes, expected, "--json")
}

test "a title after a surname isn't taken for a given name" with scenarios {
  works = """
    Plato, Republic, trans. G. Grube (Indianapolis, 1992)
    Dworkin, Hard Cases, 88 Harv. L. Rev. 1057 (1975)
    Karl Marx, Capital, Penguin Classics (London, 1976)
    Hobbes, Leviathan (London, 1651)
    """
  notes = """
    1. Plato, Republic, 514a.
    2. Dworkin, Hard Cases, 1060.
    3. Marx, Capital, 873.
    4. Hobbes, Leviathan, 62.
    """
  expected = """
    1. Plato, Republic, trans. G. Grube (Indianapolis, 1992), 514a [was: Plato, Republic, 514a].
    2. Dworkin, Hard Cases, 88 Harv. L. Rev. 1057 (1975), 1060 [was: Dworkin, Hard Cases, 1060].
    3. Karl Marx, Capital, Penguin Classics (London, 1976), 873 [was: Marx, Capital, 873].
    4. Hobbes, Leviathan (London, 1651), 62 [was: Hobbes, Leviathan, 62].
    """
  check_with_works(works, notes, expected)
}
