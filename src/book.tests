// A book's labels, lists and headings decide which note and chapter each citation is in.
import server/scenarios
import ./examples { counted, feudal, last_of, making, orders }
import ./main { check_with_works }

test "a list inside a note doesn't take the place of the first notes" {
  text = "1. {feudal}, 45.\n2. {orders}, 5.\n3. There are two reasons.\n"
    + "1. The first is in {making}, 3.\n2. The second is plain.\n4. See note 1 above."
  expect last_of(text) == "{feudal}, 45"
}

test "a wrapped date or law report isn't a note" {
  wrapped = each("He died on\n3 May 1820.", "So held in Donoghue\n[1932] AC 562.")
  expect last_of("1. {feudal}, 45.\n2. {wrapped}\n3. See note 1.") == "{feudal}, 45"
}

test "a note's number isn't a page of the note before it" {
  expect last_of("1. {feudal}, 45.\n2. Ibid., 46ff\n1. {orders}, 5.\n2. See note 1.")
    == "{orders}, 5"
  expect counted(["{feudal}, 45,", "Ibid.", "Ibid."]) == List.filled(3, "1: {feudal}, 45")
}

test "notes with no labels are all read, even if one begins with a number" {
  notes: List<Str> = ["{feudal}, 45.", "Ibid., 7.", "42 U.S.C. § 1983.", "Bloch, op. cit., 9."]
  expect last_of(notes.join("\n")) == "{feudal}, 9"
}

test "a wrapped line that begins like a heading doesn't end its note" {
  wrapped = each("It's disputed.\nPart of this is in\n", "See file\n#12 and ")
  expect last_of("1. {feudal}, 45. {wrapped}{orders}, 5.\n2. Ibid.") == "{feudal}, 45 | {orders}, 5"
}

test "a label can have a no-break space after it, or zeros before it" {
  label = each("~.\u{a0}", "0~. ")
  notes: List<Str> = ["{feudal}, 45.", "{orders}, 5.", "See note 1."]
  text = List.filled_by(3, at => label.replace("~", "{at + 1}") + notes[at]).join("\n")
  expect last_of(text) == "{feudal}, 45"
}

test "a chapter's title is only copied, and adds no chapter" with scenarios {
  notes = """
    1. Georges Lefebvre, The Coming of the French Revolution (Princeton, 1947), 45.

    The French Revolution

    1. Lefebvre, Coming, 9.

    3. The Coming of the Revolution

    1. Lefebvre, Coming, 10.

    The Crisis of 1789

    1. Lefebvre, Coming, 11.
    """
  expected = """
    1. Georges Lefebvre, The Coming of the French Revolution (Princeton, 1947), 45.

    The French Revolution

    1. Georges Lefebvre, The Coming of the French Revolution (Princeton, 1947), 9 [was: Lefebvre, Coming, 9].

    3. The Coming of the Revolution

    1. Georges Lefebvre, The Coming of the French Revolution (Princeton, 1947), 10 [was: Lefebvre, Coming, 10].

    The Crisis of 1789

    1. Georges Lefebvre, The Coming of the French Revolution (Princeton, 1947), 11 [was: Lefebvre, Coming, 11].
    """
  check_with_works("", notes, expected)

  lines: List<Str> = [
    `{"chapter":1,"note":"1","original":"Georges Lefebvre, The Coming of the French Revolution (Princeton, 1947), 45","status":"resolved","work":1,"citation":"Georges Lefebvre, The Coming of the French Revolution (Princeton, 1947), 45","pages":"45"}`,
    `{"chapter":2,"note":"1","original":"Lefebvre, Coming, 9","status":"resolved","work":1,"citation":"Georges Lefebvre, The Coming of the French Revolution (Princeton, 1947), 9","pages":"9"}`,
    `{"chapter":3,"note":"1","original":"Lefebvre, Coming, 10","status":"resolved","work":1,"citation":"Georges Lefebvre, The Coming of the French Revolution (Princeton, 1947), 10","pages":"10"}`,
    `{"chapter":4,"note":"1","original":"Lefebvre, Coming, 11","status":"resolved","work":1,"citation":"Georges Lefebvre, The Coming of the French Revolution (Princeton, 1947), 11","pages":"11"}`,
  ]
  check_with_works("", notes, lines.join("\n"), "--json")
}

test "a wrapped date between bracketed labels stays in its note" with scenarios {
  notes = """
    [1] Marc Bloch, Feudal Society (London, 1961), 45.
    [2] Georges Duby, The Three Orders (Chicago, 1980), 5.
    [3] He died on
    16 June 1944. Ibid., 6.
    [4] See note 1 above.
    """
  expected = """
    [1] Marc Bloch, Feudal Society (London, 1961), 45.
    [2] Georges Duby, The Three Orders (Chicago, 1980), 5.
    [3] He died on
    16 June 1944. Georges Duby, The Three Orders (Chicago, 1980), 6 [was: Ibid., 6].
    [4] See Marc Bloch, Feudal Society (London, 1961), 45 [was: note 1 above].
    """
  check_with_works("", notes, expected)
}
