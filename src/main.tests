import server/scenarios { CommandResult, run_command, write_file }
import ./examples { feudal }

fn with_tool(scene: fn()) { scenarios.run(main, autostart: false, scene) }

// Runs the command with `works` as its bibliography. The tests of each subject use this too.
pub fn check_with_works(works: Str, notes: Str, expected: Str, option: Str = "") {
  with_tool(() => {
    write_file("works.txt", works)
    run = run_command("--bibliography works.txt {option}", input: "{notes}\n")
    expect run.exit_code == 0
    expect run.stdout == "{expected}\n"
  })
}

const rome = "Bo Bell, Rome (Oxford, 1990)"

test "a shorthand is spelled out, and everything else is left as it was" with scenarios {
  with_tool(() => {
    write_file("notes", "# One\r\n1.  {rome},\r\n  p. 4.\r\n2. Ibid. Few agree (but cf. ibid., 9).")
    expect run_command("notes") == CommandResult {
      stdout: "# One\r\n1.  {rome},\r\n  p. 4.\r\n2. {rome}, 4 [was: Ibid.]. "
        + "Few agree (but cf. {rome}, 9 [was: ibid., 9]).",
    }
  })
}

test "what can't be resolved is marked, and counted on standard error" with scenarios {
  both = "{rome}; Al Ames, Troy (York, 1980)"
  with_tool(() => {
    expect run_command(each("", "-"), input: "1. Ibid.\n2. {both}.\n3. Ibid., 5.\n")
      == CommandResult {
        stdout: "1. Ibid. [unresolved: nothing is cited before it].\n2. {both}.\n"
          + "3. Ibid., 5 [candidates: {rome}, 5 | Al Ames, Troy (York, 1980), 5].\n",
        stderr: "ibid: 1 ambiguous and 1 unresolved, of 4 citations\n",
      }
  })
}

test "the mark for another issue follows the whole of it" with scenarios {
  story = "1. \"Strike Ends,\" The Times, May 3, 1920, 4.\n"
  ibid = each("Ibid. Sep. 5, 1920, 7", "Ibid., 92 (1921): 14")
  with_tool(() => {
    expect run_command("", input: "{story}2. {ibid}. So.").stdout
      == "{story}2. {ibid} [unresolved: it doesn't fit the citation before it]. So."
  })
}

test "--json prints a line for each citation" with scenarios {
  troy = "Bo Bell, Troy (York, 1980)"
  input = "1. Ibid.\n2. {rome}, 2:4. So it goes.\n\n1. {troy}; Bell, 5.\n"
  lines: List<Str> = [
    `{"chapter":1,"note":"1","original":"Ibid.","status":"unresolved",`,
    `"reason":"nothing is cited before it"}`,
    "\n",
    `{"chapter":1,"note":"2","original":"Bo Bell, Rome (Oxford, 1990), 2:4","status":"resolved",`,
    `"work":1,"citation":"Bo Bell, Rome (Oxford, 1990), vol. 2, 4","volume":"2","pages":"4"}`,
    "\n",
    `{"chapter":2,"note":"1","original":"Bo Bell, Troy (York, 1980)","status":"resolved",`,
    `"work":2,"citation":"Bo Bell, Troy (York, 1980)"}`,
    "\n",
    `{"chapter":2,"note":"1","original":"Bell, 5","status":"ambiguous","candidates":[`,
    `{"work":1,"citation":"Bo Bell, Rome (Oxford, 1990), 5","pages":"5"},`,
    `{"work":2,"citation":"Bo Bell, Troy (York, 1980), 5","pages":"5"}]}`,
    "\n",
  ]
  with_tool(() => {
    expect run_command("--json", input: input).stdout == lines.join("")
  })
}

test "--json has a lettered page, a citation with no page and the reason for a gap" with scenarios {
  justices = `Adam Liptak, "Justices Weigh Limits," New York Times, March 3, 2010, A1`
  input = "1. {justices}.\n2. {feudal}, 45.\n3. Bloch, Feudal Society, conclusion.\n"
    + "4. Few now agree.\n5. Ibid., 9.\n"
  escaped = justices.replace(`"`, `\"`)
  lines: List<Str> = [
    `{"chapter":1,"note":"1","original":"`,
    escaped,
    `","status":"resolved","work":1,"citation":"`,
    escaped,
    `","pages":"A1"}`,
    "\n",
    `{"chapter":1,"note":"2","original":"Marc Bloch, Feudal Society (London, 1961), 45",`,
    `"status":"resolved","work":2,"citation":"Marc Bloch, Feudal Society (London, 1961), 45",`,
    `"pages":"45"}`,
    "\n",
    `{"chapter":1,"note":"3","original":"Bloch, Feudal Society","status":"resolved","work":2,`,
    `"citation":"Marc Bloch, Feudal Society (London, 1961)"}`,
    "\n",
    `{"chapter":1,"note":"5","original":"Ibid., 9","status":"unresolved",`,
    `"reason":"no citation was found in the note before it"}`,
    "\n",
  ]
  with_tool(() => {
    expect run_command("--json", input: input).stdout == lines.join("")
  })
}

test "no notes, no output" with scenarios {
  with_tool(() => { expect run_command("", input: "") == CommandResult {} })
}

test "input that can't be read" with scenarios {
  with_tool(() => {
    expect run_command("x")
      == CommandResult { exit_code: 2, stderr: "ibid: \"x\": no such file or folder\n" }

    latin1: List<u8> = [0xe9]
    write_file("latin1", latin1)
    expect run_command("latin1")
      == CommandResult { exit_code: 2, stderr: "ibid: the notes aren't in UTF-8\n" }
  })
}

test "--bibliography gives the works that the notes only name" with scenarios {
  with_tool(() => {
    write_file("works", "# Books\n{rome}, 9.\n")
    expect run_command("--bibliography works", input: "1. Bell, Rome.\n")
      == CommandResult { stdout: "1. {rome} [was: Bell, Rome].\n" }
  })
}

test "an empty bibliography changes nothing" with scenarios {
  (option, input) = (each("", "--json"), "1. Ibid.\n2. {rome}, 4.\n3. Bell, op. cit.; CJ, 5.\n")
  with_tool(() => {
    write_file("works", each("", "\n# None\n"))
    expect run_command("--bibliography works {option}", input: input)
      == run_command(option, input: input)
  })
}

test "a bibliography that can't be read, or has bad lines, stops the run" with scenarios {
  (command, input) = ("--bibliography works", "1. {rome}.\n")
  problem =
    "of the bibliography is neither an entry with a date nor an abbreviation with both sides"
  with_tool(() => {
    expect run_command(command, input: input)
      == CommandResult { exit_code: 2, stderr: "ibid: \"works\": no such file or folder\n" }

    latin1: List<u8> = [0xe9]
    write_file("works", latin1)
    expect run_command(command, input: input)
      == CommandResult { exit_code: 2, stderr: "ibid: \"works\": it isn't UTF-8 text\n" }

    write_file("works", "# Books\n{rome}.\n\nDuby, Georges. The Three Orders.\nRome\n")
    expect run_command(command, input: input)
      == CommandResult { exit_code: 2, stderr: "ibid: line 4 {problem}\nibid: line 5 {problem}\n" }
  })
}

test "a divider in the bibliography is a bad line" with scenarios {
  problem =
    "of the bibliography is neither an entry with a date nor an abbreviation with both sides"
  stderr = List.filled_by(5, at => "ibid: line {at + 2} {problem}\n").join("")
  with_tool(() => {
    write_file(
      "works",
      "Bloch, Marc. Feudal Society. London, 1961.\n* * *\n*\n***\n________\nCJ = ___\n",
    )
    expect run_command("--bibliography works", input: "1. Bloch, Feudal, 45.\n")
      == CommandResult { exit_code: 2, stderr }
  })
}

test "a pointer is spelled out, or marked with the reason that it leads nowhere" with scenarios {
  notes = """
    1. Marc Bloch, Feudal Society (London, 1961), 45.
    2. Georges Duby, The Three Orders (Chicago, 1980), 5.
    3. See note 1 above.
    4. Duby (n 2) 9.
    5. Duby, supra note 2.
    6. Bloch, infra note 9.
    7. Op. cit., 4.
    8. See note 7 above.

    Chapter 2

    1. Duby, supra note 2.
    2. Duby, Three Orders, 7.
    """
  expected = """
    1. Marc Bloch, Feudal Society (London, 1961), 45.
    2. Georges Duby, The Three Orders (Chicago, 1980), 5.
    3. See Marc Bloch, Feudal Society (London, 1961), 45 [was: note 1 above].
    4. Georges Duby, The Three Orders (Chicago, 1980), 9 [was: Duby (n 2) 9].
    5. Georges Duby, The Three Orders (Chicago, 1980) [was: Duby, supra note 2].
    6. Bloch, infra note 9 [unresolved: it points to a later note].
    7. Op. cit., 4 [unresolved: it names no author or title].
    8. See note 7 above [unresolved: that note has an unresolved citation].

    Chapter 2

    1. Duby, supra note 2 [unresolved: no earlier note in this chapter has that number].
    2. Georges Duby, The Three Orders (Chicago, 1980), 7 [was: Duby, Three Orders, 7].
    """
  with_tool(() => {
    expect run_command("", input: "{notes}\n") == CommandResult {
      stdout: "{expected}\n",
      stderr: "ibid: 0 ambiguous and 4 unresolved, of 10 citations\n",
    }
  })
}

test "a Markdown file keeps its headings, wrapped lines and quotations" with scenarios {
  notes = """
    # Notes

    [^1]: Marc Bloch, *Feudal Society*
        (London, 1961), p. 45.

    [^2]: *Ibid.*, 46. His note says only "ibid., 4" here.

    [^last]: See note 1 above.
    """
  expected = """
    # Notes

    [^1]: Marc Bloch, *Feudal Society*
        (London, 1961), p. 45.

    [^2]: Marc Bloch, *Feudal Society* (London, 1961), 46 [was: *Ibid.*, 46]. His note says only "ibid., 4" here.

    [^last]: See Marc Bloch, *Feudal Society* (London, 1961), 45 [was: note 1 above].
    """
  with_tool(() => {
    write_file("notes.md", "{notes}\n")
    expect run_command("notes.md") == CommandResult { stdout: "{expected}\n" }
  })
}

test "--json numbers notes that have no labels by their lines" with scenarios {
  notes = """
    Marc Bloch, Feudal Society (London, 1961), 2:45.

    Marc Bloch, Strange Defeat (Oxford, 1949), 7.
    See Bloch, op. cit., 9.
    """
  expected = """
    \{"chapter":1,"note":"1","original":"Marc Bloch, Feudal Society (London, 1961), 2:45","status":"resolved","work":1,"citation":"Marc Bloch, Feudal Society (London, 1961), vol. 2, 45","volume":"2","pages":"45"}
    \{"chapter":1,"note":"2","original":"Marc Bloch, Strange Defeat (Oxford, 1949), 7","status":"resolved","work":2,"citation":"Marc Bloch, Strange Defeat (Oxford, 1949), 7","pages":"7"}
    \{"chapter":1,"note":"3","original":"Bloch, op. cit., 9","status":"ambiguous","candidates":[\{"work":1,"citation":"Marc Bloch, Feudal Society (London, 1961), 9","pages":"9"},\{"work":2,"citation":"Marc Bloch, Strange Defeat (Oxford, 1949), 9","pages":"9"}]}
    """
  with_tool(() => {
    expect run_command("--json", input: "{notes}\n") == CommandResult {
      stdout: "{expected}\n",
      stderr: "ibid: 1 ambiguous and 0 unresolved, of 3 citations\n",
    }
  })
}
