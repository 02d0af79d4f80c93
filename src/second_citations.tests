// A place never takes in a citation of another known work, or a full citation.
import server/scenarios
import ./examples { Source, archives, counted, feudal, orders, printed, shortened_sources }
import ./main { check_with_works }

test "a citation after an ibid. and a comma isn't its page" {
  expect printed(["{feudal}, 45.", "{orders}, 5.", "Ibid., Bloch, Feudal, 9."])[2]
    == "{orders}, 5 [was: Ibid.], {feudal}, 9 [was: Bloch, Feudal, 9]."
}

const given: List<Str> = ["TNA = Archives"]

test "after a shorthand and a comma, another work is cited as it would be after a semicolon" {
  source = each(shortened_sources)
  first = each(
    "Ibid.",
    "Duby, ibid.",
    "Duby, loc. cit.",
    "Duby, op. cit.",
    "Idem, Orders, ibid.",
    "Al Ames, \"Troy,\" in ibid.",
    "Ibid., Appendix B",
    "Ibid., Smith to Jones",
    "Weber, op. cit.",
  )
  for second in [
    "{source.short} 9",
    "{source.short} p. 9",
    "{source.short} 1500",
    "{source.short} op. cit., 9",
    "{source.short} conclusion",
    "{source.short} and Duby, Orders, 9",
    "{source.full}, 9",
  ] {
    before: List<Str> = ["{source.full}, 45.", "{orders}, 5."]
    expect printed(before + ["{first}, {second}.", "Ibid."])
      == printed(before + ["{first}; {second}.", "Ibid."]).map(note => note.replace(";", ","))
  }
}

test "a name and a title that fit no other work are the ibid.'s place" {
  place = each("Hill, World, 9", "Maurice Bloch, Feudal, 9", "Duby, Three Orders, 9", "Bloch, 9")
  expect counted([feudal, orders, "Ibid., {place}."])[2..] == ["2: {orders}, {place}"]
}

test "a name and a title in a place that fit two works list both" {
  edition = "Georges Duby, The Three Orders (London, 1990)"
  expect printed([edition, orders, "Ibid., Duby, Orders, 9."])[2]
    == "{orders} [was: Ibid.], Duby, Orders, 9 [candidates: {edition}, 9 | {orders}, 9]."
}

const places: List<Str> = [
  "HO 42/95, fol. 3",
  "HO 42/95",
  "HO 42/95/A",
  "Harley MS 286 B",
  "HO 42/95, fol. iv",
  "HO 42/95, fols. 3 ff.",
  "HO 42/95, Smith to Jones, 3 May 1820",
  "45",
  "vol. 2, 45",
]

const leads: List<Str> = [
  ", printed in ", ", following ", ", repr. in ", " in ", " cf. ", ": ", " — see also ",
]

test "a place ends before the words that lead up to another citation" {
  (source, shorthand) = (each(Source.all), each("TNA", "Ibid.", "TNA, loc. cit."))
  (earlier, second) = each(
    (source.full, "{source.short} 9"),
    (source.full, "{source.full}, 9"),
    ("So it is", "{source.full}, 9"),
  )
  for place in places {
    for lead in leads {
      // Prose after a plain page is no part of it, and hides some citations as any prose does.
      if place.ends_with("45") and source is :sentence | :op_cit | :with_of { continue }

      // README.md lists this fault: ", On" ends the place, and the whole passes for one work.
      is_one_work =
        shorthand == "TNA" and place.ends_with("45") and lead == " in " and source == :like_prose
      if is_one_work and second.starts_with(source.full) { continue }

      note = "{shorthand}, {place}{lead}{second}."
      notes: List<Str> = ["{earlier}.", "TNA, 1.", note]
      expect (note, counted(notes, given).last_items(2))
        == (note, ["1: Archives, {place}", "2: {source.full}, 9"])
      expect printed(notes, given)[2].contains("{place}]{lead}")
    }
  }
}

test "with only words before a second citation, an ibid. inherits just if they open commentary" {
  (lead, page) = each(
    ("following", ""),
    ("disagrees with", ""),
    ("appendix B. See also", ""),
    ("appendix B.", ""),
    ("Appendix B.", ", Appendix B."),
    ("Cotton MS Nero D printed in", ", Cotton MS Nero D"),
    ("Smith to Jones, 3 May,", ", Smith to Jones, 3 May"),
    ("Smith to Jones in", ""),
    ("Contrary to", ""),
    ("unlike", ", 5"),
    ("", ", 5"),
  )
  second = each(
    "Bloch, Feudal, 9",
    "Marc Bloch, *Feudal Society*, p. 9",
    "Marc Bloch, Feudal Society, London, 1961, 9",
  )
  expect counted([feudal, "{orders}, 5.", "Ibid., {lead} {second}."])[2..]
    == ["2: {orders}{page}", "1: {feudal}, 9"]
}

test "a place that only looks like a citation is kept whole" {
  (place, rest) = each(
    ("HO 42/96, Smith to Bell, Rome, 3 May 1820", ""),
    ("HO 42/96, John Smith, Deposition, 3 May 1820", ""),
    ("HO 42/96, John Smith, \"Report,\" 3 May 1820", ""),
    ("HO 42/96, letter from John Smith, Mayor, Leeds, 1820", ""),
    ("Home Office, Disturbance Papers, 1820", ""),
    ("Home Office, HO 42/96", " (1820)"),
    ("HO 42/96", " (Leeds, 1820)"),
    ("HO 42/96, Smith to Jones", " (Leeds, 1820)"),
    ("HO 42/96, enclosing *Rights of Man*", " (1791)"),
    ("Appendix B", " (York, 1990)"),
    ("s.v. \"Class\"", " (Oxford, 1989)"),
    ("following Hill, World, 9", ""),
    ("following Duby, Orders, 9", ""),
  )
  expect counted(["Bo Bell, Rome (York, 1990)", orders, "Ibid., {place}{rest}."])[2..]
    == ["2: {orders}, {place}"]
}

test "the second citation may have no author, be by idem, or be an essay in a shorthand" {
  (second, work) = each(
    ("*Domesday Book* (London, 1783)", "*Domesday Book* (London, 1783)"),
    ("\"Riot,\" The Times, 3 May 1820", "\"Riot,\" The Times, 3 May 1820"),
    ("idem, The Knight (Paris, 1981)", "Georges Duby, The Knight (Paris, 1981)"),
    ("Hay, \"Rome,\" in Bloch, Feudal", "Hay, \"Rome,\" in {feudal}"),
  )
  expect counted([feudal, orders, "Ibid., letter 3, printed in {second}, 9."])[2..]
    == ["2: {orders}, letter 3", "3: {work}, 9"]
}

test "a shelf mark and a full citation aren't one work by the archive" {
  expect counted(["TNA, HO 42/95{each(", ", ", in ", ", repr. in ")}{feudal}, 9."], given)
    == ["1: Archives, HO 42/95", "2: {feudal}, 9"]
}

test "another issue isn't a second citation" {
  ibid = "Ibid., {each("New Series, Part 3", "XCII, No. 3")} (1987): 14"
  expect counted([Source.american.full, ibid])[1..] == ["other_work: {ibid}"]
}

test "a second citation isn't the first one's page" with scenarios {
  notes = """
    1. Marc Bloch, Feudal Society (London, 1961), 45.
    2. Georges Duby, The Three Orders (Chicago, 1980), 5.
    3. Ibid., following Bloch, Feudal Society, 9.
    4. Ibid., 10.
    5. Duby, Three Orders, 6.
    6. Ibid., appendix B. See also Bloch, Feudal, 9.
    7. TNA, HO 42/95, fol. 3, printed in Bloch, Feudal Society, 9.
    8. TNA, HO 42/95, fol. 4, printed in Ann Bell, Rome (York, 1990), 9.
    9. Bell, op. cit., 10.
    """
  expected = """
    1. Marc Bloch, Feudal Society (London, 1961), 45.
    2. Georges Duby, The Three Orders (Chicago, 1980), 5.
    3. Georges Duby, The Three Orders (Chicago, 1980) [was: Ibid.], following Marc Bloch, Feudal Society (London, 1961), 9 [was: Bloch, Feudal Society, 9].
    4. Ibid., 10 [candidates: Georges Duby, The Three Orders (Chicago, 1980), 10 | Marc Bloch, Feudal Society (London, 1961), 10].
    5. Georges Duby, The Three Orders (Chicago, 1980), 6 [was: Duby, Three Orders, 6].
    6. Georges Duby, The Three Orders (Chicago, 1980) [was: Ibid.], appendix B. See also Marc Bloch, Feudal Society (London, 1961), 9 [was: Bloch, Feudal, 9].
    7. The National Archives, HO 42/95, fol. 3 [was: TNA, HO 42/95, fol. 3], printed in Marc Bloch, Feudal Society (London, 1961), 9 [was: Bloch, Feudal Society, 9].
    8. The National Archives, HO 42/95, fol. 4 [was: TNA, HO 42/95, fol. 4], printed in Ann Bell, Rome (York, 1990), 9.
    9. Ann Bell, Rome (York, 1990), 10 [was: Bell, op. cit., 10].
    """
  check_with_works(archives, notes, expected)
}
