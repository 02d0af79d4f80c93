// A citation that names one article or essay is never counted for another.
import server/scenarios
import ./examples { counted, feudal, printed }
import ./main { check_with_works }

table Source | name: Str?            | title: Str                  | rest: Str {
  news       | none                  | "Riot at Leeds"             | "The Times, 3 May 1820"
  article    | "Joan Scott"          | "Gender"                    | "AHR 91 (1986)"
  reply      | "Bo Cole"             | "A Reply to Scott"          | "AHR 91 (1986)"
  initials   | "E. P. Thompson"      | "Time: A Study"             | "Past and Present 38 (1967)"
  essay      | "Douglas Hay"         | "Property"                  | "in Albion (London, 1975)"
  same_name  | "Douglas Hay"         | "The Game Laws"             | "in Albion (London, 1975)"
  three      | "Ames, Bell and Dunn" | "Guns, Germs and the State" | "Annales 9 (1990)"
}

fn Source.full(self) -> Text {
  "{if @name is some(name) { "{name}, " } else { "" }}\"{@title},\" {@rest}"
}

// Each way to give its name, its title or both, with the comma after them.
fn Source.captions(self) -> List<Text> {
  titles: List<Text> = ["\"{@title},\"", "‘{@title}’,", "*{@title}*,", "{@title},"]
  name = @name else return titles
  titles + titles.map(title => "{name}, {title}") + ["{name},"]
}

const ibids: List<Str> = ["ibid., 7", "in ibid., 7", "in *Ibid.*, p. 7", "in: ibidem, 7"]

test "an ibid. that names one article or essay is never counted for another" {
  (earlier, named) = (each(Source.all), each(Source.all))
  if earlier == named { return }

  (first, lead) = (each(named.full(), "So it is"), each("", "See also ", "It is so; "))
  for caption in named.captions() {
    if earlier.name is some(name) and caption == "{name}," { continue }

    for ibid in ibids {
      note = "{lead}{caption} {ibid}."
      cited = counted(["{first}.", "{earlier.full()}, 4.", note, "Ibid."])
      expect (note, cited.count(line => line.contains(earlier.full()))) == (note, 1)
    }
  }
}

test "a caption that fits the article or essay is part of its one citation" {
  (source, ibid) = (each(Source.all), each(ibids))
  is_in = ibid.starts_with("in")
  for caption in source.captions() {
    // These are marked: an essay in an article, and a plain title that's taken for a name.
    is_essay = source.name is some(name) and caption.starts_with(name) and is_quoted(caption)
    is_marked = if is_in {
      is_essay and not source.rest.starts_with("in ")
    } else {
      caption == "{source.title},"
    }

    // With no "in" after them, three names or a title with a comma look like a name and a title.
    if source == :three and not is_in { continue }

    note = "{caption} {ibid}"
    output = printed(["{source.full()}, 4.", "See {note}."])[1]
    if is_marked {
      expect output.starts_with("See {note} [unresolved")
    } else {
      expect output == "See {source.full()}, 7 [was: {note}]."
    }
  }
}

fn is_quoted(caption: Str) -> Bool { caption.contains("\"") or caption.contains("‘") }

test "a caption that doesn't fit is marked with its ibid., even if it fits another work" {
  source = each(Source.article, Source.essay)
  note = each("Linebaugh, in ibid.", "\"Fire,\" id. at 7", "Bloch, Feudal, in ibid., 7")
  expect counted([feudal, source.full(), note])[2..] == ["other_work: {note}"]
}

test "prose before an ibid. stays outside it" {
  source = each(Source.article, Source.essay)
  prose = each(
    "He calls it \"A Fiction,\"",
    "He concludes: \"The law was a fiction,\"",
    "\"A Fiction\"",
    "Cromwell, quoted in",
    "However, in",
    "Notably, in",
    "E.g., in",
    "For Cromwell, in",
    "Discussed by Cromwell, in",
    "Table 3, in",
    "The point is made again, in",
  )
  expect printed([source.full(), "{prose} ibid., 7."])[1]
    == "{prose} {source.full()}, 7 [was: ibid., 7]."
  expect counted([Source.essay.full(), "Details in Hay, ibid."])[1] == "1: {Source.essay.full()}"
}

test "a name and a title stay outside an ibid. that means a book" {
  caption = each("\"Fire at York,\"", "\"Fire at York,\" in", "Linebaugh, in")
  expect printed([feudal, "{caption} ibid., 7."])[1] == "{caption} {feudal}, 7 [was: ibid., 7]."
  expect counted([feudal, Source.news.full(), "*Feudal*, and {caption} ibid., 7."])[2..]
    == ["1: {feudal}", "1: {feudal}, 7"]
}

test "a name and a title don't settle an ibid. that's ambiguous or unresolved" {
  (article, note) = (Source.article.full(), each("\"Gender,\" ibid.", "Scott, in ibid."))
  expect counted(["{article}; {Source.news.full()}.", note])[2..] == ["ambiguous: ibid."]
  expect counted([article, "Few agree.", note])[1..] == ["after_uncited: ibid."]
}

test "an ibid. isn't lost after a title that two works fit" {
  works: List<Str> = ["Bo Cole, \"Who? I,\" AHR 9 (1986)", "Bo Cole, \"Who? II,\" AHR 9 (1986)"]
  expect counted(works + ["'Who?', ibid., 7."])[2..] == ["ambiguous: 'Who?'", "ambiguous: ibid., 7"]
}

test "another article or essay before an ibid. isn't counted for the one before it" with scenarios {
  notes = """
    1. "Riot at Leeds," The Times, 3 May 1820, 4.
    2. "Fire at York," ibid., 7.
    3. Ibid., 8.
    4. Joan Scott, "Gender," AHR 91 (1986): 1053.
    5. "Editorial," in ibid., 1080.
    6. Douglas Hay, "Property," in Albion's Fatal Tree (London, 1975), 17.
    7. "Property," ibid., 18.
    8. He calls it "a fiction," ibid., 19.
    9. Cromwell, quoted in ibid., 20.
    10. Linebaugh, in ibid., 80.
    """
  expected = """
    1. "Riot at Leeds," The Times, 3 May 1820, 4.
    2. "Fire at York," ibid., 7 [unresolved: it doesn't fit the citation before it].
    3. Ibid., 8 [unresolved: it follows an unresolved citation].
    4. Joan Scott, "Gender," AHR 91 (1986): 1053.
    5. "Editorial," in ibid., 1080 [unresolved: it doesn't fit the citation before it].
    6. Douglas Hay, "Property," in Albion's Fatal Tree (London, 1975), 17.
    7. Douglas Hay, "Property," in Albion's Fatal Tree (London, 1975), 18 [was: "Property," ibid., 18].
    8. He calls it "a fiction," Douglas Hay, "Property," in Albion's Fatal Tree (London, 1975), 19 [was: ibid., 19].
    9. Cromwell, quoted in Douglas Hay, "Property," in Albion's Fatal Tree (London, 1975), 20 [was: ibid., 20].
    10. Linebaugh, in ibid., 80 [unresolved: it doesn't fit the citation before it].
    """
  check_with_works("", notes, expected)
}
