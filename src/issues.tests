// An ibid. that names another issue is never counted for the earlier one. One that names the same
// issue, or follows a book, still is.
import ./examples { concept, counted, gender, last, making, no_match, printed, strike }

test "an ibid. that names another issue is unresolved, as a whole" {
  notes: List<Str> = [
    "{gender}: 1053.",
    "Ibid., 92 (1987): 14.",
    "Ibid., 15.",
    "{strike}, 4.",
    "Ibid., 5.",
    "Ibid., May 5, 1920, 7.",
  ]
  expect counted(notes) == [
    "1: {gender}, 1053",
    "other_work: Ibid., 92 (1987): 14",
    "after_unresolved: Ibid., 15",
    "2: {strike}, 4",
    "2: {strike}, 5",
    "other_work: Ibid., May 5, 1920, 7",
  ]
}

test "a date after an ibid. that means a book is its page" {
  diary = "Samuel Pepys, Diary (London, 1970)"
  expect last(["{diary}, 12.", "Ibid., 2 September 1666."]) == "{diary}, 2 September 1666"
  expect last(["{diary}, 12.", "Ibid., 92 (1666)."]) == "{diary}, 92"
  expect last(["{diary}, 12.", "Id., September 2, 1666."]) == "{diary}, September 2, 1666"
  expect last([diary, "Idem, May 1660 (London, 1971)."]) == "Samuel Pepys, May 1660 (London, 1971)"
}

test "each way of naming another issue" {
  ibid = each(
    "Ibid., 92, no. 3 (Spring 1987): 14",
    "Ibid., 91, no. 3 (1986): 14",
    "Ibid., xcii (1987), 14",
    "Ibid., n.s., 2 (1987–88)",
    "Ibid. (1987) 92 AHR 14",
    "Idem, 92 (1987): 14",
    "Idem, \"Gender,\" ibid., 92 (1987): 14",
    "Bo Bell, \"Rome,\" ibid., 92 (1987): 14",
  )
  expect counted(["{gender}: 1053.", "{ibid}."])[1..] == ["other_work: {ibid}"]
  expect last(["{gender}: 1053.", "Scott (ibid., 92 (1987): 14)."]) == "unresolved: other_work"
  expect last(["{strike}, 4.", each("Ibid., May 5, 7.", "Ibid., May 3, 1921.")])
    == "unresolved: other_work"
}

test "a date that names no issue leaves an ibid. with its article" {
  remark = each(" (1986)", " (repr. 1990)", " (written in 1832)", ", on the strike of May 5, 1920")
  expect last(["{gender}: 1053.", "Ibid., 1060{remark}."]) == "{gender}, 1060"
  expect last(["{gender}: 1053.", "Ibid., letter of 3 May 1820."])
    == "{gender}, letter of 3 May 1820"
  expect last(["{strike}, 4.", each("Ibid. May 5 was quiet.", "Ibid., on May 5, 1920.")])
    == "{strike}, 4"
}

test "a book with a number in it has no other issue" {
  work = each(
    "Joseph Heller, Catch 22 (1961), 9",
    "Bo Bell, Rome, East and West 300–600 (1961), 9",
    "Bo Bell, Rome, vol. 2 (1961), 9",
    "Bo Bell, Rome, Greece and Henry VIII (1961), 9",
    "Bo Bell, *The Coup of 18 May*, London, 1961, 9",
    "{concept} 79 (1961)",
  )
  ibid = each("Ibid., 92 (1987).", "Ibid., 2 September 1666.")
  expect counted(["{work}.", ibid])[1].starts_with("1: ")
}

test "another issue isn't given to a book in the same note" {
  expect last(["{making}; {gender}.", "Ibid., 92 (1987): 14."]) == "unresolved: other_work"
}

test "an ibid. that names the same issue again has the page that follows" {
  diary = "Samuel Pepys, Diary (London, 1970)"
  notes: List<Str> = [
    "{gender}: 1053.",
    "Ibid., 91 (1986): 1060.",
    "Ibid.",
    "{strike}, 4.",
    "Ibid., May 3, 1920, 7.",
    "{diary}, 12.",
    "Ibid., 2 September 1666.",
  ]
  expect printed(notes) == [
    "{gender}: 1053.",
    "{gender}, 1060 [was: Ibid., 91 (1986): 1060].",
    "{gender}, 1060 [was: Ibid.].",
    "{strike}, 4.",
    "{strike}, 7 [was: Ibid., May 3, 1920, 7].",
    "{diary}, 12.",
    "{diary}, 2 September 1666 [was: Ibid., 2 September 1666].",
  ]
}

test "the page after an issue is only the page of an article in that issue" {
  expect last(["{making}; {strike}, 4.", "Ibid., May 3, 1920, 7."])
    == "{making}, May 3, 1920, 7 | {strike}, 7"
  expect last(["{gender}: 1053.", "Ibid., 3 May 1820, 7."]) == "{gender}, 3 May 1820, 7"
  expect last(["{strike}, 4.", "Ibid., 7 (May 3, 1920)."]) == "{strike}, 7"
  expect last(["{gender}: 1053.", "Idem, \"Gender,\" ibid., 91 (1986): 1060."]) == "{gender}, 1060"
}

test "a date in figures names another issue of a newspaper, and a page of a diary" {
  diary = "Samuel Pepys, Diary (London, 1970)"
  expect printed(["{strike}, 4.", "Ibid., 5/5/1920, 7.", "{diary}, 5.", "Ibid., 3/5/1666."]) == [
    "{strike}, 4.",
    "Ibid., 5/5/1920, 7 {no_match}.",
    "{diary}, 5.",
    "{diary}, 3/5/1666 [was: Ibid., 3/5/1666].",
  ]
}

test "loc. cit. follows ibid.'s rules for issues" {
  (same, other) = ("Scott, loc. cit., 91 (1986): 1060", "Scott, loc. cit., 92 (1987): 14")
  expect printed(["{gender}: 1053.", "{same}.", "{other}."])[1..]
    == ["{gender}, 1060 [was: {same}].", "{other} {no_match}."]
}

type Small = Int where 1 <= it <= 2  // With so few values, two issues often agree in some.

data Printed { volume: Small, year: Small, month: Small, day: Small }

fn Printed.month_name(self) -> Str {
  if @month == 1 { "January" } else { "September" }
}

fn Printed.short_month(self) -> Str {
  if @month == 1 { "Jan." } else { "Sep." }
}

// The earlier citation's periodical is told apart by its volume and year, its month or its day.
type Periodical = journal | monthly | daily

fn Periodical.is_same_issue(self, a: Printed, b: Printed) -> Bool {
  match self {
    :journal => a.volume == b.volume and a.year == b.year
    :monthly => a.year == b.year and a.month == b.month
    :daily => a.year == b.year and a.month == b.month and a.day == b.day
  }
}

fn Periodical.articles(self, at: Printed) -> List<Text> {
  (volume, year, month) = (90 + at.volume, 1985 + at.year, at.month_name())
  match self {
    :journal => [
      "Joan Scott, \"Gender,\" AHR {volume} ({year}): 1053",
      "Joan Scott, 'Gender', in *AHR*, {volume} ({year}), 53",
      "Joan Scott, Gender, AHR {volume} ({year}): 1053",
      "Joan Scott, *Gender*, AHR, vol. {volume} ({year}): 1053",
      "Joan Scott, Gender, {volume} U. Chi. L. Rev. 1400, 1422 ({year})",
      "Joan Scott, 'Gender' ({year}) {volume} CLJ 100",
    ]
    :monthly => [
      "Bo Bell, \"Rome,\" Harper's, {month} {year}, 4",
      "Bo Bell, \"Rome,\" in *Harper's* ({month} {year}), 4",
    ]
    :daily => [
      "\"Strike Ends,\" New York Times, {month} {at.day}, {year}, 4",
      "Bo Bell, 'Rome', in The Times, {at.day} {month} {year}",
      "*The Times* ({month} {at.day}, {year}), 4",
    ]
  }
}

fn Periodical.places(self, at: Printed) -> List<Text> {
  (volume, year, month) = (90 + at.volume, 1985 + at.year, at.month_name())
  match self {
    :journal => [
      ", {volume} ({year}): 14",
      " {volume} ({year}), pp. 14–15",
      ", vol. {volume} ({year}), 14",
    ]
    :monthly => [", {month} {year}, 7", " ({month} {year}), 7"]
    :daily => [
      ", {month} {at.day}, {year}, 7",
      ", {at.day} {month} {year}",
      ", {at.short_month()} {at.day}, {year}, p. 7",
      " {month} {at.day}, {year}",
      " ({at.day} {month} {year}), 7",
      ", 7 ({month} {at.day}, {year})",
      ", p. 7, {at.day} {month} {year}",
    ]
  }
}

test "an ibid. counts only for its own issue" (kind: Periodical, earlier: Printed, named: Printed) {
  mark = each("Ibid.", "Id.")
  for place in kind.places(named) {
    ibid = mark + place
    for article in kind.articles(earlier) {
      count = counted(["{article}.", "{ibid}."])
      if kind.is_same_issue(earlier, named) {
        expect count[1].starts_with("1: ")
      } else {
        expect count[1..] == ["other_work: {ibid}"]
      }
    }

    expect counted(["{making}, 4.", "{ibid}."])[1].starts_with("1: ")
  }
}

// Each of these is written between an ibid. and its page.
fn Periodical.issue_names(self, at: Printed) -> List<Text> {
  (volume, year, month) = (90 + at.volume, 1985 + at.year, at.month_name())
  match self {
    :journal => [
      ", {volume} ({year}): ",
      " {volume} ({year}), pp. ",
      ", vol. {volume} ({year}), ",
      " ({year}), ",
    ]
    :monthly => [", {month} {year}, ", " ({month} {year}), "]
    :daily => [
      ", {month} {at.day}, {year}, ",
      ", {at.day} {month} {year}, at ",
      ", {at.short_month()} {at.day}, {year}, p. ",
      " {month} {at.day}, {year}, ",
      " ({at.day} {month} {year}), ",
      ", {month} {at.day}, ",
    ]
  }
}

test "after the same issue, the page that follows is the page" (kind: Periodical, issue: Printed) {
  (mark, page) = (each("Ibid.", "Id."), each("14", "1060–62", "A7"))
  for article in kind.articles(issue) {
    expected = last(["{article}.", "{mark}, {page}."])
    for name in kind.issue_names(issue) {
      ibid = "{mark}{name}{page}"
      expect printed(["{article}.", "{ibid}.", "Ibid."])[1..]
        == ["{expected} [was: {ibid}].", "{expected} [was: Ibid.]."]
    }
  }
}

type Month = Int where 1 <= it <= 12
type Day = Int where 1 <= it <= 31

fn in_figures(month: Month, day: Day) -> List<Text> {
  (mm, dd) = (month.zero_pad(2), day.zero_pad(2))
  [
    "{day}/{month}/1920",
    "{month}/{day}/1920",
    "{dd}/{mm}/20",
    "{day}.{month}.1920",
    "{day}. {month}. 1920",
    "{day}-{month}-1920",
    "1920-{mm}-{dd}",
    "1920/{mm}/{dd}",
    "1920.{mm}.{dd}",
  ]
}

test "a date in figures is never counted for a work that's dated to a day" (
  month: Month,
  day: Day,
) {
  same = Printed { volume: 1, year: 1, month: 1, day: 1 }
  article = each(Periodical.daily.articles(same) + ["\"Strike Ends,\" The Times (1/1/1986), 4"])
  for date in in_figures(month, day) + ["1/1/1986"] {
    for ibid in ["Ibid., {date}, 7", "Id., {date}", "Ibid. ({date}), 7", "Ibid., p. 7, {date}"] {
      expect counted(["{article}.", "{ibid}."])[1..] == ["other_work: {ibid}"]
    }
  }
}

test "after a work that isn't dated to a day, a date in figures is its page, whole" (
  month: Month,
  day: Day,
) {
  work = each(making, "E. P. Thompson, \"Time,\" Past and Present 38 (1967)")
  for date in in_figures(month, day) {
    for shorthand in ["Ibid.", "Thompson, op. cit.", "Thompson, supra note 1"] {
      for pages in [date, "{date}, 7"] {
        expect printed(["{work}, 4.", "{shorthand}, {pages}."])[1]
          == "{work}, {pages} [was: {shorthand}, {pages}]."
      }
    }
  }
}

test "figures that aren't a day, a month and a year are no date" {
  (pages, rest) = each(("4-5", ". 1920 was quiet."), ("5.5", "."), ("45.13.1920", "."))
  article = "\"Strike Ends,\" The Times, May 3, 1920"
  expect last(["{article}, 4.", "Ibid., {pages}{rest}"]) == "{article}, {pages}"
}

// A ~ stands for the surname, and a ^ for the title.
const shorthands: List<Text> = [
  "~, loc. cit.",
  "~, op. cit.",
  "~, art. cit.",
  "~, \"^,\" op. cit.",
  "~ (op. cit.)",
  "~ (ibid.)",
  "~, op. cit. (n. 1)",
  "~, supra note 1",
  "~ (n 1)",
  "Supra note 1",
  "Idem, op. cit.",
  "Idem, ^, loc. cit.",
  "Idem, supra note 1",
]

test "any shorthand counts only for its own issue" (
  kind: Periodical,
  earlier: Printed,
  named: Printed,
) {
  form = each(shorthands)
  article =
    kind.articles(earlier).first_where(each => not each.starts_with("\"")) else panic("none")
  (surname, title) = if kind == :journal { ("Scott", "Gender") } else { ("Bell", "Rome") }
  shorthand = form.replace("~", surname).replace("^", title)
  for at, name in kind.issue_names(named) {
    // A part that the name leaves out, such as the volume in "(1986), 14", can't differ.
    is_same = name == kind.issue_names(earlier)[at]
    citation = "{shorthand}{name}14"
    expect printed(["{article}.", "{citation}."])[1]
      == if is_same {
        "{last(["{article}.", "Ibid., 14."])} [was: {citation}]."
      } else {
        "{citation} [unresolved: it doesn't fit the citation before it]."
      }
  }
}

test "a name or a shortened title counts only for its own issue" {
  short = each("Scott, \"Gender,\"", "Scott, Gender,", "Scott,", "Idem, Gender,")
  expect counted([gender, "{short} 91 (1986): 14.", "{short} 92 (1987): 14."])[1..]
    == ["1: {gender}, 14", "other_work: {short} 92 (1987): 14"]
}
