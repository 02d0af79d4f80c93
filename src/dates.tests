fn date_of(text: Str) -> Date? { (try read(Passage(text), 0)).0 }

test "each way of writing a day" {
  text = each("Sept. 3, 1920", "Sep. 3–4, 1920", "3 September 1920", "3rd of September, 1920")
  expect date_of(text) == Date { year: 1920, month: "sep", day: 3 }
}

test "a date may leave out its day or its year, but not both" {
  expect date_of("May 1920") == Date { year: 1920, month: "may" }
  expect date_of("May 3, 7") == Date { month: "may", day: 3 }
  expect date_of(each("May", "3 may be right", "45, May", "45 May")) is none
}
