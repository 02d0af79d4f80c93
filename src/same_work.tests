// Two citations are counted as one work if they're of one work, however it's written, and never
// because one's words happen to be among the other's.
import ./book
import ./examples { counted, last, making, numbered }

table Source | first: Str                                   | again: Str {
  times      | "\"Editorial,\" The Times, May 3, 1920"      | "'Editorial', *Times*, May 3, 1920"
  sunday     | "\"Editorial,\" Sunday Times, May 3, 1920"   | "\"Editorial,\" The Sunday Times (May 3, 1920)"
  new_york   | "\"Editorial,\" New York Times, May 3, 1920" | "'Editorial', in New York Times, May 3, 1920"
  india      | "\"Editorial,\" Times of India, May 3, 1920" | "\"Editorial,\" Times of India, Bombay, May 3, 1920"
  next_day   | "\"Editorial,\" The Times, May 4, 1920"      | "\"Editorial,\" Times, May 4, 1920"
  book       | "Ann Ames, Rome (York, 1990)"                | "A. Ames, *Rome* (1990)"
  edition    | "Ann Ames, Rome (York, 1995)"                | "Ames, Rome (York: Cape, 1995)"
  essay      | "Ann Ames, \"Rome,\" in Essays (York, 1990)" | "Ames, 'Rome', in *Essays* (1990)"
  article    | "Ann Ames, \"Rome,\" Annales ESC 9 (1990)"   | "Ames, \"Rome,\" Annales 9 (1990)"
  son        | "Bo Bell Jr., Troy (York, 1990)"             | "Bell, B., Jr., Troy (1990)"
  father     | "Bo Bell, Sr., Troy (York, 1990)"            | "Bell Sr., Troy (1990)"
}

test "two citations are one work only if they're of the same work" {
  (one, other) = (each(Source.all), each(Source.all))
  (earlier, later) = (each(one.first, one.again), each(other.first, other.again))
  expect counted(["{earlier}, 4.", "{later}, 9.", "Ibid."])[2]
    == if one == other { "1: {earlier}, 9" } else { "2: {later}, 9" }
}

test "a work that's cited in full twice is one work, but another edition isn't" {
  again = "Thompson, *The Making of the English Working Class* (1963), 9."
  expect book.read(numbered([making, again])).works.size == 1
  expect book.read(numbered([making, again.replace("1963", "1968")])).works.size == 2
}

test "the same headline in another newspaper is another work" {
  (london, new_york) = ("The Times, May 3, 1920", "New York Times, May 3, 1920")
  expect last(["\"Editorial,\" {london}, 4.", "\"Editorial,\" {new_york}, 9.", "Ibid."])
    == "\"Editorial,\" {new_york}, 9"
}

test "a book isn't the article of the same name" {
  article = "Ann Ames, \"Rome,\" AHR 9 (1990)"
  expect last(["Ann Ames, *Rome* (1990), 4.", "{article}: 9.", "Ibid."]) == "{article}, 9"
}
