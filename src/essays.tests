// An essay that's cited "in" a shorthand is a work of its own, in the book that the shorthand
// means.
import ./book
import ./examples { counted, customs, gender, last, making, numbered, riot, strike, world }

const albion = "Albion's Fatal Tree (London, 1975)"
const property = "Douglas Hay, \"Property,\" in {albion}"
const perspectives = "Peter Burke, ed., New Perspectives (Cambridge, 1991)"

test "an essay in ibid. is a work of its own, in the same book as the essay before it" {
  notes: List<Str> = [
    "{property}, 17.",
    "{riot} ibid., 65.",
    "Ibid., 70.",
    "Hay, \"Property,\" 25.",
    "Idem, \"Poaching,\" in ibid., 189.",
    "Linebaugh, \"Tyburn Riot,\" 71.",
  ]
  expect counted(notes) == [
    "1: {property}, 17",
    "2: {riot} {albion}, 65",
    "2: {riot} {albion}, 70",
    "1: {property}, 25",
    "3: Douglas Hay, \"Poaching,\" in {albion}, 189",
    "2: {riot} {albion}, 71",
  ]
}

test "an essay in a book that's been cited isn't counted for the book" {
  (women, body) = ("Joan Scott, \"Women's History,\" in", "Roy Porter, \"History of the Body,\" in")
  notes: List<Str> = [
    "{perspectives}, 3.",
    "{women} Burke, New Perspectives, 42.",
    "{body} ibid.",
    "Scott, \"Women's History,\" in ibid., 50.",
    "Burke, op. cit., 5.",
  ]
  expect counted(notes) == [
    "1: {perspectives}, 3",
    "2: {women} {perspectives}, 42",
    "3: {body} {perspectives}",
    "2: {women} {perspectives}, 50",
    "1: {perspectives}, 5",
  ]
}

test "an essay in an unresolved book adds no work" {
  notes: List<Str> = [
    "{perspectives}, 3.",
    "P.R.O., SP 16/451/57.",
    "{riot} ibid., 206.",
    "Linebaugh, op. cit., 210.",
  ]
  expect counted(notes)[2..]
    == ["after_unresolved: {riot} ibid., 206", "no_fit: Linebaugh, op. cit., 210"]
}

test "an essay's book can be given by any shorthand" {
  shorthand = each(
    "id. at 65",
    "*ibid.*, p. 65",
    "Thompson, op. cit., 65",
    "Thompson, loc. cit., 65",
    "Thompson, 65",
    "Customs in Common, 65",
    "*Customs*, 65",
    "CC, 65",
    "Thompson (n 1) 65",
    "Thompson, supra note 1, at 65",
    "supra note 1, at 65",
  )
  lead = each("", "As is shown by ")
  expect counted(["{customs} (hereafter CC).", "{lead}{riot} {shorthand}, and {world}."])[1..]
    == ["2: {riot} {customs}, 65", "3: {world}"]
}

test "an essay keeps the shorthand's volume, but not its page" {
  expect last(["{making}, 2:45.", "{riot} ibid."]) == "{riot} {making}, vol. 2"
  expect last(["{making}, 2:45.", "{riot} ibid., 3:9."]) == "{riot} {making}, vol. 3, 9"
  expect last(["{making}, 2:45.", "{riot} Thompson, Making, 9."]) == "{riot} {making}, 9"
  expect last(["Hay, \"Property,\" in Albion 17 (1975).", "{riot} id."]) == "{riot} Albion (1975)"
}

test "an essay is one work in its book, however that's written, and another in another book" {
  full = "{riot} New Perspectives, ed. P. Burke (Cambridge, 1991)"
  short = "Linebaugh, 'Tyburn Riot', in ibid., 9."
  expect counted([full, perspectives, short])[2] == "1: {full}, 9"
  expect counted([full, making, short])[2] == "3: Linebaugh, 'Tyburn Riot', in {making}, 9"
  expect counted([making, "{riot} ibid.", "{riot} {making}, 9."])[2] == "2: {riot} {making}, 9"
}

test "essays with the same title in two similar books are two works" {
  (one, two) = ("Bo Bell, Rome (York, 1990)", "Bo Bell, Rome and Greece (York, 1990)")
  expect counted([one, "{riot} ibid.", two, "{riot} ibid."])[3] == "4: {riot} {two}"

  volumes: List<Str> = ["{riot} Rome I (York, 1990)", "Al Ames, \"Troy,\" in Rome II (York, 1990)"]
  expect counted(volumes + ["{riot} ibid."])[2] == "3: {riot} Rome II (York, 1990)"
}

test "an essay that fits two in its book lists both" {
  (one, two) = ("Al Ames, \"Rome I,\" in", "Al Ames, \"Rome II,\" in")
  expect last([making, "{one} ibid.", "{two} ibid.", "Ames, \"Rome,\" in ibid., 9."])
    == "{one} {making}, 9 | {two} {making}, 9"
}

test "a book isn't the essay that it's named after" {
  essay = "E. P. Thompson, \"Customs in Common,\" in"
  expect counted([customs, "{essay} ibid., 9.", "{customs}, 4.", "{essay} {customs}."])[1..]
    == ["2: {essay} {customs}, 9", "1: {customs}, 4", "2: {essay} {customs}"]
}

test "an essay in an ambiguous book lists its candidates, and adds no work" {
  notes: List<Str> = [making, customs, "{riot} Thompson, op. cit., 9."]
  expect last(notes) == "{making}, 9 | {customs}, 9"
  expect book.read(numbered(notes)).works.size == 2
  expect last(notes + ["Idem, Whigs (London, 1975)."]) == "unresolved: no_author"
}

test "an essay can't be in an article" {
  article = each(gender, strike, "Bo Bell, Rome, 35 U. Chi. L. Rev. 1500 (1967)")
  expect counted([article, "{riot} ibid., 9.", "Linebaugh, op. cit."])[1..]
    == ["not_a_book: {riot} ibid., 9", "no_fit: Linebaugh, op. cit."]
  expect counted([gender, "{riot} ibid., 92 (1987): 14."])[1]
    == "other_work: {riot} ibid., 92 (1987): 14"
}

test "an essay by idem needs an author, and its book by idem is the essay's author's" {
  expect last(["*Domesday Book* (London, 1783).", "Idem, \"Kent,\" in ibid."])
    == "unresolved: no_author"
  expect last([customs, world, "Thompson, \"Time,\" in idem, Customs, 9."])
    == "Thompson, \"Time,\" in {customs}, 9"
}

test "a title in an earlier note is that note's work, if it fits" {
  expect last([gender, making, "Scott, \"Gender,\" in note 1 above, 9."]) == "{gender}, 9"
}

test "a full citation of an essay may begin like a shorthand" {
  book = each("Essays, vol. 2 (1990)", "Guns, Germs, and Steel (York, 1997)", "Am. Hist. (1986)")
  expect counted(["{riot} {book}, 9."]) == ["1: {riot} {book}, 9"]
}

test "an essay that's written in another form isn't counted for the one before it" {
  piece = each("\"The Tyburn Riot,\"", "Peter Linebaugh, The Tyburn Riot,", "Linebaugh, *Riot*")
  citation = "{piece} in {each("ibid., 65", "id. at 65", "Hay, op. cit., 65")}"
  expect counted([property, "See {citation}.", "Ibid."])[1..]
    == ["unreadable: {citation}", "after_unresolved: Ibid."]
}

test "words before \"in ibid.\" that name no other essay leave the ibid. its meaning" {
  expect last([making, "\"Letter to Hill,\" in ibid., 65."]) == "{making}, 65"
  lead = each("\"Property,\"", "He calls it \"The Bloody Code\"", "Blackstone, quoted")
  expect last([property, "{lead} in ibid., 65."]) == "{property}, 65"
}
