fn reading_of(text: Str) -> Reading? {
  passage = Passage(text)
  read(passage, try titles.read(passage, 0))
}

fn work(text: Str) -> Work {
  Work { authors: none, publication: (reading_of(text) else panic("not a work")).publication }
}

test "a publication ends with its date" {
  wording = each(
    "The Making (London: Gollancz, 1963)",
    "*The Making*, 2nd ed. (London, 1963; repr. 1980)",
    "The Making, London, 1963",
    "The Making. Chicago: University of Chicago Press, 1963",
    "Essays, ed. Ann Ames, Bo Bell, and Cy Cole, 3 vols. (Oxford, 1901–4)",
    "Essays (London, n.d.)",
    "\"Gender,\" American Historical Review 91, no. 5 (December 1986)",
    "\"Gender,\" Am. Hist. Rev. 91 (1986)",
    "'Time', Past and Present, xxxviii (1967)",
    "'Time', in Ann Ames (ed.), *Essays* (Oxford, 1990)",
    "'Privacy' (2005) 64 CLJ",
    "“Strike Ends,” *New York Times*, May 5, 1990",
  )
  expect work("{wording} 45.").wording() == wording
}

test "a date that belongs to something else doesn't make a full citation" {
  text = each(
    "Making, 45, Hill, World (London, 1972)",
    "*Making*, and Hill, *World* (London, 1972)",
    "Making. Hill, World (London, 1972)",
    "*Making*, which came out in May 1963",
    "Making (see Hill, World, 1972)",
  )
  expect reading_of(text) is none
}

test "a volume isn't part of the work" {
  text = "Decline and Fall, vol. 2 (London, 1781)"
  expect work(text).wording() == "Decline and Fall (London, 1781)"
  expect reading_of(text)?.locator.volume == "2"
}

test "a work is the same with fewer details, but not with other ones" {
  first = work("Rome: A History (London: Cape, 1963)")
  expect first.is_same_as(work(each("*Rome* (1963)", "Rome, London, 1963")))
  expect not first.is_same_as(work(each("Rome (London, 1968)", "Rome: A Guide (1963)")))
  expect not first.is_same_as(work("Rome and Greece (London: Cape, 1963)"))
}
