// Shows the title at the start of the text, with its style.
fn shown(text: Str) -> Text {
  passage = Passage(text)
  title = read(passage, 0) else return "none"
  "{title.style.name} {passage.wording(title.start, title.end)}"
}

fn keywords_in(text: Str) -> List<Text> {
  passage = Passage(text)
  keywords(passage, 0, passage.size())
}

fn shortens(short: Str, full: Str) -> Bool { is_shortening(keywords_in(short), keywords_in(full)) }

test "a marked title ends with its marks" {
  expect shown("“Gender: A Category,” AHR") == "quoted “Gender: A Category,”"
  expect shown("*Who Governs? A Study*, 4") == "italic *Who Governs? A Study*"
  expect shown(each("*op. cit.*", "*Ibid.*", "\"a scandal\"", "45")) == "none"
}

test "a plain title ends at whatever can't be part of it" {
  rest = each(", 45", " (London, 1963)", ", ed. Bo Bell", ", II, 4", ". So", " op. cit.", " p. 4")
  expect shown("The World of Work{rest}") == "capitalized The World of Work"
  expect shown("Making, and Hill, World") == "capitalized Making"
}

test "a plain title can have commas and years in it" {
  title = each("Guns, Germs, and Steel", "England, 1485–1603", "1984", "What Is History?")
  expect shown("{title} (London, 1990)") == "capitalized {title}"
}

expect shown("La société féodale, 4") == "sentence La société féodale"

test "a shortened title keeps some words, in order" {
  full = "The Making of the English Working Class"
  expect shortens(each("Making", "The Making", "English Working-Class", "*Eng., Class*"), full)
  expect not shortens(each("Class Making", "Make", "Making of Britain", "The"), full)
  expect shortens("Ecriture", "L’Écriture de l’histoire")
}
