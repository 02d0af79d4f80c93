fn authors_in(text: Str) -> Authors {
  (authors, _) = read(Passage(text), 0, starts_clause: true) else panic("no authors in {text}")
  authors
}

fn surnames(text: Str) -> Text { authors_in(text).names.map(name => name.surname).join(" ") }
fn agree(a: Str, b: Str) -> Bool { authors_in(a).agrees_with(authors_in(b)) }

test "the authors end where the title begins" {
  wording = each(
    "E. P. Thompson",
    "Thompson, E. P.",
    "Simone de Beauvoir",
    "J.-P. Sartre",
    "A J Ayer",
    "Gregory of Tours",
    "Martin Luther King, Jr.",
    "Karl Marx and Friedrich Engels",
    "Ann Ames, Bo Bell, and Cy Cole",
    "Peter Evans et al.",
  )
  expect authors_in("{wording}, The Title (London, 1963)").wording == wording
}

test "given names can follow the surname" {
  expect authors_in("Bloch, Marc, *La société*").wording == "Bloch, Marc"
  expect authors_in("Thompson, Edward P., The Making").wording == "Thompson, Edward P."
  expect authors_in("Bloch, Société, *op. cit.*").wording == "Bloch"
}

test "a title with `and` in it isn't a list of authors" {
  expect surnames("Tolstoy, War and Peace, 45") == "tolstoy"
  expect surnames("Tolstoy, War and Peace, Moscow, 1869") == "tolstoy"
  expect surnames("Jared Diamond, Guns, Germs, and Steel (New York, 1997)") == "diamond"
  expect surnames("Ames, Bell, and Cole, *Essays*, 4") == "ames bell cole"
}

test "the first word of a sentence isn't a name" {
  expect read(Passage(each("However, Smith", "See Smith", "*Smith*")), 0, true) is none
}

test "a name agrees with its shorter forms" {
  expect agree("Edward Palmer Thompson", each("Thompson", "E. Thompson", "THOMPSON, E. P., X"))
  expect agree("Simone de Beauvoir", each("Beauvoir", "de Beauvoir"))
  expect agree("Jean-Paul Sartre", "J.-P. Sartre")
  expect agree("Martin Luther King Jr.", "King")
  expect agree("Ann Ames, Bo Bell, and Cy Cole, *X*", "Ames et al.")
}

test "different people don't agree" {
  expect not agree("Edward Thompson", each("Dorothy Thompson", "D. Thompson", "Thomson"))
  expect not agree("Department of Health", "Department of Labor")
  expect not agree("Marx and Engels", each("Marx", "Engels", "Marx and Lenin"))
  expect not agree("Marx", "Marx et al.")
}
