// Shows the byline's wording and role, and then what's left.
fn shown(entry: Str, has_middle_name: Bool = false) -> Text {
  passage = Passage(entry)
  byline = read(passage, has_middle_name) else return "none"
  "{byline.wording}{byline.role} | {passage.wording(byline.end, passage.size())}"
}

test "a name that's given surname first is turned round" {
  (written, turned) = each(
    ("Bloch, Marc.", "Marc Bloch"),
    ("Thompson, E. P.", "E. P. Thompson"),
    ("Thompson, E.P.", "E.P. Thompson"),
    ("Kuhn, Thomas S.", "Thomas S. Kuhn"),
    ("Sartre, J.-P.", "J.-P. Sartre"),
    ("Assmann, Jan.", "Jan Assmann"),
    ("Vries, Jan de.", "Jan de Vries"),
    ("Hayek, F. A. von.", "F. A. von Hayek"),
    ("Le Roy Ladurie, Emmanuel.", "Emmanuel Le Roy Ladurie"),
    ("St. John, Henry.", "Henry St. John"),
    ("Gates, Henry Louis, Jr.", "Henry Louis Gates, Jr."),
    ("Gates, Henry L. Jr.", "Henry L. Gates Jr."),
    ("Gates, Henry Jr.", "Henry Gates Jr."),
    ("Bell, Bo, III.", "Bo Bell III"),
    ("Hobsbawm, E. J., and George Rudé.", "E. J. Hobsbawm and George Rudé"),
    ("Rudé, George & E. J. Hobsbawm.", "George Rudé & E. J. Hobsbawm"),
    ("Hobsbawm, E. J., and Rudé, G.", "E. J. Hobsbawm and G. Rudé"),
    ("Ames, Ann, Bo Bell, and Cy A. Cole.", "Ann Ames, Bo Bell, and Cy A. Cole"),
    ("Hay, Douglas, et al.", "Douglas Hay et al."),
    ("Clark, Peter, and Paul Slack, eds.", "Peter Clark and Paul Slack, eds."),
    ("Bell, B. (ed.).", "B. Bell (ed.)"),
    ("Bell, Bo, ed. and trans.", "Bo Bell, ed. and trans."),
    ("Plato.", "Plato"),
    ("Gregory of Tours.", "Gregory of Tours"),
    ("E. P. Thompson.", "E. P. Thompson"),
  )
  title = each("Rome", "A History", "The Making", "\"Time.\"", "*Rome*", "De officiis")
  expect shown("{written} {title}") == "{turned} | {title}"
  expect read(Passage("{written} {title}"))?.authors?.wording
    == turned.cut_text(", ed").0.trim_suffix(" (ed.)")
}

test "a name after the initials is only taken if it's asked for" {
  entry = "Woodward, C. Vann. Origins"
  expect shown(entry) == "C. Woodward | Vann. Origins"
  expect shown(entry, has_middle_name: true) == "C. Vann Woodward | Origins"
}

test "a byline ends with a period, and a list of names has its and" {
  expect shown(each("Bloch, Marc, Feudal Society.", "Bloch, Marc (1961)", "The Times. Rome"))
    == "none"
}
