// The words that give a note's structure away. Each is in lower case, with no accents or period.

fn word_set(words: Str) -> Set<Text> {
  var set = Set<Text>()
  for word in words.words() { set.add(word) }
  set
}

// A period after one of these doesn't end a sentence.
pub const abbreviations = word_set("""
  ibid ib id ead iid op cit loc art cf al ed eds edn trans tr rev repr comp
  pp vol vols bd no nos nn fol fols ff chap chaps ch chs sec sect bk pt col cols para paras ll
  fig figs pl app doc esp ser suppl ms mss diss ph univ co inc ltd jr sr st mr mrs dr vs
  jan feb mar apr aug sept oct nov dec
  """)
