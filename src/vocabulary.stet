// The words that give a note's structure away. Each is in lower case, with no accents or period.

fn word_set(words: Str) -> Set<Text> {
  var set = Set<Text>()
  for word in words.words() { set.add(word) }
  set
}

// The words for a leaf of a document. Each is one before a number, but most mean other things too,
// so the columns say where else it's trusted.
// - `is_marker`: it can begin a place after any citation. "Folios" and "m." are common in prose, so
//   they're only read where an earlier leaf would be inherited, or after a date in figures. A
//   clipped word is a marker only where Passage.is_clipped_leaf says so.
// - `shows_page`: with a number, it shows that there's a page anywhere in a clause. "f." and "ff."
//   don't, since they can also mean "and following".
// - `awaits_number`: a line that ends with it leads up to a number on the next line. "45 ff." and
//   "p.m." can end a note, and "mm." can be a length, which notes.stet looks at more closely. Like
//   "vols." and "nos.", "fols." isn't among the few words that are watched for there.
pub table LeafWord | spelling: Spelling | is_marker: Bool | shows_page: Bool | awaits_number: Bool {
  folio            | :whole             | true            | true             | false
  folios           | :whole             | false           | false            | false
  fol              | :abbreviated       | true            | true             | true
  fols             | :abbreviated       | true            | true             | false
  ff               | :abbreviated       | true            | false            | false
  fo               | :clipped           | false           | false            | true
  fos              | :clipped           | false           | false            | true
  mm               | :clipped           | false           | false            | false
  f                | :letter            | true            | false            | false
  m                | :letter            | false           | false            | false
}

pub type Spelling =
  | whole
  | abbreviated  // Its period never ends a sentence.
  | clipped      // It's read as "fol." is before a number. Elsewhere, it can end a sentence.
  | letter       // With a capital, it's an initial or part of a shelf mark.

pub fn leaf_word(word: Str) -> LeafWord? { LeafWord.from_name(word) }

fn leaf_words(fits: fn(LeafWord) -> Bool) -> Set<Text> {
  word_set(LeafWord.all.filter(fits).map(word => word.name).join(" "))
}

// A period after one of these doesn't end a sentence.
pub const abbreviations = leaf_words(word => word.spelling == :abbreviated).union(word_set("""
  ibid ib id ead iid op cit loc cf al ed eds edn trans tr rev repr comp
  pp vol vols bd no nos nn fn chap chaps ch chs sec sect bk pt col cols para paras ll
  fig figs pl app doc esp ser suppl ms mss diss ph univ co inc ltd jr sr st mr mrs dr vs
  jan feb mar apr aug sept oct nov dec
  """))

pub const volume_markers = word_set("vol vols volume bd")
pub const page_markers = word_set("p pp page pages")

// These come before a number, and say what it counts if that isn't pages.
pub const division_markers = leaf_words(word => word.is_marker).union(word_set("""
  n nn note notes chap chaps ch chs chapter chapters sec sect section § ¶ para paras col cols l ll
  line lines bk book pt part fig figs figure table pl plate no nos doc app appendix
  """))

// These can come between the numbers of a list of pages, or after the last one.
pub const page_joiners = word_set("and & at n nn f ff § ¶")

// These say where in a work to look, with no number.
pub const unnumbered_places = word_set("passim preface foreword introduction epilogue")

// These lead from a citation back into commentary, or on to the next citation.
pub const connectives = word_set("""
  and but or for on where which who whose while whereas although though with see cf compare
  quoted quoting cited citing emphasis italics my is are was were has have argues notes also
  """)

// After a shorthand and a comma, these open commentary and name no place. README.md lists them.
pub const commentary_openers = word_set("""
  also although and are argues as because but cf cited citing compare emphasis for has have is
  italics my on or quoted quoting since though unlike was were when where whereas which while who
  whose with
  """)

// Higher ones are rare in a citation, and c. means circa.
pub const roman_numerals = small_roman_numerals()

fn small_roman_numerals() -> Set<Text> {
  var numerals = Set<Text>()
  for tens in ",x,xx,xxx,xl,l,lx,lxx,lxxx".split(',') {
    for units in ",i,ii,iii,iv,v,vi,vii,viii,ix".split(',') { numerals.add("{tens}{units}") }
  }

  numerals.swap_remove("")
  numerals
}

// These announce a citation, wherever they are in a sentence.
pub const signals = word_set("see cf compare contra quoted quoting cited citing")

// These can come between the start of a clause and a citation, as in "and also, e.g.,".
pub const fillers = word_set("and but also e g generally especially esp")

// These can as well, but only after a signal, as in "quoted in" or "see, for example,".
pub const fillers_after_signal = word_set("in by from with for example instance however further")

// These often begin a sentence, and aren't names however they're capitalized.
pub const common_words = word_set("""
  a an the this that these those he she it we they his her its their our my i there here some
  many most both all one see cf compare also but contra and or in on at by for from to of with as
  if when where while whereas although though since because after before during like unlike
  following according against among quoted cited however moreover nevertheless nonetheless thus
  hence therefore indeed instead likewise similarly later earlier afterward afterwards meanwhile
  then now still yet so again first second third finally recently elsewhere today unfortunately
  interestingly significantly curiously ironically naturally conversely consequently furthermore
  note notes ibid ibidem idem eadem op loc supra infra above below
  """)

// These are part of a name, though they're often in lower case.
pub const name_particles =
  word_set("de del della den der des di da dos du la le van von ten ter zu bin ibn al el y")

// A name goes on after one of these, though it has a period.
pub const name_prefixes = word_set("st mr mrs dr rev univ")

// In a bibliography, the period after one of these is inside a name, and not between two parts.
pub const clipped_words =
  word_set("calif conn chas geo jas thos wm bros pub publ assn soc inst dept govt capt lt prof mt")

// A part of an entry that has one of these is more likely an edition or a series than a title.
pub const series_words = word_set("by edition series ser classics monographs library")

pub const editor_roles = word_set("ed eds editor editors trans tr comp")

// A title leaves these in lower case, and a shortened title may leave them out.
pub const minor_words = word_set("""
  a an the and or of in on at to for from by with as into
  le la les un une de du des et der die das und von il el los las y
  """)

// These begin the words that refer back to an earlier citation.
pub const back_references = word_set("ibid ibidem op loc supra infra")

pub const months = word_set("""
  january february march april may june july august september october november december
  jan feb mar apr jun jul aug sep sept oct nov dec spring summer autumn fall winter
  """)

// These can begin one of a publication's details, as in "edited by" or "new ed.".
pub const detail_words = word_set(
  "in edited translated revised new second third ed eds edn trans vol unpublished paper forthcoming"
)

// A clause that begins with one of these names an unpublished source.
pub const source_openers = word_set("letter interview personal email e-mail conversation telegram")

// With a number after it, one of these is part of an archive's shelf mark.
pub const shelf_words = word_set("box folder file reel carton ms mss")

// These number a work's pages too, though they aren't read as a locator's.
pub const unread_page_markers = word_set("pg pag sig sigs")

// These can come between a shorthand and its page.
pub const page_leads = word_set("at esp especially here e g see above supra")

// A page after one of these is no longer that of the shorthand before it.
pub const citation_leads = word_set("""
  and but or also cf compare contra quoted quoting cited citing
  ibid ibidem ib id idem ead eadem op loc
  """)
