// Breaks a note into words and punctuation, and works out its italics, quotations and parentheses.
import text_search
import unicode
import ./vocabulary

pub type Kind =
  | word
  | comma
  | colon
  | dash
  | stop         // The end of a sentence, or a semicolon.
  | parenthesis  // An opening one, or an opening square bracket.
  | quote        // An opening quotation mark that's closed later.
  | closer       // The end of a parenthesis or a quotation.
  | symbol
  | edge  // Before the first token or after the last.

// What a token has been found to be, after it was taken for part of a place.
pub type PastPlace = lead_in | second_citation

data Token {
  kind: Kind,
  start: Int,  // The marks around italics count as part of the first and the last token in them.
  end: Int,
  key: Text,  // For comparing: in lower case, with no accents and no final period.
  is_capitalized: Bool = false,
  is_abbreviated: Bool = false,
  is_italic: Bool = false,
  is_high_page: Bool = false,  // It looks like a year, but has been found to be a page.
  past_place: PastPlace? = none,
  closer: Int? = none,  // For a parenthesis or a quote, the token that closes it.
}

// One of the bibliography's abbreviations where it stands in a note. It ends before the token
// `end`.
pub data Mention { spelling: Text, end: Int }

// A note and its tokens. Its methods take any position, so a parser can look ahead freely.
pub type Passage { text: Str, tokens: List<Token>, mentions: Map<Int, Mention> = Map() }

pub fn Passage.size(self) -> Int { @tokens.size }
pub fn Passage.kind(self, at: Int) -> Kind { @tokens.get(at)?.kind else :edge }
pub fn Passage.key(self, at: Int) -> Str { (@tokens.get(at) else return "").key }
pub fn Passage.is_capitalized(self, at: Int) -> Bool { @tokens.get(at)?.is_capitalized == true }
pub fn Passage.is_abbreviated(self, at: Int) -> Bool { @tokens.get(at)?.is_abbreviated == true }
pub fn Passage.is_italic(self, at: Int) -> Bool { @tokens.get(at)?.is_italic == true }
pub fn Passage.is_high_page(self, at: Int) -> Bool { @tokens.get(at)?.is_high_page == true }
pub fn Passage.closer(self, at: Int) -> Int? { (try @tokens.get(at)).closer }
pub fn Passage.is_number(self, at: Int) -> Bool { @key(at).get(0) is some('0'..='9') }

pub fn Passage.is_lower_case(self, at: Int) -> Bool {
  @kind(at) == :word and not @is_capitalized(at) and not @is_number(at)
}

// Says whether this is a "fo.", "fos." or "mm." before a number.
pub fn Passage.is_clipped_leaf(self, at: Int) -> Bool {
  @is_abbreviated(at)
    and @kind(at + 1) == :word
    and vocabulary.leaf_word(@key(at))?.spelling == :clipped
}

pub fn Passage.mark_as_page(edit self, at: Int) { @tokens[at].is_high_page = true }

pub fn Passage.abbreviation_at(self, at: Int) -> Mention? { @mentions.get(at) }

pub fn Passage.mark_abbreviation(edit self, at: Int, take mention: Mention) {
  @mentions[at] = mention
}

pub fn Passage.unmark_abbreviation(edit self, at: Int) {
  require @abbreviation_at(at) is not none

  _ = @mentions.swap_remove(at)
}

// The comma is then read as a semicolon would be.
pub fn Passage.mark_as_stop(edit self, comma: Int) {
  require @kind(comma) == :comma

  @tokens[comma].kind = :stop
}

// The tokens from..start lead up to the citation that begins at `start`.
pub fn Passage.mark_second_citation(edit self, from: Int, start: Int) {
  require not @is_past_place(start)

  for edit token in @tokens[from..start] { token.past_place = :lead_in }
  @tokens[start].past_place = :second_citation
}

pub fn Passage.past_place(self, at: Int) -> PastPlace? { (try @tokens.get(at)).past_place }
pub fn Passage.is_past_place(self, at: Int) -> Bool { @past_place(at) is not none }

// The byte offsets of a token in the note.
pub fn Passage.start(self, at: Int) -> Int { @tokens[at].start }
pub fn Passage.end(self, at: Int) -> Int { @tokens[at].end }

// Returns the tokens from..to as they were written, on one line.
pub fn Passage.wording(self, from: Int, to: Int) -> Text {
  if from == to { return "" }
  unicode.words(@text[@start(from)..@end(to - 1)]).join(" ")
}

// Says whether the next token is inside the same italics as this one.
pub fn Passage.continues_italics(self, at: Int) -> Bool {
  @is_italic(at) and not italics_marks.has(@text[@end(at) - 1])
}

pub fn Passage.follows_blank_line(self, at: Int) -> Bool {
  0 < at < @size() and @text[@end(at - 1)..@start(at)].count("\n") > 1
}

pub fn Passage.skip_comma(self, at: Int) -> Int {
  if @kind(at) == :comma { at + 1 } else { at }
}

// Returns the position after the "———" or "---" that begins here, which can stand for an author.
pub fn Passage.skip_long_dash(self, at: Int) -> Int? {
  var end = at
  while @kind(end) == :dash { end += 1 }
  if end - at >= 2 or @key(at) is "⸺" | "⸻" { end } else { none }
}

// Returns the position after this token, or after the whole parenthesis or quotation that it opens.
pub fn Passage.skip_group(self, at: Int) -> Int { (@closer(at) else at) + 1 }

pub fn Passage.new(text: Str) -> Passage {
  var lexer = Lexer { text }
  while text[lexer.at..].chars.first() is some(next) { lexer.read(next) }
  Passage { text, tokens: take lexer.tokens }
}

type OpenItalics { offset: Int, first_token: Int }

type Lexer {
  text: Str,
  at: Int = 0,
  tokens: List<Token> = [],
  italics: OpenItalics? = none,
  parentheses: List<Int> = [],  // These three hold the tokens that are waiting to be closed.
  double_quote: Int? = none,
  single_quote: Int? = none,
}

fn Lexer.read(edit self, next: Char) {
  match next {
    '*' | '_' => @read_italics_mark()
    ',' => @add(:comma, next)
    ':' => @add(:colon, next)
    '.' | ';' | '?' | '!' => @add(:stop, next)
    '-' | '‐' | '‑' | '‒' | '–' | '—' | '−' | '⸺' | '⸻' => @read_dash(next)
    '(' | '[' => {
      @parentheses.push(@tokens.size)
      @add(:parenthesis, next)
    }
    ')' | ']' => {
      if @parentheses.pop() is some(opener) { @tokens[opener].closer = @tokens.size }
      @add(:closer, next)
    }
    '"' | '“' | '”' | '„' | '«' | '»' => { @double_quote = @read_quote(next, @double_quote) }
    '\'' | '‘' | '’' => @single_quote = @read_quote(next, @single_quote)
    else => if is_word_char(next) {
      @read_word(next)
    } else if next.is_space() {
      @at += next.utf8_size()
    } else {
      @add(:symbol, next)
    }
  }
}

fn Lexer.add(edit self, kind: Kind, mark: Char) {
  end = @at + mark.utf8_size()
  @tokens.push(Token { kind, start: @at, end, key: "{mark}" })
  @at = end
}

// Markdown writes the dash of "46–48" as two hyphens.
fn Lexer.read_dash(edit self, mark: Char) {
  is_double = is_word_char(@char_before())
    and @text[@at..].starts_with("--")
    and is_word_char(@char_at(@at + 2))
  if not is_double { return @add(:dash, mark) }

  @tokens.push(Token { kind: :dash, start: @at, end: @at + 2, key: "–" })
  @at += 2
}

fn Lexer.char_at(self, offset: Int) -> Char { @text[offset..].chars.first() else ' ' }

fn Lexer.char_before(self) -> Char {
  var before = @text[..@at]
  before.next_back() else ' '
}

const italics_marks = ascii_set("*_")

pub fn without_italics(wording: Str) -> Text { wording.replace("*", "").replace("_", "") }

fn Lexer.read_italics_mark(edit self) {
  var end = @text.skip(@at, italics_marks)
  if @italics is some(open) and not @char_before().is_space() {
    // In "*Ibid*.", the abbreviation's period is outside the italics.
    is_cut_off = @char_at(end) == '.'
      and @char_before() != '.'
      and (vocabulary.abbreviations.has(@tokens[@tokens.size - 1].key) or @clips_leaf(end))
    if is_cut_off {
      @tokens[@tokens.size - 1].is_abbreviated = true
      end += 1
    }

    for edit token in @tokens[open.first_token..] { token.is_italic = true }
    @tokens[open.first_token].start = open.offset
    @tokens[@tokens.size - 1].end = end
    @italics = none
  } else if not @char_at(end).is_space() and not is_word_char(@char_before()) {
    @italics = OpenItalics { offset: @at, first_token: @tokens.size }
  }

  @at = end
}

// Takes the quotation of this sort that's open, and returns the one that's open afterward. A mark
// stays a mere symbol until it's closed, since it may be an apostrophe.
fn Lexer.read_quote(edit self, mark: Char, open: Int?) -> Int? {
  position = @tokens.size
  before = @char_before()
  @add(:symbol, mark)

  follows_gap = before.is_space() or before is '(' | '[' | '—'
  if follows_gap and mark is not '’' | '”' and (mark != '»' or open is none) { return position }

  opener = try open
  rest = @text[@at..]
  is_possessive = mark is '\'' | '’'
    and before == 's'
    and is_word_char(rest.trim_start().chars.first() else ' ')
    and not rest.starts_with(" in ")
  if is_possessive { return opener }

  @tokens[opener].kind = :quote
  @tokens[opener].closer = position
  @tokens[position].kind = :closer
  none
}

fn is_word_char(c: Char) -> Bool {
  unicode.is_letter(c) or c.is_digit() or unicode.category(c).label.starts_with("M")
}

fn Lexer.read_word(edit self, first: Char) {
  start = @at
  @at = @end_of_address() else @end_of_word()
  key = text_search.fold(@text[start..@at]).replace("’", "'")
  is_capitalized = unicode.is_upper(first) or (unicode.is_letter(first) and not has_case(first))
  @tokens.push(Token { kind: :word, start, end: @at, key, is_capitalized })

  last = @tokens.size - 1
  if @char_at(@at) == '.' and (@is_abbreviation(@tokens[last].key, first) or @clips_leaf(@at)) {
    @at += 1
    @tokens[last].end = @at
    @tokens[last].is_abbreviated = true
  }
}

fn has_case(letter: Char) -> Bool { unicode.is_upper(letter) or unicode.is_lower(letter) }

const closing_punctuation = ascii_set(".,;:)]>\"'*")

// A web address is one word, whatever punctuation it has inside.
fn Lexer.end_of_address(self) -> Int? {
  rest = @text[@at..]
  if not ["http://", "https://", "www."].any(prefix => rest.starts_with(prefix)) { return none }

  (address, _) = unicode.split_prefix_where(rest, c => not c.is_space())
  @at + address.trim_end_chars(closing_punctuation).size
}

// O'Brien, Lévi-Strauss and 3.2 are one word each, but 45-47 is two.
fn Lexer.end_of_word(self) -> Int {
  var end = @at, last = ' '
  loop {
    next = @char_at(end)
    if end == @text.size { return end }

    after = @char_at(end + next.utf8_size())
    joins = match next {
      '\'' | '’' => unicode.is_letter(after)
      '-' => unicode.is_letter(last) and unicode.is_letter(after)
      '.' => last.is_digit() and after.is_digit()
      else => is_word_char(next)
    }

    if not joins { return end }

    last = next
    end += next.utf8_size()
  }
}

// Says whether the period that comes next belongs to the word, and so doesn't end a sentence.
fn Lexer.is_abbreviation(self, key: Str, first: Char) -> Bool {
  is_initial = key.char_count() == 1 and has_case(first)
  if is_initial or vocabulary.abbreviations.has(key) { return true }

  following = @text[@at + 1..].trim_start_chars(italics_marks)
  if key == "art" and following.trim_start().starts_with("cit") { return true }

  is_numbered = first.is_digit() or key.chars.get(1) is some('0'..='9')  // As in 14 or A14.
  following.starts_with(",") and not is_numbered
}

// Says whether the period at this offset, just after the last token, is that of "fo. 3".
fn Lexer.clips_leaf(self, period: Int) -> Bool {
  word = @tokens[@tokens.size - 1]
  if vocabulary.leaf_word(word.key)?.spelling != :clipped { return false }

  (_, following) =
    unicode.split_prefix_where(@text[period + 1..], c => c.is_space() or c is '*' | '_')
  (number, rest) = unicode.split_prefix_where(following, is_word_char)
  if number.get(0) is not some('0'..='9') and not vocabulary.roman_numerals.has(number) {
    return false
  }

  // "FO." is the Foreign Office, and "Dario Fo." is a name.
  if @text[word.start..period].char_list().count(c => unicode.is_upper(c)) > 1 { return false }

  before = @tokens.get(@tokens.size - 2) else return true
  if word.is_capitalized { return not before.is_capitalized or before.is_abbreviated }

  follows_number = before.key.to_float() is not none and not @text[..before.start].ends_with("/")
  not (word.key == "mm" and follows_number and follows_length(number, rest))
}

// Says whether this number and the text after it are like those of "30 mm. x 20 mm." or "30 mm. 40
// copies survive", and not those of "roll 30 mm. 4 and 5".
fn follows_length(number: Str, rest: Str) -> Bool {
  if number == "x" { return true }

  next = rest.words().first() else return false
  next[0] is 'a'..='z' and next is not "and" | "to" and not next.starts_with("ff")
}
