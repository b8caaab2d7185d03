// Splits visible text into words and symbols. A mention has to start and end where they do.
import unicode
import ./syntax

// `key` is the same for spellings that differ only in case or in how they were typed.
pub data Token { start: Int, end: Int, key: Text, follows_space: Bool }

pub fn is_word_char(c: Char) -> Bool {
  if Int(c) < 0x80 { return c is 'a'..='z' | 'A'..='Z' | '0'..='9' | '_' }
  unicode.category(c).label[0] is 'L' | 'M' | 'N'
}

// Chinese and Japanese have no spaces, so a name in them can start at any of these characters.
fn stands_alone(c: Char) -> Bool { Int(c) >= 0x80 and unicode.script(c) is :han | :hiragana }

fn is_word_part(c: Char?) -> Bool {
  c is some(char) and is_word_char(char) and not stands_alone(char)
}

// What a reader sees as one character: `base`, with any marks and joined emoji after it. `base_end`
// and `end` are positions in the text.
data Glyph { base: Char, base_end: Int, end: Int }

fn glyph_at(text: Str, at: Int) -> Glyph? {
  (c, size) = try text.bytes.decode_char(at)
  if c == '&' and syntax.reference(text, at) is some(reference) {
    base = reference.text.char_list()[0]
    return Glyph { base: plain(base), base_end: reference.end, end: reference.end }
  }

  is_simple = size == 1 and text.get(at + 1) is none | some(0..=0x7f)
  whole = if is_simple { 1 } else { unicode.first_graphemes(text[at..], 1).size }
  Glyph { base: plain(c), base_end: at + size, end: at + whole }
}

table plain(c: Char) -> Char {
  '’'                      => '\''
  '\u{2010}' or '\u{2011}' => '-'
  else                     => c
}

// A soft hyphen or a word joiner only says whether a line may break in the word.
fn is_unseen(c: Char) -> Bool { c is '\u{ad}' | '\u{2060}' }

// Words such as "Node.js", "e-mail", "don't" and "C++" are whole. In "Mars's", "Mars" is.
fn continues_word(text: Str, glyph: Glyph) -> Bool {
  match glyph.base {
    '+' | '#' => true
    '-' | '.' | '/' | '@' | '&' | '\\' => is_word_part(glyph_at(text, glyph.end)?.base)
    '\'' => {
      next = glyph_at(text, glyph.end) else return false
      is_word_part(if next.base is 's' | 'S' { glyph_at(text, next.end)?.base } else { next.base })
    }
    else => is_word_part(glyph.base) or is_unseen(glyph.base)
  }
}

fn Glyph.add_to(self, edit word: Text, text: Str) {
  if not is_unseen(@base) or word.is_empty() { word.push_char(@base.lower_ascii()) }
  if @end > @base_end { word.add(text[@base_end..@end]) }
}

pub fn tokens(text: Str) -> List<Token> {
  var found = List<Token>(), at = 0, follows_space = false
  while glyph_at(text, at) is some(first) {
    start = at
    at = first.end
    if not first.base.is_space() {
      var word = ""
      first.add_to(edit word, text)
      is_word = is_word_part(first.base)
      while is_word and glyph_at(text, at) is some(next) and continues_word(text, next) {
        next.add_to(edit word, text)
        at = next.end
      }

      if not word.is_ascii() { word = unicode.name_key(word) }
      found.push(Token { start, end: at, key: word, follows_space })
    }

    follows_space = first.base.is_space()
  }

  found
}

// Returns what the token adds to a phrase's key.
pub fn Token.in_key(self, is_first: Bool) -> Text {
  if @follows_space and not is_first { " {@key}" } else { @key }
}

// Two names with the same key are the same name.
pub fn key(name: Str) -> Text {
  var phrase = ""
  for token in tokens(name) { phrase.add(token.in_key(phrase.is_empty())) }
  phrase
}

// Says of each letter that has a case whether it's a capital.
pub fn capitals(name: Str) -> List<Bool> {
  var found = List<Bool>(), at = 0
  while glyph_at(name, at) is some(glyph) {
    is_capital = unicode.is_upper(glyph.base)
    if is_capital or unicode.is_lower(glyph.base) { found.push(is_capital) }
    at = glyph.end
  }

  found
}

fn split(text: Str) -> Text { tokens(text).map(token => token.key).join("|") }

expect split("Node.js, e-mail don't C++ a_b. End.") == "node.js|,|e-mail|don't|c++|a_b|.|end|."
expect split("Mars’s 'moons' O'Shea") == "mars|'|s|'|moons|'|o'shea"
expect split("在北京用Rust") == "在|北|京|用|rust"
expect key(" CAFE\u{301}\u{a0}de\n  Flore! ") == "café de flore!"

const odd_chars = "aé s.'-1#北か👩🚀❤🇫🇷\u{301}\u{3099}\u{200d}\u{fe0f}\u{1f3fd}\u{20e3}".char_list()

fn odd_text(picks: [u8]) -> Text {
  picks.map(pick => "{odd_chars[Int(pick) % odd_chars.size]}").join("")
}

test "no token starts or ends inside what a reader sees as one character" (picks: List<u8>) {
  text = odd_text(picks)
  for token in tokens(text) {
    expect unicode.grapheme_start(text, token.start) == token.start
    expect token.end == text.size or unicode.grapheme_start(text, token.end) == token.end
  }
}

test "texts that look the same have the same tokens" {
  text = each("Mars's café", "がっこう 北京", "AT&T e-mail", "“Node.js” C++")
  expect split(unicode.nfd(text)) == split(text)
  expect split(text.replace("-", "\u{2011}").replace("a", "a\u{ad}")) == split(text)
  for (at, c) in unicode.char_indices(text) {
    expect split("{text[..at]}&#{Int(c)};{text[at + c.utf8_size()..]}") == split(text)
  }
}
