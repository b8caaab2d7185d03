// Picks the sentence around a link, for a linked-from section to quote.
import unicode
import ./syntax { space }

// A note that's one long run of links would otherwise be copied whole into each of them.
const max_bytes_each_side = 200

const abbreviations: List<Text> = [
  "cf", "dr", "e.g", "fig", "i.e", "mr", "mrs", "ms", "prof", "st", "vs",
]

const edges = ascii_set(" \t\r\n|")

fn is_closer(c: Char) -> Bool { c is '"' | '\'' | ')' | '’' | '”' | '»' | '」' }

fn ends_in_abbreviation(text: Str) -> Bool {
  (_, word) = unicode.split_suffix_where(text, c => unicode.is_letter(c) or c == '.')
  is_initial = word.char_count() == 1 and word.chars.all(unicode.is_upper)
  is_initial or abbreviations.has(word.lower_ascii())
}

// If the character at `at` ends a sentence, returns the position after it and any closing quotes.
fn sentence_end(text: Str, at: Int, c: Char) -> Int? {
  if c is not '.' | '!' | '?' | '。' | '！' | '？' { return none }
  (_, rest) = unicode.split_prefix_where(text[at + c.utf8_size()..], is_closer)
  if c is '.' | '!' | '?' {
    (gap, following) = unicode.split_prefix_where(rest, next => next.is_space())
    if gap.is_empty() and not rest.is_empty() { return none }
    if not gap.has('\n') and following.first_chars(1).chars.any(unicode.is_lower) { return none }
    if c == '.' and ends_in_abbreviation(text[..at]) { return none }
  }

  text.size - rest.size
}

fn lead_in(text: Str, start: Int) -> Text {
  window = text[..start].last_bytes(max_bytes_each_side)
  from = start - window.size
  for (offset, c) in unicode.char_indices(window).list().reversed() {
    if sentence_end(text, from + offset, c) is some(end) and end <= start {
      return text[end..start]
    }
  }

  if from == 0 { window } else { "…" + (window.cut_in(space).1 else window) }
}

fn lead_out(text: Str, start: Int, end: Int) -> Text {
  // The link's own words may end the sentence.
  (words, _) = unicode.split_suffix_where(text[start..end], is_closer)
  if words.char_list().last() is some(c)
      and sentence_end(text, start + words.size - c.utf8_size(), c) is some(stop) {
    return text[end..stop]
  }

  window = text[end..].first_bytes(max_bytes_each_side)
  for (offset, c) in unicode.char_indices(window) {
    if sentence_end(text, end + offset, c) is some(stop) { return text[end..stop] }
  }

  if end + window.size == text.size { return window }
  (whole_words, _) = window.cut_last(' ')
  "{whole_words}…"
}

// Returns the sentence that has `start..end` in it, on one line. It's never empty, since an entry
// with no sentence is taken for a line that the user typed.
pub fn sentence(text: Str, start: Int, end: Int) -> Text {
  claim not result.is_empty()

  whole = lead_in(text, start) + text[start..end] + lead_out(text, start, end)
  line = whole.trim_chars(edges).words().list().join(" ")
  if line.is_empty() { "…" } else { line }
}

// Escapes what Markdown would take for a link, a tag or other markup, in the middle of a line.
pub fn escaped(text: Str) -> Text {
  var out = "", previous = ' '
  for (at, c) in unicode.char_indices(text) {
    is_markup = match c {
      '\\' | '`' | '*' | '[' | ']' | '<' | '~' | '$' => true
      '#' => previous == ' '
      '=' | '%' => previous == c
      '_' => not (unicode.is_letter(previous)
        and text.get(at + 1) is some(next)
        and next.is_letter())
      else => false
    }

    if is_markup { out.push('\\') }
    out.push_char(c)
    previous = c
  }

  out
}

// Says whether `escaped` could have returned the text.
pub fn is_escaped(text: Str) -> Bool { escaped(syntax.unescaped(text)) == text }

fn around_mars(text: Str) -> Text {
  start = text.cut_text("Mars").0.size
  sentence(text, start, start + 4)
}

test "one sentence is picked" {
  expect around_mars("One. \"Two?\" We saw\n  Mars (at last!) Four.") == "We saw Mars (at last!)"
  expect around_mars("一。去Mars了。三") == "去Mars了。"
  expect around_mars("| Mars | red |") == "Mars | red"
}

test "not every period ends a sentence" {
  text = "Dr. J. Smith saw 1.5 moons, e.g. Phobos, etc. near Mars."
  expect around_mars("First. {text} Last.") == text
}

test "a very long sentence is cut between words" {
  expect around_mars("{"abcdef ".repeat(99)}Mars{" abcdef".repeat(99)}")
    == "…{"abcdef ".repeat(28)}Mars{" abcdef".repeat(28)}…"
}

expect escaped("[[a]] #b C# _c_ d_e <f> ==") == `\[\[a\]\] \#b C# \_c\_ d_e \<f> =\=`

test "escaped text is told from typed markup" (text: Text) {
  expect is_escaped(escaped(text))
  expect not is_escaped("{escaped(text)} {each("*a*", "[a]", "`a`", "#a", `\a`)}")
}
