// Finds the pairs of marks that other dialects add to Markdown, and masks what's between them.
import ./inline { Role }
import ./ranges { BlockRange }
import ./survey { Ground, Survey }
import ./syntax

// A formula closes in its own block, which goes on as far as the closer. It's shown, since its
// marks may be only escaped brackets. The other kinds are hidden, as HTML comments are.
pub table Kind | opener: Str | closer: Str | is_formula: Bool {
  expression   | `{{`        | `}}`        | false
  statement    | `{%`        | `%}`        | false
  script       | "<%"        | "%>"        | false
  comment      | "%%"        | "%%"        | false
  inline_math  | `\(`        | `\)`        | true
  display_math | `\[`        | `\]`        | true
}

// `start..end` includes both marks.
data Pair { kind: Kind, start: Int, end: Int }

pub data Mask {
  // The text with filler for each hidden byte, so that no markup there can reach outside its pair.
  text: Text,
  // The most that each byte may be: one that's `:fixed` here can't be prose.
  limits: List<Role>,
  // The unmasked text's, since that's where a section's markers will be looked for.
  unclosed: Int?,
}

// Like the marks, it's punctuation that means nothing to Markdown.
const filler = ','

fn is_mark(text: [u8], ground: [Ground], at: Int, mark: Str) -> Bool {
  text[at..].starts_with(mark) and not ground[at..at + mark.size].has(:literal)
}

// Returns the text's size if there's no such mark.
fn next_mark(text: [u8], ground: [Ground], start: Int, mark: Str) -> Int {
  var at = start
  while text[at..].find_bytes(mark) is some(offset) {
    if is_mark(text, ground, at + offset, mark) { return at + offset }
    at += offset + 1
  }

  text.size
}

// Reads from left to right, each pair from its opener to its next closer.
fn find(text: [u8], plain: Survey) -> List<Pair> {
  // Where each kind's closer was last found, so that many openers don't each search for it.
  var closers = Kind.all.map(_ => 0), found = List<Pair>(), at = 0
  while at < text.size {
    start = at
    at += 1
    kind =
      Kind.all.first_where(each => is_mark(text, plain.ground, start, each.opener)) else continue

    inside = start + kind.opener.size
    edit closer = closers[Int(kind)]
    if closer < inside { closer = next_mark(text, plain.ground, inside, kind.closer) }
    stays_in_block = kind.is_formula or plain.ground[start] == :indented
    reach = if stays_in_block { plain.block_end(start) } else { text.size }
    if closer < reach {
      at = closer + kind.closer.size
      found.push(Pair { kind, start, end: at })
    }
  }

  found
}

// Returns the range of each pair in one block, where every mark counts.
pub fn in_block(text: [u8]) -> List<BlockRange> {
  plain = Survey { ground: List.filled(text.size, Ground.open), ends: [text.size], unclosed: none }
  find(text, plain).map(pair => BlockRange { start: pair.start, end: pair.end })
}

pub type Contents = only_hidden | hidden_until(closer: Text) | other

// Says whether a line has only hidden pairs, of which the last may close further down.
pub fn contents(line: [u8]) -> Contents {
  var rest = line.trim()
  while not rest.is_empty() {
    kind = Kind.all.first_where(each => not each.is_formula and rest.starts_with(each.opener))
      else return :other
    after = rest[kind.opener.size..].cut_bytes(kind.closer).1 else return :hidden_until(kind.closer)
    rest = after.trim_start()
  }

  :only_hidden
}

// One line ending is left, so that a heading or a table's row that opens the pair still ends. It's
// still a pair, for `contents` to see, and of a kind whose closer can't be taken for an opener.
fn blot(edit hidden: [u8]) {
  first_ending = hidden.find('\n')
  for edit byte in hidden { byte = filler }
  if first_ending is some(at) { hidden[at] = '\n' }
  (opener, closer) = (Kind.statement.opener, Kind.statement.closer)
  for at, byte in opener.bytes { hidden[at] = byte }
  for at, byte in closer.bytes { hidden[hidden.size - closer.size + at] = byte }
}

// Returns none if there are no pairs after `start`, which is just after any front matter.
pub fn mask(text: Str, start: Int) -> Mask? {
  if not Kind.all.any(kind => text.contains(kind.opener)) { return none }
  plain = Survey(text, start)
  found = find(text, plain)
  if found.is_empty() { return none }

  var masked = syntax.with_line_feeds(text).into_bytes()
  var limits = plain.ground.map(ground => if ground == :open { Role.prose } else { Role.fixed })
  for pair in found {
    limit: Role = if pair.kind.is_formula { :fixed } else { :hidden }
    for at in pair.start..pair.end { limits[at] = limit }
    if limit == :hidden { blot(edit masked[pair.start..pair.end]) }
  }

  Mask {
    text: masked.into_text() else panic("a pair is whole characters"),
    limits,
    unclosed: plain.unclosed,
  }
}
