// Finds the pairs of marks that other dialects add to Markdown. Bracket formulas are among them,
// since whichever pair opens first takes in any other's marks.
import ./ranges { BlockRange, InBlock, Range }

// Template tags and comments are hidden, as HTML comments are. A bracket formula is shown, since
// its marks may be only escaped brackets.
pub table Kind    | opener: Str | closer: Str | is_hidden: Bool {
  expression      | `{{`        | `}}`        | true
  statement       | `{%`        | `%}`        | true
  script          | "<%"        | "%>"        | true
  comment         | "%%"        | "%%"        | true
  round_brackets  | `\(`        | `\)`        | false
  square_brackets | `\[`        | `\]`        | false
}

// The range includes both marks.
pub data Pair<Origin> { kind: Kind, range: Range<Origin> }

// Returns the text's size if there's no such mark.
fn next_mark(text: [u8], start: Int, mark: Str, counts: fn(Int, Str) -> Bool) -> Int {
  var at = start
  while text[at..].find_bytes(mark) is some(offset) {
    if counts(at + offset, mark) { return at + offset }
    at += offset + 1
  }

  text.size
}

// Reads from left to right, each pair from its opener to its next closer. `counts` says whether the
// mark at a position means anything, and `reach` how far the pair that opens at one may go.
pub fn find<Origin>(
  text: [u8],
  counts: fn(Int, Str) -> Bool,
  reach: fn(Int, Kind) -> Int,
) -> List<Pair<Origin>> {
  // Where each kind's closer was last found, so that many openers don't each search for it.
  var closers = Kind.all.map(_ => 0), found = List<Pair<Origin>>(), at = 0
  while at < text.size {
    start = at
    at += 1
    kind = Kind.all.first_where(
      each => text[start..].starts_with(each.opener) and counts(start, each.opener)
    ) else continue

    inside = start + kind.opener.size
    edit closer = closers[Int(kind)]
    if closer < inside { closer = next_mark(text, inside, kind.closer, counts) }
    if closer < reach(start, kind) {
      at = closer + kind.closer.size
      found.push(Pair<Origin> { kind, range: Range<Origin> { start, end: at } })
    }
  }

  found
}

// Returns the range of each pair in one block, where every mark counts.
pub fn in_block(text: [u8]) -> List<BlockRange> {
  find<InBlock>(text, (_, _) => true, (_, _) => text.size).map(pair => pair.range)
}

pub type Contents = only_hidden | hidden_until(closer: Text) | other

// Says whether a line has only hidden pairs, of which the last may close further down.
pub fn contents(line: [u8]) -> Contents {
  var rest = line.trim()
  while not rest.is_empty() {
    kind = Kind.all.first_where(each => each.is_hidden and rest.starts_with(each.opener))
      else return :other
    after = rest[kind.opener.size..].cut_bytes(kind.closer).1 else return :hidden_until(kind.closer)
    rest = after.trim_start()
  }

  :only_hidden
}
