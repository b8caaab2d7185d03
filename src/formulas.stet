// Finds the marks of `$$`, `\(` and `\[` formulas in some lines of a paragraph, so that the lines
// between an opener and its closer can be kept together.
import ./blocks { Block, Layout }
import ./dollars
import ./inline
import ./pairs { Kind }
import ./ranges
import ./syntax

// `hidden_closer` is that of a hidden pair that's open at `start`.
pub data Opener { start: Int, closer: Text, hidden_closer: Text? = none }

fn live_text(text: [u8]) -> List<u8> {
  whole = Block { kind: :paragraph, start: 0, end: text.size }
  layout = Layout { blocks: [whole], unquoted: copy text, unclosed: none }
  dollars.live_text(layout, [inline.scan(text, Map())])
}

// Returns the first opener of each kind that isn't closed in the text, in order.
pub fn unclosed(text: [u8]) -> List<Opener> {
  kinds = Kind.all.filter(kind => not kind.is_hidden)
  if not text.contains("$$") and not kinds.any(kind => text.contains(kind.opener)) { return [] }

  start = syntax.after_definitions(text, 0)
  var live = live_text(text[start..]), found = List<Opener>()
  math = dollars.find(live)
  ranges.fill(edit live, math.closed, 'x')
  closed = pairs.in_block(live)
  ranges.fill(edit live, closed, 'x')

  // A longer run, as in a restaurant's `$$$`, isn't followed.
  if math.open_display is some(at) and live[at..].span("$").size == 2 {
    around = Kind.all.first_where(kind => kind.is_hidden and live[..at].contains(kind.opener))
    found.push(Opener { start: start + at, closer: "$$", hidden_closer: around?.closer })
  }

  for kind in kinds {
    at = live.find_bytes(kind.opener) else continue
    found.push(Opener { start: start + at, closer: kind.closer })
  }

  found.sorted_by(opener => opener.start)
}

// Returns the closer of a code span or an HTML comment that may go on after the text.
pub fn open_span(text: [u8]) -> Text? {
  live = live_text(text)
  if live.contains("<!--") { "-->" } else if live.has('`') { "`" } else { none }
}

// Returns the position after the first such closer in a line.
pub fn after_closer(line: [u8], closer: Str) -> Int? {
  if not line.contains(closer) { return none }
  is_dollars = closer == "$$"
  if is_dollars and line.starts_with(closer) { return closer.size }  // The usual case is quick.
  var live = live_text(line)
  ignored = if is_dollars { pairs.in_block(live) } else { dollars.find(live).closed }
  ranges.fill(edit live, ignored, 'x')
  for at in 0..live.size {
    if live[at..].starts_with(closer) and not (is_dollars and dollars.is_escaped(live, at)) {
      return at + closer.size
    }
  }

  none
}
