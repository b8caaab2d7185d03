// Tells the block reader about lines that have only template tags or hidden comments. Like an HTML
// comment, such a line ends its paragraph and the containers that it isn't in. But it only does so
// above code or a link definition, since a sentence goes on after it.
import ./lines { Container, Line }
import ./live_text
import ./lookahead { Scope, Searcher }
import ./pairs
import ./syntax

// A hidden pair that's still open at the end of such a line, which began in `containers`.
data OpenPair { closer: Text, containers: List<Container> }

pub type HiddenLines {
  // If the last line with any text had only hidden pairs, the containers that they began in.
  last_in: List<Container>? = none,
  open: OpenPair? = none,
  // Where, in the note, the last code span or HTML comment ends that was followed to a later line.
  span_end: Int = 0,
  searcher: Searcher = Searcher(),
}

pub fn HiddenLines.new() -> HiddenLines { HiddenLines {} }

// Returns the closer of the hidden pair that's still open, if one is.
pub fn HiddenLines.awaited_closer(self) -> Str? {
  if @open is some(pair) { pair.closer[..] } else { none }
}

// Takes note of the line if it has only hidden pairs. It's in `containers`.
pub fn HiddenLines.track(edit self, line: Line, containers: [Container]) {
  if line.rest().is_empty() { return }
  var rest = line.rest(), began_in: List<Container>? = none
  if @open is some(pair) and rest.cut_bytes(pair.closer).1 is some(after) {
    rest = after
    began_in = @open.take()?.containers
  } else if line.is_indented_as_code() {
    return
  }

  contents = pairs.contents(rest)
  if contents is :other { return }
  own = began_in else copy containers
  if contents is :hidden_until(closer) {
    @open = OpenPair { closer, containers: own }
  } else {
    @last_in = own
  }
}

pub fn HiddenLines.forget_last(edit self) { @last_in = none }

const before_text = ascii_set(" \t>")

fn starts_code_or_definition(line: Line) -> Bool {
  inner = line.innermost()
  if inner.is_indented_as_code() { return not inner.rest().is_empty() }
  syntax.after_label(inner.rest(), 0) is some(end) and inner.rest().get(end) == ':'
}

// If the line starts code or a definition, and the last one with any text had only hidden pairs,
// returns the containers that those began in. Only one line with text gets to ask.
pub fn HiddenLines.take_break(edit self, line: Line) -> List<Container>? {
  if @last_in is none or line.rest().trim_start_chars(before_text).is_empty() { return none }
  containers = try @last_in.take()
  if starts_code_or_definition(line.inside(containers)) { containers } else { none }
}

// Returns the closer of a code span or an HTML comment that may go on after some lines.
fn awaited_span_closer(text: [u8]) -> Text? {
  live = live_text.of_lines(text)
  if live.contains("<!--") { "-->" } else if live.has('`') { "`" } else { none }
}

// Says whether the line at `start` is in a code span or an HTML comment that opens after `from`, in
// the paragraph above it. `text` is the whole note.
pub fn HiddenLines.is_in_span(
  edit self,
  text: [u8],
  containers: [Container],
  from: Int,
  start: Int,
) -> Bool {
  if start < @span_end { return true }
  closer = awaited_span_closer(text[max(from, @span_end)..start]) else return false
  scope = Scope { text, containers, hidden_closer: @open?.closer }
  @span_end = @searcher.after_closer(scope, start, closer) else return false
  true
}
