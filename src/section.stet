// Writes a note's linked-from section, refreshes it in place, or takes it out again to leave the
// note's own text.
import ./addresses
import ./blocks
import ./excerpt
import ./front_matter
import ./markers { Marker, end_marker, start_marker }
import ./masking
import ./note
import ./syntax

const heading = "## Linked from"
const divider = "<!-- -->"
const digits = ascii_set("0123456789")

pub data Entry { title: Text, address: Text, sentence: Text }

// Each of these leaves it unclear which lines are the user's own.
pub table Fault | message: Str {
  no_start      | "a linked-from section ends here, but its start marker is missing"
  no_end        | "a linked-from section starts here, but its end marker is missing"
  below_html    | "put a blank line above this marker"
  foreign_line  | "this line would be lost: move it out of the linked-from section"
}

pub data Damage { line: Int, fault: Fault }

// A line that begins like an entry, but looks typed: it has markup, or no sentence. `at` is where
// it starts in the file.
pub data Doubt { at: Int, address: Text }

// A file without its sections, and the lines of those that may be the user's.
pub data Parts { own: Text, doubts: List<Doubt> }

// The lines of a section, with its last line ending.
data Span { start: Int, end: Int, doubts: List<Doubt> }

fn line_ending(text: Str) -> Str {
  if text.cut('\n').0.ends_with("\r") { "\r\n" } else { "\n" }
}

fn entry_line(entry: Entry) -> Text {
  link = "- [{excerpt.escaped(entry.title)}]({entry.address})"
  if entry.sentence.is_empty() { link } else { "{link}: {excerpt.escaped(entry.sentence)}" }
}

spec fn as_section(lines: [Text], ending: [u8]) -> [u8] {
  opening = start_marker.bytes + ending + heading.bytes + ending + ending
  opening + lines.flat_map(line => line.bytes + ending) + end_marker.bytes + ending
}

// The note's own text, with its last line ended and a blank line after it.
spec fn above_section(own: [u8], ending: [u8]) -> [u8] {
  last = own.last() else return []
  if last == '\n' { own + ending } else { own + ending + ending }
}

// Returns the note with a section at its end, unless there's nothing to list.
pub fn attach(own: Str, entries: [Entry]) -> Text {
  // The note's text is kept, and the section has one line for each entry.
  claim result.starts_with(own)
  claim if entries.is_empty() {
    result == own
  } else {
    result.bytes
      == above_section(own, line_ending(own))
        + as_section(entries.map(entry_line), line_ending(own))
  }

  if entries.is_empty() { return own }
  ending = line_ending(own)
  var added = ""
  if not own.is_empty() {
    if not own.ends_with("\n") { added.add(ending) }
    added.add(ending)
  }

  added.add("{start_marker}{ending}{heading}{ending}{ending}")
  lines = entries.map(entry_line)
  for line in lines { added.add("{line}{ending}") }
  added.add("{end_marker}{ending}")
  own + added
}

// Reads `- [title](address): sentence`, and leaves its escapes in. A formatter may have changed the
// bullet.
fn read_entry(line: Str) -> Entry? {
  ("-" | "*" | "+", some(spaced)) = line.cut(' ') else return none
  item = spaced.trim_start()
  title_end = try syntax.after_label(item, 0)
  (address, some(rest)) = (try item[title_end..].strip_prefix("(")).cut(')') else return none
  if not addresses.could_be_written(address) { return none }
  sentence = if rest.is_empty() { rest } else { try rest.strip_prefix(":") }
  Entry { title: item[1..title_end - 1], address, sentence: sentence.trim_start() }
}

fn looks_typed(entry: Entry) -> Bool {
  entry.sentence.is_empty()
    or not excerpt.is_escaped(entry.title)
    or not excerpt.is_escaped(entry.sentence)
}

pub fn damage(text: Str, at: Int, fault: Fault) -> Damage {
  Damage { line: note.line_number(text, at), fault }
}

// Fails if the user has written one of the lines in `start..end`, which is between two markers.
// `indent` is the first marker's.
fn check_lines(text: Str, start: Int, end: Int, indent: Str) -> List<Doubt> {
  claim if succeeds {
    every line in text[start..end].split_inclusive('\n') {
      bare = line.trim_prefix(indent).trim_end()
      line.is_blank() or bare == heading or read_entry(bare) is not none
    }
  }

  var at = start, listed = Set<Text>(), doubts = List<Doubt>()
  for line in text[start..end].split_inclusive('\n') {
    bare = line.trim_prefix(indent).trim_end()
    if not line.is_blank() and bare != heading {
      entry = read_entry(bare) else fail damage(text, at, :foreign_line)
      if not listed.add(entry.address) { fail damage(text, at, :foreign_line) }
      if looks_typed(entry) { doubts.push(Doubt { at, address: entry.address }) }
    }

    at += line.size
  }

  doubts
}

// A whole section in a hidden comment or a template tag is the user's text.
fn markers_in_use(text: Str) -> List<Marker> {
  start = front_matter.parse(text).end
  found = markers.find(text, blocks.layout(text, start).blocks)
  if found.is_empty() { return [] }
  mask = masking.mask(text, start) else return found
  hidden = markers.sections(found).filter(range => mask.limits[range.start] == :hidden)
  found.filter(marker => not hidden.any(range => range.has(marker.start)))
}

fn find_all(source: Str) -> List<Span> {
  text = syntax.with_line_feeds(source)
  var found = List<Span>(), open: Marker? = none
  for marker in markers_in_use(text) {
    if marker.is_start {
      if marker.is_below_html { fail damage(text, marker.start, :below_html) }
      if open is not none { break }
      open = marker
    } else if open is not none or not marker.is_below_html {
      first = open.take() else fail damage(text, marker.start, :no_start)
      indent = markers.margin(text, first.start)
      doubts = check_lines(text, first.end, marker.start, indent)
      last_line = text[marker.start..].cut('\n').0
      end = min(marker.start + last_line.size + 1, text.size)
      found.push(Span { start: first.start - indent.size, end, doubts })
    }
  }

  if open is some(first) { fail damage(text, first.start, :no_end) }
  found
}

fn is_numbered(line: Str) -> Bool {
  rest = line.trim_start_chars(digits)
  rest.size < line.size and rest.first_bytes(2) is ". " | ") "
}

// Says whether `below` would read differently with only a blank line between it and `above`. It
// could become front matter, part of a list's item, or more items with other numbers.
fn needs_divider(above: Str, below: Str) -> Bool {
  if above.is_empty() { return front_matter.parse(below).end > 0 }
  typed = syntax.with_line_feeds(below)
  first = typed.lines().first_where(line => not line.is_blank()) else return false
  first[0] is ' ' | '\t'
    or (is_numbered(first) and syntax.with_line_feeds(above).lines().any(is_numbered))
}

fn leading_space(text: Str) -> Str { text[..text.size - text.trim_start().size] }

fn without_gap(before: Str, ending: Str) -> Str {
  // All that can go is one empty line at the end.
  claim result == before or (result.ends_with("\n") and result.bytes + ending.bytes == before.bytes)

  if before.ends_with("\n{ending}") { before.trim_suffix(ending) } else { before }
}

// Puts one text below another, with a blank line between them, and perhaps a divider too.
fn stack(above: Str, below: Str, ending: Str, is_divided: Bool) -> Text {
  gap = if above.is_empty() { "" } else { ending }
  between = if is_divided { "{divider}{ending}{ending}" } else { "" }
  "{above}{gap}{between}{below}"
}

// Joins the text before a section to what the user has typed after it.
fn rejoin(before: Str, after: Str, ending: Str) -> Text {
  // Each side is kept whole, but for one line ending beside the section, or an `after` that's
  // blank.
  claim result.starts_with(before.trim_suffix(ending))
  claim result.ends_with(after.trim_prefix(ending))
    or every line in after.trim_prefix(ending).lines() { line.is_blank() }

  // It undoes the gap that `attach` leaves, except that the last line keeps its ending.
  claim every own: List<u8> {
    if after.is_empty() and ending is "\n" | "\r\n" and before.bytes == above_section(own, ending) {
      result.bytes == if own.last() is none | some('\n') { own } else { own + ending.bytes }
    }
  }

  above = without_gap(before, ending)
  below = after.trim_prefix(ending)
  if below.lines().all(line => line.is_blank()) { return above }
  stack(above, below, ending, is_divided: needs_divider(above, below))
}

spec fn keeps_sides(text: [u8], before: [u8], after: [u8]) -> Bool {
  text.starts_with(before) and text.ends_with(after) and text.size >= before.size + after.size
}

// Does what `rejoin` does, for a note that's left alone, and so keeps every byte of `after`. That
// makes the three differences that are noted here.
fn rejoin_exactly(before: Str, after: Str, ending: Str) -> Text {
  claim keeps_sides(result, without_gap(before, ending), after)

  above = without_gap(before, ending)
  below = after.trim_prefix(ending)

  // Blank lines at the end of the note stay.
  if after.trim().is_empty() { return above + after }

  // An indented line that only looks blank, such as a no-break space, can join a list too.
  is_indented = leading_space(after).last_bytes(1) is " " | "\t"
  is_divided = needs_divider(above, below) or (is_indented and not above.is_empty())

  // A blank line at the top of the note stays.
  if above.is_empty() and not is_divided { return after }
  stack(above, below, ending, is_divided)
}

// Takes out the linked-from section. Notes that were merged may have several.
pub fn detach(text: Str) -> Parts {
  spans = find_all(text)
  var own = Text(text)
  for span in spans.reversed() {
    own = rejoin(own[..span.start], own[span.end..], line_ending(text[span.start..]))
  }

  Parts { own, doubts: spans.flat_map(span => span.doubts) }
}

// Returns a section with these entries, and with the indent and the line endings of `stale`.
fn rewrite(stale: Str, entries: [Entry]) -> Text {
  indent = leading_space(stale)
  lines = attach("", entries).lines().map(line => if line.is_empty() { "" } else { indent + line })
  lines.join(line_ending(stale)) + stale[stale.trim_end().size..]
}

// Each byte outside the span is kept, except that the gap above a section goes when that does.
spec fn keeps_the_rest(fresh: Str, text: Str, span: Span, is_removed: Bool) -> Bool {
  before = text.slice(0, span.start) else return false
  stale = text.slice(span.start, span.end) else return false
  after = text.slice(span.end, text.size) else return false
  keeps_sides(
    fresh,
    if is_removed { without_gap(before, line_ending(stale)) } else { before },
    after,
  )
}

fn refresh_span(text: Str, span: Span, entries: [Entry]) -> Text {
  claim keeps_the_rest(result, text, span, entries.is_empty())

  (before, stale, after) = (text[..span.start], text[span.start..span.end], text[span.end..])
  if entries.is_empty() { return rejoin_exactly(before, after, line_ending(stale)) }
  before + rewrite(stale, entries) + after
}

pub spec fn has_none(text: Str) -> Bool { find_all(text) returns spans and spans.is_empty() }

// Brings each section that the file already has up to date, where it stands. It never adds one.
pub fn refresh(text: Str, entries: [Entry]) -> Text {
  claim if succeeds and has_none(text) { result == text }
  claim if succeeds and find_all(text) returns spans and spans.size == 1 {
    keeps_the_rest(result, text, spans[0], entries.is_empty())
  }

  var fresh = Text(text)
  for span in find_all(text).reversed() { fresh = refresh_span(fresh, span, entries) }
  fresh
}
