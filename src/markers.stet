// Finds the lines that start and end a linked-from section.
import ./blocks { Block }
import ./elements
import ./inline
import ./lines
import ./ranges { NoteRange }

pub const start_marker = "<!-- linked-from:start -->"
pub const end_marker = "<!-- linked-from:end -->"

// If it `is_below_html`, with no blank line between, Markdown takes it for more of that HTML.
pub data Marker { is_start: Bool, is_below_html: Bool, start: Int, end: Int }

// Returns what comes before `at` on its line.
pub fn margin(text: Str, at: Int) -> Str {
  before = text[..at]
  before.cut_last('\n').1 else before.trim_prefix("\u{feff}")
}

fn is_marker(line: Str) -> Bool { line == start_marker or line == end_marker }

fn in_html(text: Str, block: Block) -> List<Marker> {
  html = text[block.start..block.end]
  if not is_marker(html.trim_end()) and not lines.ends_at_blank_line(html) { return [] }

  var found = List<Marker>(), at = block.start
  for line in html.split_inclusive('\n') {
    (start, end) = (at + line.size - line.trim_start().size, at + line.trim_end().size)
    if is_marker(line.trim()) and margin(text, start).is_blank() {
      is_start = line.trim() == start_marker
      found.push(Marker { is_start, is_below_html: at > block.start, start, end })
    }

    at += line.size
  }

  if found.is_empty() { return [] }
  code = elements.code_in_block(inline.scan_html(html))
  found.filter(marker => not code.any(range => range.has(marker.start - block.start)))
}

// A marker in code, a comment or a quote, or after a bullet, is just the user's text. `text` has no
// lone CR, and `found` is its blocks.
pub fn find(text: Str, found: [Block]) -> List<Marker> {
  found.filter(block => block.kind == :html).flat_map(block => in_html(text, block))
}

// Returns the range of each section that has both its markers.
pub fn sections(found: [Marker]) -> List<NoteRange> {
  var whole = List<NoteRange>()
  for index, marker in found {
    if marker.is_start and found.get(index + 1) is some(next) and not next.is_start {
      whole.push(NoteRange { start: marker.start, end: next.end })
    }
  }

  whole
}
