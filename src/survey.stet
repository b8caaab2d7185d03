// A first reading of a note, as plain Markdown, which says where another dialect's marks can count.
import ./blocks
import ./elements { NoteTags }
import ./extensions
import ./formulas
import ./inline
import ./live_text
import ./markers
import ./ranges { NoteRange }
import ./syntax

pub type Ground =
  | open
  | kept  // A link, an address or markup. A mark in it counts, but doesn't make the rest prose.
  // Indented code. A closer in it counts in that way, but an opener can't leave its line.
  | indented
  // Other code, a dollar formula, an HTML comment or front matter. A mark in it means nothing.
  | literal

// `ground` has an item for each byte of the text. `ends` has the end of each block, and of each
// line of indented code, in order.
pub data Survey { ground: List<Ground>, ends: List<Int>, unclosed: Int? }

// Reads the text from `start`, which is just after any front matter.
pub fn Survey.new(text: Str, start: Int) -> Survey {
  var layout = blocks.layout(text, start), ground = List.filled(text.size, Ground.literal)
  ranges.fill(edit ground, layout.blocks.map(block => block.range()), :kept)

  var scans = inline.scan_blocks(edit layout)
  for index, block in layout.blocks {
    extensions.protect_addresses(layout.unquoted[block.start..block.end], edit scans[index])
    for at, role in scans[index].roles {
      is_open = if block.kind == :html { role == :fixed } else { role == :prose }
      if is_open { ground[block.start + at] = :open }
    }
  }

  tags = NoteTags(layout.blocks, scans)
  ranges.fill(edit ground, tags.links(), :kept)
  ranges.fill(edit ground, layout.indented, :indented)
  ranges.fill(edit ground, tags.code(), :literal)
  live = live_text.of_note(layout, scans)
  for index, block in layout.blocks {
    edit own = ground[block.start..block.end]
    ranges.fill(edit own, scans[index].literals, :literal)
    ranges.fill(edit own, formulas.find_dollars(live[block.start..block.end]).closed, :literal)
  }

  // The marks in a section were only quoted from other notes.
  found = markers.find(syntax.with_line_feeds(text), layout.blocks)
  ranges.fill(edit ground, markers.sections(found), :literal)
  if layout.unclosed is some(at) {
    ranges.fill(edit ground, [NoteRange { start: at, end: text.size }], :literal)
  }

  ends = layout.blocks.map(block => block.end) + layout.indented.map(line => line.end)
  Survey { ground, ends: ends.sorted(), unclosed: layout.unclosed }
}

// Returns the end of the block, or the line of indented code, that has the byte at `at`.
pub fn Survey.block_end(self, at: Int) -> Int { @ends[@ends.partition_point(end => end <= at)] }
