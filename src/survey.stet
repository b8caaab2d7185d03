// A first reading of a note, as plain Markdown, which says where another dialect's marks can count.
import ./blocks
import ./dollars
import ./elements
import ./extensions
import ./inline
import ./markers
import ./syntax

pub type Ground =
  | open
  | kept  // A link, an address or markup. A mark in it counts, but doesn't make the rest prose.
  // Indented code. A closer in it counts in that way, but an opener can't leave its line.
  | indented
  | literal  // Other code, `$` math, an HTML comment or front matter. A mark in it means nothing.

// `ground` has an item for each byte of the text. `ends` has the end of each block, and of each
// line of indented code, in order.
pub data Survey { ground: List<Ground>, ends: List<Int>, unclosed: Int? }

// The ranges may overlap.
fn cover(edit ground: [Ground], ranges: [(Int, Int)], kind: Ground) {
  var done = 0
  for (start, end) in ranges.sorted() {
    for at in max(start, done)..end { ground[at] = kind }
    done = max(done, end)
  }
}

// Reads the text from `start`, which is just after any front matter.
pub fn Survey.new(text: Str, start: Int) -> Survey {
  var layout = blocks.layout(text, start), ground = List.filled(text.size, Ground.literal)
  cover(edit ground, layout.blocks.map(block => (block.start, block.end)), :kept)

  var scans = inline.scan_blocks(edit layout)
  for index, block in layout.blocks {
    extensions.protect_addresses(layout.unquoted[block.start..block.end], edit scans[index])
    for at, role in scans[index].roles {
      is_open = if block.kind == :html { role == :fixed } else { role == :prose }
      if is_open { ground[block.start + at] = :open }
    }
  }

  tags = inline.html_tags(layout.blocks, scans)
  cover(edit ground, elements.link_ranges(tags), :kept)
  cover(edit ground, layout.indented, :indented)
  cover(edit ground, elements.code_ranges(tags), :literal)
  live = dollars.live_text(layout, scans)
  for index, block in layout.blocks {
    edit own = ground[block.start..block.end]
    cover(edit own, scans[index].literals, :literal)
    cover(edit own, dollars.find(live[block.start..block.end]).ranges, :literal)
  }

  // The marks in a section were only quoted from other notes.
  found = markers.find(syntax.with_line_feeds(text), layout.blocks)
  cover(edit ground, markers.sections(found), :literal)
  if layout.unclosed is some(at) { cover(edit ground, [(at, text.size)], :literal) }
  ends = layout.blocks.map(block => block.end) + layout.indented.map(((_, end)) => end)
  Survey { ground, ends: ends.sorted(), unclosed: layout.unclosed }
}

// Returns the end of the block, or the line of indented code, that has the byte at `at`.
pub fn Survey.block_end(self, at: Int) -> Int { @ends[@ends.partition_point(end => end <= at)] }
