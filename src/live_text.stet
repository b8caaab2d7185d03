// Makes the *live text*: a copy in which a mark that means nothing, such as a `$` in code, has
// become an `x`. Searching that for marks finds only those that count, at the same positions.
import ./blocks { Layout }
import ./elements { NoteTags }
import ./inline { Inline }
import ./ranges { BlockRange }

const filler = 'x'

pub fn blank_out(edit live: [u8], dead: [BlockRange]) { ranges.fill(edit live, dead, filler) }

// Blanks out a block's code spans and HTML comments, and each `$` in an address or other markup.
fn blank_out_markup(edit live: [u8], found: Inline) {
  blank_out(edit live, found.literals)
  for address in found.shown_addresses {
    for at in address.start..address.end {
      if live[at] == '$' { live[at] = filler }
    }
  }

  for at, role in found.roles {
    if role == :hidden and live[at] == '$' { live[at] = filler }
  }
}

// `scans` has what was found in each block. An element such as `<code>` may span several.
pub fn of_note(layout: Layout, scans: [Inline]) -> List<u8> {
  var live = copy layout.unquoted
  ranges.fill(edit live, NoteTags(layout.blocks, scans).code(), filler)
  for index, block in layout.blocks {
    blank_out_markup(edit live[block.start..block.end], scans[index])
  }

  live
}

// Reads some lines of a paragraph by themselves, for when the note's blocks aren't known yet.
pub fn of_lines(text: [u8]) -> List<u8> {
  found = inline.scan(text, Map())
  var live = copy text
  blank_out(edit live, elements.code_in_block(found))
  blank_out_markup(edit live, found)
  live
}
