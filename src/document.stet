// A Markdown text as a reader sees it: passages of visible words, with their links.
import ./blocks { Block, Kind }
import ./elements { NoteTags }
import ./extensions
import ./inline { Inline, Link, Role }
import ./live_text
import ./masking { Mask }
import ./ranges

// A paragraph, a heading, a table's row, or HTML that has links.
pub data Passage {
  block: Block,
  // How many headings there are up to here.
  section: Int,
  // The text without its markup.
  shown: Text,
  // Their positions are in `shown`.
  links: List<Link>,
}

pub data Document {
  // What each byte of the text is to a reader.
  roles: List<Role>,
  passages: List<Passage> = [],
  tags: List<Text> = [],
  unclosed: Int?,
}

// Returns the position in the text of each byte that a block shows.
pub fn origins(roles: [Role], block: Block) -> List<Int> {
  var found = List<Int>()
  for at in block.start..block.end {
    if roles[at] != :hidden { found.push(at) }
  }

  found
}

fn allows_new_links(kind: Kind, text: Str) -> Bool {
  match kind {
    :paragraph => true
    // Viewers disagree about where code is if a backtick has no partner in its own cell.
    :table_row => text.split('|').all(cell => cell.count("`") % 2 == 0)
    :heading(_) | :html => false
  }
}

// `scans` has what was found in each block of the layout.
fn protect_elements(layout: blocks.Layout, edit scans: List<Inline>) {
  verbatim = NoteTags(layout.blocks, scans).verbatim(layout.blocks)
  ranges.for_each_part(verbatim, (start, end) => {
    for index in layout.blocks.partition_point(block => block.end <= start)..layout.blocks.size {
      block = layout.blocks[index]
      if block.start >= end { break }
      scans[index].fix(max(start, block.start) - block.start, min(end, block.end) - block.start)
    }
  })
}

// Such a paragraph is no passage, as an HTML comment isn't, so a heading below can open the note.
fn is_all_hidden(text: [u8], limits: [Role]) -> Bool {
  for at, limit in limits {
    if limit != :hidden and not text[at].is_space() { return false }
  }

  not text.is_empty()
}

spec fn obeys(roles: [Role], mask: Mask?) -> Bool {
  if mask is some(masked) {
    every at, role in roles {
      role == :hidden or (masked.limits.get(at) is some(limit) and inline.is_within(role, limit))
    }
  }
}

fn Document.add(edit self, block: Block, text: Str, live: [u8], take found: Inline, mask: Mask?) {
  claim if obeys(old @roles, mask) { obeys(@roles, mask) }

  @tags.append(extensions.protect(text, live, edit found))
  if not allows_new_links(block.kind, text) { found.fix(0, text.size) }
  if mask is some(Mask { limits, .. }) {
    own = limits[block.start..block.end]
    if block.kind == :paragraph and is_all_hidden(text, own) { return }
    found.limit(own)
  }

  for at, role in found.roles { @roles[block.start + at] = role }

  places = origins(@roles, block)
  shown = places.map(at => if @roles[at] == :gap { ' ' } else { text[at - block.start] })
  links = found.links.map(link => Link {
    start: places.partition_point(at => at < block.start + link.start),
    end: places.partition_point(at => at < block.start + link.end),
    destination: link.destination,
  })

  previous = @passages.last()?.section else 0
  section = if block.kind is :heading(_) { previous + 1 } else { previous }
  @passages.push(Passage {
    block,
    section,
    shown: shown.into_text() else panic("markup never splits a character"),
    links,
  })
}

// Reads the text from `start`, which is just after any front matter.
pub fn parse(text: Str, start: Int) -> Document {
  // No byte of a template tag or a hidden comment is shown, and none of a formula is prose.
  claim obeys(result.roles, masking.mask(text, start))

  mask = masking.mask(text, start)
  var layout = blocks.layout(mask?.text else text, start)
  var scans = inline.scan_blocks(edit layout)
  live = live_text.of_note(layout, scans)
  protect_elements(layout, edit scans)

  unclosed = if mask is some(masked) { masked.unclosed } else { layout.unclosed }
  var document = Document { roles: List.filled(text.size, Role.hidden), unclosed }
  for index, found in take scans {
    block = layout.blocks[index]
    if block.kind == :html and found.links.is_empty() { continue }
    source =
      layout.unquoted[block.start..block.end].utf8() else panic("a block is whole characters")
    document.add(block, source, live[block.start..block.end], found, mask)
  }

  document
}
