// A Markdown text as a reader sees it: passages of visible words, with their links.
import ./blocks { Block, Kind }
import ./elements
import ./extensions
import ./inline { Inline, Link, Role }
import ./syntax { Tag }

// A paragraph, a heading, a table's row, or HTML that has links.
pub data Passage {
  block: Block,
  // How many headings there are up to here.
  section: Int,
  // The text without its markup.
  shown: Text,
  // Their positions are in `shown`.
  links: List<Link>,
}

pub data Document {
  // What each byte of the text is to a reader.
  roles: List<Role>,
  passages: List<Passage> = [],
  tags: List<Text> = [],
  unclosed: Int?,
}

// Returns the position in the text of each byte that a block shows.
pub fn origins(roles: [Role], block: Block) -> List<Int> {
  var found = List<Int>()
  for at in block.start..block.end {
    if roles[at] != :hidden { found.push(at) }
  }

  found
}

// Returns the link definitions, and moves each paragraph's start past those that begin it.
fn take_definitions(text: [u8], edit found: List<Block>) -> Map<Text, Text> {
  var definitions = Map<Text, Text>()
  for edit block in found {
    if block.kind != :paragraph { continue }
    while syntax.definition(text[..block.end], block.start) is some(definition) {
      _ = definitions.get_or_insert(definition.label, definition.url)
      block.start = text[..block.end].skip(definition.end, syntax.space)
    }
  }

  definitions
}

fn allows_new_links(kind: Kind, text: Str) -> Bool {
  match kind {
    :paragraph => true
    // Viewers disagree about where code is if a backtick has no partner in its own cell.
    :table_row => text.split('|').all(cell => cell.count("`") % 2 == 0)
    :heading(_) | :html => false
  }
}

// `scans` has what was found in each block of the layout.
fn protect_elements(layout: blocks.Layout, edit scans: List<Inline>) {
  var tags = List<Tag>()
  for index, block in layout.blocks {
    for tag in scans[index].html_tags { tags.push(Tag { ..tag, end: block.start + tag.end }) }
  }

  var done = 0
  for (opened, end) in elements.verbatim_ranges(tags, layout.blocks) {
    if end <= done { continue }
    start = max(opened, done)
    done = end
    for index in layout.blocks.partition_point(block => block.end <= start)..layout.blocks.size {
      block = layout.blocks[index]
      if block.start >= end { break }
      scans[index].fix(max(start, block.start) - block.start, min(end, block.end) - block.start)
    }
  }
}

fn Document.add(edit self, block: Block, text: Str, take found: Inline) {
  @tags.append(extensions.protect(text, edit found))
  if not allows_new_links(block.kind, text) { found.fix(0, text.size) }
  for at, role in found.roles { @roles[block.start + at] = role }

  places = origins(@roles, block)
  shown = places.map(at => if @roles[at] == :gap { ' ' } else { text[at - block.start] })
  links = found.links.map(link => Link {
    start: places.partition_point(at => at < block.start + link.start),
    end: places.partition_point(at => at < block.start + link.end),
    destination: link.destination,
  })

  previous = @passages.last()?.section else 0
  section = if block.kind is :heading(_) { previous + 1 } else { previous }
  @passages.push(Passage {
    block,
    section,
    shown: shown.into_text() else panic("markup never splits a character"),
    links,
  })
}

// Reads the text from `start`, which is just after any front matter.
pub fn parse(text: Str, start: Int) -> Document {
  var layout = blocks.layout(text, start)
  definitions = take_definitions(layout.unquoted, edit layout.blocks)
  var scans = layout.blocks.map(block => {
    source = layout.unquoted[block.start..block.end]
    if block.kind == :html { inline.scan_html(source) } else { inline.scan(source, definitions) }
  })

  protect_elements(layout, edit scans)
  var document = Document { roles: List.filled(text.size, Role.hidden), unclosed: layout.unclosed }
  for index, found in take scans {
    block = layout.blocks[index]
    if block.kind == :html and found.links.is_empty() { continue }
    source =
      layout.unquoted[block.start..block.end].utf8() else panic("a block is whole characters")
    document.add(block, source, found)
  }

  document
}
