// Pairs up the HTML tags that enclose code or a link. Such an element may span several blocks.
import ./blocks { Block }
import ./inline { Inline }
import ./ranges { BlockRange, InBlock, InNote, NoteRange, Range }
import ./syntax { Tag }

const verbatim_names: List<Text> = [
  "a", "code", "kbd", "pre", "samp", "script", "style", "textarea", "tt", "var",
]

// Returns the ranges of the elements that are closed, and where the others start, by name.
fn pair_up<Origin>(tags: [Tag]) -> (List<Range<Origin>>, Map<Text, List<Int>>) {
  var open = Map<Text, List<Int>>(), closed = List<Range<Origin>>()
  for tag in tags {
    if not verbatim_names.has(tag.name) { continue }
    edit starts = open.get_or_insert(tag.name, [])
    if not tag.is_closer {
      starts.push(tag.end)
    } else if starts.pop() is some(start) {
      closed.push(Range<Origin> { start, end: tag.end })
    }
  }

  (closed, open)
}

fn closed_code<Origin>(tags: [Tag]) -> List<Range<Origin>> {
  pair_up<Origin>(tags.filter(tag => tag.name != "a")).0
}

// Returns the ranges of code that has both its tags in one block. They may overlap.
pub fn code_in_block(found: Inline) -> List<BlockRange> { closed_code<InBlock>(found.html_tags) }

// The tags in all of a note's blocks, with their positions in the note.
pub type NoteTags { tags: List<Tag> }

// `scans` has what was found in each block.
pub fn NoteTags.new(blocks: [Block], scans: [Inline]) -> NoteTags {
  var tags = List<Tag>()
  for index, block in blocks {
    for tag in scans[index].html_tags { tags.push(Tag { ..tag, end: block.start + tag.end }) }
  }

  NoteTags { tags }
}

// Returns the ranges of code that has both its tags. They may overlap.
pub fn NoteTags.code(self) -> List<NoteRange> { closed_code<InNote>(@tags) }

// Returns the ranges of links that have both their tags. They may overlap.
pub fn NoteTags.links(self) -> List<NoteRange> {
  pair_up<InNote>(@tags.filter(tag => tag.name == "a")).0
}

// Returns the ranges of all code and links, closed or not. They may overlap.
pub fn NoteTags.verbatim(self, blocks: [Block]) -> List<NoteRange> {
  (closed, open) = pair_up<InNote>(@tags)
  var found = closed

  // A tag that's never closed covers the rest of its block, and a `<pre>` the rest of the text.
  for name, starts in open {
    for start in starts {
      own = blocks.partition_point(block => block.end < start)
      last = if name == "pre" { blocks.size - 1 } else { own }
      found.push(NoteRange { start, end: blocks[last].end })
    }
  }

  found
}
