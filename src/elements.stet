// Pairs up the HTML tags that enclose code or a link. Such an element may span several blocks.
import ./blocks { Block }
import ./syntax { Tag }

const verbatim_names: List<Text> = [
  "a", "code", "kbd", "pre", "samp", "script", "style", "textarea", "tt", "var",
]

// Returns the ranges of the elements that are closed, and where the others start, by name.
fn pair_up(tags: [Tag]) -> (List<(Int, Int)>, Map<Text, List<Int>>) {
  var open = Map<Text, List<Int>>(), ranges = List<(Int, Int)>()
  for tag in tags {
    if not verbatim_names.has(tag.name) { continue }
    edit starts = open.get_or_insert(tag.name, [])
    if not tag.is_closer {
      starts.push(tag.end)
    } else if starts.pop() is some(start) {
      ranges.push((start, tag.end))
    }
  }

  (ranges, open)
}

// Returns the ranges of code that has both its tags. They may overlap.
pub fn code_ranges(tags: [Tag]) -> List<(Int, Int)> {
  pair_up(tags.filter(tag => tag.name != "a")).0
}

// The same, for links.
pub fn link_ranges(tags: [Tag]) -> List<(Int, Int)> {
  pair_up(tags.filter(tag => tag.name == "a")).0
}

// Returns the ranges that all those elements cover, in order of their starts. They may overlap.
// `tags` are all those in `blocks`.
pub fn verbatim_ranges(tags: [Tag], blocks: [Block]) -> List<(Int, Int)> {
  (closed, open) = pair_up(tags)
  var ranges = closed

  // A tag that's never closed covers the rest of its block, and a `<pre>` the rest of the text.
  for name, starts in open {
    for start in starts {
      own = blocks.partition_point(block => block.end < start)
      ranges.push((start, blocks[if name == "pre" { blocks.size - 1 } else { own }].end))
    }
  }

  ranges.sorted()
}
