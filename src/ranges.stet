// Ranges of bytes. A range's type says where it counts from, so the two kinds can't be mixed up.
pub data InNote {}
pub data InBlock {}

pub data Range<Origin> { start: Int, end: Int }

// It counts from the start of the note.
pub type NoteRange = Range<InNote>

// It counts from the start of one block, or of the lines that are being read as one.
pub type BlockRange = Range<InBlock>

pub fn Range.has(self, at: Int) -> Bool { @start <= at < @end }

// Visits what the ranges cover, in order, as parts that don't overlap. So the work stays linear,
// however deeply they nest.
pub fn for_each_part<Origin>(ranges: [Range<Origin>], visit: fn(Int, Int)) {
  is_in_order = every i in 1..ranges.size { ranges[i - 1].start <= ranges[i].start }
  if is_in_order {
    visit_sorted(ranges, visit)
  } else {
    visit_sorted(ranges.sorted_by(range => range.start), visit)
  }
}

fn visit_sorted<Origin>(ranges: [Range<Origin>], visit: fn(Int, Int)) {
  var done = 0
  for range in ranges {
    if range.end <= done { continue }
    visit(max(range.start, done), range.end)
    done = range.end
  }
}

// Sets each item that the ranges cover. `items` has one for each byte of their note or block.
pub fn fill<T: Plain, Origin>(edit items: [T], ranges: [Range<Origin>], value: T) {
  for_each_part(ranges, (start, end) => {
    for at in start..end { items[at] = value }
  })
}

test "each byte that ranges cover is visited once, in order" (drawn: List<(u8, u8)>) {
  given = drawn.map(((start, size)) => NoteRange { start, end: Int(start) + size })
  var visited = List<Int>()
  for_each_part(given, (start, end) => {
    for at in start..end { visited.push(at) }
  })

  expect visited == List.filled_by(512, at => at).filter(at => given.any(range => range.has(at)))
}
