// Finds `$` and `$$` math.
import ./blocks { Layout }
import ./elements { NoteTags }
import ./inline { Inline }
import ./ranges { BlockRange }
import ./syntax { space }

// Returns the layout's text with an `x` for each byte of code or an HTML comment, and for each `$`
// in a link's address or other markup. `scans` has what was found in each block.
pub fn live_text(layout: Layout, scans: [Inline]) -> List<u8> {
  var live = copy layout.unquoted
  ranges.fill(edit live, NoteTags(layout.blocks, scans).code(), 'x')
  for index, block in layout.blocks {
    edit own = live[block.start..block.end]
    ranges.fill(edit own, scans[index].literals, 'x')
    for BlockRange { start, end } in scans[index].shown_addresses {
      for at in start..end {
        if own[at] == '$' { own[at] = 'x' }
      }
    }

    for at, role in scans[index].roles {
      if role == :hidden and own[at] == '$' { own[at] = 'x' }
    }
  }

  live
}

pub data Math {
  closed: List<BlockRange>,
  // Where a `$$` is still waiting for its closer at the end.
  open_display: Int?,
}

pub fn is_escaped(live: [u8], at: Int) -> Bool {
  (at - live[..at].trim_end_chars("\\").size) % 2 == 1
}

const before_formula: List<Text> = ["(", "\"", "“", "*", "_", "/", "-"]

// Guesses whether the `$` at `at` closes the single one at `opener`.
fn closes_single(live: [u8], opener: Int, at: Int) -> Bool {
  if space.has(live[at - 1]) { return false }
  next = live.get(at + 1) else return true

  // As in "$5 for ($x$)".
  opens_after_price = live[opener + 1].is_digit()
    and (next.is_letter() or next is '\\' | '$')
    and before_formula.any(mark => live[..at].ends_with(mark))
  not next.is_digit() and not opens_after_price
}

// Math is `$$x$$`, or `$x$` with no space just inside and no digit just after, so that "$5 or US$6"
// is still prose. `live` is one block of `live_text`.
pub fn find(live: [u8]) -> Math {
  var closed = List<BlockRange>(), opener: Int? = none, is_display = false, at = 0
  while live[at..].find('$') is some(offset) {
    start = at + offset
    at = start + 1
    if is_escaped(live, start) { continue }
    is_double = live.get(at) == '$'
    if is_double { at += 1 }
    if opener is some(from)
        and (if is_display { is_double } else { closes_single(live, from, start) }) {
      if not is_display { at = start + 1 }  // A second `$` may open the next formula.
      closed.push(BlockRange { start: from, end: at })
      (opener, is_display) = (none, false)
    } else if not is_display
        and (is_double or (live.get(at) is some(next) and not space.has(next))) {
      (opener, is_display) = (start, is_double)
    }
  }

  Math { closed, open_display: if is_display { opener } else { none } }
}
