// Finds the marks of formulas. A *dollar formula* is `$ … $` or `$$ … $$`, and a *bracket formula*
// is `\( … \)` or `\[ … \]`. What's a formula is decided in this order:
// 1. live_text.stet rules out the marks in code and HTML comments, and the `$` in an address.
// 2. `find_dollars`, here, pairs up the dollar signs that are left, and tells them from prices.
// 3. pairs.stet pairs up brackets outside dollar formulas, along with template tags and comments.
//
// Those steps only look inside one block, and they're taken at two times:
// - While blocks are being found, `unclosed` and `after_closer` take them on a few lines. From
//   their answers, formula_lines.stet keeps a formula's lines together, as far as lookahead.stet
//   allows.
// - Once the blocks are known, they're taken on each whole block. Then extensions.stet keeps links
//   out of dollar formulas, and masking.stet keeps them out of bracket formulas.
import ./live_text { blank_out }
import ./pairs { Kind }
import ./ranges { BlockRange }
import ./syntax { space }

pub data Dollars {
  closed: List<BlockRange>,
  // Where a `$$` is still waiting for its closer at the end.
  open_double: Int?,
}

fn is_escaped(live: [u8], at: Int) -> Bool { (at - live[..at].trim_end_chars("\\").size) % 2 == 1 }

const before_formula: List<Text> = ["(", "\"", "“", "*", "_", "/", "-"]

// Guesses whether the `$` at `at` closes the single one at `opener`.
fn closes_single(live: [u8], opener: Int, at: Int) -> Bool {
  if space.has(live[at - 1]) { return false }
  next = live.get(at + 1) else return true

  // As in "$5 for ($x$)".
  opens_after_price = live[opener + 1].is_digit()
    and (next.is_letter() or next is '\\' | '$')
    and before_formula.any(mark => live[..at].ends_with(mark))
  not next.is_digit() and not opens_after_price
}

// Finds `$$x$$`, and `$x$` with no space just inside and no digit just after, so that "$5 or US$6"
// is still prose. `live` is one block's live text.
pub fn find_dollars(live: [u8]) -> Dollars {
  var closed = List<BlockRange>(), opener: Int? = none, is_open_double = false, at = 0
  while live[at..].find('$') is some(offset) {
    start = at + offset
    at = start + 1
    if is_escaped(live, start) { continue }
    is_double = live.get(at) == '$'
    if is_double { at += 1 }
    if opener is some(from)
        and (if is_open_double { is_double } else { closes_single(live, from, start) }) {
      if not is_open_double { at = start + 1 }  // A second `$` may open the next formula.
      closed.push(BlockRange { start: from, end: at })
      (opener, is_open_double) = (none, false)
    } else if not is_open_double
        and (is_double or (live.get(at) is some(next) and not space.has(next))) {
      (opener, is_open_double) = (start, is_double)
    }
  }

  Dollars { closed, open_double: if is_open_double { opener } else { none } }
}

// `start` counts from the first of the lines that were searched. `hidden_closer` is that of a
// hidden pair that's open there.
pub data Opener { start: Int, closer: Text, hidden_closer: Text? = none }

// Returns the first `$$`, `\(` and `\[` that aren't closed in some lines of a paragraph, in order.
pub fn unclosed(text: [u8]) -> List<Opener> {
  brackets = Kind.all.filter(kind => not kind.is_hidden)
  if not text.contains("$$") and not brackets.any(kind => text.contains(kind.opener)) { return [] }

  start = syntax.after_definitions(text, 0)
  var live = live_text.of_lines(text[start..]), found = List<Opener>()
  dollars = find_dollars(live)
  blank_out(edit live, dollars.closed)
  paired = pairs.in_block(live)
  blank_out(edit live, paired)

  // A longer run, as in a restaurant's `$$$`, isn't followed.
  if dollars.open_double is some(at) and live[at..].span("$").size == 2 {
    around = Kind.all.first_where(kind => kind.is_hidden and live[..at].contains(kind.opener))
    found.push(Opener { start: start + at, closer: "$$", hidden_closer: around?.closer })
  }

  for kind in brackets {
    at = live.find_bytes(kind.opener) else continue
    found.push(Opener { start: start + at, closer: kind.closer })
  }

  found.sorted_by(opener => opener.start)
}

// Returns the position after the first such closer that counts in a line. It may be a code span's
// or an HTML comment's too.
pub fn after_closer(line: [u8], closer: Str) -> Int? {
  if not line.contains(closer) { return none }
  is_dollars = closer == "$$"
  if is_dollars and line.starts_with(closer) { return closer.size }  // The usual case is quick.
  var live = live_text.of_lines(line)
  ignored = if is_dollars { pairs.in_block(live) } else { find_dollars(live).closed }
  blank_out(edit live, ignored)
  for at in 0..live.size {
    if live[at..].starts_with(closer) and not (is_dollars and is_escaped(live, at)) {
      return at + closer.size
    }
  }

  none
}
