// Pairs up emphasis marks. What a mark does depends on the characters beside it, so this also finds
// where a new link's bracket could change that, as it would in `**Mars**ian`.
import unicode

// A run of one mark, such as `**`.
pub data Run { start: Int, end: Int }

pub data Pairing {
  // The marks that take effect, and so aren't shown.
  paired: List<Run> = [],
  // The positions of the bytes that mustn't be parted from the run beside them.
  bound: List<Int> = [],
}

type Neighbor = space | punctuation | word

fn neighbor(text: [u8], at: Int) -> Neighbor {
  var start = at
  while text.get(start) is some(0x80..=0xbf) { start -= 1 }
  (c, _) = text.decode_char(start) else return :space
  if c.is_space() {
    :space
  } else if unicode.is_punctuation_or_symbol(c) {
    :punctuation
  } else {
    :word
  }
}

// As in `snake_case`, or `a = b`.
pub fn is_plain_text(text: [u8], run: Run) -> Bool {
  match text[run.start] {
    '_' => neighbor(text, run.start - 1) == :word and neighbor(text, run.end) == :word
    '=' => run.end - run.start != 2
    else => false
  }
}

// CommonMark's test of whether a run leans on what's `inside` it.
table flanks(outside: Neighbor, inside: Neighbor) -> Bool {
  _     | :space       => false
  :word | :punctuation => false
  _     | _            => true
}

// `is_simple` says that the run pairs with one of its own size, and isn't inside another pair.
table allows_bracket(outside: Neighbor, is_simple: Bool) -> Bool {
  :space       | _    => true
  :punctuation | true => true
  _            | _    => false
}

pub fn pair(text: [u8], runs: [Run]) -> Pairing {
  var pairing = Pairing {}, waiting = Map<u8, List<Run>>()
  var simple_openers = Set<Run>(), simple_closers = Set<Run>()
  for run in runs {
    (before, after) = (neighbor(text, run.start - 1), neighbor(text, run.end))
    edit openers = waiting.get_or_insert(text[run.start], [])
    var at = run.start
    while flanks(after, before) and at < run.end and openers.pop() is some(opener) {
      size = min(opener.end - opener.start, run.end - at)
      pairing.paired.extend([
        Run { ..opener, start: opener.end - size },
        Run { start: at, end: at + size },
      ])
      at += size
      if opener.start < opener.end - size {
        openers.push(Run { ..opener, end: opener.end - size })
      } else if size == run.end - run.start and openers.is_empty() {
        simple_openers.add(opener)
        simple_closers.add(run)
      }
    }

    if flanks(before, after) and at < run.end { openers.push(Run { ..run, start: at }) }
  }

  for run in runs {
    (before, after) = (neighbor(text, run.start - 1), neighbor(text, run.end))
    if before != :space and not allows_bracket(after, simple_closers.has(run)) {
      pairing.bound.push(run.start - 1)
    }

    if after != :space and not allows_bracket(before, simple_openers.has(run)) {
      pairing.bound.push(run.end)
    }
  }

  pairing
}
