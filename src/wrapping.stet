// Makes parts of a text into links, and back. These are the only ways that a note's own text is
// changed.
import ./inline { Role }

pub data Wrap { start: Int, end: Int, address: Text }

// A part of the text, and the address that it's to link to, if any.
data Piece { start: Int, words: List<u8>, address: Text? }

// Says whether the wraps are in order, don't overlap, and hold nothing but prose.
fn fit(roles: [Role], wraps: [Wrap]) -> Bool {
  every i, wrap in wraps {
    0 <= wrap.start < wrap.end <= roles.size
      and (i == 0 or wraps[i - 1].end <= wrap.start)
      and every at in wrap.start..wrap.end { roles[at] == :prose }
  }
}

spec fn part(text: [u8], start: Int, end: Int) -> [u8] {
  if 0 <= start <= end <= text.size { text[start..end] } else { [] }
}

spec fn end_of(wraps: [Wrap]) -> Int {
  if wraps.size == 0 { 0 } else { wraps[wraps.size - 1].end }
}

spec fn through_last(text: [u8], wraps: [Wrap]) -> [u8] {
  last = wraps.last() else return []
  earlier = wraps[..wraps.size - 1]
  link = ['['] + part(text, last.start, last.end) + [']', '('] + last.address.bytes + [')']
  through_last(text, earlier) + part(text, end_of(earlier), last.start) + link
}

// The text, with `[words](address)` in place of each wrap's words.
pub spec fn wrapped(text: [u8], wraps: [Wrap]) -> [u8] {
  through_last(text, wraps) + part(text, end_of(wraps), text.size)
}

fn pieces(text: [u8], roles: [Role], wraps: [Wrap]) -> List<Piece> {
  require roles.size == text.size, fit(roles, wraps)

  // No byte of the text is lost, changed, moved or repeated.
  claim result.flat_map(piece => piece.words) == text

  // No piece of code, markup or an existing link is put in a new link.
  claim every piece in result {
    piece.address is none
      or (0 <= piece.start
        and piece.start + piece.words.size <= text.size
        and piece.words == text[piece.start..piece.start + piece.words.size]
        and every at in piece.start..piece.start + piece.words.size { roles[at] == :prose })
  }

  // Every second piece is a link, with its own wrap's words and address, and no other piece is.
  claim result.size == 2 * wraps.size + 1
  claim every i, wrap in wraps {
    result[2 * i + 1].start == wrap.start
      and result[2 * i + 1].words == text[wrap.start..wrap.end]
      and result[2 * i + 1].address == wrap.address
  }

  claim every i in 0..=wraps.size { result[2 * i].address is none }
  claim result.flat_map(piece => as_markdown(piece)) == wrapped(text, wraps)

  var found = List<Piece>(), done = 0
  for at, wrap in wraps {
    invariant done == end_of(wraps[..at]) and found.size == 2 * at
    invariant found.flat_map(piece => as_markdown(piece)) == through_last(text, wraps[..at])

    found.push(Piece { start: done, words: text[done..wrap.start], address: none })
    found.push(Piece {
      start: wrap.start,
      words: text[wrap.start..wrap.end],
      address: wrap.address,
    })

    done = wrap.end
  }

  found.push(Piece { start: done, words: text[done..], address: none })
  found
}

spec fn as_markdown(piece: Piece) -> [u8] {
  address = piece.address else return piece.words
  ['['] + piece.words + [']', '('] + address.bytes + [')']
}

pub fn apply(text: [u8], roles: [Role], wraps: [Wrap]) -> List<u8> {
  require roles.size == text.size, fit(roles, wraps)

  // All that's added is the brackets and the address around each new link's words.
  claim result == pieces(text, roles, wraps).flat_map(piece => as_markdown(piece))

  // No link is left out, and each has its own address.
  claim result == wrapped(text, wraps)

  parts = pieces(text, roles, wraps)
  var linked = List<u8>()
  for piece in parts {
    if piece.address is some(address) {
      linked.push('[')
      linked.extend(piece.words)
      linked.extend([']', '('])
      linked.extend(address)
      linked.push(')')
    } else {
      linked.extend(piece.words)
    }
  }

  linked
}

// In a text that has the link, with its words at `start..end`, this is the position after it.
pub fn Wrap.link_end(self) -> Int { @end + "](".size + @address.size + ")".size }

// Says whether `start..end` is the words of `[words](address)`.
pub fn Wrap.is_applied(self, text: [u8]) -> Bool {
  0 < @start < @end
    and @link_end() <= text.size
    and text[@start - 1] == '['
    and text[@end] == ']'
    and text[@end + 1] == '('
    and text[@end + 2..@link_end() - 1] == @address.bytes
    and text[@link_end() - 1] == ')'
}

proof fn ignores_what_follows(text: [u8], more: [u8], wraps: [Wrap]) {
  require every wrap in wraps { wrap.start <= text.size and wrap.end <= text.size }
  claim through_last(text + more, wraps) == through_last(text, wraps)

  if wraps.size > 0 { ignores_what_follows(text, more, wraps[..wraps.size - 1]) }
}

// Returns the text with just the words of each link, and the wraps that would put the links back.
pub fn undo(text: [u8], links: [Wrap]) -> (List<u8>, List<Wrap>) {
  require every i, link in links {
    link.is_applied(text) and (i == 0 or links[i - 1].link_end() < link.start)
  }

  // Linking the words again would give back the very same text, so all that's gone is the marks
  // and the addresses.
  claim wrapped(result.0, result.1) == text
  claim result.1.size == links.size and every i, link in links {
    result.1[i].address == link.address
      and part(result.0, result.1[i].start, result.1[i].end) == text[link.start..link.end]
  }

  var bare = List<u8>(), wraps = List<Wrap>(), done = 0
  for at, link in links {
    invariant wraps.size == at and end_of(wraps) == bare.size
    invariant done == if at == 0 { 0 } else { links[at - 1].link_end() }
    invariant through_last(bare, wraps) == text[..done]
    invariant every i, each in wraps {
      0 <= each.start <= each.end <= bare.size
        and each.address == links[i].address
        and bare[each.start..each.end] == text[links[i].start..links[i].end]
    }

    proof ignores_what_follows(bare, text[done..link.start - 1] + text[link.start..link.end], wraps)
    bare.extend(text[done..link.start - 1])
    start = bare.size
    bare.extend(text[link.start..link.end])
    wraps.push(Wrap { start, end: bare.size, address: link.address })
    done = link.link_end()
  }

  proof ignores_what_follows(bare, text[done..], wraps)
  bare.extend(text[done..])
  (bare, wraps)
}

fn wrap(start: Int, end: Int) -> Wrap { Wrap { start, end, address: "x.md" } }

test "words are wrapped where they stand" {
  expect apply("a b c", [Role.prose; 5], [wrap(0, 1), wrap(4, 5)]) == "[a](x.md) b [c](x.md)".bytes
}

test "each link has its own address, even where two touch" {
  wraps = [Wrap { start: 0, end: 1, address: "a.md" }, Wrap { start: 1, end: 2, address: "b.md" }]
  expect apply("ab.", [Role.prose; 3], wraps) == "[a](a.md)[b](b.md).".bytes
}

test "undoing links gives back the text and its wraps" {
  (bare, wraps) = undo("[a](x.md)[b](x.md) [c](x.md).", [wrap(1, 2), wrap(10, 11), wrap(20, 21)])
  expect bare == "ab c.".bytes and wraps == [wrap(0, 1), wrap(1, 2), wrap(3, 4)]
}

test "wraps that overlap or hold code don't fit" {
  expect not fit([Role.prose; 3], [wrap(0, 2), wrap(1, 3)])
  expect not fit([:prose, :fixed], [wrap(0, 2)])
}
