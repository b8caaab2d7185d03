// Makes parts of a text into links. This is the only way that a note's own text is changed.
import ./inline { Role }

pub data Wrap { start: Int, end: Int, address: Text }

// A part of the text, and the address that it's to link to, if any.
data Piece { start: Int, words: List<u8>, address: Text? }

// Says whether the wraps are in order, don't overlap, and hold nothing but prose.
fn fit(roles: [Role], wraps: [Wrap]) -> Bool {
  every i, wrap in wraps {
    0 <= wrap.start < wrap.end <= roles.size
      and (i == 0 or wraps[i - 1].end <= wrap.start)
      and every at in wrap.start..wrap.end { roles[at] == :prose }
  }
}

fn pieces(text: [u8], roles: [Role], wraps: [Wrap]) -> List<Piece> {
  require roles.size == text.size, fit(roles, wraps)

  // No byte of the text is lost, changed, moved or repeated.
  claim result.flat_map(piece => piece.words) == text

  // No piece of code, markup or an existing link is put in a new link.
  claim every piece in result {
    piece.address is none
      or (0 <= piece.start
        and piece.start + piece.words.size <= text.size
        and piece.words == text[piece.start..piece.start + piece.words.size]
        and every at in piece.start..piece.start + piece.words.size { roles[at] == :prose })
  }

  var found = List<Piece>(), done = 0
  for wrap in wraps {
    found.push(Piece { start: done, words: text[done..wrap.start], address: none })
    found.push(Piece {
      start: wrap.start,
      words: text[wrap.start..wrap.end],
      address: wrap.address,
    })

    done = wrap.end
  }

  found.push(Piece { start: done, words: text[done..], address: none })
  found
}

spec fn as_markdown(piece: Piece) -> [u8] {
  address = piece.address else return piece.words
  ['['] + piece.words + [']', '('] + address.bytes + [')']
}

pub fn apply(text: [u8], roles: [Role], wraps: [Wrap]) -> List<u8> {
  require roles.size == text.size, fit(roles, wraps)

  // All that's added is the brackets and the address around each new link's words.
  claim result == pieces(text, roles, wraps).flat_map(piece => as_markdown(piece))

  parts = pieces(text, roles, wraps)
  var linked = List<u8>()
  for piece in parts {
    if piece.address is some(address) {
      linked.push('[')
      linked.extend(piece.words)
      linked.extend([']', '('])
      linked.extend(address)
      linked.push(')')
    } else {
      linked.extend(piece.words)
    }
  }

  linked
}

fn wrap(start: Int, end: Int) -> Wrap { Wrap { start, end, address: "x.md" } }

test "words are wrapped where they stand" {
  expect apply("a b c", [Role.prose; 5], [wrap(0, 1), wrap(4, 5)]) == "[a](x.md) b [c](x.md)".bytes
}

test "wraps that overlap or hold code don't fit" {
  expect not fit([Role.prose; 3], [wrap(0, 2), wrap(1, 3)])
  expect not fit([:prose, :fixed], [wrap(0, 2)])
}
