// Turns the links that leave each note into the links that reach each note.
import ./collection { Reference }

// `source` is the note that has the link.
pub data Backlink { source: Int, reference: Reference }

pub spec fn is_in_order(listed: [Backlink], limit: Int) -> Bool {
  every i in 0..listed.size {
    listed[i].source < limit and every j in 0..i { listed[j].source < listed[i].source }
  }
}

// `outgoing` has the links in each note's own text. A source is quoted for its first link.
pub fn invert(outgoing: [List<Reference>]) -> List<List<Backlink>> {
  require every links in outgoing {
    every link in links { 0 <= link.target < outgoing.size }
  }

  claim result.size == outgoing.size

  // Each note that's listed is another note, with a link that leads here.
  claim every target, listed in result {
    every each in listed {
      0 <= each.source < outgoing.size
        and each.source != target
        and each.reference.target == target
        and outgoing[each.source].has(each.reference)
    }
  }

  // Each note that links here is listed.
  claim every source, links in outgoing {
    every link in links {
      link.target == source or any each in result[link.target] { each.source == source }
    }
  }

  // No note is listed twice.
  claim every listed in result { is_in_order(listed, outgoing.size) }

  var incoming = List.filled(outgoing.size, List<Backlink>())
  for source, links in outgoing {
    for reference in links {
      invariant every listed in incoming { is_in_order(listed, source + 1) }

      is_listed = incoming[reference.target].last()?.source == source
      if reference.target != source and not is_listed {
        incoming[reference.target].push(Backlink { source, reference })
      }
    }
  }

  incoming
}

fn to(target: Int, passage: Int) -> Reference { Reference { target, passage, start: 0, end: 0 } }

test "a note is listed once, for its first link, and never in itself" {
  expect invert([[to(1, 0), to(0, 1), to(1, 2)], [], [to(1, 3)]]) == [
    [],
    [Backlink { source: 0, reference: to(1, 0) }, Backlink { source: 2, reference: to(1, 3) }],
    [],
  ]
}
