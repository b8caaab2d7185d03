// Turns a note's plain mentions of other notes into links.
import ./addresses
import ./collection { Collection }
import ./document { Passage }
import ./mentions { Mention }
import ./namesakes
import ./note { Note }
import ./wrapping { Wrap }

// A mention that could become a link. `start..end` is in the note's text.
pub data Candidate { section: Int, target: Int, start: Int, end: Int }

// A mention that could mean any of `owners`.
pub data Tie { start: Int, end: Int, owners: List<Int> }

pub data Proposal { links: List<Candidate>, ties: List<Tie> }

// After one of these, the words are part of something else, or a `[` would be, as in `![`.
const binds_forward = ascii_set(`!\[]^$@./#&<`)

// Says whether brackets around `start..end` would be read as a link, and change nothing near it.
fn has_room(writer: Note, passage: Passage, mention: Mention, start: Int, end: Int) -> Bool {
  if passage.shown.get(mention.start - 1) is some(byte) and binds_forward.has(byte) { return false }
  if writer.text.get(start - 1) == ']' or writer.text[start] is '^' | '!' { return false }

  // An underscore inside a word would become an emphasis mark.
  [start - 1, end].all(at => writer.text.get(at) != '_' or writer.document.roles[at] != :prose)
}

spec fn is_same_link(a: Candidate, b: Candidate) -> Bool {
  a.section == b.section and a.target == b.target
}

// `existing` has the section and the target of each link that the note already has.
fn first_in_each_section(candidates: [Candidate], existing: Set<(Int, Int)>) -> List<Candidate> {
  // A section never gains a link to a note that it already links to, or two links to one note.
  claim every link in result { not existing.has((link.section, link.target)) }
  claim every i in 0..result.size {
    every j in 0..i { not is_same_link(result[i], result[j]) }
  }

  // Each new link is the first candidate of its kind, and no kind is left out.
  claim every link in result {
    any i in 0..candidates.size {
      candidates[i] == link and every j in 0..i { not is_same_link(candidates[j], link) }
    }
  }

  claim every each in candidates {
    existing.has((each.section, each.target)) or any link in result { is_same_link(link, each) }
  }

  var chosen = List<Candidate>(), linked = copy existing
  for at, candidate in candidates {
    invariant every pair: (Int, Int) {
      linked.has(pair)
        == (existing.has(pair) or any link in chosen { (link.section, link.target) == pair })
    }

    invariant every each in candidates[..at] { linked.has((each.section, each.target)) }

    if linked.add((candidate.section, candidate.target)) { chosen.push(candidate) }
  }

  chosen
}

// `skipped` has the keys of names that the user doesn't want linked.
pub fn propose(all: Collection, index: Int, skipped: Set<Text>) -> Proposal {
  writer = all.notes[index]
  (passages, roles) = (writer.document.passages[..], writer.document.roles[..])
  var candidates = List<Candidate>(), ties = Map<Text, Tie>()
  for at, passage in passages {
    origins = document.origins(roles, passage.block)
    for mention in all.mentions[index][at] {
      (start, end) = (origins[mention.start], origins[mention.end - 1] + 1)
      if all.too_common.has(mention.key) or skipped.has(mention.key) { continue }
      if roles[start..end].any(role => role != :prose) { continue }
      if not has_room(writer, passage, mention, start, end) { continue }

      owners = all.names.owners[mention.key]
      match namesakes.meaning(all.notes, index, owners) {
        :other(target) =>
          candidates.push(Candidate { section: passage.section, target, start, end })
        :tie => _ = ties.get_or_insert(mention.key, Tie { start, end, owners })
        :itself => {}
      }
    }
  }

  existing = all.references(writer).map(link => (passages[link.passage].section, link.target))
  Proposal { links: first_in_each_section(candidates, Set.of(existing)), ties: ties.values() }
}

fn link_count(of: Note) -> Int { of.document.passages.sum(passage => passage.links.size) }

fn reads_the_same(before: Note, after: Note) -> Bool {
  before.document.passages.map(passage => (passage.block.kind, passage.shown[..]))
    == after.document.passages.map(passage => (passage.block.kind, passage.shown[..]))
}

// Returns the note with these links in it. It's read again, and the result is none if the Markdown
// around a link has made it come out as anything else.
pub fn with_links(all: Collection, index: Int, links: [Candidate]) -> Note? {
  claim if result is some(linked) { reads_the_same(all.notes[index], linked) }

  writer = all.notes[index]
  wraps = links.map(link => Wrap {
    start: link.start,
    end: link.end,
    address: addresses.between(writer.path, all.notes[link.target].path),
  })

  bytes = wrapping.apply(writer.text, writer.document.roles, wraps)
  linked = Note(writer.path, bytes.utf8() else panic("a mention is whole characters"))
  is_right =
    reads_the_same(writer, linked) and link_count(linked) == link_count(writer) + links.size
  if is_right { linked } else { none }
}
