// Turns a note's plain mentions of other notes into links.
import ./addresses
import ./collection { Collection }
import ./document { Passage }
import ./mentions { Mention }
import ./namesakes
import ./note { Note }
import ./rules { Rulebook }
import ./wrapping { Wrap }

// A mention that could become a link. `start..end` is in the note's text, and `key` is its name's.
data Site { section: Int, start: Int, end: Int, key: Text }

// A site whose name is known to mean the note at `target`.
pub data Candidate { section: Int, target: Int, start: Int, end: Int }

// A mention that could mean any of `owners`.
pub data Tie { start: Int, end: Int, owners: List<Int> }

pub data Proposal { links: List<Candidate>, ties: List<Tie> }

// After one of these, the words are part of something else, or a `[` would be, as in `![`.
const binds_forward = ascii_set(`!\[]^$@./#&<`)

// Says whether brackets around `start..end` would be read as a link, and change nothing near it.
pub fn has_room(writer: Note, passage: Passage, mention: Mention, start: Int, end: Int) -> Bool {
  if passage.shown.get(mention.start - 1) is some(byte) and binds_forward.has(byte) { return false }
  if writer.text.get(start - 1) == ']' or writer.text[start] is '^' | '!' { return false }

  // An underscore inside a word would become an emphasis mark.
  [start - 1, end].all(at => writer.text.get(at) != '_' or writer.document.roles[at] != :prose)
}

spec fn is_same_link(a: Candidate, b: Candidate) -> Bool {
  a.section == b.section and a.target == b.target
}

// `existing` has the section and the target of each link that the note already has.
fn first_in_each_section(candidates: [Candidate], existing: Set<(Int, Int)>) -> List<Candidate> {
  // A section never gains a link to a note that it already links to, or two links to one note.
  claim every link in result { not existing.has((link.section, link.target)) }
  claim every i in 0..result.size {
    every j in 0..i { not is_same_link(result[i], result[j]) }
  }

  // Each new link is the first candidate of its kind, and no kind is left out.
  claim every link in result {
    any i in 0..candidates.size {
      candidates[i] == link and every j in 0..i { not is_same_link(candidates[j], link) }
    }
  }

  claim every each in candidates {
    existing.has((each.section, each.target)) or any link in result { is_same_link(link, each) }
  }

  var chosen = List<Candidate>(), linked = copy existing
  for at, candidate in candidates {
    invariant every pair: (Int, Int) {
      linked.has(pair)
        == (existing.has(pair) or any link in chosen { (link.section, link.target) == pair })
    }

    invariant every each in candidates[..at] { linked.has((each.section, each.target)) }

    if linked.add((candidate.section, candidate.target)) { chosen.push(candidate) }
  }

  chosen
}

fn sites(all: Collection, index: Int, rulebook: Rulebook) -> List<Site> {
  // No site has a common or a refused name, or any byte of code, markup or a link.
  claim every site in result {
    own = all.notes[index]
    not all.too_common.has(site.key)
      and own.text.slice(site.start, site.end) is some(spelled)
      and not rulebook.refuses(own.path, site.key, spelled)
  }

  claim every site in result {
    every at in site.start..site.end { all.notes[index].document.roles.get(at) == :prose }
  }

  writer = all.notes[index]
  roles = writer.document.roles[..]
  var found = List<Site>()
  for at, passage in writer.document.passages {
    origins = document.origins(roles, passage.block)
    for mention in all.mentions[index][at] {
      (start, end) = (origins[mention.start], origins[mention.end - 1] + 1)
      if all.too_common.has(mention.key) { continue }
      if roles[start..end].any(role => role != :prose) { continue }
      if not has_room(writer, passage, mention, start, end) { continue }
      if rulebook.refuses(writer.path, mention.key, writer.text[start..end]) { continue }
      found.push(Site { section: passage.section, start, end, key: mention.key })
    }
  }

  found
}

// Returns the section and the target of each link that the note already has.
fn existing_links(all: Collection, index: Int) -> Set<(Int, Int)> {
  writer = all.notes[index]
  passages = writer.document.passages[..]
  Set.of(all.references(writer).map(link => (passages[link.passage].section, link.target)))
}

fn meaning_at(all: Collection, index: Int, site: Site) -> namesakes.Meaning {
  namesakes.meaning(all.notes, index, all.names.owners[site.key])
}

spec fn asks_for(site: Site, meaning: namesakes.Meaning, link: Candidate) -> Bool {
  site.section == link.section and meaning is :other(target) and target == link.target
}

pub fn propose(all: Collection, index: Int, rulebook: Rulebook) -> Proposal {
  spec mentioned = sites(all, index, rulebook)

  // Each link is on a name that `meaning` settled, so never on a tie. It leads to the note that was
  // chosen, and no earlier site in its section means that note.
  claim every link in result.links {
    any i in 0..mentioned.size {
      link.start == mentioned[i].start
        and link.end == mentioned[i].end
        and asks_for(mentioned[i], meaning_at(all, index, mentioned[i]), link)
        and every j in 0..i {
          not asks_for(mentioned[j], meaning_at(all, index, mentioned[j]), link)
        }
    }
  }

  // No link is on words that the rules refuse in this note.
  claim every link in result.links {
    own = all.notes[index]
    any site in mentioned {
      site.start == link.start
        and site.end == link.end
        and own.text.slice(link.start, link.end) is some(spelled)
        and not rulebook.refuses(own.path, site.key, spelled)
    }
  }

  // Each settled name's section ends up with a link to that note, and each tie is reported.
  claim every site in mentioned {
    if meaning_at(all, index, site) is :other(target) {
      existing_links(all, index).has((site.section, target))
        or any link in result.links { link.section == site.section and link.target == target }
    }
  }

  claim every site in mentioned {
    if meaning_at(all, index, site) is :tie {
      any tie in result.ties { all.names.owners.get(site.key) == tie.owners }
    }
  }

  // No note links to itself, and no section gains a second link to a note.
  claim every i, link in result.links {
    link.target != index
      and not existing_links(all, index).has((link.section, link.target))
      and every j in 0..i { not is_same_link(link, result.links[j]) }
  }

  var candidates = List<Candidate>(), ties = Map<Text, Tie>()
  found = sites(all, index, rulebook)
  for at, site in found {
    invariant every link in candidates { link.target != index }
    invariant every k, link in candidates {
      (any j in 0..k { is_same_link(candidates[j], link) }) or any i in 0..at {
        link.start == found[i].start
          and link.end == found[i].end
          and asks_for(found[i], meaning_at(all, index, found[i]), link)
          and every j in 0..i {
            not asks_for(found[j], meaning_at(all, index, found[j]), link)
          }
      }
    }

    invariant every done in found[..at] {
      if meaning_at(all, index, done) is :other(target) {
        any link in candidates { link.section == done.section and link.target == target }
      }
    }

    invariant every done in found[..at] {
      if meaning_at(all, index, done) is :tie { ties.has(done.key) }
    }

    invariant every name, tie in ties { all.names.owners.get(name) == tie.owners }

    Site { section, start, end, key } = site
    match meaning_at(all, index, site) {
      :other(target) => candidates.push(Candidate { section, target, start, end })
      :tie => _ = ties.get_or_insert(key, Tie { start, end, owners: all.names.owners[key] })
      :itself => {}
    }
  }

  links = first_in_each_section(candidates, existing_links(all, index))
  Proposal { links, ties: ties.values() }
}

fn link_count(of: Note) -> Int { of.document.passages.sum(passage => passage.links.size) }

fn reads_the_same(before: Note, after: Note) -> Bool {
  before.document.passages.map(passage => (passage.block.kind, passage.shown[..]))
    == after.document.passages.map(passage => (passage.block.kind, passage.shown[..]))
}

pub fn only_gains_links(before: Note, after: Note, count: Int) -> Bool {
  reads_the_same(before, after) and link_count(after) == link_count(before) + count
}

pub fn wraps(all: Collection, index: Int, links: [Candidate]) -> List<Wrap> {
  // Each link is given the address of its own target.
  claim result.size == links.size
  claim every i, link in links {
    result[i].start == link.start
      and result[i].end == link.end
      and result[i].address == addresses.between(all.notes[index].path, all.notes[link.target].path)
  }

  links.map(link => Wrap {
    start: link.start,
    end: link.end,
    address: addresses.between(all.notes[index].path, all.notes[link.target].path),
  })
}

// Returns the note with these links in it. It's read again, and the result is none if the Markdown
// around a link has made it come out as anything else.
pub fn with_links(all: Collection, index: Int, links: [Candidate]) -> Note? {
  claim if result is some(linked) { reads_the_same(all.notes[index], linked) }
  claim if result is some(linked) {
    linked.text.bytes == wrapping.wrapped(all.notes[index].text, wraps(all, index, links))
      and identical(linked, Note(all.notes[index].path, linked.text))
  }

  writer = all.notes[index]
  bytes = wrapping.apply(writer.text, writer.document.roles, wraps(all, index, links))
  linked = Note(writer.path, bytes.utf8() else panic("a mention is whole characters"))
  if only_gains_links(writer, linked, links.size) { linked } else { none }
}
