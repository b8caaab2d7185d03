// Works out how each file of a folder should change. It reads and writes nothing itself.
import ./addresses
import ./backlinks { Backlink }
import ./collection { Collection }
import ./excerpt
import ./linker
import ./note { Note }
import ./section

// `path` is relative to the folder of notes.
pub data File { path: Text, text: Text }

pub data NewLink { words: Text, target: Text }

pub data Change {
  path: Text,
  before: Text,
  after: Text,
  links: List<NewLink>,
  // How many notes its linked-from section lists.
  source_count: Int,
}

pub data Tie { path: Text, line: Int, words: Text, namesakes: List<Text> }
pub data Problem { path: Text, line: Int? = none, message: Text }

// Nothing can be changed safely until these are mended.
pub data Unusable { problems: List<Problem> }

pub data Plan {
  note_count: Int,
  changes: List<Change> = [],
  ties: List<Tie> = [],
  too_common: List<Text> = [],
  problems: List<Problem> = [],
}

// A note with its new links in it.
data Linked { note: Note, links: List<NewLink> = [] }

fn words_at(writer: Note, start: Int, end: Int) -> Text {
  writer.text[start..end].words().filter(word => word != ">").join(" ")
}

fn Plan.link(edit self, all: Collection, index: Int, skipped: Set<Text>) -> Linked {
  writer = all.notes[index]
  proposal = linker.propose(all, index, skipped)
  for tie in proposal.ties {
    @ties.push(Tie {
      path: writer.path,
      line: note.line_number(writer.text, tie.start),
      words: words_at(writer, tie.start, tie.end),
      namesakes: tie.owners.map(owner => all.notes[owner].path),
    })
  }

  if proposal.links.is_empty() { return Linked { note: writer } }
  linked = linker.with_links(all, index, proposal.links) else {
    @problems.push(Problem {
      path: writer.path,
      message: "not linked, since that would change how it reads",
    })

    return Linked { note: writer }
  }

  links = proposal.links.map(link => NewLink {
    words: words_at(writer, link.start, link.end),
    target: all.notes[link.target].path,
  })

  Linked { note: linked, links }
}

fn damaged(file: File, damage: section.Damage) -> Problem {
  Problem { path: file.path, line: damage.line, message: damage.fault.message }
}

// Everything is decided from the notes' own text, so nothing in a generated section can count.
fn own_notes(files: [File]) -> Collection {
  var notes = List<Note>(), doubts = List<(Int, section.Doubt)>(), problems = List<Problem>()
  for index, file in files {
    parts = section.detach(file.text) catch damage {
      problems.push(damaged(file, damage))
      continue
    }

    notes.push(Note(file.path, parts.own))
    for doubt in parts.doubts { doubts.push((index, doubt)) }
  }

  if not problems.is_empty() { fail Unusable { problems } }
  all = Collection(notes)

  // A line that looks typed is the user's, unless it stands for a note that does link here.
  for (index, doubt) in doubts {
    if all.links_back(index, doubt.address) { continue }
    file = files[index]
    problems.push(damaged(file, section.damage(file.text, doubt.at, :foreign_line)))
  }

  if not problems.is_empty() { fail Unusable { problems } }
  all
}

fn entry(target: Note, source: Note, backlink: Backlink) -> section.Entry {
  link = backlink.reference
  section.Entry {
    title: source.title,
    address: addresses.between(target.path, source.path),
    sentence: excerpt.sentence(source.document.passages[link.passage].shown, link.start, link.end),
  }
}

// Returns what a note's linked-from section should list.
fn Plan.entries(
  edit self,
  linked: [Linked],
  index: Int,
  incoming: [Backlink],
) -> List<section.Entry> {
  target = linked[index].note
  if target.document.unclosed is some(at) and not incoming.is_empty() {
    message = "this block is never closed, so a linked-from section can't follow it"
    @problems.push(Problem { path: target.path, line: note.line_number(target.text, at), message })
    return []
  }

  incoming.map(backlink => entry(target, linked[backlink.source].note, backlink))
}

// `skipped` has the keys of the names that aren't to be linked. `frozen` has the paths of notes
// that have to stay as they are, so only the links that they already have count.
pub fn make(files: [File], skipped: Set<Text> = Set(), frozen: Set<Text> = Set()) -> Plan {
  all = own_notes(files)
  var plan = Plan { note_count: files.size, too_common: all.too_common.keys().sorted() }
  linked = List.filled_by(files.size, index => {
    if frozen.has(files[index].path) {
      Linked { note: all.notes[index] }
    } else {
      plan.link(all, index, skipped)
    }
  })

  incoming = backlinks.invert(linked.map(each => all.references(each.note)))
  for index, file in files {
    if frozen.has(file.path) { continue }
    entries = plan.entries(linked, index, incoming[index])
    after = section.attach(linked[index].note.text, entries)
    if after == file.text { continue }
    links = linked[index].links
    plan.changes.push(Change {
      path: file.path,
      before: file.text,
      after,
      links,
      source_count: entries.size,
    })
  }

  plan
}
