// Works out how each file of a folder should change. It reads and writes nothing itself.
import ./collection { Collection }
import ./linker
import ./note { Note }

// `path` is relative to the folder of notes.
pub data File { path: Text, text: Text }

pub data NewLink { words: Text, target: Text }
pub data Change { path: Text, before: Text, after: Text, links: List<NewLink> }
pub data Tie { path: Text, line: Int, words: Text, namesakes: List<Text> }
pub data Problem { path: Text, line: Int? = none, message: Text }

pub data Plan {
  note_count: Int,
  changes: List<Change> = [],
  ties: List<Tie> = [],
  too_common: List<Text> = [],
  problems: List<Problem> = [],
}

// A note with its new links in it.
data Linked { note: Note, links: List<NewLink> = [] }

fn words_at(writer: Note, start: Int, end: Int) -> Text {
  writer.text[start..end].words().filter(word => word != ">").join(" ")
}

fn Plan.link(edit self, all: Collection, index: Int, skipped: Set<Text>) -> Linked {
  writer = all.notes[index]
  proposal = linker.propose(all, index, skipped)
  for tie in proposal.ties {
    @ties.push(Tie {
      path: writer.path,
      line: note.line_number(writer.text, tie.start),
      words: words_at(writer, tie.start, tie.end),
      namesakes: tie.owners.map(owner => all.notes[owner].path),
    })
  }

  if proposal.links.is_empty() { return Linked { note: writer } }
  linked = linker.with_links(all, index, proposal.links) else {
    @problems.push(Problem {
      path: writer.path,
      message: "not linked, since that would change how it reads",
    })

    return Linked { note: writer }
  }

  links = proposal.links.map(link => NewLink {
    words: words_at(writer, link.start, link.end),
    target: all.notes[link.target].path,
  })

  Linked { note: linked, links }
}

// `skipped` has the keys of the names that aren't to be linked.
pub fn make(files: [File], skipped: Set<Text> = Set()) -> Plan {
  all = Collection(files.map(file => Note(file.path, file.text)))
  var plan = Plan { note_count: files.size, too_common: all.too_common.keys().sorted() }
  for index, file in files {
    linked = plan.link(all, index, skipped)
    if linked.note.text == file.text { continue }
    plan.changes.push(Change {
      path: file.path,
      before: file.text,
      after: linked.note.text,
      links: linked.links,
    })
  }

  plan
}
