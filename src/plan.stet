// Works out how each file of a folder should change. It reads and writes nothing itself.
import ./addresses
import ./backlinks { Backlink }
import ./collection { Collection }
import ./excerpt
import ./linker
import ./note { Note }
import ./rules { Rule, Rulebook }
import ./section
import ./unlinker
import ./wrapping

// `path` is relative to the folder of notes.
pub data File { path: Text, text: Text }

// A link that a run adds or removes, as the report words it. `target` is a note's path.
pub data ReportedLink { words: Text, target: Text }

pub data Change {
  path: Text,
  before: Text,
  after: Text,
  removed: List<ReportedLink>,
  links: List<ReportedLink>,
  // How many notes its linked-from section lists.
  source_count: Int,
}

pub data Tie { path: Text, line: Int, words: Text, namesakes: List<Text> }
pub data Problem { path: Text, line: Int? = none, message: Text }

// Nothing can be changed safely until these are mended.
pub data Unusable { problems: List<Problem> }

pub data Plan {
  note_count: Int,
  changes: List<Change> = [],
  ties: List<Tie> = [],
  too_common: List<Text> = [],
  problems: List<Problem> = [],
}

// A run neither adds links to a note nor takes them out, unless it's `editable`.
type Standing =
  | editable
  | left_alone  // A `leave` rule covers it, so only a section that it already has is refreshed.
  | unsavable   // Saving it has failed in this run, so `make` plans no change to it at all.

// A note that's both counts as left alone, since that also decides what's reported about it.
fn standing(path: Str, rulebook: Rulebook, unsavable: Set<Text>) -> Standing {
  if rulebook.leaves(path) { return :left_alone }
  if unsavable.has(path) { :unsavable } else { :editable }
}

// A note with its new links in it. `links_withheld` says that they were left out, since they
// would have changed how it reads.
data Linked {
  note: Note,
  links: List<ReportedLink> = [],
  ties: List<Tie> = [],
  links_withheld: Bool = false,
  is_left_alone: Bool = false,
}

fn words_at(writer: Note, start: Int, end: Int) -> Text {
  writer.text[start..end].words().filter(word => word != ">").join(" ")
}

// Its links and names are what reading its text gives, and aren't left over from an earlier text.
spec fn matches_its_text(held: Note) -> Bool {
  opaque
  if Note(held.path, held.text) returns reread { identical(held, reread) }
}

// A note without its refused links.
data Cleared { note: Note, removed: List<ReportedLink> = [] }

fn unlink_note(all: Collection, index: Int, rulebook: Rulebook, unsavable: Set<Text>) -> Cleared {
  spec own = all.notes[index]
  spec is_editable = not unsavable.has(own.path) and not rulebook.leaves(own.path)
  claim if is_editable and unlinker.unlink(all, index, rulebook) is some(done) {
    identical(result.note, done.note)
  } else {
    identical(result.note, own)
  }

  claim result.note.path == own.path
  claim if matches_its_text(own) { matches_its_text(result.note) }

  writer = all.notes[index]
  if standing(writer.path, rulebook, unsavable) != :editable { return Cleared { note: writer } }
  unlinked = unlinker.unlink(all, index, rulebook) else return Cleared { note: writer }
  removed = unlinked.removed.map(link => ReportedLink {
    words: words_at(writer, link.wrap.start, link.wrap.end),
    target: all.notes[link.target].path,
  })

  Cleared { note: unlinked.note, removed }
}

// The notes that are to be linked, and the links that each has lost.
data Remaining { all: Collection, removed: List<List<ReportedLink>> }

fn remaining(
  take all: Collection,
  rulebook: Rulebook,
  unsavable: Set<Text>,
  unlink: Bool,
) -> Remaining {
  claim if not unlink { identical(result.all, old all) }
  claim result.all.notes.size == (old all).notes.size
  claim every i, own in (old all).notes {
    result.all.notes[i].path == own.path
      and (if matches_its_text(own) { matches_its_text(result.all.notes[i]) })
      and if unlink {
        identical(result.all.notes[i], unlink_note(old all, i, rulebook, unsavable).note)
      }
  }

  if not unlink {
    removed = List.filled(all.notes.size, List<ReportedLink>())
    return Remaining { all, removed }
  }

  var notes = List<Note>(), removed = List<List<ReportedLink>>()
  for index in 0..all.notes.size {
    cleared = unlink_note(all, index, rulebook, unsavable)
    notes.push(cleared.note)
    removed.push(cleared.removed)
  }

  Remaining { all: Collection(notes), removed }
}

fn link_note(all: Collection, index: Int, rulebook: Rulebook) -> Linked {
  spec own = all.notes[index]
  spec proposed = linker.propose(all, index, rulebook).links
  claim if result.links_withheld or proposed.is_empty() {
    identical(result.note, own)
  } else {
    result.note.text.bytes == wrapping.wrapped(own.text, linker.wraps(all, index, proposed))
      and identical(result.note, Note(own.path, result.note.text))
  }

  claim result.note.path == own.path and not result.is_left_alone
  claim if matches_its_text(own) { matches_its_text(result.note) }

  writer = all.notes[index]
  proposal = linker.propose(all, index, rulebook)
  ties = proposal.ties.map(tie => Tie {
    path: writer.path,
    line: note.line_number(writer.text, tie.start),
    words: words_at(writer, tie.start, tie.end),
    namesakes: tie.owners.map(owner => all.notes[owner].path),
  })

  if proposal.links.is_empty() { return Linked { note: writer, ties } }
  linked = linker.with_links(all, index, proposal.links)
    else return Linked { note: writer, ties, links_withheld: true }

  links = proposal.links.map(link => ReportedLink {
    words: words_at(writer, link.start, link.end),
    target: all.notes[link.target].path,
  })

  Linked { note: linked, links, ties }
}

fn link_notes(all: Collection, rulebook: Rulebook, unsavable: Set<Text>) -> List<Linked> {
  claim result.size == all.notes.size
  claim every i, own in all.notes {
    if unsavable.has(own.path) or rulebook.leaves(own.path) {
      identical(result[i].note, own)
    } else {
      identical(result[i], link_note(all, i, rulebook))
    }
  }

  claim every i, own in all.notes {
    result[i].note.path == own.path
      and result[i].is_left_alone == rulebook.leaves(own.path)
      and if matches_its_text(own) { matches_its_text(result[i].note) }
  }

  List.filled_by(all.notes.size, index => {
    own = all.notes[index]
    match standing(own.path, rulebook, unsavable) {
      :editable => link_note(all, index, rulebook)
      :left_alone => Linked { note: own, is_left_alone: true }
      :unsavable => Linked { note: own }
    }
  })
}

fn damaged(file: File, damage: section.Damage) -> Problem {
  Problem { path: file.path, line: damage.line, message: damage.fault.message }
}

// Everything is decided from the notes' own text, so nothing in a generated section can count.
fn own_notes(files: [File]) -> Collection {
  claim if succeeds {
    result.notes.size == files.size and every i, file in files {
      section.detach(file.text) returns parts
        and identical(result.notes[i], Note(file.path, parts.own))
    }
  }

  claim if succeeds {
    every i, file in files {
      result.notes[i].path == file.path and matches_its_text(result.notes[i])
    }
  }

  var notes = List<Note>(), doubts = List<(Int, section.Doubt)>(), problems = List<Problem>()
  for index, file in files {
    parts = section.detach(file.text) catch damage {
      problems.push(damaged(file, damage))
      continue
    }

    notes.push(Note(file.path, parts.own))
    for doubt in parts.doubts { doubts.push((index, doubt)) }
  }

  if not problems.is_empty() { fail Unusable { problems } }
  all = Collection(notes)

  // A line that looks typed is the user's, unless it stands for a note that does link here.
  for (index, doubt) in doubts {
    if all.links_back(index, doubt.address) { continue }
    file = files[index]
    problems.push(damaged(file, section.damage(file.text, doubt.at, :foreign_line)))
  }

  if not problems.is_empty() { fail Unusable { problems } }
  all
}

fn entry(target: Note, source: Note, backlink: Backlink) -> section.Entry {
  link = backlink.reference
  section.Entry {
    title: source.title,
    address: addresses.between(target.path, source.path),
    sentence: excerpt.sentence(source.document.passages[link.passage].shown, link.start, link.end),
  }
}

fn sources(all: Collection, linked: [Linked]) -> List<List<Backlink>> {
  claim result.size == linked.size

  // A list has only other notes, each once and for a link of its own that leads here.
  claim every target, listed in result {
    backlinks.is_in_order(listed, linked.size) and every each in listed {
      each.source >= 0
        and each.source != target
        and each.reference.target == target
        and all.references(linked[each.source].note).has(each.reference)
    }
  }

  // Each note that links here is listed.
  claim every source, draft in linked {
    every link in all.references(draft.note) {
      link.target == source or any each in result[link.target] { each.source == source }
    }
  }

  backlinks.invert(linked.map(each => all.references(each.note)))
}

// Returns the start of a block that's still open, if the note's section would have to follow it.
// A note that's left alone has nothing put at its end.
fn Linked.blocked_at(self) -> Int? {
  if @is_left_alone { none } else { @note.document.unclosed }
}

// Returns what a note's linked-from section should list.
fn entries(linked: [Linked], index: Int, incoming: [Backlink]) -> List<section.Entry> {
  spec here = linked[index].note
  claim result.size
    == if linked[index].is_left_alone or here.document.unclosed is none { incoming.size } else { 0 }

  // Each entry names its own source, and has that note's address.
  claim every i, each in result {
    source = linked[incoming[i].source].note
    each.title == source.title and each.address == addresses.between(here.path, source.path)
  }

  target = linked[index].note
  if linked[index].blocked_at() is not none { return [] }
  incoming.map(backlink => entry(target, linked[backlink.source].note, backlink))
}

// Returns what a file should hold. A note that's left alone gains no section, but one that it
// already has mustn't go on listing the wrong notes.
fn finished(file: File, draft: Linked, listed: [section.Entry]) -> Text {
  claim if draft.is_left_alone {
    section.refresh(file.text, listed) returns fresh and result == fresh
  } else {
    result == section.attach(draft.note.text, listed)
  }

  claim if draft.is_left_alone and section.has_none(file.text) { result == file.text }

  if not draft.is_left_alone { return section.attach(draft.note.text, listed) }
  section.refresh(file.text, listed) catch _ { panic("a damaged section has stopped the run") }
}

spec fn falls_short(draft: Linked, incoming: [Backlink]) -> Bool {
  draft.links_withheld
    or (not draft.is_left_alone and draft.note.document.unclosed is not none and incoming.size > 0)
}

fn problems_in(linked: [Linked], incoming: [List<Backlink>]) -> List<Problem> {
  require incoming.size == linked.size
  claim every i, each in linked {
    if falls_short(each, incoming[i]) {
      any problem in result { problem.path == each.note.path }
    }
  }

  var problems = List<Problem>()
  for index, each in linked {
    Note { path, text, .. } = each.note
    if each.links_withheld {
      problems.push(Problem { path, message: "not linked, since that would change how it reads" })
    }

    if each.blocked_at() is some(at) and not incoming[index].is_empty() {
      message = "this block is never closed, so a linked-from section can't follow it"
      problems.push(Problem { path, line: note.line_number(text, at), message })
    }
  }

  problems
}

// `unsavable` has the paths of notes that this run has failed to save, so only the links that they
// already have count.
pub fn make(
  files: [File],
  given: [Rule] = [],
  unsavable: Set<Text> = Set(),
  unlink: Bool = false,
) -> Plan {
  spec read = own_notes(files)
  spec cleared = remaining(read, Rulebook(given), unsavable, unlink).all
  spec drafts = link_notes(cleared, Rulebook(given), unsavable)
  spec lists = sources(cleared, drafts)
  claim succeeds == (own_notes(files) succeeds)

  // There's a plan only if no section is damaged, and it's made from the files' own text.
  claim if succeeds {
    read.notes.size == files.size and every i, file in files {
      section.detach(file.text) returns parts
        and identical(read.notes[i], Note(file.path, parts.own))
    }
  }

  // Only `unlink` takes anything out of that text.
  claim if succeeds and not unlink { identical(cleared, read) }

  // A file's draft is what's left, with each proposed link and no other change.
  claim if succeeds {
    drafts.size == files.size and every i, own in cleared.notes {
      if unsavable.has(own.path) or drafts[i].is_left_alone or drafts[i].links_withheld {
        drafts[i].note.text == own.text
      } else {
        proposed = linker.propose(cleared, i, Rulebook(given)).links
        drafts[i].note.text.bytes == wrapping.wrapped(own.text, linker.wraps(cleared, i, proposed))
      }
    }
  }

  // The lists come from reading just the text that's saved above each section. So they count the
  // new links, and nothing that was in an old section.
  claim if succeeds {
    every i, file in files {
      drafts[i].note.path == file.path and matches_its_text(drafts[i].note)
    }
  }

  // The notes that are left alone are just those that the rules say.
  claim if succeeds {
    every i, file in files { drafts[i].is_left_alone == Rulebook(given).leaves(file.path) }
  }

  // Such a note is never changed unless it already has a section, and then only by refreshing that.
  claim if succeeds {
    every change in result.changes {
      if Rulebook(given).leaves(change.path) {
        not section.has_none(change.before) and any i in 0..files.size {
          section.refresh(change.before, entries(drafts, i, lists[i])) returns fresh
            and files[i].path == change.path
            and change.after == fresh
        }
      }
    }
  }

  // A change replaces a file's text with that file's draft and section.
  claim if succeeds {
    every change in result.changes {
      any i, file in files {
        change.path == file.path
          and change.before == file.text
          and change.after == finished(file, drafts[i], entries(drafts, i, lists[i]))
          and not unsavable.has(file.path)
      }
    }
  }

  // Each file that isn't yet its draft and section is changed.
  claim if succeeds {
    every i, file in files {
      unsavable.has(file.path)
        or file.text == finished(file, drafts[i], entries(drafts, i, lists[i]))
        or any change in result.changes { change.path == file.path }
    }
  }

  // A note that goes without its links or its section is reported, unless the rules ask for that.
  claim if succeeds {
    every i, draft in drafts {
      if falls_short(draft, lists[i]) {
        any problem in result.problems { problem.path == draft.note.path }
      }
    }
  }

  rulebook = Rulebook(given)
  Remaining { all, removed } = remaining(own_notes(files), rulebook, unsavable, unlink)
  too_common = all.too_common.keys().sorted()
  linked = link_notes(all, rulebook, unsavable)
  incoming = sources(all, linked)
  var changes = List<Change>()
  for index, file in files {
    if unsavable.has(file.path) { continue }
    listed = entries(linked, index, incoming[index])
    after = finished(file, linked[index], listed)
    if after == file.text { continue }
    links = linked[index].links
    changes.push(Change {
      path: file.path,
      before: file.text,
      after,
      removed: removed[index],
      links,
      source_count: listed.size,
    })
  }

  Plan {
    note_count: files.size,
    changes,
    ties: linked.flat_map(each => each.ties),
    too_common,
    problems: problems_in(linked, incoming),
  }
}
