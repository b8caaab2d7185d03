// Takes a note's refused links out, and leaves their words.
import ./addresses
import ./collection { Collection }
import ./document
import ./linker
import ./mentions { Mention }
import ./note { Note }
import ./rules { Rulebook }
import ./wrapping { Wrap }

// A link in just the form that the linker writes. Its words are `mention` in what the passage
// shows, and `wrap` in the note's text.
pub data Written { target: Int, passage: Int, mention: Mention, wrap: Wrap }

// A note without some of its links, and the wraps that would put them back.
pub data Unlinked { note: Note, removed: List<Written>, wraps: List<Wrap> }

fn written_links(all: Collection, writer: Note) -> List<Written> {
  roles = writer.document.roles[..]
  var found = List<Written>()
  for at, links in all.references(writer).group_by(link => link.passage) {
    passage = writer.document.passages[at]
    origins = document.origins(roles, passage.block)
    names =
      Map.of(all.names.find_overlapping(passage.shown), name => ((name.start, name.end), name))
    for link in links {
      mention = names.get((link.start, link.end)) else continue
      if not all.names.owners[mention.key].has(link.target) { continue }

      (start, end) = (origins[mention.start], origins[mention.end - 1] + 1)
      wrap = Wrap {
        start,
        end,
        address: addresses.between(writer.path, all.notes[link.target].path),
      }

      is_picture = writer.text.get(start - 2) == '!'
      if is_picture or not wrap.is_applied(writer.text) or roles[start..end].has(:hidden) {
        continue
      }

      if not linker.has_room(writer, passage, mention, start - 1, wrap.link_end()) { continue }

      // A picture whose caption is a link has the same words as that link.
      if found.last()?.wrap == wrap { continue }
      found.push(Written { target: link.target, passage: at, mention, wrap })
    }
  }

  found
}

fn without(writer: Note, links: [Written]) -> Unlinked {
  (bytes, wraps) = wrapping.undo(writer.text, links.map(link => link.wrap))
  text = bytes.utf8() else panic("a link's marks are whole characters")
  Unlinked { note: Note(writer.path, text), removed: links, wraps }
}

fn Written.is_refused(self, writer: Note, rulebook: Rulebook) -> Bool {
  rulebook.refuses(writer.path, @mention.key, writer.text[@wrap.start..@wrap.end])
}

// Returns the removed links whose words are left where the linker could link them.
fn Unlinked.left_as_prose(self, writer: Note) -> List<Written> {
  var found = List<Written>()
  for at, link in @removed {
    Wrap { start, end, .. } = @wraps[at]
    passage = writer.document.passages[link.passage]
    if @note.document.roles[start..end].all(role => role == :prose)
        and linker.has_room(@note, passage, link.mention, start, end) {
      found.push(link)
    }
  }

  found
}

// A link that has to stay may change what the text around another one is, so the rest are tried
// again beside it.
fn in_linkable_places(writer: Note, take links: List<Written>) -> List<Written> {
  loop {
    placed = without(writer, links).left_as_prose(writer)
    if placed.size == links.size { return placed }
    links = placed
  }
}

// The note reads differently without all these links. Returns the position of one that's to blame.
fn find_needed(writer: Note, links: [Written]) -> Int {
  List
    .filled_by(links.size - 1, at => at)
    .partition_point(
      at => linker.only_gains_links(without(writer, links[..at + 1]).note, writer, at + 1)
    )
}

// Returns none if no link is to go.
pub fn unlink(all: Collection, index: Int, rulebook: Rulebook) -> Unlinked? {
  writer = all.notes[index]
  links = written_links(all, writer)
  if not links.any(link => link.is_refused(writer, rulebook)) { return none }

  // Places are judged without the allowed links too. So the links that this run goes on to add
  // can't make the next run decide otherwise.
  var going = in_linkable_places(writer, links).filter(link => link.is_refused(writer, rulebook))
  while not going.is_empty() {
    trial = without(writer, going)
    if linker.only_gains_links(trial.note, writer, going.size) { return trial }
    _ = going.remove(find_needed(writer, going))
  }

  none
}
