// Takes a note's refused links out, and leaves their words.
import ./addresses
import ./collection { Collection }
import ./document
import ./linker
import ./mentions { Mention }
import ./note { Note }
import ./rules { Rulebook }
import ./wrapping { Wrap }

// A link in just the form that the linker writes. Its words are `mention` in what the passage
// shows, and `wrap` in the note's text.
pub data Written { target: Int, passage: Int, mention: Mention, wrap: Wrap }

// A note without some of its links, and the wraps that would put them back.
pub data Unlinked { note: Note, removed: List<Written>, wraps: List<Wrap> }

// Its name is one of its target's, and its address is the one that the linker would give it.
spec fn is_as_written(all: Collection, writer: Note, link: Written) -> Bool {
  all.names.owners.get(link.mention.key) is some(owners)
    and owners.has(link.target)
    and all.notes.get(link.target) is some(target)
    and link.wrap.address == addresses.between(writer.path, target.path)
    and link.wrap.is_applied(writer.text)
}

fn written_links(all: Collection, writer: Note) -> List<Written> {
  claim every link in result { is_as_written(all, writer, link) }

  roles = writer.document.roles[..]
  var found = List<Written>()
  for at, links in all.references(writer).group_by(link => link.passage) {
    passage = writer.document.passages[at]
    origins = document.origins(roles, passage.block)
    names =
      Map.of(all.names.find_overlapping(passage.shown), name => ((name.start, name.end), name))
    for link in links {
      mention = names.get((link.start, link.end)) else continue
      if not all.names.owners[mention.key].has(link.target) { continue }

      (start, end) = (origins[mention.start], origins[mention.end - 1] + 1)
      address = addresses.between(writer.path, all.notes[link.target].path)
      wrap = Wrap { start, end, address }
      is_picture = writer.text.get(start - 2) == '!'
      has_markup = roles[start..end].has(:hidden)
      if is_picture or has_markup or not wrap.is_applied(writer.text) { continue }
      if not linker.has_room(writer, passage, mention, start - 1, wrap.link_end()) { continue }

      // A picture whose caption is a link has the same words as that link.
      if found.last()?.wrap == wrap { continue }
      found.push(Written { target: link.target, passage: at, mention, wrap })
    }
  }

  found
}

fn without(writer: Note, links: [Written]) -> Unlinked {
  claim result.removed == links and result.wraps.size == links.size
  claim result.note.text.bytes == wrapping.undo(writer.text, links.map(link => link.wrap)).0
  claim wrapping.wrapped(result.note.text, result.wraps) == writer.text.bytes
  claim identical(result.note, Note(writer.path, result.note.text))

  (bytes, wraps) = wrapping.undo(writer.text, links.map(link => link.wrap))
  text = bytes.utf8() else panic("a link's marks are whole characters")
  Unlinked { note: Note(writer.path, text), removed: links, wraps }
}

fn Written.is_refused(self, writer: Note, rulebook: Rulebook) -> Bool {
  rulebook.refuses(writer.path, @mention.key, writer.text[@wrap.start..@wrap.end])
}

// Returns the removed links whose words are left where the linker could link them.
fn Unlinked.left_as_prose(self, writer: Note) -> List<Written> {
  claim every link in result { @removed.has(link) }

  var found = List<Written>()
  for at, link in @removed {
    Wrap { start, end, .. } = @wraps[at]
    passage = writer.document.passages[link.passage]
    if @note.document.roles[start..end].all(role => role == :prose)
        and linker.has_room(@note, passage, link.mention, start, end) {
      found.push(link)
    }
  }

  found
}

// A link that has to stay may change what the text around another one is, so the rest are tried
// again beside it.
fn in_linkable_places(writer: Note, take links: List<Written>) -> List<Written> {
  claim every link in result { (old links).has(link) }

  loop {
    placed = without(writer, links).left_as_prose(writer)
    if placed.size == links.size { return placed }
    links = placed
  }
}

// The note reads differently without all these links. Returns the position of one that's to blame.
fn find_needed(writer: Note, links: [Written]) -> Int {
  counts = List.filled_by(links.size - 1, at => at + 1)
  counts.partition_point(
    count => linker.only_gains_links(without(writer, links[..count]).note, writer, count)
  )
}

// Returns none if no link is to go.
pub fn unlink(all: Collection, index: Int, rulebook: Rulebook) -> Unlinked? {
  spec own = all.notes[index]

  // Only refused links go, and only those in the linker's own form.
  claim if result is some(done) {
    identical(done, without(own, done.removed)) and every link in done.removed {
      is_as_written(all, own, link)
        and rulebook.refuses(own.path, link.mention.key, own.text[link.wrap.start..link.wrap.end])
    }
  }

  // The note reads the same, and linking those words again would give back its very bytes.
  claim if result is some(done) {
    linker.only_gains_links(done.note, own, done.removed.size)
      and wrapping.wrapped(done.note.text, done.wraps) == own.text.bytes
      and identical(done.note, Note(own.path, done.note.text))
  }

  writer = all.notes[index]
  links = written_links(all, writer)
  if not links.any(link => link.is_refused(writer, rulebook)) { return none }

  // Places are judged without the allowed links too. So the links that this run goes on to add
  // can't make the next run decide otherwise.
  var going = in_linkable_places(writer, links).filter(link => link.is_refused(writer, rulebook))
  while not going.is_empty() {
    invariant every link in going {
      is_as_written(all, writer, link) and link.is_refused(writer, rulebook)
    }

    trial = without(writer, going)
    if linker.only_gains_links(trial.note, writer, going.size) { return trial }
    _ = going.remove(find_needed(writer, going))
  }

  none
}
