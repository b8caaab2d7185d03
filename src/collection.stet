// All the notes of a folder, with what each one mentions and links to. Notes are known by their
// position in `notes`.
import ./addresses { Addresses }
import ./common
import ./mentions { Mention, Names }
import ./note { Note }

pub type Collection {
  pub readonly notes: List<Note>,
  pub readonly names: Names,
  addresses: Addresses,
  // For each note, the mentions in each of its passages.
  pub readonly mentions: List<List<List<Mention>>>,
  // The keys of the names that are mentioned, but too common to link.
  pub readonly too_common: Set<Text>,
}

// A link that leads to a note. `start..end` is its words, in what the passage shows.
pub data Reference { target: Int, passage: Int, start: Int, end: Int }

// Words that are already links count too, so that linking never changes what's common.
fn common_keys(names: Names, mentions: [List<List<Mention>>]) -> Set<Text> {
  var mentioning = Map<Text, Set<Int>>()
  for index, passages in mentions {
    for passage in passages {
      for mention in passage {
        if names.owners[mention.key].has(index) { continue }
        mentioning.get_or_insert(mention.key, Set()).add(index)
      }
    }
  }

  var keys = Set<Text>()
  for key, notes in mentioning {
    others = mentions.size - names.owners[key].size
    if common.is_everyday(key) or common.is_widespread(key, notes.size, others) { keys.add(key) }
  }

  keys
}

pub fn Collection.new(take notes: List<Note>) -> Collection {
  claim identical(result.notes, notes)

  names = Names(notes)
  found = notes.map(each => each.document.passages.map(passage => names.find(passage.shown)))
  too_common = common_keys(names, found)
  by_address = Addresses(notes)
  Collection { notes, names, addresses: by_address, mentions: found, too_common }
}

// Returns the links in a note that lead to notes, in order.
pub fn Collection.references(self, writer: Note) -> List<Reference> {
  var found = List<Reference>()
  for index, passage in writer.document.passages {
    for link in passage.links {
      target = @addresses.find(writer.path, link.destination, @names) else continue
      found.push(Reference { target, passage: index, start: link.start, end: link.end })
    }
  }

  found
}

// Says whether an address in the note at `index` leads to another note, which links back to it.
pub fn Collection.links_back(self, index: Int, address: Str) -> Bool {
  source = @addresses.find(@notes[index].path, :url(address), @names) else return false
  source != index and @references(@notes[source]).any(link => link.target == index)
}
