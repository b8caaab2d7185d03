// Reads a folder's notes and rules, and saves its notes.
import file_changes { Snapshot }
import file_details
import io
import ./note
import ./plan { Change, File, Problem, Unusable }
import ./rules { Rule }
import ./rules_file

pub data Contents { files: List<File>, rules: List<Rule> }

fn is_hidden(path: Str) -> Bool { note.file_name(path).starts_with(".") }

// Returns the notes in order of their paths. One that can't be read might be a namesake or hold a
// link, so the others can't be linked without it.
fn read_notes(entries: [io.WalkEntry]) -> List<File> {
  var files = List<File>(), problems = List<Problem>()
  for entry in entries {
    is_note = note.without_extension(entry.name) is not none and not is_hidden(entry.name)
    if not is_note or entry.stat.kind != :file { continue }
    text = io.read_text(entry.path) catch e {
      problems.push(Problem { path: entry.name, message: "can't be read: {e.reason}" })
      continue
    }

    files.push(File { path: entry.name, text })
  }

  if not problems.is_empty() { fail Unusable { problems } }
  files
}

// Unlike `io.read_text`, this doesn't wait for a pipe.
fn read_regular_file(path: Path) -> Text {
  file = file_details.open_regular_file(path)
  file.read_all().into_text() else fail file.error(:not_utf8)
}

fn read_rules(entries: [io.WalkEntry], files: [File]) -> List<Rule> {
  entry = entries.first_where(each => each.name == rules_file.name) else return []
  text = read_regular_file(entry.path) catch e {
    fail Unusable { problems: [Problem { path: entry.name, message: "can't be read: {e.reason}" }] }
  }

  var places = Set.of(files.map(file => file.path))
  for each in entries {
    if each.stat.kind == :folder { places.add("{each.name}/") }
  }

  rules_file.parse(text, places)
}

pub fn load(folder: Path) -> Contents {
  entries = io.walk(folder, below => not is_hidden(below))
  files = read_notes(entries)
  given = read_rules(entries, files)
  Contents { files, rules: given }
}

fn path_in(folder: Path, name: Str) -> Path {
  folder.inside(name) else panic("a path from a listing is inside its folder")
}

// An earlier run may have been killed before its last save reached the disk. This run will see no
// reason to save that note again, so it syncs each folder.
pub fn settle(folder: Path, files: [File]) {
  var synced = Set<Text>()
  for file in files {
    if synced.add(file.path.trim_suffix(note.file_name(file.path))) {
      io.sync_parent(path_in(folder, file.path))
    }
  }
}

// Replaces the whole note at once, and fails if it has been edited since it was read.
pub fn save(folder: Path, change: Change) {
  claim before Snapshot.replace_if_unchanged(seen, path, bytes, _) {
    folder.inside(change.path) == path
      and seen.bytes == change.before.bytes
      and bytes == change.after.bytes
  }

  claim if succeeds { Snapshot.replace_if_unchanged returned _ }

  Snapshot { bytes: change.before.bytes }.replace_if_unchanged(
    path_in(folder, change.path),
    change.after,
  )
}
