// Writes the address of one note in another, and finds the note that a link leads to.
import system
import unicode
import ./inline { Destination }
import ./mentions { Names }
import ./note { Note }
import ./words

const safe = ascii_set_where(c => c.is_letter() or c.is_digit() or c is '-' | '.' | '_' | '/')
const path_ends = ascii_set("#?")

pub type Addresses {
  by_path: Map<Text, Int> = Map(),
  // By the `loose` form of the path.
  by_loose_path: Map<Text, List<Int>> = Map(),
  // By each ending of that form: "a/b/c" is also under "b/c" and "c".
  by_ending: Map<Text, List<Int>> = Map(),
}

// A link may leave out the extension, and many disks ignore case.
fn loose(path: Str) -> Text { unicode.name_key(note.without_extension(path) else path) }

pub fn Addresses.new(notes: [Note]) -> Addresses {
  var addresses = Addresses {}
  for index, each in notes {
    addresses.by_path[each.path] = index
    path = loose(each.path)
    addresses.by_loose_path.get_or_insert(path, []).push(index)
    parts = path.split('/').list()
    for start in 0..parts.size {
      addresses.by_ending.get_or_insert(parts[start..].join("/"), []).push(index)
    }
  }

  addresses
}

fn folders(path: Str) -> List<Str> {
  var parts = path.split('/').list()
  _ = parts.pop()
  parts
}

// Letters of other alphabets are kept, so that the address stays readable.
fn encoded(path: Str) -> Text {
  var url = ""
  for c in path.chars {
    if Int(c) >= 0x80 and words.is_word_char(c) {
      url.push_char(c)
    } else {
      url.add(system.raw_name_bytes("{c}").percent_encode(keep: safe))
    }
  }

  url
}

// Returns the address by which the note at `from` links to the one at `to`.
pub fn between(from: Str, to: Str) -> Text {
  (here, there) = (folders(from), to.split('/').list())
  var shared = 0
  while shared < min(here.size, there.size - 1) and here[shared] == there[shared] { shared += 1 }
  "../".repeat(here.size - shared) + encoded(there[shared..].join("/"))
}

// Says whether an address has the form of those that `between` returns.
pub fn could_be_written(url: Str) -> Bool {
  var path = url
  while path.strip_prefix("../") is some(rest) { path = rest }
  note.without_extension(path) is not none
    and path.bytes.all(byte => safe.has(byte) or byte == '%' or byte >= 0x80)
    and path.split('/').all(name => not name.is_empty() and not name.starts_with("."))
}

// Returns none if the path leaves the folder of notes. One that begins with / starts at its top.
fn follow(from: Str, path: Str) -> Text? {
  var parts = if path.starts_with("/") { List<Str>() } else { folders(from) }
  for part in path.split('/') {
    if part == ".." { _ = try parts.pop() } else if part is not "" | "." { parts.push(part) }
  }

  parts.join("/")
}

fn only(found: [Int]?) -> Int? {
  if found is some([index]) { index } else { none }
}

fn Addresses.find_path(self, from: Str, relative: Str) -> Int? {
  path = try follow(from, relative)
  if @by_path.get(path) is some(index) { return index }
  if @by_path.get("{path}.md") is some(index) { return index }
  only(try @by_loose_path.get(loose(path)))
}

fn Addresses.find_url(self, from: Str, url: Str) -> Int? {
  path = url.cut_in(path_ends).0
  is_external = path.cut('/').0.has(':') or path.starts_with("//")
  if is_external or path.is_empty() or path.ends_with("/") { return none }
  @find_path(from, system.decode_file_name(path.percent_decode_lenient()))
}

fn Addresses.find_wiki(self, from: Str, target: Str, names: Names) -> Int? {
  name = target.cut('#').0.trim()
  if name.is_empty() { return none }
  if @find_path(from, name) is some(index) { return index }
  if @find_path("", name) is some(index) { return index }
  if @by_ending.get(loose(name)) is some(found) { return only(found) }
  only(try names.owners.get(words.key(name)))
}

// Returns the position of the note that a link in the note at `from` leads to, if there's just one.
pub fn Addresses.find(self, from: Str, destination: Destination, names: Names) -> Int? {
  match destination {
    :url(url) => @find_url(from, url)
    :wiki(target) => @find_wiki(from, target, names)
  }
}
