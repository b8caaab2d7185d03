// A note, with the names that others may call it by.
import unicode
import ./document { Document }
import ./front_matter

pub data Note {
  // Its path in the folder, such as "space/Mars.md".
  path: Text,
  text: Text,
  document: Document,
  title: Text,
  // The title, the file's name and the aliases.
  names: List<Text>,
  // In lower case, with single spaces and without the leading #.
  tags: Set<Text>,
}

const tag_gaps = ascii_set(", \n")

// Returns a note's path without its extension, or none if the file isn't a note.
pub fn without_extension(path: Str) -> Str? {
  (stem, some(extension)) = path.cut_last('.') else return none
  if extension.lower_ascii() is "md" | "markdown" { stem } else { none }
}

pub fn file_name(path: Str) -> Str { path.cut_last('/').1 else path }

fn opening_heading(document: Document) -> Str? {
  first = try document.passages.first_where(passage => passage.block.kind != :html)
  if first.block.kind == :heading(1) and not first.shown.is_blank() {
    first.shown[..]
  } else {
    none
  }
}

// Namesakes are often told apart as in "Mercury (planet)", and then mentioned as "Mercury".
fn without_qualifier(name: Str) -> Str? {
  (bare, some(_)) = name.cut_last_text(" (") else return none
  if name.ends_with(")") { bare } else { none }
}

fn tag_key(tag: Str) -> Text {
  unicode.name_key(unicode.words(unicode.trim(tag).trim_prefix("#")).join(" "))
}

pub fn Note.new(path: Str, text: Str) -> Note {
  claim result.path == path and result.text == text

  header = front_matter.parse(text)
  parsed = document.parse(text, header.end)
  stem = file_name(without_extension(path) else path)

  var names = header.values(["title"])
  if opening_heading(parsed) is some(heading) { names.push(heading) }
  names.push(stem)
  title = names[0].words().list().join(" ")
  for name in copy names {
    if without_qualifier(name) is some(bare) { names.push(bare) }
  }

  names.append(header.values(["aliases", "alias"]))

  var tags = Set<Text>()
  for tag in header.values(["tags", "tag", "taxonomies.tags"], tag_gaps) + parsed.tags {
    key = tag_key(tag)
    if not key.is_empty() { tags.add(key) }
  }

  Note { path, text, document: parsed, title, names, tags }
}

// Returns the number of the line that has the byte at `at`.
pub fn line_number(text: Str, at: Int) -> Int { text.bytes[..at].count(byte => byte == '\n') + 1 }

test "the title comes from the front matter, an opening heading or the file's name" {
  expect Note("x/a.md", "---\ntitle: B\n---\n# C").title == "B"
  expect Note("x/a.md", each("", "<p><a href=x>y</a>\n\n") + "# The *C*\n").title == "The C"
  expect Note("x/a.b.MD", each("", "d\n# C", "## C", "#")).title == "a.b"
}

test "a note goes by its title, its file's name, its bare name and its aliases" {
  expect Note("hg.md", "---\naliases: [Quicksilver]\n---\n# Mercury (element)").names
    == ["Mercury (element)", "hg", "Mercury", "Quicksilver"]
}

test "tags come from the front matter and the text" {
  expect Note("a.md", "---\ntags: A, #b c\n---\n#D #a `#e`").tags.keys() == ["a", "b", "c", "d"]
  expect Note("a.md", "+++\n[taxonomies]\ntags = ['a']\n+++").tags.keys() == ["a"]
}
