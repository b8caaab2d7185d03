import ./document

fn target(from: Str, link: Str) -> Text? {
  notes = [
    Note("Mars.md", "---\naliases: [Red planet]\n---\n"),
    Note("a/Mercury.md", ""),
    Note("b/Mercury.md", ""),
    Note("b/c/Deep sea.md", ""),
  ]
  destination = document.parse(link, 0).passages[0].links[0].destination
  notes[try Addresses(notes).find(from, destination, Names(notes))].path
}

expect between("a/b/x.md", "a/c/Café (1): 5%.md") == "../c/Café%20%281%29%3A%205%25.md"
expect between("a/x.md", "a/y.md") == "y.md"

test "a Markdown link's address is a path" {
  link = each("../b/c/Deep%20sea.md#top", "<./../b/c/deep sea>", "/b/c/Deep%20sea.md")
  expect target("a/x.md", "[x]({link})") == "b/c/Deep sea.md"

  broken = each("Mars.md", "../../Mars.md", "../Mars/", "https://x/../../../Mars.md", "#top")
  expect target("a/x.md", "[x]({broken})") is none
}

test "a wiki link names a file, a title or an alias" {
  expect target("a/x.md", each("[[mars]]", "[[Mars.md#Moons|x]]", "[[red planet]]")) == "Mars.md"
  expect target("x.md", each("[[Deep sea]]", "[[c/Deep sea]]")) == "b/c/Deep sea.md"
}

expect target("a/x.md", "[[#Mars]]") is none

test "a wiki link to a namesake needs a folder, unless it's in the same one" {
  expect target("x.md", "[[Mercury]]") is none
  expect target("a/x.md", "[[Mercury]]") == "a/Mercury.md"
  expect target("a/x.md", "[[b/Mercury]]") == "b/Mercury.md"
}

const odd_names: List<Text> = [
  "a", "A", "a.md", "a b", "(x", "é#?", "%20", "c:", "<`&amp;\\", "\n|*",
]

fn odd_path(picks: [u8], last: u8) -> Text {
  ((copy picks) + [last]).map(pick => odd_names[Int(pick) % odd_names.size]).join("/") + ".md"
}

test "the address that's written leads to the note" (from: List<u8>, to: List<u8>, name: u8) {
  notes = [Note(odd_path(to, name), "")]
  writer = odd_path(from, 0)
  link = document.parse("[x]({between(writer, notes[0].path)})", 0).passages[0].links[0]
  expect Addresses(notes).find(writer, link.destination, Names(notes)) == 0
  expect could_be_written(between(writer, notes[0].path))
}

test "a file's name needn't be UTF-8" {
  notes = [Note(system.decode_file_name([0xe9, '.', 'm', 'd']), "")]
  expect between("x.md", notes[0].path) == "%E9.md"
  expect Addresses(notes).find("x.md", :url("%E9.md"), Names(notes)) == 0
}
