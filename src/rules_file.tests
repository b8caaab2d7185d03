fn parsed(text: Str) -> List<Rule> {
  places: List<Text> = ["Bike/", "Bike/Old/", "Bike/[a] b.md", "Shed.md"]
  parse(text, Set.of(places))
}

test "a path limits the rules below it, up to the next path" {
  lines: List<Str> = [
    "\u{feff}skip C# ",
    "  # skip Mark",
    "\t",
    " [Bike/[a] b.md] ",
    "exact \t Green tea",
    each("[Bike/Old]", "[Bike/Old/]", "[./Bike/Old]"),
    "  skip [Shed.md]",
  ]
  expect parsed(lines.join(each("\n", "\r\n", "\r"))) == [
    Rule { kind: :skip, name: "C#" },
    Rule { kind: :exact, name: "Green tea", scope: "Bike/[a] b.md" },
    Rule { kind: :skip, name: "[Shed.md]", scope: "Bike/Old" },
  ]
}

expect parsed("") == []

test "any other line is refused" {
  line = each("skip", "exact  ", "Skip Rust", "skipRust", "Rust", "[Bike", "[", "[Bike] skip Rust")
  expect parsed("\n{line}") fails Unusable { problems: [Problem { line: some(2), .. }] }
}

test "so is a path that's no note or folder" {
  path = each("", ".", "./", "/", "..", "/Bike", "Bike//", "bike", "Bik", "Old", "Shed", "Shed.md/")
  expect parsed("[{path}]\nskip Rust") fails Unusable { problems: [Problem { line: some(1), .. }] }
}
