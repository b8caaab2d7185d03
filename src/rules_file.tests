fn parsed(text: Str) -> List<Rule> {
  places: List<Text> = ["Bike/", "Bike/Old/", "Bike/[a] b.md", "Shed.md"]
  parse(text, Set.of(places))
}

test "a path limits the rules below it, up to the next path" {
  lines: List<Str> = [
    "\u{feff}skip C# ",
    "  # skip Mark",
    "\t",
    " [Bike/[a] b.md] ",
    "exact \t Green tea",
    each("[Bike/Old]", "[Bike/Old/]", "[./Bike/Old]"),
    "  skip [Shed.md]",
  ]
  expect parsed(lines.join(each("\n", "\r\n", "\r"))) == [
    Rule { kind: :skip, name: "C#" },
    Rule { kind: :exact, name: "Green tea", scope: "Bike/[a] b.md" },
    Rule { kind: :skip, name: "[Shed.md]", scope: "Bike/Old" },
  ]
}

expect parsed("") == []

test "a line that's no rule, path or comment is refused" {
  line = each("skip", "exact  ", "Skip Rust", "skipRust", "Rust", "[Bike", "[", "[Bike] skip Rust")
  expect parsed("\n{line}") fails Unusable { problems: [Problem { line: some(2), .. }] }
}

test "a path that's no note or folder is refused" {
  path = each("", ".", "./", "/", "..", "/Bike", "Bike//", "bike", "Bik", "Old", "Shed", "Shed.md/")
  expect parsed("[{path}]\nskip Rust") fails Unusable { problems: [Problem { line: some(1), .. }] }
}

test "leave takes the path above it, and doesn't end that path's rules" {
  expect parsed("[Bike/]\n \tleave \nskip leave\n[Shed.md]\nexact Rust\nleave") == [
    Rule { kind: :leave, scope: "Bike" },
    Rule { kind: :skip, name: "leave", scope: "Bike" },
    Rule { kind: :exact, name: "Rust", scope: "Shed.md" },
    Rule { kind: :leave, scope: "Shed.md" },
  ]
}

test "leave is refused with anything else on its line, or above the first path" {
  line = each("leave Rust", "leave # it", "leave [Bike]", "[Bike] leave", "Leave", "leaves")
  expect parsed(each("[Bike]\n{line}", "# [Bike]\nleave\n[Bike]")) fails Unusable {
    problems: [Problem { line: some(2), .. }],
  }
}

test "below a wrong path, only the path is named" {
  expect parsed("[Gone]\nleave") fails Unusable { problems: [Problem { line: some(1), .. }] }
}
