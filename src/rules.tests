fn skip(name: Str, scope: Text? = none) -> Rule { Rule { kind: :skip, name, scope } }
fn exact(name: Str, scope: Text? = none) -> Rule { Rule { kind: :exact, name, scope } }

fn is_refused_by(given: [Rule], spelled: Str, path: Str = "a/b.md") -> Bool {
  Rulebook(given).refuses(path, words.key(spelled), spelled)
}

test "skip refuses its name in any case, and no other name" {
  expect is_refused_by([skip("Rust")], each("Rust", "rust", "RUST"))
  expect not is_refused_by([skip("Rust")], each("rustlang", "Rust belt"))
}

test "each exact rule that applies allows its own capitals" {
  given = [exact("Mark"), exact("MARK", "a"), exact("mark", "c")]
  expect not is_refused_by(given, each("Mark", "MARK"))
  expect is_refused_by(given, each("mark", "marK"))
}

test "exact looks at capitals alone" {
  given = [exact("Émile's R&amp;D")]
  expect not is_refused_by(given, each("E\u{301}mile’s R&D", "Émi\u{ad}le's\r\n> R&D"))
  expect is_refused_by(given, each("émile's R&D", "e\u{301}mile's R&D", "Émile's R&d"))
}

test "skip beats exact, in either order and whichever is narrower" {
  expect is_refused_by([skip("rust"), exact("Rust", "a/b.md")], "Rust")
  expect is_refused_by([exact("Rust"), skip("rust", "a/b.md")], "Rust")
}

test "a scope covers its note, or its folder at any depth, and none that only begins like it" {
  given = [skip("Rust", "Bike"), skip("Rust", "Shed.md")]
  expect is_refused_by(given, "Rust", each("Bike/a.md", "Bike/Old/a.md", "Shed.md"))
  for path in ["Bike.md", "Bikes/a.md", "a/Bike/a.md", "a/Shed.md", "Shed.md.md"] {
    expect not is_refused_by(given, "Rust", path)
  }
}

test "leave covers its note or its folder, and refuses no name" {
  given = [Rule { kind: :leave, scope: "Old" }, Rule { kind: :leave, scope: "Sketch.md" }]
  rulebook = Rulebook(given + [skip("Rust", "Shed.md"), exact("Mark")])
  expect rulebook.leaves(each("Old/a.md", "Old/2020/a.md", "Sketch.md"))
  for path in ["Old.md", "Older/a.md", "a/Old/a.md", "a/Sketch.md", "Shed.md"] {
    expect not rulebook.leaves(path)
  }

  expect not is_refused_by(given, "Sketch")
}
