const entries: List<Entry> = [
  Entry { title: "A [b]", address: "a.md", sentence: "See [[c]] #d." },
  Entry { title: "E", address: "e.md", sentence: "" },
]

const written = attach("", entries)

fn own_text(text: Str) -> Text { detach(text).own }

test "the section's lines" {
  expect attach("Own.", entries).lines() == [
    "Own.",
    "",
    start_marker,
    "## Linked from",
    "",
    `- [A \[b\]](a.md): See \[\[c\]\] \#d.`,
    "- [E](e.md)",
    end_marker,
  ]
  expect attach("Own.", []) == "Own."
  expect attach("Own.\r\n", entries) == attach("Own.\n", entries).replace("\n", "\r\n")
}

test "taking the section out gives back the note" {
  own = each(
    "",
    "\n",
    "a\n",
    "a\r\n",
    "a\r\nb\n",
    "a\n\n\n",
    "- a\n",
    "> ```\n> a\n",
    "<div>\n",
    "---\na: b\n---\n",
  )
  expect own_text(attach(own, entries)) == own
}

test "text after the section is the note's own" {
  expect own_text("a\n\n{written}{each("", "\n")}b\n") == "a\n\nb\n"
  expect own_text("a\n{written}b\n\n{written}") == "a\n\nb\n"
  expect own_text("- a\n\n{written}\n    code\n") == "- a\n\n<!-- -->\n\n    code\n"
}

test "a section that's quoted or in code is the note's own" {
  text = each("```\n{written}```\n", written.lines().map(line => "> {line}\n").join(""))
  expect own_text(text) == text
}

test "a formatted section is still recognized" {
  expect own_text(written.replace("\n- ", "\n*   ").replace("\n", "\n\n")) == ""
}

test "a damaged section is refused" {
  expect own_text(written.replace(start_marker, "")) fails Damage { line: 6, fault: :no_start }
  expect own_text(written.replace(end_marker, "") + each("", written)) fails Damage {
    line: 1,
    fault: :no_end,
  }

  line = each("Mine.", "- mine", "- [ ] mine", "- [Mine](a.md) is good", "  - [Mine](a.md)")
  expect own_text(written.replace("- [E]", "{line}\n- [E]")) fails Damage {
    line: 5,
    fault: :foreign_line,
  }
}

test "a link that the command never writes is the user's line" {
  line = each(
    "- [My paper](https://example.org/p): my thoughts",
    "- [My paper](https://example.org/p.md)",
    "- [[Venus]]",
    "- [[Venus]](Venus.md)",
    "- ![photo](p.png)",
    "- ![Venus](Venus.md)",
    "- [Slides](talk.pdf): mine",
    "- [Moons](Venus.md#moons)",
    "- [Moons](#moons.md)",
    `- [Venus](Venus.md "my thoughts")`,
    "- [Venus](<Venus.md>)",
    "- [Venus](./Venus.md)",
    "- [Venus](/Venus.md)",
    "- [Venus](//example.org/Venus.md)",
    "- [Venus](.trash/Venus.md)",
    "- [Mine]()",
  )
  expect own_text(written.replace("- [E]", "{line}\n- [E]")) fails Damage {
    line: 5,
    fault: :foreign_line,
  }
}

test "so is a second line for one note" {
  expect own_text(written.replace("- [E]", "- [A](a.md): my thoughts\n- [E]")) fails Damage {
    line: 5,
    fault: :foreign_line,
  }
}
