// The tests go from writing a section, through finding it and taking it out, to refreshing it in
// place.
import ./samples { jumble }

const entries: List<Entry> = [
  Entry { title: "A [b]", address: "a.md", sentence: "See [[c]] #d." },
  Entry { title: "E", address: "e.md", sentence: "" },
]

const written = attach("", entries)

fn own_text(text: Str) -> Text { detach(text).own }

fn line_at_fault(text: Str) -> Int? {
  _ = detach(text) catch found { return found.line }
  none
}

fn reading(text: Str) -> List<(blocks.Kind, Text)> {
  note.Note("a.md", text).document.passages.map(passage => (passage.block.kind, passage.shown))
}

// What may open, close or continue a block, and so could hide a marker or move it.
const scraps: List<Text> = [
  "",
  "a",
  "é",
  " ",
  "    ",
  "\t",
  "\n",
  "\r\n",
  "\r",
  "\u{feff}",
  "> ",
  "- ",
  "1.",
  "# ",
  "---\n",
  "+++\n",
  "```",
  "~~~\n",
  "$$\n",
  "<div>",
  "<pre>",
  "</pre>",
  "<!--",
  "-->",
  "a|b\n-|-\n",
  "[a]:",
  "\\",
  "%%",
  heading,
  "- [E](e.md): e\n",
  "> {start_marker}\n",
  "`{end_marker}`",
]

type Scraps = List<u8> where it.size <= 20

test "a section has its markers, a heading and a line for each entry" {
  expect attach("Own.", entries).lines() == [
    "Own.",
    "",
    start_marker,
    "## Linked from",
    "",
    `- [A \[b\]](a.md): See \[\[c\]\] \#d.`,
    "- [E](e.md)",
    end_marker,
  ]
  expect attach("Own.", []) == "Own."
  expect attach("Own.\r\n", entries) == attach("Own.\n", entries).replace("\n", "\r\n")
}

test "a section that's quoted or in code is the note's own" {
  text = each("```\n{written}```\n", written.lines().map(line => "> {line}\n").join(""))
  expect own_text(text) == text
}

test "a section in HTML code is the note's own" {
  (opener, closer) = each(("<pre>", "</pre>"), ("<pre>", ""), ("<div><code>", "</code></div>"))
  text = "{opener}\n{written.replace("\n\n", "\n")}{closer}"
  expect own_text(text) == text
}

test "a formatted section is still recognized" {
  expect own_text(written.replace("\n- ", "\n*   ").replace("\n", "\n\n")) == ""
}

test "a damaged section is refused" {
  expect own_text(written.replace(start_marker, "")) fails Damage { line: 6, fault: :no_start }
  expect own_text(written.replace(end_marker, "") + each("", written)) fails Damage {
    line: 1,
    fault: :no_end,
  }

  line = each("Mine.", "- mine", "- [ ] mine", "- [Mine](a.md) is good", "  - [Mine](a.md)")
  expect own_text(written.replace("- [E]", "{line}\n- [E]")) fails Damage {
    line: 5,
    fault: :foreign_line,
  }
}

test "a link that the command never writes is the user's line" {
  line = each(
    "- [My paper](https://example.org/p): my thoughts",
    "- [My paper](https://example.org/p.md)",
    "- [[Venus]]",
    "- [[Venus]](Venus.md)",
    "- ![photo](p.png)",
    "- ![Venus](Venus.md)",
    "- [Slides](talk.pdf): mine",
    "- [Moons](Venus.md#moons)",
    "- [Moons](#moons.md)",
    `- [Venus](Venus.md "my thoughts")`,
    "- [Venus](<Venus.md>)",
    "- [Venus](./Venus.md)",
    "- [Venus](/Venus.md)",
    "- [Venus](//example.org/Venus.md)",
    "- [Venus](.trash/Venus.md)",
    "- [Mine]()",
  )
  expect own_text(written.replace("- [E]", "{line}\n- [E]")) fails Damage {
    line: 5,
    fault: :foreign_line,
  }
}

test "a second entry for one note is the user's line" {
  expect own_text(written.replace("- [E]", "- [A](a.md): my thoughts\n- [E]")) fails Damage {
    line: 5,
    fault: :foreign_line,
  }
}

test "words typed anywhere but in an entry are kept, or stop the run" {
  saved = attach(each("Own.\n", "Own.\r\n"), entries)
  typed = each("mine", "\nmine\n", "\n- [[mine]]\n", "\n    mine\n", "\n<!-- mine -->\n")
  for at in 0..=saved.size {
    line_so_far = saved[..at].cut_last('\n').1 else saved[..at]

    // Words that are added to an entry belong to the command.
    if typed == "mine" and line_so_far.starts_with("- [") { continue }
    own = own_text(saved[..at] + typed + saved[at..]) catch _ { continue }
    expect own.contains("mine") and own.replace(typed, "").starts_with("Own.")
  }
}

test "with HTML typed above a marker, mending the line that's named mends the section" {
  html = each("<img src=x>", "<div>", "</details>", "<p>a</p>\nb", "<a name=x>", "<p><tt>a</tt>")
  for ending in ["\n", " \n", "\r\n", "\r"] {
    for indent in ["", "  "] {
      for body in [written, written.replace("\n\n", "\n")] {
        lines = body.lines().map(line => indent + line)
        typed = html.lines().map(line => Text(line))
        expect line_at_fault((typed + lines).join(ending)) == typed.size + 1
        expect line_at_fault((typed + [""] + lines).join(ending)) is none

        last = lines.size - 1
        expect line_at_fault((lines[..last] + typed + lines[last..]).join(ending)) == last + 1
      }
    }
  }
}

test "taking the section out gives back the note" {
  own = each(
    "",
    "\n",
    "a\n",
    "a\r\n",
    "a\r\nb\n",
    "a\n\n\n",
    "- a\n",
    "> ```\n> a\n",
    "<div>\n",
    "---\na: b\n---\n",
  )
  expect own_text(attach(own, entries)) == own
}

// The plan gives no section to a note that ends in an open block.
fn can_have_section(own: Str) -> Bool { note.Note("a.md", own).document.unclosed is none }

fn expect_round_trip(own: Str, listed: [Entry]) {
  if not can_have_section(own) { return }
  saved = attach(own, listed)
  ending = if saved.ends_with("\r\n") { "\r\n" } else { "\n" }
  expect own_text(saved)
    == if own.is_empty() or own.ends_with("\n") { Text(own) } else { own + ending }
  expect attach(own_text(saved), listed) == saved
}

test "any three scraps come back from under a section" {
  for a in scraps {
    for b in scraps {
      for c in scraps { expect_round_trip(a + b + c, entries[1..]) }
    }
  }
}

test "any note comes back, whatever its section quotes" (
  picks: Scraps,
  quoted: List<(Text, Text)>,
) {
  listed = List.filled_by(quoted.size, i => Entry {
    title: quoted[i].0.words().list().join(" "),
    address: addresses.between("a/b.md", "{i}-{quoted[i].0.replace("/", "")}.md"),
    sentence: "A {quoted[i].1}{jumble(picks, scraps)}".words().list().join(" "),
  })

  expect own_text(jumble(picks, scraps)) == jumble(picks, scraps)
  expect_round_trip(jumble(picks, scraps), entries + listed)
  expect detach(attach("", listed)).doubts == []
}

test "text after the section is the note's own" {
  expect own_text("a\n\n{written}{each("", "\n")}b\n") == "a\n\nb\n"
  expect own_text("{written}\n    b\n") == "    b\n"
  expect own_text("a\n{written}b\n\n{written}") == "a\n\nb\n"
  expect own_text("- a\n\n{written}\n    code\n") == "- a\n\n<!-- -->\n\n    code\n"
}

test "what's typed below a section comes back below the note" (above: Scraps, below: Scraps) {
  (own, typed) = ("Above\n{jumble(above, scraps)}\n", "Below{jumble(below, scraps)}")
  if can_have_section(own) {
    // What's typed may close a hidden comment around the section, which then stays whole.
    is_hidden = masking.mask("{own}\n<!-- -->\n{typed}", 0) is some(mask)
      and mask.limits[own.size + 1] == :hidden
    saved = attach(own, entries) + typed
    expect own_text(saved) == if is_hidden { saved } else { "{own}\n{typed}" }
  }
}

test "text that's moved up doesn't become front matter, or get other numbers" {
  expect front_matter.parse(own_text("{written}\n---\nMine.\n\n---\n")).end == 0
  expect own_text("1. a\n2. b\n\n{written}\n1. c\n") == "1. a\n2. b\n\n<!-- -->\n\n1. c\n"
}

test "what's typed below a section reads as it would have with a comment in the section's place" {
  own = each("", "\n", "\u{feff}", "a\n", "- a\n", "> a\n", "<div>\n", "a|b\n-|-\n", "---\n---\n")
  for a in scraps {
    for b in scraps {
      saved = "{attach(own, entries)}{a}{b}Mine\n\n{a}"
      expect reading(own_text(saved)) == reading(saved.replace(written, "<!-- -->\n"))
    }
  }
}

test "refreshing adds no section, and changes none that's up to date" {
  text = each(
    "Own.",
    "```\n{written}```\n",
    "%%\n{written}%%",
    "a\n{written}b\n\n{written} \n\n",
    attach("Own.\r\n", entries),
    written.trim_end(),
  )
  expect refresh(text, entries) == text
}

test "a section is refreshed where it stands, with its own indent and line endings" {
  (above, below) = each(("", ""), ("- a\n\n", "\n  b"), ("a\n", " \n\n"), ("\u{feff}", "```\n"))
  (indent, ending) = (each("", "  "), each("\n", "\r\n"))
  lines = written.lines().map(line => if line.is_empty() { "\n" } else { "{indent}{line}\n" })
  fresh = (above + lines.join("") + below).replace("\n", ending)
  expect refresh(fresh.replace("e.md", "gone.md"), entries) == fresh
}

test "a section with nothing to list goes, and blank lines that were typed below it stay" {
  own = each("", "a\n", "a\n\n\n")
  typed = each("", "\n", " \n\t\n", "\nb", "\n\nb\n\n")
  expect refresh(attach(own, entries) + typed, []) == own + typed
}

test "the text on the two sides of a section that goes doesn't run together" {
  expect refresh("a\n{each("", "\n")}{written}b", []) == "a\n\nb"
  expect refresh("a\n\n{written}\u{feff}", []) == "a\n\n\u{feff}"
  code = each("    code", "    \u{feff}")
  expect refresh("- a\n\n{written}\n{code}", []) == "- a\n\n<!-- -->\n\n{code}"
  expect refresh("{written}---\na: b\n---\n", []) == "<!-- -->\n\n---\na: b\n---\n"
}

test "each section of a merged note is refreshed" {
  merged = "a\n\n@\nb\n\n@\n@ \n"
  stale = merged.replace("@", attach("", entries[1..]))
  expect refresh(stale, entries) == merged.replace("@", written)
  expect refresh(stale, []) == "a\n\nb\n \n"
}

test "refreshing keeps each byte around a section, and how it reads" (
  above: Scraps,
  below: Scraps,
) {
  (own, typed) = ("Above\n{jumble(above, scraps)}\n", jumble(below, scraps))
  saved = attach(own, entries[1..]) + typed

  // An open block or a hidden comment may take in one marker, or make the section the user's text.
  if line_at_fault(saved) is not none {
    expect refresh(saved, entries) fails Damage { .. }
    return
  }

  if own_text(saved) == saved {
    expect refresh(saved, entries) == saved and refresh(saved, []) == saved
    return
  }

  expect refresh(saved, entries) == attach(own, entries) + typed
  bare = refresh(saved, [])
  added = (bare.strip_prefix(own) else panic("the text above is kept")).strip_suffix(typed)
  expect added is some(between) and between.trim() is "" | "<!-- -->"
  expect reading(bare) == reading("{own}\n<!-- -->\n{typed}")
}
