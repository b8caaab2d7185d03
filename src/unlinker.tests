fn unlinked(text: Str) -> Text {
  all = Collection([
    Note("Diary.md", text),
    Note("Rust.md", "---\naliases: [rustlang, code, amp, 12, www, a=]\n---\n"),
    Note("Rust belt.md", ""),
    Note("Mark.md", ""),
    Note("a/Mark.md", ""),
    Note("a/Green tea.md", ""),
    Note("北京.md", ""),
  ])

  skipped: List<Str> = ["rust", "code", "amp", "12", "www", "a=", "green tea", "北京", "diary"]
  given = skipped.map(name => rules.Rule { kind: :skip, name })
    + [rules.Rule { kind: :exact, name: "Mark" }]
  unlink(all, 0, Rulebook(given))?.note.text else text
}

test unlinked {
  "[rust](Rust.md), [RUST](Rust.md)'s"           => "rust, RUST's"
  "[mark](a/Mark.md) [Mark](Mark.md)"            => "mark [Mark](Mark.md)"
  "> [Green\r\n> tea](a/Green%20tea.md)"         => "> Green\r\n> tea"
  "- (**[Rust](Rust.md)**)"                      => "- (**Rust**)"
  "a|b\n-|-\n[Rust](Rust.md)|c"                  => "a|b\n-|-\nRust|c"
  "在[北京](北京.md)[北京](北京.md)"             => "在北京北京"
  "The [Rust](Rust.md) belt"                     => "The Rust belt"
  "My [diary](Diary.md) has [12](Rust.md) pages" => "My diary has 12 pages"
}

fn expect_kept(text: Str) {
  expect unlinked(text) == text
  expect unlinked("{text}\n\nSo [rust](Rust.md).") == "{text}\n\nSo rust."
}

test "a link stays unless its words are a refused name of its note, and its form is the linker's" {
  expect_kept(
    each(
      "[rustlang](Rust.md)",
      "[the language](Rust.md)",
      "[Rust](Mark.md)",
      "[ Rust](Rust.md)",
      "[](Rust.md)",
      "[*Rust*](Rust.md)",
      "[Green<b> tea](a/Green%20tea.md)",
      "[Green&nbsp;tea](a/Green%20tea.md)",
      "[Green\\\ntea](a/Green%20tea.md)",
      "[Green tea](<a/Green tea.md>)",
      "[Rust](./Rust.md) [Rust](rust.md) [Rust](Rust) [Rust](Rust.md#top) [Rust](Rust.md 'a')",
      "[[Rust]] <a href=Rust.md>Rust</a> [Rust]\n\n[Rust]: Rust.md",
      "![Rust](Rust.md)",
      "![[Rust](Rust.md)](Rust.md)",
      "[![Rust](Rust.md)](Rust.md)",
    )
  )
}

test "a link stays where the linker writes none" {
  place = each(
    "# @",
    "@\n===",
    "`@`",
    "    @",
    "---\na: @\n---",
    "a <!-- @ -->",
    "%% @ %%",
    `{{ @ }}`,
    `\( @ \)`,
    "$a @ b$",
    "<div>\n@",
    "a <kbd>\n\n@\n\n</kbd>",
    "[see @]",
    "https://a.example/?q=@",
    "` | @\n-|-",
    "@y",
    "a/@",
  )
  expect_kept(place.replace("@", "[Rust](Rust.md)"))
}

test "a link stays if the note would read differently without it, but those beside it go" {
  text = each(
    "#[Rust](Rust.md)",
    "[12](Rust.md). a",
    "<[code](Rust.md)>",
    "a <b [Rust](Rust.md)>",
    "&[amp](Rust.md);",
    "[www](Rust.md).",
    "**[Rust](Rust.md)**ian",
    "[Rust](Rust.md)_a b_",
    "在**[北京](北京.md)**的",
    "[a=](Rust.md)==b==",
  )
  expect_kept(text)
  expect unlinked("[rust](Rust.md)\n\n{text} or [rust](Rust.md)") == "rust\n\n{text} or rust"
}

test "an allowed link doesn't decide whether a refused one goes" {
  expect unlinked("[a]( [Rust](Rust.md) [Mark](Mark.md)") == "[a]( Rust [Mark](Mark.md)"
  expect_kept(each("a <b [Rust](Rust.md) Mark>", "a <b [Rust](Rust.md) [Mark](Mark.md)>"))
}

test "a link stays in math that's only there because of another link" {
  expect_kept("a <b [Mark](Mark.md) c='$d'> [Rust](Rust.md) e$")
}
