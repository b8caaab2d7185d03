// Whole runs on notes with formulas. They go from formulas on one line, through those of several
// lines, to where a formula has to stop.
import random
import ./runs { Outcome, expect_one_link, linked, outcome }
import ./samples { Container, hiding_marks, pick, random_jumble, section_with }
import ./section

const bracket_marks: List<(Text, Text)> = [(`\(`, `\)`), (`\[`, `\]`)]

const all_formula_marks: List<(Text, Text)> = bracket_marks + [("$$", "$$")]

test "a bracket formula is left alone" {
  expect_one_link("So \\( x + MARS \\) holds.\n\n\\[\nMARS = 1\n\\]\n\nWe saw Mars rise.\n")
}

test "a bracket formula may be only escaped brackets, so its links, tags and words count" {
  expect outcome(`See \[ [it](Mars.md) \] too.`).entries == [`- [A](A.md): See \[ it \] too.`]
  expect outcome(`Mercury. \( #space \)`).text.starts_with("[Mercury](Mercury%20%28planet")
  expect_one_link(`Mars has \( x^{{2}} \).`, `Mars has ( x^{{2}} ).`)
}

const formula_scraps: List<Text> = [" MARS ", " VENUS ", "\nx", " `\\) \\]` ", ` $a\) \]$ `, `\\ `]
  + `é _ * ( ) \( \[ {{ }} %% {% <%`.words().map(word => Text(word))

test "whatever is in a bracket formula stays as it is, and the prose between two is linked" (
  seed: u32,
) {
  var rng = random.new(seed)
  for (opener, closer) in bracket_marks {
    terms = random_jumble(edit rng, formula_scraps, 10)
    formula = "{opener}{terms} {closer}"
    for lead in ["", "> ", "- "] {
      text = "{lead}{formula} and Mars and {formula}"
      expect outcome(text).text == text.replace("Mars", "[Mars](Mars.md)")
    }
  }
}

test "formulas that touch are each left alone" {
  formulas: List<Str> = ["$a + MARS + b$", "$$a + MARS + b$$", `\(a + MARS + b\)`]
  expect_one_link("So {each(formulas)}{each(formulas)}{each(formulas)}. We saw Mars rise.")
}

test "prose beside dollar signs is still linked" {
  lead = each("$$ is cheap on", "$$ cheap\n$$$ dear on", "$$a$$ on", "$$\na\n$$ on", "$$\na\n$$\n")
  expect linked("{lead} Mars") == "{lead} [Mars](Mars.md)"
}

test "a price doesn't pair with the start of a formula in brackets, quotes or emphasis" {
  prices = each("Pay $5", "Tea ($5), cake ($6)")
  setting = each("(@)", "\"@\"", "“@”", "*@*", "_@_", "a/@", "non-@")
  for formula in ["$x + MARS + y$", `$\alpha + MARS + y$`] {
    expect_one_link("{prices} for {setting.replace("@", formula)}. We saw Mars rise.")
  }

  expect_one_link("The $2(a + MARS + b)$th. We saw Mars rise. Then $2 MARS^*$.")
}

// In these, @ stands for dollar signs.
const dollar_shelters: List<Text> = [
  "`@`", "``a`\nb @``", "<code>@</code>", "<!-- @ -->", "[a](b?@)", "![a](b '@')",
  "<a href='@'>a</a>", "<https://a.example/?@>", "[[a@]]", "[[a@|b]]",
]

const dollar_signs: List<Text> = ["$", "$$", "$a", "a$", "$$a"]

test "formulas are kept and all else is prose, among signs that open none" (seed: u32) {
  var rng = random.new(seed)
  formulas: List<Str> = ["$x + MARS + y$", "$2 MARS$", "$$ MARS $$", "$$MARS$$5", "$MARS `$` y$"]
  var text = "So"
  for _ in 0..rng.below(8) {
    shelter = pick(edit rng, dollar_shelters)
    text += match rng.below(5) {
      0 => " {pick(edit rng, formulas)}"
      1 => if rng.below(2) == 0 { " ($5)" } else { " US$6" }
      else => " " + shelter.replace("@", pick(edit rng, dollar_signs))
    }
  }

  // The words between the two halves show whether a sign in one was paired with a sign in the
  // other.
  expect outcome("{text} Mars Mercury #space {text}").text
    == "{text} [Mars](Mars.md) [Mercury](Mercury%20%28planet%29.md) #space {text}"
}

test "dollar signs in code, addresses or prices don't make a formula of what's hidden between them" {
  dollar = each("`$a`", "[a](b?$c)", "<code>$a</code>", "<!--$a-->", "US$5")
  for (opener, closer) in hiding_marks {
    text = "So {dollar}. We saw [[Mars]] {opener} secret {closer} rise. So {dollar}."
    expect outcome(text) == Outcome { text, entries: ["- [A](A.md): We saw Mars rise."] }
  }
}

test "a formula's last line doesn't turn the rest of the note inside out" {
  text = each(
    "$$x\n$$\n\nSo:\n\n$$\nMars = 1\n$$\n",
    "$$\nx\n$$.\n\n```sh\necho $$\nls Mars\n```\n",
    "Price:\n$$\n\n```sh\necho $$\nls Mars\n```\n",
    "$$a = b\n+ Mars\n+ c$$\n",
  )
  expect linked(text) == text
}

test "a $$ formula of several lines ends where it's closed, however it's laid out" {
  opener = each("$$\n", "$$ a\n", "So:\n$$\n", "Run `echo $$`:\n$$\n", "So $$a\n", "So $$\n")
  closer = each("\n$$", " b$$", "\n$$.", " b$$,", "\n$$ (1)")
  body = each("Mars", "+ Mars\n=\n> Mars")
  for container in Container.all {
    math = container.around("{opener}{body}{closer}")
    kept = "{math}\n\n~~~\necho $$\nMars\n~~~\n\n{math}\n\n$$\nMars\n$$"
    expect linked("{kept}\n\nThen Mars.") == "{kept}\n\nThen [Mars](Mars.md)."
  }
}

// Outside a formula, most of these would start a block or make one of the line above.
const tall_lines: List<Text> = [
  "MARS",
  "+ MARS",
  "- MARS",
  "1. MARS",
  "> MARS",
  "# MARS",
  "=",
  "---",
  "* * *",
  "    MARS",
  "~~~ MARS",
  "<div>",
  "[m]: MARS",
  "[^1]: MARS",
  "a|MARS\n-|-",
  "`$$ \\) \\]` MARS",
  `\$ MARS \\`,
]

// Returns a formula of several lines, with whatever comes before it on its first.
fn tall_formula(edit rng: random.Rng) -> Text {
  (opener, closer) = pick(edit rng, all_formula_marks)
  first = pick(edit rng, ["@", "@", "@ a", `@\begin{a}`, "So @", "So\n@", "So `$$` @a"])
    .replace("@", opener)
  var lines = List.filled_by(rng.below(4), _ => pick(edit rng, tall_lines))
  if first is "$$" | "So\n$$" | `$$\begin{a}` and rng.below(2) == 0 { lines.push("") }
  last = pick(edit rng, ["@", "b@", "+ b @", `b\\@`, `b\$@`]).replace("@", closer)
  ([first] + lines + ["x", last]).join("\n")
}

test "a formula ends at its closer, whatever its lines start with" (seed: u32) {
  var rng = random.new(seed)
  for container in Container.all {
    after = pick(edit rng, ["\n\n", "\n", " (1). ", ". "])
    own =
      "{tall_formula(edit rng)}{after}See [it](Venus.md).\n\n{tall_formula(edit rng)}\n\nOn Mars."
    text = container.around(own).replace("\n", pick(edit rng, ["\n", "\r\n"]))
    done = outcome(text)
    expect done.text == text.replace("Mars", "[Mars](Mars.md)")
    expect done.entries.size == 2 and done.entries.all(entry => entry.starts_with("- [A]("))
  }
}

// In these, @ stands for an opener and & for its closer.
test "a formula can't leave its item, quote, heading or row, or pass a blank line or a fence" {
  layout = each(
    "So @ on Mars\n\nSo &",
    "@ on Mars\n\nSo &",
    "- So @ on Mars\n- So &",
    "- a\n  - So @\n- On Mars &",
    "> So @ on Mars\n>\n> So &",
    "> So @\n+ On Mars &",
    "> @\n\nOn Mars &",
    "- @\n\nOn Mars &",
    "# So @\nOn Mars &",
    "a|b\n-|-\n@|c\nMars|&",
    "a|@\n-|-\nMars|&",
    "@|a\n-|-\nMars|&",
    "So @ on Mars\n```\n& MARS\n```\nSo &",
    "So @ on Mars\n- ```\n  &\n  MARS\n  ```",
    "So @ on Mars\n~~~\necho &\nMARS\n~~~",
  )
  for (opener, closer) in all_formula_marks {
    text = layout.replace("@", opener).replace("&", closer)
    expect outcome(text).text == text.replace("Mars", "[Mars](Mars.md)")
  }
}

test "a mark in code, a definition or a hidden comment doesn't reach into other blocks" {
  first = each("So `a\nb` and `@`", "So `a @\nb`", "[m]: x@", "So %% secret @ %%")
  for (opener, closer) in all_formula_marks {
    expect_one_link("{first.replace("@", opener)}\n- We saw Mars rise. So {closer}")
  }

  expect_one_link("Tea $$\n- We saw Mars %% secret $$ %% rise.")
  (lead, gap) = each(("", " "), ("", "\n"), ("", "\n\n"), ("So. ", " "), ("So. ", "\n"))
  for (opener, closer) in hiding_marks {
    expect_one_link("{lead}{opener}{gap}MARS $$\n- secret {closer}\n- We saw Mars rise. So $$")
  }
}

test "a formula doesn't take in a section's marker" {
  compact = section_with("a]").replace("\n\n", "\n")
  expect section.detach("So \\[\n{compact}").own == "So \\[\n"
}
