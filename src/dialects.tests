// Whole runs on notes that have marks from other dialects than plain Markdown.
import random
import ./plan { File }
import ./runs { Outcome, after_clean_run, expect_one_link, other_notes, outcome }
import ./samples { Container, pick, random_jumble }
import ./section

test "template code is left alone, and the text between two tags is prose" {
  paragraphs: List<Str> = [
    `{{< ref "MARS" >}} and {% include MARS %} come first.`,
    "<%*\nlet a = \"MARS\"\n\nlet b = MARS\n%>",
    `We saw {% if late %} Mars {% endif %} rise.`,
  ]
  expect_one_link(paragraphs.join("\n\n") + "\n")
}

const hiding_marks: List<(Text, Text)> = [(`{{`, `}}`), (`{%`, `%}`), ("<%", "%>"), ("%%", "%%")]

// None of these makes code, where a closer wouldn't count or the words after it get no link.
const scraps: List<Text> = [
  " Mars ",
  " Venus ",
  " #space ",
  "\n",
  "\n",
  "\n\n",
  "\r\n",
  "\r",
  "> ",
  "- ",
  "# ",
  "\n===\n",
  "\n\n[r]: Venus.md\n",
  "<a href=Venus.md>",
  "\n<div>",
  "a|b\n-|-\n",
]
  + `[[Venus]] [it](Venus.md) é. [ * <code> www. {{ }} {% %} <% %> %% \( \)`.words()
    .map(word => Text(word))

// In these, @ stands for what's hidden.
const settings: List<Text> = [
  "We saw @ Mars and Mercury rise. See [r].\n\nMars again.",
  "> - We *saw Mars @ rise*. Then Venus.",
  "@\n\n# Diary\nMars",
  "See [it @ rise](Mars.md) now.",
  "So @ Mars @ rose.",
]

test "whatever is hidden, a run goes as it does with an empty HTML comment" (seed: u32) {
  var rng = random.new(seed)
  for (opener, closer) in hiding_marks {
    hidden = "{opener} {random_jumble(edit rng, scraps, 12).replace(closer, "x")} {closer}"
    setting = pick(edit rng, settings)
    plain = outcome(setting.replace("@", "<!-- -->"))
    expect outcome(setting.replace("@", hidden))
      == Outcome { ..plain, text: plain.text.replace("<!-- -->", hidden) }
  }
}

test "a pair whose later lines are indented still acts as an empty HTML comment" (seed: u32) {
  var rng = random.new(seed)
  places: List<Str> = [
    "@\n\nWe saw Mars rise.",
    "We saw Mars @\nrise. Then Venus.",
    "- a\n  - Mars @\n\nVenus",
    "See [[Mars]] @ and %% secret %% [it](Venus.md) rise.",
  ]
  for (opener, closer) in hiding_marks {
    lines = List.filled_by(rng.below(3) + 1, _ => {
      words = random_jumble(edit rng, scraps, 12).replace(closer, "x").words().list().join(" ")
      "\n\n{pick(edit rng, ["    ", "\t", "          "])}{words}"
    })

    (hidden, place) = ("{opener}{lines.join("")} {closer}", pick(edit rng, places))
    plain = outcome(place.replace("@", "<!-- -->"))
    expect outcome(place.replace("@", hidden))
      == Outcome { ..plain, text: plain.text.replace("<!-- -->", hidden) }
  }
}

test "indented code opens nothing, and gets no link if it closes something" {
  for (opener, closer) in hiding_marks {
    expect_one_link("    {opener}\n\nWe saw Mars rise.\n\n{each("", "    ")}{closer}")
    expect_one_link("So {opener}\n\n    a {closer} MARS\n    MARS\n\nWe saw Mars rise.")
  }
}

// In these, @ stands for a line of what's hidden, and # for a mark that means nothing in code.
const hidden_lines: List<Text> = [
  "@\n    MARS #",
  "@\n\tMARS #\n@\n    MARS #\n@",
  "So\n@\n    MARS #",
  "So\n@\n@\n    MARS #",
  "Bob`s\n@\n    MARS #",
  "> @\n>     MARS #",
  "- @\n      MARS #",
  "- So\n  @\n      MARS #",
  "- So\n@\n    MARS",
  "- So\n@\n\n    MARS",
  "> So\n@\n>     MARS",
  "@\n[v]: Venus.md 'On MARS'",
  "So\n@\n[v]:\n  Venus.md\n@\n[m]: x 'MARS'",
  "> - @\n>   [v]: Venus.md",
  "a|b\n-|-\n@\n[v]: Venus.md 'On MARS'",
  // These are prose.
  "So @\n    Venus",
  "So\n    @\n    Venus",
  "- @\n    Venus",
]

test "below a line of what's hidden, code and definitions are read as below an HTML comment" (
  seed: u32,
) {
  var rng = random.new(seed)
  for (opener, closer) in hiding_marks {
    pair = "{opener}{pick(edit rng, ["", " a ", "\na\n", " a\n\nb "])}{closer}"
    hidden = pick(edit rng, ["@", "@ ", `@ {{ b }}`]).replace("@", pair)
    mark = pick(edit rng, ["", opener, "$$", "\"$a\"", `\[`])
    place = pick(edit rng, hidden_lines).replace("#", mark)
    text = "{place}\n\nWe saw Mars {opener} secret {closer} rise. See [it][v]."

    plain = outcome(text.replace("@", "<!-- -->"))
    expect outcome(text.replace("@", hidden))
      == Outcome { ..plain, text: plain.text.replace("<!-- -->", hidden) }
  }
}

test "such a line ends no sentence, formula, code span or HTML comment" {
  (first, last) = each(("$$", "$$"), (`\[`, `\]`), ("`", "`"), ("<!--", "-->"))
  for (opener, closer) in hiding_marks {
    hidden = "{opener} a {closer}"
    expect_one_link("We saw\n{hidden}\nMars rise.")
    expect_one_link(
      "So {first} MARS\n{hidden}\n    MARS\n{hidden}\n    MARS {last}\n\nWe saw Mars rise."
    )
    expect_one_link(
      "So {hidden} {first} {hidden}\nMARS\n{hidden}\n    MARS {last}\n\nWe saw Mars rise."
    )
  }
}

test "what's hidden isn't copied from a title, a link's words, a table or HTML" {
  setting = each(
    "# Diary @\nMars",
    "# @\nMars",
    "[[Mars|it @]]",
    "a|b\n-|-\n@|Mars",
    "<p>@ <a href=Mars.md>it @</a></p>",
  )
  for (opener, closer) in hiding_marks {
    expect outcome(setting.replace("@", "{opener} secret {closer}")).entries
      == outcome(setting.replace("@", "")).entries
  }
}

test "a mark in a fence, a code span, math, an HTML comment or front matter opens and closes nothing" {
  shelter = each(
    "`@`",
    "```\n@\n```",
    "```\n\n    @\n```",
    "- ~~~\n      @\n  ~~~",
    "So <code>@</code>",
    "<pre>\n\n@\n</pre>",
    "$a @ b$",
    "$$\n@\n$$",
    "So <!-- @ -->",
    "<!--\n\n@ -->",
  )
  for (opener, closer) in hiding_marks {
    (no_opener, no_closer) = (shelter.replace("@", opener), shelter.replace("@", closer))
    expect_one_link("{no_opener}\n\nWe saw Mars rise.\n\n{closer}")
    expect_one_link("{opener}\n\nWe saw Mars rise.\n\n{no_closer}")
    expect_one_link("{opener}\n\n{no_closer}\n\nMARS {closer}\n\nWe saw Mars rise.")
    expect_one_link("---\na: {opener}\n---\nWe saw Mars rise.\n\n{closer}")
  }
}

test "dollar signs in code, addresses or prices don't make math of what's hidden between them" {
  dollar = each("`$a`", "[a](b?$c)", "<code>$a</code>", "<!--$a-->", "US$5")
  for (opener, closer) in hiding_marks {
    text = "So {dollar}. We saw [[Mars]] {opener} secret {closer} rise. So {dollar}."
    expect outcome(text) == Outcome { text, entries: ["- [A](A.md): We saw Mars rise."] }
  }
}

// In these, @ stands for dollar signs.
const dollar_shelters: List<Text> = [
  "`@`", "``a`\nb @``", "<code>@</code>", "<!-- @ -->", "[a](b?@)", "![a](b '@')",
  "<a href='@'>a</a>", "<https://a.example/?@>", "[[a@]]", "[[a@|b]]",
]

const dollar_signs: List<Text> = ["$", "$$", "$a", "a$", "$$a"]

test "formulas are kept and all else is prose, among signs that are no math" (seed: u32) {
  var rng = random.new(seed)
  formulas: List<Str> = ["$x + MARS + y$", "$2 MARS$", "$$ MARS $$", "$$MARS$$5", "$MARS `$` y$"]
  var text = "So"
  for _ in 0..rng.below(8) {
    shelter = pick(edit rng, dollar_shelters)
    text += match rng.below(5) {
      0 => " {pick(edit rng, formulas)}"
      1 => if rng.below(2) == 0 { " ($5)" } else { " US$6" }
      else => " " + shelter.replace("@", pick(edit rng, dollar_signs))
    }
  }

  // The words between the two halves show whether a sign in one was paired with a sign in the
  // other.
  expect outcome("{text} Mars Mercury #space {text}").text
    == "{text} [Mars](Mars.md) [Mercury](Mercury%20%28planet%29.md) #space {text}"
}

test "a price doesn't pair with the start of a formula in brackets, quotes or emphasis" {
  prices = each("Pay $5", "Tea ($5), cake ($6)")
  setting = each("(@)", "\"@\"", "“@”", "*@*", "_@_", "a/@", "non-@")
  for formula in ["$x + MARS + y$", `$\alpha + MARS + y$`] {
    expect_one_link("{prices} for {setting.replace("@", formula)}. We saw Mars rise.")
  }

  expect_one_link("The $2(a + MARS + b)$th. We saw Mars rise. Then $2 MARS^*$.")
}

test "formulas that touch are each left alone" {
  formulas: List<Str> = ["$a + MARS + b$", "$$a + MARS + b$$", `\(a + MARS + b\)`]
  expect_one_link("So {each(formulas)}{each(formulas)}{each(formulas)}. We saw Mars rise.")
}

test "a closer in a link or an address doesn't make prose of the rest of it" {
  kept = each(
    "[a @ MARS](b)",
    "[a](b@?q=MARS)",
    "https://example.org/@?q=MARS",
    "<a href=b>@ MARS</a>",
    "[r]: b@?q=MARS",
  )
  for (opener, closer) in hiding_marks {
    expect_one_link("So {opener}\n\n{kept.replace("@", closer)}\n\nWe saw Mars rise.")
  }
}

test "code is left alone where what's hidden joins two blocks" {
  for (opener, closer) in hiding_marks {
    kept = each("So ` @ `MARS`", "- So @\n\n    MARS").replace("@", "{opener}\n\n{closer}")
    expect_one_link("{kept}\n\nWe saw Mars rise.")
  }
}

test "a link whose address is a template tag is still a link" {
  expect_one_link(`We saw Mars [pass VENUS]({{< ref "VENUS" >}}).`, "We saw Mars pass VENUS.")
}

test "a hidden comment isn't linked or quoted, and its links and tags don't count" {
  text = each("Hi %% secret Mars plan %% there.\n", "We saw Mercury. %% #space %%\n")
  expect outcome(text) == Outcome { text }
  expect_one_link("%%\nsecret\n\nMARS plan\n%%\n\nWe saw Mars %% ask about [[Venus]] %% rise.\n")
}

test "a hidden comment may close on an indented line" {
  expect_one_link("%%\nsecret MARS\n\n    more %%\n\nWe saw Mars rise.\n")
}

test "an opener with no closer is plain text, and a pair after it is still one" {
  expect_one_link("I am 100%% sure of Mars.\n", `I am 100%\% sure of Mars.`)
  expect_one_link(
    "Type `\{\{` before Mars and `\}\}` after.\n",
    `Type {{ before Mars and }} after.`,
  )
  expect_one_link(`So {{ a. We saw %% MARS %% Mars rise.`)
}

test "pairs don't nest or overlap" {
  expect_one_link(`{{ a {{ MARS }} We saw Mars rise. Then }}`)
  expect_one_link(`%% {{ MARS %% We saw Mars rise. Then }}`)
}

fn section_with(sentence: Str) -> Text {
  section.attach("", [section.Entry { title: "A", address: "A.md", sentence }])
}

test "a section that quotes marks is refreshed, whatever marks are above it" {
  own = each("Red.\n", "Red \{\{ \{% <% %% \\( \\[\n")
  quoted = each(`{{< ref "Mars" >}}`, `Hi %% Mars %% <% a %> {% b %} }} {{`, `\( Mars \) [a]`)
  saved = after_clean_run([
    File { path: "A.md", text: "Hi %% secret [Mars](Mars.md) plan %% there.\n" },
    File { path: "Mars.md", text: "{own}\n{section_with(quoted)}" },
  ])
  expect saved[1].text == own
}

test "a section that I've commented out stays in its comment" {
  text = "%%\nIt looked like this:\n\n{section_with("Old.")}%%\n"
  expect outcome(text) == Outcome { text }
}

test "a hidden section is the note's own, whatever it quotes, and the real one is refreshed" {
  quoted = each("Venus.", `}} %} %> %% Venus`, `Venus {{ {% <% %%`)
  for (opener, closer) in hiding_marks {
    for above in ["", "<div>\n"] {
      own = "{opener}\n{above}{section_with(quoted)}{closer}\n"
      diary = File { path: "A.md", text: "See [[Mars]].\n" }
      stale = File { path: "Mars.md", text: "{own}\n{section_with(quoted)}" }
      expect after_clean_run([diary, stale, other_notes[1]])
        == [diary, File { ..stale, text: "{own}\n{section_with("See Mars.")}" }, other_notes[1]]
    }
  }
}

test "a formula is left alone" {
  expect_one_link("So \\( x + MARS \\) holds.\n\n\\[\nMARS = 1\n\\]\n\nWe saw Mars rise.\n")
}

const formula_marks: List<(Text, Text)> = [(`\(`, `\)`), (`\[`, `\]`)]

const formula_scraps: List<Text> = [" MARS ", " VENUS ", "\nx", " `\\) \\]` ", ` $a\) \]$ `, `\\ `]
  + `é _ * ( ) \( \[ {{ }} %% {% <%`.words().map(word => Text(word))

test "whatever is in a formula stays as it is, and the prose between two is linked" (seed: u32) {
  var rng = random.new(seed)
  for (opener, closer) in formula_marks {
    terms = random_jumble(edit rng, formula_scraps, 10)
    formula = "{opener}{terms} {closer}"
    for lead in ["", "> ", "- "] {
      text = "{lead}{formula} and Mars and {formula}"
      expect outcome(text).text == text.replace("Mars", "[Mars](Mars.md)")
    }
  }
}

test "a backslash before a mark doesn't cancel it" {
  pair = each(`\\( MARS \\)`, `\( MARS \\)`, `\%% MARS \%%`)
  expect_one_link("{pair}. We saw Mars rise. Then \\) %%")
}

const all_formula_marks: List<(Text, Text)> = formula_marks + [("$$", "$$")]

// Outside a formula, most of these would start a block or make one of the line above.
const formula_lines: List<Text> = [
  "MARS",
  "+ MARS",
  "- MARS",
  "1. MARS",
  "> MARS",
  "# MARS",
  "=",
  "---",
  "* * *",
  "    MARS",
  "~~~ MARS",
  "<div>",
  "[m]: MARS",
  "[^1]: MARS",
  "a|MARS\n-|-",
  "`$$ \\) \\]` MARS",
  `\$ MARS \\`,
]

// Returns a formula of several lines, with whatever comes before it on its first.
fn tall_formula(edit rng: random.Rng) -> Text {
  (opener, closer) = pick(edit rng, all_formula_marks)
  first = pick(edit rng, ["@", "@", "@ a", `@\begin{a}`, "So @", "So\n@", "So `$$` @a"])
    .replace("@", opener)
  var lines = List.filled_by(rng.below(4), _ => pick(edit rng, formula_lines))
  if first is "$$" | "So\n$$" | `$$\begin{a}` and rng.below(2) == 0 { lines.push("") }
  last = pick(edit rng, ["@", "b@", "+ b @", `b\\@`, `b\$@`]).replace("@", closer)
  ([first] + lines + ["x", last]).join("\n")
}

test "a formula ends at its closer, whatever its lines start with" (seed: u32) {
  var rng = random.new(seed)
  for container in Container.all {
    after = pick(edit rng, ["\n\n", "\n", " (1). ", ". "])
    own =
      "{tall_formula(edit rng)}{after}See [it](Venus.md).\n\n{tall_formula(edit rng)}\n\nOn Mars."
    text = container.around(own).replace("\n", pick(edit rng, ["\n", "\r\n"]))
    done = outcome(text)
    expect done.text == text.replace("Mars", "[Mars](Mars.md)")
    expect done.entries.size == 2 and done.entries.all(entry => entry.starts_with("- [A]("))
  }
}

test "a formula can't leave its item, quote, heading or row, or pass a blank line or a fence" {
  layout = each(
    "So @ on Mars\n\nSo #",
    "@ on Mars\n\nSo #",
    "- So @ on Mars\n- So #",
    "- a\n  - So @\n- On Mars #",
    "> So @ on Mars\n>\n> So #",
    "> So @\n+ On Mars #",
    "> @\n\nOn Mars #",
    "- @\n\nOn Mars #",
    "= So @\nOn Mars #",
    "a|b\n-|-\n@|c\nMars|#",
    "a|@\n-|-\nMars|#",
    "@|a\n-|-\nMars|#",
    "So @ on Mars\n```\n# MARS\n```\nSo #",
    "So @ on Mars\n- ```\n  #\n  MARS\n  ```",
    "So @ on Mars\n~~~\necho #\nMARS\n~~~",
  )
  for (opener, closer) in all_formula_marks {
    text = layout.replace("@", opener).replace("#", closer).replace("=", "#")
    expect outcome(text).text == text.replace("Mars", "[Mars](Mars.md)")
  }
}

test "a mark in code, a definition or a hidden comment doesn't reach into other blocks" {
  first = each("So `a\nb` and `@`", "So `a @\nb`", "[m]: x@", "So %% secret @ %%")
  for (opener, closer) in all_formula_marks {
    expect_one_link("{first.replace("@", opener)}\n- We saw Mars rise. So {closer}")
  }

  expect_one_link("Tea $$\n- We saw Mars %% secret $$ %% rise.")
  (lead, gap) = each(("", " "), ("", "\n"), ("", "\n\n"), ("So. ", " "), ("So. ", "\n"))
  for (opener, closer) in hiding_marks {
    expect_one_link("{lead}{opener}{gap}MARS $$\n- secret {closer}\n- We saw Mars rise. So $$")
  }
}

test "a formula doesn't take in a section's marker" {
  compact = section_with("a]").replace("\n\n", "\n")
  expect section.detach("So \\[\n{compact}").own == "So \\[\n"
}

test "a formula may be only escaped brackets, so its links, tags and words count" {
  expect outcome(`See \[ [it](Mars.md) \] too.`).entries == [`- [A](A.md): See \[ it \] too.`]
  expect outcome(`Mercury. \( #space \)`).text.starts_with("[Mercury](Mercury%20%28planet")
  expect_one_link(`Mars has \( x^{{2}} \).`, `Mars has ( x^{{2}} ).`)
}
