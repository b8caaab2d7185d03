// Whole runs on notes that have template tags or hidden comments. They go from what those hide,
// through how their marks pair up, to the lines and the sections around them.
import random
import ./plan { File }
import ./runs { Outcome, after_clean_run, expect_one_link, other_notes, outcome }
import ./samples { hiding_marks, pick, random_jumble, section_with }

test "template code is left alone, and the text between two tags is prose" {
  paragraphs: List<Str> = [
    `{{< ref "MARS" >}} and {% include MARS %} come first.`,
    "<%*\nlet a = \"MARS\"\n\nlet b = MARS\n%>",
    `We saw {% if late %} Mars {% endif %} rise.`,
  ]
  expect_one_link(paragraphs.join("\n\n") + "\n")
}

test "a hidden comment isn't linked or quoted, and its links and tags don't count" {
  text = each("Hi %% secret Mars plan %% there.\n", "We saw Mercury. %% #space %%\n")
  expect outcome(text) == Outcome { text }
  expect_one_link("%%\nsecret\n\nMARS plan\n%%\n\nWe saw Mars %% ask about [[Venus]] %% rise.\n")
}

test "a link whose address is a template tag is still a link" {
  expect_one_link(`We saw Mars [pass VENUS]({{< ref "VENUS" >}}).`, "We saw Mars pass VENUS.")
}

test "what's hidden isn't copied from a title, a link's words, a table or HTML" {
  setting = each(
    "# Diary @\nMars",
    "# @\nMars",
    "[[Mars|it @]]",
    "a|b\n-|-\n@|Mars",
    "<p>@ <a href=Mars.md>it @</a></p>",
  )
  for (opener, closer) in hiding_marks {
    expect outcome(setting.replace("@", "{opener} secret {closer}")).entries
      == outcome(setting.replace("@", "")).entries
  }
}

// None of these makes code, where a closer wouldn't count or the words after it get no link.
const scraps: List<Text> = [
  " Mars ",
  " Venus ",
  " #space ",
  "\n",
  "\n",
  "\n\n",
  "\r\n",
  "\r",
  "> ",
  "- ",
  "# ",
  "\n===\n",
  "\n\n[r]: Venus.md\n",
  "<a href=Venus.md>",
  "\n<div>",
  "a|b\n-|-\n",
]
  + `[[Venus]] [it](Venus.md) é. [ * <code> www. {{ }} {% %} <% %> %% \( \)`.words()
    .map(word => Text(word))

// In these, @ stands for what's hidden.
const settings: List<Text> = [
  "We saw @ Mars and Mercury rise. See [r].\n\nMars again.",
  "> - We *saw Mars @ rise*. Then Venus.",
  "@\n\n# Diary\nMars",
  "See [it @ rise](Mars.md) now.",
  "So @ Mars @ rose.",
]

test "whatever is hidden, a run goes as it does with an empty HTML comment" (seed: u32) {
  var rng = random.new(seed)
  for (opener, closer) in hiding_marks {
    hidden = "{opener} {random_jumble(edit rng, scraps, 12).replace(closer, "x")} {closer}"
    setting = pick(edit rng, settings)
    plain = outcome(setting.replace("@", "<!-- -->"))
    expect outcome(setting.replace("@", hidden))
      == Outcome { ..plain, text: plain.text.replace("<!-- -->", hidden) }
  }
}

test "an opener with no closer is plain text, and a pair after it is still one" {
  expect_one_link("I am 100%% sure of Mars.\n", `I am 100%\% sure of Mars.`)
  expect_one_link(
    "Type `\{\{` before Mars and `\}\}` after.\n",
    `Type {{ before Mars and }} after.`,
  )
  expect_one_link(`So {{ a. We saw %% MARS %% Mars rise.`)
}

test "pairs don't nest or overlap" {
  expect_one_link(`{{ a {{ MARS }} We saw Mars rise. Then }}`)
  expect_one_link(`%% {{ MARS %% We saw Mars rise. Then }}`)
}

test "a backslash before a mark doesn't cancel it" {
  pair = each(`\\( MARS \\)`, `\( MARS \\)`, `\%% MARS \%%`)
  expect_one_link("{pair}. We saw Mars rise. Then \\) %%")
}

test "a mark in a fence, a code span, math, an HTML comment or front matter opens and closes nothing" {
  shelter = each(
    "`@`",
    "```\n@\n```",
    "```\n\n    @\n```",
    "- ~~~\n      @\n  ~~~",
    "So <code>@</code>",
    "<pre>\n\n@\n</pre>",
    "$a @ b$",
    "$$\n@\n$$",
    "So <!-- @ -->",
    "<!--\n\n@ -->",
  )
  for (opener, closer) in hiding_marks {
    (no_opener, no_closer) = (shelter.replace("@", opener), shelter.replace("@", closer))
    expect_one_link("{no_opener}\n\nWe saw Mars rise.\n\n{closer}")
    expect_one_link("{opener}\n\nWe saw Mars rise.\n\n{no_closer}")
    expect_one_link("{opener}\n\n{no_closer}\n\nMARS {closer}\n\nWe saw Mars rise.")
    expect_one_link("---\na: {opener}\n---\nWe saw Mars rise.\n\n{closer}")
  }
}

test "a closer in a link or an address doesn't make prose of the rest of it" {
  kept = each(
    "[a @ MARS](b)",
    "[a](b@?q=MARS)",
    "https://example.org/@?q=MARS",
    "<a href=b>@ MARS</a>",
    "[r]: b@?q=MARS",
  )
  for (opener, closer) in hiding_marks {
    expect_one_link("So {opener}\n\n{kept.replace("@", closer)}\n\nWe saw Mars rise.")
  }
}

test "a hidden comment may close on an indented line" {
  expect_one_link("%%\nsecret MARS\n\n    more %%\n\nWe saw Mars rise.\n")
}

test "a pair whose later lines are indented still acts as an empty HTML comment" (seed: u32) {
  var rng = random.new(seed)
  places: List<Str> = [
    "@\n\nWe saw Mars rise.",
    "We saw Mars @\nrise. Then Venus.",
    "- a\n  - Mars @\n\nVenus",
    "See [[Mars]] @ and %% secret %% [it](Venus.md) rise.",
  ]
  for (opener, closer) in hiding_marks {
    lines = List.filled_by(rng.below(3) + 1, _ => {
      words = random_jumble(edit rng, scraps, 12).replace(closer, "x").words().list().join(" ")
      "\n\n{pick(edit rng, ["    ", "\t", "          "])}{words}"
    })

    (hidden, place) = ("{opener}{lines.join("")} {closer}", pick(edit rng, places))
    plain = outcome(place.replace("@", "<!-- -->"))
    expect outcome(place.replace("@", hidden))
      == Outcome { ..plain, text: plain.text.replace("<!-- -->", hidden) }
  }
}

test "indented code opens nothing, and gets no link if it closes something" {
  for (opener, closer) in hiding_marks {
    expect_one_link("    {opener}\n\nWe saw Mars rise.\n\n{each("", "    ")}{closer}")
    expect_one_link("So {opener}\n\n    a {closer} MARS\n    MARS\n\nWe saw Mars rise.")
  }
}

test "code is left alone where what's hidden joins two blocks" {
  for (opener, closer) in hiding_marks {
    kept = each("So ` @ `MARS`", "- So @\n\n    MARS").replace("@", "{opener}\n\n{closer}")
    expect_one_link("{kept}\n\nWe saw Mars rise.")
  }
}

// In these, @ stands for a line of what's hidden, and # for a mark that means nothing in code.
const hidden_lines: List<Text> = [
  "@\n    MARS #",
  "@\n\tMARS #\n@\n    MARS #\n@",
  "So\n@\n    MARS #",
  "So\n@\n@\n    MARS #",
  "Bob`s\n@\n    MARS #",
  "> @\n>     MARS #",
  "- @\n      MARS #",
  "- So\n  @\n      MARS #",
  "- So\n@\n    MARS",
  "- So\n@\n\n    MARS",
  "> So\n@\n>     MARS",
  "@\n[v]: Venus.md 'On MARS'",
  "So\n@\n[v]:\n  Venus.md\n@\n[m]: x 'MARS'",
  "> - @\n>   [v]: Venus.md",
  "a|b\n-|-\n@\n[v]: Venus.md 'On MARS'",
  // These are prose.
  "So @\n    Venus",
  "So\n    @\n    Venus",
  "- @\n    Venus",
]

test "below a line of what's hidden, code and definitions are read as below an HTML comment" (
  seed: u32,
) {
  var rng = random.new(seed)
  for (opener, closer) in hiding_marks {
    pair = "{opener}{pick(edit rng, ["", " a ", "\na\n", " a\n\nb "])}{closer}"
    hidden = pick(edit rng, ["@", "@ ", `@ {{ b }}`]).replace("@", pair)
    mark = pick(edit rng, ["", opener, "$$", "\"$a\"", `\[`])
    place = pick(edit rng, hidden_lines).replace("#", mark)
    text = "{place}\n\nWe saw Mars {opener} secret {closer} rise. See [it][v]."

    plain = outcome(text.replace("@", "<!-- -->"))
    expect outcome(text.replace("@", hidden))
      == Outcome { ..plain, text: plain.text.replace("<!-- -->", hidden) }
  }
}

test "a line of what's hidden ends no sentence, formula, code span or HTML comment" {
  (first, last) = each(("$$", "$$"), (`\[`, `\]`), ("`", "`"), ("<!--", "-->"))
  for (opener, closer) in hiding_marks {
    hidden = "{opener} a {closer}"
    expect_one_link("We saw\n{hidden}\nMars rise.")
    expect_one_link(
      "So {first} MARS\n{hidden}\n    MARS\n{hidden}\n    MARS {last}\n\nWe saw Mars rise."
    )
    expect_one_link(
      "So {hidden} {first} {hidden}\nMARS\n{hidden}\n    MARS {last}\n\nWe saw Mars rise."
    )
  }
}

test "a section that quotes marks is refreshed, whatever marks are above it" {
  own = each("Red.\n", "Red \{\{ \{% <% %% \\( \\[\n")
  quoted = each(`{{< ref "Mars" >}}`, `Hi %% Mars %% <% a %> {% b %} }} {{`, `\( Mars \) [a]`)
  saved = after_clean_run([
    File { path: "A.md", text: "Hi %% secret [Mars](Mars.md) plan %% there.\n" },
    File { path: "Mars.md", text: "{own}\n{section_with(quoted)}" },
  ])
  expect saved[1].text == own
}

test "a section that I've commented out stays in its comment" {
  text = "%%\nIt looked like this:\n\n{section_with("Old.")}%%\n"
  expect outcome(text) == Outcome { text }
}

test "a hidden section is the note's own, whatever it quotes, and the real one is refreshed" {
  quoted = each("Venus.", `}} %} %> %% Venus`, `Venus {{ {% <% %%`)
  for (opener, closer) in hiding_marks {
    for above in ["", "<div>\n"] {
      own = "{opener}\n{above}{section_with(quoted)}{closer}\n"
      diary = File { path: "A.md", text: "See [[Mars]].\n" }
      stale = File { path: "Mars.md", text: "{own}\n{section_with(quoted)}" }
      expect after_clean_run([diary, stale, other_notes[1]])
        == [diary, File { ..stale, text: "{own}\n{section_with("See Mars.")}" }, other_notes[1]]
    }
  }
}
