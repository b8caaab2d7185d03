// Code, existing links and addresses are never touched. These tests know where those are without
// asking the program's own Markdown reader, so they notice if it takes them for prose.
import random
import ./runs { linked }
import ./samples { Container, indented, pick, random_jumble }

const inline_scraps: List<Text> = [
  " Mars ", " Mars ", "Mars", " ", "`", "`", "``", "```", "\\", "*", "_", "[", "]", "$", "é",
]

const all_scraps: List<Text> = inline_scraps + [
  "\n", "\n", "\n\n", "\r\n", "    ", "\t", "> ", "- ", "1. ", "# ", "~~~", "---", "-|-", "](", ")",
  "<a>", "<!--", "-->",
]

// CommonMark's rule, for a paragraph with no HTML or addresses: a run of backticks opens code if a
// run of the same size follows it. A backslash only escapes outside code.
fn code_spans(text: Str) -> List<Text> {
  var spans = List<Text>(), at = 0
  while at < text.size {
    start = at
    at = text.bytes.skip(start, "`")
    if at == start {
      at += if text[at] == '\\' { 2 } else { 1 }
      continue
    }

    size = at - start
    for closer in at..text.size {
      if text[closer - 1] == '`' or text.bytes.skip(closer, "`") != closer + size { continue }
      at = closer + size
      spans.push(text[start..at])
      break
    }
  }

  spans
}

expect code_spans("a `b` ``c ` d`` \\`e ``` `f\\`") == ["`b`", "``c ` d``", "`f\\`"]

test "in a jumbled paragraph, the code stays as it was" (seed: u32) {
  var rng = random.new(seed)
  for _ in 0..10 {
    text = "So " + List.filled_by(2, _ => random_jumble(edit rng, inline_scraps, 16)).join("\nand ")
    expect code_spans(linked(text)) == code_spans(text)
  }
}

type Shelter =
  | backticks
  | tildes
  | spaces
  | span
  | pre
  | code_tag
  | link
  | picture
  | reference
  | wiki

// Returns code or a link, with a mention among scraps that can't end it early.
fn sheltered(edit rng: random.Rng, shelter: Shelter) -> Text {
  blocks = List.filled_by(2, _ => random_jumble(edit rng, all_scraps, 16))
  lines = blocks.join("\n\nMars ") + "."
  line = List.filled_by(2, _ => random_jumble(edit rng, inline_scraps, 16)).join(" Mars ")
  words = line.split_in(ascii_set("`[]\\")).join("")
  ticks = "`".repeat(lines.count("`") + line.count("`") + 3)
  tildes = "~".repeat(lines.count("~") + 3)
  match shelter {
    :backticks => "{ticks} Mars\n{lines}\n{ticks}"
    :tildes => "{tildes}\n{lines}\n{tildes}~"
    :spaces => "Code:\n\n" + indented(lines, "    ", "    ")
    :span => "Run {ticks} {line}\nand {line} {ticks}"
    :pre => "<pre>\n{lines}\n</pre>"
    :code_tag => "Run <code>{words}</code>"
    :link => "See [{words}](a.html \" Mars \")"
    :picture => "See ![{words}](< Mars .png>)"
    :reference => "See [{words}][on Mars]\n\n[on Mars]: a.html ' Mars '"
    :wiki => "See [[On Mars|{words}]]"
  }
}

test "jumbled code and links stay as they were, and the prose after them is linked" (seed: u32) {
  var rng = random.new(seed)
  for shelter in Shelter.all {
    container = pick(edit rng, Container.all)
    kept = container.around(sheltered(edit rng, shelter))

    // The end of a quote closes whatever the jumble in it has opened.
    above = Container.quote.around(random_jumble(edit rng, all_scraps, 16))
    below = random_jumble(edit rng, all_scraps, 16)
    text = "# Diary\n{above}\n\n## Here\n{kept}\n\nThen Mars.\n## Below\n{below}"
    expect linked(text).contains("## Here\n{kept}\n\nThen [Mars](Mars.md).\n")
  }
}

test "code is left alone where lines end in a lone CR" {
  text = each("So\r\r    Mars\r", "So\r~~~\rMars\r~~~\r")
  expect linked(text) == text
}

test "the kind of line ending makes no difference to what's linked" (seed: u32) {
  var rng = random.new(seed)
  for shelter in Shelter.all {
    parts = [random_jumble(edit rng, all_scraps, 16), sheltered(edit rng, shelter)]
    text = "---\nseen:\n- Mars\n---\nSo\n\n{parts.join("\n")}".replace("\r", "")
    for ending in ["\r\n", "\r"] {
      expect linked(text.replace("\n", ending)) == linked(text).replace("\n", ending)
    }
  }
}

test "HTML code and links are left alone up to their own closing tag" {
  text = each(
    "<a href=\"x.html\">\n\nMars\n\n</a>",
    "<details><pre>\ncd\n\nls Mars\n</pre></details>",
    "Run <code>ls Mars</code >",
    "Press <kbd><kbd>Ctrl</kbd> Mars</kbd>",
    "Type <textarea> Mars </textarea>",
  )
  expect linked(text) == text
}

test "an HTML element shelters its words however it's laid out, and none after it" {
  name = each("a", "code", "kbd", "pre", "samp", "script", "style", "textarea", "tt", "var")
  gaps: List<Str> = [" ", "\n", "\n\n", "\n\n- ", "\n\n> "]
  for lead in ["", "So ", "<div>"] {
    for first in gaps {
      for last in gaps {
        for closer in ["</{name}>", "</{name.upper_ascii()}>", "x</{name} ></{name}>"] {
          kept = "{lead}<{name} id='x'>{first}Mars{last}{closer}"
          expect linked("{kept}\n\nThen Mars.") == "{kept}\n\nThen [Mars](Mars.md)."
        }
      }
    }
  }
}

test "a mail address or an upper-case one is left alone" {
  text = each("mailto:a@example.org?subject=Mars", "WWW.example.org/?q=Mars")
  expect linked(text) == text
}

test "a bare address is left alone in any case, whatever is joined to it" (seed: u32) {
  var rng = random.new(seed)
  for sign in ["ftp://", "www.", "mailto:"] {
    spelled = sign.bytes.map(byte => if rng.below(2) == 0 { byte } else { byte.upper_ascii() })
    for lead in ["", "(", "Mars,", "(*", "a**", "\"_"] {
      word = "{lead}{spelled.utf8_lossy()}example.org?q=Mars"
      expect linked("So {word} then Mars.") == "So {word} then [Mars](Mars.md)."
    }
  }
}
