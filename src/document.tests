import ./samples { jumble }

// Returns the parts of a text that may become links.
fn prose(text: Str) -> Text {
  roles = parse(text, 0).roles
  var kept = copy text.bytes
  for at, role in roles {
    if role != :prose { kept[at] = ' ' }
  }

  kept.utf8_lossy().words().list().join(" ")
}

test "each heading starts a section" {
  passages = parse("a\n# *B*\n\nc\n\nd\n\nE\n---\nf", 0).passages
  expect passages.map(passage => "{passage.section}{passage.shown}").join(" ")
    == "0a 1B 1c 1d 2E 2f"
}

test "a link's position is in the visible words" {
  passage = parse("> - [x] **See** [the café][c].\n\n[c]: cafe.md\n[c]: other.md", 0).passages[0]
  expect passage.shown == " See the café."
  expect passage.links == [Link { start: 5, end: 14, destination: :url("cafe.md") }]
}

test "headings, definitions and HTML blocks aren't prose" {
  expect prose("# a\n[b]: c 'd'\ne\n\n<div>\nf\n</div>") == "e"
}

test "what's in HTML code or an HTML link isn't prose" {
  expect prose("a <A href=x>b</A> c <kbd>d <code>e</kbd> f</code> g") == "a c g"
  expect prose("a <a name=x>\n\nb `<code>` c\n\n<a href=x>d</a> e</code>") == "a b c e"
  expect prose("a <code>b C:\\</code>\n\nd") == "a d"
  expect prose("a <pre>\n\nb\n\n    c</pre>") == "a"
}

test "addresses, tags, math and character references aren't prose" {
  expect prose("a https://b.example/c www.d.example e #f g&copy; h") == "a e g h"
  expect prose("a $b c$ d $$ e $ f $$ g") == "a d g"
  expect prose("$5 or $6") == "5 or 6"
}

test "a table's row is prose unless its code is in doubt" {
  expect prose("a | `b`\n-|-\n` c | d `e`") == "a"
}

test "a tag starts a word in prose, and isn't a number" {
  expect parse("#a b#c #1 `#d` #e/f-g, #é\n\n    #h", 0).tags == ["a", "e/f-g", "é"]
}

const fragments: List<Text> = [
  "a", "é", " ", "    ", "\t", "\n", "\r\n", "\n\n", "> ", "- ", "1. ", "#", "```", "`", "[", "]",
  "(", ")", "!", "<", ">", "<a>", "</a>", "<!--", "-->", "*", "_", "\\", "|", "-|-", "=", "$", ":",
  "^", "&", "\"",
] + `%% {{ }} \( \)`.words().map(word => Text(word))

test "any five lines of formulas, tags and code are read as blocks in order" {
  lines: List<Str> = ["a $$", "$$", `{{ a }}`, "%%", ">", "", "    $$ `"]
  (first, second) = (each(lines), each(lines))
  for third in lines {
    for fourth in lines {
      for fifth in lines {
        passages = parse([first, second, third, fourth, fifth].join("\n"), 0).passages
        expect passages.flat_map(passage => [passage.block.start, passage.block.end]).is_sorted()
      }
    }
  }
}

test "any text can be read" (picks: List<u8>) {
  text = jumble(picks, fragments) + " [é](a.md) " + jumble(picks.reversed(), fragments)
  for passage in parse(text, 0).passages {
    for link in passage.links { expect passage.shown.slice(link.start, link.end) is not none }
  }
}
