fn outline(text: Str) -> Text {
  found = layout(text, 0)
  found.blocks
    .map(block => {
      kind = match block.kind {
        :paragraph => "p"
        :heading(level) => "h{level}"
        :table_row => "row"
        :html => "html"
      }

      "{kind}({found.unquoted[block.start..block.end].utf8_lossy().trim()})"
    })
    .join(" ")
}

test "paragraphs and headings" {
  expect outline("# One #\na\nb\n\nc\r\n## C#\n#tag") == "h1(One) p(a\nb) p(c) h2(C#) p(#tag)"
  expect outline("One\n===\nTwo\n---\n\n---\na\n***\nb") == "h1(One) h2(Two) p(a) p(b)"
}

test "lists and quotes" {
  expect outline("- a\n- b\n\t- c\n\n  d\n1. e") == "p(a) p(b) p(c) p(d) p(e)"
  expect outline("> a\n> b\nc\n>\n> > d") == "p(a\n  b\nc) p(d)"
  expect outline("- - a\n- - -\n    b\n* - - -") == "p(a)"
  expect outline("in\n1984. Then\n- a\n---") == "p(in\n1984. Then) p(a)"
}

test "code is never a block" {
  expect outline("a\n```\n# b\n\nc\n```\nd") == "p(a) p(d)"
  expect outline("````\n```\na\n~~~~\n    ````\nb\n`````\nc") == "p(c)"
  expect outline("    a\n\n\tb\nc\n    d") == "p(c\n    d)"
  expect outline("- a\n\n      b\n\n    c\n-     d") == "p(a) p(c)"
  expect outline("> ~~~\n> a\nb\n1. ```\n   c\n\n   d\n   ```\n   e") == "p(b) p(e)"
  expect outline("*\n\n    a\n*\n    b") == "p(b)"
  expect outline("$$\na\n\nb\n$$\n```c``` d") == "p(```c``` d)"
}

test "HTML blocks" {
  expect outline("<div>\na\n\nb\n<!-- c\n\nd -->\ne")
    == "html(<div>\na) p(b) html(<!-- c\n\nd -->) p(e)"
  expect outline("<PRE>\n\na\n</PRE>\n<b>c</b>") == "html(<PRE>\n\na\n</PRE>) p(<b>c</b>)"
  expect outline("<img src=x>\na\n\n<https://a.example>")
    == "html(<img src=x>\na) p(<https://a.example>)"
}

test "each row of a table is a block" {
  expect outline("a\nb | c\n--|--\nd | e\nf | g\n\nh")
    == "p(a) row(b | c) row(d | e) row(f | g) p(h)"
}

test "a divider with another number of cells doesn't make a table" {
  expect outline("`a\n-|-\nb`") == "p(`a\n-|-\nb`)"
}

test "a block that's never closed is noticed" {
  expect layout("a\n```\nb\n", 0).unclosed == 2
  expect layout("a\n<!-- b\n", 0).unclosed == 2
  expect layout("> ```\n> b\n", 0).unclosed is none
  expect layout("```\nb\n```", 0).unclosed is none
}
