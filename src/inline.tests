const definitions: Map<Text, Text> = Map.of_pairs([("my note", "ref.md")])

// Shows what a reader sees, with the letters that can't be linked in capitals.
fn seen(text: Str) -> Text {
  var shown = List<u8>()
  for at, role in scan(text, definitions).roles {
    match role {
      :prose => shown.push(text[at])
      :fixed => shown.push(text[at].upper_ascii())
      :gap => shown.push(' ')
      :hidden => {}
    }
  }

  shown.utf8_lossy()
}

fn destinations(text: Str) -> List<Destination> {
  scan(text, definitions).links.map(link => link.destination)
}

test "code spans" {
  expect seen("a `b` ``c ` d`` e ` f") == "a B C ` D e ` f"
  expect seen("\\`a` b`") == "`a B"
  expect destinations("`[a](b.md)` ``[[c]]``") == []
}

test "links of each kind" {
  text = "[a *b*](x.md 't') c ![d](y.png) [e][My Note] [my note][] [my note] [[f]] ![[g#h|i]]"
  expect seen(text) == "A B c D E MY NOTE MY NOTE F I"
  expect destinations(text) == [
    :url("x.md"),
    :url("y.png"),
    :url("ref.md"),
    :url("ref.md"),
    :url("ref.md"),
    :wiki("f"),
    :wiki("g#h"),
  ]
  expect destinations(`[[a\|b]] [[1]](c.md) \[d](e.md)`) == [:wiki("a"), :url("c.md")]
}

test "links don't nest, but an image can be in one" {
  expect destinations("[a [b](b.md)](a.md)") == [:url("b.md")]
  expect destinations("[![b](b.png)](a.md)") == [:url("b.png"), :url("a.md")]
}

test "brackets are left alone even if they aren't a link" {
  expect seen("[a [b] c] d [e](f g.md) h[^note] [ i") == "[A [B] C] d [E](F G.MD) h [ i"
}

test "HTML tags and comments are hidden, and a line break is a space" {
  expect seen(`a<br>b <i title="c">d</i> <A href=x>e</A> <!-- f --> <x:g> 1 < h`)
    == "a    b d e  X:G 1 < h"
}

test "code that starts in an HTML element may end after it" {
  expect seen("<a>`</a>b` c <!d e>") == "</A>B c "
}

test "emphasis is hidden only where it pairs up" {
  expect seen("***a** b* _c_ d_e ~~f~~ ==g== h = i * 2*3") == "a b c d_e f g h = i * 2*3"
}
