// Helpers that make up texts for the other tests.
import random
import ./section

pub fn pick<T: Copy>(edit rng: random.Rng, choices: [T]) -> T { choices[rng.below(choices.size)] }

// Joins the scraps that `picks` stand for. A test that takes those as a parameter can be shrunk.
pub fn jumble(picks: [u8], scraps: [Text]) -> Text {
  picks.map(each => scraps[Int(each) % scraps.size]).join("")
}

// Joins fewer than `limit` scraps.
pub fn random_jumble(edit rng: random.Rng, scraps: [Text], limit: Int) -> Text {
  List.filled_by(rng.below(limit), _ => pick(edit rng, scraps)).join("")
}

// Puts `first` before the text's first line, and `rest` before each of the others.
pub fn indented(text: Str, first: Str, rest: Str) -> Text { first + text.replace("\n", "\n{rest}") }

pub table Container | first: Str | rest: Str {
  top               | ""         | ""
  quote             | "> "       | "> "
  item              | "- "       | "  "
  quoted_item       | "> 1. "    | ">    "
  wide_quoted_item  | "> 10. "   | ">     "
}

pub fn Container.around(self, text: Str) -> Text { indented(text, @first, @rest) }

// The opener and the closer of each template tag and hidden comment.
pub const hiding_marks: List<(Text, Text)> = [
  (`{{`, `}}`),
  (`{%`, `%}`),
  ("<%", "%>"),
  ("%%", "%%"),
]

// Returns a linked-from section that quotes a sentence of A.md.
pub fn section_with(sentence: Str) -> Text {
  section.attach("", [section.Entry { title: "A", address: "A.md", sentence }])
}
