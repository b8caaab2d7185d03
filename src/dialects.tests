// Whole runs on notes that have marks from other dialects than plain Markdown.
import ./plan { File }

const others: List<File> = [
  File { path: "Mars.md", text: "Red.\n" },
  File { path: "Venus.md", text: "Hot.\n" },
  File { path: "Mercury (planet).md", text: "Small. #space\n" },
  File { path: "Mercury (element).md", text: "Liquid. #chemistry\n" },
]

// Returns the files after a run, which has to go well and leave nothing for a second.
fn after_run(files: [File]) -> List<File> {
  planned = plan.make(files)
  saved = files.map(file => File {
    path: file.path,
    text: planned.changes.first_where(change => change.path == file.path)?.after else file.text,
  })

  expect planned.problems == [] and plan.make(saved).changes == []
  saved
}

// What a run makes of A.md, and the entries that it gives the other notes.
data Outcome { text: Text, entries: List<Text> = [] }

fn outcome(text: Str) -> Outcome {
  saved = after_run([File { path: "A.md", text }] + others)
  lines = saved[1..].flat_map(file => file.text.lines().map(line => Text(line)))
  Outcome { text: saved[0].text, entries: lines.filter(line => line.starts_with("- ")) }
}

// Only the word that's spelled "Mars" is to be linked.
fn expect_one_link(text: Str, sentence: Str = "We saw Mars rise.") {
  expect outcome(text) == Outcome {
    text: text.replace("Mars", "[Mars](Mars.md)"),
    entries: ["- [A](A.md): {sentence}"],
  }
}

test "template code is left alone, and the text between two tags is prose" {
  paragraphs: List<Str> = [
    `{{< ref "MARS" >}} and {% include MARS %} come first.`,
    "<%*\nlet a = \"MARS\"\n\nlet b = MARS\n%>",
    `We saw {% if late %} Mars {% endif %} rise.`,
  ]
  expect_one_link(paragraphs.join("\n\n") + "\n")
}
