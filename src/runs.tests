// Helpers that do a whole run in memory, for the other tests.
import ./plan { File, Plan }

// Returns the files as they are once the plan's changes have been saved.
pub fn applied(files: [File], planned: Plan) -> List<File> {
  files.map(file => File {
    path: file.path,
    text: planned.changes.first_where(change => change.path == file.path)?.after else file.text,
  })
}

// Returns what a run makes of a note, when the only other one is Mars.md.
pub fn linked(text: Str) -> Text {
  files = [File { path: "1.md", text }, File { path: "Mars.md", text: "" }]
  applied(files, plan.make(files))[0].text
}

pub const other_notes: List<File> = [
  File { path: "Mars.md", text: "Red.\n" },
  File { path: "Venus.md", text: "Hot.\n" },
  File { path: "Mercury (planet).md", text: "Small. #space\n" },
  File { path: "Mercury (element).md", text: "Liquid. #chemistry\n" },
]

// Returns the files after a run, which has to go well and leave nothing for a second.
pub fn after_clean_run(files: [File]) -> List<File> {
  planned = plan.make(files)
  saved = applied(files, planned)
  expect planned.problems == [] and plan.make(saved).changes == []
  saved
}

// What a run makes of A.md, and the entries that it gives the other notes.
pub data Outcome { text: Text, entries: List<Text> = [] }

pub fn outcome(text: Str) -> Outcome {
  saved = after_clean_run([File { path: "A.md", text }] + other_notes)
  lines = saved[1..].flat_map(file => file.text.lines().map(line => Text(line)))
  Outcome { text: saved[0].text, entries: lines.filter(line => line.starts_with("- ")) }
}

// Only the word that's spelled "Mars" is to be linked.
pub fn expect_one_link(text: Str, sentence: Str = "We saw Mars rise.") {
  expect outcome(text) == Outcome {
    text: text.replace("Mars", "[Mars](Mars.md)"),
    entries: ["- [A](A.md): {sentence}"],
  }
}
