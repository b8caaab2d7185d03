// Whole runs with notes that a `leave` rule covers.
import server/scenarios { CommandResult, read_file, run_command, write_file }
import ./main { printed, quoting_diary, with_folder }

test "a note that's left alone gains no links and no section, but is linked to" with scenarios {
  files: List<(Str, Str)> = [
    (".linknotes", "[Templates/]\nleave\n"),
    ("Templates/Meeting.md", "Ask Anna about it.\n"),
    ("Anna.md", "A colleague.\n"),
    ("Diary.md", "A meeting with Anna.\n"),
  ]
  with_folder(files, () => {
    expect run_command("notes") == printed("""
      Anna.md: linked from 1 note
      Diary.md: "meeting" -> Templates/Meeting.md
      Diary.md: "Anna" -> Anna.md
      Added 2 links and changed 2 of 3 notes.
      """)
    expect run_command("notes") == printed("Added 0 links and changed 0 of 3 notes.")
    expect read_file("notes/Templates/Meeting.md") == "Ask Anna about it.\n"
  })
}

test "leave covers a note, or a folder at any depth" with scenarios {
  files: List<(Str, Str)> = [
    (".linknotes", "[Old]\nleave\n[Sketch.md]\nexact Mars\n  leave  \n"),
    ("Old/2020/Trip.md", "We saw Mars.\n"),
    ("Older.md", "We saw Mars too.\n"),
    ("Sketch.md", "Mars, in red.\n"),
    ("Mars.md", "Red.\n"),
  ]
  with_folder(files, () => {
    expect run_command("--dry-run notes") == printed("""
      Mars.md: linked from 1 note
      Older.md: "Mars" -> Mars.md
      Would add 1 link and change 2 of 4 notes.
      """)
  })
}

test "a wrong leave stops the run" with scenarios {
  (given, message) = each(
    ("# Everything?\nleave\n", "2: leave needs a [PATH] above it"),
    ("[Diary.md]\nleave\nleave Mars\n", "3: leave must be on a line of its own"),
  )
  with_folder(
    [(".linknotes", given), ("Diary.md", "We saw Mars.\n"), ("Mars.md", "Red.\n")],
    () => {
      expect run_command("notes")
        == CommandResult { exit_code: 1, stderr: "linknotes: .linknotes:{message}\n" }
      expect read_file("notes/Diary.md") == "We saw Mars.\n"
    },
  )
}

test "a note that's left alone is still a namesake, but its ties aren't reported" with scenarios {
  files: List<(Str, Str)> = [
    (".linknotes", "[Archive]\nleave\n"),
    ("Archive/Mercury (element).md", "Liquid.\n"),
    ("Archive/Trip.md", "We saw Mercury.\n"),
    ("Mercury (planet).md", "Small.\n"),
    ("Diary.md", "We saw Mercury.\n"),
  ]
  choices = "Archive/Mercury (element).md or Mercury (planet).md"
  with_folder(files, () => {
    expect run_command("notes") == printed("""
      Diary.md:1: "Mercury" stays unlinked: it could be {choices}
      Added 0 links and changed 0 of 4 notes.
      """)
  })
}

test "--unlink takes nothing out of a note that's left alone, and its links count" with scenarios {
  files: List<(Str, Str)> = [
    (".linknotes", "skip Rust\n[Shed.md]\nleave\n"),
    ("Shed.md", "Some [rust](Rust.md) here.\n"),
    ("Gate.md", "More [rust](Rust.md) here.\n"),
    ("Rust.md", "The language.\n"),
  ]
  with_folder(files, () => {
    expect run_command("--unlink notes") == printed("""
      Gate.md: "rust" unlinked from Rust.md
      Rust.md: linked from 1 note
      Removed 1 link, added 0 links and changed 2 of 3 notes.
      """)
    expect read_file("notes/Shed.md") == "Some [rust](Rust.md) here.\n"
    expect read_file("notes/Rust.md")
      == quoting_diary("The language.", "Some rust here.").replace("Diary", "Shed")
  })
}

test "an unclosed block isn't reported in a note that's left alone" with scenarios {
  files: List<(Str, Str)> = [
    (".linknotes", "[Snippet.md]\nleave\n"),
    ("Snippet.md", "```\nnever closed\n"),
    ("Diary.md", "See the snippet.\n"),
  ]
  with_folder(files, () => {
    expect run_command("notes") == printed("""
      Diary.md: "snippet" -> Snippet.md
      Added 1 link and changed 1 of 2 notes.
      """)
  })
}

const typed_below = "\nFor my diary.  "

fn with_old_section(scene: fn()) {
  sketch = quoting_diary("Labels.", "A sketch.") + typed_below
  drawn = "A [sketch](Sketch.md).\n"
  with_folder(
    [(".linknotes", "[Sketch.md]\nleave\n"), ("Diary.md", drawn), ("Sketch.md", sketch)],
    scene,
  )
}

test "an old section in a note that's left alone stays true, until it goes for good"
    with scenarios {
  with_old_section(() => {
    expect run_command("notes") == printed("Added 0 links and changed 0 of 2 notes.")

    write_file("notes/Diary.md", "Dull.\n")
    write_file("notes/Plan.md", "See [[Sketch]].\n")
    expect run_command("notes")
      == printed("Sketch.md: linked from 1 note\nAdded 0 links and changed 1 of 3 notes.")
    expect read_file("notes/Sketch.md")
      == quoting_diary("Labels.", "See Sketch.").replace("Diary", "Plan") + typed_below

    write_file("notes/Plan.md", "")
    expect run_command("notes")
      == printed("Sketch.md: linked from 0 notes\nAdded 0 links and changed 1 of 3 notes.")

    write_file("notes/Plan.md", "See [[Sketch]].\n")
    expect run_command("notes") == printed("Added 0 links and changed 0 of 3 notes.")
    expect read_file("notes/Sketch.md") == "Labels.\n{typed_below}"
  })
}

test "when a section goes from a note that's left alone, one blank line parts its sides"
    with scenarios {
  files: List<(Str, Str)> = [
    (".linknotes", "[Mars.md]\nleave\n"),
    ("Diary.md", "Dull.\n"),
    ("Mars.md", quoting_diary("Red.", "We saw Mars.") + "\nFor my diary.\n"),
  ]
  with_folder(files, () => {
    expect run_command("notes")
      == printed("Mars.md: linked from 0 notes\nAdded 0 links and changed 1 of 2 notes.")
    expect read_file("notes/Mars.md") == "Red.\n\nFor my diary.\n"
  })
}

test "a line of mine in a section stops the run, even in a note that's left alone" with scenarios {
  with_old_section(() => {
    damaged = quoting_diary("Labels.", "A sketch.\nMine.")
    write_file("notes/Sketch.md", damaged)
    message = "Sketch.md:7: this line would be lost: move it out of the linked-from section"
    expect run_command("notes") == CommandResult { exit_code: 1, stderr: "linknotes: {message}\n" }
    expect read_file("notes/Sketch.md") == damaged
  })
}
