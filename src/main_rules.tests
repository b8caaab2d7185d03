// Whole runs with `skip` and `exact` rules, and with a rules file that is wrong.
import server/scenarios { CommandResult, read_file, run_command, write_file }
import ./main { diary, printed, with_folder, with_notes }
import ./rules

test "the rules file refuses names in every run, and is never written" with scenarios {
  given = "# Wrong links\nskip RUST\nexact rust\n\n  exact Mark  \nexact MARK\nskip Nobody\n"
  files: List<(Str, Str)> = [
    (".linknotes", given),
    ("Diary.md", "Please mark the rust on the gate. Mark will paint it.\n"),
    ("List.md", "Ring MARK.\n"),
    ("Mark.md", "My brother.\n"),
    ("Rust.md", "The language.\n"),
  ]
  with_folder(files, () => {
    expect run_command("notes --skip mark") == printed("Added 0 links and changed 0 of 4 notes.")
    expect run_command("notes") == printed("""
      Diary.md: "Mark" -> Mark.md
      List.md: "MARK" -> Mark.md
      Mark.md: linked from 2 notes
      Added 2 links and changed 3 of 4 notes.
      """)
    expect read_file("notes/.linknotes") == given
  })
}

test "a note gets the rules that cover it" with scenarios {
  files: List<(Str, Str)> = [
    (".linknotes", "[Bike]\nskip Rust\n[Shed.md]\nexact Rust\nskip rustlang\n"),
    ("Bike/Old/Chain.md", "Rust is on it. I logged it in rustlang.\n"),
    ("Bikes.md", "My tracker is in rust.\n"),
    ("Shed.md", "More rust, and my rustlang book on Rust.\n"),
    ("Rust.md", "---\naliases: [rustlang]\n---\nThe language.\n"),
  ]
  with_folder(files, () => {
    expect run_command("notes") == printed("""
      Bike/Old/Chain.md: "rustlang" -> Rust.md
      Bikes.md: "rust" -> Rust.md
      Rust.md: linked from 3 notes
      Shed.md: "Rust" -> Rust.md
      Added 3 links and changed 4 of 4 notes.
      """)
  })
}

test "each wrong rule is named, and nothing is changed" with scenarios {
  files: List<(Str, Str)> = [
    (".linknotes", "exact Mark\n\n[Gone.md]\nskip Mark\n[art]\n[art/a.png]\nskip\nMark\n"),
    ("art/a.png", ""),
    ("art/.linknotes", "Only the top one is read."),
    ("Diary.md", "Mark will come.\n"),
    ("Mark.md", "My brother.\n"),
  ]
  messages = """
    linknotes: .linknotes:3: there's no note or folder "Gone.md"
    linknotes: .linknotes:6: there's no note or folder "art/a.png"
    linknotes: .linknotes:7: skip needs a name
    linknotes: .linknotes:8: expected skip NAME, exact NAME, leave or [PATH]

    """
  with_folder(files, () => {
    expect run_command(each("notes", "notes -n"))
      == CommandResult { exit_code: 1, stderr: messages }
    expect read_file("notes/Diary.md") == "Mark will come.\n"
  })
}

test "the message for a wrong line names each kind of rule" with scenarios {
  files: List<(Str, Str)> = [
    (".linknotes", "[N1.md]\nLeave\n"),
    ("N1.md", "We saw Mars.\n"),
    ("Mars.md", "Red.\n"),
  ]
  with_folder(files, () => {
    result = run_command("notes")
    expect result.exit_code == 1 and result.stdout == ""
    for kind in rules.Kind.all { expect result.stderr.contains(kind.name) }
  })
}

test "a rules file that can't be read stops the run" with scenarios {
  with_notes(() => {
    write_file("notes/.linknotes", [0xe9])
    expect run_command("notes") == CommandResult {
      exit_code: 1,
      stderr: "linknotes: .linknotes: can't be read: it isn't UTF-8 text\n",
    }

    expect read_file("notes/Diary.md") == diary
  })
}
