// Whole runs with --unlink.
import server/scenarios { check_concurrent, main_host, read_file, run_command, write_file }
import ./main { printed, quoting_diary, with_folder }

const wrong_diary = "Please [mark](Mark.md) the day. Mark will come.\n"
const mended_diary = "Please mark the day. [Mark](Mark.md) will come.\n"

fn with_wrong_link(scene: fn()) {
  mark = quoting_diary("My brother.", "Please mark the day.")
  with_folder([(".linknotes", "exact Mark\n"), ("Diary.md", wrong_diary), ("Mark.md", mark)], scene)
}

test "only --unlink removes a refused link, and the next mention then gets one" with scenarios {
  lines = """
    Diary.md: "mark" unlinked from Mark.md
    Diary.md: "Mark" -> Mark.md
    Mark.md: linked from 1 note
    """
  with_wrong_link(() => {
    expect run_command("notes") == printed("Added 0 links and changed 0 of 2 notes.")
    expect run_command("--dry-run --unlink notes")
      == printed("{lines}\nWould remove 1 link, add 1 link and change 2 of 2 notes.")
    expect run_command("--unlink notes")
      == printed("{lines}\nRemoved 1 link, added 1 link and changed 2 of 2 notes.")
    expect read_file("notes/Diary.md") == mended_diary
    expect read_file("notes/Mark.md") == quoting_diary("My brother.", "Mark will come.")
    expect run_command("--unlink notes")
      == printed("Removed 0 links, added 0 links and changed 0 of 2 notes.")
  })
}

test "--unlink removes a skipped name's links, and no others" with scenarios {
  kept = "Keep [[Rust]], [the language](Rust.md), [Rust](./Rust.md), [Rust](Rust.md#top), "
    + "[*Rust*](Rust.md), `[Rust](Rust.md)` and %% [Rust](Rust.md) %% too.\n"
  shed = "## On [Rust](Rust.md)\n\nSome [rust](Rust.md) and more [RUST](Rust.md).\n\n{kept}"
  with_folder([("Rust.md", "The language.\n"), ("Shed.md", shed)], () => {
    expect run_command("--unlink --skip Rust notes") == printed("""
      Rust.md: linked from 1 note
      Shed.md: "rust" unlinked from Rust.md
      Shed.md: "RUST" unlinked from Rust.md
      Removed 2 links, added 0 links and changed 2 of 2 notes.
      """)
    expect read_file("notes/Shed.md")
      == "## On [Rust](Rust.md)\n\nSome rust and more RUST.\n\n{kept}"
  })
}

test "a section goes with the last link that's removed" with scenarios {
  green_tea = quoting_diary("Mild.", "We drank green tea under Mercury.")
  files: List<(Str, Str)> = [
    (".linknotes", "skip Green tea\nskip Mercury\n"),
    ("Diary.md", "We drank [green tea](Green%20tea.md) under Mercury.\n"),
    ("Green tea.md", green_tea),
    ("Tea.md", "Hot.\n"),
    ("Mercury (planet).md", "Small.\n"),
    ("Mercury (element).md", "Liquid.\n"),
  ]
  with_folder(files, () => {
    expect run_command("--unlink notes") == printed("""
      Diary.md: "green tea" unlinked from Green tea.md
      Green tea.md: linked from 0 notes
      Removed 1 link, added 0 links and changed 2 of 5 notes.
      """)
    expect read_file("notes/Green tea.md") == "Mild.\n"
  })
}

test "a note that can't be saved is still listed, and only saved removals are reported"
    with scenarios {
  with_wrong_link(() => {
    write_file("notes/Long.md", "A [mark](Mark.md).\n\n{"x".repeat(1000)}")
    main_host().edit_disk(disk => disk.max_file_size = 500)
    result = run_command("--unlink --skip Mark notes")
    expect result.exit_code == 1 and result.stderr.starts_with("linknotes: Long.md: can't be saved")
    expect result.stdout.ends_with("Removed 1 link, added 0 links and changed 2 of 3 notes.\n")
    expect read_file("notes/Mark.md")
      == quoting_diary("My brother.", "A mark.").replace("Diary", "Long")
  })
}

test "whatever fails during --unlink, the next run with --unlink finishes the work" with scenarios {
  with_wrong_link(() => {
    simulate(() => _ = run_command("notes --unlink"))
    expect [wrong_diary, mended_diary].any(text => read_file("notes/Diary.md") == text)

    expect run_command("notes --unlink").exit_code == 0
    expect read_file("notes/Diary.md") == mended_diary
    expect read_file("notes/Mark.md") == quoting_diary("My brother.", "Mark will come.")
  })
}

test "a run that unlinks takes turns with another" with scenarios {
  with_wrong_link(
    () => check_concurrent("notes --unlink --skip Mark", each("notes", "notes --unlink"))
  )
}
