// These tests run the real main on a simulated machine.
import server/scenarios { CommandResult, read_file, run_command, write_file }

const diary = "Saw Mars and Mercury today.\n"

fn with_notes(scene: fn()) {
  files: List<(Str, [u8])> = [
    ("notes/Diary.md", diary),
    ("notes/Today.md", ""),
    ("notes/space/Mars.md", "It is red.\n"),
    ("notes/space/Mercury.md", ""),
    ("notes/metals/Mercury.md", ""),
    ("notes/.trash/Mars.md", "Diary"),
    ("notes/.draft.md", "Mars"),
    ("notes/list.txt", "Mars"),
  ]
  scenarios.run(main, autostart: false, files: files, scene)
}

const details = """
  Diary.md: "Mars" -> space/Mars.md
  space/Mars.md: linked from 1 note
  Diary.md:1: "Mercury" stays unlinked: it could be metals/Mercury.md or space/Mercury.md
  Too common to link: today
  """

const mars_with_section = """
  It is red.

  <!-- linked-from:start -->
  ## Linked from

  - [Diary](../Diary.md): Saw Mars and Mercury today.
  <!-- linked-from:end -->

  """

test "a run links the notes, and no other files" with scenarios {
  with_notes(() => {
    expect run_command("notes")
      == CommandResult { stdout: "{details}\nAdded 1 link and changed 2 of 5 notes.\n" }
    expect read_file("notes/Diary.md") == "Saw [Mars](space/Mars.md) and Mercury today.\n"
    expect read_file("notes/space/Mars.md") == mars_with_section
    expect read_file("notes/.trash/Mars.md") == "Diary"
    expect read_file("notes/.draft.md") == "Mars" and read_file("notes/list.txt") == "Mars"
    expect run_command("notes/").stdout.ends_with("Added 0 links and changed 0 of 5 notes.\n")
  })
}

test "a dry run changes nothing" with scenarios {
  with_notes(() => {
    expect run_command("notes -n")
      == CommandResult { stdout: "{details}\nWould add 1 link and change 2 of 5 notes.\n" }
    expect read_file("notes/Diary.md") == diary
  })
}

test "a skipped name isn't linked" with scenarios {
  with_notes(() => {
    expect run_command("notes --skip MARS --skip mercury").stdout
      == "Too common to link: today\nAdded 0 links and changed 0 of 5 notes.\n"
  })
}

test "a note that can't be read stops the run before it changes anything" with scenarios {
  with_notes(() => {
    write_file("notes/old.md", [0xe9])
    expect run_command("notes") == CommandResult {
      exit_code: 1,
      stderr: "linknotes: old.md: can't be read: it isn't UTF-8 text\n",
    }

    expect read_file("notes/Diary.md") == diary
  })
}

test "so does a damaged section" with scenarios {
  with_notes(() => {
    write_file("notes/space/Mars.md", mars_with_section.replace("- [", "Mine.\n- ["))
    message = "space/Mars.md:6: this line would be lost: move it out of the linked-from section"
    expect run_command("notes") == CommandResult { exit_code: 1, stderr: "linknotes: {message}\n" }
    expect read_file("notes/Diary.md") == diary
  })
}

test "a wrong command line" with scenarios {
  with_notes(() => {
    expect run_command("").exit_code == 2
    expect run_command(
      each("missing", "missing -n", "notes/Diary.md", "notes/Diary.md -n")
    ).exit_code == 1
  })
}
