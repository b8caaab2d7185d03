// These tests run the real main on a simulated machine. This file has an ordinary run, and the
// helpers for main_saving, main_rules, main_unlink, main_leave and main_markdown.tests.
import server/scenarios { CommandResult, read_file, run_command, write_file }

// Plays the scene with these files in the folder "notes".
pub fn with_folder(files: [(Str, Str)], scene: fn()) {
  paths = files.map(((path, _)) => "notes/{path}")
  placed = List.filled_by(files.size, at => (paths[at][..], files[at].1.bytes))
  scenarios.run(main, autostart: false, files: placed, scene)
}

pub fn printed(lines: Str) -> CommandResult { CommandResult { stdout: "{lines}\n" } }

// Returns a note with a section that lists Diary.md.
pub fn quoting_diary(own: Str, sentence: Str) -> Text {
  entry = "- [Diary](Diary.md): {sentence}"
  "{own}\n\n<!-- linked-from:start -->\n## Linked from\n\n{entry}\n<!-- linked-from:end -->\n"
}

pub const diary = "Saw Mars and Mercury today.\n"

pub fn with_notes(scene: fn()) {
  files: List<(Str, Str)> = [
    ("Diary.md", diary),
    ("Today.md", ""),
    ("space/Mars.md", "It is red.\n"),
    ("space/Mercury.md", ""),
    ("metals/Mercury.md", ""),
    (".trash/Mars.md", "Diary"),
    (".draft.md", "Mars"),
    ("list.txt", "Mars"),
  ]
  with_folder(files, scene)
}

const details = """
  Diary.md: "Mars" -> space/Mars.md
  space/Mars.md: linked from 1 note
  Diary.md:1: "Mercury" stays unlinked: it could be metals/Mercury.md or space/Mercury.md
  Too common to link: today
  """

pub const mars_with_section = """
  It is red.

  <!-- linked-from:start -->
  ## Linked from

  - [Diary](../Diary.md): Saw Mars and Mercury today.
  <!-- linked-from:end -->

  """

test "a run links the notes, and no other files" with scenarios {
  with_notes(() => {
    expect run_command("notes")
      == CommandResult { stdout: "{details}\nAdded 1 link and changed 2 of 5 notes.\n" }
    expect read_file("notes/Diary.md") == "Saw [Mars](space/Mars.md) and Mercury today.\n"
    expect read_file("notes/space/Mars.md") == mars_with_section
    expect read_file("notes/.trash/Mars.md") == "Diary"
    expect read_file("notes/.draft.md") == "Mars" and read_file("notes/list.txt") == "Mars"
    expect run_command("notes/").stdout.ends_with("Added 0 links and changed 0 of 5 notes.\n")
  })
}

test "each section gets one link to a note, by the longest name or an alias" with scenarios {
  text = "Today the Mars rover left Mars. The Mars rover is slow.\n\n"
    + "## Later\n\nThe red planet rose. Mars set.\n"
  files: List<(Str, Str)> = [
    ("Diary.md", text),
    ("Mars.md", "---\naliases: [Red planet]\n---\nRed.\n"),
    ("Mars rover.md", "Six wheels.\n"),
    ("Today.md", "Busy.\n"),
  ]
  with_folder(files, () => {
    expect run_command("notes") == printed("""
      Diary.md: "Mars rover" -> Mars rover.md
      Diary.md: "Mars" -> Mars.md
      Diary.md: "red planet" -> Mars.md
      Mars rover.md: linked from 1 note
      Mars.md: linked from 1 note
      Too common to link: today
      Added 3 links and changed 3 of 4 notes.
      """)
  })
}

test "a wiki link or an anchor is listed and needs no other link, unless it's code" with scenarios {
  files: List<(Str, Str)> = [
    ("N1.md", "Mars is near. See [[mars#Moons|the moons]].\n"),
    ("N2.md", "Mars is near. See <a href=\"Mars.md\">it</a>.\n"),
    ("N3.md", "Type `[[Mars]]` there.\n"),
    ("Mars.md", "Red.\n"),
  ]
  with_folder(files, () => {
    expect run_command("notes")
      == printed("Mars.md: linked from 2 notes\nAdded 0 links and changed 1 of 4 notes.")
  })
}

test "a section lists notes of either extension, in order of path" with scenarios {
  with_notes(() => {
    paths: List<Str> = ["a-b.MD", "a.markdown", "a/b.md", "ab.md"]
    for path in paths.reversed() { write_file("notes/{path}", "See [[Today]].") }
    expect run_command("notes").exit_code == 0
    listed = (read_file("notes/Today.md") else "").lines()
      .filter_map(line => line.cut('(').1.map(rest => Text(rest.cut(')').0)))
    expect listed.join(" ") == paths.join(" ")
    expect run_command("notes").stdout.ends_with("changed 0 of 9 notes.\n")
  })
}

test "code that's typed below a section moves up without joining a list" with scenarios {
  files: List<(Str, Str)> = [
    ("Diary.md", "We saw [Mars](Mars.md).\n"),
    ("Mars.md", quoting_diary("- Red.", "We saw Mars.") + "\n    VENUS in code\n\nNear Venus.\n"),
    ("Venus.md", "Hot.\n"),
  ]
  with_folder(files, () => {
    expect run_command("notes") == printed("""
      Mars.md: "Venus" -> Venus.md
      Mars.md: linked from 1 note
      Venus.md: linked from 1 note
      Added 1 link and changed 2 of 3 notes.
      """)
    own = "- Red.\n\n<!-- -->\n\n    VENUS in code\n\nNear [Venus](Venus.md)."
    expect read_file("notes/Mars.md") == quoting_diary(own, "We saw Mars.")
  })
}

test "a dry run changes nothing" with scenarios {
  with_notes(() => {
    expect run_command("notes -n")
      == CommandResult { stdout: "{details}\nWould add 1 link and change 2 of 5 notes.\n" }
    expect read_file("notes/Diary.md") == diary
  })
}

test "a skipped name isn't linked" with scenarios {
  with_notes(() => {
    expect run_command("notes --skip MARS --skip mercury").stdout
      == "Too common to link: today\nAdded 0 links and changed 0 of 5 notes.\n"
  })
}

test "a wrong command line exits with 2, and a folder that isn't one with 1" with scenarios {
  with_notes(() => {
    expect run_command("").exit_code == 2
    expect run_command(
      each("missing", "missing -n", "notes/Diary.md", "notes/Diary.md -n")
    ).exit_code == 1
  })
}

test "a note that ends in open code is reported, and the others are still linked" with scenarios {
  unclosed = "Red.\n\n```\nnever closed\n"
  with_folder([("Diary.md", "We saw Mars.\n"), ("Mars.md", unclosed)], () => {
    message = "Mars.md:3: this block is never closed, so a linked-from section can't follow it"
    expect run_command("notes") == CommandResult {
      exit_code: 1,
      stdout: "Diary.md: \"Mars\" -> Mars.md\nAdded 1 link and changed 1 of 2 notes.\n",
      stderr: "linknotes: {message}\n",
    }

    expect read_file("notes/Diary.md") == "We saw [Mars](Mars.md).\n"
    expect read_file("notes/Mars.md") == unclosed
  })
}

test "a note that can't be read stops the run before it changes anything" with scenarios {
  with_notes(() => {
    write_file("notes/old.md", [0xe9])
    expect run_command("notes") == CommandResult {
      exit_code: 1,
      stderr: "linknotes: old.md: can't be read: it isn't UTF-8 text\n",
    }

    expect read_file("notes/Diary.md") == diary
  })
}

test "a line of mine in a section stops the run before it changes anything" with scenarios {
  with_notes(() => {
    mine = each(
      "Mine.",
      "- [My paper](https://example.org/p): my thoughts",
      "- [[Venus]]",
      "- ![photo](p.png)",
    )
    damaged = mars_with_section.replace("- [", "{mine}\n- [")
    write_file("notes/space/Mars.md", damaged)
    message = "space/Mars.md:6: this line would be lost: move it out of the linked-from section"
    expect run_command("notes") == CommandResult { exit_code: 1, stderr: "linknotes: {message}\n" }
    expect read_file("notes/space/Mars.md") == damaged
    expect read_file("notes/Diary.md") == diary
  })
}

test "a line of mine stops the run in a section with no entries too" with scenarios {
  damaged =
    "Red.\n\n<!-- linked-from:start -->\n## Linked from\n\nMy own line.\n<!-- linked-from:end -->\n"
  with_folder([("Diary.md", "We saw Mars.\n"), ("Mars.md", damaged)], () => {
    message = "Mars.md:6: this line would be lost: move it out of the linked-from section"
    expect run_command("notes") == CommandResult { exit_code: 1, stderr: "linknotes: {message}\n" }
    expect read_file("notes/Diary.md") == "We saw Mars.\n" and read_file("notes/Mars.md") == damaged
  })
}

test "a start marker directly below HTML stops the run, and the message says how to mend it"
    with scenarios {
  with_notes(() => {
    damaged = mars_with_section.replace("red.\n\n", "red.\n\n<img src=\"m.png\">\n")
    write_file("notes/space/Mars.md", damaged)
    message = "space/Mars.md:4: put a blank line above this marker"
    expect run_command("notes") == CommandResult { exit_code: 1, stderr: "linknotes: {message}\n" }
    expect read_file("notes/space/Mars.md") == damaged
    expect read_file("notes/Diary.md") == diary
  })
}
