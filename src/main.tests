// These tests run the real main on a simulated machine.
import sim
import server/scenarios {
  CommandResult, check_concurrent, main_host, read_file, run_command, write_file,
}

const diary = "Saw Mars and Mercury today.\n"

fn with_notes(scene: fn()) {
  files: List<(Str, [u8])> = [
    ("notes/Diary.md", diary),
    ("notes/Today.md", ""),
    ("notes/space/Mars.md", "It is red.\n"),
    ("notes/space/Mercury.md", ""),
    ("notes/metals/Mercury.md", ""),
    ("notes/.trash/Mars.md", "Diary"),
    ("notes/.draft.md", "Mars"),
    ("notes/list.txt", "Mars"),
  ]
  scenarios.run(main, autostart: false, files: files, scene)
}

const details = """
  Diary.md: "Mars" -> space/Mars.md
  space/Mars.md: linked from 1 note
  Diary.md:1: "Mercury" stays unlinked: it could be metals/Mercury.md or space/Mercury.md
  Too common to link: today
  """

const mars_with_section = """
  It is red.

  <!-- linked-from:start -->
  ## Linked from

  - [Diary](../Diary.md): Saw Mars and Mercury today.
  <!-- linked-from:end -->

  """

test "a run links the notes, and no other files" with scenarios {
  with_notes(() => {
    expect run_command("notes")
      == CommandResult { stdout: "{details}\nAdded 1 link and changed 2 of 5 notes.\n" }
    expect read_file("notes/Diary.md") == "Saw [Mars](space/Mars.md) and Mercury today.\n"
    expect read_file("notes/space/Mars.md") == mars_with_section
    expect read_file("notes/.trash/Mars.md") == "Diary"
    expect read_file("notes/.draft.md") == "Mars" and read_file("notes/list.txt") == "Mars"
    expect run_command("notes/").stdout.ends_with("Added 0 links and changed 0 of 5 notes.\n")
  })
}

test "a section lists notes of either extension, in order of path" with scenarios {
  with_notes(() => {
    paths: List<Str> = ["a-b.MD", "a.markdown", "a/b.md", "ab.md"]
    for path in paths.reversed() { write_file("notes/{path}", "See [[Today]].") }
    expect run_command("notes").exit_code == 0
    listed = (read_file("notes/Today.md") else "").lines()
      .filter_map(line => line.cut('(').1.map(rest => Text(rest.cut(')').0)))
    expect listed.join(" ") == paths.join(" ")
    expect run_command("notes").stdout.ends_with("changed 0 of 9 notes.\n")
  })
}

test "a dry run changes nothing" with scenarios {
  with_notes(() => {
    expect run_command("notes -n")
      == CommandResult { stdout: "{details}\nWould add 1 link and change 2 of 5 notes.\n" }
    expect read_file("notes/Diary.md") == diary
  })
}

test "a skipped name isn't linked" with scenarios {
  with_notes(() => {
    expect run_command("notes --skip MARS --skip mercury").stdout
      == "Too common to link: today\nAdded 0 links and changed 0 of 5 notes.\n"
  })
}

test "a note that can't be read stops the run before it changes anything" with scenarios {
  with_notes(() => {
    write_file("notes/old.md", [0xe9])
    expect run_command("notes") == CommandResult {
      exit_code: 1,
      stderr: "linknotes: old.md: can't be read: it isn't UTF-8 text\n",
    }

    expect read_file("notes/Diary.md") == diary
  })
}

test "so does a damaged section" with scenarios {
  with_notes(() => {
    mine = each(
      "Mine.",
      "- [My paper](https://example.org/p): my thoughts",
      "- [[Venus]]",
      "- ![photo](p.png)",
    )
    damaged = mars_with_section.replace("- [", "{mine}\n- [")
    write_file("notes/space/Mars.md", damaged)
    message = "space/Mars.md:6: this line would be lost: move it out of the linked-from section"
    expect run_command("notes") == CommandResult { exit_code: 1, stderr: "linknotes: {message}\n" }
    expect read_file("notes/space/Mars.md") == damaged
    expect read_file("notes/Diary.md") == diary
  })
}

test "so does a start marker directly below HTML, and the message says how to mend it"
    with scenarios {
  with_notes(() => {
    damaged = mars_with_section.replace("red.\n\n", "red.\n\n<img src=\"m.png\">\n")
    write_file("notes/space/Mars.md", damaged)
    message = "space/Mars.md:4: put a blank line above this marker"
    expect run_command("notes") == CommandResult { exit_code: 1, stderr: "linknotes: {message}\n" }
    expect read_file("notes/space/Mars.md") == damaged
    expect read_file("notes/Diary.md") == diary
  })
}

test "a wrong command line" with scenarios {
  with_notes(() => {
    expect run_command("").exit_code == 2
    expect run_command(
      each("missing", "missing -n", "notes/Diary.md", "notes/Diary.md -n")
    ).exit_code == 1
  })
}

const linked_diary = "Saw [Mars](space/Mars.md) and Mercury today.\n"

test "a note that can't be saved isn't listed for a link that it doesn't have" with scenarios {
  with_notes(() => {
    main_host().edit_disk(disk => disk.max_file_size = mars_with_section.size + 10)
    write_file("notes/Diary.md", "Mars. {"x".repeat(mars_with_section.size)}")
    result = run_command("notes")
    expect result.exit_code == 1
      and result.stderr.starts_with("linknotes: Diary.md: can't be saved")
    expect read_file("notes/space/Mars.md") == "It is red.\n"
  })
}

test "two runs at once act as if one ran after the other" with scenarios {
  with_notes(() => check_concurrent("notes", each("notes", "notes --skip mars")))
}

test "an edit during a run is kept, except in the instant before the save's rename" with scenarios {
  with_notes(() => {
    var lost = List<Int>(), refusals = 0
    for operation in 1..=80 {
      write_file("notes/Diary.md", diary)
      write_file("notes/space/Mars.md", "It is red.\n")
      (result, edited) = sim.pause_at_file_operation(
        operation,
        1m,
        () => run_command("notes"),
        _ => write_file("notes/Diary.md", "Edited.\n"),
      )

      if operation == 80 { expect edited is none }  // So no operation was left out.
      if edited is not none and read_file("notes/Diary.md") != "Edited.\n" { lost.push(operation) }
      if result.exit_code != 0 {
        refusals += 1
        expect read_file("notes/space/Mars.md") == "It is red.\n"
      }
    }

    expect refusals > 0

    // No file system can compare and rename in one step. The library's last comparison is five
    // operations before its rename, with no write or sync among them.
    expect lost.size == 5 and lost[4] == lost[0] + 4
  })
}

test "whatever fails, each note is whole, and the next run finishes the work" with scenarios {
  with_notes(() => {
    simulate(() => _ = run_command("notes"))
    expect [diary, linked_diary].any(text => read_file("notes/Diary.md") == text)
    expect ["It is red.\n", mars_with_section].any(text => read_file("notes/space/Mars.md") == text)

    expect run_command("notes").exit_code == 0
    expect read_file("notes/Diary.md") == linked_diary
    expect read_file("notes/space/Mars.md") == mars_with_section
  })
}

fn with_folder(files: [(Str, Str)], scene: fn()) {
  paths = files.map(((path, _)) => "notes/{path}")
  placed = List.filled_by(files.size, at => (paths[at][..], files[at].1.bytes))
  scenarios.run(main, autostart: false, files: placed, scene)
}

fn printed(lines: Str) -> CommandResult { CommandResult { stdout: "{lines}\n" } }

test "the rules file refuses names in every run, and is never written" with scenarios {
  given = "# Wrong links\nskip RUST\nexact rust\n\n  exact Mark  \nexact MARK\nskip Nobody\n"
  files: List<(Str, Str)> = [
    (".linknotes", given),
    ("Diary.md", "Please mark the rust on the gate. Mark will paint it.\n"),
    ("List.md", "Ring MARK.\n"),
    ("Mark.md", "My brother.\n"),
    ("Rust.md", "The language.\n"),
  ]
  with_folder(files, () => {
    expect run_command("notes --skip mark") == printed("Added 0 links and changed 0 of 4 notes.")
    expect run_command("notes") == printed("""
      Diary.md: "Mark" -> Mark.md
      List.md: "MARK" -> Mark.md
      Mark.md: linked from 2 notes
      Added 2 links and changed 3 of 4 notes.
      """)
    expect read_file("notes/.linknotes") == given
  })
}

test "a note gets the rules that cover it" with scenarios {
  files: List<(Str, Str)> = [
    (".linknotes", "[Bike]\nskip Rust\n[Shed.md]\nexact Rust\nskip rustlang\n"),
    ("Bike/Old/Chain.md", "Rust is on it. I logged it in rustlang.\n"),
    ("Bikes.md", "My tracker is in rust.\n"),
    ("Shed.md", "More rust, and my rustlang book on Rust.\n"),
    ("Rust.md", "---\naliases: [rustlang]\n---\nThe language.\n"),
  ]
  with_folder(files, () => {
    expect run_command("notes") == printed("""
      Bike/Old/Chain.md: "rustlang" -> Rust.md
      Bikes.md: "rust" -> Rust.md
      Rust.md: linked from 3 notes
      Shed.md: "Rust" -> Rust.md
      Added 3 links and changed 4 of 4 notes.
      """)
  })
}

test "each wrong rule is named, and nothing is changed" with scenarios {
  files: List<(Str, Str)> = [
    (".linknotes", "exact Mark\n\n[Gone.md]\nskip Mark\n[art]\n[art/a.png]\nskip\nMark\n"),
    ("art/a.png", ""),
    ("art/.linknotes", "Only the top one is read."),
    ("Diary.md", "Mark will come.\n"),
    ("Mark.md", "My brother.\n"),
  ]
  messages = """
    linknotes: .linknotes:3: there's no note or folder "Gone.md"
    linknotes: .linknotes:6: there's no note or folder "art/a.png"
    linknotes: .linknotes:7: skip needs a name
    linknotes: .linknotes:8: expected skip NAME, exact NAME, leave or [PATH]

    """
  with_folder(files, () => {
    expect run_command(each("notes", "notes -n"))
      == CommandResult { exit_code: 1, stderr: messages }
    expect read_file("notes/Diary.md") == "Mark will come.\n"
  })
}

test "a rules file that can't be read stops the run" with scenarios {
  with_notes(() => {
    write_file("notes/.linknotes", [0xe9])
    expect run_command("notes") == CommandResult {
      exit_code: 1,
      stderr: "linknotes: .linknotes: can't be read: it isn't UTF-8 text\n",
    }

    expect read_file("notes/Diary.md") == diary
  })
}

fn quoting_diary(own: Str, sentence: Str) -> Text {
  entry = "- [Diary](Diary.md): {sentence}"
  "{own}\n\n<!-- linked-from:start -->\n## Linked from\n\n{entry}\n<!-- linked-from:end -->\n"
}

const wrong_diary = "Please [mark](Mark.md) the day. Mark will come.\n"
const mended_diary = "Please mark the day. [Mark](Mark.md) will come.\n"

fn with_wrong_link(scene: fn()) {
  mark = quoting_diary("My brother.", "Please mark the day.")
  with_folder([(".linknotes", "exact Mark\n"), ("Diary.md", wrong_diary), ("Mark.md", mark)], scene)
}

test "only --unlink removes a refused link, and the next mention then gets one" with scenarios {
  lines = """
    Diary.md: "mark" unlinked from Mark.md
    Diary.md: "Mark" -> Mark.md
    Mark.md: linked from 1 note
    """
  with_wrong_link(() => {
    expect run_command("notes") == printed("Added 0 links and changed 0 of 2 notes.")
    expect run_command("--dry-run --unlink notes")
      == printed("{lines}\nWould remove 1 link, add 1 link and change 2 of 2 notes.")
    expect run_command("--unlink notes")
      == printed("{lines}\nRemoved 1 link, added 1 link and changed 2 of 2 notes.")
    expect read_file("notes/Diary.md") == mended_diary
    expect read_file("notes/Mark.md") == quoting_diary("My brother.", "Mark will come.")
    expect run_command("--unlink notes")
      == printed("Removed 0 links, added 0 links and changed 0 of 2 notes.")
  })
}

test "--unlink removes a skipped name's links, and no others" with scenarios {
  kept = "Keep [[Rust]], [the language](Rust.md), [Rust](./Rust.md), [Rust](Rust.md#top), "
    + "[*Rust*](Rust.md), `[Rust](Rust.md)` and %% [Rust](Rust.md) %% too.\n"
  shed = "## On [Rust](Rust.md)\n\nSome [rust](Rust.md) and more [RUST](Rust.md).\n\n{kept}"
  with_folder([("Rust.md", "The language.\n"), ("Shed.md", shed)], () => {
    expect run_command("--unlink --skip Rust notes") == printed("""
      Rust.md: linked from 1 note
      Shed.md: "rust" unlinked from Rust.md
      Shed.md: "RUST" unlinked from Rust.md
      Removed 2 links, added 0 links and changed 2 of 2 notes.
      """)
    expect read_file("notes/Shed.md")
      == "## On [Rust](Rust.md)\n\nSome rust and more RUST.\n\n{kept}"
  })
}

test "a section goes with the last link that's removed" with scenarios {
  green_tea = quoting_diary("Mild.", "We drank green tea under Mercury.")
  files: List<(Str, Str)> = [
    (".linknotes", "skip Green tea\nskip Mercury\n"),
    ("Diary.md", "We drank [green tea](Green%20tea.md) under Mercury.\n"),
    ("Green tea.md", green_tea),
    ("Tea.md", "Hot.\n"),
    ("Mercury (planet).md", "Small.\n"),
    ("Mercury (element).md", "Liquid.\n"),
  ]
  with_folder(files, () => {
    expect run_command("--unlink notes") == printed("""
      Diary.md: "green tea" unlinked from Green tea.md
      Green tea.md: linked from 0 notes
      Removed 1 link, added 0 links and changed 2 of 5 notes.
      """)
    expect read_file("notes/Green tea.md") == "Mild.\n"
  })
}

test "a note that can't be saved is still listed, and only saved removals are reported"
    with scenarios {
  with_wrong_link(() => {
    write_file("notes/Long.md", "A [mark](Mark.md).\n\n{"x".repeat(1000)}")
    main_host().edit_disk(disk => disk.max_file_size = 500)
    result = run_command("--unlink --skip Mark notes")
    expect result.exit_code == 1 and result.stderr.starts_with("linknotes: Long.md: can't be saved")
    expect result.stdout.ends_with("Removed 1 link, added 0 links and changed 2 of 3 notes.\n")
    expect read_file("notes/Mark.md")
      == quoting_diary("My brother.", "A mark.").replace("Diary", "Long")
  })
}

test "a run that unlinks takes turns with another" with scenarios {
  with_wrong_link(
    () => check_concurrent("notes --unlink --skip Mark", each("notes", "notes --unlink"))
  )
}

test "whatever fails during --unlink, the next such run finishes the work" with scenarios {
  with_wrong_link(() => {
    simulate(() => _ = run_command("notes --unlink"))
    expect [wrong_diary, mended_diary].any(text => read_file("notes/Diary.md") == text)

    expect run_command("notes --unlink").exit_code == 0
    expect read_file("notes/Diary.md") == mended_diary
    expect read_file("notes/Mark.md") == quoting_diary("My brother.", "Mark will come.")
  })
}

test "a note that's left alone gains no links and no section, but is linked to" with scenarios {
  files: List<(Str, Str)> = [
    (".linknotes", "[Templates/]\nleave\n"),
    ("Templates/Meeting.md", "Ask Anna about it.\n"),
    ("Anna.md", "A colleague.\n"),
    ("Diary.md", "A meeting with Anna.\n"),
  ]
  with_folder(files, () => {
    expect run_command("notes") == printed("""
      Anna.md: linked from 1 note
      Diary.md: "meeting" -> Templates/Meeting.md
      Diary.md: "Anna" -> Anna.md
      Added 2 links and changed 2 of 3 notes.
      """)
    expect run_command("notes") == printed("Added 0 links and changed 0 of 3 notes.")
    expect read_file("notes/Templates/Meeting.md") == "Ask Anna about it.\n"
  })
}

test "leave covers a note, or a folder at any depth" with scenarios {
  files: List<(Str, Str)> = [
    (".linknotes", "[Old]\nleave\n[Sketch.md]\nexact Mars\n  leave  \n"),
    ("Old/2020/Trip.md", "We saw Mars.\n"),
    ("Older.md", "We saw Mars too.\n"),
    ("Sketch.md", "Mars, in red.\n"),
    ("Mars.md", "Red.\n"),
  ]
  with_folder(files, () => {
    expect run_command("--dry-run notes") == printed("""
      Mars.md: linked from 1 note
      Older.md: "Mars" -> Mars.md
      Would add 1 link and change 2 of 4 notes.
      """)
  })
}

test "a note that's left alone is still a namesake, but its ties aren't reported" with scenarios {
  files: List<(Str, Str)> = [
    (".linknotes", "[Archive]\nleave\n"),
    ("Archive/Mercury (element).md", "Liquid.\n"),
    ("Archive/Trip.md", "We saw Mercury.\n"),
    ("Mercury (planet).md", "Small.\n"),
    ("Diary.md", "We saw Mercury.\n"),
  ]
  choices = "Archive/Mercury (element).md or Mercury (planet).md"
  with_folder(files, () => {
    expect run_command("notes") == printed("""
      Diary.md:1: "Mercury" stays unlinked: it could be {choices}
      Added 0 links and changed 0 of 4 notes.
      """)
  })
}

test "--unlink takes nothing out of a note that's left alone, and its links count" with scenarios {
  files: List<(Str, Str)> = [
    (".linknotes", "skip Rust\n[Shed.md]\nleave\n"),
    ("Shed.md", "Some [rust](Rust.md) here.\n"),
    ("Gate.md", "More [rust](Rust.md) here.\n"),
    ("Rust.md", "The language.\n"),
  ]
  with_folder(files, () => {
    expect run_command("--unlink notes") == printed("""
      Gate.md: "rust" unlinked from Rust.md
      Rust.md: linked from 1 note
      Removed 1 link, added 0 links and changed 2 of 3 notes.
      """)
    expect read_file("notes/Shed.md") == "Some [rust](Rust.md) here.\n"
    expect read_file("notes/Rust.md")
      == quoting_diary("The language.", "Some rust here.").replace("Diary", "Shed")
  })
}

test "an unclosed block isn't reported in a note that's left alone" with scenarios {
  files: List<(Str, Str)> = [
    (".linknotes", "[Snippet.md]\nleave\n"),
    ("Snippet.md", "```\nnever closed\n"),
    ("Diary.md", "See the snippet.\n"),
  ]
  with_folder(files, () => {
    expect run_command("notes") == printed("""
      Diary.md: "snippet" -> Snippet.md
      Added 1 link and changed 1 of 2 notes.
      """)
  })
}

test "a wrong leave stops the run" with scenarios {
  (given, message) = each(
    ("# Everything?\nleave\n", "2: leave needs a [PATH] above it"),
    ("[Diary.md]\nleave\nleave Mars\n", "3: leave must be on a line of its own"),
  )
  with_folder(
    [(".linknotes", given), ("Diary.md", "We saw Mars.\n"), ("Mars.md", "Red.\n")],
    () => {
      expect run_command("notes")
        == CommandResult { exit_code: 1, stderr: "linknotes: .linknotes:{message}\n" }
      expect read_file("notes/Diary.md") == "We saw Mars.\n"
    },
  )
}

const typed_below = "\nFor my diary.  "

fn with_old_section(scene: fn()) {
  sketch = quoting_diary("Labels.", "A sketch.") + typed_below
  drawn = "A [sketch](Sketch.md).\n"
  with_folder(
    [(".linknotes", "[Sketch.md]\nleave\n"), ("Diary.md", drawn), ("Sketch.md", sketch)],
    scene,
  )
}

test "an old section in a note that's left alone stays true, until it goes for good"
    with scenarios {
  with_old_section(() => {
    expect run_command("notes") == printed("Added 0 links and changed 0 of 2 notes.")

    write_file("notes/Diary.md", "Dull.\n")
    write_file("notes/Plan.md", "See [[Sketch]].\n")
    expect run_command("notes")
      == printed("Sketch.md: linked from 1 note\nAdded 0 links and changed 1 of 3 notes.")
    expect read_file("notes/Sketch.md")
      == quoting_diary("Labels.", "See Sketch.").replace("Diary", "Plan") + typed_below

    write_file("notes/Plan.md", "")
    expect run_command("notes")
      == printed("Sketch.md: linked from 0 notes\nAdded 0 links and changed 1 of 3 notes.")

    write_file("notes/Plan.md", "See [[Sketch]].\n")
    expect run_command("notes") == printed("Added 0 links and changed 0 of 3 notes.")
    expect read_file("notes/Sketch.md") == "Labels.\n{typed_below}"
  })
}

test "a line of mine in such a section still stops the run" with scenarios {
  with_old_section(() => {
    damaged = quoting_diary("Labels.", "A sketch.\nMine.")
    write_file("notes/Sketch.md", damaged)
    message = "Sketch.md:7: this line would be lost: move it out of the linked-from section"
    expect run_command("notes") == CommandResult { exit_code: 1, stderr: "linknotes: {message}\n" }
    expect read_file("notes/Sketch.md") == damaged
  })
}

test "the message for a wrong line names each kind of rule" with scenarios {
  files: List<(Str, Str)> = [
    (".linknotes", "[N1.md]\nLeave\n"),
    ("N1.md", "We saw Mars.\n"),
    ("Mars.md", "Red.\n"),
  ]
  with_folder(files, () => {
    result = run_command("notes")
    expect result.exit_code == 1 and result.stdout == ""
    for kind in rules.Kind.all { expect result.stderr.contains(kind.name) }
  })
}

test "tags that share only a word don't settle a tie" with scenarios {
  files: List<(Str, Str)> = [
    ("Mercury (planet).md", "---\ntags: [solar system, C]\n---\nSmall.\n"),
    ("Mercury (element).md", "---\ntags: [chemistry]\n---\nLiquid.\n"),
    ("N1.md", "---\ntags: [immune system]\n---\nMercury is here.\n"),
    ("N2.md", "---\ntags:\n  - \"C#\"\n---\nMercury is here.\n"),
    ("N3.md", "---\ntags:\n  - \"#Solar  System\"\n---\nMercury is here.\n"),
    ("N4.md", "---\ntags: school chemistry, lab\n---\nMercury is here.\n"),
  ]
  choices = "Mercury (element).md or Mercury (planet).md"
  with_folder(files, () => {
    expect run_command("notes") == printed("""
      Mercury (element).md: linked from 1 note
      Mercury (planet).md: linked from 1 note
      N3.md: "Mercury" -> Mercury (planet).md
      N4.md: "Mercury" -> Mercury (element).md
      N1.md:4: "Mercury" stays unlinked: it could be {choices}
      N2.md:5: "Mercury" stays unlinked: it could be {choices}
      Added 2 links and changed 4 of 6 notes.
      """)
  })
}

test "a link's parenthesis doesn't hide a bare address from the next run" with scenarios {
  mended = "Rust,[a](www.x and [Mars](Mars.md)\n"
  files: List<(Str, Str)> = [
    ("N1.md", "Rust,[a](www.x and Mars\n"),
    ("N2.md", mended),
    ("Rust.md", "The language.\n"),
    ("Mars.md", "Red.\n"),
  ]
  with_folder(files, () => {
    expect run_command("notes") == printed("""
      Mars.md: linked from 2 notes
      N1.md: "Mars" -> Mars.md
      Added 1 link and changed 2 of 4 notes.
      """)
    expect run_command("notes") == printed("Added 0 links and changed 0 of 4 notes.")
    expect read_file("notes/N1.md") == mended
  })
}

test "a dollar sign in code, an address or a price is no end of a formula" with scenarios {
  files: List<(Str, Str)> = [
    ("N1.md", "Use `$$` for display and $x + MARS + y$ inline, on Mars.\n"),
    ("N2.md", "Use `$$` for display math, as in $$x + MARS + y$$, on Mars.\n"),
    ("N3.md", "Set `$HOME` for Mars, then `$PATH`.\n"),
    ("N4.md", "Tea ($5), Mars ($6).\n"),
    ("N5.md", "See [this](https://x.org/?$top=1) on Mars and [that](https://x.org/?$top=2).\n"),
    ("Mars.md", "Red.\n"),
  ]
  with_folder(files, () => {
    expect run_command("notes") == printed("""
      Mars.md: linked from 5 notes
      N1.md: "Mars" -> Mars.md
      N2.md: "Mars" -> Mars.md
      N3.md: "Mars" -> Mars.md
      N4.md: "Mars" -> Mars.md
      N5.md: "Mars" -> Mars.md
      Added 5 links and changed 6 of 6 notes.
      """)
  })
}

test "between dollar signs in code, tags count and refused links go" with scenarios {
  files: List<(Str, Str)> = [
    ("N1.md", "Set `$HOME` for [Mars](Mars.md), then `$PATH`.\n"),
    ("N2.md", "Mercury. #chemistry\n\nSet `$x` for #space, then `$y`.\n"),
    ("Mercury (planet).md", "Small. #space\n"),
    ("Mercury (element).md", "Liquid. #chemistry\n"),
    ("Mars.md", "Red.\n"),
  ]
  with_folder(files, () => {
    expect run_command("--unlink --skip Mars notes") == printed("""
      N1.md: "Mars" unlinked from Mars.md
      N2.md:1: "Mercury" stays unlinked: it could be Mercury (element).md or Mercury (planet).md
      Removed 1 link, added 0 links and changed 1 of 5 notes.
      """)
  })
}

test "after a formula of several lines, links count and the next formula stays" with scenarios {
  firsts: List<Str> = [
    "The sum is $$\nx\n+ MARS\n$$",
    "The sum is $$\nx\n=\nMARS\n$$",
    "$$\nx + MARS$$ (1)",
    "$$\\begin\{aligned\}\nx\n\nMARS\n\\end\{aligned\}\n$$",
  ]
  texts =
    firsts.map(first => "{first}\n\nSee [it](Venus.md).\n\n$$\nx + MARS\n$$\n\nWe saw Mars rise.\n")
  files: List<(Str, Str)> = [
    ("N1.md", texts[0]),
    ("N2.md", texts[1]),
    ("N3.md", texts[2]),
    ("N4.md", texts[3]),
    ("Mars.md", "Red.\n"),
    ("Venus.md", "Hot.\n"),
  ]
  with_folder(files, () => {
    expect run_command("notes") == printed("""
      Mars.md: linked from 4 notes
      N1.md: "Mars" -> Mars.md
      N2.md: "Mars" -> Mars.md
      N3.md: "Mars" -> Mars.md
      N4.md: "Mars" -> Mars.md
      Venus.md: linked from 4 notes
      Added 4 links and changed 6 of 6 notes.
      """)
  })
}

test "a formula ends at its next closer, but not in another item or row" with scenarios {
  files: List<(Str, Str)> = [
    ("N1.md", "\\[\nx\n+ MARS\n\\]\n\nWe saw Mars rise.\n"),
    ("N2.md", "- Tea $$\n- Mars $$\n"),
    ("N3.md", "| Place | Price |\n|-|-|\n| Tea | $$ |\n| Mars | $$ |\n"),
    ("N4.md", "$$\nx + y$$ holds on Mars. See [this](Sum.md).\n"),
    ("Sum.md", "It is $$\nx\n+ y\n$$\n"),
    ("Mars.md", "Red.\n"),
  ]
  with_folder(files, () => {
    expect run_command("notes") == printed("""
      Mars.md: linked from 4 notes
      N1.md: "Mars" -> Mars.md
      N2.md: "Mars" -> Mars.md
      N3.md: "Mars" -> Mars.md
      N4.md: "Mars" -> Mars.md
      Sum.md: linked from 1 note
      Added 4 links and changed 6 of 6 notes.
      """)
  })
}

test "code and definitions below a template tag or a hidden comment stay" with scenarios {
  files: List<(Str, Str)> = [
    ("N1.md", "\{% raw %\}\n    x = MARS\n\{% endraw %\}\n\nWe saw Mars rise.\n"),
    ("N2.md", "See [it][m].\n\n%% refs %%\n[m]: https://x.org \"About MARS\"\n"),
    ("N3.md", "See [it][v].\n\n%% refs %%\n[v]: Venus.md\n"),
    ("N4.md", "\{\{ name \}\} saw Mars.\n"),
    ("N5.md", "%%\nsecret MARS\n\n    more %%\n\nWe saw Mars rise.\n"),
    ("Mars.md", "Red.\n"),
    ("Venus.md", "Hot.\n"),
  ]
  with_folder(files, () => {
    expect run_command("notes") == printed("""
      Mars.md: linked from 3 notes
      N1.md: "Mars" -> Mars.md
      N4.md: "Mars" -> Mars.md
      N5.md: "Mars" -> Mars.md
      Venus.md: linked from 1 note
      Added 3 links and changed 5 of 7 notes.
      """)
    expect read_file("notes/Mars.md") is some(text) and not text.contains("secret")
  })
}
