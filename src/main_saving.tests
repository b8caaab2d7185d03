// Whole runs in which saves fail, notes are edited, or another run goes on at the same time.
import sim
import server/scenarios { check_concurrent, main_host, read_file, run_command, write_file }
import ./main { diary, mars_with_section, with_notes }

const linked_diary = "Saw [Mars](space/Mars.md) and Mercury today.\n"

test "a note that can't be saved isn't listed for a link that it doesn't have" with scenarios {
  with_notes(() => {
    main_host().edit_disk(disk => disk.max_file_size = mars_with_section.size + 10)
    write_file("notes/Diary.md", "Mars. {"x".repeat(mars_with_section.size)}")
    result = run_command("notes")
    expect result.exit_code == 1
      and result.stderr.starts_with("linknotes: Diary.md: can't be saved")
    expect read_file("notes/space/Mars.md") == "It is red.\n"
  })
}

test "whatever fails, each note is whole, and the next run finishes the work" with scenarios {
  with_notes(() => {
    simulate(() => _ = run_command("notes"))
    expect [diary, linked_diary].any(text => read_file("notes/Diary.md") == text)
    expect ["It is red.\n", mars_with_section].any(text => read_file("notes/space/Mars.md") == text)

    expect run_command("notes").exit_code == 0
    expect read_file("notes/Diary.md") == linked_diary
    expect read_file("notes/space/Mars.md") == mars_with_section
  })
}

test "two runs at once act as if one ran after the other" with scenarios {
  with_notes(() => check_concurrent("notes", each("notes", "notes --skip mars")))
}

test "an edit during a run is kept, except in the instant before the save's rename" with scenarios {
  with_notes(() => {
    var lost = List<Int>(), refusals = 0
    for operation in 1..=80 {
      write_file("notes/Diary.md", diary)
      write_file("notes/space/Mars.md", "It is red.\n")
      (result, edited) = sim.pause_at_file_operation(
        operation,
        1m,
        () => run_command("notes"),
        _ => write_file("notes/Diary.md", "Edited.\n"),
      )

      if operation == 80 { expect edited is none }  // So no operation was left out.
      if edited is not none and read_file("notes/Diary.md") != "Edited.\n" { lost.push(operation) }
      if result.exit_code != 0 {
        refusals += 1
        expect read_file("notes/space/Mars.md") == "It is red.\n"
      }
    }

    expect refusals > 0

    // No file system can compare and rename in one step. The library's last comparison is five
    // operations before its rename, with no write or sync among them.
    expect lost.size == 5 and lost[4] == lost[0] + 4
  })
}
