// Words what a run did.
import printf
import ./plan { Plan, Problem }

fn summary(done: Plan, is_dry_run: Bool, unlink: Bool) -> Text {
  links = done.changes.sum(change => change.links.size).with_noun("link", "links")
  notes = "{done.changes.size.with_commas()} of {done.note_count.with_noun("note", "notes")}"
  removed = done.changes.sum(change => change.removed.size).with_noun("link", "links")
  match (is_dry_run, unlink) {
    (true, true) => "Would remove {removed}, add {links} and change {notes}."
    (true, false) => "Would add {links} and change {notes}."
    (false, true) => "Removed {removed}, added {links} and changed {notes}."
    (false, false) => "Added {links} and changed {notes}."
  }
}

// Paths and words come from the notes, so they mustn't be able to control the terminal.
fn printable(lines: [Text]) -> Text {
  lines.map(line => printf.replace_control_chars(line) + "\n").join("")
}

pub fn describe(done: Plan, is_dry_run: Bool, unlink: Bool) -> Text {
  var lines = List<Text>()
  for change in done.changes {
    for link in change.removed {
      lines.push("{change.path}: \"{link.words}\" unlinked from {link.target}")
    }

    for link in change.links {
      lines.push("{change.path}: \"{link.words}\" -> {link.target}")
    }

    if change.source_count > 0 or (change.links.is_empty() and change.removed.is_empty()) {
      lines.push("{change.path}: linked from {change.source_count.with_noun("note", "notes")}")
    }
  }

  for tie in done.ties {
    choices = tie.namesakes.join(" or ")
    lines.push("{tie.path}:{tie.line}: \"{tie.words}\" stays unlinked: it could be {choices}")
  }

  if not done.too_common.is_empty() {
    lines.push("Too common to link: {done.too_common.join(", ")}")
  }

  lines.push(summary(done, is_dry_run, unlink))
  printable(lines)
}

pub fn describe_problems(problems: [Problem]) -> Text {
  printable(problems.map(problem => {
    place = if problem.line is some(line) { "{problem.path}:{line}" } else { problem.path }
    "linknotes: {place}: {problem.message}"
  }))
}

test "each count in the summary has its commas" {
  change = plan.Change {
    path: "a.md",
    before: "",
    after: "",
    removed: [],
    links: [],
    source_count: 1,
  }

  done = Plan { note_count: 4901, changes: List.filled(3920, change) }
  expect summary(done, each(false, true), each(false, true)).ends_with(" 3,920 of 4,901 notes.")
}
