// linknotes FOLDER [--dry-run] [--unlink] [--skip NAME]...
import cli
import file_changes
import io
import ./folder
import ./plan { Change, Plan, Problem }
import ./report
import ./rules { Rule }

// The only way that a file is changed is to replace it whole, if it's still as it was read.
claim never uses files except [
  files.read,
  io.lock,
  io.sync_parent,
  file_changes.Snapshot.replace_if_unchanged,
]

// All that's saved is changes from the latest plan, which was made from the notes and the rules as
// last read.
claim never uses file_changes.Snapshot.replace_if_unchanged except [folder.save]

claim before folder.save(_, change) {
  last plan.make returned planned and planned.changes.has(change)
}

claim before plan.make(files, given, _, _) {
  last folder.load returned found
    and found.files == files
    and every rule in found.rules { given.has(rule) }
}

// Links the Markdown notes in a folder to the notes that they mention, and ends each note with a
// list of those that link to it.
data Options {
  folder: cli.File,
  dry_run: Bool,     // say what would change, and change nothing
  unlink: Bool,      // first remove the links that FOLDER/.linknotes or --skip refuses
  skip: List<Text>,  // don't link this title or alias
}

Options is cli.Cli {
  folder as "FOLDER", dry_run as "-n --dry-run", skip as "--skip NAME"
}

// Returns what was done. If a note can't be saved, other notes may have been told of links that it
// doesn't have, so the run starts over and doesn't write that note.
fn link_folder(top: Path, skipped: [Rule], unlink: Bool) -> Plan {
  _lock = io.lock("{top}/")
  var saved = Map<Text, Change>(), unsaved = List<Problem>()
  loop {
    unsavable = Set.of(unsaved.map(problem => problem.path))
    found = folder.load(top)
    planned = plan.make(found.files, found.rules + skipped, unsavable, unlink)
    folder.settle(top, found.files)
    for change in planned.changes {
      folder.save(top, change) catch e {
        unsaved.push(Problem { path: change.path, message: "can't be saved: {e.reason}" })
        continue
      }

      earlier_removed = saved.get(change.path)?.removed else []
      earlier_links = saved.get(change.path)?.links else []
      saved[change.path] = Change {
        ..change,
        removed: earlier_removed + change.removed,
        links: earlier_links + change.links,
      }
    }

    if unsaved.size == unsavable.size {
      return Plan { ..planned, changes: saved.values(), problems: unsaved + planned.problems }
    }
  }
}

fn run(options: Options) -> Plan {
  claim if options.dry_run { file_changes.Snapshot.replace_if_unchanged never called }

  // Links are only removed on request.
  claim before plan.make(_, _, _, unlink) { unlink == options.unlink }

  top = options.folder.path()
  skipped = options.skip.map(name => Rule { kind: :skip, name })
  if options.dry_run {
    found = folder.load(top)
    plan.make(found.files, found.rules + skipped, unlink: options.unlink)
  } else {
    link_folder(top, skipped, options.unlink)
  }
}

fn print_problems(problems: [Problem]) -> u8 {
  if problems.is_empty() { return 0 }
  io.print_error(report.describe_problems(problems).trim_end())
  1
}

fn main() -> u8 {
  options = cli.read<Options>("linknotes") catch e { return cli.report(e) }
  done = run(options) catch e {
    return match e {
      plan.Unusable(unusable) => print_problems(unusable.problems)
      io.Error(error) => io.report(1, "linknotes: {error}")
    }
  }

  io.with_stdout(add => add(report.describe(done, options.dry_run, options.unlink))) catch e {
    _ = print_problems(done.problems)
    return io.report(1, "linknotes: the report is incomplete: {e}")
  }

  print_problems(done.problems)
}
