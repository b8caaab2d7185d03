// Reads the text of a folder's rules file.
import unicode
import ./plan { Problem, Unusable }
import ./rules { Kind, Rule }
import ./syntax

pub const name = ".linknotes"

// `places` has the path of each note, and that of each folder with a slash at its end.
fn find_scope(typed: Str, places: Set<Text>) -> Text? {
  path = typed.trim_prefix("./")
  if places.has(path) or places.has("{path}/") { path.trim_suffix("/") } else { none }
}

fn problem(index: Int, message: Str) -> Problem { Problem { path: name, line: index + 1, message } }

// Fails with all the lines that are wrong.
pub fn parse(text: Str, places: Set<Text>) -> List<Rule> {
  var found = List<Rule>(), problems = List<Problem>(), scope: Text? = none
  var is_below_path = false
  for index, padded in syntax.with_line_feeds(text).lines() {
    line = unicode.trim(padded)
    if line.is_empty() or line.starts_with("#") { continue }

    (word, rest) = unicode.split_prefix_where(line, c => not c.is_space())
    if word == Kind.leave.name {
      if not rest.is_empty() {
        problems.push(problem(index, "leave must be on a line of its own"))
      } else if not is_below_path {
        problems.push(problem(index, "leave needs a [PATH] above it"))
      }

      found.push(Rule { kind: :leave, scope })
    } else if Kind.from_name(word) is some(kind) {
      if rest.is_empty() { problems.push(problem(index, "{word} needs a name")) }
      found.push(Rule { kind, name: unicode.trim(rest), scope })
    } else if line.strip_prefix("[") is some(opened) and opened.strip_suffix("]") is some(path) {
      (scope, is_below_path) = (find_scope(path, places), true)
      if scope is none {
        problems.push(problem(index, "there's no note or folder \"{path}\""))
      }
    } else {
      problems.push(problem(index, "expected skip NAME, exact NAME, leave or [PATH]"))
    }
  }

  if not problems.is_empty() { fail Unusable { problems } }
  found
}
