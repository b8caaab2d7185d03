// The user's rules about which names aren't to be linked, and where.
import ./words

pub type Kind = skip | exact

// `scope` is the path of a note or a folder, with no slash at its end. If there's none, the rule
// applies everywhere.
pub data Rule { kind: Kind, name: Text, scope: Text? = none }

// The rules for each name, by its key.
pub type Rulebook { by_key: Map<Text, List<Rule>> }

pub fn Rulebook.new(given: [Rule]) -> Rulebook {
  var by_key = Map<Text, List<Rule>>()
  for rule in given { by_key.get_or_insert(words.key(rule.name), []).push(rule) }
  Rulebook { by_key }
}

fn Rule.covers(self, path: Str) -> Bool {
  scope = @scope else return true
  path.starts_with(scope) and path.get(scope.size) is none | some('/')
}

// Says whether the name with this key isn't to be linked in the note at `path`, as it's `spelled`.
pub fn Rulebook.refuses(self, path: Str, key: Str, spelled: Str) -> Bool {
  named = @by_key.get(key) else return false
  var is_covered = false, is_allowed = false
  for rule in named {
    if not rule.covers(path) { continue }
    if rule.kind == :skip { return true }
    is_covered = true
    if words.capitals(rule.name) == words.capitals(spelled) { is_allowed = true }
  }

  is_covered and not is_allowed
}
