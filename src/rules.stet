// The user's rules about which names aren't to be linked and where, and which notes to leave alone.
import ./words

pub type Kind = skip | exact | leave

// `scope` is the path of a note or a folder, with no slash at its end. If there's none, the rule
// applies everywhere. A `leave` has no name.
pub data Rule { kind: Kind, name: Text = "", scope: Text? = none }

// The rules for each name, by its key, and those that leave notes alone.
pub type Rulebook { by_key: Map<Text, List<Rule>>, leaving: List<Rule> }

spec fn Rulebook.has(self, key: Str, rule: Rule) -> Bool {
  @by_key.get(key) is some(named) and named.has(rule)
}

pub fn Rulebook.new(given: [Rule]) -> Rulebook {
  // It has just the given rules, and each that has a name is under that name.
  claim every rule in given {
    if rule.kind == :leave {
      result.leaving.has(rule)
    } else {
      result.has(words.key(rule.name), rule)
    }
  }

  claim every rule in result.leaving { given.has(rule) and rule.kind == :leave }
  claim every key, named in result.by_key {
    every rule in named {
      given.has(rule) and rule.kind != :leave and words.key(rule.name) == key
    }
  }

  var by_key = Map<Text, List<Rule>>(), leaving = List<Rule>()
  for rule in given {
    match rule.kind {
      :skip | :exact => by_key.get_or_insert(words.key(rule.name), []).push(rule)
      :leave => leaving.push(rule)
    }
  }

  Rulebook { by_key, leaving }
}

fn Rule.covers(self, path: Str) -> Bool {
  claim if @scope is some(place) {
    result == (path == place or path.bytes.starts_with(place.bytes + ['/']))
  } else {
    result
  }

  scope = @scope else return true
  path.starts_with(scope) and path.get(scope.size) is none | some('/')
}

// Says whether the note at `path` is to be left alone.
pub fn Rulebook.leaves(self, path: Str) -> Bool {
  claim result == any rule in @leaving { rule.covers(path) }

  @leaving.any(rule => rule.covers(path))
}

// Says whether the name with this key isn't to be linked in the note at `path`, as it's `spelled`.
pub fn Rulebook.refuses(self, path: Str, key: Str, spelled: Str) -> Bool {
  // A name is refused if a rule covers it, unless all that do are exact and one has its capitals.
  claim if @by_key.get(key) is some(listed) {
    is_skipped = any rule in listed { rule.covers(path) and rule.kind == :skip }
    is_as_given = any rule in listed {
      rule.covers(path) and words.capitals(rule.name) == words.capitals(spelled)
    }

    result == (is_skipped or (not is_as_given and any rule in listed { rule.covers(path) }))
  } else {
    not result
  }

  named = @by_key.get(key) else return false
  var is_covered = false, is_allowed = false
  for at, rule in named {
    invariant is_allowed == any done in named[..at] {
      done.covers(path) and words.capitals(done.name) == words.capitals(spelled)
    }

    if not rule.covers(path) { continue }
    if rule.kind == :skip { return true }
    is_covered = true
    if words.capitals(rule.name) == words.capitals(spelled) { is_allowed = true }
  }

  is_covered and not is_allowed
}
