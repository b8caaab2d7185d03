// Finds the notes' names in visible text.
import ./note { Note }
import ./words

pub type Names {
  // For each name's key, the positions of the notes that have it.
  pub readonly owners: Map<Text, List<Int>> = Map(),
  // The keys as a tree of tokens, so that a search can stop early. Its root is the first.
  branches: List<Branch> = [Branch {}],
}

// `key` is that of the name that ends here, and `next` has the branch for each next token.
data Branch { key: Text? = none, next: Map<Text, Int> = Map() }

pub data Mention { start: Int, end: Int, key: Text }

pub fn Names.new(notes: [Note]) -> Names {
  var names = Names {}
  for index, note in notes {
    for name in note.names { names.add(name, index) }
  }

  names
}

fn Names.add(edit self, name: Str, owner: Int) {
  var at = 0
  for token in words.tokens(name) {
    unused = @branches.size
    at = @branches[at].next.get_or_insert(token.in_key(at == 0), unused)
    if at == unused { @branches.push(Branch {}) }
  }

  if at == 0 { return }
  key = words.key(name)
  @branches[at].key = key
  _ = @owners.get_or_insert(key, []).push_unique(owner)
}

pub fn Names.find_overlapping(self, text: Str) -> List<Mention> {
  tokens = words.tokens(text)
  var found = List<Mention>()
  for index, first in tokens {
    var at = 0
    for last in tokens[index..] {
      at = @branches[at].next.get(last.in_key(at == 0)) else break
      if @branches[at].key is some(key) {
        found.push(Mention { start: first.start, end: last.end, key })
      }
    }
  }

  found
}

spec fn overlap(a: Mention, b: Mention) -> Bool { max(a.start, b.start) < min(a.end, b.end) }

// Returns the mentions in order. Where two overlap, the longer name wins, or else the earlier one.
pub fn Names.find(self, text: Str) -> List<Mention> {
  // Each mention is one that the search found, with that place and key.
  claim every mention in result { @find_overlapping(text).has(mention) }

  // No two mentions share a byte.
  claim every i, mention in result {
    every j in 0..i {
      result[j].start <= mention.start and not overlap(result[j], mention)
    }
  }

  // A name only gives way to one that overlaps it, and is at least as long.
  claim every each in @find_overlapping(text) {
    result.has(each) or any winner in result {
      overlap(winner, each) and winner.key.char_count() >= each.key.char_count()
    }
  }

  var candidates = @find_overlapping(text)
  candidates.sort_by_int(mention => -mention.key.char_count())

  var chosen = List<Mention>(), is_taken = List.filled(text.size, false)
  spec ranked = candidates
  for done, mention in take candidates {
    invariant every at in 0..text.size {
      is_taken[at] == any winner in chosen { winner.start <= at < winner.end }
    }

    invariant every i, winner in chosen {
      every j in 0..i { not overlap(chosen[j], winner) }
    }

    invariant every winner in chosen {
      every i in done..ranked.size { winner.key.char_count() >= ranked[i].key.char_count() }
    }

    invariant every each in ranked[..done] {
      chosen.has(each) or any winner in chosen {
        overlap(winner, each) and winner.key.char_count() >= each.key.char_count()
      }
    }

    if is_taken[mention.start..mention.end].has(true) { continue }
    prove every winner in chosen {
      if overlap(winner, mention) { is_taken[max(winner.start, mention.start)] }
    }

    for at in mention.start..mention.end { is_taken[at] = true }
    chosen.push(mention)
  }

  chosen.sort_by_int(mention => mention.start)
  chosen
}

fn found(titles: [Str], text: Str) -> Text {
  names = Names(titles.map(title => Note("{title}.md", "")))
  names.find(text).map(mention => text[mention.start..mention.end]).join("|")
}

test "only whole words match, in any case and across a line's end" {
  expect found(["Art", "Deep sea"], "Party artful ART's art-house deep\n  sea") == "ART|deep\n  sea"
}

test "the longer name wins, even if it starts later" {
  titles: List<Str> = ["New York", "York", "York Minster", "New"]
  expect found(titles, "New York and York") == "New York|York"
  expect found(titles, "new York Minster") == "new|York Minster"
  expect found(["a b", "b c"], "a b c") == "a b"
}

test "a note that has a name twice isn't its own namesake" {
  expect Names([Note("Mars.md", "# MARS"), Note("x/mars.md", "")]).owners["mars"] == [0, 1]
}

test "a mention is never part of a word or of an emoji" {
  text = each("Mars\u{ad}hal", "Mars\u{2011}like", "&Eacute;mars", "Team 👩\u{200d}🚀")
  expect found(["Mars", "Team 👩"], text) == ""
}

test "a name is found however its characters are typed" {
  expect found(["か\u{3099}っこう"], "がっこう") == "がっこう"
  expect found(["Mars rover", "Rover"], "Mars&nbsp;rover") == "Mars&nbsp;rover"
}
