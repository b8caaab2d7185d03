// Chooses between notes that have the same name.
import ./note { Note }

pub type Meaning = other(Int) | itself | tie

fn shared_tags(writer: Note, other: Note) -> Int { writer.tags.count(tag => other.tags.has(tag)) }

// Returns the position of the score that's higher than all the others.
fn sole_best(scores: [Int]) -> Int? {
  claim if result is some(best) {
    0 <= best < scores.size and every i in 0..scores.size { i == best or scores[i] < scores[best] }
  }

  claim if result is none {
    every i in 0..scores.size {
      any j in 0..scores.size { j != i and scores[j] >= scores[i] }
    }
  }

  best = try scores.find_max_by(score => score)
  for i, score in scores {
    if i != best and score == scores[best] { return none }
  }

  best
}

spec fn tags_in_common(a: Note, b: Note) -> Int { a.tags.count(tag => b.tags.has(tag)) }

// Says which note the note at `writer` means by a name that all of `owners` have.
pub fn meaning(notes: [Note], writer: Int, owners: [Int]) -> Meaning {
  require 0 <= writer < notes.size, every owner in owners { 0 <= owner < notes.size }

  // A note that has the name means itself by it.
  claim (result is :itself) == owners.has(writer)

  // A note is chosen only if it shares more tags with the writer than each of its namesakes.
  claim if result is :other(chosen) {
    owners.has(chosen) and every rival in owners {
      rival == chosen
        or tags_in_common(notes[writer], notes[rival])
          < tags_in_common(notes[writer], notes[chosen])
    }
  }

  // It's a tie only if none of them is ahead.
  claim if result is :tie {
    every i in 0..owners.size {
      any j in 0..owners.size {
        j != i
          and tags_in_common(notes[writer], notes[owners[j]])
            >= tags_in_common(notes[writer], notes[owners[i]])
      }
    }
  }

  if owners.has(writer) { return :itself }
  best = sole_best(owners.map(owner => shared_tags(notes[writer], notes[owner]))) else return :tie
  :other(owners[best])
}

fn tagged(texts: [Str]) -> List<Note> { texts.map(text => Note("a.md", text)) }

test "the namesake with the most shared tags wins" {
  expect meaning(tagged(["#a #B", "#a #c #d", "#A #b"]), 0, [1, 2]) == :other(2)
  expect meaning(tagged(["", "#a"]), 0, [1]) == :other(1)
}

test "a tie for first place is a tie" {
  expect meaning(tagged(["#a #b", "", "#a", "#b"]), 0, [1, 2, 3]) == :tie
  expect meaning(tagged(["", "#a", "#b"]), 0, [1, 2]) == :tie
  expect meaning(tagged(["#a", "", "", "#a"]), 0, [1, 2, 3]) == :other(3)
}

test "a namesake means itself" { expect meaning(tagged(["#a", "#a"]), 0, [1, 0]) == :itself }
