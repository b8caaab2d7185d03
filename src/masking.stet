// Finds a note's pairs of marks, and masks them for its second reading. The first is the survey.
import ./inline { Role }
import ./pairs { Kind, Pair }
import ./ranges { InNote, NoteRange }
import ./survey { Survey }
import ./syntax

pub data Mask {
  // The text with filler for each hidden byte, so that no markup there can reach outside its pair.
  text: Text,
  // The most that each byte may be: one that's `:fixed` here can't be prose.
  limits: List<Role>,
  // The unmasked text's, since that's where a section's markers will be looked for.
  unclosed: Int?,
}

// Like the marks, it's punctuation that means nothing to Markdown.
const filler = ','

// A formula closes in its own block, which goes on as far as the closer. A pair that opens in
// indented code closes on that line.
fn find_pairs(text: [u8], plain: Survey) -> List<Pair<InNote>> {
  pairs.find<InNote>(
    text,
    counts: (at, mark) => not plain.ground[at..at + mark.size].has(:literal),
    reach: (at, kind) => {
      if kind.is_hidden and plain.ground[at] != :indented { text.size } else { plain.block_end(at) }
    },
  )
}

// One line ending is left, so that a heading or a table's row that opens the pair still ends. It's
// still a pair, for `pairs.contents` to see, and of a kind whose closer can't be taken for an
// opener.
fn blot(edit hidden: [u8]) {
  first_ending = hidden.find('\n')
  for edit byte in hidden { byte = filler }
  if first_ending is some(at) { hidden[at] = '\n' }
  (opener, closer) = (Kind.statement.opener, Kind.statement.closer)
  for at, byte in opener.bytes { hidden[at] = byte }
  for at, byte in closer.bytes { hidden[hidden.size - closer.size + at] = byte }
}

// Returns none if there are no pairs after `start`, which is just after any front matter.
pub fn mask(text: Str, start: Int) -> Mask? {
  if not Kind.all.any(kind => text.contains(kind.opener)) { return none }
  plain = Survey(text, start)
  found = find_pairs(text, plain)
  if found.is_empty() { return none }

  var masked = syntax.with_line_feeds(text).into_bytes()
  var limits = plain.ground.map(ground => if ground == :open { Role.prose } else { Role.fixed })
  for pair in found {
    NoteRange { start: from, end } = pair.range
    limit: Role = if pair.kind.is_hidden { :hidden } else { :fixed }
    for at in from..end { limits[at] = limit }
    if limit == :hidden { blot(edit masked[from..end]) }
  }

  Mask {
    text: masked.into_text() else panic("a pair is whole characters"),
    limits,
    unclosed: plain.unclosed,
  }
}
