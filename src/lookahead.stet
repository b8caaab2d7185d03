// Looks down a note's lines for the closer of a formula, a code span or an HTML comment, and
// decides how far it may look.
import ./formulas
import ./lines { Container, Fence, Line, line_at }
import ./markers

// Where a search takes place. `text` is the whole note, and the opener is in `containers`. If it's
// in a template tag or a hidden comment too, `hidden_closer` ends that.
pub data Scope { text: [u8], containers: [Container], hidden_closer: Str? = none }

// `end` is the position after the closer, which is on `line`.
pub data Closer { line: Line, end: Int, is_past_blank: Bool }

// Goes through the lines that are in an opener's reach. `at` is the start of the next one, or of
// the line that stopped it.
type Walk { scope: Scope, at: Int, is_below_blank: Bool = false, has_passed_blank: Bool = false }

// Says whether the line is out of reach. It `has_markers` if it continues each of the containers.
fn Walk.stops_at(self, line: Line, has_markers: Bool, may_pass_blank: Bool) -> Bool {
  // It has left the opener's item or quote. Only a paragraph's line may leave out their markers.
  if not has_markers and (@is_below_blank or line.interrupts()) { return true }
  if line.rest().is_empty() { return not may_pass_blank }

  // Code and a linked-from section are never taken in.
  if line.rest().has('`') and line.innermost().fence()?.mark == '`' { return true }
  if line.rest().starts_with(markers.start_marker) { return true }

  // Otherwise a stray mark in a hidden comment would expose that comment.
  @scope.hidden_closer is some(limit) and line.rest().contains(limit)
}

// Returns the next line, without its containers' markers, if it's in reach.
fn Walk.next(edit self, may_pass_blank: Bool) -> Line? {
  if @at >= @scope.text.size { return none }
  (whole, next) = line_at(@scope.text, @at)
  var line = whole
  has_markers = line.enter(@scope.containers) == @scope.containers.size
  if @stops_at(line, has_markers, may_pass_blank) { return none }

  @is_below_blank = line.rest().is_empty()
  if @is_below_blank { @has_passed_blank = true }
  @at = next
  line
}

// Returns the tilde fence that's open below the line, given the one that's `open` above it.
fn tildes_below(line: Line, open: Fence?) -> Fence? {
  if not line.rest().has('~') { return open }
  inner = line.innermost()
  if open is some(fence) and inner.closes(fence) { none } else { inner.fence() else open }
}

// Moves past the line that closes the fence, and says whether there is one before any blank line or
// other fence.
fn Walk.leave_fence(edit self, fence: Fence) -> Bool {
  while @next(may_pass_blank: false) is some(line) {
    inner = line.innermost()
    if inner.closes(fence) { return true }
    if inner.fence() is not none { return false }
  }

  false
}

fn Walk.find_closer(edit self, mark: Str, may_pass_blank: Bool) -> Closer? {
  var tildes: Fence? = none
  while @next(may_pass_blank) is some(line) {
    tildes = tildes_below(line, tildes)
    size = formulas.after_closer(line.rest(), mark) else continue

    // Tildes are spaces in a formula, so they only make code of a closer if their fence ends.
    if tildes.take() is some(fence) and @leave_fence(fence) { continue }
    return Closer { line, end: line.at + size, is_past_blank: @has_passed_blank }
  }

  none
}

// Returns the first `mark` that's in reach, in the lines from `start`.
pub fn find_closer(scope: Scope, start: Int, mark: Str, may_pass_blank: Bool) -> Closer? {
  var walk = Walk { scope, at: start }
  walk.find_closer(mark, may_pass_blank)
}

// Remembers where the last vain search for each mark stopped, so that a paragraph with many openers
// doesn't repeat it for each.
pub type Searcher { stops: Map<Text, Int> }

pub fn Searcher.new() -> Searcher { Searcher { stops: Map() } }

// Returns the position after the first `mark` that's in reach from `start`, up to a blank line.
pub fn Searcher.after_closer(edit self, scope: Scope, start: Int, mark: Str) -> Int? {
  var walk = Walk { scope, at: max(start, @stops.get(mark) else 0) }
  end = walk.find_closer(mark, may_pass_blank: false)?.end
  if end is none { @stops[mark] = walk.at }
  end
}
