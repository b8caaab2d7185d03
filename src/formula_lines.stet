// Tells the block reader which lines belong to a formula, so that it keeps them together as far as
// the closer, whatever they start with. A formula of several lines is either part of a paragraph,
// or a *display*: a block of its own that starts with `$$`.
import ./formulas
import ./lines { Line, line_at }
import ./lookahead { Closer, Scope, Searcher }
import ./syntax { run_size }

// Its positions count from the start of the note.
pub type FormulaLines {
  // Where the open paragraph is still to be searched for openers.
  pub readonly unsearched: Int = 0,
  // The end of the last formula that was followed to a later line.
  end: Int = 0,
  searcher: Searcher = Searcher(),
}

pub fn FormulaLines.new() -> FormulaLines { FormulaLines {} }

// Says whether the line that starts at `start` is inside a formula that opened above it.
pub fn FormulaLines.covers(self, start: Int) -> Bool { start < @end }

pub fn FormulaLines.begin_block(edit self, start: Int) { @unsearched = start }

const after_display = ascii_set(" \t\r.,;")

fn starts_with_dollars(rest: [u8]) -> Bool { rest.starts_with("$$") and run_size(rest) == 2 }
fn ends_with_dollars(rest: [u8]) -> Bool { rest.trim_end_chars(after_display).ends_with("$$") }

fn has_words_from(line: Line, at: Int) -> Bool {
  not line.text[at..].trim_end_chars(after_display).is_empty()
}

// Any other line joins the paragraph anyway, so there's no need to look for a formula above it.
pub fn may_end_paragraph(line: Line) -> Bool {
  line.interrupts()
    or lines.underline_level(line.rest()) is not none
    or lines.is_table_divider(line.rest())
    or starts_with_dollars(line.rest())
}

// Finds the end of any formula that's open in the paragraph above the line at `start`. Only openers
// before `limit` count.
pub fn FormulaLines.follow(edit self, scope: Scope, start: Int, limit: Int) {
  from = replace(edit @unsearched, start)
  for opener in formulas.unclosed(scope.text[from..start]) {
    if from + opener.start >= limit { return }
    own = Scope { ..scope, hidden_closer: opener.hidden_closer else scope.hidden_closer }
    end = @searcher.after_closer(own, start, opener.closer) else continue
    (@unsearched, @end) = (end, end)
    return
  }
}

// Says whether a `$$` is at an edge of its line, or past a blank one, as a price wouldn't be.
fn is_displayed(closer: Closer) -> Bool {
  closer.is_past_blank
    or starts_with_dollars(closer.line.rest())
    or not has_words_from(closer.line, closer.end)
}

// Returns true if the line opens a display, and then finds its closer, if one is in reach.
pub fn FormulaLines.open_display(edit self, scope: Scope, line: Line, is_in_table: Bool) -> Bool {
  rest = line.rest().trim_end()
  if line.is_indented_as_code() or not starts_with_dollars(rest) { return false }
  if formulas.after_closer(rest[2..], "$$") is not none { return false }

  is_alone = rest.size == 2
  below = min(line_at(scope.text, line.at).1, scope.text.size)
  var next = line_at(scope.text, below).0
  is_header = next.enter(scope.containers) == scope.containers.size and next.divides(rest)
  if not is_alone and (is_header or (is_in_table and rest.has('|'))) { return false }

  // With words after it, a `$$` may be a price.
  may_pass_blank = is_alone or rest.starts_with(`$$\begin`)
  closer = lookahead.find_closer(scope, below, "$$", may_pass_blank) else return is_alone
  if not is_alone and not is_displayed(closer) { return false }
  @end = closer.end
  true
}

// What a line does to the display that's open above it.
pub type DisplayLine =
  | continues
  | closes
  | closes_before(words: Int)
  | opens_code  // So it wasn't a formula after all.

pub fn FormulaLines.in_display(self, line: Line) -> DisplayLine {
  if @covers(line.start) {
    if @end > line.end() { return :continues }
    return if has_words_from(line, @end) { :closes_before(@end) } else { :closes }
  }

  // The display began with a lone `$$` that had no closer in reach.
  if line.fence()?.mark == '`' { return :opens_code }
  if ends_with_dollars(line.rest()) { return :closes }
  if starts_with_dollars(line.rest()) { :closes_before(line.at + 2) } else { :continues }
}
