// Keeps a formula's lines together as far as its closer, whatever they start with.
part of blocks

const after_math = ascii_set(" \t\r.,;")

fn starts_with_dollars(rest: [u8]) -> Bool { rest.starts_with("$$") and run_size(rest) == 2 }
fn ends_with_dollars(rest: [u8]) -> Bool { rest.trim_end_chars(after_math).ends_with("$$") }

fn may_end_paragraph(line: Line) -> Bool {
  line.interrupts()
    or lines.underline_level(line.rest()) is not none
    or lines.is_table_divider(line.rest())
    or starts_with_dollars(line.rest())
}

// Says whether a `$$` is at an edge of its line, or past a blank one, as a price wouldn't be.
fn is_displayed(closer: Closer) -> Bool {
  closer.is_past_blank
    or starts_with_dollars(closer.line.rest())
    or closer.line.text[closer.end..].trim_end_chars(after_math).is_empty()
}

// Returns the end of the last paragraph's next such closer, in the lines from `start`.
fn Reader.closer_below(edit self, start: Int, mark: Str, hidden_closer: Text? = none) -> Int? {
  limit = hidden_closer else @open_hidden?.0
  scope = Scope { text: @unquoted, containers: @containers, hidden_closer: limit }
  @searcher.after_closer(scope, start, mark)
}

// Finds the end of any formula that's open above `line`.
fn Reader.follow_formula(edit self, line: Line) {
  start = line.start
  (from, row) = (replace(edit @followed, start), @header_start(line) else start)
  for opener in formulas.unclosed(@unquoted[from..start]) {
    if from + opener.start >= row { return }
    end = @closer_below(start, opener.closer, opener.hidden_closer) else continue
    (@followed, @formula_end) = (end, end)
    return
  }
}

// Returns true if the line opens a formula that's a block of its own. It's in `depth` containers.
fn Reader.open_math(edit self, line: Line, depth: Int) -> Bool {
  rest = line.rest().trim_end()
  if line.is_indented_as_code() { return false }
  if not starts_with_dollars(rest) or formulas.after_closer(rest[2..], "$$") is not none {
    return false
  }

  is_alone = rest.size == 2
  below = min(line_at(@unquoted, line.at).1, @unquoted.size)
  var next = line_at(@unquoted, below).0
  is_header = next.enter(@containers[..depth]) == depth and next.divides(rest)
  if not is_alone and (is_header or (@open is :rows and rest.has('|'))) { return false }

  // With words after it, a `$$` may be a price.
  may_pass_blank = is_alone or rest.starts_with(`$$\begin`)
  scope = Scope { text: @unquoted, containers: @containers[..depth] }
  closer = lookahead.find_closer(scope, below, "$$", may_pass_blank)
  if not is_alone and not (closer is some(far) and is_displayed(far)) { return false }
  if closer is some(found) { @formula_end = found.end }
  @open = :math(line.at)
  true
}

// Reads a line that starts before a formula's closer.
fn Reader.read_formula(edit self, line: Line) {
  @hidden_in = none
  if @open is :paragraph { return @extend(line) }
  if @formula_end > line.end() { return }
  after = Line { ..line, at: @formula_end }
  if after.rest().trim_end_chars(after_math).is_empty() {
    @open = :nothing
  } else {
    @open = :paragraph
    @begin(:paragraph, after)
  }
}

// Reads a line below a lone `$$` with no closer in reach. Returns false if the line opens code,
// which shows that it wasn't math after all.
fn Reader.read_math(edit self, line: Line) -> Bool {
  if line.fence()?.mark == '`' {
    @open = :nothing
    return false
  }

  if ends_with_dollars(line.rest()) {
    @open = :nothing
  } else if starts_with_dollars(line.rest()) {
    @open = :paragraph
    @begin(:paragraph, Line { ..line, at: line.at + 2 })
  }

  true
}
