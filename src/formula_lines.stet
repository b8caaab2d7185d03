// Keeps a formula's lines together as far as its closer, whatever they start with.
part of blocks

const after_math = ascii_set(" \t\r.,;")

fn starts_with_dollars(rest: [u8]) -> Bool { rest.starts_with("$$") and run_size(rest) == 2 }
fn ends_with_dollars(rest: [u8]) -> Bool { rest.trim_end_chars(after_math).ends_with("$$") }

fn may_end_paragraph(line: Line) -> Bool {
  line.interrupts()
    or lines.underline_level(line.rest()) is not none
    or lines.is_table_divider(line.rest())
    or starts_with_dollars(line.rest())
}

// A closer that ends at `end`. It `is_displayed` if it's at an edge of its line, or past a blank
// one.
data Closer { end: Int, is_displayed: Bool }

// `stop` is the start of the line where the search ended.
data Search { closer: Closer?, stop: Int }

// Looks for the closer of a formula that's open in `containers`, in the lines from `start`. If it
// opened in a hidden pair, it can't pass `hidden_closer`, or a stray mark would expose that pair.
fn find_closer(
  text: [u8],
  start: Int,
  containers: [Container],
  mark: Str,
  may_pass_blank: Bool = false,
  hidden_closer: Text? = none,
) -> Search {
  var at = start, closer: Closer? = none, tildes: Fence? = none
  var is_below_blank = false, has_blank = false
  while at < text.size {
    (whole, next) = line_at(text, at)
    var line = whole
    is_outside = line.enter(containers) < containers.size and (is_below_blank or line.interrupts())
    is_below_blank = line.rest().is_empty()
    has_blank = has_blank or is_below_blank
    fence = line.innermost().fence()
    if is_outside
        or (is_below_blank and (not may_pass_blank or closer is not none))
        or fence?.mark == '`'
        or line.rest().starts_with(markers.start_marker)
        or (hidden_closer is some(limit) and line.rest().contains(limit)) {
      break
    }

    // Tildes are spaces in a formula, so they only make code of a closer if their fence ends.
    if tildes is some(open) and line.innermost().closes(open) {
      (closer, tildes) = (none, none)
    } else if fence is not none {
      if closer is not none { break }
      tildes = fence
    }

    if closer is none and formulas.after_closer(line.rest(), mark) is some(size) {
      is_last = line.rest()[size..].trim_end_chars(after_math).is_empty()
      is_displayed = has_blank or is_last or starts_with_dollars(line.rest())
      closer = Closer { end: line.at + size, is_displayed }
      if tildes is none { break }
    }

    at = next
  }

  Search { closer, stop: at }
}

// Returns the end of the last paragraph's next such closer, in the lines from `start`.
fn Reader.closer_below(edit self, start: Int, mark: Str, hidden_closer: Text? = none) -> Int? {
  resumed = max(start, @searched.get(mark) else 0)
  limit = hidden_closer else @open_hidden?.0
  search = find_closer(@unquoted, resumed, @containers, mark, hidden_closer: limit)
  if search.closer is none { @searched[mark] = search.stop }
  search.closer?.end
}

// Finds the end of any formula that's open above `line`.
fn Reader.follow_formula(edit self, line: Line) {
  start = line.start
  (from, row) = (replace(edit @followed, start), @header_start(line) else start)
  for opener in formulas.unclosed(@unquoted[from..start]) {
    if from + opener.start >= row { return }
    end = @closer_below(start, opener.closer, opener.hidden_closer) else continue
    (@followed, @formula_end) = (end, end)
    return
  }
}

// Returns true if the line opens a formula that's a block of its own. It's in `depth` containers.
fn Reader.open_math(edit self, line: Line, depth: Int) -> Bool {
  rest = line.rest().trim_end()
  if line.is_indented_as_code() { return false }
  if not starts_with_dollars(rest) or formulas.after_closer(rest[2..], "$$") is not none {
    return false
  }

  is_alone = rest.size == 2
  below = min(line_at(@unquoted, line.at).1, @unquoted.size)
  var next = line_at(@unquoted, below).0
  is_header = next.enter(@containers[..depth]) == depth and next.divides(rest)
  if not is_alone and (is_header or (@open is :rows and rest.has('|'))) { return false }

  // With words after it, a `$$` may be a price.
  may_pass_blank = is_alone or rest.starts_with(`$$\begin`)
  closer = find_closer(@unquoted, below, @containers[..depth], "$$", may_pass_blank).closer
  if not is_alone and closer?.is_displayed != true { return false }
  if closer is some(found) { @formula_end = found.end }
  @open = :math(line.at)
  true
}

// Reads a line that starts before a formula's closer.
fn Reader.read_formula(edit self, line: Line) {
  @hidden_in = none
  if @open is :paragraph { return @extend(line) }
  if @formula_end > line.end() { return }
  after = Line { ..line, at: @formula_end }
  if after.rest().trim_end_chars(after_math).is_empty() {
    @open = :nothing
  } else {
    @open = :paragraph
    @begin(:paragraph, after)
  }
}

// Reads a line below a lone `$$` with no closer in reach. Returns false if the line opens code,
// which shows that it wasn't math after all.
fn Reader.read_math(edit self, line: Line) -> Bool {
  if line.fence()?.mark == '`' {
    @open = :nothing
    return false
  }

  if ends_with_dollars(line.rest()) {
    @open = :nothing
  } else if starts_with_dollars(line.rest()) {
    @open = :paragraph
    @begin(:paragraph, Line { ..line, at: line.at + 2 })
  }

  true
}
