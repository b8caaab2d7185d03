// Finds the blocks of a Markdown text, by CommonMark's rules for quotes, lists, code and HTML, and
// GitHub's for tables. Code is never a `Block`, so nothing that works on blocks can touch it. Lines
// of indented code are listed apart, since a hidden comment or a template tag may close on one.
import ./formula_lines { FormulaLines }
import ./hidden_lines { HiddenLines }
import ./lines { Container, Fence, Line, line_at }
import ./lookahead { Scope }
import ./ranges { NoteRange }
import ./syntax

pub type Kind = paragraph | heading(level: Int) | table_row | html

// `start..end` is the block's text, without the markers before it or the line ending after it.
pub data Block { kind: Kind, start: Int, end: Int }

pub fn Block.range(self) -> NoteRange { NoteRange { start: @start, end: @end } }

pub data Layout {
  blocks: List<Block>,
  // Each line of indented code.
  indented: List<NoteRange> = [],
  // The text, with spaces in place of the quote markers that interrupt a paragraph, and with no
  // lone CR.
  unquoted: List<u8>,
  // Where a block starts that's never closed, and so would swallow any text added at the end.
  unclosed: Int?,
}

// The block that the next line may continue.
type Open =
  | nothing
  | paragraph
  | rows
  | fence(start: Int, Fence)
  | display(start: Int)
  | html(closer: Text?)  // With no closer, it ends at a blank line.

type Reader {
  blocks: List<Block> = [],
  indented: List<NoteRange> = [],
  unquoted: List<u8>,
  containers: List<Container> = [],
  open: Open = :nothing,
  // The last line was a list marker and nothing else, so a blank line will end that item.
  is_item_empty: Bool = false,
  formulas: FormulaLines = FormulaLines(),
  hidden: HiddenLines = HiddenLines(),
}

fn Reader.begin(edit self, kind: Kind, line: Line) {
  @blocks.push(Block { kind, start: line.at, end: line.end() })
  @formulas.begin_block(line.at)
}

fn Reader.extend(edit self, line: Line) {
  edit block = @blocks[@blocks.size - 1]
  for at in block.end..line.at {
    if @unquoted[at] == '>' { @unquoted[at] = ' ' }
  }

  block.end = line.end()
}

// Returns where the last paragraph's last line starts, if `line` makes that a table's first row.
fn Reader.header_start(self, line: Line) -> Int? {
  if not lines.is_table_divider(line.rest()) { return none }
  above = @blocks[@blocks.size - 1]
  start = above.end
    - (line.text[above.start..above.end].cut_last('\n').1?.size else above.end - above.start)
  if @formulas.covers(start) { return none }
  if line.divides(line.text[start..above.end]) { start } else { none }
}

// Finds the end of any formula that's open in the paragraph above the line. One that opens in what
// the line makes a table's first row can't leave that row.
fn Reader.follow_formula(edit self, line: Line) {
  limit = @header_start(line) else line.start
  scope = Scope {
    text: @unquoted,
    containers: @containers,
    hidden_closer: @hidden.awaited_closer(),
  }

  @formulas.follow(scope, line.start, limit)
}

// Returns false if the line isn't the open display's after all.
fn Reader.read_display(edit self, line: Line) -> Bool {
  effect = @formulas.in_display(line)
  match effect {
    :continues => {}
    :closes | :opens_code => @open = :nothing
    :closes_before(words) => {
      @open = :paragraph
      @begin(:paragraph, Line { ..line, at: words })
    }
  }

  effect is not :opens_code
}

// Returns true if the line starts before a formula's closer, and so belongs to that formula.
fn Reader.read_in_formula(edit self, line: Line) -> Bool {
  if @open is :paragraph
      and not @formulas.covers(line.start)
      and formula_lines.may_end_paragraph(line) {
    @follow_formula(line)
  }

  if not @formulas.covers(line.start) { return false }
  @hidden.forget_last()
  if @open is :display(_) { return @read_display(line) }
  @extend(line)
  true
}

// Ends the open block if the line starts code or a definition below a line of hidden pairs, unless
// they're both inside a code span, an HTML comment or a formula.
fn Reader.break_below_hidden(edit self, line: Line) {
  containers = @hidden.take_break(line) else return
  if @open is not :nothing | :paragraph | :rows { return }
  if @open is :paragraph {
    if @hidden.is_in_span(@unquoted, @containers, @formulas.unsearched, line.start) { return }
    @follow_formula(line.inside(containers))
    if @formulas.covers(line.start) { return }
  }

  @containers = containers
  @open = :nothing
}

// Returns true if the line belongs to an open block whose contents aren't Markdown.
fn Reader.read_verbatim(edit self, line: Line) -> Bool {
  is_last = match @open {
    :nothing | :paragraph | :rows => return false
    :fence(_, fence) => line.closes(fence)
    :display(_) => return @read_display(line)
    :html(some(closer)) => line.rest().lower_ascii().contains(closer)
    :html(none) => line.rest().trim_end().is_empty()
  }

  if @open is :html(_) { @extend(line) }
  if is_last { @open = :nothing }
  true
}

// Makes the last paragraph a heading, but for any link definitions that begin it. Returns false if
// it has nothing else.
fn Reader.make_heading(edit self, level: Int) -> Bool {
  above = @blocks[@blocks.size - 1]
  start = syntax.after_definitions(@unquoted[..above.end], above.start)
  if start == above.end { return false }
  @split_last(start, :heading(level))
  @open = :nothing
  true
}

// Makes the last block's lines from `start` a block of another kind.
fn Reader.split_last(edit self, start: Int, kind: Kind) {
  above = @blocks.remove(@blocks.size - 1)
  if start > above.start { @blocks.push(Block { ..above, end: start - 1 }) }
  @blocks.push(Block { kind, start, end: above.end })
}

// Returns true if the line turns the paragraph above it into a heading or a table's first row.
fn Reader.read_underline(edit self, line: Line) -> Bool {
  if line.is_indented_as_code() { return false }
  if lines.underline_level(line.rest()) is some(level) { return @make_heading(level) }

  start = @header_start(line) else return false
  @split_last(start, :table_row)
  @open = :rows
  true
}

// Returns true if the line, which is in `depth` containers, opens a display formula.
fn Reader.open_display(edit self, line: Line, depth: Int) -> Bool {
  scope = Scope { text: @unquoted, containers: @containers[..depth] }
  if not @formulas.open_display(scope, line, is_in_table: @open is :rows) { return false }
  @open = :display(line.at)
  true
}

// Returns true if the line starts a block that's neither a paragraph nor a table's row.
fn Reader.read_opener(edit self, line: Line, depth: Int) -> Bool {
  opening = line.opening(@open is :paragraph) else return @open_display(line, depth)
  @open = :nothing
  match opening {
    :blank | :rule => {}
    :indented_code => @indented.push(NoteRange { start: line.at, end: line.end() })
    :heading(level, title) => {
      @blocks.push(Block { kind: :heading(level), start: title.start, end: title.end })
    }
    :fence(fence) => @open = :fence(line.at, fence)
    :html(closer) => {
      @begin(:html, line)
      @open = :html(closer)
      _ = @read_verbatim(line)
    }
  }

  true
}

// Each step sees the line only if no earlier one has taken it, so their order says which rule wins.
fn Reader.read_line(edit self, take line: Line) {
  // 1. Two things end containers before the line is matched against them: a blank line after an
  // empty item, and code or a definition below a line of hidden pairs.
  if @is_item_empty and line.is_blank() { _ = @containers.pop() }
  @is_item_empty = false
  @break_below_hidden(line)
  var depth = line.enter(@containers)

  // 2. A formula's line may look like any block, so formulas come before Markdown's own rules.
  if @read_in_formula(line) { return }

  // 3. The open block may take the line, if it's still in all of that block's containers.
  if depth == @containers.size {
    if @read_verbatim(line) { return }
    if @open is :paragraph and @read_underline(line) { return }
  } else if @open is not :paragraph {
    @open = :nothing
  }

  // 4. The line may open containers of its own.
  while line.open_container(@open is :paragraph and depth == @containers.size) is some(container) {
    @containers.truncate(depth)
    @containers.push(container)
    depth += 1
    @open = :nothing
    @is_item_empty = container is :item(_) and line.rest().is_empty()
  }

  // 5. Only now is it known which containers a line of hidden pairs is in, for step 1 of a later
  // line. What's left then opens a block, or else is a paragraph's line or a table's row.
  @hidden.track(line, @containers[..depth])
  if not @read_opener(line, depth) {
    // A paragraph's later lines may leave out their containers' markers.
    if @open is :paragraph and not syntax.starts_footnote(line.rest()) { return @extend(line) }
    if @open is not :rows { @open = :paragraph }
    @begin(if @open is :rows { :table_row } else { :paragraph }, line)
  }

  @containers.truncate(depth)
}

fn Reader.unclosed(self) -> Int? {
  if not @containers.is_empty() { return none }  // Unindented text ends the container.
  match @open {
    :fence(start, _) | :display(start) => start
    :html(some(_)) => @blocks[@blocks.size - 1].start
    :nothing | :paragraph | :rows | :html(none) => none
  }
}

// Reads the text from `start`, which is where a line begins.
pub fn layout(source: Str, start: Int) -> Layout {
  text = syntax.with_line_feeds(source).into_bytes()
  var reader = Reader { unquoted: copy text }, at = start
  while at < text.size {
    (line, next) = line_at(text, at)
    reader.read_line(line)
    at = next
  }

  unclosed = reader.unclosed()
  Layout { blocks: reader.blocks, indented: reader.indented, unquoted: reader.unquoted, unclosed }
}
