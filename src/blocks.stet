// Finds the blocks of a Markdown text, by CommonMark's rules for quotes, lists, code and HTML, and
// GitHub's for tables. Code is never a `Block`, so nothing that works on blocks can touch it. Lines
// of indented code are listed apart, since a hidden comment or a template tag may close on one.
part formula_lines, hidden_lines

import ./formulas
import ./lines { Container, Fence, Line, line_at }
import ./lookahead { Closer, Scope, Searcher }
import ./pairs
import ./ranges { NoteRange }
import ./syntax { run_size }

pub type Kind = paragraph | heading(level: Int) | table_row | html

// `start..end` is the block's text, without the markers before it or the line ending after it.
pub data Block { kind: Kind, start: Int, end: Int }

pub fn Block.range(self) -> NoteRange { NoteRange { start: @start, end: @end } }

pub data Layout {
  blocks: List<Block>,
  // Each line of indented code.
  indented: List<NoteRange> = [],
  // The text, with spaces in place of the quote markers that interrupt a paragraph, and with no
  // lone CR.
  unquoted: List<u8>,
  // Where a block starts that's never closed, and so would swallow any text added at the end.
  unclosed: Int?,
}

// The block that the next line may continue.
type Open =
  | nothing
  | paragraph
  | rows
  | fence(start: Int, Fence)
  | math(start: Int)
  | html(closer: Text?)  // With no closer, it ends at a blank line.

type Reader {
  blocks: List<Block> = [],
  indented: List<NoteRange> = [],
  unquoted: List<u8>,
  containers: List<Container> = [],
  open: Open = :nothing,
  // The last line was a list marker and nothing else, so a blank line will end that item.
  is_item_empty: Bool = false,
  // No formula that opens before here is still to be followed.
  followed: Int = 0,
  // The end of the last formula that was followed to a later line.
  formula_end: Int = 0,
  searcher: Searcher = Searcher(),
  // The end of the last code span or HTML comment that was followed to a later line.
  span_end: Int = 0,
  // If the last line with any text had only hidden pairs, the containers that they began in.
  hidden_in: List<Container>? = none,
  // The closer of a hidden pair that's still open on such a line, and those containers.
  open_hidden: (Text, List<Container>)? = none,
}

fn Reader.begin(edit self, kind: Kind, line: Line) {
  @blocks.push(Block { kind, start: line.at, end: line.end() })
  @followed = line.at
}

fn Reader.extend(edit self, line: Line) {
  edit block = @blocks[@blocks.size - 1]
  for at in block.end..line.at {
    if @unquoted[at] == '>' { @unquoted[at] = ' ' }
  }

  block.end = line.end()
}

// Returns where the last paragraph's last line starts, if `line` makes that a table's first row.
fn Reader.header_start(self, line: Line) -> Int? {
  if not lines.is_table_divider(line.rest()) { return none }
  above = @blocks[@blocks.size - 1]
  start = above.end
    - (line.text[above.start..above.end].cut_last('\n').1?.size else above.end - above.start)
  if start >= @formula_end and line.divides(line.text[start..above.end]) { start } else { none }
}

// Returns true if the line belongs to an open block whose contents aren't Markdown.
fn Reader.read_verbatim(edit self, line: Line) -> Bool {
  rest = line.rest().trim_end()
  is_last = match @open {
    :nothing | :paragraph | :rows => return false
    :fence(_, fence) => line.closes(fence)
    :math(_) => return @read_math(line)
    :html(some(closer)) => rest.lower_ascii().contains(closer)
    :html(none) => rest.is_empty()
  }

  if @open is :html(_) { @extend(line) }
  if is_last { @open = :nothing }
  true
}

// Makes the last paragraph a heading, but for any link definitions that begin it. Returns false if
// it has nothing else.
fn Reader.make_heading(edit self, level: Int) -> Bool {
  above = @blocks[@blocks.size - 1]
  start = syntax.after_definitions(@unquoted[..above.end], above.start)
  if start == above.end { return false }
  @split_last(start, :heading(level))
  @open = :nothing
  true
}

// Makes the last block's lines from `start` a block of another kind.
fn Reader.split_last(edit self, start: Int, kind: Kind) {
  above = @blocks.remove(@blocks.size - 1)
  if start > above.start { @blocks.push(Block { ..above, end: start - 1 }) }
  @blocks.push(Block { kind, start, end: above.end })
}

// Returns true if the line turns the paragraph above it into a heading or a table's first row.
fn Reader.read_underline(edit self, line: Line) -> Bool {
  if line.is_indented_as_code() { return false }
  if lines.underline_level(line.rest()) is some(level) { return @make_heading(level) }

  start = @header_start(line) else return false
  @split_last(start, :table_row)
  @open = :rows
  true
}

// Returns true if the line starts a block that's neither a paragraph nor a table's row.
fn Reader.read_opener(edit self, line: Line, depth: Int) -> Bool {
  opening = line.opening(@open is :paragraph) else return @open_math(line, depth)
  @open = :nothing
  match opening {
    :blank | :rule => {}
    :indented_code => @indented.push(NoteRange { start: line.at, end: line.end() })
    :heading(level, title) => {
      @blocks.push(Block { kind: :heading(level), start: title.start, end: title.end })
    }
    :fence(fence) => @open = :fence(line.at, fence)
    :html(closer) => {
      @begin(:html, line)
      @open = :html(closer)
      _ = @read_verbatim(line)
    }
  }

  true
}

fn Reader.read_line(edit self, take line: Line) {
  if @is_item_empty and line.is_blank() { _ = @containers.pop() }

  @is_item_empty = false

  @end_at_hidden(line)
  var depth = line.enter(@containers)
  if @open is :paragraph and line.start >= @formula_end and may_end_paragraph(line) {
    @follow_formula(line)
  }

  if line.start < @formula_end { return @read_formula(line) }
  if depth == @containers.size {
    if @read_verbatim(line) { return }
    if @open is :paragraph and @read_underline(line) { return }
  } else if @open is not :paragraph {
    @open = :nothing
  }

  while line.open_container(@open is :paragraph and depth == @containers.size) is some(container) {
    @containers.truncate(depth)
    @containers.push(container)
    depth += 1
    @open = :nothing
    @is_item_empty = container is :item(_) and line.rest().is_empty()
  }

  @track_hidden(line, depth)
  if not @read_opener(line, depth) {
    // A paragraph's later lines may leave out their containers' markers.
    if @open is :paragraph and not syntax.starts_footnote(line.rest()) { return @extend(line) }
    if @open is not :rows { @open = :paragraph }
    @begin(if @open is :rows { :table_row } else { :paragraph }, line)
  }

  @containers.truncate(depth)
}

fn Reader.unclosed(self) -> Int? {
  if not @containers.is_empty() { return none }  // Unindented text ends the container.
  match @open {
    :fence(start, _) | :math(start) => start
    :html(some(_)) => @blocks[@blocks.size - 1].start
    :nothing | :paragraph | :rows | :html(none) => none
  }
}

// Reads the text from `start`, which is where a line begins.
pub fn layout(source: Str, start: Int) -> Layout {
  text = syntax.with_line_feeds(source).into_bytes()
  var reader = Reader { unquoted: copy text }, at = start
  while at < text.size {
    (line, next) = line_at(text, at)
    reader.read_line(line)
    at = next
  }

  unclosed = reader.unclosed()
  Layout { blocks: reader.blocks, indented: reader.indented, unquoted: reader.unquoted, unclosed }
}
