// Finds the blocks of a Markdown text, by CommonMark's rules for quotes, lists, code and HTML, and
// GitHub's for tables. Code blocks aren't listed, so nothing that works on blocks can touch them.
part formula_lines, hidden_lines

import ./formulas
import ./markers
import ./pairs
import ./ranges { NoteRange }
import ./syntax

pub type Kind = paragraph | heading(level: Int) | table_row | html

// `start..end` is the block's text, without the markers before it or the line ending after it.
pub data Block { kind: Kind, start: Int, end: Int }

pub fn Block.range(self) -> NoteRange { NoteRange { start: @start, end: @end } }

pub data Layout {
  blocks: List<Block>,
  // Each line of indented code.
  indented: List<NoteRange> = [],
  // The text, with spaces in place of the quote markers that interrupt a paragraph, and with no
  // lone CR.
  unquoted: List<u8>,
  // Where a block starts that's never closed, and so would swallow any text added at the end.
  unclosed: Int?,
}

type Container = quote | item(indent: Int)

// The block that the next line may continue.
type Open =
  | nothing
  | paragraph
  | rows
  | fence(start: Int, mark: u8, size: Int)
  | math(start: Int)
  | html(closer: Text?)  // With no closer, it ends at a blank line.

const space_or_tab = ascii_set(" \t")
const digits = ascii_set("0123456789")
const list_starts = ascii_set("-+*0123456789")
const tag_name = ascii_set_where(c => c is 'a'..='z' | '0'..='9' | '-')
const code_indent = 4

const raw_tags = Set.of("pre script style textarea".words().map(tag => Text(tag)))

const block_tags = Set.of(
  """
    address article aside base basefont blockquote body caption center col colgroup dd details
    dialog dir div dl dt fieldset figcaption figure footer form frame frameset h1 h2 h3 h4 h5 h6
    head header hr html iframe legend li link main menu menuitem nav noframes ol optgroup option p
    param search section summary table tbody td tfoot th thead title tr track ul
    """.words()
    .map(tag => Text(tag))
)

// What's left of a line. It starts at `at`, after `indent` columns of space that no container owns.
type Line { text: [u8], at: Int, column: Int = 0, indent: Int = 0 }

fn Line.rest(self) -> [u8] { @text[@at..] }

// Moves past a marker of `size` bytes, and the space that follows it.
fn Line.advance(edit self, size: Int) {
  @at += size
  @column += size
  @indent = 0
  while @text.get(@at) is some(byte) and space_or_tab.has(byte) {
    width = if byte == '\t' { 4 - @column % 4 } else { 1 }
    @at += 1
    @column += width
    @indent += width
  }
}

// Returns the line that starts at `at`, and where the next one starts.
fn line_at(text: [u8], at: Int) -> (Line, Int) {
  end = at + text[at..].find_or_end('\n')
  (Line { text: text[..at + text[at..end].trim_end_chars("\r").size], at }, end + 1)
}

fn Line.enter_quote(edit self) -> Bool {
  if @indent >= code_indent or not @rest().starts_with(">") { return false }
  @advance(1)
  if @indent > 0 { @indent -= 1 }
  true
}

fn Line.continues(edit self, container: Container) -> Bool {
  :item(indent) = container else return @enter_quote()
  if @rest().is_empty() { return true }
  if @indent < indent { return false }
  @indent -= indent
  true
}

// Moves past the indent and the markers of the containers that the line is in, and counts those.
fn Line.enter(edit self, containers: [Container]) -> Int {
  @advance(0)
  var depth = 0
  while depth < containers.size and @continues(containers[depth]) { depth += 1 }
  depth
}

fn Line.open_container(edit self, is_in_paragraph: Bool) -> Container? {
  if @enter_quote() { return :quote }
  if @indent >= code_indent or not list_starts.has(try @rest().first()) { return none }

  // After the same marker, the line is known not to be a rule, and asking again would be quadratic.
  if @text[..@at].trim_end().last() != @rest().first() and is_rule(@rest()) { return none }
  size = try list_marker_size(@rest(), is_in_paragraph)
  marker_end = @indent + size
  @advance(size)
  if @rest().is_empty() { return :item(marker_end + 1) }

  gap = if @indent > code_indent { 1 } else { @indent }
  @indent -= gap
  :item(marker_end + gap)
}

// Returns what's left after the markers of any containers that the line opens.
fn Line.innermost(take self) -> Line {
  while @open_container(is_in_paragraph: false) is not none {}
  self
}

fn list_marker_size(rest: [u8], is_in_paragraph: Bool) -> Int? {
  number = rest.span(digits)
  mark = try rest.get(number.size)
  is_marker = if number.is_empty() { mark is '-' | '+' | '*' } else { mark is '.' | ')' }
  after = rest[number.size + 1..]
  if not is_marker or number.size > 9 { return none }
  if after.first() is some(next) and not space_or_tab.has(next) { return none }

  // A wrapped line that happens to begin with "1984." doesn't start a list.
  can_interrupt = not after.trim().is_empty() and (number.is_empty() or number == "1".bytes)
  if is_in_paragraph and not can_interrupt { return none }
  number.size + 1
}

// Returns how many times the first byte is repeated at the start.
pub fn run_size(text: [u8]) -> Int { text.find_where(byte => byte != text[0]) else text.size }

fn is_rule(rest: [u8]) -> Bool {
  mark = rest.first() else return false
  mark is '-' | '*' | '_'
    and rest.all(byte => byte == mark or space_or_tab.has(byte))
    and rest.count(byte => byte == mark) >= 3
}

fn underline_level(rest: [u8]) -> Int? {
  if run_size(rest) < rest.trim_end().size { return none }
  if rest.starts_with("=") { 1 } else if rest.starts_with("-") { 2 } else { none }
}

fn is_table_divider(rest: [u8]) -> Bool {
  rest.has('|') and rest.has('-') and rest.all(byte => byte is '|' | '-' | ':' | ' ' | '\t')
}

fn cell_count(row: [u8]) -> Int {
  cells = row.replace(`\|`, "").trim().utf8_lossy()
  cells.trim_prefix("|").trim_suffix("|").count("|") + 1
}

// Says whether the line would make `header` a table's first row.
fn Line.divides(self, header: [u8]) -> Bool {
  @indent < code_indent
    and is_table_divider(@rest())
    and not @rest().starts_with("- ")
    and cell_count(header) == cell_count(@rest())
}

fn heading(line: Line) -> Block? {
  rest = line.rest().trim_end()
  level = run_size(rest)
  if not rest.starts_with("#") or level > 6 { return none }
  if rest.get(level) is some(next) and not space_or_tab.has(next) { return none }

  start = rest.skip(level, space_or_tab)
  bare = rest[start..].trim_end_chars("#")
  title = if bare.ends_with(" ") { bare.trim_end() } else { rest[start..] }
  Block { kind: :heading(level), start: line.at + start, end: line.at + start + title.size }
}

fn opening_fence(line: Line) -> Open? {
  rest = line.rest()
  size = run_size(rest)
  if size < 3 or rest[0] is not '`' | '~' { return none }
  if rest[0] == '`' and rest[size..].has('`') { return none }
  :fence(line.at, rest[0], size)
}

fn Line.closes_fence(self, mark: u8, size: Int) -> Bool {
  rest = @rest().trim_end()
  @indent < code_indent and rest.size >= size and rest.all(byte => byte == mark)
}

fn opening_html(rest: [u8], is_in_paragraph: Bool) -> Open? {
  tag = (try rest.strip_prefix("<")).trim_end().lower_ascii()
  if syntax.comment_closer(rest) is some(closer) { return :html(closer) }

  named = tag.strip_prefix("/") else tag[..]
  name = try named.span(tag_name).utf8()
  if name.get(0) is not some('a'..='z') { return none }
  if named.get(name.size) is some(next) and next is not ' ' | '\t' | '>' | '/' { return none }
  if raw_tags.has(name) and not tag.starts_with("/") { return :html("</{name}>") }

  is_lone_tag = syntax.tag(rest, 0)?.end == rest.trim_end().size
  if block_tags.has(name) or (is_lone_tag and not is_in_paragraph) { :html(none) } else { none }
}

// Says whether an HTML block goes on to the next blank line, as a comment or a `<pre>` doesn't.
pub fn ends_at_blank_line(html: [u8]) -> Bool {
  opening_html(html.cut('\n').0, is_in_paragraph: false) is some(:html(none))
}

type Reader {
  blocks: List<Block> = [],
  indented: List<NoteRange> = [],
  unquoted: List<u8>,
  containers: List<Container> = [],
  open: Open = :nothing,
  // The last line was a list marker and nothing else, so a blank line will end that item.
  is_item_empty: Bool = false,
  // No formula that opens before here is still to be followed.
  followed: Int = 0,
  // The end of the last formula that was followed to a later line.
  formula_end: Int = 0,
  // Where the last vain search for each closer ended, so that many openers don't each repeat it.
  searched: Map<Text, Int> = Map(),
  // The end of the last code span or HTML comment that was followed to a later line.
  span_end: Int = 0,
  // If the last line with any text had only hidden pairs, the containers that they began in.
  hidden_in: List<Container>? = none,
  // The closer of a hidden pair that's still open on such a line, and those containers.
  open_hidden: (Text, List<Container>)? = none,
}

fn Reader.begin(edit self, kind: Kind, line: Line) {
  @blocks.push(Block { kind, start: line.at, end: line.text.size })
  @followed = line.at
}

fn Reader.extend(edit self, line: Line) {
  edit block = @blocks[@blocks.size - 1]
  for at in block.end..line.at {
    if @unquoted[at] == '>' { @unquoted[at] = ' ' }
  }

  block.end = line.text.size
}

// Returns where the last paragraph's last line starts, if `line` makes that a table's first row.
fn Reader.header_start(self, line: Line) -> Int? {
  if not is_table_divider(line.rest()) { return none }
  above = @blocks[@blocks.size - 1]
  start = above.end
    - (line.text[above.start..above.end].cut_last('\n').1?.size else above.end - above.start)
  if start >= @formula_end and line.divides(line.text[start..above.end]) { start } else { none }
}

// Returns true if the line belongs to an open block whose contents aren't Markdown.
fn Reader.read_verbatim(edit self, line: Line) -> Bool {
  rest = line.rest().trim_end()
  is_last = match @open {
    :nothing | :paragraph | :rows => return false
    :fence(_, mark, size) => line.closes_fence(mark, size)
    :math(_) => return @read_math(line)
    :html(some(closer)) => rest.lower_ascii().contains(closer)
    :html(none) => rest.is_empty()
  }

  if @open is :html(_) { @extend(line) }
  if is_last { @open = :nothing }
  true
}

// Makes the last paragraph a heading, but for any link definitions that begin it. Returns false if
// it has nothing else.
fn Reader.make_heading(edit self, level: Int) -> Bool {
  above = @blocks[@blocks.size - 1]
  start = syntax.after_definitions(@unquoted[..above.end], above.start)
  if start == above.end { return false }
  @split_last(start, :heading(level))
  @open = :nothing
  true
}

// Makes the last block's lines from `start` a block of another kind.
fn Reader.split_last(edit self, start: Int, kind: Kind) {
  above = @blocks.remove(@blocks.size - 1)
  if start > above.start { @blocks.push(Block { ..above, end: start - 1 }) }
  @blocks.push(Block { kind, start, end: above.end })
}

// Returns true if the line turns the paragraph above it into a heading or a table's first row.
fn Reader.read_underline(edit self, line: Line) -> Bool {
  if line.indent >= code_indent { return false }
  if underline_level(line.rest()) is some(level) { return @make_heading(level) }

  start = @header_start(line) else return false
  @split_last(start, :table_row)
  @open = :rows
  true
}

// Returns true if the line starts a block that's neither a paragraph nor a table's row.
fn Reader.read_opener(edit self, line: Line, depth: Int) -> Bool {
  if line.rest().is_empty() {
    @open = :nothing
  } else if line.indent >= code_indent {
    if @open is :paragraph { return false }
    @indented.push(NoteRange { start: line.at, end: line.text.size })
    @open = :nothing
  } else if is_rule(line.rest()) {
    @open = :nothing
  } else if heading(line) is some(block) {
    @blocks.push(block)
    @open = :nothing
  } else if opening_fence(line) is some(fence) {
    @open = fence
  } else if opening_html(line.rest(), @open is :paragraph) is some(html) {
    @begin(:html, line)
    @open = html
    _ = @read_verbatim(line)
  } else {
    return @open_math(line, depth)
  }

  true
}

fn Reader.read_line(edit self, take line: Line) {
  start = line.at
  if @is_item_empty and line.rest().trim_start_chars(space_or_tab).is_empty() {
    _ = @containers.pop()
  }

  @is_item_empty = false

  @end_at_hidden(line)
  var depth = line.enter(@containers)
  if @open is :paragraph and start >= @formula_end and line.may_end_paragraph() {
    @follow_formula(line, start)
  }

  if start < @formula_end { return @read_formula(line) }
  if depth == @containers.size {
    if @read_verbatim(line) { return }
    if @open is :paragraph and @read_underline(line) { return }
  } else if @open is not :paragraph {
    @open = :nothing
  }

  while line.open_container(@open is :paragraph and depth == @containers.size) is some(container) {
    @containers.truncate(depth)
    @containers.push(container)
    depth += 1
    @open = :nothing
    @is_item_empty = container is :item(_) and line.rest().is_empty()
  }

  @track_hidden(line, depth)
  if not @read_opener(line, depth) {
    // A paragraph's later lines may leave out their containers' markers.
    if @open is :paragraph and not syntax.starts_footnote(line.rest()) { return @extend(line) }
    if @open is not :rows { @open = :paragraph }
    @begin(if @open is :rows { :table_row } else { :paragraph }, line)
  }

  @containers.truncate(depth)
}

fn Reader.unclosed(self) -> Int? {
  if not @containers.is_empty() { return none }  // Unindented text ends the container.
  match @open {
    :fence(start, _, _) | :math(start) => start
    :html(some(_)) => @blocks[@blocks.size - 1].start
    :nothing | :paragraph | :rows | :html(none) => none
  }
}

// Reads the text from `start`, which is where a line begins.
pub fn layout(source: Str, start: Int) -> Layout {
  text = syntax.with_line_feeds(source).into_bytes()
  var reader = Reader { unquoted: copy text }, at = start
  while at < text.size {
    (line, next) = line_at(text, at)
    reader.read_line(line)
    at = next
  }

  unclosed = reader.unclosed()
  Layout { blocks: reader.blocks, indented: reader.indented, unquoted: reader.unquoted, unclosed }
}
