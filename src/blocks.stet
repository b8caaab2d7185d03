// Finds the blocks of a Markdown text, by CommonMark's rules for quotes, lists, code and HTML, and
// GitHub's for tables. Code blocks aren't listed, so nothing that works on blocks can touch them.
import ./syntax

pub type Kind = paragraph | heading(level: Int) | table_row | html

// `start..end` is the block's text, without the markers before it or the line ending after it.
pub data Block { kind: Kind, start: Int, end: Int }

pub data Layout {
  blocks: List<Block>,
  // The text, with spaces in place of the quote markers that interrupt a paragraph, and with no
  // lone CR.
  unquoted: List<u8>,
  // Where a block starts that's never closed, and so would swallow any text added at the end.
  unclosed: Int?,
}

type Container = quote | item(indent: Int)

// The block that the next line may continue.
type Open =
  | nothing
  | paragraph
  | rows
  | fence(start: Int, mark: u8, size: Int)
  | math(start: Int)
  | html(closer: Text?)  // With no closer, it ends at a blank line.

const blank = ascii_set(" \t")
const digits = ascii_set("0123456789")
const tag_name = ascii_set_where(c => c is 'a'..='z' | '0'..='9' | '-')
const math_or_code = ascii_set("$`")
const before_math = ascii_set(" \t\r>")
const after_math = ascii_set(" \t\r.,;")
const code_indent = 4

const raw_tags = Set.of("pre script style textarea".words().map(tag => Text(tag)))

const block_tags = Set.of(
  """
    address article aside base basefont blockquote body caption center col colgroup dd details
    dialog dir div dl dt fieldset figcaption figure footer form frame frameset h1 h2 h3 h4 h5 h6
    head header hr html iframe legend li link main menu menuitem nav noframes ol optgroup option p
    param search section summary table tbody td tfoot th thead title tr track ul
    """.words()
    .map(tag => Text(tag))
)

// What's left of a line. It starts at `at`, after `indent` columns of space that no container owns.
type Line { text: [u8], at: Int, column: Int = 0, indent: Int = 0 }

fn Line.rest(self) -> [u8] { @text[@at..] }

// Moves past a marker of `size` bytes, and the space that follows it.
fn Line.advance(edit self, size: Int) {
  @at += size
  @column += size
  @indent = 0
  while @text.get(@at) is some(byte) and blank.has(byte) {
    width = if byte == '\t' { 4 - @column % 4 } else { 1 }
    @at += 1
    @column += width
    @indent += width
  }
}

fn Line.enter_quote(edit self) -> Bool {
  if @indent >= code_indent or not @rest().starts_with(">") { return false }
  @advance(1)
  if @indent > 0 { @indent -= 1 }
  true
}

fn Line.continues(edit self, container: Container) -> Bool {
  :item(indent) = container else return @enter_quote()
  if @rest().is_empty() { return true }
  if @indent < indent { return false }
  @indent -= indent
  true
}

fn Line.open_container(edit self, is_in_paragraph: Bool) -> Container? {
  if @enter_quote() { return :quote }
  if @indent >= code_indent { return none }

  // After the same marker, the line is known not to be a rule, and asking again would be quadratic.
  if @text[..@at].trim_end().last() != @rest().first() and is_rule(@rest()) { return none }
  size = try list_marker_size(@rest(), is_in_paragraph)
  marker_end = @indent + size
  @advance(size)
  if @rest().is_empty() { return :item(marker_end + 1) }

  gap = if @indent > code_indent { 1 } else { @indent }
  @indent -= gap
  :item(marker_end + gap)
}

fn list_marker_size(rest: [u8], is_in_paragraph: Bool) -> Int? {
  number = rest.span(digits)
  mark = try rest.get(number.size)
  is_marker = if number.is_empty() { mark is '-' | '+' | '*' } else { mark is '.' | ')' }
  after = rest[number.size + 1..]
  if not is_marker or number.size > 9 { return none }
  if after.first() is some(next) and not blank.has(next) { return none }

  // A wrapped line that happens to begin with "1984." doesn't start a list.
  can_interrupt = not after.trim().is_empty() and (number.is_empty() or number == "1".bytes)
  if is_in_paragraph and not can_interrupt { return none }
  number.size + 1
}

// Returns how many times the first byte is repeated at the start.
pub fn run_size(text: [u8]) -> Int { text.find_where(byte => byte != text[0]) else text.size }

fn is_rule(rest: [u8]) -> Bool {
  mark = rest.first() else return false
  mark is '-' | '*' | '_'
    and rest.all(byte => byte == mark or blank.has(byte))
    and rest.count(byte => byte == mark) >= 3
}

fn underline_level(rest: [u8]) -> Int? {
  if run_size(rest) < rest.trim_end().size { return none }
  if rest.starts_with("=") { 1 } else if rest.starts_with("-") { 2 } else { none }
}

fn is_table_divider(rest: [u8]) -> Bool {
  rest.has('|') and rest.has('-') and rest.all(byte => byte is '|' | '-' | ':' | ' ' | '\t')
}

fn cell_count(row: [u8]) -> Int {
  cells = row.replace(`\|`, "").trim().utf8_lossy()
  cells.trim_prefix("|").trim_suffix("|").count("|") + 1
}

fn heading(line: Line) -> Block? {
  rest = line.rest().trim_end()
  level = run_size(rest)
  if not rest.starts_with("#") or level > 6 { return none }
  if rest.get(level) is some(next) and not blank.has(next) { return none }

  start = rest.skip(level, blank)
  bare = rest[start..].trim_end_chars("#")
  title = if bare.ends_with(" ") { bare.trim_end() } else { rest[start..] }
  Block { kind: :heading(level), start: line.at + start, end: line.at + start + title.size }
}

fn opening_fence(line: Line) -> Open? {
  rest = line.rest()
  size = run_size(rest)
  if size < 3 or rest[0] is not '`' | '~' { return none }
  if rest[0] == '`' and rest[size..].has('`') { return none }
  :fence(line.at, rest[0], size)
}

// Counts each `$$` in a line that isn't between backticks.
fn math_marks(rest: [u8]) -> Int {
  var count = 0, is_code = false, at = 0
  while rest[at..].find_in(math_or_code) is some(offset) {
    at += offset
    size = run_size(rest[at..])
    if rest[at] == '`' { is_code = not is_code } else if size == 2 and not is_code { count += 1 }
    at += size
  }

  count
}

fn starts_with_dollars(rest: [u8]) -> Bool { rest.starts_with("$$") and run_size(rest) == 2 }
fn ends_with_dollars(rest: [u8]) -> Bool { rest.trim_end_chars(after_math).ends_with("$$") }

// A `$$` with words after it may be a price, so it has to be closed before any blank line. `below`
// is the text after the line.
fn opens_math(rest: [u8], below: [u8]) -> Bool {
  if rest.trim_end() == "$$".bytes { return true }
  if not starts_with_dollars(rest) or math_marks(rest) != 1 { return false }
  (_, some(lines)) = below.cut('\n') else return false
  for line in lines.split('\n') {
    words = line.trim_start_chars(before_math)
    if words.is_empty() or words.contains("$$") {
      return starts_with_dollars(words) or ends_with_dollars(words)
    }
  }

  false
}

fn opening_html(rest: [u8], is_in_paragraph: Bool) -> Open? {
  tag = (try rest.strip_prefix("<")).trim_end().lower_ascii()
  if syntax.comment_closer(rest) is some(closer) { return :html(closer) }

  named = tag.strip_prefix("/") else tag[..]
  name = try named.span(tag_name).utf8()
  if name.get(0) is not some('a'..='z') { return none }
  if named.get(name.size) is some(next) and next is not ' ' | '\t' | '>' | '/' { return none }
  if raw_tags.has(name) and not tag.starts_with("/") { return :html("</{name}>") }

  is_lone_tag = syntax.tag(rest, 0)?.end == rest.trim_end().size
  if block_tags.has(name) or (is_lone_tag and not is_in_paragraph) { :html(none) } else { none }
}

// Says whether an HTML block goes on to the next blank line, as a comment or a `<pre>` doesn't.
pub fn ends_at_blank_line(html: [u8]) -> Bool {
  opening_html(html.cut('\n').0, is_in_paragraph: false) is some(:html(none))
}

type Reader {
  blocks: List<Block> = [],
  unquoted: List<u8>,
  containers: List<Container> = [],
  open: Open = :nothing,
  // The last line was a list marker and nothing else, so a blank line will end that item.
  is_item_empty: Bool = false,
  // The last block has a `$$` with no partner yet, so the next one would close math, not open it.
  has_open_math: Bool = false,
}

fn Reader.begin(edit self, kind: Kind, line: Line) {
  @blocks.push(Block { kind, start: line.at, end: line.text.size })
  @has_open_math = math_marks(line.rest()) % 2 == 1
}

fn Reader.extend(edit self, line: Line) {
  edit block = @blocks[@blocks.size - 1]
  for at in block.end..line.at {
    if @unquoted[at] == '>' { @unquoted[at] = ' ' }
  }

  block.end = line.text.size
  if math_marks(line.rest()) % 2 == 1 { @has_open_math = not @has_open_math }
}

// Returns false if the line opens code, which shows that the `$$` above it wasn't math after all.
fn Reader.read_math(edit self, line: Line) -> Bool {
  if opening_fence(line) is some(:fence(_, '`', _)) {
    @open = :nothing
    return false
  }

  if ends_with_dollars(line.rest()) {
    @open = :nothing
  } else if starts_with_dollars(line.rest()) {
    @open = :paragraph
    @begin(:paragraph, Line { ..line, at: line.at + 2 })
  }

  true
}

// Returns true if the line belongs to an open block whose contents aren't Markdown.
fn Reader.read_verbatim(edit self, line: Line) -> Bool {
  rest = line.rest().trim_end()
  is_last = match @open {
    :nothing | :paragraph | :rows => return false
    :fence(_, mark, size) =>
      line.indent < code_indent and rest.size >= size and rest.all(byte => byte == mark)
    :math(_) => return @read_math(line)
    :html(some(closer)) => rest.lower_ascii().contains(closer)
    :html(none) => rest.is_empty()
  }

  if @open is :html(_) { @extend(line) }
  if is_last { @open = :nothing }
  true
}

// Makes the last paragraph a heading, but for any link definitions that begin it. Returns false if
// it has nothing else.
fn Reader.make_heading(edit self, level: Int) -> Bool {
  above = @blocks[@blocks.size - 1]
  text = @unquoted[..above.end]
  var start = above.start
  while syntax.definition(text, start) is some(definition) {
    start = text.skip(definition.end, syntax.space)
  }

  if start == above.end { return false }
  @split_last(start, :heading(level))
  @open = :nothing
  true
}

// Makes the last block's lines from `start` a block of another kind.
fn Reader.split_last(edit self, start: Int, kind: Kind) {
  above = @blocks.remove(@blocks.size - 1)
  if start > above.start { @blocks.push(Block { ..above, end: start - 1 }) }
  @blocks.push(Block { kind, start, end: above.end })
}

// Returns true if the line turns the paragraph above it into a heading or a table's first row.
fn Reader.read_underline(edit self, line: Line) -> Bool {
  if line.indent >= code_indent { return false }
  if underline_level(line.rest()) is some(level) { return @make_heading(level) }

  above = @blocks[@blocks.size - 1]
  if not is_table_divider(line.rest()) or line.rest().starts_with("- ") { return false }
  start = above.end
    - (line.text[above.start..above.end].cut_last('\n').1?.size else above.end - above.start)
  if cell_count(line.text[start..above.end]) != cell_count(line.rest()) { return false }
  @split_last(start, :table_row)
  @open = :rows
  true
}

// Returns true if the line starts a block that's neither a paragraph nor a table's row.
fn Reader.read_opener(edit self, line: Line) -> Bool {
  if line.rest().is_empty() {
    @open = :nothing
  } else if line.indent >= code_indent {
    if @open is :paragraph { return false }
    @open = :nothing
  } else if is_rule(line.rest()) {
    @open = :nothing
  } else if heading(line) is some(block) {
    @blocks.push(block)
    @open = :nothing
  } else if opening_fence(line) is some(fence) {
    @open = fence
  } else if not (@open is :paragraph and @has_open_math)
      and opens_math(line.rest(), @unquoted[line.text.size..]) {
    @open = :math(line.at)
  } else if opening_html(line.rest(), @open is :paragraph) is some(html) {
    @begin(:html, line)
    @open = html
    _ = @read_verbatim(line)
  } else {
    return false
  }

  true
}

fn Reader.read_line(edit self, take line: Line) {
  line.advance(0)
  if @is_item_empty and line.rest().is_empty() { _ = @containers.pop() }
  @is_item_empty = false

  var depth = 0
  while depth < @containers.size and line.continues(@containers[depth]) { depth += 1 }
  if depth == @containers.size {
    if @read_verbatim(line) { return }
    if @open is :paragraph and @read_underline(line) { return }
  } else if @open is not :paragraph {
    @open = :nothing
  }

  while line.open_container(@open is :paragraph and depth == @containers.size) is some(container) {
    @containers.truncate(depth)
    @containers.push(container)
    depth += 1
    @open = :nothing
    @is_item_empty = container is :item(_) and line.rest().is_empty()
  }

  if not @read_opener(line) {
    // A paragraph's later lines may leave out their containers' markers.
    if @open is :paragraph and not syntax.starts_footnote(line.rest()) { return @extend(line) }
    if @open is not :rows { @open = :paragraph }
    @begin(if @open is :rows { :table_row } else { :paragraph }, line)
  }

  @containers.truncate(depth)
}

fn Reader.unclosed(self) -> Int? {
  if not @containers.is_empty() { return none }  // Unindented text ends the container.
  match @open {
    :fence(start, _, _) | :math(start) => start
    :html(some(_)) => @blocks[@blocks.size - 1].start
    :nothing | :paragraph | :rows | :html(none) => none
  }
}

// Reads the text from `start`, which is where a line begins.
pub fn layout(source: Str, start: Int) -> Layout {
  text = syntax.with_line_feeds(source).into_bytes()
  var reader = Reader { unquoted: copy text }, at = start
  while at < text.size {
    end = at + text[at..].find_or_end('\n')
    size = text[at..end].trim_end_chars("\r").size
    reader.read_line(Line { text: text[..at + size], at })
    at = end + 1
  }

  unclosed = reader.unclosed()
  Layout { blocks: reader.blocks, unquoted: reader.unquoted, unclosed }
}
