// Reads one line of Markdown: the quotes and list items that it's in, and the block that it opens.
import ./ranges { NoteRange }
import ./syntax { run_size }

pub type Container = quote | item(indent: Int)

// The backticks or tildes that open a code block.
pub data Fence { mark: u8, size: Int }

// What a line can open, other than a paragraph, a table or a formula.
pub type Opening =
  | blank
  | indented_code
  | rule
  | heading(level: Int, title: NoteRange)
  | fence(Fence)
  | html(closer: Text?)  // With no closer, it ends at a blank line.

const space_or_tab = ascii_set(" \t")
const digits = ascii_set("0123456789")
const container_starts = ascii_set(">-+*0123456789")
const tag_name = ascii_set_where(c => c is 'a'..='z' | '0'..='9' | '-')
const code_indent = 4

const raw_tags = Set.of("pre script style textarea".words().map(tag => Text(tag)))

const block_tags = Set.of(
  """
    address article aside base basefont blockquote body caption center col colgroup dd details
    dialog dir div dl dt fieldset figcaption figure footer form frame frameset h1 h2 h3 h4 h5 h6
    head header hr html iframe legend li link main menu menuitem nav noframes ol optgroup option p
    param search section summary table tbody td tfoot th thead title tr track ul
    """.words()
    .map(tag => Text(tag))
)

// A line of a note, and how much of it has been read. `text` is the note up to the line's end, so
// `start` and `at` count from the start of the note. What's left of the line starts at `at`, after
// `indent` columns of space that no container owns.
pub data Line { text: [u8], start: Int, at: Int, column: Int = 0, indent: Int = 0 }

pub fn Line.rest(self) -> [u8] { @text[@at..] }
pub fn Line.end(self) -> Int { @text.size }
pub fn Line.is_blank(self) -> Bool { @rest().trim_start_chars(space_or_tab).is_empty() }
pub fn Line.is_indented_as_code(self) -> Bool { @indent >= code_indent }

// Moves past a marker of `size` bytes, and the space that follows it.
fn Line.advance(edit self, size: Int) {
  @at += size
  @column += size
  @indent = 0
  while @text.get(@at) is some(byte) and space_or_tab.has(byte) {
    width = if byte == '\t' { 4 - @column % 4 } else { 1 }
    @at += 1
    @column += width
    @indent += width
  }
}

// Returns the line that starts at `start`, and where the next one starts.
pub fn line_at(text: [u8], start: Int) -> (Line, Int) {
  feed = start + text[start..].find_or_end('\n')
  end = start + text[start..feed].trim_end_chars("\r").size
  (Line { text: text[..end], start, at: start }, feed + 1)
}

fn Line.enter_quote(edit self) -> Bool {
  if @is_indented_as_code() or not @rest().starts_with(">") { return false }
  @advance(1)
  if @indent > 0 { @indent -= 1 }
  true
}

fn Line.continues(edit self, container: Container) -> Bool {
  :item(indent) = container else return @enter_quote()
  if @rest().is_empty() { return true }
  if @indent < indent { return false }
  @indent -= indent
  true
}

// Moves past the indent and the markers of the containers that the line is in, and counts those.
pub fn Line.enter(edit self, containers: [Container]) -> Int {
  @advance(0)
  var depth = 0
  while depth < containers.size and @continues(containers[depth]) { depth += 1 }
  depth
}

// Returns what's left after those.
pub fn Line.inside(take self, containers: [Container]) -> Line {
  _ = @enter(containers)
  self
}

// Moves past the marker of a container that the line opens. Most lines are turned away at once.
pub inline fn Line.open_container(edit self, is_in_paragraph: Bool) -> Container? {
  if @is_indented_as_code() or not container_starts.has(try @rest().first()) { return none }
  if @enter_quote() { :quote } else { @open_item(is_in_paragraph) }
}

fn Line.open_item(edit self, is_in_paragraph: Bool) -> Container? {
  // After the same marker, the line is known not to be a rule, and asking again would be quadratic.
  if @text[..@at].trim_end().last() != @rest().first() and is_rule(@rest()) { return none }
  size = try list_marker_size(@rest(), is_in_paragraph)
  marker_end = @indent + size
  @advance(size)
  if @rest().is_empty() { return :item(marker_end + 1) }

  gap = if @indent > code_indent { 1 } else { @indent }
  @indent -= gap
  :item(marker_end + gap)
}

// Returns what's left after the markers of any containers that the line opens.
pub fn Line.innermost(take self) -> Line {
  while @open_container(is_in_paragraph: false) is not none {}
  self
}

fn list_marker_size(rest: [u8], is_in_paragraph: Bool) -> Int? {
  number = rest.span(digits)
  mark = try rest.get(number.size)
  is_marker = if number.is_empty() { mark is '-' | '+' | '*' } else { mark is '.' | ')' }
  after = rest[number.size + 1..]
  if not is_marker or number.size > 9 { return none }
  if after.first() is some(next) and not space_or_tab.has(next) { return none }

  // A wrapped line that happens to begin with "1984." doesn't start a list.
  can_interrupt = not after.trim().is_empty() and (number.is_empty() or number == "1".bytes)
  if is_in_paragraph and not can_interrupt { return none }
  number.size + 1
}

fn is_rule(rest: [u8]) -> Bool {
  mark = rest.first() else return false
  mark is '-' | '*' | '_'
    and rest.all(byte => byte == mark or space_or_tab.has(byte))
    and rest.count(byte => byte == mark) >= 3
}

pub fn underline_level(rest: [u8]) -> Int? {
  if run_size(rest) < rest.trim_end().size { return none }
  if rest.starts_with("=") { 1 } else if rest.starts_with("-") { 2 } else { none }
}

pub fn is_table_divider(rest: [u8]) -> Bool {
  rest.has('|') and rest.has('-') and rest.all(byte => byte is '|' | '-' | ':' | ' ' | '\t')
}

fn cell_count(row: [u8]) -> Int {
  cells = row.replace(`\|`, "").trim().utf8_lossy()
  cells.trim_prefix("|").trim_suffix("|").count("|") + 1
}

// Says whether the line would make `header` a table's first row.
pub fn Line.divides(self, header: [u8]) -> Bool {
  not @is_indented_as_code()
    and is_table_divider(@rest())
    and not @rest().starts_with("- ")
    and cell_count(header) == cell_count(@rest())
}

fn heading(line: Line) -> Opening? {
  rest = line.rest().trim_end()
  level = run_size(rest)
  if not rest.starts_with("#") or level > 6 { return none }
  if rest.get(level) is some(next) and not space_or_tab.has(next) { return none }

  start = rest.skip(level, space_or_tab)
  bare = rest[start..].trim_end_chars("#")
  title = if bare.ends_with(" ") { bare.trim_end() } else { rest[start..] }
  :heading(level, NoteRange { start: line.at + start, end: line.at + start + title.size })
}

// Returns the fence that the line would open, whatever its indent.
pub fn Line.fence(self) -> Fence? {
  rest = @rest()
  size = run_size(rest)
  if size < 3 or rest[0] is not '`' | '~' { return none }
  if rest[0] == '`' and rest[size..].has('`') { return none }
  Fence { mark: rest[0], size }
}

pub fn Line.closes(self, fence: Fence) -> Bool {
  rest = @rest().trim_end()
  not @is_indented_as_code() and rest.size >= fence.size and rest.all(byte => byte == fence.mark)
}

fn opening_html(rest: [u8], is_in_paragraph: Bool) -> Opening? {
  tag = (try rest.strip_prefix("<")).trim_end().lower_ascii()
  if syntax.comment_closer(rest) is some(closer) { return :html(closer) }

  named = tag.strip_prefix("/") else tag[..]
  name = try named.span(tag_name).utf8()
  if name.get(0) is not some('a'..='z') { return none }
  if named.get(name.size) is some(next) and next is not ' ' | '\t' | '>' | '/' { return none }
  if raw_tags.has(name) and not tag.starts_with("/") { return :html("</{name}>") }

  is_lone_tag = syntax.tag(rest, 0)?.end == rest.trim_end().size
  if block_tags.has(name) or (is_lone_tag and not is_in_paragraph) { :html(none) } else { none }
}

// Says whether an HTML block goes on to the next blank line, as a comment or a `<pre>` doesn't.
pub fn ends_at_blank_line(html: [u8]) -> Bool {
  opening_html(html.cut('\n').0, is_in_paragraph: false) is some(:html(none))
}

// Returns what the rest of the line opens, once its containers' markers have been read.
pub fn Line.opening(self, is_in_paragraph: Bool) -> Opening? {
  if @rest().is_empty() { return :blank }
  if @is_indented_as_code() {
    return if is_in_paragraph { none } else { :indented_code }
  }

  if is_rule(@rest()) { return :rule }
  if @fence() is some(fence) { return :fence(fence) }
  heading(self) else opening_html(@rest(), is_in_paragraph)
}

// Says whether the line ends a paragraph whose containers' markers it leaves out.
pub fn Line.interrupts(self) -> Bool {
  @opening(is_in_paragraph: true) is not none
    or @innermost().at > @at
    or syntax.starts_footnote(@rest())
}
