// Reads the inside of one block: finds its links, and says what each byte is to a reader.
import ./blocks { Block, Layout }
import ./emphasis { Run }
import ./ranges { BlockRange }
import ./syntax { Tag, run_size }

pub type Role =
  | prose   // Shown, and free to become a link.
  | fixed   // Shown, but not to be touched, like code or a link's words.
  | gap     // Markup that's shown as a space.
  | hidden  // Other markup.

pub type Destination = url(Text) | wiki(Text)
pub data Link { start: Int, end: Int, destination: Destination }

// Every position here counts from the start of the block, and `roles` has an item for each of its
// bytes. `literals` are its code spans and HTML comments.
pub data Inline {
  roles: List<Role>,
  links: List<Link>,
  html_tags: List<Tag>,
  literals: List<BlockRange>,
  // The addresses of autolinks and wiki links, which are their words too.
  shown_addresses: List<BlockRange>,
}

// A `[` or a `![` that's waiting to be closed.
data Opener { start: Int, size: Int }

type Scanner {
  text: [u8],
  roles: List<Role>,
  links: List<Link> = [],
  html_tags: List<Tag> = [],
  literals: List<BlockRange> = [],
  shown_addresses: List<BlockRange> = [],
  // In a script or the like, an `<a>` is only text.
  is_in_raw_text: Bool = false,
  brackets: List<Opener> = [],
  runs: List<Run> = [],
  // Ranges whose words can't be linked, such as those in brackets. They may overlap.
  guarded: List<BlockRange> = [],
  // Where a `(` follows brackets that aren't a link.
  loose_addresses: List<Int> = [],
  // Links don't nest, so a bracket before this position can't open one.
  last_link_start: Int = 0,
  // Where each closer was last found, so that many openers don't each search for it.
  searches: Map<Text, Int?> = Map(),
}

fn Scanner.mark(edit self, start: Int, end: Int, role: Role) -> Int {
  for at in start..end { @roles[at] = role }
  end
}

fn Scanner.find(edit self, start: Int, closer: Str) -> Int? {
  if @searches.get(closer) is some(known)
      and (known is none or (known is some(at) and at >= start)) {
    return known
  }

  found = @text[start..].find_bytes(closer).map(offset => start + offset)
  @searches[closer] = found
  found
}

// Each of the `read_` methods takes where something starts, and returns where to go on.
fn Scanner.read_code(edit self, start: Int) -> Int {
  size = run_size(@text[start..])
  var at = start + size
  while @text[at..].find('`') is some(offset) {
    closer = at + offset
    at = closer + run_size(@text[closer..])
    if at - closer == size {
      _ = @mark(start, at, :hidden)
      _ = @mark(start + size, closer, :fixed)
      @literals.push(BlockRange { start, end: at })
      return at
    }
  }

  @mark(start, start + size, :fixed)
}

fn Scanner.read_angle(edit self, start: Int) -> Int {
  if syntax.comment_closer(@text[start..]) is some(closer)
      and @find(start + 2, closer) is some(at) {
    @literals.push(BlockRange { start, end: at + closer.size })
    return @mark(start, at + closer.size, :hidden)
  }

  if syntax.after_autolink(@text, start) is some(end) {
    _ = @mark(start, end, :hidden)
    _ = @mark(start + 1, end - 1, :fixed)
    @shown_addresses.push(BlockRange { start, end })
    return end
  }

  tag = syntax.tag(@text, start) else return @mark(start, start + 1, :fixed)
  if tag is Tag { name: "a", is_closer: false, href: some(url), .. } and not @is_in_raw_text {
    @links.push(Link { start, end: tag.end, destination: :url(url) })
  }

  if tag.name is "script" | "style" | "textarea" { @is_in_raw_text = not tag.is_closer }
  @html_tags.push(tag)
  @mark(start, tag.end, if tag.name == "br" { :gap } else { :hidden })
}

// Reads `[[name#heading|words]]`.
fn Scanner.read_wiki_link(edit self, opener: Opener) -> Int? {
  start = opener.start + opener.size + 1
  if @text.get(start - 1) != '[' { return none }
  closer = start + (try @text[start..].find_where(byte => byte is '[' | ']' | '\n' | '`'))
  if not @text[closer..].starts_with("]]") { return none }

  name_end = start + @text[start..closer].find_or_end('|')
  name = @text[start..name_end].trim_end_chars("\\").utf8_lossy()  // In a table, it's `\|`.

  // With an address after it, as in `[[1]](url)`, it's an ordinary link.
  if syntax.inline_address(@text, closer + 2) is not none { return none }

  @links.push(Link { start: opener.start, end: closer + 2, destination: :wiki(name) })
  @shown_addresses.push(BlockRange { start, end: name_end })
  _ = @mark(opener.start, closer + 2, :hidden)
  _ = @mark(if name_end < closer { name_end + 1 } else { start }, closer, :fixed)
  closer + 2
}

fn Scanner.read_opener(edit self, opener: Opener) -> Int {
  if @read_wiki_link(opener) is some(end) { return end }
  @brackets.push(opener)
  @mark(opener.start, opener.start + opener.size, :fixed)
}

// Returns the address of the link whose words end at `closer`, if they are a link's.
fn address_after(
  text: [u8],
  opener: Opener,
  closer: Int,
  definitions: Map<Text, Text>,
) -> syntax.Address? {
  if syntax.inline_address(text, closer + 1) is some(address) { return address }
  end = syntax.after_label(text, closer + 1) else closer + 1
  label_start = if end > closer + 3 { closer + 1 } else { opener.start + opener.size - 1 }
  label_end = try syntax.after_label(text, label_start)
  url = try definitions.get(syntax.label_key(text[label_start + 1..label_end - 1]))
  syntax.Address { url, end }
}

fn is_footnote(label: [u8]) -> Bool {
  label.starts_with("^") and not label.any(byte => byte is ' ' | '[')
}

fn Scanner.read_closer(edit self, closer: Int, definitions: Map<Text, Text>) -> Int {
  var end = @mark(closer, closer + 1, :fixed)
  opener = @brackets.pop() else return end
  is_image = opener.size == 2
  can_link = is_image or opener.start >= @last_link_start
  if can_link and address_after(@text, opener, closer, definitions) is some(address) {
    _ = @mark(opener.start, opener.start + opener.size, :hidden)
    end = @mark(closer, address.end, :hidden)
    @links.push(Link { start: opener.start, end, destination: :url(address.url) })
    if not is_image { @last_link_start = opener.start }
  } else if is_footnote(@text[opener.start + opener.size..closer]) {
    _ = @mark(opener.start + opener.size - 1, end, :hidden)
  }

  // Brackets that aren't a link here may be one to another viewer, so they're left alone too. That
  // includes an address with spaces in it.
  if end == closer + 1 and @text.get(end) == '(' { @loose_addresses.push(end) }
  @guarded.push(BlockRange { start: opener.start, end })
  end
}

// Such an address runs to the next `)`. A link's own doesn't count, or adding a link would change
// how the text before it is read.
fn Scanner.guard_loose_addresses(edit self) {
  if @loose_addresses.is_empty() { return }
  link_ends = Set.of(@links.map(link => link.end))
  var closer = 0
  for start in @loose_addresses {
    while closer < start or @text[closer] != ')' or link_ends.has(closer + 1) {
      closer += 1
      if closer == @text.size { return }
    }

    @guarded.push(BlockRange { start, end: closer })
  }
}

fn Scanner.read_run(edit self, start: Int) -> Int {
  run = Run { start, end: start + run_size(@text[start..]) }
  if emphasis.is_plain_text(@text, run) { return run.end }
  @runs.push(run)
  @mark(start, run.end, :fixed)
}

fn Scanner.read_next(edit self, at: Int, definitions: Map<Text, Text>) -> Int {
  match @text[at] {
    '\\' if syntax.is_escape(@text, at) => @mark(@mark(at, at + 1, :hidden), at + 2, :fixed)
    '\\' if @text.get(at + 1) is some('\r' | '\n') => @mark(at, at + 1, :gap)
    '\\' | '|' | '$' => @mark(at, at + 1, :fixed)
    '`' => @read_code(at)
    '<' => @read_angle(at)
    '[' => @read_opener(Opener { start: at, size: 1 })
    '!' if @text.get(at + 1) == '[' => @read_opener(Opener { start: at, size: 2 })
    ']' => @read_closer(at, definitions)
    '*' | '_' | '~' | '=' => @read_run(at)
    else => at + 1
  }
}

// Takes what's still prose in a range out of the linker's reach.
pub fn Inline.fix(edit self, start: Int, end: Int) {
  for edit role in @roles[start..end] {
    if role == :prose { role = :fixed }
  }
}

pub spec fn is_within(role: Role, limit: Role) -> Bool {
  role == :hidden or (limit != :hidden and (role != :prose or limit == :prose))
}

// Hides or fixes each byte whose limit says so.
pub fn Inline.limit(edit self, limits: [Role]) {
  require limits.size == @roles.size
  claim @roles.size == limits.size and every at, role in @roles { is_within(role, limits[at]) }

  for at, limit in limits {
    if limit == :hidden or @roles[at] == :prose { @roles[at] = limit }
  }
}

fn Scanner.finish(take self) -> Inline {
  Inline {
    roles: @roles,
    links: @links,
    html_tags: @html_tags,
    literals: @literals,
    shown_addresses: @shown_addresses,
  }
}

// `definitions` has the address for each label's key.
pub fn scan(text: [u8], definitions: Map<Text, Text>) -> Inline {
  var scanner = Scanner { text, roles: List.filled(text.size, Role.prose) }, at = 0
  while at < text.size { at = scanner.read_next(at, definitions) }

  pairing = emphasis.pair(text, scanner.runs)
  for run in pairing.paired { _ = scanner.mark(run.start, run.end, :hidden) }

  scanner.guard_loose_addresses()
  guarded = replace(edit scanner.guarded, [])
  var found = scanner.finish()
  for position in pairing.bound { found.fix(position, position + 1) }
  ranges.for_each_part(guarded, (start, end) => found.fix(start, end))
  found
}

// Reads a block of HTML, where Markdown's marks mean nothing and there's no prose.
pub fn scan_html(text: [u8]) -> Inline {
  var scanner = Scanner { text, roles: List.filled(text.size, Role.fixed) }, at = 0
  while text[at..].find('<') is some(offset) { at = scanner.read_angle(at + offset) }
  scanner.finish()
}

// Returns the link definitions, and moves each paragraph's start past those that begin it.
fn take_definitions(text: [u8], edit found: List<Block>) -> Map<Text, Text> {
  var definitions = Map<Text, Text>()
  for edit block in found {
    if block.kind != :paragraph { continue }
    while syntax.definition(text[..block.end], block.start) is some(definition) {
      _ = definitions.get_or_insert(definition.label, definition.url)
      block.start = text[..block.end].skip(definition.end, syntax.space)
    }
  }

  definitions
}

// Reads each block, once its link definitions have been taken out of it.
pub fn scan_blocks(edit layout: Layout) -> List<Inline> {
  definitions = take_definitions(layout.unquoted, edit layout.blocks)
  layout.blocks.map(block => {
    source = layout.unquoted[block.start..block.end]
    if block.kind == :html { scan_html(source) } else { scan(source, definitions) }
  })
}
