// Reads the fiddly pieces of Markdown: a link's address, a link definition and an HTML tag. Each
// function takes the text and where the piece would start, and returns none if it isn't there.
import html
import unicode

pub data Address { url: Text, end: Int }
pub data Definition { label: Text, url: Text, end: Int }

// `name` is in lower case.
pub data Tag { name: Text, is_closer: Bool, href: Text? = none, end: Int }

// A character reference, such as `&amp;` or `&#38;`, and the text that it stands for.
pub data Reference { text: Text, end: Int }

pub const space = ascii_set(" \t\r\n")
pub const punctuation = ascii_set_where(c => c is '!'..='/' | ':'..='@' | '['..='`' | '{'..='~')

const space_before_line_feed = ascii_set(" \t\r")
const name_part = ascii_set_where(c => c.is_letter() or c.is_digit() or c is '-' | '_' | ':' | '.')
const reference_part = ascii_set_where(c => c.is_letter() or c.is_digit() or c == '#')
const value_part = ascii_set_where(c => c > ' ' and c is not '"' | '\'' | '=' | '<' | '>' | '`')

// A lone CR ends a line too. This puts an LF in its place, so that positions stay the same.
pub fn with_line_feeds(text: Str) -> Text {
  if not text.has('\r') { return text }
  text.split_text("\r\n").map(part => part.replace("\r", "\n")).join("\r\n")
}

// Returns how many times the first byte is repeated at the start.
pub fn run_size(text: [u8]) -> Int { text.find_where(byte => byte != text[0]) else text.size }

pub fn is_escape(text: [u8], at: Int) -> Bool {
  text[at] == '\\' and text.get(at + 1) is some(next) and punctuation.has(next)
}

pub fn unescaped(text: [u8]) -> Text {
  var plain = List<u8>(), at = 0
  while at < text.size {
    if is_escape(text, at) { at += 1 }
    plain.push(text[at])
    at += 1
  }

  plain.utf8_lossy()
}

pub fn reference(text: [u8], start: Int) -> Reference? {
  if text.get(start) != '&' { return none }
  end = text.skip(start + 1, reference_part)
  if text.get(end) != ';' { return none }
  name = text[start + 1..end].utf8_lossy()
  if not name.starts_with("#") {
    return Reference { text: try html.entity(name), end: end + 1 }
  }

  decoded = html.unescape("&{name};")
  if decoded.char_count() == 1 { Reference { text: decoded, end: end + 1 } } else { none }
}

// Undoes an address's escapes and character references.
fn decoded_url(text: [u8]) -> Text {
  var plain = List<u8>(), at = 0
  while at < text.size {
    if reference(text, at) is some(found) {
      plain.extend(found.text)
      at = found.end
    } else {
      if is_escape(text, at) { at += 1 }
      plain.push(text[at])
      at += 1
    }
  }

  plain.utf8_lossy()
}

// Returns the position after the `closer` that matches the opening byte at `start`. They don't
// nest.
fn after_pair(text: [u8], start: Int, closer: u8) -> Int? {
  var at = start + 1
  while text.get(at) is some(byte) {
    if byte == closer { return at + 1 }
    if byte == text[start] { return none }
    at += if is_escape(text, at) { 2 } else { 1 }
  }

  none
}

fn address(text: [u8], start: Int) -> Address? {
  if text.get(start) == '<' {
    end = try after_pair(text, start, '>')
    if text[start..end].has('\n') { return none }
    return Address { url: decoded_url(text[start + 1..end - 1]), end }
  }

  var at = start, depth = 0
  while text.get(at) is some(byte) and byte > ' ' and (byte != ')' or depth > 0) {
    if byte == '(' { depth += 1 } else if byte == ')' { depth -= 1 }
    if depth > 32 { return none }  // As in CommonMark's own parser, which this keeps linear.
    at += if is_escape(text, at) { 2 } else { 1 }
  }

  if depth > 0 { return none }
  Address { url: decoded_url(text[start..at]), end: at }
}

// Returns the position after the quoted title that follows an address.
fn after_title(text: [u8], address_end: Int) -> Int? {
  start = text.skip(address_end, space)
  opener = try text.get(start)
  if start == address_end or opener is not '"' | '\'' | '(' { return none }
  after_pair(text, start, if opener == '(' { ')' } else { opener })
}

// Reads `(url "title")`.
pub fn inline_address(text: [u8], start: Int) -> Address? {
  if text.get(start) != '(' { return none }
  found = try address(text, text.skip(start + 1, space))
  closer = text.skip(after_title(text, found.end) else found.end, space)
  if text.get(closer) != ')' { return none }
  Address { url: found.url, end: closer + 1 }
}

// Returns the position after `[label]`.
pub fn after_label(text: [u8], start: Int) -> Int? {
  if text.get(start) == '[' { after_pair(text, start, ']') } else { none }
}

// Labels that differ only in case or spacing name the same definition.
pub fn label_key(label: [u8]) -> Text {
  unicode.name_key(label.utf8_lossy().words().list().join(" "))
}

fn line_end(text: [u8], start: Int) -> Int? {
  end = text.skip(start, space_before_line_feed)
  if text.get(end) is none | some('\n') { end } else { none }
}

// Says whether the text begins with `[^label]:`.
pub fn starts_footnote(text: [u8]) -> Bool {
  label = text.strip_prefix("[^") else return false
  label[label.skip(0, name_part)..].starts_with("]:")
}

// Reads `[label]: url "title"`. A footnote looks the same, but its text is prose.
pub fn definition(text: [u8], start: Int) -> Definition? {
  colon = try after_label(text, start)
  if text.get(colon) != ':' or text[start + 1] == '^' { return none }
  url_start = text.skip(colon + 1, space)
  found = try address(text, url_start)
  label = label_key(text[start + 1..colon - 1])
  if found.end == url_start or label.is_empty() { return none }

  titled_end = if after_title(text, found.end) is some(at) { line_end(text, at) } else { none }
  Definition { label, url: found.url, end: try (titled_end else line_end(text, found.end)) }
}

// Returns the position after any definitions that start here.
pub fn after_definitions(text: [u8], start: Int) -> Int {
  var at = start
  while definition(text, at) is some(found) { at = text.skip(found.end, space) }
  at
}

// Returns the position after `<scheme:address>` or `<name@host>`.
pub fn after_autolink(text: [u8], start: Int) -> Int? {
  rest = text[start + 1..]
  inside = rest[..try rest.find_where(byte => byte <= ' ' or byte is '<' | '>')]
  is_url = inside.span(name_part).has(':') and inside[0].is_letter()
  is_mail = inside.has('@') and not inside.has('`')
  if rest[inside.size] == '>' and (is_url or is_mail) { start + inside.size + 2 } else { none }
}

// If the text starts with a comment, a declaration or the like, returns what will end it.
pub fn comment_closer(text: [u8]) -> Text? {
  if text.starts_with("<!--") { return "-->" }
  if text.starts_with("<![CDATA[") { return "]]>" }
  if text.starts_with("<?") { return "?>" }
  if text.starts_with("<!") and text.get(2) is some(next) and next.is_letter() { ">" } else { none }
}

// Reads `<name attribute="value">` or `</name>`.
pub fn tag(text: [u8], start: Int) -> Tag? {
  is_closer = text.get(start + 1) == '/'
  name_start = if is_closer { start + 2 } else { start + 1 }
  if not (try text.get(name_start)).is_letter() { return none }
  var at = text.skip(name_start, name_part), href: Text? = none
  name = text[name_start..at].lower_ascii().utf8_lossy()
  loop {
    at = text.skip(at, space)
    if text[at..].starts_with("/>") { at += 1 }
    if text[at..].starts_with(">") { return Tag { name, is_closer, href, end: at + 1 } }
    if not name_part.has(try text.get(at)) { return none }

    attribute = text[at..].span(name_part)
    at = text.skip(at + attribute.size, space)
    if text.get(at) == '=' {
      at = text.skip(at + 1, space)
      is_quoted = text.get(at) is some('"' | '\'')
      value: [u8] = if is_quoted {
        text[at + 1..][..try text[at + 1..].find(text[at])]
      } else {
        text[at..].span(value_part)
      }

      at += value.size + (if is_quoted { 2 } else { 0 })
      if href is none and attribute.equals_no_case_ascii("href") { href = decoded_url(value) }
    }
  }
}

test "a link's address" {
  expect inline_address("(a(1).md) b", 0) == Address { url: "a(1).md", end: 9 }
  expect inline_address(`( <a b.md> "t)" )`, 0) == Address { url: "a b.md", end: 17 }
  expect inline_address(`(a\).md)`, 0)?.url == "a).md"
  expect inline_address(each("(a b.md)", "(a", "a)", "(<a)"), 0) is none
}

test "a definition" {
  expect definition("[My  Note]:\n a.md 'title'\nb", 0)
    == Definition { label: "my note", url: "a.md", end: 25 }
  expect definition(each("[a]: b c", "[^1]: a", "[a]:", "[]: a", "[a] b"), 0) is none
}

test "tags and autolinks" {
  expect tag(`<A href="x>y" b c=d> e`, 0)
    == Tag { name: "a", is_closer: false, href: "x>y", end: 20 }
  expect tag(each("<3>", "<a, b>", "<a b='>", "<"), 0) is none
  expect after_autolink("<https://a.example> b", 0) == 19
  expect after_autolink(each("<b>", "<a: b>", "<>"), 0) is none
}
