// Reads the fields at the top of a note: YAML between `---` lines, or TOML between `+++` lines. It
// knows as much of them as a title, aliases and tags need, which is strings and lists of strings.
import ./syntax

// A lone string is one item.
pub data Field { items: List<Text>, is_list: Bool }

pub data FrontMatter {
  // Where the rest of the note starts.
  end: Int,
  // Each key is in lower case, and one in a TOML table is "table.key".
  fields: Map<Text, Field> = Map(),
}

const byte_order_mark = "\u{feff}"
const separators = ascii_set(":=")
const list_ends = ascii_set(",]")
const item_gaps = ascii_set(", \t\r\n")

fn hex(text: [u8], start: Int, size: Int) -> Int? {
  Int(try (try text.slice(start, start + size)).parse_digits(16))
}

// Reads what follows a backslash, and returns its character and its size.
fn escaped_char(text: [u8]) -> (Char, Int)? {
  (c, size) = try text.decode_char(0)
  digits = match c {
    'x' => 2
    'u' => 4
    'U' => 8
    'n' | 'r' | 't' | '_' => return (' ', 1)  // In a name, any space is as good as another.
    else => return (c, size)
  }

  code = hex(text, 1, digits) else return (c, size)
  if code is 0xd800..=0xdbff and hex(text, 7, 4) is some(low) and low is 0xdc00..=0xdfff {
    return (try Char.of(u32(0x10000 + (code - 0xd800) * 0x400 + low - 0xdc00)), 11)
  }

  (try Char.of(u32(code)), 1 + digits)
}

// Splits a quoted string from what follows it.
fn quoted(text: Str) -> (Text, Str)? {
  quote = try text.get(0)
  if quote is not '"' | '\'' { return none }
  var value = "", at = 1
  while text.bytes.decode_char(at) is some((c, size)) {
    at += size
    if c == '\\' and quote == '"' {
      (meant, escape_size) = try escaped_char(text[at..])
      value.push_char(meant)
      at += escape_size
    } else if c != Char(quote) {
      value.push_char(c)
    } else if c == '\'' and text.get(at) == quote {
      value.push_char(c)
      at += 1
    } else {
      return (value, text[at..])
    }
  }

  none
}

fn string(text: Str) -> Text {
  if quoted(text) is some((value, _)) { return value }
  plain = text.lines().map(line => line.cut_text(" # ").0.trim()).join(" ").trim()
  if plain is "~" | "null" { "" } else { plain }
}

// Without a space after it, a # is taken for a tag's.
fn is_comment(text: Str) -> Bool {
  text.starts_with("#") and text.get(1) is none | some(' ' | '\n')
}

// Reads `a, "b, c"]`.
fn bracketed_items(text: Str) -> List<Text> {
  var items = List<Text>(), rest = text.trim_start_chars(item_gaps)
  while not rest.is_empty() and not rest.starts_with("]") {
    if is_comment(rest) {
      rest = (rest.cut('\n').1 else "").trim_start_chars(item_gaps)
    } else if quoted(rest) is some((value, after)) {
      items.push(value)
      rest = after.trim_start_chars(item_gaps)
    } else {
      end = rest.bytes.find_in_or_end(list_ends)
      items.push(string(rest[..end]))
      rest = rest[end..].trim_start_chars(item_gaps)
    }
  }

  items
}

// Reads `- a` and `- b`, each of which may go on for more lines.
fn dashed_items(lines: [Str]) -> List<Text> {
  var items = List<Text>()
  for line in lines {
    if items.is_empty() or line.cut(' ').0 == "-" {
      items.push(line.trim_prefix("-"))
    } else {
      items[items.size - 1].add("\n{line}")
    }
  }

  items.map(item => string(item.trim()))
}

// `lines` are what follows a key, up to the next one.
fn read_field(lines: [Str]) -> Field {
  filled = lines.filter(line => not line.is_empty())
  first = filled.first() else return Field { items: [], is_list: false }
  if lines[0].is_empty() and first.cut(' ').0 == "-" {
    return Field { items: dashed_items(filled), is_list: true }
  }

  is_folded = first is ">" | ">-" | "|" | "|-"
  joined = filled[if is_folded { 1 } else { 0 }..].join("\n")
  inside = joined.strip_prefix("[") else return Field { items: [string(joined)], is_list: false }
  Field { items: bracketed_items(inside), is_list: true }
}

fn fields(text: Str, is_toml: Bool) -> Map<Text, Field> {
  var entries = List<(Text, List<Str>)>(), prefix = ""
  for line in text.lines() {
    if line.trim().starts_with("#") { continue }
    if is_toml and line.trim().starts_with("[") {
      prefix = "{line.cut(']').0.trim().trim_start_chars("[").trim()}."
    } else if line.cut_in(separators) is (key, some(value))
        and key.get(0) is not some(' ' | '\t' | '-') {
      first_line = if is_comment(value.trim()) { "" } else { value.trim() }
      entries.push((prefix + string(key), [first_line]))
    } else if not entries.is_empty() {
      entries[entries.size - 1].1.push(line.trim())
    }
  }

  Map.of(entries, ((key, lines)) => (key.lower_ascii(), read_field(lines)))
}

pub fn parse(source: Str) -> FrontMatter {
  text = syntax.with_line_feeds(source)
  start = if text.starts_with(byte_order_mark) { byte_order_mark.size } else { 0 }
  lines = text[start..].split_inclusive('\n')
  opener = lines.first()?.trim_end() else ""
  if opener is not "---" | "+++" { return FrontMatter { end: start } }

  body_start = start + lines[0].size
  var at = body_start
  for line in lines[1..] {
    if line.trim_end() == opener or (opener == "---" and line.trim_end() == "...") {
      return FrontMatter {
        end: at + line.size,
        fields: fields(text[body_start..at], opener == "+++"),
      }
    }

    at += line.size
  }

  FrontMatter { end: start }
}

// Returns the values of all these keys. One that's no list is split at each of `gaps`.
pub fn FrontMatter.values(self, keys: [Str], gaps: AsciiSet = ascii_set("")) -> List<Text> {
  var found = List<Text>()
  for key in keys {
    field = @fields.get(key) else continue
    for item in field.items {
      if field.is_list {
        found.push(item)
      } else {
        for part in item.split_in(gaps) { found.push(part) }
      }
    }
  }

  found.filter(value => not value.is_blank())
}

test "the ways to write a list" {
  field = each(
    `a: [b, "c, d", 'e''f']`,
    "A:\r\n  - b # why\r\n  # none\r\n  - \"c, d\"\r\n  -\r\n  - e'f",
    "a:\n- b\n- c, d\n- e'f",
    "a: [\n  b,\n  'c, d', e'f\n]",
  )
  expect parse("---\n{field}\nz: y\n---\n").values(["a"]) == ["b", "c, d", "e'f"]
}

test "the ways to write a string" {
  field = each("a: C# in: depth", `a: "C\# in: depth"`, "a: >-\n  C# in:\n  depth")
  expect parse("---\n{field}\n...\n").values(["a"]) == ["C# in: depth"]
  expect parse("+++\na = \"b\"\n+++").values(["a"]) == ["b"]
  expect parse("---\na:\nb: null\nc: []\n---").values(["a", "b", "c"]) == []
}

test "where the rest starts" {
  expect parse("\u{feff}---\na: b\n---\nc").end == 16
  expect parse(each("", "a\n---\nb\n---\n", "---\na: b\n")).end == 0
}

test "a title isn't garbled by an escape, a comment or a later table" {
  text = each(
    "---\ntitle: \"Caf\\xE9\"\n---",
    "---\ntitle: # why\n  - Café\n---",
    "+++\ntitle = 'Café'\n[[resources]]\ntitle = 'Cover photo'\n+++",
  )
  expect parse(text).values(["title"]) == ["Café"]
}

// In these, @ stands for the string.
test "a string is read alike in each spelling, wherever it stands" {
  spelled = each(
    "C# é 🚀",
    "'C# é 🚀'",
    `"C# \xE9 \U0001F680"`,
    `"C\u0023 \u00e9 \uD83D\uDE80"`,
    `"C#\té\n🚀"`,
    "C# é\n    🚀",
    "\"C# é\\\n    \\ 🚀\"",
  )
  field = each(
    "a: [b, @] # c",
    "\"a\": [b, @]",
    "a: # c\n  - b\n  - @",
    "a:\n- b # c\n- @ # d",
    "a: [ # c\n  b, # d, e\n  @\n]",
    "a: # c\n  [b, @]\nz:\n  a: y",
  )
  read = parse("---\n{field.replace("@", spelled)}\n---").values(["a"])
  expect read.map(value => value.words().list().join(" ")) == ["b", "C# é 🚀"]
}

test "a TOML table's keys are its own" {
  header = each("[t]", "[[t]]", "[ t ] # c")
  read = parse("+++\na = [\n  'b # c', # d\n]\n{header}\na = 'e'\n+++")
  expect read.values(["a"]) == ["b # c"] and read.values(["t.a"]) == ["e"]
}
