// Finds what plain Markdown calls prose but a link would break: tags, bare addresses, dollar
// formulas and character references.
import unicode
import ./formulas
import ./inline { Inline, Role }
import ./syntax { space }

const tag_signs = ascii_set("#+")
const after_tag_signs = ascii_set(" \t\r\n.,;:!?)|")

fn is_tag_part(c: Char) -> Bool {
  category = unicode.category(c).label
  is_emoji = category == "So" or c is '\u{200d}' | '\u{1f3fb}'..='\u{1f3ff}'
  c is '_' | '-' | '/' or category[0] is 'L' | 'M' | 'N' or is_emoji
}

// Returns the name in `#name`. A number, as in `#1`, isn't a tag.
fn tag_at(text: Str, at: Int) -> Str? {
  if text.bytes.get(at - 1) is some(before) and not space.has(before) { return none }
  (name, rest) = unicode.split_prefix_where(text[at + 1..], is_tag_part)
  if name.bytes.all(byte => byte.is_digit()) { return none }

  // `#C#` and `#C++` aren't `#C`.
  signs = rest.bytes.span(tag_signs).size
  if rest.get(signs) is some(next) and not after_tag_signs.has(next) { return name }
  text[at + 1..at + 1 + name.size + signs]
}

// Says whether a sign of an address starts at `at`, outside code and links. Its first or last byte
// may be fixed just for being beside an emphasis mark.
fn is_address_sign(text: [u8], roles: [Role], at: Int) -> Bool {
  sign: Str = match text[at] {
    ':' => "://"
    'w' | 'W' => "www."
    'm' | 'M' => "mailto:"
    else => return false
  }

  text[at..].first_items(sign.size).equals_no_case_ascii(sign)
    and roles[at..at + sign.size].has(:prose)
}

pub fn protect_addresses(text: [u8], edit found: Inline) {
  var start = 0
  while start < text.size {
    end = start + text[start..].find_in_or_end(space)
    for at in start..end {
      if is_address_sign(text, found.roles, at) {
        found.fix(start, end)
        break
      }
    }

    start = end + 1
  }
}

// A task's box, a callout's kind or a footnote's label isn't part of the sentence after it.
fn hide_leading_marker(text: [u8], edit found: Inline) {
  end = syntax.after_label(text, 0) else return
  if syntax.starts_footnote(text) { found.roles[end] = :hidden }
  is_marker = (end == 3 and text[1] is ' ' | 'x' | 'X') or text[1] == '!'
  if is_marker and found.roles[0] == :fixed {
    for edit role in found.roles[..end] { role = :hidden }
  }
}

// Protects them all, and returns the tags. `live` is the same block's live text.
pub fn protect(text: Str, live: [u8], edit found: Inline) -> List<Text> {
  protect_addresses(text, edit found)
  for formula in formulas.find_dollars(live).closed { found.fix(formula.start, formula.end) }
  hide_leading_marker(text, edit found)

  var tags = List<Text>()
  for at, byte in text.bytes {
    if found.roles[at] != :prose { continue }
    if byte == '#' and tag_at(text, at) is some(name) {
      tags.push(name)
      found.fix(at, at + 1 + name.size)
    } else if byte == '&' and syntax.reference(text, at) is some(reference) {
      found.fix(at, reference.end)
    }
  }

  tags
}
