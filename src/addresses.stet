// Measures link addresses. As in inline_syntax, the text begins where the address might.
import html
import ./inline_syntax { letters, max_nesting }

// What a scheme, a host, a mailbox or a file's name is made of.
const name_bytes =
  ascii_set_where(c => c is 'a'..='z' | 'A'..='Z' | '0'..='9' | '.' | '_' | '+' | '-' | '%')

// The text begins with an address in parentheses, which has no parentheses, quotes or escapes.
pub spec fn is_plain_destination(text: [u8], size: Int) -> Bool {
  2 <= size <= text.size
    and text[0] == '('
    and text[size - 1] == ')'
    and every at in 1..size - 1 { text[at] is not '(' | ')' | '<' | '"' | '\'' | '\\' }
}

// Measures the `(address "title")` after a link's text. Unlike CommonMark, it allows spaces in the
// address, since file names often have them.
pub fn destination_size(text: [u8]) -> Size? {
  claim every size in 0..text.size + 1 {
    if is_plain_destination(text, size) { result == size }
  }

  if text.first() != '(' { return none }
  var depth = 0, at = 0
  while text.get(at) is some(byte) and depth <= max_nesting {
    invariant every size in 0..text.size + 1 {
      if is_plain_destination(text, size) { 0 <= at < size and depth == min(at, 1) }
    }

    match byte {
      '\\' => at += 1
      '(' => depth += 1
      ')' if depth == 1 => return at + 1
      ')' => depth -= 1
      '<' => at += (inline_syntax.enclosed_size(text[at..], '<', '>') else 1) - 1
      '"' | '\'' if text[at - 1].is_space() => at += (title_size(text[at..]) else 1) - 1
      else => {}
    }

    at += 1
  }

  none
}

fn title_size(text: [u8]) -> Size? {
  var at = 1
  while text.get(at) is some(byte) {
    if byte == text[0] { return at + 1 }
    at += if byte == '\\' { 2 } else { 1 }
  }

  none
}

// Measures "<https://example.org>" or "<ann@example.org>".
pub fn autolink_size(text: [u8]) -> Size? {
  size = try inline_syntax.enclosed_size(text, '<', '>')
  name_end = text.skip(1, name_bytes)
  if name_end > 2 and text[name_end] is ':' | '@' and not text[..size].has(' ') {
    size
  } else {
    none
  }
}

// Measures the run of bytes that has to be looked at to tell whether an address begins here.
pub fn name_size(text: [u8]) -> Size { text.skip(0, name_bytes) }

// Measures an address that has no markup: a URL, a DOI, an e-mail address, a host or a file's name.
pub fn bare_size(text: [u8]) -> Size? {
  claim if result is some(size) {
    size <= text.size and every at in 0..size { text[at] != '`' }
  }

  name = text[..name_size(text)]
  rest = text[name.size..]
  if rest.starts_with("@") and is_mail_host(rest[1..1 + name_size(rest[1..])]) {
    return name.size + 1 + name_size(rest[1..])
  }

  is_url = rest.starts_with("://") or name.starts_with_no_case_ascii("www.")
  has_scheme =
    rest.starts_with(":") and name.lower_ascii().utf8() is some("doi" | "arxiv" | "mailto" | "urn")
  is_doi = name.starts_with("10.") and name.size >= "10.1000".size and rest.starts_with("/")
  if is_url or has_scheme or is_doi { return url_size(text) }

  host = name.trim_end_chars(ascii_set("._"))
  if not has_suffix(host) { return none }
  if rest.get(0) is some('/' | '#' | '?')
      or rest.starts_with(":") and rest.get(1) is some('0'..='9') {
    url_size(text)
  } else {
    host.size
  }
}

fn is_mail_host(name: [u8]) -> Bool {
  name.get(0) is some(first) and letters.has(first) and name.trim_end_chars(".").has('.')
}

// Returns whether the name ends as "example.org" and "README.md" do.
fn has_suffix(name: [u8]) -> Bool {
  name.cut_last('.') is (_, some(suffix))
    and suffix.size >= 2
    and suffix.all(byte => byte is 'a'..='z')
}

// A URL runs to the next space of any kind, or to a bracket that it didn't open.
pub fn url_size(text: [u8]) -> Size {
  var depth = 0
  for at, byte in text {
    match byte {
      '<' | '>' | '"' | '`' | '|' => return at
      '(' | '[' => depth += 1
      ')' | ']' if depth == 0 => return at
      ')' | ']' => depth -= 1
      _ if begins_with_space(text[at..]) => return at
      else => {}
    }
  }

  text.size
}

// The space may be written as a reference, such as "&nbsp;".
fn begins_with_space(text: [u8]) -> Bool {
  if text.starts_with("&") and inline_syntax.entity_size(text) is some(size) {
    return html.unescape(text[..size].utf8_lossy()).char_list() is [c, ..] and c.is_space()
  }

  text.decode_char(0) is some((c, _)) and c.is_space()
}
