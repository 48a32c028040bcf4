// Measures the pieces of inline markup. Each function is given the text from the piece's first
// byte on, and returns none if no such piece begins there.
import unicode
import ./addresses
import ./block_syntax { run_length }

pub const letters = ascii_set_where(c => c is 'a'..='z' | 'A'..='Z')
pub const letters_and_digits = ascii_set_where(c => c is 'a'..='z' | 'A'..='Z' | '0'..='9')
const tag_name_bytes = ascii_set_where(c => c is 'a'..='z' | 'A'..='Z' | '0'..='9' | '-')

const citation_numbers = ascii_set("0123456789,;- ")
const citation_key = ascii_set_where(c => c is 'a'..='z' | 'A'..='Z' | '0'..='9' | '_' | '-' | ':')

const script_bytes = ascii_set_where(c => {
  c is 'a'..='z' | 'A'..='Z' | '0'..='9' | '+' | '-' | '.' | ',' | '{' | '}'
})

const max_script_bytes = 12

// Markup isn't followed deeper than this, since each level may cost another pass over the text.
pub const max_nesting = 32

pub data Tag { name: Text, is_closing: Bool, size: Size }

spec fn is_run(text: [u8], start: Int, end: Int) -> Bool {
  0 <= start < end <= text.size
    and (every at in start..end { text[at] == '`' })
    and (start == 0 or text[start - 1] != '`')
    and (end == text.size or text[end] != '`')
}

// As in CommonMark, a run of backticks opens code, and the next run of just as many closes it.
pub spec fn is_code_span(text: [u8], length: Int, size: Int) -> Bool {
  is_run(text, 0, length)
    and size > length
    and is_run(text, size - length, size)
    and every start in 1..size - length { not is_run(text, start, start + length) }
}

pub fn code_span_size(text: [u8]) -> Size? {
  claim every length in 1..text.size {
    every size in 0..text.size + 1 {
      if is_code_span(text, length, size) { result == size }
    }
  }

  length = run_length(text, '`')
  var at = length
  loop {
    invariant length <= at <= text.size and (at == text.size or text[at] != '`')
    invariant every start in 1..at { not is_run(text, start, start + length) }

    at += try text[at..].find('`')
    run = run_length(text[at..], '`')
    at += run
    if run == length { return at }
  }
}

// Measures the code span that begins here, or else the backticks that turn out to open none.
fn backticks_size(text: [u8]) -> Size { code_span_size(text) else run_length(text, '`') }

// Returns where the first of these marks is, leaving out any in code or in an address. Markup that
// opens outside those looks for its closer this way, so that it can't end inside one.
pub fn find_outside_code(text: [u8], marks: [Str]) -> Size? {
  var at = 0
  while at < text.size {
    if marks.any(mark => text[at..].starts_with_no_case_ascii(mark)) { return at }
    at += code_or_address_size(text, at) else 1
  }

  none
}

fn code_or_address_size(text: [u8], at: Size) -> Size? {
  rest = text[at..]
  match rest[0] {
    '`' => backticks_size(rest)
    '\\' => 2  // What's escaped opens nothing and closes nothing.
    ']' => 1 + try addresses.destination_size(rest[1..])
    ':' if rest.starts_with("://") and at > 0 and text[at - 1].is_letter() =>
      addresses.url_size(rest)
    'w' | 'W' if rest.starts_with_no_case_ascii("www.") => addresses.url_size(rest)
    '<' => addresses.autolink_size(rest) else html_code_size(rest) else {
      size = (try tag(rest)).size
      if has_sure_attribute(rest[..size]) { size } else { return none }
    }
    else => none
  }
}

// Counts a mark such as "**", except where it's in code or in an address.
pub fn count_outside_code(text: [u8], mark: Str) -> Size {
  var count = 0, rest = text
  while rest.contains(mark) and find_outside_code(rest, [mark]) is some(start) {
    count += 1
    rest = rest[start + mark.size..]
  }

  count
}

// Follows Pandoc, so that "$5 and $6" is money. So are "US$" and "($)".
pub fn formula_size(text: [u8]) -> Size? {
  if text.starts_with("$$") { return 4 + try find_outside_code(text[2..], ["$$"]) }

  formula = text[1..1 + try find_outside_code(text[1..], ["$"])]
  is_money = formula.trim().size != formula.size
    or formula.first() is some(')' | ']' | ',' | '/')
    or [". ", ".\n", ";", ": "].any(mark => formula.starts_with(mark))
    or ["(", " [", " US", "\nUS", "(US"].any(mark => formula.ends_with(mark))
    or text.get(formula.size + 2) is some('0'..='9')

  if is_money { none } else { formula.size + 2 }
}

// Measures a LaTeX command with its first argument, such as "\cite{ABC}".
pub fn command_size(text: [u8]) -> Size? {
  end = text.skip(1, letters)
  if end == 1 { none } else { end + (braces_size(text[end..]) else 0) }
}

// Measures from `open` to the next `close`, unless another `open` comes first.
pub fn enclosed_size(text: [u8], open: u8, close: u8) -> Size? {
  if text.first() != open { return none }
  end = 1 + try text[1..].find_where(byte => byte == open or byte == close)
  if text[end] == close { end + 1 } else { none }
}

// The same, but a mark in code or in an address doesn't open or close it.
fn enclosed_prose_size(text: [u8], open: Str, close: Str) -> Size? {
  inside = try text.strip_prefix(open)
  end = try find_outside_code(inside, [open, close])
  if inside[end..].starts_with(close) { open.size + end + close.size } else { none }
}

pub fn brackets_size(text: [u8]) -> Size? { enclosed_prose_size(text, "[", "]") }

// A bare URL would run on over its closing brace. So the nearest one counts if it closes a single
// word, as in "\url{http://x.org}", or if there's no other.
pub fn braces_size(text: [u8]) -> Size? {
  nearest = enclosed_size(text, '{', '}')
  if nearest is some(size) and text[..size].find_in(ascii_set(" `<]")) is none { return size }
  enclosed_prose_size(text, "\{", "}") else nearest
}

// Measures a citation or a footnote's mark, such as "[1, 2]", "^3^", "[^a]", "[@ABC20]" or
// "@ABC20".
pub fn citation_size(text: [u8]) -> Size? {
  if text[0] == '@' { return text.skip(1, citation_key) }

  size = try if text[0] == '^' { enclosed_size(text, '^', '^') } else { brackets_size(text) }

  is_numbers = text[1..size - 1].replace("–", "-").trim_chars(citation_numbers).is_empty()
  if is_numbers or text.starts_with("[^") or text.starts_with("[@") { size } else { none }
}

// Measures a subscript or a superscript, such as "~1~", "^+^", "<sub>50</sub>" or "$_1$". Only a
// short one counts, since the same marks are used for ranges and for small print.
pub fn script_size(text: [u8]) -> Size? {
  claim if result is some(size) and text[0] == '~' {
    size <= text.size and every at in 0..size { text[at] != '`' }
  }

  match text[0] {
    '~' | '^' => script_end(text, 1, text[..1])
    '$' if text.get(1) is some('_' | '^') => script_end(text, 2, "$")
    '<' if text.starts_with_no_case_ascii("<sub>") => script_end(text, "<sub>".size, "</sub>")
    else => none
  }
}

fn script_end(text: [u8], start: Size, closer: [u8]) -> Size? {
  length = try text[start..].find_where(byte => byte < 0x80 and not script_bytes.has(byte))
  is_closed = text[start + length..].starts_with_no_case_ascii(closer)
  if is_closed and 1 <= length <= max_script_bytes { start + length + closer.size } else { none }
}

// Measures a LaTeX citation, such as "\citep{ABC20}".
pub fn cite_command_size(text: [u8]) -> Size? {
  if text[..text.skip(1, letters)].contains("cite") { command_size(text) } else { none }
}

// Measures a character reference, such as "&amp;" or "&#8217;".
pub fn entity_size(text: [u8]) -> Size? {
  end = text.skip(if text.starts_with("&#") { 2 } else { 1 }, letters_and_digits)
  if text.get(end) == ';' { end + 1 } else { none }
}

pub fn tag(text: [u8]) -> Tag? {
  is_closing = text.starts_with("</")
  name_start = if is_closing { 2 } else { 1 }
  var at = text.skip(name_start, tag_name_bytes)
  if not (try text.get(name_start)).is_letter()
      or text.get(at) is not some(' ' | '\n' | '/' | '>') {
    return none
  }

  name = text[name_start..at].utf8_lossy().lower_ascii()
  while text.get(at) is some(byte) and byte != '<' {
    // "p<q" is no tag, so the ">" of code or a link after it doesn't close one.
    if byte == '`' or text[at..].starts_with("](") { return none }
    if byte == '>' {
      if not reads_as_tag(text[name_start..at].utf8_lossy()) { return none }
      return Tag { name, is_closing, size: at + 1 }
    }

    if byte is '"' | '\'' and text[..at].trim_end().ends_with("=") {
      at += 1 + try text[at + 1..].find(byte)
    }

    at += 1
  }

  none
}

// Tells what is inside a tag from the prose between the signs of "for T<Tc the DOS, and for T>Tc".
fn reads_as_tag(inside: Str) -> Bool {
  attributes = inside.trim_suffix("/").words().list()[1..].list()

  // An attribute may have no value, as in "<pre wrap>". With no capitals, it hides no abbreviation.
  is_lower_case = not inside.char_list().any(unicode.is_upper) and not inside.ends_with(" ")
  has_sure_attribute(inside) or attributes.all(attribute => attribute.has('=')) or is_lower_case
}

// Looks for an address or a quoted value, which prose doesn't have.
fn has_sure_attribute(text: [u8]) -> Bool {
  tight = text.lower_ascii().replace(" ", "")
  ["=\"", "='", "=“", "href=", "src="].any(mark => tight.contains(mark))
}

// Measures an element such as "<code>…</code>".
pub fn html_code_size(text: [u8]) -> Size? {
  opening = try tag(text)
  is_code = opening.name is "code" | "pre" | "kbd" | "samp" | "tt" | "script" | "style" | "math"
  if is_code and not opening.is_closing { size_through(text, "</{opening.name}>") } else { none }
}

// Measures "<sup>…</sup>", or all the text if it's never closed.
pub fn sup_size(text: [u8]) -> Size {
  if find_outside_code(text, ["</sup>"]) is some(end) { end + "</sup>".size } else { text.size }
}

// Measures a comment or an element up to the end of its closer, or of the text if it has none.
pub fn size_through(text: [u8], closer: Str) -> Size {
  for at in 0..text.size {
    if text[at..].starts_with_no_case_ascii(closer) { return at + closer.size }
  }

  text.size
}
