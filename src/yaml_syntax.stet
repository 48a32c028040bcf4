// As much of YAML as it takes to find the authors. A value is held as a list of its lines.
import ./block_syntax { expand_tabs, indent }

const key_bytes =
  ascii_set_where(c => c is 'a'..='z' | 'A'..='Z' | '0'..='9' | '_' | '-' | '"' | '\'')

const quotes = ascii_set("\"'")

// Returns the document's lines, without comments and blank lines.
pub fn read(source: Str) -> List<Text> {
  source.lines().map(line => without_comment(expand_tabs(line))).filter(line => not line.is_blank())
}

fn without_comment(line: Str) -> Text {
  if line.starts_with("#") { return "" }
  line[..hide_quoted(line).find_bytes(" #") else line.size]
}

// Returns the text with an "x" for each byte that's in quotes. Only a value's first byte opens
// them, so the apostrophe of "O'Brien" doesn't.
fn hide_quoted(text: Str) -> List<u8> {
  var bytes = List<u8>(), open_quote: u8? = none, previous: u8 = ',', is_escaped = false
  for byte in text.bytes {
    bytes.push(if open_quote is none { byte } else { 'x' })
    if open_quote is some(quote) {
      if byte == quote and not is_escaped { open_quote = none }
      is_escaped = quote == '"' and byte == '\\' and not is_escaped
    } else if quotes.has(byte) and previous is '[' | '{' | ',' | ':' | '\'' {
      open_quote = byte
    }

    if byte is not ' ' | '-' { previous = byte }
  }

  bytes
}

pub fn is_item(line: Str) -> Bool { line.trim().bytes is ['-'] | ['-', ' ', ..] }

// Returns the key and the rest of a line such as "name: Li Wei".
pub fn key_of(line: Str) -> (Str, Str)? {
  text = line.trim()
  end = text.skip(0, key_bytes)
  (text[..end].trim_chars(quotes), try text[end..].trim_start().strip_prefix(":"))
}

// Splits a list into its items, or a mapping into its fields, each with the lines under it.
fn entries(value: [Text]) -> List<List<Text>> {
  var found = List<List<Text>>(), margin = 0, is_in_item = false
  for line in value {
    // A field's list needn't be indented.
    is_under = indent(line) > margin or is_item(line) and not is_in_item
    if is_under and edit found.last() is some(entry) {
      entry.push(line)
    } else {
      found.push([line])
      margin = indent(line)
      is_in_item = is_item(line)
    }
  }

  found
}

// Returns the value of each of a mapping's own fields that has this key, in any case. Its first
// line is what follows the colon, which may be blank.
pub fn values_of(mapping: [Text], wanted: Str) -> List<List<Text>> {
  entries(mapping).filter_map(field => {
    (key, rest) = try key_of(field[0])
    if not key.equals_no_case_ascii(wanted) { return none }
    var value: List<Text> = [rest]
    value.extend(field[1..])
    value
  })
}

// Returns the value of each item in a list with dashes.
pub fn items(list: [Text]) -> List<List<Text>> {
  var found = entries(list).filter(item => is_item(item[0]))
  for edit item in found {
    dash = indent(item[0])
    item[0].replace_range(dash, dash + 1, " ")
    item.retain(line => not line.is_blank())
  }

  found
}

// Returns what the commas separate in "[a, b]" or "{a: 1, b: [2, 3]}".
pub fn bracketed_entries(value: [Text]) -> List<Text> {
  text = value.join(" ")
  var found = List<Text>(), start = 0, depth = 0
  for at, byte in hide_quoted(text) {
    if byte is '[' | '{' { depth += 1 }
    if depth <= 1 and byte is '[' | '{' | ',' | ']' | '}' {
      found.push(text[start..at].trim())
      start = at + 1
    }

    if byte is ']' | '}' { depth -= 1 }
  }

  found.push(text[start..].trim())
  found.filter(entry => not entry.is_empty())
}
