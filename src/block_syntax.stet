// What the start of a line means in Markdown. Tabs have been expanded before these are called.
import ./inline_syntax

const digits = ascii_set("0123456789")

// Each of these opens code, a comment or a formula, in which blank lines and markers mean nothing.
const verbatim_pairs: List<(Text, Text)> = [
  ("<!--", "-->"),
  ("<pre", "</pre>"),
  ("<code", "</code>"),
  ("<script", "</script>"),
  ("<style", "</style>"),
  ("$$", "$$"),
]

pub data Fence { marker: u8, length: Size }

pub fn expand_tabs(line: Str) -> Text {
  var expanded = ""
  for index, piece in line.split('\t').list() {
    if index > 0 { expanded += " ".repeat(4 - expanded.size % 4) }
    expanded += piece
  }

  expanded
}

pub fn indent(line: Str) -> Size { line.skip(0, " ") }

pub fn run_length(text: [u8], marker: u8) -> Size {
  text.find_where(byte => byte != marker) else text.size
}

pub fn opening_fence(text: Str) -> Fence? {
  marker = try text.get(0)
  if marker is not '`' | '~' { return none }
  length = run_length(text, marker)
  if length < 3 or marker == '`' and text[length..].has('`') { return none }
  Fence { marker, length }
}

// The line is a long enough row of the fence's own marks.
pub spec fn Fence.is_matched_by(self, line: Str) -> Bool {
  line.trim().size >= @length and every byte in line.trim() { byte == @marker }
}

pub fn Fence.is_closed_by(self, line: Str) -> Bool {
  claim if result { @is_matched_by(line) }
  claim if @is_matched_by(line) and not line.starts_with("    ") { result }

  text = line.trim()
  indent(line) < 4 and text.size >= @length and run_length(text, @marker) == text.size
}

// If the line opens something verbatim that goes on past its end, returns what will close it.
// Other tags may come first, as in "<div><code>", and anything may come before a <pre>.
pub fn verbatim_end(line: Str) -> Text? {
  leading_verbatim_end(line) else leading_verbatim_end(line[try pre_start(line)..])
}

// Finds a <pre> that's in no code, address or comment. With an odd backtick, it may be in code that
// wraps.
fn pre_start(line: Str) -> Size? {
  if not line.has('<') or line.count("`") % 2 == 1 { return none }
  start = try inline_syntax.find_outside_code(line, ["<pre", "<!--"])
  if (try inline_syntax.tag(line[start..])).name == "pre" { start } else { none }
}

fn leading_verbatim_end(line: Str) -> Text? {
  var text = line
  while text.starts_with("<") and verbatim_pair(text) is none {
    text = text[(try inline_syntax.tag(text)).size..].trim_start()
  }

  (opener, closer) = try verbatim_pair(text)
  rest = text[opener.size..]
  is_longer_tag = closer.starts_with("</") and rest.get(0) is some(next) and next is not ' ' | '>'
  if is_longer_tag or rest.lower_ascii().contains(closer) { none } else { closer }
}

fn verbatim_pair(text: Str) -> (Text, Text)? {
  verbatim_pairs.first_where(pair => text.starts_with_no_case_ascii(pair.0))
}

// Returns whether a block is a finished comment or <pre>, which the next line doesn't continue.
pub fn is_closed_html(text: Str) -> Bool {
  text.starts_with("<!--") and text.ends_with("-->")
    or text.starts_with_no_case_ascii("<pre") and text.ends_with_no_case_ascii("</pre>")
}

// Returns the level and title of a heading such as "## Methods".
pub fn heading(text: Str) -> (Int, Str)? {
  level = run_length(text, '#')
  if level is not 1..=6 or text.get(level) is not none | some(' ') { return none }
  (level, text[level..].trim())
}

// Returns the level of the heading that this line underlines.
pub fn underline_level(text: Str) -> Int? {
  if text.trim().trim_chars("=").is_empty() { return 1 }
  if text.trim().trim_chars("-").is_empty() { 2 } else { none }
}

pub fn is_rule(text: Str) -> Bool {
  marker = text.get(0) else return false
  marker is '-' | '*' | '_'
    and text.bytes.all(byte => byte == marker or byte == ' ')
    and text.bytes.count(byte => byte == marker) >= 3
}

// Returns whether this is the line under a table's header, such as "|---|:-:|".
pub fn is_table_divider(text: Str) -> Bool {
  text.trim_chars(ascii_set("|-: ")).is_empty() and text.has('|') and text.has('-')
}

// Returns how far a list item's text is from the start of its marker.
pub fn list_item_width(text: Str, interrupts_paragraph: Bool) -> Size? {
  number_end = text.skip(0, digits)
  marker = try text.get(number_end)
  is_marker = if number_end == 0 {
    marker is '-' | '+' | '*'
  } else {
    number_end <= 9 and marker is '.' | ')'
  }

  if not is_marker or is_rule(text) { return none }

  rest = text[number_end + 1..]
  if not rest.is_empty() and indent(rest) == 0 { return none }

  // A sentence that wraps before "2020." doesn't start a list.
  if interrupts_paragraph and (rest.is_blank() or text[..number_end] is not "" | "1") {
    return none
  }

  // More than four spaces start indented code inside the item.
  number_end + 1 + if rest.is_blank() or indent(rest) > 4 { 1 } else { indent(rest) }
}

// Returns the text after a footnote's "[^label]:".
pub fn footnote_text(text: Str) -> Str? {
  (_, rest) = (try text.strip_prefix("[^")).cut(']')
  (try (try rest).strip_prefix(":")).trim_start()
}

// Returns whether the text is `[label]: address "title"`. It may have line breaks, and no title.
pub fn is_link_definition(text: Str) -> Bool {
  label_size = inline_syntax.brackets_size(text) else return false
  target = (text[label_size..].strip_prefix(":") else return false).trim()
  (_, rest) = target.replace("\n", " ").cut(if target.starts_with("<") { '>' } else { ' ' })
  not target.is_empty() and can_follow_address(rest else "")
}

// Accepts a link definition's title, Pandoc's attributes, both or neither.
pub fn can_follow_address(text: Str) -> Bool {
  var title = text.trim()
  if title.ends_with("}") and title.cut_last('{') is (before, some(_)) { title = before.trim() }
  title.is_empty()
    or title.size >= 2
      and (title[0], title[title.size - 1]) is ('"', '"') | ('\'', '\'') | ('(', ')')
}
