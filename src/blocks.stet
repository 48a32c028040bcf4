// Reads a Markdown document's blocks, mostly as CommonMark does. Quotes and lists leave only their
// contents, and code leaves no text at all.
import ./block_syntax as syntax
import ./inline_syntax { count_outside_code, max_nesting }

pub type Kind = paragraph | footnote | heading(level: Int) | table | rule | code | front_matter

// The text still has its inline markup, and has a line break wherever the document does.
pub data Block { kind: Kind, line: Int, text: Text = "" }

pub data Document {
  blocks: List<Block>,
  unclosed_line: Int?,  // Code or a comment that opens here hides the rest of the document.
}

// A paragraph that's longer than this is no link definition, which saves rescanning it.
const max_definition_lines = 10

type Container = quote | item(indent: Size) | footnote

// What the previous line leaves open for the next one.
type Open = nothing | paragraph | table | fence(syntax.Fence) | verbatim(closer: Text)

type Reader {
  blocks: List<Block> = [],
  containers: List<Container> = [],
  open: Open = :nothing,
  line: Int = 0,
  opening_line: Int = 0,         // This is where the latest fence or verbatim text began.
  definition_line: Int? = none,  // This is where the latest link definition ended.
  formula_marks: Size = 0,       // This counts each "$$" in the last block that isn't in code.
}

pub fn read(source: Str) -> Document {
  lines = source.lines()
  var reader = Reader {}
  if front_matter_end(lines) is some(end) {
    reader.blocks.push(Block { kind: :front_matter, line: 2, text: lines[1..end].join("\n") })
    reader.line = end + 1
  }

  for line in lines[reader.line..] { reader.read_line(syntax.expand_tabs(line)) }
  is_unclosed = reader.open is :fence(_) | :verbatim(_)
  Document {
    blocks: take reader.blocks,
    unclosed_line: if is_unclosed { reader.opening_line } else { none },
  }
}

// Returns the index of the line that closes the YAML at the top of the document.
fn front_matter_end(lines: [Str]) -> Int? {
  [first, second, ..] = lines else return none
  if first.trim_end() != "---" or not second.has(':') and not second.starts_with("#") {
    return none
  }

  1 + try lines[1..].find_where(line => line.trim_end() is "---" | "...")
}

// Returns the rest of a line that goes on inside this container.
fn Container.strip(self, line: Str) -> Str? {
  from line

  width = match self {
    :quote => return if syntax.indent(line) < 4 {
      line.trim_start().strip_prefix(">")?.trim_prefix(" ")
    } else {
      none
    }
    :item(indent) => indent
    :footnote => 4
  }

  if line.is_blank() { "" } else if syntax.indent(line) >= width { line[width..] } else { none }
}

// Returns the container that begins on this line, and the rest of the line.
fn new_container(line: Str, interrupts_paragraph: Bool) -> (Container, Str)? {
  indent = syntax.indent(line)
  if indent >= 4 { return none }

  text = line[indent..]
  if Container.quote.strip(line) is some(rest) { return (:quote, rest) }
  if syntax.footnote_text(text) is some(rest) { return (:footnote, rest) }
  width = try syntax.list_item_width(text, interrupts_paragraph)
  (:item(indent + width), text[min(width, text.size)..])
}

// What's left of a line inside the first `depth` containers, if it goes on in them all.
spec fn inside(containers: [Container], depth: Int, line: Str) -> Str? {
  require line.size <= Size.max_items()
  claim if result is some(rest) { rest.size <= line.size }

  if depth <= 0 or depth > containers.size { return line }
  containers[depth - 1].strip(try inside(containers, depth - 1, line))
}

fn Reader.read_line(edit self, line: Str) {
  // A line in a fence adds nothing to the document, and only a closing fence ends the code.
  claim if old @open is :fence(fence)
      and inside(old @containers, (old @containers).size, line) is some(code) {
    @blocks == old @blocks
      and @containers == old @containers
      and (@open == old @open or fence.is_closed_by(code))
  }

  // A closing fence does end it, so code can't hide the rest of the manuscript.
  claim if old @open is :fence(fence)
      and inside(old @containers, (old @containers).size, line) is some(code)
      and fence.is_matched_by(code)
      and not code.starts_with("    ") {
    @open is :nothing
  }

  @line += 1
  if @open is :paragraph and syntax.is_closed_html(@last_block().text) { @open = :nothing }

  var rest = line, depth = 0
  while depth < @containers.size and @containers[depth].strip(rest) is some(inner) {
    invariant 0 <= depth <= @containers.size and inside(@containers, depth, line) == rest

    rest = inner
    depth += 1
  }

  if depth == @containers.size and @continue_hidden_text(rest) { return }
  while depth < max_nesting
      and new_container(rest, @open is :paragraph and depth == @containers.size)
        is some((container, inner)) {
    @containers.truncate(depth)
    @containers.push(container)
    @open = :nothing
    rest = inner
    depth += 1
  }

  if depth < @containers.size {
    // A paragraph's later lines may leave out the markers of its containers.
    if @open is :paragraph and not ends_paragraph(rest) { return @add_prose(rest.trim()) }
    @containers.truncate(depth)
    @open = :nothing
  }

  @read_leaf(rest)
}

// Returns whether the line belongs to the code or comment that's open.
fn Reader.continue_hidden_text(edit self, line: Str) -> Bool {
  match @open {
    :fence(fence) => if fence.is_closed_by(line) { @open = :nothing }
    :verbatim(closer) => {
      if line.lower_ascii().contains(closer) { @open = :paragraph }
      @extend_block(line)
    }
    :nothing | :paragraph | :table => return false
  }

  true
}

fn ends_paragraph(line: Str) -> Bool {
  text = line.trim()
  text.is_empty()
    or syntax.indent(line) < 4
      and (syntax.is_rule(text)
        or syntax.heading(text) is not none
        or syntax.opening_fence(text) is not none)
}

spec fn adds_code(before: [Block], after: [Block]) -> Bool {
  after.size == before.size + 1
    and after[..before.size] == before
    and after[before.size].kind is :code
    and after[before.size].text.is_empty()
}

// Reads what's left of a line inside its containers.
fn Reader.read_leaf(edit self, line: Str) {
  // A line of indented code, or one that opens a fence, leaves a block with no text.
  claim if line.starts_with("    ") and not line.trim().is_empty() and old @open is not :paragraph {
    adds_code(old @blocks, @blocks)
  }

  claim if line.starts_with("~~~") or line.starts_with("```") and not line[3..].has('`') {
    adds_code(old @blocks, @blocks) and @open is :fence(_)
  }

  text = line.trim()
  in_paragraph = @open is :paragraph
  if text.is_empty() {
    @open = :nothing
  } else if syntax.indent(line) >= 4 {
    if in_paragraph { @add_prose(text) } else { @start(:code) }
  } else if syntax.opening_fence(text) is some(fence) {
    @start(:code, then: :fence(fence))
    @opening_line = @line
  } else if syntax.heading(text) is some((level, title)) {
    @start(:heading(level), title)
  } else if in_paragraph and syntax.underline_level(text) is some(level) {
    @last_block().kind = :heading(level)
    @open = :nothing
  } else if syntax.is_rule(text) {
    @start(:rule)
  } else if in_paragraph and syntax.is_table_divider(text) {
    @start_table()
  } else if @open is :table and text.has('|') {
    @extend_block(text)
  } else if syntax.is_link_definition(text) {
    @end_link_definition()
  } else {
    @add_prose(text)
  }
}

fn Reader.add_prose(edit self, text: Str) {
  closer = syntax.verbatim_end(text)
  ends_formula = closer == "$$" and @open is :paragraph and @formula_marks % 2 == 1
  if @open is :paragraph {
    @extend_block(text)
  } else {
    @start(if @containers.has(:footnote) { :footnote } else { :paragraph }, text, then: :paragraph)
  }

  if @paragraph_is_link_definition() {
    _ = @blocks.pop()
    @end_link_definition()
  } else if closer is some(end) and not ends_formula {
    @open = :verbatim(end)
    @opening_line = @line
  }
}

// A link definition that wraps is taken for a paragraph until its last line. So is the title of one
// that ended on the line before.
fn Reader.paragraph_is_link_definition(self) -> Bool {
  paragraph = @last_block()
  @line - paragraph.line < max_definition_lines
    and (syntax.is_link_definition(paragraph.text)
      or @definition_line == paragraph.line - 1 and syntax.can_follow_address(paragraph.text))
}

fn Reader.end_link_definition(edit self) {
  @definition_line = @line
  @open = :nothing
}

// The open paragraph's last line turns out to be a table's header.
fn Reader.start_table(edit self) {
  paragraph = @blocks.pop() else panic("a paragraph is open")
  (before, last_line) = paragraph.text.cut_last('\n')
  if last_line is not none {
    @blocks.push(Block { kind: paragraph.kind, line: paragraph.line, text: before })
  }

  @blocks.push(Block { kind: :table, line: @line - 1, text: (last_line else before) + "\n" })
  @open = :table
}

fn Reader.start(edit self, kind: Kind, text: Str = "", take then: Open = :nothing) {
  @blocks.push(Block { kind, line: @line, text })
  @formula_marks = count_outside_code(text, "$$")
  @open = then
}

fn Reader.extend_block(edit self, text: Str) {
  @last_block().text += "\n" + text
  @formula_marks += count_outside_code(text, "$$")
}

fn Reader.last_block(self) -> edit Block { @blocks.last() else panic("a block is open") }
