// Turns blocks into the parts that sections are made of. A part has no markup, and is never split
// between two sections.
import ./block_syntax
import ./blocks { Block }
import ./caption_labels { CaptionLabel }
import ./headings { Topic }
import ./inline
import ./inline_syntax
import ./keys
import ./keywords
import ./label_syntax
import ./paragraph_labels
import ./sentences
import ./words { Words }

// A line that's all bold serves as a heading below Markdown's six.
pub const bold_heading_level = 7

pub type Kind =
  | paragraph
  | abstract_label  // This is the "Abstract:" that begins a paragraph.
  | footnote
  | heading(level: Int)
  | table
  | picture  // Its text is its description.
  | rule
  | code

pub data Part {
  kind: Kind,
  line: Int,
  text: Text = "",  // This leaves out the label.
  topic: Topic = :other,
  label: CaptionLabel? = none,
  extent: inline.Extent = :whole,
}

pub fn Part.is_blank(self) -> Bool { @label is none and @text.is_blank() }

pub fn Part.last_line(self) -> Int { @line + @text.trim_end().count("\n") }

pub fn Part.is_heading_of(self, topic: Topic) -> Bool { @kind is :heading(_) and @topic == topic }

pub fn Part.holds_key(self) -> Bool {
  @kind is :paragraph and not keys.find(Words(@text, @line)).is_empty()
}

pub fn render(block: Block) -> inline.Rendered {
  if block.kind is :table { inline.render_rows(block.text) } else { inline.render(block.text) }
}

// Returns the block's parts in the order of their lines.
pub fn of_block(block: Block) -> List<Part> {
  claim if block.kind is :code and block.text.is_empty() {
    every part in result { part.text.is_empty() }
  }

  var rendered = render(block)
  may_have_label = block.kind is :paragraph | :footnote
  topic: Topic = if may_have_label {
    paragraph_labels.topic(block.text, rendered.text)
  } else {
    :other
  }

  is_heading = block.kind is :paragraph and is_bold_heading(block.text, topic)
  if may_have_label and not is_heading {
    rendered = keywords.remove(block.text, rendered, is_labeled: topic is :keywords)
  }

  line = block.line
  text = rendered.text
  var parts: List<Part> = match block.kind {
    :front_matter => return if front_matter_abstract(block) is some(abstract) {
      of_block(abstract).filter(part => part.kind is not :abstract_label)
    } else {
      []
    }
    :heading(level) => [heading(level, line, text)]
    :paragraph if is_heading => [heading(bold_heading_level, line, text)]
    :paragraph => paragraphs(line, text, topic)
    :footnote => [Part { kind: :footnote, line, text }]
    :table => [Part { kind: :table, line, text }]
    :rule => [Part { kind: :rule, line }]
    :code => [Part { kind: :code, line }]
  }

  // Without this step, the claim takes a long search.
  prove if block.kind is :code and block.text.is_empty() {
    rendered.descriptions.is_empty() and every part in parts { part.text.is_empty() }
  }

  for description in rendered.descriptions {
    picture = labeled(:picture, line + description.lines_before, description.text)
    parts.push(Part { ..picture, extent: description.extent })
  }

  // The end of an HTML caption comes before whatever else is on its line.
  parts.sort_by(part => (part.line, part.extent is not :end))
  parts
}

fn heading(level: Int, line: Int, text: Str) -> Part {
  var part = Part { ..labeled(:heading(level), line, text), topic: headings.topic(text) }
  if part.topic is :abstract | :summary { part.text = headings.lower_before_remark(part.text) }
  part
}

// Makes a part that may begin with a caption's label.
fn labeled(kind: Kind, line: Int, text: Str) -> Part {
  prose = label_syntax.skip_spaces(text.trim_start())
  label = caption_labels.read(prose)
  skipped_lines = text[..text.size - prose.size].count("\n")
  Part { kind, line: line + skipped_lines, text: prose[(label?.text.size else 0)..], label }
}

// Splits a paragraph before each caption that begins a line after a full stop or a picture.
fn paragraphs(first_line: Int, text: Str, topic: Topic) -> List<Part> {
  var parts = List<Part>(), start = 0, start_line = first_line, end = 0
  for index, line in text.split_inclusive('\n') {
    end += line.size
    is_break = line.is_blank() or sentences.ends_with_full_stop(line)
    if end == text.size
        or is_break and caption_labels.read(label_syntax.skip_spaces(text[end..])) is not none {
      if not text[start..end].is_blank() {
        part = Part { ..labeled(:paragraph, start_line, text[start..end]), topic }
        if topic is :abstract and start == 0 {
          parts += split_off_label(part)
        } else {
          parts.push(part)
        }
      }

      start = end
      start_line = first_line + index + 1
    }
  }

  parts
}

// Parts an abstract's label, which is read as a heading is, from any text in its paragraph.
fn split_off_label(abstract: Part) -> List<Part> {
  text = paragraph_labels.after_abstract_label(abstract.text)
  written = abstract.text[..abstract.text.size - text.size]
  label = Part { ..abstract, kind: :abstract_label, text: headings.lower_before_remark(written) }
  if text.is_empty() { return [label] }
  [label, Part { ..abstract, line: abstract.line + written.count("\n"), text }]
}

// Accepts a line that's all bold. "**Keywords:**" is a heading, but "**Keywords: CPU**" is
// keywords, and "**Abstract: We…**" is an abstract.
fn is_bold_heading(markdown: Str, run_in: Topic) -> Bool {
  mark = if markdown.starts_with("_") { "__" } else { "**" }
  inside = markdown.strip_prefix(mark)?.strip_suffix(mark) else return false
  if paragraph_labels.after_keywords_label(inside) is some(list) and not list.is_empty() {
    return false
  }

  if run_in is :abstract and headings.topic(inside) is :other { return false }
  not inside.has('\n') and inline_syntax.count_outside_code(inside, mark) == 0
}

// Returns YAML's "abstract:" and the lines under it, which read as a paragraph with that label.
fn front_matter_abstract(front_matter: Block) -> Block? {
  lines = front_matter.text.lines()
  start = try lines.find_where(line => line.starts_with_no_case_ascii("abstract:"))
  rest = lines[start + 1..]
  size =
    1 + (rest.find_where(line => not line.is_blank() and not line[0].is_space()) else rest.size)
  Block {
    kind: :paragraph,
    line: front_matter.line + start,
    text: without_code_blocks(lines[start..start + size]),
  }
}

// Joins a YAML value's lines, and leaves blank those that are code or link definitions.
fn without_code_blocks(lines: [Str]) -> Text {
  expanded = lines.map(block_syntax.expand_tabs)
  margin = expanded[1..]
      .filter(line => not line.is_blank())
      .map(line => block_syntax.indent(line))
      .min()
    else 0
  markdown = expanded.map(line => line[min(margin, block_syntax.indent(line))..]).join("\n")

  var kept = List.filled(lines.size, "")
  for block in blocks.read(markdown).blocks {
    if block.kind is :code { continue }
    for line in block.line..=block.line + block.text.count("\n") {
      kept[line - 1] = lines[line - 1]
    }
  }

  kept.join("\n")
}
