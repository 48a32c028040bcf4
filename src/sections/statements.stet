// Finds the author statements, which stay in the sections where they stand.
import ../paragraph_labels
import ../parts { Part }
import ./placement { Placed }

// Returns the part's lines that are in a statement. Captions have to be placed first.
pub fn lines_in(placed: Placed) -> Set<Int> {
  part = placed.part
  is_in_caption = placed.home is :caption(_)
  if placed.heading is :statement
      and not is_in_caption
      and part.kind is not :heading(_) | :footnote {
    var lines = Set<Int>()
    for line in part.line..=part.last_line() { lines.add(line) }
    return lines
  }

  // A legend's sentence means the same whether or not it begins a paragraph, and a key's entries
  // always define their names.
  labeled = labeled_lines(part)
  if not labeled.is_empty() and is_in_caption and (placed.is_in_legend_list or part.holds_key()) {
    return Set()
  }

  labeled
}

// Returns the lines of any paragraph in the part that begins with a label such as "Funding:".
fn labeled_lines(part: Part) -> Set<Int> {
  is_paragraph = part.kind is :paragraph or part.kind == :heading(parts.bold_heading_level)
  if not is_paragraph or part.label is not none { return Set() }

  // An abstract in front matter has several paragraphs in one part.
  texts: List<Str> = if part.topic is :abstract {
    part.text.split_text("\n\n").list()
  } else {
    [part.text]
  }

  var lines = Set<Int>(), first = part.line
  for text in texts {
    if paragraph_labels.begins_statement(text) {
      for line in first..=first + text.trim_end().count("\n") { lines.add(line) }
    }

    first += text.count("\n") + 2
  }

  lines
}
