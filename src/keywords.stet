// Takes a manuscript's keywords out of its prose. That's done before sections and captions are
// looked for, so keywords can't belong to one, begin one or end one.
import ./inline { Rendered }
import ./paragraph_labels
import ./sentences

// Returns what was rendered from a paragraph, with the lines of its keywords left blank.
// `is_labeled` says that its first word announces keywords, so that they begin at once.
pub fn remove(markdown: Str, take rendered: Rendered, is_labeled: Bool) -> Rendered {
  source = markdown.split('\n').list()
  marks = mark_lines(source, rendered.text, is_labeled)
  rendered.text = blank_marked(rendered.text, marks)
  rendered.descriptions.retain(description => not marks[description.lines_before])
  for edit description in rendered.descriptions {
    own_marks = mark_lines(source[description.lines_before..], description.text)
    description.text = blank_marked(description.text, own_marks)
  }

  rendered
}

// Says of each line of the prose whether it's keywords. The label is looked for in the prose, where
// code and comments can't supply one.
fn mark_lines(source: [Str], prose: Str, is_labeled: Bool = false) -> List<Bool> {
  var marks = List<Bool>(), is_keywords = is_labeled, can_begin = true
  for index, line in prose.split('\n').list() {
    if can_begin and paragraph_labels.after_keywords_label(line) is not none { is_keywords = true }

    // An abstract in front matter has several paragraphs in one block.
    ends_paragraph = source[index].is_blank()
    if ends_paragraph { is_keywords = false }
    marks.push(is_keywords)

    // Markup may follow a full stop in the source, and an address may hide one from the prose.
    if ends_paragraph or not line.is_blank() {
      can_begin = ends_paragraph
        or sentences.ends_with_full_stop(line)
        or sentences.ends_with_full_stop(source[index])
    }
  }

  marks
}

fn blank_marked(prose: Str, marks: [Bool]) -> Text {
  if not marks.has(true) { return prose }

  var lines = prose.split('\n').list()
  for index, is_marked in marks {
    if is_marked { lines[index] = "" }
  }

  lines.join("\n")
}
