// Divides a manuscript into the sections that are read on their own.
import ./blocks { Block, Kind }
import ./inline
import ./labels { Title }

// A line that's all bold serves as a heading below Markdown's six.
const bold_heading_level = 7

// A run of prose, whose text has a line break wherever the manuscript does.
pub data Passage { line: Int, text: Text }

pub data Section { title: Text, passages: List<Passage> }

type Home = main | abstract | unchecked

// A block with its markup gone, and the section that it belongs to.
type Part { kind: Kind, line: Int, text: Text, title: Title, home: Home = :main }

pub fn split(document: [Block]) -> List<Section> {
  var parts = document.flat_map(parts_of)
  place_titled_parts(edit parts)

  var main = List<Passage>(), abstract = List<Passage>()
  for part in parts {
    match part.home {
      :main => main.push(part.passage())
      :abstract => abstract.push(part.passage())
      :unchecked => {}
    }
  }

  [
    Section { title: "main text", passages: main },
    Section { title: "abstract", passages: abstract },
  ]
}

fn parts_of(block: Block) -> List<Part> {
  match block.kind {
    :front_matter => if front_matter_abstract(block) is some(abstract) {
      [Part(abstract)]
    } else {
      []
    }
    :paragraph if is_bold_line(block.text) => [
      Part(Block { ..block, kind: :heading(bold_heading_level) }),
    ]
    :paragraph | :footnote | :heading(_) | :table | :rule | :code => [Part(block)]
  }
}

fn Part.new(block: Block) -> Part {
  text = inline.render(block.text).text
  title = match block.kind {
    :heading(_) => labels.title(text)
    :paragraph => labels.run_in_title(block.text)
    :footnote | :table | :rule | :code | :front_matter => Title.other
  }

  Part { kind: block.kind, line: block.line, text, title }
}

fn Part.passage(self) -> Passage { Passage { line: @line, text: @text } }

fn is_bold_line(markdown: Str) -> Bool {
  inside = markdown.strip_prefix("**")?.strip_suffix("**") else return false
  not inside.has('\n') and not inside.contains("**")
}

// Returns YAML's "abstract:" and the lines under it, which read as a paragraph with that title.
fn front_matter_abstract(front_matter: Block) -> Block? {
  lines = front_matter.text.lines()
  start = try lines.find_where(line => line.starts_with_no_case_ascii("abstract:"))
  rest = lines[start + 1..]
  size =
    1 + (rest.find_where(line => not line.is_blank() and not line[0].is_space()) else rest.size)
  Block {
    kind: :paragraph,
    line: front_matter.line + start,
    text: lines[start..start + size].join("\n"),
  }
}

// Marks the parts of the abstract, and those of lists such as the references.
fn place_titled_parts(edit parts: [Part]) {
  var at = 0
  while at < parts.size {
    rest = parts[at + 1..]
    (home, size) = match (parts[at].title, parts[at].kind) {
      (:abstract, :heading(level)) => (Home.abstract, abstract_size(rest, level))
      (:abstract, _) => (Home.abstract, 0)
      (:unchecked, :heading(_)) => (Home.unchecked, size_before_heading(rest))
      (:unchecked, _) => (Home.unchecked, 0)
      (:introduction | :other, _) => (Home.main, 0)
    }

    for edit part in parts[at..at + 1 + size] {
      // Footnotes are often kept at the end, under the references.
      if part.kind is not :footnote or home is not :unchecked { part.home = home }
    }

    at += 1 + size
  }
}

fn size_before_heading(parts: [Part]) -> Size {
  parts.find_where(part => part.kind is :heading(_) | :rule) else parts.size
}

// Returns how many of the parts after its heading are in the abstract. It may have subheadings.
fn abstract_size(rest: [Part], level: Int) -> Size {
  lead_size = size_before_heading(rest)
  end = rest.find_where(
    part => part.kind is :rule or part.kind is :heading(other) and other <= level
  )

  // Under "# Abstract" and its text, "## Introduction" or the only headings left start the paper.
  if lead_size > 0 and (end is none or rest.get(lead_size)?.title == Title.introduction) {
    return lead_size
  }

  end else rest.size
}
