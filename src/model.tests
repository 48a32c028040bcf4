// Writes whole manuscripts from generated plans, and compares the report with what the spec's own
// words say about each plan.
import ./helpers { findings_in }
import ./report
import ./samples { Author, Byline, Ending, Markup, Name }

// Each of these mentions abbreviations where they must not count.
table Noise    | text: Str {
  code         | "`ML` ``cost per user (CPU)``"
  wrapped_code | "`ML\nCPU`"
  link         | "[here](ML/CPU \"maximum likelihood (ML)\") [there][CPU]"
  address      | "https://x.org/ML?CPU <ftp://CPU> x.org/GPU"
  comment      | "<!-- ML\nCPU -->"
}

table Filler      | text: Str {
  nothing         | ""
  fence           | "```\n# Abstract\n\nFigure 9. ML\n```\n\n"
  indented        | "***\n\n    machine learning (ML)\n\n"
  listed_fence    | "- so\n\n  ~~~\n  CPU\n  ~~~\n\n"
  link_definition | "[CPU]: https://x.org/ML\n\n"
}

type Role =
  | use
  | use_in_compound
  | define
  | define_respelled
  | define_otherwise
  | define_as_listed
  | entry
  | entry_otherwise

// This spells out no name, but each manuscript's list of abbreviations gives it to both of them.
const listed_term = "zip queue"

// Each manuscript has only two names, so that they often meet.
type Which = first | second
type Piece = mention(Which, Role, Ending, Markup) | noise(Noise) | line_break

// "#" stands for the paragraph's number, and "@" for its pieces. Each table and picture has prose
// around it, so that it can't be paired with another paragraph's caption.
table Place    | section: Str | text: Str {
  main         | "main text"  | "So@"
  quote        | "main text"  | "> So@"
  list_item    | "main text"  | "- So@\n\nSo"
  footnote     | "main text"  | "[^a]: So@\n\nSo"
  abstract     | "abstract"   | "== Abstract\n\nSo@\n\n== Next"
  caption      | "Table #"    | "**Table #.** So@"
  html_caption | "Figure #"   | "<figcaption>Figure #: So@</figcaption>"
  spaced_html  | "Figure #"   | "<figcaption>\n\nFigure #: So@\n\n</figcaption>"
  html_start   | "Figure #"   | "<figcaption>Figure #: So@\n\nSo</figcaption>"
  html_middle  | "Figure #"   | "<figcaption>Figure #: So\n\n- So@\n\n</figcaption>"
  html_end     | "Figure #"   | "<figcaption>Figure #: So\n\nSo@</figcaption>\n\nSo"
  after_html   | "main text"  | "<figcaption>So\n\nSo</figcaption> So@"
  legend       | "Figure #"   | "== Figure #. So\n\nSo@\n\n== Next"
  image        | "Figure #"   | "![Figure #: So@](CPU.png)"
  statement    | "main text"  | "== Contributors\n\nSo\n\nSo@\n\n== Next"
  funding      | "main text"  | "**Funding:** So@"
  abstract_end | "abstract"   | "== Abstract\n\nFunding: So@\n\n== Next"
}

// A table's caption is read before its cells, even if it's printed under them.
type Layout = caption_above | caption_below | no_caption

type Paragraph =
  | prose(Place, List<Piece>, Filler)
  | table(Layout, caption: List<Piece>, cells: List<Piece>)

data Written { section: Text, name: Name, role: Role, line: Int }

data Draft {
  names: [Name; 2],
  authors: List<Author>,
  text: Text = "",
  written: List<Written> = [],
  tables: List<Text> = [],
}

fn Draft.write(edit self, number: Int, paragraph: Paragraph) {
  match paragraph {
    :prose(place, pieces, filler) => {
      (before, after) = place.text.replace("#", "{number}").replace("==", "##").cut('@')
      @text += before
      is_in_statement = place is :statement | :funding | :abstract_end
      @written += @write_pieces(place.section.replace("#", "{number}"), pieces, is_in_statement)
      @text += "{after else ""}\n\n{filler.text}"
    }
    :table(layout, caption, cells) => @write_table("Table {number}", layout, caption, cells)
  }
}

fn Draft.write_table(edit self, label: Str, layout: Layout, caption: [Piece], cells: [Piece]) {
  @text += "So\n\n"
  if layout is :caption_above { @write_caption(label, caption) }

  @text += "| So |\n|-|\n| So"
  section = if layout is :no_caption { "main text" } else { label }
  @tables.push(section)
  in_cells = @write_pieces(section, cells, is_in_table: true)
  @text += " |\n\n"
  if layout is :caption_below { @write_caption(label, caption) }

  @written += in_cells
  @text += "So\n\n"
}

fn Draft.write_caption(edit self, label: Str, pieces: [Piece]) {
  @text += "{label}. So"
  @written += @write_pieces(label, pieces)
  @text += "\n\n"
}

// Returns the mentions that it wrote.
fn Draft.write_pieces(
  edit self,
  section: Str,
  pieces: [Piece],
  is_in_statement: Bool = false,
  is_in_table: Bool = false,
) -> List<Written> {
  var written = List<Written>()
  for piece in pieces {
    text = match piece {
      :mention(which, role, ending, markup) => {
        name = @names[Int(which)]
        short = markup.before + name.short + ending.text + markup.after
        match role_in(section, role) {
          :use if role is :use_in_compound => " {name.short}-based."
          :use | :use_in_compound => " {short}."
          :define_as_listed => " {listed_term} [{short}]."
          :entry => " so; {short}, {name.term}."
          :entry_otherwise => " so. *Abbreviations:* n, number;\n{short} = {name.other_term}."
          :define | :define_respelled => " {term_of(name, role)} ({short})."
          :define_otherwise => " {name.other_term}\n({short})."
        }
      }
      :noise(noise) => " " + noise.text
      :line_break => if is_in_table { " |\n| and" } else { "\nand" }
    }

    // A cell can't wrap.
    @text += if is_in_table and piece is not :line_break { text.replace("\n", " ") } else { text }
    if piece is :mention(which, role, ending, _) {
      name = @names[Int(which)]
      is_initials = is_in_statement
        and role is not :use_in_compound
        and ending is not :plural | :plural_possessive
        and @authors.any(author => author.initials == name)
      if is_initials { continue }
      written.push(Written {
        section,
        name,
        role: role_in(section, role),
        line: @text.count("\n") + 1,
      })
    }
  }

  written
}

// Only a caption has a key.
fn role_in(section: Str, role: Role) -> Role {
  if role is :use_in_compound
      or role is :entry | :entry_otherwise and section is "main text" | "abstract" {
    :use
  } else {
    role
  }
}

fn term_of(name: Name, role: Role) -> Str {
  match role {
    :use | :use_in_compound | :define | :entry => name.term
    :define_respelled => name.respelled
    :define_otherwise | :entry_otherwise => name.other_term
    :define_as_listed => listed_term
  }
}

fn Written.term(self) -> Str { term_of(@name, @role) }

fn Written.meaning(self) -> Str {
  if @role is :define_respelled { @name.term } else { @term() }
}

fn Written.is_entry(self) -> Bool { @role is :entry | :entry_otherwise }

// A table's entry is reported if it's the name's first, and neither caption nor table has a use.
fn Draft.unused_entry_at(self, at: Int) -> Text? {
  this = @written[at]
  if not this.is_entry() or not @tables.has(this.section) { return none }
  for index, other in @written {
    if other.section != this.section or other.name != this.name { continue }
    if other.role is :use or other.is_entry() and index < at { return none }
  }

  "{this.line}: {this.section}: {this.name.short} is in the key but never used"
}

// Returns the finding that's shown at this mention, if any, from those before and after it.
fn expected_at(all: [Written], at: Int) -> Text? {
  this = all[at]
  before = all[..at].filter(other => other.section == this.section and other.name == this.name)
  after = all[at + 1..].filter(other => other.section == this.section and other.name == this.name)
  start = "{this.line}: {this.section}: {this.name.short} is"
  is_in_key = (before + [this] + after).any(other => other.is_entry())

  if this.role is not :use {
    if before.first_where(other => other.role is not :use) is some(first) {
      if first.meaning() == this.meaning() { return none }
      return "{start} defined as \"{this.term()}\", which conflicts with \"{first.term()}\" on line {first.line}"
    }

    return if is_in_key or after.any(other => other.role is :use) {
      none
    } else {
      "{start} defined but never used again"
    }
  }

  if is_in_key or not before.is_empty() { return none }
  var lines = List<Int>(), problem = "but never defined"
  if all.any(other => other.name == this.name and other.role is not :use) {
    problem = "but only defined in another section"
  } else if this.name is :resnet | :odds {
    return none
  }

  for other in after {
    if other.role is not :use {
      problem = "before its definition on line {other.line}"
      break
    }

    if other.line != this.line { _ = lines.push_unique(other.line) }
  }

  also = match lines.size {
    0 => ""
    1 => " (also on line {lines[0]})"
    else => " (also on lines {lines.sorted().map(line => "{line}").join(", ")})"
  }

  "{start} used {problem}{also}"
}

test "the report matches a plain model" (
  names: [Name; 2],
  paragraphs: List<Paragraph>,
  known: Name?,
  authors: List<Author>,
  byline: Byline?,
) {
  var draft = Draft {
    names,
    authors: if byline is none { [] } else { authors },
    text: byline?.front_matter(authors) else "",
  }

  for index, paragraph in paragraphs { draft.write(index + 1, paragraph) }
  draft.text += "## Abbreviations\n"
  for name in names { draft.text += "{name.short}: {listed_term}\n" }

  var expected = List<Text>()
  for at in 0..draft.written.size {
    if draft.written[at].name == known { continue }
    if expected_at(draft.written, at) is some(finding) { expected.push(finding) }
    if draft.unused_entry_at(at) is some(finding) { expected.push(finding) }
  }

  found =
    findings_in(draft.text, Name.all.filter(name => name == known).map(name => "{name.short}"))
  expect found.map(report.describe).sorted() == expected.sorted()
  expect found.is_sorted_by(finding => finding.line)
}
