// Writes whole manuscripts from generated plans, and compares the report with what the spec's own
// words say about each plan.
import ./blocks
import ./findings { Finding }
import ./inline
import ./report
import ./sections

table Name | short: Str | term: Str                 | other_term: Str {
  ml       | "ML"       | "machine learning"        | "maximum likelihood"
  cpu      | "CPU"      | "central processing unit" | "cost per user"
}

table Ending        | text: Str {
  bare              | ""
  plural            | "s"
  possessive        | "'s"
  curly_possessive  | "’s"
  plural_possessive | "s'"
}

table Markup | before: Str | after: Str {
  plain      | ""          | ""
  bold       | "**"        | "**"
  italic     | "_"         | "_"
  link       | "["         | "](https://x.org/GPU)"
  quoted     | "“"         | "”"
}

// Each of these mentions abbreviations where they must not count.
table Noise    | text: Str {
  code         | "`ML` ``cost per user (CPU)``"
  wrapped_code | "`ML\nCPU`"
  link         | "[here](ML/CPU \"maximum likelihood (ML)\") [there][CPU]"
  address      | "https://x.org/ML?CPU <ftp://CPU> x.org/GPU"
  comment      | "<!-- ML\nCPU -->"
}

table Filler      | text: Str {
  nothing         | ""
  fence           | "```\n# Abstract\n\nFigure 9. ML\n```\n\n"
  indented        | "***\n\n    machine learning (ML)\n\n"
  listed_fence    | "- so\n\n  ~~~\n  CPU\n  ~~~\n\n"
  link_definition | "[CPU]: https://x.org/ML\n\n"
}

type Role = use | define | define_otherwise
type Piece = mention(Name, Role, Ending, Markup) | noise(Noise) | line_break
type Place = main | quote | abstract | caption | image

data Paragraph { place: Place, pieces: List<Piece>, filler: Filler }
data Written { section: Text, name: Name, role: Role, line: Int }
data Draft { text: Text = "", written: List<Written> = [] }

fn Draft.write(edit self, number: Int, paragraph: Paragraph) {
  (section, before, after) = match paragraph.place {
    :main => ("main text", "So", "")
    :quote => ("main text", "> So", "")
    :abstract => ("abstract", "## Abstract\n\nSo", "\n\n## Next")
    :caption => ("Table {number}", "**Table {number}.** So", "")
    :image => ("Figure {number}", "![Figure {number}: So", "](CPU.png)")
  }

  @text += before
  for piece in paragraph.pieces {
    match piece {
      :mention(name, role, ending, markup) => {
        short = markup.before + name.short + ending.text + markup.after
        @text += match role {
          :use => " {short}."
          :define => " {name.term} ({short})."
          :define_otherwise => " {name.other_term}\n({short})."
        }

        @written.push(Written { section, name, role, line: @text.count("\n") + 1 })
      }
      :noise(noise) => @text += " " + noise.text
      :line_break => @text += "\nand"
    }
  }

  @text += "{after}\n\n{paragraph.filler.text}"
}

fn Written.term(self) -> Str {
  if @role is :define { @name.term } else { @name.other_term }
}

// Returns the finding that's shown at this mention, if any, from those before and after it.
fn expected_at(all: [Written], at: Int) -> Text? {
  this = all[at]
  before = all[..at].filter(other => other.section == this.section and other.name == this.name)
  after = all[at + 1..].filter(other => other.section == this.section and other.name == this.name)
  start = "{this.line}: {this.section}: {this.name.short} is"

  if this.role is not :use {
    if before.first_where(other => other.role is not :use) is some(first) {
      if first.role == this.role { return none }
      return "{start} defined as \"{this.term()}\", which conflicts with \"{first.term()}\" on line {first.line}"
    }

    return if after.any(other => other.role is :use) {
      none
    } else {
      "{start} defined but never used again"
    }
  }

  if not before.is_empty() { return none }
  var lines = List<Text>(), problem = "but never defined"
  if all.any(other => other.name == this.name and other.role is not :use) {
    problem = "but only defined in another section"
  }

  for other in after {
    if other.role is not :use {
      problem = "before its definition on line {other.line}"
      break
    }

    if other.line != this.line { _ = lines.push_unique("{other.line}") }
  }

  also = match lines.size {
    0 => ""
    1 => " (also on line {lines[0]})"
    else => " (also on lines {lines.join(", ")})"
  }

  "{start} used {problem}{also}"
}

fn check(source: Str) -> List<Finding> { report.on(sections.split(blocks.read(source).blocks), []) }

test "the report matches a plain model" (paragraphs: List<Paragraph>) {
  var draft = Draft {}
  for index, paragraph in paragraphs { draft.write(index + 1, paragraph) }

  var expected = List<Text>()
  for at in 0..draft.written.size {
    if expected_at(draft.written, at) is some(finding) { expected.push(finding) }
  }

  found = check(draft.text)
  expect found.map(report.describe).sorted() == expected.sorted()
  expect found.is_sorted_by(finding => finding.line)
}

// Keywords go between the two texts, which make findings that depend on where each section ends.
table Spot       | before: Str                                | after: Str {
  top            | ""                                         | "\n\nML"
  main           | "Machine learning (ML).\n\n"               | "\n\nCPU"
  main_line      | "Machine learning (ML).\n"                 | "\n\nCPU"
  after_italics  | "*Machine learning (ML).*\n"               | "\n\nCPU"
  after_address  | "ML is at https://x.org/a.\n"              | "\n\nCPU"
  abstract       | "# Abstract\n\nMachine learning (ML).\n\n" | "\n\nCPU\n\n# Next\n\nML"
  last_abstract  | "# Abstract\n\nMachine learning (ML).\n\n" | "\n\nML"
  run_in         | "Abstract: Machine learning (ML).\n"       | "\n\nML"
  front_matter   | "---\nabstract: |\n  Machine learning (ML).\n  " | "\n\n  CPU\n---\nML"
  yaml_paragraph | "---\nabstract: |\n  Machine learning (ML)\n\n  " | "\n\n  CPU\n---\nML"
  caption        | "Figure 1. Machine learning (ML).\n"       | "\n\nML"
  legend         | "## Figure 1. Machine learning (ML)\n\n"   | "\n\nCPU"
  above_table    | "Table 1. Machine learning (ML).\n\n"      | "\n\n| CPU |\n|-|"
  quote          | "> Machine learning (ML).\n> "             | "\n\nCPU"
  list_item      | "- Machine learning (ML).\n- "             | "\n- CPU"
  footnote       | "[^1]: Machine learning (ML).\n"           | "\n\nCPU"
  references     | "# References\n\n"                         | "\n\nCPU"
}

table KeywordsLabel | before: Str        | after: Str {
  plain             | "Keywords:"        | ""
  two_words         | "key words:"       | ""
  bold              | "**Keywords:**"    | ""
  italic            | "*KEYWORDS*:"      | ""
  underscores       | "__Key Words__:"   | ""
  html              | "<b>Keywords:</b>" | ""
  all_bold          | "**Keywords:"      | "**"
}

table Keyword | text: Str {
  use         | " ML;"
  undefined   | " GPU,"
  definition  | " central processing unit (CPU)"
  conflict    | " maximum likelihood (ML)"
  numeral     | " VI"
  next_line   | "\n  CPU"
  caption     | " so.\n  Figure 2. GPU"
  title       | " so.\n  Abstract: GPU"
  picture     | " ![graphics processing unit (GPU)](x)"
}

test "the findings are the same with any keywords as with none" (
  label: KeywordsLabel,
  first: Keyword,
  rest: List<Keyword>,
) {
  spot = each(Spot.all)
  keywords = label.before + first.text + rest.map(keyword => keyword.text).join("") + label.after
  blank_lines = "\n".repeat(keywords.count("\n"))
  expect check(spot.before + keywords + spot.after) == check(spot.before + blank_lines + spot.after)
}

const scraps: List<Text> = [
  "\n",
  "\n\n",
  " ",
  "    ",
  "\t",
  "`",
  "```",
  "~~~",
  "$",
  "$$",
  "\\",
  "*",
  "**",
  "_",
  "^",
  "@",
  "[",
  "]",
  "![",
  "(",
  ")",
  "](",
  "[^a]:",
  "[a]:",
  "\{",
  "\{#",
  "}",
  "<",
  ">",
  "<!--",
  "-->",
  "<pre>",
  "</pre>",
  "<a b=\"",
  "\"",
  "<figcaption>",
  "</figcaption>",
  "&",
  "&#10;",
  "# ",
  "- ",
  "1. ",
  "---",
  "=",
  "|",
  "|-|",
  ":",
  ".",
  "/",
  "-",
  "'s",
  "é",
  "\u{a0}",
  "\u{feff}",
  "—",
  "x.org",
  "http://",
  "Abstract",
  "abstract:",
  "References",
  "Keywords:",
  "Figure 1",
  "Table",
  " zip queue (ZQ) ",
  " ZQ ",
]

test "any jumble of markup is read, and its findings are on the right lines" (picks: List<u8>) {
  source = picks.map(pick => scraps[Int(pick) % scraps.size]).join("")
  expect inline.render(source).text.count("\n") == source.count("\n")
  for finding in check(source) {
    if finding.name == "ZQ" { expect source.lines()[finding.line - 1].contains("ZQ") }
  }
}

test "any text is read" (source: Text) { _ = check(source) }
