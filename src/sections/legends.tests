// Lists of legends, in which a caption takes what's under it.
import ../helpers { check, findings_in, places }
import ../samples { Style, undefined }

test "in a list of legends, a caption takes the paragraphs under it" {
  source = """
    We study machine learning (ML). ML is fast.

    ## Figure legends

    **Figure 1. Speed**

    ML on computed tomography (CT).

    CT is in red.

    Figure 2. Errors.

    CT is in blue.

    ## Discussion

    **Figure 3. Cost**

    ML is cheap.
    """
  expect check(source) == [
    "7: Figure 1: ML is used but only defined in another section",
    "13: Figure 2: CT is used but only defined in another section",
  ]
}

test "a legend takes the note under its table, but no footnote, and ends at a rule" {
  source = """
    We give the standard deviation (SD). The SD is small.[^a]

    ## Supplementary Tables

    Each has an SD.

    Table S1. Ages.

    | Group | Age |
    |---|---|
    | All | 50 |

    The SD was 4.

    [^a]: By MRI.

    ---

    We thank the PET staff.
    """
  expect check(source) == [
    "13: Table S1: SD is used but only defined in another section",
    "15: main text: MRI is used but never defined",
    "19: main text: PET is used but never defined",
  ]
}

test "all of a legend is read before the picture above it" {
  source = """
    # Figures

    ![ML](x)

    Figure 1. So.

    By machine learning (ML).
    """
  expect check(source).is_empty()
}

test "a list of legends is found however its heading is written, even under the abstract's" {
  words =
    each("", "Supplementary ") + each("Figure legends", "Figure Captions", "figures", "Tables")
  style = each(Style.all)
  before = each("", "# Abstract\n\nSo", "# References")
  list = "{style.heading(words)}\n\nAA\n\nFigure 1. So\n\nBB"
  source = """
    {before}

    {list}

    # Next

    Figure 2. So

    EE
    """
  expect places(source) == ["main text: AA", "Figure 1: BB", "main text: EE"]
}

// "@" stands for an undefined name, and "%" for a number that no other entry has.
table Entry       | text: Str {
  list_heading    | "## Figures\n\nSo @"
  heading         | "#### So @"
  bold_line       | "**So @**"
  rule            | "---\n\nSo @"
  caption         | "Figure %. So @"
  bold_caption    | "**Figure %. So @**"
  heading_caption | "## Figure %. So @"
  with_picture    | "Figure %. So\n\n![Figure %: So @](x)"
  html_caption    | "<figcaption>\n\nFigure %. So @\n\n</figcaption>"
  paragraph       | "So @"
  item            | "- So @"
  table           | "| @ |\n|-|"
  footnote        | "[^a]: So @"
}

test "each paragraph is in the section that a plain model gives it" (entries: List<Entry>) {
  var source = "", expected = List<Text>(), is_in_list = false, open = "main text"
  for at, entry in [each(Entry.paragraph, Entry.list_heading)] + entries {
    var section = open
    match entry {
      :list_heading | :heading | :bold_line | :rule => {
        if entry is not :rule { is_in_list = entry is :list_heading }
        section = "main text"
        open = section
      }
      :caption | :bold_caption | :heading_caption | :with_picture | :html_caption => {
        section = "Figure {at}"
        runs_on = entry is :heading_caption or is_in_list and entry is not :html_caption
        open = if runs_on { section } else { "main text" }
      }
      :footnote => section = "main text"
      :paragraph | :item | :table => {}
    }

    source += entry.text.replace("%", "{at}").replace("@", "ZQ{at}") + "\n\n"
    expected.push("{section}: ZQ{at}")
  }

  expect places(source) == expected
}

table Sentence   | text: Str {
  use            | "ML won."
  definition     | "By machine learning (ML)."
  conflict       | "By maximum likelihood (ML)."
  panel          | "**(A)** The CPU."
  about_a_figure | "Figure 3 shows ML."
  abbreviations  | "Abbreviations: ML, machine learning."
  key            | "AI = so; CPUs: central processing units."
  references     | "References: the WHO."
  summary        | "Summary: ML."
  symbols        | "See ![ML](x) and ![TPU](x)."
}

fn without_lines(source: Str) -> List<Text> {
  findings_in(source)
    .map(finding => {
      problem = match finding.problem {
        :undefined(_, is_defined_elsewhere, _) => "undefined {is_defined_elsewhere}"
        :early(_, _) => "early"
        :conflict(term, first_term, _) => "{term} against {first_term}"
        :unused => "unused"
        :unused_entry => "unused entry"
      }

      "{finding.section}: {finding.name} {problem}"
    })
    .sorted()
}

// Each sentence comes with whether it begins a paragraph.
type Legend = List<(Sentence, Bool)> where it.size <= 6

test "splitting a legend between its sentences changes only the line numbers" (legend: Legend) {
  set_time_limit(120s)
  (noun, exhibit) = each(("Figure", "![ML, AI](x)\n\n"), ("Table", "| ML, AI |\n|-|\n\n"))
  title = each("@ 1. So.", "**@ 1. So.**", "**@ 1. MRI.**", "### @ 1\nSo.").replace("@", noun)
  before = "## {noun}s\n\n{each("", exhibit)}{title}"
  after = "\n\n{each("", exhibit)}{noun} 2. So.\n\n{exhibit}"
  whole = legend.map(((sentence, _)) => " " + sentence.text)
  split =
    legend.map(((sentence, is_split)) => (if is_split { "\n\n" } else { " " }) + sentence.text)
  expect without_lines(before + split.join("") + after)
    == without_lines(before + whole.join("") + after)
}

test "a picture or a table stays with its own legend, whichever side captions are on" {
  (noun, exhibit) = each(("Figure", "![@](x)"), ("Figure", "(a) ![@](x)"), ("Table", "| @ |\n|-|"))
  caption = each("{noun} %. So.", "**{noun} %**", "### {noun} %")
  entry = each([caption, "So.", exhibit], [caption, exhibit, "So."], [exhibit, caption, "So."])
  list = ["1", "2"].map(number => entry.join("\n\n").replace("@", "ZQ%").replace("%", number))
  expect places("# Figures\n\n{list.join("\n\n")}") == ["{noun} 1: ZQ1", "{noun} 2: ZQ2"]
}
