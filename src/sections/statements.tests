// Which lines are in an author statement. What it does to initials is in initials.tests.
import ../helpers { check }
import ../samples { byline, two_authors, undefined }

const topics: List<Text> = [
  "Author contributions",
  "Authors' contributions",
  "Authors’ Contributions",
  "Author's contributions",
  "Contributors",
  "funding",
  "Competing interests",
  "Conflict of interest",
  "Conflicts of Interest",
  "Acknowledgments",
  "Acknowledgements",
]

test "a statement runs from its heading to the next heading or rule" {
  topic = topics[each(0..topics.size)]
  heading = each("\n## {topic}", "\n# IV. {topic.upper_ascii()}:", "{topic}\n===", "\n**{topic}:**")
  end = each("# So", "#### So", "**So**", "---")
  source = """
    {byline}ML

    {heading}

    ML’s

    - (ML)

    | So |
    |-|
    | LW/ML |

    {end}

    LW
    """
  expect check(source) == [undefined(4, "ML"), undefined(19, "LW")]
}

test "other headings don't begin a statement" {
  topic = each("Contributions", "Funding of clinics", "Authors")
  expect check("{byline}# {topic}\nML") == [undefined(5, "ML")]
  expect check("{byline}# Funding\n## So ML") == [undefined(5, "ML")]
}

test "a statement stays in its section" {
  source = """
    {byline}# Abstract
    Zip queue (ZQ).
    ## Funding
    ML, ZQ, AI
    # Next
    """
  expect check(source) == ["7: abstract: AI is used but never defined"]
  expect check("{byline}## Figure 1\nFunding: ML, AI")
    == ["5: Figure 1: AI is used but never defined"]
}

test "a statement goes on after a caption or a footnote" {
  source = """
    {byline}# Funding
    Table 1. ML, AI

    [^a]: LW

    ML and LW paid.
    """
  expect check(source) == [
    "5: Table 1: ML is used but never defined",
    "5: Table 1: AI is used but never defined",
    undefined(7, "LW"),
  ]
}

test "a paragraph that holds a caption's key is no statement" {
  start = each("Figure 1. ML.", "## Figure 1. ML")
  expect check("{byline}{start}\n\nFunding: LW paid. ML, machine learning.")
    == ["6: Figure 1: LW is used but never defined"]
}

test "one paragraph that begins with a label and a colon is a statement" {
  form = each("@: ", "@:\n", "**@:** ", "__@__: ", "*@*: ", "_@:_ ", "<b>@:</b> ", "- @ : ")
  label = form.replace("@", topics[each(0..topics.size)])
  expect check("{byline}ML\n\n{label}ML paid.\nSo did LW.\n\nLW")
    == [undefined(4, "ML"), undefined(9 + form.count("\n"), "LW")]
}

test "a label begins no statement without its colon, or inside a paragraph" {
  start = each(
    "Funding.",
    "**Funding**",
    "Funding came from:",
    "So. Funding:",
    "`Funding:`",
    "[^a]: Funding:",
  )
  expect check("{byline}{start} ML") == [undefined(4, "ML")]
  expect check("{byline}So.\nFunding: ML") == [undefined(5, "ML")]
  expect check("{byline}Funding: LW.\nFigure 1. Funding: ML")
    == ["5: Figure 1: ML is used but never defined"]
}

test "a statement that's all bold takes nothing under it" {
  expect check("{byline}**Funding: ML paid.**\n\nLW") == [undefined(6, "LW")]
}

test "a paragraph of the abstract can be a statement" {
  source = each(
    """
      ---
      author: Mary Lee
      ---
      # Abstract
      ML

      Funding: so
      ML

      ML
      """,
    """
      ---
      author: Mary Lee

      abstract: |
        ML

        Funding: so
        ML

        ML
      ---
      """,
    "---\nauthor: Mary Lee\n\nabstract: |\n  ML\n\n  \n  **Funding:** ML\n \n  ML\n---",
    """
      ---
      abstract: |
        Funding: ML

        ML

        So
        so

        ML
      author: Mary Lee
      ---
      """,
  )
  expect check(source) == ["5: abstract: ML is used but never defined (also on line 10)"]
}

test "splitting a legend makes no statement" {
  gap = each(" ", "\n\n")
  source = """
    {byline}# Figure legends
    Funding: LW.

    Figure 1. So.{gap}Funding: ML.
    """
  expect check(source) == ["{7 + gap.count("\n")}: Figure 1: ML is used but never defined"]
}

test "an abstract in front matter may have a statement and keywords" {
  source = """
    ---
    author: Mary Lee and Sam Wu
    abstract: |
      We use machine learning (ML).

      Funding: ML and SW were paid by the NIH.

      Keywords: ML, CPU
    ---

    ## Contributors

    ML–SW wrote it (ML/SW).
    We built a non-SW tool.
    """
  expect check(source) == [
    "4: abstract: ML is defined but never used again",
    "6: abstract: NIH is used but never defined",
    undefined(14, "SW"),
  ]
}

test "a caption or a footnote is no part of the statement above it" {
  source = """
    {two_authors}## Acknowledgments

    ML and SW thank the staff.

    ![Figure 1. ML accuracy](a.png)

    Table 1. Costs.

    | SW |
    |---|

    [^1]: ML is used here.
    """
  expect check(source) == [
    "9: Figure 1: ML is used but never defined",
    "13: Table 1: SW is used but never defined",
    undefined(16, "ML"),
  ]
}

table Exhibit  | text: Str {
  paragraph    | "Figure 1. So ML."
  picture      | "![So ML](x)"
  with_picture | "![LW](x)\n\nFigure 1. Machine learning (ML), ML."
  with_tables  | "Table 1. So.\n\n| ML |\n|-|\n\n| LW |\n|-|"
  under_table  | "| ML |\n|-|\n\n: So."
  with_key     | "Table 1. ML.\n\n| So |\n|-|\n\nBy LW. ML, machine learning."
  html         | "<figcaption>Figure 1. ML\n\nLW\n\nSo</figcaption>"
  bold         | "**Figure 1. So ML.**"
  footnote     | "[^a]: ML\n\n    LW"
}

test "a caption or a footnote is checked the same before a statement as after it" (
  exhibits: List<Exhibit>,
) {
  text = exhibits.map(exhibit => exhibit.text + "\n\nSo.\n\n").join("")
  statement = "## {topics[each(0..topics.size)]}\n\nML and LW paid.\n\n"
  blank_lines = "\n".repeat(statement.count("\n"))
  expect check(byline + statement + text) == check(byline + blank_lines + text + statement)
}

test "a picture on a statement's own line is no part of it" {
  start = each("# Funding\n", "\nFunding: ")
  expect check("{byline}{start}LW paid for ![ML](x).")
    == ["5: caption on line 5: ML is used but never defined"]
}
