// Checks whole manuscripts that have author statements.
import ./helpers { check }
import ./samples { body, byline, two_authors, undefined }

test "an author's initials need no definition in a statement" {
  front = "---\ntitle: Kidneys\nauthor: Jane A. Roe and Li Wei\n---"
  statement = "## Author contributions\n\nJAR and LW designed the study. JR checked LW's data.\n"
  expect check(front + body + statement).is_empty()
}

test "other letters of a name aren't its initials" {
  front = "---\nauthors: [\"Jean-Paul van der Berg\", \"K.T. Oduya^1,2^\"]\n---"
  statement = "## 7. Authors' Contributions\n\nJPB and KTO wrote it.\n\nJB and KO revised it.\nPB drew the figures.\n"
  expect check(front + body + statement) == [undefined(18, "PB")]
}

test "grants, affiliations and keywords aren't authors" {
  front = """
    ---
    author:
      - name: Jane A. Roe
        affiliations:
          - name: Harbor Medical School
      - name: Li Wei
        affiliation: Kidney Research Unit
    keywords:
      - Blood Pressure
    ---
    """
  statement = """
    ## Funding

    JAR and LW hold grant R01DK123456.
    HMS paid for travel.
    KRU lent a room.
    BP cuffs were donated.
    """
  expect check(front + body + statement) == [
    undefined(22, "R01DK123456"),
    undefined(23, "HMS"),
    undefined(24, "KRU"),
    undefined(25, "BP"),
  ]
}

test "other people's initials are reported" {
  front = "---\nauthor: Jane A. Roe; Li Wei\n---"
  statement = "**Acknowledgements**\n\nJAR and LW thank\nTKB for the samples.\n"
  expect check(front + body + statement) == [undefined(16, "TKB")]
}

test "authors who are named only in the text aren't recognized" {
  statement = "## Author contributions\n\nJAR designed the study.\nLW wrote it.\n"
  expect check("# Kidneys\n\nJane A. Roe and Li Wei" + body + statement)
    == [undefined(15, "JAR"), undefined(16, "LW")]
}

const titles: List<Text> = [
  "Author contributions",
  "Authors' contributions",
  "Authors’ Contributions",
  "Author's contributions",
  "Contributors",
  "funding",
  "Competing interests",
  "Conflict of interest",
  "Conflicts of Interest",
  "Acknowledgments",
  "Acknowledgements",
]

test "a statement runs from its heading to the next heading or rule" {
  title = titles[each(0..titles.size)]
  heading = each("\n## {title}", "\n# IV. {title.upper_ascii()}:", "{title}\n===", "\n**{title}:**")
  end = each("# So", "#### So", "**So**", "---")
  expect check("{byline}ML\n\n{heading}\n\nML’s\n\n- (ML)\n\n| So |\n|-|\n| LW/ML |\n\n{end}\n\nLW")
    == [undefined(4, "ML"), undefined(19, "LW")]
}

test "other headings don't begin a statement" {
  title = each("Contributions", "Funding of clinics", "Authors")
  expect check("{byline}# {title}\nML") == [undefined(5, "ML")]
  expect check("{byline}# Funding\n## So ML") == [undefined(5, "ML")]
}

test "a statement stays in its section" {
  expect check("{byline}# Abstract\nZip queue (ZQ).\n## Funding\nML, ZQ, AI\n# Next")
    == ["7: abstract: AI is used but never defined"]
  expect check("{byline}## Figure 1\nFunding: ML, AI")
    == ["5: Figure 1: AI is used but never defined"]
}

test "a statement goes on after a caption or a footnote" {
  expect check("{byline}# Funding\nTable 1. ML, AI\n\n[^a]: LW\n\nML and LW paid.") == [
    "5: Table 1: ML is used but never defined",
    "5: Table 1: AI is used but never defined",
    undefined(7, "LW"),
  ]
}

test "a plural or a compound isn't anyone's initials" {
  expect check("{byline}# Funding\nMLs, LW-2041, ML-LW")
    == [undefined(5, "ML"), undefined(5, "LW-2041"), undefined(5, "ML-LW")]
}

test "initials may also be an abbreviation" {
  expect check("{byline}# Funding\nML\n# So\nMachine learning (ML), ML").is_empty()
  expect check("{byline}Abstract: Machine learning (ML), ML\n# Funding\nML").is_empty()
  expect check("{byline}# Funding\nThe Marine Lab (ML) paid. ML had no say.").is_empty()
  expect check("{byline}Machine learning (ML)\n# Funding\nML")
    == ["4: main text: ML is defined but never used again"]
  expect check("{byline}Machine learning (ML), ML\n# Funding\nMary Lee (ML)").is_empty()
}

test "a longer name may begin with an author's initials" {
  expect check("{byline}# Funding\nMachine learning/artificial intelligence (ML/AI), ML/AI")
    .is_empty()
}

test "a paragraph that holds a caption's key is no statement" {
  start = each("Figure 1. ML.", "## Figure 1. ML")
  expect check("{byline}{start}\n\nFunding: LW paid. ML, machine learning.")
    == ["6: Figure 1: LW is used but never defined"]
}

test "the rest of a statement is checked" {
  front = "---\nauthor:\n- Jane A. Roe, PhD\n- Li Wei\n---"
  statements = """
    **Competing interests:** JAR and LW have none.

    *Funding*: LW was paid by the National Institutes of Health (NIH).
    """
  expect check(front + body + statements) == ["17: main text: NIH is defined but never used again"]
}

test "one paragraph that begins with a title and a colon is a statement" {
  form = each("@: ", "@:\n", "**@:** ", "__@__: ", "*@*: ", "_@:_ ", "<b>@:</b> ", "- @ : ")
  label = form.replace("@", titles[each(0..titles.size)])
  expect check("{byline}ML\n\n{label}ML paid.\nSo did LW.\n\nLW")
    == [undefined(4, "ML"), undefined(9 + form.count("\n"), "LW")]
}

test "a title begins no statement without its colon, or inside a paragraph" {
  start = each(
    "Funding.",
    "**Funding**",
    "Funding came from:",
    "So. Funding:",
    "`Funding:`",
    "[^a]: Funding:",
  )
  expect check("{byline}{start} ML") == [undefined(4, "ML")]
  expect check("{byline}So.\nFunding: ML") == [undefined(5, "ML")]
  expect check("{byline}Funding: LW.\nFigure 1. Funding: ML")
    == ["5: Figure 1: ML is used but never defined"]
}

test "a statement that's all bold takes nothing under it" {
  expect check("{byline}**Funding: ML paid.**\n\nLW") == [undefined(6, "LW")]
}

test "a paragraph of the abstract can be a statement" {
  source = each(
    "---\nauthor: Mary Lee\n---\n# Abstract\nML\n\nFunding: so\nML\n\nML",
    "---\nauthor: Mary Lee\n\nabstract: |\n  ML\n\n  Funding: so\n  ML\n\n  ML\n---",
    "---\nauthor: Mary Lee\n\nabstract: |\n  ML\n\n  \n  **Funding:** ML\n \n  ML\n---",
    "---\nabstract: |\n  Funding: ML\n\n  ML\n\n  So\n  so\n\n  ML\nauthor: Mary Lee\n---",
  )
  expect check(source) == ["5: abstract: ML is used but never defined (also on line 10)"]
}

test "splitting a legend makes no statement" {
  gap = each(" ", "\n\n")
  expect check("{byline}# Figure legends\nFunding: LW.\n\nFigure 1. So.{gap}Funding: ML.")
    == ["{7 + gap.count("\n")}: Figure 1: ML is used but never defined"]
}

test "a caption or a footnote is no part of the statement above it" {
  expect check(
    "{two_authors}## Acknowledgments\n\nML and SW thank the staff.\n\n![Figure 1. ML accuracy](a.png)\n\nTable 1. Costs.\n\n| SW |\n|---|\n\n[^1]: ML is used here.\n"
  )
    == [
      "9: Figure 1: ML is used but never defined",
      "13: Table 1: SW is used but never defined",
      undefined(16, "ML"),
    ]
}

table Exhibit  | text: Str {
  paragraph    | "Figure 1. So ML."
  picture      | "![So ML](x)"
  with_picture | "![LW](x)\n\nFigure 1. Machine learning (ML), ML."
  with_tables  | "Table 1. So.\n\n| ML |\n|-|\n\n| LW |\n|-|"
  under_table  | "| ML |\n|-|\n\n: So."
  with_key     | "Table 1. ML.\n\n| So |\n|-|\n\nBy LW. ML, machine learning."
  html         | "<figcaption>Figure 1. ML\n\nLW\n\nSo</figcaption>"
  bold         | "**Figure 1. So ML.**"
  footnote     | "[^a]: ML\n\n    LW"
}

test "a caption or a footnote is checked the same before a statement as after it" (
  exhibits: List<Exhibit>,
) {
  text = exhibits.map(exhibit => exhibit.text + "\n\nSo.\n\n").join("")
  statement = "## {titles[each(0..titles.size)]}\n\nML and LW paid.\n\n"
  blank_lines = "\n".repeat(statement.count("\n"))
  expect check(byline + statement + text) == check(byline + blank_lines + text + statement)
}

test "a picture on a statement's own line is no part of it" {
  start = each("# Funding\n", "\nFunding: ")
  expect check("{byline}{start}LW paid for ![ML](x).")
    == ["5: caption on line 5: ML is used but never defined"]
}

test "initials are neither a use nor a definition, but a compound is a use" {
  expect check(
    "{two_authors}We use machine learning (ML).\n\n## Author contributions\n\nMethodology (ML); software (SW).\nMary Lee (ML) led it, and ML wrote it.\n\n## Competing interests\n\nWe sell an SW-based tool.\n"
  ) == ["5: main text: ML is defined but never used again", undefined(14, "SW")]
}

// "@" stands for an author's initials.
const credits: List<Text> = [
  "@ wrote it.",
  "It's @’s.",
  "Mary Lee (@) led it.",
  "Methodology (@); Omar Ruiz [@, LW].",
  "Machine learning (@), odds ratio (@).",
  "Methodology and software (@/LW).",
  "By @–LW, and @—who paid.",
]

test "the findings are the same with an author's initials in a statement as without them" {
  front = "---\nauthor: Mary Lee, Omar Ruiz and Li Wei\n---\n"
  (name, term) = each(("ML", "Machine learning"), ("OR", "Odds ratio"))
  texts: List<Text> = ["So.", "{name}", "{term} ({name})", "Figure 1. {name}"]
  (before, after) = (texts[each(0..texts.size)], texts[each(0..texts.size)])
  source = "{front}{before}\n\n{each("# Funding\n", "Funding: ")}@\n\n# So\n\n{after}"
  credit = credits[each(0..credits.size)].replace("@", name)
  expect check(source.replace("@", credit)) == check(source.replace("@", "So."))
}

test "initials that are joined to another word are an ordinary use" {
  compound = each("ML-based", "non-ML", "ML‑based", "ML–based", "ML--based", "**ML**-based")
  expect check("{byline}# Funding\nAn {compound} tool") == [undefined(5, "ML")]
  expect check("{byline}Machine learning (ML)\n# Funding\nAn {compound} tool").is_empty()
}

test "an abstract in front matter may have a statement and keywords" {
  source = """
    ---
    author: Mary Lee and Sam Wu
    abstract: |
      We use machine learning (ML).

      Funding: ML and SW were paid by the NIH.

      Keywords: ML, CPU
    ---

    ## Contributors

    ML–SW wrote it (ML/SW).
    We built a non-SW tool.
    """
  expect check(source) == [
    "4: abstract: ML is defined but never used again",
    "6: abstract: NIH is used but never defined",
    undefined(14, "SW"),
  ]
}
