import ./helpers { check, findings_in, outline }

test "keywords under the abstract's heading aren't part of the abstract" {
  source = """
    ## Abstract

    We study machine learning (ML).

    **Keywords:** ML; CPU

    ## Introduction

    Text.
    """
  expect check(source) == ["3: abstract: ML is defined but never used again"]
}

test "keywords may follow a full stop, and run to the end of the paragraph" {
  source = """
    Abstract: We study scans.
    Key words: MRI, computed tomography (CT),
    PET

    We use CT.
    """
  expect check(source) == ["5: main text: CT is used but never defined"]
}

test "keywords don't end the abstract, and a sentence that wraps before the word is prose" {
  source = """
    ## Abstract

    We study machine learning (ML).

    *KEYWORDS*: GPU

    ML is fast.

    ## Methods

    We searched with the following
    keywords: CKD and kidney.
    """
  expect check(source) == ["12: main text: CKD is used but never defined"]
}

test "a footnote may be keywords, but its first word labels nothing else" {
  expect check("[^a]: **Keywords** ML").is_empty()
  expect check("[^a]: {each("Abstract", "References")}: ML")
    == ["1: main text: ML is used but never defined"]
}

test "the other ways to mark a paragraph as keywords hold in the abstract too" {
  label = each("**Keywords** ", "Keywords. ", "Keywords—", "Keywords\n", "Keywords : ")
  source = """
    # Abstract
    A

    {label}K ![J](x)

    B
    # End
    {label}K

    C
    """
  expect outline(source) == "abstract: A B; main text: C"
}

test "a heading of keywords hides the text under it" {
  heading =
    each("## Keywords", "## Key words:", "**Keywords**", "**Keywords:**", "***Key words:***")
  source = """
    A

    {heading}

    K

    - J

    ## Next
    B
    """
  expect outline(source) == "main text: A B"
}

test "keywords are found in an HTML caption, and after a line that shows nothing" {
  expect outline("<figcaption>A.\nKeywords: K</figcaption>") == "caption on line 1: A"
  expect outline(each("A.\n<!-- so -->", "A\n\n<p>") + "\nKeywords: K") == "main text: A"
}

test "the word in a sentence, in code or in a comment doesn't begin keywords" {
  before = each(
    "so\nkeywords:",
    "so\n<!-- so. -->\nkeywords:",
    "So. Keywords:",
    "So.\nKeywords are",
    "So.\n`Keywords:`",
    "`So.\nKeywords: K`",
    "So <!-- so.\nKeywords: K -->",
  )
  expect outline("{before} A") == "main text: A"
}

// Keywords go between the two texts, which make findings that depend on where each section ends.
table Spot       | before: Str                                | after: Str {
  top            | ""                                         | "\n\nML"
  main           | "Machine learning (ML).\n\n"               | "\n\nCPU"
  main_line      | "Machine learning (ML).\n"                 | "\n\nCPU"
  after_italics  | "*Machine learning (ML).*\n"               | "\n\nCPU"
  after_address  | "ML is at https://x.org/a.\n"              | "\n\nCPU"
  abstract       | "# Abstract\n\nMachine learning (ML).\n\n" | "\n\nCPU\n\n# Next\n\nML"
  last_abstract  | "# Abstract\n\nMachine learning (ML).\n\n" | "\n\nML"
  run_in         | "Abstract: Machine learning (ML).\n"       | "\n\nML"
  front_matter   | "---\nabstract: |\n  Machine learning (ML).\n  " | "\n\n  CPU\n---\nML"
  yaml_paragraph | "---\nabstract: |\n  Machine learning (ML)\n\n  " | "\n\n  CPU\n---\nML"
  caption        | "Figure 1. Machine learning (ML).\n"       | "\n\nML"
  legend         | "## Figure 1. Machine learning (ML)\n\n"   | "\n\nCPU"
  above_table    | "Table 1. Machine learning (ML).\n\n"      | "\n\n| CPU |\n|-|"
  quote          | "> Machine learning (ML).\n> "             | "\n\nCPU"
  list_item      | "- Machine learning (ML).\n- "             | "\n- CPU"
  footnote       | "[^1]: Machine learning (ML).\n"           | "\n\nCPU"
  references     | "# References\n\n"                         | "\n\nCPU"
}

table KeywordsLabel | before: Str        | after: Str {
  plain             | "Keywords:"        | ""
  two_words         | "key words:"       | ""
  bold              | "**Keywords:**"    | ""
  italic            | "*KEYWORDS*:"      | ""
  underscores       | "__Key Words__:"   | ""
  html              | "<b>Keywords:</b>" | ""
  all_bold          | "**Keywords:"      | "**"
}

table Keyword | text: Str {
  use         | " ML;"
  undefined   | " GPU,"
  definition  | " central processing unit (CPU)"
  conflict    | " maximum likelihood (ML)"
  numeral     | " VI"
  next_line   | "\n  CPU"
  caption     | " so.\n  Figure 2. GPU"
  title       | " so.\n  Abstract: GPU"
  picture     | " ![graphics processing unit (GPU)](x)"
}

test "the findings are the same with any keywords as with none" (
  label: KeywordsLabel,
  first: Keyword,
  rest: List<Keyword>,
) {
  spot = each(Spot.all)
  keywords = label.before + first.text + rest.map(keyword => keyword.text).join("") + label.after
  blank_lines = "\n".repeat(keywords.count("\n"))
  expect findings_in(spot.before + keywords + spot.after)
    == findings_in(spot.before + blank_lines + spot.after)
}
