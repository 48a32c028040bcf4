import ./helpers { outline }

test "references, keywords and lists of abbreviations aren't checked" {
  heading = each("References", "VII. BIBLIOGRAPHY", "Abbreviations")
  expect outline("A\n\nKeywords: K\n\n## {heading}\n1. J\n\n[^1]: B\n\n### Appendix\nC")
    == "main text: A B C"
}

test "a list that's never checked isn't checked inside another section either" {
  name = each("Keywords", "Key words", "Abbreviations", "References")
  heading = each("### {name}", "**{name}**", "**{name}:**")
  expect outline("## Abstract\nA\n\n{heading}\n\nK\n\n- J\n### Aims\nB\n## Methods\nC")
    == "abstract: A B; main text: C"
  expect outline("## Abstract\nA\n\n{name}: K\n\nB") == "abstract: A B"

  // In a caption, "Abbreviations:" begins a key and not a list.
  expect outline("## Figure 1. A\n\n{name}: K\n\nB")
    == if name == "Abbreviations" { "Figure 1: A K B" } else { "Figure 1: A B" }
}

test "the other ways to mark a paragraph as keywords hold in the abstract too" {
  label = each("**Keywords** ", "Keywords. ", "Keywords—", "Keywords\n", "Keywords : ")
  expect outline("# Abstract\nA\n\n{label}K ![J](x)\n\nB\n# End\n{label}K\n\nC")
    == "abstract: A B; main text: C"
}

test "a heading of keywords hides the text under it" {
  heading =
    each("## Keywords", "## Key words:", "**Keywords**", "**Keywords:**", "***Key words:***")
  expect outline("A\n\n{heading}\n\nK\n\n- J\n\n## Next\nB") == "main text: A B"
}

test "keywords are found in an HTML caption, and after a line that shows nothing" {
  expect outline("<figcaption>A.\nKeywords: K</figcaption>") == "caption on line 1: A"
  expect outline(each("A.\n<!-- so -->", "A\n\n<p>") + "\nKeywords: K") == "main text: A"
}

test "the word in a sentence, in code or in a comment doesn't begin keywords" {
  before = each(
    "so\nkeywords:",
    "so\n<!-- so. -->\nkeywords:",
    "So. Keywords:",
    "So.\nKeywords are",
    "So.\n`Keywords:`",
    "`So.\nKeywords: K`",
    "So <!-- so.\nKeywords: K -->",
  )
  expect outline("{before} A") == "main text: A"
}

test "a picture is read after its caption" {
  gap = each("\n", "\n\n")
  expect outline("![A](x){gap}Figure 1. B\n\n![C](x){gap}Figure 2. D")
    == "Figure 1: B A; Figure 2: D C"
  expect outline("Figure 1. B{gap}![A](x)\n\nFigure 2. D{gap}![C](x)")
    == "Figure 1: B A; Figure 2: D C"
  expect outline("![Figure 1: A](x){gap}Figure 1. B") == "Figure 1: B A"
  expect outline("![Figure 1: A](x){gap}Figure 2. B") == "Figure 1: A; Figure 2: B"
}

test "a table is read after its caption, and is main text if it has none" {
  first = "| A |\n|-|\n| ![](x) B |"
  second = "| C |\n|-|"
  expect outline("{first}\n\nTable 1. X\n\n{second}\nTable 2. Y") == "Table 1: X A B; Table 2: Y C"
  expect outline("Table 1. X\n{first}\n\nTable 2. Y\n\n{second}") == "Table 1: X A B; Table 2: Y C"
  expect outline("{second}\n\n" + each(": X", "Table: X")) == "caption on line 4: X C"
  expect outline("{second}\n\nFigure 1. X\n\n: Y") == "main text: C Y; Figure 1: X"
}

// "@K" stands for a paragraph with the word K and a key.
fn outline_with_keys(paragraphs: [Str]) -> Text {
  outline(paragraphs.join("\n\n").replace("@", "CI, confidence interval. "))
}

test "only the one paragraph after a caption, its table or its picture can be its key" {
  expect outline_with_keys(["Figure 1. A", "@K", "@J"]) == "Figure 1: A K; main text: J"
  expect outline_with_keys(["Figure 1. A", each("so", "---", "# So", "    code"), "@K"])
    == "Figure 1: A; main text: K"
  expect outline_with_keys(["Figure 1. A", "[^1]: @K"]) == "Figure 1: A; main text: K"
  expect outline_with_keys(["Figure 1. A", "Figure 2. @K"]) == "Figure 1: A; Figure 2: K"
  expect outline_with_keys(["| A |\n|-|", "@K"]) == "main text: A K"
  expect outline_with_keys(["Table 1. A", "@K", "| B |\n|-|", "@J"]) == "Table 1: A K B J"
}

test "a key is read with its caption, unless the table is between them" {
  expect outline_with_keys(["| B |\n|-|", "Table 1. A", "@K"]) == "Table 1: A K B"
  expect outline_with_keys(["Table 1. A", "| B |\n|-|", "@K"]) == "Table 1: A B K"
}

test "a picture takes a key only if it has text, and stands by itself" {
  expect outline_with_keys(["![A](x)", "@K"]) == "caption on line 1: A K"
  expect outline_with_keys([each("![](x)", "So ![so](x) so."), "@K"]) == "main text: K"
  expect outline_with_keys(["Table 1. A", each("![](x)", "| ![so](x) |\n|-|"), "@K"])
    == "Table 1: A K"
}

test "a key doesn't hand a table or a picture to the wrong caption" {
  expect outline_with_keys(["| A |\n|-|", "@K", "Table 1. X", "| B |\n|-|"])
    == "main text: A K; Table 1: X B"
  expect outline_with_keys(["Figure 1. X", "![](x)", "![](y)", "@K", "Figure 2. Y"])
    == "Figure 1: X K; Figure 2: Y"
  expect outline_with_keys(["# Table 1", "X", "| A |\n|-|", "@K", "# Table 2", "Y"])
    == "Table 1: X A K; Table 2: Y"
}

// A single letter stands for a table that holds it.
fn outline_with_tables(paragraphs: [Str]) -> Text {
  outline(
    paragraphs.map(text => if text.size == 1 { "| {text} |\n|-|" } else { "{text}" }).join("\n\n")
  )
}

test "outside a legend, anything but a key parts two tables" {
  between = each("so", "---", "# So", "    code", "![](x)", "[^1]: so")
  expect outline_with_tables(["Table 1. X", "A", between, "B"]) == "Table 1: X A; main text: B"
  expect outline_with_tables(["A", between, "B", "Table 1. X"]) == "main text: A; Table 1: X B"
}

test "in a legend, only what would end it parts two tables" {
  start = each("# Tables\n\nTable 1. X", "So\n\n## Table 1. X")
  between = each("so\n\n- so", "    code", "![](x)", "[^1]: so")
  expect outline_with_tables([start, between, "A", between, "B", "## Table 2. Y", "C"])
    == "Table 1: X A B; Table 2: Y C"
  expect outline_with_tables([start, "A", each("---", "### So", "**So**"), "B"])
    == "main text: B; Table 1: X A"
}

test "pictures in cells don't part two tables" {
  expect outline_with_tables(["Table 1. X", "| A |\n|-|\n| ![](x) |", "B"]) == "Table 1: X A B"
}

test "several tables reach their caption past a key" {
  key = "CI, confidence interval."
  expect outline_with_tables(["A", "B", key, "Table 1. X", "C", "D", key, "Table 2. Y"])
    == "Table 1: X A B; Table 2: Y C D"
}

test "a caption's only table isn't taken for a later caption that has none" {
  expect outline_with_tables(["Table 1. X", "A", "B", "Table 2. Y", "C", "Table 3. Z"])
    == "Table 1: X A B; Table 2: Y C; Table 3: Z"
}

test "a picture with a label shares only the caption that has that label" {
  expect outline("Figure 1. X\n\n![Figure 1: A](x)\n![B](x)\n\nFigure 2. Y\n\n![C](x)")
    == "Figure 1: X A B; Figure 2: Y C"
  expect outline("Figure 1. X\n\n![A](x)\n![Figure 2: B](x)\n![C](x)")
    == "Figure 1: X A; Figure 2: B; caption on line 5: C"
  expect outline("Figure 1. X\n\n![A](x)\n![B](x)\n\nFigure 2. Y\n\n![Figure 3: C](x)")
    == "Figure 1: X A; Figure 2: Y B; Figure 3: C"
}

test "a picture among a caption's sentences doesn't go with the next caption's" {
  expect outline("![A](x)\n\nFigure 1. X ![B](x).\n\n![C](x)\n\nFigure 2. Y")
    == "Figure 1: X A; caption on line 3: B; Figure 2: Y C"
}
