import ./helpers { outline }

test "references, keywords and lists of abbreviations aren't checked" {
  heading = each("References", "VII. BIBLIOGRAPHY", "Abbreviations")
  expect outline("A\n\nKeywords: K\n\n## {heading}\n1. J\n\n[^1]: B\n\n### Appendix\nC")
    == "main text: A B C"
}

test "a list that's never checked isn't checked inside another section either" {
  name = each("Keywords", "Key words", "Abbreviations", "References")
  heading = each("### {name}", "**{name}**", "**{name}:**")
  expect outline("## Abstract\nA\n\n{heading}\n\nK\n\n- J\n### Aims\nB\n## Methods\nC")
    == "abstract: A B; main text: C"
  expect outline("## Abstract\nA\n\n{name}: K\n\nB") == "abstract: A B"

  // In a caption, "Abbreviations:" begins a key and not a list.
  expect outline("## Figure 1. A\n\n{name}: K\n\nB")
    == if name == "Abbreviations" { "Figure 1: A K B" } else { "Figure 1: A B" }
}

test "the other ways to mark a paragraph as keywords hold in the abstract too" {
  label = each("**Keywords** ", "Keywords. ", "Keywords—", "Keywords\n", "Keywords : ")
  expect outline("# Abstract\nA\n\n{label}K ![J](x)\n\nB\n# End\n{label}K\n\nC")
    == "abstract: A B; main text: C"
}

test "a heading of keywords hides the text under it" {
  heading =
    each("## Keywords", "## Key words:", "**Keywords**", "**Keywords:**", "***Key words:***")
  expect outline("A\n\n{heading}\n\nK\n\n- J\n\n## Next\nB") == "main text: A B"
}

test "keywords are found in an HTML caption, and after a line that shows nothing" {
  expect outline("<figcaption>A.\nKeywords: K</figcaption>") == "caption on line 1: A"
  expect outline(each("A.\n<!-- so -->", "A\n\n<p>") + "\nKeywords: K") == "main text: A"
}

test "the word in a sentence, in code or in a comment doesn't begin keywords" {
  before = each(
    "so\nkeywords:",
    "so\n<!-- so. -->\nkeywords:",
    "So. Keywords:",
    "So.\nKeywords are",
    "So.\n`Keywords:`",
    "`So.\nKeywords: K`",
    "So <!-- so.\nKeywords: K -->",
  )
  expect outline("{before} A") == "main text: A"
}

// "@K" stands for a paragraph with the word K and a key.
fn outline_with_keys(paragraphs: [Str]) -> Text {
  outline(paragraphs.join("\n\n").replace("@", "CI, confidence interval. "))
}

test "only the one paragraph after a caption, its table or its picture can be its key" {
  expect outline_with_keys(["Figure 1. A", "@K", "@J"]) == "Figure 1: A K; main text: J"
  expect outline_with_keys(["Figure 1. A", each("so", "---", "# So", "    code"), "@K"])
    == "Figure 1: A; main text: K"
  expect outline_with_keys(["Figure 1. A", "[^1]: @K"]) == "Figure 1: A; main text: K"
  expect outline_with_keys(["Figure 1. A", "Figure 2. @K"]) == "Figure 1: A; Figure 2: K"
  expect outline_with_keys(["| A |\n|-|", "@K"]) == "main text: A K"
  expect outline_with_keys(["Table 1. A", "@K", "| B |\n|-|", "@J"]) == "Table 1: A K B J"
}

test "a key is read with its caption, unless the table is between them" {
  expect outline_with_keys(["| B |\n|-|", "Table 1. A", "@K"]) == "Table 1: A K B"
  expect outline_with_keys(["Table 1. A", "| B |\n|-|", "@K"]) == "Table 1: A B K"
}

test "a picture takes a key only if it has text, and stands by itself" {
  expect outline_with_keys(["![A](x)", "@K"]) == "caption on line 1: A K"
  expect outline_with_keys([each("![](x)", "So ![so](x) so."), "@K"]) == "main text: K"
  expect outline_with_keys(["Table 1. A", each("![](x)", "| ![so](x) |\n|-|"), "@K"])
    == "Table 1: A K"
}

test "a key doesn't hand a table or a picture to the wrong caption" {
  expect outline_with_keys(["| A |\n|-|", "@K", "Table 1. X", "| B |\n|-|"])
    == "main text: A K; Table 1: X B"
  expect outline_with_keys(["Figure 1. X", "![](x)", "![](y)", "@K", "Figure 2. Y"])
    == "Figure 1: X K; Figure 2: Y"
  expect outline_with_keys(["# Table 1", "X", "| A |\n|-|", "@K", "# Table 2", "Y"])
    == "Table 1: X A K; Table 2: Y"
}
