import ./helpers { outline }

test "references, keywords and lists of abbreviations aren't checked" {
  heading = each("References", "VII. BIBLIOGRAPHY", "Abbreviations")
  expect outline("A\n\nKeywords: K\n\n## {heading}\n1. J\n\n[^1]: B\n\n### Appendix\nC")
    == "main text: A B C"
}

test "a list that's never checked isn't checked inside another section either" {
  name = each("Keywords", "Key words", "Abbreviations", "References")
  heading = each("### {name}", "**{name}**", "**{name}:**")
  expect outline("## Abstract\nA\n\n{heading}\n\nK\n\n- J\n### Aims\nB\n## Methods\nC")
    == "abstract: A B; main text: C"
  expect outline("## Abstract\nA\n\n{name}: K\n\nB") == "abstract: A B"

  // In a caption, "Abbreviations:" begins a key and not a list.
  expect outline("## Figure 1. A\n\n{name}: K\n\nB")
    == if name == "Abbreviations" { "Figure 1: A K B" } else { "Figure 1: A B" }
}

test "the other ways to mark a paragraph as keywords hold in the abstract too" {
  label = each("**Keywords** ", "Keywords. ", "Keywords—", "Keywords\n", "Keywords : ")
  expect outline("# Abstract\nA\n\n{label}K ![J](x)\n\nB\n# End\n{label}K\n\nC")
    == "abstract: A B; main text: C"
}

test "a heading of keywords hides the text under it" {
  heading =
    each("## Keywords", "## Key words:", "**Keywords**", "**Keywords:**", "***Key words:***")
  expect outline("A\n\n{heading}\n\nK\n\n- J\n\n## Next\nB") == "main text: A B"
}

test "keywords are found in an HTML caption, and after a line that shows nothing" {
  expect outline("<figcaption>A.\nKeywords: K</figcaption>") == "caption on line 1: A"
  expect outline(each("A.\n<!-- so -->", "A\n\n<p>") + "\nKeywords: K") == "main text: A"
}

test "the word in a sentence, in code or in a comment doesn't begin keywords" {
  before = each(
    "so\nkeywords:",
    "so\n<!-- so. -->\nkeywords:",
    "So. Keywords:",
    "So.\nKeywords are",
    "So.\n`Keywords:`",
    "`So.\nKeywords: K`",
    "So <!-- so.\nKeywords: K -->",
  )
  expect outline("{before} A") == "main text: A"
}
