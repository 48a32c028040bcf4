import ../helpers { outline }

test "references, keywords and lists of abbreviations aren't checked" {
  heading = each("References", "VII. BIBLIOGRAPHY", "Abbreviations")
  source = """
    A

    Keywords: K

    ## {heading}
    1. J

    [^1]: B

    ### Appendix
    C
    """
  expect outline(source) == "main text: A B C"
}

test "a list that's never checked isn't checked inside another section either" {
  name = each("Keywords", "Key words", "Abbreviations", "References")
  heading = each("### {name}", "**{name}**", "**{name}:**")
  source = """
    ## Abstract
    A

    {heading}

    K

    - J
    ### Aims
    B
    ## Methods
    C
    """
  expect outline(source) == "abstract: A B; main text: C"
  expect outline("## Abstract\nA\n\n{name}: K\n\nB") == "abstract: A B"

  // In a caption, "Abbreviations:" begins a key and not a list.
  expect outline("## Figure 1. A\n\n{name}: K\n\nB")
    == if name == "Abbreviations" { "Figure 1: A K B" } else { "Figure 1: A B" }
}
