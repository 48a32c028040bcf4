// When a paragraph's first word labels it, and when it only begins a sentence.
import ./helpers { check, findings_in, places }

test "prose that resembles a label or a heading is main text" {
  source = """
    *Abstract*—We time a GPU.

    Machine learning (ML) is good.

    *Abstract* words are hard for ML.

    *References* are pointers that the CPU follows.

    **Keywords** machine learning, NLP

    ### `const` references

    The MMU is fast.

    ## References

    Roe JA. The TLB.
    """
  expect check(source) == [
    "1: abstract: GPU is used but never defined",
    "7: main text: CPU is used but never defined",
    "13: main text: MMU is used but never defined",
  ]
}

test "a label that a sentence goes on from begins neither a caption nor the references" {
  source = """
    We use machine learning (ML).

    Table 1 [12, p. 5] lists ML.

    **Figure 2-1** (A) Speed of ML

    S1 Fig. shows ML.

    **References** are pointers to the CPU.

    **References:** Roe JA, on the GPU.
    """
  expect check(source) == [
    "5: Figure 2-1: ML is used but only defined in another section",
    "9: main text: CPU is used but never defined",
  ]
}

// Each of these follows a word that may label its paragraph.
table Sequel   | text: Str       | is_sentence: Bool {
  small        | " are"          | true
  accented     | " été"          | true
  hyphenated   | " re-used"      | true
  dash         | "—pointers"     | true
  in_emphasis  | " _are_"        | true
  link         | " [are](X.Y)"   | true
  after_code   | " `A: B.` are"  | true
  after_aside  | " (or not) are" | true
  capital      | " We"           | false
  dash_capital | "—We"           | false
  mixed        | " mRNAs"        | false
  joined       | " t-Tests"      | false
  digit        | " p53"          | false
  colon        | ": we"          | false
  full_stop    | ". we"          | false
  next_line    | "\nwe"          | false
}

test "a word labels its paragraph unless a sentence goes on from it" {
  (word, labeled) = each(("Abstract", "abstract: ML"), ("References", ""), ("BIBLIOGRAPHY", ""))
  emphasis = each("*@*", "**@**", "_@_", "<b>@</b>")
  sequel = each(Sequel.all)
  found = places("{emphasis.replace("@", word)}{sequel.text} ML")
  expect found.filter(place => place.ends_with(": ML")).join("")
    == if sequel.is_sentence { "main text: ML" } else { labeled }
}

test "keywords and a list of abbreviations keep their labels, whatever follows" {
  expect findings_in("**{each("Keywords", "Abbreviations")}**{each(Sequel.all).text} ML").is_empty()
}
