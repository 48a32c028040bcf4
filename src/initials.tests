// In an author statement, an author's initials are neither a use nor a definition.
import ./helpers { check }
import ./samples { body, byline, two_authors, undefined }

test "an author's initials need no definition in a statement" {
  front = "---\ntitle: Kidneys\nauthor: Jane A. Roe and Li Wei\n---"
  statement = """
    ## Author contributions

    JAR and LW designed the study. JR checked LW's data.
    """
  expect check(front + body + statement).is_empty()
}

test "other letters of a name aren't its initials" {
  front = """
    ---
    authors: ["Jean-Paul van der Berg", "K.T. Oduya^1,2^"]
    ---
    """
  statement = """
    ## 7. Authors' Contributions

    JPB and KTO wrote it.

    JB and KO revised it.
    PB drew the figures.
    """
  expect check(front + body + statement) == [undefined(18, "PB")]
}

test "grants, affiliations and keywords aren't authors" {
  front = """
    ---
    author:
      - name: Jane A. Roe
        affiliations:
          - name: Harbor Medical School
      - name: Li Wei
        affiliation: Kidney Research Unit
    keywords:
      - Blood Pressure
    ---
    """
  statement = """
    ## Funding

    JAR and LW hold grant R01DK123456.
    HMS paid for travel.
    KRU lent a room.
    BP cuffs were donated.
    """
  expect check(front + body + statement) == [
    undefined(22, "R01DK123456"),
    undefined(23, "HMS"),
    undefined(24, "KRU"),
    undefined(25, "BP"),
  ]
}

test "other people's initials are reported" {
  front = "---\nauthor: Jane A. Roe; Li Wei\n---"
  statement = """
    **Acknowledgements**

    JAR and LW thank
    TKB for the samples.
    """
  expect check(front + body + statement) == [undefined(16, "TKB")]
}

test "authors who are named only in the text aren't recognized" {
  statement = """
    ## Author contributions

    JAR designed the study.
    LW wrote it.
    """
  expect check("# Kidneys\n\nJane A. Roe and Li Wei" + body + statement)
    == [undefined(15, "JAR"), undefined(16, "LW")]
}

test "a plural or a compound isn't anyone's initials" {
  expect check("{byline}# Funding\nMLs, LW-2041, ML-LW")
    == [undefined(5, "ML"), undefined(5, "LW-2041"), undefined(5, "ML-LW")]
}

test "initials may also be an abbreviation" {
  expect check("{byline}# Funding\nML\n# So\nMachine learning (ML), ML").is_empty()
  expect check("{byline}Abstract: Machine learning (ML), ML\n# Funding\nML").is_empty()
  expect check("{byline}# Funding\nThe Marine Lab (ML) paid. ML had no say.").is_empty()
  expect check("{byline}Machine learning (ML)\n# Funding\nML")
    == ["4: main text: ML is defined but never used again"]
  expect check("{byline}Machine learning (ML), ML\n# Funding\nMary Lee (ML)").is_empty()
}

test "a longer name may begin with an author's initials" {
  expect check("{byline}# Funding\nMachine learning/artificial intelligence (ML/AI), ML/AI")
    .is_empty()
}

test "the rest of a statement is checked" {
  front = "---\nauthor:\n- Jane A. Roe, PhD\n- Li Wei\n---"
  statements = """
    **Competing interests:** JAR and LW have none.

    *Funding*: LW was paid by the National Institutes of Health (NIH).
    """
  expect check(front + body + statements) == ["17: main text: NIH is defined but never used again"]
}

test "initials are neither a use nor a definition, but a compound is a use" {
  source = """
    {two_authors}We use machine learning (ML).

    ## Author contributions

    Methodology (ML); software (SW).
    Mary Lee (ML) led it, and ML wrote it.

    ## Competing interests

    We sell an SW-based tool.
    """
  expect check(source) == ["5: main text: ML is defined but never used again", undefined(14, "SW")]
}

// "@" stands for an author's initials.
const credits: List<Text> = [
  "@ wrote it.",
  "It's @’s.",
  "Mary Lee (@) led it.",
  "Methodology (@); Omar Ruiz [@, LW].",
  "Machine learning (@), odds ratio (@).",
  "Methodology and software (@/LW).",
  "By @–LW, and @—who paid.",
]

test "the findings are the same with an author's initials in a statement as without them" {
  front = "---\nauthor: Mary Lee, Omar Ruiz and Li Wei\n---\n"
  (name, term) = each(("ML", "Machine learning"), ("OR", "Odds ratio"))
  texts: List<Text> = ["So.", "{name}", "{term} ({name})", "Figure 1. {name}"]
  (before, after) = (texts[each(0..texts.size)], texts[each(0..texts.size)])
  source = "{front}{before}\n\n{each("# Funding\n", "Funding: ")}@\n\n# So\n\n{after}"
  credit = credits[each(0..credits.size)].replace("@", name)
  expect check(source.replace("@", credit)) == check(source.replace("@", "So."))
}

test "initials that are joined to another word are an ordinary use" {
  compound = each("ML-based", "non-ML", "ML‑based", "ML–based", "ML--based", "**ML**-based")
  expect check("{byline}# Funding\nAn {compound} tool") == [undefined(5, "ML")]
  expect check("{byline}Machine learning (ML)\n# Funding\nAn {compound} tool").is_empty()
}
