// The manuscript's list of abbreviations, which teaches terms but defines nothing.
import ./helpers { check }

test "the list of abbreviations teaches terms, but defines nothing" {
  source = """
    ## Abstract

    HbA1c fell.

    ## Introduction

    We measured glycated hemoglobin (HbA1c) and
    oxygen saturation (SpO2). HbA1c fell, and so did
    BMI and
    the pulse (EKG).

    ## Abbreviations

    - BMI: body mass index
    - EKG: electrocardiogram
    - HbA1c: Glycated hemoglobin
    - MRI: magnetic resonance imaging
    - SpO2: oxygen saturation
    """
  expect check(source) == [
    "3: abstract: HbA1c is used but only defined in another section",
    "8: main text: SpO2 is defined but never used again",
    "9: main text: BMI is used but never defined",
    "10: main text: EKG is used but never defined; the words before it don't spell it out",
  ]
}

test "a table of abbreviations teaches terms, and a caption's key doesn't" {
  with_table = """
    We made a catalyst (silver nanoparticles [AgNPs]). Each AgNP was round.
    It gave off methane (CH4).

    Figure 1. CH4 by day. Abbreviation: CH4, methane.

    ## List of abbreviations

    | Short form | Term |
    |---|---|
    | AgNP | silver nanoparticle |
    """
  expect check(with_table) == [
    "2: main text: CH4 is used but only defined in another section; the words before it don't spell it out",
  ]

  with_key = """
    Methane (CH4).

    Figure 1. So.

    Abbreviations: CH4, methane.
    """
  expect check(with_key) == [
    "1: main text: CH4 is used but only defined in another section; the words before it don't spell it out",
  ]
}

test "a list teaches every section, however it's laid out and wherever it stands" {
  list = each(
    """
      Abbreviations: CH4, methane; HbA1c, glycated
      hemoglobin; n, number.
      """,
    """
      *Abbreviations:*
      HbA1c = glycated hemoglobin
      n = number
      CH4 = methane
      """,
    """
      **Abbreviations**

      CH4: methane\\
      HbA1c: glycated
      hemoglobin
      95% CI: so
      """,
    """
      # Abbreviations
      1. **CH4s**, Methanes.
      2. HbA1c's, glycated
         hemo, globin
      """,
    """
      # Abbreviations
      CH4 | methane
      -|-
      **HbA1c:** | glycated-hemoglobin
      """,
  )
  text = each("", "Abstract: ", "Figure 1. ")
    + "So methane [CH4], CH4 and glycated hemoglobin (hereafter HbA1c), HbA1c."
  expect check(each("{list}\n\n# Next\n\n{text}", "{text}\n\nSo.\n\n{list}")).is_empty()
}

test "nothing but the list's own entries teaches a term" {
  list = each(
    "CH4: methane",
    "# References\nCH4: methane",
    "# Keywords\nCH4: methane",
    "# Abbreviations\n# References\nCH4: methane",
    "# Abbreviations\nKeywords: so; CH4: methane",
    "# Abbreviations\n`CH4: methane` [so](a;CH4:methane)\n\n    CH4: methane",
    "# Abbreviations\nCH4 | methane | gas\n-|-|-",
    "# Abbreviations\nCH4: methane gas\nCH3: methane",
  )
  expect check("Methane (CH4).\n\n{list}")[0]
    .starts_with("1: main text: CH4 is used but never defined")
}

test "a listed term has to be directly before its short form, and in one sentence" {
  before = each(
    "marsh gas levels",
    "marsh gas.",
    "marsh gas,",
    "marsh. Gas",
    "marsh `a` gas",
    "(see marsh gas)",
    "gas",
  )
  expect check("So {before} (CH4).\n\nAbbreviations: CH4, marsh gas")
    == ["1: main text: CH4 is used but never defined; the words before it don't spell it out"]
}

test "a listed term may have any punctuation, and is quoted as the section has it" {
  term =
    each("Marsh-gases", "poly (so) ether", "poly(so)", "5′ end", "E. coli", "ratio of a:b", "Na+")
  source = """
    Zip queue (ZQ), ZQ and
    {term} (ZQ).

    Abbreviations: ZQ, {term.replace("Marsh-gases", "marsh gas")}
    """
  expect check(source)
    == ["2: main text: ZQ is defined as \"{term}\", which conflicts with \"Zip queue\" on line 1"]
}

test "a list doesn't change a term that's found without it" {
  expect check("Fast zip queue (ZQ), zip queue (ZQ), ZQ.\n\nAbbreviations: ZQ, fast zip queue")
    .is_empty()
}

test "a listed term may be of any length" {
  written = "nuclei of children's bacteria analyses ".repeat(10)
  listed = "nucleus of child bacterium analysis ".repeat(10)
  expect check("So {written}(ZQ), ZQ.\n\nAbbreviations: ZQ, {listed}").is_empty()
}
