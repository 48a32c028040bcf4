import ./helpers { check }

test "the abstract and the main text each need their own definitions" {
  each_undefined = """
    # Abstract
    Machine learning (ML) and AI
    # Body
    ML and artificial intelligence (AI)
    """
  expect check(each_undefined) == [
    "2: abstract: ML is defined but never used again",
    "2: abstract: AI is used but only defined in another section",
    "4: main text: ML is used but only defined in another section",
    "4: main text: AI is defined but never used again",
  ]

  each_defined = """
    # Abstract
    Machine learning (ML), ML
    # Body
    Maximum likelihood (ML), ML
    """
  expect check(each_defined).is_empty()
}

test "each caption needs its own definitions" {
  source = """
    Figure 1. Machine learning (ML), ML

    Figure 2. ML

    ML

    ![a
    ML](x)
    """
  expect check(source) == [
    "3: Figure 2: ML is used but only defined in another section",
    "5: main text: ML is used but only defined in another section",
    "8: caption on line 7: ML is used but only defined in another section",
  ]
}

test "another section's definition can't take a use out of a long compound" {
  body = "Reverse transcription polymerase chain reaction (RT-PCR), A-B-C-D-E-RT-PCR.\n\n"
  expect check(body).is_empty()
  expect check(body + "Figure 1. Ant bee cat dog eel red tern (A-B-C-D-E-RT), A-B-C-D-E-RT.")
    .is_empty()
}
