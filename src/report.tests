import ./helpers { check }

test "the spec's example raises no complaint" {
  expect check("Central processing units (CPUs) get hot.\nThe CPU's fan helps.").is_empty()
  expect check("").is_empty()
}

test "every line that uses an abbreviation too early is given" {
  expect check("ML, ML\nML\nML ML\nmachine learning (ML)\nML")
    == ["1: main text: ML is used before its definition on line 4 (also on lines 2, 3)"]
  expect check("\nGPUs\nGPU's") == ["2: main text: GPU is used but never defined (also on line 3)"]
}

test "a conflict gives both terms and both lines" {
  expect check("Machine learning (ML)\nML by maximum\nlikelihood (ML)") == [
    `3: main text: ML is defined as "maximum likelihood", which conflicts with "Machine learning" on line 1`,
  ]
}

test "findings come in the order of their lines" {
  expect check("ML\nAI\nmachine learning (ML)") == [
    "1: main text: ML is used before its definition on line 3",
    "2: main text: AI is used but never defined",
    "3: main text: ML is defined but never used again",
  ]
}

test "the abstract and the main text each need their own definitions" {
  expect check(
    "# Abstract\nMachine learning (ML) and AI\n# Body\nML and artificial intelligence (AI)"
  )
    == [
      "2: abstract: ML is defined but never used again",
      "2: abstract: AI is used but only defined in another section",
      "4: main text: ML is used but only defined in another section",
      "4: main text: AI is defined but never used again",
    ]
  expect check("# Abstract\nMachine learning (ML), ML\n# Body\nMaximum likelihood (ML), ML")
    .is_empty()
}

test "each caption needs its own definitions" {
  expect check("Figure 1. Machine learning (ML), ML\n\nFigure 2. ML\n\nML\n\n![a\nML](x)") == [
    "3: Figure 2: ML is used but only defined in another section",
    "5: main text: ML is used but only defined in another section",
    "8: caption on line 7: ML is used but only defined in another section",
  ]
}

test "a heading in capitals only uses what's defined" {
  expect check("# DATA AND METHODS\nMachine learning (ML)\n# ML RESULTS\n# The GPU")
    == ["4: main text: GPU is used but never defined"]
}

test "a would-be definition whose letters don't match is explained" {
  expect check("An electrocardiogram (EKG).")
    == ["1: main text: EKG is used but never defined; the words before it don't spell it out"]
}

test "a term may hold its letters inside its words" {
  expect check(
    "We gave sodium–glucose cotransporter 2 (SGLT2) inhibitors.\nWe measured alanine aminotransferase (ALT).\nSGLT2 inhibitors lowered ALT.\n"
  ).is_empty()
  expect check(
    "ALT matters.\nSerum alanine aminotransferase (ALT) rose, and then ALT fell.\nWe ran an accelerated life test (ALT).\n"
  )
    == [
      "1: main text: ALT is used before its definition on line 2",
      `3: main text: ALT is defined as "accelerated life test", which conflicts with "alanine aminotransferase" on line 2`,
    ]
}

test "words that lack the letters, or begin with a small word, are refused with the hint" {
  expect check(
    "We bought a chip (CPU).\nIt rose as a result (ALT).\nWe measured glycated hemoglobin (HbA1c).\n"
  )
    == [
      "1: main text: CPU is used but never defined; the words before it don't spell it out",
      "2: main text: ALT is used but never defined; the words before it don't spell it out",
      "3: main text: HbA1c is used but never defined; the words before it don't spell it out",
    ]
}

test "a term may have parentheses of its own, and is quoted whole" {
  expect check(
    "We coated it with poly(ethylene glycol) (PEG).\nPolyethylene glycol (PEG) is cheap, so PEG won.\nWe also tried poly(methyl methacrylate) (PMMA).\nShe had a percutaneous endoscopic gastrostomy (PEG).\n"
  )
    == [
      "3: main text: PMMA is defined but never used again",
      `4: main text: PEG is defined as "percutaneous endoscopic gastrostomy", which conflicts with "poly(ethylene glycol)" on line 1`,
    ]
}

test "a short form that follows itself is a use, even if it's a compound" {
  (term, name) = each(
    ("central processing unit", "CPU"),
    ("reverse transcription polymerase chain reaction", "RT-PCR"),
    ("severe acute respiratory syndrome coronavirus 2", "SARS-CoV-2"),
    ("input/output", "I/O"),
  )
  between = each("", "s", "-based", " data", " data we had seen before")
  expect check("A {term} ({name}).\nSome {name}{between} ({name}; Li 2020).").is_empty()
}

test "spellings of one term raise no complaint, in any order" {
  spellings = ["case study method", "casestudy method", "cases study method"]
  expect check([0; 3].map(_ => spellings[each(0..3)] + " (CSM), CSM.").join("\n")).is_empty()
}

test "words that differ in their last letters conflict" {
  expect check("A policy index (PI), PI.\nA police index (PI).") == [
    `2: main text: PI is defined as "police index", which conflicts with "policy index" on line 1`,
  ]
}

test "another section's definition can't take a use out of a long compound" {
  body = "Reverse transcription polymerase chain reaction (RT-PCR), A-B-C-D-E-RT-PCR.\n\n"
  expect check(body).is_empty()
  expect check(body + "Figure 1. Ant bee cat dog eel red tern (A-B-C-D-E-RT), A-B-C-D-E-RT.")
    .is_empty()
}

test "a short form with a dash or a decimal point can be defined" {
  expect check("By liquid chromatography–mass spectrometry (LC–MS).\nLC–MS works.").is_empty()
  expect check("Fine particulate matter (PM2.5) rose.\nPM2.5 fell.").is_empty()
}

test "a range of panels isn't a short form" {
  dash = each("-", "–")
  expect check("Figure 1. Control animals (A{dash}C) and drug-fed flies (D{dash}F).").is_empty()
}

test "an undefined name keeps its decimal point, and doesn't take in the next sentence" {
  expect check("PM2.5 and CD4.CPU")
    == ["PM2.5", "CD4", "CPU"].map(name => "1: main text: {name} is used but never defined")
}

test "each part of a compound may be a plural" {
  expect check("Adverse events/serious adverse events (AEs/SAEs).\nEach AE/SAE.").is_empty()
}

test "square brackets define as parentheses do, but a link's text is a use" {
  expect check(
    "Risk fell (hazard ratio [HR], 0.71; 95% confidence interval \\[CI\\], 0.6 to 0.8).\nIt fell in women too (HR, 0.69; 95% CI, 0.5 to 0.9).\nWe give the median [IQR].\nWe took the heart rate [HR].\nSee the risk ratio [RR](https://e.org/a).\n"
  )
    == [
      "3: main text: IQR is used but never defined; the words before it don't spell it out",
      `4: main text: HR is defined as "heart rate", which conflicts with "hazard ratio" on line 1`,
      "5: main text: RR is used but never defined",
    ]
}

test "only the opening bracket need be escaped" {
  expect check("The hazard ratio \\[HR] is an HR.").is_empty()
}

test "no kind of link defines its text" {
  text = each("HR", "HR, 0.7", "HR; see [1]")
  target = each("(x)", "[label]", "[]", "[1]", "\{.smallcaps}")
  expect check("The hazard ratio [{text}]{target}, so.")
    == ["1: main text: HR is used but never defined"]
}

test "brackets don't break a term that's before parentheses" {
  (written, term, name) = each(
    ("[machine learning] (ML)", "machine learning", "ML"),
    ("machine learning ([ML])", "machine learning", "ML"),
    ("poly [ADP-ribose] polymerase (PARP)", "poly ADP-ribose polymerase", "PARP"),
  )
  expect check("{written}, {term} ({name}), {name}", known: ["ADP"]).is_empty()
}

test "a caption or keywords may be in brackets" {
  expect check("[TABLE II] So ML\n\n[NB: so.]\nFigure 2. AI.\n[Keywords: CPU]", known: ["NB"])
    == ["1: TABLE II: ML is used but never defined", "4: Figure 2: AI is used but never defined"]
}

test "an ordinary word doesn't define a statistic" {
  expect check(
    "Table 1. Model.\n\n| Term | Coefficient (95% CI) | Slope (SE) | Gait speed (SD) |\n|---|---|---|---|\n| Age | 1 (0 to 2) | 3 (1) | 2 (1) |\n\nCI, confidence interval; SE, standard error.\n"
  ) == ["3: Table 1: SD is used but never defined; the words before it don't spell it out"]
  expect check(
    "We give the odds ratio (OR) for tuberculosis (TB).\nTB was tied to older age (OR, 1.1) and overweight (OR, 2.1).\nSo was hypertension (HR, 1.5).\nThe sensitivity (SE) was high, and SE rose.\nWe used polyethylene (PE) bags. PE is cheap.\nShe had a pulmonary embolism (PE).\n\nAbbreviations: SE, sensitivity.\n"
  )
    == [
      "3: main text: HR is used but never defined",
      `6: main text: PE is defined as "pulmonary embolism", which conflicts with "polyethylene" on line 5`,
    ]
}

test "one word is still a statistic's term in a key" {
  expect check("Figure 1. SE by age. SE, sensitivity.").is_empty()
}
