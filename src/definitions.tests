import ./helpers { check }

// Shows each definition, as in "CPU=central processing unit".
pub fn all_in(prose: Str) -> List<Text> {
  words = Words(prose, 1)
  var found = List<Text>()
  for at in 0..words.count() {
    if at_word(words, at, Glossary()) is some(definition) {
      found.push("{definition.name}={Term(definition.term).text}")
    }
  }

  found
}

test "a term and then its short form in parentheses is a definition" {
  expect all_in(
    "A central\nprocessing unit"
      + each(" (CPU)", "(CPUs)", "\n( CPU's )", "” (“CPU”)", "\u{a0}(CPU; Li 2020)")
  ) == ["CPU=central processing unit"]
  expect all_in("(see machine learning (ML), and input/output (I/O))")
    == ["ML=machine learning", "I/O=input/output"]
  expect all_in("It was St. Louis encephalitis (SLE).") == ["SLE=St. Louis encephalitis"]
  expect all_in("by liquid chromatography–mass spectrometry (LC-MS)")
    == ["LC-MS=liquid chromatography–mass spectrometry"]
}

test "other parentheses define nothing" {
  expect all_in(
    each(
      "(CPU)",
      "a chip (CPU)",
      "the CPU (CPU)",
      "CPU (central processing unit)",
      "a central processing unit (CPU time)",
      "a central processing unit (CPU",
      "It was central. Processing units (CPUs)",
      "the temperature of the probe (Top)",
    )
  ).is_empty()
}

test "a lead-in may come before the short form" {
  expect all_in(
    "a 95% confidence interval (" + each("95% ", "hereafter ", "henceforth, ", "or ") + "CI)"
  ) == ["CI=confidence interval"]
  expect all_in("a confidence interval (" + each("wide ", "a 95% ") + "CI)").is_empty()
}

test "a term that only holds its letters may follow the short form, and have numbers in it" {
  expect all_in("ALT, or alanine aminotransferase (ALTs)") == ["ALT=alanine aminotransferase"]
  term = "alanine 1,2,3,4,5,6,7-β-aminotransferase"
  expect all_in("{term} (ALT)") == ["ALT={term}"]
}

const sample_words: List<Text> = [
  "Alanine", "aminotransferase", "as", "result", "salt", "ray", "2", "all.",
]

// The rule for a term that holds its letters, in README.md's words.
fn holds_letters(term: [Text], name: Str) -> Bool {
  var missing = name.lower_ascii().char_list().filter(c => not c.is_digit())
  is_shaped = missing.size >= 3
    and term.count(word => word != "2") <= missing.size
    and term[0].lower_ascii().char_list()[0] == missing[0]
    and term[0] != "as"

  for c in term.join(" ").lower_ascii().chars {
    if missing.first() == c { missing.remove(0) }
  }

  is_shaped and missing.is_empty()
}

test "where the initials lead to no term, it's the shortest that holds the letters, if any does" {
  name = each("AT", "ALT", "ALT2", "ANTS", "RSLA")
  space = each(" ", "-")
  var phrases: List<List<Text>> = [[]]
  for _ in 0..4 {
    phrases = phrases.flat_map(phrase => sample_words.map(word => phrase + [word]))
  }

  for phrase in phrases {
    sentence = phrase[(phrase.find_last_where(word => word == "all.") else -1) + 1..]
    var start = terms.find_start(sentence.map(word => terms.PhraseWord { text: word }), name)
    for at in reverse 0..sentence.size {
      if start is none and holds_letters(sentence[at..], name) { start = at }
    }

    expected: List<Text> = if start is some(at) {
      ["{name}={sentence[at..].join(space)}"]
    } else {
      []
    }

    expect all_in("{phrase.join(space)} ({name})") == expected
  }
}

test "a term's own parentheses may hold other parentheses and punctuation" {
  (term, name) = each(
    ("poly(2-(dimethylamino)ethyl methacrylate)", "PDMAEMA"),
    ("poly((R)-3-hydroxybutyrate)", "PHB"),
    ("poly(N,N′-dimethylacrylamide)", "PDMA"),
    ("poly(ethylene glycol; 3.4 kDa)", "PEG"),
    ("poly(ethylene glycol)-b-poly(lactic acid)", "PEG-PLA"),
    ("poly(ethylene glycol)s", "PEG"),
    ("poly(A) polymerase", "PAP"),
    ("poly(p-phenylene vinylene)", "PPV"),
    ("poly(p-phenylene) vinylene", "PPV"),
  )
  expect all_in("A “{term}" + each(" (", "(", "”\n(", " (hereafter ") + "{name})")
    == ["{name}={term}"]
}

test "parentheses don't let a term begin inside them, or pass the end of a sentence" {
  expect all_in(
    each(
      "poly(ethylene glycol) (EG)",
      "poly(ethylene. Glycol) (PEG)",
      "poly(ethylene glycol.) (PEG)",
      "poly(ethylene glycol). (PEG)",
      "poly(ethylene glycol), (PEG)",
      "poly ethylene glycol) (PEG)",
      "poly(ethylene glycol (PEG))",
    )
  ).is_empty()
}

test "a definition needs no space before its parentheses, and may follow another" {
  expect all_in("machine learning(ML), deep learning(DL) and poly(ethylene glycol(EG))")
    == ["ML=machine learning", "DL=deep learning", "EG=ethylene glycol"]
}

const plain_terms: List<(Text, Text)> = [
  ("poly ethylene glycol", "PEG"),
  ("poly p-phenylene-vinylene", "PPV"),
  ("poly lactic-co-glycolic acid", "PLGA"),
  ("poly ethylene glycol methyl ether methacrylate", "PEGMA"),
  ("tris 2-carboxyethyl phosphine", "TCEP"),
  ("alanine aminotransferase", "ALT"),
  ("Coordinated Universal Time", "UTC"),
]

test "a term is found whole with parentheses around any of its words, if they open after a letter" {
  (plain, name) = plain_terms[each(0..plain_terms.size)]
  pieces = plain.words().list()
  lead = each("", "We use the ", "With drug(s), ", "(see ")
  for open in 1..pieces.size {
    for close in open + 1..=pieces.size {
      head = pieces[..open].join(" ")
      rest = "({pieces[open..close].join(" ")}) {pieces[close..].join(" ")}".trim().text()
      expect all_in("{lead}{head}{rest} ({name})") == ["{name}={head}{rest}"]
      expect Term(head + rest).agrees_with(Term(plain))

      // No term begins inside parentheses, or reaches over those that stand apart.
      for gap in [" ", "2", "-"] { expect all_in("{lead}{head}{gap}{rest} ({name})").is_empty() }
    }
  }
}

test "a term may hold its letters inside its words" {
  sound = """
    We gave sodium–glucose cotransporter 2 (SGLT2) inhibitors.
    We measured alanine aminotransferase (ALT).
    SGLT2 inhibitors lowered ALT.
    """
  expect check(sound).is_empty()

  faulty = """
    ALT matters.
    Serum alanine aminotransferase (ALT) rose, and then ALT fell.
    We ran an accelerated life test (ALT).
    """
  expect check(faulty) == [
    "1: main text: ALT is used before its definition on line 2",
    `3: main text: ALT is defined as "accelerated life test", which conflicts with "alanine aminotransferase" on line 2`,
  ]
}

test "words that lack the letters, or begin with a small word, are refused with the hint" {
  source = """
    We bought a chip (CPU).
    It rose as a result (ALT).
    We measured glycated hemoglobin (HbA1c).
    """
  expect check(source) == [
    "1: main text: CPU is used but never defined; the words before it don't spell it out",
    "2: main text: ALT is used but never defined; the words before it don't spell it out",
    "3: main text: HbA1c is used but never defined; the words before it don't spell it out",
  ]
}

test "a term may have parentheses of its own, and is quoted whole" {
  source = """
    We coated it with poly(ethylene glycol) (PEG).
    Polyethylene glycol (PEG) is cheap, so PEG won.
    We also tried poly(methyl methacrylate) (PMMA).
    She had a percutaneous endoscopic gastrostomy (PEG).
    """
  expect check(source) == [
    "3: main text: PMMA is defined but never used again",
    `4: main text: PEG is defined as "percutaneous endoscopic gastrostomy", which conflicts with "poly(ethylene glycol)" on line 1`,
  ]
}

test "a short form that follows itself is a use, even if it's a compound" {
  (term, name) = each(
    ("central processing unit", "CPU"),
    ("reverse transcription polymerase chain reaction", "RT-PCR"),
    ("severe acute respiratory syndrome coronavirus 2", "SARS-CoV-2"),
    ("input/output", "I/O"),
  )
  between = each("", "s", "-based", " data", " data we had seen before")
  expect check("A {term} ({name}).\nSome {name}{between} ({name}; Li 2020).").is_empty()
}
