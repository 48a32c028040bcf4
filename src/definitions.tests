fn all_in(prose: Str) -> List<Text> {
  words = Words(prose, 1)
  var found = List<Text>()
  for at in 0..words.count() {
    if at_word(words, at) is some(definition) {
      found.push("{definition.name}={definition.term.text}")
    }
  }

  found
}

test "a term and then its short form in parentheses is a definition" {
  expect all_in(
    "A central\nprocessing unit"
      + each(" (CPU)", "(CPUs)", "\n( CPU's )", "” (“CPU”)", "\u{a0}(CPU; Li 2020)")
  ) == ["CPU=central processing unit"]
  expect all_in("(see machine learning (ML), and input/output (I/O))")
    == ["ML=machine learning", "I/O=input/output"]
  expect all_in("It was St. Louis encephalitis (SLE).") == ["SLE=St. Louis encephalitis"]
  expect all_in("by liquid chromatography–mass spectrometry (LC-MS)")
    == ["LC-MS=liquid chromatography–mass spectrometry"]
}

test "other parentheses define nothing" {
  expect all_in(
    each(
      "(CPU)",
      "a chip (CPU)",
      "the CPU (CPU)",
      "CPU (central processing unit)",
      "a central processing unit (CPU time)",
      "a central processing unit (CPU",
      "It was central. Processing units (CPUs)",
      "the temperature of the probe (Top)",
    )
  ).is_empty()
}

test "a lead-in may come before the short form" {
  expect all_in(
    "a 95% confidence interval (" + each("95% ", "hereafter ", "henceforth, ", "or ") + "CI)"
  ) == ["CI=confidence interval"]
  expect all_in("a confidence interval (" + each("wide ", "a 95% ") + "CI)").is_empty()
}
