fn split(prose: Str) -> List<Text> {
  words = Words(prose, 1)
  List.filled_by(words.count(), at => "{words.word(at)}")
}

test "possessives and ampersands stay in their words" {
  expect split("The CPU’s R&D, RT-PCR & l'ADN's")
    == ["The", "CPU's", "R&D", "RT", "PCR", "l", "ADN's"]
  expect split("'so' CPUs' 使用GPU²") == ["so", "CPUs", "GPU"]
}

test "each word knows its line and its gap" {
  words = Words("one\n(two\n\nthree)", 7)
  expect [words.line(0), words.line(1), words.line(2)] == [7, 8, 10]
  expect words.gap_before(1) == "\n(" and words.gap_before(3) == ")"
}

test "the words and gaps are the whole text" (prose: Text) {
  words = Words(prose, 1)
  var whole = ""
  for at in 0..words.count() { whole += words.gap_before(at) + words.word(at) }
  expect whole + words.gap_before(words.count()) == words.text
}
