import ./words { Words }

// Shows each section that has any, with the words that are a single capital, as in "abstract: A B".
fn outline(source: Str) -> Text {
  var shown = List<Text>()
  for section in split(blocks.read(source).blocks) {
    var marks = List<Text>()
    for passage in section.passages {
      words = Words(passage.text, passage.line)
      for at in 0..words.count() {
        if words.word(at).bytes is ['A'..='Z'] { marks.push(words.word(at)) }
      }
    }

    if not marks.is_empty() { shown.push("{section.title}: {marks.join(" ")}") }
  }

  shown.join("; ")
}

test "an abstract runs from its heading to the next" {
  heading =
    each("## Abstract", "# ABSTRACT:", "## 1. *Abstract* \{#a}", "Abstract\n---", "**Abstract**")
  next = each("## Methods", "# Methods", "***", "**Introduction**")
  expect outline("# T\n\n{heading}\n\nA\n\nB\n\n{next}\n\nC") == "main text: T C; abstract: A B"
}

test "a structured abstract keeps its subheadings" {
  lead = each("", "lead\n")
  expect outline("## Abstract\n{lead}### Aims\nA\n### Results\nB\n## Introduction\nC")
    == "main text: C; abstract: A B"
  expect outline("## Abstract\n### Introduction\nA\n## Methods\nC") == "main text: C; abstract: A"
}

test "an abstract with a higher heading doesn't swallow the paper" {
  expect outline("# Abstract\nA\n## Introduction\nB\n# Appendix\nC")
    == "main text: B C; abstract: A"
}

test "a paragraph that begins with the word is an abstract" {
  label = each("Abstract: ", "**Abstract.** ", "**Abstract** ", "*Abstract*—", "> ABSTRACT\n")
  expect outline("{label}A\nB\n\nC") == "main text: C; abstract: A B"
  expect outline("Abstract *syntax* A\n\n## Abstract types\nB") == "main text: A B"
}

test "only the abstract is read from front matter" {
  expect outline("---\ntitle: T\nabstract: |\n  A\n\n  B\nauthor: J\n---\nC")
    == "main text: C; abstract: A B"
}

test "references, keywords and lists of abbreviations aren't checked" {
  heading = each("References", "VII. BIBLIOGRAPHY", "Abbreviations")
  expect outline("A\n\nKeywords: K\n\n## {heading}\n1. J\n\n[^1]: B\n\n### Appendix\nC")
    == "main text: A B C"
}
