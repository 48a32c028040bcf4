// Where the abstract begins and ends, however it's marked.
import ../helpers { check, findings_in, outline, places }
import ../samples { Style }

test "an abstract runs from its heading to the next" {
  heading =
    each("## Abstract", "# ABSTRACT:", "## 1. *Abstract* \{#a}", "Abstract\n---", "**Abstract**")
  next = each("## Methods", "# Methods", "***", "**Introduction**")
  source = """
    # T

    {heading}

    A

    B

    {next}

    C
    """
  expect outline(source) == "main text: T C; abstract: A B"
}

test "a structured abstract keeps its subheadings" {
  lead = each("", "lead\n")
  source = """
    ## Abstract
    {lead}### Aims
    A
    ### Results
    B
    ## Introduction
    C
    """
  expect outline(source) == "abstract: A B; main text: C"
  expect outline("## Abstract\n### Introduction\nA\n## Methods\nC") == "abstract: A; main text: C"
}

test "an abstract with a higher heading doesn't swallow the paper" {
  expect outline("# Abstract\nA\n## Introduction\nB\n# Appendix\nC")
    == "abstract: A; main text: B C"
}

test "a paragraph that begins with the word is an abstract" {
  label = each("Abstract: ", "**Abstract.** ", "**Abstract** ", "*Abstract*—", "> ABSTRACT\n")
  expect outline("{label}A\nB\n\nC") == "abstract: A B; main text: C"
  expect outline("Abstract *syntax* A\n\n## Abstract types\nB") == "main text: A B"
}

test "only the abstract is read from front matter" {
  source = """
    ---
    title: T
    abstract: |
      A

      B
    author: J
    ---
    C
    """
  expect outline(source) == "abstract: A B; main text: C"
}

test "an abstract in front matter may be indented by any amount" {
  indent = each(" ", "    ", "          ", "\t")
  source = """
    ---
    abstract: AI
    {indent}ML

    {indent}ML
    {indent}    ML
    ---
    """
  expect check(source) == [
    "2: abstract: AI is used but never defined",
    "3: abstract: ML is used but never defined (also on lines 5, 6)",
  ]
}

test "front matter with no abstract is left out" {
  expect check("---\ntitle: CPU\n---\nML") == ["4: main text: ML is used but never defined"]
}

test "a label alone takes one paragraph, and an empty abstract in front matter takes none" {
  expect outline("Abstract:\n\nA\n\nB") == "abstract: A; main text: B"
  expect outline("Abstract:\n\n# A\n\nB") == "main text: A B"
  expect outline("---\nabstract:\n---\nA") == "main text: A"
}

test "an abstract's label may stand alone, or be in capitals" {
  expect check("Abstract:\n\nMachine learning (ML), ML.\n\nML")
    == ["5: main text: ML is used but only defined in another section"]
  expect check("ABSTRACT: We study scans.").is_empty()
}

test "the paper isn't read as part of an abstract that has subheadings" {
  source = """
    # Abstract

    **Aims**

    Machine learning (ML), ML.

    ## Introduction

    ML
    """
  expect check(source) == ["9: main text: ML is used but only defined in another section"]
}

test "an abstract may be all bold, or have bold subheadings under a bold heading" {
  abstract = each("**Abstract: @**\n\n\n\n", "**Abstract**\n\n**Aims**\n\n@")
  expect check(abstract.replace("@", "Machine learning (ML), ML.") + "\n\n**Introduction**\n\nML")
    == ["9: main text: ML is used but only defined in another section"]
}

// Each of these has the words A and B, and "@" stands around a subheading.
const abstract_bodies: List<Text> = [
  "A\n\nB",
  "A B\n\n@Keywords@\n\nK",
  "@Aims@\n\nA\n\n@Results@\n\nB",
  "@Introduction@\n\nA\n\n@Results@\n\nB",
  "**A B.**",
]

fn as_heading(level: Int, title: Str) -> Text {
  if level == parts.bold_heading_level { "**{title}**" } else { "{"#".repeat(level)} {title}" }
}

test "the introduction ends an abstract, whatever the levels of their headings" {
  level = each(1, 2, 7)
  sublevel = each(min(level + 1, 7), 7)
  var source = as_heading(level, "Abstract") + "\n\n"
  for at, piece in abstract_bodies[each(0..abstract_bodies.size)].split('@').list() {
    source += if at % 2 == 1 { as_heading(sublevel, piece) } else { piece }
  }

  source += "\n\n{as_heading(each(1, 2, 3, 7), "1. Introduction")}\n\nC"
  expect outline(source + each("", "\n\n# References")) == "abstract: A B; main text: C"
}

test "an abstract that's all bold is read as a plain one is" {
  mark = each("**", "__")
  label = each("Abstract: ", "Abstract. ", "Abstract—", "*Abstract*—", "ABSTRACT - ")
  expect outline("{mark}{label}A{each(" ", "\n")}B.{mark}\n\nC") == "abstract: A B; main text: C"
}

test "a heading above the first subheading ends an abstract only if nothing else would" {
  start = "# Abstract\n**Aims**\n\nA\n## Results\nB"
  expect outline(start) == "abstract: A; main text: B"
  expect outline(start + "\n# Methods\nC") == "abstract: A B; main text: C"
}

test "an abstract's heading or label may have a remark" {
  with_heading = """
    ## Abstract (250 words)

    We study machine learning (ML). ML is fast.

    ## Summary

    ML helps.

    ## Introduction

    We use ML.
    """
  expect check(with_heading)
    == ["7: main text: ML is used but only defined in another section (also on line 11)"]

  with_label = """
    **Abstract (250 words):** We study machine learning (ML). ML is fast.

    We use ML.
    """
  expect check(with_label) == ["3: main text: ML is used but only defined in another section"]
}

test "a summary before the introduction is the abstract" {
  source = """
    # A title

    ## SUMMARY

    We study machine learning (ML). ML is fast.

    ## 1. Introduction

    We use ML and computed tomography (CT).

    ## Summary

    CT won.
    """
  expect check(source) == ["9: main text: ML is used but only defined in another section"]
}

test "an abstract next to a table isn't its caption" {
  expect check("Abstract: Machine learning (ML), ML.\n\n| ML |\n|-|")
    == ["3: main text: ML is used but only defined in another section"]
}

test "an abstract's paragraph is no part of a list of legends" {
  label = each("Abstract: ", "Abstract:\n\n")
  before = each("**Tables: 2**", "# Tables\n\nTable 1. So")
  expect places("{before}\n\n{label}ML") == ["abstract: ML"]
}

test "an abstract's findings are the same however its label is written" {
  word = each("Abstract", "ABSTRACT")
  (open, close) = each(
    ("", ""),
    ("*", "*"),
    ("**", "**"),
    ("__", "__"),
    ("<b>", "</b>"),
    ("<strong>", "</strong>"),
  )
  label = each(
    "{open}{word}:{close}\n\n",
    "{open}{word}{close}:\n\n",
    "{open}{word}{close}\n\n",
    "\n\n{open}{word}:{close} ",
    "\n\n{open}{word}{close}. ",
    "\n{open}{word}{close}\n",
  )
  rest = "Machine learning (ML), CPU.\n\n# Next\n\nML"
  expect findings_in(label + rest) == findings_in("# Abstract\n\n" + rest)
}

table Remark | text: Str {
  nothing    | ""
  limit      | " (250 words)"
  tight      | "(max. 250)"
  nested     | "\u{a0}(250 words (at most): see below)"
  two        | " (English) (250 words)"
}

type Capitals = initial | before_remark | throughout

fn Remark.after(self, words: Str, capitals: Capitals) -> Text {
  match capitals {
    :initial => words + @text
    :before_remark => words.upper_ascii() + @text
    :throughout => (words + @text).upper_ascii()
  }
}

// Each of these has a finding of its own only if it's read apart from the other.
const abstract_text = "Machine learning (ML)."
const main_text = "We use ML."

test "an abstract is read on its own, however its heading is written" {
  style = each(Style.all)
  words = each("Abstract", "Structured abstract", "Summary")
  heading = style.heading(each(Remark.all).after(words, each(Capitals.all)))
  expect places([heading, abstract_text, style.heading("Introduction"), main_text].join("\n\n"))
    == ["abstract: ML", "main text: ML"]
}

test "an abstract is read on its own, however its label is written and whatever follows it" {
  words = each(Remark.all).after("Abstract", each(Capitals.all))
  label = each("**@:** ", "**@** ", "@. ", "<b>@</b>—", "@\n", "@:\n\n", "**@:** (250)\n\n")
  next = each(main_text, "| {main_text} |\n|-|")
  expect places("{label.replace("@", words)}{abstract_text}\n\n{next}")
    == ["abstract: ML", "main text: ML"]
}

type Heading = abstract | summary | introduction | methods

test "a summary is the abstract just if it's the first, precedes the introduction and has no rival" {
  topics = [0; 4].map(_ => each(Heading.all))
  var source = "", expected = List<Text>()
  for at, topic in topics {
    stands_in = topic is :summary
      and not topics.has(:abstract)
      and topics[..at].all(earlier => earlier is :methods)
      and topics[at..].has(:introduction)
    source += "## {topic.name}\n\nZQ{at}\n\n"
    expected.push(
      "{if topic is :abstract or stands_in { "abstract" } else { "main text" }}: ZQ{at}"
    )
  }

  expect places(source) == expected
}
