// Lays a manuscript out in the ways that journals ask for, and expects the same sections of each.
import ./blocks
import ./findings { Finding }
import ./report
import ./sections

fn check(source: Str) -> List<Finding> {
  report.on(sections.split(blocks.read(source).blocks).sections, [])
}

// Shows each finding's section and name, as in "abstract: ML".
fn places(source: Str) -> List<Text> {
  check(source).map(finding => "{finding.section}: {finding.name}")
}

// "@" stands for the heading's words.
table Style   | text: Str {
  plain       | "## @"
  numbered    | "## (2) *@*:"
  underlined  | "IV. @\n---"
  bold        | "**@**"
  underscores | "__@:__"
}

fn Style.heading(self, words: Str) -> Text { @text.replace("@", words) }

table Remark | text: Str {
  nothing    | ""
  limit      | " (250 words)"
  tight      | "(max. 250)"
  nested     | "\u{a0}(250 words (at most): see below)"
  two        | " (English) (250 words)"
}

type Capitals = initial | before_remark | throughout

fn Remark.after(self, words: Str, capitals: Capitals) -> Text {
  match capitals {
    :initial => words + @text
    :before_remark => words.upper_ascii() + @text
    :throughout => (words + @text).upper_ascii()
  }
}

// Each of these has a finding of its own only if it's read apart from the other.
const abstract_text = "Machine learning (ML)."
const main_text = "We use ML."

test "an abstract is read on its own, however its heading is written" {
  style = each(Style.all)
  words = each("Abstract", "Structured abstract", "Summary")
  heading = style.heading(each(Remark.all).after(words, each(Capitals.all)))
  expect places([heading, abstract_text, style.heading("Introduction"), main_text].join("\n\n"))
    == ["abstract: ML", "main text: ML"]
}

test "an abstract is read on its own, however its label is written and whatever follows it" {
  words = each(Remark.all).after("Abstract", each(Capitals.all))
  label = each("**@:** ", "**@** ", "@. ", "<b>@</b>—", "@\n", "@:\n\n", "**@:** (250)\n\n")
  next = each(main_text, "| {main_text} |\n|-|")
  expect places("{label.replace("@", words)}{abstract_text}\n\n{next}")
    == ["abstract: ML", "main text: ML"]
}

type Topic = abstract | summary | introduction | methods

test "a summary is the abstract just if it's the first, precedes the introduction and has no rival" {
  topics = [0; 4].map(_ => each(Topic.all))
  var source = "", expected = List<Text>()
  for at, topic in topics {
    stands_in = topic is :summary
      and not topics.has(:abstract)
      and topics[..at].all(earlier => earlier is :methods)
      and topics[at..].has(:introduction)
    source += "## {topic.name}\n\nZQ{at}\n\n"
    expected.push(
      "{if topic is :abstract or stands_in { "abstract" } else { "main text" }}: ZQ{at}"
    )
  }

  expect places(source) == expected
}
