// Ways to run a whole manuscript through the checker, for the tests of every subject.
import ./blocks
import ./findings { Finding }
import ./report
import ./sections
import ./words { Words }

pub fn findings_in(source: Str, known: [Text] = []) -> List<Finding> {
  report.on(sections.split(blocks.read(source).blocks), known)
}

// Returns the report's lines, without the file's name.
pub fn check(source: Str, known: [Text] = []) -> List<Text> {
  findings_in(source, known).map(report.describe)
}

// Shows each finding's section and name, as in "abstract: ML".
pub fn places(source: Str) -> List<Text> {
  findings_in(source).map(finding => "{finding.section}: {finding.name}")
}

// Shows each section that has any, with the words that are a single capital, as in "abstract: A B".
pub fn outline(source: Str) -> Text {
  var shown = List<Text>()
  for section in sections.split(blocks.read(source).blocks).sections {
    var marks = List<Text>()
    for passage in section.passages {
      words = Words(passage.text, passage.line)
      for at in 0..words.count() {
        if words.word(at).bytes is ['A'..='Z'] { marks.push(words.word(at)) }
      }
    }

    if not marks.is_empty() { shown.push("{section.title}: {marks.join(" ")}") }
  }

  shown.join("; ")
}
