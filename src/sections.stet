// Divides a manuscript into the sections that are read on their own.
import ./blocks { Block }
import ./inline

// A run of prose, whose text has a line break wherever the manuscript does.
pub data Passage { line: Int, text: Text }

pub data Section { title: Text, passages: List<Passage> }

pub fn split(document: [Block]) -> List<Section> {
  passages = document
    .filter(block => block.kind is not :front_matter)
    .map(block => Passage { line: block.line, text: inline.render(block.text).text })
  [Section { title: "main text", passages }]
}
