// Divides a manuscript into the sections that are read on their own.

// A run of prose, whose text has a line break wherever the manuscript does.
pub data Passage { line: Int, text: Text }

pub data Section { title: Text, passages: List<Passage> }

pub fn split(source: Str) -> List<Section> {
  [Section { title: "main text", passages: [Passage { line: 1, text: source }] }]
}
