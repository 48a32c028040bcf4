// Finds the lists that aren't checked: keywords, references and abbreviations.
import ../headings { Topic }
import ./placement { Placed }

// Takes lists such as the references out of whichever section they stand in.
pub fn place(edit all: [Placed]) {
  for edit placed in all {
    is_in_list = is_list(placed.heading) or is_list(placed.part.topic)

    // Footnotes are often kept at the end, under the references.
    if is_in_list and placed.part.kind is not :footnote { placed.home = :unchecked }
  }
}

fn is_list(topic: Topic) -> Bool { topic is :keywords | :references | :abbreviations }

// Accepts what's under a heading or a label "Abbreviations", unless a caption has taken it.
pub fn is_in_abbreviation_list(placed: Placed) -> Bool {
  placed.home is :unchecked
    and (placed.heading is :abbreviations or placed.part.topic is :abbreviations)
}
