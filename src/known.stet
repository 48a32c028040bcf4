// The terms that an author lists as known to every reader.
import ./blocks { Block }
import ./definitions
import ./inline
import ./parts
import ./short_forms
import ./words { Words }

// Begins a comment in the manuscript that lists known terms.
const directive = "known-abbreviations:"

// Returns the names in a list, which is split into words as a manuscript is, so "CD4+" is CD4 in
// both. A "#" comments out the rest of its line.
pub fn in_list(list: Str) -> List<Text> {
  var names = List<Text>()
  for line in list.lines() {
    (entries, _) = line.cut('#')
    words = Words(inline.render(entries).text, first_line: 1)
    var at = 0
    while at < words.count() {
      end = definitions.compound_end(words, at)
      names.push(short_forms.name_of(words.span(at, end)))
      at = end
    }
  }

  names
}

// Returns the names that the manuscript's own comments list.
pub fn in_document(document: [Block]) -> List<Text> {
  document
    .filter(block => block.text.contains(directive))
    .flat_map(block => parts.render(block).comments)
    .flat_map(comment => in_comment(comment))
}

fn in_comment(comment: Str) -> List<Text> {
  if comment.trim_start().strip_prefix(directive) is some(list) { in_list(list) } else { [] }
}

expect in_list("CPUs, GPU’s # not AI\n\n  RT-PCR;ML") == ["CPU", "GPU", "RT-PCR", "ML"]
expect in_comment(" known-abbreviations: CPU,\nGPU ") == ["CPU", "GPU"]
expect in_comment(" check CPU ").is_empty()
