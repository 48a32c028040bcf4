// The terms that an author lists as known to every reader.
import ./blocks { Block }
import ./parts
import ./short_forms
import ./words

// Begins a comment in the manuscript that lists known terms.
const directive = "known-abbreviations:"

const separators = ascii_set(",; \t")

// Returns the names in a list that's separated by commas or spaces. A "#" comments out the rest of
// its line.
pub fn in_list(list: Str) -> List<Text> {
  var names = List<Text>()
  for line in words.normalize(list).lines() {
    (entries, _) = line.cut('#')
    for entry in entries.split_in(separators) {
      if not entry.is_empty() { names.push(short_forms.name_of(entry)) }
    }
  }

  names
}

// Returns the names that the manuscript's own comments list.
pub fn in_document(document: [Block]) -> List<Text> {
  document
    .filter(block => block.text.contains(directive))
    .flat_map(block => parts.render(block).comments)
    .flat_map(comment => in_comment(comment))
}

fn in_comment(comment: Str) -> List<Text> {
  if comment.trim_start().strip_prefix(directive) is some(list) { in_list(list) } else { [] }
}

expect in_list("CPUs, GPU’s # not AI\n\n  RT-PCR;ML") == ["CPU", "GPU", "RT-PCR", "ML"]
expect in_comment(" known-abbreviations: CPU,\nGPU ") == ["CPU", "GPU"]
expect in_comment(" check CPU ").is_empty()
