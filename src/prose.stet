// A passage's words, with the definitions that are among them.
import ./definitions
import ./faults { Place }
import ./glossary { Glossary }
import ./keys
import ./sections { Passage }
import ./terms { Term }
import ./words { Words }

pub data Meaning { term: Term, place: Place }

pub data Prose {
  words: Words,
  meanings: Map<Int, Meaning>,  // Each is under the index of its short form's first word.
  key_labels: Set<Int>,
}

// `key_place` is the place that the passage's entries have. Keys don't count if it's none.
pub fn Prose.new(passage: Passage, key_place: Place?, listed: Glossary) -> Prose {
  words = Words(passage.text, passage.line)
  var meanings = Map<Int, Meaning>(), key_labels = Set<Int>()
  for at in 0..words.count() {
    if definitions.at_word(words, at, listed) is some(definition) {
      meanings[at] = Meaning { term: Term(definition.term), place: :prose }
    }
  }

  if key_place is some(place) {
    for key in keys.find(words, passage.is_table) {
      key_labels.extend(key.labels)
      for entry in key.entries {
        meanings[entry.at] = Meaning { term: Term(entry.definition.term), place }
      }
    }
  }

  Prose { words, meanings, key_labels }
}
