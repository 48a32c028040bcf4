// A passage's words, with the definitions that are among them.
import ./authors { Authors }
import ./definitions
import ./faults { Place }
import ./glossary { Glossary }
import ./keys
import ./sections { Passage }
import ./terms { Term }
import ./words { Words }

pub data Meaning { term: Term, place: Place }

pub data Prose {
  words: Words,
  meanings: Map<Int, Meaning>,  // Each is under the index of its short form's first word.
  key_labels: Set<Int>,
  initials: Set<Int>,  // These words stand for authors, in an author statement.
}

// Returns whether the words at..end all stand for authors, as "ML" and "ML/SW" may.
pub fn Prose.are_initials(self, at: Int, end: Int) -> Bool { has_all(@initials, at, end) }

fn has_all(indexes: Set<Int>, from: Int, to: Int) -> Bool {
  claim result == every at in from..to { indexes.has(at) }

  for at in from..to {
    if not indexes.has(at) { return false }
  }

  true
}

// `key_place` is the place that the passage's entries have. Keys don't count if it's none.
pub fn Prose.new(passage: Passage, key_place: Place?, listed: Glossary, authors: Authors) -> Prose {
  // No definition in parentheses or brackets is left out, and none is made up.
  claim every at in 0..result.words.count() {
    if definitions.at_word(result.words, at, listed) is not none
        and not result.are_initials(at, definitions.compound_end(result.words, at)) {
      result.meanings.has(at)
    }
  }

  claim every at, meaning in result.meanings {
    meaning.place == key_place or definitions.at_word(result.words, at, listed) is not none
  }

  // Every entry of a key defines its short form.
  claim if key_place is some(place) {
    every key in keys.find(result.words, passage.is_table) {
      every entry in key.entries { result.meanings.get(entry.at)?.place == place }
    }
  }

  // Whatever the list holds, any other definition has its short form in parentheses or brackets.
  claim every at, meaning in result.meanings {
    meaning.place == key_place
      or meaning.place is :prose and definitions.follows_opening(result.words, at)
  }

  // Initials in parentheses or brackets define nothing.
  claim every at, meaning in result.meanings {
    meaning.place == key_place
      or not result.are_initials(at, definitions.compound_end(result.words, at))
  }

  // The words that are taken for initials are just the authors', unjoined and in a statement.
  claim every at in 0..result.words.count() {
    result.initials.has(at) == is_author(result.words, at, passage, authors)
  }

  words = Words(passage.text, passage.line)
  initials = initials_among(words, passage, authors)
  var meanings = Map<Int, Meaning>(), key_labels = Set<Int>()
  for at in 0..words.count() {
    invariant every done in 0..at {
      if definitions.at_word(words, done, listed) is not none
          and not has_all(initials, done, definitions.compound_end(words, done)) {
        meanings.has(done)
      }
    }

    if definitions.at_word(words, at, listed) is some(definition)
        and not has_all(initials, at, definitions.compound_end(words, at)) {
      meanings[at] = Meaning { term: Term(definition.term), place: :prose }
    }
  }

  if key_place is some(place) {
    found = keys.find(words, passage.is_table)
    key_labels = Set.of(found.flat_map(key => key.labels))
    entries = found.flat_map(key => key.entries)
    prove every key in found {
      every entry in key.entries { entries.has(entry) }
    }

    spec in_parentheses = meanings
    for index, entry in entries {
      invariant every at, _ in in_parentheses { meanings.has(at) }
      invariant every done in entries[..index] { meanings.get(done.at)?.place == place }

      meanings[entry.at] = Meaning { term: Term(entry.definition.term), place }
    }
  }

  Prose { words, meanings, key_labels, initials }
}

pub spec fn is_author(words: Words, at: Int, passage: Passage, authors: Authors) -> Bool {
  passage.statement_lines.has(words.line(at))
    and authors.initials.has(words.word(at).trim_suffix("'s"))
    and not is_in_compound(words, at, authors)
}

fn initials_among(words: Words, passage: Passage, authors: Authors) -> Set<Int> {
  claim every at in 0..words.count() { result.has(at) == is_author(words, at, passage, authors) }

  var found = Set<Int>()
  if passage.statement_lines.is_empty() { return found }
  for at in 0..words.count() {
    invariant every done in 0..at { found.has(done) == is_author(words, done, passage, authors) }
    invariant every later in at..words.count() { not found.has(later) }

    if passage.statement_lines.has(words.line(at))
        and authors.go_by(words.word(at))
        and not is_in_compound(words, at, authors) {
      found.add(at)
    }
  }

  found
}

// Accepts the ML of "ML-based" and "non-ML". A dash counts as a hyphen, except between two authors.
fn is_in_compound(words: Words, at: Int, authors: Authors) -> Bool {
  at > 0 and joins(words.gap_before(at), words.word(at - 1), authors)
    or at + 1 < words.count() and joins(words.gap_before(at + 1), words.word(at + 1), authors)
}

fn joins(gap: Str, neighbor: Str, authors: Authors) -> Bool {
  gap == "-" or gap == "–" and not authors.go_by(neighbor)
}
