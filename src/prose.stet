// A passage's words, with the definitions that are among them.
import ./authors { Authors }
import ./definitions
import ./faults { Place }
import ./glossary { Glossary }
import ./keys
import ./sections { Passage }
import ./terms { Term }
import ./words { Words }

pub data Meaning { term: Term, place: Place }

pub data Prose {
  words: Words,
  meanings: Map<Int, Meaning>,  // Each is under the index of its short form's first word.
  key_labels: Set<Int>,
  initials: Set<Int>,  // These words stand for authors, in an author statement.
}

pub spec fn Prose.has_initials_on(self, line: Int) -> Bool {
  any at in 0..@words.count() { @initials.has(at) and @words.line(at) == line }
}

// Some author has initials, and this line of the passage is in a statement.
pub spec fn has_authors_on(passage: Passage, authors: Authors, line: Int) -> Bool {
  not authors.initials.is_empty() and passage.statement_lines.has(line)
}

// `key_place` is the place that the passage's entries have. Keys don't count if it's none.
pub fn Prose.new(passage: Passage, key_place: Place?, listed: Glossary, authors: Authors) -> Prose {
  // No definition in parentheses or brackets is left out, and none is made up.
  claim every at in 0..result.words.count() {
    if definitions.at_word(result.words, at, listed) is not none { result.meanings.has(at) }
  }

  claim every at, meaning in result.meanings {
    meaning.place == key_place or definitions.at_word(result.words, at, listed) is not none
  }

  // Every entry of a key defines its short form.
  claim if key_place is some(place) {
    every key in keys.find(result.words, passage.is_table) {
      every entry in key.entries { result.meanings.get(entry.at)?.place == place }
    }
  }

  // Whatever the list holds, any other definition has its short form in parentheses or brackets.
  claim every at, meaning in result.meanings {
    meaning.place == key_place
      or meaning.place is :prose and definitions.follows_opening(result.words, at)
  }

  // No word is taken for initials outside a statement, or if there are no authors.
  claim every line: Int {
    if result.has_initials_on(line) { has_authors_on(passage, authors, line) }
  }

  // In a statement, the words that are taken for initials are just the authors'.
  claim if not authors.initials.is_empty() {
    every at in 0..result.words.count() {
      result.initials.has(at)
        == (passage.statement_lines.has(result.words.line(at))
          and authors.initials.has(result.words.word(at).trim_suffix("'s")))
    }
  }

  words = Words(passage.text, passage.line)
  var meanings = Map<Int, Meaning>(), key_labels = Set<Int>()
  for at in 0..words.count() {
    if definitions.at_word(words, at, listed) is some(definition) {
      meanings[at] = Meaning { term: Term(definition.term), place: :prose }
    }
  }

  if key_place is some(place) {
    found = keys.find(words, passage.is_table)
    key_labels = Set.of(found.flat_map(key => key.labels))
    entries = found.flat_map(key => key.entries)
    prove every key in found {
      every entry in key.entries { entries.has(entry) }
    }

    for index, entry in entries {
      invariant every done in entries[..index] { meanings.get(done.at)?.place == place }

      meanings[entry.at] = Meaning { term: Term(entry.definition.term), place }
    }
  }

  initials = initials_among(words, passage, authors)
  Prose { words, meanings, key_labels, initials }
}

fn initials_among(words: Words, passage: Passage, authors: Authors) -> Set<Int> {
  claim every at in 0..words.count() {
    if result.has(at) { has_authors_on(passage, authors, words.line(at)) }
  }

  claim if not authors.initials.is_empty() {
    every at in 0..words.count() {
      result.has(at)
        == (passage.statement_lines.has(words.line(at))
          and authors.initials.has(words.word(at).trim_suffix("'s")))
    }
  }

  var found = Set<Int>()
  if authors.initials.is_empty() { return found }
  for at in 0..words.count() {
    if passage.statement_lines.has(words.line(at)) and authors.go_by(words.word(at)) {
      found.add(at)
    }
  }

  found
}
