// A passage's words, with the definitions that are among them.
import ./authors { Authors }
import ./definitions
import ./faults { Place }
import ./glossary { Glossary }
import ./initials { Initials }
import ./keys { Sentence }
import ./sections { Passage }
import ./terms { Term }
import ./words { Words }

pub data Meaning { term: Term, place: Place }

pub data Prose {
  words: Words,
  meanings: Map<Int, Meaning>,  // Each is under the index of its short form's first word.
  key_labels: Set<Int>,
  initials: Initials,
}

// `key_place` is the place that the passage's entries have. Keys don't count if it's none.
pub fn Prose.new(passage: Passage, key_place: Place?, listed: Glossary, authors: Authors) -> Prose {
  // No definition in parentheses or brackets is left out, and none is made up.
  claim every at in 0..result.words.count() {
    if definitions.at_word(result.words, at, listed) is not none
        and not result.initials.cover(at, definitions.compound_end(result.words, at)) {
      result.meanings.has(at)
    }
  }

  claim every at, meaning in result.meanings {
    meaning.place == key_place or definitions.at_word(result.words, at, listed) is not none
  }

  // Every entry of a key defines its short form.
  claim if key_place is some(place) {
    every key in keys.find(result.words, passage.is_table) {
      every entry in key.entries { result.meanings.get(entry.at)?.place == place }
    }
  }

  // Whatever the list holds, any other definition has its short form in parentheses or brackets.
  claim every at, meaning in result.meanings {
    meaning.place == key_place
      or meaning.place is :prose and definitions.follows_opening(result.words, at)
  }

  // Initials in parentheses or brackets define nothing.
  claim every at, meaning in result.meanings {
    meaning.place == key_place
      or not result.initials.cover(at, definitions.compound_end(result.words, at))
  }

  // The words that are taken for initials are just the authors', unjoined and in a statement.
  claim every at in 0..result.words.count() {
    result.initials.indexes.has(at)
      == initials.is_author(result.words, at, passage.statement_lines, authors)
  }

  words = Words(passage.text, passage.line)
  authors_initials = initials.among(words, passage.statement_lines, authors)
  var meanings = enclosed_meanings(words, listed, authors_initials), key_labels = Set<Int>()
  if key_place is some(place) {
    found = keys.find(words, passage.is_table)
    add_entries(edit meanings, found, place)
    key_labels = Set.of(found.flat_map(key => key.labels))
  }

  Prose { words, meanings, key_labels, initials: authors_initials }
}

// Finds the definitions whose short forms are in parentheses or brackets.
fn enclosed_meanings(
  words: Words,
  listed: Glossary,
  authors_initials: Initials,
) -> Map<Int, Meaning> {
  var meanings = Map<Int, Meaning>()
  for at in 0..words.count() {
    invariant every done in 0..at {
      if definitions.at_word(words, done, listed) is not none
          and not authors_initials.cover(done, definitions.compound_end(words, done)) {
        meanings.has(done)
      }
    }

    if definitions.at_word(words, at, listed) is some(definition)
        and not authors_initials.cover(at, definitions.compound_end(words, at)) {
      meanings[at] = Meaning { term: Term(definition.term), place: :prose }
    }
  }

  meanings
}

fn add_entries(edit meanings: Map<Int, Meaning>, found: [Sentence], place: Place) {
  // Each entry is recorded, no short form loses its definition, and nothing else is added.
  claim every key in found {
    every entry in key.entries { meanings.get(entry.at)?.place == place }
  }

  claim every at, _ in old meanings { meanings.has(at) }
  claim every at, meaning in meanings {
    meaning.place == place or (old meanings).get(at) == meaning
  }

  entries = found.flat_map(key => key.entries)
  for index, entry in entries {
    invariant every done in entries[..index] { meanings.get(done.at)?.place == place }

    meanings[entry.at] = Meaning { term: Term(entry.definition.term), place }
  }
}
