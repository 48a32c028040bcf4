// The words that stand for authors, in an author statement. They're neither uses nor definitions.
import ./authors { Authors }
import ./words { Words }

// Holds the indexes of one passage's words that are authors' initials.
pub type Initials { pub readonly indexes: Set<Int> }

// Returns whether the words at..end all stand for authors, as "ML" and "ML/SW" may.
pub fn Initials.cover(self, at: Int, end: Int) -> Bool {
  claim result == every index in at..end { @indexes.has(index) }

  for index in at..end {
    if not @indexes.has(index) { return false }
  }

  true
}

pub spec fn is_author(words: Words, at: Int, statement_lines: Set<Int>, authors: Authors) -> Bool {
  statement_lines.has(words.line(at))
    and authors.initials.has(words.word(at).trim_suffix("'s"))
    and not is_in_compound(words, at, authors)
}

pub fn among(words: Words, statement_lines: Set<Int>, authors: Authors) -> Initials {
  claim every at in 0..words.count() {
    result.indexes.has(at) == is_author(words, at, statement_lines, authors)
  }

  var found = Set<Int>()
  if statement_lines.is_empty() { return Initials { indexes: found } }
  for at in 0..words.count() {
    invariant every done in 0..at {
      found.has(done) == is_author(words, done, statement_lines, authors)
    }

    invariant every later in at..words.count() { not found.has(later) }

    if statement_lines.has(words.line(at))
        and authors.go_by(words.word(at))
        and not is_in_compound(words, at, authors) {
      found.add(at)
    }
  }

  Initials { indexes: found }
}

// Accepts the ML of "ML-based" and "non-ML". A dash counts as a hyphen, except between two authors.
fn is_in_compound(words: Words, at: Int, authors: Authors) -> Bool {
  at > 0 and joins(words.gap_before(at), words.word(at - 1), authors)
    or at + 1 < words.count() and joins(words.gap_before(at + 1), words.word(at + 1), authors)
}

fn joins(gap: Str, neighbor: Str, authors: Authors) -> Bool {
  gap == "-" or gap == "–" and not authors.go_by(neighbor)
}
