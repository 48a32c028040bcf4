// Lists the definitions and uses of abbreviations in a section's prose.
import ./common
import ./definitions
import ./faults { Mention }
import ./findings { SectionMentions }
import ./sections { Section }
import ./short_forms { base_name }
import ./terms { Term }
import ./words { Words }

// The names that need more than their looks to be recognized.
pub data Vocabulary {
  defined_here: Set<Text>,
  defined_anywhere: Set<Text>,
  known: Set<Text> = Set(),
}

pub fn by_section(manuscript: [Section], known: [Text]) -> List<SectionMentions> {
  prose =
    manuscript.map(section => section.passages.map(passage => Words(passage.text, passage.line)))
  defined = prose.map(passages => passages.flat_map(defined_names))
  var vocabulary = Vocabulary {
    defined_here: Set(),
    defined_anywhere: Set.of(defined.flatten()),
    known: Set.of(known),
  }

  var found = List<SectionMentions>()
  for index, section in manuscript {
    vocabulary.defined_here = Set.of(defined[index])
    var mentions = List<Mention>()
    for at, passage in section.passages {
      mentions += find(prose[index][at], vocabulary, passage.is_heading_in_capitals)
    }

    found.push(SectionMentions { title: section.title, mentions })
  }

  found
}

fn defined_names(words: Words) -> List<Text> {
  var names = List<Text>()
  for at in 0..words.count() {
    if definitions.at_word(words, at) is some(definition) { names.push(definition.name) }
  }

  names
}

// Returns the mentions in reading order. In a heading that's set in capitals, every word looks like
// an abbreviation, so only those that are defined count.
pub fn find(words: Words, vocabulary: Vocabulary, is_in_capitals: Bool = false) -> List<Mention> {
  // Nothing can be reported about a term that the author lists as known.
  claim every mention in result { not vocabulary.known.has(mention.name) }

  var mentions = List<Mention>(), at = 0
  while at < words.count() {
    next = settled_at(words, at, vocabulary.defined_here, vocabulary.known)
      else unsettled_at(words, at, vocabulary, is_in_capitals)
    if next is some(found) {
      at = found.end
      if not vocabulary.known.has(found.mention.name) { mentions.push(found.mention) }
    } else {
      at += 1
    }
  }

  mentions
}

// A mention, with the index of the word after it.
data Found { mention: Mention, end: Int }

// Returns the definition that begins at this word, or else the longest name there that the section
// defines or the author lists as known. Other sections have no say in these.
fn settled_at(words: Words, at: Int, defined_here: Set<Text>, known: Set<Text>) -> Found? {
  if definitions.at_word(words, at) is some(definition) {
    mention = Mention { name: definition.name, line: words.line(at), term: Term(definition.term) }
    return Found { mention, end: definition.end }
  }

  limit = definitions.compound_end(words, at)
  use(words, at, try longest(words, at, limit, name => defined_here.has(name) or known.has(name)))
}

// Returns a use that begins at this word, where no settled name does.
fn unsettled_at(words: Words, at: Int, vocabulary: Vocabulary, is_in_capitals: Bool) -> Found? {
  // Stop short of any name that this section defines, so that another section's "RT-PCR" can't
  // take away a use of this one's "PCR".
  compound_end = definitions.compound_end(words, at)
  var limit = at + 1
  while limit < compound_end
      and settled_at(words, limit, vocabulary.defined_here, vocabulary.known) is none {
    limit += 1
  }

  if longest(words, at, limit, name => vocabulary.defined_anywhere.has(name)) is some(end) {
    return use(words, at, end)
  }

  if is_in_capitals { none } else { use(words, at, try end_by_looks(words, at, limit)) }
}

fn use(words: Words, at: Int, end: Int) -> Found {
  name = base_name(words.span(at, end))
  is_in_parentheses = words.gap_before(at).ends_with("(") and words.gap_before(end).starts_with(")")
  Found { mention: Mention { name, line: words.line(at), is_in_parentheses }, end }
}

// Returns the end of the longest wanted name that begins at this word.
fn longest(words: Words, at: Int, limit: Int, is_wanted: fn(Str) -> Bool) -> Int? {
  for last in reverse at..limit {
    if is_wanted(base_name(words.span(at, last + 1))) { return last + 1 }
  }

  none
}

// An undefined name runs on through hyphens in "RT-PCR" and "IL-6", but not in "CPU-based".
fn end_by_looks(words: Words, at: Int, limit: Int) -> Int? {
  if not needs_definition(words.word(at)) { return none }
  var end = at + 1
  while end < limit
      and words.gap_before(end) == "-"
      and (needs_definition(words.word(end)) or is_number(words.word(end))) {
    end += 1
  }

  end
}

fn needs_definition(word: Str) -> Bool {
  name = base_name(word)
  short_forms.looks_like_abbreviation(name) and not common.has(name)
}

fn is_number(word: Str) -> Bool { base_name(word).parse_digits(10) is not none }
