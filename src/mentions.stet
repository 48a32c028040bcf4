// Lists the definitions and uses of abbreviations in a section's prose.
part proofs/mentions

import ./authors { Authors }
import ./brackets
import ./common
import ./definitions
import ./faults { Mention, Place }
import ./findings { SectionMentions }
import ./glossary { Glossary }
import ./initials
import ./prose { Prose }
import ./sections { Section }
import ./short_forms { base_name }
import ./words { Words }

// The names that need more than their looks to be recognized.
pub data Vocabulary {
  defined_here: Set<Text>,
  defined_anywhere: Set<Text>,
  known: Set<Text> = Set(),
}

pub fn by_section(
  manuscript: [Section],
  listed: Glossary,
  authors: Authors,
  known: [Text],
) -> List<SectionMentions> {
  claim result.size == manuscript.size

  // A section's definitions, and its uses of the names that it defines, depend on no other section.
  claim every index, section in manuscript {
    passages = prose_of(section, listed, authors)
    result[index].title == section.title
      and is_read_alone(
        result[index].mentions,
        passages,
        Set.of(defined_in(passages)),
        Set.of(known),
      )
  }

  claim every section in result {
    every mention in section.mentions { not known.has(mention.name) }
  }

  // Each mention is written in its own section, and isn't made of authors' initials.
  claim every index, section in manuscript {
    are_written_in(prose_of(section, listed, authors), result[index].mentions)
  }

  texts = manuscript.map(section => prose_of(section, listed, authors))
  defined = texts.map(passages => defined_in(passages))
  var vocabulary = Vocabulary {
    defined_here: Set(),
    defined_anywhere: Set.of(defined.flatten()),
    known: Set.of(known),
  }

  var found = List<SectionMentions>()
  for index, section in manuscript {
    invariant found.size == index and identical(vocabulary.known, Set.of(known))
    invariant every done in 0..index {
      found[done].title == manuscript[done].title
        and is_read_alone(found[done].mentions, texts[done], Set.of(defined[done]), Set.of(known))
    }

    invariant every done in 0..index { are_written_in(texts[done], found[done].mentions) }

    vocabulary.defined_here = Set.of(defined[index])
    mentions = in_section(section, texts[index], vocabulary)
    found.push(SectionMentions { title: section.title, mentions })
  }

  found
}

spec fn is_read_alone(
  mentions: [Mention],
  passages: [Prose],
  defined: Set<Text>,
  known: Set<Text>,
) -> Bool {
  mentions.filter(mention => is_own(mention, defined))
    == passages.flat_map(passage => own_mentions(passage, 0, defined, known))
}

fn prose_of(section: Section, listed: Glossary, authors: Authors) -> List<Prose> {
  // Outside a caption, nothing is an entry, and no list can define a name that's merely used.
  claim if not section.is_caption {
    every passage in result {
      every at, meaning in passage.meanings {
        meaning.place is :prose and definitions.follows_opening(passage.words, at)
      }
    }
  }

  // Nothing is taken for initials outside a statement, or in a manuscript with no authors.
  claim result.size == section.passages.size and every index, passage in result {
    every at in 0..passage.words.count() {
      passage.initials.indexes.has(at)
        == initials.is_author(passage.words, at, section.passages[index].statement_lines, authors)
    }
  }

  place = key_place(section)
  section.passages.map(passage => Prose(passage, place, listed, authors))
}

// Keys count only in captions.
fn key_place(section: Section) -> Place? {
  if not section.is_caption { return none }
  if section.passages.any(passage => passage.is_table) { :key_of_table } else { :key }
}

fn defined_in(passages: [Prose]) -> List<Text> { passages.flat_map(defined_names) }

fn defined_names(passage: Prose) -> List<Text> {
  claim result
    == range_list(0, passage.words.count()).filter_map(at => name_defined_at(passage, at))

  var names = List<Text>()
  for at in 0..passage.words.count() {
    if name_defined_at(passage, at) is some(name) { names.push(name) }
  }

  names
}

fn name_defined_at(passage: Prose, at: Int) -> Text? {
  if not passage.meanings.has(at) { return none }
  name_of(passage.words, at, definitions.compound_end(passage.words, at))
}

fn in_section(section: Section, passages: [Prose], vocabulary: Vocabulary) -> List<Mention> {
  claim is_read_alone(result, passages, vocabulary.defined_here, vocabulary.known)
  claim are_written_in(passages, result)
  claim every mention in result { not vocabulary.known.has(mention.name) }

  var mentions = List<Mention>()
  for at, passage in passages {
    mentions += find(passage, vocabulary, section.passages[at].is_heading_in_capitals)
  }

  mentions
}

// A section's own mentions are its definitions, and its uses of the names that it defines.
spec fn is_own(mention: Mention, defined: Set<Text>) -> Bool {
  mention.term is not none or defined.has(mention.name)
}

// Lists them from this word on, as they'd be found with no other section.
spec fn own_mentions(passage: Prose, at: Int, defined: Set<Text>, known: Set<Text>) -> [Mention] {
  decreases passage.words.count() - at

  if not (0 <= at < passage.words.count()) { return [] }
  found = settled_at(passage, at, defined, known)
    else return own_mentions(passage, at + 1, defined, known)
  rest = own_mentions(passage, found.end, defined, known)
  name = found.mention.name
  is_counted = not known.has(name) and not passage.initials.cover(at, found.end)
  if is_own(found.mention, defined) and is_counted { [found.mention] + rest } else { rest }
}

spec fn are_written_in(passages: [Prose], mentions: [Mention]) -> Bool {
  every mention in mentions {
    any passage in passages { is_written_in(passage, mention) }
  }
}

spec fn is_written_in(passage: Prose, mention: Mention) -> Bool {
  any at in 0..passage.words.count() {
    any end in at + 1..passage.words.count() + 1 {
      is_written_at(passage.words, mention, at, end) and not passage.initials.cover(at, end)
    }
  }
}

spec fn is_written_at(words: Words, mention: Mention, at: Int, end: Int) -> Bool {
  if name_of(words, at, end) returns name {
    mention.name == name and mention.line == words.line(at)
  }
}

// Returns the mentions in reading order. In a heading that's set in capitals, every word looks like
// an abbreviation, so only those that are defined count.
pub fn find(passage: Prose, vocabulary: Vocabulary, is_in_capitals: Bool = false) -> List<Mention> {
  // Nothing can be reported about a term that the author lists as known.
  claim every mention in result { not vocabulary.known.has(mention.name) }

  // Each mention is written in this passage, and has the line of its first word. No definition or
  // use is made of authors' initials.
  claim every mention in result { is_written_in(passage, mention) }

  // Nothing is a definition but those of this passage.
  claim every mention in result {
    if mention.term is some(term) {
      any at in 0..passage.words.count() {
        passage.meanings.get(at) is some(meaning)
          and meaning.term == term
          and meaning.place == mention.place
      }
    }
  }

  // What other sections define neither adds a mention of this section's names, nor takes one away.
  claim result.filter(mention => is_own(mention, vocabulary.defined_here))
    == own_mentions(passage, 0, vocabulary.defined_here, vocabulary.known)

  var mentions = List<Mention>(), at = 0
  while at < passage.words.count() {
    invariant 0 <= at <= passage.words.count()
    invariant mentions.filter(mention => is_own(mention, vocabulary.defined_here))
        + own_mentions(passage, at, vocabulary.defined_here, vocabulary.known)
      == own_mentions(passage, 0, vocabulary.defined_here, vocabulary.known)

    next = settled_at(passage, at, vocabulary.defined_here, vocabulary.known)
      else unsettled_at(passage, at, vocabulary, is_in_capitals)
    if next is some(found) {
      proof if settled_at(passage, at, vocabulary.defined_here, vocabulary.known) is none {
        skips_nothing(passage, at, found.end, vocabulary.defined_here, vocabulary.known)
      }

      if not vocabulary.known.has(found.mention.name)
          and not passage.initials.cover(at, found.end) {
        mentions.push(found.mention)
      }

      at = found.end
    } else {
      at += 1
    }
  }

  mentions
}

// A mention, with the index of the word after it.
data Found { mention: Mention, end: Int }

spec fn begins_none_of(words: Words, at: Int, names: Set<Text>) -> Bool {
  every last in at..definitions.compound_end(words, at) {
    if name_of(words, at, last + 1) returns name { not names.has(name) }
  }
}

// Returns the definition that begins at this word, or else the longest name there that the section
// defines or the author lists as known. Other sections have no say in these.
fn settled_at(passage: Prose, at: Int, defined_here: Set<Text>, known: Set<Text>) -> Found? {
  claim if 0 <= at < passage.words.count() and result is some(found) {
    at < found.end <= passage.words.count()
  }

  claim if 0 <= at < passage.words.count() and result is some(found) {
    is_written_at(passage.words, found.mention, at, found.end)
  }

  claim if result is none { begins_none_of(passage.words, at, defined_here) }

  words = passage.words
  limit = definitions.compound_end(words, at)
  if passage.meanings.get(at) is some(meaning) {
    name = name_of(words, at, limit)
    mention = Mention { name, line: words.line(at), term: meaning.term, place: meaning.place }
    return Found { mention, end: limit }
  }

  use(passage, at, try longest(words, at, limit, name => defined_here.has(name) or known.has(name)))
}

// Returns a use that begins at this word, where no settled name does.
fn unsettled_at(passage: Prose, at: Int, vocabulary: Vocabulary, is_in_capitals: Bool) -> Found? {
  proved require 0 <= at < passage.words.count()
  proved require settled_at(passage, at, vocabulary.defined_here, vocabulary.known) is none
  proved require begins_none_of(passage.words, at, vocabulary.defined_here)

  claim if result is some(found) {
    at < found.end <= passage.words.count()
      and not vocabulary.defined_here.has(found.mention.name)
      and found.mention.term is none
      and is_written_at(passage.words, found.mention, at, found.end)
      and every inner in at..found.end {
        settled_at(passage, inner, vocabulary.defined_here, vocabulary.known) is none
      }
  }

  words = passage.words

  // Stop short of any name that this section defines, so that another section's "RT-PCR" can't
  // take away a use of this one's "PCR".
  compound_end = definitions.compound_end(words, at)
  var limit = at + 1
  while limit < compound_end
      and settled_at(passage, limit, vocabulary.defined_here, vocabulary.known) is none {
    limit += 1
  }

  if longest(words, at, limit, name => vocabulary.defined_anywhere.has(name)) is some(end) {
    return use(passage, at, end)
  }

  // A key's label may be in capitals too.
  if is_in_capitals or passage.key_labels.has(at) { return none }
  use(passage, at, try end_by_looks(words, at, limit))
}

fn use(passage: Prose, at: Int, end: Int) -> Found {
  words = passage.words
  name = name_of(words, at, end)
  is_in_parentheses = brackets.enclose(words.gap_before(at), words.gap_before(end))
  Found { mention: Mention { name, line: words.line(at), is_in_parentheses }, end }
}

fn name_of(words: Words, at: Int, end: Int) -> Text { short_forms.name_of(words.span(at, end)) }

// Returns the end of the longest wanted name that begins at this word.
fn longest(words: Words, at: Int, limit: Int, is_wanted: fn(Str) -> Bool) -> Int? {
  for last in reverse at..limit {
    if is_wanted(name_of(words, at, last + 1)) { return last + 1 }
  }

  none
}

// An undefined name runs on in "RT-PCR", "IL-6" and "PM2.5", but not in "CPU-based" or "CPU–GPU".
fn end_by_looks(words: Words, at: Int, limit: Int) -> Int? {
  claim if at < limit and result is some(end) { at < end <= limit }

  if not needs_definition(words.word(at)) { return none }
  var end = at + 1
  while end < limit
      and words.gap_before(end) is "-" | "."
      and (needs_definition(words.word(end)) or is_number(words.word(end))) {
    end += 1
  }

  end
}

fn needs_definition(word: Str) -> Bool {
  name = base_name(word)
  short_forms.looks_like_abbreviation(name) and not common.has(name)
}

fn is_number(word: Str) -> Bool { base_name(word).parse_digits(10) is not none }
