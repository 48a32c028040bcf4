// Finds definitions: a spelled-out term, followed by its short form in parentheses or brackets.
import unicode
import ./brackets
import ./glossary { Glossary }
import ./inline
import ./sentences
import ./short_forms
import ./terms { Term }
import ./words { Words }

// The most words that a short form is made of. "SARS-CoV-2" has three.
const max_compound_words = 6

// How far back to look for a term, which is further than the longest short form reaches.
const max_term_words = 20

pub data Definition { name: Text, term: Text }

// Returns whether the whole term spells the name out, which shows that it's a key's entry.
pub fn Definition.is_spelled_out(self) -> Bool {
  words = Words(@term, first_line: 1)
  end = words.count()
  phrase = phrase_before(:parentheses, words, end, words.gap_before(end))
  start = term_start(words, end, phrase, @name, :entry) else return false

  // Numbers aren't counted, so the search leaves out that of "6-minute walk test".
  start == 0 or terms.letters_to_spell(words.span(0, start)).is_empty()
}

// What a short form stands in. Brackets follow the rules for parentheses, by being read as them.
type Enclosure = parentheses | brackets

fn Enclosure.gap_before(self, words: Words, at: Int) -> Text {
  match self {
    :parentheses => words.gap_before(at)
    :brackets => brackets.as_parentheses(words.gap_before(at))
  }
}

// A parenthesis or a bracket opens just before this word, or before the one before it.
pub spec fn follows_opening(words: Words, at: Int) -> Bool {
  has_opening_before(words, at) or has_opening_before(words, max(0, at - 1))
}

spec fn has_opening_before(words: Words, at: Int) -> Bool {
  0 <= at <= words.count()
    and if words.gap_before(at) returns gap {
      any byte in gap.bytes { byte is '(' | '[' | brackets.open_byte }
    }
}

// Returns the definition whose short form begins at this word, if there is one.
pub fn at_word(words: Words, at: Int, listed: Glossary) -> Definition? {
  claim if result is not none { follows_opening(words, at) }

  // What encloses it opens just before this word, or before a lead-in.
  gaps = [words.gap_before(at), words.gap_before(max(0, at - 1))]
  if gaps.any(gap => gap.has('('))
      and enclosed_by(:parentheses, words, at, listed) is some(definition) {
    return definition
  }

  if gaps.any(gap => brackets.has_opening(gap)) {
    enclosed_by(:brackets, words, at, listed)
  } else {
    none
  }
}

fn enclosed_by(enclosure: Enclosure, words: Words, at: Int, listed: Glossary) -> Definition? {
  term_end = try first_in(enclosure, words, at)

  // More may follow in the parentheses, as in "(CNN; Smith 2020)".
  end = compound_end(words, at)
  if mark_after_name(enclosure.gap_before(words, end)) is not some(')' | ';' | ',' | ':') {
    return none
  }

  name = short_forms.name_of(words.span(at, end))
  if not short_forms.can_be_defined(name) { return none }

  // The term may end with a sign, or with parentheses of its own, as in "poly(ethylene glycol)
  // (PEG)".
  gap = enclosure.gap_before(words, term_end)
  (last_gap, _) = gap.cut_last('(')
  closing_size = (last_gap.bytes.find_last_where(byte => byte is ')' | '+') else -1) + 1
  closing = words.gap_before(term_end)[..closing_size]
  phrase = phrase_before(enclosure, words, term_end, last_gap)
  start = try (term_start(words, term_end, phrase, name, :enclosed)
    else listed_term_start(words, term_end, last_gap, name, listed))
  Definition { name, term: brackets.without_marks(words.span(start, term_end) + closing) }
}

// Returns the first punctuation after a short form, apart from the sign of "CD4+".
pub fn mark_after_name(gap: Str) -> u8? { punctuation(gap).trim_prefix("+").get(0) }

fn term_start(
  words: Words,
  term_end: Int,
  phrase: [terms.PhraseWord],
  name: Str,
  form: terms.Form,
) -> Int? {
  first = term_end - phrase.size
  if terms.find_start(phrase, name, form) is some(start)
      and not has_name(words, first + start, term_end, name) {
    return first + start
  }

  loose_start = first + try terms.find_loose_start(phrase, name, form)
  if has_name(words, loose_start, term_end, name) { none } else { loose_start }
}

// Finds the fewest words just before the parenthesis that agree with a term listed for the name.
// The list vouches for them, so they may have punctuation that would end any other term.
fn listed_term_start(
  words: Words,
  term_end: Int,
  last_gap: Str,
  name: Str,
  listed: Glossary,
) -> Int? {
  closing = punctuation(last_gap)
  if not closing.trim_chars(ascii_set(")+")).is_empty() { return none }

  for start in reverse 0..term_end {
    term = Term(words.span(start, term_end))
    if listed.gives(name, term)
        and closing.count(")") <= brackets.as_parentheses(term.text).count("(") {
      return start
    }

    if not listed.may_give_longer(name, term) or is_break_before(words, start) { break }
  }

  none
}

// Accepts a sentence's end, a semicolon, a cell's edge, code and an address.
fn is_break_before(words: Words, at: Int) -> Bool {
  gap = words.gap_before(at)
  at == 0
    or [";", "|"].any(mark => gap.contains(mark))
    or inline.has_placeholder(gap)
    or sentences.end_before(words, at)
      and not continues_phrase(words.word(at - 1), punctuation(gap))
}

// Returns whether the words from..to repeat the name. "The CPU (CPU)" spells nothing out, and nor
// does "RT-PCR data (RT-PCR)".
fn has_name(words: Words, from: Int, to: Int, name: Str) -> Bool {
  for at in from..to {
    for end in at + 1..=compound_end(words, at) {
      if short_forms.name_of(words.span(at, end)) == name { return true }
    }
  }

  false
}

// If this word comes first in parentheses, returns its index. If it only follows a lead-in, as in
// "(hereafter NLP)" or "(95% CI)", returns the lead-in's.
fn first_in(enclosure: Enclosure, words: Words, at: Int) -> Int? {
  gap = punctuation(enclosure.gap_before(words, at))
  if gap.ends_with("(") { return at }

  has_lead_in = at > 0
    and (gap == "%" or gap is "" | "," and words.word(at - 1) is "hereafter" | "henceforth" | "or")
  if has_lead_in and punctuation(enclosure.gap_before(words, at - 1)).ends_with("(") {
    at - 1
  } else {
    none
  }
}

// Returns where the words that are joined to this one end, as in "LC-MS/MS" and "PM2.5".
pub fn compound_end(words: Words, at: Int) -> Int {
  var end = at + 1
  while end < min(words.count(), at + max_compound_words)
      and (words.gap_before(end) is "-" | "–" | "/" or words.follows_decimal_point(end)) {
    end += 1
  }

  end
}

// Returns the words that lead up to this one with no break, such as a sentence's end. `last_gap` is
// what stands between them and the parenthesis that this word follows.
fn phrase_before(
  enclosure: Enclosure,
  words: Words,
  at: Int,
  last_gap: Str,
) -> List<terms.PhraseWord> {
  var phrase = List<terms.PhraseWord>(), depth = 0
  for index in reverse max(0, at - max_term_words)..at {
    word = words.word(index)
    is_last = index == at - 1
    gap: Text = if is_last { last_gap } else { enclosure.gap_before(words, index + 1) }
    marks = punctuation_in_term(word, gap, edit depth) else break
    is_joined = if is_last {
      marks.is_empty()
    } else {
      continues_phrase(word, marks) or words.follows_decimal_point(index + 1)
    }

    if not is_joined { break }
    phrase.push(terms.PhraseWord { text: word, is_enclosed: depth > 0 })
  }

  phrase.reverse()
  phrase
}

// Returns the punctuation after a word, leaving out a term's own parentheses and all that's in them
// but a sentence's end. Gaps are read backward, and `depth` counts the parentheses that have yet to
// open. Returns none if they turn out not to open directly after a letter.
fn punctuation_in_term(word: Str, gap: Str, edit depth: Int) -> Text? {
  if depth == 0 and not gap.has(')') { return punctuation(gap) }

  var kept = List<Char>()
  for index, c in reverse gap.char_list() {
    if c == ')' {
      depth += 1
    } else if c == '(' and depth > 0 {
      depth -= 1
      if depth == 0 and not (index == 0 and ends_with_letter(word)) { return none }
    } else if depth == 0 or c is '.' | '!' | '?' and gap != "." {
      kept.push(c)
    }
  }

  punctuation(Text.from_chars(kept.reversed()))
}

fn ends_with_letter(word: Str) -> Bool {
  word.char_list().last() is some(last) and unicode.is_letter(last)
}

fn continues_phrase(word: Str, marks: Str) -> Bool {
  match marks {
    "" | "," | "-" | "–" | "/" | "&" | "+" => true
    "." => word is "St" | "Mt" or word.size == 1 and word[0] is 'A'..='Z'
    else => false
  }
}

// Returns a gap without its spaces, marked brackets, quotation marks, subscripts and superscripts.
fn punctuation(gap: Str) -> Text {
  if gap == " " { return "" }  // Nearly every gap is this one.
  Text.from_chars(gap.char_list().filter(c => {
    not (c.is_space()
      or unicode.category(c) is :space_separator
      or brackets.is_mark(c)
      or c is '"' | '\'' | '“' | '”' | '‘' | '«' | '»'
      or c is '¹' | '²' | '³' | '⁰'..='₎')
  }))
}
