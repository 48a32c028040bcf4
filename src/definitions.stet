// Finds definitions: a spelled-out term, followed by its short form in parentheses.
import unicode
import ./short_forms
import ./terms { Term }
import ./words { Words }

// The most words that a short form is made of. "SARS-CoV-2" has three.
const max_compound_words = 6

// How far back to look for a term, which is further than the longest short form reaches.
const max_term_words = 20

pub data Definition {
  name: Text,
  term: Term,
  end: Int,  // This is the index of the word after the short form.
}

// Returns the definition whose short form begins at this word, if there is one.
pub fn at_word(words: Words, at: Int) -> Definition? {
  term_end = try first_in_parentheses(words, at)

  // More may follow in the parentheses, as in "(CNN; Smith 2020)".
  end = compound_end(words, at)
  if punctuation(words.gap_before(end)).trim_prefix("+").get(0) is not some(')' | ';' | ',' | ':') {
    return none
  }

  name = short_forms.base_name(words.span(at, end))
  if not short_forms.can_be_defined(name) { return none }

  first = phrase_start(words, term_end)
  phrase = List.filled_by(term_end - first, i => words.word(first + i))
  start = try term_start(phrase, name)
  Definition { name, term: Term(words.span(first + start, term_end)), end }
}

fn term_start(phrase: [Str], name: Str) -> Int? {
  if terms.find_start(phrase, name) is some(start) and not has_name(phrase[start..], name) {
    return start
  }

  loose_start = try terms.find_loose_start(phrase, name)
  if has_name(phrase[loose_start..], name) { none } else { loose_start }
}

// "The CPU (CPU)" spells nothing out.
fn has_name(term: [Str], name: Str) -> Bool {
  term.any(word => short_forms.base_name(word) == name)
}

// If this word comes first in parentheses, returns its index. If it only follows a lead-in, as in
// "(hereafter NLP)" or "(95% CI)", returns the lead-in's.
fn first_in_parentheses(words: Words, at: Int) -> Int? {
  gap = punctuation(words.gap_before(at))
  if gap == "(" { return at }

  has_lead_in = at > 0
    and (gap == "%" or gap is "" | "," and words.word(at - 1) is "hereafter" | "henceforth" | "or")
  if has_lead_in and punctuation(words.gap_before(at - 1)) == "(" { at - 1 } else { none }
}

// Returns where the words that are joined to this one end, as they are in "LC-MS/MS".
pub fn compound_end(words: Words, at: Int) -> Int {
  var end = at + 1
  while end < min(words.count(), at + max_compound_words) and words.gap_before(end) is "-" | "/" {
    end += 1
  }

  end
}

// Returns the first of the words that lead up to this one with no break, such as a sentence's end.
fn phrase_start(words: Words, at: Int) -> Int {
  if at == 0 { return 0 }
  var first = at - 1
  while first > max(0, at - max_term_words)
      and continues_phrase(words.word(first - 1), words.gap_before(first)) {
    first -= 1
  }

  first
}

fn continues_phrase(word: Str, gap: Str) -> Bool {
  match punctuation(gap) {
    "" | "," | "-" | "–" | "/" | "&" | "+" => true
    "." => word is "St" | "Mt" or word.size == 1 and word[0] is 'A'..='Z'
    else => false
  }
}

// Returns a gap without its spaces and quotation marks.
fn punctuation(gap: Str) -> Text {
  Text.from_chars(gap.char_list().filter(c => {
    not (c.is_space()
      or unicode.category(c) is :space_separator
      or c is '"' | '\'' | '“' | '”' | '‘' | '«' | '»')
  }))
}
