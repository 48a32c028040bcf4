// Reads keys, such as "Abbreviations: BMI, body mass index; CI, confidence interval."
import unicode
import ./brackets
import ./definitions { Definition }
import ./inline
import ./sentences
import ./short_forms
import ./words { Words }

// One of these stands between an entry's short form and its term.
const separators = ascii_set(",:=")

pub data Entry {
  at: Int,  // This is the index of the short form's first word.
  definition: Definition,
}

pub data Sentence {
  is_labeled_as_key: Bool,
  labels: List<Int> = [],  // These are the indexes of words such as "Note".
  entries: List<Entry> = [],
}

// Returns the sentences that are keys.
pub fn find(words: Words, is_table: Bool = false) -> List<Sentence> {
  read_sentences(words, is_table).filter(sentence => {
    sentence.is_labeled_as_key or sentence.entries.any(entry => entry.definition.is_spelled_out())
  })
}

// Reads a paragraph or a table of the manuscript's list of abbreviations, where every entry counts.
// A line break may part two entries or wrap one, so the text is read both ways.
pub fn in_list(text: Str, is_table: Bool) -> List<Definition> {
  pieces = if is_table { text.lines().filter_map(row_as_entry) } else { split_before_entries(text) }
  all_entries(text, is_table) + pieces.flat_map(piece => all_entries(piece, is_table: false))
}

fn all_entries(text: Str, is_table: Bool) -> List<Definition> {
  read_sentences(Words(text, first_line: 1), is_table)
    .flat_map(sentence => sentence.entries.map(entry => entry.definition))
}

fn row_as_entry(row: Str) -> Text? {
  [short_form, term] =
    row.trim().trim_prefix("|").trim_suffix("|").split('|').list() else return none
  "{short_form}: {term}"
}

// A line may begin an entry if it has a separator before any semicolon.
fn split_before_entries(text: Str) -> List<Text> {
  var pieces: List<Text> = [""]
  for line in text.split_inclusive('\n') {
    if line.cut(';').0.bytes.find_in(separators) is not none { pieces.push("") }
    pieces[pieces.size - 1] += line
  }

  pieces
}

fn read_sentences(words: Words, is_table: Bool) -> List<Sentence> {
  var found = List<Sentence>(), at = 0
  while at < words.count() {
    label = label_at(words, at)
    if begins_sentence(words, at, is_table) {
      found.push(Sentence { is_labeled_as_key: label is some(:abbreviation) })
    }

    edit sentence = found.last() else panic("the first word begins a sentence")
    if label is not none {
      sentence.labels.push(at)
      at += 1
    } else {
      end = clause_end(words, at, is_table)
      if entry_in(words, at, end, is_table) is some(entry) { sentence.entries.push(entry) }
      at = end
    }
  }

  found
}

type Label = abbreviation | note

fn label_at(words: Words, at: Int) -> Label? {
  if not unicode.trim(words.gap_before(at + 1)).starts_with(":") { return none }
  match words.word(at).lower_ascii() {
    "abbreviation" | "abbreviations" => :abbreviation
    "note" | "notes" => :note
    else => none
  }
}

fn begins_sentence(words: Words, at: Int, is_table: Bool) -> Bool {
  if at == 0 or sentences.end_before(words, at) { return true }

  // A title often has no full stop before the key on its next line.
  gap = words.gap_before(at)
  if gap.has('\n') and words.word(at)[0] == 'A' and label_at(words, at) is not none { return true }
  if is_table and (gap.has('|') or gap.has('\n')) { return true }

  // An initial's dot is a full stop too in "in the U.S. CI, confidence interval".
  sentences.may_end_before(words, at)
    and (label_at(words, at) is not none or short_form_at(words, at) is not none)
}

// Returns the index of the first word after the next semicolon or sentence's end, or of a label.
fn clause_end(words: Words, start: Int, is_table: Bool) -> Int {
  for at in start + 1..words.count() {
    if words.gap_before(at).has(';')
        or label_at(words, at) is not none
        or begins_sentence(words, at, is_table) and not is_surname(words, at, words.word(start)) {
      return at
    }
  }

  words.count()
}

// In "JFK, John F. Kennedy", the short form shows that the term goes on after the dot.
fn is_surname(words: Words, at: Int, short_form: Str) -> Bool {
  at >= 2
    and words.word(at - 2).bytes is ['A'..='Z', 'a'..='z', ..]
    and words.word(at - 1).bytes is ['A'..='Z']
    and words.gap_before(at).trim() == "."
    and short_form.ends_with(words.word(at - 1) + words.word(at).first_chars(1))
    and short_form_at(words, at) is none
}

// Returns the name that begins at this word, and where it ends, if a separator follows it.
fn short_form_at(words: Words, at: Int) -> (Text, Int)? {
  end = definitions.compound_end(words, at)
  if not separators.has(try definitions.mark_after_name(words.gap_before(end))) { return none }
  name = short_forms.name_of(words.span(at, end))
  if short_forms.can_be_defined(name) { (name, end) } else { none }
}

// Reads the words at..limit as an entry.
fn entry_in(words: Words, at: Int, limit: Int, is_table: Bool) -> Entry? {
  // In "$\Delta$BMI, change in…", the clause doesn't begin with the short form.
  if inline.ends_with_placeholder(words.gap_before(at).trim_end()) { return none }

  (name, end) = try short_form_at(words, at)

  text = words.between(end - 1, limit)
  last_gap = words.gap_before(limit)
  (_, beyond) = unicode.split_prefix_where(last_gap, c => {
    c is not ';' | '.' | '!' | '?' and not (is_table and c is '|' | '\n')
  })

  (_, written) = text[..text.size - beyond.size].cut_in(separators)
  term = trim_term(brackets.without_marks(try written)).text()
  if not term.char_list().any(unicode.is_letter) { return none }
  Entry { at, definition: Definition { name, term } }
}

// Takes off spaces and quotation marks, and what closes any parentheses or brackets around the key.
fn trim_term(written: Str) -> Str {
  var term = written.trim_end()
  for (open, close) in [("(", ")"), ("[", "]")] {
    if term.count(close) > term.count(open) { term = term.trim_suffix(close) }
  }

  unicode.trim_where(term, c => { c.is_space() or c is ',' | ':' | '=' | '"' | '“' | '”' })
}
