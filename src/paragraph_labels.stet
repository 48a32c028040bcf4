// The words that begin a paragraph and do a heading's job, as in "Abstract: We…".
import unicode
import ./brackets
import ./headings { Topic, skip_remarks }
import ./inline_syntax { letters }
import ./label_syntax { first_word, skip_spaces }

// Says what a paragraph's first word announces, as in "Abstract: We…" or "**Keywords** CPU…".
// `prose` is the same paragraph without its markup.
pub fn topic(markdown: Str, prose: Str) -> Topic {
  text = markdown.trim_prefix("<b>").trim_prefix("<strong>").trim_start_chars(ascii_set("*_"))
  end = text.skip(0, letters)
  announced = headings.topic(text[..end])
  rest = if announced is :abstract { skip_remarks(text[end..]) } else { text[end..] }
  is_set_off = rest.get(0) is none | some('*' | '_' | '\n')
    or [":", ".", "—", "–", "- ", "--", "</"].any(mark => rest.trim_start().starts_with(mark))

  is_prose = announced is :abstract | :references and begins_sentence(prose, announced)
  if is_set_off and not is_prose { announced } else { :other }
}

// Accepts "*Abstract* words are…", where the line's second word has only small letters, and no
// colon or full stop comes before it.
fn begins_sentence(prose: Str, announced: Topic) -> Bool {
  text = skip_spaces(prose.trim_start())
  after = text[text.skip(0, letters)..]
  rest = if announced is :abstract { skip_remarks(after) } else { after }
  (_, next) = unicode.split_prefix_where(rest, c => {
    not (unicode.is_letter(c) or unicode.is_digit(c) or c is ':' | '.' | '\n')
  })

  word = first_word(next).char_list()
  not word.is_empty() and word.all(c => unicode.is_lower(c) or c == '-')
}

// This is far more than a label and its numbering have, and saves matching whole sentences.
const max_label_letters = 32

// Accepts a paragraph that begins with an author statement's label and a colon.
pub fn begins_statement(prose: Str) -> Bool {
  prose.cut(':') is (label, some(_))
    and label.bytes.count(byte => byte.is_letter()) <= max_label_letters
    and headings.topic(label) is :statement
}

const label_punctuation = ascii_set(":. \n")

// Returns what follows the word that begins an abstract, its remarks and their punctuation.
pub fn after_abstract_label(prose: Str) -> Str {
  if not prose.starts_with_no_case_ascii("abstract") { return prose }
  rest = skip_remarks(prose["abstract".size..]).trim_start_chars(label_punctuation)

  // Parentheses after the colon are a remark too, unless they begin a sentence.
  if skip_remarks(rest).trim_chars(label_punctuation).is_empty() { "" } else { rest }
}

// Returns the rest of a line that begins "Keywords:" or "Key words:", in any case and emphasis.
pub fn after_keywords_label(line: Str) -> Str? {
  var rest = skip_emphasis(line)
  for piece in ["key", "words", ":"] {
    if not rest.starts_with_no_case_ascii(piece) { return none }
    rest = skip_emphasis(rest[piece.size..])
  }

  rest
}

fn skip_emphasis(text: Str) -> Str {
  unicode.split_prefix_where(
    text,
    c => c is '*' | '_' | ' ' | '\t' | '\u{a0}' or brackets.is_mark(c),
  ).1
}
