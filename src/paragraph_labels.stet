// The words that begin a paragraph and do a heading's job, as in "Abstract: We…".
import unicode
import ./brackets
import ./headings { Topic, skip_remarks }
import ./inline_syntax { letters }
import ./label_syntax { first_word, skip_spaces }

// Says what a paragraph's first word announces, as in "Abstract: We…" or "**Keywords** CPU…".
// `prose` is the same paragraph without its markup. Both are needed: only the Markdown shows the
// emphasis that sets the word off, and only the prose shows which word a reader meets next, past
// any code or address.
pub fn topic(markdown: Str, prose: Str) -> Topic {
  text = markdown.trim_prefix("<b>").trim_prefix("<strong>").trim_start_chars(ascii_set("*_"))
  announced = headings.topic(text[..text.skip(0, letters)])
  if not sets_word_off(after_first_word(text, announced)) { return :other }

  is_prose = announced is :abstract | :references
    and continues_sentence(after_first_word(skip_spaces(prose.trim_start()), announced))
  if is_prose { :other } else { announced }
}

// An abstract's remark, as in "Abstract (250 words)", is skipped along with the word.
fn after_first_word(text: Str, announced: Topic) -> Str {
  rest = text[text.skip(0, letters)..]
  if announced is :abstract { skip_remarks(rest) } else { rest }
}

// Accepts the end of emphasis or of the line, or punctuation.
fn sets_word_off(markdown: Str) -> Bool {
  markdown.get(0) is none | some('*' | '_' | '\n')
    or [":", ".", "—", "–", "- ", "--", "</"].any(mark => markdown.trim_start().starts_with(mark))
}

// Accepts the rest of "*Abstract* words are…", where the line's next word has only small letters,
// and no colon or full stop comes before it.
fn continues_sentence(prose: Str) -> Bool {
  (_, next) = unicode.split_prefix_where(prose, c => {
    not (unicode.is_letter(c) or unicode.is_digit(c) or c is ':' | '.' | '\n')
  })

  word = first_word(next).char_list()
  not word.is_empty() and word.all(c => unicode.is_lower(c) or c == '-')
}

// This is far more than a label and its numbering have, and saves matching whole sentences.
const max_label_letters = 32

// Accepts a paragraph that begins with an author statement's label and a colon.
pub fn begins_statement(prose: Str) -> Bool {
  prose.cut(':') is (label, some(_))
    and label.bytes.count(byte => byte.is_letter()) <= max_label_letters
    and headings.topic(label) is :statement
}

const label_punctuation = ascii_set(":. \n")

// Returns what follows the word that begins an abstract, its remarks and their punctuation.
pub fn after_abstract_label(prose: Str) -> Str {
  if not prose.starts_with_no_case_ascii("abstract") { return prose }
  rest = skip_remarks(prose["abstract".size..]).trim_start_chars(label_punctuation)

  // Parentheses after the colon are a remark too, unless they begin a sentence.
  if skip_remarks(rest).trim_chars(label_punctuation).is_empty() { "" } else { rest }
}

// Returns the rest of a line that begins "Keywords:" or "Key words:", in any case and emphasis.
pub fn after_keywords_label(line: Str) -> Str? {
  var rest = skip_emphasis(line)
  for piece in ["key", "words", ":"] {
    if not rest.starts_with_no_case_ascii(piece) { return none }
    rest = skip_emphasis(rest[piece.size..])
  }

  rest
}

fn skip_emphasis(text: Str) -> Str {
  unicode.split_prefix_where(
    text,
    c => c is '*' | '_' | ' ' | '\t' | '\u{a0}' or brackets.is_mark(c),
  ).1
}
