// The words by which an author marks a part of the manuscript.
import unicode
import ./brackets
import ./inline
import ./inline_syntax { enclosed_size, letters, letters_and_digits }

pub type Title =
  | abstract
  | summary
  | introduction
  | legends
  | keywords
  | references
  | abbreviations
  | statement  // In an author statement, an author's initials aren't an abbreviation.
  | other

// Says what a heading announces, whatever its case, numbering and punctuation.
pub fn title(heading: Str) -> Title {
  start = remark_start(heading) else heading.size
  lower = unicode.lower("{heading[..start]} {skip_remarks(heading[start..])}")
  if lower.contains(inline.code_placeholder) { return :other }

  words = unicode
    .split_where(lower, c => not unicode.is_letter(c))
    .filter(word => not word.trim_chars(ascii_set("ivx")).is_empty())

  match words.join(" ") {
    "abstract" | "structured abstract" => :abstract
    "summary" => :summary
    "introduction" => :introduction
    "figure legends" | "figure captions" | "figures" | "tables" => :legends
    "supplementary figure legends" | "supplementary figure captions" => :legends
    "supplementary figures" | "supplementary tables" => :legends
    "keywords" | "key words" => :keywords
    "author contributions" | "authors contributions" | "author s contributions" => :statement
    "contributors" | "funding" | "acknowledgments" | "acknowledgements" => :statement
    "competing interests" | "conflict of interest" | "conflicts of interest" => :statement

    // These are lists, full of initials and short forms that aren't uses.
    "references" | "bibliography" | "works cited" | "literature cited" => :references
    "abbreviations" | "list of abbreviations" => :abbreviations
    else => :other
  }
}

// Finds the remark in "Abstract (250 words)". Only an abstract or a summary may have one.
fn remark_start(heading: Str) -> Size? {
  lower = heading.lower_ascii()
  word_start = try (lower.bytes.find_bytes("abstract") else lower.bytes.find_bytes("summary"))
  word_start + try heading[word_start..].find('(')
}

// Skips the remarks in parentheses that the text begins with, and any spaces before each.
fn skip_remarks(text: Str) -> Str {
  var end = 0, depth = 0
  for (at, c) in unicode.char_indices(text) {
    if c == '(' {
      depth += 1
    } else if c == ')' and depth > 0 {
      depth -= 1
      if depth == 0 { end = at + 1 }
    } else if depth == 0 and unicode.category(c) is not :space_separator {
      break
    }
  }

  text[end..]
}

// The remark in "ABSTRACT (250 words)" keeps that from being a heading in capitals. So this lowers
// what comes before it, which would pass for an abbreviation.
pub fn lower_before_remark(heading: Str) -> Text {
  start = remark_start(heading) else return heading
  if not heading.char_list().any(unicode.is_lower) { return heading }
  heading[..start].lower_ascii() + heading[start..]
}

// Says what a paragraph's first word announces, as in "Abstract: We…" or "**Keywords** CPU…".
// `prose` is the same paragraph without its markup.
pub fn run_in_title(markdown: Str, prose: Str) -> Title {
  text = markdown.trim_prefix("<b>").trim_prefix("<strong>").trim_start_chars(ascii_set("*_"))
  end = text.skip(0, letters)
  announced = title(text[..end])
  rest = if announced is :abstract { skip_remarks(text[end..]) } else { text[end..] }
  is_set_off = rest.get(0) is none | some('*' | '_' | '\n')
    or [":", ".", "—", "–", "- ", "--", "</"].any(mark => rest.trim_start().starts_with(mark))

  is_prose = announced is :abstract | :references and begins_sentence(prose, announced)
  if is_set_off and not is_prose { announced } else { :other }
}

// Accepts "*Abstract* words are…", where the line's second word has only small letters, and no
// colon or full stop comes before it.
fn begins_sentence(prose: Str, announced: Title) -> Bool {
  text = skip_spaces(prose.trim_start())
  after = text[text.skip(0, letters)..]
  rest = if announced is :abstract { skip_remarks(after) } else { after }
  (_, next) = unicode.split_prefix_where(rest, c => {
    not (unicode.is_letter(c) or unicode.is_digit(c) or c is ':' | '.' | '\n')
  })

  word = first_word(next).char_list()
  not word.is_empty() and word.all(c => unicode.is_lower(c) or c == '-')
}

// This is far more than a title and its numbering have, and saves matching whole sentences.
const max_title_letters = 32

// Accepts a paragraph that begins with an author statement's title and a colon.
pub fn begins_statement(prose: Str) -> Bool {
  prose.cut(':') is (label, some(_))
    and label.bytes.count(byte => byte.is_letter()) <= max_title_letters
    and title(label) is :statement
}

const label_punctuation = ascii_set(":. \n")

// Returns what follows the word that begins an abstract, its remarks and their punctuation.
pub fn after_abstract_label(prose: Str) -> Str {
  if not prose.starts_with_no_case_ascii("abstract") { return prose }
  rest = skip_remarks(prose["abstract".size..]).trim_start_chars(label_punctuation)

  // Parentheses after the colon are a remark too, unless they begin a sentence.
  if skip_remarks(rest).trim_chars(label_punctuation).is_empty() { "" } else { rest }
}

// Returns the rest of a line that begins "Keywords:" or "Key words:", in any case and emphasis.
pub fn after_keywords_label(line: Str) -> Str? {
  var rest = skip_emphasis(line)
  for piece in ["key", "words", ":"] {
    if not rest.starts_with_no_case_ascii(piece) { return none }
    rest = skip_emphasis(rest[piece.size..])
  }

  rest
}

fn skip_emphasis(text: Str) -> Str {
  unicode.split_prefix_where(
    text,
    c => c is '*' | '_' | ' ' | '\t' | '\u{a0}' or brackets.is_mark(c),
  ).1
}

pub type Exhibit = figure | table

// The start of a caption, such as "Supplementary Fig. 2".
pub data CaptionLabel { exhibit: Exhibit, text: Text, is_numbered: Bool }

// These may come before the noun, as in "Extended Data Figure 1".
const qualifiers: List<Text> = [
  "supplementary", "supplemental", "suppl.", "supporting", "extended", "data", "appendix",
]

const nouns: List<(Text, Exhibit)> = [
  ("figure", :figure),
  ("fig.", :figure),
  ("fig", :figure),
  ("efigure", :figure),
  ("etable", :table),
  ("table", :table),
  ("tab.", :table),
]

const number_bytes = ascii_set_where(c => c is 'a'..='z' | 'A'..='Z' | '0'..='9' | '.')

// Returns the label that begins "Figure 1. Speed" or "Table 2 Costs", but not "Figure 1 shows".
pub fn caption_label(prose: Str) -> CaptionLabel? {
  number_first_label(prose) else noun_first_label(prose)
}

// Reads a label such as "S1 Fig".
fn number_first_label(prose: Str) -> CaptionLabel? {
  if prose.bytes is not ['S' | 's', '0'..='9', ..] { return none }
  rest = skip_spaces(prose[prose.skip(0, letters_and_digits)..])
  noun = rest[..rest.skip(0, letters_and_digits)].lower_ascii()
  exhibit: Exhibit = match noun {
    "fig" | "figure" => :figure
    "table" => :table
    else => return none
  }

  after = rest[noun.size..]
  if not sets_label_off(after) or noun == "fig" and is_dot_in_sentence(after) { return none }
  CaptionLabel { exhibit, text: prose[..prose.size - after.size], is_numbered: true }
}

// The dot of "S1 Fig. shows" only shortens a word, unlike that of "S1 Fig. in vivo data".
fn is_dot_in_sentence(text: Str) -> Bool {
  rest = skip_spaces((text.strip_prefix(".") else return false).trim_start())
  (word, _) = unicode.split_prefix_where(rest, c => not c.is_space())
  looks_like_verb = word.ends_with("s") and word.char_list().all(unicode.is_lower)
  looks_like_verb or word is "," | "and" | "also"
}

fn noun_first_label(prose: Str) -> CaptionLabel? {
  var from_noun = prose
  for word in qualifiers {
    if from_noun.starts_with_no_case_ascii(word) { from_noun = skip_spaces(from_noun[word.size..]) }
  }

  (noun, exhibit) = try nouns.first_where(pair => from_noun.starts_with_no_case_ascii(pair.0))
  noun_end = prose.size - from_noun.size + noun.size
  if prose[noun_end..].starts_with(":") {
    return CaptionLabel { exhibit, text: prose[..noun_end], is_numbered: false }
  }

  rest = skip_spaces(prose[noun_end..])
  number = rest[..number_size(rest)].trim_end_chars(".")
  is_spaced = noun_end + rest.size < prose.size
  if not is_exhibit_number(number) or not (is_spaced or number[0].is_digit()) { return none }
  if not sets_label_off(rest[number.size..]) { return none }
  CaptionLabel { exhibit, text: prose[..prose.size - rest.size + number.size], is_numbered: true }
}

pub fn ends_with_full_stop(prose: Str) -> Bool {
  prose.trim_end().trim_suffix(brackets.close_mark).ends_with(".")
}

// Skips spaces of any width and the marks of brackets, but no line break.
pub fn skip_spaces(text: Str) -> Str {
  unicode.split_prefix_where(
    text,
    c => unicode.category(c) is :space_separator or brackets.is_mark(c),
  ).1
}

// A hyphen may part the chapter from the rest, as in "2-1".
fn number_size(text: Str) -> Size {
  end = text.skip(0, number_bytes)
  is_chapter = end > 0 and text.get(end) == '-' and text.get(end + 1) is some('0'..='9')
  if is_chapter { text.skip(end + 1, number_bytes) } else { end }
}

// Accepts "2", "S1", "3.2b", "IV" and "A".
fn is_exhibit_number(number: Str) -> Bool {
  number.bytes.any(byte => byte.is_digit())
    or number.bytes is ['A'..='Z']
    or not number.is_empty() and number.trim_chars(ascii_set("IVX")).is_empty()
}

// Returns whether what follows a label is a title, and not the rest of a sentence.
fn sets_label_off(after: Str) -> Bool {
  // "Figure 1–3" and "Figure 1A–C" are ranges.
  range_end = after.strip_prefix("-") else after.strip_prefix("–") else ""
  if range_end.skip(0, number_bytes) > 0 and range_end.skip(0, letters) <= 1 { return false }

  text = skip_spaces(after.trim_start())
  (first, _) = text.decode_char(0) else return true
  if first == '(' {
    // The first panel's letter may come before the title, as in "Figure 1 (A) Speed".
    return begins_title(text[(enclosed_size(text, '(', ')') else 0)..])
  }

  first is '.' | ':' | '|' | '-' | '–' | '—' or begins_title(after)
}

// A title's first word has a capital, a digit or a Greek letter anywhere in it: "mRNA", "p53".
fn begins_title(after: Str) -> Bool {
  text = skip_spaces(after.trim_start())
  title = skip_panels(text)
  (_, unquoted) = unicode.split_prefix_where(title, is_opening_quote)
  word = first_word(skip_spaces(unquoted)).char_list()
  is_citation = after[..after.size - text.size].ends_with(brackets.open_mark)

  word.any(c => unicode.is_upper(c) or is_greek(c) or unicode.is_digit(c) and not is_citation)
}

fn is_opening_quote(c: Char) -> Bool { c is '"' | '\'' | '“' | '‘' | '„' | '‚' | '«' | '‹' }

// The sign for "micro" looks the same as the letter.
fn is_greek(c: Char) -> Bool { unicode.script(c) is :greek or c == '\u{b5}' }

// Returns the word that the text begins with, along with any that hyphens join to it.
fn first_word(text: Str) -> Str {
  if text.starts_with("-") { return "" }
  unicode.split_prefix_where(text, c => unicode.is_letter(c) or unicode.is_digit(c) or c == '-').0
}

// Skips panels' small letters, such as "a", "a, b and c" or "a–c".
fn skip_panels(text: Str) -> Str {
  var rest = text, next = text
  while first_word(next).replace("--", "-").bytes is ['a'..='z'] | ['a'..='z', '-', 'a'..='z'] {
    rest = unicode.split_prefix_where(next[first_word(next).size..], c => {
      c.is_space() or c is ',' | '-' | '–' | '.' | ':' | ')'
    }).1

    next = if first_word(rest) == "and" { rest["and".size..].trim_start() } else { rest }
  }

  rest
}
