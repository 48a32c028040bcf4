// The words by which an author marks a part of the manuscript.
import unicode
import ./inline_syntax { enclosed_size, letters }

pub type Title = abstract | introduction | keywords | unchecked | other

// Says what a heading announces, whatever its case, numbering and punctuation.
pub fn title(heading: Str) -> Title {
  lower = unicode.lower(heading)
  words = unicode
    .split_where(lower, c => not unicode.is_letter(c))
    .filter(word => not word.trim_chars(ascii_set("ivx")).is_empty())

  match words.join(" ") {
    "abstract" | "structured abstract" => :abstract
    "introduction" => :introduction
    "keywords" | "key words" => :keywords

    // These are lists, full of initials and short forms that aren't uses.
    "references" | "bibliography" | "works cited" | "literature cited" => :unchecked
    "abbreviations" | "list of abbreviations" => :unchecked
    else => :other
  }
}

// Says what a paragraph's first word announces, as in "Abstract: We…" or "**Keywords** CPU…".
pub fn run_in_title(markdown: Str) -> Title {
  text = markdown.trim_prefix("<b>").trim_prefix("<strong>").trim_start_chars(ascii_set("*_"))
  end = text.skip(0, letters)
  rest = text[end..]
  is_set_off = rest.get(0) is none | some('*' | '_' | '\n')
    or [":", ".", "—", "–", "- ", "--", "</"].any(mark => rest.trim_start().starts_with(mark))

  if is_set_off { title(text[..end]) } else { :other }
}

// Leaves out the word that begins an abstract, which in capitals would pass for an abbreviation.
pub fn after_abstract_label(prose: Str) -> Str {
  if prose.starts_with_no_case_ascii("abstract") { prose["abstract".size..] } else { prose }
}

// Returns the rest of a line that begins "Keywords:" or "Key words:", in any case and emphasis.
pub fn after_keywords_label(line: Str) -> Str? {
  var rest = skip_emphasis(line)
  for piece in ["key", "words", ":"] {
    if not rest.starts_with_no_case_ascii(piece) { return none }
    rest = skip_emphasis(rest[piece.size..])
  }

  rest
}

fn skip_emphasis(text: Str) -> Str {
  unicode.split_prefix_where(text, c => c is '*' | '_' | ' ' | '\t' | '\u{a0}').1
}

pub type Exhibit = figure | table

// The start of a caption, such as "Supplementary Fig. 2".
pub data CaptionLabel { exhibit: Exhibit, text: Text, is_numbered: Bool }

// These may come before the noun, as in "Extended Data Figure 1".
const qualifiers: List<Text> = [
  "supplementary", "supplemental", "supporting", "extended", "data", "appendix",
]

const nouns: List<(Text, Exhibit)> = [
  ("figure", :figure),
  ("fig.", :figure),
  ("fig", :figure),
  ("table", :table),
  ("tab.", :table),
]

const number_bytes = ascii_set_where(c => c is 'a'..='z' | 'A'..='Z' | '0'..='9' | '.')

// Returns the label that begins "Figure 1. Speed" or "Table 2 Costs", but not "Figure 1 shows".
pub fn caption_label(prose: Str) -> CaptionLabel? {
  var from_noun = prose
  for word in qualifiers {
    if from_noun.starts_with_no_case_ascii(word) { from_noun = skip_spaces(from_noun[word.size..]) }
  }

  (noun, exhibit) = try nouns.first_where(pair => from_noun.starts_with_no_case_ascii(pair.0))
  noun_end = prose.size - from_noun.size + noun.size
  if prose[noun_end..].starts_with(":") {
    return CaptionLabel { exhibit, text: prose[..noun_end], is_numbered: false }
  }

  rest = skip_spaces(prose[noun_end..])
  number = rest[..number_size(rest)].trim_end_chars(".")
  is_spaced = noun_end + rest.size < prose.size
  if not is_exhibit_number(number) or not (is_spaced or number[0].is_digit()) { return none }
  if not sets_label_off(rest[number.size..]) { return none }
  CaptionLabel { exhibit, text: prose[..prose.size - rest.size + number.size], is_numbered: true }
}

// Skips spaces of any width, but no line break.
pub fn skip_spaces(text: Str) -> Str {
  unicode.split_prefix_where(text, c => unicode.category(c) is :space_separator).1
}

// A hyphen may part the chapter from the rest, as in "2-1".
fn number_size(text: Str) -> Size {
  end = text.skip(0, number_bytes)
  is_chapter = end > 0 and text.get(end) == '-' and text.get(end + 1) is some('0'..='9')
  if is_chapter { text.skip(end + 1, number_bytes) } else { end }
}

// Accepts "2", "S1", "3.2b", "IV" and "A".
fn is_exhibit_number(number: Str) -> Bool {
  number.bytes.any(byte => byte.is_digit())
    or number.bytes is ['A'..='Z']
    or not number.is_empty() and number.trim_chars(ascii_set("IVX")).is_empty()
}

// Returns whether what follows a label is a title, and not the rest of a sentence.
fn sets_label_off(after: Str) -> Bool {
  // "Figure 1–3" and "Figure 1A–C" are ranges.
  range_end = after.strip_prefix("-") else after.strip_prefix("–") else ""
  if range_end.skip(0, number_bytes) > 0 and range_end.skip(0, letters) <= 1 { return false }

  text = skip_spaces(after.trim_start())
  (first, _) = text.decode_char(0) else return true
  if first == '(' {
    // The first panel's letter may come before the title, as in "Figure 1 (A) Speed".
    return begins_title(text[(enclosed_size(text, '(', ')') else 0)..])
  }

  first is '.' | ':' | '|' | '-' | '–' | '—' or begins_title(text)
}

// A title's first word has a capital, though not always as its first letter: "mRNA", "3D".
fn begins_title(text: Str) -> Bool {
  (word, _) = unicode.split_prefix_where(skip_spaces(text.trim_start()), c => {
    unicode.is_letter(c) or unicode.is_digit(c)
  })

  word.char_list().any(unicode.is_upper)
}
