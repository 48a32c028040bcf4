// The label that begins a caption, and how it's told from a sentence about a figure.
import unicode
import ./brackets
import ./inline_syntax { enclosed_size, letters, letters_and_digits }
import ./label_syntax { first_word, skip_spaces, split_spaces }

pub type Exhibit = figure | table

// The start of a caption, such as "Supplementary Fig. 2".
pub data CaptionLabel { exhibit: Exhibit, text: Text, is_numbered: Bool }

// These may come before the noun, as in "Extended Data Figure 1".
const qualifiers: List<Text> = [
  "supplementary", "supplemental", "suppl.", "supporting", "extended", "data", "appendix",
]

const nouns: List<(Text, Exhibit)> = [
  ("figure", :figure),
  ("fig.", :figure),
  ("fig", :figure),
  ("efigure", :figure),
  ("etable", :table),
  ("table", :table),
  ("tab.", :table),
]

const number_bytes = ascii_set_where(c => c is 'a'..='z' | 'A'..='Z' | '0'..='9' | '.')

// Returns the label that begins "Figure 1. Speed" or "Table 2 Costs", but not "Figure 1 shows".
pub fn read(prose: Str) -> CaptionLabel? { number_first_label(prose) else noun_first_label(prose) }

// Reads a label such as "S1 Fig".
fn number_first_label(prose: Str) -> CaptionLabel? {
  if prose.bytes is not ['S' | 's', '0'..='9', ..] { return none }
  rest = skip_spaces(prose[prose.skip(0, letters_and_digits)..])
  noun = rest[..rest.skip(0, letters_and_digits)].lower_ascii()
  exhibit: Exhibit = match noun {
    "fig" | "figure" => :figure
    "table" => :table
    else => return none
  }

  after = rest[noun.size..]
  if not sets_label_off(after) or noun == "fig" and is_dot_in_sentence(after) { return none }
  CaptionLabel { exhibit, text: prose[..prose.size - after.size], is_numbered: true }
}

// The dot of "S1 Fig. shows" only shortens a word, unlike that of "S1 Fig. in vivo data".
fn is_dot_in_sentence(text: Str) -> Bool {
  rest = skip_spaces((text.strip_prefix(".") else return false).trim_start())
  (word, _) = unicode.split_prefix_where(rest, c => not c.is_space())
  looks_like_verb = word.ends_with("s") and word.char_list().all(unicode.is_lower)
  looks_like_verb or word is "," | "and" | "also"
}

fn noun_first_label(prose: Str) -> CaptionLabel? {
  var from_noun = prose
  for word in qualifiers {
    if from_noun.starts_with_no_case_ascii(word) { from_noun = skip_spaces(from_noun[word.size..]) }
  }

  (noun, exhibit) = try nouns.first_where(pair => from_noun.starts_with_no_case_ascii(pair.0))
  noun_end = prose.size - from_noun.size + noun.size
  if prose[noun_end..].starts_with(":") {
    return CaptionLabel { exhibit, text: prose[..noun_end], is_numbered: false }
  }

  rest = skip_spaces(prose[noun_end..])
  number = rest[..number_size(rest)].trim_end_chars(".")
  is_spaced = noun_end + rest.size < prose.size
  if not is_exhibit_number(number) or not (is_spaced or number[0].is_digit()) { return none }
  if not sets_label_off(rest[number.size..]) { return none }
  CaptionLabel { exhibit, text: prose[..prose.size - rest.size + number.size], is_numbered: true }
}

// A hyphen may part the chapter from the rest, as in "2-1".
fn number_size(text: Str) -> Size {
  end = text.skip(0, number_bytes)
  is_chapter = end > 0 and text.get(end) == '-' and text.get(end + 1) is some('0'..='9')
  if is_chapter { text.skip(end + 1, number_bytes) } else { end }
}

// Accepts "2", "S1", "3.2b", "IV" and "A".
fn is_exhibit_number(number: Str) -> Bool {
  number.bytes.any(byte => byte.is_digit())
    or number.bytes is ['A'..='Z']
    or not number.is_empty() and number.trim_chars(ascii_set("IVX")).is_empty()
}

// Returns whether what follows a label is a title, and not the rest of a sentence.
fn sets_label_off(after: Str) -> Bool {
  // "Figure 1–3" and "Figure 1A–C" are ranges.
  range_end = after.strip_prefix("-") else after.strip_prefix("–") else ""
  if range_end.skip(0, number_bytes) > 0 and range_end.skip(0, letters) <= 1 { return false }

  text = skip_spaces(after.trim_start())
  (first, _) = text.decode_char(0) else return true
  if first == '(' {
    // The first panel's letter may come before the title, as in "Figure 1 (A) Speed".
    return begins_title(text[(enclosed_size(text, '(', ')') else 0)..])
  }

  first is '.' | ':' | '|' | '-' | '–' | '—' or begins_title(after)
}

// A title's first word has a capital, a digit or a Greek letter anywhere in it: "mRNA", "p53". But
// a number in square brackets is a citation, as in "Table 1 [12, p. 5] lists".
fn begins_title(after: Str) -> Bool {
  (gap, text) = split_spaces(after.trim_start())
  is_in_brackets = brackets.opens_at_end(gap)
  (_, unquoted) = unicode.split_prefix_where(skip_panels(text), is_opening_quote)
  word = first_word(skip_spaces(unquoted)).char_list()
  word.any(c => unicode.is_upper(c) or is_greek(c) or unicode.is_digit(c) and not is_in_brackets)
}

fn is_opening_quote(c: Char) -> Bool { c is '"' | '\'' | '“' | '‘' | '„' | '‚' | '«' | '‹' }

// The sign for "micro" looks the same as the letter.
fn is_greek(c: Char) -> Bool { unicode.script(c) is :greek or c == '\u{b5}' }

// Skips panels' small letters, such as "a", "a, b and c" or "a–c".
fn skip_panels(text: Str) -> Str {
  var rest = text, next = text
  while first_word(next).replace("--", "-").bytes is ['a'..='z'] | ['a'..='z', '-', 'a'..='z'] {
    rest = unicode.split_prefix_where(next[first_word(next).size..], c => {
      c.is_space() or c is ',' | '-' | '–' | '.' | ':' | ')'
    }).1

    next = if first_word(rest) == "and" { rest["and".size..].trim_start() } else { rest }
  }

  rest
}
