// The square brackets around a short form, as in "hazard ratio [HR]". Other brackets leave nothing
// in the prose unless they're escaped, but these leave marks that a definition can be found by. So
// do those of a citation that stays in the prose, whose number would pass for a caption's title.
import ./short_forms

// The marks are control characters that no prose has. Each is one byte, so it can take the place of
// a space without moving the text after it.
pub const open_byte: u8 = 2
const close_byte: u8 = 3
pub const open_mark = "{Char(open_byte)}"
pub const close_mark = "{Char(close_byte)}"

// This is far more than a lead-in and a short form take, and saves rescanning nested brackets.
pub const bytes_looked_at = 100

pub fn is_mark(c: Char) -> Bool { c == Char(open_byte) or c == Char(close_byte) }

// Returns whether what's in brackets begins with a short form, or with a word and then one.
pub fn may_hold_short_form(inside: Str) -> Bool {
  words = inside.first_bytes(bytes_looked_at).words().list()
  words.first_items(2).any(word => short_forms.capital_count(word) >= 2)
}

// Accepts the start of a citation such as "[12, p. 5]", which has more in it than numbers.
pub fn may_hold_citation(inside: Str) -> Bool {
  (number, rest) = inside.first_bytes(bytes_looked_at).cut(',')
  number.parse_digits(10) is not none and rest?.get(0) is some(' ' | '\n')
}

// A bracket is in the prose if it was marked or escaped.
fn is_opening(byte: u8) -> Bool { byte == '[' or byte == open_byte }
fn is_closing(byte: u8) -> Bool { byte == ']' or byte == close_byte }

pub fn has_opening(text: Str) -> Bool { text.bytes.any(is_opening) }

// Returns whether marked brackets open directly before whatever follows this text.
pub fn opens_at_end(text: Str) -> Bool { text.ends_with(open_mark) }

// Returns whether what's between these two texts is all that's in its parentheses or brackets.
pub fn enclose(before: Str, after: Str) -> Bool {
  (some(open), some(close)) = (before.bytes.last(), after.bytes.first()) else return false
  open == '(' and close == ')' or is_opening(open) and is_closing(close)
}

// Turns each bracket into a parenthesis, whether it was marked or escaped.
pub fn as_parentheses(text: Str) -> Text {
  Text.from_chars(text.char_list().map(c => match u8.of(Int(c)) {
    some(byte) if is_opening(byte) => '('
    some(byte) if is_closing(byte) => ')'
    else => c
  }))
}

// Returns the text as it is with brackets that aren't marked.
pub fn without_marks(text: Str) -> Text { text.replace(open_mark, " ").replace(close_mark, "") }
