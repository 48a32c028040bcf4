// Steps through the prose around a paragraph's label or a caption's.
import unicode
import ./brackets

// Splits off the spaces of any width and the marks of brackets that the text begins with, but no
// line break.
pub fn split_spaces(text: Str) -> (Str, Str) {
  unicode.split_prefix_where(
    text,
    c => unicode.category(c) is :space_separator or brackets.is_mark(c),
  )
}

pub fn skip_spaces(text: Str) -> Str { split_spaces(text).1 }

// Returns the word that the text begins with, along with any that hyphens join to it.
pub fn first_word(text: Str) -> Str {
  if text.starts_with("-") { return "" }
  unicode.split_prefix_where(text, c => unicode.is_letter(c) or unicode.is_digit(c) or c == '-').0
}
