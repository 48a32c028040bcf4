// The words by which an author marks a part of the manuscript.
import unicode
import ./inline_syntax { letters }

pub type Title = abstract | introduction | unchecked | other

// Says what a heading announces, whatever its case, numbering and punctuation.
pub fn title(heading: Str) -> Title {
  lower = unicode.lower(heading)
  words = unicode
    .split_where(lower, c => not unicode.is_letter(c))
    .filter(word => not word.trim_chars(ascii_set("ivx")).is_empty())

  match words.join(" ") {
    "abstract" | "structured abstract" => :abstract
    "introduction" => :introduction

    // These are lists, full of initials and short forms that aren't uses.
    "references" | "bibliography" | "works cited" | "literature cited" => :unchecked
    "abbreviations" | "list of abbreviations" | "keywords" | "key words" => :unchecked
    else => :other
  }
}

// Says what a paragraph's first word announces, as in "Abstract: We…" or "**Keywords** CPU…".
pub fn run_in_title(markdown: Str) -> Title {
  text = markdown.trim_start_chars(ascii_set("*_"))
  end = text.skip(0, letters)
  rest = text[end..]
  is_set_off = rest.get(0) is some('*' | '_' | '\n')
    or [":", ".", "—", "–", "- ", "--"].any(mark => rest.trim_start().starts_with(mark))

  if is_set_off { title(text[..end]) } else { :other }
}
