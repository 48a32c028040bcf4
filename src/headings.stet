// What a heading announces, such as the abstract or the references.
import unicode
import ./inline

pub type Topic =
  | abstract
  | summary
  | introduction
  | legends
  | keywords
  | references
  | abbreviations
  | statement  // In an author statement, an author's initials aren't an abbreviation.
  | other

// Says what a heading announces, whatever its case, numbering and punctuation.
pub fn topic(heading: Str) -> Topic {
  start = remark_start(heading) else heading.size
  lower = unicode.lower("{heading[..start]} {skip_remarks(heading[start..])}")
  if inline.has_code(lower) { return :other }

  words = unicode
    .split_where(lower, c => not unicode.is_letter(c))
    .filter(word => not word.trim_chars(ascii_set("ivx")).is_empty())

  match words.join(" ") {
    "abstract" | "structured abstract" => :abstract
    "summary" => :summary
    "introduction" => :introduction
    "figure legends" | "figure captions" | "figures" | "tables" => :legends
    "supplementary figure legends" | "supplementary figure captions" => :legends
    "supplementary figures" | "supplementary tables" => :legends
    "keywords" | "key words" => :keywords
    "author contributions" | "authors contributions" | "author s contributions" => :statement
    "contributors" | "funding" | "acknowledgments" | "acknowledgements" => :statement
    "competing interests" | "conflict of interest" | "conflicts of interest" => :statement

    // These are lists, full of initials and short forms that aren't uses.
    "references" | "bibliography" | "works cited" | "literature cited" => :references
    "abbreviations" | "list of abbreviations" => :abbreviations
    else => :other
  }
}

// Finds the remark in "Abstract (250 words)". Only an abstract or a summary may have one.
fn remark_start(heading: Str) -> Size? {
  lower = heading.lower_ascii()
  word_start = try (lower.bytes.find_bytes("abstract") else lower.bytes.find_bytes("summary"))
  word_start + try heading[word_start..].find('(')
}

// Skips the remarks in parentheses that the text begins with, and any spaces before each.
pub fn skip_remarks(text: Str) -> Str {
  var end = 0, depth = 0
  for (at, c) in unicode.char_indices(text) {
    if c == '(' {
      depth += 1
    } else if c == ')' and depth > 0 {
      depth -= 1
      if depth == 0 { end = at + 1 }
    } else if depth == 0 and unicode.category(c) is not :space_separator {
      break
    }
  }

  text[end..]
}

// The remark in "ABSTRACT (250 words)" keeps that from being a heading in capitals. So this lowers
// what comes before it, which would pass for an abbreviation.
pub fn lower_before_remark(heading: Str) -> Text {
  start = remark_start(heading) else return heading
  if not heading.char_list().any(unicode.is_lower) { return heading }
  heading[..start].lower_ascii() + heading[start..]
}
