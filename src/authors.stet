// The initials of a manuscript's authors.
import unicode

// Returns the initials of each name in a text such as "Jane A. Roe, PhD and Li Wei".
fn initials_in(names: Str) -> List<Text> {
  unicode.split_where(unicode.nfc(names), c => c is ',' | ';').flat_map(piece => {
    unicode.split_where(piece, separates_words)
      .map(word => unicode.trim_where(word, c => not unicode.is_letter(c)))
      .split_where(word => word.equals_no_case_ascii("and"))
      .list()
      .flat_map(name => initials_of(name))
  })
}

fn separates_words(c: Char) -> Bool { c.is_space() or c is '.' | '-' | '\u{2010}' | '\u{2011}' }

// A name gives the first letters of its capitalized words, and also the first and last of those.
fn initials_of(name: [Str]) -> List<Text> {
  letters = name.filter_map(word => word.char_list().first()).filter(unicode.is_upper)
  match letters {
    [] | [_] => []
    [first, last] => ["{first}{last}"]
    [first, .., last] => [Text.from_chars(letters), "{first}{last}"]
  }
}

// Takes out "^1,2^", "<sup>a</sup>" and Pandoc's "^[a note]". One that's never closed stays.
fn without_superscripts(text: Str) -> Text {
  var kept = "", open_caret: Size? = none, open_brackets = List<Size>()
  for c in text.replace("<sup>", "^[").replace("</sup>", "]").chars {
    at = kept.size
    kept.push_char(c)
    match c {
      '^' => if open_caret.take() is some(start) { kept.truncate(start) } else { open_caret = at }
      '[' => open_brackets.push(at)
      ']' => if open_brackets.pop() is some(start) and kept[..start].ends_with("^") {
        kept.truncate(start - 1)
      }
      else => {}
    }

    if c.is_space() or c is '[' | ']' { open_caret = none }
  }

  kept
}
