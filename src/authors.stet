// The initials of a manuscript's authors.
import unicode
import ./blocks { Block }
import ./yaml_syntax as yaml

pub data Authors { initials: Set<Text> = Set() }

// Accepts an author's initials, which may be possessive.
pub fn Authors.go_by(self, word: Str) -> Bool { @initials.has(word.trim_suffix("'s")) }

// Returns the initials of all the authors that the front matter names.
pub fn initials_in_document(document: [Block]) -> Set<Text> {
  front_matter = document.first_where(block => block.kind is :front_matter) else return Set()
  fields = yaml.read(front_matter.text)
  values = yaml.values_of(fields, "author") + yaml.values_of(fields, "authors")
  Set.of(values.flat_map(value => names_in(value)).flat_map(names => initials_in(names)))
}

// Reads the value of "author:". Each text that it returns may hold several names.
fn names_in(written: [Text]) -> List<Text> {
  // Superscripts go first, since they may hold commas and brackets.
  value = yaml.read(without_superscripts(written.join("\n")))
  first = value.first() else return []
  if yaml.is_item(first) {
    yaml.items(value).flat_map(item => names_in_item(item))
  } else if first.trim().starts_with("[") {
    yaml.bracketed_entries(value).flat_map(item => names_in_item([item]))
  } else if is_in_braces(value) or yaml.key_of(first) is not none {
    names_in_item(value)
  } else if written[0].is_blank() or first.trim().starts_with("|") {
    []  // Nothing says which of these lines are names, and which are addresses.
  } else {
    [value.join(" ")]
  }
}

// An item has a "name:", or else begins with a name. Whatever else it holds is ignored.
fn names_in_item(item: [Text]) -> List<Text> {
  fields = if is_in_braces(item) { yaml.bracketed_entries(item) } else { item.list() }
  names = yaml.values_of(fields, "name").map(name => name.join(" "))
  if not names.is_empty() { return names.map(name => before_colon(name)) }

  first = item.first_where(line => line.char_list().any(unicode.is_letter)) else return []
  [before_colon(first)]
}

fn is_in_braces(value: [Text]) -> Bool {
  value.first() is some(line) and line.trim().starts_with("\{")
}

// What follows a colon is the value of some other field.
fn before_colon(text: Str) -> Text { text.cut(':').0 }

// Returns the initials of each name in a text such as "Jane A. Roe, PhD and Li Wei".
fn initials_in(names: Str) -> List<Text> {
  unicode.split_where(unicode.nfc(names), c => c is ',' | ';').flat_map(piece => {
    unicode.split_where(piece, separates_words)
      .map(word => unicode.trim_where(word, c => not unicode.is_letter(c)))
      .split_where(word => word.equals_no_case_ascii("and"))
      .list()
      .flat_map(name => initials_of(name))
  })
}

fn separates_words(c: Char) -> Bool { c.is_space() or c is '.' | '-' | '\u{2010}' | '\u{2011}' }

// A name gives the first letters of its capitalized words, and also the first and last of those.
fn initials_of(name: [Str]) -> List<Text> {
  letters = name.filter_map(word => word.char_list().first()).filter(unicode.is_upper)
  match letters {
    [] | [_] => []
    [first, last] => ["{first}{last}"]
    [first, .., last] => [Text.from_chars(letters), "{first}{last}"]
  }
}

// Takes out "^1,2^", "<sup>a</sup>" and Pandoc's "^[a note]". One that's never closed stays.
fn without_superscripts(text: Str) -> Text {
  var kept = "", open_caret: Size? = none, open_brackets = List<Size>()
  for c in text.replace("<sup>", "^[").replace("</sup>", "]").chars {
    at = kept.size
    kept.push_char(c)
    match c {
      '^' => if open_caret.take() is some(start) { kept.truncate(start) } else { open_caret = at }
      '[' => open_brackets.push(at)
      ']' => if open_brackets.pop() is some(start) and kept[..start].ends_with("^") {
        kept.truncate(start - 1)
      }
      else => {}
    }

    if c.is_space() or c is '[' | ']' { open_caret = none }
  }

  kept
}
