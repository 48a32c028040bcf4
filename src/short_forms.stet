// What a short form looks like, and which of its spellings are the same abbreviation.
import unicode

// A word with more letters than this is shouting, or a gene sequence.
const max_letters = 12

const joints = ascii_set("-/")

// Returns the name that all the spellings of an abbreviation share. A dash counts as a hyphen.
pub fn name_of(written: Str) -> Text { without_inner_endings(base_name(written).replace("–", "-")) }

// Each short form in a compound may have an ending of its own, as in "mAbs/ADCs". An ordinary word
// keeps its "s", as in "Tris-HCl".
fn without_inner_endings(take compound: Text) -> Text {
  joint = compound.bytes.find_in(joints) else return compound
  part = compound[..joint]
  bare = if capital_count(part[part.first_chars(1).size..]) > 0 { base_name(part) } else { part }
  bare + compound[joint..=joint] + without_inner_endings(compound[joint + 1..])
}

// Takes off the ending of a plural or a possessive.
pub fn base_name(word: Str) -> Str {
  bare = word.trim_suffix("'s").trim_suffix("'")
  if bare.ends_with("Ses") or bare.ends_with("Xes") { return bare.trim_suffix("es") }
  bare.trim_suffix("s")
}

// A name that ends in a capital or a digit is the same in its plural and its possessives.
pub proof fn endings_are_ignored(name: Str, ending: Str, word: Str) {
  require name.size > 0 and name[name.size - 1] is 'A'..='Z' | '0'..='9'
  require ending is "" | "s" | "'s" | "s'" | "'"
  require word == name + ending

  claim base_name(word) == name
  claim name_of(word) == name_of(name)
}

// Returns whether an author can define this name. "ResNet" can be defined, though it doesn't look
// like an abbreviation until it is.
pub fn can_be_defined(name: Str) -> Bool {
  capital_count(name) >= 2
    and letter_count(name) <= max_letters
    and not name.has('_')
    and not is_panel_range(name)
}

// In "astrocytes and cells (A–C)", the letters are a figure's panels.
fn is_panel_range(name: Str) -> Bool {
  name.bytes is [first, '-', last] and 'A' <= first < last <= 'L'
}

// Returns whether a reader would expect a definition of this name, as of "CPU", "mRNA" or "SaaS".
pub fn looks_like_abbreviation(name: Str) -> Bool {
  can_be_defined(name) and capital_count(name) * 2 >= letter_count(name)
}

pub fn capital_count(name: Str) -> Size { count_chars(name, unicode.is_upper) }
fn letter_count(name: Str) -> Size { count_chars(name, unicode.is_letter) }

fn count_chars(name: Str, is_counted: fn(Char) -> Bool) -> Size {
  var count = 0
  for c in name.chars {
    if is_counted(c) { count += 1 }
  }

  count
}
