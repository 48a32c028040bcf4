// Says where sentences end.
import unicode
import ./brackets
import ./words { Words }

const stops = ascii_set(".!?")

pub fn ends_with_full_stop(prose: Str) -> Bool {
  prose.trim_end().trim_suffix(brackets.close_mark).ends_with(".")
}

// Returns whether a sentence ends just before this word, which isn't the first.
pub fn end_before(words: Words, at: Int) -> Bool {
  may_end_before(words, at) and not follows_initial(words, at)
}

// The same, but the dot after an initial counts too, since it may also be a full stop.
pub fn may_end_before(words: Words, at: Int) -> Bool {
  gap = words.gap_before(at)
  stop = gap.bytes.find_where(byte => stops.has(byte)) else return false
  is_in_number = words.follows_decimal_point(at)
    or gap != "." and stop == gap.size - 1 and words.word(at)[0].is_digit()
  goes_on = gap.get(stop + 1) == ',' or gap[stop..].has(';')
  not (is_in_number or goes_on or is_shortened(words, at - 1))
}

// Accepts "vs", and either half of "e.g.".
fn is_shortened(words: Words, at: Int) -> Bool {
  words.word(at) == "vs"
    or words.span(at, at + 2) is "e.g" | "i.e"
    or at > 0 and words.span(at - 1, at + 1) is "e.g" | "i.e"
}

// Accepts the later words of "St. Louis", "E. coli" and "U.S. Army", but not the last of "kinase A.
// Bars".
fn follows_initial(words: Words, at: Int) -> Bool {
  if words.word(at - 1) is "St" | "Mt" { return true }
  if words.word(at - 1).bytes is not ['A'..='Z'] { return false }

  word = words.word(at)
  is_species = word.size > 1 and word.char_list().all(unicode.is_lower)
  match words.gap_before(at) {
    "." => is_species or word.size == 1
    gap => unicode.trim(gap) == "." and (is_species or words.gap_before(at - 1) == ".")
  }
}
