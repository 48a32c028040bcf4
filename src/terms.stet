// The spelled-out side of a definition: which words it's made of, and when two terms agree.
import unicode
import ./plurals

// A short form may leave these words out, as "FDA" leaves out "and".
const small_words: List<Text> = [
  "a", "an", "and", "as", "at", "by", "de", "for", "from", "in", "of", "on", "or", "the", "to",
  "with",
]

// How many more words a term may have than its short form has letters.
const spare_words = 5

pub type Term { pub readonly text: Text, pub readonly key: Text }

pub fn Term.new(text: Str) -> Term { Term { text: text.words().list().join(" "), key: key(text) } }

// Two terms agree if they differ only in case, hyphens, spaces, plurals and possessives.
pub fn Term.agrees_with(self, other: Term) -> Bool { @key == other.key }

fn key(text: Str) -> Text {
  folded = unicode.lower(unicode.nfc(text))
  words = unicode
    .split_where(folded, c => not unicode.is_letter(c) and not unicode.is_digit(c))
    // "s" is from "'s", and "and" may be written "&".
    .filter(word => word is not "" | "s" | "and")

  plurals.key(words)
}

// Agreement sorts terms into groups, so no term can agree with two that conflict with each other.
pub proof fn agreement_is_consistent(a: Term, b: Term, c: Term) {
  claim a.agrees_with(a)
  claim a.agrees_with(b) == b.agrees_with(a)
  claim if a.agrees_with(b) and b.agrees_with(c) { a.agrees_with(c) }
}

// One of the words that lead up to a short form. No term begins inside the parentheses of
// "poly(ethylene glycol)", since they're part of it as a whole.
pub data PhraseWord { text: Text, is_enclosed: Bool = false }

// How a definition is written: as "term (name)", with parentheses or brackets, or as a key's entry.
pub type Form = enclosed | entry

// How words may give a short form's letters. With `initials`, each letter begins a word, in order.
type Spelling = free | initials

// A statistic often follows whatever was measured, as in "slope (SE)", which may have its letters
// by chance. An entry such as "SE, sensitivity" leaves no such doubt.
fn spelling_of(name: Str, form: Form) -> Spelling {
  is_statistic = name is "CI" | "HR" | "OR" | "RR" | "SD" | "SE"
  if is_statistic and form is :enclosed { :initials } else { :free }
}

// Given the words that lead up to "(name)", returns the index of the one that begins its term, or
// none if they don't spell the name out, as in "an accelerator (GPU)".
pub fn find_start(words: [PhraseWord], name: Str, form: Form = :enclosed) -> Int? {
  spelling = spelling_of(name, form)
  letters = letters_to_spell(name)
  nearby = words.last_items(letters.size + spare_words)
    .map(word => PhraseWord { ..word, text: unicode.lower(word.text) })

  // Two letters match by chance so easily that they get less room.
  max_skips = if letters.size <= 2 { 1 } else { 3 }
  start = try (by_initials(nearby, letters, is_ordered: true)
    else by_inner_letters(nearby, letters, spelling, max_skips: 0)
    else (if spelling is :free { by_initials(nearby, letters, is_ordered: false) } else { none })
    else by_inner_letters(nearby, letters, spelling, max_skips))

  words.size - nearby.size + start
}

// A looser search, for when `find_start` has no term. Letters may come from anywhere in a word, as
// the T of "alanine aminotransferase (ALT)" does, so the term has to be short.
pub fn find_loose_start(words: [PhraseWord], name: Str, form: Form) -> Int? {
  letters = letters_to_spell(name)
  if letters.size < 3 or spelling_of(name, form) is :initials { return none }

  var term = List<Char>(), word_count = 0
  for index, word in reverse words {
    own_letters = letters_to_spell(word.text)
    if own_letters.is_empty() { continue }
    word_count += 1
    if word_count > letters.size { return none }

    term = own_letters + term
    lower = unicode.lower(word.text)
    if not word.is_enclosed
        and lower.char_list().first() == letters[0]
        and not small_words.has(lower)
        and letters_given(term, letters) == letters.size {
      return index
    }
  }

  none
}

// Digits and small Greek letters are left out, since "T2D" and "TNF-α" spell them as words.
pub fn letters_to_spell(name: Str) -> List<Char> {
  name.char_list().filter(c => unicode.is_letter(c) and c is not 'α'..='ω').map(unicode.lower_char)
}

fn can_be_left_out(word: Str) -> Bool {
  small_words.has(word) or word.bytes.all(byte => byte.is_digit())
}

// Matches one letter to each word, as in "central processing unit (CPU)", or in any order, as in
// "Coordinated Universal Time (UTC)".
fn by_initials(words: [PhraseWord], letters: [Char], is_ordered: Bool) -> Int? {
  var initials = List<Char>()
  for index, word in reverse words {
    if can_be_left_out(word.text) { continue }
    initials.insert(0, try word.text.char_list().first())
    if initials.size == letters.size {
      is_match = if is_ordered {
        initials == letters
      } else {
        initials.sorted() == letters.sorted()
      }

      return if is_match and not word.is_enclosed { index } else { none }
    }
  }

  none
}

// Lets a word give several letters, as in "deoxyribonucleic acid (DNA)", or none, as in "area under
// the curve (AUC)". The term that skips the fewest words wins, and then the shortest, so that what
// comes before a term doesn't change it.
fn by_inner_letters(
  words: [PhraseWord],
  letters: [Char],
  spelling: Spelling,
  max_skips: Size,
) -> Int? {
  too_many_skips = max_skips + 1

  // skips[i] is the fewest words that are skipped in spelling letters[i..] with the later words.
  var skips = List.filled(letters.size, too_many_skips) + [0]
  var best_start: Int? = none, best_skips = too_many_skips
  for index, word in reverse words {
    var chars = word.text.char_list()
    if spelling is :initials { chars.truncate(1) }
    later = copy skips
    for from in 0..skips.size {
      given = letters_given(chars, letters[from..])
      if_used = later[from + 1..from + 1 + given].min() else too_many_skips
      skips[from] = min(if_used, later[from] + if can_be_left_out(word.text) { 0 } else { 1 })
      if from == 0 and not word.is_enclosed and if_used < best_skips {
        best_start = index
        best_skips = if_used
      }
    }
  }

  best_start
}

// Returns how many of the first letters the word has in order, beginning with its initial.
fn letters_given(word: [Char], letters: [Char]) -> Size {
  first = letters.first() else return 0
  is_initial = word.first() == first or first == 'x' and word.starts_with(['e', 'x'])
  if not is_initial { return 0 }

  var given = 0
  for c in word {
    if letters.get(given) == c { given += 1 }
  }

  given
}
