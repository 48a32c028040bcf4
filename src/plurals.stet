// Reduces a term to a key that it shares with its plurals, wherever its spaces are.
//
// Only a word that ends in "s" is changed by itself. All else is done once the words have been run
// together, so that "case study" and "casestudy" can't come out differently.

// A plural adds "es" or "e" to these endings, so those that end in "s" aren't plurals themselves.
const singular_endings: List<Text> = [
  "ss", "us", "is", "x", "z", "ch", "sh", "o", "a", "alias", "atlas", "bias", "canvas", "gas",
  "lens", "trans", "dys",
]

// Each plural's ending, with its singular's. The first that fits is used.
const irregular_endings: List<(Text, Text)> = [
  ("cheeses", "cheese"),
  ("eses", "esis"),
  ("testes", "testis"),
  ("apices", "apex"),
  ("codices", "codex"),
  ("indices", "index"),
  ("rtices", "rtex"),
  ("simplices", "simplex"),
  ("appendices", "appendix"),
  ("cervices", "cervix"),
  ("fornices", "fornix"),
  ("helices", "helix"),
  ("matrices", "matrix"),
  ("radices", "radix"),
  ("varices", "varix"),
]

// These are replaced in order, anywhere in a term. Each is long enough that other words seldom
// differ in just that way, as "pump" and "pap" would with a plain "um".
const respellings: List<(Text, Text)> = [
  ("asis", "ase"),
  ("isis", "ise"),
  ("osis", "ose"),
  ("psis", "pse"),
  ("ysis", "yse"),
  ("axis", "axe"),
  ("ium", "ia"),
  ("ulum", "ula"),
  ("llum", "lla"),
  ("ylum", "yla"),
  ("imum", "ima"),
  ("erum", "era"),
  ("strum", "stra"),
  ("ctrum", "ctra"),
  ("atum", "ata"),
  ("ntum", "nta"),
  ("ptum", "pta"),
  ("ovum", "ova"),
  ("criterion", "criteria"),
  ("children", "child"),
  ("men", "man"),
  ("uli", "ulus"),
  ("loci", "locus"),
  ("nuclei", "nucleus"),
  ("ie", "y"),
]

// The words are in lower case. The key needn't be made of words itself.
pub fn key(words: [Str]) -> Text {
  var joined = words.map(without_plural_s).join("")
  for (spelling, replacement) in respellings {
    if joined.contains(spelling) { joined = joined.replace(spelling, replacement) }
  }

  // The last word may be a plural that looks like a singular, as "menus" and "ICUs" do.
  without_plural_e(joined).trim_suffix("s")
}

fn without_plural_s(word: Str) -> Text {
  if not word.ends_with("s") { return word }
  for (ending, replacement) in irregular_endings {
    if word.strip_suffix(ending) is some(start) { return start + replacement }
  }

  if ends_as_singular(word) { word } else { word.trim_suffix("s") }
}

// Drops the "e" that's left of "viruses". With the spaces gone, it looks like any other in its
// place.
fn without_plural_e(text: Str) -> Text {
  var kept = ""
  for c in text.chars {
    if c != 'e' or not ends_as_singular(kept) { kept.push_char(c) }
  }

  kept
}

fn ends_as_singular(text: Str) -> Bool { singular_endings.any(ending => text.ends_with(ending)) }
