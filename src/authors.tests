import ./helpers { findings_in }
import ./samples { Author, Byline }

fn initials(names: Str) -> Text { initials_in(without_superscripts(names)).join(" ") }

test "initials are the first letters of capitalized words, or the first and last of those" {
  expect initials("Jane A. Roe") == "JAR JR"
  expect initials("Jean-Paul van der Berg") == "JPB JB"
  expect initials("J.R.R.Tolkien") == "JRRT JT"
  expect initials("Sean O'Brien, Ian McDonald") == "SO IM"
  expect initials("E\u{301}mile\u{a0}Żak, Yi\u{2011}Ting Ma") == "ÉŻ YTM YM"
}

test "a name with fewer than two capitalized words gives no initials" {
  expect initials(each("", "Plato", "PhD", "van Gogh", "bell hooks", "Roe, Jane", "李 伟")) == ""
}

test "commas, semicolons and the word \"and\" separate names" {
  separator = each(",", "; ", " and ", ", and ", " AND ", " \\and ")
  expect initials("Sandra Rand{separator}Andy Anand") == "SR AA"
}

test "quotes and superscripts are no part of a name" {
  (open, close) = each(("", ""), ("\"", "\""), ("'", "'"), ("“", "”"))
  mark =
    each("", "^1,2^", " ^A,B^", "^*,†^", "¹", "<sup>A, B</sup>", "^[At [Big](x) Lab, New York]")
  name = each("Jane Roe@", "Jane@ Roe", "@Jane Roe").replace("@", mark)
  expect initials("{open}{name}{close} and {open}Li Wei{mark}{close}") == "JR LW"
}

test "a superscript that's never closed hides no name" {
  mark = each("^1", "[^1]", "^[", "<sup>")
  expect initials("Jane Roe{mark}, Li Wei{mark}") == "JR LW"
}

fn in_front_matter(fields: Str) -> Text {
  initials_in_document(blocks.read("---\ntitle: Big Title\n{fields}\n---").blocks)
    .keys()
    .sorted()
    .join(" ")
}

test "the authors are on their key's line or in a list, and nothing else is one" {
  value = each(
    " Jane Roe and Li Wei",
    " \"Jane Roe; Li Wei\"  # Head Office",
    " Jane Roe, Li\n  Wei",
    " >-\n  Jane Roe,\n  Li Wei",
    " [Jane Roe^A,B^, Li^1,2^ Wei]",
    " [\"Jane Roe #\", 'Li W''ei #']  # Head Office",
    " [\n  Jane R'oe,  # Head Office\n  Li Wei\n]",
    "\n  [Jane Roe, Li Wei]",
    " [\{name: Jane Roe, at: Big Lab}, \{at: [\{name: Big Lab}], name: Li Wei}]",
    "\n- Jane Roe, PhD\n- Li Wei",
    " # Head Office\n\t- Jane Roe\n\n# - Old Author\n\t- Li Wei",
    "\n  - Jane Roe^[Big Lab,\n    New York]\n  - |\n    Li Wei\n    Big Lab",
    "\n  - Jane Roe\n    - Big Lab\n  - Li Wei: Big Lab\n  - at: Big Lab\n  -",
    "\n  - name: Jane\n      Roe\n    at: Big Lab\n  - Home Office: Big Lab\n    name: 'Li Wei'",
    "\n- at:\n  - name: Big Lab\n  name: Jane Roe\n-\n  name: Li Wei\n  at:\n    name: Big Lab",
    "\n-   name: Jane Roe\n    note: |\n      name: Big Lab\n-   \"name\" : Li Wei",
    "\n  - \{at: \"Big \\\"Lab, name: Big Lab\", name: \"Jane Roe, PhD\"}\n  - Li Wei",
    "\n  name: Jane Roe and Li Wei\n  at: Big Lab",
    " Jane Roe\nauthors: Li Wei",
  )
  key = each("author:", "authors:", "Author:")
  after = each("", "\nkeywords:\n- Blood Pressure", "\nreferences:\n  - author: Old Author")
  expect in_front_matter(key + value + after) == "JR LW"
}

test "other front matter names no author" {
  fields = each(
    "",
    "author:",
    "author: []",
    "author:\neditor: Jane Roe",
    "# author: Jane Roe",
    "author-note: Jane Roe",
    "coauthor: Jane Roe",
    "book:\n  author: Jane Roe",
    "abstract: |\n  author: Jane Roe",
    "author: |\n  Jane Roe\n  Big Lab",
    "author:\n  Jane Roe\n  Big Lab",
    "author:\n  - name:\n      family: Roe\n      given: Jane",
  )
  expect in_front_matter(fields) == ""
  expect initials_in_document(blocks.read("author: Jane Roe").blocks).is_empty()
}

const scraps =
  "\n|\n  |- |-| |\t|author:|name:|:|[|]|\{|}|,|\"|'|\\|#|^|^[|<sup>|</sup>|Él|and|.".split('|')
    .map(scrap => "{scrap}")

test "any jumble of YAML is read" (picks: List<u8>) {
  _ = in_front_matter("author:" + picks.map(pick => scraps[Int(pick) % scraps.size]).join(""))
}

test "the order of the authors never changes the report" (authors: List<Author>, byline: Byline) {
  text = "ML\n\n# Funding\n\nMJL, ML, CPU, CU, PI, MU, LC, UP, IO, PR, OL, RM"
  reordered = each(authors.reversed(), authors.sorted_by(author => Int(author)))
  expect findings_in(byline.front_matter(reordered) + text)
    == findings_in(byline.front_matter(authors) + text)
}
