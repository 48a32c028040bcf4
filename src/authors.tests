fn initials(names: Str) -> Text { initials_in(without_superscripts(names)).join(" ") }

test "initials are the first letters of capitalized words, or the first and last of those" {
  expect initials("Jane A. Roe") == "JAR JR"
  expect initials("Jean-Paul van der Berg") == "JPB JB"
  expect initials("J.R.R.Tolkien") == "JRRT JT"
  expect initials("Sean O'Brien, Ian McDonald") == "SO IM"
  expect initials("E\u{301}mile\u{a0}Żak, Yi\u{2011}Ting Ma") == "ÉŻ YTM YM"
}

test "a name with fewer than two capitalized words gives no initials" {
  expect initials(each("", "Plato", "PhD", "van Gogh", "bell hooks", "Roe, Jane", "李 伟")) == ""
}

test "commas, semicolons and the word \"and\" separate names" {
  separator = each(",", "; ", " and ", ", and ", " AND ", " \\and ")
  expect initials("Sandra Rand{separator}Andy Anand") == "SR AA"
}

test "quotes and superscripts are no part of a name" {
  (open, close) = each(("", ""), ("\"", "\""), ("'", "'"), ("“", "”"))
  mark =
    each("", "^1,2^", " ^A,B^", "^*,†^", "¹", "<sup>A, B</sup>", "^[At [Big](x) Lab, New York]")
  name = each("Jane Roe@", "Jane@ Roe", "@Jane Roe").replace("@", mark)
  expect initials("{open}{name}{close} and {open}Li Wei{mark}{close}") == "JR LW"
}

test "a superscript that's never closed hides no name" {
  mark = each("^1", "[^1]", "^[", "<sup>")
  expect initials("Jane Roe{mark}, Li Wei{mark}") == "JR LW"
}
