// Lays a manuscript out in the ways that journals ask for, and expects the same sections of each.
import ./helpers { findings_in, places }
import ./samples { Style }

const panels: List<Text> = [
  "", "a ", "**a** ", "**a**, ", "a. ", "a, b ", "__a__, __b__ ", "a,b ", "a–c ", "a-c ",
  "**a**--**c** ", "a, c and d ", "(a) ",
]

test "a label begins a caption just if a title's word follows any panels and quotation mark" {
  label = each("**Fig. 1** ", "## Table 2 ", "S1 Table\u{a0}")
  start = label + panels[each(0..panels.size)] + each("", "“", "\"", "'", "‘", "«")
  for word in ["Speed", "30-day", "2019", "p53", "omega-3", "β-cell", "µm", "t-SNE", "_Speed_"] {
    expect findings_in("{start}{word} by ML").last()?.section
      == label.trim_chars(ascii_set("*# ")).trim_suffix("\u{a0}")
  }

  for word in ["shows", "and 2 show", "re-plots 30", "also, in 2019,", "à"] {
    expect places("{start}{word} by ML") == ["main text: ML"]
  }
}

test "a citation's number isn't a title" {
  citation = each(
    "[12]",
    "[12, 13]",
    "[12,\n13]",
    "[12, p. 5]",
    "[12](x)",
    "[[12]](x)",
    "\\[12\\]",
    "(12)",
    "[^12]",
    "^12^",
    "<sup>12</sup>",
    "¹²",
    "[@a12]",
  )
  expect places("Table 1 {citation} lists ML.") == ["main text: ML"]
}

const titles: List<Text> = [
  "Abstract", "Summary", "Introduction", "Tables", "Keywords", "References", "Bibliography",
  "Abbreviations", "Funding",
]

// Each title would change some finding here, if it were the heading.
fn places_around(heading: Str) -> List<Text> {
  front = "---\nauthor: Mary Lee\n---\n# Summary\n\nAA\n\n"
  places("{front}{heading}\n\nML\n\nTable 1. So\n\nBB")
    + places("{heading}\n\nEE\n\n# Introduction")
}

test "a heading with code or a formula among its words is an ordinary one" {
  style = each(Style.all)
  code = each("`const`", "`1`", "<code>a</code>", "$k$", "$$k$$")
  words = each("@ %", "% @", "% (@)").replace("@", code).replace("%", titles[each(0..titles.size)])

  // What's in parentheses after these two is a remark.
  if words.starts_with("Abstract (") or words.starts_with("Summary (") { return }
  expect places_around(style.heading(words)) == places_around(style.heading("So"))
}

test "attributes, commands and addresses don't spoil a title, and nor does a formula in a remark" {
  title = titles[each(0..titles.size)]
  markup =
    each("\{#a}", "\{.unnumbered}", "\\label\{a}", "<https://x.org>", "www.x.org", "<!-- a -->")
  expect places_around("## {title} {markup}") == places_around("## {title}")
  expect places_around("## Abstract ($\\le$ 250 words)") == places_around("## Abstract")
}

// Each of these follows a word that may label its paragraph.
table Sequel   | text: Str       | is_sentence: Bool {
  small        | " are"          | true
  accented     | " été"          | true
  hyphenated   | " re-used"      | true
  dash         | "—pointers"     | true
  in_emphasis  | " _are_"        | true
  link         | " [are](X.Y)"   | true
  after_code   | " `A: B.` are"  | true
  after_aside  | " (or not) are" | true
  capital      | " We"           | false
  dash_capital | "—We"           | false
  mixed        | " mRNAs"        | false
  joined       | " t-Tests"      | false
  digit        | " p53"          | false
  colon        | ": we"          | false
  full_stop    | ". we"          | false
  next_line    | "\nwe"          | false
}

test "a word labels its paragraph unless a sentence goes on from it" {
  (word, labeled) = each(("Abstract", "abstract: ML"), ("References", ""), ("BIBLIOGRAPHY", ""))
  emphasis = each("*@*", "**@**", "_@_", "<b>@</b>")
  sequel = each(Sequel.all)
  found = places("{emphasis.replace("@", word)}{sequel.text} ML")
  expect found.filter(place => place.ends_with(": ML")).join("")
    == if sequel.is_sentence { "main text: ML" } else { labeled }
}

test "keywords and a list of abbreviations keep their labels, whatever follows" {
  expect findings_in("**{each("Keywords", "Abbreviations")}**{each(Sequel.all).text} ML").is_empty()
}
