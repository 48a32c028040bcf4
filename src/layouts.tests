// Lays a manuscript out in the ways that journals ask for, and expects the same sections of each.
import ./helpers { findings_in, places }
import ./samples { Style, undefined }

test "a list of legends is found however its heading is written, even under the abstract's" {
  words =
    each("", "Supplementary ") + each("Figure legends", "Figure Captions", "figures", "Tables")
  style = each(Style.all)
  before = each("", "# Abstract\n\nSo", "# References")
  list = "{style.heading(words)}\n\nAA\n\nFigure 1. So\n\nBB"
  expect places("{before}\n\n{list}\n\n# Next\n\nFigure 2. So\n\nEE")
    == ["main text: AA", "Figure 1: BB", "main text: EE"]
}

// "@" stands for an undefined name, and "%" for a number that no other entry has.
table Entry       | text: Str {
  list_heading    | "## Figures\n\nSo @"
  heading         | "#### So @"
  bold_line       | "**So @**"
  rule            | "---\n\nSo @"
  caption         | "Figure %. So @"
  bold_caption    | "**Figure %. So @**"
  heading_caption | "## Figure %. So @"
  with_picture    | "Figure %. So\n\n![Figure %: So @](x)"
  html_caption    | "<figcaption>\n\nFigure %. So @\n\n</figcaption>"
  paragraph       | "So @"
  item            | "- So @"
  table           | "| @ |\n|-|"
  footnote        | "[^a]: So @"
}

test "each paragraph is in the section that a plain model gives it" (entries: List<Entry>) {
  var source = "", expected = List<Text>(), is_in_list = false, open = "main text"
  for at, entry in [each(Entry.paragraph, Entry.list_heading)] + entries {
    var section = open
    match entry {
      :list_heading | :heading | :bold_line | :rule => {
        if entry is not :rule { is_in_list = entry is :list_heading }
        section = "main text"
        open = section
      }
      :caption | :bold_caption | :heading_caption | :with_picture | :html_caption => {
        section = "Figure {at}"
        runs_on = entry is :heading_caption or is_in_list and entry is not :html_caption
        open = if runs_on { section } else { "main text" }
      }
      :footnote => section = "main text"
      :paragraph | :item | :table => {}
    }

    source += entry.text.replace("%", "{at}").replace("@", "ZQ{at}") + "\n\n"
    expected.push("{section}: ZQ{at}")
  }

  expect places(source) == expected
}

table Sentence   | text: Str {
  use            | "ML won."
  definition     | "By machine learning (ML)."
  conflict       | "By maximum likelihood (ML)."
  panel          | "**(A)** The CPU."
  about_a_figure | "Figure 3 shows ML."
  abbreviations  | "Abbreviations: ML, machine learning."
  key            | "AI = so; CPUs: central processing units."
  references     | "References: the WHO."
  summary        | "Summary: ML."
  symbols        | "See ![ML](x) and ![TPU](x)."
}

fn without_lines(source: Str) -> List<Text> {
  findings_in(source)
    .map(finding => {
      problem = match finding.problem {
        :undefined(_, is_defined_elsewhere, _) => "undefined {is_defined_elsewhere}"
        :early(_, _) => "early"
        :conflict(term, first_term, _) => "{term} against {first_term}"
        :unused => "unused"
        :unused_entry => "unused entry"
      }

      "{finding.section}: {finding.name} {problem}"
    })
    .sorted()
}

// Each sentence comes with whether it begins a paragraph.
type Legend = List<(Sentence, Bool)> where it.size <= 6

test "splitting a legend between its sentences changes only the line numbers" (legend: Legend) {
  set_time_limit(120s)
  (noun, exhibit) = each(("Figure", "![ML, AI](x)\n\n"), ("Table", "| ML, AI |\n|-|\n\n"))
  title = each("@ 1. So.", "**@ 1. So.**", "**@ 1. MRI.**", "### @ 1\nSo.").replace("@", noun)
  before = "## {noun}s\n\n{each("", exhibit)}{title}"
  after = "\n\n{each("", exhibit)}{noun} 2. So.\n\n{exhibit}"
  whole = legend.map(((sentence, _)) => " " + sentence.text)
  split =
    legend.map(((sentence, is_split)) => (if is_split { "\n\n" } else { " " }) + sentence.text)
  expect without_lines(before + split.join("") + after)
    == without_lines(before + whole.join("") + after)
}

test "a picture or a table stays with its own legend, whichever side captions are on" {
  (noun, exhibit) = each(("Figure", "![@](x)"), ("Figure", "(a) ![@](x)"), ("Table", "| @ |\n|-|"))
  caption = each("{noun} %. So.", "**{noun} %**", "### {noun} %")
  entry = each([caption, "So.", exhibit], [caption, exhibit, "So."], [exhibit, caption, "So."])
  list = ["1", "2"].map(number => entry.join("\n\n").replace("@", "ZQ%").replace("%", number))
  expect places("# Figures\n\n{list.join("\n\n")}") == ["{noun} 1: ZQ1", "{noun} 2: ZQ2"]
}

test "a key stays with its own caption, wherever it stands" {
  (noun, exhibit) = each(("Figure", "![ZQ% XY%](x)"), ("Table", "| ZQ% XY% |\n|-|"))
  caption = each("{noun} %. So ZQ%.", "**{noun} %**")
  key = each("Abbreviations: ZQ%, so.", "So. ZQ%, zip queue.")
  entry = each(
    [caption, key, exhibit],
    [caption, exhibit, key],
    [exhibit, caption, key],
    [exhibit, key, caption],
  )
  list = ["1", "2"].map(number => entry.join("\n\n").replace("%", number))
  expect places("{each("", "# Abstract", "# References")}\n\n{list.join("\n\n")}\n\n# Next\n\nZQ1")
    == ["{noun} 1: XY1", "{noun} 2: XY2", "main text: ZQ1"]
}

test "a key may stand anywhere in a caption that's a heading or HTML, or just after one" {
  source = each(
    "## Figure 1. So ZQ\n\nSo.\n\n@",
    "<figcaption>Figure 1. ZQ\n\nSo.\n\n@\n\n</figcaption>",
    "<figcaption>\n\nFigure 1. ZQ\n\n</figcaption>\n\n@",
    "<figure>\n<img src=x>\n<figcaption>ZQ</figcaption>\n</figure>\n\n@",
  )
  expect findings_in(source.replace("@", "Abbreviations: ZQ, so.")).is_empty()
}

// "%" stands for a caption's number. A legend keeps the paragraphs that are among its tables.
table Setting | start: Str      | caption: Str | is_legend: Bool {
  main_text   | ""              | "@ %. So."   | false
  bold        | ""              | "**@ %**"    | false
  list        | "# Figures\n\n" | "@ %. So."   | true
  headings    | ""              | "## @ %"     | true
}

table Exhibit | noun: Str | text: Str {
  table       | "Table"   | "| @ |\n|-|"
  picture     | "Figure"  | "![@](x)"
}

type Count = Int where 1 <= it <= 3
type Counts = List<Count> where it.size <= 5

test "each caption has all its own tables or pictures, however many the others have" (
  counts: Counts,
) {
  set_time_limit(120s)
  setting = each(Setting.all)
  exhibit = each(Exhibit.all)
  is_caption_above = each(true, false)
  between =
    each("", "Abbreviations: n, number.\n\n", if setting.is_legend { "So.\n\n" } else { "" })
  var source = setting.start.text(), expected = List<Text>()
  for at, count in counts {
    caption = setting.caption.replace("@", exhibit.noun).replace("%", "{at}") + "\n\n"
    names = List.filled_by(count, index => "ZQ{at}{index}")

    // Nothing is a legend before the first heading.
    gap = if at == 0 and setting is :headings and not is_caption_above { "" } else { between }
    exhibits = names.map(name => exhibit.text.replace("@", name) + "\n\n").join(gap)
    source += if is_caption_above { caption + exhibits } else { exhibits + caption }
    expected += names.map(name => "{exhibit.noun} {at}: {name}")
  }

  // A last caption that has none takes nothing from a caption that has only one.
  last = if counts.last() == 1 { each("", "{exhibit.noun} 9. So.") } else { "" }
  expect places(source + last) == expected
}

test "a caption that would have no table or picture gets the one next to it" {
  setting = each(Setting.all)
  exhibit = each(Exhibit.all)
  [first, second] = ["1", "2"].map(n => setting.caption.replace("@", exhibit.noun).replace("%", n))
    else panic("two captions")
  exhibits = ["AA", "BB", "EE"].map(name => exhibit.text.replace("@", name)).join("\n\n")
  expect places("{setting.start}{first}\n\n{exhibits}\n\n{second}")
    == ["1: AA", "1: BB", "2: EE"].map(place => "{exhibit.noun} {place}")
}

const panels: List<Text> = [
  "", "a ", "**a** ", "**a**, ", "a. ", "a, b ", "__a__, __b__ ", "a,b ", "a–c ", "a-c ",
  "**a**--**c** ", "a, c and d ", "(a) ",
]

test "a label begins a caption just if a title's word follows any panels and quotation mark" {
  label = each("**Fig. 1** ", "## Table 2 ", "S1 Table\u{a0}")
  start = label + panels[each(0..panels.size)] + each("", "“", "\"", "'", "‘", "«")
  for word in ["Speed", "30-day", "2019", "p53", "omega-3", "β-cell", "µm", "t-SNE", "_Speed_"] {
    expect findings_in("{start}{word} by ML").last()?.section
      == label.trim_chars(ascii_set("*# ")).trim_suffix("\u{a0}")
  }

  for word in ["shows", "and 2 show", "re-plots 30", "also, in 2019,", "à"] {
    expect places("{start}{word} by ML") == ["main text: ML"]
  }
}

test "a citation's number isn't a title" {
  citation = each(
    "[12]",
    "[12, 13]",
    "[12,\n13]",
    "[12, p. 5]",
    "[12](x)",
    "[[12]](x)",
    "\\[12\\]",
    "(12)",
    "[^12]",
    "^12^",
    "<sup>12</sup>",
    "¹²",
    "[@a12]",
  )
  expect places("Table 1 {citation} lists ML.") == ["main text: ML"]
}

const titles: List<Text> = [
  "Abstract", "Summary", "Introduction", "Tables", "Keywords", "References", "Bibliography",
  "Abbreviations", "Funding",
]

// Each title would change some finding here, if it were the heading.
fn places_around(heading: Str) -> List<Text> {
  front = "---\nauthor: Mary Lee\n---\n# Summary\n\nAA\n\n"
  places("{front}{heading}\n\nML\n\nTable 1. So\n\nBB")
    + places("{heading}\n\nEE\n\n# Introduction")
}

test "a heading with code or a formula among its words is an ordinary one" {
  style = each(Style.all)
  code = each("`const`", "`1`", "<code>a</code>", "$k$", "$$k$$")
  words = each("@ %", "% @", "% (@)").replace("@", code).replace("%", titles[each(0..titles.size)])

  // What's in parentheses after these two is a remark.
  if words.starts_with("Abstract (") or words.starts_with("Summary (") { return }
  expect places_around(style.heading(words)) == places_around(style.heading("So"))
}

test "attributes, commands and addresses don't spoil a title, and nor does a formula in a remark" {
  title = titles[each(0..titles.size)]
  markup =
    each("\{#a}", "\{.unnumbered}", "\\label\{a}", "<https://x.org>", "www.x.org", "<!-- a -->")
  expect places_around("## {title} {markup}") == places_around("## {title}")
  expect places_around("## Abstract ($\\le$ 250 words)") == places_around("## Abstract")
}

// Each of these follows a word that may label its paragraph.
table Sequel   | text: Str       | is_sentence: Bool {
  small        | " are"          | true
  accented     | " été"          | true
  hyphenated   | " re-used"      | true
  dash         | "—pointers"     | true
  in_emphasis  | " _are_"        | true
  link         | " [are](X.Y)"   | true
  after_code   | " `A: B.` are"  | true
  after_aside  | " (or not) are" | true
  capital      | " We"           | false
  dash_capital | "—We"           | false
  mixed        | " mRNAs"        | false
  joined       | " t-Tests"      | false
  digit        | " p53"          | false
  colon        | ": we"          | false
  full_stop    | ". we"          | false
  next_line    | "\nwe"          | false
}

test "a word labels its paragraph unless a sentence goes on from it" {
  (word, labeled) = each(("Abstract", "abstract: ML"), ("References", ""), ("BIBLIOGRAPHY", ""))
  emphasis = each("*@*", "**@**", "_@_", "<b>@</b>")
  sequel = each(Sequel.all)
  found = places("{emphasis.replace("@", word)}{sequel.text} ML")
  expect found.filter(place => place.ends_with(": ML")).join("")
    == if sequel.is_sentence { "main text: ML" } else { labeled }
}

test "keywords and a list of abbreviations keep their labels, whatever follows" {
  expect findings_in("**{each("Keywords", "Abbreviations")}**{each(Sequel.all).text} ML").is_empty()
}
