import ./helpers { check, findings_in }
import ./samples { Name, jumble, trailing_marks }

// Shows each placeholder as "#".
fn shown(source: Str) -> Text {
  render(source).text.replace(code_placeholder, "#").replace(markup_placeholder, "#")
}

test "code is hidden" {
  expect shown("a `CPU` b ``x ` y`` c") == "a # b # c"
  expect shown("a <CODE class='x'>CPU</code> b <kbd>ESC</kbd>") == "a # b #"
  expect shown("`a\\` CPU `<!--`") == "# CPU #"
}

test "a stray or escaped backtick hides nothing" {
  expect shown("a `` CPU ` b") == "a `` CPU ` b"
  expect shown("\\`CPU\\`") == "`CPU`"
}

test "formulas are hidden, and money isn't" {
  expect shown("$AB$ and $$ CD $$ \\ref\{EF} \\cite\{EF}") == "# and # #  "
  money = each("$5 for a CPU and $6", "$5-$6", "cost ($) per CPU ($)")
  expect shown(money) == money
  expect shown("$5 for " + each("`a$CPU`", "<code>a$CPU</code>")) == "$5 for #"
}

test "emphasis leaves whole words" {
  expect shown("**CPU**s *C*entral <b>GPU</b>'s") == "CPUs Central GPU's"
  expect shown("_CPU_ MAX_SIZE 2*SD") == " CPU  MAX_SIZE 2 SD"
}

test "comments, tags and attributes are left out" {
  expect shown("a<!-- TODO -->b<br/><img alt='x > CPU'>c \{#sec:CPU}") == "ab  c #"
  expect shown("CPU<sup>1</sup>, p < 1 or AB > 2") == "CPU , p < 1 or AB > 2"
}

test "character references are decoded" {
  expect shown("R&amp;D R&D CPU&#8217;s&#10;") == "R&D R&D CPU’s "
}

test "hidden text keeps its line breaks" {
  expect shown("a `b\nc` d <!--\n\n--> e") == "a #\n d \n\n e"
}

test "a link leaves only its text" {
  target = each(
    "(API)",
    "(a/(API)/B_C 'The GPU')",
    `(<a ) API> "a :) \" GPU")`,
    "(my GPU figure.png)\{alt=API}",
    "[API]",
    "[]",
    "",
  )
  expect shown("a[CPU]{target}s") == "a CPUs"
  expect shown("[`x]` CPU](API\n'GPU') a") == " # CPU\n a"
}

test "bare addresses are hidden" {
  address = each(
    "<https://x.org/API>",
    "<ANN@X.ORG>",
    "https://x.org/wiki/A_(GPU)?API=$X*Y",
    "HTTP://X.ORG",
    "www.NIH.gov",
    "github.com/NASA/API",
    "10.1109/TPAMI.2020",
    "doi:10.1/AB",
    "JD@MIT.EDU",
    "README.md",
  )
  expect shown("CPU ({address}) GPU") == "CPU (#) GPU"
  expect shown("[{address}](API) GPU") == " # GPU"
}

test "prose that's a little like an address is kept" {
  prose = each("CPU/GPU", "the CPU.The GPU", "mAP@0.5 mAP@IoU", "10.5/CPU", "e.g. CPU:GPU")
  expect shown(prose) == prose
}

test "citations and footnote marks are left out" {
  expect shown("a" + each("[1, 2–4]", "[^NB]", "[@ABC20; @DE, p. 3]", "^1,2^", "[1](API)") + "b")
    == "a b"
  expect shown("by @ABC20.") == "by  ."
}

test "an image's text and an HTML caption are taken out of the prose" {
  expect render("a\n![b\n[c](API) `x`](API) d") == Rendered {
    text: "a\n \n d",
    descriptions: [Description { lines_before: 1, text: "b\n c {code_placeholder}" }],
  }

  expect render(each("[![CPU](API)](API)", "<figcaption>CPU</figcaption>"))
    == Rendered { text: "  ", descriptions: [Description { lines_before: 0, text: "CPU" }] }
}

test "a tag may have any characters in it" { expect shown("a<b é \"é\">c") == "ac" }

test "a tag needn't be tidy" {
  tag = each(
    "<BR />",
    "<TD ALIGN=LEFT >",
    "<td nowrap align=left>",
    `<IMG ismap SRC = "CPU.png", alt="A GPU">`,
    "<img src=“A GPU”>",
  )
  expect shown("a{tag}b") == "a b"
}

test "small print, ranges and powers aren't subscripts or superscripts" {
  source =
    each("<sub>CPU</sub>", "a<sub>the CPU</sub>", "~~CPU~~", "2^10 CPU 2^20", "5~10个CPU和20~30")
  expect shown(source).contains("CPU")
}

test "a formula may hold what looks a little like a link or a tag" {
  expect shown(
    each(`$AB \in [0, 1[$`, `$E[X](t) = AB$`, `$AB<y + 1$`, `$$AB<y $$`, `$\$AB\\$`) + " and d>e"
  ) == "# and d>e"
}

test "a brace may close right after a URL" {
  expect shown(`\href{http://x.org}{the CPU}`) == `#{the CPU}`
  expect shown(`\footnote{GPU at www.x.org} CPU \ref{a}`) == "# CPU #"
}

test "the prose between two comparisons is checked" {
  expect check("For T<Tc the DOS is gapped, while for T>Tc it is not.")
    == ["1: main text: DOS is used but never defined"]
  expect check("For T<Tc we use machine learning (ML).\nFor T>Tc we use ML.").is_empty()
}

// Each of these mentions an abbreviation, as it might between two comparisons.
table Clause | text: Str {
  use        | " the ML"
  definition | " machine learning (ML)"
  value      | " at SNR=3"
  quoted     | " Bob's \"CPU\""
  wrapped    | " so,\nGPU"
  cyrillic   | " и США"
}

test "the findings are the same with or without spaces around a comparison" (
  clauses: List<Clause>,
) {
  less = each("T<Tc", "a<b", "p<0.05", "values <LOD", "x<LOD/2")
  greater = each("T>Tc", "those >ULOQ")
  source = "If {less} and{clauses.map(clause => clause.text).join("")} or {greater}, ML."
  expect findings_in(source) == findings_in(source.replace("<", " < ").replace(">", " > "))
}

test "the prose between two dollar signs that are money is checked" {
  expect check(each("It's in US$. The ICER is in US$ too.", "It's $5, so see the ICER ($)."))
    == ["1: main text: ICER is used but never defined"]
}

const prices: List<Text> = [
  "$5", "US$5", "US$ 5", "US$.", "US$;", "$/day", "($)", "(2020 US$)", "[$]",
]

test "the findings are the same in dollars as in euros" (clauses: List<Clause>) {
  set_time_limit(120s)
  first = prices[each(0..prices.size)]
  second = prices[each(0..prices.size)]
  source = "In {first} so{clauses.map(clause => clause.text).join("")} or {second} and ML."
  expect findings_in(source) == findings_in(source.replace("$", "€"))
}

test "a short form with a subscript can be defined" {
  expect check("Forced expiratory volume (FEV~1~) fell.\nFEV~1~ rose.").is_empty()
}

test "a subscript, a superscript or a citation never changes the findings" {
  mark = trailing_marks[each(0..trailing_marks.size)]
  name = each(Name.all)
  source = each(
    "So {name.term}@ ({name.short}), {name.short}.",
    "So {name.term} ({name.short}@), {name.short}@.",
    "So {name.short}@ is {name.term} ({name.short})@.",
    "So {name.term} ({name.short}@) and\n{name.other_term}@ ({name.short}@).",
  )
  expect findings_in(source.replace("@", mark)) == findings_in(source.replace("@", ""))
}

test "any jumble of markup is read, and its findings are on the right lines" (picks: List<u8>) {
  source = jumble(picks)
  expect render(source).text.count("\n") == source.count("\n")
  for finding in findings_in(source) {
    if finding.name == "ZQ" { expect source.lines()[finding.line - 1].contains("ZQ") }
  }
}

test "any text is read" (source: Text) { _ = findings_in(source) }
