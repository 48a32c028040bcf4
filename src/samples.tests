// Pieces of manuscripts that the tests of several subjects are built from.

// The last two names don't need a definition until some section gives them one.
pub table Name | short: Str | term: Str                   | respelled: Str              | other_term: Str {
  ml           | "ML"       | "machine learning"          | "Machine-Learning"          | "maximum likelihood"
  cpu          | "CPU"      | "central processing unit"   | "central processing units"  | "cost per user"
  pi           | "PI"       | "policy index"              | "policies indices"          | "police index"
  compound     | "LC-MS"    | "liquid crystal mass scale" | "liquidcrystal mass scales" | "low cost map set"
  mixed        | "mRNA"     | "mini ribonucleic acid"     | "Mini-ribonucleic acids"    | "mock ribonucleic acid"
  resnet       | "ResNet"   | "residual network"          | "residual's network"        | "reservoir network"
  odds         | "OR"       | "odds ratio"                | "odds-ratios"               | "operating room"
}

pub table Author | written: Str              | initials: Name {
  lee            | "Mary J. Lee"             | :ml
  ung            | "Carl-Peter von Ung^1,2^" | :cpu
  ito            | "P.Ito"                   | :pi
  ruiz           | "'Omar Ruiz, PhD'"        | :odds
}

pub table Byline | start: Str            | separator: Str                              | end: Str {
  on_the_line    | "author: "            | " and "                                     | ""
  bracketed      | "authors: ["          | ", "                                        | "]"
  listed         | "author:\n- "         | "\n- "                                      | ""
  named          | "author:\n  - name: " | "\n    affiliation: Marine Lab\n  - name: " | ""
}

pub fn Byline.front_matter(self, authors: [Author]) -> Text {
  "---\n{@start}{authors.map(author => author.written).join(@separator)}{@end}\n---\n\n"
}

pub table Ending    | text: Str {
  bare              | ""
  plural            | "s"
  possessive        | "'s"
  curly_possessive  | "’s"
  plural_possessive | "s'"
}

pub table Markup | before: Str | after: Str {
  plain          | ""          | ""
  bold           | "**"        | "**"
  italic         | "_"         | "_"
  link           | "["         | "](https://x.org/GPU)"
  quoted         | "“"         | "”"
}

// "@" stands for the heading's words.
pub table Style | text: Str {
  plain         | "## @"
  numbered      | "## (2) *@*:"
  underlined    | "IV. @\n---"
  bold          | "**@**"
  underscores   | "__@:__"
}

pub fn Style.heading(self, words: Str) -> Text { @text.replace("@", words) }

const scraps: List<Text> = [
  "\n",
  "\n\n",
  " ",
  "    ",
  "\t",
  "`",
  "```",
  "~~~",
  "$",
  "$$",
  "\\",
  "*",
  "**",
  "_",
  "^",
  "@",
  "[",
  "]",
  "![",
  "(",
  ")",
  "](",
  "[^a]:",
  "[a]:",
  "\{",
  "\{#",
  "}",
  "<",
  ">",
  "<!--",
  "-->",
  "<pre>",
  "</pre>",
  "</sup>",
  "<a b=\"",
  "\"",
  "<figcaption>",
  "</figcaption>",
  "&",
  "&#10;",
  "# ",
  "- ",
  "1. ",
  "---",
  "=",
  "|",
  "|-|",
  ":",
  ".",
  "/",
  "-",
  "'s",
  "é",
  "\u{a0}",
  "\u{feff}",
  "—",
  "x.org",
  "http://",
  "Abstract",
  "abstract:",
  "References",
  "Keywords:",
  "Figure 1",
  "Table",
  " zip queue (ZQ) ",
  " ZQ ",
  " zip queue [ZQ] ",
  " ZQ, zip queue",
  "Abbreviations:",
  "Funding:",
  ";",
]

pub fn jumble(picks: [u8]) -> Text { picks.map(pick => scraps[Int(pick) % scraps.size]).join("") }

// These are subscripts, superscripts and citations, which follow a word and aren't words.
pub const trailing_marks: List<Text> = [
  "~1~",
  "~2.5~",
  "~0–∞~",
  "~2max~",
  "<sub>50</sub>",
  "<SUB>T</SUB>",
  "₁",
  "$_1$",
  "$_\{2.5}$",
  "^+^",
  "^2+^",
  "^a,b^",
  "^1,2^",
  "<sup>+</sup>",
  "⁺",
  "¹²",
  "$^+$",
  " [1]",
  "[^a]",
  " [@ABC20]",
  " \\cite\{ABC20}",
  "~\\citep\{ABC20}",
  " \\autocite\{ABC20}",
]

pub fn undefined(line: Int, name: Str) -> Text {
  "{line}: main text: {name} is used but never defined"
}

pub const body = "\n\n## Abstract\n\nIt works.\n\n## Introduction\n\nIt does.\n\n"

// What follows this begins on line 4.
pub const byline = "---\nauthor: Mary Lee and Li Wei\n---\n"

pub const two_authors = "---\nauthor: Mary Lee and Sam Wu\n---\n\n"
