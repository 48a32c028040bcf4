import ./helpers { check, findings_in, places }

test "a caption's label is set off from its title" {
  label = each(
    "Figure 1",
    "Fig. 2b",
    "FIG.3",
    "Table IV",
    "Table\u{a0}S1",
    "Extended Data Figure 3.2",
    "Table A",
  )
  after = each(
    "",
    ". Speed",
    ": the speed",
    " | Speed",
    "—speed",
    " - speed",
    "–Speed",
    " Speed",
    "\nSpeed",
  )
  expect read(label + after)?.text == label
}

test "a label says what it's for" {
  expect read("Table: Costs") == CaptionLabel { exhibit: :table, text: "Table", is_numbered: false }
  expect read("Fig 1.") == CaptionLabel { exhibit: :figure, text: "Fig 1", is_numbered: true }
}

test "a sentence about a figure isn't a caption" {
  expect read(
    each(
      "Figure 1 shows",
      "Figure 1.2\nshows",
      "Figure 1, above",
      "Figure 1 (left) shows",
      "Figure 1A–C show",
      "Figure 1(a)-3(b) show",
      "Figure 1's ML",
      "Table 1-3 list",
      "Figures 1 and 2",
      "Figure Legends",
      "Table salt. It",
      "Table",
      "FIGS",
      "",
    )
  ) is none
}

test "a journal's own label says what it's for" {
  (text, exhibit) = each(
    ("S1 Fig", Exhibit.figure),
    ("S1 FIGURE", Exhibit.figure),
    ("S12 Table", Exhibit.table),
    ("eFigure 1", Exhibit.figure),
    ("eTable 1", Exhibit.table),
    ("Suppl. Table S1", Exhibit.table),
  )
  after =
    each("", ".", ". Speed", ". p53 levels", ". t-SNE plot", ": the speed", " Speed", "\nSpeed")
  expect read(text + after) == CaptionLabel { exhibit, text, is_numbered: true }
}

test "a sentence that begins with a number such as S1 isn't a caption" {
  sentence = each(
    "S1 Fig. shows it",
    "S1 Fig., above",
    "S1 Fig–S3 Fig show",
    "S1 Tables",
    "S1 FIGS",
    "S1 Nuclease",
    "S Table",
    "1 Table",
    "S1",
  )
  expect read(sentence) is none
}

test "a caption may have a chapter's number, or begin with a panel's letter" {
  (label, title) = each(("Figure 2-1", ". So"), ("Figure 2", " (A) So"))
  expect check("Machine learning (ML), ML.\n\n**{label}**{title} ML")
    == ["3: {label}: ML is used but only defined in another section"]
}

test "a journal's own label begins a caption" {
  source = """
    We study machine learning (ML). ML is fast.

    S1 Fig. ML speed.

    **eTable 2.** ML cost.

    Suppl. Fig. 3. ML errors.

    S1 Fig shows that ML won.

    eFigure 1 shows ML too.
    """
  expect check(source) == [
    "3: S1 Fig: ML is used but only defined in another section",
    "5: eTable 2: ML is used but only defined in another section",
    "7: Suppl. Fig. 3: ML is used but only defined in another section",
  ]
}

test "a caption's title may begin without a capital" {
  source = """
    Machine learning (ML) is good.

    **Table 2** 30-day mortality by ML

    **Fig. 1** **a** Speed of ML

    **Fig. 2** **a**, **b** β-cell mass by ML

    **Fig. 3** “Fast” ML

    **Figure 1** shows ML.

    **Fig. 2** **a** and **b** show ML.

    Table 1 [12] lists ML.

    ## Figure 4 p53 by ML
    """
  expect check(source) == ["3: Table 2", "5: Fig. 1", "7: Fig. 2", "9: Fig. 3", "17: Figure 4"].map(
    place => "{place}: ML is used but only defined in another section"
  )
}

// Each is the start of a title, and then of a sentence about the figure that looks much like it.
table Opening | title: Str   | sentence: Str {
  stop        | ". so"       | ", so"
  capital     | " So"        | " shows"
  panel       | " (A) So"    | " (A) shows"
  panels      | " (a, b) So" | " (a)-(c) show"
  mixed_case  | " mRNA in"   | " and 3A show"
  digit       | " 3D view"   | " (see Methods) shows"
}

test "a label begins a caption if a title follows it, and main text if a sentence does" {
  space = each(" ", "\u{a0}", "\u{2009}", "&nbsp;")
  form = each(
    "Figure @",
    "Supplementary Table @",
    "Extended Data Fig. @",
    "Suppl. Fig. @",
    "Suppl. Data Table @",
    "eFigure @",
    "eTable @",
    "S1 Fig",
    "S2 Figure",
    "S10 Table",
  )
  label = form.replace("@", each("2", "2-1", "S-1", "3.2"))
  opening = each(Opening.all)
  start = "Machine learning (ML), ML.\n\n" + " **{label}**".replace(" ", space)
  expect findings_in("{start}{opening.title.replace(" ", space)} ML", known: ["mRNA"])
      .map(finding => (finding.line, finding.name))
    == [(3, "ML")]
  expect findings_in("{start}{opening.sentence.replace(" ", space)} ML").is_empty()
}

const panels: List<Text> = [
  "", "a ", "**a** ", "**a**, ", "a. ", "a, b ", "__a__, __b__ ", "a,b ", "a–c ", "a-c ",
  "**a**--**c** ", "a, c and d ", "(a) ",
]

test "a label begins a caption just if a title's word follows any panels and quotation mark" {
  label = each("**Fig. 1** ", "## Table 2 ", "S1 Table\u{a0}")
  start = label + panels[each(0..panels.size)] + each("", "“", "\"", "'", "‘", "«")
  for word in ["Speed", "30-day", "2019", "p53", "omega-3", "β-cell", "µm", "t-SNE", "_Speed_"] {
    expect findings_in("{start}{word} by ML").last()?.section
      == label.trim_chars(ascii_set("*# ")).trim_suffix("\u{a0}")
  }

  for word in ["shows", "and 2 show", "re-plots 30", "also, in 2019,", "à"] {
    expect places("{start}{word} by ML") == ["main text: ML"]
  }
}

test "a citation's number isn't a title" {
  citation = each(
    "[12]",
    "[12, 13]",
    "[12,\n13]",
    "[12, p. 5]",
    "[12](x)",
    "[[12]](x)",
    "\\[12\\]",
    "(12)",
    "[^12]",
    "^12^",
    "<sup>12</sup>",
    "¹²",
    "[@a12]",
  )
  expect places("Table 1 {citation} lists ML.") == ["main text: ML"]
}
