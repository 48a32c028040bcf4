test "a caption's label is set off from its title" {
  label = each(
    "Figure 1",
    "Fig. 2b",
    "FIG.3",
    "Table IV",
    "Table\u{a0}S1",
    "Extended Data Figure 3.2",
    "Table A",
  )
  after = each(
    "",
    ". Speed",
    ": the speed",
    " | Speed",
    "—speed",
    " - speed",
    "–Speed",
    " Speed",
    "\nSpeed",
  )
  expect caption_label(label + after)?.text == label
}

test "a label says what it's for" {
  expect caption_label("Table: Costs")
    == CaptionLabel { exhibit: :table, text: "Table", is_numbered: false }
  expect caption_label("Fig 1.")
    == CaptionLabel { exhibit: :figure, text: "Fig 1", is_numbered: true }
}

test "a sentence about a figure isn't a caption" {
  expect caption_label(
    each(
      "Figure 1 shows",
      "Figure 1.2\nshows",
      "Figure 1, above",
      "Figure 1 (left) shows",
      "Figure 1A–C show",
      "Figure 1(a)-3(b) show",
      "Figure 1's ML",
      "Table 1-3 list",
      "Figures 1 and 2",
      "Figure Legends",
      "Table salt. It",
      "Table",
      "FIGS",
      "",
    )
  ) is none
}

test "a journal's own label says what it's for" {
  (text, exhibit) = each(
    ("S1 Fig", Exhibit.figure),
    ("S1 FIGURE", Exhibit.figure),
    ("S12 Table", Exhibit.table),
    ("eFigure 1", Exhibit.figure),
    ("eTable 1", Exhibit.table),
    ("Suppl. Table S1", Exhibit.table),
  )
  after =
    each("", ".", ". Speed", ". p53 levels", ". t-SNE plot", ": the speed", " Speed", "\nSpeed")
  expect caption_label(text + after) == CaptionLabel { exhibit, text, is_numbered: true }
}

test "a sentence that begins with a number such as S1 isn't a caption" {
  sentence = each(
    "S1 Fig. shows it",
    "S1 Fig., above",
    "S1 Fig–S3 Fig show",
    "S1 Tables",
    "S1 FIGS",
    "S1 Nuclease",
    "S Table",
    "1 Table",
    "S1",
  )
  expect caption_label(sentence) is none
}
