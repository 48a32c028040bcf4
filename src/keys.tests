import ./helpers { check, findings_in, outline, places }
import ./terms { Term }

// Shows the entries of every key, as in "CI=confidence interval".
fn entries_in(prose: Str, is_table: Bool = false) -> List<Text> {
  find(Words(prose, 1), is_table)
    .flat_map(key => key.entries)
    .map(entry => "{entry.definition.name}={Term(entry.definition.term).text}")
}

test "an entry begins a sentence or follows a semicolon or a label, and runs to the next" {
  before = each(
    "",
    "So. ",
    "So? ",
    "so; ",
    "so Note: ",
    "NOTES : ",
    "In group A. ",
    "In the U.S. ",
    "On Main St. ",
  )
  separator = each(", ", "s: ", "'s = ", "=", "+,\n")
  after = each("", ".", "; so", ". p < 0.05", ".So", "!", ").", "]")
  expect entries_in("{before}CI{separator}confidence interval{after}") == ["CI=confidence interval"]
}

test "a sentence is no key unless it has the label, or a whole term spells its short form out" {
  expect entries_in(
    each(
      "CT, however, was slow.",
      "CT, that is, computed tomography.",
      "CT, computed tomography, was slow.",
      "By CT, computed tomography.",
      "So vs. CT, computed tomography.",
      "CT indicates computed tomography.",
      "\u{fffc}CT, computed tomography.",
      "CT, CT.",
      "Note: EKG, electrocardiogram.",
      "Hb, hemoglobin; EKG, electrocardiogram.",
      "See these\nabbreviations: EKG, electrocardiogram.",
      "Abbreviations: none. EKG, electrocardiogram.",
    )
  ).is_empty()
}

test "all of a key's entries count, and only its own" {
  label = each("Abbreviation:", "abbreviations :", "So\nABBREVIATIONS:")
  expect entries_in("{label} EKG, electrocardiogram; SD = 1.2; n, number; so. CH4, methane")
    == ["EKG=electrocardiogram"]
  expect entries_in("EKG, electrocardiogram; CI, confidence interval; BMI, 体重指数")
    == ["EKG=electrocardiogram", "CI=confidence interval", "BMI=体重指数"]
}

test "a term may have commas, parentheses and dots that end no sentence" {
  term = each(
    "Diseases, Tenth Revision",
    "poly(ethylene glycol)",
    "below 2.5 or p < .05",
    "St. Louis vs. Boston",
    "toxic E. coli",
    "the U.S. Army",
    "a scan (e.g. CT, say)",
    "John F. Kennedy",
  )
  expect entries_in("Abbreviations: JFK, {term}; AB-1, Acme Inc.; CH4, methane.")
    == ["JFK={term}", "AB-1=Acme Inc", "CH4=methane"]
}

test "a term may end with a capital or with its own parentheses" {
  expect entries_in("PKA, protein kinase A. Bars show it. PEG, poly(ethylene glycol).")
    == ["PKA=protein kinase A", "PEG=poly(ethylene glycol)"]
}

test "no entry is lost to a dot at the end of the term before it" {
  expect entries_in("Abbreviations: HBV, Hepatitis B. VL, viral load.")
    == ["HBV=Hepatitis B", "VL=viral load"]
  expect entries_in("Abbreviations: HBV, hepatitis B. Values are means.") == ["HBV=hepatitis B"]
  expect entries_in("Abbreviations: AB, a kit (Acme Inc.); CH4, methane.").last() == "CH4=methane"
}

test "in a table, a sentence stays in its cell" {
  edge = each(" | ", "\n")
  expect entries_in("so{edge}CI, confidence interval{edge}BMI, kg", is_table: true)
    == ["CI=confidence interval"]
}

test "a term that spells its short form out may begin with a number" {
  (name, term) = each(("6MWT", "6-minute walk test"), ("5-HT", "5-hydroxytryptamine"))
  expect entries_in("On day 2. {name}, {term}.") == ["{name}={term}"]
}

test "a key defines its names in its own caption, which needn't use them if it has no table" {
  source = """
    ![](a.png)

    Figure 1. Bands are 95% CIs. CI, confidence interval; HR, hazard ratio.

    Figure 2. Scans by HR.
    CT, however, was slow.
    SD = 1.2.
    """
  expect check(source) == [
    "5: Figure 2: HR is used but only defined in another section",
    "6: Figure 2: CT is used but never defined",
    "7: Figure 2: SD is used but never defined",
  ]
}

test "an entry conflicts with its caption's other definitions" {
  source = """
    Figure 1. HR by day. Heart rate (HR) fell.
    Abbreviations: HR, hazard ratio; ICD-10, International Classification of Diseases, Tenth Revision.
    Groups are by ICD-10 code.
    """
  expect check(source)
    == [`2: Figure 1: HR is defined as "hazard ratio", which conflicts with "Heart rate" on line 1`]
}

test "a legend may have a key, and what's inside a term is a use" {
  source = """
    ## Figure legends

    **Figure 1. ML speed**

    Times are on one GPU.

    Abbreviations: ML, machine learning; qPCR, quantitative PCR.

    **Figure 2. ML cost**
    """
  expect check(source) == [
    "5: Figure 1: GPU is used but never defined",
    "7: Figure 1: PCR is used but never defined",
    "9: Figure 2: ML is used but only defined in another section",
  ]
}

test "a key's label may be plural, in any case, plain, bold or italic" {
  word = each("Abbreviation", "ABBREVIATION", "abbreviations", "Note", "NOTE", "NOTES")
  label = each("@:", "**@:**", "**@**:", "*@:*", "_@_:", "<b>@:</b>").replace("@", word)
  expect check("Figure 1. EKG by ML. {label} EKG, electrocardiogram; *ML* = machine learning.")
    .is_empty()
}

test "a key counts only in a caption" {
  (start, section) = each(("", "main text"), ("Abstract: ", "abstract"))
  expect check("{start}So. {each("", "Abbreviations: ")}ML, machine learning.")
    == ["1: {section}: ML is used but never defined"]
}

test "code and keywords can't supply a key or its label" {
  key = each(
    "`ML, machine learning.`",
    "`Abbreviations:` ML, so.",
    "Keywords: so; ML, machine learning",
  )
  expect check("Figure 1. So.\n{key}\n\n![ML](x)")[0]
    .contains("Figure 1: ML is used but never defined")
}

test "the key under a table defines its names, and an entry that nothing uses is reported" {
  source = """
    **Table 1.** BMI at entry

    | Measure | Mean (SD) |
    |---|---|
    | HbA1c | 8.1 (1.2) |
    | eGFR | 52 (12) |

    **Abbreviations:** BMI, body mass index; HbA1c, glycated hemoglobin;
    IQR, interquartile range; n, number; SDs, standard deviations; SE, standard error.

    BMI rose.
    """
  expect check(source, known: ["SE"]) == [
    "6: Table 1: eGFR is used but never defined",
    "9: Table 1: IQR is in the key but never used",
    "11: main text: BMI is used but only defined in another section",
  ]
}

test "all of a key's paragraph joins the caption, and the next paragraph doesn't" {
  source = """
    Table 1. Ages.

    | Group | SD |
    |---|---|
    | CKD | 4 |

    Data are from the EHR. SD=standard deviation. CKD=chronic kidney disease.

    Table 2. Scans.

    | Scan | n |
    |---|---|
    | MRI and EKG | 4 |
    | CT | 5 |

    *Note:* EKG = electrocardiogram; MRI = magnetic resonance imaging.

    CT, computed tomography.
    """
  expect check(source) == [
    "7: Table 1: EHR is used but never defined",
    "14: Table 2: CT is used but never defined",
    "18: main text: CT is used but never defined",
  ]
}

test "an address doesn't hide the full stop or the semicolon before an entry" {
  address = each("https://x.org/CPU", "doi:10.1/CPU", "www.x.org")
  expect check("Figure 1. ML is from {address}{each(".", ";")} ML, machine learning.").is_empty()
}

// "@K" stands for a paragraph with the word K and a key.
fn outline_with_keys(paragraphs: [Str]) -> Text {
  outline(paragraphs.join("\n\n").replace("@", "CI, confidence interval. "))
}

test "only the one paragraph after a caption, its table or its picture can be its key" {
  expect outline_with_keys(["Figure 1. A", "@K", "@J"]) == "Figure 1: A K; main text: J"
  expect outline_with_keys(["Figure 1. A", each("so", "---", "# So", "    code"), "@K"])
    == "Figure 1: A; main text: K"
  expect outline_with_keys(["Figure 1. A", "[^1]: @K"]) == "Figure 1: A; main text: K"
  expect outline_with_keys(["Figure 1. A", "Figure 2. @K"]) == "Figure 1: A; Figure 2: K"
  expect outline_with_keys(["| A |\n|-|", "@K"]) == "main text: A K"
  expect outline_with_keys(["Table 1. A", "@K", "| B |\n|-|", "@J"]) == "Table 1: A K B J"
}

test "a key is read with its caption, unless the table is between them" {
  expect outline_with_keys(["| B |\n|-|", "Table 1. A", "@K"]) == "Table 1: A K B"
  expect outline_with_keys(["Table 1. A", "| B |\n|-|", "@K"]) == "Table 1: A B K"
}

test "a picture takes a key only if it has text, and stands by itself" {
  expect outline_with_keys(["![A](x)", "@K"]) == "caption on line 1: A K"
  expect outline_with_keys([each("![](x)", "So ![so](x) so."), "@K"]) == "main text: K"
  expect outline_with_keys(["Table 1. A", each("![](x)", "| ![so](x) |\n|-|"), "@K"])
    == "Table 1: A K"
}

test "a key doesn't hand a table or a picture to the wrong caption" {
  expect outline_with_keys(["| A |\n|-|", "@K", "Table 1. X", "| B |\n|-|"])
    == "main text: A K; Table 1: X B"
  expect outline_with_keys(["Figure 1. X", "![](x)", "![](y)", "@K", "Figure 2. Y"])
    == "Figure 1: X K; Figure 2: Y"
  expect outline_with_keys(["# Table 1", "X", "| A |\n|-|", "@K", "# Table 2", "Y"])
    == "Table 1: X A K; Table 2: Y"
}

test "a key stays with its own caption, wherever it stands" {
  (noun, exhibit) = each(("Figure", "![ZQ% XY%](x)"), ("Table", "| ZQ% XY% |\n|-|"))
  caption = each("{noun} %. So ZQ%.", "**{noun} %**")
  key = each("Abbreviations: ZQ%, so.", "So. ZQ%, zip queue.")
  entry = each(
    [caption, key, exhibit],
    [caption, exhibit, key],
    [exhibit, caption, key],
    [exhibit, key, caption],
  )
  list = ["1", "2"].map(number => entry.join("\n\n").replace("%", number))
  source = """
    {each("", "# Abstract", "# References")}

    {list.join("\n\n")}

    # Next

    ZQ1
    """
  expect places(source) == ["{noun} 1: XY1", "{noun} 2: XY2", "main text: ZQ1"]
}

test "a key may stand anywhere in a caption that's a heading or HTML, or just after one" {
  source = each(
    "## Figure 1. So ZQ\n\nSo.\n\n@",
    "<figcaption>Figure 1. ZQ\n\nSo.\n\n@\n\n</figcaption>",
    "<figcaption>\n\nFigure 1. ZQ\n\n</figcaption>\n\n@",
    "<figure>\n<img src=x>\n<figcaption>ZQ</figcaption>\n</figure>\n\n@",
  )
  expect findings_in(source.replace("@", "Abbreviations: ZQ, so.")).is_empty()
}
