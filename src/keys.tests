import ./terms { Term }

// Shows the entries of every key, as in "CI=confidence interval".
fn entries_in(prose: Str, is_table: Bool = false) -> List<Text> {
  find(Words(prose, 1), is_table)
    .flat_map(key => key.entries)
    .map(entry => "{entry.definition.name}={Term(entry.definition.term).text}")
}

test "an entry begins a sentence or follows a semicolon or a label, and runs to the next" {
  before = each(
    "",
    "So. ",
    "So? ",
    "so; ",
    "so Note: ",
    "NOTES : ",
    "In group A. ",
    "In the U.S. ",
    "On Main St. ",
  )
  separator = each(", ", "s: ", "'s = ", "=", "+,\n")
  after = each("", ".", "; so", ". p < 0.05", ".So", "!", ").", "]")
  expect entries_in("{before}CI{separator}confidence interval{after}") == ["CI=confidence interval"]
}

test "a sentence is no key unless it has the label, or a whole term spells its short form out" {
  expect entries_in(
    each(
      "CT, however, was slow.",
      "CT, that is, computed tomography.",
      "CT, computed tomography, was slow.",
      "By CT, computed tomography.",
      "So vs. CT, computed tomography.",
      "CT indicates computed tomography.",
      "\u{fffc}CT, computed tomography.",
      "CT, CT.",
      "Note: EKG, electrocardiogram.",
      "Hb, hemoglobin; EKG, electrocardiogram.",
      "See these\nabbreviations: EKG, electrocardiogram.",
      "Abbreviations: none. EKG, electrocardiogram.",
    )
  ).is_empty()
}

test "all of a key's entries count, and only its own" {
  label = each("Abbreviation:", "abbreviations :", "So\nABBREVIATIONS:")
  expect entries_in("{label} EKG, electrocardiogram; SD = 1.2; n, number; so. CH4, methane")
    == ["EKG=electrocardiogram"]
  expect entries_in("EKG, electrocardiogram; CI, confidence interval; BMI, 体重指数")
    == ["EKG=electrocardiogram", "CI=confidence interval", "BMI=体重指数"]
}

test "a term may have commas, parentheses and dots that end no sentence" {
  term = each(
    "Diseases, Tenth Revision",
    "poly(ethylene glycol)",
    "below 2.5 or p < .05",
    "St. Louis vs. Boston",
    "toxic E. coli",
    "the U.S. Army",
    "a scan (e.g. CT, say)",
    "John F. Kennedy",
  )
  expect entries_in("Abbreviations: JFK, {term}; AB-1, Acme Inc.; CH4, methane.")
    == ["JFK={term}", "AB-1=Acme Inc", "CH4=methane"]
}

test "a term may end with a capital or with its own parentheses" {
  expect entries_in("PKA, protein kinase A. Bars show it. PEG, poly(ethylene glycol).")
    == ["PKA=protein kinase A", "PEG=poly(ethylene glycol)"]
}

test "no entry is lost to a dot at the end of the term before it" {
  expect entries_in("Abbreviations: HBV, Hepatitis B. VL, viral load.")
    == ["HBV=Hepatitis B", "VL=viral load"]
  expect entries_in("Abbreviations: HBV, hepatitis B. Values are means.") == ["HBV=hepatitis B"]
  expect entries_in("Abbreviations: AB, a kit (Acme Inc.); CH4, methane.").last() == "CH4=methane"
}

test "in a table, a sentence stays in its cell" {
  edge = each(" | ", "\n")
  expect entries_in("so{edge}CI, confidence interval{edge}BMI, kg", is_table: true)
    == ["CI=confidence interval"]
}

test "a term that spells its short form out may begin with a number" {
  (name, term) = each(("6MWT", "6-minute walk test"), ("5-HT", "5-hydroxytryptamine"))
  expect entries_in("On day 2. {name}, {term}.") == ["{name}={term}"]
}
