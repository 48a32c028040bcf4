// Which caption a table or a picture goes with.
import ../helpers { check, outline, places }

test "a picture is read after its caption" {
  gap = each("\n", "\n\n")
  expect outline("![A](x){gap}Figure 1. B\n\n![C](x){gap}Figure 2. D")
    == "Figure 1: B A; Figure 2: D C"
  expect outline("Figure 1. B{gap}![A](x)\n\nFigure 2. D{gap}![C](x)")
    == "Figure 1: B A; Figure 2: D C"
  expect outline("![Figure 1: A](x){gap}Figure 1. B") == "Figure 1: B A"
  expect outline("![Figure 1: A](x){gap}Figure 2. B") == "Figure 1: A; Figure 2: B"
}

test "a table is read after its caption, and is main text if it has none" {
  first = "| A |\n|-|\n| ![](x) B |"
  second = "| C |\n|-|"
  expect outline("{first}\n\nTable 1. X\n\n{second}\nTable 2. Y") == "Table 1: X A B; Table 2: Y C"
  expect outline("Table 1. X\n{first}\n\nTable 2. Y\n\n{second}") == "Table 1: X A B; Table 2: Y C"
  expect outline("{second}\n\n" + each(": X", "Table: X")) == "caption on line 4: X C"
  expect outline("{second}\n\nFigure 1. X\n\n: Y") == "main text: C Y; Figure 1: X"
}

// A single letter stands for a table that holds it.
fn outline_with_tables(paragraphs: [Str]) -> Text {
  outline(
    paragraphs.map(text => if text.size == 1 { "| {text} |\n|-|" } else { "{text}" }).join("\n\n")
  )
}

test "outside a legend, anything but a key parts two tables" {
  between = each("so", "---", "# So", "    code", "![](x)", "[^1]: so")
  expect outline_with_tables(["Table 1. X", "A", between, "B"]) == "Table 1: X A; main text: B"
  expect outline_with_tables(["A", between, "B", "Table 1. X"]) == "main text: A; Table 1: X B"
}

test "in a legend, only what would end it parts two tables" {
  start = each("# Tables\n\nTable 1. X", "So\n\n## Table 1. X")
  between = each("so\n\n- so", "    code", "![](x)", "[^1]: so")
  expect outline_with_tables([start, between, "A", between, "B", "## Table 2. Y", "C"])
    == "Table 1: X A B; Table 2: Y C"
  expect outline_with_tables([start, "A", each("---", "### So", "**So**"), "B"])
    == "main text: B; Table 1: X A"
}

test "pictures in cells don't part two tables" {
  expect outline_with_tables(["Table 1. X", "| A |\n|-|\n| ![](x) |", "B"]) == "Table 1: X A B"
}

test "several tables reach their caption past a key" {
  key = "CI, confidence interval."
  expect outline_with_tables(["A", "B", key, "Table 1. X", "C", "D", key, "Table 2. Y"])
    == "Table 1: X A B; Table 2: Y C D"
}

test "a caption's only table isn't taken for a later caption that has none" {
  expect outline_with_tables(["Table 1. X", "A", "B", "Table 2. Y", "C", "Table 3. Z"])
    == "Table 1: X A B; Table 2: Y C; Table 3: Z"
}

test "a picture with a label shares only the caption that has that label" {
  own_label = """
    Figure 1. X

    ![Figure 1: A](x)
    ![B](x)

    Figure 2. Y

    ![C](x)
    """
  expect outline(own_label) == "Figure 1: X A B; Figure 2: Y C"
  expect outline("Figure 1. X\n\n![A](x)\n![Figure 2: B](x)\n![C](x)")
    == "Figure 1: X A; Figure 2: B; caption on line 5: C"

  other_label = """
    Figure 1. X

    ![A](x)
    ![B](x)

    Figure 2. Y

    ![Figure 3: C](x)
    """
  expect outline(other_label) == "Figure 1: X A; Figure 2: Y B; Figure 3: C"
}

test "a picture among a caption's sentences doesn't go with the next caption's" {
  source = """
    ![A](x)

    Figure 1. X ![B](x).

    ![C](x)

    Figure 2. Y
    """
  expect outline(source) == "Figure 1: X A; caption on line 3: B; Figure 2: Y C"
}

test "a caption's second table or picture stays with it" {
  in_a_list = """
    # Tables

    Table 1. Body mass index (BMI).

    | BMI in men |
    |---|

    Panel B shows women.

    | BMI and HR in women |
    |---|

    Table 2. Heart rate (HR).

    | HR |
    |---|

    Table 3. Blood pressure (BP).

    | BP |
    |---|
    """
  expect check(in_a_list) == ["10: Table 1: HR is used but only defined in another section"]

  in_the_text = """
    ![BMI in men](a.png)

    ![BMI and CT in women](b.png)

    Figure 1. Body mass index (BMI).

    Table 1. Heart rate (HR).

    | HR by day |
    |---|

    | HR by night |
    |---|

    Table 2. Blood pressure (BP).

    | BP |
    |---|

    | MRI |
    |---|

    Table 3. Magnetic resonance imaging (MRI).
    """
  expect check(in_the_text) == ["3: Figure 1: CT is used but never defined"]
}

test "a last caption stays without a table, even if an earlier one has one to spare" {
  source = """
    Table 1. Body mass index (BMI).

    | BMI in men |
    |---|

    | BMI in women |
    |---|

    Table 2. Heart rate (HR).

    | HR and BP |
    |---|

    Table 3. Blood pressure (BP).
    """
  expect check(source) == [
    "11: Table 2: BP is used but only defined in another section",
    "14: Table 3: BP is defined but never used again",
  ]
}

test "tables reach the caption below past their key, but not past prose" {
  source = """
    | BMI in men |
    |---|

    | BMI in women |
    |---|

    BMI, body mass index; IQR, interquartile range.

    Table 1. Weight.

    We also took pulses.

    | BMI |
    |---|

    They follow.

    | HR |
    |---|

    : Heart rate (HR) by CT.
    """
  expect check(source) == [
    "7: Table 1: IQR is in the key but never used",
    "13: main text: BMI is used but only defined in another section",
    "21: caption on line 21: CT is used but never defined",
  ]
}

// "%" stands for a caption's number. A legend keeps the paragraphs that are among its tables.
table Setting | start: Str      | caption: Str | is_legend: Bool {
  main_text   | ""              | "@ %. So."   | false
  bold        | ""              | "**@ %**"    | false
  list        | "# Figures\n\n" | "@ %. So."   | true
  headings    | ""              | "## @ %"     | true
}

table Form | noun: Str | text: Str {
  table    | "Table"   | "| @ |\n|-|"
  picture  | "Figure"  | "![@](x)"
}

type Count = Int where 1 <= it <= 3
type Counts = List<Count> where it.size <= 5

test "each caption has all its own tables or pictures, however many the others have" (
  counts: Counts,
) {
  set_time_limit(120s)
  setting = each(Setting.all)
  exhibit = each(Form.all)
  is_caption_above = each(true, false)
  between =
    each("", "Abbreviations: n, number.\n\n", if setting.is_legend { "So.\n\n" } else { "" })
  var source = setting.start.text(), expected = List<Text>()
  for at, count in counts {
    caption = setting.caption.replace("@", exhibit.noun).replace("%", "{at}") + "\n\n"
    names = List.filled_by(count, index => "ZQ{at}{index}")

    // Nothing is a legend before the first heading.
    gap = if at == 0 and setting is :headings and not is_caption_above { "" } else { between }
    exhibits = names.map(name => exhibit.text.replace("@", name) + "\n\n").join(gap)
    source += if is_caption_above { caption + exhibits } else { exhibits + caption }
    expected += names.map(name => "{exhibit.noun} {at}: {name}")
  }

  // A last caption that has none takes nothing from a caption that has only one.
  last = if counts.last() == 1 { each("", "{exhibit.noun} 9. So.") } else { "" }
  expect places(source + last) == expected
}

test "a caption that would have no table or picture gets the one next to it" {
  setting = each(Setting.all)
  exhibit = each(Form.all)
  [first, second] = ["1", "2"].map(n => setting.caption.replace("@", exhibit.noun).replace("%", n))
    else panic("two captions")
  exhibits = ["AA", "BB", "EE"].map(name => exhibit.text.replace("@", name)).join("\n\n")
  expect places("{setting.start}{first}\n\n{exhibits}\n\n{second}")
    == ["1: AA", "1: BB", "2: EE"].map(place => "{exhibit.noun} {place}")
}
