import ./helpers { check, findings_in }

test "square brackets define as parentheses do, but a link's text is a use" {
  source = """
    Risk fell (hazard ratio [HR], 0.71; 95% confidence interval \\[CI\\], 0.6 to 0.8).
    It fell in women too (HR, 0.69; 95% CI, 0.5 to 0.9).
    We give the median [IQR].
    We took the heart rate [HR].
    See the risk ratio [RR](https://e.org/a).
    """
  expect check(source) == [
    "3: main text: IQR is used but never defined; the words before it don't spell it out",
    `4: main text: HR is defined as "heart rate", which conflicts with "hazard ratio" on line 1`,
    "5: main text: RR is used but never defined",
  ]
}

test "only the opening bracket need be escaped" {
  expect check("The hazard ratio \\[HR] is an HR.").is_empty()
}

test "no kind of link defines its text" {
  text = each("HR", "HR, 0.7", "HR; see [1]")
  target = each("(x)", "[label]", "[]", "[1]", "\{.smallcaps}")
  expect check("The hazard ratio [{text}]{target}, so.")
    == ["1: main text: HR is used but never defined"]
}

test "brackets don't break a term that's before parentheses" {
  (written, term, name) = each(
    ("[machine learning] (ML)", "machine learning", "ML"),
    ("machine learning ([ML])", "machine learning", "ML"),
    ("poly [ADP-ribose] polymerase (PARP)", "poly ADP-ribose polymerase", "PARP"),
  )
  expect check("{written}, {term} ({name}), {name}", known: ["ADP"]).is_empty()
}

test "a caption or keywords may be in brackets" {
  source = """
    [TABLE II] So ML

    [NB: so.]
    Figure 2. AI.
    [Keywords: CPU]
    """
  expect check(source, known: ["NB"])
    == ["1: TABLE II: ML is used but never defined", "4: Figure 2: AI is used but never defined"]
}

table Aside  | text: Str {
  use        | " so ML"
  stop       | "."
  definition | " machine learning (ML)"
  plural     | " maximum likelihoods\n(**MLs**) so"
  refused    | " and a model (MM)"
  lead_in    | " confidence interval (95% CI, 1 to 2)"
  cited      | " central processing unit (CPU's; see [1] and [Li][x])[^a]"
  compound   | " interleukin (IL)-6"
  nested     | " (so hazard ratio (HR), 0.7)"
  subscript  | " forced expiratory volume (FEV~1~)"
  code       | " machine learning (`ML`)"
}

test "the findings are the same with square brackets as with parentheses" (asides: List<Aside>) {
  (open, close) = each(("[", "]"), ("\\[", "\\]"))
  setting = each("So@", "Figure 1. So@", "![So@](x)", "<figcaption>So@</figcaption>")
  text = asides.map(aside => aside.text).join("")
  expect findings_in(setting.replace("@", text.replace("(", open).replace(")", close)))
    == findings_in(setting.replace("@", text))
}
