// Link definitions and bare addresses. What a link's address may hold is tried in code.tests.
import ./helpers { check, findings_in }

test "a link definition may wrap, or have attributes" {
  definition = each("[a]: x/CPU \"A long\nGPU title\"", "[a]: x/CPU\n\{width=5}", "[a\nb]: x/CPU")
  expect check("{definition}\n\nML") == ["4: main text: ML is used but never defined"]
  expect check("[a]: x/CPU \{width=5}").is_empty()
}

test "a link definition hides all of itself and nothing else, wherever it wraps" (
  wraps: [Bool; 8],
) {
  set_time_limit(120s)
  margin = each("", "> ")
  address = each("x/ZQ", "<x/ZQ>")
  title = each("", " \"A ZQ title\"", " 'A ZQ title'", " (A ZQ title)")
  attributes = each("", " \{alt=ZQ}")
  var definition = margin + "[The"
  for at, piece in "ZQ]: {address}{title}{attributes}".split(' ').list() {
    definition += (if wraps[at] { "\n" + margin } else { " " }) + piece
  }

  after = "\n{margin}" + each("ML", "\"So\" says ML", "\"So\n{margin}ML", "[So]:\n{margin}ML too")
  blank_lines = "\n".repeat(definition.count("\n"))
  expect findings_in(definition + after) == findings_in(blank_lines + after)
  expect findings_in(definition + after).map(finding => finding.name) == ["ML"]
}

test "a no-break space ends a bare address" {
  source = """
    We use machine learning (ML).
    At https://e.org/CPU\u{a0}MRI is shown.
    In doi:10.1000/GPU\u{202f}ML is shown.
    """
  expect check(source) == ["2: main text: MRI is used but never defined"]
}

// These are Unicode's spaces, and some ways to write one in HTML.
fn spaces() -> List<Text> {
  var all: List<Text> = ["&nbsp;", "&thinsp;", "&#160;", "&#x202F;"]
  for code in 0..=0x3000 {
    if Char.of(u32(code)) is some(c) and c.is_space() and c != '\n' { all.push("{c}") }
  }

  all
}

const every_space = spaces()

test "a space of any kind ends a bare address, and all before it stays hidden" {
  space = every_space[each(0..every_space.size)]
  start = each("https://x.org/", "www.x.org/", "x.org/", "doi:10.1/", "10.1000/", "arXiv:")
  path = each("CPU", "à—CPU", "?a=1&amp;CPU&GPU", "a\u{200b}CPU")
  setting = each("So @ ML", "So @ML", "---\nabstract: So @ML\n---")
  expect findings_in(setting.replace("@", start + path + space)).map(finding => finding.name)
    == ["ML"]
}
