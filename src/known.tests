// Known terms. The three ways to list them are tried in main.tests.
import ./helpers { check, findings_in }
import ./samples { Markup, trailing_marks }

test "a known term is never reported" {
  source = each(
    "MLs",
    "machine learning (ML)",
    "machine learning (ML), maximum likelihood (ML)",
    "![ML-2](x)",
    "RT-PCR's",
  )
  expect check(source, known: ["ML", "RT-PCR"]).is_empty()
}

test "a known term doesn't excuse its neighbor" {
  expect check("CPU-GPU TPU-CPU", known: ["CPU"]) == [
    "1: main text: GPU is used but never defined",
    "1: main text: TPU is used but never defined",
  ]
}

test "a term is never reported if it's listed just as the manuscript has it" {
  name = each("CPU", "RT-PCR", "PM2.5", "TNF-α", "CD4+/CD8")
  markup = each(Markup.plain, Markup.bold, Markup.quoted)
  marks = trailing_marks + ["", "+", ".", "’s", "\u{a0}GPU"]
  written = markup.before + name + marks[each(0..marks.size)] + markup.after
  expect findings_in("So {written} and ML", in_list(written)).map(finding => finding.name) == ["ML"]
}
