// Which headings announce something, such as the abstract or the references.
import ./helpers { findings_in, places }
import ./samples { Style }

test "a line that's all bold is the same heading with either mark" {
  topic = each("Abstract", "References", "Keywords:", "Keywords: GPU", "METHODS", "Figure 1. ML")
  source = """
    Machine learning (ML).

    @{topic}@

    ML

    CPU

    @Next@

    ML
    """
  expect findings_in(source.replace("@", "__")) == findings_in(source.replace("@", "**"))
}

const topics: List<Text> = [
  "Abstract", "Summary", "Introduction", "Tables", "Keywords", "References", "Bibliography",
  "Abbreviations", "Funding",
]

// Each topic would change some finding here, if it were the heading.
fn places_around(heading: Str) -> List<Text> {
  front = "---\nauthor: Mary Lee\n---\n# Summary\n\nAA\n\n"
  places("{front}{heading}\n\nML\n\nTable 1. So\n\nBB")
    + places("{heading}\n\nEE\n\n# Introduction")
}

test "a heading with code or a formula among its words is an ordinary one" {
  style = each(Style.all)
  code = each("`const`", "`1`", "<code>a</code>", "$k$", "$$k$$")
  words = each("@ %", "% @", "% (@)").replace("@", code).replace("%", topics[each(0..topics.size)])

  // What's in parentheses after these two is a remark.
  if words.starts_with("Abstract (") or words.starts_with("Summary (") { return }
  expect places_around(style.heading(words)) == places_around(style.heading("So"))
}

test "attributes, commands and addresses don't spoil a topic, and nor does a formula in a remark" {
  topic = topics[each(0..topics.size)]
  markup =
    each("\{#a}", "\{.unnumbered}", "\\label\{a}", "<https://x.org>", "www.x.org", "<!-- a -->")
  expect places_around("## {topic} {markup}") == places_around("## {topic}")
  expect places_around("## Abstract ($\\le$ 250 words)") == places_around("## Abstract")
}
