// Checks a manuscript's sections, and words what's wrong for its author.
import ./findings { Finding }
import ./glossary { Glossary }
import ./keys
import ./mentions
import ./sections { Manuscript }
import ./terms { Term }

// Returns the findings in the order of their lines.
pub fn on(manuscript: Manuscript, known: [Text]) -> List<Finding> {
  // Nothing is added or dropped between these two steps, so their claims hold of the report.
  claim result == findings.of(
    mentions.by_section(manuscript.sections, listed_terms(manuscript), manuscript.authors, known)
  )

  // A term that the author lists as known is never reported.
  claim every finding in result { not known.has(finding.name) }

  findings.of(
    mentions.by_section(manuscript.sections, listed_terms(manuscript), manuscript.authors, known)
  )
}

fn listed_terms(manuscript: Manuscript) -> Glossary {
  var listed = Glossary()
  for passage in manuscript.abbreviation_list {
    for entry in keys.in_list(passage.text, passage.is_table) {
      listed.add(entry.name, Term(entry.term))
    }
  }

  listed
}

// Returns the report's line for a finding, without the file's name.
pub fn describe(finding: Finding) -> Text {
  claim result.starts_with("{finding.line}: {finding.section}: {finding.name} is ")

  // No line that the finding gives is left out.
  claim match finding.problem {
    :undefined(lines, _, _) => result.contains(also_on(lines))
    :early(lines, definition_line) => result.ends_with(" on line {definition_line}{also_on(lines)}")
    :conflict(_, _, first_line) => result.ends_with(" on line {first_line}")
    :unused | :unused_entry => true
  }

  problem = match finding.problem {
    :undefined(lines, is_defined_elsewhere, is_in_parentheses) => {
      reason = if is_defined_elsewhere {
        "only defined in another section"
      } else {
        "never defined"
      }

      hint = if is_in_parentheses { "; the words before it don't spell it out" } else { "" }
      "used but {reason}{also_on(lines)}{hint}"
    }
    :early(lines, definition_line) =>
      "used before its definition on line {definition_line}{also_on(lines)}"
    :conflict(term, first_term, first_line) =>
      "defined as \"{term}\", which conflicts with \"{first_term}\" on line {first_line}"
    :unused => "defined but never used again"
    :unused_entry => "in the key but never used"
  }

  "{finding.line}: {finding.section}: {finding.name} is {problem}"
}

fn also_on(lines: [Int]) -> Text {
  claim if lines.is_empty() {
    result == ""
  } else {
    result.ends_with([' '] + lines.map(line => signed_decimal(line)).join(", ") + [')'])
  }

  if lines.is_empty() { return "" }

  noun = if lines.size == 1 { "line" } else { "lines" }
  " (also on {noun} {lines.map(line => "{line}").join(", ")})"
}
