// The steps from a verdict's findings to the rules about the mentions that it judged.
part of findings

spec fn covers(found: [Finding], section: Text, verdict: Verdict) -> Bool {
  (every use in verdict.faults.early_uses {
    rules.is_told(found, section, verdict.name, use.line, :early_use)
  })
    and (every later in verdict.faults.conflicts {
      rules.is_told(found, section, verdict.name, later.line, :conflict)
    })
    and (if verdict.faults.unused_entry is some(entry) {
      rules.is_told(found, section, verdict.name, entry.line, :unused_entry)
    })
    and if verdict.faults.is_unused and verdict.faults.definition is some(first) {
      rules.is_told(found, section, verdict.name, first.line, :unused)
    }
}

spec fn are_lines_of(first: Int, others: [Int], uses: [Mention]) -> Bool {
  uses.size > 0 and uses[0].line == first and every line in others {
    any use in uses { use.line == line }
  }
}

spec fn comes_from(finding: Finding, found: Faults) -> Bool {
  match finding.problem {
    :undefined(others, _, _) =>
      found.definition is none and are_lines_of(finding.line, others, found.early_uses)
    :early(others, line) => found.definition is some(first)
      and first.line == line
      and are_lines_of(finding.line, others, found.early_uses)
    :conflict(term, first_term, line) => found.definition is some(first)
      and rules.is_defined_as(first, first_term, line)
      and any later in found.conflicts { rules.is_defined_as(later, term, finding.line) }
    :unused => found.is_unused and found.definition is some(first) and first.line == finding.line
    :unused_entry => found.unused_entry is some(entry) and entry.line == finding.line
  }
}
