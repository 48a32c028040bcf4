// Turns each section's verdicts into findings, which say what's wrong and on which lines.
part proofs/findings

import ./faults { Faults, Mention, Verdict }
import ./rules

// One section's definitions and uses, in reading order.
pub data SectionMentions { title: Text, mentions: List<Mention> }

pub spec fn SectionMentions.named(self, name: Text) -> [Mention] {
  @mentions.filter(mention => mention.name == name)
}

pub type Problem =
  | undefined(other_lines: List<Int>, is_defined_elsewhere: Bool, is_in_parentheses: Bool)
  | early(other_lines: List<Int>, definition_line: Int)
  | conflict(term: Text, first_term: Text, first_line: Int)
  | unused
  | unused_entry

pub data Finding { line: Int, section: Text, name: Text, problem: Problem }

// Returns the findings in the order of their lines.
pub fn of(sections: [SectionMentions]) -> List<Finding> {
  // Each fault of a section is reported, whatever the other sections hold.
  claim every section in sections {
    every mention in section.mentions {
      rules.tells_all(result, section.title, mention.name, section.named(mention.name))
    }
  }

  // Each finding is true of its own section, read alone.
  claim every finding in result {
    any section in sections {
      section.title == finding.section and rules.is_true_of(finding, section.named(finding.name))
    }
  }

  // A name in a caption's key is never called undefined, early or unused there, in any order.
  claim every finding in result {
    finding.problem is :conflict(_, _, _) | :unused_entry or any section in sections {
      section.title == finding.section
        and every mention in section.named(finding.name) { not mention.is_entry() }
    }
  }

  // Other sections only decide whether it says "never defined".
  claim every finding in result {
    if finding.problem is :undefined(_, is_defined_elsewhere, _) {
      is_defined_elsewhere == is_defined_in(sections, finding.name)
    }
  }

  claim every i in 1..result.size { result[i - 1].line <= result[i].line }

  defined = defined_names(sections)
  var found = sections.flat_map(section => of_section(section, defined))
  spec unsorted = found
  found.sort_by_int(finding => finding.line)
  prove every section in sections {
    every finding in of_section(section, defined) { unsorted.has(finding) }
  }

  found
}

spec fn is_defined_in(sections: [SectionMentions], name: Text) -> Bool {
  any section in sections {
    any mention in section.mentions { mention.name == name and mention.term is not none }
  }
}

fn defined_names(sections: [SectionMentions]) -> Set<Text> {
  claim every name: Text { result.has(name) == is_defined_in(sections, name) }

  var names = Set<Text>()
  for section in sections {
    for mention in section.mentions {
      if mention.is_definition() { names.add(mention.name) }
    }
  }

  names
}

fn of_section(section: SectionMentions, defined: Set<Text>) -> List<Finding> {
  claim every mention in section.mentions {
    rules.tells_all(result, section.title, mention.name, section.named(mention.name))
  }

  claim every finding in result {
    section.title == finding.section and rules.is_true_of(finding, section.named(finding.name))
  }

  claim every finding in result {
    if finding.problem is :undefined(_, is_defined, _) { is_defined == defined.has(finding.name) }
  }

  verdicts = faults.check_section(section.mentions)
  found =
    verdicts.flat_map(verdict => of_verdict(verdict, section.title, defined.has(verdict.name)))
  prove every verdict in verdicts { covers(found, section.title, verdict) }

  found
}

fn of_verdict(verdict: Verdict, section: Text, is_defined_anywhere: Bool) -> List<Finding> {
  proved require verdict.faults.definition is not none
    or verdict.faults.conflicts.is_empty() and verdict.faults.unused_entry is none

  claim covers(result, section, verdict)
  claim every finding in result {
    finding.section == section
      and finding.name == verdict.name
      and comes_from(finding, verdict.faults)
  }

  claim every finding in result {
    if finding.problem is :undefined(_, is_defined, _) { is_defined == is_defined_anywhere }
  }

  name = verdict.name
  uses = verdict.faults.early_uses
  first = verdict.faults.definition else {
    problem = Problem.undefined(other_lines(uses), is_defined_anywhere, uses[0].is_in_parentheses)
    return [Finding { line: uses[0].line, section, name, problem }]
  }

  var found = List<Finding>()
  if not uses.is_empty() {
    problem = Problem.early(other_lines(uses), first.line)
    found.push(Finding { line: uses[0].line, section, name, problem })
  }

  found += verdict.faults.conflicts.map(later => {
    problem = Problem.conflict(term_of(later), term_of(first), first.line)
    Finding { line: later.line, section, name, problem }
  })

  if verdict.faults.is_unused {
    found.push(Finding { line: first.line, section, name, problem: :unused })
  }

  if verdict.faults.unused_entry is some(entry) {
    found.push(Finding { line: entry.line, section, name, problem: :unused_entry })
  }

  found
}

// Lists the lines of the uses that aren't on the first one's line.
fn other_lines(uses: [Mention]) -> List<Int> {
  claim every use in uses { use.line == uses[0].line or result.has(use.line) }
  claim every line in result { line != uses[0].line and uses.any(use => use.line == line) }
  claim every i in 1..result.size { result[i - 1] < result[i] }

  var lines = uses.map(use => use.line).filter(line => line != uses[0].line).sorted()
  lines.dedup()
  lines
}

fn term_of(definition: Mention) -> Text {
  (definition.term else panic("a definition has a term")).text
}
