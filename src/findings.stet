// Turns each section's verdicts into findings, which say what's wrong and on which lines.
import ./faults { Mention, Verdict }

// One section's definitions and uses, in reading order.
pub data SectionMentions { title: Text, mentions: List<Mention> }

pub type Problem =
  | undefined(other_lines: List<Int>, is_defined_elsewhere: Bool, is_in_parentheses: Bool)
  | early(other_lines: List<Int>, definition_line: Int)
  | conflict(term: Text, first_term: Text, first_line: Int)
  | unused

pub data Finding { line: Int, section: Text, name: Text, problem: Problem }

// Returns the findings in the order of their lines.
pub fn of(sections: [SectionMentions]) -> List<Finding> {
  defined = defined_names(sections)
  var found = sections.flat_map(section => of_section(section, defined))
  found.sort_by_int(finding => finding.line)
  found
}

fn defined_names(sections: [SectionMentions]) -> Set<Text> {
  var names = Set<Text>()
  for section in sections {
    for mention in section.mentions {
      if mention.is_definition() { names.add(mention.name) }
    }
  }

  names
}

fn of_section(section: SectionMentions, defined: Set<Text>) -> List<Finding> {
  faults.check_section(section.mentions)
    .flat_map(verdict => of_verdict(verdict, section.title, defined.has(verdict.name)))
}

fn of_verdict(verdict: Verdict, section: Text, is_defined_anywhere: Bool) -> List<Finding> {
  name = verdict.name
  uses = verdict.faults.early_uses
  first = verdict.faults.definition else {
    problem = Problem.undefined(other_lines(uses), is_defined_anywhere, uses[0].is_in_parentheses)
    return [Finding { line: uses[0].line, section, name, problem }]
  }

  var found = List<Finding>()
  if not uses.is_empty() {
    problem = Problem.early(other_lines(uses), first.line)
    found.push(Finding { line: uses[0].line, section, name, problem })
  }

  found += verdict.faults.conflicts.map(later => {
    problem = Problem.conflict(term_of(later), term_of(first), first.line)
    Finding { line: later.line, section, name, problem }
  })

  if verdict.faults.is_unused {
    found.push(Finding { line: first.line, section, name, problem: :unused })
  }

  found
}

// Lists the lines of the uses that aren't on the first one's line.
fn other_lines(uses: [Mention]) -> List<Int> {
  var lines = uses.map(use => use.line).filter(line => line != uses[0].line).sorted()
  lines.dedup()
  lines
}

fn term_of(definition: Mention) -> Text {
  (definition.term else panic("a definition has a term")).text
}
