// What a report has to say about an abbreviation, in the terms of NOTES.md's rules 1 to 3. These
// are only for claims. `own` is all of that abbreviation's mentions in one section, in reading
// order.
import ./faults { Mention, is_first_definition, is_in_key, is_unused_entry }
import ./findings { Finding }

pub spec fn is_early_use(own: [Mention], at: Int) -> Bool {
  0 <= at < own.size and not is_in_key(own) and every i in 0..at + 1 { own[i].term is none }
}

pub spec fn is_conflict(own: [Mention], first: Int, at: Int) -> Bool {
  is_first_definition(own, first)
    and first < at < own.size
    and own[first].term is some(one)
    and own[at].term is some(other)
    and not one.agrees_with(other)
}

pub spec fn is_unused(own: [Mention], at: Int) -> Bool {
  is_first_definition(own, at)
    and not is_in_key(own)
    and every i in at + 1..own.size { own[i].term is not none }
}

pub type Fault = early_use | conflict | unused | unused_entry

pub spec fn has_fault(own: [Mention], at: Int, fault: Fault) -> Bool {
  match fault {
    :early_use => is_early_use(own, at)
    :conflict => any first in 0..at { is_conflict(own, first, at) }
    :unused => is_unused(own, at)
    :unused_entry => is_unused_entry(own, at)
  }
}

// The finding tells the author of this fault, on this line.
pub spec fn tells(finding: Finding, line: Int, fault: Fault) -> Bool {
  match finding.problem {
    :undefined(others, _, _) | :early(others, _) =>
      fault is :early_use and (finding.line == line or others.has(line))
    :conflict(_, _, _) => fault is :conflict and finding.line == line
    :unused => fault is :unused and finding.line == line
    :unused_entry => fault is :unused_entry and finding.line == line
  }
}

pub spec fn is_told(found: [Finding], section: Text, name: Text, line: Int, fault: Fault) -> Bool {
  any finding in found {
    finding.section == section and finding.name == name and tells(finding, line, fault)
  }
}

// No fault is left out.
pub spec fn tells_all(found: [Finding], section: Text, name: Text, own: [Mention]) -> Bool {
  every at in 0..own.size {
    every fault: Fault {
      if has_fault(own, at, fault) { is_told(found, section, name, own[at].line, fault) }
    }
  }
}

// The fault is real, and each line and term that the finding gives is the right one.
pub spec fn is_true_of(finding: Finding, own: [Mention]) -> Bool {
  match finding.problem {
    :undefined(others, _, _) =>
      is_early_use(own, own.size - 1) and are_early_lines(finding.line, others, own)
    :early(others, definition_line) => are_early_lines(finding.line, others, own)
      and any at in 0..own.size {
        is_first_definition(own, at) and own[at].line == definition_line
      }
    :conflict(term, first_term, first_line) => any first in 0..own.size {
      is_defined_as(own[first], first_term, first_line) and any at in 0..own.size {
        is_conflict(own, first, at) and is_defined_as(own[at], term, finding.line)
      }
    }
    :unused => any at in 0..own.size { is_unused(own, at) and own[at].line == finding.line }
    :unused_entry => any at in 0..own.size {
      is_unused_entry(own, at) and own[at].line == finding.line
    }
  }
}

pub spec fn are_early_lines(first: Int, others: [Int], own: [Mention]) -> Bool {
  is_early_use(own, 0) and own[0].line == first and every line in others {
    any at in 0..own.size { is_early_use(own, at) and own[at].line == line }
  }
}

pub spec fn is_defined_as(mention: Mention, text: Text, line: Int) -> Bool {
  mention.line == line and mention.term is some(term) and term.text == text
}
