// Checks each section of a manuscript, and words what's wrong for its author.
import ./faults { Mention, Verdict }
import ./mentions { Vocabulary }
import ./sections { Section }
import ./words { Words }

pub data Finding { line: Int, section: Text, message: Text }

// Returns the findings in the order of their lines.
pub fn findings(manuscript: [Section], known: [Text]) -> List<Finding> {
  prose =
    manuscript.map(section => section.passages.map(passage => Words(passage.text, passage.line)))
  defined = prose.map(passages => passages.flat_map(mentions.defined_names))
  var vocabulary = Vocabulary {
    defined_here: Set(),
    defined_anywhere: Set.of(defined.flatten()),
    known: Set.of(known),
  }

  var found = List<Finding>()
  for index, section in manuscript {
    vocabulary.defined_here = Set.of(defined[index])
    var in_section = List<Mention>()
    for at, passage in section.passages {
      in_section += mentions.find(prose[index][at], vocabulary, passage.is_heading_in_capitals)
    }

    for verdict in faults.check_section(in_section) {
      for (line, message) in messages(verdict, vocabulary.defined_anywhere.has(verdict.name)) {
        found.push(Finding { line, section: section.title, message })
      }
    }
  }

  found.sort_by_int(finding => finding.line)
  found
}

// Returns a message for each fault, with the line to show it at.
fn messages(verdict: Verdict, is_defined_anywhere: Bool) -> List<(Int, Text)> {
  name = verdict.name
  early_uses = verdict.faults.early_uses
  definition = verdict.faults.definition else {
    problem = if is_defined_anywhere { "only defined in another section" } else { "never defined" }
    hint = if early_uses[0].is_in_parentheses {
      "; the words before it don't spell it out"
    } else {
      ""
    }

    return [(early_uses[0].line, "{name} is used but {problem}{other_lines(early_uses)}{hint}")]
  }

  var found = List<(Int, Text)>()
  if early_uses.first() is some(use) {
    found.push(
      (
        use.line,
        "{name} is used before its definition on line {definition.line}{other_lines(early_uses)}",
      )
    )
  }

  for conflict in verdict.faults.conflicts {
    found.push(
      (
        conflict.line,
        "{name} is defined as {quoted_term(conflict)}, which conflicts with {quoted_term(definition)} on line {definition.line}",
      )
    )
  }

  if verdict.faults.is_unused {
    found.push((definition.line, "{name} is defined but never used again"))
  }

  found
}

// Lists the lines of the uses that aren't on the first one's line.
fn other_lines(uses: [Mention]) -> Text {
  var lines = uses.map(use => use.line).filter(line => line != uses[0].line).sorted()
  lines.dedup()
  if lines.is_empty() { return "" }

  noun = if lines.size == 1 { "line" } else { "lines" }
  " (also on {noun} {lines.map(line => "{line}").join(", ")})"
}

fn quoted_term(definition: Mention) -> Text {
  term = definition.term else panic("a definition has a term")
  "\"{term.text}\""
}
