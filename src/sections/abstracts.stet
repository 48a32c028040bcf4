// Finds the abstract, or the summary that stands in for it.
import unicode
import ../parts { Part }
import ./placement { Placed }

// Moves the abstract's parts out of the main text. If a heading "Summary" stands in for a missing
// abstract, returns its index.
pub fn place(edit all: [Placed]) -> Int? {
  divide(edit all, stand_in: none)
  introduction = try all.find_where(placed => placed.part.is_heading_of(:introduction))
  summary = try all[..introduction].find_where(placed => placed.part.is_heading_of(:summary))
  if has_abstract(all, stand_in: none) { return none }

  divide(edit all, stand_in: summary)
  summary
}

// A heading or a label with no words under it isn't an abstract.
pub fn has_abstract(all: [Placed], stand_in: Int?) -> Bool {
  claim if result {
    any placed in all { placed.home is :abstract }
  }

  for at, placed in all {
    part = placed.part
    is_marker = part.kind is :abstract_label or part.is_heading_of(:abstract) or at == stand_in
    if placed.home is :abstract and not is_marker and part.text.char_list().any(unicode.is_letter) {
      return true
    }
  }

  false
}

// Divides all the parts between the abstract and the main text.
fn divide(edit all: [Placed], stand_in: Int?) {
  var at = 0
  while at < all.size {
    is_abstract = all[at].part.topic is :abstract or at == stand_in
    size = match all[at].part.kind {
      :heading(level) if is_abstract => abstract_size(all[at + 1..], level)
      :abstract_label if all.get(at + 1)?.part.kind is some(:paragraph) => 1
      else => 0
    }

    // A list of legends is no part of the abstract, even if its heading is lower.
    begins_in_list = all[at].is_in_legend_list
    for edit placed in all[at..=at + size] {
      is_in_later_list = placed.is_in_legend_list and not begins_in_list
      placed.home = if is_abstract and not is_in_later_list { :abstract } else { :main }
    }

    at += 1 + size
  }
}

// Returns how many of the parts after its heading are in the abstract. It may have subheadings.
fn abstract_size(rest: [Placed], level: Int) -> Size {
  // Under "# Abstract", the paper's headings may all be lower. Then the first of them ends it, or
  // if it begins with a subheading, the first that's higher than that.
  (start, inner_level) = match rest.first()?.part.kind {
    // No heading is lower than a bold line, so the subheadings under one are bold too.
    some(:heading(sublevel)) if sublevel > level or sublevel == parts.bold_heading_level =>
      (1, sublevel - 1)
    else => (0, parts.bold_heading_level)
  }

  body = rest[start..]
  size = body.find_where(placed => ends_abstract(placed.part, min(level, inner_level)))
    else body.find_where(placed => ends_abstract(placed.part, inner_level))
    else body.size
  start + size
}

// Accepts a rule, the introduction's heading, and any heading of this level or higher.
fn ends_abstract(part: Part, level: Int) -> Bool {
  part.kind is :rule
    or part.kind is :heading(other) and (other <= level or part.topic is :introduction)
}
