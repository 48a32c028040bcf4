// Divides a manuscript into the sections that are read on their own.
import unicode
import ./authors { Authors }
import ./blocks { Block }
import ./labels { Exhibit, Title }
import ./parts { Part }

// A run of prose, whose text has a line break wherever the manuscript does.
pub data Passage {
  line: Int,
  text: Text,
  is_heading_in_capitals: Bool,
  is_caption: Bool,
  is_table: Bool,
  statement_lines: Set<Int>,  // These are in an author statement.
}

pub data Section { title: Text, is_caption: Bool, passages: List<Passage> }

pub data Manuscript {
  sections: List<Section>,
  abbreviation_list: List<Passage>,  // This is in no section.
  is_abstract_missing: Bool,         // A text with no heading isn't expected to have one.
  authors: Authors,
}

// The section that a part belongs to. A caption is known by the index of the part that begins it.
type Home = main | abstract | caption(Int) | unchecked

pub fn split(document: [Block]) -> Manuscript {
  // With a heading, either a section is the abstract or that's said to be missing.
  claim if document.flat_map(parts.of_block).any(part => part.kind is :heading(_)) {
    result.is_abstract_missing or result.sections.any(section => section.title == "abstract")
  }

  var all = document.flat_map(parts.of_block)
  has_heading = all.any(part => part.kind is :heading(_))
  mark_legend_lists(edit all)
  mark_keys(edit all)
  if summary_as_abstract(all) is some(at) { all[at].title = :abstract }

  var homes = main_or_abstract(all)
  place_lists(all, edit homes)
  place_captions(all, edit homes)
  join_html_captions(all, edit homes)
  place_exhibits(all, edit homes, :figure)
  place_exhibits(all, edit homes, :table)
  place_keys(all, edit homes)
  mark_statements(edit all, homes)

  Manuscript {
    sections: gather(all, homes).values().map(in_reading_order),
    abbreviation_list: abbreviation_list(all, homes),
    is_abstract_missing: has_heading and not has_abstract(all, homes),
    authors: Authors { initials: authors.initials_in_document(document) },
  }
}

// Puts each part in its home's section.
fn gather(all: [Part], homes: [Home]) -> Map<Home, Section> {
  require all.size == homes.size

  // No part is lost, and a section has no text but that of its own parts.
  claim has_parts(result, all, homes, homes.size)
  claim has_only_parts(result, all, homes, homes.size)
  claim if result.get(:abstract) is some(section) { section.title == "abstract" }

  captions = caption_texts(all, homes)
  var sections = Map<Home, Section>()
  for at, home in homes {
    invariant has_parts(sections, all, homes, at)

    title = match home {
      :main => "main text"
      :abstract => "abstract"
      :caption(first) => caption_title(all[first])
      :unchecked => continue
    }

    empty = Section { title, is_caption: home is :caption(_), passages: [] }
    edit passages = sections.get_or_insert(home, empty).passages
    passages.push(passage_of(all[at], is_caption: captions.has(at)))
  }

  sections
}

spec fn has_parts(sections: Map<Home, Section>, all: [Part], homes: [Home], count: Int) -> Bool {
  count <= all.size == homes.size and every at in 0..count {
    homes[at] is :unchecked
      or sections.get(homes[at]) is some(section)
        and any passage in section.passages { is_passage_of(passage, all[at]) }
  }
}

spec fn has_only_parts(
  sections: Map<Home, Section>,
  all: [Part],
  homes: [Home],
  count: Int,
) -> Bool {
  count <= all.size == homes.size and every home, section in sections {
    home is not :unchecked and every passage in section.passages {
      any at in 0..count { homes[at] == home and is_passage_of(passage, all[at]) }
    }
  }
}

spec fn is_passage_of(passage: Passage, part: Part) -> Bool {
  passage.line == part.line and passage.text == part.text
}

// A caption is read first, even if it's printed under its table.
fn in_reading_order(section: Section) -> Section {
  claim result.title == section.title
  claim every passage: Passage {
    result.passages.has(passage) == section.passages.has(passage)
  }

  Section {
    title: section.title,
    is_caption: section.is_caption,
    passages: section.passages.sorted_by(passage => not passage.is_caption),
  }
}

// Finds the part that begins each caption, and the paragraphs of a legend or a key that directly
// continue it.
fn caption_texts(all: [Part], homes: [Home]) -> Set<Int> {
  enclosed = pictures_inside_captions(all, homes)
  var found = Set<Int>(), is_continued = false
  for at, part in all {
    if enclosed.has(at) { continue }
    is_legend_text = (part.is_in_legend_list or part.is_key)
      and part.kind is :paragraph
      and homes[at] is :caption(_)
    is_continued = homes[at] == :caption(at) or is_continued and is_legend_text
    if is_continued { found.add(at) }
  }

  found
}

fn passage_of(part: Part, is_caption: Bool) -> Passage {
  // A legend's bold first sentence is read the same, whether or not the rest shares its paragraph.
  is_sentence = part.is_in_legend_list
    and part.kind == :heading(parts.bold_heading_level)
    and part.label is not none
    and labels.ends_with_full_stop(part.text)
  is_heading = part.kind is :heading(_) | :abstract_label and not is_sentence
  is_heading_in_capitals = is_heading and not part.text.char_list().any(unicode.is_lower)
  Passage {
    line: part.line,
    text: part.text,
    is_heading_in_capitals,
    is_caption,
    is_table: part.kind is :table,
    statement_lines: Set.of(part.statement_lines),
  }
}

fn caption_title(caption: Part) -> Text {
  if caption.label is some(label) and label.is_numbered {
    label.text
  } else {
    "caption on line {caption.line}"
  }
}

// A list of legends runs from its heading to the next one that isn't a caption.
fn mark_legend_lists(edit all: [Part]) {
  var is_in_list = false
  for edit part in all {
    if part.kind is :heading(_) and part.label is none { is_in_list = part.title is :legends }
    part.is_in_legend_list = is_in_list
  }
}

fn mark_keys(edit all: [Part]) {
  for at in 1..all.size {
    is_in_place = all[at - 1].kind is :table | :picture or caption_of(all, at - 1) is not none
    all[at].is_key = is_in_place and caption_of(all, at) is none and all[at].holds_key()
  }
}

// Finds the heading "Summary" that stands in for a missing abstract.
fn summary_as_abstract(all: [Part]) -> Int? {
  introduction = try all.find_where(part => part.is_heading_of(:introduction))
  summary = try all[..introduction].find_where(part => part.is_heading_of(:summary))
  if has_abstract(all, main_or_abstract(all)) { none } else { summary }
}

// A heading or a label with no words under it isn't an abstract.
fn has_abstract(all: [Part], homes: [Home]) -> Bool {
  for at, part in all {
    is_title = part.kind is :abstract_label or part.is_heading_of(:abstract)
    if homes[at] is :abstract and not is_title and part.text.char_list().any(unicode.is_letter) {
      return true
    }
  }

  false
}

fn main_or_abstract(all: [Part]) -> List<Home> {
  var homes = List<Home>()
  while homes.size < all.size {
    at = homes.size
    (home, size) = match (all[at].title, all[at].kind) {
      (:abstract, :heading(level)) => (Home.abstract, abstract_size(all[at + 1..], level))
      (:abstract, :abstract_label) if all.get(at + 1)?.kind is some(:paragraph) =>
        (Home.abstract, 1)
      (:abstract, _) => (Home.abstract, 0)
      else => (Home.main, 0)
    }

    // A list of legends is no part of the abstract, even if its heading is lower.
    for part in all[at..=at + size] {
      homes.push(
        if part.is_in_legend_list and not all[at].is_in_legend_list { :main } else { home }
      )
    }
  }

  homes
}

// Takes lists such as the references out of whichever section they stand in.
fn place_lists(all: [Part], edit homes: [Home]) {
  var is_under_list_heading = false
  for at, part in all {
    is_list = part.title is :keywords | :references | :abbreviations
    if part.kind is :heading(_) | :rule { is_under_list_heading = is_list }

    // Footnotes are often kept at the end, under the references.
    if (is_list or is_under_list_heading) and part.kind is not :footnote { homes[at] = :unchecked }
  }
}

// Returns what's under a heading or a label "Abbreviations", unless some section has taken it.
fn abbreviation_list(all: [Part], homes: [Home]) -> List<Passage> {
  var found = List<Passage>(), heading = Title.other
  for at, part in all {
    if part.kind is :heading(_) | :rule { heading = part.title }
    if homes[at] is :unchecked and (heading is :abbreviations or part.title is :abbreviations) {
      found.push(passage_of(part, is_caption: false))
    }
  }

  found
}

// Finds the lines of the author statements, which stay in the sections where they stand.
fn mark_statements(edit all: [Part], homes: [Home]) {
  var heading = Title.other
  for at, edit part in all {
    is_in_caption = homes[at] is :caption(_)
    if part.kind is :heading(_) | :rule { heading = part.title }
    if heading is :statement and not is_in_caption and part.kind is not :heading(_) | :footnote {
      for line in part.line..=part.last_line() { part.statement_lines.push(line) }
    } else {
      // A legend's sentence means the same whether or not it begins a paragraph, and a key's
      // entries always define their names.
      lines = part.labeled_statement_lines()
      if lines.is_empty() or is_in_caption and (part.is_in_legend_list or part.holds_key()) {
        continue
      }

      part.statement_lines = lines
    }
  }
}

// Returns how many of the parts after its heading are in the abstract. It may have subheadings.
fn abstract_size(rest: [Part], level: Int) -> Size {
  // Under "# Abstract", the paper's headings may all be lower. Then the first of them ends it, or
  // if it begins with a subheading, the first that's higher than that.
  (start, inner_level) = match rest.first()?.kind {
    // No heading is lower than a bold line, so the subheadings under one are bold too.
    some(:heading(sublevel)) if sublevel > level or sublevel == parts.bold_heading_level =>
      (1, sublevel - 1)
    else => (0, parts.bold_heading_level)
  }

  body = rest[start..]
  size = body.find_where(part => ends_abstract(part, min(level, inner_level)))
    else body.find_where(part => ends_abstract(part, inner_level))
    else body.size
  start + size
}

// Accepts a rule, the introduction's heading, and any heading of this level or higher.
fn ends_abstract(part: Part, level: Int) -> Bool {
  part.kind is :rule
    or part.kind is :heading(other) and (other <= level or part.title is :introduction)
}

// Gives each caption a section, wherever it stands, along with whatever it takes from under it.
fn place_captions(all: [Part], edit homes: [Home]) {
  var open: Int? = none, html_start = all.size
  for at, part in all {
    is_caption = caption_of(all, at) is not none
    is_own = open is some(first) and is_own_picture(all[first], part)
    if is_caption and not is_own or part.kind is :heading(_) | :rule {
      open = if is_caption and runs_on(part) { at } else { none }
    }

    // A legend keeps a paragraph that begins "Abbreviations:", as it would keep that sentence.
    left_out: Home = if part.is_in_legend_list { :abstract } else { :unchecked }
    if open is some(first)
        and part.kind is not :footnote
        and (homes[at] != left_out or left_out is :unchecked and part.holds_key()) {
      homes[at] = :caption(first)
    } else if is_caption or part.kind is :picture {
      homes[at] = :caption(at)
    }

    // A legend in HTML ends at its closing tag.
    if part.extent is :start { html_start = at }
    if part.extent is :end
        and part.is_in_legend_list
        and open is some(first)
        and first > html_start {
      open = none
    }
  }
}

// Returns whether a caption takes what's under it.
fn runs_on(caption: Part) -> Bool {
  caption.kind is :heading(level) and level < parts.bold_heading_level
    or caption.is_in_legend_list and caption.kind is not :picture
}

// A picture that repeats a legend's label doesn't begin the next caption.
fn is_own_picture(caption: Part, part: Part) -> Bool {
  part.is_in_legend_list and part.kind is :picture and part.label == caption.label
}

// Makes one section of all the parts from an HTML caption's start to its end.
fn join_html_captions(all: [Part], edit homes: [Home]) {
  var open: Int? = none
  for at, part in all {
    if part.extent is :start { open = at }
    if part.extent is :end and open is some(start) {
      first = start + (all[start..=at].find_where(inner => not inner.is_blank()) else 0)
      for inner in start..=at {
        if homes[inner] is not :unchecked or all[inner].holds_key() {
          homes[inner] = :caption(first)
        }
      }

      open = none
    }
  }
}

// Returns what this part is a caption of, if it's marked as one.
fn caption_of(all: [Part], at: Int) -> Exhibit? {
  if all[at].label is some(label) { return label.exhibit }

  // Pandoc's table captions begin with a bare colon.
  is_by_table = [at - 1, at + 1].any(other => all.get(other)?.kind is some(:table))
  if is_by_table and all[at].kind is :paragraph and all[at].text.starts_with(": ") {
    :table
  } else {
    none
  }
}

// Tables or pictures that follow one another, with any caption that's next to them on each side.
data Run { above: Int?, exhibits: List<Int>, below: Int? }

// Moves each run into the caption above it if that has none yet, or else into the one below. That
// pairs them correctly whichever side an author puts captions on.
fn place_exhibits(all: [Part], edit homes: [Home], exhibit: Exhibit) {
  runs = runs_of(all, homes, exhibit)
  enclosed = pictures_inside_captions(all, homes)
  with_own = captions_with_own_below(runs)
  var taken = Set<Int>()
  for at, run in runs {
    exhibits = run.exhibits
    var placed = 0
    if run.above is some(above) and not taken.has(above) {
      while placed < exhibits.size and can_take(all[above], all[exhibits[placed]]) {
        homes[exhibits[placed]] = :caption(above)
        placed += 1
      }
    }

    below = run.below else continue
    last = exhibits[exhibits.size - 1]
    is_past_key = all[last..below].any(part => part.is_key)
    if is_past_key and with_own.has(below) { continue }

    // The last of several goes to a caption that would otherwise have none. But a key stays with
    // tables that directly follow one another.
    if placed == exhibits.size and placed > 1 {
      is_served = runs.get(at + 1) is some(next)
        and next.above == below
        and can_take(all[below], all[next.exhibits[0]])
      if not is_served and not (is_past_key and all[last - 1].kind == all[last].kind) {
        placed -= 1
      }
    }

    for other in reverse exhibits[placed..] {
      if enclosed.has(other) or not can_take(all[below], all[other]) { break }
      homes[other] = :caption(below)
      taken.add(below)
    }
  }
}

fn runs_of(all: [Part], homes: [Home], exhibit: Exhibit) -> List<Run> {
  kind: parts.Kind = match exhibit {
    :figure => :picture
    :table => :table
  }

  // The pictures in a table's cells don't come between it and its caption, and nor do the tags
  // around an HTML caption's paragraphs, the paragraphs that continue a legend, or a key.
  var order = List<Int>()
  for at, part in all {
    is_only_a_tag = part.extent is not :whole and part.is_blank()
    continues_legend = (part.is_in_legend_list or part.is_key)
      and part.kind is :paragraph
      and order.last() is some(last)
      and homes[at] == :caption(last)
    is_unplaced_key = part.is_key and homes[at] is not :caption(_)
    if is_only_a_tag or continues_legend or is_unplaced_key { continue }
    if exhibit is :figure or part.kind is not :picture { order.push(at) }
  }

  var runs = List<Run>()
  for position, at in order {
    if all[at].kind != kind or all[at].extent is not :whole { continue }
    above = if_caption_of(exhibit, all, legend_over(all, homes, at) else order.get(position - 1))
    below = if_caption_of(exhibit, all, order.get(position + 1))
    if edit runs.last() is some(run)
        and run.exhibits.last() is some(previous)
        and not are_parted(all, homes, previous, at) {
      run.exhibits.push(at)
      run.below = below
    } else {
      runs.push(Run { above, exhibits: [at], below })
    }
  }

  runs
}

fn if_caption_of(exhibit: Exhibit, all: [Part], at: Int?) -> Int? {
  if caption_of(all, try at) == exhibit { at } else { none }
}

// Finds the caption that has taken this part along with all else that's under it.
fn legend_over(all: [Part], homes: [Home], at: Int) -> Int? {
  if homes[at] is :caption(first) and runs_on(all[first]) { first } else { none }
}

// A key doesn't part two tables or pictures, and nor does a picture in a cell. In a legend, only
// what would end it does.
fn are_parted(all: [Part], homes: [Home], first: Int, second: Int) -> Bool {
  is_in_legend = all[first].is_in_legend_list or legend_over(all, homes, first) is not none
  last_line = all[first].last_line()
  for at in first + 1..second {
    part = all[at]
    if part.is_key or part.kind is :picture and part.line <= last_line { continue }
    ends_legend = part.kind is :heading(_) | :rule
      or part.extent is not :whole
      or caption_of(all, at) is not none
    if ends_legend or not is_in_legend { return true }
  }

  false
}

// Finds the captions that have a run under them which the next caption doesn't need. Past its key,
// a run doesn't go to one of these.
fn captions_with_own_below(runs: [Run]) -> Set<Int> {
  var found = Set<Int>()
  for run in reverse runs {
    is_needed = run.below is some(next) and not found.has(next)
    if run.above is some(caption) and not is_needed { found.add(caption) }
  }

  found
}

// Moves each key into the caption that it follows, or whose table or picture it follows.
fn place_keys(all: [Part], edit homes: [Home]) {
  var above = Home.main, last_line = 0
  for at, part in all {
    // A picture doesn't come between them if it's inside what's above, or is a caption of no words.
    is_passed_over = part.kind is :picture
      and part.label is none
      and (part.line <= last_line or part.is_blank() and homes[at] == :caption(at))
    if is_passed_over { continue }

    if part.is_key and above is :caption(_) { homes[at] = above }
    above = if part.is_key { :main } else { homes[at] }
    last_line = part.last_line()
  }
}

// Finds the pictures that stand among a caption's sentences. Each is listed after its paragraph,
// but isn't next to the caption below.
fn pictures_inside_captions(all: [Part], homes: [Home]) -> Set<Int> {
  var found = Set<Int>(), last_stop_line = 0
  for at, part in all {
    if homes[at] is not :caption(_) { continue }
    if part.kind is :picture and part.line <= last_stop_line { found.add(at) }
    if part.kind is :paragraph and part.text.cut_last('.') is (before, some(_)) {
      last_stop_line = part.line + before.count("\n")
    }
  }

  found
}

// A picture that has a label stays apart from a caption with a different one.
fn can_take(caption: Part, exhibit: Part) -> Bool {
  caption.kind is not :picture and (exhibit.label is none or exhibit.label == caption.label)
}
