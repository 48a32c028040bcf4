// Divides a manuscript into the sections that are read on their own.
import unicode
import ./authors { Authors }
import ./blocks { Block }
import ./labels { Exhibit, Title }
import ./parts { Part }
import ./sections/placement { Home, Placed }
import ./sections/statements

// A run of prose, whose text has a line break wherever the manuscript does.
pub data Passage {
  line: Int,
  text: Text,
  is_heading_in_capitals: Bool,
  is_caption: Bool,
  is_table: Bool,
  statement_lines: Set<Int>,  // These are in an author statement.
}

pub data Section { title: Text, is_caption: Bool, passages: List<Passage> }

pub data Manuscript {
  sections: List<Section>,
  abbreviation_list: List<Passage>,  // This is in no section.
  is_abstract_missing: Bool,         // A text with no heading isn't expected to have one.
  authors: Authors,
}

pub fn split(document: [Block]) -> Manuscript {
  // With a heading, either a section is the abstract or that's said to be missing.
  claim if document.flat_map(parts.of_block).any(part => part.kind is :heading(_)) {
    result.is_abstract_missing or result.sections.any(section => section.title == "abstract")
  }

  found = document.flat_map(parts.of_block)
  has_heading = found.any(part => part.kind is :heading(_))
  var all = placement.in_main_text(found)
  stand_in = place_abstracts(edit all)
  place_lists(edit all)
  place_captions(edit all)
  join_html_captions(edit all)
  place_exhibits(edit all, :figure)
  place_exhibits(edit all, :table)
  place_keys(edit all)

  Manuscript {
    sections: gather(all).values().map(in_reading_order),
    abbreviation_list: abbreviation_list(all),
    is_abstract_missing: has_heading and not has_abstract(all, stand_in),
    authors: Authors { initials: authors.initials_in_document(document) },
  }
}

// Puts each part in its home's section.
fn gather(all: [Placed]) -> Map<Home, Section> {
  // No part is lost, and a section has no text but that of its own parts.
  claim has_parts(result, all, all.size)
  claim has_only_parts(result, all, all.size)
  claim if result.get(:abstract) is some(section) { section.title == "abstract" }

  captions = caption_texts(all)
  var sections = Map<Home, Section>()
  for at, placed in all {
    invariant has_parts(sections, all, at)

    title = match placed.home {
      :main => "main text"
      :abstract => "abstract"
      :caption(first) => caption_title(all[first].part)
      :unchecked => continue
    }

    empty = Section { title, is_caption: placed.home is :caption(_), passages: [] }
    edit passages = sections.get_or_insert(placed.home, empty).passages
    passages.push(passage_of(placed, is_caption: captions.has(at)))
  }

  sections
}

spec fn has_parts(sections: Map<Home, Section>, all: [Placed], count: Int) -> Bool {
  count <= all.size and every at in 0..count {
    all[at].home is :unchecked
      or sections.get(all[at].home) is some(section)
        and any passage in section.passages { is_passage_of(passage, all[at].part) }
  }
}

spec fn has_only_parts(sections: Map<Home, Section>, all: [Placed], count: Int) -> Bool {
  count <= all.size and every home, section in sections {
    home is not :unchecked and every passage in section.passages {
      any at in 0..count {
        all[at].home == home and is_passage_of(passage, all[at].part)
      }
    }
  }
}

spec fn is_passage_of(passage: Passage, part: Part) -> Bool {
  passage.line == part.line and passage.text == part.text
}

// A caption is read first, even if it's printed under its table.
fn in_reading_order(section: Section) -> Section {
  claim result.title == section.title
  claim every passage: Passage {
    result.passages.has(passage) == section.passages.has(passage)
  }

  Section {
    title: section.title,
    is_caption: section.is_caption,
    passages: section.passages.sorted_by(passage => not passage.is_caption),
  }
}

// Finds the part that begins each caption, and the paragraphs of a legend or a key that directly
// continue it.
fn caption_texts(all: [Placed]) -> Set<Int> {
  enclosed = pictures_inside_captions(all)
  var found = Set<Int>(), is_continued = false
  for at, placed in all {
    if enclosed.has(at) { continue }
    is_legend_text = (placed.is_in_legend_list or placed.is_key)
      and placed.part.kind is :paragraph
      and placed.home is :caption(_)
    is_continued = placed.home == :caption(at) or is_continued and is_legend_text
    if is_continued { found.add(at) }
  }

  found
}

fn passage_of(placed: Placed, is_caption: Bool) -> Passage {
  part = placed.part

  // A legend's bold first sentence is read the same, whether or not the rest shares its paragraph.
  is_sentence = placed.is_in_legend_list
    and part.kind == :heading(parts.bold_heading_level)
    and part.label is not none
    and labels.ends_with_full_stop(part.text)
  is_heading = part.kind is :heading(_) | :abstract_label and not is_sentence
  is_heading_in_capitals = is_heading and not part.text.char_list().any(unicode.is_lower)
  Passage {
    line: part.line,
    text: part.text,
    is_heading_in_capitals,
    is_caption,
    is_table: part.kind is :table,
    statement_lines: statements.lines_in(placed),
  }
}

fn caption_title(caption: Part) -> Text {
  if caption.label is some(label) and label.is_numbered {
    label.text
  } else {
    "caption on line {caption.line}"
  }
}

// Returns the index of the heading "Summary" that stands in for a missing abstract, if one does.
fn place_abstracts(edit all: [Placed]) -> Int? {
  place_under_titles(edit all, stand_in: none)
  introduction = try all.find_where(placed => placed.part.is_heading_of(:introduction))
  summary = try all[..introduction].find_where(placed => placed.part.is_heading_of(:summary))
  if has_abstract(all, stand_in: none) { return none }

  place_under_titles(edit all, stand_in: summary)
  summary
}

// A heading or a label with no words under it isn't an abstract.
fn has_abstract(all: [Placed], stand_in: Int?) -> Bool {
  for at, placed in all {
    part = placed.part
    is_title = part.kind is :abstract_label or part.is_heading_of(:abstract) or at == stand_in
    if placed.home is :abstract and not is_title and part.text.char_list().any(unicode.is_letter) {
      return true
    }
  }

  false
}

// Divides all the parts between the abstract and the main text.
fn place_under_titles(edit all: [Placed], stand_in: Int?) {
  var at = 0
  while at < all.size {
    is_abstract = all[at].part.title is :abstract or at == stand_in
    size = match all[at].part.kind {
      :heading(level) if is_abstract => abstract_size(all[at + 1..], level)
      :abstract_label if all.get(at + 1)?.part.kind is some(:paragraph) => 1
      else => 0
    }

    // A list of legends is no part of the abstract, even if its heading is lower.
    begins_in_list = all[at].is_in_legend_list
    for edit placed in all[at..=at + size] {
      is_in_later_list = placed.is_in_legend_list and not begins_in_list
      placed.home = if is_abstract and not is_in_later_list { :abstract } else { :main }
    }

    at += 1 + size
  }
}

// Takes lists such as the references out of whichever section they stand in.
fn place_lists(edit all: [Placed]) {
  for edit placed in all {
    is_in_list = is_list(placed.heading) or is_list(placed.part.title)

    // Footnotes are often kept at the end, under the references.
    if is_in_list and placed.part.kind is not :footnote { placed.home = :unchecked }
  }
}

fn is_list(title: Title) -> Bool { title is :keywords | :references | :abbreviations }

// Returns what's under a heading or a label "Abbreviations", unless some section has taken it.
fn abbreviation_list(all: [Placed]) -> List<Passage> {
  all.filter_map(placed => {
    is_listed = placed.heading is :abbreviations or placed.part.title is :abbreviations
    if is_listed and placed.home is :unchecked {
      passage_of(placed, is_caption: false)
    } else {
      none
    }
  })
}

// Returns how many of the parts after its heading are in the abstract. It may have subheadings.
fn abstract_size(rest: [Placed], level: Int) -> Size {
  // Under "# Abstract", the paper's headings may all be lower. Then the first of them ends it, or
  // if it begins with a subheading, the first that's higher than that.
  (start, inner_level) = match rest.first()?.part.kind {
    // No heading is lower than a bold line, so the subheadings under one are bold too.
    some(:heading(sublevel)) if sublevel > level or sublevel == parts.bold_heading_level =>
      (1, sublevel - 1)
    else => (0, parts.bold_heading_level)
  }

  body = rest[start..]
  size = body.find_where(placed => ends_abstract(placed.part, min(level, inner_level)))
    else body.find_where(placed => ends_abstract(placed.part, inner_level))
    else body.size
  start + size
}

// Accepts a rule, the introduction's heading, and any heading of this level or higher.
fn ends_abstract(part: Part, level: Int) -> Bool {
  part.kind is :rule
    or part.kind is :heading(other) and (other <= level or part.title is :introduction)
}

// Gives each caption a section, wherever it stands, along with whatever it takes from under it.
fn place_captions(edit all: [Placed]) {
  var open: Int? = none, html_start = all.size
  for at in 0..all.size {
    placed = all[at]
    part = placed.part
    is_caption = placed.caption_of is not none
    is_own = open is some(first) and is_own_picture(all[first], placed)
    if is_caption and not is_own or part.kind is :heading(_) | :rule {
      open = if is_caption and runs_on(placed) { at } else { none }
    }

    // A legend keeps a paragraph that begins "Abbreviations:", as it would keep that sentence.
    left_out: Home = if placed.is_in_legend_list { :abstract } else { :unchecked }
    if open is some(first)
        and part.kind is not :footnote
        and (placed.home != left_out or left_out is :unchecked and part.holds_key()) {
      all[at].home = :caption(first)
    } else if is_caption or part.kind is :picture {
      all[at].home = :caption(at)
    }

    // A legend in HTML ends at its closing tag.
    if all[at].part.extent is :start { html_start = at }
    if all[at].part.extent is :end
        and all[at].is_in_legend_list
        and open is some(first)
        and first > html_start {
      open = none
    }
  }
}

// Returns whether a caption takes what's under it.
fn runs_on(caption: Placed) -> Bool {
  caption.part.kind is :heading(level) and level < parts.bold_heading_level
    or caption.is_in_legend_list and caption.part.kind is not :picture
}

// A picture that repeats a legend's label doesn't begin the next caption.
fn is_own_picture(caption: Placed, placed: Placed) -> Bool {
  placed.is_in_legend_list
    and placed.part.kind is :picture
    and placed.part.label == caption.part.label
}

// Makes one section of all the parts from an HTML caption's start to its end.
fn join_html_captions(edit all: [Placed]) {
  var open: Int? = none
  for at in 0..all.size {
    if all[at].part.extent is :start { open = at }
    if all[at].part.extent is :end and open is some(start) {
      first = start + (all[start..=at].find_where(inner => not inner.part.is_blank()) else 0)
      for edit inner in all[start..=at] {
        if inner.home is not :unchecked or inner.part.holds_key() { inner.home = :caption(first) }
      }

      open = none
    }
  }
}

// Tables or pictures that follow one another, with any caption that's next to them on each side.
data Run { above: Int?, exhibits: List<Int>, below: Int? }

// Moves each run into the caption above it if that has none yet, or else into the one below. That
// pairs them correctly whichever side an author puts captions on.
fn place_exhibits(edit all: [Placed], exhibit: Exhibit) {
  runs = runs_of(all, exhibit)
  enclosed = pictures_inside_captions(all)
  with_own = captions_with_own_below(runs)
  var taken = Set<Int>()
  for at, run in runs {
    exhibits = run.exhibits
    var placed = 0
    if run.above is some(above) and not taken.has(above) {
      while placed < exhibits.size and can_take(all[above], all[exhibits[placed]]) {
        all[exhibits[placed]].home = :caption(above)
        placed += 1
      }
    }

    below = run.below else continue
    last = exhibits[exhibits.size - 1]
    is_past_key = all[last..below].any(between => between.is_key)
    if is_past_key and with_own.has(below) { continue }

    // The last of several goes to a caption that would otherwise have none. But a key stays with
    // tables that directly follow one another.
    if placed == exhibits.size and placed > 1 {
      is_served = runs.get(at + 1) is some(next)
        and next.above == below
        and can_take(all[below], all[next.exhibits[0]])
      if not is_served and not (is_past_key and all[last - 1].part.kind == all[last].part.kind) {
        placed -= 1
      }
    }

    for other in reverse exhibits[placed..] {
      if enclosed.has(other) or not can_take(all[below], all[other]) { break }
      all[other].home = :caption(below)
      taken.add(below)
    }
  }
}

fn runs_of(all: [Placed], exhibit: Exhibit) -> List<Run> {
  kind: parts.Kind = match exhibit {
    :figure => :picture
    :table => :table
  }

  // The pictures in a table's cells don't come between it and its caption, and nor do the tags
  // around an HTML caption's paragraphs, the paragraphs that continue a legend, or a key.
  var order = List<Int>()
  for at, placed in all {
    part = placed.part
    is_only_a_tag = part.extent is not :whole and part.is_blank()
    continues_legend = (placed.is_in_legend_list or placed.is_key)
      and part.kind is :paragraph
      and order.last() is some(last)
      and all[at].home == :caption(last)
    is_unplaced_key = placed.is_key and all[at].home is not :caption(_)
    if is_only_a_tag or continues_legend or is_unplaced_key { continue }
    if exhibit is :figure or part.kind is not :picture { order.push(at) }
  }

  var runs = List<Run>()
  for position, at in order {
    if all[at].part.kind != kind or all[at].part.extent is not :whole { continue }
    above = if_caption_of(exhibit, all, legend_over(all, at) else order.get(position - 1))
    below = if_caption_of(exhibit, all, order.get(position + 1))
    if edit runs.last() is some(run)
        and run.exhibits.last() is some(previous)
        and not are_parted(all, previous, at) {
      run.exhibits.push(at)
      run.below = below
    } else {
      runs.push(Run { above, exhibits: [at], below })
    }
  }

  runs
}

fn if_caption_of(exhibit: Exhibit, all: [Placed], at: Int?) -> Int? {
  if all[try at].caption_of == exhibit { at } else { none }
}

// Finds the caption that has taken this part along with all else that's under it.
fn legend_over(all: [Placed], at: Int) -> Int? {
  if all[at].home is :caption(first) and runs_on(all[first]) { first } else { none }
}

// A key doesn't part two tables or pictures, and nor does a picture in a cell. In a legend, only
// what would end it does.
fn are_parted(all: [Placed], first: Int, second: Int) -> Bool {
  is_in_legend = all[first].is_in_legend_list or legend_over(all, first) is not none
  last_line = all[first].part.last_line()
  for at in first + 1..second {
    placed = all[at]
    part = placed.part
    if placed.is_key or part.kind is :picture and part.line <= last_line { continue }
    ends_legend = part.kind is :heading(_) | :rule
      or part.extent is not :whole
      or all[at].caption_of is not none
    if ends_legend or not is_in_legend { return true }
  }

  false
}

// Finds the captions that have a run under them which the next caption doesn't need. Past its key,
// a run doesn't go to one of these.
fn captions_with_own_below(runs: [Run]) -> Set<Int> {
  var found = Set<Int>()
  for run in reverse runs {
    is_needed = run.below is some(next) and not found.has(next)
    if run.above is some(caption) and not is_needed { found.add(caption) }
  }

  found
}

// Moves each key into the caption that it follows, or whose table or picture it follows.
fn place_keys(edit all: [Placed]) {
  var above = Home.main, last_line = 0
  for at, edit placed in all {
    // A picture doesn't come between them if it's inside what's above, or is a caption of no words.
    is_passed_over = placed.part.kind is :picture
      and placed.part.label is none
      and (placed.part.line <= last_line or placed.part.is_blank() and placed.home == :caption(at))
    if is_passed_over { continue }

    if placed.is_key and above is :caption(_) { placed.home = above }
    above = if placed.is_key { :main } else { placed.home }
    last_line = placed.part.last_line()
  }
}

// Finds the pictures that stand among a caption's sentences. Each is listed after its paragraph,
// but isn't next to the caption below.
fn pictures_inside_captions(all: [Placed]) -> Set<Int> {
  var found = Set<Int>(), last_stop_line = 0
  for at, placed in all {
    part = placed.part
    if all[at].home is not :caption(_) { continue }
    if part.kind is :picture and part.line <= last_stop_line { found.add(at) }
    if part.kind is :paragraph and part.text.cut_last('.') is (before, some(_)) {
      last_stop_line = part.line + before.count("\n")
    }
  }

  found
}

// A picture that has a label stays apart from a caption with a different one.
fn can_take(caption: Placed, exhibit: Placed) -> Bool {
  label = exhibit.part.label
  caption.part.kind is not :picture and (label is none or label == caption.part.label)
}
