// Divides a manuscript into the sections that are read on their own. The modules in sections/
// choose each part's section, and this one runs them in order and gathers the result.
import unicode
import ./authors { Authors }
import ./blocks { Block }
import ./parts { Part }
import ./sections/abstracts
import ./sections/captions
import ./sections/exhibits
import ./sections/lists
import ./sections/placement { Home, Placed }
import ./sections/statements
import ./sentences

// A run of prose, whose text has a line break wherever the manuscript does.
pub data Passage {
  line: Int,
  text: Text,
  is_heading_in_capitals: Bool,
  is_read_first: Bool,  // A caption's own text is read before its tables and pictures.
  is_table: Bool,
  statement_lines: Set<Int>,  // These are in an author statement.
}

pub data Section { title: Text, is_caption: Bool, passages: List<Passage> }

pub data Manuscript {
  sections: List<Section>,
  abbreviation_list: List<Passage>,  // This is in no section.
  is_abstract_missing: Bool,         // A text with no heading isn't expected to have one.
  authors: Authors,
}

pub fn split(document: [Block]) -> Manuscript {
  // With a heading, either a section is the abstract or that's said to be missing.
  claim if document.flat_map(parts.of_block).any(part => part.kind is :heading(_)) {
    result.is_abstract_missing or result.sections.any(section => section.title == "abstract")
  }

  found = document.flat_map(parts.of_block)
  has_heading = found.any(part => part.kind is :heading(_))
  var all = placement.in_main_text(found)

  // Each of these takes parts from those before it: a list may stand in the abstract, and a caption
  // in either.
  stand_in = abstracts.place(edit all)
  lists.place(edit all)
  captions.place(edit all)

  // These need the legends, since a table or a picture is next to its caption past one.
  exhibits.place(edit all, :figure)
  exhibits.place(edit all, :table)

  // A key goes where the table or picture above it went.
  captions.place_keys(edit all)

  Manuscript {
    sections: gather(all).values().map(in_reading_order),
    abbreviation_list: abbreviation_list(all),
    is_abstract_missing: has_heading and not abstracts.has_abstract(all, stand_in),
    authors: Authors { initials: authors.initials_in_document(document) },
  }
}

// Puts each part in its home's section.
fn gather(all: [Placed]) -> Map<Home, Section> {
  // No part is lost, and a section has no text but that of its own parts.
  claim has_parts(result, all, all.size)
  claim has_only_parts(result, all, all.size)
  claim if result.get(:abstract) is some(section) { section.title == "abstract" }

  caption_texts = captions.own_texts(all)
  var sections = Map<Home, Section>()
  for at, placed in all {
    invariant has_parts(sections, all, at)

    title = match placed.home {
      :main => "main text"
      :abstract => "abstract"
      :caption(first) => caption_title(all[first].part)
      :unchecked => continue
    }

    empty = Section { title, is_caption: placed.home is :caption(_), passages: [] }
    edit passages = sections.get_or_insert(placed.home, empty).passages
    passages.push(passage_of(placed, is_read_first: caption_texts.has(at)))
  }

  sections
}

spec fn has_parts(sections: Map<Home, Section>, all: [Placed], count: Int) -> Bool {
  count <= all.size and every at in 0..count {
    all[at].home is :unchecked
      or sections.get(all[at].home) is some(section)
        and any passage in section.passages { is_passage_of(passage, all[at].part) }
  }
}

spec fn has_only_parts(sections: Map<Home, Section>, all: [Placed], count: Int) -> Bool {
  count <= all.size and every home, section in sections {
    home is not :unchecked and every passage in section.passages {
      any at in 0..count {
        all[at].home == home and is_passage_of(passage, all[at].part)
      }
    }
  }
}

spec fn is_passage_of(passage: Passage, part: Part) -> Bool {
  passage.line == part.line and passage.text == part.text
}

// A caption is read first, even if it's printed under its table.
fn in_reading_order(section: Section) -> Section {
  claim result.title == section.title
  claim every passage: Passage {
    result.passages.has(passage) == section.passages.has(passage)
  }

  Section {
    title: section.title,
    is_caption: section.is_caption,
    passages: section.passages.sorted_by(passage => not passage.is_read_first),
  }
}

fn passage_of(placed: Placed, is_read_first: Bool) -> Passage {
  part = placed.part

  // A legend's bold first sentence is read the same, whether or not the rest shares its paragraph.
  is_sentence = placed.is_in_legend_list
    and part.kind == :heading(parts.bold_heading_level)
    and part.label is not none
    and sentences.ends_with_full_stop(part.text)
  is_heading = part.kind is :heading(_) | :abstract_label and not is_sentence
  is_heading_in_capitals = is_heading and not part.text.char_list().any(unicode.is_lower)
  Passage {
    line: part.line,
    text: part.text,
    is_heading_in_capitals,
    is_read_first,
    is_table: part.kind is :table,
    statement_lines: statements.lines_in(placed),
  }
}

fn caption_title(caption: Part) -> Text {
  if caption.label is some(label) and label.is_numbered {
    label.text
  } else {
    "caption on line {caption.line}"
  }
}

fn abbreviation_list(all: [Placed]) -> List<Passage> {
  all.filter_map(placed => {
    if lists.is_in_abbreviation_list(placed) {
      passage_of(placed, is_read_first: false)
    } else {
      none
    }
  })
}
