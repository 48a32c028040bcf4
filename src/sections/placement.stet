// A part in its place in the manuscript: what's around it, and which section it's in.
import ../caption_labels { Exhibit }
import ../headings { Topic }
import ../parts { Part }

// The section that a part belongs to. A caption is known by the index of the part that begins it.
pub type Home = main | abstract | caption(Int) | unchecked

// Only the home changes as the manuscript is divided. The rest is known from the start.
pub type Placed {
  pub readonly part: Part,
  pub readonly heading: Topic,  // The last heading up to here announced this. A rule ends it.
  pub readonly is_in_legend_list: Bool,
  pub readonly caption_of: Exhibit?,  // This is none unless the part is marked as a caption.
  pub readonly is_key: Bool,  // It holds a key, and directly follows a caption, table or picture.
  pub home: Home,
}

// If this is a paragraph of a legend in a list of legends, or of a key, returns its caption. Such a
// paragraph continues the caption, and isn't something that stands next to it.
pub fn Placed.continued_caption(self) -> Int? {
  :caption(first) = @home else return none
  if @part.kind is :paragraph and (@is_in_legend_list or @is_key) { first } else { none }
}

// Reads each part's surroundings, and puts it in the main text.
pub fn in_main_text(take found: List<Part>) -> List<Placed> {
  is_table = found.map(part => part.kind is :table)
  var all = List<Placed>(), heading = Topic.other, is_in_legend_list = false
  all.reserve(found.size)
  for at, part in take found {
    if part.kind is :heading(_) | :rule { heading = part.topic }

    // A list of legends runs from its heading to the next one that isn't a caption.
    if part.kind is :heading(_) and part.label is none { is_in_legend_list = heading is :legends }

    is_by_table = is_table.get(at - 1) == true or is_table.get(at + 1) == true
    caption_of = marked_as_caption(part, is_by_table)
    is_key = caption_of is none
      and all.last() is some(previous)
      and (previous.part.kind is :table | :picture or previous.caption_of is not none)
      and part.holds_key()
    all.push(Placed { part, heading, is_in_legend_list, caption_of, is_key, home: :main })
  }

  all
}

fn marked_as_caption(part: Part, is_by_table: Bool) -> Exhibit? {
  if part.label is some(label) { return label.exhibit }

  // Pandoc's table captions begin with a bare colon.
  if is_by_table and part.kind is :paragraph and part.text.starts_with(": ") {
    :table
  } else {
    none
  }
}
