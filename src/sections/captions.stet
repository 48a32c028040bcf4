// Gives each caption a section, with the paragraphs of its legend and its key.
import ../parts
import ./placement { Home, Placed }

// Moves each caption out of wherever it stands, along with whatever it takes from under it.
pub fn place(edit all: [Placed]) {
  place_with_legends(edit all)
  join_html_captions(edit all)
}

fn place_with_legends(edit all: [Placed]) {
  var open: Int? = none, html_start = all.size
  for at in 0..all.size {
    placed = all[at]
    is_caption = placed.caption_of is not none
    is_own = open is some(first) and is_own_picture(all[first], placed)
    if is_caption and not is_own or placed.part.kind is :heading(_) | :rule {
      open = if is_caption and runs_on(placed) { at } else { none }
    }

    home: Home = if open is some(first) and can_join_legend(placed) {
      :caption(first)
    } else if is_caption or placed.part.kind is :picture {
      :caption(at)
    } else {
      placed.home
    }

    // A legend in HTML ends at its closing tag.
    if placed.part.extent is :start { html_start = at }
    if placed.part.extent is :end
        and placed.is_in_legend_list
        and open is some(first)
        and first > html_start {
      open = none
    }

    all[at].home = home
  }
}

// Returns whether a caption that runs on takes this part from where it is.
fn can_join_legend(placed: Placed) -> Bool {
  if placed.part.kind is :footnote { return false }

  // In a list, a legend keeps a paragraph that begins "References:", as it would keep that
  // sentence. Only an abstract stays out.
  if placed.is_in_legend_list {
    placed.home is not :abstract
  } else {
    is_checked_in_caption(placed)
  }
}

// A list such as the references stays unchecked inside a caption, unless it's really a key.
fn is_checked_in_caption(placed: Placed) -> Bool {
  placed.home is not :unchecked or placed.part.holds_key()
}

// Returns whether a caption takes what's under it.
fn runs_on(caption: Placed) -> Bool {
  caption.part.kind is :heading(level) and level < parts.bold_heading_level
    or caption.is_in_legend_list and caption.part.kind is not :picture
}

// A picture that repeats a legend's label doesn't begin the next caption.
fn is_own_picture(caption: Placed, placed: Placed) -> Bool {
  placed.is_in_legend_list
    and placed.part.kind is :picture
    and placed.part.label == caption.part.label
}

// Makes one section of all the parts from an HTML caption's start to its end.
fn join_html_captions(edit all: [Placed]) {
  var open: Int? = none
  for at in 0..all.size {
    if all[at].part.extent is :start { open = at }
    if all[at].part.extent is :end and open is some(start) {
      first = start + (all[start..=at].find_where(inner => not inner.part.is_blank()) else 0)
      for edit inner in all[start..=at] {
        if is_checked_in_caption(inner) { inner.home = :caption(first) }
      }

      open = none
    }
  }
}

// Finds the caption that has taken this part along with all else that's under it.
pub fn legend_over(all: [Placed], at: Int) -> Int? {
  if all[at].home is :caption(first) and runs_on(all[first]) { first } else { none }
}

// Moves each key into the caption that it follows, or whose table or picture it follows.
pub fn place_keys(edit all: [Placed]) {
  var above = Home.main, last_line = 0
  for at, edit placed in all {
    // A picture doesn't come between them if it's inside what's above, or is a caption of no words.
    is_passed_over = placed.part.kind is :picture
      and placed.part.label is none
      and (placed.part.line <= last_line or placed.part.is_blank() and placed.home == :caption(at))
    if is_passed_over { continue }

    if placed.is_key and above is :caption(_) { placed.home = above }
    above = if placed.is_key { :main } else { placed.home }
    last_line = placed.part.last_line()
  }
}

// Finds the part that begins each caption, and the paragraphs of a legend or a key that directly
// continue it.
pub fn own_texts(all: [Placed]) -> Set<Int> {
  enclosed = pictures_inside(all)
  var found = Set<Int>(), is_continued = false
  for at, placed in all {
    if enclosed.has(at) { continue }
    is_continued =
      placed.home == :caption(at) or is_continued and placed.continued_caption() is not none
    if is_continued { found.add(at) }
  }

  found
}

// Finds the pictures that stand among a caption's sentences. Each is listed after its paragraph,
// but isn't next to the caption below.
pub fn pictures_inside(all: [Placed]) -> Set<Int> {
  var found = Set<Int>(), last_stop_line = 0
  for at, placed in all {
    part = placed.part
    if all[at].home is not :caption(_) { continue }
    if part.kind is :picture and part.line <= last_stop_line { found.add(at) }
    if part.kind is :paragraph and part.text.cut_last('.') is (before, some(_)) {
      last_stop_line = part.line + before.count("\n")
    }
  }

  found
}
