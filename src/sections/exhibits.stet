// Gives tables and pictures to the captions that they're next to.
import ../labels { Exhibit }
import ../parts
import ./captions
import ./placement { Placed }

// Tables or pictures that follow one another, with any caption that's next to them on each side.
data Run { above: Int?, exhibits: List<Int>, below: Int? }

// Moves each run into the caption above it if that has none yet, or else into the one below. That
// pairs them correctly whichever side an author puts captions on.
pub fn place(edit all: [Placed], exhibit: Exhibit) {
  runs = runs_of(all, exhibit)
  enclosed = captions.pictures_inside(all)
  with_own = captions_with_own_below(runs)
  var taken = Set<Int>()
  for at, run in runs {
    exhibits = run.exhibits
    var placed = 0
    if run.above is some(above) and not taken.has(above) {
      while placed < exhibits.size and can_take(all[above], all[exhibits[placed]]) {
        all[exhibits[placed]].home = :caption(above)
        placed += 1
      }
    }

    below = run.below else continue
    last = exhibits[exhibits.size - 1]
    is_past_key = all[last..below].any(between => between.is_key)
    if is_past_key and with_own.has(below) { continue }

    // The last of several goes to a caption that would otherwise have none. But a key stays with
    // tables that directly follow one another.
    if placed == exhibits.size and placed > 1 {
      is_served = runs.get(at + 1) is some(next)
        and next.above == below
        and can_take(all[below], all[next.exhibits[0]])
      if not is_served and not (is_past_key and all[last - 1].part.kind == all[last].part.kind) {
        placed -= 1
      }
    }

    for other in reverse exhibits[placed..] {
      if enclosed.has(other) or not can_take(all[below], all[other]) { break }
      all[other].home = :caption(below)
      taken.add(below)
    }
  }
}

fn runs_of(all: [Placed], exhibit: Exhibit) -> List<Run> {
  kind: parts.Kind = match exhibit {
    :figure => :picture
    :table => :table
  }

  // The pictures in a table's cells don't come between it and its caption, and nor do the tags
  // around an HTML caption's paragraphs, the paragraphs that continue a legend, or a key.
  var order = List<Int>()
  for at, placed in all {
    part = placed.part
    is_only_a_tag = part.extent is not :whole and part.is_blank()
    continues_legend = (placed.is_in_legend_list or placed.is_key)
      and part.kind is :paragraph
      and order.last() is some(last)
      and all[at].home == :caption(last)
    is_unplaced_key = placed.is_key and all[at].home is not :caption(_)
    if is_only_a_tag or continues_legend or is_unplaced_key { continue }
    if exhibit is :figure or part.kind is not :picture { order.push(at) }
  }

  var runs = List<Run>()
  for position, at in order {
    if all[at].part.kind != kind or all[at].part.extent is not :whole { continue }
    above = if_caption_of(exhibit, all, captions.legend_over(all, at) else order.get(position - 1))
    below = if_caption_of(exhibit, all, order.get(position + 1))
    if edit runs.last() is some(run)
        and run.exhibits.last() is some(previous)
        and not are_parted(all, previous, at) {
      run.exhibits.push(at)
      run.below = below
    } else {
      runs.push(Run { above, exhibits: [at], below })
    }
  }

  runs
}

fn if_caption_of(exhibit: Exhibit, all: [Placed], at: Int?) -> Int? {
  if all[try at].caption_of == exhibit { at } else { none }
}

// A key doesn't part two tables or pictures, and nor does a picture in a cell. In a legend, only
// what would end it does.
fn are_parted(all: [Placed], first: Int, second: Int) -> Bool {
  is_in_legend = all[first].is_in_legend_list or captions.legend_over(all, first) is not none
  last_line = all[first].part.last_line()
  for at in first + 1..second {
    placed = all[at]
    part = placed.part
    if placed.is_key or part.kind is :picture and part.line <= last_line { continue }
    ends_legend = part.kind is :heading(_) | :rule
      or part.extent is not :whole
      or all[at].caption_of is not none
    if ends_legend or not is_in_legend { return true }
  }

  false
}

// Finds the captions that have a run under them which the next caption doesn't need. Past its key,
// a run doesn't go to one of these.
fn captions_with_own_below(runs: [Run]) -> Set<Int> {
  var found = Set<Int>()
  for run in reverse runs {
    is_needed = run.below is some(next) and not found.has(next)
    if run.above is some(caption) and not is_needed { found.add(caption) }
  }

  found
}

// A picture that has a label stays apart from a caption with a different one.
fn can_take(caption: Placed, exhibit: Placed) -> Bool {
  label = exhibit.part.label
  caption.part.kind is not :picture and (label is none or label == caption.part.label)
}
