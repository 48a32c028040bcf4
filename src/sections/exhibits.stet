// Gives tables and pictures to the captions that they're next to.
import ../caption_labels { Exhibit }
import ../parts
import ./captions
import ./placement { Placed }

// Tables or pictures that follow one another, with any caption that's next to them on each side.
data Run { above: Int?, exhibits: List<Int>, below: Int? }

// How much of a run the caption below it asks for. The leftovers are what the caption above can't
// take, which is the whole run if there's no such caption or it has had a run already.
type Demand = nothing | leftovers | at_least_one

// Moves each run into the caption above it if that has none yet, or else into the one below. That
// pairs them correctly whichever side an author puts captions on.
pub fn place(edit all: [Placed], exhibit: Exhibit) {
  runs = runs_of(all, exhibit)
  enclosed = captions.pictures_inside(all)
  with_own = captions_with_own_below(runs)
  var served = Set<Int>()  // These captions have taken from the run above them.
  for at, run in runs {
    size = run.exhibits.size
    fit_above = if run.above is some(above) and not served.has(above) {
      count_taken_from_start(all, above, run.exhibits)
    } else {
      0
    }

    var to_below = 0
    if run.below is some(below) {
      offered = match demand_of(all, below, run, runs.get(at + 1), with_own) {
        :nothing => 0
        :leftovers => size - fit_above
        :at_least_one => max(size - fit_above, 1)
      }

      to_below = count_taken_from_end(all, below, run.exhibits.last_items(offered), enclosed)
      give(edit all, below, run.exhibits.last_items(to_below))
      if to_below > 0 { served.add(below) }
    }

    if run.above is some(above) {
      give(edit all, above, run.exhibits.first_items(min(fit_above, size - to_below)))
    }
  }
}

fn give(edit all: [Placed], caption: Int, exhibits: [Int]) {
  for at in exhibits { all[at].home = :caption(caption) }
}

fn count_taken_from_start(all: [Placed], caption: Int, exhibits: [Int]) -> Int {
  exhibits.find_where(at => not can_take(all[caption], all[at])) else exhibits.size
}

// The `enclosed` pictures stand among another caption's sentences, so they aren't next to this one.
fn count_taken_from_end(all: [Placed], caption: Int, exhibits: [Int], enclosed: Set<Int>) -> Int {
  refused = exhibits.find_last_where(at => enclosed.has(at) or not can_take(all[caption], all[at]))
  exhibits.size - 1 - (refused else -1)
}

// A picture that has a label stays apart from a caption with a different one.
fn can_take(caption: Placed, exhibit: Placed) -> Bool {
  label = exhibit.part.label
  caption.part.kind is not :picture and (label is none or label == caption.part.label)
}

// Says what the caption below a run asks of it. `next` is the run after that one.
fn demand_of(all: [Placed], caption: Int, run: Run, next: Run?, with_own: Set<Int>) -> Demand {
  // A key closes the run above it. So the caption past it asks only if it has no run of its own,
  // and never parts tables or pictures that directly follow one another.
  last = run.exhibits[run.exhibits.size - 1]
  if all[last..caption].any(between => between.is_key) {
    if with_own.has(caption) { return :nothing }
    if all.get(last - 1)?.part.kind == all[last].part.kind { return :leftovers }
  }

  // A caption that would otherwise have none asks for the last of several.
  can_take_next = next is some(under)
    and under.above == caption
    and can_take(all[caption], all[under.exhibits[0]])
  if can_take_next or run.exhibits.size == 1 { :leftovers } else { :at_least_one }
}

// Finds the captions that have a run under them which the next caption doesn't need.
fn captions_with_own_below(runs: [Run]) -> Set<Int> {
  var found = Set<Int>()
  for run in reverse runs {
    is_needed = run.below is some(next) and not found.has(next)
    if run.above is some(caption) and not is_needed { found.add(caption) }
  }

  found
}

fn runs_of(all: [Placed], exhibit: Exhibit) -> List<Run> {
  kind: parts.Kind = match exhibit {
    :figure => :picture
    :table => :table
  }

  order = neighbors(all, exhibit)
  var runs = List<Run>()
  for position, at in order {
    if all[at].part.kind != kind or all[at].part.extent is not :whole { continue }
    above = if_caption_of(exhibit, all, captions.legend_over(all, at) else order.get(position - 1))
    below = if_caption_of(exhibit, all, order.get(position + 1))
    if edit runs.last() is some(run)
        and run.exhibits.last() is some(previous)
        and not are_parted(all, previous, at) {
      run.exhibits.push(at)
      run.below = below
    } else {
      runs.push(Run { above, exhibits: [at], below })
    }
  }

  runs
}

// Lists the parts that count in telling what a table or a picture is next to. The pictures in a
// table's cells don't come between it and its caption, and nor do the tags around an HTML caption's
// paragraphs, the paragraphs that continue a legend, or a key.
fn neighbors(all: [Placed], exhibit: Exhibit) -> List<Int> {
  var order = List<Int>()
  for at, placed in all {
    is_only_a_tag = placed.part.extent is not :whole and placed.part.is_blank()
    continues_last = placed.continued_caption() is some(caption) and caption == order.last()
    is_unplaced_key = placed.is_key and placed.home is not :caption(_)
    if is_only_a_tag or continues_last or is_unplaced_key { continue }
    if exhibit is :figure or placed.part.kind is not :picture { order.push(at) }
  }

  order
}

fn if_caption_of(exhibit: Exhibit, all: [Placed], at: Int?) -> Int? {
  if all[try at].caption_of == exhibit { at } else { none }
}

// A key doesn't part two tables or pictures, and nor does a picture in a cell. In a legend, only
// what would end it does.
fn are_parted(all: [Placed], first: Int, second: Int) -> Bool {
  is_in_legend = all[first].is_in_legend_list or captions.legend_over(all, first) is not none
  last_line = all[first].part.last_line()
  for at in first + 1..second {
    placed = all[at]
    part = placed.part
    if placed.is_key or part.kind is :picture and part.line <= last_line { continue }
    ends_legend =
      part.kind is :heading(_) | :rule or part.extent is not :whole or placed.caption_of is not none
    if ends_legend or not is_in_legend { return true }
  }

  false
}
