// Turns a block's text into the prose that a reader sees. Every line break is kept, even from the
// parts that are left out, so a word's line can still be counted.
import html
import ./addresses
import ./block_syntax { run_length }
import ./brackets
import ./inline_syntax as syntax

// These stand for what's hidden, so that the words on either side aren't one term. Code and
// formulas are part of what a heading says, while addresses, attributes and LaTeX's commands
// aren't.
const code_placeholder = "\u{fffc}"
const markup_placeholder = "\u{fffb}"

pub fn has_code(prose: Str) -> Bool { prose.contains(code_placeholder) }

pub fn has_placeholder(prose: Str) -> Bool { has_code(prose) or prose.contains(markup_placeholder) }

pub fn ends_with_placeholder(prose: Str) -> Bool {
  prose.ends_with(code_placeholder) or prose.ends_with(markup_placeholder)
}

const escapable = ascii_set_where(c => c is '!'..='/' | ':'..='@' | '['..='`' | '{'..='~')

pub data Rendered { text: Text, descriptions: List<Description>, comments: List<Text> = [] }

// An image's text or an HTML caption, which is taken out of the prose around it.
pub data Description { lines_before: Size, text: Text, extent: Extent = :whole }

// An HTML caption may start in one block and end in a later one.
pub type Extent = whole | start | end

type Element = link | image | html_caption

// Where an element that hasn't closed yet begins in the prose.
data Opening {
  element: Element,
  start: Size,
  lines_before: Size,
  depth: Int = 1,  // This counts the images and captions that are open, and leaves out links.
}

type Renderer {
  source: Str,
  at: Size = 0,
  prose: Text = "",
  line_breaks: Size = 0,
  openings: List<Opening> = [],
  descriptions: List<Description> = [],
  comments: List<Text> = [],
  no_address_before: Size = 0,  // This saves measuring "a.b.c" again from each of its words.
}

spec fn breaks_in(text: [u8]) -> Int { text.count_of('\n') }

// The prose so far has as many line breaks as the source that it came from, so the next word goes
// on the line where its author wrote it.
spec fn Renderer.is_in_step(self) -> Bool {
  @at <= @source.size
    and @line_breaks == breaks_in(@source.bytes[..@at])
    and @line_breaks == breaks_in(@prose)
    and are_in_step(@openings, @prose)
}

spec fn are_in_step(openings: [Opening], prose: [u8]) -> Bool {
  every i, opening in openings {
    opening.start <= prose.size
      and opening.lines_before == breaks_in(prose[..opening.start])
      and (opening.element is not :link or opening.start > 0 and prose[opening.start - 1] != '\n')
      and every earlier in 0..i { openings[earlier].start <= opening.start }
  }
}

pub fn render(source: Str) -> Rendered {
  claim breaks_in(result.text) == breaks_in(source)

  var renderer = Renderer { source }
  while renderer.at < source.size {
    invariant renderer.is_in_step() and renderer.source == source

    renderer.step()
  }

  if renderer.is_in_html_caption() { renderer.close_html_caption(:start) }
  Rendered {
    text: take renderer.prose,
    descriptions: take renderer.descriptions,
    comments: take renderer.comments,
  }
}

// Renders each row of a table by itself, so that a stray backtick in one can't upset the next.
pub fn render_rows(source: Str) -> Rendered {
  var whole = Rendered { text: "", descriptions: [] }
  for index, row in source.split_inclusive('\n') {
    rendered = render(row)
    whole.text += rendered.text
    whole.descriptions += rendered.descriptions.map(found => Description {
      ..found,
      lines_before: index,
    })

    whole.comments += rendered.comments
  }

  whole
}

fn Renderer.rest(self) -> Str { @source[@at..] }

// Moves past this many bytes, and shows the reader something else in their place.
fn Renderer.replace(edit self, size: Size, shown: Str) {
  claim hides(old self, self, size, shown)
  claim @source == old @source and @openings == old @openings
  claim if (old self).is_in_step() and not shown.bytes.has('\n') { @is_in_step() }
  claim @line_breaks == old @line_breaks + @source.bytes[old @at..@at].count_of('\n')

  line_breaks = @rest()[..size].count("\n")
  @prose += shown
  for _ in 0..line_breaks { @prose.push('\n') }
  @line_breaks += line_breaks
  @at += size
}

fn Renderer.keep(edit self, size: Size) {
  claim @source == old @source and @at == old @at + size and @at <= @source.size
  claim if (old self).is_in_step() and every at in old @at..@at { @source[at] != '\n' } {
    @is_in_step()
  }

  @prose.add(@source[@at..@at + size])
  @at += size
}

// Hides a piece of markup if there is one, and otherwise keeps its first byte as text.
fn Renderer.hide(edit self, size: Size?, placeholder: Str) {
  if size is some(hidden) { @replace(hidden, placeholder) } else { @keep(1) }
}

fn Renderer.follows_word(self) -> Bool {
  @at > 0 and syntax.letters_and_digits.has(@source[@at - 1])
}

// These bytes of the source were passed over, and left only `shown` and their line breaks.
spec fn hides(before: Renderer, after: Renderer, size: Int, shown: [u8]) -> Bool {
  after.at == before.at + size
    and after.at <= before.source.size
    and after.prose
      == before.prose
        + shown
        + repeated_byte('\n', before.source.bytes[before.at..after.at].count_of('\n'))
    and after.descriptions == before.descriptions
    and after.comments == before.comments
}

// The prose gained only line breaks, and an image's text may have been moved out of it.
spec fn adds_nothing(before: Renderer, after: Renderer) -> Bool {
  (every at, byte in after.prose.bytes { byte == '\n' or before.prose.bytes.get(at) == byte })
    and (every description in after.descriptions {
      before.descriptions.has(description) or before.prose.ends_with(description.text)
    })
    and after.comments == before.comments
}

fn Renderer.step(edit self) {
  // The lines stay in step.
  claim @source == old @source and if (old self).is_in_step() { @is_in_step() }

  // The address after a link's text is passed over, and leaves nothing.
  claim every size in 0..@source.size {
    if @source[old @at] == ']'
        and addresses.is_plain_destination(@source.bytes[old @at + 1..], size) {
      @at > old @at + size and adds_nothing(old self, self)
    }
  }

  // Ordinary text and bare addresses never pass over a backtick, which might open code.
  claim if @source[old @at] is not '`' | '$' | '\\' | '<' | '{' | '[' | ']' | '^' {
    every at in old @at..@at { @source[at] != '`' }
  }

  // Whatever a code span holds, it leaves only a placeholder.
  claim every length in 1..@source.size {
    every size in 0..@source.size + 1 {
      if syntax.is_code_span((old self).rest(), length, size) {
        hides(old self, self, size, code_placeholder)
      }
    }
  }

  source = @source
  rest = source[@at..]
  match rest[0] {
    '`' => if syntax.code_span_size(rest) is some(size) {
      @replace(size, code_placeholder)
    } else {
      @keep(run_length(rest, '`'))
    }
    '\n' => @replace(1, "")
    '~' | '^' | '$' | '<' if @follows_word() and syntax.script_size(rest) is some(size) =>
      @replace(size, " ")
    '$' => @hide(syntax.formula_size(rest), code_placeholder)
    '\\' => @backslash(rest)
    '&' => @entity(rest)
    '<' => @angle_bracket(rest)
    '*' | '_' | '~' => @emphasis(rest)
    '{' if rest.get(1) is some('#' | '.') => @hide(syntax.braces_size(rest), markup_placeholder)
    '!' if rest.starts_with("![") => @open(:image, 2)
    '[' => @open_bracket(rest)
    ']' if ends_plain_brackets(rest) and @are_brackets_marked() => @mark_brackets()
    ']' => @close_bracket(rest)
    '^' | '@'
      if syntax.citation_size(rest) is some(size) and not (rest[0] == '@' and @follows_word()) =>
        @replace(size, " ")
    'a'..='z' | 'A'..='Z' | '0'..='9' => @word(rest)
    else => @keep(rest.first_chars(1).size)
  }
}

fn Renderer.word(edit self, rest: Str) {
  proved require @at < @source.size and rest == @source.bytes[@at..]

  claim @source == old @source and if (old self).is_in_step() { @is_in_step() }
  claim @at <= @source.size and every at in old @at..@at { @source[at] != '`' }

  if @at >= @no_address_before {
    if addresses.bare_size(rest) is some(size) {
      // A full stop or a semicolon at its end is the sentence's, and a key's entry may follow it.
      return @replace(rest[..size].trim_end_chars(ascii_set(".;")).size, markup_placeholder)
    }

    @no_address_before = @at + addresses.name_size(rest)
  }

  @keep(rest.skip(0, syntax.letters_and_digits))
}

// A link's text is read as prose, and its brackets are dropped.
fn Renderer.open_bracket(edit self, rest: Str) {
  size = syntax.citation_size(rest) else return @open(:link, 1)
  @replace(size + target_size(rest[size..]), " ")
}

fn Renderer.close_bracket(edit self, rest: Str) {
  claim adds_nothing(old self, self) and @source == old @source
  claim if (old self).is_in_step() { @is_in_step() }
  claim every size in 0..rest.size {
    if addresses.is_plain_destination(rest.bytes[1..], size) { @at > old @at + size }
  }

  if @openings.last()?.element is some(:link | :image) { @close() }
  @replace(1 + target_size(rest[1..]), "")
}

// Accepts a closing bracket that neither ends a link's text nor stands inside a word.
fn ends_plain_brackets(rest: Str) -> Bool {
  after = rest[1..]
  if after.starts_with("[^") or after.starts_with("[@") { return true }
  after.skip(0, syntax.letters_and_digits) == 0 and target_size(after) == 0
}

// Returns whether the brackets that close here may hold a short form or a citation. Some editors
// escape only the opening one.
fn Renderer.are_brackets_marked(self) -> Bool {
  if @openings.last() is some(opening) and opening.element is not :html_caption {
    text = @prose[opening.start..]
    return opening.element is :link
      and (brackets.may_hold_short_form(text) or brackets.may_hold_citation(text))
  }

  @prose.last_bytes(brackets.bytes_looked_at).cut_last('[') is (_, some(inside))
    and brackets.may_hold_short_form(inside)
}

// Marks both brackets. The opening one was taken for a link's, and has left a space.
fn Renderer.mark_brackets(edit self) {
  claim @source == old @source and if (old self).is_in_step() { @is_in_step() }

  if @openings.last() is some(opening) and opening.element is :link {
    mark_opening(edit @prose, opening.start - 1)
    @close()
  }

  @replace(1, brackets.close_mark)
}

fn mark_opening(edit prose: Text, at: Int) {
  claim prose.size == (old prose).size
  claim if (old prose).get(at) != '\n' {
    breaks_in(prose) == breaks_in(old prose) and every end in 0..prose.size + 1 {
      breaks_in(prose.bytes[..end]) == breaks_in((old prose).bytes[..end])
    }
  }

  prose.replace_range(at, at + 1, brackets.open_mark)
}

fn Renderer.is_in_html_caption(self) -> Bool {
  @openings.last_where(opening => opening.element is :html_caption) is not none
}

fn Renderer.close_html_caption(edit self, extent: Extent) {
  claim @source == old @source and @at == old @at
  claim if (old self).is_in_step() { @is_in_step() }

  while @openings.last()?.element is some(:link | :image) { _ = @openings.pop() }

  // One that began in an earlier block has all the prose so far.
  if @openings.is_empty() {
    @openings.push(Opening { element: :html_caption, start: 0, lines_before: 0 })
  }

  @close(extent)
}

fn Renderer.open(edit self, element: Element, marker_size: Size) {
  @replace(marker_size, " ")
  depth = (@openings.last()?.depth else 0) + if element is :link { 0 } else { 1 }
  @openings.push(Opening { element, start: @prose.size, lines_before: @line_breaks, depth })
}

// Closes the innermost opening, if there is one.
fn Renderer.close(edit self, extent: Extent = :whole) {
  claim @source == old @source and @at == old @at and adds_nothing(old self, self)
  claim if (old self).is_in_step() { @is_in_step() }

  opening = @openings.pop() else return
  if opening.element is :link or opening.depth > syntax.max_nesting { return }

  @descriptions.push(Description {
    lines_before: opening.lines_before,
    text: @prose[opening.start..],
    extent,
  })

  @prose.truncate(opening.start)
  for _ in opening.lines_before..@line_breaks { @prose.push('\n') }
}

// Measures what follows a link's text: its address or its label, and then any attributes.
fn target_size(text: [u8]) -> Size {
  size = addresses.destination_size(text) else label_size(text) else 0
  size + (syntax.braces_size(text[size..]) else 0)
}

fn label_size(text: [u8]) -> Size? {
  size = try syntax.brackets_size(text)

  // In "[1][text](address)", the second brackets begin a link of their own.
  if text.get(size) == '(' { none } else { size }
}

fn Renderer.backslash(edit self, rest: Str) {
  match rest.get(1) {
    some(byte) if escapable.has(byte) => @replace(2, rest[1..2])
    some(' ' | '\n') => @replace(1, "")
    _ if syntax.cite_command_size(rest) is some(size) => @replace(size, " ")
    else => @hide(syntax.command_size(rest), markup_placeholder)
  }
}

fn Renderer.entity(edit self, rest: Str) {
  size = syntax.entity_size(rest) else return @keep(1)
  decoded = html.unescape(rest[..size])
  @replace(size, if decoded.has_controls() { " " } else { decoded[..] })
}

fn Renderer.emphasis(edit self, rest: Str) {
  size = run_length(rest, rest[0])
  next = rest.get(size) else ' '
  match rest[0] {
    '_' if @follows_word() and syntax.letters_and_digits.has(next) => @keep(size)

    // "**CPU**s" is one word, and "2*SD" is two.
    '*' if not (@follows_word() and next is 'A'..='Z') => @replace(size, "")
    else => @replace(size, " ")
  }
}

fn Renderer.comment(edit self, rest: Str) {
  size = syntax.size_through(rest, "-->")
  @comments.push(rest[..size].trim_suffix("-->").trim_prefix("<!--"))
  @replace(size, "")
}

fn Renderer.angle_bracket(edit self, rest: Str) {
  if rest.starts_with("<!--") { return @comment(rest) }
  if addresses.autolink_size(rest) is some(size) { return @replace(size, markup_placeholder) }
  if syntax.html_code_size(rest) is some(size) { return @replace(size, code_placeholder) }

  tag = syntax.tag(rest) else return @keep(1)
  match tag.name {
    // A superscript is nearly always a citation.
    "sup" if not tag.is_closing => @replace(syntax.sup_size(rest), " ")
    "figcaption" | "caption" if tag.is_closing => {
      @close_html_caption(if @is_in_html_caption() { :whole } else { :end })
      @replace(tag.size, " ")
    }
    "figcaption" | "caption" => @open(:html_caption, tag.size)
    "a" | "abbr" | "b" | "em" | "i" | "span" | "strong" | "u" => @replace(tag.size, "")
    else => @replace(tag.size, " ")
  }
}
