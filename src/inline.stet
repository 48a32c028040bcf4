// Turns a block's text into the prose that a reader sees. Every line break is kept, even from the
// parts that are left out, so a word's line can still be counted.
import html
import ./block_syntax { run_length }
import ./inline_syntax as syntax

// Stands for code, a formula or an address, so that the words on either side aren't one term.
const placeholder = "\u{fffc}"

const escapable = ascii_set_where(c => c is '!'..='/' | ':'..='@' | '['..='`' | '{'..='~')

pub data Rendered { text: Text }

type Renderer { source: Str, at: Size = 0, prose: Text = "" }

pub fn render(source: Str) -> Rendered {
  var renderer = Renderer { source }
  while renderer.at < source.size { renderer.step() }
  Rendered { text: take renderer.prose }
}

fn Renderer.rest(self) -> Str { @source[@at..] }

// Moves past this many bytes, and shows the reader something else in their place.
fn Renderer.replace(edit self, size: Size, shown: Str) {
  line_breaks = @rest()[..size].count("\n")
  @prose += shown
  for _ in 0..line_breaks { @prose.push('\n') }
  @at += size
}

fn Renderer.keep(edit self, size: Size) {
  @prose.add(@source[@at..@at + size])
  @at += size
}

// Hides a piece of markup if there is one, and otherwise keeps its first byte as text.
fn Renderer.hide(edit self, size: Size?) {
  if size is some(hidden) { @replace(hidden, placeholder) } else { @keep(1) }
}

fn Renderer.follows_word(self) -> Bool {
  @at > 0 and syntax.letters_and_digits.has(@source[@at - 1])
}

fn Renderer.step(edit self) {
  source = @source
  rest = source[@at..]
  match rest[0] {
    '`' => if syntax.code_span_size(rest) is some(size) {
      @replace(size, placeholder)
    } else {
      @keep(run_length(rest, '`'))
    }
    '$' => @hide(syntax.formula_size(rest))
    '\\' => @backslash(rest)
    '&' => @entity(rest)
    '<' => @angle_bracket(rest)
    '*' | '_' | '~' => @emphasis(rest)
    '{' if rest.get(1) is some('#' | '.') => @hide(syntax.braces_size(rest))
    else => @keep(rest.first_chars(1).size)
  }
}

fn Renderer.backslash(edit self, rest: Str) {
  match rest.get(1) {
    some(byte) if escapable.has(byte) => @replace(2, rest[1..2])
    some(' ' | '\n') => @replace(1, "")
    else => @hide(syntax.command_size(rest))
  }
}

fn Renderer.entity(edit self, rest: Str) {
  size = syntax.entity_size(rest) else return @keep(1)
  decoded = html.unescape(rest[..size])
  @replace(size, if decoded.has_controls() { " " } else { decoded[..] })
}

fn Renderer.emphasis(edit self, rest: Str) {
  size = run_length(rest, rest[0])
  next = rest.get(size) else ' '
  match rest[0] {
    '_' if @follows_word() and syntax.letters_and_digits.has(next) => @keep(size)

    // "**CPU**s" is one word, and "2*SD" is two.
    '*' if not (@follows_word() and next is 'A'..='Z') => @replace(size, "")
    else => @replace(size, " ")
  }
}

fn Renderer.angle_bracket(edit self, rest: Str) {
  if rest.starts_with("<!--") { return @replace(syntax.size_through(rest, "-->"), "") }

  tag = syntax.tag(rest) else return @keep(1)
  match tag.name {
    "code" | "pre" | "kbd" | "samp" | "tt" | "script" | "style" | "math" if not tag.is_closing =>
      @replace(syntax.size_through(rest, "</{tag.name}>"), placeholder)

    // A superscript is nearly always a citation.
    "sup" if not tag.is_closing => @replace(syntax.size_through(rest, "</sup>"), " ")
    "a" | "abbr" | "b" | "em" | "i" | "span" | "strong" | "u" => @replace(tag.size, "")
    else => @replace(tag.size, " ")
  }
}
