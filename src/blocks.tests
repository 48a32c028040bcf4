fn block(kind: Kind, line: Int, text: Str = "") -> Block { Block { kind, line, text } }

// Returns each block that has text, after its line number.
fn texts(source: Str) -> List<Text> {
  read(source).blocks.filter(block => block.text != "").map(block => "{block.line} {block.text}")
}

test "headings, paragraphs and rules" {
  expect read("# One\ntwo\n  three\n\nFour\n---\n* * *\n#5").blocks == [
    block(:heading(1), 1, "One"),
    block(:paragraph, 2, "two\nthree"),
    block(:heading(2), 5, "Four"),
    block(:rule, 7),
    block(:paragraph, 8, "#5"),
  ]
}

test "a fence ends only at one like it" {
  expect texts("a\n````c\n```\n~~~~\n\n# x\n    ````\n`````\nb") == ["1 a", "9 b"]
  expect texts("~~~\nx\n~~~ y\n~~~\n```a``` b") == ["5 ```a``` b"]
}

test "code is found in lists and quotes" {
  expect texts("1. a\n\n   ```\n   x\n\n   ```\n2. b\n\n       x\n- ```\n  x\n  ```")
    == ["1 a", "7 b"]
  expect texts("> ```\n> x\nb\n\n>     x") == ["3 b"]
  expect texts("a\n\n\tx\n\n    x\nb") == ["1 a", "6 b"]
}

test "indented prose isn't code" {
  expect texts("a\n    b") == ["1 a\nb"]
  expect texts("- a\n\n    b\n    - c\n\n      d") == ["1 a", "3 b", "4 c", "6 d"]
  expect read("[^1]: a\n\n    b").blocks == [block(:footnote, 1, "a"), block(:footnote, 3, "b")]
}

test "a paragraph goes on over lines that only look like a new block" {
  expect texts("> a\n> b\nc\n\nin\n2020. d\n-e") == ["1 a\nb\nc", "5 in\n2020. d\n-e"]
}

test "comments, HTML code and formulas stay in one block" {
  expect texts("<!--\n\n# x\n--> a\n\n<PRE>\n\n- x</PRE>\n\n$$\n- x\n$$")
    == ["1 <!--\n\n# x\n--> a", "6 <PRE>\n\n- x</PRE>", "10 $$\n- x\n$$"]
  expect texts("a $$\nx\n$$\n\n<preface>\n\nb") == ["1 a $$\nx\n$$", "5 <preface>", "7 b"]
}

test "link definitions leave nothing" {
  expect texts("[a]: x/API 'T'\n[b]:\n  <x y>\n  \"T\"\n[c]: two words") == ["5 [c]: two words"]
}

test "a table is split from the text around it" {
  expect read("a\nb | c\n--|--\nd | e\nf").blocks
    == [block(:paragraph, 1, "a"), block(:table, 2, "b | c\n\nd | e"), block(:paragraph, 5, "f")]
}

test "front matter is only at the top" {
  expect read("---\na: b\n---\nc").blocks
    == [block(:front_matter, 2, "a: b"), block(:paragraph, 4, "c")]
  expect texts("---\n\na: b\n\n---") == ["3 a: b"]
}

test "code that's never closed is noticed" {
  expect read("a\n" + each("```", "<!--", "<pre>", "$$") + "\nb").unclosed_line == 2
  expect read("a\n```\nb\n```").unclosed_line is none
}

test "only a plain space follows a list's marker" {
  line = each("-", "1.") + each("\u{feff}", "\u{a0}")
  expect texts(line) == ["1 {line}"]
}

test "a <pre> that's only mentioned opens no code" {
  mention = each(
    "`<pre>`",
    "`<pre>\na`",
    "`a\nb <pre>`",
    "<!-- <pre> -->",
    "\\<pre>",
    "<preface>",
    "post<pre in all",
  )
  expect read("So {mention}\n\nb").unclosed_line is none
}
