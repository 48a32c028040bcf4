// Code and links' addresses never trigger a finding, whatever they hold and wherever they stand.
import ./blocks
import ./helpers { check, findings_in }
import ./samples { jumble }

test "code stays hidden after a comment, and after a stray backtick in a table" {
  expect check(each("<!-- a -->", "<!--\n\na -->", "<pre>a</pre>") + "\n    CPU").is_empty()
  expect check("| a |\n|-|\n| ` |\n| `CPU` ![GPU](x) |")
    == ["4: caption on line 4: GPU is used but never defined"]
}

test "code and link addresses are hidden in an abstract that's in front matter" {
  hidden = each("~~~\n  CPU\n\n  CPU\n  ~~~", "    CPU", "[a]: CPU", "[a]: x \"CPU\"")
  line = 7 + hidden.count("\n")
  source = """
    ---
    abstract: |
      So.

      {hidden}

      ML
    ---
    """
  expect check(source) == ["{line}: abstract: ML is used but never defined"]
}

test "HTML code keeps its blank lines when other tags come before it" {
  before = each("<div>", "<div class=\"a\" id='b'> <figure>", "</p>")
  source = """
    {before}<pre><code>
    CPU

    CPU
    </code></pre></div>

    ML
    """
  expect check(source) == ["7: main text: ML is used but never defined"]
}

test "code doesn't close a stray tag or bracket that comes before it" {
  source = each(
    "If p<q then `a -> CPU`",
    "If p<q then [see](x \"a > CPU\")",
    "[@a, see `] CPU`]",
    "[a][see `] CPU`]",
    "It's $5 for <a href=\"a$CPU\">it</a>",
  )
  expect check("{source} ML") == ["1: main text: ML is used but never defined"]
}

test "marks in code don't end a bold heading, or open a formula" {
  in_heading = """
    # Abstract

    So.

    **On `**kwargs`**

    ML
    """
  expect check(in_heading) == ["7: main text: ML is used but never defined"]

  before_formula = """
    Type `$$` for
    $$
    AB
    $$

    ```
    CPU
    ```
    ML
    """
  expect check(before_formula) == ["9: main text: ML is used but never defined"]
  expect blocks.read("Type `$$` for\n$$\nAB\n$$").unclosed_line is none
}

test "code doesn't turn a link into a link definition" {
  expect check("[So `[^a]:<a` ML](x)") == ["1: main text: ML is used but never defined"]
}

test "a stray dollar sign doesn't pair with one in code or in an address" {
  source = each(
    "It's rated $$, so run `echo $$ PID`.",
    "It's rated $$, says [this](http://a.org/$$/CPU).",
    "It's $5 for <kbd>a$CPU</kbd>.",
  )
  expect check("{source} ML") == ["1: main text: ML is used but never defined"]
}

test "code and addresses stay hidden in braces, after money and in an untidy tag" {
  source = each("\\emph\{see `a} CPU`}", "It's $5 at www.x.org/a$CPU", "<a href=x/CPU download>")
  expect check("{source} ML") == ["1: main text: ML is used but never defined"]
}

test "a <pre> that follows prose may have blank lines in it" {
  source = """
    Run this: <pre>
    CPU

    GPU
    </pre>

    ML
    """
  expect check(source) == ["7: main text: ML is used but never defined"]
}

// Each of these hides any contents that lack the characters which would end it.
table Hider    | before: Str     | after: Str        | ending: Str {
  code         | "`"             | "`"               | "`"
  html_code    | "<code>"        | "</code>"         | ""
  keys         | "<kbd>"         | "</kbd>"          | ""
  source       | "<img src=\""   | "\">"             | "\""
  link         | "[a]("          | ")"               | "()<\\\"'"
  pointed_link | "[a](<"         | ">)"              | "<>\\"
  title        | "[a](x \""      | "\")"             | "\"\\"
  image        | "![a]("         | ")"               | "()<\\\"'"
  autolink     | "<http://"      | ">"               | "<> \t"
  url          | "http://x.org/" | " "               | "<> \t\"`|()[]\u{a0};"
  www          | "www.x.org/"    | " "               | "<> \t\"`|()[]\u{a0};"
  bare_href    | "<a href="      | " download>a</a>" | "<> \t\"'`]"
  spaced_src   | "<img src = '"  | "'>"              | "'"
  href         | "<a href=\""    | "\">a</a>"        | "\""
}

// Hidden text goes between the two texts. Some have a stray mark that it mustn't pair with.
table Setting  | before: Str                     | after: Str {
  paragraph    | "Machine learning (ML), "       | " CPU"
  in_a_term    | "Machine "                      | " learning (ML)"
  heading      | "# Abstract\n\nML\n\n# So "     | "\n\nCPU"
  caption      | "Figure 1. So "                 | " ML"
  picture      | "![So "                         | " ML](x) CPU"
  link_text    | "[So "                          | " ML](x)"
  cell         | "Table 1. So\n\n| ` |\n|-|\n| " | " ML |"
  item         | "> - So "                       | "\n>   ML"
  front_matter | "---\nabstract: So "            | " ML\n---\nCPU"
  money        | "It's $5 for "                  | " ML"
  less_than    | "If p<q then "                  | " ML"
  bracket      | "[So "                          | " ML"
  rating       | "AI is $$ for "                 | " ML"
  formula      | "So "                           | " is\n$$\nAB\n\nCD\n$$\n\nML"
  citation     | "[@a, see "                     | " AI] ML"
  label        | "[a][see "                      | " AI] ML"
  superscript  | "So<sup>see "                   | " AI</sup> ML"
  latex        | "\\emph\{see "                  | " so} ML"
  attributes   | "[a]\{.b "                      | " so} ML"
  bold_heading | "# Abstract\n\nSo\n\n**On "     | " so**\n\nML"
}

test "the findings are the same whatever is in inline code or a link's address" (picks: List<u8>) {
  set_time_limit(120s)
  hider = each(Hider.all)
  setting = each(Setting.all)
  chars = "ZQ{jumble(picks)}/ZQ".char_list()
  contents = Text.from_chars(chars.filter(c => not "\n{hider.ending}".char_list().has(c)))
  expect findings_in(setting.before + hider.before + contents + hider.after + setting.after)
    == findings_in(setting.before + hider.before + "x" + hider.after + setting.after)
}

// The last column goes before each line of the code.
table CodeBlock | before: Str | after: Str | margin: Str {
  fence         | "~~~~\n"    | "\n~~~~"   | "."
  indented      | ""          | ""         | "    "
  quoted        | "> ```c\n"  | "\n> ```"  | "> ."
  listed        | "1. ~~~\n"  | "\n   ~~~" | "       "
}

test "the findings are the same whatever is in a block of code" (picks: List<u8>) {
  block = each(CodeBlock.all)
  (before, after) = each(
    ("Machine learning (ML).\n\n", "\n\nCPU"),
    ("# Abstract\n\nMachine learning (ML).\n\n", "\n\nML\n\n# Next\n\nML"),
    ("## Figure 1. ML\n", "\nCPU"),
  )
  lines = "ZQ{jumble(picks)}ZQ".lines()
  code = lines.map(line => block.margin + line).join("\n")
  plain = lines.map(_ => block.margin + "x").join("\n")
  expect findings_in(before + block.before + code + block.after + after)
    == findings_in(before + block.before + plain + block.after + after)
}

test "the findings are the same whatever is in a <pre>, wherever it opens" (picks: List<u8>) {
  opening = each("", "<div>", "So ML: ", "<td>So `a`<br>") + each("<pre>", "<PRE class=b><code>")
  code = "ZQ\n\n{jumble(picks).replace("</pre>", "x")}\nZQ"
  after = "</pre>\n\nCPU"
  expect findings_in(opening + code + after)
    == findings_in(opening + "\nx".repeat(code.count("\n")) + after)
}
