// Shows each placeholder as "#".
fn shown(source: Str) -> Text { render(source).text.replace(placeholder, "#") }

test "code is hidden" {
  expect shown("a `CPU` b ``x ` y`` c") == "a # b # c"
  expect shown("a <CODE class='x'>CPU</code> b <kbd>ESC</kbd>") == "a # b #"
  expect shown("`a\\` CPU `<!--`") == "# CPU #"
}

test "a stray or escaped backtick hides nothing" {
  expect shown("a `` CPU ` b") == "a `` CPU ` b"
  expect shown("\\`CPU\\`") == "`CPU`"
}

test "formulas are hidden, and money isn't" {
  expect shown("$AB$ and $$ CD $$ \\cite\{EF}") == "# and # #"
  money = each("$5 for a CPU and $6", "$5-$6", "cost ($) per CPU ($)")
  expect shown(money) == money
  expect shown("$5 for `a$CPU`") == "$5 for #"
}

test "emphasis leaves whole words" {
  expect shown("**CPU**s *C*entral <b>GPU</b>'s") == "CPUs Central GPU's"
  expect shown("_CPU_ MAX_SIZE 2*SD") == " CPU  MAX_SIZE 2 SD"
}

test "comments, tags and attributes are left out" {
  expect shown("a<!-- TODO -->b<br/><img alt='x > CPU'>c \{#sec:CPU}") == "ab  c #"
  expect shown("CPU<sup>1</sup>, p < 1 or AB > 2") == "CPU , p < 1 or AB > 2"
}

test "character references are decoded" {
  expect shown("R&amp;D R&D CPU&#8217;s&#10;") == "R&D R&D CPU’s "
}

test "hidden text keeps its line breaks" {
  expect shown("a `b\nc` d <!--\n\n--> e") == "a #\n d \n\n e"
}
