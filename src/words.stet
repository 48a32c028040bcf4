// Splits prose into words, and keeps what stands between them.
import unicode

data Word { line: Int, start: Size, end: Size }

// The words of one passage. "CPU's" and "R&D" are single words, and "RT-PCR" is two.
pub type Words { text: Text, list: List<Word> }

pub fn Words.new(prose: Str, first_line: Int) -> Words {
  // A word's line counts the line breaks before it.
  claim every word in result.list {
    word.line == first_line + result.text.bytes[..word.start].count_of('\n')
  }

  text = normalize(prose)
  var list = List<Word>(), line = first_line, at = 0
  while text.decode_char(at) is some((c, size)) {
    invariant at <= text.size and line == first_line + text.bytes[..at].count_of('\n')
    invariant every word in list {
      word.start <= text.size and word.line == first_line + text.bytes[..word.start].count_of('\n')
    }

    if is_word_char(c) {
      end = word_end(text, at)
      list.push(Word { line, start: at, end })
      at = end
    } else {
      prove (text[at] == '\n') == (c == '\n')
      if c == '\n' { line += 1 }
      at += size
    }
  }

  Words { text, list }
}

// These are replaced in order. A soft hyphen is unseen, and "--" is how Pandoc writes a dash.
const respellings: List<(Text, Text)> = [
  ("’", "'"),
  ("\u{ad}", ""),
  ("---", "—"),
  ("--", "–"),
  ("\u{2010}", "-"),
  ("\u{2011}", "-"),
  ("\u{2212}", "-"),
]

// Gives one spelling to accents, apostrophes, hyphens and dashes.
fn normalize(prose: Str) -> Text {
  var text = unicode.nfc(prose)
  for (spelling, replacement) in respellings {
    if text.contains(spelling) { text = text.replace(spelling, replacement) }
  }

  text
}

// Scripts that have no capitals have no short forms, and may put no space around one.
fn is_word_char(c: Char) -> Bool {
  unicode.is_upper(c) or unicode.is_lower(c) or unicode.is_digit(c) or c == '_'
}

fn has_word_char(text: [u8], at: Int) -> Bool {
  text.decode_char(at) is some((c, _)) and is_word_char(c)
}

fn word_end(text: [u8], start: Size) -> Size {
  claim if start <= text.size {
    start <= result <= text.size and every i in start..result { text[i] != '\n' }
  }

  var at = start
  while text.decode_char(at) is some((c, size))
      and (is_word_char(c) or c == '&' and has_word_char(text, at + 1)) {
    at += size
  }

  if text[at..].starts_with("'s") and not has_word_char(text, at + 2) { at + 2 } else { at }
}

pub fn Words.count(self) -> Size { @list.size }
pub fn Words.line(self, at: Int) -> Int { @list[at].line }
pub fn Words.word(self, at: Int) -> Str { @span(at, at + 1) }

// Returns the text of the words from..to, with all that's between them.
pub fn Words.span(self, from: Int, to: Int) -> Str { @text[@list[from].start..@list[to - 1].end] }

// Returns the text that comes just before a word, or with `count()`, after the last one.
pub fn Words.gap_before(self, at: Int) -> Str {
  start = if at == 0 { 0 } else { @list[at - 1].end }
  end = if at == @list.size { @text.size } else { @list[at].start }
  @text[start..end]
}

// Returns all the text between two words. The second may be `count()`.
pub fn Words.between(self, first: Int, second: Int) -> Str {
  @text[@list[first].end..if second == @list.size { @text.size } else { @list[second].start }]
}

// Returns whether only a decimal point parts this word from the one before it, as in "PM2.5".
pub fn Words.follows_decimal_point(self, at: Int) -> Bool {
  start = @list[at].start
  at > 0 and @gap_before(at) == "." and @text[start - 2].is_digit() and @text[start].is_digit()
}
