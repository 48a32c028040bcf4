// The steps that show that other sections can't change a section's own mentions.
part of mentions

// A search that passes over words where nothing is settled loses nothing.
proof fn skips_nothing(passage: Prose, from: Int, to: Int, defined: Set<Text>, known: Set<Text>) {
  require 0 <= from <= to <= passage.words.count()
  require every at in from..to { settled_at(passage, at, defined, known) is none }
  decreases to - from

  claim own_mentions(passage, from, defined, known) == own_mentions(passage, to, defined, known)

  if from < to { skips_nothing(passage, from + 1, to, defined, known) }
}
