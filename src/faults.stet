// Decides what's wrong with each abbreviation, given the places that mention it.
import ./terms { Term }

// Where a definition stands. A key with no table may be for a picture, whose uses can't be seen.
pub type Place = prose | key | key_of_table

// One appearance of an abbreviation. It's a definition if it has a term, and otherwise a use.
pub data Mention {
  name: Text,
  line: Int,
  term: Term? = none,
  place: Place = :prose,
  is_in_parentheses: Bool = false,  // The author may have meant such a use as a definition.
}

pub fn Mention.is_definition(self) -> Bool { @term is not none }
pub fn Mention.is_entry(self) -> Bool { @is_definition() and @place is not :prose }

// What's wrong with one abbreviation in one section. It may have several faults, or none.
pub data Faults {
  early_uses: List<Mention>,  // These come before any definition, and no key has the name.
  definition: Mention?,       // This is the first one.
  conflicts: List<Mention>,   // These definitions disagree with the first.
  is_unused: Bool,
  unused_entry: Mention? = none,
}

pub fn Faults.is_clean(self) -> Bool {
  @early_uses.is_empty() and @conflicts.is_empty() and not @is_unused and @unused_entry is none
}

fn disagree(a: Mention, b: Mention) -> Bool {
  a.term is some(first) and b.term is some(second) and not first.agrees_with(second)
}

pub spec fn is_first_definition(mentions: [Mention], at: Int) -> Bool {
  0 <= at < mentions.size
    and mentions[at].is_definition()
    and every i in 0..at { not mentions[i].is_definition() }
}

pub spec fn is_in_key(mentions: [Mention]) -> Bool {
  any mention in mentions { mention.term is not none and mention.place is not :prose }
}

// This is the first entry in the key of a table, and there's no use before or after it.
pub spec fn is_unused_entry(mentions: [Mention], at: Int) -> Bool {
  0 <= at < mentions.size
    and mentions[at].place is :key_of_table
    and (every i in 0..at { mentions[i].place is :prose })
    and every mention in mentions { mention.term is not none }
}

// The rules, for all of one abbreviation's mentions in reading order.
pub spec fn are_faults_of(faults: Faults, mentions: [Mention]) -> Bool {
  if faults.definition is some(first) {
    mentions.find_where(mention => mention.is_definition()) is some(at)
      and is_first_definition(mentions, at)
      and first == mentions[at]
      and faults.early_uses == mentions[..if is_in_key(mentions) { 0 } else { at }]
      and faults.conflicts == mentions[at + 1..].filter(later => disagree(first, later))
      and faults.is_unused
        == (not is_in_key(mentions) and every later in mentions[at + 1..] { later.is_definition() })
      and if faults.unused_entry is some(entry) {
        any i in 0..mentions.size { is_unused_entry(mentions, i) and entry == mentions[i] }
      } else {
        every i in 0..mentions.size { not is_unused_entry(mentions, i) }
      }
  } else {
    (every mention in mentions { not mention.is_definition() })
      and faults.early_uses == mentions
      and faults.conflicts.is_empty()
      and not faults.is_unused
      and faults.unused_entry is none
  }
}

fn judge(mentions: [Mention]) -> Faults {
  claim are_faults_of(result, mentions)

  // An author who defines an abbreviation once, and then uses it, hears nothing about it.
  claim if mentions.size >= 2
      and mentions[0].is_definition()
      and every i in 1..mentions.size { not mentions[i].is_definition() } {
    result.is_clean()
  }

  // If nothing is reported, no reader meets the abbreviation unexplained, or explained for nothing.
  // A key explains it wherever it stands, and one with no table may explain a picture.
  claim if result.is_clean() and mentions.size > 0 {
    (mentions[0].is_definition() or is_in_key(mentions))
      and mentions.any(mention => not mention.is_definition() or mention.place is :key)
  }

  // There's a conflict exactly if some two terms disagree, so their order doesn't decide it.
  claim result.conflicts.is_empty() == every a in mentions {
    every b in mentions {
      if a.term is some(one) and b.term is some(other) { one.agrees_with(other) }
    }
  }

  at = mentions.find_where(mention => mention.is_definition()) else return Faults {
    early_uses: mentions.list(),
    definition: none,
    conflicts: [],
    is_unused: false,
  }

  first = mentions[at]
  conflicts = mentions[at + 1..].filter(later => disagree(first, later))

  // An entry defines its name for the whole caption, wherever it stands.
  if mentions.find_where(mention => mention.is_entry()) is some(entry) {
    is_needless =
      mentions[entry].place is :key_of_table and mentions.all(mention => mention.is_definition())
    return Faults {
      early_uses: [],
      definition: first,
      conflicts,
      is_unused: false,
      unused_entry: if is_needless { mentions[entry] } else { none },
    }
  }

  Faults {
    early_uses: mentions[..at].list(),
    definition: first,
    conflicts,
    is_unused: mentions[at + 1..].all(later => later.is_definition()),
  }
}

pub data Verdict { name: Text, faults: Faults }

// Judges each abbreviation of one section, whose mentions are in reading order.
pub fn check_section(mentions: [Mention]) -> List<Verdict> {
  // No abbreviation is overlooked.
  claim every mention in mentions { result.any(verdict => verdict.name == mention.name) }

  // Each is judged by all of its own mentions, and by nothing else.
  claim every verdict in result {
    are_faults_of(verdict.faults, mentions.filter(mention => mention.name == verdict.name))
  }

  mentions
    .group_by(mention => mention.name)
    .map((name, group) => Verdict { name, faults: judge(group) })
}
