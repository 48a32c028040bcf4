fn use(line: Int) -> Mention { Mention { name: "ML", line } }

fn define(line: Int, term: Str = "machine learning") -> Mention {
  Mention { name: "ML", line, term: Term(term) }
}

test "a definition and then a use is clean" {
  expect judge([define(1), use(1)]).is_clean()
  expect judge([define(1), use(2), define(3, "Machine-Learning")]).is_clean()
}

test "uses before the definition are early, even on its line" {
  expect judge([use(1), use(2), define(2), use(3)]) == Faults {
    early_uses: [use(1), use(2)],
    definition: define(2),
    conflicts: [],
    is_unused: false,
  }
}

test "with no definition, every use is early" {
  expect judge([use(1), use(9)])
    == Faults { early_uses: [use(1), use(9)], definition: none, conflicts: [], is_unused: false }
}

test "neither an earlier use nor a second definition is a reuse" {
  expect judge([define(1)]).is_unused
  expect judge([use(1), define(2)]).is_unused
  expect judge([define(1), define(2)]).is_unused
}

test "each definition that disagrees with the first is a conflict" {
  other = define(2, "maximum likelihood")
  third = define(4, "markup language")
  expect judge([define(1), other, define(3), third, use(5)]).conflicts == [other, third]
}

test "abbreviations are judged apart" {
  verdicts = check_section([define(1), Mention { name: "AI", line: 2 }, use(3)])
  expect verdicts.map(verdict => (verdict.name, verdict.faults.is_clean()))
    == [("ML", true), ("AI", false)]
  expect check_section([]).is_empty()
}

fn entry(line: Int, place: Place, term: Str = "machine learning") -> Mention {
  Mention { ..define(line, term), place }
}

test "an entry defines its name wherever it stands" {
  var mentions: List<Mention> = [use(1), define(2)]
  mentions.insert(each(0..3), entry(3, each(Place.key, Place.key_of_table)))
  expect judge(mentions).is_clean()
}

test "only a table's key can have an unused entry, and that's the first" {
  expect judge([entry(1, :key)]).is_clean()
  expect judge([define(1), entry(2, :key_of_table), entry(3, :key_of_table)]) == Faults {
    early_uses: [],
    definition: define(1),
    conflicts: [],
    is_unused: false,
    unused_entry: entry(2, :key_of_table),
  }
}

test "an entry conflicts as any definition does" {
  other = entry(2, :key, "maximum likelihood")
  expect judge([each(define(1), entry(1, :key)), other]).conflicts == [other]
  expect judge([other, define(3)]).conflicts == [define(3)]
}
