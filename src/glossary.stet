// The terms that a manuscript's list of abbreviations teaches.
import ./terms { Term }

// Words that are put before a term can respell only the start of its key, and fewer bytes than
// this.
const unsettled_bytes = 16

pub type Glossary { keys_by_name: Map<Text, Set<Text>> }

pub fn Glossary.new() -> Glossary { Glossary { keys_by_name: Map() } }

pub fn Glossary.add(edit self, name: Str, term: Term) {
  @keys_by_name.get_or_insert(name, Set()).add(term.key)
}

// Returns whether the term agrees with one that's listed for this name.
pub fn Glossary.gives(self, name: Str, term: Term) -> Bool {
  @keys_by_name.get(name) is some(keys) and keys.has(term.key)
}

// Returns whether it might, with more words before it.
pub fn Glossary.may_give_longer(self, name: Str, term: Term) -> Bool {
  ending = term.key.bytes[min(unsettled_bytes, term.key.size)..]
  @keys_by_name.get(name) is some(keys) and keys.any(key => key.bytes.ends_with(ending))
}
