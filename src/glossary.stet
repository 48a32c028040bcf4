// The terms that a manuscript's list of abbreviations teaches.
import ./terms { Term }

// The keys of one name's terms, and the size of the longest term.
data Listed { keys: Set<Text> = Set(), longest: Size = 0 }

pub type Glossary { by_name: Map<Text, Listed> }

pub fn Glossary.new() -> Glossary { Glossary { by_name: Map() } }

pub fn Glossary.add(edit self, name: Str, term: Term) {
  edit listed = @by_name.get_or_insert(name, Listed {})
  listed.keys.add(term.key)
  listed.longest = max(listed.longest, term.text.size)
}

// Returns whether the term agrees with one that's listed for this name.
pub fn Glossary.gives(self, name: Str, term: Term) -> Bool {
  @by_name.get(name) is some(listed) and listed.keys.has(term.key)
}

// Spaces don't matter to agreement, so each letter of a listed term might be written as a word.
pub fn Glossary.most_words(self, name: Str) -> Size { @by_name.get(name)?.longest else 0 }
