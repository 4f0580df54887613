// A nearly correct phrase, and the words in it that mustn't change.
import ./letters

// A locked word is locked wherever the draft has it.
pub data Draft { words: List<Text>, locked: List<Text> }

// Says that no letter of the draft is missing from the table.
pub spec fn Draft.is_spelled_by(self, values: letters.Table) -> Bool {
  every word in @words { letters.can_spell(word, values) }
}

// Says that `words` replace the draft's one for one, and leave each locked word in its place.
pub spec fn Draft.allows(self, words: [Text]) -> Bool {
  words.size == @words.size and every at, word in @words {
    if @locked.has(word) { words[at] == word }
  }
}

// The positions at which `words` differ from the draft.
pub spec fn Draft.changes_in(self, words: [Text]) -> [Int] {
  range_list(0, @words.size).filter(at => words.get(at) != @words.get(at))
}

pub fn Draft.is_locked(self, position: Size) -> Bool { @locked.has(@words[position]) }

pub fn Draft.unlocked_count(self) -> Int { @words.count(word => not @locked.has(word)) }
