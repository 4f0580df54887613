// A nearly correct phrase, and the words in it that mustn't change.

// A locked word is locked wherever the draft has it.
pub data Draft { words: List<Text>, locked: List<Text> }

pub fn Draft.is_locked(self, position: Size) -> Bool { @locked.has(@words[position]) }

pub fn Draft.unlocked_count(self) -> Int { @words.count(word => not @locked.has(word)) }
