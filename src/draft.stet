// A nearly correct phrase, and the words in it that mustn't change.
import ./letters
import ./place { Place }

// A locked word is locked wherever the draft has it.
pub data Draft { words: List<Text>, locked: List<Text> }

// Says that no letter of the draft is missing from the table.
pub spec fn Draft.is_spelled_by(self, values: letters.Table) -> Bool {
  every word in @words { letters.can_spell(word, values) }
}

// Says that `words` replace the draft's one for one, and leave each locked word in its place.
pub spec fn Draft.allows(self, words: [Text]) -> Bool {
  words.size == @words.size and every at, word in @words {
    if @locked.has(word) { words[at] == word }
  }
}

// The positions at which `words` differ from the draft.
pub spec fn Draft.changes_in(self, words: [Text]) -> [Int] {
  range_list(0, @words.size).filter(at => words.get(at) != @words.get(at))
}

pub fn Draft.is_locked(self, position: Size) -> Bool { @locked.has(@words[position]) }

// Returns the places that a revision has to fill.
pub fn Draft.places(self) -> List<Place> {
  claim result.size == @words.size
  claim every words: List<Text>, changes: Int {
    place.admit(result, words, changes) == (@allows(words) and @changes_in(words).size == changes)
  }

  places = @words.map(word => if @locked.has(word) { Place.locked(word) } else { :unlocked(word) })
  prove every words: List<Text>, changes: Int {
    place.admit(places, words, changes) == (@allows(words) and @changes_in(words).size == changes)
  } by {
    places_admit_revisions(self, places, words, 0, changes)
  }

  places
}

proof fn places_admit_revisions(
  draft: Draft,
  places: [Place],
  words: [Text],
  position: Int,
  changes: Int,
) {
  require places.size == draft.words.size and every at, word in draft.words {
    places[at] == if draft.locked.has(word) { Place.locked(word) } else { :unlocked(word) }
  }

  require 0 <= position <= words.size and position <= places.size
  decreases words.size - position
  claim place.admit(places[position..], words[position..], changes)
    == (words.size == draft.words.size
      and (every at in position..words.size {
        if draft.locked.has(draft.words[at]) { words[at] == draft.words[at] }
      })
      and range_list(position, draft.words.size).count(at => words.get(at) != draft.words.get(at))
        == changes)

  if position < words.size and position < draft.words.size {
    made = Int(words[position] != draft.words[position])
    places_admit_revisions(draft, places, words, position + 1, changes - made)
  }
}
