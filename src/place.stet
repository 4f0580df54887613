// Which words a wording may have in each of its places, and which of them change a draft.

// A place is open if there's no draft. Otherwise it has the draft's word.
pub type Place = open | locked(Text) | unlocked(Text)

// Returns the changes that putting `word` here makes, or none if it can't go here.
pub fn Place.changes_by(self, word: Str) -> Int? {
  match self {
    :open => 0
    :locked(drafted) => if word == drafted { 0 } else { none }
    :unlocked(drafted) => Int(word != drafted)
  }
}

pub spec fn unlocked_in(places: [Place]) -> Int { places.count(place => place is :unlocked(_)) }

pub fn most_changes(places: [Place]) -> Int {
  claim result == unlocked_in(places)

  places.count(place => place is :unlocked(_))
}

// Says that the words can go in the places, and make just that many changes.
pub spec fn admit(places: [Place], words: [Text], changes: Int) -> Bool {
  decreases words.size
  claim if result {
    places.size == words.size and 0 <= changes <= unlocked_in(places)
  }

  if places.is_empty() or words.is_empty() { return places.size == words.size and changes == 0 }
  places[0].changes_by(words[0]) is some(made) and admit(places[1..], words[1..], changes - made)
}

// Returns places that take any words.
pub fn all_open(count: Size) -> List<Place> {
  claim result.size == count
  claim every words: List<Text> { admit(result, words, 0) == (words.size == count) }

  places = List.filled(count, Place.open)
  prove every words: List<Text> { admit(places, words, 0) == (words.size == count) } by {
    open_places_admit_all(places, words)
  }

  places
}

proof fn open_places_admit_all(places: [Place], words: [Text]) {
  require every place in places { place is :open }
  decreases words.size
  claim admit(places, words, 0) == (words.size == places.size)

  if not places.is_empty() and not words.is_empty() {
    open_places_admit_all(places[1..], words[1..])
  }
}
