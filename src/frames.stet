// Splits patterns into frames, which say how many syllables each slot has, and whether it changes
// the draft. Any word that fits a frame's slot will then do there, whatever the other words are.
import ./phrase
import ./place { Place }
import ./syllables { SlotLengths }
import ./workbook { Slot, Workbook }

part proofs/frames

pub data Foot { slot: Slot, syllables: Int, place: Place, changes: Int }
pub data Frame { feet: List<Foot>, length: Int, changes: Int }

pub spec fn Foot.takes(self, book: Workbook, word: Text) -> Bool {
  @place.changes_by(word) == @changes
    and book.words.get(word) is some(readings)
    and any reading in readings {
      @slot.takes(word, reading) and reading.syllables == @syllables
    }
}

pub spec fn Frame.takes(self, book: Workbook, words: [Text]) -> Bool {
  words.size == @feet.size and every at, foot in @feet { foot.takes(book, words[at]) }
}

// Says that one of the frames has this length and takes the words.
pub spec fn fit(frames: [Frame], book: Workbook, words: [Text], length: Int) -> Bool {
  any frame in frames { frame.length == length and frame.takes(book, words) }
}

// Says that the frames have just the wordings that fit a pattern and make that many changes.
pub spec fn are_frames(frames: [Frame], book: Workbook, places: [Place], changes: Int) -> Bool {
  (every frame in frames { frame.feet.size == places.size })
    and every words: List<Text>, length: Int {
      fit(frames, book, words, length)
        == (phrase.fits(book, words, length) and place.admit(places, words, changes))
    }
}

// Says of each of the workbook's words whether it can go here.
pub fn Foot.fitting(self, book: Workbook) -> List<Bool> {
  claim result.size == book.words.size
    and every at, word in book.spellings() { result[at] == @takes(book, word) }

  book.words.map((word, readings) => {
    readings.any(reading => reading.syllables == @syllables and @slot.accepts(word, reading))
      and @place.changes_by(word) == @changes
  })
}

// Returns the syllables that the draft's word can have in the slot, so none if it isn't approved.
fn own_lengths(book: Workbook, slot: Slot, word: Str) -> List<Int> {
  claim if book.words.get(word) is some(readings) {
    every reading in readings {
      if slot.takes(word, reading) { result.has(reading.syllables) }
    }
  }

  readings = book.words.get(word) else return []
  readings.filter(reading => slot.accepts(word, reading)).map(reading => Int(reading.syllables))
}

fn feet_of(slot: Slot, lengths: [Int], place: Place, changes: Int) -> List<Foot> {
  claim every foot in result { foot.slot == slot and foot.place == place }
  claim every length in lengths {
    any foot in result { foot.syllables == length and foot.changes == changes }
  }

  lengths.map(syllables => Foot { slot, syllables, place, changes })
}

fn feet_for(book: Workbook, slot: Slot, place: Place, slot_lengths: SlotLengths) -> List<Foot> {
  proved require slot_lengths.has_all(book.words)
  claim are_feet_for(result, book, slot, place)

  match place {
    :open => feet_of(slot, slot_lengths.of(slot).keys(), place, changes: 0)
    :locked(word) => feet_of(slot, own_lengths(book, slot, word), place, changes: 0)
    :unlocked(word) => feet_of(slot, own_lengths(book, slot, word), place, changes: 0)
      + feet_of(slot, slot_lengths.of(slot).keys(), place, changes: 1)
  }
}

// Puts each foot before each frame, unless that makes too many changes.
fn lengthened(frames: [Frame], feet: [Foot], most_changes: Int) -> List<Frame> {
  claim are_lengthened(result, frames, feet, most_changes)

  frames
    .flat_map(frame => feet.map(foot => Frame {
      feet: [foot] + frame.feet,
      length: foot.syllables + frame.length,
      changes: foot.changes + frame.changes,
    }))
    .filter(frame => frame.changes <= most_changes)
}

// Returns the frames of one pattern, or none if there may be more than `most`.
fn frames_of(
  book: Workbook,
  slots: [Slot],
  places: [Place],
  changes: Int,
  slot_lengths: SlotLengths,
  most: Int,
) -> List<Frame>? {
  proved require slot_lengths.has_all(book.words) and slots.size == places.size
  claim if result is some(frames) {
    (every frame in frames { frame.feet.size == slots.size })
      and every words: List<Text>, length: Int {
        fit(frames, book, words, length)
          == (phrase.fills(book, slots, words, length) and place.admit(places, words, changes))
      }
  }

  var frames: List<Frame> = [Frame { feet: [], length: 0, changes: 0 }]
  for at, slot in reverse slots {
    invariant are_endings(frames, book, slots[at..], places[at..], changes)

    feet = feet_for(book, slot, places[at], slot_lengths)
    if frames.size * feet.size > most { return none }
    longer = lengthened(frames, feet, changes)
    proof one_more_slot(longer, frames, feet, book, slots[at..], places[at..], changes)
    frames = longer
  }

  frames.filter(frame => frame.changes == changes)
}

// Returns the frames of all the patterns that could fill the places, or none if there may be more
// than `most`.
pub fn find(book: Workbook, places: [Place], changes: Int, most: Int) -> List<Frame>? {
  claim if result is some(frames) { are_frames(frames, book, places, changes) }

  slot_lengths = SlotLengths(book.words)
  var frames = Set<Frame>()
  for at, pattern in book.patterns {
    invariant every frame in frames { frame.feet.size == places.size }
    invariant every words: List<Text>, length: Int {
      fit(frames.keys(), book, words, length)
        == (place.admit(places, words, changes)
          and any earlier in book.patterns[..at] { phrase.fills(book, earlier, words, length) })
    }

    if pattern.size != places.size { continue }
    frames.extend(try frames_of(book, pattern, places, changes, slot_lengths, most - frames.size))
  }

  frames.keys()
}
