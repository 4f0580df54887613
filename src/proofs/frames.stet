// Why a pattern's frames have just its wordings. They're built from the last slot to the first.
part of frames

// Says that the feet are for this slot and place, and leave out no word that can go there.
spec fn are_feet_for(feet: [Foot], book: Workbook, slot: Slot, here: Place) -> Bool {
  (every foot in feet { foot.slot == slot and foot.place == here })
    and every word, readings in book.words {
      every reading in readings {
        if slot.takes(word, reading) and here.changes_by(word) is some(made) {
          any foot in feet { foot.syllables == reading.syllables and foot.changes == made }
        }
      }
    }
}

spec fn Frame.joins(self, foot: Foot, rest: Frame) -> Bool {
  @feet == [foot] + rest.feet
    and @length == foot.syllables + rest.length
    and @changes == foot.changes + rest.changes
}

spec fn are_lengthened(longer: [Frame], frames: [Frame], feet: [Foot], most_changes: Int) -> Bool {
  (every frame in longer {
    any rest in frames, foot in feet { frame.joins(foot, rest) }
  })
    and every rest in frames, foot in feet {
      if foot.changes + rest.changes <= most_changes {
        any frame in longer { frame.joins(foot, rest) }
      }
    }
}

spec fn Frame.is_sound(self, book: Workbook, slots: [Slot], places: [Place]) -> Bool {
  @feet.size == slots.size and every words: List<Text> {
    if @takes(book, words) {
      phrase.fills(book, slots, words, @length) and place.admit(places, words, @changes)
    }
  }
}

spec fn have(frames: [Frame], book: Workbook, words: [Text], length: Int, changes: Int) -> Bool {
  any frame in frames {
    frame.length == length and frame.changes == changes and frame.takes(book, words)
  }
}

// Says that the frames take only wordings of these slots and places, and all that make few enough
// changes.
spec fn are_endings(
  frames: [Frame],
  book: Workbook,
  slots: [Slot],
  places: [Place],
  most_changes: Int,
) -> Bool {
  (every frame in frames { frame.is_sound(book, slots, places) })
    and every words: List<Text>, length: Int, changes: Int {
      if changes <= most_changes
          and phrase.fills(book, slots, words, length)
          and place.admit(places, words, changes) {
        have(frames, book, words, length, changes)
      }
    }
}

proof fn joining_misses_nothing(
  longer: [Frame],
  frames: [Frame],
  feet: [Foot],
  book: Workbook,
  slots: [Slot],
  places: [Place],
  most_changes: Int,
  words: [Text],
  length: Int,
  changes: Int,
) {
  require not slots.is_empty() and not places.is_empty()
  require are_feet_for(feet, book, slots[0], places[0])
  require are_endings(frames, book, slots[1..], places[1..], most_changes)
  require are_lengthened(longer, frames, feet, most_changes) and changes <= most_changes
  require phrase.fills(book, slots, words, length) and place.admit(places, words, changes)
  claim have(longer, book, words, length, changes)

  phrase.fills_from_the_front(book, slots, words, length)
  prove any foot in feet {
    foot.takes(book, words[0])
      and have(frames, book, words[1..], length - foot.syllables, changes - foot.changes)
  }
}

proof fn one_more_slot(
  longer: [Frame],
  frames: [Frame],
  feet: [Foot],
  book: Workbook,
  slots: [Slot],
  places: [Place],
  most_changes: Int,
) {
  require not slots.is_empty() and not places.is_empty()
  require are_feet_for(feet, book, slots[0], places[0])
  require are_endings(frames, book, slots[1..], places[1..], most_changes)
  require are_lengthened(longer, frames, feet, most_changes)
  claim are_endings(longer, book, slots, places, most_changes)

  prove every words: List<Text>, length: Int, changes: Int {
    if changes <= most_changes
        and phrase.fills(book, slots, words, length)
        and place.admit(places, words, changes) {
      have(longer, book, words, length, changes)
    }
  } by {
    joining_misses_nothing(
      longer, frames, feet, book, slots, places, most_changes, words, length, changes,
    )
  }
}
