// Finds the word lines that the patterns leave out, which may be mistyped or kept for later.
import ./workbook { Reading, Slot, Workbook }

pub type Cause = unused_kind(Text) | unused_word(Text) | kindless_reading(Text)
pub data Warning { line_number: Int, cause: Cause }

pub fn Warning.message(self) -> Text {
  match @cause {
    :unused_kind(kind) => "no pattern uses the kind {kind}"
    :unused_word(word) => "no pattern can use the word {word}"
    :kindless_reading(word) => "this reading of {word} has no kind"
  }
}

// Says that the warning is about this line of the word, or about one of the line's kinds.
pub spec fn Warning.covers(self, word: Str, reading: Reading) -> Bool {
  match @cause {
    :unused_kind(kind) => reading.kinds.has(kind)
    :unused_word(named) | :kindless_reading(named) =>
      named == word and @line_number == reading.line_number
  }
}

pub spec fn is_usable(book: Workbook, word: Str, reading: Reading) -> Bool {
  any pattern in book.patterns {
    any slot in pattern { slot.takes(word, reading) }
  }
}

spec fn is_taken_by(slots: Set<Slot>, word: Text, reading: Reading) -> Bool {
  slots.has(:fixed_word(word)) or any kind in reading.kinds { slots.has(:any_of_kind(kind)) }
}

// Returns the warnings for one word's lines, with a kind's on every line that has it.
fn about_word(word: Text, readings: [Reading], slots: Set<Slot>) -> List<Warning> {
  claim every reading in readings {
    is_taken_by(slots, word, reading) or any warning in result { warning.covers(word, reading) }
  }

  has_kind = readings.any(reading => not reading.kinds.is_empty())
  readings.flat_map(reading => {
    causes: List<Cause> = if not reading.kinds.is_empty() {
      reading.kinds
        .filter(kind => not slots.has(:any_of_kind(kind)))
        .map(kind => Cause.unused_kind(kind))
    } else if slots.has(:fixed_word(word)) {
      []
    } else if has_kind {
      [:kindless_reading(word)]
    } else {
      [:unused_word(word)]
    }

    causes.map(cause => Warning { line_number: reading.line_number, cause })
  })
}

// Leaves out all but the first warning about each kind.
fn once_for_each_kind(warnings: [Warning]) -> List<Warning> {
  claim every warning in warnings { warning.is_given_in(result) }

  var kept = List<Warning>(), kinds = Set<Text>()
  for warning in warnings {
    invariant every kind in kinds {
      any given in kept { given.cause == :unused_kind(kind) }
    }

    if warning.cause is :unused_kind(kind) {
      if kinds.has(kind) { continue }
      kinds.add(kind)
    }

    kept.push(warning)
  }

  kept
}

spec fn Warning.is_given_in(self, warnings: [Warning]) -> Bool {
  any given in warnings {
    given.cause == @cause and (given.line_number == @line_number or @cause is :unused_kind(_))
  }
}

// Returns the warnings in the order of their lines, and of the kinds within a line.
pub fn find_all(book: Workbook) -> List<Warning> {
  // No word line drops out in silence.
  claim every word, readings in book.words {
    every reading in readings {
      is_usable(book, word, reading) or any warning in result { warning.covers(word, reading) }
    }
  }

  slots = Set.of(book.patterns.flatten())
  prove every slot in slots {
    any pattern in book.patterns { pattern.has(slot) }
  }

  var found = List<Warning>()
  for word, readings in book.words {
    invariant every done, lines in book.words {
      _rest.has(done) or every reading in lines {
        is_taken_by(slots, done, reading) or any warning in found { warning.covers(done, reading) }
      }
    }

    found.append(about_word(word, readings, slots))
  }

  once_for_each_kind(found.sorted_by(warning => warning.line_number))
}
