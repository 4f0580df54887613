// Splits patterns into frames, which say how many syllables each slot has. Any word that fits a
// frame's slot will then do there, whatever the other words are.
import ./phrase
import ./syllables { SlotLengths }
import ./workbook { Slot, Workbook }

pub data Foot { slot: Slot, syllables: Int }
pub data Frame { feet: List<Foot>, length: Int }

pub spec fn Foot.takes(self, book: Workbook, word: Text) -> Bool {
  book.words.get(word) is some(readings) and any reading in readings {
    @slot.takes(word, reading) and reading.syllables == @syllables
  }
}

pub spec fn Frame.takes(self, book: Workbook, words: [Text]) -> Bool {
  words.size == @feet.size and every at, foot in @feet { foot.takes(book, words[at]) }
}

// Says that one of the frames has this length and takes the words.
pub spec fn fit(frames: [Frame], book: Workbook, words: [Text], length: Int) -> Bool {
  any frame in frames { frame.length == length and frame.takes(book, words) }
}

// Says that the frames have just the wordings of the patterns that have `word_count` slots.
pub spec fn are_frames(frames: [Frame], book: Workbook, word_count: Int) -> Bool {
  (every frame in frames { frame.feet.size == word_count })
    and every words: List<Text>, length: Int {
      fit(frames, book, words, length)
        == (words.size == word_count and phrase.fits(book, words, length))
    }
}

// Says of each of the workbook's words whether it can go here.
pub fn Foot.fitting(self, book: Workbook) -> List<Bool> {
  claim result.size == book.words.size
    and every at, word in book.spellings() { result[at] == @takes(book, word) }

  book.words.map((word, readings) => {
    readings.any(reading => reading.syllables == @syllables and @slot.accepts(word, reading))
  })
}

// Returns none if the slots have more than `most` frames.
fn frames_of(book: Workbook, slots: [Slot], slot_lengths: SlotLengths, most: Int) -> List<Frame>? {
  proved require slot_lengths.has_all(book.words)
  claim if result is some(frames) {
    (every frame in frames { frame.feet.size == slots.size })
      and every words: List<Text>, length: Int {
        fit(frames, book, words, length) == phrase.fills(book, slots, words, length)
      }
  }

  var frames: List<Frame> = [Frame { feet: [], length: 0 }]
  for slot in slots {
    lengths = slot_lengths.of(slot).keys()
    if frames.size * lengths.size > most { return none }
    frames = frames.flat_map(frame => lengths.map(syllables => Frame {
      feet: frame.feet + [Foot { slot, syllables }],
      length: frame.length + syllables,
    }))
  }

  frames
}

// Returns the frames of the patterns that have `word_count` slots, unless there are over `most`.
pub fn find(
  book: Workbook,
  word_count: Size,
  slot_lengths: SlotLengths,
  most: Int,
) -> List<Frame>? {
  proved require slot_lengths.has_all(book.words)
  claim if result is some(frames) { are_frames(frames, book, word_count) }

  var frames = Set<Frame>()
  for pattern in book.patterns {
    if pattern.size != word_count { continue }
    frames.extend(try frames_of(book, pattern, slot_lengths, most - frames.size))
  }

  frames.keys()
}
