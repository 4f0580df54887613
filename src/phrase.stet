// What a given sequence of words totals, and whether it fits the patterns. This shares nothing with
// the search's graph, so that it can check what the search finds.
import ./goal { Goal }
import ./letters { Counting, Sum }
import ./syllables { Range }
import ./workbook { Slot, Workbook }

// A phrase's arithmetic, with a sum for each word.
pub type Phrase {
  pub readonly words: List<Text>,
  pub readonly sums: List<Sum>,
  pub readonly total: Int,
}
  claim @sums.size == @words.size
  claim @total == @sums.sum(sum => sum.total)

// Says that each word's sum is the one that the table gives.
pub spec fn Phrase.follows(self, values: letters.Table, counting: Counting) -> Bool {
  every at, word in @words { letters.is_sum_of(@sums[at], word, values, counting) }
}

pub spec fn total_of(words: [Text], values: letters.Table, counting: Counting) -> Int {
  claim result >= 0

  words.sum(word => letters.total_of(word, values, counting))
}

// Fails at the first word that has a missing letter.
pub fn work_out(words: [Text], values: letters.Table, counting: Counting) -> Phrase {
  claim succeeds == every word in words { letters.can_spell(word, values) }
  claim if succeeds { result.words == words and result.follows(values, counting) }
  claim if succeeds { result.total == total_of(words, values, counting) }

  var sums = List<Sum>()
  for word in words { sums.push(letters.add_up(word, values, counting)) }
  total = sums.sum(sum => sum.total)
  Phrase { words: copy words, sums, total }
}

// Says that the words are approved, and have readings that fill the slots with that many syllables.
pub spec fn fills(book: Workbook, slots: [Slot], words: [Text], syllables: Int) -> Bool {
  claim if result {
    slots.size == words.size and every word in words { book.words.has(word) }
  }

  claim if result { syllables >= 0 }

  if slots.is_empty() or words.is_empty() { return slots.size == words.size and syllables == 0 }
  word = words[words.size - 1]
  book.words.get(word) is some(readings) and any reading in readings {
    slots[slots.size - 1].takes(word, reading)
      and fills(
        book,
        slots[..slots.size - 1],
        words[..words.size - 1],
        syllables - reading.syllables,
      )
  }
}

// `fills` takes the last word first, and the search takes the first word first.
pub proof fn fills_from_the_front(book: Workbook, slots: [Slot], words: [Text], syllables: Int) {
  require not slots.is_empty() and not words.is_empty()
  decreases words.size
  claim fills(book, slots, words, syllables)
    == (book.words.get(words[0]) is some(readings) and any reading in readings {
      slots[0].takes(words[0], reading)
        and fills(book, slots[1..], words[1..], syllables - reading.syllables)
    })

  if slots.size > 1 and words.size > 1 and book.words.get(words[words.size - 1]) is some(endings) {
    spec early_slots = slots[..slots.size - 1]
    spec early_words = words[..words.size - 1]
    prove every ending in endings {
      fills(book, early_slots, early_words, syllables - ending.syllables)
        == (book.words.get(words[0]) is some(readings) and any reading in readings {
          slots[0].takes(words[0], reading)
            and fills(
              book,
              early_slots[1..],
              early_words[1..],
              syllables - ending.syllables - reading.syllables,
            )
        })
    } by {
      fills_from_the_front(book, early_slots, early_words, syllables - ending.syllables)
    }
  }
}

pub spec fn fits(book: Workbook, words: [Text], syllables: Int) -> Bool {
  any pattern in book.patterns { fills(book, pattern, words, syllables) }
}

// Says that `syllables` is the shortest length, from `fewest` up, at which the words fit a pattern.
pub spec fn fits_first_at(book: Workbook, words: [Text], fewest: Int, syllables: Int) -> Bool {
  fits(book, words, syllables)
    and every shorter in fewest..syllables { not fits(book, words, shorter) }
}

// Says that one of the lengths is the words' shortest, from the first of them up.
pub spec fn fits_first_among(book: Workbook, words: [Text], lengths: [Int]) -> Bool {
  any length in lengths { fits_first_at(book, words, lengths[0], length) }
}

pub proof fn some_fit_is_first(book: Workbook, words: [Text], fewest: Int, syllables: Int) {
  require fewest <= syllables and fits(book, words, syllables)
  decreases syllables - fewest
  claim any first in fewest..syllables + 1 { fits_first_at(book, words, fewest, first) }

  if not fits(book, words, fewest) { some_fit_is_first(book, words, fewest + 1, syllables) }
}

// Says that the words fit a pattern at some length in the range.
pub spec fn fits_within(book: Workbook, words: [Text], range: Range) -> Bool {
  any length: Int { range.covers(length) and fits(book, words, length) }
}

// Says that the words are a chronogram for the goal.
pub spec fn reaches(book: Workbook, goal: Goal, words: [Text]) -> Bool {
  fits_within(book, words, goal.syllables)
    and total_of(words, book.values, goal.counting) == goal.year
}

// Returns each number of syllables with which the words fill the slots.
fn lengths_in(book: Workbook, slots: [Slot], words: [Text]) -> List<Int> {
  claim every length: Int { result.has(length) == fills(book, slots, words, length) }

  if slots.size != words.size { return [] }
  var lengths: List<Int> = [0]
  for at, word in words {
    invariant every length: Int {
      lengths.has(length) == fills(book, slots[..at], words[..at], length)
    }

    readings = book.words.get(word) else return []
    var longer = List<Int>()
    for tried, reading in readings {
      invariant every length: Int {
        longer.has(length) == any earlier in readings[..tried] {
          slots[at].takes(word, earlier)
            and fills(book, slots[..at], words[..at], length - earlier.syllables)
        }
      }

      if not slots[at].accepts(word, reading) { continue }
      spec before = longer
      for added, length in lengths {
        invariant every n: Int {
          longer.has(n)
            == (before.has(n)
              or any shorter in lengths[..added] { n == shorter + reading.syllables })
        }

        longer.push_unique(length + reading.syllables)
      }
    }

    lengths = longer
  }

  lengths
}

// Returns each number of syllables with which the words fit a pattern, so none if they fit none.
pub fn lengths(book: Workbook, words: [Text]) -> List<Int> {
  claim every length: Int { result.has(length) == fits(book, words, length) }

  var found = List<Int>()
  for pattern in book.patterns {
    spec before = found
    fitting = lengths_in(book, pattern, words)
    for added, length in fitting {
      invariant every n: Int { found.has(n) == (before.has(n) or fitting[..added].has(n)) }

      found.push_unique(length)
    }
  }

  found
}
