// Chooses the adjustments that take a phrase's own total to the year.
//
// The best adjustments depend only on that total. So they're chosen once for each total, before the
// search, and a wording can't be found twice.
import ./goal { Goal }
import ./letters { Counting }
import ./memory
import ./phrase
import ./workbook { Workbook }

part proofs/aims

// Positions in the workbook's adjustments.
pub type Lines = List<Size>

// Each total that a phrase may have, with its best adjustments. The best of them all come first.
pub type Aims = Map<Int, Lines>

// Says that these are different lines of the workbook, in its order, and not too many.
pub spec fn are_allowed(book: Workbook, goal: Goal, lines: [Size]) -> Bool {
  lines.size <= goal.most_adjustments
    and (every line in lines { line < book.adjustments.size })
    and every at in 1..lines.size { lines[at - 1] < lines[at] }
}

// Says that the line doesn't subtract a word that has a locked word's letter values.
pub spec fn spares(book: Workbook, line: Int, locked: [Text]) -> Bool {
  if book.adjustments.get(line) is some(adjustment) and adjustment.direction is :subtract {
    not letters.spec_has_values_of_any(adjustment.word, locked, book.values)
  }
}

// What a line adds to a total, which is negative if it subtracts.
pub spec fn shift_of(book: Workbook, counting: Counting, line: Int) -> Int {
  adjustment = book.adjustments.get(line) else return 0
  value = letters.total_of(adjustment.word, book.values, counting)
  if adjustment.direction is :add { value } else { -value }
}

// Says that the lines may be used, and that they take this total to the year.
pub spec fn close(book: Workbook, goal: Goal, locked: [Text], lines: [Size], total: Int) -> Bool {
  are_allowed(book, goal, lines)
    and (every line in lines { spares(book, line, locked) })
    and total + lines.sum(line => shift_of(book, goal.counting, line)) == goal.year
}

// Says that the words fit a pattern, and total the year with some adjustments, which may be none.
pub spec fn can_reach(book: Workbook, goal: Goal, locked: [Text], words: [Text]) -> Bool {
  phrase.fits_within(book, words, goal.syllables) and any lines: List<Size> {
    close(book, goal, locked, lines, phrase.total_of(words, book.values, goal.counting))
  }
}

// The fewest lines are best, then the earliest first line, and then the earliest second.
pub spec fn are_as_good(lines: [Size], others: [Size]) -> Bool {
  if lines.size != others.size { return lines.size < others.size }
  lines.is_empty()
    or lines[0] < others[0]
    or (lines[0] == others[0] and (lines.size == 1 or lines[1] <= others[1]))
}

// Says that the lines take this total to the year, and that no better ones do.
pub spec fn are_best(
  book: Workbook,
  goal: Goal,
  locked: [Text],
  lines: [Size],
  total: Int,
) -> Bool {
  close(book, goal, locked, lines, total) and every others: List<Size> {
    if close(book, goal, locked, others, total) { are_as_good(lines, others) }
  }
}

// Says that each aim has its best lines, and that no phrase within reach is left without an aim.
pub spec fn are_aims(aims: Aims, book: Workbook, goal: Goal, locked: [Text]) -> Bool {
  (every total, lines in aims { are_best(book, goal, locked, lines, total) })
    and every words: List<Text> {
      can_reach(book, goal, locked, words)
        == (phrase.fits_within(book, words, goal.syllables)
          and aims.has(phrase.total_of(words, book.values, goal.counting)))
    }
}

// Returns what each line adds to a total, or none if it might subtract a locked word.
fn shifts_of(book: Workbook, counting: Counting, locked: [Text]) -> List<Int?> {
  claim result.size == book.adjustments.size and every line, shift in result {
    (shift is not none) == spares(book, line, locked)
      and if shift is some(amount) { amount == shift_of(book, counting, line) }
  }

  book.adjustments.map(adjustment => {
    value = book.add_up(adjustment.word, counting).total
    match adjustment.direction {
      :add => some(value)
      :subtract if letters.has_values_of_any(adjustment.word, locked, book.values) => none
      :subtract => some(-value)
    }
  })
}

// Returns a total that no phrase is above.
fn highest_total(book: Workbook, goal: Goal) -> i128 {
  claim every words: List<Text> {
    if phrase.fits_within(book, words, goal.syllables) {
      phrase.total_of(words, book.values, goal.counting) <= result
    }
  }

  var largest = 0, longest = 0
  for word, _ in book.words {
    largest = max(largest, book.add_up(word, goal.counting).total)
  }

  for at, pattern in book.patterns {
    invariant every earlier in book.patterns[..at] { earlier.size <= longest }

    longest = max(longest, pattern.size)
  }

  prove every words: List<Text> {
    if phrase.fits_within(book, words, goal.syllables) {
      phrase.total_of(words, book.values, goal.counting) <= largest * longest
    }
  } by {
    total_is_bounded(words, book.values, goal.counting, largest, longest)
  }

  i128(largest) * longest
}

// Keeps the lines, unless better ones came first or no phrase can have their total. That leaves out
// what overflows when a word is subtracted to reach the largest of years.
fn consider(edit aims: Aims, take lines: Lines, total: i128, highest: i128) {
  if 0 <= total <= highest { _ = aims.get_or_insert(Int(total), lines) }
}

// Tries every choice of lines, from the best to the worst.
pub fn aims_for(book: Workbook, goal: Goal, locked: [Text]) -> Aims {
  claim are_aims(result, book, goal, locked)

  var aims: Aims = Map()
  aims[goal.year] = []
  if goal.most_adjustments == 0 { return aims }

  shifts = shifts_of(book, goal.counting, locked)
  highest = highest_total(book, goal)
  year = i128(goal.year)
  for only in 0..shifts.size {
    invariant are_tried_before(aims, book, goal, locked, highest, [only])

    shift = shifts[only] else continue
    consider(edit aims, [only], year - shift, highest)
  }

  if goal.most_adjustments == 1 {
    proof all_were_tried(aims, book, goal, locked, highest, [shifts.size])
    return aims
  }

  for first in 0..shifts.size {
    invariant are_tried_before(aims, book, goal, locked, highest, [first, first])

    first_shift = shifts[first] else continue
    for second in first + 1..shifts.size {
      invariant are_tried_before(aims, book, goal, locked, highest, [first, second])

      second_shift = shifts[second] else continue
      consider(edit aims, [first, second], year - first_shift - second_shift, highest)
    }

    memory.yield_to_watcher()
  }

  proof all_were_tried(aims, book, goal, locked, highest, [shifts.size, shifts.size])

  aims
}
