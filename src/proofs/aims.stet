// Why the aims leave out no total that a phrase could have, and give each its best lines.
part of adjust

// The total that these lines take to the year. It may be too large for an Int.
spec fn total_for(book: Workbook, goal: Goal, lines: [Size]) -> Int {
  goal.year - lines.sum(line => shift_of(book, goal.counting, line))
}

// Says that every choice of lines that's better than `next` has been tried.
spec fn are_tried_before(
  aims: Aims,
  book: Workbook,
  goal: Goal,
  locked: [Text],
  highest: i128,
  next: [Size],
) -> Bool {
  (every total, lines in aims { are_best(book, goal, locked, lines, total) })
    and every lines: List<Size> {
      total = total_for(book, goal, lines)
      if close(book, goal, locked, lines, total)
          and 0 <= total <= highest
          and not are_as_good(next, lines) {
        aims.has(total)
      }
    }
}

proof fn total_is_bounded(
  words: [Text],
  values: letters.Table,
  counting: Counting,
  largest: Int,
  longest: Int,
) {
  require largest >= 0 and words.size <= longest
  require every word in words { letters.total_of(word, values, counting) <= largest }
  decreases words.size
  claim phrase.total_of(words, values, counting) <= largest * longest

  if not words.is_empty() {
    total_is_bounded(words[..words.size - 1], values, counting, largest, longest - 1)
  }
}

proof fn all_were_tried(
  aims: Aims,
  book: Workbook,
  goal: Goal,
  locked: [Text],
  highest: i128,
  next: [Size],
) {
  require are_tried_before(aims, book, goal, locked, highest, next)
  require next.size == goal.most_adjustments > 0 and next[0] == book.adjustments.size
  require every words: List<Text> {
    if phrase.fits_within(book, words, goal.syllables) {
      phrase.total_of(words, book.values, goal.counting) <= highest
    }
  }

  claim are_aims(aims, book, goal, locked)
}
