// Chooses the adjustments that take a phrase's own total to the year.
//
// The best adjustments depend only on that total. So they're chosen once for each total, before the
// search, and a wording can't be found twice.
import tasks
import ./goal { Goal }
import ./letters { Counting }
import ./phrase
import ./workbook { Workbook }

// Positions in the workbook's adjustments.
pub type Lines = List<Size>

// Each total that a phrase may have, with its best adjustments. The best of them all come first.
pub type Aims = Map<Int, Lines>

// Says that these are different lines of the workbook, in its order, and not too many.
pub spec fn are_allowed(book: Workbook, goal: Goal, lines: [Size]) -> Bool {
  lines.size <= goal.most_adjustments
    and (every line in lines { line < book.adjustments.size })
    and every at in 1..lines.size { lines[at - 1] < lines[at] }
}

// Says that none of the lines subtracts a locked word.
pub spec fn spare(book: Workbook, lines: [Size], locked: [Text]) -> Bool {
  every line in lines {
    if book.adjustments.get(line) is some(adjustment) and adjustment.direction is :subtract {
      not locked.has(adjustment.word)
    }
  }
}

// What a line adds to a total, which is negative if it subtracts.
pub spec fn shift_of(book: Workbook, counting: Counting, line: Int) -> Int {
  adjustment = book.adjustments.get(line) else return 0
  value = letters.total_of(adjustment.word, book.values, counting)
  if adjustment.direction is :add { value } else { -value }
}

// Says that the lines may be used, and that they take this total to the year.
pub spec fn close(book: Workbook, goal: Goal, locked: [Text], lines: [Size], total: Int) -> Bool {
  are_allowed(book, goal, lines)
    and spare(book, lines, locked)
    and total + lines.sum(line => shift_of(book, goal.counting, line)) == goal.year
}

// Says that the words fit a pattern, and total the year with some adjustments, which may be none.
pub spec fn can_reach(book: Workbook, goal: Goal, locked: [Text], words: [Text]) -> Bool {
  phrase.fits(book, words, goal.syllables) and any lines: List<Size> {
    close(book, goal, locked, lines, phrase.total_of(words, book.values, goal.counting))
  }
}

// The fewest lines are best, then the earliest first line, and then the earliest second.
pub spec fn are_as_good(lines: [Size], others: [Size]) -> Bool {
  if lines.size != others.size { return lines.size < others.size }
  lines.is_empty()
    or lines[0] < others[0]
    or (lines[0] == others[0] and (lines.size == 1 or lines[1] <= others[1]))
}

// Only lines that may be used are paired, and each has what it adds to a total.
type Usable { line: Size, shift: Int }

fn usable_lines(book: Workbook, counting: Counting, locked: [Text]) -> List<Usable> {
  var usable = List<Usable>()
  for line, adjustment in book.adjustments {
    value = book.add_up(adjustment.word, counting).total
    match adjustment.direction {
      :add => usable.push(Usable { line, shift: value })
      :subtract => if not locked.has(adjustment.word) {
        usable.push(Usable { line, shift: -value })
      }
    }
  }

  usable
}

// Returns a total that no phrase is above.
fn highest_total(book: Workbook, counting: Counting) -> i128 {
  var largest = 0, longest = 0
  for word, _ in book.words { largest = max(largest, book.add_up(word, counting).total) }
  for pattern in book.patterns { longest = max(longest, pattern.size) }
  i128(largest) * longest
}

// Keeps the lines, unless better ones came first or no phrase can have their total. That leaves out
// what overflows when a word is subtracted to reach the largest of years.
fn consider(edit aims: Aims, take lines: Lines, total: i128, highest: i128) {
  if 0 <= total <= highest { _ = aims.get_or_insert(Int(total), lines) }
}

pub fn aims_for(book: Workbook, goal: Goal, locked: [Text]) -> Aims {
  var aims: Aims = Map()
  aims[goal.year] = []
  if goal.most_adjustments == 0 { return aims }

  usable = usable_lines(book, goal.counting, locked)
  highest = highest_total(book, goal.counting)
  year = i128(goal.year)
  for only in usable { consider(edit aims, [only.line], year - only.shift, highest) }
  if goal.most_adjustments == 1 { return aims }

  for at, first in usable {
    for second in usable[at + 1..] {
      consider(edit aims, [first.line, second.line], year - first.shift - second.shift, highest)
    }

    _ = tasks.yield_now()  // for the memory limit's watcher
  }

  aims
}
