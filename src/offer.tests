import ./parse
import ./syllables { between, only }
import ./script

const book = """
  [letters]
  a 1
  b 2 dotted
  [words]
  ab 1 noun
  ab 2 verb
  ba 1 noun verb
  bb 1 verb
  [patterns]
  <noun> <verb>
  [adjustments]
  add a
  subtract ab
  add ab
  """

fn exactly(year: Int) -> Aims { Map.of_pairs([(year, Lines())]) }

fn passes(text: Str, year: goal.Positive, syllables: goal.Positive) -> Bool {
  goal = Goal { year, syllables: only(syllables), counting: :every_letter }
  check(parse.read_workbook(book), goal, script.words(text), exactly(year)) is not none
}

test "a phrase that reaches the goal passes" {
  expect passes("ab ba", 6, 2) and passes("ab ab", 6, 3)
}

test "another year doesn't" { expect not passes("ab ba", each(5, 7), 2) }
test "nor does another length" { expect not passes("ab ba", 6, each(1, 4)) }
test "nor a length that needs a reading of the wrong kind" { expect not passes("ab ba", 6, 3) }
test "nor words in no pattern" { expect not passes("bb ba", 7, 2) and not passes("ab", 3, 1) }
test "nor a word that isn't approved" { expect not passes(each("ab aaa", "ab abx"), 6, 2) }

// Returns the length that's shown for "ab ab", which can be read with 2 or 3 syllables.
fn measured(fewest: Int, most: Int) -> Int? {
  goal = Goal { year: 6, syllables: between(fewest, most), counting: :every_letter }
  check(
    parse.read_workbook("{book}\n[words]\nab 1 verb"),
    goal,
    ["ab", "ab"],
    exactly(6),
  )?.syllables
}

test "an offer has its shortest length in the range" {
  expect measured(1, 9) == 2 and measured(3, 9) == 3 and measured(4, 9) is none
}

// Returns the positions at which "ab ba" changes the draft, if it's a revision of it.
fn changed(draft: Str, locked: Str, changes: Int) -> List<Size>? {
  goal = Goal { year: 6, syllables: only(2), counting: :every_letter }
  offer = check(parse.read_workbook(book), goal, ["ab", "ba"], exactly(6))
    else panic("it reaches the goal")
  as_revision(
    offer,
    Draft { words: script.words(draft), locked: script.words(locked) },
    changes,
    parse.read_workbook(book).values,
  )?.changed
}

test "a revision may change unlocked words" { expect changed("ab bb", "ab", 1) == [1] }
test "but not a locked one" { expect changed("ab bb", "bb", each(0..3)) is none }

test "nor the number of words" {
  expect changed(each("ab", "ab ba ba"), "", each(0..4)) is none
}

test "it has just the number of changes that was announced" {
  expect changed("ab bb", "", each(0, 2)) is none
  expect changed("bb bb", "", 2) == [0, 1] and changed("ab ba", "", 0) == []
}

// Checks "ab ba", which totals 6, with these lines.
fn adjusted(lines: Lines, year: goal.Positive, most_adjustments: goal.MostAdjustments) -> Offer? {
  goal = Goal { year, syllables: only(2), counting: :every_letter, most_adjustments }
  check(parse.read_workbook(book), goal, ["ab", "ba"], Map.of_pairs([(6, lines)]))
}

test "adjustments pass if they lead to the year" {
  expect adjusted([0], 7, 1)?.year == 7 and adjusted([0, 1], 4, 2)?.year == 4
  expect adjusted([], 7, 2) is none and adjusted([1], 9, 2) is none
}

test "but not if there are too many" {
  expect adjusted([0], 7, 0) is none and adjusted([0, 1], 4, 1) is none
}

test "nor a line twice, out of order or not in the workbook" {
  expect adjusted([0, 0], 8, 2) is none and adjusted([1, 0], 4, 2) is none
  expect adjusted([3], 6, 2) is none
}

test "a revision may add a locked word, but not subtract it" {
  values = parse.read_workbook(book).values
  draft = Draft { words: ["ab", "ba"], locked: ["ab"] }
  expect as_revision(try adjusted([2], 9, 1), draft, 0, values) is not none
  expect as_revision(try adjusted([1], 3, 1), draft, 0, values) is none
  other_lock = Draft { ..draft, locked: ["ba"] }
  expect as_revision(try adjusted([1], 3, 1), other_lock, 0, values) is not none

  // If a and b are worth the same, then ab may be a way to write ba.
  alike = parse.read_workbook(book.replace("b 2 dotted", "b 1")).values
  expect as_revision(try adjusted([1], 3, 1), other_lock, 0, alike) is none
}
