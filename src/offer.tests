import ./parse
import ./script

const book = """
  [letters]
  a 1
  b 2 dotted
  [words]
  ab 1 noun
  ab 2 verb
  ba 1 noun verb
  bb 1 verb
  [patterns]
  <noun> <verb>
  """

fn passes(text: Str, year: goal.Positive, syllables: goal.Positive) -> Bool {
  goal = Goal { year, syllables, counting: :every_letter }
  check(parse.read_workbook(book), goal, script.words(text)) is not none
}

test "a phrase that reaches the goal passes" {
  expect passes("ab ba", 6, 2) and passes("ab ab", 6, 3)
}

test "another year doesn't" { expect not passes("ab ba", each(5, 7), 2) }
test "nor does another length" { expect not passes("ab ba", 6, each(1, 4)) }
test "nor a length that needs a reading of the wrong kind" { expect not passes("ab ba", 6, 3) }
test "nor words in no pattern" { expect not passes("bb ba", 7, 2) and not passes("ab", 3, 1) }
test "nor a word that isn't approved" { expect not passes(each("ab aaa", "ab abx"), 6, 2) }

// Returns the positions at which "ab ba" changes the draft, if it's a revision of it.
fn changed(draft: Str, locked: Str, changes: Int) -> List<Size>? {
  goal = Goal { year: 6, syllables: 2, counting: :every_letter }
  offer = check(parse.read_workbook(book), goal, ["ab", "ba"]) else panic("it reaches the goal")
  as_revision(
    offer,
    Draft { words: script.words(draft), locked: script.words(locked) },
    changes,
  )?.changed
}

test "a revision may change unlocked words" { expect changed("ab bb", "ab", 1) == [1] }
test "but not a locked one" { expect changed("ab bb", "bb", each(0..3)) is none }

test "nor the number of words" {
  expect changed(each("ab", "ab ba ba"), "", each(0..4)) is none
}

test "it has just the number of changes that was announced" {
  expect changed("ab bb", "", each(0, 2)) is none
  expect changed("bb bb", "", 2) == [0, 1] and changed("ab ba", "", 0) == []
}
