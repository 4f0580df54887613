import ./parse
import ./syllables { only }

// A phrase totals 100 at most.
const book = """
  [letters]
  a 1
  b 2 dotted
  c 3
  l 50
  o 0
  [words]
  l 1 x
  [patterns]
  <x> <x>
  [adjustments]
  """

fn aims(
  lines: Str,
  year: goal.Positive,
  most_adjustments: goal.MostAdjustments,
  locked: List<Text> = [],
  counting: Counting = :every_letter,
) -> List<(Int, Lines)> {
  goal = Goal { year, syllables: only(2), counting, most_adjustments }
  workbook = parse.read_workbook("{book}\n{lines.replace(", ", "\n")}")
  aims_for(workbook, goal, locked).map((total, best) => (total, best))
}

test "a phrase gets no more lines than are allowed, and never one line twice" {
  expect aims("add a, subtract c", 10, 0) == [(10, [])]
  expect aims("add a, subtract c", 10, 1) == [(10, []), (9, [0]), (13, [1])]
  expect aims("add a, subtract c", 10, 2) == [(10, []), (9, [0]), (13, [1]), (12, [0, 1])]
}

test "fewer lines are better than earlier ones" {
  expect aims("add a, add b, add c", 10, 2)
    == [(10, []), (9, [0]), (8, [1]), (7, [2]), (6, [0, 2]), (5, [1, 2])]
}

test "the earliest first line wins a tie, and then the earliest second" {
  expect aims("add ab, add c", 10, 1) == [(10, []), (7, [0])]
  expect aims("add a, add c, add bb, add cc, add ccbb, add aacac", 20, 2).has((13, [0, 3]))
  expect aims("add a, add c, add ab", 10, 2).has((6, [0, 1]))
}

test "lines that come to nothing are never used" {
  expect aims("add o, add a, subtract a", 10, 2) == [(10, []), (9, [1]), (11, [2])]
}

test "a phrase may total 0, but no less" {
  expect aims("add c, add bb", 3, 1) == [(3, []), (0, [0])]
  expect aims("add l, subtract ccc", 45, 2) == [(45, []), (54, [1]), (4, [0, 1])]
}

test "a locked word may be added, but not subtracted" {
  expect aims("subtract l, add l, add a", 60, 2, ["l"])
    == [(60, []), (10, [1]), (59, [2]), (9, [1, 2])]
  expect aims("subtract l", 10, 2, ["l"]) == [(10, [])]
}

test "only dotted letters may count" {
  expect aims("add c, add cb", 2, 1, counting: :dotted_only) == [(2, []), (0, [1])]
}

test "a total that no phrase can have is left out, even for the largest year" {
  expect aims("subtract a, subtract b", 99, 2) == [(99, []), (100, [0])]
  expect aims("subtract a, subtract b", Int.max_value(), 2) == [(Int.max_value(), [])]
}
