import ./parse

const vocabulary = """
  [letters]
  a 1
  b 2
  c 3
  [words]
  a 1 noun
  b 2 noun
  b 5 verb
  c 4000000000 name
  cc 1 name
  [patterns]
  """

fn searched(patterns: Str, range: Range) -> List<Int> {
  range.lengths_to_search(parse.read_workbook("{vocabulary}\n{patterns}"))
}

test "a range has both of its ends" {
  expect [7, 8, 9, 10].filter(length => between(8, 9).has(length)) == [8, 9]
  expect between(8, 9).single() is none and between(8, 8).single() == 8
}

test "just the lengths that a pattern reaches are searched, once each and in order" {
  patterns = "<verb> <noun>\n<noun> <noun>\n<noun> a"
  expect searched(patterns, between(1, Int.max_value())) == [2, 3, 4, 6, 7]
  expect searched(patterns, between(3, 6)) == [3, 4, 6]
  expect searched(patterns, between(8, 1_000_000)) == []
}

test "a word that stands for itself has all of its readings" {
  expect searched("b a", between(1, 9)) == [3, 6]
}

test "the gap up to a very long word costs nothing" {
  expect searched("<name> <name>", between(1, Int.max_value())) == [2, 4_000_000_001, 8_000_000_000]
}
