import ./parse
import ./place

const vocabulary = """
  [letters]
  a 1
  b 2
  c 3
  [words]
  a 1 noun name
  b 1 noun verb
  b 2 long
  c 1 verb name
  cc 2 long
  [patterns]
  """

// Returns each term's length, sign and sets.
fn terms_of(patterns: Str, lengths: [Int], most: Int = 9) -> List<Text>? {
  book = parse.read_workbook("{vocabulary}\n{patterns}")
  all_frames = try frames.find(book, place.all_open(2), changes: 0, most: 9)
  sieve = try build(book, 2, all_frames, lengths, most)
  sieve.terms.map(term => {
    sets = term.sets.map(set => set.map(word => book.words.keys()[word]).join("|"))
    "{lengths[term.length_index]} {if term.is_added { "+" } else { "-" }} {sets.join(" ")}"
  })
}

test "what two lengths share is taken from the longer" {
  expect terms_of("<long> a\n<noun> <name>", [2, 3]) == ["2 + a|b a|c", "3 + b|cc a", "3 - b a"]
}

test "a length that isn't searched takes nothing away" {
  expect terms_of("<long> a\n<noun> <name>", [3, 4]) == ["3 + b|cc a"]
}

test "frames that only begin alike share no term" {
  expect terms_of("<noun> a\n<noun> c", [2, 3]) == ["2 + a|b a", "2 + a|b c"]
}

test "three frames have a term only if they all share a wording" {
  expect terms_of("<noun> a\n<verb> a\n<name> a", [2])?.size == 6
  expect terms_of("<noun> a\n<verb> a\n<long> a", [2, 3])?.last() == "3 + b a"
}

test "it gives up past the most terms" {
  patterns = "a a\n<noun> a\na <name>"
  expect terms_of(patterns, [2], most: 7)?.size == 7 and terms_of(patterns, [2], most: 6) is none
}
