import ./parse

const vocabulary = """
  [letters]
  a 1
  b 2
  c 3
  [words]
  a 1 noun verb
  b 2 noun
  c 1 verb
  c 2 verb
  [patterns]
  """

// Returns the wording of every path.
fn paths(patterns: Str, syllables: Int, word_count: Size = 2) -> List<Text> {
  book = parse.read_workbook("{vocabulary}\n{patterns}")
  spellings = book.words.keys()
  var reached: List<(Text, Size)> = [("", 0)]
  for layer in build(book, place.all_open(word_count), syllables, changes: 0) {
    reached = reached.flat_map(((wording, node)) => {
      layer[node].choices.map(choice => (wording + spellings[choice.word], choice.next))
    })
  }

  reached.map(((wording, _)) => wording)
}

test "a path has exactly the required syllables" {
  expect paths("<noun> <noun>", 1) == []
  expect paths("<noun> <noun>", 3) == ["ab", "ba"]
  expect paths("<noun> <noun>", 5) == []
}

test "a wording that several patterns reach has one path" {
  expect paths("<noun> <verb>\n<verb> <noun>\na a\n<noun> <verb>", 2) == ["aa", "ac", "ca"]
}

test "a wording that can be read in two ways has one path" {
  expect paths("<verb> <verb>", 3) == ["ac", "ca", "cc"]
}

test "one pattern can begin another" {
  expect paths("c\nc a", 2, word_count: 1) == ["c"]
  expect paths("c\nc a", 2, word_count: 2) == ["ca"]
}
