import ./parse

const vocabulary = """
  [letters]
  a 1
  b 2
  c 3
  [words]
  a 1 noun verb
  b 2 noun
  c 1 verb
  c 2 verb
  [patterns]
  """

// Returns the wording of every path from each length's node.
fn paths_by_length(patterns: Str, lengths: [Int], word_count: Size = 2) -> List<List<Text>> {
  book = parse.read_workbook("{vocabulary}\n{patterns}")
  spellings = book.words.keys()
  layers = build(book, place.all_open(word_count), lengths, changes: 0)
  List.filled_by(lengths.size, length_index => {
    var reached: List<(Text, Size)> = [("", length_index)]
    for layer in layers {
      reached = reached.flat_map(((wording, node)) => {
        layer[node].choices.map(choice => (wording + spellings[choice.word], choice.next))
      })
    }

    reached.map(((wording, _)) => wording)
  })
}

fn paths(patterns: Str, syllables: Int, word_count: Size = 2) -> List<Text> {
  paths_by_length(patterns, [syllables], word_count).flatten()
}

test "a path has exactly the required syllables" {
  expect paths("<noun> <noun>", 1) == []
  expect paths("<noun> <noun>", 3) == ["ab", "ba"]
  expect paths("<noun> <noun>", 5) == []
}

test "a wording that several patterns reach has one path" {
  expect paths("<noun> <verb>\n<verb> <noun>\na a\n<noun> <verb>", 2) == ["aa", "ac", "ca"]
}

test "a wording that can be read in two ways has one path" {
  expect paths("<verb> <verb>", 3) == ["ac", "ca", "cc"]
}

test "one pattern can begin another" {
  expect paths("c\nc a", 2, word_count: 1) == ["c"]
  expect paths("c\nc a", 2, word_count: 2) == ["ca"]
}

test "a wording only has a path from its shortest length" {
  expect paths_by_length("<verb> <verb>", [2, 3, 4]) == [["aa", "ac", "ca", "cc"], [], []]
  expect paths_by_length("<noun> <verb>", [2, 3, 4]) == [["aa", "ac"], ["ba", "bc"], []]
}

test "a reading that's shorter than all of the lengths takes no path away" {
  expect paths_by_length("<noun> <verb>", [3, 4]) == [["ac", "ba", "bc"], []]
  expect paths_by_length("<verb> <verb>", [4, 5]) == [["cc"], []]
}

test "the lengths share their nodes" {
  book = parse.read_workbook("{vocabulary}\n<noun> <noun> <noun> <noun>")
  layers = build(book, place.all_open(4), [4, 5, 6, 7, 8], changes: 0)
  expect layers.map(layer => layer.size) == [5, 4, 3, 2]
}

test "it gives up on a graph that's too wide" {
  book = parse.read_workbook("{vocabulary}\n<noun> <noun> <noun> <noun>")
  expect build_unless(book, place.all_open(4), [6], 0, width => width > 3) is not none
  expect build_unless(book, place.all_open(4), [6], 0, width => width > 2) is none
}
