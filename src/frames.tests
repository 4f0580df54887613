import ./parse

const vocabulary = """
  [letters]
  a 1
  b 2
  c 3
  [words]
  a 1 noun
  b 2 noun verb
  b 3
  c 2 verb
  [patterns]
  """

// Returns each frame's length, and then the words that fit each of its feet.
fn framed(
  patterns: Str,
  most: Int = 9,
  places: List<Place> = [:open, :open],
  changes: Int = 0,
) -> List<Text>? {
  book = parse.read_workbook("{vocabulary}\n{patterns}")
  frames = try find(book, places, changes, most)
  frames.map(frame => {
    var text = "{frame.length}:"
    for foot in frame.feet {
      text.add(" ")
      for at, is_fitting in foot.fitting(book) {
        if is_fitting { text.add(book.words.keys()[at]) }
      }
    }

    text
  })
}

test "a pattern has a frame for each way to give its slots their syllables" {
  expect framed("<verb> <verb>\n<noun>") == ["4: bc bc"]
  expect framed("<noun> <verb>\nb a") == ["3: a bc", "4: b bc", "3: b a", "4: b a"]
}

test "the limit is on the frames of all the patterns together" {
  expect framed("<noun> <noun>\n<noun> c", most: 6)?.size == 6
  expect framed("<noun> <noun>\n<noun> c", most: each(0..6)) is none
}

test "a pattern that's repeated adds no frame" { expect framed("a c\na c") == ["3: a c"] }

test "a draft's word is either kept or changed, and a locked one is kept" {
  places: List<Place> = [:unlocked("b"), :unlocked("c")]
  expect framed("<verb> <verb>", places: places, changes: 0) == ["4: b c"]
  expect framed("<verb> <verb>", places: places, changes: 1) == ["4: c c", "4: b b"]
  expect framed("<verb> <verb>", places: [:locked("b"), :unlocked("c")], changes: 1) == ["4: b b"]
  expect framed("<verb> <verb>", places: [:locked("a"), :unlocked("c")], changes: 1) == []
}
