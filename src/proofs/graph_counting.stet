// The list of phrases that a graph stands for, how its nodes' tallies count it, and why it has each
// path once.
part of search

// Every way to finish a phrase from this node, with words that total `left`.
spec fn graph_phrases(
  layers: [Layer],
  lexicon: Lexicon,
  position: Int,
  node: Int,
  left: Int,
) -> [[Text]] {
  decreases (layers.size - position, 1)

  if left < 0 { return [] }
  if position >= layers.size {
    return if left == 0 { [[]] } else { [] }
  }

  graph.choices_at(layers, position, node)
    .flat_map(choice => graph_phrases_by(layers, lexicon, position, choice, left))
}

// Those that begin with this choice.
spec fn graph_phrases_by(
  layers: [Layer],
  lexicon: Lexicon,
  position: Int,
  choice: Choice,
  left: Int,
) -> [[Text]] {
  decreases (layers.size - position, 0)

  if position >= layers.size
      or choice.word >= lexicon.spellings.size
      or choice.word >= lexicon.totals.size {
    return []
  }

  after(
    lexicon.spellings[choice.word],
    graph_phrases(layers, lexicon, position + 1, choice.next, left - lexicon.totals[choice.word]),
  )
}

spec fn after(word: Text, endings: [[Text]]) -> [[Text]] { endings.map(ending => [word] + ending) }

// Says that each node's tally counts its phrases, for every total up to the limit.
spec fn are_endings(
  tallies: [Tally],
  layers: [Layer],
  lexicon: Lexicon,
  position: Int,
  limit: Int,
) -> Bool {
  every node in 0..tallies.size, total: Int {
    if total <= limit {
      tallies[node].value(total) == graph_phrases(layers, lexicon, position, node, total).size
    }
  }
}

spec fn CountedGraph.is_counted(self, lexicon: Lexicon, limit: Int) -> Bool {
  @endings.size == @layers.size + 1 and every position, tallies in @endings {
    are_endings(tallies, @layers, lexicon, position, limit)
  }
}

spec fn ways_by(choices: [Choice], following: [Tally], totals: [Int], total: Int) -> Int {
  choices.sum(choice => if choice.next < following.size and choice.word < totals.size {
    following[choice.next].value(total - totals[choice.word])
  } else {
    0
  })
}

proof fn ways_are_phrases(
  layers: [Layer],
  lexicon: Lexicon,
  position: Int,
  choices: [Choice],
  following: [Tally],
  limit: Int,
  total: Int,
) {
  require 0 <= position < layers.size
    and total <= limit <= Int.max_value()
    and lexicon.spellings.size == lexicon.totals.size
  require are_endings(following, layers, lexicon, position + 1, limit)
  require every choice in choices {
    choice.next < following.size
      and choice.word < lexicon.totals.size
      and lexicon.totals[choice.word] >= 0
  }

  decreases choices.size
  claim ways_by(choices, following, lexicon.totals, total)
    == choices.flat_map(choice => graph_phrases_by(layers, lexicon, position, choice, total)).size
  claim if total < 0 { ways_by(choices, following, lexicon.totals, total) == 0 }

  if not choices.is_empty() {
    ways_are_phrases(
      layers,
      lexicon,
      position,
      choices[..choices.size - 1],
      following,
      limit,
      total,
    )
  }
}

proof fn copies_after(word: Text, endings: [[Text]], words: [Text]) {
  decreases endings.size
  claim after(word, endings).count_of(words)
    == if words.first() == word { endings.count_of(words[1..]) } else { 0 }

  if endings.last() is some(ending) { copies_after(word, endings[..endings.size - 1], words) }
}

proof fn once_from_a_node(
  layers: [Layer],
  lexicon: Lexicon,
  book: Workbook,
  counting: letters.Counting,
  position: Int,
  node: Int,
  left: Int,
  words: [Text],
) {
  require lexicon.is_of(book, counting) and 0 <= position <= layers.size
  decreases (layers.size - position, 1, 0)
  claim graph_phrases(layers, lexicon, position, node, left).count_of(words) == Int(
    phrase.total_of(words, book.values, counting) == left
      and graph.spells(layers, lexicon.spellings, position, node, words)
  )

  if position < layers.size {
    once_by_the_choices(
      layers,
      lexicon,
      book,
      counting,
      position,
      graph.choices_at(layers, position, node),
      left,
      words,
    )
  }
}

// At most one of the choices is for the first word, since they're in order and no two spellings are
// the same.
proof fn once_by_the_choices(
  layers: [Layer],
  lexicon: Lexicon,
  book: Workbook,
  counting: letters.Counting,
  position: Int,
  choices: [Choice],
  left: Int,
  words: [Text],
) {
  require lexicon.is_of(book, counting)
    and 0 <= position < layers.size
    and graph.are_in_order(choices)
  decreases (layers.size - position, 0, choices.size)
  claim choices
      .flat_map(choice => graph_phrases_by(layers, lexicon, position, choice, left))
      .count_of(words)
    == Int(
      not words.is_empty()
        and phrase.total_of(words, book.values, counting) == left
        and any choice in choices {
          lexicon.spellings.get(choice.word) == words[0]
            and graph.spells(layers, lexicon.spellings, position + 1, choice.next, words[1..])
        }
    )

  if choices.last() is some(last) {
    spec earlier = choices[..choices.size - 1]
    once_by_the_choices(layers, lexicon, book, counting, position, earlier, left, words)
    if last.word < lexicon.spellings.size {
      spec rest = left - lexicon.totals[last.word]
      copies_after(
        lexicon.spellings[last.word],
        graph_phrases(layers, lexicon, position + 1, last.next, rest),
        words,
      )
      if not words.is_empty() {
        once_from_a_node(layers, lexicon, book, counting, position + 1, last.next, rest, words[1..])
      }
    }
  }
}
