// The list of phrases that a graph stands for, and how the tallies count it.
part of search

// The workbook's words, and what each of them totals.
spec data Lexicon { spellings: [Text], totals: [Int] }

spec fn Search.lexicon(self) -> Lexicon { Lexicon { spellings: @spellings, totals: @word_totals } }

// Every way to finish a phrase from this node, with words that total `left`.
spec fn graph_phrases(
  layers: [Layer],
  lexicon: Lexicon,
  position: Int,
  node: Int,
  left: Int,
) -> [[Text]] {
  decreases (layers.size - position, 1)

  if left < 0 { return [] }
  if position >= layers.size {
    return if left == 0 { [[]] } else { [] }
  }

  graph.choices_at(layers, position, node)
    .flat_map(choice => graph_phrases_by(layers, lexicon, position, choice, left))
}

// Those that begin with this choice.
spec fn graph_phrases_by(
  layers: [Layer],
  lexicon: Lexicon,
  position: Int,
  choice: Choice,
  left: Int,
) -> [[Text]] {
  decreases (layers.size - position, 0)

  if position >= layers.size
      or choice.word >= lexicon.spellings.size
      or choice.word >= lexicon.totals.size {
    return []
  }

  after(
    lexicon.spellings[choice.word],
    graph_phrases(layers, lexicon, position + 1, choice.next, left - lexicon.totals[choice.word]),
  )
}

spec fn Group.phrases(self, lexicon: Lexicon, length_index: Int, total: Int) -> [[Text]] {
  match @plan {
    :graph(layers) => graph_phrases(layers, lexicon, 0, length_index, total)
    :sieve(sieve) => sieve_phrases(sieve, lexicon, length_index, [], total)
  }
}

// The phrases of one length.
spec fn listing_from(groups: [Group], lexicon: Lexicon, length_index: Int, total: Int) -> [[Text]] {
  groups.flat_map(group => group.phrases(lexicon, length_index, total))
}

spec fn listing_of(groups: [Group], lexicon: Lexicon, length_count: Int, total: Int) -> [[Text]] {
  range_list(0, length_count)
    .flat_map(length_index => listing_from(groups, lexicon, length_index, total))
}

spec fn after(word: Text, endings: [[Text]]) -> [[Text]] { endings.map(ending => [word] + ending) }

// Says that each node's tally counts its phrases, for every total up to the limit.
spec fn are_endings(
  tallies: [Tally],
  layers: [Layer],
  lexicon: Lexicon,
  position: Int,
  limit: Int,
) -> Bool {
  every node in 0..tallies.size, total: Int {
    if total <= limit {
      tallies[node].value(total) == graph_phrases(layers, lexicon, position, node, total).size
    }
  }
}

spec fn are_graph_endings(
  endings: [List<Tally>],
  layers: [Layer],
  lexicon: Lexicon,
  limit: Int,
) -> Bool {
  endings.size == layers.size + 1 and every position, tallies in endings {
    are_endings(tallies, layers, lexicon, position, limit)
  }
}

spec fn Group.is_counted(self, lexicon: Lexicon, limit: Int) -> Bool {
  match @plan {
    :graph(layers) => are_graph_endings(@endings, layers, lexicon, limit)
    :sieve(sieve) => are_sieve_endings(@endings, sieve, lexicon, limit)
  }
}

spec fn ways_by(choices: [Choice], following: [Tally], totals: [Int], total: Int) -> Int {
  choices.sum(choice => if choice.next < following.size and choice.word < totals.size {
    following[choice.next].value(total - totals[choice.word])
  } else {
    0
  })
}

proof fn ways_are_phrases(
  layers: [Layer],
  lexicon: Lexicon,
  position: Int,
  choices: [Choice],
  following: [Tally],
  limit: Int,
  total: Int,
) {
  require 0 <= position < layers.size
    and total <= limit <= Int.max_value()
    and lexicon.spellings.size == lexicon.totals.size
  require are_endings(following, layers, lexicon, position + 1, limit)
  require every choice in choices {
    choice.next < following.size
      and choice.word < lexicon.totals.size
      and lexicon.totals[choice.word] >= 0
  }

  decreases choices.size
  claim ways_by(choices, following, lexicon.totals, total)
    == choices.flat_map(choice => graph_phrases_by(layers, lexicon, position, choice, total)).size
  claim if total < 0 { ways_by(choices, following, lexicon.totals, total) == 0 }

  if not choices.is_empty() {
    ways_are_phrases(
      layers,
      lexicon,
      position,
      choices[..choices.size - 1],
      following,
      limit,
      total,
    )
  }
}

// A list of phrases, cut into a run for each option.
spec data Runs { each: [[[Text]]] }

spec fn Runs.joined(self) -> [[Text]] { @each.flat_map(run => run) }
