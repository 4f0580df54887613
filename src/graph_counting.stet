// Counts and finds the phrases of a graph. Each node has a tally of the ways to finish a phrase
// from it, which is the sum of the tallies that its choices lead to.
part of search

type CountedGraph {
  layers: List<Layer>,
  // by layer and then by node, with one more layer for the phrase's end
  endings: List<List<Tally>>,
}

fn endings_of(node: Node, following: [Tally], word_totals: [Int], limit: Int) -> Tally {
  claim every choice in node.choices {
    choice.next < following.size
      and choice.word < word_totals.size
      and word_totals[choice.word] >= 0
  }

  claim every total: Int {
    if total <= limit {
      result.value(total) == ways_by(node.choices, following, word_totals, total)
    }
  }

  var adder = Adder(limit)
  for at, choice in node.choices {
    invariant every total: Int {
      if total <= limit {
        adder.value(total) == ways_by(node.choices[..at], following, word_totals, total)
      }
    }

    adder.add(following[choice.next], word_totals[choice.word])
  }

  adder.finish()
}

fn CountedGraph.new(
  take layers: List<Layer>,
  word_totals: [Int],
  limit: Int,
  lexicon: ProofOnly<Lexicon>,
) -> CountedGraph {
  proved require lexicon.totals == word_totals and lexicon.spellings.size == word_totals.size
  claim result.layers == old layers and result.is_counted(lexicon, limit)

  var endings = List.filled(layers.size + 1, List<Tally>())
  endings[layers.size] = [Tally.unit()]
  for position, layer in reverse layers {
    // The tallies of the later layers count their phrases exactly.
    invariant every done in position..layers.size + 1 {
      are_endings(endings[done], layers, lexicon, done, limit)
    }

    // Under the memory limit, `parallel.map` would run on one core.
    spec following = endings[position + 1]
    endings[position] =
      cores.map(layer, node => endings_of(node, endings[position + 1], word_totals, limit))
    prove every node in 0..layer.size, total: Int {
      if total <= limit {
        endings[position][node].value(total)
          == graph_phrases(layers, lexicon, position, node, total).size
      }
    } by {
      ways_are_phrases(layers, lexicon, position, layer[node].choices, following, limit, total)
    }
  }

  CountedGraph { layers, endings }
}

// The first layer has a node for each length.
fn CountedGraph.count(self, length_index: Size, total: Int) -> Integer {
  @endings[0][length_index].count(total)
}

fn Search.graph_phrase(
  self,
  counted: CountedGraph,
  length_index: Size,
  total: Int,
  rank: Integer,
) -> List<Text> {
  spec layers = counted.layers
  proved require total <= @limit and rank.value() >= 0
  proved require counted.is_counted(@lexicon(), @limit)
  proved require rank.value() < graph_phrases(layers, @lexicon(), 0, length_index, total).size
  claim graph_phrases(layers, @lexicon(), 0, length_index, total).get(rank.value()) == result

  var to_skip = copy rank, words = List<Text>(), node = length_index, left = total
  for position, layer in counted.layers {
    invariant left <= @limit and to_skip.value() >= 0
    invariant graph_phrases(layers, @lexicon(), position, node, left).get(to_skip.value())
        is some(rest)
      and graph_phrases(layers, @lexicon(), 0, length_index, total).get(rank.value())
        == words + rest

    choices = layer[node].choices
    following = counted.endings[position + 1]
    spec by_choice = Runs {
      each: choices.map(choice => graph_phrases_by(layers, @lexicon(), position, choice, left)),
    }

    proof flat_map_same(
      by_choice.each,
      run => run,
      choices,
      choice => graph_phrases_by(layers, @lexicon(), position, choice, left),
    )
    chosen = choices[
      locate(choices, edit to_skip, choice => {
        following[choice.next].count(left - @word_totals[choice.word])
      }, proof_only(by_choice))
    ]

    words.push(@spellings[chosen.word])
    left -= @word_totals[chosen.word]
    node = chosen.next
  }

  words
}
