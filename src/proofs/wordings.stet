// Why the graph's paths are just the wordings that fit a pattern. Each node stands for a set of
// attempts, and spells the words that complete one of them.
part of wordings

spec fn Spot.is_first_of(self, places: [Place], spellings: [Text]) -> Bool {
  not places.is_empty()
    and @most_changes_after == place.unlocked_in(places[1..])
    and @changes_by_word.size == spellings.size
    and every at, word in spellings { @changes_by_word[at] == places[0].changes_by(word) }
}

spec fn are_spots_for(spots: [Spot], places: [Place], spellings: [Text]) -> Bool {
  spots.size == places.size
    and every at, spot in spots { spot.is_first_of(places[at..], spellings) }
}

// Says that taking the candidate turns `attempt` into `next`, which isn't out of reach.
spec fn is_move(
  attempt: Attempt,
  candidate: Candidate,
  next: Attempt,
  tails: [Tail],
  spot: Spot,
) -> Bool {
  attempt.tail < tails.size
    and next.tail < tails.size
    and next.tail == tails[attempt.tail].rest
    and next.syllables_left == attempt.syllables_left - candidate.syllables
    and tails[next.tail].fewest_syllables <= next.syllables_left <= tails[next.tail].most_syllables
    and candidate.word < spot.changes_by_word.size
    and spot.changes_by_word[candidate.word] is some(changes)
    and next.changes_left == attempt.changes_left - changes
    and 0 <= next.changes_left <= spot.most_changes_after
}

spec fn leads_to(attempts: [Attempt], tails: [Tail], spot: Spot, word: Int, next: Attempt) -> Bool {
  any attempt in attempts {
    attempt.tail < tails.size and any candidate in tails[attempt.tail].candidates {
      candidate.word == word and is_move(attempt, candidate, next, tails, spot)
    }
  }
}

// `following` has the attempts that each node of the next layer stands for.
spec fn is_node_for(
  choices: [Choice],
  attempts: [Attempt],
  tails: [Tail],
  spot: Spot,
  following: [Attempts],
) -> Bool {
  (every choice in choices {
    choice.next < following.size and not following[choice.next].is_empty()
  })
    and every word: Size, next: Attempt {
      leads_to(attempts, tails, spot, word, next)
        == any choice in choices { choice.word == word and following[choice.next].has(next) }
    }
}

spec fn is_layer_for(
  layer: [Node],
  frontier: [Attempts],
  tails: [Tail],
  spot: Spot,
  following: [Attempts],
) -> Bool {
  layer.size == frontier.size and every at, node in layer {
    is_node_for(node.choices, frontier[at], tails, spot, following)
  }
}

spec fn are_layers_for(
  layers: [Layer],
  frontiers: [[Attempts]],
  tails: [Tail],
  spots: [Spot],
) -> Bool {
  frontiers.size == layers.size + 1 and layers.size <= spots.size and every at, layer in layers {
    is_layer_for(layer, frontiers[at], tails, spots[at], frontiers[at + 1])
  }
}

spec fn completes(
  book: Workbook,
  tails: [Tail],
  ahead: [Place],
  attempt: Attempt,
  words: [Text],
) -> Bool {
  attempt.tail < tails.size
    and phrase.fills(book, tails[attempt.tail].slots, words, attempt.syllables_left)
    and place.admit(ahead, words, attempt.changes_left)
}

proof fn fills_by_a_candidate(
  book: Workbook,
  tails: [Tail],
  tail: Int,
  words: [Text],
  syllables: Int,
) {
  require are_tails(tails, book.words) and 0 <= tail < tails.size and not words.is_empty()
  claim phrase.fills(book, tails[tail].slots, words, syllables)
    == any candidate in tails[tail].candidates {
      book.spellings().get(candidate.word) == words[0]
        and tails[tail].rest < tail
        and phrase.fills(
          book,
          tails[tails[tail].rest].slots,
          words[1..],
          syllables - candidate.syllables,
        )
    }

  if tail != empty_tail {
    phrase.fills_from_the_front(book, tails[tail].slots, words, syllables)
  }
}

// So an attempt that's dropped for its syllables couldn't have been completed.
proof fn fills_within_bounds(
  book: Workbook,
  tails: [Tail],
  tail: Int,
  words: [Text],
  syllables: Int,
) {
  require are_tails(tails, book.words) and 0 <= tail < tails.size
  require phrase.fills(book, tails[tail].slots, words, syllables)
  decreases words.size
  claim tails[tail].fewest_syllables <= syllables <= tails[tail].most_syllables

  if not words.is_empty() {
    fills_by_a_candidate(book, tails, tail, words, syllables)
    spec rest = tails[tail].rest
    if tails[tail].candidates.first_where(
      each => phrase.fills(book, tails[rest].slots, words[1..], syllables - each.syllables)
    ) is some(candidate) {
      fills_within_bounds(book, tails, rest, words[1..], syllables - candidate.syllables)
    }
  }
}

proof fn completes_by_a_move(
  book: Workbook,
  tails: [Tail],
  ahead: [Place],
  spot: Spot,
  attempts: [Attempt],
  attempt: Attempt,
  words: [Text],
) {
  require spot.is_first_of(ahead, book.spellings())
  require are_tails(tails, book.words) and not words.is_empty()
  require attempts.has(attempt) and completes(book, tails, ahead, attempt, words)
  claim any word: Size, next: Attempt {
    book.spellings().get(word) == words[0]
      and leads_to(attempts, tails, spot, word, next)
      and completes(book, tails, ahead[1..], next, words[1..])
  }

  fills_by_a_candidate(book, tails, attempt.tail, words, attempt.syllables_left)
  spec rest = tails[attempt.tail].rest
  if tails[attempt.tail].candidates.first_where(
    each => book.spellings().get(each.word) == words[0]
      and phrase.fills(book, tails[rest].slots, words[1..], attempt.syllables_left - each.syllables)
  ) is some(candidate) and ahead[0].changes_by(words[0]) is some(changes) {
    fills_within_bounds(book, tails, rest, words[1..], attempt.syllables_left - candidate.syllables)
    spec next = Attempt {
      tail: rest,
      syllables_left: attempt.syllables_left - candidate.syllables,
      slack: min(
        attempt.slack,
        attempt.syllables_left - candidate.syllables - tails[rest].fewest_syllables,
      ),
      changes_left: attempt.changes_left - changes,
    }

    prove leads_to(attempts, tails, spot, candidate.word, next)
      and completes(book, tails, ahead[1..], next, words[1..])
  }
}

// Says that there are attempts, and that each has this many slots left and isn't out of reach.
spec fn have_slots(attempts: [Attempt], tails: [Tail], slots: Int) -> Bool {
  (every attempt in attempts {
    attempt.tail < tails.size and tails[attempt.tail].slots.size == slots
  })
    and if slots == 0 {
      not attempts.is_empty()
        and every attempt in attempts { attempt.syllables_left == 0 and attempt.changes_left == 0 }
    }
}

proof fn paths_are_completions(
  book: Workbook,
  tails: [Tail],
  places: [Place],
  spots: [Spot],
  layers: [Layer],
  frontiers: [[Attempts]],
  position: Int,
  node: Int,
  words: [Text],
) {
  require are_tails(tails, book.words) and are_layers_for(layers, frontiers, tails, spots)
  require are_spots_for(spots, places, book.spellings()) and layers.size == places.size
  require 0 <= position <= layers.size and 0 <= node < frontiers[position].size
  require have_slots(frontiers[position][node], tails, layers.size - position)
  decreases words.size
  claim spells(layers, book.spellings(), position, node, words)
    == any attempt in frontiers[position][node] {
      completes(book, tails, places[position..], attempt, words)
    }

  if not words.is_empty() and position < layers.size {
    spec ahead = places[position..]
    spec spot = spots[position]
    spec attempts = frontiers[position][node]
    spec following = frontiers[position + 1]
    spec choices = choices_at(layers, position, node)
    prove is_node_for(choices, attempts, tails, spot, following)
    prove every choice in choices {
      spells(layers, book.spellings(), position + 1, choice.next, words[1..])
        == any next in following[choice.next] {
          completes(book, tails, ahead[1..], next, words[1..])
        }
    } by {
      prove every next in following[choice.next] {
        leads_to(attempts, tails, spot, choice.word, next)
      }

      paths_are_completions(
        book,
        tails,
        places,
        spots,
        layers,
        frontiers,
        position + 1,
        choice.next,
        words[1..],
      )
    }

    prove every attempt in attempts {
      if completes(book, tails, ahead, attempt, words) {
        spells(layers, book.spellings(), position, node, words)
      }
    } by {
      completes_by_a_move(book, tails, ahead, spot, attempts, attempt, words)
    }

    prove every choice in choices, next in following[choice.next] {
      if book.spellings().get(choice.word) == words[0]
          and completes(book, tails, ahead[1..], next, words[1..]) {
        any attempt in attempts { completes(book, tails, ahead, attempt, words) }
      }
    } by {
      prove leads_to(attempts, tails, spot, choice.word, next)
      prove every attempt in attempts, candidate in tails[attempt.tail].candidates {
        if candidate.word == choice.word and is_move(attempt, candidate, next, tails, spot) {
          completes(book, tails, ahead, attempt, words)
        }
      } by {
        fills_by_a_candidate(book, tails, attempt.tail, words, attempt.syllables_left)
      }
    }
  }
}

proof fn start_is_the_patterns(
  book: Workbook,
  tails: [Tail],
  whole: [Size],
  places: [Place],
  syllables: Int,
  changes: Int,
  start: [Attempt],
  words: [Text],
) {
  require are_whole(whole, tails, book.patterns, places.size)
  require every attempt in start {
    whole.has(attempt.tail)
      and attempt.syllables_left == syllables
      and attempt.changes_left == changes
  }

  require every tail in whole {
    any attempt in start { attempt.tail == tail }
  }

  claim (any attempt in start { completes(book, tails, places, attempt, words) })
    == (phrase.fits(book, words, syllables) and place.admit(places, words, changes))
}
