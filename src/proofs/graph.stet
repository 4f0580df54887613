// Why the graph's paths are just the wordings that fit a pattern. Each node stands for a set of
// attempts, and spells the words that complete one of them exactly and none of them short.
part of graph

spec fn Spot.is_first_of(self, places: [Place], spellings: [Text]) -> Bool {
  not places.is_empty()
    and @most_changes_after == place.unlocked_in(places[1..])
    and @changes_by_word.size == spellings.size
    and every at, word in spellings { @changes_by_word[at] == places[0].changes_by(word) }
}

spec fn are_spots_for(spots: [Spot], places: [Place], spellings: [Text]) -> Bool {
  spots.size == places.size
    and every at, spot in spots { spot.is_first_of(places[at..], spellings) }
}

// Says that taking the candidate turns `attempt` into `next`, which isn't out of reach.
spec fn is_move(
  attempt: Attempt,
  candidate: Candidate,
  next: Attempt,
  tails: [Tail],
  spot: Spot,
) -> Bool {
  attempt.tail < tails.size
    and next.tail < tails.size
    and next.tail == tails[attempt.tail].rest
    and next.syllables_left == attempt.syllables_left - candidate.syllables
    and tails[next.tail].fewest_syllables <= next.syllables_left
    and next.syllables_left <= tails[next.tail].most_syllables + attempt.slack
    and next.slack == min(attempt.slack, next.syllables_left - tails[next.tail].fewest_syllables)
    and candidate.word < spot.changes_by_word.size
    and spot.changes_by_word[candidate.word] is some(changes)
    and next.changes_left == attempt.changes_left - changes
    and 0 <= next.changes_left <= spot.most_changes_after
}

spec fn leads_to(attempts: [Attempt], tails: [Tail], spot: Spot, word: Int, next: Attempt) -> Bool {
  any attempt in attempts {
    attempt.tail < tails.size and any candidate in tails[attempt.tail].candidates {
      candidate.word == word and is_move(attempt, candidate, next, tails, spot)
    }
  }
}

spec fn Attempt.may_end_exactly(self, tails: [Tail]) -> Bool {
  @tail < tails.size and @syllables_left <= tails[@tail].most_syllables
}

spec fn Attempt.has_ended_short(self) -> Bool { @tail == empty_tail and @syllables_left != 0 }

// The claims' own version of `are_promising`.
spec fn have_promise(attempts: [Attempt], tails: [Tail]) -> Bool {
  (any attempt in attempts { attempt.may_end_exactly(tails) })
    and every attempt in attempts { not attempt.has_ended_short() }
}

// Says the same of the attempts that this word leads to.
spec fn leads_to_promise(attempts: [Attempt], tails: [Tail], spot: Spot, word: Int) -> Bool {
  (any next: Attempt {
    leads_to(attempts, tails, spot, word, next) and next.may_end_exactly(tails)
  })
    and every next: Attempt {
      if leads_to(attempts, tails, spot, word, next) { not next.has_ended_short() }
    }
}

// Says that `alive` has just the attempts that this word leads to, and that they have promise.
spec fn is_step(
  attempts: [Attempt],
  tails: [Tail],
  spot: Spot,
  word: Int,
  alive: [Attempt],
) -> Bool {
  have_promise(alive, tails) and every next: Attempt {
    alive.has(next) == leads_to(attempts, tails, spot, word, next)
  }
}

// `following` has the attempts that each node of the next layer stands for.
spec fn is_node_for(
  choices: [Choice],
  attempts: [Attempt],
  tails: [Tail],
  spot: Spot,
  following: [Attempts],
) -> Bool {
  (every choice in choices {
    choice.next < following.size
      and is_step(attempts, tails, spot, choice.word, following[choice.next])
  })
    and every word: Size {
      if leads_to_promise(attempts, tails, spot, word) {
        any choice in choices { choice.word == word }
      }
    }
}

spec fn is_layer_for(
  layer: [Node],
  frontier: [Attempts],
  tails: [Tail],
  spot: Spot,
  following: [Attempts],
) -> Bool {
  layer.size == frontier.size and every at, node in layer {
    is_node_for(node.choices, frontier[at], tails, spot, following)
  }
}

spec fn are_layers_for(
  layers: [Layer],
  frontiers: [[Attempts]],
  tails: [Tail],
  spots: [Spot],
) -> Bool {
  frontiers.size == layers.size + 1 and layers.size <= spots.size and every at, layer in layers {
    is_layer_for(layer, frontiers[at], tails, spots[at], frontiers[at + 1])
  }
}

// Says that the words end the attempt with `short` syllables left.
spec fn completes(
  book: Workbook,
  tails: [Tail],
  ahead: [Place],
  attempt: Attempt,
  short: Int,
  words: [Text],
) -> Bool {
  attempt.tail < tails.size
    and 0 <= short <= attempt.slack
    and phrase.fills(book, tails[attempt.tail].slots, words, attempt.syllables_left - short)
    and place.admit(ahead, words, attempt.changes_left)
}

spec fn completes_one(
  book: Workbook,
  tails: [Tail],
  ahead: [Place],
  attempts: [Attempt],
  short: Int,
  words: [Text],
) -> Bool {
  any attempt in attempts { completes(book, tails, ahead, attempt, short, words) }
}

// Says that the words end some attempt exactly, and that they end none short.
spec fn accepts(
  book: Workbook,
  tails: [Tail],
  ahead: [Place],
  attempts: [Attempt],
  words: [Text],
) -> Bool {
  completes_one(book, tails, ahead, attempts, 0, words) and every short: Int {
    if short > 0 {
      not completes_one(book, tails, ahead, attempts, short, words)
    }
  }
}

proof fn fills_by_a_candidate(
  book: Workbook,
  tails: [Tail],
  tail: Int,
  words: [Text],
  syllables: Int,
) {
  require are_tails(tails, book.words) and 0 <= tail < tails.size and not words.is_empty()
  claim phrase.fills(book, tails[tail].slots, words, syllables)
    == any candidate in tails[tail].candidates {
      book.spellings().get(candidate.word) == words[0]
        and tails[tail].rest < tail
        and phrase.fills(
          book,
          tails[tails[tail].rest].slots,
          words[1..],
          syllables - candidate.syllables,
        )
    }

  if tail != empty_tail {
    phrase.fills_from_the_front(book, tails[tail].slots, words, syllables)
  }
}

// So an attempt that's dropped for its syllables couldn't have been completed.
proof fn fills_within_bounds(
  book: Workbook,
  tails: [Tail],
  tail: Int,
  words: [Text],
  syllables: Int,
) {
  require are_tails(tails, book.words) and 0 <= tail < tails.size
  require phrase.fills(book, tails[tail].slots, words, syllables)
  decreases words.size
  claim tails[tail].fewest_syllables <= syllables <= tails[tail].most_syllables

  if not words.is_empty() {
    fills_by_a_candidate(book, tails, tail, words, syllables)
    spec rest = tails[tail].rest
    if tails[tail].candidates.first_where(
      each => phrase.fills(book, tails[rest].slots, words[1..], syllables - each.syllables)
    ) is some(candidate) {
      fills_within_bounds(book, tails, rest, words[1..], syllables - candidate.syllables)
    }
  }
}

proof fn completes_by_a_move(
  book: Workbook,
  tails: [Tail],
  ahead: [Place],
  spot: Spot,
  attempts: [Attempt],
  attempt: Attempt,
  short: Int,
  words: [Text],
) {
  require spot.is_first_of(ahead, book.spellings())
  require are_tails(tails, book.words) and not words.is_empty()
  require attempts.has(attempt) and completes(book, tails, ahead, attempt, short, words)
  claim any word: Size, next: Attempt {
    book.spellings().get(word) == words[0]
      and leads_to(attempts, tails, spot, word, next)
      and completes(book, tails, ahead[1..], next, short, words[1..])
  }

  spec used = attempt.syllables_left - short
  fills_by_a_candidate(book, tails, attempt.tail, words, used)
  spec rest = tails[attempt.tail].rest
  if tails[attempt.tail].candidates.first_where(
    each => book.spellings().get(each.word) == words[0]
      and phrase.fills(book, tails[rest].slots, words[1..], used - each.syllables)
  ) is some(candidate) and ahead[0].changes_by(words[0]) is some(changes) {
    fills_within_bounds(book, tails, rest, words[1..], used - candidate.syllables)
    spec left = attempt.syllables_left - candidate.syllables
    spec next = Attempt {
      tail: rest,
      syllables_left: left,
      slack: min(attempt.slack, left - tails[rest].fewest_syllables),
      changes_left: attempt.changes_left - changes,
    }

    prove leads_to(attempts, tails, spot, candidate.word, next)
      and completes(book, tails, ahead[1..], next, short, words[1..])
  }
}

proof fn completes_before_a_move(
  book: Workbook,
  tails: [Tail],
  ahead: [Place],
  spot: Spot,
  attempts: [Attempt],
  word: Int,
  next: Attempt,
  short: Int,
  words: [Text],
) {
  require spot.is_first_of(ahead, book.spellings()) and are_tails(tails, book.words)
  require not words.is_empty() and book.spellings().get(word) == words[0]
  require leads_to(attempts, tails, spot, word, next)
  require completes(book, tails, ahead[1..], next, short, words[1..])
  claim completes_one(book, tails, ahead, attempts, short, words)

  prove every attempt in attempts {
    if attempt.tail < tails.size {
      every candidate in tails[attempt.tail].candidates {
        if candidate.word == word and is_move(attempt, candidate, next, tails, spot) {
          completes(book, tails, ahead, attempt, short, words)
        }
      }
    }
  } by {
    fills_by_a_candidate(book, tails, attempt.tail, words, attempt.syllables_left - short)
  }
}

// A step loses no way to end, whether exactly or short, and adds none.
proof fn accepts_by_a_step(
  book: Workbook,
  tails: [Tail],
  ahead: [Place],
  spot: Spot,
  attempts: [Attempt],
  word: Int,
  alive: [Attempt],
  words: [Text],
) {
  require spot.is_first_of(ahead, book.spellings()) and are_tails(tails, book.words)
  require not words.is_empty() and book.spellings().get(word) == words[0]
  require is_step(attempts, tails, spot, word, alive)
  claim accepts(book, tails, ahead, attempts, words)
    == accepts(book, tails, ahead[1..], alive, words[1..])

  prove every attempt in attempts, short: Int {
    if completes(book, tails, ahead, attempt, short, words) {
      completes_one(book, tails, ahead[1..], alive, short, words[1..])
    }
  } by {
    completes_by_a_move(book, tails, ahead, spot, attempts, attempt, short, words)
  }

  prove every next in alive, short: Int {
    if completes(book, tails, ahead[1..], next, short, words[1..]) {
      completes_one(book, tails, ahead, attempts, short, words)
    }
  } by {
    // A move never gains slack, so the attempt that it came from ends just as short.
    completes_before_a_move(book, tails, ahead, spot, attempts, word, next, short, words)
  }
}

// Says that each attempt has this many slots left, and that there are exact ones at the end.
spec fn have_slots(attempts: [Attempt], tails: [Tail], slots: Int) -> Bool {
  (every attempt in attempts {
    attempt.tail < tails.size and tails[attempt.tail].slots.size == slots and attempt.slack >= 0
  })
    and if slots == 0 {
      not attempts.is_empty()
        and every attempt in attempts { attempt.syllables_left == 0 and attempt.changes_left == 0 }
    }
}

// So a word that's dropped for its lack of promise couldn't have begun an accepted ending.
proof fn accepted_words_have_promise(
  book: Workbook,
  tails: [Tail],
  ahead: [Place],
  spot: Spot,
  attempts: [Attempt],
  words: [Text],
) {
  require spot.is_first_of(ahead, book.spellings()) and are_tails(tails, book.words)
  require have_slots(attempts, tails, ahead.size) and not words.is_empty()
  require accepts(book, tails, ahead, attempts, words)
  claim any word: Size {
    book.spellings().get(word) == words[0] and leads_to_promise(attempts, tails, spot, word)
  }

  prove every word: Size, next: Attempt {
    if book.spellings().get(word) == words[0] and leads_to(attempts, tails, spot, word, next) {
      not next.has_ended_short()
    }
  } by {
    if next.has_ended_short() {
      // This is the last word, so the wording as a whole would have a shorter length.
      prove ahead.size == 1 and words.size == 1
      completes_before_a_move(
        book, tails, ahead, spot, attempts, word, next, next.syllables_left, words,
      )
    }
  }

  prove every next: Attempt {
    if completes(book, tails, ahead[1..], next, 0, words[1..]) { next.may_end_exactly(tails) }
  } by {
    fills_within_bounds(book, tails, next.tail, words[1..], next.syllables_left)
  }

  if attempts.first_where(each => completes(book, tails, ahead, each, 0, words)) is some(exact) {
    completes_by_a_move(book, tails, ahead, spot, attempts, exact, 0, words)
  }
}

proof fn paths_are_completions(
  book: Workbook,
  tails: [Tail],
  places: [Place],
  spots: [Spot],
  layers: [Layer],
  frontiers: [[Attempts]],
  position: Int,
  node: Int,
  words: [Text],
) {
  require are_tails(tails, book.words) and are_layers_for(layers, frontiers, tails, spots)
  require are_spots_for(spots, places, book.spellings()) and layers.size == places.size
  require 0 <= position <= layers.size and 0 <= node < frontiers[position].size
  require have_slots(frontiers[position][node], tails, layers.size - position)
  decreases words.size
  claim spells(layers, book.spellings(), position, node, words)
    == accepts(book, tails, places[position..], frontiers[position][node], words)

  if not words.is_empty() and position < layers.size {
    spec ahead = places[position..]
    spec spot = spots[position]
    spec attempts = frontiers[position][node]
    spec following = frontiers[position + 1]
    spec choices = choices_at(layers, position, node)
    prove every choice in choices {
      if book.spellings().get(choice.word) == words[0] {
        spells(layers, book.spellings(), position + 1, choice.next, words[1..])
          == accepts(book, tails, ahead, attempts, words)
      }
    } by {
      spec alive = following[choice.next]
      prove every next in alive { leads_to(attempts, tails, spot, choice.word, next) }
      accepts_by_a_step(book, tails, ahead, spot, attempts, choice.word, alive, words)
      paths_are_completions(
        book,
        tails,
        places,
        spots,
        layers,
        frontiers,
        position + 1,
        choice.next,
        words[1..],
      )
    }

    if accepts(book, tails, ahead, attempts, words) {
      accepted_words_have_promise(book, tails, ahead, spot, attempts, words)
    }
  }
}

// Says that there's an attempt for each whole pattern, with these syllables, slack and changes.
spec fn are_first_attempts(
  attempts: [Attempt],
  whole: [Size],
  length: Int,
  slack: Int,
  changes: Int,
) -> Bool {
  (every attempt in attempts {
    whole.has(attempt.tail)
      and attempt.syllables_left == length
      and attempt.slack == slack
      and attempt.changes_left == changes
  })
    and every tail in whole {
      any attempt in attempts { attempt.tail == tail }
    }
}

proof fn first_attempts_are_the_patterns(
  book: Workbook,
  tails: [Tail],
  whole: [Size],
  places: [Place],
  fewest: Int,
  length: Int,
  changes: Int,
  attempts: [Attempt],
  words: [Text],
) {
  require are_whole(whole, tails, book.patterns, places.size) and fewest <= length
  require are_first_attempts(attempts, whole, length, length - fewest, changes)
  claim accepts(book, tails, places, attempts, words)
    == (phrase.fits_first_at(book, words, fewest, length) and place.admit(places, words, changes))

  prove every short in 0..length - fewest + 1 {
    completes_one(book, tails, places, attempts, short, words)
      == (phrase.fits(book, words, length - short) and place.admit(places, words, changes))
  }
}
