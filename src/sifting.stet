// Counts and finds the phrases of a sieve. Each term is tallied by itself, and a count is the sum
// of the terms that are added, less those that are taken away.
//
// There are too many terms to keep their tallies, so those that a phrase needs are made again.
part of search

// A point partway through the phrases of one group and length.
data Fork { group: Size, start: Size, chosen: List<Size>, left: Int }

// The latest fork after each number of words, with its counts by word. The phrases of a page mostly
// begin alike, so this saves nearly all of the work after the first.
pub type Trail { forks: Map<Size, (Fork, List<Integer>)> }

pub fn Trail.new() -> Trail {
  claim every search: Search { result.is_for(search) }

  Trail { forks: Map() }
}

// Returns the ways to finish one of the term's phrases from a position.
fn tally_term(term: Term, from: Size, word_totals: [Int], limit: Int) -> Tally {
  claim every total: Int {
    if total <= limit {
      result.value(total) == ways_in(term, word_totals, from, total)
    }
  }

  var ways = Tally.unit()
  for position in reverse from..term.sets.size {
    var adder = Adder(limit)
    for word in term.sets[position] { adder.add(ways, word_totals[word]) }
    ways = adder.finish()
  }

  ways
}

// Returns two tallies for each length: of the terms that are added, and of those taken away.
fn tally_sieve(sifted: Sieve, starts: Size, word_totals: [Int], limit: Int) -> List<List<Tally>> {
  by_term = cores.map(sifted.terms, term => tally_term(term, 0, word_totals, limit))
  var endings = List<List<Tally>>()
  for start in 0..starts {
    var added = Adder(limit), taken = Adder(limit)
    for at, term in sifted.terms {
      if term.start != start { continue }
      if term.is_added { added.add(by_term[at], 0) } else { taken.add(by_term[at], 0) }
    }

    endings.push([added.finish(), taken.finish()])
  }

  endings
}

// Counts, for each word, the phrases that go on with it from the fork.
fn counts_by_word(sifted: Sieve, word_totals: [Int], fork: Fork) -> List<Integer> {
  var counts = List.filled(word_totals.size, Integer.from_int(0))
  for term in sifted.terms {
    if term.start != fork.start or not term.begins_with(fork.chosen) { continue }
    following = tally_term(term, fork.chosen.size + 1, word_totals, fork.left)
    for word in term.sets[fork.chosen.size] {
      share = following.count(fork.left - word_totals[word])
      counts[word] = if term.is_added { counts[word].add(share) } else { counts[word].sub(share) }
    }
  }

  counts
}

fn Search.sift_phrase(
  self,
  group: Size,
  sifted: Sieve,
  start: Size,
  total: Int,
  rank: Integer,
  edit trail: Trail,
) -> List<Text> {
  var to_skip = copy rank, words = List<Text>()
  var fork = Fork { group, start, chosen: [], left: total }
  for position in 0..sifted.word_count {
    if trail.forks.get(position)?.0 != fork {
      trail.forks[position] = (fork, counts_by_word(sifted, @word_totals, fork))
    }

    spec by_word = Runs {
      each: range_list(0, @spellings.size).map(each => {
        sifted_from(
          sifted,
          @lexicon(),
          start,
          words + [@spellings[each]],
          fork.left - @word_totals[each],
        )
      }),
    }

    (_, counts) = trail.forks.get(position) else panic("it was just put there")
    word = locate(counts, edit to_skip, count => count, proof_only(by_word))
    words.push(@spellings[word])
    fork.chosen.push(word)
    fork.left -= @word_totals[word]
  }

  words
}
