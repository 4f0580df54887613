// Counts and finds the phrases of a sieve. Each term is tallied by itself, and a count is the sum
// of the terms that are added, less those that are taken away.
//
// There are too many terms to keep their tallies, so those that a phrase needs are made again.
part of search

type CountedSieve { sieve: Sieve, by_length: List<Balance> }

// The tallies of one length's terms: of those that are added, and of those that are taken away.
type Balance { added: Tally, taken: Tally }

// A point partway through the phrases of one group and length, with the total that's left.
data Fork { group: Size, length_index: Size, chosen: List<Size>, left: Int }

// The latest fork after each number of words, with its counts by word. The phrases of a page mostly
// begin alike, so this saves nearly all of the work after the first.
type Trail { forks: Map<Size, (Fork, List<Integer>)> }

fn Trail.new() -> Trail {
  claim every search: Search { result.is_for(search) }

  Trail { forks: Map() }
}

// Returns the ways to finish one of the term's phrases from a position.
fn tally_term(term: Term, from: Size, word_totals: [Int], limit: Int) -> Tally {
  claim if from <= term.sets.size { are_ways(result, term, word_totals, from, limit) }

  var ways = Tally.unit()
  for position in reverse from..term.sets.size {
    invariant are_ways(ways, term, word_totals, position, limit)

    var adder = Adder(limit)
    set = term.sets[position]
    for at, word in set {
      invariant every total: Int {
        if total <= limit and are_not_negative(word_totals) {
          adder.value(total)
            == set[..at].sum(each => ways_after(term, word_totals, position, each, total))
        }
      }

      adder.add(ways, word_totals[word])
    }

    ways = adder.finish()
  }

  ways
}

fn CountedSieve.new(
  take sieve: Sieve,
  length_count: Size,
  word_totals: [Int],
  limit: Int,
  lexicon: ProofOnly<Lexicon>,
) -> CountedSieve {
  proved require lexicon.totals == word_totals and lexicon.is_sound()
  proved require sieve.has_no_repeats(lexicon.spellings)
  claim result.sieve == old sieve and result.is_counted(lexicon, limit)

  by_term = cores.map(sieve.terms, term => tally_term(term, 0, word_totals, limit))
  var by_length = List<Balance>()
  for length_index in 0..length_count {
    invariant by_length.size == length_index and are_balances(by_length, sieve, lexicon, limit)

    var added = Adder(limit), taken = Adder(limit)
    for at, term in sieve.terms {
      invariant added.limit == limit == taken.limit and every total: Int {
        if total <= limit {
          added.value(total) - taken.value(total)
            == shares_of(sieve.terms[..at], lexicon, length_index, [], total)
        }
      }

      if term.length_index != length_index { continue }
      if term.is_added { added.add(by_term[at], 0) } else { taken.add(by_term[at], 0) }
    }

    prove every total: Int {
      shares_of(sieve.terms, lexicon, length_index, [], total)
        == sieve_phrases(sieve, lexicon, length_index, [], total).size
    } by {
      shares_are_phrases(sieve, lexicon, length_index, [], total)
    }

    by_length.push(Balance { added: added.finish(), taken: taken.finish() })
  }

  CountedSieve { sieve, by_length }
}

fn CountedSieve.count(self, length_index: Size, total: Int) -> Integer {
  balance = @by_length[length_index]
  balance.added.count(total).sub(balance.taken.count(total))
}

// Adds the term's phrases from the fork to the counts of their next words, or takes them away.
fn add_shares(
  edit counts: List<Integer>,
  term: Term,
  word_totals: [Int],
  fork: Fork,
  lexicon: ProofOnly<Lexicon>,
) {
  spec chosen = lexicon.spell(fork.chosen)
  proved require lexicon.totals == word_totals
    and lexicon.is_sound()
    and counts.size == word_totals.size
  proved require term.has_sets(term.sets.size) and fork.chosen.size < term.sets.size
  proved require every word in fork.chosen { word < word_totals.size }
  claim counts.size == word_totals.size and every word, count in counts {
    count.value()
      == (old counts)[word].value()
        + share_by(term, lexicon, fork.length_index, chosen, fork.left, word)
  }

  spec position = fork.chosen.size
  prove every word in 0..counts.size {
    term.begins(lexicon.spellings, chosen + [lexicon.spellings[word]])
      == (term.begins(lexicon.spellings, chosen) and holds(term.sets[position], word))
  }

  prove every at, word in fork.chosen {
    sieve.offers(term.sets[at], lexicon.spellings, chosen[at]) == term.sets[at].has(word)
  }

  if term.length_index != fork.length_index or not term.begins_with(fork.chosen) { return }
  following = tally_term(term, fork.chosen.size + 1, word_totals, fork.left)
  set = term.sets[fork.chosen.size]
  for at, word in set {
    invariant counts.size == word_totals.size and every each, count in counts {
      ways = if holds(set[..at], each) {
        ways_after(term, word_totals, position, each, fork.left)
      } else {
        0
      }

      count.value() == (old counts)[each].value() + if term.is_added { ways } else { -ways }
    }

    share = following.count(fork.left - word_totals[word])
    counts[word] = if term.is_added { counts[word].add(share) } else { counts[word].sub(share) }
  }
}

// Counts, for each word, the phrases that go on with it from the fork.
fn counts_by_word(
  sieve: Sieve,
  word_totals: [Int],
  fork: Fork,
  lexicon: ProofOnly<Lexicon>,
) -> List<Integer> {
  proved require lexicon.totals == word_totals and lexicon.is_sound()
  proved require sieve.has_no_repeats(lexicon.spellings)
  proved require fork.chosen.size < sieve.word_count
    and every word in fork.chosen { word < word_totals.size }
  claim are_counts(result, sieve, lexicon, fork)

  spec chosen = lexicon.spell(fork.chosen)
  var counts = List.filled(word_totals.size, Integer.from_int(0))
  for at, term in sieve.terms {
    invariant counts.size == word_totals.size and every word, count in counts {
      count.value() == sieve.terms[..at].sum(
        each => share_by(each, lexicon, fork.length_index, chosen, fork.left, word)
      )
    }

    add_shares(edit counts, term, word_totals, fork, lexicon)
  }

  prove every word, count in counts {
    count.value()
      == sieve_phrases_by(sieve, lexicon, fork.length_index, chosen, fork.left, word).size
  } by {
    shares_are_phrases_by(sieve, lexicon, fork.length_index, chosen, fork.left, word)
  }

  counts
}

fn Search.sieve_phrase(
  self,
  group: Size,
  sieve: Sieve,
  length_index: Size,
  total: Int,
  rank: Integer,
  edit trail: Trail,
) -> List<Text> {
  spec all = sieve_phrases(sieve, @lexicon(), length_index, [], total)
  proved require group < @groups.size and @groups[group] is :sieve(own) and own.sieve == sieve
  proved require trail.is_for(self) and 0 <= rank.value() < all.size
  claim trail.is_for(self) and all.get(rank.value()) == result

  var to_skip = copy rank, words = List<Text>()
  var fork = Fork { group, length_index, chosen: [], left: total }
  for position in 0..sieve.word_count {
    invariant trail.is_for(self) and fork.group == group and fork.length_index == length_index
    invariant fork.chosen.size == position and words == @lexicon().spell(fork.chosen)
    invariant to_skip.value() >= 0 and every word in fork.chosen { word < @spellings.size }
    invariant sieve_phrases(sieve, @lexicon(), length_index, words, fork.left).get(to_skip.value())
        is some(found)
      and all.get(rank.value()) == found

    if trail.forks.get(position)?.0 != fork {
      trail.forks[position] =
        (fork, counts_by_word(sieve, @word_totals, fork, proof_only(@lexicon())))
    }

    spec by_word = Runs {
      each: range_list(0, @spellings.size)
        .map(each => sieve_phrases_by(sieve, @lexicon(), length_index, words, fork.left, each)),
    }

    proof flat_map_same(
      by_word.each,
      run => run,
      range_list(0, @spellings.size),
      each => sieve_phrases_by(sieve, @lexicon(), length_index, words, fork.left, each),
    )
    (_, counts) = trail.forks.get(position) else panic("it was just put there")
    word = locate(counts, edit to_skip, count => count, proof_only(by_word))
    words.push(@spellings[word])
    fork.chosen.push(word)
    fork.left -= @word_totals[word]
  }

  words
}
