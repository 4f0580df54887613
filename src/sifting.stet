// Counts and finds the phrases of a sieve. Each term is tallied by itself, and a count is the sum
// of the terms that are added, less those that are taken away.
part of search

// Returns the ways to finish one of the term's phrases from each position, and then from its end.
fn tally_term(term: Term, word_totals: [Int], limit: Int) -> List<Tally> {
  claim are_ways(result, term, word_totals, limit)

  var endings = List.filled(term.sets.size + 1, Tally.unit())
  for position, set in reverse term.sets {
    var adder = Adder(limit)
    for word in set { adder.add(endings[position + 1], word_totals[word]) }
    endings[position] = adder.finish()
  }

  endings
}

fn add_share(term: Term, count: Integer, share: Integer) -> Integer {
  if term.is_added { count.add(share) } else { count.sub(share) }
}

fn sift_count(sifted: Sieve, endings: [List<Tally>], start: Size, total: Int) -> Integer {
  var count = Integer.from_int(0)
  for at, term in sifted.terms {
    if term.start == start { count = add_share(term, count, endings[at][0].count(total)) }
  }

  count
}

// Counts, for each word, the phrases that go on with it after those that were chosen.
fn counts_by_word(
  sifted: Sieve,
  endings: [List<Tally>],
  word_totals: [Int],
  start: Size,
  chosen: [Size],
  left: Int,
) -> List<Integer> {
  var counts = List.filled(word_totals.size, Integer.from_int(0))
  for at, term in sifted.terms {
    if term.start != start or not term.begins_with(chosen) { continue }
    following = endings[at][chosen.size + 1]
    for word in term.sets[chosen.size] {
      counts[word] = add_share(term, counts[word], following.count(left - word_totals[word]))
    }
  }

  counts
}

fn Search.sift_phrase(
  self,
  sifted: Sieve,
  endings: [List<Tally>],
  start: Size,
  total: Int,
  rank: Integer,
) -> List<Text> {
  var to_skip = copy rank, chosen = List<Size>(), words = List<Text>(), left = total
  for _ in 0..sifted.word_count {
    counts = counts_by_word(sifted, endings, @word_totals, start, chosen, left)
    spec by_word = Runs {
      each: range_list(0, @spellings.size).map(each => {
        sifted_from(
          sifted,
          @lexicon(),
          start,
          words + [@spellings[each]],
          left - @word_totals[each],
        )
      }),
    }

    word = locate(counts, edit to_skip, count => count, proof_only(by_word))
    chosen.push(word)
    words.push(@spellings[word])
    left -= @word_totals[word]
  }

  words
}
