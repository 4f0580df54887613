// The list of phrases that a sieve stands for, and how its terms' tallies count it.
part of search

// Every phrase that begins with `chosen`, and goes on with words that total `left`.
spec fn sifted_from(
  sifted: Sieve,
  lexicon: Lexicon,
  start: Int,
  chosen: [Text],
  left: Int,
) -> [[Text]] {
  decreases sifted.word_count - chosen.size

  if lexicon.spellings.size != lexicon.totals.size { return [] }
  if chosen.size >= sifted.word_count {
    is_counted = sieve.weight_at(sifted.terms, lexicon.spellings, start, chosen) == 1
    return if is_counted and left == 0 { [chosen] } else { [] }
  }

  range_list(0, lexicon.spellings.size).flat_map(word => {
    sifted_from(
      sifted,
      lexicon,
      start,
      chosen + [lexicon.spellings[word]],
      left - lexicon.totals[word],
    )
  })
}

// How many ways there are to take a word from each of the term's sets, from `position` on.
spec fn ways_in(term: Term, totals: [Int], position: Int, left: Int) -> Int {
  decreases term.sets.size - position

  if not (0 <= position < term.sets.size) { return Int(left == 0) }
  term.sets[position].sum(word => {
    if word < totals.size { ways_in(term, totals, position + 1, left - totals[word]) } else { 0 }
  })
}

spec fn are_ways(tallies: [Tally], term: Term, totals: [Int], limit: Int) -> Bool {
  tallies.size == term.sets.size + 1 and every position in 0..tallies.size, total: Int {
    if total <= limit {
      tallies[position].value(total) == ways_in(term, totals, position, total)
    }
  }
}

spec fn are_sieve_endings(
  endings: [List<Tally>],
  sifted: Sieve,
  lexicon: Lexicon,
  limit: Int,
) -> Bool {
  endings.size == sifted.terms.size
    and every at, term in sifted.terms { are_ways(endings[at], term, lexicon.totals, limit) }
}
