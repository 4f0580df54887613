// The list of phrases that a sieve stands for, and how its terms' tallies count it.
part of search

// Every phrase that begins with `chosen`, and goes on with words that total `left`.
spec fn sifted_from(
  sifted: Sieve,
  lexicon: Lexicon,
  start: Int,
  chosen: [Text],
  left: Int,
) -> [[Text]] {
  decreases sifted.word_count - chosen.size

  if lexicon.spellings.size != lexicon.totals.size { return [] }
  if chosen.size >= sifted.word_count {
    is_counted = sieve.weight_at(sifted.terms, lexicon.spellings, start, chosen) == 1
    return if is_counted and left == 0 { [chosen] } else { [] }
  }

  range_list(0, lexicon.spellings.size).flat_map(word => {
    sifted_from(
      sifted,
      lexicon,
      start,
      chosen + [lexicon.spellings[word]],
      left - lexicon.totals[word],
    )
  })
}

// How many ways there are to take a word from each of the term's sets, from `position` on.
spec fn ways_in(term: Term, totals: [Int], position: Int, left: Int) -> Int {
  decreases term.sets.size - position

  if not (0 <= position < term.sets.size) { return Int(left == 0) }
  term.sets[position].sum(word => {
    if word < totals.size { ways_in(term, totals, position + 1, left - totals[word]) } else { 0 }
  })
}

// Says that each length's two tallies differ by its number of phrases.
spec fn are_sieve_endings(
  endings: [List<Tally>],
  sifted: Sieve,
  lexicon: Lexicon,
  limit: Int,
) -> Bool {
  every start, tallies in endings {
    tallies.size == 2 and every total: Int {
      if total <= limit {
        tallies[0].value(total) - tallies[1].value(total)
          == sifted_from(sifted, lexicon, start, [], total).size
      }
    }
  }
}

// Says that each word has the number of phrases that go on with it from the fork.
spec fn are_counts(counts: [Integer], sifted: Sieve, lexicon: Lexicon, fork: Fork) -> Bool {
  counts.size == lexicon.spellings.size == lexicon.totals.size and every word, count in counts {
    count.value()
      == sifted_from(
        sifted,
        lexicon,
        fork.start,
        lexicon.spell(fork.chosen) + [lexicon.spellings[word]],
        fork.left - lexicon.totals[word],
      ).size
  }
}

spec fn Lexicon.spell(self, words: [Size]) -> [Text] {
  words.map(word => @spellings.get(word) else "")
}

// Says that the trail's counts are this search's.
pub spec fn Trail.is_for(self, search: Search) -> Bool {
  every _, entry in @forks {
    search.groups.get(entry.0.group) is some(group)
      and group.plan is :sieve(sifted)
      and are_counts(entry.1, sifted, search.lexicon(), entry.0)
  }
}
