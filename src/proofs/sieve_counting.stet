// The list of phrases that a sieve stands for, how its terms' tallies count it, and why it has each
// wording once.
part of search

// Every phrase that begins with `chosen`, and goes on with words that total `left`.
spec fn sieve_phrases(
  sieve: Sieve,
  lexicon: Lexicon,
  length_index: Int,
  chosen: [Text],
  left: Int,
) -> [[Text]] {
  decreases (sieve.word_count - chosen.size, 1)

  if chosen.size >= sieve.word_count {
    is_counted = sieve.weight(lexicon.spellings, length_index, chosen) == 1
    return if is_counted and left == 0 { [chosen] } else { [] }
  }

  range_list(0, lexicon.spellings.size)
    .flat_map(word => sieve_phrases_by(sieve, lexicon, length_index, chosen, left, word))
}

// Those that go on with this word.
spec fn sieve_phrases_by(
  sieve: Sieve,
  lexicon: Lexicon,
  length_index: Int,
  chosen: [Text],
  left: Int,
  word: Int,
) -> [[Text]] {
  decreases (sieve.word_count - chosen.size, 0)

  if chosen.size >= sieve.word_count or not lexicon.has(word) { return [] }
  longer = chosen + [lexicon.spellings[word]]
  sieve_phrases(sieve, lexicon, length_index, longer, left - lexicon.totals[word])
}

// How many ways there are to take a word from each of the term's sets, from `position` on.
spec fn ways_in(term: Term, totals: [Int], position: Int, left: Int) -> Int {
  decreases (term.sets.size - position, 1)
  claim if left < 0 and are_not_negative(totals) { result == 0 }

  if not (0 <= position < term.sets.size) { return Int(left == 0) }
  term.sets[position].sum(word => ways_after(term, totals, position, word, left))
}

// Those that take this word there.
spec fn ways_after(term: Term, totals: [Int], position: Int, word: Int, left: Int) -> Int {
  decreases (term.sets.size - position, 0)
  claim if left < 0 and are_not_negative(totals) { result == 0 }

  if position >= term.sets.size or not (0 <= word < totals.size) { return 0 }
  ways_in(term, totals, position + 1, left - totals[word])
}

// Says that the tally counts those ways, for every total up to the limit.
spec fn are_ways(tally: Tally, term: Term, totals: [Int], position: Int, limit: Int) -> Bool {
  every total: Int {
    if total <= limit and are_not_negative(totals) {
      tally.value(total) == ways_in(term, totals, position, total)
    }
  }
}

// What the term adds to the number of phrases that begin with `chosen` and go on to total `left`.
spec fn share_of(
  term: Term,
  lexicon: Lexicon,
  length_index: Int,
  chosen: [Text],
  left: Int,
) -> Int {
  if term.length_index != length_index or not term.begins(lexicon.spellings, chosen) { return 0 }
  ways = ways_in(term, lexicon.totals, chosen.size, left)
  if term.is_added { ways } else { -ways }
}

// The same for those that go on with this word.
spec fn share_by(
  term: Term,
  lexicon: Lexicon,
  length_index: Int,
  chosen: [Text],
  left: Int,
  word: Int,
) -> Int {
  if not lexicon.has(word) { return 0 }
  share_of(
    term,
    lexicon,
    length_index,
    chosen + [lexicon.spellings[word]],
    left - lexicon.totals[word],
  )
}

spec fn shares_of(
  terms: [Term],
  lexicon: Lexicon,
  length_index: Int,
  chosen: [Text],
  left: Int,
) -> Int {
  terms.sum(term => share_of(term, lexicon, length_index, chosen, left))
}

spec fn holds(set: [Size], word: Int) -> Bool {
  any each in set { each == word }
}

proof fn sum_over_a_set(set: [Size], count: Int, f: fn(Int) -> Int) {
  require set.all_distinct(word => word) and count >= 0
  decreases set.size
  claim set.sum(word => if word < count { f(word) } else { 0 })
    == range_list(0, count).sum(word => if holds(set, word) { f(word) } else { 0 })

  if set.last() is some(last) {
    spec earlier = set[..set.size - 1]
    sum_over_a_set(earlier, count, f)
    if last < count {
      sum_differs_at(
        range_list(0, count),
        last,
        word => if holds(set, word) { f(word) } else { 0 },
        word => if holds(earlier, word) { f(word) } else { 0 },
      )
    }
  }
}

proof fn sizes_add_up(words: [Int], run_of: fn(Int) -> [[Text]]) {
  decreases words.size
  claim words.flat_map(word => run_of(word)).size == words.sum(word => run_of(word).size)

  if not words.is_empty() { sizes_add_up(words[..words.size - 1], run_of) }
}

proof fn begins_with_one_more(term: Term, lexicon: Lexicon, chosen: [Text], word: Int) {
  require lexicon.is_sound() and 0 <= word < lexicon.spellings.size and chosen.size < term.sets.size
  claim term.begins(lexicon.spellings, chosen + [lexicon.spellings[word]])
    == (term.begins(lexicon.spellings, chosen) and holds(term.sets[chosen.size], word))
}

proof fn share_is_by_word(
  term: Term,
  lexicon: Lexicon,
  length_index: Int,
  chosen: [Text],
  left: Int,
) {
  require lexicon.is_sound() and term.has_sets(term.sets.size) and chosen.size < term.sets.size
  claim share_of(term, lexicon, length_index, chosen, left)
    == range_list(0, lexicon.totals.size)
      .sum(word => share_by(term, lexicon, length_index, chosen, left, word))

  spec set = term.sets[chosen.size]
  spec sign = if term.length_index != length_index or not term.begins(lexicon.spellings, chosen) {
    0
  } else if term.is_added {
    1
  } else {
    -1
  }

  prove every word in 0..lexicon.totals.size {
    term.begins(lexicon.spellings, chosen + [lexicon.spellings[word]])
      == (term.begins(lexicon.spellings, chosen) and holds(set, word))
  } by {
    begins_with_one_more(term, lexicon, chosen, word)
  }

  sum_over_a_set(
    set,
    lexicon.totals.size,
    word => ways_after(term, lexicon.totals, chosen.size, word, left),
  )
  sum_scaled(
    range_list(0, lexicon.totals.size),
    sign,
    word => if holds(set, word) {
      ways_after(term, lexicon.totals, chosen.size, word, left)
    } else {
      0
    },
    word => share_by(term, lexicon, length_index, chosen, left, word),
  )
}

// Each wording is counted once or not at all, so the terms' shares add up to the number of phrases.
proof fn shares_are_phrases(
  sieve: Sieve,
  lexicon: Lexicon,
  length_index: Int,
  chosen: [Text],
  left: Int,
) {
  require lexicon.is_sound() and sieve.has_no_repeats(lexicon.spellings)
  require 0 <= length_index <= Int.max_value()
    and every each in chosen { lexicon.spellings.has(each) }
  require chosen.size <= sieve.word_count
  decreases (sieve.word_count - chosen.size, 1)
  claim shares_of(sieve.terms, lexicon, length_index, chosen, left)
    == sieve_phrases(sieve, lexicon, length_index, chosen, left).size

  if chosen.size == sieve.word_count {
    // The shares of a whole wording add up to its weight, and it's listed just if that's 1.
    prove 0 <= sieve.weight(lexicon.spellings, length_index, chosen) <= 1
  } else {
    spec all = range_list(0, lexicon.totals.size)
    prove every term in sieve.terms {
      share_of(term, lexicon, length_index, chosen, left)
        == all.sum(word => share_by(term, lexicon, length_index, chosen, left, word))
    } by {
      share_is_by_word(term, lexicon, length_index, chosen, left)
    }

    prove every word in all {
      sieve.terms.sum(term => share_by(term, lexicon, length_index, chosen, left, word))
        == sieve_phrases_by(sieve, lexicon, length_index, chosen, left, word).size
    } by {
      shares_are_phrases_by(sieve, lexicon, length_index, chosen, left, word)
    }

    sum_by_rows_or_columns(
      sieve.terms,
      all,
      (term, word) => share_by(term, lexicon, length_index, chosen, left, word),
      term => share_of(term, lexicon, length_index, chosen, left),
      word => sieve_phrases_by(sieve, lexicon, length_index, chosen, left, word).size,
    )
    sizes_add_up(all, word => sieve_phrases_by(sieve, lexicon, length_index, chosen, left, word))
  }
}

proof fn shares_are_phrases_by(
  sieve: Sieve,
  lexicon: Lexicon,
  length_index: Int,
  chosen: [Text],
  left: Int,
  word: Int,
) {
  require lexicon.is_sound() and sieve.has_no_repeats(lexicon.spellings)
  require 0 <= length_index <= Int.max_value()
    and every each in chosen { lexicon.spellings.has(each) }
  require chosen.size < sieve.word_count and lexicon.has(word)
  decreases (sieve.word_count - chosen.size, 0)
  claim sieve.terms.sum(term => share_by(term, lexicon, length_index, chosen, left, word))
    == sieve_phrases_by(sieve, lexicon, length_index, chosen, left, word).size

  spec longer = chosen + [lexicon.spellings[word]]
  shares_are_phrases(sieve, lexicon, length_index, longer, left - lexicon.totals[word])
}

// Says that the sieve counts the words, that they begin with `chosen`, and that the rest total
// `left`.
spec fn is_sieve_phrase(
  sieve: Sieve,
  book: Workbook,
  counting: letters.Counting,
  length_index: Int,
  chosen: [Text],
  left: Int,
  words: [Text],
) -> Bool {
  words.size == sieve.word_count
    and sieve.weight(book.spellings(), length_index, words) == 1
    and chosen.is_prefix_of(words)
    and phrase.total_of(words, book.values, counting)
      == phrase.total_of(chosen, book.values, counting) + left
}

proof fn once_in_a_sieve(
  sieve: Sieve,
  lexicon: Lexicon,
  book: Workbook,
  counting: letters.Counting,
  length_index: Int,
  chosen: [Text],
  left: Int,
  words: [Text],
) {
  require lexicon.is_of(book, counting) and chosen.size <= sieve.word_count
  decreases (sieve.word_count - chosen.size, 1, 0)
  claim sieve_phrases(sieve, lexicon, length_index, chosen, left).count_of(words)
    == Int(is_sieve_phrase(sieve, book, counting, length_index, chosen, left, words))

  if chosen.size < sieve.word_count {
    once_by_the_words(
      sieve, lexicon, book, counting, length_index, chosen, left, lexicon.spellings.size, words,
    )
  }
}

// At most one of the first `count` spellings is the next word, since no two are the same.
proof fn once_by_the_words(
  sieve: Sieve,
  lexicon: Lexicon,
  book: Workbook,
  counting: letters.Counting,
  length_index: Int,
  chosen: [Text],
  left: Int,
  count: Int,
  words: [Text],
) {
  require lexicon.is_of(book, counting) and chosen.size < sieve.word_count
  require 0 <= count <= lexicon.spellings.size
  decreases (sieve.word_count - chosen.size, 0, count)
  claim range_list(0, count)
      .flat_map(word => sieve_phrases_by(sieve, lexicon, length_index, chosen, left, word))
      .count_of(words)
    == Int(
      is_sieve_phrase(sieve, book, counting, length_index, chosen, left, words)
        and lexicon.spellings[..count].has(words[chosen.size])
    )

  if count > 0 {
    spec longer = chosen + [lexicon.spellings[count - 1]]
    spec rest = left - lexicon.totals[count - 1]
    once_by_the_words(sieve, lexicon, book, counting, length_index, chosen, left, count - 1, words)
    once_in_a_sieve(sieve, lexicon, book, counting, length_index, longer, rest, words)
    prove is_sieve_phrase(sieve, book, counting, length_index, longer, rest, words)
      == (is_sieve_phrase(sieve, book, counting, length_index, chosen, left, words)
        and words[chosen.size] == lexicon.spellings[count - 1])
  }
}

// Says that each length's two tallies differ by its number of phrases.
spec fn are_balances(by_length: [Balance], sieve: Sieve, lexicon: Lexicon, limit: Int) -> Bool {
  every length_index, balance in by_length, total: Int {
    if total <= limit {
      balance.added.value(total) - balance.taken.value(total)
        == sieve_phrases(sieve, lexicon, length_index, [], total).size
    }
  }
}

spec fn CountedSieve.is_counted(self, lexicon: Lexicon, limit: Int) -> Bool {
  lexicon.is_sound()
    and @sieve.has_no_repeats(lexicon.spellings)
    and are_balances(@by_length, @sieve, lexicon, limit)
}

// Says that each word has the number of phrases that go on with it from the fork.
spec fn are_counts(counts: [Integer], sieve: Sieve, lexicon: Lexicon, fork: Fork) -> Bool {
  counts.size == lexicon.spellings.size == lexicon.totals.size and every word, count in counts {
    count.value()
      == sieve_phrases_by(
        sieve,
        lexicon,
        fork.length_index,
        lexicon.spell(fork.chosen),
        fork.left,
        word,
      ).size
  }
}

// Says that the trail's counts are this search's.
spec fn Trail.is_for(self, search: Search) -> Bool {
  every _, entry in @forks {
    search.groups.get(entry.0.group) is some(:sieve(counted))
      and are_counts(entry.1, counted.sieve, search.lexicon(), entry.0)
  }
}
