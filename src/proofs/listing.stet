// Why a search's list has each wording of its graphs and sieves that has a wanted total just once,
// and nothing else.
part of search

proof fn once_in_the_groups(
  groups: [Group],
  lexicon: Lexicon,
  book: Workbook,
  counting: letters.Counting,
  length_index: Int,
  total: Int,
  words: [Text],
) {
  require lexicon.is_of(book, counting) and groups.all_distinct(group => group.plan().word_count())
  decreases groups.size
  claim listing_from(groups, lexicon, length_index, total).count_of(words) == Int(
    phrase.total_of(words, book.values, counting) == total
      and any group in groups { group.plan().has_at(lexicon.spellings, length_index, words) }
  )

  if groups.last() is some(last) {
    spec earlier = groups[..groups.size - 1]
    once_in_the_groups(earlier, lexicon, book, counting, length_index, total, words)
    if last is :graph(counted) {
      once_from_a_node(counted.layers, lexicon, book, counting, 0, length_index, total, words)
    }

    if last is :sieve(counted) {
      once_in_a_sieve(counted.sieve, lexicon, book, counting, length_index, [], total, words)
    }
  }
}

proof fn once_in_the_lengths(
  groups: [Group],
  lexicon: Lexicon,
  book: Workbook,
  counting: letters.Counting,
  length_count: Int,
  total: Int,
  words: [Text],
) {
  require lexicon.is_of(book, counting) and groups.all_distinct(group => group.plan().word_count())
  require every group in groups { group.plan().has_no_repeats(lexicon.spellings, length_count) }

  decreases length_count
  claim listing_of(groups, lexicon, length_count, total).count_of(words) == Int(
    phrase.total_of(words, book.values, counting) == total
      and any group in groups { group.plan().has(lexicon.spellings, length_count, words) }
  )

  if length_count > 0 {
    once_in_the_lengths(groups, lexicon, book, counting, length_count - 1, total, words)
    once_in_the_groups(groups, lexicon, book, counting, length_count - 1, total, words)
  }
}

proof fn once_in_the_bands(
  bands: [Band],
  groups: [Group],
  lexicon: Lexicon,
  book: Workbook,
  counting: letters.Counting,
  length_count: Int,
  words: [Text],
) {
  require lexicon.is_of(book, counting) and groups.all_distinct(group => group.plan().word_count())
  require every group in groups { group.plan().has_no_repeats(lexicon.spellings, length_count) }

  require bands.all_distinct(band => band.total)
  decreases bands.size
  claim bands
      .flat_map(band => listing_of(groups, lexicon, length_count, band.total))
      .count_of(words)
    == Int(
      (any band in bands { band.total == phrase.total_of(words, book.values, counting) })
        and any group in groups { group.plan().has(lexicon.spellings, length_count, words) }
    )

  if bands.last() is some(last) {
    once_in_the_bands(bands[..bands.size - 1], groups, lexicon, book, counting, length_count, words)
    once_in_the_lengths(groups, lexicon, book, counting, length_count, last.total, words)
  }
}
