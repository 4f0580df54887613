// Why the list of phrases has each path that has a wanted total just once, and nothing else.
part of search

spec fn Lexicon.is_of(self, book: Workbook, counting: letters.Counting) -> Bool {
  @spellings == book.spellings()
    and @spellings.all_distinct(word => word)
    and @totals.size == @spellings.size
    and every at, word in @spellings {
      @totals[at] == letters.total_of(word, book.values, counting)
    }
}

proof fn copies_after(word: Text, endings: [[Text]], words: [Text]) {
  decreases endings.size
  claim after(word, endings).count_of(words)
    == if words.first() == word { endings.count_of(words[1..]) } else { 0 }

  if endings.last() is some(ending) { copies_after(word, endings[..endings.size - 1], words) }
}

proof fn once_from_a_node(
  layers: [Layer],
  lexicon: Lexicon,
  book: Workbook,
  counting: letters.Counting,
  position: Int,
  node: Int,
  left: Int,
  words: [Text],
) {
  require lexicon.is_of(book, counting) and 0 <= position <= layers.size
  decreases (layers.size - position, 1, 0)
  claim graph_phrases(layers, lexicon, position, node, left).count_of(words) == Int(
    phrase.total_of(words, book.values, counting) == left
      and graph.spells(layers, lexicon.spellings, position, node, words)
  )

  if position < layers.size {
    once_by_the_choices(
      layers,
      lexicon,
      book,
      counting,
      position,
      graph.choices_at(layers, position, node),
      left,
      words,
    )
  }
}

// At most one of the choices is for the first word, since they're in order and no two spellings are
// the same.
proof fn once_by_the_choices(
  layers: [Layer],
  lexicon: Lexicon,
  book: Workbook,
  counting: letters.Counting,
  position: Int,
  choices: [Choice],
  left: Int,
  words: [Text],
) {
  require lexicon.is_of(book, counting)
    and 0 <= position < layers.size
    and graph.are_in_order(choices)
  decreases (layers.size - position, 0, choices.size)
  claim choices
      .flat_map(choice => graph_phrases_by(layers, lexicon, position, choice, left))
      .count_of(words)
    == Int(
      not words.is_empty()
        and phrase.total_of(words, book.values, counting) == left
        and any choice in choices {
          lexicon.spellings.get(choice.word) == words[0]
            and graph.spells(layers, lexicon.spellings, position + 1, choice.next, words[1..])
        }
    )

  if choices.last() is some(last) {
    spec earlier = choices[..choices.size - 1]
    once_by_the_choices(layers, lexicon, book, counting, position, earlier, left, words)
    if last.word < lexicon.spellings.size {
      spec rest = left - lexicon.totals[last.word]
      copies_after(
        lexicon.spellings[last.word],
        graph_phrases(layers, lexicon, position + 1, last.next, rest),
        words,
      )
      if not words.is_empty() {
        once_from_a_node(layers, lexicon, book, counting, position + 1, last.next, rest, words[1..])
      }
    }
  }
}

proof fn once_in_the_groups(
  groups: [Group],
  lexicon: Lexicon,
  book: Workbook,
  counting: letters.Counting,
  length_index: Int,
  total: Int,
  words: [Text],
) {
  require lexicon.is_of(book, counting) and groups.all_distinct(group => group.plan.word_count())
  decreases groups.size
  claim listing_from(groups, lexicon, length_index, total).count_of(words) == Int(
    phrase.total_of(words, book.values, counting) == total
      and any group in groups { group.plan.has_at(lexicon.spellings, length_index, words) }
  )

  if groups.last() is some(last) {
    spec earlier = groups[..groups.size - 1]
    once_in_the_groups(earlier, lexicon, book, counting, length_index, total, words)
    if last.plan is :graph(layers) {
      once_from_a_node(layers, lexicon, book, counting, 0, length_index, total, words)
    }

    if last.plan is :sieve(sieve) {
      once_in_a_sieve(sieve, lexicon, book, counting, length_index, [], total, words)
    }
  }
}

proof fn once_in_the_lengths(
  groups: [Group],
  lexicon: Lexicon,
  book: Workbook,
  counting: letters.Counting,
  length_count: Int,
  total: Int,
  words: [Text],
) {
  require lexicon.is_of(book, counting) and groups.all_distinct(group => group.plan.word_count())
  require every group in groups { group.plan.has_no_repeats(lexicon.spellings, length_count) }

  decreases length_count
  claim listing_of(groups, lexicon, length_count, total).count_of(words) == Int(
    phrase.total_of(words, book.values, counting) == total
      and any group in groups { group.plan.has(lexicon.spellings, length_count, words) }
  )

  if length_count > 0 {
    once_in_the_lengths(groups, lexicon, book, counting, length_count - 1, total, words)
    once_in_the_groups(groups, lexicon, book, counting, length_count - 1, total, words)
  }
}

proof fn once_in_the_bands(
  bands: [Band],
  groups: [Group],
  lexicon: Lexicon,
  book: Workbook,
  counting: letters.Counting,
  length_count: Int,
  words: [Text],
) {
  require lexicon.is_of(book, counting) and groups.all_distinct(group => group.plan.word_count())
  require every group in groups { group.plan.has_no_repeats(lexicon.spellings, length_count) }

  require bands.all_distinct(band => band.total)
  decreases bands.size
  claim bands
      .flat_map(band => listing_of(groups, lexicon, length_count, band.total))
      .count_of(words)
    == Int(
      (any band in bands { band.total == phrase.total_of(words, book.values, counting) })
        and any group in groups { group.plan.has(lexicon.spellings, length_count, words) }
    )

  if bands.last() is some(last) {
    once_in_the_bands(bands[..bands.size - 1], groups, lexicon, book, counting, length_count, words)
    once_in_the_lengths(groups, lexicon, book, counting, length_count, last.total, words)
  }
}
