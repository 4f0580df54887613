// The list of phrases that a search stands for, in the order of their ranks. It joins the lists of
// its groups, whether each is a graph's or a sieve's.
part of search

// The workbook's words, and what each of them totals.
spec data Lexicon { spellings: [Text], totals: [Int] }

spec fn Search.lexicon(self) -> Lexicon { Lexicon { spellings: @spellings, totals: @word_totals } }

spec fn Lexicon.is_of(self, book: Workbook, counting: letters.Counting) -> Bool {
  @spellings == book.spellings()
    and @spellings.all_distinct(word => word)
    and @totals.size == @spellings.size
    and every at, word in @spellings {
      @totals[at] == letters.total_of(word, book.values, counting)
    }
}

// A proof's texts have no limit, so this says too that each spelling is one that code can hold.
spec fn Lexicon.is_sound(self) -> Bool {
  @spellings.all_distinct(word => word)
    and (every word in @spellings {
      any text: Text { text == word }
    })
    and @totals.size == @spellings.size
    and are_not_negative(@totals)
}

spec fn are_not_negative(totals: [Int]) -> Bool {
  every total in totals { total >= 0 }
}

spec fn Lexicon.has(self, word: Int) -> Bool { 0 <= word < @spellings.size and word < @totals.size }

spec fn Lexicon.spell(self, words: [Size]) -> [Text] {
  words.map(word => @spellings.get(word) else "")
}

// The plan that the group was made from.
spec fn Group.plan(self) -> Plan {
  match self {
    :graph(counted) => :graph(counted.layers)
    :sieve(counted) => :sieve(counted.sieve)
  }
}

spec fn Group.phrases(self, lexicon: Lexicon, length_index: Int, total: Int) -> [[Text]] {
  match self {
    :graph(counted) => graph_phrases(counted.layers, lexicon, 0, length_index, total)
    :sieve(counted) => sieve_phrases(counted.sieve, lexicon, length_index, [], total)
  }
}

// The phrases of one length.
spec fn listing_from(groups: [Group], lexicon: Lexicon, length_index: Int, total: Int) -> [[Text]] {
  groups.flat_map(group => group.phrases(lexicon, length_index, total))
}

spec fn listing_of(groups: [Group], lexicon: Lexicon, length_count: Int, total: Int) -> [[Text]] {
  range_list(0, length_count)
    .flat_map(length_index => listing_from(groups, lexicon, length_index, total))
}

// Says that the group's tallies count its phrases, for every total up to the limit.
spec fn Group.is_counted(self, lexicon: Lexicon, limit: Int) -> Bool {
  match self {
    :graph(counted) => counted.is_counted(lexicon, limit)
    :sieve(counted) => counted.is_counted(lexicon, limit)
  }
}

// A list of phrases, cut into a run for each option.
spec data Runs { each: [[[Text]]] }

spec fn Runs.joined(self) -> [[Text]] { @each.flat_map(run => run) }
