// What the tails that are collected from the patterns stand for.
part of graph

spec fn Candidate.is_for(self, slot: Slot, words: workbook.Words) -> Bool {
  words.entry_list().get(@word) is some(entry) and any reading in entry.value {
    slot.takes(entry.key, reading) and reading.syllables == @syllables
  }
}

// Says that each reading of this word that the slot takes is a candidate.
spec fn has_readings_of(
  candidates: [Candidate],
  slot: Slot,
  words: workbook.Words,
  word: Int,
) -> Bool {
  words.entry_list().get(word) is some(entry) and every reading in entry.value {
    if slot.takes(entry.key, reading) {
      any candidate in candidates {
        candidate.word == word and candidate.syllables == reading.syllables
      }
    }
  }
}

spec fn are_candidates_for(candidates: [Candidate], slot: Slot, words: workbook.Words) -> Bool {
  (every candidate in candidates { candidate.is_for(slot, words) })
    and every word in 0..words.size { has_readings_of(candidates, slot, words, word) }
}

spec fn Tail.bounds_follow_from(self, rest: Tail) -> Bool {
  every candidate in @candidates {
    @fewest_syllables <= candidate.syllables + rest.fewest_syllables
      and candidate.syllables + rest.most_syllables <= @most_syllables
  }
}

spec fn Tail.is_before(self, rest: Tail, words: workbook.Words) -> Bool {
  not @slots.is_empty()
    and @slots[1..] == rest.slots
    and are_candidates_for(@candidates, @slots[0], words)
    and @bounds_follow_from(rest)
}

spec fn Tail.is_empty(self) -> Bool {
  @slots.is_empty() and @candidates.is_empty() and @fewest_syllables == 0 and @most_syllables == 0
}

// Says that the first tail is the empty one, and that each other puts a slot before an earlier one.
spec fn are_tails(tails: [Tail], words: workbook.Words) -> Bool {
  not tails.is_empty() and tails[empty_tail].is_empty() and every at in 1..tails.size {
    tails[at].rest < at and tails[at].is_before(tails[tails[at].rest], words)
  }
}

spec fn is_index_of(known: Map<(Slot, Size), Size>, tails: [Tail]) -> Bool {
  every key, tail in known {
    tail < tails.size and key.1 < tails.size and tails[tail].slots == [key.0] + tails[key.1].slots
  }
}

// Says that the tails in `whole` are just the patterns that have `word_count` slots.
spec fn are_whole(
  whole: [Size],
  tails: [Tail],
  patterns: [workbook.Pattern],
  word_count: Int,
) -> Bool {
  (every tail in whole {
    tail < tails.size
      and tails[tail].slots.size == word_count
      and any pattern in patterns { tails[tail].slots == pattern }
  })
    and every pattern in patterns {
      if pattern.size == word_count {
        any tail in whole { tails[tail].slots == pattern }
      }
    }
}
