// Why a frame's terms count just those of its wordings that no earlier term does.
part of sieve

// Says that each slot of the frame has a flag for each word, which is set if the word fits.
spec fn are_fitting(fitting: [List<Bool>], frame: Frame, book: Workbook) -> Bool {
  fitting.size == frame.feet.size and every at, flags in fitting {
    flags.size == book.words.size and every word, spelling in book.spellings() {
      flags[word] == frame.feet[at].takes(book, spelling)
    }
  }
}

spec fn is_flagged(flags: [Bool], word: Int) -> Bool { 0 <= word < flags.size and flags[word] }

// Says that `narrow` has just the words of each set that are flagged.
spec fn are_narrowed(narrow: [WordSet], sets: [WordSet], fitting: [List<Bool>]) -> Bool {
  narrow.size == sets.size == fitting.size and every at, set in sets, word: Size {
    narrow[at].has(word) == (set.has(word) and is_flagged(fitting[at], word))
  }
}

// Says that some set has no word that's flagged.
spec fn are_apart(sets: [WordSet], fitting: [List<Bool>]) -> Bool {
  sets.size == fitting.size and any at, set in sets {
    every word in set { not is_flagged(fitting[at], word) }
  }
}

proof fn narrowing_intersects(
  narrow: Term,
  term: Term,
  fitting: [List<Bool>],
  frame: Frame,
  book: Workbook,
  words: [Text],
) {
  require are_fitting(fitting, frame, book) and are_narrowed(narrow.sets, term.sets, fitting)
  require words.size == frame.feet.size
  claim narrow.begins(book.spellings(), words)
    == (term.begins(book.spellings(), words) and frame.takes(book, words))
}

proof fn apart_share_nothing(
  term: Term,
  fitting: [List<Bool>],
  frame: Frame,
  book: Workbook,
  words: [Text],
) {
  require are_fitting(fitting, frame, book) and are_apart(term.sets, fitting)
  claim not (term.begins(book.spellings(), words) and frame.takes(book, words))
}

// Says that the terms count the frame's wordings, less what the earlier terms count of them.
spec fn count_the_rest(terms: [Term], frame: Frame, book: Workbook, earlier: [Term]) -> Bool {
  every words: List<Text> {
    if words.size == frame.feet.size {
      weight_of(terms, book.spellings(), words)
        == if frame.takes(book, words) {
          1 - weight_of(earlier, book.spellings(), words)
        } else {
          0
        }
    }
  }
}

// Says that the terms count each wording of the lengths before `length_index` once, at its first,
// and then those of the frames that are `done` at `length_index`.
spec fn count_so_far(
  terms: [Term],
  book: Workbook,
  word_count: Int,
  all_frames: [Frame],
  lengths: [Int],
  length_index: Int,
  done: [Frame],
) -> Bool {
  0 <= length_index <= lengths.size and every words: List<Text> {
    is_shorter = any earlier in 0..length_index {
      frames.fit(all_frames, book, words, lengths[earlier])
    }

    is_done = length_index < lengths.size and frames.fit(done, book, words, lengths[length_index])
    if words.size == word_count {
      weight_of(terms, book.spellings(), words) == Int(is_shorter or is_done) and every other: Int {
        weight_at(terms, book.spellings(), other, words) == Int(
          (other < length_index and fits_first(all_frames, book, lengths, other, words))
            or (other == length_index and is_done and not is_shorter)
        )
      }
    }
  }
}

proof fn one_more_frame(
  terms: [Term],
  more: [Term],
  book: Workbook,
  all_frames: [Frame],
  lengths: [Int],
  length_index: Int,
  at: Int,
) {
  require 0 <= at < all_frames.size and 0 <= length_index < lengths.size

  spec frame = all_frames[at]

  require frame.length == lengths[length_index]
    and every term in more { term.length_index == length_index }
  require count_so_far(
    terms,
    book,
    frame.feet.size,
    all_frames,
    lengths,
    length_index,
    all_frames[..at],
  )
  require count_the_rest(more, frame, book, terms)

  claim count_so_far(
    terms + more,
    book,
    frame.feet.size,
    all_frames,
    lengths,
    length_index,
    all_frames[..at + 1],
  )
}
