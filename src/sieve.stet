// Stands for the wordings of a range by inclusion and exclusion: each frame's wordings are added,
// those that two frames share are taken away, those that three share are added back, and so on.
//
// The graph needs a node for each set of patterns that can begin with the same words. A sieve only
// needs a term for each set of frames that share a whole wording, and there may be far fewer.
import ./frames { Frame }
import ./memory
import ./workbook { Workbook }

part proofs/sieve

// Positions in the workbook's words.
pub type WordSet = List<Size>

// Every wording that has a word from each set, to be added to one length or taken away from it.
pub data Term { length_index: Size, is_added: Bool, sets: List<WordSet> }

pub type Sieve { pub readonly word_count: Size, pub readonly terms: List<Term> }
  claim every term in @terms { term.has_sets(@word_count) }

pub spec fn Term.has_sets(self, count: Int) -> Bool {
  @sets.size == count and every set in @sets { set.all_distinct(word => word) }
}

pub spec fn offers(set: [Size], spellings: [Text], word: Text) -> Bool {
  any at in set { spellings.get(at) == word }
}

// Says that the words are from the term's first sets.
pub spec fn Term.begins(self, spellings: [Text], words: [Text]) -> Bool {
  words.size <= @sets.size and every at, word in words { offers(@sets[at], spellings, word) }
}

pub spec fn Term.weight(self, spellings: [Text], words: [Text]) -> Int {
  if not @begins(spellings, words) { 0 } else if @is_added { 1 } else { -1 }
}

// How many times the terms count the wording.
spec fn weight_of(terms: [Term], spellings: [Text], words: [Text]) -> Int {
  terms.sum(term => term.weight(spellings, words))
}

// The same for the terms of one length.
spec fn weight_at(terms: [Term], spellings: [Text], length_index: Int, words: [Text]) -> Int {
  terms.sum(term => if term.length_index == length_index {
    term.weight(spellings, words)
  } else {
    0
  })
}

// How many times the sieve counts the wording at one length.
pub spec fn Sieve.weight(self, spellings: [Text], length_index: Int, words: [Text]) -> Int {
  weight_at(@terms, spellings, length_index, words)
}

// Says that the words fit a frame at the length that's at `length_index`, and at none before it.
pub spec fn fits_first(
  all_frames: [Frame],
  book: Workbook,
  lengths: [Int],
  length_index: Int,
  words: [Text],
) -> Bool {
  0 <= length_index < lengths.size
    and frames.fit(all_frames, book, words, lengths[length_index])
    and every earlier in 0..length_index {
      not frames.fit(all_frames, book, words, lengths[earlier])
    }
}

// Says that each of the frames' wordings is counted once, at the first of its lengths.
pub spec fn Sieve.is_for(
  self,
  book: Workbook,
  word_count: Int,
  all_frames: [Frame],
  lengths: [Int],
) -> Bool {
  @word_count == word_count and every length_index: Int, words: List<Text> {
    if words.size == word_count {
      weight_at(@terms, book.spellings(), length_index, words)
        == Int(fits_first(all_frames, book, lengths, length_index, words))
    }
  }
}

// Says that no length counts a wording more than once, or less than not at all.
pub spec fn Sieve.has_no_repeats(self, spellings: [Text]) -> Bool {
  every length_index: Int, words: List<Text> {
    if words.size == @word_count { 0 <= weight_at(@terms, spellings, length_index, words) <= 1 }
  }
}

pub fn Term.begins_with(self, chosen: [Size]) -> Bool {
  claim result == every at, word in chosen { at < @sets.size and @sets[at].has(word) }

  for at, word in chosen {
    if not @sets[at].has(word) { return false }
  }

  true
}

fn words_where(flags: [Bool]) -> WordSet {
  claim result.all_distinct(word => word)
  claim every word: Size { result.has(word) == (word < flags.size and flags[word]) }

  var words = WordSet()
  for word, is_wanted in flags {
    if is_wanted { words.push(word) }
  }

  words
}

// Returns the words of each set that fit their slot, or none if that leaves no wording.
fn narrowed(sets: [WordSet], fitting: [List<Bool>]) -> List<WordSet>? {
  proved require sets.size == fitting.size and every set in sets { set.all_distinct(word => word) }
  claim if result is some(narrow) {
    are_narrowed(narrow, sets, fitting) and every set in narrow { set.all_distinct(word => word) }
  } else {
    are_apart(sets, fitting)
  }

  for at, set in sets {
    if not set.any(word => fitting[at][word]) { return none }
  }

  List.filled_by(sets.size, at => sets[at].filter(word => fitting[at][word]))
}

// Returns terms that count the frame's wordings, apart from those that the earlier ones count.
fn terms_for(book: Workbook, frame: Frame, length_index: Size, earlier: [Term]) -> List<Term> {
  proved require every term in earlier { term.has_sets(frame.feet.size) }
  claim every term in result {
    term.length_index == length_index and term.has_sets(frame.feet.size)
  }

  claim count_the_rest(result, frame, book, earlier)

  fitting = frame.feet.map(foot => foot.fitting(book))
  prove are_fitting(fitting, frame, book)
  whole = Term { length_index, is_added: true, sets: fitting.map(flags => words_where(flags)) }
  prove every words: List<Text> {
    if words.size == frame.feet.size {
      whole.begins(book.spellings(), words) == frame.takes(book, words)
    }
  } by {
    prove every at, word in words {
      offers(whole.sets[at], book.spellings(), word) == frame.feet[at].takes(book, word)
    }
  }

  var terms: List<Term> = [whole]
  for at, term in earlier {
    invariant every made in terms {
      made.length_index == length_index and made.has_sets(frame.feet.size)
    }

    invariant count_the_rest(terms, frame, book, earlier[..at])

    if narrowed(term.sets, fitting) is some(sets) {
      shared = Term { length_index, is_added: not term.is_added, sets }
      prove every words: List<Text> {
        if words.size == frame.feet.size {
          shared.weight(book.spellings(), words)
            == if frame.takes(book, words) { -term.weight(book.spellings(), words) } else { 0 }
        }
      } by {
        narrowing_intersects(shared, term, fitting, frame, book, words)
      }

      terms.push(shared)
    } else {
      prove every words: List<Text> {
        if frame.takes(book, words) { term.weight(book.spellings(), words) == 0 }
      } by {
        apart_share_nothing(term, fitting, frame, book, words)
      }
    }
  }

  terms
}

// Returns none if it takes more than `most` terms.
pub fn build(
  book: Workbook,
  word_count: Size,
  all_frames: [Frame],
  lengths: [Int],
  most: Int,
) -> Sieve? {
  require every frame in all_frames { frame.feet.size == word_count }
  claim if result is some(sieve) { sieve.is_for(book, word_count, all_frames, lengths) }

  var terms = List<Term>()
  for length_index, length in lengths {
    invariant every term in terms { term.has_sets(word_count) }
    invariant count_so_far(terms, book, word_count, all_frames, lengths, length_index, [])

    for at, frame in all_frames {
      invariant count_so_far(
        terms,
        book,
        word_count,
        all_frames,
        lengths,
        length_index,
        all_frames[..at],
      )

      if frame.length != length { continue }
      more = terms_for(book, frame, length_index, terms)
      proof one_more_frame(terms, more, book, all_frames, lengths, length_index, at)
      terms.append(more)
      if terms.size > most { return none }
      memory.yield_to_watcher()
    }
  }

  Sieve { word_count, terms }
}
