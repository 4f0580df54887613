// Chooses between the two ways to stand for the wordings that have one number of words.
import ./frames
import ./phrase
import ./place { Place }
import ./sieve { Sieve }
import ./syllables { Range }
import ./graph { Layer }
import ./workbook { Workbook }

// Each frame is compared with every term before it. With more frames than this, finding a term
// takes longer than building a node.
const most_frames = 2000

// Both are built for a list of lengths, shortest first. A `length_index` is a position in that
// list, and a `length_count` is its size.
pub type Plan = graph(List<Layer>) | sieve(Sieve)

pub spec fn Plan.word_count(self) -> Int {
  match self {
    :graph(layers) => layers.size
    :sieve(sieve) => sieve.word_count
  }
}

pub spec fn Plan.has_at(self, spellings: [Text], length_index: Int, words: [Text]) -> Bool {
  claim if result { words.size == @word_count() }

  match self {
    :graph(layers) => graph.spells(layers, spellings, 0, length_index, words)
    :sieve(sieve) =>
      words.size == sieve.word_count and sieve.weight(spellings, length_index, words) == 1
  }
}

pub spec fn Plan.has(self, spellings: [Text], length_count: Int, words: [Text]) -> Bool {
  any length_index in 0..length_count { @has_at(spellings, length_index, words) }
}

// Says that no wording is there twice, whether at one length or at two.
pub spec fn Plan.has_no_repeats(self, spellings: [Text], length_count: Int) -> Bool {
  (every later in 0..length_count, earlier in 0..later, words: List<Text> {
    not (@has_at(spellings, earlier, words) and @has_at(spellings, later, words))
  }) and if self is :sieve(sieve) { sieve.has_no_repeats(spellings) }
}

// A range's graph follows the patterns of all its lengths at once, so it can be far wider than all
// of their own graphs together. A sieve can be far larger than the graph, though, and nothing tells
// beforehand which it will be. So each time that the graph doubles in width, a sieve is tried.
pub fn choose(book: Workbook, places: [Place], changes: Int, range: Range, lengths: [Int]) -> Plan {
  proved require not places.is_empty() and range.is_searched_by(book, lengths)
  claim result.word_count() == places.size and result.has_no_repeats(book.spellings(), lengths.size)
  claim every words: List<Text> {
    result.has(book.spellings(), lengths.size, words)
      == (phrase.fits_within(book, words, range) and place.admit(places, words, changes))
  }

  proof syllables.none_is_missed(range, book, lengths)
  if lengths.size <= 1 { return :graph(graph.build(book, places, lengths, changes)) }

  all_frames = frames.find(book, places, changes, most_frames)
    else return :graph(graph.build(book, places, lengths, changes))

  var most_terms = 2 * all_frames.size, narrower: Sieve? = none
  finished = graph.build_unless(book, places, lengths, changes, width => {
    invariant if narrower is some(built) { built.is_for(book, places.size, all_frames, lengths) }

    if width <= most_terms { return false }
    most_terms = 2 * width
    narrower = sieve.build(book, places.size, all_frames, lengths, most_terms)
    narrower is not none
  })

  if take finished is some(layers) { return :graph(layers) }
  built = narrower else panic("the graph only gives up for a sieve")
  prove every words: List<Text> {
    Plan.sieve(built).has(book.spellings(), lengths.size, words)
      == (phrase.fits_within(book, words, range) and place.admit(places, words, changes))
  } by {
    if lengths.find_where(length => phrase.fits(book, words, length)) is some(first) {
      prove sieve.fits_first(all_frames, book, lengths, first, words)
        == place.admit(places, words, changes)
    }
  }

  :sieve(built)
}
