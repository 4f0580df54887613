// Counts the phrases that reach a goal, and finds any one of them by its rank, without listing the
// others. Start here to read the search.
//
// The wordings that have one number of words get a *plan* (plan.stet), which has each of them once,
// at the shortest of its lengths. A plan knows nothing of the year, and is one of two things:
// - A *graph* (graph.stet) has a path for each wording. A single length always gets one.
// - A *sieve* (sieve.stet) is for a range whose graph would be too wide. Each pattern is split into
//   *frames* (frames.stet), in which every slot has a fixed number of syllables. A *term* is a set
//   of words for each slot, and stands for one frame's wordings or for those that several share.
//   Adding some terms and taking away the others counts each wording once.
//
// A *group* is a plan with its *tallies* (tally.stet), which count its phrases by their totals.
// graph_counting.stet and sieve_counting.stet each make and read the tallies for one sort of plan.
//
// The *aims* (adjust.stet) are the totals that a phrase may have: the year, and any that
// adjustments take to it. A *band* is the phrases of all the groups that have one of those totals.
//
// A phrase's *rank* is how many come before it. They're ordered by band, then by length, then by
// group, and then word by word. So a phrase is found by skipping whole counts at each of those
// levels.
import big { Integer }
import cores
import ./adjust { Aims }
import ./goal { Goal }
import ./letters
import ./phrase
import ./place
import ./plan { Plan }
import ./sieve { Sieve, Term }
import ./syllables
import ./tally { Adder, Tally }
import ./graph { Choice, Layer, Node }
import ./workbook { Workbook }

part graph_counting, sieve_counting
part proofs/graph_counting, proofs/listing, proofs/ranks, proofs/sieve_counting

// The phrases that have one number of words. No two groups can share a wording.
type Group = graph(CountedGraph) | sieve(CountedSieve)

// The phrases that have one total, and so the same adjustments. No two bands can share a wording.
type Band { total: Int, count: Integer }

// The tallies count every total up to `limit`, so one search serves all of the aims.
pub type Search {
  pub readonly aims: Aims,
  limit: Int,
  spellings: List<Text>,
  word_totals: List<Int>,
  groups: List<Group>,
  length_count: Size,  // how many lengths each group's plan has
  bands: List<Band>,
}
  claim @spellings.size == @word_totals.size and every total in @word_totals { total >= 0 }
  claim every group in @groups { group.is_counted(@lexicon(), @limit) }
  claim every total, _ in @aims { total <= @limit }
  claim every band in @bands {
    band.total <= @limit and band.count.value() == @listing_at(band.total).size
  }

// The phrases whose own total is this one, in the order of their ranks.
pub spec fn Search.listing_at(self, total: Int) -> [[Text]] {
  listing_of(@groups, @lexicon(), @length_count, total)
}

// Every phrase that was found, in the order of their ranks. The program never makes this list.
pub spec fn Search.listing(self) -> [[Text]] {
  @bands.flat_map(band => listing_of(@groups, @lexicon(), @length_count, band.total))
}

fn Group.new(
  take plan: Plan,
  length_count: Size,
  word_totals: [Int],
  limit: Int,
  lexicon: ProofOnly<Lexicon>,
) -> Group {
  proved require lexicon.totals == word_totals and lexicon.is_sound()
  proved require plan.has_no_repeats(lexicon.spellings, length_count)
  claim result.plan() == old plan and result.is_counted(lexicon, limit)

  match take plan {
    :graph(layers) => :graph(CountedGraph(layers, word_totals, limit, lexicon))
    :sieve(sieve) => :sieve(CountedSieve(sieve, length_count, word_totals, limit, lexicon))
  }
}

fn Group.count(self, length_index: Size, total: Int) -> Integer {
  claim every lexicon: Lexicon, limit: Int {
    if total <= limit and @is_counted(lexicon, limit) {
      result.value() == @phrases(lexicon, length_index, total).size
    }
  }

  match self {
    :graph(counted) => counted.count(length_index, total)
    :sieve(counted) => counted.count(length_index, total)
  }
}

fn counts_by_length(
  groups: [Group],
  length_count: Size,
  total: Int,
  lexicon: ProofOnly<Lexicon>,
  limit: ProofOnly<Int>,
) -> List<Integer> {
  proved require total <= limit and every group in groups { group.is_counted(lexicon, limit) }
  claim result.size == length_count and every length_index, count in result {
    count.value() == listing_from(groups, lexicon, length_index, total).size
  }

  var counts = List<Integer>()
  for length_index in 0..length_count {
    var count = Integer.from_int(0)
    for group in groups { count = count.add(group.count(length_index, total)) }
    counts.push(count)
  }

  counts
}

fn count_in(
  groups: [Group],
  length_count: Size,
  total: Int,
  lexicon: ProofOnly<Lexicon>,
  limit: ProofOnly<Int>,
) -> Integer {
  proved require total <= limit and every group in groups { group.is_counted(lexicon, limit) }
  claim result.value() == listing_of(groups, lexicon, length_count, total).size

  var count = Integer.from_int(0)
  for more in counts_by_length(groups, length_count, total, lexicon, limit) {
    count = count.add(more)
  }

  count
}

// Searches the wordings of these plans. Each is for another number of words, so they share no
// wording, and all were built for the same lengths.
pub fn Search.among(
  take plans: List<Plan>,
  length_count: Size,
  book: Workbook,
  goal: Goal,
  aims: Aims,
) -> Search {
  proved require plans.all_distinct(plan => plan.word_count())
  proved require every plan in plans { plan.has_no_repeats(book.spellings(), length_count) }

  claim every words: List<Text> {
    result.listing().count_of(words) == Int(
      aims.has(phrase.total_of(words, book.values, goal.counting))
        and any plan in old plans { plan.has(book.spellings(), length_count, words) }
    )
  }

  claim identical(result.aims, aims)
  claim every words: List<Text> {
    result.listing_at(goal.year).count_of(words) == Int(
      phrase.total_of(words, book.values, goal.counting) == goal.year
        and any plan in old plans { plan.has(book.spellings(), length_count, words) }
    )
  }

  spellings = book.words.keys()
  word_totals = spellings.map(word => book.add_up(word, goal.counting).total)
  spec lexicon = Lexicon { spellings, totals: word_totals }
  totals = aims.keys()
  limit = totals.max() else panic("the year itself is always an aim")
  var groups = List<Group>()
  for at, plan in take plans {
    invariant groups.size == at
      and every done, group in groups { group.plan() == (old plans)[done] }

    // One set of tallies counts every total up to the largest aim.
    invariant every group in groups { group.is_counted(lexicon, limit) }

    groups.push(Group(plan, length_count, word_totals, limit, proof_only(lexicon)))
  }

  prove lexicon.is_of(book, goal.counting)
  prove every words: List<Text> {
    listing_of(groups, lexicon, length_count, goal.year).count_of(words) == Int(
      phrase.total_of(words, book.values, goal.counting) == goal.year
        and any group in groups { group.plan().has(book.spellings(), length_count, words) }
    )
  } by {
    once_in_the_lengths(groups, lexicon, book, goal.counting, length_count, goal.year, words)
  }

  var bands = List<Band>()
  for at, total in totals {
    invariant bands.size == at and every done, band in bands {
      band.total == totals[done]
        and band.count.value() == listing_of(groups, lexicon, length_count, band.total).size
    }

    count = count_in(groups, length_count, total, proof_only(lexicon), proof_only(limit))
    bands.push(Band { total, count })
  }

  prove every words: List<Text> {
    bands.flat_map(band => listing_of(groups, lexicon, length_count, band.total)).count_of(words)
      == Int(
        aims.has(phrase.total_of(words, book.values, goal.counting))
          and any group in groups { group.plan().has(book.spellings(), length_count, words) }
      )
  } by {
    once_in_the_bands(bands, groups, lexicon, book, goal.counting, length_count, words)
  }

  Search { aims, limit, spellings, word_totals, groups, length_count, bands }
}

// Searches every wording of the workbook's patterns.
pub fn Search.new(book: Workbook, goal: Goal) -> Search {
  // Each phrase that can reach the goal is there once, and nothing else is.
  claim every words: List<Text> {
    result.listing().count_of(words) == Int(adjust.can_reach(book, goal, [], words))
  }

  // The same goes for those that need no adjustment.
  claim every words: List<Text> {
    result.listing_at(goal.year).count_of(words) == Int(phrase.reaches(book, goal, words))
  }

  // A range misses nothing that a search for one of its lengths would find.
  claim every length: Int, words: List<Text> {
    one_length = Goal { ..goal, syllables: syllables.only(length) }
    if goal.syllables.has(length) and adjust.can_reach(book, one_length, [], words) {
      result.listing().count_of(words) == 1
    }
  }

  claim adjust.are_aims(result.aims, book, goal, [])

  word_counts = book.word_counts()
  lengths = goal.syllables.lengths_to_search(book)
  var plans = List<Plan>()
  for at, word_count in word_counts {
    invariant plans.size == at
      and every done in 0..at { plans[done].word_count() == word_counts[done] }
    invariant every done in 0..at, words: List<Text> {
      plans[done].has(book.spellings(), lengths.size, words)
        == (phrase.fits_within(book, words, goal.syllables) and words.size == word_counts[done])
    }

    plans.push(plan.choose(book, place.all_open(word_count), 0, goal.syllables, lengths))
  }

  Search.among(plans, lengths.size, book, goal, adjust.aims_for(book, goal, locked: []))
}

pub fn Search.count(self) -> Integer {
  claim result.value() == @listing().size

  var count = Integer.from_int(0)
  for band in @bands { count = count.add(band.count) }
  count
}

// Counts the phrases whose own total is this aim.
pub fn Search.count_at(self, total: Int) -> Integer {
  require @aims.has(total)
  claim result.value() == @listing_at(total).size

  count_in(@groups, @length_count, total, proof_only(@lexicon()), proof_only(@limit))
}

// Each option stands for a run of phrases. Returns the position of the one whose run has this rank,
// and reduces the rank to one within that run.
fn locate<T>(
  options: [T],
  edit rank: Integer,
  count_of: fn(T) -> Integer,
  runs: ProofOnly<Runs>,
) -> Size {
  proved require rank.value() >= 0 and runs.each.size == options.size
  proved require every at, option in options {
    if count_of(option) returns count { count.value() == runs.each[at].size }
  }

  claim result < options.size and 0 <= rank.value() < runs.each[result].size
  claim runs.joined().get((old rank).value()) == runs.each[result][rank.value()]

  for at, option in options {
    invariant rank.value() >= 0
      and rank.value() + runs.each[..at].flat_map(run => run).size == (old rank).value()

    count = count_of(option)
    if rank.compare(count) < 0 { return at }
    rank = rank.sub(count)
  }

  panic("a count is the sum of its options' counts")
}

// Finds a search's phrases by their ranks. Use one for a whole page, since it may be much quicker
// after the first.
pub type Reader { pub readonly search: read Search, trail: Trail }
  claim @trail.is_for(@search)

pub fn Reader.new(search: Search) -> Reader { Reader { search, trail: Trail() } }

// Returns the words of the phrase that has `rank` others before it.
pub fn Reader.phrase(edit self, rank: Integer) -> List<Text> {
  proved require 0 <= rank.value() < @search.listing().size
  claim identical(@search, old @search) and @search.listing().get(rank.value()) == result

  @search.phrase(rank, edit @trail)
}

// Phrases follow the order of the aims.
fn Search.phrase(self, rank: Integer, edit trail: Trail) -> List<Text> {
  proved require 0 <= rank.value() < @listing().size
  proved require trail.is_for(self)
  claim trail.is_for(self)
  claim @listing().get(rank.value()) == result

  var to_skip = copy rank
  spec by_band = Runs { each: @bands.map(each => @listing_at(each.total)) }
  proof flat_map_same(
    by_band.each,
    run => run,
    @bands,
    each => listing_of(@groups, @lexicon(), @length_count, each.total),
  )
  band = @bands[locate(@bands, edit to_skip, each_band => each_band.count, proof_only(by_band))]
  @phrase_at(band.total, to_skip, edit trail)
}

// The same among the phrases with one total. Those with fewer syllables come first.
fn Search.phrase_at(self, total: Int, rank: Integer, edit trail: Trail) -> List<Text> {
  proved require total <= @limit and rank.value() >= 0
  proved require trail.is_for(self)
  claim trail.is_for(self)
  claim @listing_at(total).get(rank.value()) == result

  var to_skip = copy rank
  spec by_length = Runs {
    each: range_list(0, @length_count).map(each => listing_from(@groups, @lexicon(), each, total)),
  }

  proof flat_map_same(
    by_length.each,
    run => run,
    range_list(0, @length_count),
    each => listing_from(@groups, @lexicon(), each, total),
  )
  counts =
    counts_by_length(@groups, @length_count, total, proof_only(@lexicon()), proof_only(@limit))
  length_index = locate(counts, edit to_skip, count => count, proof_only(by_length))
  @phrase_from(length_index, total, to_skip, edit trail)
}

// The same among those of one length. Those with fewer words come first, and then they're in
// dictionary order, with the workbook's words as the alphabet.
fn Search.phrase_from(
  self,
  length_index: Size,
  total: Int,
  rank: Integer,
  edit trail: Trail,
) -> List<Text> {
  proved require total <= @limit and rank.value() >= 0
  proved require trail.is_for(self)
  claim trail.is_for(self)
  claim listing_from(@groups, @lexicon(), length_index, total).get(rank.value()) == result

  var to_skip = copy rank
  spec by_group = Runs { each: @groups.map(each => each.phrases(@lexicon(), length_index, total)) }

  proof flat_map_same(
    by_group.each,
    run => run,
    @groups,
    each => each.phrases(@lexicon(), length_index, total),
  )
  at = locate(
    @groups,
    edit to_skip,
    each_group => each_group.count(length_index, total),
    proof_only(by_group),
  )
  match @groups[at] {
    :graph(counted) => @graph_phrase(counted, length_index, total, to_skip)
    :sieve(counted) => @sieve_phrase(at, counted.sieve, length_index, total, to_skip, edit trail)
  }
}
