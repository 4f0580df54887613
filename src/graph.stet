// The graph of all wordings that fit a pattern at one of the required lengths, and fill a given row
// of places with a given number of changes.
//
// Layer n has a node for each way that the patterns can stand after n words. A node follows all of
// the patterns and readings that are still possible at once, and so has at most one choice for a
// word. That gives each wording just one path, however many patterns or readings reach it.
//
// The first layer has a node for each length, and a wording that has several lengths only has a
// path from the shortest. The later nodes are shared between the lengths.
import ./memory
import ./numbering { Numbering }
import ./phrase
import ./place { Place }
import ./workbook { Slot, Workbook }

part proofs/tails, proofs/graph

// `word` is a position in the workbook's words, and `next` is a node of the following layer.
pub data Choice { word: Size, next: Size }

pub type Node { pub readonly choices: List<Choice> }
  claim are_in_order(@choices)

// Says that the choices follow the order of the workbook's words, and that no word has two.
pub spec fn are_in_order(choices: [Choice]) -> Bool {
  every later in 0..choices.size {
    every earlier in 0..later { choices[earlier].word < choices[later].word }
  }
}

pub fn Node.new(take choices: List<Choice>) -> Node {
  proved require are_in_order(choices)

  Node { choices }
}

// There's a layer for each word. Every path begins at a node of the first layer, and each choice of
// the last layer completes a phrase, and has 0 as its `next`.
pub type Layer = List<Node>

pub spec fn choices_at(layers: [Layer], position: Int, node: Int) -> [Choice] {
  claim are_in_order(result)

  if 0 <= position < layers.size and 0 <= node < layers[position].size {
    layers[position][node].choices
  } else {
    []
  }
}

// Says that a path from this node to the end spells `words`.
pub spec fn spells(
  layers: [Layer],
  spellings: [Text],
  position: Int,
  node: Int,
  words: [Text],
) -> Bool {
  decreases words.size
  claim if result { position + words.size == layers.size }

  if words.is_empty() { return position == layers.size }
  any choice in choices_at(layers, position, node) {
    spellings.get(choice.word) == words[0]
      and spells(layers, spellings, position + 1, choice.next, words[1..])
  }
}

// Says that the words have a path from the first layer's node for one of the lengths.
pub spec fn has_path(layers: [Layer], spellings: [Text], length_count: Int, words: [Text]) -> Bool {
  any length_index in 0..length_count { spells(layers, spellings, 0, length_index, words) }
}

// Says that no wording has a path from two of those nodes.
pub spec fn lengths_are_apart(layers: [Layer], spellings: [Text], length_count: Int) -> Bool {
  every later in 0..length_count, earlier in 0..later, words: List<Text> {
    not (spells(layers, spellings, 0, earlier, words)
      and spells(layers, spellings, 0, later, words))
  }
}

type Candidate { word: Size, syllables: u32 }

// The slots from some point of a pattern to its end. Patterns that end alike share their tails,
// which keeps the graph several times smaller.
type Tail {
  candidates: List<Candidate>,  // for its first slot
  rest: Size,                   // the tail after that slot
  fewest_syllables: Int,
  most_syllables: Int,
  slots: ProofOnly<List<Slot>>,
}

const empty_tail = 0

// A tail that can follow the words so far, and the syllables and changes that they leave for it.
// If it ends with 1 to `slack` syllables left, then the wording belongs to a shorter length.
data Attempt { tail: Size, syllables_left: Int, slack: Int, changes_left: Int }
Attempt is Ordered

// One place, with the changes that each of the workbook's words makes there, or none if it can't go
// there.
type Spot { changes_by_word: List<Int?>, most_changes_after: Int }

// Sorted and without repeats, so that equal sets are equal lists.
type Attempts = List<Attempt>

fn as_set(take attempts: List<Attempt>) -> Attempts {
  claim every attempt: Attempt { result.has(attempt) == (old attempts).has(attempt) }

  attempts.sort()
  attempts.dedup()
  attempts
}

fn candidates_for(slot: Slot, words: workbook.Words) -> List<Candidate> {
  claim are_candidates_for(result, slot, words)
  claim if slot.takes_any(words) { not result.is_empty() }

  var candidates = List<Candidate>(), word = 0
  for spelling, readings in words {
    for at, reading in readings {
      invariant every candidate in candidates { candidate.is_for(slot, words) }
      invariant every earlier in 0..word { has_readings_of(candidates, slot, words, earlier) }
      invariant every tried in readings[..at] {
        if slot.takes(spelling, tried) {
          any candidate in candidates {
            candidate.word == word and candidate.syllables == tried.syllables
          }
        }
      }

      if slot.accepts(spelling, reading) {
        candidates.push(Candidate { word, syllables: reading.syllables })
      }
    }

    word += 1
  }

  candidates
}

fn Tail.new(book: Workbook, slot: Slot, rest: Size, tails: [Tail]) -> Tail {
  proved require slot.takes_any(book.words)
  claim result.rest == rest and result.slots == [slot] + tails[rest].slots
  claim are_candidates_for(result.candidates, slot, book.words)
  claim result.bounds_follow_from(tails[rest])

  candidates = candidates_for(slot, book.words)
  lengths = candidates.map(candidate => candidate.syllables)
  (some(fewest), some(most)) = (lengths.min(), lengths.max())
    else panic("a workbook with a slot that no word fills is refused when it's read")

  Tail {
    candidates,
    rest,
    fewest_syllables: tails[rest].fewest_syllables + fewest,
    most_syllables: tails[rest].most_syllables + most,
    slots: proof_only([slot] + tails[rest].slots),
  }
}

// Returns the tails of the patterns that have `word_count` slots, and those that are whole
// patterns.
fn collect_tails(book: Workbook, word_count: Size) -> (List<Tail>, List<Size>) {
  claim are_tails(result.0, book.words)
  claim are_whole(result.1, result.0, book.patterns, word_count)

  var tails: List<Tail> = [
    Tail {
      candidates: [],
      rest: empty_tail,
      fewest_syllables: 0,
      most_syllables: 0,
      slots: proof_only([]),
    },
  ]
  var known = Map<(Slot, Size), Size>(), whole = List<Size>()
  for done, pattern in book.patterns {
    invariant are_tails(tails, book.words) and is_index_of(known, tails)
    invariant are_whole(whole, tails, book.patterns[..done], word_count)

    if pattern.size != word_count { continue }
    var rest: Size = empty_tail
    for at, slot in reverse pattern {
      invariant are_tails(tails, book.words) and is_index_of(known, tails)
      invariant are_whole(whole, tails, book.patterns[..done], word_count)
      invariant rest < tails.size and tails[rest].slots == pattern[at..]

      tail = known.get_or_insert((slot, rest), tails.size)
      if tail == tails.size { tails.push(Tail(book, slot, rest, tails)) }
      rest = tail
    }

    whole.push(rest)
    memory.yield_to_watcher()
  }

  (tails, whole)
}

// Returns each word that can come next, with the attempts that it keeps alive.
fn advance(attempts: Attempts, tails: [Tail], spot: Spot) -> List<(Size, List<Attempt>)> {
  claim every later in 0..result.size {
    every earlier in 0..later { result[earlier].0 < result[later].0 }
  }

  claim every step in result { not step.1.is_empty() }
  claim every word: Size, next: Attempt {
    leads_to(attempts, tails, spot, word, next)
      == any step in result { step.0 == word and step.1.has(next) }
  }

  var by_word = Map<Size, List<Attempt>>()
  for done, attempt in attempts {
    invariant every _, alive in by_word { not alive.is_empty() }

    // It has just the moves of the attempts so far.
    invariant every word: Size, next: Attempt {
      (by_word.get(word) is some(alive) and alive.has(next))
        == leads_to(attempts[..done], tails, spot, word, next)
    }

    tail = tails[attempt.tail]
    rest = tails[tail.rest]
    for tried, candidate in tail.candidates {
      invariant every word: Size, next: Attempt {
        (by_word.get(word) is some(alive) and alive.has(next))
          == (leads_to(attempts[..done], tails, spot, word, next)
            or any earlier in tail.candidates[..tried] {
              earlier.word == word and is_move(attempt, earlier, next, tails, spot)
            })
      }

      changes = spot.changes_by_word[candidate.word] else continue
      changes_left = attempt.changes_left - changes
      syllables_left = attempt.syllables_left - candidate.syllables
      if 0 <= changes_left <= spot.most_changes_after
          and rest.fewest_syllables <= syllables_left <= rest.most_syllables + attempt.slack {
        // Dropping the slack that the tail can't use is what lets lengths share a node.
        slack = min(attempt.slack, syllables_left - rest.fewest_syllables)
        by_word.get_or_insert(candidate.word, [])
          .push(Attempt { tail: tail.rest, syllables_left, slack, changes_left })
      }
    }
  }

  var steps = by_word.map((word, alive) => (word, alive))
  steps.sort_by_int(step => step.0)
  steps
}

// Says that some attempt may still use up its syllables, and that none has ended short.
fn are_promising(attempts: [Attempt], tails: [Tail]) -> Bool {
  claim result == have_promise(attempts, tails)

  attempts.any(attempt => attempt.syllables_left <= tails[attempt.tail].most_syllables)
    and attempts.all(attempt => attempt.tail != empty_tail or attempt.syllables_left == 0)
}

// Returns the steps of `advance` that are worth taking.
fn promising_steps(attempts: Attempts, tails: [Tail], spot: Spot) -> List<(Size, List<Attempt>)> {
  claim every later in 0..result.size {
    every earlier in 0..later { result[earlier].0 < result[later].0 }
  }

  claim every step in result { is_step(attempts, tails, spot, step.0, step.1) }
  claim every word: Size {
    if leads_to_promise(attempts, tails, spot, word) {
      any step in result { step.0 == word }
    }
  }

  var steps = advance(attempts, tails, spot)
  steps.retain(step => are_promising(step.1, tails))
  steps
}

// Returns the node for these attempts, and numbers the nodes that its choices lead to.
fn node_for(
  attempts: Attempts,
  tails: [Tail],
  spot: Spot,
  edit next_nodes: Numbering<Attempts>,
) -> Node {
  claim (old next_nodes).seen().is_prefix_of(next_nodes.seen())
  claim is_node_for(result.choices, attempts, tails, spot, next_nodes.seen())

  var choices = List<Choice>()
  steps = promising_steps(attempts, tails, spot)
  spec all_steps = steps
  for at, (word, alive) in take steps {
    invariant choices.size == at and every i in 0..at { choices[i].word == all_steps[i].0 }
    invariant every i in 0..at { choices[i].next < next_nodes.seen().size }
    invariant every i in 0..at, next: Attempt {
      next_nodes.seen()[choices[i].next].has(next) == all_steps[i].1.has(next)
    }

    choices.push(Choice { word, next: next_nodes.number(as_set(alive)) })
  }

  Node(choices)
}

fn spots_for(places: [Place], spellings: [Text]) -> List<Spot> {
  claim are_spots_for(result, places, spellings)

  List.filled_by(places.size, position => Spot {
    changes_by_word: spellings.map(word => places[position].changes_by(word)),
    most_changes_after: place.most_changes(places[position + 1..]),
  })
}

fn first_attempts(whole: [Size], syllables_left: Int, slack: Int, changes_left: Int) -> Attempts {
  claim are_first_attempts(result, whole, syllables_left, slack, changes_left)

  as_set(whole.map(tail => Attempt { tail, syllables_left, slack, changes_left }))
}

// Says that the paths are just the wordings that were asked for, each from its shortest length.
pub spec fn is_graph_for(
  layers: [Layer],
  book: Workbook,
  places: [Place],
  lengths: [Int],
  changes: Int,
) -> Bool {
  layers.size == places.size
    and (every length_index, length in lengths, words: List<Text> {
      spells(layers, book.spellings(), 0, length_index, words)
        == (phrase.fits_first_at(book, words, lengths[0], length)
          and place.admit(places, words, changes))
    })
    and lengths_are_apart(layers, book.spellings(), lengths.size)
    and every words: List<Text> {
      has_path(layers, book.spellings(), lengths.size, words)
        == (phrase.fits_first_among(book, words, lengths) and place.admit(places, words, changes))
    }
}

pub fn build(book: Workbook, places: [Place], lengths: [Int], changes: Int) -> List<Layer> {
  proved require not places.is_empty()
  proved require lengths.is_sorted() and lengths.all_distinct(length => length)
  claim is_graph_for(result, book, places, lengths, changes)

  build_unless(book, places, lengths, changes, _ => false) else panic("it never gives up")
}

// After each node, asks whether to give up, now that the next layer has grown to some width.
pub fn build_unless(
  book: Workbook,
  places: [Place],
  lengths: [Int],
  changes: Int,
  gives_up: fn(Size) -> Bool,
) -> List<Layer>? {
  proved require not places.is_empty()
  proved require lengths.is_sorted() and lengths.all_distinct(length => length)
  claim if result is some(layers) { is_graph_for(layers, book, places, lengths, changes) }

  (tails, whole) = collect_tails(book, places.size)
  spots = spots_for(places, book.words.keys())
  var layers = List<Layer>()
  var frontier = lengths.map(length => first_attempts(whole, length, length - lengths[0], changes))
  spec roots = frontier
  spec var frontiers: [[Attempts]] = [frontier]
  for position, spot in spots {
    invariant layers.size == position
      and frontiers[0] == roots
      and frontiers[frontiers.size - 1] == frontier

    // Each node so far has just the moves of the attempts that it stands for.
    invariant are_layers_for(layers, frontiers, tails, spots)

    var layer: Layer = [], next_nodes = Numbering<Attempts>()
    for at, attempts in frontier {
      invariant is_layer_for(layer, frontier[..at], tails, spot, next_nodes.seen())

      layer.push(node_for(attempts, tails, spot, edit next_nodes))
      if gives_up(next_nodes.size()) { return none }
      memory.yield_to_watcher()
    }

    layers.push(layer)
    frontier = next_nodes.keys()
    spec frontiers = frontiers + [frontier]
  }

  prove every length_index, length in lengths, words: List<Text> {
    spells(layers, book.spellings(), 0, length_index, words)
      == (phrase.fits_first_at(book, words, lengths[0], length)
        and place.admit(places, words, changes))
  } by {
    paths_are_completions(book, tails, places, spots, layers, frontiers, 0, length_index, words)
    first_attempts_are_the_patterns(
      book,
      tails,
      whole,
      places,
      lengths[0],
      length,
      changes,
      roots[length_index],
      words,
    )
  }

  layers
}
