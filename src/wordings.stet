// The graph of all wordings that fit a pattern at the required length.
//
// Layer n has a node for each way that the patterns can stand after n words. A node follows all of
// the patterns and readings that are still possible at once, and so has at most one choice for a
// word. That gives each wording just one path, however many patterns or readings reach it.
import ./workbook { Workbook }

// `word` is a position in the workbook's words, and `next` is a node of the following layer.
pub data Choice { word: Size, next: Size }

// The choices are in the order of the workbook's words.
pub data Node { is_complete: Bool, choices: List<Choice> }

// The first layer has one node, where every path starts, and the last layer has no choices.
pub type Layer = List<Node>

// A pattern that the words so far fit, and the syllables that they leave for the rest of it.
data Attempt { pattern: Size, syllables_left: Int }
Attempt is Ordered

// Sorted and without repeats, so that equal sets are equal lists.
type Attempts = List<Attempt>

type Candidate { word: Size, syllables: u32 }

// Returns the readings that can stand at this position of the pattern.
fn candidates(book: Workbook, pattern: workbook.Pattern, position: Size) -> List<Candidate> {
  slot = pattern.get(position) else return []
  var found = List<Candidate>(), word = 0
  for spelling, readings in book.words {
    for reading in readings {
      if slot.accepts(spelling, reading) {
        found.push(Candidate { word, syllables: reading.syllables })
      }
    }

    word += 1
  }

  found
}

// Returns each word that can come next, with the attempts that it keeps alive.
fn advance(attempts: Attempts, by_pattern: [List<Candidate>]) -> List<(Size, Attempts)> {
  var by_word = Map<Size, Attempts>()
  for attempt in attempts {
    for candidate in by_pattern[attempt.pattern] {
      syllables_left = attempt.syllables_left - candidate.syllables
      if syllables_left < 0 { continue }
      by_word.get_or_insert(candidate.word, []).push(Attempt { ..attempt, syllables_left })
    }
  }

  var steps = by_word.map((word, alive) => {
    var distinct = alive.sorted()
    distinct.dedup()
    (word, distinct)
  })

  steps.sort_by_int(step => step.0)
  steps
}

pub fn build(book: Workbook, syllables: Int) -> List<Layer> {
  start =
    List.filled_by(book.patterns.size, pattern => Attempt { pattern, syllables_left: syllables })
  var layers = List<Layer>(), frontier: List<Attempts> = [start]
  while not frontier.is_empty() {
    position = layers.size
    by_pattern = book.patterns.map(pattern => candidates(book, pattern, position))
    var layer: Layer = [], next_nodes = Map<Attempts, Size>()
    for attempts in frontier {
      is_complete = attempts.any(attempt => {
        attempt.syllables_left == 0 and book.patterns[attempt.pattern].size == position
      })

      var choices = List<Choice>()
      for (word, alive) in advance(attempts, by_pattern) {
        unused = next_nodes.size
        choices.push(Choice { word, next: next_nodes.get_or_insert(alive, unused) })
      }

      layer.push(Node { is_complete, choices })
    }

    layers.push(layer)
    frontier = next_nodes.keys()
  }

  layers
}
