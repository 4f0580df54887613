// Counts the phrases that reach a goal, and finds any one of them by its rank, without listing the
// others.
import big { Integer }
import parallel
import ./count { Count }
import ./goal { Goal }
import ./wordings { Layer, Node }
import ./workbook { Workbook }

// The number of ways to finish a phrase from one node, by the total of the words that finish it. A
// total is left out if it can't be reached, or is above the year.
type Endings = Map<Int, Count>

pub type Search {
  year: Int,
  spellings: List<Text>,
  word_totals: List<Int>,
  layers: List<Layer>,
  endings: List<List<Endings>>,  // for each node of each layer, and then for one empty layer
}

fn endings_of(node: Node, following: [Endings], word_totals: [Int], year: Int) -> Endings {
  var endings: Endings = Map()
  if node.is_complete { endings[0] = Count.one() }
  for choice in node.choices {
    word_total = word_totals[choice.word]
    for rest, count in following[choice.next] {
      if rest <= year - word_total {
        endings.get_or_insert(word_total + rest, Count.zero()).add(count)
      }
    }
  }

  endings
}

pub fn Search.new(book: Workbook, goal: Goal) -> Search {
  spellings = book.words.keys()
  word_totals = spellings.map(word => book.add_up(word, goal.counting).total)
  layers = wordings.build(book, goal.syllables)

  var endings = List.filled(layers.size + 1, List<Endings>())
  for position, layer in reverse layers {
    endings[position] = parallel.map(layer, node => {
      endings_of(node, endings[position + 1], word_totals, goal.year)
    })
  }

  Search { year: goal.year, spellings, word_totals, layers, endings }
}

pub fn Search.count(self) -> Integer {
  if @endings[0][0].get(@year) is some(count) { count.integer() } else { Integer.from_int(0) }
}

// Returns the choice that leads to the node's ending of this rank, and reduces the rank to one
// among that choice's endings. Returns none if the phrase ends at this node.
fn Search.choose(
  self,
  position: Size,
  node: Node,
  left: Int,
  edit rank: Integer,
) -> wordings.Choice? {
  if node.is_complete and left == 0 {
    if rank.is_zero() { return none }
    rank = rank.sub_int(1)
  }

  for choice in node.choices {
    count = @endings[position + 1][choice.next].get(left - @word_totals[choice.word]) else continue
    skipped = count.integer()
    if rank.compare(skipped) < 0 { return choice }
    rank = rank.sub(skipped)
  }

  panic("a node's count is the sum of its choices' counts")
}

// Returns the words of the phrase that has `rank` others before it. Phrases are in dictionary
// order, with the workbook's words as the alphabet.
pub fn Search.phrase(self, take rank: Integer) -> List<Text> {
  require rank.sign() >= 0, rank.compare(@count()) < 0

  var words = List<Text>(), node = 0, left = @year
  while @choose(words.size, @layers[words.size][node], left, edit rank) is some(choice) {
    words.push(@spellings[choice.word])
    left -= @word_totals[choice.word]
    node = choice.next
  }

  words
}
