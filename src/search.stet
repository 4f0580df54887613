// Counts the phrases that reach a goal, and finds any one of them by its rank, without listing the
// others.
import big { Integer }
import parallel
import ./goal { Goal }
import ./tally { Adder, Tally }
import ./wordings { Layer, Node }
import ./workbook { Workbook }

// The phrases that have one number of words. No two groups can share a wording.
type Group {
  layers: List<Layer>,
  // The ways to finish a phrase from each node of each layer, and then from the phrase's end.
  endings: List<List<Tally>>,
  count: Integer,
}

pub type Search { year: Int, spellings: List<Text>, word_totals: List<Int>, groups: List<Group> }

fn endings_of(node: Node, following: [Tally], word_totals: [Int], year: Int) -> Tally {
  var adder = Adder(year)
  for choice in node.choices { adder.add(following[choice.next], word_totals[choice.word]) }
  adder.finish()
}

fn Group.new(take layers: List<Layer>, word_totals: [Int], year: Int) -> Group {
  var endings = List.filled(layers.size + 1, List<Tally>())
  endings[layers.size] = [Tally.unit()]
  for position, layer in reverse layers {
    endings[position] =
      parallel.map(layer, node => endings_of(node, endings[position + 1], word_totals, year))
  }

  count = endings[0][0].count(year)
  Group { layers, endings, count }
}

// Searches the paths of these graphs, which mustn't share a wording.
pub fn Search.among(take graphs: List<List<Layer>>, book: Workbook, goal: Goal) -> Search {
  spellings = book.words.keys()
  word_totals = spellings.map(word => book.add_up(word, goal.counting).total)
  var groups = List<Group>()
  for layers in take graphs { groups.push(Group(layers, word_totals, goal.year)) }
  Search { year: goal.year, spellings, word_totals, groups }
}

// Searches every wording of the workbook's patterns.
pub fn Search.new(book: Workbook, goal: Goal) -> Search {
  graphs = book.word_counts().map(word_count => wordings.build(book, word_count, goal.syllables))
  Search.among(graphs, book, goal)
}

pub fn Search.count(self) -> Integer {
  var count = Integer.from_int(0)
  for group in @groups { count = count.add(group.count) }
  count
}

// Each option stands for a run of phrases. Returns the position of the one whose run has this rank,
// and reduces the rank to one within that run.
fn locate<T>(options: [T], edit rank: Integer, count_of: fn(T) -> Integer) -> Size {
  for at, option in options {
    count = count_of(option)
    if rank.compare(count) < 0 { return at }
    rank = rank.sub(count)
  }

  panic("a count is the sum of its options' counts")
}

// Returns the words of the phrase that has `rank` others before it. Phrases with fewer words come
// first, and then they're in dictionary order, with the workbook's words as the alphabet.
pub fn Search.phrase(self, rank: Integer) -> List<Text> {
  require rank.sign() >= 0, rank.compare(@count()) < 0

  var to_skip = copy rank
  group = @groups[locate(@groups, edit to_skip, each_group => each_group.count)]
  var words = List<Text>(), node = 0, left = @year
  for position, layer in group.layers {
    choices = layer[node].choices
    following = group.endings[position + 1]
    chosen = choices[
      locate(choices, edit to_skip, choice => {
        following[choice.next].count(left - @word_totals[choice.word])
      })
    ]

    words.push(@spellings[chosen.word])
    left -= @word_totals[chosen.word]
    node = chosen.next
  }

  words
}
