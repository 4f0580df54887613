import random
import ./model { World }
import ./frames
import ./parse
import ./syllables { between, only }

// Returns the goal that the world's options give for this year and these lengths.
pub fn goal_in(world: World, year: Int, lengths: model.Lengths) -> Goal {
  Goal {
    year,
    syllables: between(lengths.first, lengths.last),
    counting: if world.is_dotted { :dotted_only } else { :every_letter },
    most_adjustments: world.adjust,
  }
}

// Returns every phrase, in the order of their ranks.
pub fn all_phrases(search: Search) -> List<List<Text>> {
  count = search.count().to_int() else panic("the test's workbook is small")
  var reader = Reader(search)
  List.filled_by(count, rank => reader.phrase(Integer.from_int(rank)))
}

// Searches by a sieve wherever one of a few hundred terms will do, however small the graph is.
fn search_by_sieve(book: Workbook, goal: Goal) -> Search {
  lengths = goal.syllables.lengths_to_search(book)
  plans = book.word_counts().map(word_count => {
    places = place.all_open(word_count)
    if frames.find(book, places, changes: 0, most: 300) is some(all_frames)
        and sieve.build(book, word_count, all_frames, lengths, most: 300) is some(built) {
      Plan.sieve(built)
    } else {
      :graph(graph.build(book, places, lengths, changes: 0))
    }
  })

  Search.among(plans, lengths.size, book, goal, adjust.aims_for(book, goal, locked: []))
}

test "finds the model's wordings, once each and in order" (seed: u64) {
  var rng = random.new(seed)
  most_adjustments = each(0..3)
  is_range = each(false, true)
  for (extent, values) in model.mix() {
    world = World { ..World(extent, values, edit rng), adjust: most_adjustments }
    (year, syllables) = world.target(is_range, edit rng)
    goal = goal_in(world, year, syllables)
    book = parse.read_workbook(world.text())
    expected = world.wordings(year, syllables)
    exact = World { ..world, adjust: 0 }.wordings(year, syllables).size
    for search in [Search(book, goal), search_by_sieve(book, goal)] {
      expect all_phrases(search) == expected and search.count_at(year).to_int() == exact

      // Whichever phrases were read before, they do no harm.
      var reader = Reader(search)
      for _ in 0..min(expected.size, 9) {
        rank = rng.below(expected.size)
        expect reader.phrase(Integer.from_int(rank)) == expected[rank]
      }
    }
  }
}

test "counts and ranks more phrases than an i128 holds" {
  pattern = "<any> ".repeat(150)
  book =
    parse.read_workbook("[letters]\na 1\nb 1\n[words]\na 1 any\nb 1 any\n[patterns]\n{pattern}")
  goal = Goal { year: 150, syllables: only(150), counting: :every_letter }
  search = if each(false, true) { search_by_sieve(book, goal) } else { Search(book, goal) }
  half = Integer.from_int(2).pow(149)
  expect search.count() == half.mul_int(2)
  var reader = Reader(search)
  expect reader.phrase(half.sub_int(1)).join("") == "a" + "b".repeat(149)
  expect reader.phrase(half).join("") == "b" + "a".repeat(149)
}

test "a year far in the future needs no table of that size" {
  book = parse.read_workbook("[letters]\na 4000000000\n[words]\naa 1 x\n[patterns]\n<x> <x>")
  expect all_phrases(Search(book, Goal {
    year: 16_000_000_000,
    syllables: only(2),
    counting: :every_letter,
  })) == [["aa", "aa"]]

  expect all_phrases(Search(book, Goal {
    year: Int.max_value(),
    syllables: only(2),
    counting: :every_letter,
  })) == []
}
