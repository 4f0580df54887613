import random
import ./model { World }
import ./parse
import ./syllables { between, only }

fn Search.all(self) -> List<List<Text>> {
  count = @count().to_int() else panic("the test's workbook is small")
  List.filled_by(count, rank => @phrase(Integer.from_int(rank)))
}

test "finds the model's wordings, once each and in order" (seed: u64) {
  var rng = random.new(seed)
  most_adjustments: goal.MostAdjustments = each(0..3)
  is_range = each(false, true)
  for (extent, values) in model.mix() {
    world = World { ..World(extent, values, edit rng), adjust: most_adjustments }
    (year, syllables) = world.target(is_range, edit rng)
    goal = Goal {
      year,
      syllables: between(syllables.first, syllables.last),
      counting: if world.is_dotted { :dotted_only } else { :every_letter },
      most_adjustments,
    }

    search = Search(parse.read_workbook(world.text()), goal)
    expect search.all() == world.wordings(year, syllables)
    expect search.count_at(year).to_int()
      == World { ..world, adjust: 0 }.wordings(year, syllables).size
  }
}

test "counts and ranks more phrases than an i128 holds" {
  pattern = "<any> ".repeat(150)
  book =
    parse.read_workbook("[letters]\na 1\nb 1\n[words]\na 1 any\nb 1 any\n[patterns]\n{pattern}")
  search = Search(book, Goal { year: 150, syllables: only(150), counting: :every_letter })
  half = Integer.from_int(2).pow(149)
  expect search.count() == half.mul_int(2)
  expect search.phrase(half.sub_int(1)).join("") == "a" + "b".repeat(149)
  expect search.phrase(half).join("") == "b" + "a".repeat(149)
}

test "a year far in the future needs no table of that size" {
  book = parse.read_workbook("[letters]\na 4000000000\n[words]\naa 1 x\n[patterns]\n<x> <x>")
  expect Search(book, Goal { year: 16_000_000_000, syllables: only(2), counting: :every_letter })
      .all()
    == [["aa", "aa"]]
  expect Search(book, Goal { year: Int.max_value(), syllables: only(2), counting: :every_letter })
      .all()
    == []
}
