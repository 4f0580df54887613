import big { Integer }
import random
import ./model { World }
import ./parse

// Returns the fewest changes and every revision that has that many.
fn revisions(text: Str, goal: Goal, draft: Draft) -> (Int, List<List<Text>>)? {
  found = try fewest_changes(parse.read_workbook(text), goal, draft)
  count = found.search.count().to_int() else panic("the test's workbook is small")
  (found.changes, List.filled_by(count, rank => found.search.phrase(Integer.from_int(rank))))
}

test "finds the model's revisions, once each and in order" (seed: u64) {
  var rng = random.new(seed)
  for (extent, values) in model.mix() {
    world = World(extent, values, edit rng)
    (year, syllables) = world.target(edit rng)
    goal = Goal {
      year,
      syllables,
      counting: if world.is_dotted { :dotted_only } else { :every_letter },
    }

    words = world.draft(year, syllables, edit rng)
    locked = rng.sample(words, rng.below(if extent is :long { 4 } else { 2 }))
    expect revisions(world.text(), goal, Draft { words, locked })
      == world.revisions(year, syllables, words, locked)
  }
}

const book = "[letters]\na 1\nb 2\nc 4\n[words]\na 1 x\nb 1 x\nc 1 x\n[patterns]\n<x> <x> <x>"

fn revise(year: goal.Positive, locked: List<Text>) -> (Int, List<List<Text>>)? {
  goal = Goal { year, syllables: 3, counting: :every_letter }
  revisions(book, goal, Draft { words: ["a", "b", "a"], locked })
}

test "a correct draft needs no change" { expect revise(4, ["a", "b"]) == (0, [["a", "b", "a"]]) }

test "every tie is offered" {
  expect revise(5, []) == (1, [["a", "b", "b"], ["b", "b", "a"]])
}

test "every word may have to change" { expect revise(12, []) == (3, [["c", "c", "c"]]) }
test "a word is locked wherever it stands" { expect revise(5, ["a"]) is none }

test "a lock can make more changes necessary" {
  expect revise(6, []) == (1, [["a", "c", "a"]])
  expect revise(6, ["b"]) == (2, [["b", "b", "b"]])
}
