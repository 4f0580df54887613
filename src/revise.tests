import random
import ./model { World }
import ./parse
import ./search
import ./syllables { only }

// Returns the fewest changes and every revision that has that many.
fn revisions(text: Str, goal: Goal, draft: Draft) -> (Int, List<List<Text>>)? {
  found = try fewest_changes(parse.read_workbook(text), goal, draft)
  (found.changes, search.all_phrases(found.search))
}

test "finds the model's revisions, once each and in order" (seed: u64) {
  var rng = random.new(seed)
  most_adjustments = each(0..3)
  is_range = each(false, true)
  for (extent, values) in model.mix() {
    world = World { ..World(extent, values, edit rng), adjust: most_adjustments }
    (year, syllables) = world.target(is_range, edit rng)
    goal = search.goal_in(world, year, syllables)
    words = world.draft(year, syllables, edit rng)
    locked = rng.sample(words, rng.below(if extent is :long { 4 } else { 2 }))
    expect revisions(world.text(), goal, Draft { words, locked })
      == world.revisions(year, syllables, words, locked)
  }
}

// The work has to depend on the wordings near the draft, and not on all that the workbook has.
test "a nearly correct draft is revised, however tangled the patterns are" (
  values: model.Values,
  seed: u64,
) {
  var rng = random.new(seed)
  world = World.tangled(values, edit rng)
  var right = world.any_phrase(edit rng)
  while right.total == 0 { right = world.any_phrase(edit rng) }  // A year is 1 or more.
  (shorter, longer) = each((0, 0), (1, 1), (11, 1_000_000))
  syllables = model.Lengths { first: right.syllables - shorter, last: right.syllables + longer }
  goal = search.goal_in(world, right.total, syllables)
  var words = copy right.words
  spoiled = rng.below(words.size)
  words[spoiled] = world.entries[rng.below(world.entries.size)].spelling
  locked = rng.sample(words, rng.below(3)).filter(word => word != words[spoiled])
  near = world.near_revisions(goal.year, syllables, words, locked)
  (changes, found) = try revisions(world.text(), goal, Draft { words, locked })
  if near.has(words) {
    expect changes == 0 and found == [words]
  } else {
    expect changes == 1 and found.sorted() == near.keys().sorted()
  }
}

const book = "[letters]\na 1\nb 2\nc 4\n[words]\na 1 x\nb 1 x\nc 1 x\n[patterns]\n<x> <x> <x>"

fn revise(year: goal.Positive, locked: List<Text>) -> (Int, List<List<Text>>)? {
  goal = Goal { year, syllables: only(3), counting: :every_letter }
  revisions(book, goal, Draft { words: ["a", "b", "a"], locked })
}

test "a correct draft needs no change" { expect revise(4, ["a", "b"]) == (0, [["a", "b", "a"]]) }

test "every tie is offered" {
  expect revise(5, []) == (1, [["a", "b", "b"], ["b", "b", "a"]])
}

test "every word may have to change" { expect revise(12, []) == (3, [["c", "c", "c"]]) }
test "a word is locked wherever it stands" { expect revise(5, ["a"]) is none }

test "a lock can make more changes necessary" {
  expect revise(6, []) == (1, [["a", "c", "a"]])
  expect revise(6, ["b"]) == (2, [["b", "b", "b"]])
}
