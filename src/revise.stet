// Finds the phrases that reach a goal with the fewest changes to a draft.
import ./draft { Draft }
import ./goal { Goal }
import ./numbering { Numbering }
import ./phrase
import ./search { Search }
import ./wordings { Choice, Layer, Node }
import ./workbook { Workbook }

part proofs/revise

pub data Revisions { changes: Int, search: Search }

// A node of the whole graph, and a number of changes that are still to make.
type Progress = (Size, Int)

// One word of the draft, and how many of the words after it may change.
type Place { word: Text, is_locked: Bool, unlocked_after: Int }

// Returns a node with just the choices that can still end in `to_make` changes, and numbers the
// nodes that they lead to.
fn narrow_node(
  node: Node,
  to_make: Int,
  place: Place,
  spellings: [Text],
  edit next_nodes: Numbering<Progress>,
) -> Node {
  claim (old next_nodes).seen().is_prefix_of(next_nodes.seen())
  claim are_narrowed(result.choices, node.choices, to_make, place, spellings, next_nodes.seen())

  var choices = List<Choice>()
  for at, choice in node.choices {
    invariant are_narrowed(
      choices,
      node.choices[..at],
      to_make,
      place,
      spellings,
      next_nodes.seen(),
    )

    is_change = spellings[choice.word] != place.word
    still_to_make = to_make - Int(is_change)
    if (is_change and place.is_locked) or not 0 <= still_to_make <= place.unlocked_after {
      continue
    }

    choices.push(Choice { ..choice, next: next_nodes.number((choice.next, still_to_make)) })
  }

  Node(choices)
}

// Returns the graph of just those paths that keep the locked words and change exactly `changes`
// others. Each of its nodes stands for a Progress.
fn narrow(layers: [Layer], spellings: [Text], draft: Draft, changes: Int) -> List<Layer> {
  proved require layers.size == draft.words.size and 0 <= changes <= unlocked_from(draft, 0)
  claim every words: List<Text> {
    wordings.spells(result, spellings, 0, 0, words)
      == (wordings.spells(layers, spellings, 0, 0, words)
        and draft.allows(words)
        and draft.changes_in(words).size == changes)
  }

  var narrowed = List<Layer>(), frontier: List<Progress> = [(0, changes)]
  var unlocked_left = draft.unlocked_count()
  spec var frontiers: [[Progress]] = [frontier]
  for position, layer in layers {
    invariant narrowed.size == position and unlocked_left == unlocked_from(draft, position)
    invariant frontiers[0] == [(0, changes)] and frontiers[frontiers.size - 1] == frontier
    invariant is_narrowed_graph(narrowed, frontiers, layers, spellings, draft)

    is_locked = draft.is_locked(position)
    if not is_locked { unlocked_left -= 1 }
    place = Place { word: draft.words[position], is_locked, unlocked_after: unlocked_left }
    var nodes: Layer = [], next_nodes = Numbering<Progress>()
    for at, (node, to_make) in frontier {
      invariant is_narrowed_layer(
        nodes,
        frontier[..at],
        layers,
        position,
        place,
        spellings,
        next_nodes.seen(),
      )

      nodes.push(narrow_node(layer[node], to_make, place, spellings, edit next_nodes))
    }

    narrowed.push(nodes)
    frontier = next_nodes.keys()
    spec frontiers = frontiers + [frontier]
  }

  prove every words: List<Text> {
    wordings.spells(narrowed, spellings, 0, 0, words)
      == (wordings.spells(layers, spellings, 0, 0, words)
        and draft.allows(words)
        and draft.changes_in(words).size == changes)
  } by {
    paths_are_revisions(narrowed, frontiers, layers, spellings, draft, 0, 0, words)
    revises_by_its_changes(draft, words, 0, changes)
  }

  narrowed
}

// Says that the words reach the goal, and change none of the draft's locked words.
pub spec fn is_revision(book: Workbook, goal: Goal, draft: Draft, words: [Text]) -> Bool {
  phrase.reaches(book, goal, words) and draft.allows(words)
}

// Returns none if no changes to the unlocked words reach the goal.
pub fn fewest_changes(book: Workbook, goal: Goal, draft: Draft) -> Revisions? {
  require not draft.words.is_empty()

  // No revision is missed, and none has fewer changes.
  claim every words: List<Text> {
    if is_revision(book, goal, draft, words) {
      result is some(found) and found.changes <= draft.changes_in(words).size
    }
  }

  // Some revision has that many. Each that does is there once, and nothing else is.
  claim if result is some(found) {
    not found.search.listing().is_empty() and every words: List<Text> {
      found.search.listing().count_of(words) == Int(
        is_revision(book, goal, draft, words) and draft.changes_in(words).size == found.changes
      )
    }
  }

  spellings = book.words.keys()
  layers = wordings.build(book, draft.words.size, goal.syllables)
  for changes in 0..draft.unlocked_count() + 1 {
    invariant every words: List<Text> {
      if is_revision(book, goal, draft, words) { draft.changes_in(words).size >= changes }
    }

    search = Search.among([narrow(layers, spellings, draft, changes)], book, goal)
    if not search.count().is_zero() { return Revisions { changes, search } }
  }

  // No revision has more changes than the draft has unlocked words, so there's none.
  prove every words: List<Text> {
    if draft.allows(words) { draft.changes_in(words).size <= unlocked_from(draft, 0) }
  }

  none
}
