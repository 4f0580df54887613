// Finds the phrases that reach a goal with the fewest changes to a draft.
import ./draft { Draft }
import ./goal { Goal }
import ./search { Search }
import ./wordings { Choice, Layer, Node }
import ./workbook { Workbook }

pub data Revisions { changes: Int, search: Search }

// Returns the graph of just those paths that keep the locked words and change exactly `changes`
// others. Each of its nodes is one of the whole graph's, with a number of changes still to make.
fn narrow(layers: [Layer], spellings: [Text], draft: Draft, changes: Int) -> List<Layer> {
  var narrowed = List<Layer>(), frontier: List<(Size, Int)> = [(0, changes)]
  var unlocked_left = draft.unlocked_count()
  for position, layer in layers {
    is_locked = draft.is_locked(position)
    if not is_locked { unlocked_left -= 1 }
    var nodes: Layer = [], next_nodes = Map<(Size, Int), Size>()
    for (node, to_make) in frontier {
      var choices = List<Choice>()
      for choice in layer[node].choices {
        is_change = spellings[choice.word] != draft.words[position]
        still_to_make = to_make - Int(is_change)
        if (is_change and is_locked) or not 0 <= still_to_make <= unlocked_left { continue }
        unused = next_nodes.size
        next = next_nodes.get_or_insert((choice.next, still_to_make), unused)
        choices.push(Choice { ..choice, next })
      }

      nodes.push(Node { choices })
    }

    narrowed.push(nodes)
    frontier = next_nodes.keys()
  }

  narrowed
}

// Returns none if no changes to the unlocked words reach the goal.
pub fn fewest_changes(book: Workbook, goal: Goal, draft: Draft) -> Revisions? {
  require not draft.words.is_empty()

  spellings = book.words.keys()
  layers = wordings.build(book, draft.words.size, goal.syllables)
  for changes in 0..=draft.unlocked_count() {
    search = Search.among([narrow(layers, spellings, draft, changes)], book, goal)
    if not search.count().is_zero() { return Revisions { changes, search } }
  }

  none
}
