// Finds the phrases that reach a goal with the fewest changes to a draft.
import ./draft { Draft }
import ./goal { Goal }
import ./numbering { Numbering }
import ./search { Search }
import ./wordings { Choice, Layer, Node }
import ./workbook { Workbook }

pub data Revisions { changes: Int, search: Search }

// Returns the graph of just those paths that keep the locked words and change exactly `changes`
// others. Each of its nodes is one of the whole graph's, with a number of changes still to make.
fn narrow(layers: [Layer], spellings: [Text], draft: Draft, changes: Int) -> List<Layer> {
  var narrowed = List<Layer>(), frontier: List<(Size, Int)> = [(0, changes)]
  var unlocked_left = draft.unlocked_count()
  for position, layer in layers {
    is_locked = draft.is_locked(position)
    if not is_locked { unlocked_left -= 1 }
    var nodes: Layer = [], next_nodes = Numbering<(Size, Int)>()
    for (node, to_make) in frontier {
      var choices = List<Choice>()
      for at, choice in layer[node].choices {
        invariant wordings.are_in_order(choices)
        invariant every kept in choices {
          any earlier in layer[node].choices[..at] { earlier.word == kept.word }
        }

        is_change = spellings[choice.word] != draft.words[position]
        still_to_make = to_make - Int(is_change)
        if (is_change and is_locked) or not 0 <= still_to_make <= unlocked_left { continue }
        next = next_nodes.number((choice.next, still_to_make))
        choices.push(Choice { ..choice, next })
      }

      nodes.push(Node(choices))
    }

    narrowed.push(nodes)
    frontier = next_nodes.keys()
  }

  narrowed
}

// Returns none if no changes to the unlocked words reach the goal.
pub fn fewest_changes(book: Workbook, goal: Goal, draft: Draft) -> Revisions? {
  require not draft.words.is_empty()

  spellings = book.words.keys()
  layers = wordings.build(book, draft.words.size, goal.syllables)
  for changes in 0..=draft.unlocked_count() {
    search = Search.among([narrow(layers, spellings, draft, changes)], book, goal)
    if not search.count().is_zero() { return Revisions { changes, search } }
  }

  none
}
