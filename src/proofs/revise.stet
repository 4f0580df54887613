// Why a narrowed graph has just the paths that make a given number of changes to the draft.
part of revise

spec fn unlocked_from(draft: Draft, position: Int) -> Int {
  claim 0 <= result <= draft.words.size

  if 0 <= position <= draft.words.size {
    draft.words[position..].count(word => not draft.locked.has(word))
  } else {
    0
  }
}

// Says that `words` can take the place of the draft's from `position` on, with that many changes.
spec fn revises(draft: Draft, position: Int, words: [Text], changes: Int) -> Bool {
  decreases words.size
  claim if result { 0 <= changes <= unlocked_from(draft, position) }

  if words.is_empty() { return position == draft.words.size and changes == 0 }
  draft.words.get(position) is some(word)
    and (words[0] == word or not draft.locked.has(word))
    and revises(draft, position + 1, words[1..], changes - Int(words[0] != word))
}

proof fn revises_by_its_changes(draft: Draft, words: [Text], position: Int, changes: Int) {
  require 0 <= position <= words.size
  decreases words.size - position
  claim revises(draft, position, words[position..], changes)
    == (words.size == draft.words.size
      and (every at in position..words.size {
        if draft.locked.has(draft.words[at]) { words[at] == draft.words[at] }
      })
      and range_list(position, draft.words.size).count(at => words.get(at) != draft.words.get(at))
        == changes)

  if position < words.size and position < draft.words.size {
    revises_by_its_changes(
      draft,
      words,
      position + 1,
      changes - Int(words[position] != draft.words[position]),
    )
  }
}

// Returns the changes that are left after this choice, or none if it has to be dropped.
spec fn left_after(choice: Choice, to_make: Int, place: Place, spellings: [Text]) -> Int? {
  word = try spellings.get(choice.word)
  left = to_make - Int(word != place.word)
  if (word == place.word or not place.is_locked) and 0 <= left <= place.unlocked_after {
    left
  } else {
    none
  }
}

// `following` has the Progress that each node of the next layer stands for.
spec fn stands_for(kept: Choice, choice: Choice, left: Int?, following: [Progress]) -> Bool {
  kept.word == choice.word
    and following.get(kept.next) is some(next)
    and next.0 == choice.next
    and left == next.1
}

spec fn are_narrowed(
  narrowed: [Choice],
  choices: [Choice],
  to_make: Int,
  place: Place,
  spellings: [Text],
  following: [Progress],
) -> Bool {
  (every kept in narrowed {
    any choice in choices {
      stands_for(kept, choice, left_after(choice, to_make, place, spellings), following)
    }
  })
    and every choice in choices {
      if left_after(choice, to_make, place, spellings) is some(left) {
        any kept in narrowed { stands_for(kept, choice, left, following) }
      }
    }
}

spec fn is_narrowed_layer(
  nodes: [Node],
  frontier: [Progress],
  layers: [Layer],
  position: Int,
  place: Place,
  spellings: [Text],
  following: [Progress],
) -> Bool {
  nodes.size == frontier.size and every at, node in nodes {
    are_narrowed(
      node.choices,
      wordings.choices_at(layers, position, frontier[at].0),
      frontier[at].1,
      place,
      spellings,
      following,
    )
  }
}

spec fn is_narrowed_graph(
  narrowed: [Layer],
  frontiers: [[Progress]],
  layers: [Layer],
  spellings: [Text],
  draft: Draft,
) -> Bool {
  narrowed.size <= draft.words.size
    and frontiers.size == narrowed.size + 1
    and every at, nodes in narrowed {
      place = Place {
        word: draft.words[at],
        is_locked: draft.locked.has(draft.words[at]),
        unlocked_after: unlocked_from(draft, at + 1),
      }

      is_narrowed_layer(nodes, frontiers[at], layers, at, place, spellings, frontiers[at + 1])
    }
}

proof fn paths_are_revisions(
  narrowed: [Layer],
  frontiers: [[Progress]],
  layers: [Layer],
  spellings: [Text],
  draft: Draft,
  position: Int,
  node: Int,
  words: [Text],
) {
  require is_narrowed_graph(narrowed, frontiers, layers, spellings, draft)
  require narrowed.size == layers.size and layers.size == draft.words.size
  require 0 <= position <= layers.size and 0 <= node < frontiers[position].size
  require 0 <= frontiers[position][node].1 <= unlocked_from(draft, position)
  decreases words.size
  claim wordings.spells(narrowed, spellings, position, node, words)
    == (wordings.spells(layers, spellings, position, frontiers[position][node].0, words)
      and revises(draft, position, words, frontiers[position][node].1))

  if not words.is_empty() and position < layers.size {
    spec following = frontiers[position + 1]
    prove every kept in wordings.choices_at(narrowed, position, node) {
      kept.next < following.size
        and wordings.spells(narrowed, spellings, position + 1, kept.next, words[1..])
          == (wordings.spells(layers, spellings, position + 1, following[kept.next].0, words[1..])
            and revises(draft, position + 1, words[1..], following[kept.next].1))
    } by {
      paths_are_revisions(
        narrowed,
        frontiers,
        layers,
        spellings,
        draft,
        position + 1,
        kept.next,
        words[1..],
      )
    }
  }
}
