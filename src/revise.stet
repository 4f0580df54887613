// Finds the phrases that reach a goal with the fewest changes to a draft.
import ./adjust
import ./draft { Draft }
import ./goal { Goal }
import ./phrase
import ./place
import ./plan
import ./search { Search }
import ./workbook { Workbook }

pub data Revisions { changes: Int, search: Search }

// Says that the words can reach the goal, with no locked word changed or subtracted.
pub spec fn is_revision(book: Workbook, goal: Goal, draft: Draft, words: [Text]) -> Bool {
  adjust.can_reach(book, goal, draft.locked, words) and draft.allows(words)
}

// Returns none if no changes to the unlocked words reach the goal.
pub fn fewest_changes(book: Workbook, goal: Goal, draft: Draft) -> Revisions? {
  require not draft.words.is_empty()

  // No revision is missed, and none has fewer changes.
  claim every words: List<Text> {
    if is_revision(book, goal, draft, words) {
      result is some(found) and found.changes <= draft.changes_in(words).size
    }
  }

  // Some revision has that many. Each that does is there once, and nothing else is.
  claim if result is some(found) {
    not found.search.listing().is_empty() and every words: List<Text> {
      found.search.listing().count_of(words) == Int(
        is_revision(book, goal, draft, words) and draft.changes_in(words).size == found.changes
      )
    }
  }

  // The same goes for those that need no adjustment.
  claim if result is some(found) {
    every words: List<Text> {
      found.search.listing_at(goal.year).count_of(words) == Int(
        phrase.reaches(book, goal, words)
          and draft.allows(words)
          and draft.changes_in(words).size == found.changes
      )
    }
  }

  claim if result is some(found) { adjust.are_aims(found.search.aims, book, goal, draft.locked) }

  places = draft.places()
  lengths = goal.syllables.lengths_to_search(book)
  aims = adjust.aims_for(book, goal, draft.locked)
  for changes in 0..place.most_changes(places) + 1 {
    // No revision has fewer changes than this.
    invariant every words: List<Text> {
      if is_revision(book, goal, draft, words) { draft.changes_in(words).size >= changes }
    }

    // Each plan has only the wordings that are this near, since one of them all can be vast.
    near = plan.choose(book, places, changes, goal.syllables, lengths)
    search = Search.among([near], lengths.size, book, goal, aims)
    if not search.count().is_zero() { return Revisions { changes, search } }
  }

  // No revision has more changes than the draft has unlocked words, so there's none.
  prove every words: List<Text> {
    if draft.allows(words) { place.admit(places, words, draft.changes_in(words).size) }
  }

  none
}
