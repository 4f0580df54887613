// The last check on a phrase. The report takes its results as an Offer or a Revision, which only
// this module can make.
import ./draft { Draft }
import ./goal { Goal }
import ./phrase { Phrase }
import ./workbook { Workbook }

pub type Offer { pub readonly phrase: Phrase }

// Works the words out afresh, and returns none unless they reach the goal.
pub fn check(book: Workbook, goal: Goal, words: [Text]) -> Offer? {
  claim if result is some(offer) {
    offer.phrase.words == words
      and offer.phrase.total == goal.year
      and offer.phrase.follows(book.values, goal.counting)
  }

  claim (result is not none) == phrase.reaches(book, goal, words)

  worked = phrase.work_out(words, book.values, goal.counting) catch _ { return none }
  if worked.total != goal.year or not phrase.lengths(book, words).has(goal.syllables) {
    return none
  }

  Offer { phrase: worked }
}

// `changed` has the positions at which the offer differs from the draft.
pub type Revision { pub readonly offer: Offer, pub readonly changed: List<Size> }

// Returns none unless the offer replaces just `changes` words of the draft, one for one, and no
// locked one.
pub fn as_revision(take offer: Offer, draft: Draft, changes: Int) -> Revision? {
  spec offered = (old offer).phrase
  claim (result is not none)
    == (draft.allows(offered.words) and draft.changes_in(offered.words).size == changes)
  claim if result is some(revision) {
    revision.offer.phrase == offered and revision.changed.size == changes
  }

  claim if result is some(revision) {
    words = revision.offer.phrase.words
    words.size == draft.words.size and every at, word in draft.words {
      revision.changed.has(at) == (words[at] != word)
        and if draft.locked.has(word) { words[at] == word }
    }
  }

  if offer.phrase.words.size != draft.words.size { return none }
  var changed = List<Size>()
  for at, word in draft.words {
    invariant changed.size
      == range_list(0, at).count(i => offered.words.get(i) != draft.words.get(i))

    if offer.phrase.words[at] == word { continue }
    if draft.is_locked(at) { return none }
    changed.push(at)
  }

  if changed.size != changes { return none }
  Revision { offer, changed }
}
