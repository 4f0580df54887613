// The last check on a phrase. Only an Offer can be printed as a result, and only this module can
// make one.
import ./goal { Goal }
import ./phrase { Phrase }
import ./workbook { Workbook }

pub type Offer { pub readonly phrase: Phrase }

// Works the words out afresh, and returns none unless they reach the goal.
pub fn check(book: Workbook, goal: Goal, words: [Text]) -> Offer? {
  claim if result is some(offer) {
    offer.phrase.words == words
      and offer.phrase.total == goal.year
      and offer.phrase.follows(book.values, goal.counting)
  }

  claim if result is not none {
    any pattern in book.patterns { phrase.fills(book, pattern, words, goal.syllables) }
  }

  worked = phrase.work_out(words, book.values, goal.counting) catch _ { return none }
  if worked.total != goal.year or not phrase.lengths(book, words).has(goal.syllables) {
    return none
  }

  Offer { phrase: worked }
}
