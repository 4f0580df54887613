// The last check on a phrase. The report takes its results as an Offer or a Revision, which only
// this module can make.
import ./adjust { Aims, Lines }
import ./draft { Draft }
import ./goal { Goal }
import ./letters { Sum }
import ./phrase { Phrase }
import ./workbook { Adjustment, Workbook }

// One of the workbook's adjustments, with its word's arithmetic.
pub data Step { adjustment: Adjustment, sum: Sum }

// There's a step for each of the lines, and `year` is the phrase's total after them.
pub type Offer {
  pub readonly phrase: Phrase,
  pub readonly syllables: Int,
  pub readonly lines: Lines,
  pub readonly steps: List<Step>,
  pub readonly year: Int,
}
  claim @year == @phrase.total + @steps.sum(step => step.shift())

spec fn Step.shift(self) -> Int {
  if @adjustment.direction is :add { @sum.total } else { -@sum.total }
}

// Says that the steps are the workbook's lines, and that all of the arithmetic is the table's.
pub spec fn Offer.follows(self, book: Workbook, counting: letters.Counting) -> Bool {
  @phrase.follows(book.values, counting)
    and @steps.size == @lines.size
    and every at, step in @steps {
      book.adjustments.get(@lines[at]) == step.adjustment
        and letters.is_sum_of(step.sum, step.adjustment.word, book.values, counting)
    }
}

// Says that the offer's arithmetic ends at the year, and that no better adjustments would get
// there.
pub spec fn Offer.is_best(self, book: Workbook, goal: Goal, locked: [Text]) -> Bool {
  @follows(book, goal.counting)
    and @phrase.total == phrase.total_of(@phrase.words, book.values, goal.counting)
    and @year == goal.year
    and adjust.are_best(book, goal, locked, @lines, @phrase.total)
}

// Says that the offer can be read with its syllables, which are the fewest that it has in the
// range.
pub spec fn Offer.is_measured(self, book: Workbook, goal: Goal) -> Bool {
  goal.syllables.covers(@syllables)
    and phrase.fits_first_at(book, @phrase.words, goal.syllables.fewest.value(), @syllables)
}

// Works the words out afresh, and returns none unless they reach the goal with the adjustments that
// `aims` has for their total.
pub fn check(book: Workbook, goal: Goal, words: [Text], aims: Aims) -> Offer? {
  spec total = phrase.total_of(words, book.values, goal.counting)
  claim if result is some(offer) {
    offer.phrase.words == words
      and offer.phrase.total == total
      and aims.get(total) == offer.lines
      and offer.year == goal.year
      and offer.follows(book, goal.counting)
      and offer.is_measured(book, goal)
  }

  claim (result is not none)
    == (phrase.fits_within(book, words, goal.syllables)
      and aims.get(total) is some(lines)
      and adjust.close(book, goal, [], lines, total))

  worked = phrase.work_out(words, book.values, goal.counting) catch _ { return none }
  lines = try aims.get(worked.total)
  if lines.size > goal.most_adjustments { return none }
  var steps = List<Step>(), shift = 0
  for at, line in lines {
    if at > 0 and line <= lines[at - 1] { return none }
    adjustment = try book.adjustments.get(line)
    sum = book.add_up(adjustment.word, goal.counting)
    shift += if adjustment.direction is :add { sum.total } else { -sum.total }
    steps.push(Step { adjustment, sum })
  }

  year = worked.total + shift
  if year != goal.year { return none }
  syllables = try phrase.lengths(book, words).filter(length => goal.syllables.has(length)).min()
  Offer { phrase: worked, syllables, lines, steps, year }
}

// `changed` has the positions at which the offer differs from the draft.
pub type Revision { pub readonly offer: Offer, pub readonly changed: List<Size> }

// Returns none unless the offer replaces just `changes` words of the draft, one for one, and
// neither replaces a locked one nor subtracts a word with its letter values.
pub fn as_revision(
  take offer: Offer,
  draft: Draft,
  changes: Int,
  values: letters.Table,
) -> Revision? {
  spec offered = (old offer).phrase
  claim (result is not none)
    == (draft.allows(offered.words)
      and draft.changes_in(offered.words).size == changes
      and every step in (old offer).steps {
        step.adjustment.direction is :add
          or not letters.spec_has_values_of_any(step.adjustment.word, draft.locked, values)
      })

  claim if result is some(revision) {
    revision.offer == old offer and revision.changed.size == changes
  }

  claim if result is some(revision) {
    words = revision.offer.phrase.words
    words.size == draft.words.size and every at, word in draft.words {
      revision.changed.has(at) == (words[at] != word)
        and if draft.locked.has(word) { words[at] == word }
    }
  }

  if offer.phrase.words.size != draft.words.size { return none }
  for step in offer.steps {
    if step.adjustment.direction is :subtract
        and letters.has_values_of_any(step.adjustment.word, draft.locked, values) {
      return none
    }
  }

  var changed = List<Size>()
  for at, word in draft.words {
    invariant changed.size
      == range_list(0, at).count(i => offered.words.get(i) != draft.words.get(i))

    if offer.phrase.words[at] == word { continue }
    if draft.is_locked(at) { return none }
    changed.push(at)
  }

  if changed.size != changes { return none }
  Revision { offer, changed }
}
