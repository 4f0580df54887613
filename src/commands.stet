// The three commands. Their claims tie what's handed over for printing to what the search found.
import big { Integer }
import ./adjust { Aims }
import ./draft { Draft }
import ./goal { Goal }
import ./letters
import ./offer { Offer, Revision }
import ./options { Paging }
import ./output { print }
import ./paging
import ./phrase
import ./report
import ./revise { Revisions }
import ./search { Reader, Search }
import ./stop
import ./workbook { Workbook }

pub fn count_phrases(book: Workbook, goal: Goal) {
  claim report.phrase_count called
  claim before report.phrase_count(count, exact, _) {
    last Search.new(book: book, goal: goal) returned found
      and count.value() == found.listing().size
      and exact.value() == found.listing_at(goal.year).size
  }

  found = Search(book, goal)
  print(report.phrase_count(found.count(), found.count_at(goal.year), goal))
}

pub fn list_phrases(book: Workbook, goal: Goal, wanted: Paging) {
  // It never says that there's no phrase when there is one.
  claim every words: List<Text> {
    if adjust.can_reach(book, goal, [], words) { report.phrase_count called }
  }

  claim before report.phrase_count(count, exact, _) {
    last Search.new(book: book, goal: goal) returned found
      and count.value() == found.listing().size
      and exact.value() == found.listing_at(goal.year).size
  }

  claim before report.entry(number, offered, _) {
    last Search.new(book: book, goal: goal) returned found
      and found.listing().get(number.value() - 1) == offered.phrase.words
  }

  claim before report.entry(_, offered, _) { offered.is_best(book, goal, []) }
  claim before report.entry(_, offered, _) { offered.is_measured(book, goal) }

  found = Search(book, goal)
  count = found.count()
  if count.is_zero() {
    fail stop.nothing_to_offer("no phrase totals {report.describe(goal)}")
  }

  print(report.phrase_count(count, found.count_at(goal.year), goal))
  print_page(found, wanted, (number, words) => {
    report.entry(number, checked(book, goal, found.aims, [], words), goal)
  })
}

pub fn offer_revisions(book: Workbook, goal: Goal, draft: Draft, wanted: Paging) {
  proved require draft.is_spelled_by(book.values)

  // If there's a revision, it's announced, unless the output was lost first.
  claim every words: List<Text> {
    if revise.is_revision(book, goal, draft, words) {
      report.revision_count called or report.no_change_needed called or print failed _
    }
  }

  claim before report.no_change_needed(_) { phrase.reaches(book, goal, draft.words) }
  claim if phrase.reaches(book, goal, draft.words) { report.revision_count never called }
  claim before report.revision_count(count, exact, changes, _) {
    last revise.fewest_changes(book: book, goal: goal, draft: draft) returned some(found)
      and changes == found.changes
      and count.value() == found.search.listing().size
      and exact.value() == found.search.listing_at(goal.year).size
  }

  claim before report.revision_entry(number, _, revision, _) {
    last revise.fewest_changes(book: book, goal: goal, draft: draft) returned some(found)
      and found.search.listing().get(number.value() - 1) == revision.offer.phrase.words
  }

  claim before report.revision_entry(_, _, revision, _) {
    last report.revision_count(_, _, changes, _) returned _ and revision.changed.size == changes
  }

  claim before report.revision_entry(_, _, revision, _) {
    revision.offer.is_best(book, goal, draft.locked)
  }

  claim before report.revision_entry(_, _, revision, _) { revision.offer.is_measured(book, goal) }

  // No word that's shown as subtracted has a locked word's letter values, however it's spelled.
  claim before report.revision_entry(_, _, revision, _) {
    every step in revision.offer.steps, word in draft.locked {
      step.adjustment.direction is :add
        or letters.spec_nonzero_values(step.adjustment.word, book.values)
          != letters.spec_nonzero_values(word, book.values)
    }
  }

  print(report.assessment(book, goal, draft))
  if not book.word_counts().has(draft.words.size) {
    fail stop.nothing_to_offer(
      "no pattern has {draft.words.size.with_noun("word", "words")}, as the draft does"
    )
  }

  found = revise.fewest_changes(book, goal, draft) else fail stop.nothing_to_offer(
    "no changes to the unlocked words reach {report.describe(goal)}"
  )

  // An exact draft is its own revision, with no changes and no adjustments.
  spec is_exact = phrase.reaches(book, goal, draft.words)
  prove if is_exact { adjust.close(book, goal, draft.locked, [], goal.year) }
  if found.changes == 0 {
    // This is the draft itself.
    var reader = Reader(found.search)
    unchanged = checked_revision(book, goal, draft, found, reader.phrase(Integer.from_int(0)))
    if unchanged.offer.steps.is_empty() { return print(report.no_change_needed(goal)) }
  }

  count = found.search.count()
  print(report.revision_count(count, found.search.count_at(goal.year), found.changes, goal))
  print_page(found.search, wanted, (number, words) => {
    report.revision_entry(number, draft, checked_revision(book, goal, draft, found, words), goal)
  })
}

// Prints the page's heading, and then what `entry` returns for each phrase's number and words.
// It's inline so that `entry` is proved with what its caller knows, which is much quicker.
inline fn print_page(found: Search, wanted: Paging, entry: fn(Integer, [Text]) -> Text) {
  count = found.count()
  last = paging.page_count(count, wanted.per_page)
  page = paging.page(count, wanted.page, wanted.per_page)
    else fail stop.nothing_to_offer("there's no page {wanted.page}, since the last is {last}")

  print(report.page_heading(page.number, last))
  var reader = Reader(found)
  for at in 0..page.size {
    rank = page.first.add_int(at)
    print(entry(rank.add_int(1), reader.phrase(rank)))
  }
}

// Checks a phrase that the search found once more, and works out its arithmetic.
fn checked(book: Workbook, goal: Goal, aims: Aims, locked: [Text], words: [Text]) -> Offer {
  proved require adjust.are_aims(aims, book, goal, locked)
  proved require adjust.can_reach(book, goal, locked, words)

  claim offer.check never returned none
  claim result.phrase.words == words
  claim result.is_best(book, goal, locked) and result.is_measured(book, goal)

  offer.check(book, goal, words, aims)
    else panic("the search only finds phrases that reach the goal")
}

// The same for a revision.
fn checked_revision(
  book: Workbook,
  goal: Goal,
  draft: Draft,
  found: Revisions,
  words: [Text],
) -> Revision {
  proved require adjust.are_aims(found.search.aims, book, goal, draft.locked)
  proved require revise.is_revision(book, goal, draft, words)
  proved require draft.changes_in(words).size == found.changes

  claim offer.as_revision never returned none
  claim result.offer.phrase.words == words
  claim result.changed.size == found.changes
  claim result.offer.is_best(book, goal, draft.locked) and result.offer.is_measured(book, goal)
  claim if found.changes == 0 { result.offer.phrase.words == draft.words }

  offered = checked(book, goal, found.search.aims, draft.locked, words)
  offer.as_revision(offered, draft, found.changes, book.values)
    else panic("the search makes just that many changes, and none to a locked word")
}
