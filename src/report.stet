// The text that the commands print.
import big { Integer }
import unicode
import ./draft { Draft }
import ./goal { Goal }
import ./letters { Sum }
import ./offer { Offer, Revision, Step }
import ./phrase { Phrase }
import ./script
import ./syllables { Range }
import ./workbook { Workbook }

fn with_noun(count: Integer, noun: Str) -> Text {
  "{count} {noun}{if count.to_int() == 1 { "" } else { "s" }}"
}

fn describe_range(range: Range) -> Text {
  if range.single() is some(length) { return length.with_noun("syllable", "syllables") }
  "{range.fewest.decimal().with_commas()} to {range.most.decimal().with_commas()} syllables"
}

pub fn describe(goal: Goal) -> Text {
  counted = match goal.counting {
    :every_letter => "all letters"
    :dotted_only => "dotted letters only"
  }

  "{goal.year} in {describe_range(goal.syllables)}, counting {counted}"
}

// The line after a count, which is only there if adjustments are allowed.
fn breakdown(count: Integer, exact: Integer, goal: Goal) -> Text {
  if goal.most_adjustments == 0 { "" } else { "Exact: {exact}. Adjusted: {count.sub(exact)}.\n" }
}

pub fn phrase_count(count: Integer, exact: Integer, goal: Goal) -> Text {
  "Found {with_noun(count, "phrase")} for {describe(goal)}.\n{breakdown(count, exact, goal)}"
}

pub fn page_heading(number: Integer, page_count: Integer) -> Text {
  "Page {number} of {page_count}.\n"
}

fn word_row(word: Str, sum: Sum) -> List<Text> {
  addends = sum.addends.map(addend => "{script.label(addend.letter)} {addend.value}")
  ["", word, "{addends.join(" + ")} = {sum.total}"]
}

// Has a row for each word's letters, and one that adds up the words.
fn phrase_rows(worked: Phrase) -> List<List<Text>> {
  var rows = List<List<Text>>()
  for at, sum in worked.sums { rows.push(word_row(worked.words[at], sum)) }
  totals = worked.sums.map(sum => "{sum.total}")
  rows.push(["", "total", "{totals.join(" + ")} = {worked.total}"])
  rows
}

fn signed_addend(step: Step) -> Text {
  match step.adjustment.direction {
    :add => " + {step.sum.total}"
    :subtract => " - {step.sum.total}"
  }
}

// Names any adjustments, and then has the arithmetic from the letters to the year.
fn working(offered: Offer) -> Text {
  var named = "", rows = phrase_rows(offered.phrase)
  for step in offered.steps {
    named.add("  Adjustment: {step.adjustment.direction.name} {step.adjustment.word}\n")
    rows.push(word_row(step.adjustment.word, step.sum))
  }

  if not offered.steps.is_empty() {
    addends = offered.steps.map(signed_addend).join("")
    rows.push(["", "year", "{offered.phrase.total}{addends} = {offered.year}"])
  }

  named + unicode.format_table(rows, [])
}

// The numbered line, and under it the length, which is only there for a range.
fn entry_heading(number: Integer, offered: Offer, goal: Goal) -> Text {
  length = if goal.syllables.single() is none { "  Syllables: {offered.syllables}\n" } else { "" }
  "\n{number}. {offered.phrase.words.join(" ")}\n{length}"
}

pub fn entry(number: Integer, offered: Offer, goal: Goal) -> Text {
  entry_heading(number, offered, goal) + working(offered)
}

// Shows the draft's own arithmetic, and how it stands against the goal.
pub fn assessment(book: Workbook, goal: Goal, draft: Draft) -> Text {
  proved require draft.is_spelled_by(book.values)
  claim phrase.work_out never failed

  worked = phrase.work_out(draft.words, book.values, goal.counting) catch _ {
    panic("a draft with a missing letter is refused when it's read")
  }

  gap = worked.total - goal.year
  total = if gap == 0 {
    "is exactly"
  } else if gap < 0 {
    "is {-gap} short of"
  } else {
    "is {gap} over"
  }

  arithmetic = unicode.format_table(phrase_rows(worked), [])
  var text = "Draft: {draft.words.join(" ")}\n{arithmetic}Its total {total} {goal.year}.\n"

  unapproved = Set.of(draft.words.filter(word => not book.words.has(word)))
  lengths = phrase.lengths(book, draft.words).sorted().map(length => "{length}")
  if not unapproved.is_empty() {
    for word in unapproved {
      text.add("The word {word} isn't approved, so it has to change.\n")
    }
  } else if lengths.is_empty() {
    text.add("It fits no pattern.\n")
  } else {
    noun = if lengths == ["1"] { "syllable" } else { "syllables" }
    text.add("It fits a pattern with {lengths.join(" or ")} {noun}.\n")
  }

  text + "\n"
}

pub fn no_change_needed(goal: Goal) -> Text { "No change is needed for {describe(goal)}.\n" }

pub fn revision_count(count: Integer, exact: Integer, changes: Int, goal: Goal) -> Text {
  "Found {with_noun(count, "revision")} with {changes.with_noun("change", "changes")} for {describe(goal)}.\n"
    + breakdown(count, exact, goal)
}

// The changes are put in words, since an arrow between right-to-left words would point backward.
pub fn revision_entry(number: Integer, draft: Draft, revision: Revision, goal: Goal) -> Text {
  worked = revision.offer.phrase
  changes = revision.changed.map(at => {
    "  Word {at + 1}: replace {draft.words[at]} with {worked.words[at]}\n"
  })

  entry_heading(number, revision.offer, goal) + changes.join("") + working(revision.offer)
}
