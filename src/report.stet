// The text that the commands print.
import big { Integer }
import unicode
import ./goal { Goal }
import ./offer { Offer }
import ./phrase { Phrase }
import ./script

fn with_noun(count: Integer, noun: Str) -> Text {
  "{count} {noun}{if count.to_int() == 1 { "" } else { "s" }}"
}

pub fn describe(goal: Goal) -> Text {
  counted = match goal.counting {
    :every_letter => "all letters"
    :dotted_only => "dotted letters only"
  }

  "{goal.year} in {goal.syllables.with_noun("syllable", "syllables")}, counting {counted}"
}

pub fn phrase_count(count: Integer, goal: Goal) -> Text {
  "Found {with_noun(count, "phrase")} for {describe(goal)}.\n"
}

pub fn page_heading(number: Integer, page_count: Integer) -> Text {
  "Page {number} of {page_count}.\n"
}

// Has a line for each word's letters, and one that adds up the words.
fn arithmetic(worked: Phrase) -> Text {
  var rows = List<List<Text>>()
  for at, sum in worked.sums {
    terms = sum.terms.map(term => "{script.label(term.letter)} {term.value}")
    rows.push(["", worked.words[at], "{terms.join(" + ")} = {sum.total}"])
  }

  totals = worked.sums.map(sum => "{sum.total}")
  rows.push(["", "total", "{totals.join(" + ")} = {worked.total}"])
  unicode.format_table(rows, [])
}

pub fn entry(number: Integer, offered: Offer) -> Text {
  "\n{number}. {offered.phrase.words.join(" ")}\n{arithmetic(offered.phrase)}"
}
