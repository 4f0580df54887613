// The text that the commands print.
import big { Integer }
import ./goal { Goal }

fn with_noun(count: Integer, noun: Str) -> Text {
  "{count} {noun}{if count.to_int() == 1 { "" } else { "s" }}"
}

fn describe(goal: Goal) -> Text {
  counted = match goal.counting {
    :every_letter => "all letters"
    :dotted_only => "dotted letters only"
  }

  "{goal.year} in {goal.syllables.with_noun("syllable", "syllables")}, counting {counted}"
}

pub fn phrase_count(count: Integer, goal: Goal) -> Text {
  "Found {with_noun(count, "phrase")} for {describe(goal)}.\n"
}
