const abjad: Table = Map.of_pairs([
  ('ا', Letter { value: 1, is_dotted: false }),
  ('ب', Letter { value: 2, is_dotted: true }),
  ('خ', Letter { value: 600, is_dotted: true }),
  ('ر', Letter { value: 200, is_dotted: false }),
])

// خراب, "ruin", is the well-known chronogram for Timur's sack of Sivas in 803.
test "every letter counts" {
  sum = add_up("خراب", abjad, :every_letter)
  expect sum.addends.map(addend => addend.value) == [600, 200, 1, 2]
  expect sum.total == 803
}

test "an undotted letter is shown, but adds nothing, when only dotted ones count" {
  sum = add_up("خراب", abjad, :dotted_only)
  expect sum.addends.map(addend => addend.value) == [600, 0, 0, 2]
  expect sum.total == 602
}

test "each missing letter is named once, whichever letters count" {
  expect add_up("بلبلم", abjad, each(Counting.all)) fails MissingLetters { letters: ['ل', 'م'] }
}
