// What the apprentice supplies: a letter value table, approved words and phrase patterns.
import ./letters

// One way to read a spelling. Ottoman script leaves out most vowels, so ملك is both the two
// syllables of melek and the one of mülk.
pub data Reading { syllables: u32, kinds: List<Text> }

pub type Slot = any_of_kind(Text) | fixed_word(Text)
pub type Pattern = List<Slot>

pub data Workbook {
  values: letters.Table,
  words: Map<Text, List<Reading>>,  // by spelling, in the file's order
  patterns: List<Pattern>,
}

pub fn Slot.accepts(self, spelling: Str, reading: Reading) -> Bool {
  match self {
    :any_of_kind(kind) => reading.kinds.has(kind)
    :fixed_word(word) => word == spelling
  }
}

// Returns the arithmetic of an approved word.
pub fn Workbook.add_up(self, word: Str, counting: letters.Counting) -> letters.Sum {
  claim letters.is_sum_of(result, word, @values, counting)

  letters.add_up(word, @values, counting) catch _ {
    panic("a workbook with a missing letter is refused when it's read")
  }
}

// Returns the numbers of words that the patterns have, in rising order.
pub fn Workbook.word_counts(self) -> List<Size> {
  Set.of(@patterns.map(pattern => Size(pattern.size))).keys().sorted()
}
