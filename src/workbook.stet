// What the apprentice supplies: a letter value table, approved words, patterns and adjustments.
import ./letters

// One way to read a spelling. Ottoman script leaves out most vowels, so ملك is both the two
// syllables of melek and the one of mülk.
pub data Reading { line_number: Int, syllables: u32, kinds: List<Text> }

pub type Slot = any_of_kind(Text) | fixed_word(Text)
pub type Pattern = List<Slot>

pub type Words = Map<Text, List<Reading>>  // by spelling, in the file's order

pub type Direction = add | subtract

// A word whose value the verse may tell its reader to add or subtract. It needn't be approved.
pub data Adjustment { direction: Direction, word: Text }

pub type Workbook {
  pub readonly values: letters.Table,
  pub readonly words: Words,
  pub readonly patterns: List<Pattern>,
  pub readonly adjustments: List<Adjustment>,  // in order of preference
}
  claim every word, _ in @words { letters.can_spell(word, @values) }
  claim every pattern in @patterns { is_fillable(pattern, @words) }
  claim are_sound(@adjustments, @values)

// Says that no adjustment has a missing letter, or is there twice.
pub spec fn are_sound(adjustments: [Adjustment], values: letters.Table) -> Bool {
  adjustments.all_distinct(adjustment => adjustment)
    and every adjustment in adjustments { letters.can_spell(adjustment.word, values) }
}

// Says that the pattern has slots, and that each of them takes some approved word.
pub spec fn is_fillable(pattern: [Slot], words: Words) -> Bool {
  not pattern.is_empty() and every slot in pattern { slot.takes_any(words) }
}

// The claims' own version of `accepts`.
pub spec fn Slot.takes(self, word: Str, reading: Reading) -> Bool {
  match self {
    :any_of_kind(kind) => reading.kinds.has(kind)
    :fixed_word(fixed) => fixed == word
  }
}

pub spec fn Slot.takes_any(self, words: Words) -> Bool {
  any word, readings in words {
    any reading in readings { @takes(word, reading) }
  }
}

pub spec fn Workbook.spellings(self) -> [Text] { @words.entry_list().map(entry => entry.key) }

pub fn Workbook.new(
  take values: letters.Table,
  take words: Words,
  take patterns: List<Pattern>,
  take adjustments: List<Adjustment>,
) -> Workbook {
  proved require every word, _ in words { letters.can_spell(word, values) }
  proved require every pattern in patterns { is_fillable(pattern, words) }
  proved require are_sound(adjustments, values)

  Workbook { values, words, patterns, adjustments }
}

pub fn Slot.accepts(self, spelling: Str, reading: Reading) -> Bool {
  match self {
    :any_of_kind(kind) => reading.kinds.has(kind)
    :fixed_word(word) => word == spelling
  }
}

// Returns the arithmetic of an approved word, or of an adjustment's.
pub fn Workbook.add_up(self, word: Str, counting: letters.Counting) -> letters.Sum {
  proved require letters.can_spell(word, @values)
  claim letters.add_up never failed
  claim letters.is_sum_of(result, word, @values, counting)
  claim result.total == letters.total_of(word, @values, counting)

  letters.add_up(word, @values, counting) catch _ {
    panic("a workbook with a missing letter is refused when it's read")
  }
}

// Returns the numbers of words that the patterns have, in rising order.
pub fn Workbook.word_counts(self) -> List<Size> {
  claim result.all_distinct(size => size)
  claim every size in result {
    any pattern in @patterns { pattern.size == size }
  }

  claim every pattern in @patterns { result.has(pattern.size) }

  Set.of(@patterns.map(pattern => Size(pattern.size))).keys().sorted()
}
