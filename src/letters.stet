// The letter value table, and the arithmetic of a word.

// Which letters add to a total.
pub type Counting = every_letter | dotted_only

pub data Letter { value: u32, is_dotted: Bool }
pub type Table = Map<Char, Letter>

// One letter of a word, and what it adds to the total.
pub data Addend { letter: Char, value: u32 }

// A word's arithmetic, letter by letter.
pub type Sum { pub readonly addends: List<Addend>, pub readonly total: Int }
  claim @total == @addends.sum(addend => addend.value)

pub data MissingLetters { letters: List<Char> }

// Says that none of the word's letters is missing from the table.
pub spec fn can_spell(word: Str, values: Table) -> Bool {
  every c in word.char_list() { values.has(c) }
}

// What a word totals by the table. It only means something if no letter is missing.
pub spec fn total_of(word: Str, values: Table, counting: Counting) -> Int {
  claim result >= 0

  word.char_list().sum(c => {
    if values.get(c) is some(letter) and (letter.is_dotted or counting is :every_letter) {
      Int(letter.value)
    } else {
      0
    }
  })
}

// Says that `sum` has each letter of `word` in order, at the value that the table gives it.
pub spec fn is_sum_of(sum: Sum, word: Str, values: Table, counting: Counting) -> Bool {
  sum.addends.map(addend => addend.letter) == word.char_list() and every addend in sum.addends {
    values.get(addend.letter) is some(letter)
      and addend.value
        == if counting is :dotted_only and not letter.is_dotted { 0 } else { letter.value }
  }
}

fn Letter.worth(self, counting: Counting) -> u32 {
  match counting {
    :every_letter => @value
    :dotted_only => if @is_dotted { @value } else { 0 }
  }
}

// A missing letter is a failure even if only dotted letters count, since it might be one of them.
pub fn add_up(word: Str, values: Table, counting: Counting) -> Sum {
  claim succeeds == can_spell(word, values)
  claim if succeeds { is_sum_of(result, word, values, counting) }
  claim if succeeds { result.total == total_of(word, values, counting) }

  var addends = List<Addend>(), missing = List<Char>()
  for c in word.char_list() {
    if values.get(c) is some(letter) {
      addends.push(Addend { letter: c, value: letter.worth(counting) })
    } else {
      missing.push_unique(c)
    }
  }

  if not missing.is_empty() { fail MissingLetters { letters: missing } }
  total = addends.sum(addend => Int(addend.value))
  Sum { addends, total }
}

// A word isn't subtracted if it has a locked word's letter values, in their order and zeros aside.
// That rule takes two functions. Each has a `spec_` twin just above it, which is the claims' own
// version and shares no code with it, and each is proved to give its twin's answer.

pub spec fn spec_nonzero_values(word: Str, values: Table) -> [Int] {
  word.char_list()
    .map(c => if values.get(c) is some(letter) { Int(letter.value) } else { 0 })
    .filter(value => value != 0)
}

// Returns what a word has in common with its spellings in capitals, vowel marks or look-alikes.
fn nonzero_values(word: Str, values: Table) -> List<Int> {
  claim result == spec_nonzero_values(word, values)

  sum = add_up(word, values, :every_letter) catch _ {
    panic("a word with a missing letter is refused when it's read")
  }

  all = sum.addends.map(addend => Int(addend.value))
  prove all
    == word.char_list().map(c => if values.get(c) is some(letter) { Int(letter.value) } else { 0 })
  all.filter(value => value != 0)
}

pub spec fn spec_has_values_of_any(word: Str, others: [Text], values: Table) -> Bool {
  any other in others {
    spec_nonzero_values(word, values) == spec_nonzero_values(other, values)
  }
}

// Says that the word may be one of the others, however it's spelled. Undotted letters always count.
pub fn has_values_of_any(word: Str, others: [Text], values: Table) -> Bool {
  claim result == spec_has_values_of_any(word, others, values)

  own = nonzero_values(word, values)
  others.any(other => nonzero_values(other, values) == own)
}
