// The lengths that a phrase may have, which are one number of syllables or a range of them.
import big { Integer }
import ./memory
import ./phrase
import ./workbook { Reading, Slot, Workbook }

// Both ends are included. They needn't fit an Int, since a huge one is a way to ask for any length.
pub data Range { fewest: Integer, most: Integer }

// What --syllables takes.
pub type Required = Range
  where it.fewest.sign() > 0, "has to be 1 or more",
    it.fewest.compare(it.most) <= 0, "the first number can't be above the second",
    it.fewest != it.most or it.most.to_int() is not none, "is out of range"

pub Range is Shown {
  fn text(self) -> Text {
    if @fewest == @most { "{@most}" } else { "{@fewest}-{@most}" }
  }
}

pub Range is FromText {
  misfit = "has to be a number, or a range such as 8-9"

  fn read(text: Str) -> Range? {
    if Integer.parse_decimal(text) is some(length) { return Range { fewest: length, most: length } }
    (fewest, most) = text.cut('-')
    Range { fewest: try read_digits(fewest), most: try read_digits(try most) }
  }
}

fn read_digits(text: Str) -> Integer? {
  if text.bytes.all(byte => byte.is_digit()) { Integer.parse_decimal(text) } else { none }
}

pub fn between(fewest: Int, most: Int) -> Range {
  Range { fewest: Integer.from_int(fewest), most: Integer.from_int(most) }
}

pub fn only(length: Int) -> Range { between(length, length) }

// The claims' own version of `has`.
pub spec fn Range.covers(self, length: Int) -> Bool { @fewest.value() <= length <= @most.value() }

pub fn Range.has(self, length: Int) -> Bool {
  claim result == @covers(length)

  @fewest.compare(Integer.from_int(length)) <= 0 and not @is_below(length)
}

fn Range.is_below(self, length: Int) -> Bool { @most.compare(Integer.from_int(length)) < 0 }

// Returns the length, if there's just one.
pub fn Range.single(self) -> Int? {
  if @fewest == @most { @fewest.to_int() } else { none }
}

// The syllables of the readings that each slot takes. Patterns may have thousands of slots, so the
// words are gone through once for them all.
pub type SlotLengths { by_slot: Map<Slot, Set<Int>> }

pub spec fn SlotLengths.has(self, slot: Slot, length: Int) -> Bool {
  @by_slot.get(slot) is some(lengths) and lengths.has(length)
}

pub spec fn SlotLengths.has_reading(self, spelling: Str, reading: Reading) -> Bool {
  every slot: Slot {
    if slot.takes(spelling, reading) { @has(slot, reading.syllables) }
  }
}

pub spec fn SlotLengths.has_all(self, words: workbook.Words) -> Bool {
  every spelling, readings in words {
    every reading in readings { @has_reading(spelling, reading) }
  }
}

fn SlotLengths.add(edit self, slot: Slot, length: Int) {
  claim every other: Slot, n: Int {
    @has(other, n) == ((old self).has(other, n) or (other == slot and n == length))
  }

  @by_slot.get_or_insert(slot, Set()).add(length)
}

fn SlotLengths.add_reading(edit self, spelling: Str, reading: Reading) {
  claim @has_reading(spelling, reading)
  claim every slot: Slot, n: Int {
    if (old self).has(slot, n) { @has(slot, n) }
  }

  @add(:fixed_word(spelling), reading.syllables)
  for kind in reading.kinds { @add(:any_of_kind(kind), reading.syllables) }
}

pub fn SlotLengths.new(words: workbook.Words) -> SlotLengths {
  claim result.has_all(words)

  var lengths = SlotLengths { by_slot: Map() }
  for spelling, readings in words {
    for reading in readings { lengths.add_reading(spelling, reading) }
  }

  lengths
}

pub fn SlotLengths.of(self, slot: Slot) -> read Set<Int> {
  claim every length: Int { result.has(length) == @has(slot, length) }

  @by_slot.get(slot)
    else panic("a workbook with a slot that no word fills is refused when it's read")
}

// Returns the lengths that the slots' wordings have, up to the end of the range.
fn Range.reached_by(self, book: Workbook, slots: [Slot], slot_lengths: SlotLengths) -> Set<Int> {
  proved require slot_lengths.has_all(book.words)
  claim every words: List<Text>, length: Int {
    if phrase.fills(book, slots, words, length) and length <= @most.value() { result.has(length) }
  }

  var reached = Set.of([0])
  for at, slot in slots {
    invariant every words: List<Text>, length: Int {
      if phrase.fills(book, slots[..at], words, length) and length <= @most.value() {
        reached.has(length)
      }
    }

    var longer = Set<Int>()
    additions = slot_lengths.of(slot)
    for added in additions {
      invariant every done in additions, length in reached {
        if not _rest.has(done) and length + done <= @most.value() { longer.has(length + done) }
      }

      for length in reached {
        if not @is_below(length + added) { longer.add(length + added) }
      }

      memory.yield_to_watcher()
    }

    reached = longer
  }

  reached
}

// Says that the lengths rise, are all in the range, and leave out none of it that a wording has.
pub spec fn Range.is_searched_by(self, book: Workbook, lengths: [Int]) -> Bool {
  lengths.is_sorted()
    and lengths.all_distinct(length => length)
    and (every length in lengths { @covers(length) })
    and every words: List<Text>, length: Int {
      if @covers(length) and phrase.fits(book, words, length) { lengths.has(length) }
    }
}

// Returns the lengths that are worth searching, from the shortest. They come from the patterns and
// not from the range, so its width costs nothing, and nor does a gap between two words' lengths.
pub fn Range.lengths_to_search(self, book: Workbook) -> List<Int> {
  claim @is_searched_by(book, result)

  if @single() is some(length) { return [length] }
  slot_lengths = SlotLengths(book.words)
  var reached = Set<Int>()
  for at, pattern in book.patterns {
    invariant every earlier in book.patterns[..at], words: List<Text>, length: Int {
      if @covers(length) and phrase.fills(book, earlier, words, length) { reached.has(length) }
    }

    reached.add_all(@reached_by(book, pattern, slot_lengths))
  }

  reached.keys().filter(length => @has(length)).sorted()
}

// So each wording in the range has its shortest length among those that are searched.
pub proof fn none_is_missed(range: Range, book: Workbook, lengths: [Int]) {
  require range.is_searched_by(book, lengths)
  claim every words: List<Text> {
    phrase.fits_first_among(book, words, lengths) == phrase.fits_within(book, words, range)
  } by {
    if lengths.first_where(each => phrase.fits(book, words, each)) is some(length) {
      phrase.some_fit_is_first(book, words, lengths[0], length)
    }
  }
}
