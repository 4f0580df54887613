// The lengths that a phrase may have, which are one number of syllables or a range of them.
import big { Integer }
import tasks
import ./phrase
import ./workbook { Slot, Workbook }

// Both ends are included. They needn't fit an Int, since a huge one is a way to ask for any length.
pub data Range { fewest: Integer, most: Integer }

// What --syllables takes.
pub type Required = Range
  where it.fewest.sign() > 0, "has to be 1 or more",
    it.fewest.compare(it.most) <= 0, "the first number can't be above the second",
    it.fewest != it.most or it.most.to_int() is not none, "is out of range"

pub Range is Shown {
  fn text(self) -> Text {
    if @fewest == @most { "{@most}" } else { "{@fewest}-{@most}" }
  }
}

pub Range is FromText {
  misfit = "has to be a number, or a range such as 8-9"

  fn read(text: Str) -> Range? {
    if Integer.parse_decimal(text) is some(length) { return Range { fewest: length, most: length } }
    (fewest, most) = text.cut('-')
    Range { fewest: try read_digits(fewest), most: try read_digits(try most) }
  }
}

fn read_digits(text: Str) -> Integer? {
  if text.bytes.all(byte => byte.is_digit()) { Integer.parse_decimal(text) } else { none }
}

pub fn between(fewest: Int, most: Int) -> Range {
  Range { fewest: Integer.from_int(fewest), most: Integer.from_int(most) }
}

pub fn only(length: Int) -> Range { between(length, length) }

// The claims' own version of `has`.
pub spec fn Range.covers(self, length: Int) -> Bool { @fewest.value() <= length <= @most.value() }

pub fn Range.has(self, length: Int) -> Bool {
  claim result == @covers(length)

  @fewest.compare(Integer.from_int(length)) <= 0 and not @is_below(length)
}

fn Range.is_below(self, length: Int) -> Bool { @most.compare(Integer.from_int(length)) < 0 }

// Returns the length, if there's just one.
pub fn Range.single(self) -> Int? {
  if @fewest == @most { @fewest.to_int() } else { none }
}

// Returns the syllables of the readings that the slot takes.
fn lengths_for(slot: Slot, words: workbook.Words) -> Set<Int> {
  var lengths = Set<Int>()
  for spelling, readings in words {
    for reading in readings {
      if slot.accepts(spelling, reading) { lengths.add(reading.syllables) }
    }
  }

  lengths
}

// Returns the lengths that the slots' wordings have, up to the end of the range.
fn Range.reached_by(self, book: Workbook, slots: [Slot]) -> Set<Int> {
  var reached = Set.of([0])
  for slot in slots {
    var longer = Set<Int>()
    for added in lengths_for(slot, book.words) {
      for length in reached {
        if not @is_below(length + added) { longer.add(length + added) }
      }

      _ = tasks.yield_now()  // for the memory limit's watcher
    }

    reached = longer
  }

  reached
}

// Returns the lengths that are worth searching, from the shortest. They come from the patterns and
// not from the range, so its width costs nothing, and nor does a gap between two words' lengths.
pub fn Range.lengths_to_search(self, book: Workbook) -> List<Int> {
  claim result.is_sorted() and result.all_distinct(length => length)
  claim every length in result { @covers(length) }
  claim every words: List<Text>, length: Int {
    if @covers(length) and phrase.fits(book, words, length) { result.has(length) }
  }

  if @single() is some(length) { return [length] }
  var reached = Set<Int>()
  for pattern in book.patterns { reached.add_all(@reached_by(book, pattern)) }
  reached.keys().filter(length => @has(length)).sorted()
}
