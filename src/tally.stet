// An exact count of phrases for each total.
//
// Adding one tally to another is the search's inner loop, and a couplet's phrases can outnumber any
// machine integer. So the counts are kept in base 2^32, with a row for each digit. Whole rows are
// added as vectors, and the carries are left until the end. Rows cover one block of totals, so that
// totals which nothing reaches take no room, however large the year is.
import big { Integer }

const block_size = 512
const digit_bits = 32

// By block, then by digit from the lowest, and then by the total's place in its block.
pub type Tally { blocks: Map<Int, List<List<u32>>> }

// A sum of tallies, before its carries. Totals above `limit` aren't kept up.
pub type Adder { limit: Int, blocks: Map<Int, List<List<u64>>>, added: u32 }

// The tally of one empty phrase.
pub fn Tally.unit() -> Tally {
  var row = List.filled(block_size, u32(0))
  row[0] = 1
  Tally { blocks: Map.of_pairs([(0, [row])]) }
}

pub fn Tally.count(self, total: Int) -> Integer {
  var count = Integer.from_int(0)
  if total >= 0 and @blocks.get(total / block_size) is some(rows) {
    for row in reverse rows {
      count = count.shl(digit_bits).add_int(row[total % block_size])
    }
  }

  count
}

pub fn Adder.new(limit: Int) -> Adder { Adder { limit, blocks: Map(), added: 0 } }

// This never wraps, since an Adder's `added` keeps it to fewer than 2^32 digits in each sum. A
// guard here would slow the vectors.
simd fn add_digits(edit sums: [u64], digits: [u32]) {
  require sums.size == digits.size

  for at in 0..sums.size { sums[at] = sums[at] +% u64(digits[at]) }
}

// Adds the places `from..to` of `rows` at the totals from `start` on, which are all in one block.
fn Adder.add_run(edit self, start: Int, rows: [List<u32>], from: Size, to: Size) {
  if start > @limit or from == to { return }
  place = start % block_size
  edit sums = @blocks.get_or_insert(start / block_size, [])
  while sums.size < rows.size { sums.push(List.filled(block_size, u64(0))) }
  for digit, row in rows {
    add_digits(edit sums[digit][place..place + to - from], row[from..to])
  }
}

// Adds the phrases of `tally`, with each one's total raised by `raise`.
pub fn Adder.add(edit self, tally: Tally, raise: Int) {
  require raise >= 0

  @added += 1
  split = block_size - raise % block_size
  for block, rows in tally.blocks {
    start = block * block_size + raise
    @add_run(start, rows, 0, split)
    @add_run(start + split, rows, split, block_size)
  }
}

// Carries a block's sums into digits, with no rows of zeros at the top.
fn carry(sums: [List<u64>]) -> List<List<u32>> {
  var rows = List<List<u32>>(), carries = List.filled(block_size, u64(0))
  for digit in 0..=sums.size {
    if sums.get(digit) is some(row) {
      for place, sum in row { carries[place] += sum }
    }

    rows.push(carries.map(sum => u32.wrap(sum)))
    for edit sum in carries { sum >>= digit_bits }
  }

  while rows.last() is some(top) and top.all(digit => digit == 0) { _ = rows.pop() }
  rows
}

pub fn Adder.finish(self) -> Tally {
  var blocks = Map<Int, List<List<u32>>>()
  for block, sums in @blocks {
    rows = carry(sums)
    if not rows.is_empty() { blocks[block] = rows }
  }

  Tally { blocks }
}
