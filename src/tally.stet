// An exact count of phrases for each total.
//
// Adding one tally to another is the search's inner loop, and a couplet's phrases can outnumber any
// machine integer. So the counts are kept in base 2^32, with a row for each digit. Whole rows are
// added as vectors, and the carries are left until the end. Rows cover one block of totals, so that
// totals which nothing reaches take no room, however large the year is.
import big { Integer }

part proofs/tally

const block_size = 512
const digit_bits = 32
const base = 1 << digit_bits

// By block, then by digit from the lowest, and then by the total's place in its block.
pub type Tally { blocks: Map<Int, List<List<u32>>> }
  claim every block, rows in @blocks {
    block >= 0 and every row in rows { row.size == block_size }
  }

type Sums = Map<Int, List<List<u64>>>

// A sum of tallies, before its carries. Totals above `limit` aren't kept up.
pub type Adder { pub readonly limit: Int, blocks: Sums, added: u32 }
  claim every block, _ in @blocks { block >= 0 }
  claim every total: Int, digit: Int { pending(@blocks, total, digit) <= @added * (base - 1) }

// How many phrases have this total.
pub spec fn Tally.value(self, total: Int) -> Int {
  claim if total < 0 { result == 0 }

  number(rows_for(@blocks, total), 0, total % block_size)
}

pub spec fn Adder.value(self, total: Int) -> Int {
  uncarried(sums_for(@blocks, total), 0, total % block_size)
}

// The tally of one empty phrase.
pub fn Tally.unit() -> Tally {
  claim every total: Int { result.value(total) == Int(total == 0) }

  var row = List.filled(block_size, u32(0))
  row[0] = 1
  Tally { blocks: Map.of_pairs([(0, [row])]) }
}

pub fn Tally.count(self, total: Int) -> Integer {
  claim result.value() == @value(total)

  var count = Integer.from_int(0)
  if total >= 0 and @blocks.get(total / block_size) is some(rows) {
    for digit, row in reverse rows {
      invariant count.value() == number(rows, digit, total % block_size)

      count = count.shl(digit_bits).add_int(row[total % block_size])
    }
  }

  count
}

pub fn Adder.new(limit: Int) -> Adder {
  claim result.limit == limit and every total: Int { result.value(total) == 0 }

  Adder { limit, blocks: Map(), added: 0 }
}

// This is proved never to wrap, since an Adder's `added` keeps it to fewer than 2^32 digits in each
// sum. A guard here would slow the vectors.
simd fn add_digits(edit sums: [u64], digits: [u32]) {
  require sums.size == digits.size
  proved require every sum in sums { sum <= (base - 1) * base }
  claim sums.size == old sums.size
    and every at in 0..sums.size { sums[at] == (old sums)[at] + digits[at] }

  for at in 0..sums.size { sums[at] = sums[at] +% u64(digits[at]) }
}

// Adds the places `from..to` of `rows` to those of `sums` from `place` on.
fn add_rows(edit sums: List<List<u64>>, place: Int, rows: [List<u32>], from: Size, to: Size) {
  spec end = place + to - from
  proved require every digit: Int, at: Int {
    if place <= at < end { sum_at(sums, digit, at) <= (base - 1) * base }
  }

  claim every digit: Int, at: Int {
    sum_at(sums, digit, at)
      == sum_at(old sums, digit, at)
        + if place <= at < end { digit_at(rows, digit, from + at - place) } else { 0 }
  }

  while sums.size < rows.size { sums.push(List.filled(block_size, u64(0))) }

  for digit, row in rows {
    invariant every d: Int, at: Int {
      sum_at(sums, d, at)
        == sum_at(old sums, d, at)
          + if d < digit and place <= at < end { digit_at(rows, d, from + at - place) } else { 0 }
    }

    add_digits(edit sums[digit][place..place + to - from], row[from..to])
  }
}

// Adds the places `from..to` of `rows` at the totals from `start` on, which are all in one block.
fn add_run(edit blocks: Sums, limit: Int, start: Int, rows: [List<u32>], from: Size, to: Size) {
  spec end = start + to - from
  proved require start >= 0
    and from <= to
    and (from == to or start % block_size + to - from <= block_size)
  proved require every total: Int, digit: Int {
    if start <= total < end { pending(blocks, total, digit) <= (base - 1) * base }
  }

  claim every total: Int, digit: Int {
    pending(blocks, total, digit)
      == pending(old blocks, total, digit)
        + if start <= limit and start <= total < end {
          digit_at(rows, digit, from + total - start)
        } else {
          0
        }
  }

  claim every block, _ in blocks { block >= 0 or (old blocks).has(block) }

  if start > limit or from == to { return }
  place = start % block_size
  spec before = sums_for(blocks, start)
  prove every digit: Int, at: Int {
    if place <= at < place + to - from {
      sum_at(before, digit, at) == pending(blocks, start + at - place, digit)
    }
  }

  add_rows(edit blocks.get_or_insert(start / block_size, []), place, rows, from, to)
}

// Adds the phrases of `tally`, with each one's total raised by `raise`.
pub fn Adder.add(edit self, tally: Tally, raise: Int) {
  require raise >= 0
  claim @limit == old @limit
  claim every total: Int {
    if total <= @limit {
      @value(total) == (old self).value(total) + tally.value(total - raise)
    }
  }

  @added += 1
  split = block_size - raise % block_size
  for block, rows in tally.blocks {
    invariant every total: Int, digit: Int {
      gain = pending(@blocks, total, digit) - pending(old @blocks, total, digit)
      if total < raise or _rest.has((total - raise) / block_size) {
        gain == 0
      } else if total <= @limit {
        gain == tally.digit(total - raise, digit)
      } else {
        gain < base
      }
    }

    start = block * block_size + raise
    add_run(edit @blocks, @limit, start, rows, 0, split)
    add_run(edit @blocks, @limit, start + split, rows, split, block_size)
  }

  prove every total: Int {
    if total <= @limit {
      @value(total) == (old self).value(total) + tally.value(total - raise)
    }
  } by {
    prove every digit: Int {
      pending(@blocks, total, digit)
        == pending(old @blocks, total, digit) + tally.digit(total - raise, digit)
    }

    digits_add_up(
      sums_for(@blocks, total),
      sums_for(old @blocks, total),
      total % block_size,
      rows_for(tally.blocks, total - raise),
      (total - raise) % block_size,
      0,
    )
  }
}

// Carries a block's sums into digits, with no rows of zeros at the top.
fn carry(sums: [List<u64>]) -> List<List<u32>> {
  claim every row in result { row.size == block_size }
  claim every place in 0..block_size { number(result, 0, place) == uncarried(sums, 0, place) }

  var rows = List<List<u32>>(), carries = List.filled(block_size, u64(0))
  for digit in 0..sums.size + 1 {
    invariant every place in 0..block_size { carries[place] == carry_into(sums, digit, place) }
    invariant every place in 0..block_size {
      carries[place] < if digit > sums.size { 1 } else { base }
    }

    // The digits so far are final.
    invariant every d in 0..digit, place in 0..block_size {
      digit_at(rows, d, place) == carried(sums, d, place)
    }

    if sums.get(digit) is some(row) {
      for place, sum in row { carries[place] += sum }
    }

    rows.push(carries.map(sum => u32.wrap(sum)))
    for edit sum in carries { sum >>= digit_bits }
  }

  while rows.last() is some(top) and top.all(digit => digit == 0) {
    // Dropping a row of zeros changes no digit.
    invariant every d in 0..sums.size + 1, place in 0..block_size {
      digit_at(rows, d, place) == carried(sums, d, place)
    }

    _ = rows.pop()
  }

  prove every place in 0..block_size { number(rows, 0, place) == uncarried(sums, 0, place) } by {
    carrying_keeps_the_number(rows, sums, 0, place)
  }

  rows
}

pub fn Adder.finish(self) -> Tally {
  claim every total: Int { result.value(total) == @value(total) }

  var blocks = Map<Int, List<List<u32>>>()
  for block, sums in @blocks {
    invariant every done, _ in blocks { done >= 0 and @blocks.has(done) and not _rest.has(done) }
    invariant every total: Int {
      if not _rest.has(total / block_size) {
        number(rows_for(blocks, total), 0, total % block_size) == @value(total)
      }
    }

    rows = carry(sums)
    if not rows.is_empty() { blocks[block] = rows }
  }

  Tally { blocks }
}
