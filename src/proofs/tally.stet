// What a tally's digits stand for, and why adding and carrying them keeps its counts exact.
part of tally

spec fn rows_for(blocks: Map<Int, List<List<u32>>>, total: Int) -> [List<u32>] {
  if total >= 0 and blocks.get(total / block_size) is some(rows) { rows } else { [] }
}

spec fn sums_for(blocks: Sums, total: Int) -> [List<u64>] {
  if total >= 0 and blocks.get(total / block_size) is some(sums) { sums } else { [] }
}

// A digit that isn't stored is 0.
spec fn digit_at(rows: [List<u32>], digit: Int, place: Int) -> Int {
  if 0 <= digit < rows.size and 0 <= place < rows[digit].size { rows[digit][place] } else { 0 }
}

spec fn sum_at(sums: [List<u64>], digit: Int, place: Int) -> Int {
  if 0 <= digit < sums.size and 0 <= place < sums[digit].size { sums[digit][place] } else { 0 }
}

spec fn Tally.digit(self, total: Int, digit: Int) -> Int {
  digit_at(rows_for(@blocks, total), digit, total % block_size)
}

spec fn pending(blocks: Sums, total: Int, digit: Int) -> Int {
  sum_at(sums_for(blocks, total), digit, total % block_size)
}

// The number that a place's digits make, from `digit` up.
spec fn number(rows: [List<u32>], digit: Int, place: Int) -> Int {
  decreases rows.size - digit

  if digit >= rows.size {
    0
  } else {
    digit_at(rows, digit, place) + base * number(rows, digit + 1, place)
  }
}

spec fn uncarried(sums: [List<u64>], digit: Int, place: Int) -> Int {
  decreases sums.size - digit

  if digit >= sums.size {
    0
  } else {
    sum_at(sums, digit, place) + base * uncarried(sums, digit + 1, place)
  }
}

// Adding digit by digit adds the numbers.
proof fn digits_add_up(
  after: [List<u64>],
  before: [List<u64>],
  place: Int,
  rows: [List<u32>],
  from: Int,
  digit: Int,
) {
  spec size = after.size + before.size + rows.size

  require digit >= 0
  require every d in 0..size {
    sum_at(after, d, place) == sum_at(before, d, place) + digit_at(rows, d, from)
  }

  decreases size - digit

  claim uncarried(after, digit, place)
    == uncarried(before, digit, place) + number(rows, digit, from)

  if digit < size { digits_add_up(after, before, place, rows, from, digit + 1) }
}

spec fn carry_into(sums: [List<u64>], digit: Int, place: Int) -> Int {
  decreases digit
  claim result >= 0

  if digit <= 0 {
    0
  } else {
    (carry_into(sums, digit - 1, place) + sum_at(sums, digit - 1, place)) / base
  }
}

spec fn carried(sums: [List<u64>], digit: Int, place: Int) -> Int {
  (carry_into(sums, digit, place) + sum_at(sums, digit, place)) % base
}

proof fn carrying_keeps_the_number(rows: [List<u32>], sums: [List<u64>], digit: Int, place: Int) {
  require 0 <= digit <= sums.size + 1 and rows.size <= sums.size + 1
  require carry_into(sums, sums.size + 1, place) == 0
  require every d in 0..sums.size + 1 { digit_at(rows, d, place) == carried(sums, d, place) }
  decreases sums.size + 1 - digit
  claim number(rows, digit, place) == uncarried(sums, digit, place) + carry_into(sums, digit, place)

  if digit <= sums.size { carrying_keeps_the_number(rows, sums, digit + 1, place) }
}
