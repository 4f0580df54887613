import random

test "a count stays exact as it outgrows an i128" {
  var tally = Tally.unit()
  for bits in 1..200 {
    var adder = Adder(0)
    adder.add(tally, 0)
    adder.add(tally, 0)
    adder.add(Tally.unit(), 0)
    tally = adder.finish()
    expect tally.count(0) == Integer.from_int(2).pow(bits + 1).sub_int(1)
  }
}

// The raises fall on and beside the edges of blocks.
const raises: List<Int> = [0, 0, 1, 300, 511, 512, 513, 1024]

type Limit = Int where 0 <= it <= 1600

test "agrees with a plain map of counts" (seed: u64, limit: Limit) {
  var rng = random.new(seed), tally = Tally.unit(), plain = Map.of_pairs([(0, 1)])
  for _ in 0..3 {
    var adder = Adder(limit), sums = Map<Int, Int>()
    for raise in rng.sample(raises, 4) {
      adder.add(tally, raise)
      for total, count in plain { sums.get_or_insert(total + raise, 0) += count }
    }

    (tally, plain) = (adder.finish(), sums)
  }

  for total in -1..=limit {
    expect tally.count(total).to_int() == (plain.get(total) else 0)
  }
}

test "carries stay with their own total, across the edges of blocks" {
  // Each step raises the total by 0 or by 7, so the counts are a row of Pascal's triangle.
  var tally = Tally.unit(), expected = Integer.from_int(1)
  for _ in 0..200 {
    var adder = Adder(1400)
    adder.add(tally, 0)
    adder.add(tally, 7)
    tally = adder.finish()
  }

  for k in 0..=200 {
    expect tally.count(7 * k) == expected and tally.count(7 * k - 1).is_zero()
    expected = (try expected.mul_int(200 - k).div_rem_floor(Integer.from_int(k + 1))).quotient
  }
}
