// Exact counts of any size. A couplet's phrases can outnumber an i128, but most counts are far
// smaller, and adding them is the search's inner loop. So only the large ones allocate.
import big { Integer }

type Small = i128 where 0 <= it < 1 << 126
type Digits = small(Small) | large(Integer)
pub type Count { digits: Digits }

pub spec fn Count.value(self) -> Int {
  match @digits {
    :small(n) => n
    :large(n) => n.value()
  }
}

pub fn Count.zero() -> Count {
  claim result.value() == 0

  Count { digits: :small(0) }
}

pub fn Count.one() -> Count {
  claim result.value() == 1

  Count { digits: :small(1) }
}

pub fn Count.integer(self) -> Integer {
  claim result.value() == @value()

  match @digits {
    :small(n) => Integer.from_i128(n)
    :large(n) => n
  }
}

pub fn Count.add(edit self, other: Count) {
  claim @value() == (old self).value() + other.value()

  if @digits is :small(a) and other.digits is :small(b) and Small.of(a + b) is some(sum) {
    @digits = :small(sum)
  } else {
    @digits = :large(@integer().add(other.integer()))
  }
}

test "a count stays exact as it outgrows an i128" {
  var count = Count.one()
  for bits in 1..200 {
    count.add(copy count)
    count.add(Count.one())
    expect count.integer() == Integer.from_int(2).pow(bits + 1).sub_int(1)
  }
}
