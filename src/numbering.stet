// Numbers keys from 0, in the order that they're first seen.

pub type Numbering<K: Key + Copy> { numbers: Map<K, Size> }
  claim every at, entry in @numbers.entry_list() { entry.value == at }

pub fn Numbering.new<K: Key + Copy>() -> Numbering<K> {
  claim result.seen().is_empty()

  Numbering { numbers: Map() }
}

pub spec fn Numbering.seen(self) -> [K] { @numbers.entry_list().map(entry => entry.key) }

pub fn Numbering.size(self) -> Size { @numbers.size }

// Returns the keys, each at its number.
pub fn Numbering.keys(self) -> List<K> {
  claim identical(result, @seen())

  @numbers.keys()
}

// Returns the key's number, which is the next unused one if the key is new.
pub fn Numbering.number(edit self, key: K) -> Size {
  from key

  claim result < @seen().size and @seen()[result] == key
  claim identical(
    @seen(),
    (old self).seen() + if result < (old self).seen().size { [] } else { [key] },
  )

  unused = @numbers.size
  @numbers.get_or_insert(key, unused)
}

test "a key keeps its first number" {
  var numbering = Numbering<Char>()
  expect "abacb".char_list().map(c => numbering.number(c)) == [0, 1, 0, 2, 1]
  expect numbering.keys() == ['a', 'b', 'c']
}
