// The two ways to stand for the wordings that have one number of words.
import ./sieve { Sieve }
import ./wordings { Layer }

// Both number their lengths from the shortest, and call that number a start.
pub type Plan = graph(List<Layer>) | sieve(Sieve)

pub spec fn Plan.word_count(self) -> Int {
  match self {
    :graph(layers) => layers.size
    :sieve(sifted) => sifted.word_count
  }
}

pub spec fn Plan.has_at(self, spellings: [Text], start: Int, words: [Text]) -> Bool {
  claim if result { words.size == @word_count() }

  match self {
    :graph(layers) => wordings.spells(layers, spellings, 0, start, words)
    :sieve(sifted) => words.size == sifted.word_count
      and sieve.weight_at(sifted.terms, spellings, start, words) == 1
  }
}

pub spec fn Plan.has(self, spellings: [Text], starts: Int, words: [Text]) -> Bool {
  any start in 0..starts { @has_at(spellings, start, words) }
}

// Says that no wording is there twice, whether at one length or at two.
pub spec fn Plan.has_no_repeats(self, spellings: [Text], starts: Int) -> Bool {
  (every later in 0..starts, earlier in 0..later, words: List<Text> {
    not (@has_at(spellings, earlier, words) and @has_at(spellings, later, words))
  }) and if self is :sieve(sifted) { sifted.has_no_repeats(spellings) }
}
