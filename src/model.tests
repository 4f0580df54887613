// Random workbooks, and a slow model of the brief that fills in every pattern. It calls
// nothing of the program's.
import random

pub data Entry { spelling: Text, syllables: Int, kinds: List<Text> }

pub data Adjustment { is_added: Bool, word: Text }

pub data World {
  extent: Extent,
  values: Values,
  entries: List<Entry>,
  patterns: List<List<Text>>,
  is_dotted: Bool,
  adjustments: List<Adjustment>,
  adjust: Int,  // the value of --adjust, or 0 without it
}

// The letters b and d are dotted. In each row, many phrases share a total. The search keeps its
// totals in blocks of 512, and `edges` falls on and beside their ends.
pub table Values | a: Int | b: Int        | c: Int        | d: Int {
  tiny           | 1      | 2             | 0             | 3
  abjad          | 1      | 400           | 200           | 600
  edges          | 1      | 511           | 513           | 512
  largest        | 1      | 4_294_967_295 | 4_294_967_294 | 2_147_483_648
}

// The most that a world can have of each thing.
pub table Extent | spellings: Size | entries: Int | patterns: Int | slots: Int {
  small          | 7               | 7            | 5             | 4
  wide           | 14              | 30           | 8             | 3
  long           | 9               | 9            | 4             | 8
}

const spellings: List<Text> = [
  "a", "b", "c", "d", "ab", "ba", "cd", "bc", "dab", "bad", "cc", "abc", "dad", "cab",
]

const kinds: List<Text> = ["noun", "verb", "name"]

// The model tries every way to fill a pattern, so a pattern ends before it has more than this.
const max_fillings = 2500

// Each kind of world once, and then more of the smallest, where ties are commonest.
pub fn mix() -> List<(Extent, Values)> {
  Extent.all.flat_map(extent => Values.all.map(values => (extent, values)))
    + List.filled(9, (Extent.small, Values.tiny))
}

pub fn Entry.fits(self, slot: Str) -> Bool {
  slot == @spelling or @kinds.any(kind => slot == "<{kind}>")
}

// Spellings often repeat with other syllables and kinds, and patterns often overlap.
pub fn World.new(extent: Extent, values: Values, edit rng: random.Rng) -> World {
  var entries = List<Entry>(), slots = List<Text>()
  for _ in 0..=rng.below(extent.entries) {
    spelling = spellings[rng.below(extent.spellings)]
    entry = Entry { spelling, syllables: rng.below(3), kinds: rng.sample(kinds, rng.below(4)) }
    slots.push(spelling)
    for kind in entry.kinds { slots.push("<{kind}>") }
    entries.push(entry)
  }

  var patterns = List<List<Text>>()
  for _ in 0..=rng.below(extent.patterns) {
    var pattern = List<Text>(), fillings = 1
    for _ in 0..=rng.below(extent.slots) {
      slot = slots[rng.below(slots.size)]
      fillings *= entries.count(entry => entry.fits(slot))
      if fillings > max_fillings { break }
      pattern.push(slot)
    }

    patterns.push(pattern)
  }

  // Some of these words aren't approved, and some have both lines.
  lines = spellings[..9].flat_map(word => [
    Adjustment { is_added: true, word },
    Adjustment { is_added: false, word },
  ])
  adjustments = rng.sample(lines, 1 + rng.below(7))
  World { extent, values, entries, patterns, is_dotted: rng.chance(0.3), adjustments, adjust: 0 }
}

// Every spelling has several readings, and all the patterns have 12 slots. There are far too many
// ways to fill them for `phrases`, or for a graph of all the wordings.
pub fn World.tangled(values: Values, edit rng: random.Rng) -> World {
  var entries = List<Entry>(), patterns = List<List<Text>>()
  for spelling in spellings {
    for kind in kinds {
      if spelling == "a" or rng.chance(0.8) {
        entries.push(Entry { spelling, syllables: 1 + rng.below(4), kinds: [kind] })
      }
    }
  }

  for _ in 0..20 {
    patterns.push(List.filled_by(12, _ => "<{kinds[rng.below(kinds.size)]}>"))
  }

  World {
    extent: :wide,
    values,
    entries,
    patterns,
    is_dotted: rng.chance(0.3),
    adjustments: [],
    adjust: 0,
  }
}

pub fn World.text(self) -> Text {
  letter_lines = "a {@values.a}\nb {@values.b} dotted\nc {@values.c}\nd {@values.d} dotted"
  words = @entries.map(entry => "{entry.spelling} {entry.syllables} {entry.kinds.join(" ")}")
  patterns = @patterns.map(pattern => pattern.join(" "))
  adjustments = @adjustments.map(adjustment => "{adjustment.line()}\n").join("")
  "[letters]\n{letter_lines}\n[words]\n{words.join("\n")}\n[adjustments]\n{adjustments}"
    + "[patterns]\n{patterns.join("\n")}"
}

pub fn Adjustment.line(self) -> Text { "{if @is_added { "add" } else { "subtract" }} {@word}" }

// The line of `text` that has the entry at this position.
pub fn line_of(position: Int) -> Int { position + 7 }

// Returns what a command writes on standard error before it searches.
pub fn World.warnings(self, file: Str) -> Text {
  slots = @patterns.flatten()
  var text = ""
  for at, entry in @entries {
    start = "chronogram: {file}:{line_of(at)}: warning:"
    for kind in entry.kinds {
      is_first = not @entries[..at].any(earlier => earlier.kinds.has(kind))
      if is_first and not slots.has("<{kind}>") {
        text.add("{start} no pattern uses the kind {kind}\n")
      }
    }

    if not entry.kinds.is_empty() or slots.has(entry.spelling) { continue }
    if @entries.any(other => other.spelling == entry.spelling and not other.kinds.is_empty()) {
      text.add("{start} this reading of {entry.spelling} has no kind\n")
    } else {
      text.add("{start} no pattern can use the word {entry.spelling}\n")
    }
  }

  text
}

pub data Phrase { words: List<Text>, total: Int, syllables: Int }

// Returns every way to fill a pattern, with repeats, by size and then in the workbook's order.
pub fn World.phrases(self) -> List<Phrase> {
  var all = List<Phrase>()
  for pattern in @patterns {
    var filled: List<Phrase> = [Phrase { words: [], total: 0, syllables: 0 }]
    for slot in pattern {
      fitting = @entries.filter(entry => entry.fits(slot))
      filled = filled.flat_map(start => fitting.map(entry => Phrase {
        words: start.words + [entry.spelling],
        total: start.total + @total(entry.spelling),
        syllables: start.syllables + entry.syllables,
      }))
    }

    all.append(filled)
  }

  all.sorted_by(phrase => (phrase.words.size, phrase.words.map(word => @first_line(word))))
}

fn World.total(self, word: Str) -> Int {
  dotted = @values.b * word.count("b") + @values.d * word.count("d")
  if @is_dotted {
    dotted
  } else {
    dotted + @values.a * word.count("a") + @values.c * word.count("c")
  }
}

fn World.word_line(self, word: Str) -> Text {
  terms = word.char_list().map(c => "{c} {@total("{c}")}")
  "{word} {terms.join(" + ")} = {@total(word)}\n"
}

// Returns the lines that adjust and add up a phrase, without the spaces that line them up.
pub fn World.arithmetic(self, words: [Text], year: Int, locked: [Text]) -> Text {
  total = words.sum(word => @total(word))
  totals = words.map(word => "{@total(word)}")
  own = "{words.map(word => @word_line(word)).join("")}total {totals.join(" + ")} = {total}\n"
  if total == year { return own }

  best = @best(words, year, locked)
  terms = best.map(one => "{if one.is_added { "+" } else { "-" }} {@total(one.word)}")
  best.map(one => "Adjustment: {one.line()}\n").join("")
    + own
    + best.map(one => @word_line(one.word)).join("")
    + "year {total} {terms.join(" ")} = {year}\n"
}

// Returns what comes after the line that counts these wordings.
pub fn World.breakdown(self, wordings: [List<Text>], year: Int) -> Text {
  exact = wordings.count(words => words.sum(word => @total(word)) == year)
  if @adjust == 0 { "" } else { "\nExact: {exact}. Adjusted: {wordings.size - exact}." }
}

fn World.first_line(self, word: Str) -> Int {
  @entries.find_where(entry => entry.spelling == word) else panic("the word is from an entry")
}

// Returns every choice of adjustments that's allowed, from the best to the worst.
fn World.choices(self, locked: [Text]) -> List<List<Adjustment>> {
  var all: List<List<Int>> = [[]]
  for first in 0..@adjustments.size {
    all.push([first])
    for second in first + 1..@adjustments.size { all.push([first, second]) }
  }

  spared = locked.map(word => @numerals(word))
  all
    .filter(lines => lines.size <= @adjust)
    .sorted_by(lines => (lines.size, lines))
    .map(lines => lines.map(line => @adjustments[line]))
    .filter(choice => choice.all(one => one.is_added or not spared.has(@numerals(one.word))))
}

// Returns the table's values for a word's letters, leaving out zeros.
fn World.numerals(self, word: Str) -> List<Int> {
  by_letter = Map.of_pairs([('a', @values.a), ('b', @values.b), ('c', @values.c), ('d', @values.d)])
  word.char_list().filter_map(letter => by_letter.get(letter)).filter(value => value > 0)
}

fn World.adjusted(self, total: Int, choice: [Adjustment]) -> Int {
  total + choice.sum(one => if one.is_added { @total(one.word) } else { -@total(one.word) })
}

// Returns the best adjustments for a wording that reaches the year.
fn World.best(self, words: [Text], year: Int, locked: [Text]) -> List<Adjustment> {
  total = words.sum(word => @total(word))
  @choices(locked).first_where(choice => @adjusted(total, choice) == year)
    else panic("the wording reaches the year")
}

// The value of --syllables, with both ends included.
pub data Lengths { first: Int, last: Int }

pub fn Lengths.option(self) -> Text {
  if @first == @last { "{@first}" } else { "{@first}-{@last}" }
}

// Returns the phrases of each length, end to end.
fn World.phrases_in(self, syllables: Lengths) -> List<Phrase> {
  @phrases()
    .filter(phrase => syllables.first <= phrase.syllables <= syllables.last)
    .sorted_by(phrase => phrase.syllables)
}

// Returns the line that goes under a wording's numbered line, if there's a range.
pub fn World.length_line(self, words: [Text], syllables: Lengths) -> Text {
  if syllables.first == syllables.last { return "" }
  shortest = (List
      .filled_by(syllables.last - syllables.first + 1, at => syllables.first + at)
      .first_where(length => @fits(words, Lengths { first: length, last: length })))
    else panic("the wording has a length in the range")
  "Syllables: {shortest}\n"
}

// Tries each choice of adjustments on every phrase, and keeps a wording where it first turns up.
pub fn World.wordings(
  self,
  year: Int,
  syllables: Lengths,
  locked: [Text] = [],
) -> List<List<Text>> {
  phrases = @phrases_in(syllables)
  reaching = @choices(locked).flat_map(choice => {
    phrases.filter(phrase => @adjusted(phrase.total, choice) == year)
  })

  Set.of(reaching.map(phrase => phrase.words)).keys()
}

// Returns a year and a length or a range, which some phrase usually reaches.
pub fn World.target(self, is_range: Bool, edit rng: random.Rng) -> (Int, Lengths) {
  phrase = rng.choice(@phrases()) else panic("every slot has a word")
  choice = rng.choice(@choices([])) else panic("a phrase may have no adjustments")
  year = max(1, @adjusted(phrase.total, choice) + Int(rng.chance(0.1)))
  length = max(1, phrase.syllables)
  if not is_range { return (year, Lengths { first: length, last: length }) }
  first = max(1, length - rng.below(4))
  last = if rng.chance(0.2) { 999 } else { max(first + 1, length + rng.below(3)) }
  (year, Lengths { first, last })
}

// Returns a wording with some of its words replaced, at times by one that isn't approved.
pub fn World.draft(self, year: Int, syllables: Lengths, edit rng: random.Rng) -> List<Text> {
  var words = rng.choice(@wordings(year, syllables)) else ["a", "b"]
  for edit word in words {
    if rng.chance(0.5) { word = spellings[rng.below(@extent.spellings)] }
  }

  words
}

// Returns the fewest changes to the draft, and every wording that has that many.
pub fn World.revisions(
  self,
  year: Int,
  syllables: Lengths,
  draft: [Text],
  locked: [Text],
) -> (Int, List<List<Text>>)? {
  var allowed = List<(Int, List<Text>)>()
  for words in @wordings(year, syllables, locked) {
    if words.size != draft.size { continue }
    var replaced = List<Text>()
    for at, word in draft {
      if words[at] != word { replaced.push(word) }
    }

    if not replaced.any(word => locked.has(word)) { allowed.push((replaced.size, words)) }
  }

  fewest = try allowed.map(revision => revision.0).min()
  (fewest, allowed.filter(revision => revision.0 == fewest).map(revision => revision.1))
}

// Returns one way to fill a pattern.
pub fn World.any_phrase(self, edit rng: random.Rng) -> Phrase {
  pattern = @patterns[rng.below(@patterns.size)]
  chosen = pattern.map(slot => {
    rng.choice(@entries.filter(entry => entry.fits(slot))) else panic("every slot has a word")
  })

  Phrase {
    words: chosen.map(entry => entry.spelling),
    total: chosen.sum(entry => @total(entry.spelling)),
    syllables: chosen.sum(entry => entry.syllables),
  }
}

fn World.fits(self, words: [Text], syllables: Lengths) -> Bool {
  @patterns.any(pattern => {
    if pattern.size != words.size { return false }
    var lengths: List<Int> = [0]
    for at, word in words {
      readings = @entries.filter(entry => entry.spelling == word and entry.fits(pattern[at]))
      lengths = Set.of(readings.flat_map(entry => lengths.map(n => n + entry.syllables))).keys()
    }

    lengths.any(length => syllables.first <= length <= syllables.last)
  })
}

// Returns each revision with at most one change, by trying every word in every unlocked place.
pub fn World.near_revisions(
  self,
  year: Int,
  syllables: Lengths,
  draft: [Text],
  locked: [Text],
) -> Set<List<Text>> {
  var found = Set<List<Text>>()
  for at, word in draft {
    for spelling in spellings {
      if locked.has(word) and spelling != word { continue }
      var words = copy draft
      words[at] = spelling
      if words.sum(each_word => @total(each_word)) == year and @fits(words, syllables) {
        found.add(words)
      }
    }
  }

  found
}
