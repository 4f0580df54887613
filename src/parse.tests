import random
import unicode
import ./model { World }
import ./phrase

const sample = """
  # The sections can come in any order.
  [patterns]
  <noun> ba
  [letters]
  a 1
  b ٢ dotted  # in Arabic digits
  U+200C 0

  [words]
  ab 1 noun verb
  ba 2
  ab 2 noun
  """

fn problems(text: Str) -> List<Text> {
  _ = read_workbook(text) catch e {
    return e.problems.map(problem => "{problem.line_number else 0}: {problem.message}")
  }

  []
}

test "reads letters, words and patterns" {
  book = read_workbook(each(sample, "\u{feff}{sample.replace("\n", "\r\n")}"))
  expect book.values.keys() == ['a', 'b', '\u{200c}']
  expect book.values.get('a') == Letter { value: 1, is_dotted: false }
  expect book.values.get('b') == Letter { value: 2, is_dotted: true }
  expect book.words.keys() == ["ab", "ba"]
  expect book.words.get("ab") == [
    Reading { line_number: 10, syllables: 1, kinds: ["noun", "verb"] },
    Reading { line_number: 12, syllables: 2, kinds: ["noun"] },
  ]
  expect book.patterns == [[:any_of_kind("noun"), :fixed_word("ba")]]
}

test "reads adjustments in order, even before the table, and approves none of them" {
  book = read_workbook("[adjustments]\nsubtract bb\nadd ab  # water\nadd bb\n{sample}")
  expect book.adjustments == [
    Adjustment { direction: :subtract, word: "bb" },
    Adjustment { direction: :add, word: "ab" },
    Adjustment { direction: :add, word: "bb" },
  ]
  expect book.words.keys() == ["ab", "ba"]
  expect read_workbook(each(sample, "{sample}\n[adjustments]")).adjustments == []
}

test "the same adjustment twice is a mistake, however it's typed" {
  again = each("add ä", "  add\tä # again", "add a\u{308}\u{200f}")
  expect problems("{sample}\n[letters]\nä 1\n[adjustments]\nadd ä\nsubtract ä\n{again}")
    == ["18: \"add ä\" is already an adjustment"]
}

// Every way that Unicode has to end a line (UAX #14, classes BK, CR, LF and NL).
const line_ends: List<Text> = [
  "\n",
  "\r\n",
  "\r",
  "\u{b}",
  "\u{c}",
  "\u{85}",
  "\u{2028}",
  "\u{2029}",
]

test "however its lines end, a workbook has the same contents and mistakes" (
  extent: model.Extent,
  seed: u64,
) {
  var rng = random.new(seed)
  plain = World(extent, :abjad, edit rng).text()
  var mixed = ""
  for line in plain.lines() {
    mixed.add(line + (if rng.chance(0.3) { " # a comment" } else { "" }))
    mixed.add(try rng.choice(line_ends))
  }

  expect read_workbook(mixed) == read_workbook(plain)
  expect problems("{mixed}<nuon>") == problems("{plain}\n<nuon>")
}

test "a word that was pasted after a line separator isn't lost" {
  book = read_workbook("{sample}\naa 1 noun\u{2028}bb 1 noun")
  expect book.words.keys() == ["ab", "ba", "aa", "bb"]
}

test "reports the missing letters of every word, even one that no pattern uses" {
  expect problems("{sample}\nپaپc 1 noun\na\u{64e}\u{200d} 1") == [
    "13: the word پaپc has letters that are missing from the table: پ (U+067E), c (U+0063)",
    "14: the word a\u{64e}\u{200d} has letters that are missing from the table: ◌\u{64e} (U+064E), U+200D",
  ]
}

table Mistake  | lines: Str               | message: Str {
  heading      | "\n[word]"               | "expected the heading [letters], [words] or [patterns], or the optional [adjustments]"
  no_value     | "[letters]\nc"           | "expected a letter, its value, and \"dotted\" if it has dots"
  misspelled   | "[letters]\nc 3 doted"   | "expected a letter, its value, and \"dotted\" if it has dots"
  two_letters  | "[letters]\nch 3"        | "\"ch\" isn't a single letter"
  control      | "[letters]\nU+001B 3"    | "U+001B is a control character"
  space        | "[letters]\nU+00A0 3"    | "U+00A0 is never part of a word, so it can't add anything"
  repeated     | "[letters]\na 5"         | "a is already in the table"
  negative     | "[letters]\nc -3"        | "a letter's value has to be a whole number from 0 to 4294967295, not \"-3\""
  bare_word    | "[words]\naa"            | "expected a word, its syllables and its kinds"
  no_count     | "[words]\naa noun"       | "a syllable count has to be a whole number from 0 to 4294967295, not \"noun\""
  unknown_kind | "[patterns]\n<nuon>"     | "no approved word is of the kind <nuon>"
  unknown_word | "[patterns]\n<noun> aa"  | "aa isn't an approved word, or a <kind>"
  no_word      | "[adjustments]\nadd"     | "expected \"add\" or \"subtract\", and then one word"
  two_words    | "[adjustments]\nadd a b" | "expected \"add\" or \"subtract\", and then one word"
  other_verb   | "[adjustments]\nAdd a"   | "expected \"add\" or \"subtract\", and then one word"
  no_letter    | "[adjustments]\nadd bz"  | "the word bz has letters that are missing from the table: z (U+007A)"
}

test "each mistake is reported with its line" {
  mistake = each(Mistake.all)
  expect problems("{sample}\n{mistake.lines}") == ["14: {mistake.message}"]
}

type Fate = counted | refused | ignored

// What becomes of a table's entry for the character, when it's then typed in a draft.
fn fate_of_entry(c: Char) -> Fate {
  text = "[letters]\n{script.code(c)} 7\n一 0\n[words]\n一 1\n[patterns]\n一"
  book = read_workbook(text) catch _ { return :refused }
  draft = read_draft(book, "一 {c}", []) catch _ { return :ignored }
  worked = phrase.work_out(draft.words, book.values, :every_letter)
  if worked.total == 7 { :counted } else { :ignored }
}

test "no entry of the table is accepted and then ignored, and no ordinary letter is refused" {
  var wrong = List<Text>()
  for code in 0..=0x10ffff {
    c = Char.of(u32(code)) else continue
    if c == '一' or unicode.category(c) is :unassigned | :private_use { continue }
    fate = fate_of_entry(c)
    is_ordinary = unicode.is_letter(c) and unicode.nfc("{c}") == "{c}"
    if fate is :ignored or (is_ordinary and fate is :refused) { wrong.push(script.code(c)) }
  }

  expect wrong == []
}

// Words are read in NFC, where U+FB31 is bet and dagesh, and U+1F71 is U+03AC.
test "a letter that's given by its code isn't ignored" {
  hebrew = "[letters]\nU+05D1 2\nU+05BC 0\nU+FB31 2 dotted\n[words]\n\u{fb31} 1 x\n[patterns]\n<x>"
  expect problems(hebrew)
    == ["4: U+FB31 is read as \u{5d1} (U+05D1) and ◌\u{5bc} (U+05BC), so list those in its place"]

  greek = read_workbook("[letters]\nU+1F71 1\n[words]\n\u{1f71} 1 x\n[patterns]\n<x>")
  expect greek.values.keys() == ['\u{3ac}']
}

expect problems("{sample}\n[letters]\nU+0020 0") == []

expect problems("{sample}\n[letters]\nU+03AC 1\nU+1F71 2")
  == ["15: \u{3ac} is already in the table"]

expect problems("a 1")
  == ["1: expected the heading [letters], [words] or [patterns], or the optional [adjustments]"]

expect problems("") == ["0: there's no pattern under [patterns]"]

test "damaged text is read or refused, without a panic" (position: u8, inserted: Text) {
  chars = sample.char_list().map(c => "{c}")
  at = Int(position) % chars.size
  _ = problems(chars[..at].join("") + inserted + chars[at + 1..].join(""))
}
