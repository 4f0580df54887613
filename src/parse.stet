// Reads a workbook and a draft from their text. README.md describes the format.
import ./draft { Draft }
import ./letters { Letter }
import ./script
import ./workbook { Adjustment, Direction, Pattern, Reading, Slot, Workbook }

pub data Problem { line_number: Int?, message: Text }
pub data InvalidWorkbook { problems: List<Problem> }
pub data InvalidDraft { messages: List<Text> }

type Section = letters | words | patterns | adjustments

type Line { number: Int, section: Section, fields: List<Text> }
  claim not @fields.is_empty()

// What has been read so far. It only becomes a Workbook if no line had a problem.
type Contents {
  values: letters.Table,
  words: workbook.Words,
  patterns: List<Pattern>,
  adjustments: Set<Adjustment>,
}

type InvalidLine { message: Text }

spec fn Contents.has_readings(self) -> Bool {
  every _, readings in @words { not readings.is_empty() }
}

spec fn Contents.has_every_letter(self) -> Bool {
  every word, _ in @words { letters.can_spell(word, @values) }
}

spec fn Contents.can_fill_patterns(self) -> Bool {
  every pattern in @patterns { workbook.is_fillable(pattern, @words) }
}

spec fn Contents.can_spell_adjustments(self) -> Bool {
  every adjustment in @adjustments { letters.can_spell(adjustment.word, @values) }
}

fn invalid(take message: Text) -> InvalidLine { InvalidLine { message } }

// Returns the lines that are under a heading, without their comments.
fn split_lines(text: Str, edit problems: List<Problem>) -> List<Line> {
  var lines = List<Line>(), current: Section? = none
  for index, line in script.lines(text) {
    number = index + 1
    fields = script.words(line.cut('#').0)
    first = fields.first() else continue
    if Section.all.first_where(section => fields == ["[{section.name}]"]) is some(heading) {
      current = heading
    } else if current is some(section) and not (first.starts_with("[") and first.ends_with("]")) {
      lines.push(Line { number, section, fields })
    } else {
      message =
        "expected the heading [letters], [words] or [patterns], or the optional [adjustments]"
      problems.push(Problem { line_number: number, message })
    }
  }

  lines
}

fn read_number(text: Str, what: Str) -> u32 {
  script.number(text)
    else fail invalid("{what} has to be a whole number from 0 to {u32.max_value()}, not \"{text}\"")
}

fn add_letter(edit book: Contents, fields: [Text]) {
  claim if (old book).has_every_letter() { book.has_every_letter() }
  claim if (old book).can_spell_adjustments() { book.can_spell_adjustments() }

  is_dotted = fields is [_, _, "dotted"]
  if fields.size != 2 and not is_dotted {
    fail invalid("expected a letter, its value, and \"dotted\" if it has dots")
  }

  listed = script.letter(fields[0]) else fail invalid("\"{fields[0]}\" isn't a single letter")
  if listed.is_unsafe_to_print() { fail invalid("{script.code(listed)} is a control character") }
  value = read_number(fields[1], "a letter's value")

  // An entry is only ever looked up in the form that a word has it, which a code needn't be in.
  letter = match script.words("{listed}").join("").char_list() {
    [standard] => standard
    [] if value == 0 => return
    [] => fail invalid("{script.code(listed)} is never part of a word, so it can't add anything")
    parts => {
      names = parts.map(part => script.name(part)).join(" and ")
      fail invalid("{script.code(listed)} is read as {names}, so list those in its place")
    }
  }

  if book.values.has(letter) {
    fail invalid("{script.label(letter)} is already in the table")
  }

  book.values[letter] = Letter { value, is_dotted }
}

// Says which letters of `word` the table lacks.
fn missing_letters_message(word: Str, missing: letters.MissingLetters) -> Text {
  names = missing.letters.map(c => script.name(c))
  "the word {word} has letters that are missing from the table: {names.join(", ")}"
}

fn add_word(edit book: Contents, line_number: Int, fields: [Text]) {
  claim if succeeds and (old book).has_every_letter() { book.has_every_letter() }
  claim if (old book).has_readings() { book.has_readings() }
  claim if (old book).can_fill_patterns() { book.can_fill_patterns() }

  [spelling, count, ..] = fields else fail invalid("expected a word, its syllables and its kinds")
  syllables = read_number(count, "a syllable count")
  reading = Reading { line_number, syllables, kinds: copy fields[2..] }

  // This comes first, so that a missing letter isn't reported again as a pattern's unknown word.
  book.words.get_or_insert(spelling, []).push(reading)
  _ = letters.add_up(spelling, book.values, :every_letter) catch missing {
    fail invalid(missing_letters_message(spelling, missing))
  }
}

fn read_slot(book: Contents, field: Str) -> Slot {
  proved require book.has_readings()
  claim if succeeds { result.takes_any(book.words) }

  if field.strip_prefix("<")?.strip_suffix(">") is some(kind) {
    is_known = book.words.any((_, readings) => readings.any(reading => reading.kinds.has(kind)))
    if not is_known { fail invalid("no approved word is of the kind <{kind}>") }
    return :any_of_kind(kind)
  }

  if not book.words.has(field) { fail invalid("{field} isn't an approved word, or a <kind>") }
  :fixed_word(field)
}

fn add_pattern(edit book: Contents, fields: [Text]) {
  proved require book.has_readings() and not fields.is_empty()
  claim if (old book).can_fill_patterns() { book.can_fill_patterns() }

  var pattern: Pattern = []
  for field in fields { pattern.push(read_slot(book, field)) }
  book.patterns.push(pattern)
}

fn add_adjustment(edit book: Contents, fields: [Text]) {
  claim if (old book).can_spell_adjustments() { book.can_spell_adjustments() }

  expected = "expected \"add\" or \"subtract\", and then one word"
  [verb, word] = fields else fail invalid(expected)
  direction = Direction.from_name(verb) else fail invalid(expected)
  _ = letters.add_up(word, book.values, :every_letter) catch missing {
    fail invalid(missing_letters_message(word, missing))
  }

  if not book.adjustments.add(Adjustment { direction, word }) {
    fail invalid("\"{verb} {word}\" is already an adjustment")
  }
}

// Fails with every line that has a problem, so that they can all be mended at once.
pub fn read_workbook(text: Str) -> Workbook {
  var book = Contents { values: Map(), words: Map(), patterns: [], adjustments: Set() }
  var problems = List<Problem>()
  lines = split_lines(text, edit problems)

  // Words need the table and patterns need the words, in whatever order the file has them.
  for line in lines.sorted_by(line => Int(line.section)) {
    // A line with a missing letter still adds its word, but it also adds a problem.
    invariant book.has_readings() and book.can_fill_patterns()
    invariant if problems.is_empty() { book.has_every_letter() }
    invariant book.can_spell_adjustments()

    match line.section {
      :letters => add_letter(edit book, line.fields)
      :words => add_word(edit book, line.number, line.fields)
      :patterns => add_pattern(edit book, line.fields)
      :adjustments => add_adjustment(edit book, line.fields)
    } catch e {
      problems.push(Problem { line_number: line.number, message: e.message })
    }
  }

  if problems.is_empty() and book.patterns.is_empty() {
    problems.push(Problem { line_number: none, message: "there's no pattern under [patterns]" })
  }

  if problems.is_empty() {
    return Workbook(book.values, book.words, book.patterns, book.adjustments.keys())
  }

  fail InvalidWorkbook { problems: problems.sorted_by(problem => problem.line_number else 0) }
}

// A word that isn't approved may be in a draft, as one that has to change, unless it's locked.
pub fn read_draft(book: Workbook, text: Str, locks: [Text]) -> Draft {
  // Each lock that's accepted locks a word of the draft.
  claim if succeeds {
    every lock in locks {
      any word in script.words(lock) { result.words.has(word) and result.locked.has(word) }
    }
  }

  claim if succeeds {
    result.words == script.words(text)
      and result.locked == locks.flat_map(lock => script.words(lock))
  }

  claim if succeeds { result.is_spelled_by(book.values) }
  claim succeeds
    == (not script.words(text).is_empty()
      and (every word in script.words(text) { letters.can_spell(word, book.values) })
      and (every lock in locks { not script.words(lock).is_empty() })
      and every word in locks.flat_map(lock => script.words(lock)) {
        script.words(text).has(word) and book.words.has(word)
      })

  words = script.words(text)
  locked = locks.flat_map(lock => script.words(lock))
  var messages = List<Text>()
  if words.is_empty() { messages.push("the draft has no words") }
  for word in words {
    _ = letters.add_up(word, book.values, :every_letter) catch missing {
      messages.push_unique(missing_letters_message(word, missing))
    }
  }

  if locks.any(lock => script.words(lock).is_empty()) { messages.push("a --lock is empty") }

  spec earlier = messages
  for at, word in locked {
    invariant messages.is_empty()
      == (earlier.is_empty()
        and every done in locked[..at] { words.has(done) and book.words.has(done) })

    if not words.has(word) {
      messages.push_unique("the locked word {word} isn't in the draft")
    } else if not book.words.has(word) {
      messages.push_unique("the locked word {word} isn't approved, so add it under [words]")
    }
  }

  if not messages.is_empty() { fail InvalidDraft { messages } }
  Draft { words, locked }
}
