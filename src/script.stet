// Reads and shows text that was typed in any script.
import unicode

// Editors add these to lines that mix right-to-left and left-to-right text.
fn is_direction_mark(c: Char) -> Bool {
  c is '\u{061c}' | '\u{200e}' | '\u{200f}' | '\u{202a}'..='\u{202e}' | '\u{2066}'..='\u{2069}'
    | '\u{feff}'
}

// Splits text wherever an editor may show a new line. Text that's pasted from a word processor can
// have any of these line ends.
pub fn lines(text: Str) -> List<Str> {
  text.lines().flat_map(line => {
    unicode.split_where(
      line,
      c => c is '\r' | '\u{b}' | '\u{c}' | '\u{85}' | '\u{2028}' | '\u{2029}',
    )
  })
}

// Splits text at its spaces. Each word comes in one standard form, so that the ways of typing a
// letter such as آ or ü all give the same word.
pub fn words(text: Str) -> List<Text> {
  var visible = ""
  for c in text.chars {
    if not is_direction_mark(c) { visible.push_char(c) }
  }

  standard = unicode.nfc(visible)
  unicode.words(standard).map(word => "{word}")
}

// Reads a number in any script's decimal digits, such as 400 or ٤٠٠.
pub fn number(text: Str) -> u32? {
  var digits = ""
  for c in text.chars { digits.add_int(try unicode.digit_value(c)) }
  u32.of(try digits.to_int())
}

// Reads one character, which may be given by its code, as in U+200C.
pub fn letter(text: Str) -> Char? {
  if text.char_list() is [c] { return c }
  code = try (try text.strip_prefix("U+")).parse_digits(16)
  Char.of(try u32.of(code))
}

pub fn code(c: Char) -> Text { "U+{Int(c).hex(4).upper_ascii()}" }

// Shows a character so that it can be seen on its own.
pub fn label(c: Char) -> Text {
  if unicode.is_default_ignorable(c) or not unicode.is_printable(c) { return code(c) }
  if unicode.category(c) is :nonspacing_mark | :spacing_mark | :enclosing_mark {
    "◌{c}"
  } else {
    "{c}"
  }
}

// Names a character in a message. Its code tells it from others that look the same, as ك and ک do.
pub fn name(c: Char) -> Text {
  if label(c) == code(c) { code(c) } else { "{label(c)} ({code(c)})" }
}

expect words(" gu\u{308}l\u{a0}\u{200f}ا\u{653}ب\t") == ["gül", "آب"]
expect words("خانه\u{200c}ده") == ["خانه\u{200c}ده"]
expect number(each("400", "٤٠٠", "۴۰۰")) == 400
expect number(each("", "-1", "+1", "1.5", "4294967296", "99999999999999999999")) is none
expect letter("ب") == 'ب' and letter("U+200C") == '\u{200c}'
expect letter(each("", "ab", "U+", "U+D800", "U+110000")) is none
expect label('ب') == "ب" and label('\u{64e}') == "◌\u{64e}"
expect label('\u{200c}') == "U+200C" and label('\u{1b}') == "U+001B"
expect name('ب') == "ب (U+0628)" and name('\u{200c}') == "U+200C"
