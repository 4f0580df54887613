// Reading a workbook: its missing letters, and the warnings about its unused words.
import server/scenarios { CommandResult, run_command }
import ../main { expect_with_book, printed, stopped, with_book, with_files }
import ./books { adjustable, book, fountain }

test "sections in any order, CR LF, Arabic digits and two ways to type a word are read"
    with scenarios {
  lines: List<Text> = [
    "[patterns]",
    "<su>",
    "[words]",
    "آب ١ su # water",
    "\u{200f}ا\u{653}ب 1 su",
    "[letters]",
    "آ ١",
    "ب ۲ dotted",
  ]

  command = "list book --year 3 --syllables 1"
  expect_with_book(lines.map(line => "{line}\r\n").join(""), command, printed("""
    Found 1 phrase for 3 in 1 syllable, counting all letters.
    Page 1 of 1.

    1. آب
      آب     آ 1 + ب 2 = 3
      total  3 = 3
    """))
}

// The word yaz has no kind, but a workbook that's refused gets no warnings.
test "missing letters are all reported, and nothing is counted" with scenarios {
  with_files([("gaps", "{book}\n[words]\nax 1 noun\nyaz 1")], () => {
    expect run_command("count gaps -y 6 -s 2 {each("", "--dotted")}") == stopped(2, """
      gaps:15: the word ax has letters that are missing from the table: x (U+0078)
      chronogram: gaps:16: the word yaz has letters that are missing from the table: y (U+0079), z (U+007A)
      """)
  })
}

test "an adjustment's missing letter is reported, even without --adjust" with scenarios {
  expect_with_book(
    "{adjustable}\nadd bz",
    "count book --year 6 --syllables 2",
    stopped(2, "book:24: the word bz has letters that are missing from the table: z (U+007A)"),
  )
}

test "a mistyped kind is warned of" with scenarios {
  mistyped = fountain.replace("كوثر 2 gift", "كوثر 2 gfit")
  with_files([("fountain", fountain), ("mistyped", mistyped)], () => {
    expect run_command("count fountain -y 1442 -s 9")
      == printed("Found 3 phrases for 1442 in 9 syllables, counting all letters.")
    expect run_command("count mistyped -y 1442 -s 9") == CommandResult {
      stdout: "Found 1 phrase for 1442 in 9 syllables, counting all letters.\n",
      stderr: "chronogram: mistyped:61: warning: no pattern uses the kind gfit\n",
    }
  })
}

// To follow `book`, from line 15. The pattern `ab <verb>` can use the reading of ab.
const spare_words = """
  cc 9 zeal noun art zeal
  ab 2
  aa 1
  cab 3
  ba 2 art ab
  aa 2
  bc 1
  bc 2 <noun>
  """

test "warnings follow the lines and their kinds, and change nothing else" with scenarios {
  with_files([("book", book), ("spare", "{book}\n[words]\n{spare_words}")], () => {
    command =
      each("count FILE", "list FILE", "list FILE -p 9", "revise FILE ab cx") + " -y 4 -s 2 -d"
    plain = run_command(command.replace("FILE", "book"))
    warned = run_command(command.replace("FILE", "spare"))
    expect warned == CommandResult {
      ..plain,
      stderr: """
        chronogram: spare:15: warning: no pattern uses the kind zeal
        chronogram: spare:15: warning: no pattern uses the kind art
        chronogram: spare:17: warning: no pattern can use the word aa
        chronogram: spare:18: warning: this reading of cab has no kind
        chronogram: spare:19: warning: no pattern uses the kind ab
        chronogram: spare:20: warning: no pattern can use the word aa
        chronogram: spare:21: warning: this reading of bc has no kind
        chronogram: spare:22: warning: no pattern uses the kind <noun>
        {plain.stderr}
        """,
    }
  })
}

// Runs a command on a workbook that has this line among its words.
fn expect_with_word(line: Str, command: Str, expected: CommandResult) {
  letters = "[letters]\na 1\nb 2 dotted\nc 3"
  text = "{letters}\n[words]\nab 1 noun\n{line}\nba 1 verb\n[patterns]\n<noun> <verb>\n"
  expect_with_book(text, command, expected)
}

fn warning_line(message: Str) -> Text { "chronogram: book:7: warning: {message}\n" }

test "a count goes on after a warning" with scenarios {
  expect_with_word("c 1 nuon", "count book -y 6 -s 2", CommandResult {
    ..printed("Found 1 phrase for 6 in 2 syllables, counting all letters."),
    stderr: warning_line("no pattern uses the kind nuon"),
  })
}

test "a list goes on after a warning" with scenarios {
  listed = printed("""
    Found 1 phrase for 6 in 2 syllables, counting all letters.
    Page 1 of 1.

    1. ab ba
      ab     a 1 + b 2 = 3
      ba     b 2 + a 1 = 3
      total  3 + 3 = 6
    """)

  stderr = warning_line("no pattern can use the word cab")
  expect_with_word("cab 2", "list book -y 6 -s 2", CommandResult { ..listed, stderr })
}

test "a warning can explain why there's no phrase" with scenarios {
  refused = stopped(1, "no phrase totals 6 in 3 syllables, counting all letters")
  stderr = warning_line("this reading of ab has no kind") + refused.stderr
  expect_with_word("ab 2", "list book -y 6 -s 3", CommandResult { ..refused, stderr })
}

test "a small search fits in 100 MB" with scenarios {
  expect_with_word(
    "cc 1 noun",
    "count book -y 9 -s 2 --memory 100",
    printed("Found 1 phrase for 9 in 2 syllables, counting all letters."),
  )
}
