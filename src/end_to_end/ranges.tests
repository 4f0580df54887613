// Each command with a range of lengths.
import server/scenarios { run_command }
import ../main { expect_with_book, printed, stopped, with_book, with_samples }

const varied = """
  [letters]
  a 1
  b 2 dotted
  c 3
  d 10 dotted
  [words]
  ab 2 noun
  c 1 noun
  bb 2 noun
  aaa 3 verb
  ba 1 verb
  d 1 verb
  a 1
  b 1
  [patterns]
  <noun> <verb>
  <noun> a b
  [adjustments]
  subtract a
  subtract cca
  """

test "count takes a range that's wider than the patterns' reach" with scenarios {
  command = "count book --year 6 --syllables 1-999"
  expect_with_book(varied, command, printed("""
    Found 6 phrases for 6 in 1 to 999 syllables, counting all letters.
    """))
}

test "a range may end, or even begin, far beyond the patterns' reach" with scenarios {
  for (range, found) in [
    ("1-1000000", "6 phrases for 6 in 1 to 1,000,000"),
    ("1-9223372036854775807", "6 phrases for 6 in 1 to 9,223,372,036,854,775,807"),
    ("1-100000000000000000000", "6 phrases for 6 in 1 to 100,000,000,000,000,000,000"),
    ("1000-2000", "0 phrases for 6 in 1,000 to 2,000"),
    (
      "10000000000000000000-20000000000000000000",
      "0 phrases for 6 in 10,000,000,000,000,000,000 to 20,000,000,000,000,000,000",
    ),
  ] {
    expect_with_book(
      varied,
      "count book -y 6 -s {range}",
      printed("Found {found} syllables, counting all letters."),
    )
  }
}

test "a range of one length is just that length" with scenarios {
  command = "list book --year 6 --syllables 2-2"
  expect_with_book(varied, command, printed("""
    Found 1 phrase for 6 in 2 syllables, counting all letters.
    Page 1 of 1.

    1. c ba
      c      c 3 = 3
      ba     b 2 + a 1 = 3
      total  3 + 3 = 6
    """))
}

test "list shows the shorter phrases first, each with its length" with scenarios {
  command = "list book --year 6 --syllables 3-4"
  expect_with_book(varied, command, printed("""
    Found 4 phrases for 6 in 3 to 4 syllables, counting all letters.
    Page 1 of 1.

    1. ab ba
      Syllables: 3
      ab     a 1 + b 2 = 3
      ba     b 2 + a 1 = 3
      total  3 + 3 = 6

    2. c a b
      Syllables: 3
      c      c 3 = 3
      a      a 1 = 1
      b      b 2 = 2
      total  3 + 1 + 2 = 6

    3. c aaa
      Syllables: 4
      c      c 3 = 3
      aaa    a 1 + a 1 + a 1 = 3
      total  3 + 3 = 6

    4. ab a b
      Syllables: 4
      ab     a 1 + b 2 = 3
      a      a 1 = 1
      b      b 2 = 2
      total  3 + 1 + 2 = 6
    """))
}

test "better adjustments come before fewer syllables, and pages run straight through"
    with scenarios {
  command = "list book --year 6 --syllables 2-3 --adjust 1 --per-page 3 --page 2"
  expect_with_book(varied, command, printed("""
    Found 6 phrases for 6 in 2 to 3 syllables, counting all letters.
    Exact: 3. Adjusted: 3.
    Page 2 of 2.

    4. bb ba
      Syllables: 3
      Adjustment: subtract a
      bb     b 2 + b 2 = 4
      ba     b 2 + a 1 = 3
      total  4 + 3 = 7
      a      a 1 = 1
      year   7 - 1 = 6

    5. c d
      Syllables: 2
      Adjustment: subtract cca
      c      c 3 = 3
      d      d 10 = 10
      total  3 + 10 = 13
      cca    c 3 + c 3 + a 1 = 7
      year   13 - 7 = 6

    6. ab d
      Syllables: 3
      Adjustment: subtract cca
      ab     a 1 + b 2 = 3
      d      d 10 = 10
      total  3 + 10 = 13
      cca    c 3 + c 3 + a 1 = 7
      year   13 - 7 = 6
    """))
}

// Returns each numbered line with the line under it.
fn measured(arguments: Str) -> List<Text> {
  entries = run_command(arguments).stdout.split_text("\n\n").list()
  entries.filter(entry => entry.contains("Syllables")).map(entry => entry.lines()[..2].join(""))
}

test "a wording with two lengths is shown once, at its shortest in the range" with scenarios {
  words = "a 3 x\na 0 x\na 1 x\nb 2 x\nc 4294967295 x"
  text = "[letters]\na 1\nb 1\nc 1\n[words]\n{words}\n[patterns]\n<x>"
  with_book(text, () => {
    command = each("list book", "revise book aa") + " -y 1"
    expect measured("{command} -s 1-3") == ["1. a  Syllables: 1", "2. b  Syllables: 2"]
    expect measured("{command} -s 2-9999999999")
      == ["1. b  Syllables: 2", "2. a  Syllables: 3", "3. c  Syllables: 4294967295"]
    expect run_command("count book -y 1 -s 1-3").stdout.starts_with("Found 2 phrases")
  })
}

test "a wording with two lengths isn't shown again among the longer phrases" with scenarios {
  words = "ab 1 noun\nab 2 noun\nba 2 noun\nc 1 verb"
  text = "[letters]\na 1\nb 2\nc 3\n[words]\n{words}\n[patterns]\n<noun> <verb>"
  expect_with_book(text, "list book --year 6 --syllables 1-99", printed("""
    Found 2 phrases for 6 in 1 to 99 syllables, counting all letters.
    Page 1 of 1.

    1. ab c
      Syllables: 2
      ab     a 1 + b 2 = 3
      c      c 3 = 3
      total  3 + 3 = 6

    2. ba c
      Syllables: 3
      ba     b 2 + a 1 = 3
      c      c 3 = 3
      total  3 + 3 = 6
    """))
}

test "revisions of different lengths tie" with scenarios {
  command = "revise book bb ba --year 6 --syllables 2-3"
  expect_with_book(varied, command, printed("""
    Draft: bb ba
      bb     b 2 + b 2 = 4
      ba     b 2 + a 1 = 3
      total  4 + 3 = 7
    Its total is 1 over 6.
    It fits a pattern with 3 syllables.

    Found 2 revisions with 1 change for 6 in 2 to 3 syllables, counting all letters.
    Page 1 of 1.

    1. c ba
      Syllables: 2
      Word 1: replace bb with c
      c      c 3 = 3
      ba     b 2 + a 1 = 3
      total  3 + 3 = 6

    2. ab ba
      Syllables: 3
      Word 1: replace bb with ab
      ab     a 1 + b 2 = 3
      ba     b 2 + a 1 = 3
      total  3 + 3 = 6
    """))
}

test "an exact draft whose length is outside the range has to change" with scenarios {
  command = "revise book ab aaa --year 6 --syllables 2-3"
  expect_with_book(varied, command, printed("""
    Draft: ab aaa
      ab     a 1 + b 2 = 3
      aaa    a 1 + a 1 + a 1 = 3
      total  3 + 3 = 6
    Its total is exactly 6.
    It fits a pattern with 5 syllables.

    Found 1 revision with 1 change for 6 in 2 to 3 syllables, counting all letters.
    Page 1 of 1.

    1. ab ba
      Syllables: 3
      Word 2: replace aaa with ba
      ab     a 1 + b 2 = 3
      ba     b 2 + a 1 = 3
      total  3 + 3 = 6
    """))
}

test "an exact draft whose length is in the range needs no change" with scenarios {
  command = "revise book c aaa --year 6 --syllables 3-5"
  expect_with_book(varied, command, printed("""
    Draft: c aaa
      c      c 3 = 3
      aaa    a 1 + a 1 + a 1 = 3
      total  3 + 3 = 6
    Its total is exactly 6.
    It fits a pattern with 4 syllables.

    No change is needed for 6 in 3 to 5 syllables, counting all letters.
    """))
}

// Its kinds keep to a metre, and its patterns share wordings.
const metrical = """
  [letters]
  a 1
  b 2 dotted
  c 3
  [words]
  cc 1 v1
  c 1 v1
  ab 2 n2
  a 2 v2
  aa 2 v2
  cb 2 n2
  bb 2 v2
  bb 1 n1 v1
  ca 1 n1 v1
  [patterns]
  <v2> <v2> <v1> <n2>
  <v2> <v2> <n1> <v2>
  <v2> <v1> <v1> <v2>
  <v1> <v2> <v1> <n1>
  [adjustments]
  subtract c
  """

test "a page of a metrical range runs from the longest exact phrase to the shortest adjusted"
    with scenarios {
  command = "list book --year 12 --syllables 5-7 --adjust 1 --per-page 3 --page 17"
  expect_with_book(metrical, command, printed("""
    Found 95 phrases for 12 in 5 to 7 syllables, counting all letters.
    Exact: 49. Adjusted: 46.
    Page 17 of 32.

    49. bb aa ca aa
      Syllables: 7
      bb     b 2 + b 2 = 4
      aa     a 1 + a 1 = 2
      ca     c 3 + a 1 = 4
      aa     a 1 + a 1 = 2
      total  4 + 2 + 4 + 2 = 12

    50. cc a bb bb
      Syllables: 5
      Adjustment: subtract c
      cc     c 3 + c 3 = 6
      a      a 1 = 1
      bb     b 2 + b 2 = 4
      bb     b 2 + b 2 = 4
      total  6 + 1 + 4 + 4 = 15
      c      c 3 = 3
      year   15 - 3 = 12

    51. cc a bb ca
      Syllables: 5
      Adjustment: subtract c
      cc     c 3 + c 3 = 6
      a      a 1 = 1
      bb     b 2 + b 2 = 4
      ca     c 3 + a 1 = 4
      total  6 + 1 + 4 + 4 = 15
      c      c 3 = 3
      year   15 - 3 = 12
    """))
}

test "a draft with a lock is revised over a metrical range" with scenarios {
  command = "revise book 'bb c bb aa' --lock bb --year 12 --syllables 5-7"
  expect_with_book(metrical, command, printed("""
    Draft: bb c bb aa
      bb     b 2 + b 2 = 4
      c      c 3 = 3
      bb     b 2 + b 2 = 4
      aa     a 1 + a 1 = 2
      total  4 + 3 + 4 + 2 = 13
    Its total is 1 over 12.
    It fits a pattern with 6 syllables.

    Found 2 revisions with 1 change for 12 in 5 to 7 syllables, counting all letters.
    Page 1 of 1.

    1. bb c bb a
      Syllables: 6
      Word 4: replace aa with a
      bb     b 2 + b 2 = 4
      c      c 3 = 3
      bb     b 2 + b 2 = 4
      a      a 1 = 1
      total  4 + 3 + 4 + 1 = 12

    2. bb aa bb aa
      Syllables: 7
      Word 2: replace c with aa
      bb     b 2 + b 2 = 4
      aa     a 1 + a 1 = 2
      bb     b 2 + b 2 = 4
      aa     a 1 + a 1 = 2
      total  4 + 2 + 4 + 2 = 12
    """))
}

test "each message names the range" with scenarios {
  with_samples(() => {
    expect run_command("list book -y 5 -s 1-2")
      == stopped(1, "no phrase totals 5 in 1 to 2 syllables, counting all letters")
    expect run_command("revise book ab ba -y 9 -s 2-3 --lock ab").stderr
      == "chronogram: no changes to the unlocked words reach 9 in 2 to 3 syllables, counting all letters\n"
  })
}

test "8 syllables reach 46 years of the century, and 8 or 9 reach 67" with scenarios {
  with_samples(() => {
    reached = ["8", "8-9"].map(lengths => {
      List.filled_by(100, at => 1400 + at).count(year => {
        run_command("list fountain -y {year} -s {lengths}").exit_code == 0
      })
    })

    expect reached == [46, 67]
  })
}
