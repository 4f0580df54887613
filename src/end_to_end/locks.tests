// A locked word is neither changed nor subtracted.
import server/scenarios { run_command }
import ../main { expect_with_book, outline_of, printed, stopped, with_book, with_samples }
import ./books { adjustable, fountain, unadjusted }

test "revise keeps a locked word" with scenarios {
  with_samples(() => {
    expect outline_of("revise book ab ba -y 9 -s 3") == ["1. cab ba"]
    expect outline_of("revise book ab ba -y 9 -s 3 --lock ba") == ["1. cab ba"]
    refused = run_command("revise book ab ba -y 9 -s 3 --lock ab")
    expect refused.exit_code == 1 and refused.stdout.contains("Its total is 3 short of 9.")
    expect refused.stderr
      == "chronogram: no changes to the unlocked words reach 9 in 3 syllables, counting all letters\n"
  })
}

test "revise refuses a missing letter, a lock that it can't keep and an empty draft"
    with scenarios {
  with_samples(() => {
    expect run_command("revise book ab cx -y 6 -s 2")
      == stopped(2, "the word cx has letters that are missing from the table: x (U+0078)")
    expect run_command("revise book ab c -y 6 -s 2 --lock ba")
      == stopped(2, "the locked word ba isn't in the draft")
    expect run_command("revise book ab cc -y 6 -s 2 --lock cc")
      == stopped(2, "the locked word cc isn't approved, so add it under [words]")
    expect run_command("revise book -y 6 -s 2") == stopped(2, "the draft has no words")
  })
}

test "revise refuses an empty lock, even beside a good one" with scenarios {
  with_samples(() => {
    locks = each(
      "--lock=",
      "--lock ''",
      "--lock=\u{200f}",
      "--lock ba --lock=\u{a0}",
      "--lock ba --lock ' \u{200f}'",
      "--lock= --lock= -l ba",
    )

    expect run_command("revise book ab ba -y 9 -s 3 {locks}") == stopped(2, "a --lock is empty")
  })
}

test "a locked word isn't subtracted" with scenarios {
  expect_with_book(
    adjustable,
    "revise book ab d --year 10 --syllables 2 --adjust 1 --lock ab",
    printed("""
      Draft: ab d
        ab     a 1 + b 2 = 3
        d      d 10 = 10
        total  3 + 10 = 13
      Its total is 3 over 10.
      It fits a pattern with 2 syllables.

      Found 1 revision with 0 changes for 10 in 2 syllables, counting all letters.
      Exact: 0. Adjusted: 1.
      Page 1 of 1.

      1. ab d
        Adjustment: subtract c
        ab     a 1 + b 2 = 3
        d      d 10 = 10
        total  3 + 10 = 13
        c      c 3 = 3
        year   13 - 3 = 10
      """),
  )
}

test "a locked word's subtract line is passed over, even if it's the only line" with scenarios {
  text = "{unadjusted}\n[adjustments]\nsubtract ab"
  with_book(text, () => {
    expect outline_of("revise book ab d -y 10 -s 2 --adjust 2")
      == ["Exact: 0. Adjusted: 1.", "1. ab d"]
    expect run_command("revise book ab d -y 10 -s 2 --adjust 2 --lock ab").exit_code == 1
    expect outline_of("revise book ab d -y 6 -s 2 --adjust 2 --lock ab")
      == ["Exact: 1. Adjusted: 0.", "1. ab ba"]
  })
}

test "a locked name isn't subtracted under a vowel mark" with scenarios {
  text = "{fountain}\n[letters]\nU+064E 0\n[adjustments]\nsubtract ا\u{64e}حمد"
  command = "revise book 'احمد آقتدی شیرین نور' --lock احمد -y 1341 -s 8 --adjust 1 --per-page 1"
  expect_with_book(text, command, printed("""
    Draft: احمد آقتدی شیرین نور
      احمد   ا 1 + ح 8 + م 40 + د 4 = 53
      آقتدی  آ 1 + ق 100 + ت 400 + د 4 + ی 10 = 515
      شیرین  ش 300 + ی 10 + ر 200 + ی 10 + ن 50 = 570
      نور    ن 50 + و 6 + ر 200 = 256
      total  53 + 515 + 570 + 256 = 1394
    Its total is 53 over 1341.
    It fits a pattern with 8 syllables.

    Found 1 revision with 3 changes for 1341 in 8 syllables, counting all letters.
    Exact: 0. Adjusted: 1.
    Page 1 of 1.

    1. احمد ویردی روان كوثر
      Word 2: replace آقتدی with ویردی
      Word 3: replace شیرین with روان
      Word 4: replace نور with كوثر
      Adjustment: add دعا
      احمد   ا 1 + ح 8 + م 40 + د 4 = 53
      ویردی  و 6 + ی 10 + ر 200 + د 4 + ی 10 = 230
      روان   ر 200 + و 6 + ا 1 + ن 50 = 257
      كوثر   ك 20 + و 6 + ث 500 + ر 200 = 726
      total  53 + 230 + 257 + 726 = 1266
      دعا    د 4 + ع 70 + ا 1 = 75
      year   1266 + 75 = 1341
    """))
}

// A is worth the same as a, and o is worth nothing.
const lookalikes = """
  [letters]
  a 1
  A 1
  b 2 dotted
  c 3 dotted
  o 0
  [words]
  ab 1 noun
  cc 1 verb
  c 1 verb
  [patterns]
  <noun> <verb>
  [adjustments]
  """

// Expects "ab cc", with ab locked, to need no change but this adjustment.
fn expect_adjustment(lines: Str, options: Str, expected: Str) {
  with_book("{lookalikes}\n{lines}", () => {
    outcome = run_command("revise book 'ab cc' --lock ab -s 2 --adjust 1 {options}")
    expect outcome.exit_code == 0 and outcome.stdout.contains("Found 1 revision with 0 changes")
    expect outcome.stdout.contains("\n1. ab cc\n  Adjustment: {expected}\n")
  })
}

test "a lock spares the words with its letter values, in their order and zeros aside"
    with scenarios {
  expect_adjustment("subtract Ab\nsubtract aob\nsubtract ba", "-y 6", "subtract ba")
}

test "a lock goes by the table's values, even with --dotted" with scenarios {
  expect_adjustment("subtract Aob\nsubtract b", "-y 6 --dotted", "subtract b")
}

test "a word with a locked word's letter values may be added" with scenarios {
  expect_adjustment("add Ab", "-y 12", "add Ab")
}
