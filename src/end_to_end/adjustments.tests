// Each command with --adjust. What a lock does to it is in locks.tests.
import server/scenarios { run_command }
import ../main { expect_with_book, printed, with_book, with_samples }
import ./books { adjustable, fountain, unadjusted }

test "count says how many phrases are exact and how many are adjusted" with scenarios {
  expect_with_book(adjustable, "count book --year 6 --syllables 2 --adjust 1", printed("""
    Found 4 phrases for 6 in 2 syllables, counting all letters.
    Exact: 1. Adjusted: 3.
    """))
}

test "list shows each wording once, with its best adjustments" with scenarios {
  expect_with_book(adjustable, "list book --year 6 --syllables 2 --adjust 2", printed("""
    Found 5 phrases for 6 in 2 syllables, counting all letters.
    Exact: 1. Adjusted: 4.
    Page 1 of 1.

    1. ab ba
      ab     a 1 + b 2 = 3
      ba     b 2 + a 1 = 3
      total  3 + 3 = 6

    2. cc d
      Adjustment: subtract d
      cc     c 3 + c 3 = 6
      d      d 10 = 10
      total  6 + 10 = 16
      d      d 10 = 10
      year   16 - 10 = 6

    3. cc ba
      Adjustment: subtract ab
      cc     c 3 + c 3 = 6
      ba     b 2 + a 1 = 3
      total  6 + 3 = 9
      ab     a 1 + b 2 = 3
      year   9 - 3 = 6

    4. a ba
      Adjustment: add b
      a      a 1 = 1
      ba     b 2 + a 1 = 3
      total  1 + 3 = 4
      b      b 2 = 2
      year   4 + 2 = 6

    5. ab d
      Adjustment: subtract d
      Adjustment: add c
      ab     a 1 + b 2 = 3
      d      d 10 = 10
      total  3 + 10 = 13
      d      d 10 = 10
      c      c 3 = 3
      year   13 - 10 + 3 = 6
    """))
}

test "--dotted applies to an adjustment, and a phrase may total 0" with scenarios {
  text = """
    [letters]
    a 1
    b 2 dotted
    c 3
    d 10 dotted
    o 0
    [words]
    ac 1 noun
    ab 1 noun
    db 1 noun
    [patterns]
    <noun>
    [adjustments]
    add ca
    subtract da
    add cb
    """

  command = "list book --year 2 --syllables 1 --dotted --adjust 1 --per-page 2 --page 2"
  expect_with_book(text, command, printed("""
    Found 3 phrases for 2 in 1 syllable, counting dotted letters only.
    Exact: 1. Adjusted: 2.
    Page 2 of 2.

    3. ac
      Adjustment: add cb
      ac     a 0 + c 0 = 0
      total  0 = 0
      cb     c 0 + b 2 = 2
      year   0 + 2 = 2
    """))
}

test "an adjustment's word widens the columns of its own phrase" with scenarios {
  text = "{unadjusted}\n[adjustments]\nsubtract oooooa"
  expect_with_book(text, "list book -y 3 -s 2 --adjust 1", printed("""
    Found 1 phrase for 3 in 2 syllables, counting all letters.
    Exact: 0. Adjusted: 1.
    Page 1 of 1.

    1. a ba
      Adjustment: subtract oooooa
      a       a 1 = 1
      ba      b 2 + a 1 = 3
      total   1 + 3 = 4
      oooooa  o 0 + o 0 + o 0 + o 0 + o 0 + a 1 = 1
      year    4 - 1 = 3
    """))
}

test "nothing reaches the largest year, though a word is subtracted" with scenarios {
  expect_with_book(adjustable, "count book -y 9223372036854775807 -s 2 --adjust 2", printed("""
    Found 0 phrases for 9223372036854775807 in 2 syllables, counting all letters.
    Exact: 0. Adjusted: 0.
    """))
}

test "a draft that only needs adjusting is a revision with no changes" with scenarios {
  command = "revise book احمد آقتدی شیرین نور --year 1448 --syllables 8 --adjust 1 --lock احمد"
  expect_with_book(fountain, command, printed("""
    Draft: احمد آقتدی شیرین نور
      احمد   ا 1 + ح 8 + م 40 + د 4 = 53
      آقتدی  آ 1 + ق 100 + ت 400 + د 4 + ی 10 = 515
      شیرین  ش 300 + ی 10 + ر 200 + ی 10 + ن 50 = 570
      نور    ن 50 + و 6 + ر 200 = 256
      total  53 + 515 + 570 + 256 = 1394
    Its total is 54 short of 1448.
    It fits a pattern with 8 syllables.

    Found 1 revision with 0 changes for 1448 in 8 syllables, counting all letters.
    Exact: 0. Adjusted: 1.
    Page 1 of 1.

    1. احمد آقتدی شیرین نور
      Adjustment: add جان
      احمد   ا 1 + ح 8 + م 40 + د 4 = 53
      آقتدی  آ 1 + ق 100 + ت 400 + د 4 + ی 10 = 515
      شیرین  ش 300 + ی 10 + ر 200 + ی 10 + ن 50 = 570
      نور    ن 50 + و 6 + ر 200 = 256
      total  53 + 515 + 570 + 256 = 1394
      جان    ج 3 + ا 1 + ن 50 = 54
      year   1394 + 54 = 1448
    """))
}

test "exact and adjusted revisions tie" with scenarios {
  expect_with_book(adjustable, "revise book ab d --year 6 --syllables 2 --adjust 1", printed("""
    Draft: ab d
      ab     a 1 + b 2 = 3
      d      d 10 = 10
      total  3 + 10 = 13
    Its total is 7 over 6.
    It fits a pattern with 2 syllables.

    Found 2 revisions with 1 change for 6 in 2 syllables, counting all letters.
    Exact: 1. Adjusted: 1.
    Page 1 of 1.

    1. ab ba
      Word 2: replace d with ba
      ab     a 1 + b 2 = 3
      ba     b 2 + a 1 = 3
      total  3 + 3 = 6

    2. cc d
      Word 1: replace ab with cc
      Adjustment: subtract d
      cc     c 3 + c 3 = 6
      d      d 10 = 10
      total  6 + 10 = 16
      d      d 10 = 10
      year   16 - 10 = 6
    """))
}

test "adjustments bring 74 years within reach of 8 syllables that name Ahmed" with scenarios {
  with_samples(() => {
    reached = ["", "--adjust 2"].map(option => {
      List.filled_by(100, at => 1400 + at).count(year => {
        run_command("list fountain -y {year} -s 8 -n 9999 {option}").stdout.contains("\n  احمد ")
      })
    })

    expect reached == [0, 74]
  })
}
