// `revise`, at one length and with no locks or adjustments.
import server/scenarios { CommandResult, run_command }
import ../main { expect_with_book, outline_of, printed, stopped, with_samples }
import ./books { short_words }

test "revise shows the draft's arithmetic, and then each revision's" with scenarios {
  with_samples(() => {
    expect run_command("revise book ba bb -y 6 -s 2 -n 1 -p 2") == printed("""
      Draft: ba bb
        ba     b 2 + a 1 = 3
        bb     b 2 + b 2 = 4
        total  3 + 4 = 7
      Its total is 1 over 6.
      It fits a pattern with 2 syllables.

      Found 2 revisions with 1 change for 6 in 2 syllables, counting all letters.
      Page 2 of 2.

      2. ba c
        Word 2: replace bb with c
        ba     b 2 + a 1 = 3
        c      c 3 = 3
        total  3 + 3 = 6
      """)
  })
}

test "revise leaves a correct draft alone" with scenarios {
  with_samples(() => {
    outcome = run_command("revise book ab c -y 2 -s 2 --dotted")
    expect outcome.exit_code == 0 and outcome.stdout.ends_with("""
      Its total is exactly 2.
      It fits a pattern with 2 syllables.

      No change is needed for 2 in 2 syllables, counting dotted letters only.

      """)
  })
}

test "revise says why a draft with the right total still has to change" with scenarios {
  with_samples(() => {
    expect run_command("revise book c ba -y 6 -s 2").stdout.contains("It fits no pattern.")
    expect outline_of("revise book c ba -y 6 -s 2") == ["1. ab ba", "2. ba ba"]
    expect run_command("revise book ab aaa -y 6 -s 2").stdout
      .contains("The word aaa isn't approved")
    expect outline_of("revise book ab aaa -y 6 -s 2") == ["1. ab ba", "2. ab c"]
    too_short = run_command("revise book cab -y 6 -s 2")
    expect too_short.exit_code == 1
    expect too_short.stderr == "chronogram: no pattern has 1 word, as the draft does\n"
  })
}

test "a draft that's longer than every pattern is still added up" with scenarios {
  command = "revise book 'ab ba c' --year 9 --syllables 3"
  expect_with_book(short_words, command, CommandResult {
    ..stopped(1, "no pattern has 3 words, as the draft does"),
    stdout: """
      Draft: ab ba c
        ab     a 1 + b 2 = 3
        ba     b 2 + a 1 = 3
        c      c 3 = 3
        total  3 + 3 + 3 = 9
      Its total is exactly 9.
      It fits no pattern.


      """,
  })
}

test "a draft's missing letter is reported, even if only dotted letters count" with scenarios {
  expect_with_book(
    short_words,
    "revise book 'ab cx' --year 2 --syllables 2 --dotted",
    stopped(2, "the word cx has letters that are missing from the table: x (U+0078)"),
  )
}
