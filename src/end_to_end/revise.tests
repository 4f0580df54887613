// `revise`, at one length and with no locks or adjustments.
import server/scenarios { run_command }
import ../main { outline_of, printed, with_samples }

test "revise shows the draft's arithmetic, and then each revision's" with scenarios {
  with_samples(() => {
    expect run_command("revise book ba bb -y 6 -s 2 -n 1 -p 2") == printed("""
      Draft: ba bb
        ba     b 2 + a 1 = 3
        bb     b 2 + b 2 = 4
        total  3 + 4 = 7
      Its total is 1 over 6.
      It fits a pattern with 2 syllables.

      Found 2 revisions with 1 change for 6 in 2 syllables, counting all letters.
      Page 2 of 2.

      2. ba c
        Word 2: replace bb with c
        ba     b 2 + a 1 = 3
        c      c 3 = 3
        total  3 + 3 = 6
      """)
  })
}

test "revise leaves a correct draft alone" with scenarios {
  with_samples(() => {
    outcome = run_command("revise book ab c -y 2 -s 2 --dotted")
    expect outcome.exit_code == 0 and outcome.stdout.ends_with("""
      Its total is exactly 2.
      It fits a pattern with 2 syllables.

      No change is needed for 2 in 2 syllables, counting dotted letters only.

      """)
  })
}

test "revise says why a draft with the right total still has to change" with scenarios {
  with_samples(() => {
    expect run_command("revise book c ba -y 6 -s 2").stdout.contains("It fits no pattern.")
    expect outline_of("revise book c ba -y 6 -s 2") == ["1. ab ba", "2. ba ba"]
    expect run_command("revise book ab aaa -y 6 -s 2").stdout
      .contains("The word aaa isn't approved")
    expect outline_of("revise book ab aaa -y 6 -s 2") == ["1. ab ba", "2. ab c"]
    too_short = run_command("revise book cab -y 6 -s 2")
    expect too_short.exit_code == 1
    expect too_short.stderr == "chronogram: no pattern has 1 word, as the draft does\n"
  })
}
