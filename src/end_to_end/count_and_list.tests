// `count` and `list`, at one length and with no adjustments.
import server/scenarios { CommandResult, run_command }
import ../main { expect_with_book, outline_of, printed, stopped, with_samples }

test "count" with scenarios {
  with_samples(() => {
    expect run_command("count book --year 6 --syllables 2")
      == printed("Found 4 phrases for 6 in 2 syllables, counting all letters.")
    expect run_command("count book -y 6 -s 3 --dotted")
      == printed("Found 1 phrase for 6 in 3 syllables, counting dotted letters only.")
    expect run_command("count book -y 6 -s 1")
      == printed("Found 0 phrases for 6 in 1 syllable, counting all letters.")
  })
}

test "a count is exact beyond 128 bits" with scenarios {
  text = "[letters]\na 1\nb 1\n[words]\na 1 x\nb 1 x\n[patterns]\n{"<x> ".repeat(130)}"
  expect_with_book(text, "count book --year 130 --syllables 130", printed("""
    Found 1361129467683753853853498429727072845824 phrases for 130 in 130 syllables, counting all letters.
    """))
}

test "list shows a page, with each phrase's arithmetic" with scenarios {
  with_samples(() => {
    expect run_command("list book -y 6 -s 2 --per-page 3 --page 2") == printed("""
      Found 4 phrases for 6 in 2 syllables, counting all letters.
      Page 2 of 2.

      4. ba c
        ba     b 2 + a 1 = 3
        c      c 3 = 3
        total  3 + 3 = 6
      """)

    expect run_command("list book -y 6 -s 3 --dotted") == printed("""
      Found 1 phrase for 6 in 3 syllables, counting dotted letters only.
      Page 1 of 1.

      1. cab bb
        cab    c 0 + a 0 + b 2 = 2
        bb     b 2 + b 2 = 4
        total  2 + 4 = 6
      """)
  })
}

test "the pages show each wording once, though both patterns reach the first two" with scenarios {
  with_samples(() => {
    expect outline_of("list book -y 6 -s 2 -n 3") == ["1. ab ba", "2. ab c", "3. ba ba"]
    expect outline_of("list book -y 6 -s 2 -n 3 -p 2") == ["4. ba c"]
    expect outline_of("list book -y 6 -s 2 -n 9223372036854775807").size == 4
  })
}

test "list says when it has nothing to show" with scenarios {
  with_samples(() => {
    expect run_command("list book -y 5 -s 2")
      == stopped(1, "no phrase totals 5 in 2 syllables, counting all letters")
    expect run_command("list book -y 6 -s 2 -p 100000000000000000000") == CommandResult {
      ..stopped(1, "there's no page 100000000000000000000, since the last is 1"),
      stdout: "Found 4 phrases for 6 in 2 syllables, counting all letters.\n",
    }

    expect run_command("list book -y 6 -s 2 {each("-p 0", "-p -1", "-n 0")}").exit_code == 2
  })
}
