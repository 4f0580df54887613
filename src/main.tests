// Runs the real main on a simulated machine. Most such tests are in end_to_end/, by subject.
import server/scenarios { CommandResult, run_command, start_command }
import ./end_to_end/books { book, fountain }

// Runs the scene on a machine that has the program, and each of these files with its text.
pub fn with_files(files: [(Str, Str)], scene: fn()) {
  scenarios.run(
    main,
    autostart: false,
    files: files.map(((name, text)) => (name, text.bytes)),
    scene,
  )
}

// The same for one file, which is named book.
pub fn with_book(text: Str, scene: fn()) { with_files([("book", text)], scene) }

pub fn with_samples(scene: fn()) { with_files([("book", book), ("fountain", fountain)], scene) }

pub fn printed(lines: Str) -> CommandResult { CommandResult { stdout: "{lines}\n" } }

pub fn stopped(exit_code: u8, message: Str) -> CommandResult {
  CommandResult { exit_code, stderr: "chronogram: {message}\n" }
}

pub fn expect_with_book(text: Str, command: Str, expected: CommandResult) {
  with_book(text, () => { expect run_command(command) == expected })
}

// Runs a command, and returns its `Exact:` line, if it has one, and then its numbered lines.
pub fn outline_of(arguments: Str) -> List<Text> {
  output = run_command(arguments).stdout
  output.lines().filter(line => line.contains(". ")).map(line => "{line}")
}

test "count" with scenarios {
  with_samples(() => {
    expect run_command("count book --year 6 --syllables 2")
      == printed("Found 4 phrases for 6 in 2 syllables, counting all letters.")
    expect run_command("count book -y 6 -s 3 --dotted")
      == printed("Found 1 phrase for 6 in 3 syllables, counting dotted letters only.")
    expect run_command("count book -y 6 -s 1")
      == printed("Found 0 phrases for 6 in 1 syllable, counting all letters.")
  })
}

test "list shows a page, with each phrase's arithmetic" with scenarios {
  with_samples(() => {
    expect run_command("list book -y 6 -s 2 --per-page 3 --page 2") == printed("""
      Found 4 phrases for 6 in 2 syllables, counting all letters.
      Page 2 of 2.

      4. ba c
        ba     b 2 + a 1 = 3
        c      c 3 = 3
        total  3 + 3 = 6
      """)

    expect run_command("list book -y 6 -s 3 --dotted") == printed("""
      Found 1 phrase for 6 in 3 syllables, counting dotted letters only.
      Page 1 of 1.

      1. cab bb
        cab    c 0 + a 0 + b 2 = 2
        bb     b 2 + b 2 = 4
        total  2 + 4 = 6
      """)
  })
}

test "the pages show each wording once, though both patterns reach the first two" with scenarios {
  with_samples(() => {
    expect outline_of("list book -y 6 -s 2 -n 3") == ["1. ab ba", "2. ab c", "3. ba ba"]
    expect outline_of("list book -y 6 -s 2 -n 3 -p 2") == ["4. ba c"]
    expect outline_of("list book -y 6 -s 2 -n 9223372036854775807").size == 4
  })
}

test "list says when it has nothing to show" with scenarios {
  with_samples(() => {
    expect run_command("list book -y 5 -s 2")
      == stopped(1, "no phrase totals 5 in 2 syllables, counting all letters")
    expect run_command("list book -y 6 -s 2 -p 100000000000000000000") == CommandResult {
      ..stopped(1, "there's no page 100000000000000000000, since the last is 1"),
      stdout: "Found 4 phrases for 6 in 2 syllables, counting all letters.\n",
    }

    expect run_command("list book -y 6 -s 2 {each("-p 0", "-p -1", "-n 0")}").exit_code == 2
  })
}

test "a reader that goes away ends the command with 141" with scenarios {
  with_samples(() => {
    process = start_command("list book -y 6 -s 2")
    process.close_output()
    expect process.wait_for_exit(1m) == 141
  })
}

test "revise shows the draft's arithmetic, and then each revision's" with scenarios {
  with_samples(() => {
    expect run_command("revise book ba bb -y 6 -s 2 -n 1 -p 2") == printed("""
      Draft: ba bb
        ba     b 2 + a 1 = 3
        bb     b 2 + b 2 = 4
        total  3 + 4 = 7
      Its total is 1 over 6.
      It fits a pattern with 2 syllables.

      Found 2 revisions with 1 change for 6 in 2 syllables, counting all letters.
      Page 2 of 2.

      2. ba c
        Word 2: replace bb with c
        ba     b 2 + a 1 = 3
        c      c 3 = 3
        total  3 + 3 = 6
      """)
  })
}

test "revise leaves a correct draft alone" with scenarios {
  with_samples(() => {
    outcome = run_command("revise book ab c -y 2 -s 2 --dotted")
    expect outcome.exit_code == 0 and outcome.stdout.ends_with("""
      Its total is exactly 2.
      It fits a pattern with 2 syllables.

      No change is needed for 2 in 2 syllables, counting dotted letters only.

      """)
  })
}

test "revise says why a draft with the right total still has to change" with scenarios {
  with_samples(() => {
    expect run_command("revise book c ba -y 6 -s 2").stdout.contains("It fits no pattern.")
    expect outline_of("revise book c ba -y 6 -s 2") == ["1. ab ba", "2. ba ba"]
    expect run_command("revise book ab aaa -y 6 -s 2").stdout
      .contains("The word aaa isn't approved")
    expect outline_of("revise book ab aaa -y 6 -s 2") == ["1. ab ba", "2. ab c"]
    too_short = run_command("revise book cab -y 6 -s 2")
    expect too_short.exit_code == 1
    expect too_short.stderr == "chronogram: no pattern has 1 word, as the draft does\n"
  })
}

test "the README's examples" with scenarios {
  with_samples(() => {
    expect run_command("count fountain -y 1448 -s 9").stdout.starts_with("Found 2 phrases")
    expect outline_of("list fountain -y 1442 -s 9 -n 2 -p 2").size == 1
    expect outline_of("list fountain -y 1446 -s 8 --dotted").size == 1
    expect outline_of("list fountain -y 1448 -s 8-9 -n 1 -p 4") == ["4. روان شهر آقتدی صفا"]
    expect outline_of("revise fountain احمد آقتدی شیرین صو --lock احمد -y 1141 -s 8")
      == ["1. احمد آقتدی شیرین آب"]
    expect outline_of("revise fountain احمد آقتدی شیرین نور --lock احمد -y 1448 -s 8 --adjust 1")
      == ["Exact: 0. Adjusted: 1.", "1. احمد آقتدی شیرین نور"]
  })
}
