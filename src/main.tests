// Runs the real main on a simulated machine. Most such tests are in end_to_end/, by subject.
import server/scenarios { CommandResult, run_command, start_command }
import ./end_to_end/books { book, fountain }

// Runs the scene on a machine that has the program, and each of these files with its text.
pub fn with_files(files: [(Str, Str)], scene: fn()) {
  scenarios.run(
    main,
    autostart: false,
    files: files.map(((name, text)) => (name, text.bytes)),
    scene,
  )
}

// The same for one file, which is named book.
pub fn with_book(text: Str, scene: fn()) { with_files([("book", text)], scene) }

pub fn with_samples(scene: fn()) { with_files([("book", book), ("fountain", fountain)], scene) }

pub fn printed(lines: Str) -> CommandResult { CommandResult { stdout: "{lines}\n" } }

pub fn stopped(exit_code: u8, message: Str) -> CommandResult {
  CommandResult { exit_code, stderr: "chronogram: {message}\n" }
}

pub fn expect_with_book(text: Str, command: Str, expected: CommandResult) {
  with_book(text, () => { expect run_command(command) == expected })
}

// Runs a command, and returns its `Exact:` line, if it has one, and then its numbered lines.
pub fn outline_of(arguments: Str) -> List<Text> {
  output = run_command(arguments).stdout
  output.lines().filter(line => line.contains(". ")).map(line => "{line}")
}

test "a reader that goes away ends the command with 141" with scenarios {
  with_samples(() => {
    process = start_command("list book -y 6 -s 2")
    process.close_output()
    expect process.wait_for_exit(1m) == 141
  })
}

const mill: Str = embed "../examples/mill.txt"

test "the README's examples" with scenarios {
  with_book(mill, () => {
    expect run_command("count book --year 1651 --syllables 2") == printed("""
      Found 2 phrases for 1651 in 2 syllables, counting all letters.
      """)

    expect run_command("list book --year 1651 --syllables 2") == printed("""
      Found 2 phrases for 1651 in 2 syllables, counting all letters.
      Page 1 of 1.

      1. old mill
        old    o 0 + l 50 + d 500 = 550
        mill   m 1000 + i 1 + l 50 + l 50 = 1101
        total  550 + 1101 = 1651

      2. mild well
        mild   m 1000 + i 1 + l 50 + d 500 = 1551
        well   w 0 + e 0 + l 50 + l 50 = 100
        total  1551 + 100 = 1651
      """)

    expect run_command("revise book 'cool mill' --lock mill --year 1651 --syllables 2")
      == printed("""
        Draft: cool mill
          cool   c 100 + o 0 + o 0 + l 50 = 150
          mill   m 1000 + i 1 + l 50 + l 50 = 1101
          total  150 + 1101 = 1251
        Its total is 400 short of 1651.
        It fits a pattern with 2 syllables.

        Found 1 revision with 1 change for 1651 in 2 syllables, counting all letters.
        Page 1 of 1.

        1. old mill
          Word 1: replace cool with old
          old    o 0 + l 50 + d 500 = 550
          mill   m 1000 + i 1 + l 50 + l 50 = 1101
          total  550 + 1101 = 1651
        """)

    expect run_command("list book --year 1651 --syllables 2-3 --per-page 1 --page 3") == printed("""
      Found 4 phrases for 1651 in 2 to 3 syllables, counting all letters.
      Page 3 of 4.

      3. o old mill
        Syllables: 3
        o      o 0 = 0
        old    o 0 + l 50 + d 500 = 550
        mill   m 1000 + i 1 + l 50 + l 50 = 1101
        total  0 + 550 + 1101 = 1651
      """)

    expect run_command("list book --year 1651 --syllables 2 --adjust 1 --per-page 1 --page 3")
      == printed("""
        Found 3 phrases for 1651 in 2 syllables, counting all letters.
        Exact: 2. Adjusted: 1.
        Page 3 of 3.

        3. cool dome
          Adjustment: add i
          cool   c 100 + o 0 + o 0 + l 50 = 150
          dome   d 500 + o 0 + m 1000 + e 0 = 1500
          total  150 + 1500 = 1650
          i      i 1 = 1
          year   1650 + 1 = 1651
        """)
  })
}

test "each command on the fountain example" with scenarios {
  with_samples(() => {
    expect run_command("count fountain -y 1448 -s 9").stdout.starts_with("Found 2 phrases")
    expect outline_of("list fountain -y 1442 -s 9 -n 2 -p 2").size == 1
    expect outline_of("list fountain -y 1446 -s 8 --dotted").size == 1
    expect outline_of("list fountain -y 1448 -s 8-9 -n 1 -p 4") == ["4. روان شهر آقتدی صفا"]
    expect outline_of("revise fountain احمد آقتدی شیرین صو --lock احمد -y 1141 -s 8")
      == ["1. احمد آقتدی شیرین آب"]
    expect outline_of("revise fountain احمد آقتدی شیرین نور --lock احمد -y 1448 -s 8 --adjust 1")
      == ["Exact: 0. Adjusted: 1.", "1. احمد آقتدی شیرین نور"]
  })
}
