// Runs the real main on a simulated machine. Most such tests are in end_to_end/, by subject.
import server/scenarios { CommandResult, run_command, start_command }
import ./end_to_end/books { book, fountain }

// Runs the scene on a machine that has the program, and each of these files with its text.
pub fn with_files(files: [(Str, Str)], scene: fn()) {
  scenarios.run(
    main,
    autostart: false,
    files: files.map(((name, text)) => (name, text.bytes)),
    scene,
  )
}

// The same for one file, which is named book.
pub fn with_book(text: Str, scene: fn()) { with_files([("book", text)], scene) }

pub fn with_samples(scene: fn()) { with_files([("book", book), ("fountain", fountain)], scene) }

pub fn printed(lines: Str) -> CommandResult { CommandResult { stdout: "{lines}\n" } }

pub fn stopped(exit_code: u8, message: Str) -> CommandResult {
  CommandResult { exit_code, stderr: "chronogram: {message}\n" }
}

pub fn expect_with_book(text: Str, command: Str, expected: CommandResult) {
  with_book(text, () => { expect run_command(command) == expected })
}

// Runs a command, and returns its `Exact:` line, if it has one, and then its numbered lines.
pub fn outline_of(arguments: Str) -> List<Text> {
  output = run_command(arguments).stdout
  output.lines().filter(line => line.contains(". ")).map(line => "{line}")
}

test "a reader that goes away ends the command with 141" with scenarios {
  with_samples(() => {
    process = start_command("list book -y 6 -s 2")
    process.close_output()
    expect process.wait_for_exit(1m) == 141
  })
}

test "the README's examples" with scenarios {
  with_samples(() => {
    expect run_command("count fountain -y 1448 -s 9").stdout.starts_with("Found 2 phrases")
    expect outline_of("list fountain -y 1442 -s 9 -n 2 -p 2").size == 1
    expect outline_of("list fountain -y 1446 -s 8 --dotted").size == 1
    expect outline_of("list fountain -y 1448 -s 8-9 -n 1 -p 4") == ["4. روان شهر آقتدی صفا"]
    expect outline_of("revise fountain احمد آقتدی شیرین صو --lock احمد -y 1141 -s 8")
      == ["1. احمد آقتدی شیرین آب"]
    expect outline_of("revise fountain احمد آقتدی شیرین نور --lock احمد -y 1448 -s 8 --adjust 1")
      == ["Exact: 0. Adjusted: 1.", "1. احمد آقتدی شیرین نور"]
  })
}
