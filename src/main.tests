// These tests run the real main on a simulated machine.
import server/scenarios { CommandResult, run_command }

const book = """
  [letters]
  a 1
  b 2 dotted
  c 3
  [words]
  ab 1 noun
  ba 1 noun verb
  c 1 verb
  bb 1 verb
  cab 2 noun
  [patterns]
  <noun> <verb>
  ab <verb>
  """

fn with_tool(scene: fn()) {
  files = [("book", book), ("gaps", "{book}\n[words]\nax 1 noun\nyaz 1"), ("empty", "")]
  scenarios.run(main, autostart: false, files: files.map(x => (x.0, x.1.bytes)), scene)
}

fn printed(lines: Str) -> CommandResult { CommandResult { stdout: "{lines}\n" } }

fn stopped(exit_code: u8, message: Str) -> CommandResult {
  CommandResult { exit_code, stderr: "chronogram: {message}\n" }
}

test "count" with scenarios {
  with_tool(() => {
    expect run_command("count book --year 6 --syllables 2")
      == printed("Found 4 phrases for 6 in 2 syllables, counting all letters.")
    expect run_command("count book -y 6 -s 3 --dotted")
      == printed("Found 1 phrase for 6 in 3 syllables, counting dotted letters only.")
    expect run_command("count book -y 6 -s 1")
      == printed("Found 0 phrases for 6 in 1 syllable, counting all letters.")
  })
}

test "missing letters are all reported, and nothing is counted" with scenarios {
  with_tool(() => {
    expect run_command("count gaps -y 6 -s 2 {each("", "--dotted")}") == stopped(2, """
      gaps:15: the word ax has letters that are missing from the table: x (U+0078)
      chronogram: gaps:16: the word yaz has letters that are missing from the table: y (U+0079), z (U+007A)
      """)
  })
}

test "a wrong file or option is refused" with scenarios {
  with_tool(() => {
    expect run_command("count none -y 6 -s 2") == stopped(2, "none: no such file or folder")
    expect run_command("count empty -y 6 -s 2")
      == stopped(2, "empty: there's no pattern under [patterns]")
    expect run_command("count book -y 0 -s 2").exit_code == 2
    expect run_command("count book -y 6").exit_code == 2
  })
}
