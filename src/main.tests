// Runs the real main on a simulated machine. Most such tests are in end_to_end/, by subject.
import random
import server/scenarios { CommandResult, run_command, start_command }
import ./end_to_end/books { adjustable, book, fountain }
import ./model { World }

// Runs the scene on a machine that has the program, and each of these files with its text.
pub fn with_files(files: [(Str, Str)], scene: fn()) {
  scenarios.run(
    main,
    autostart: false,
    files: files.map(((name, text)) => (name, text.bytes)),
    scene,
  )
}

// The same for one file, which is named book.
pub fn with_book(text: Str, scene: fn()) { with_files([("book", text)], scene) }

pub fn with_samples(scene: fn()) { with_files([("book", book), ("fountain", fountain)], scene) }

pub fn printed(lines: Str) -> CommandResult { CommandResult { stdout: "{lines}\n" } }

pub fn stopped(exit_code: u8, message: Str) -> CommandResult {
  CommandResult { exit_code, stderr: "chronogram: {message}\n" }
}

pub fn expect_with_book(text: Str, command: Str, expected: CommandResult) {
  with_book(text, () => { expect run_command(command) == expected })
}

// Runs a command, and returns its `Exact:` line, if it has one, and then its numbered lines.
pub fn outline_of(arguments: Str) -> List<Text> {
  output = run_command(arguments).stdout
  output.lines().filter(line => line.contains(". ")).map(line => "{line}")
}

// To follow `book`, from line 15. The pattern `ab <verb>` can use the reading of ab.
const spare_words = """
  cc 9 zeal noun art zeal
  ab 2
  aa 1
  cab 3
  ba 2 art ab
  aa 2
  bc 1
  bc 2 <noun>
  """

test "count" with scenarios {
  with_samples(() => {
    expect run_command("count book --year 6 --syllables 2")
      == printed("Found 4 phrases for 6 in 2 syllables, counting all letters.")
    expect run_command("count book -y 6 -s 3 --dotted")
      == printed("Found 1 phrase for 6 in 3 syllables, counting dotted letters only.")
    expect run_command("count book -y 6 -s 1")
      == printed("Found 0 phrases for 6 in 1 syllable, counting all letters.")
  })
}

// The word yaz has no kind, but a workbook that's refused gets no warnings.
test "missing letters are all reported, and nothing is counted" with scenarios {
  with_files([("gaps", "{book}\n[words]\nax 1 noun\nyaz 1")], () => {
    expect run_command("count gaps -y 6 -s 2 {each("", "--dotted")}") == stopped(2, """
      gaps:15: the word ax has letters that are missing from the table: x (U+0078)
      chronogram: gaps:16: the word yaz has letters that are missing from the table: y (U+0079), z (U+007A)
      """)
  })
}

test "list shows a page, with each phrase's arithmetic" with scenarios {
  with_samples(() => {
    expect run_command("list book -y 6 -s 2 --per-page 3 --page 2") == printed("""
      Found 4 phrases for 6 in 2 syllables, counting all letters.
      Page 2 of 2.

      4. ba c
        ba     b 2 + a 1 = 3
        c      c 3 = 3
        total  3 + 3 = 6
      """)

    expect run_command("list book -y 6 -s 3 --dotted") == printed("""
      Found 1 phrase for 6 in 3 syllables, counting dotted letters only.
      Page 1 of 1.

      1. cab bb
        cab    c 0 + a 0 + b 2 = 2
        bb     b 2 + b 2 = 4
        total  2 + 4 = 6
      """)
  })
}

test "the pages show each wording once, though both patterns reach the first two" with scenarios {
  with_samples(() => {
    expect outline_of("list book -y 6 -s 2 -n 3") == ["1. ab ba", "2. ab c", "3. ba ba"]
    expect outline_of("list book -y 6 -s 2 -n 3 -p 2") == ["4. ba c"]
    expect outline_of("list book -y 6 -s 2 -n 9223372036854775807").size == 4
  })
}

test "list says when it has nothing to show" with scenarios {
  with_samples(() => {
    expect run_command("list book -y 5 -s 2")
      == stopped(1, "no phrase totals 5 in 2 syllables, counting all letters")
    expect run_command("list book -y 6 -s 2 -p 100000000000000000000") == CommandResult {
      ..stopped(1, "there's no page 100000000000000000000, since the last is 1"),
      stdout: "Found 4 phrases for 6 in 2 syllables, counting all letters.\n",
    }

    expect run_command("list book -y 6 -s 2 {each("-p 0", "-p -1", "-n 0")}").exit_code == 2
  })
}

test "a reader that goes away ends the command with 141" with scenarios {
  with_samples(() => {
    process = start_command("list book -y 6 -s 2")
    process.close_output()
    expect process.wait_for_exit(1m) == 141
  })
}

test "revise shows the draft's arithmetic, and then each revision's" with scenarios {
  with_samples(() => {
    expect run_command("revise book ba bb -y 6 -s 2 -n 1 -p 2") == printed("""
      Draft: ba bb
        ba     b 2 + a 1 = 3
        bb     b 2 + b 2 = 4
        total  3 + 4 = 7
      Its total is 1 over 6.
      It fits a pattern with 2 syllables.

      Found 2 revisions with 1 change for 6 in 2 syllables, counting all letters.
      Page 2 of 2.

      2. ba c
        Word 2: replace bb with c
        ba     b 2 + a 1 = 3
        c      c 3 = 3
        total  3 + 3 = 6
      """)
  })
}

test "revise leaves a correct draft alone" with scenarios {
  with_samples(() => {
    outcome = run_command("revise book ab c -y 2 -s 2 --dotted")
    expect outcome.exit_code == 0 and outcome.stdout.ends_with("""
      Its total is exactly 2.
      It fits a pattern with 2 syllables.

      No change is needed for 2 in 2 syllables, counting dotted letters only.

      """)
  })
}

test "revise says why a draft with the right total still has to change" with scenarios {
  with_samples(() => {
    expect run_command("revise book c ba -y 6 -s 2").stdout.contains("It fits no pattern.")
    expect outline_of("revise book c ba -y 6 -s 2") == ["1. ab ba", "2. ba ba"]
    expect run_command("revise book ab aaa -y 6 -s 2").stdout
      .contains("The word aaa isn't approved")
    expect outline_of("revise book ab aaa -y 6 -s 2") == ["1. ab ba", "2. ab c"]
    too_short = run_command("revise book cab -y 6 -s 2")
    expect too_short.exit_code == 1
    expect too_short.stderr == "chronogram: no pattern has 1 word, as the draft does\n"
  })
}

test "the README's examples" with scenarios {
  with_samples(() => {
    expect run_command("count fountain -y 1448 -s 9").stdout.starts_with("Found 2 phrases")
    expect outline_of("list fountain -y 1442 -s 9 -n 2 -p 2").size == 1
    expect outline_of("list fountain -y 1446 -s 8 --dotted").size == 1
    expect outline_of("list fountain -y 1448 -s 8-9 -n 1 -p 4") == ["4. روان شهر آقتدی صفا"]
    expect outline_of("revise fountain احمد آقتدی شیرین صو --lock احمد -y 1141 -s 8")
      == ["1. احمد آقتدی شیرین آب"]
    expect outline_of("revise fountain احمد آقتدی شیرین نور --lock احمد -y 1448 -s 8 --adjust 1")
      == ["Exact: 0. Adjusted: 1.", "1. احمد آقتدی شیرین نور"]
  })
}

test "a mistyped kind is warned of" with scenarios {
  mistyped = fountain.replace("كوثر 2 gift", "كوثر 2 gfit")
  with_files([("fountain", fountain), ("mistyped", mistyped)], () => {
    expect run_command("count fountain -y 1442 -s 9")
      == printed("Found 3 phrases for 1442 in 9 syllables, counting all letters.")
    expect run_command("count mistyped -y 1442 -s 9") == CommandResult {
      stdout: "Found 1 phrase for 1442 in 9 syllables, counting all letters.\n",
      stderr: "chronogram: mistyped:61: warning: no pattern uses the kind gfit\n",
    }
  })
}

test "warnings follow the lines and their kinds, and change nothing else" with scenarios {
  with_files([("book", book), ("spare", "{book}\n[words]\n{spare_words}")], () => {
    command =
      each("count FILE", "list FILE", "list FILE -p 9", "revise FILE ab cx") + " -y 4 -s 2 -d"
    plain = run_command(command.replace("FILE", "book"))
    warned = run_command(command.replace("FILE", "spare"))
    expect warned == CommandResult {
      ..plain,
      stderr: """
        chronogram: spare:15: warning: no pattern uses the kind zeal
        chronogram: spare:15: warning: no pattern uses the kind art
        chronogram: spare:17: warning: no pattern can use the word aa
        chronogram: spare:18: warning: this reading of cab has no kind
        chronogram: spare:19: warning: no pattern uses the kind ab
        chronogram: spare:20: warning: no pattern can use the word aa
        chronogram: spare:21: warning: this reading of bc has no kind
        chronogram: spare:22: warning: no pattern uses the kind <noun>
        {plain.stderr}
        """,
    }
  })
}

test "each command gives the model's warnings, which cover every word line that's left out" (
  extent: model.Extent,
  seed: u64,
) with scenarios {
  var rng = random.new(seed)
  world = World(extent, :tiny, edit rng)
  (year, syllables) = world.target(is_range: false, edit rng)
  with_book(world.text(), () => {
    for command in ["count book", "list book", "revise book a b"] {
      stderr = run_command("{command} -y {year} -s {syllables.option()}").stderr
      for at, entry in world.entries {
        expect world.patterns.any(pattern => pattern.any(slot => entry.fits(slot)))
          or stderr.contains("book:{model.line_of(at)}: warning")
          or entry.kinds.any(kind => stderr.contains("the kind {kind}\n"))
      }

      expect stderr.strip_prefix(world.warnings("book")) is some(rest)
        and not rest.contains("warning")
    }
  })
}

// Runs a command on a workbook that has this line among its words.
fn expect_with_word(line: Str, command: Str, expected: CommandResult) {
  letters = "[letters]\na 1\nb 2 dotted\nc 3"
  text = "{letters}\n[words]\nab 1 noun\n{line}\nba 1 verb\n[patterns]\n<noun> <verb>\n"
  expect_with_book(text, command, expected)
}

fn warning_line(message: Str) -> Text { "chronogram: book:7: warning: {message}\n" }

test "a small search fits in 100 MB" with scenarios {
  expect_with_word(
    "cc 1 noun",
    "count book -y 9 -s 2 --memory 100",
    printed("Found 1 phrase for 9 in 2 syllables, counting all letters."),
  )
}

test "a count goes on after a warning" with scenarios {
  expect_with_word("c 1 nuon", "count book -y 6 -s 2", CommandResult {
    ..printed("Found 1 phrase for 6 in 2 syllables, counting all letters."),
    stderr: warning_line("no pattern uses the kind nuon"),
  })
}

test "a list goes on after a warning" with scenarios {
  listed = printed("""
    Found 1 phrase for 6 in 2 syllables, counting all letters.
    Page 1 of 1.

    1. ab ba
      ab     a 1 + b 2 = 3
      ba     b 2 + a 1 = 3
      total  3 + 3 = 6
    """)

  stderr = warning_line("no pattern can use the word cab")
  expect_with_word("cab 2", "list book -y 6 -s 2", CommandResult { ..listed, stderr })
}

test "a warning can explain why there's no phrase" with scenarios {
  refused = stopped(1, "no phrase totals 6 in 3 syllables, counting all letters")
  stderr = warning_line("this reading of ab has no kind") + refused.stderr
  expect_with_word("ab 2", "list book -y 6 -s 3", CommandResult { ..refused, stderr })
}

test "an adjustment's missing letter is reported, even without --adjust" with scenarios {
  expect_with_book(
    "{adjustable}\nadd bz",
    "count book --year 6 --syllables 2",
    stopped(2, "book:24: the word bz has letters that are missing from the table: z (U+007A)"),
  )
}

fn counted(count: Int, noun: Str) -> Text { "{count} {noun}{if count == 1 { "" } else { "s" }}" }

// Runs a command for every page, and expects `heading` and the next of the entries on each.
fn expect_pages(command: Str, heading: Str, entries: [Text], edit rng: random.Rng) {
  per_page = entries.size / 3 + 1 + rng.below(2)
  pages = entries.size.ceil_div(per_page)
  for page in 0..pages {
    var expected = "{heading}\nPage {page + 1} of {pages}.\n"
    for at in page * per_page..min((page + 1) * per_page, entries.size) {
      expected.add("\n{at + 1}. {entries[at]}")
    }

    outcome = run_command("{command} -n {per_page} -p {page + 1}")
    lines = outcome.stdout.split('\n').map(line => line.words().list().join(" "))
    from_heading = lines[(lines.find_where(line => line.starts_with("Found")) else 0)..]
    expect outcome.exit_code == 0 and from_heading.join("\n") == expected
  }

  expect run_command("{command} -n {per_page} -p {pages + 1}").exit_code == 1
}

test "each command prints the model's phrases and arithmetic" (
  extent: model.Extent,
  values: model.Values,
  seed: u64,
) with scenarios {
  var rng = random.new(seed)
  world = World { ..World(extent, values, edit rng), adjust: each(0..3) }
  (year, syllables) = world.target(is_range: each(false, true), edit rng)
  var options = "-y {year} -s {syllables.option()} {if world.is_dotted { "--dotted" } else { "" }}"
  if world.adjust > 0 { options.add(" --adjust {world.adjust}") }
  letters_counted = if world.is_dotted { "dotted letters only" } else { "all letters" }
  lengths = if syllables.first == syllables.last {
    counted(syllables.first, "syllable")
  } else {
    "{syllables.first} to {syllables.last} syllables"
  }

  wanted = "for {year} in {lengths}, counting {letters_counted}."
  with_book(world.text(), () => {
    phrases = world.wordings(year, syllables)
    heading = "Found {counted(phrases.size, "phrase")} {wanted}{world.breakdown(phrases, year)}"
    expect run_command("count book {options}")
      == CommandResult { ..printed(heading), stderr: world.warnings("book") }
    entries = phrases.map(words => {
      "{words.join(" ")}\n{world.length_line(words, syllables)}{world.arithmetic(words, year, [])}"
    })

    expect_pages("list book {options}", heading, entries, edit rng)

    words = world.draft(year, syllables, edit rng)
    approved = words.filter(word => world.entries.any(entry => entry.spelling == word))
    locked = rng.sample(approved, min(rng.below(3), approved.size))
    command =
      "revise book {words.join(" ")} {locked.map(word => "--lock {word}").join(" ")} {options}"
    outcome = run_command(command)
    match world.revisions(year, syllables, words, locked) {
      none => expect outcome.exit_code == 1 and not outcome.stdout.contains("Found")
      some((0, _)) if World { ..world, adjust: 0 }.wordings(year, syllables).has(words) =>
        expect outcome.exit_code == 0 and outcome.stdout.ends_with("No change is needed {wanted}\n")
      some((changes, revisions)) => {
        found =
          "Found {counted(revisions.size, "revision")} with {counted(changes, "change")} {wanted}"
        expect_pages(
          command,
          found + world.breakdown(revisions, year),
          revisions.map(revision => {
            var text = "{revision.join(" ")}\n{world.length_line(revision, syllables)}"
            for at, word in words {
              if revision[at] != word {
                text.add("Word {at + 1}: replace {word} with {revision[at]}\n")
              }
            }

            text + world.arithmetic(revision, year, locked)
          }),
          edit rng,
        )
      }
    }
  })
}
