// Compares what each command prints with the slow model, on random workbooks.
import random
import server/scenarios { CommandResult, run_command }
import ../main { printed, with_book }
import ../model { World }

fn counted(count: Int, noun: Str) -> Text { "{count} {noun}{if count == 1 { "" } else { "s" }}" }

// Runs a command for every page, and expects `heading` and the next of the entries on each.
fn expect_pages(command: Str, heading: Str, entries: [Text], edit rng: random.Rng) {
  per_page = entries.size / 3 + 1 + rng.below(2)
  pages = entries.size.ceil_div(per_page)
  for page in 0..pages {
    var expected = "{heading}\nPage {page + 1} of {pages}.\n"
    for at in page * per_page..min((page + 1) * per_page, entries.size) {
      expected.add("\n{at + 1}. {entries[at]}")
    }

    outcome = run_command("{command} -n {per_page} -p {page + 1}")
    lines = outcome.stdout.split('\n').map(line => line.words().list().join(" "))
    from_heading = lines[(lines.find_where(line => line.starts_with("Found")) else 0)..]
    expect outcome.exit_code == 0 and from_heading.join("\n") == expected
  }

  expect run_command("{command} -n {per_page} -p {pages + 1}").exit_code == 1
}

test "each command prints the model's phrases and arithmetic" (
  extent: model.Extent,
  values: model.Values,
  seed: u64,
) with scenarios {
  var rng = random.new(seed)
  world = World { ..World(extent, values, edit rng), adjust: each(0..3) }
  (year, syllables) = world.target(is_range: each(false, true), edit rng)
  var options = "-y {year} -s {syllables.option()} {if world.is_dotted { "--dotted" } else { "" }}"
  if world.adjust > 0 { options.add(" --adjust {world.adjust}") }
  letters_counted = if world.is_dotted { "dotted letters only" } else { "all letters" }
  lengths = if syllables.first == syllables.last {
    counted(syllables.first, "syllable")
  } else {
    "{syllables.first} to {syllables.last} syllables"
  }

  wanted = "for {year} in {lengths}, counting {letters_counted}."
  with_book(world.text(), () => {
    phrases = world.wordings(year, syllables)
    heading = "Found {counted(phrases.size, "phrase")} {wanted}{world.breakdown(phrases, year)}"
    expect run_command("count book {options}")
      == CommandResult { ..printed(heading), stderr: world.warnings("book") }
    entries = phrases.map(words => {
      "{words.join(" ")}\n{world.length_line(words, syllables)}{world.arithmetic(words, year, [])}"
    })

    expect_pages("list book {options}", heading, entries, edit rng)

    words = world.draft(year, syllables, edit rng)
    approved = words.filter(word => world.entries.any(entry => entry.spelling == word))
    locked = rng.sample(approved, min(rng.below(3), approved.size))
    command =
      "revise book {words.join(" ")} {locked.map(word => "--lock {word}").join(" ")} {options}"
    outcome = run_command(command)
    match world.revisions(year, syllables, words, locked) {
      none => expect outcome.exit_code == 1 and not outcome.stdout.contains("Found")
      some((0, _)) if World { ..world, adjust: 0 }.wordings(year, syllables).has(words) =>
        expect outcome.exit_code == 0 and outcome.stdout.ends_with("No change is needed {wanted}\n")
      some((changes, revisions)) => {
        found =
          "Found {counted(revisions.size, "revision")} with {counted(changes, "change")} {wanted}"
        expect_pages(
          command,
          found + world.breakdown(revisions, year),
          revisions.map(revision => {
            var text = "{revision.join(" ")}\n{world.length_line(revision, syllables)}"
            for at, word in words {
              if revision[at] != word {
                text.add("Word {at + 1}: replace {word} with {revision[at]}\n")
              }
            }

            text + world.arithmetic(revision, year, locked)
          }),
          edit rng,
        )
      }
    }
  })
}

test "each command gives the model's warnings, which cover every word line that's left out" (
  extent: model.Extent,
  seed: u64,
) with scenarios {
  var rng = random.new(seed)
  world = World(extent, :tiny, edit rng)
  (year, syllables) = world.target(is_range: false, edit rng)
  with_book(world.text(), () => {
    for command in ["count book", "list book", "revise book a b"] {
      stderr = run_command("{command} -y {year} -s {syllables.option()}").stderr
      for at, entry in world.entries {
        expect world.patterns.any(pattern => pattern.any(slot => entry.fits(slot)))
          or stderr.contains("book:{model.line_of(at)}: warning")
          or entry.kinds.any(kind => stderr.contains("the kind {kind}\n"))
      }

      expect stderr.strip_prefix(world.warnings("book")) is some(rest)
        and not rest.contains("warning")
    }
  })
}
