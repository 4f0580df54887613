// The values that each option takes or refuses, and the arguments that stray from a draft.
import random
import server/scenarios { CommandResult, run_command }
import ../main { expect_with_book, printed, stopped, with_book, with_files, with_samples }
import ./books { book, fountain, short_words, unadjusted }

test "a wrong file or option is refused" with scenarios {
  with_files([("book", book), ("empty", "")], () => {
    expect run_command("count none -y 6 -s 2") == stopped(2, "none: no such file or folder")
    expect run_command("count empty -y 6 -s 2")
      == stopped(2, "empty: there's no pattern under [patterns]")
    expect run_command("count book -y 0 -s 2").exit_code == 2
    expect run_command("count book -y 6").exit_code == 2
  })
}

test "a year may have a plus" with scenarios {
  command = "list book --year +6 --syllables 2 --per-page 2 --page 3"
  expect_with_book(short_words, command, CommandResult {
    ..stopped(1, "there's no page 3, since the last is 2"),
    stdout: "Found 4 phrases for 6 in 2 syllables, counting all letters.\n",
  })
}

test "--memory takes a whole number of megabytes, and nothing else" with scenarios {
  with_samples(() => {
    command = "{each("count book", "list book", "revise book ba bb")} -y 6 -s 2"
    usual = run_command(command)
    expect usual.exit_code == 0
    for limit in ["100", "0100", "9223372036854775807", "100000000000000000000"] {
      expect run_command("{command} --memory {limit}") == usual
    }

    for limit in ["", "0", "00", "-1", "+100", "1.5", "1e3", "1_000", "0x100", "100M", "١٠٠"] {
      refused = run_command("{command} --memory={limit}")
      expect refused.exit_code == 2 and refused.stdout == "" and refused.stderr.contains("--memory")
    }
  })
}

test "--syllables takes a number or a range, and nothing else" with scenarios {
  with_samples(() => {
    command = "{each("count book", "list book", "revise book ba bb")} -y 6"
    for same in ["2-2", "02", "+2", "02-002"] {
      expect run_command("{command} --syllables {same}") == run_command("{command} -s 2")
    }

    for (message, mistakes) in [
      (": has to be 1 or more", ["0", "-3", "0-3", "0-0"]),
      (": the first number can't be above the second", ["9-8", "4-3", "10-9", "1-0"]),
      (": is out of range", ["9223372036854775808", "9223372036854775808-9223372036854775808"]),
      (
        " has to be a number, or a range such as 8-9",
        ["", "-", "8-", "8-9-10", "-8-9", "8--9", "+8-9", "8-+9", "'8 - 9'", "8–9", "٨-٩", "8..9"],
      ),
    ] {
      for mistake in mistakes {
        expect run_command("{command} --syllables={mistake}")
          == stopped(2, "--syllables{message} (see --help)")
      }
    }

    expect run_command("--help").stdout.contains("a range such as 8-9")
  })
}

test "--adjust takes 1 or 2, and needs a line to use" with scenarios {
  with_samples(() => {
    command = "{each("count FILE", "list FILE", "revise FILE ba bb")} -y 6 -s 2"
    for most in ["1", "2"] {
      expect run_command("{command.replace("FILE", "book")} --adjust {most}")
        == stopped(2, "--adjust needs a line under [adjustments]")
    }

    for most in ["", "0", "3", "-1", "+1", "01", "1.0", "one", "١"] {
      refused = run_command("{command.replace("FILE", "fountain")} --adjust={most}")
      expect refused.exit_code == 2 and refused.stdout == "" and refused.stderr.contains("1 or 2")
    }
  })
}

test "a section with no lines is no use to --adjust" with scenarios {
  expect_with_book(
    unadjusted + each("", "\n[adjustments]\n# add a"),
    "list book --year 6 --syllables 2 --adjust 1",
    stopped(2, "--adjust needs a line under [adjustments]"),
  )
}

const no_dotted_letter = "--dotted needs a letter marked dotted under [letters]"

test "--dotted is refused if the table's marks were forgotten" with scenarios {
  command = each("count book", "list book", "revise book احمد آقتدی شیرین نور") + " -y 1446 -s 8"
  unmarked = fountain.replace(" dotted", "")
  expect_with_book(unmarked, "{command} --dotted", stopped(2, no_dotted_letter))
}

test "an option is refused just when the workbook has nothing for it, after the warnings"
    with scenarios {
  // No word has the letter z, and a letter that's worth nothing may be marked too.
  marked = each("", "a", "z", "o")
  table = ["a 1", "z 2", "o 0"].map(line => {
    if marked != "" and line.starts_with(marked) { "{line} dotted" } else { line }
  })

  adjustments = each("", "add a")
  text = "[words]\na 1 x spare\n[letters]\n{table.join("\n")}\n[patterns]\n<x>\n[adjustments]\n"
  with_book(text + adjustments, () => {
    for command in ["count book", "list book", "revise book a"] {
      for options in ["", "--dotted", "--adjust 1", "--dotted --adjust 1"] {
        var refusals = ""
        if options.contains("--dotted") and marked == "" {
          refusals.add("chronogram: {no_dotted_letter}\n")
        }

        if options.contains("--adjust") and adjustments == "" {
          refusals.add("chronogram: --adjust needs a line under [adjustments]\n")
        }

        outcome = run_command("{command} -y 1 -s 1 {options}")
        warning = "chronogram: book:2: warning: no pattern uses the kind spare\n"
        if refusals == "" {
          expect outcome.exit_code is 0 | 1 and outcome.stderr.starts_with(warning)
        } else {
          expect outcome == CommandResult { exit_code: 2, stderr: warning + refusals }
        }
      }
    }
  })
}

fn refused_stray(argument: Str) -> CommandResult {
  advice = "repeat --lock for each locked word, or quote its words"
  stopped(2, "the argument \"{argument}\" is apart from the rest of the draft; {advice}")
}

test "a second word after --lock doesn't join the draft" with scenarios {
  with_samples(() => {
    expect run_command("revise fountain 'احمد آقتدی شیرین صو' --lock احمد شیرین -y 1437 -s 9")
      == refused_stray("شیرین")
    expect run_command("revise book ab c --lock ab c --year 6 --syllables 2") == refused_stray("c")
  })
}

// Every option of revise, in each way to write one. Some of their values are words of the draft.
const option_forms: List<Text> = [
  "--lock ab", "--lock=c", "-l ba", "-lab", "--lock 'ab c'", "--year 4", "--year=4", "-y 4", "-y4",
  "--syllables 2-3", "-s 3", "--dotted", "-d", "-dl c", "-dy4", "--adjust 1", "--memory 999",
  "--page 1", "-p 1", "--per-page 3", "-n3",
]

test "those are all of the options that the help lists" with scenarios {
  with_samples(() => {
    listed = run_command("revise --help").stdout.words().filter(word => word.starts_with("--"))
    expect listed.filter(name => not option_forms.any(form => form.starts_with(name))) == ["--help"]
  })
}

test "a draft is read just when its arguments stand together" (seed: u64) with scenarios {
  var rng = random.new(seed)
  text = "{book}\n<noun> <verb> <noun>\n[adjustments]\nadd a"
  pieces: List<Text> = each(["ab", "c", "ba"], ["ab c", "ba", ""], ["ab", "ab", "c ba"])
  gaps = List.filled_by(pieces.size + 1, _ => {
    rng.sample(option_forms, max(0, rng.below(5) - 2)).join(" ")
  })

  var arguments = copy gaps[0]
  for at, piece in pieces { arguments.add(" '{piece}' {gaps[at + 1]}") }
  with_book(text, () => {
    outcome = run_command("-y 4 revise -s 3 book {arguments}")
    if gaps[1..pieces.size].find_where(gap => not gap.is_empty()) is some(at) {
      expect outcome == refused_stray(pieces[at + 1])
    } else {
      expect outcome.stdout.starts_with("Draft: ")
      expect outcome == run_command("revise book '{pieces.join(" ")}' -y 4 -s 3 {gaps.join(" ")}")
    }
  })
}

test "each option parts a draft, and -- doesn't" with scenarios {
  with_samples(() => {
    for option in option_forms.filter(form => not form.contains("adjust")) {
      expect run_command("revise book ab {option} c ba -y 6 -s 2") == refused_stray("c")
    }

    usual = run_command("revise book ab c -y 6 -s 2")
    expect usual.exit_code == 0 and run_command("revise book -y 6 -s 2 ab -- c") == usual
    expect run_command("revise book -y 6 ab -s 2 -- c") == refused_stray("c")
    expect run_command("revise book -y 6 -s 2 --lock ab ab c") == usual
    expect run_command("revise book -y 6 -s 2 -- ab -d c").stderr.contains("the word -d has")
  })
}

test "a word that only begins with a dash is part of the draft, and not an option" with scenarios {
  with_samples(() => {
    word = each("-", "-3", "-.5", "- c")
    expect run_command("revise book ab '{word}' c -y 6 -s 2").stderr.contains("- (U+002D)")
    expect run_command("revise book ab -d '{word}' -y 6 -s 2") == refused_stray(word)
    expect run_command("revise book ab --lock '{word}' c -y 6 -s 2") == refused_stray("c")
  })
}

test "a draft may follow the options, with -- among its words" with scenarios {
  command = "revise book --year 6 --syllables 2 ab -- aaa"
  expect_with_book(short_words, command, printed("""
    Draft: ab aaa
      ab     a 1 + b 2 = 3
      aaa    a 1 + a 1 + a 1 = 3
      total  3 + 3 = 6
    Its total is exactly 6.
    The word aaa isn't approved, so it has to change.

    Found 2 revisions with 1 change for 6 in 2 syllables, counting all letters.
    Page 1 of 1.

    1. ab ba
      Word 2: replace aaa with ba
      ab     a 1 + b 2 = 3
      ba     b 2 + a 1 = 3
      total  3 + 3 = 6

    2. ab c
      Word 2: replace aaa with c
      ab     a 1 + b 2 = 3
      c      c 3 = 3
      total  3 + 3 = 6
    """))
}
