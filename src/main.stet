// The command line: it reads the workbook, runs one command and chooses the exit code.
import cli
import io
import ./goal { Goal, Positive }
import ./letters { Counting }
import ./parse
import ./report
import ./search { Search }
import ./workbook { Workbook }

// Finds phrases whose letter values add up to a year.
data Options {
  year: Positive,       // what the letters have to add up to
  syllables: Positive,  // how long a phrase has to be
  dotted: Bool,         // count only the dotted letters
  command: Command,
}

type Command =
  | count(workbook: cli.File)  // count the phrases that total the year

Options is cli.Cli {
  year as "-y --year N",
  syllables as "-s --syllables N",
  dotted as "-d --dotted",
  command as "COMMAND"
}

const exit_invalid_input = 2
const exit_output_lost = 3

// Ends the command, with a line on standard error for each message.
type Stop { exit_code: u8, messages: List<Text> }

fn load(file: cli.File) -> Workbook {
  text = io.read_text(file.path()) catch e {
    fail Stop { exit_code: exit_invalid_input, messages: [e.unquoted()] }
  }

  parse.read_workbook(text) catch e {
    messages = e.problems.map(problem => {
      place = if problem.line_number is some(number) { ":{number}" } else { "" }
      "{file.text()}{place}: {problem.message}"
    })

    fail Stop { exit_code: exit_invalid_input, messages }
  }
}

fn print(text: Str) {
  io.write_stdout(text) catch e {
    fail Stop {
      exit_code: exit_output_lost,
      messages: ["the output is incomplete: {e.unquoted()}"],
    }
  }
}

fn run(options: Options) {
  counting = if options.dotted { Counting.dotted_only } else { :every_letter }
  goal = Goal { year: options.year, syllables: options.syllables, counting }
  match options.command {
    :count(file) => print(report.phrase_count(Search(load(file), goal).count(), goal))
  }
}

fn main() -> u8 {
  options = cli.read<Options>("chronogram") catch e { return cli.report(e) }
  run(options) catch stop {
    for message in stop.messages { io.print_error("chronogram: {message}") }
    return stop.exit_code
  }

  0
}
