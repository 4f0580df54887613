// Reads the command line a second time, for the order of its arguments, which main's Options lose.
import cli

data Line { arguments: List<Argument> }

// This has to have every option of `revise`, so that an option's value isn't taken for an operand.
type Argument =
  | operand(Text)
  | year(Text)
  | syllables(Text)
  | dotted
  | adjust(Text)
  | memory(Text)
  | lock(Text)
  | page(Text)
  | per_page(Text)

Line is cli.Cli

Argument is cli.Cli {
  operand as "OPERAND",
  year as "-y --year",
  syllables as "-s --syllables",
  dotted as "-d --dotted",
  lock as "-l --lock",
  page as "-p --page",
  per_page as "-n --per-page"
}

const operands_before_draft = 2  // the command and the workbook

// Returns the first argument of the draft that an option parts from the one before it.
pub fn first_stray(revise_line: [Str]) -> Text? {
  line = cli.parse<Line>("chronogram", revise_line) catch _ {
    panic("main has accepted the line, and Argument has all of its options")
  }

  var operands = 0
  for at, argument in line.arguments {
    :operand(text) = argument else continue
    if operands > operands_before_draft and line.arguments[at - 1] is not :operand(_) {
      return text
    }

    operands += 1
  }

  none
}
