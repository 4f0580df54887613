// Reads the command line a second time, for the order of its arguments, which Options loses.
import cli
import ./options { Common, Revising }

// The options of `revise`. Options itself won't do, since cli.parse refuses a type that has a file.
data Probe { common: Common, revising: Revising, operands: List<Text> }

Probe is cli.Cli { operands as "OPERAND" }

type Role = operand | option | option_before_its_value

// Asks cli what it makes of the argument by itself, so that no option has to be named here.
fn role_of(argument: Str) -> Role {
  if not argument.starts_with("-") { return :operand }

  // One argument can't give both required options, so there's always a complaint to go by.
  _ = cli.parse<Probe>("chronogram", [argument]) catch e {
    if e.reason is :missing_value { return :option_before_its_value }
    if e.operand_count > 0 { return :operand }  // such as -3
  }

  :option
}

const operands_before_draft = 2  // the command and the workbook

// Returns the first argument of the draft that an option parts from the one before it. The line has
// to be one that was accepted as `revise`.
pub fn first_stray(command_line: [Text]) -> Text? {
  var operands = 0, previous = Role.operand, options_have_ended = false
  for argument in command_line {
    if previous is :option_before_its_value {
      previous = :option
    } else if argument == "--" and not options_have_ended {
      options_have_ended = true
    } else {
      role = if options_have_ended { Role.operand } else { role_of(argument) }
      if role is :operand {
        if operands > operands_before_draft and previous is :option { return argument }
        operands += 1
      }

      previous = role
    }
  }

  none
}
