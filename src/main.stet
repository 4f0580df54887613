// Reads the command line, runs one command within the memory limit and returns its exit code.
import cli
import ./commands
import ./load
import ./memory
import ./options { Options }
import ./output
import ./stop { Stop }

fn run(options: Options, command_line: [Text]) {
  goal = options.common.goal()
  match options.command {
    :count(file) => commands.count_phrases(load.read_workbook(file, goal), goal)
    :list(file, wanted) => commands.list_phrases(load.read_workbook(file, goal), goal, wanted)
    :revise(file, words, revising) => {
      book = load.read_workbook(file, goal)
      draft = load.read_draft(book, words, revising.locked, command_line)
      commands.offer_revisions(book, goal, draft, revising.paging)
    }
  }
}

fn report_stop(reason: Stop) -> u8 {
  for message in reason.messages { output.complain(message) }
  reason.exit_code
}

fn main() -> u8 {
  // The help goes through `print`, so that losing it has the same exit code as any other output.
  options = cli.read<Options>("chronogram", prints_help: false) catch e {
    if e.reason is not :help { return cli.report(e) }
    help = e.help.map(line => "{line}\n").join("")
    output.print(help) catch reason { return report_stop(reason) }
    return 0
  }

  command_line = Env.args().map(argument => "{argument}")
  memory.run_within(
    options.common.memory,
    () => {
      run(options, command_line) catch reason { return report_stop(reason) }
      0
    },
    () => report_stop(stop.out_of_memory(options.common.memory, options.common.syllables)),
  )
}
