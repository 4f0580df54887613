// Reads the workbook and the draft that the command line gives, and stops at any mistake in them.
import cli
import io
import ./arguments
import ./draft { Draft }
import ./goal { Goal }
import ./output
import ./parse
import ./stop
import ./warning
import ./workbook { Workbook }

// Reads the workbook, and warns of the words that it leaves unused.
pub fn read_workbook(file: cli.File, goal: Goal) -> Workbook {
  // Nothing is searched with an option that the workbook has nothing for.
  claim if succeeds and goal.counting is :dotted_only {
    any _, letter in result.values { letter.is_dotted }
  }

  claim if succeeds and goal.most_adjustments > 0 { not result.adjustments.is_empty() }

  text = io.read_text(file.path()) catch e { fail stop.invalid_input([e.unquoted()]) }

  book = parse.read_workbook(text) catch e {
    messages = e.problems.map(problem => {
      place = if problem.line_number is some(number) { ":{number}" } else { "" }
      "{file.text()}{place}: {problem.message}"
    })

    fail stop.invalid_input(messages)
  }

  for found in warning.find_all(book) {
    output.complain("{file.text()}:{found.line_number}: warning: {found.message()}")
  }

  var messages = List<Text>()
  if goal.counting is :dotted_only and not book.values.any((_, letter) => letter.is_dotted) {
    messages.push("--dotted needs a letter marked dotted under [letters]")
  }

  if goal.most_adjustments > 0 and book.adjustments.is_empty() {
    messages.push("--adjust needs a line under [adjustments]")
  }

  if not messages.is_empty() { fail stop.invalid_input(messages) }
  book
}

pub fn read_draft(book: Workbook, words: [Text], locked: [Text], command_line: [Text]) -> Draft {
  // A second word after one --lock would otherwise join the draft, and not be locked.
  if arguments.first_stray(command_line) is some(stray) {
    advice = "repeat --lock for each locked word, or quote its words"
    message = "the argument \"{stray}\" is apart from the rest of the draft; {advice}"
    fail stop.invalid_input([message])
  }

  parse.read_draft(book, words.join(" "), locked) catch e { fail stop.invalid_input(e.messages) }
}
