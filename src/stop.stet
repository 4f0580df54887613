// The ways that a command can end early, with their exit codes.
import io
import ./memory
import ./syllables { Range }

// Ends the command, with a line on standard error for each message.
pub type Stop { pub readonly exit_code: u8, pub readonly messages: List<Text> }

pub fn nothing_to_offer(take message: Text) -> Stop { Stop { exit_code: 1, messages: [message] } }

pub fn invalid_input(take messages: List<Text>) -> Stop { Stop { exit_code: 2, messages } }

pub fn output_lost(cause: io.Error) -> Stop {
  Stop { exit_code: 3, messages: ["the output is incomplete: {cause.unquoted()}"] }
}

pub fn out_of_memory(limit: memory.Limit, lengths: Range) -> Stop {
  narrower = if lengths.single() is none { "try a narrower range of --syllables, " } else { "" }
  advice = "{narrower}use fewer patterns or fewer words with two readings, or raise --memory"
  Stop { exit_code: 4, messages: ["the search needs more than {limit} MB of memory; {advice}"] }
}
