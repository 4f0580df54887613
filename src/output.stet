// Writes to standard output and standard error.
import io
import ./stop

pub fn print(text: Str) {
  io.with_stdout(add => add(text)) catch e { fail stop.output_lost(e) }
}

pub fn complain(message: Str) { io.print_error("chronogram: {message}") }
