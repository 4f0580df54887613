// Stops a command that takes too much memory.
//
// The search never sees the limit, or how much it has used. It's stopped from outside and never
// resumed, so running short can't make it give another answer. Its one duty is to let the watcher
// run, by calling `yield_to_watcher`.
import big { Integer }
import cores
import runtime
import tasks

const bytes_per_megabyte = 1 << 20

pub type Limit { megabytes: Integer }

pub const default_limit = Limit { megabytes: Integer.from_int(2048) }

pub Limit is Shown {
  fn text(self) -> Text { "{@megabytes}" }
}

pub Limit is FromText {
  misfit = "has to be a whole number of megabytes, 1 or more"

  fn read(text: Str) -> Limit? {
    if not text.bytes.all(byte => byte.is_digit()) { return none }
    megabytes = try Integer.parse_decimal(text)
    if megabytes.is_zero() { none } else { Limit { megabytes } }
  }
}

// No machine has the largest Size, so that does as well as any limit above it.
fn Limit.bytes(self) -> Size {
  bytes = @megabytes.mul_int(bytes_per_megabyte).to_int() else return Size.largest()
  Size.of(bytes) else Size.largest()
}

// A loop must call this each time round if what it keeps can grow to many times the workbook's
// size, as pairs of adjustments, lengths, tails, nodes and terms can. If it doesn't, the command
// still stops, but later and with a call stack before its message.
//
// Work inside `cores.map`, such as making the tallies, needn't call it, since the watcher runs
// while the caller waits.
pub fn yield_to_watcher() { _ = tasks.yield_now() }

// Returns the exit code of `work`, or that of `report_stop` if the work needs more than the limit.
//
// There are two guards. A watcher ends the program just past the limit, but it only gets a turn
// when the work waits or yields. So the runtime also stops the work, wherever it is, before the
// process has one and a half times the limit. That alone would do, but it prints a call stack.
pub fn run_within(
  limit: Limit,
  work: concurrent fn() -> u8,
  report_stop: concurrent fn() -> u8,
) -> u8 {
  // Settle the number of cores first, or a low limit would cut it, with a note on standard error.
  _ = cores.count()

  bytes = limit.bytes()
  tasks.set_process_memory_limit(bytes + bytes * 2 / 5)
  tasks.cancel_when(
    () => tasks.isolated(work),
    () => {
      while tasks.sleep(1ms) is :woke {
        if runtime.read(:memory) is some(used) and used > bytes { tasks.quit(report_stop()) }
      }
    },
  ) catch stop {
    if stop.reason is not :memory { panic("only the memory limit stops the work") }
    report_stop()
  }
}
