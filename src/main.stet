// interpreter-queue --roster FILE --log-folder FOLDER
//
// Connects a hospital's visitors with interpreters. README.md lists the lines that it reads and
// writes.
import cli
import io
import sockets
import system
import ./board { Limits }
import ./interpreter { BreakRule, Interpreter, Period }
import ./roster
import ./worker

// Connects waiting visitors with interpreters. Reads commands on standard input, and prints and
// logs what happens.
data Options {
  roster: cli.File,          // the interpreters, one on each line: a name and their languages
  log_folder: cli.File,      // where to keep calls.log
  ring_time: Period = 20s,   // how long to ring someone before moving on
  max_wait: Period = 15m,    // how long a ticket may wait before it's unmet
  work_limit: Period = 45m,  // how much continuous time in calls brings a break
  break_time: Period = 10m,  // how long a break lasts
}

Options is cli.Cli {
  roster as "--roster FILE"
  log_folder as "--log-folder FOLDER"
  ring_time as "--ring-time TIME"
  max_wait as "--max-wait TIME"
  work_limit as "--work-limit TIME"
  break_time as "--break-time TIME"
}

// After a signal, a stalled reader can hold the worker up for 5 s. The rest is for the log.
const grace = 10s

fn report(exit_code: u8, message: Str) -> u8 {
  io.report(exit_code, "interpreter-queue: {system.unquoted_line(message)}")
}

fn start(options: Options) -> u8 {
  text = io.read_text(options.roster.path()) catch e { return report(2, "{e}") }
  entries = roster.parse(text) catch e { return report(2, "{options.roster}: {e.message()}") }
  rule = BreakRule { work_limit: options.work_limit, break_time: options.break_time }
  staff = entries.map(entry => Interpreter.new(entry, rule))

  // Two workers would each give the same people an assignment.
  folder = options.log_folder.path()
  io.make_folders(folder) catch e { return report(2, "{e}") }
  _lock = io.lock("{folder}/", 0s) catch e {
    if e.reason is :busy {
      return report(2, "another worker is using {options.log_folder}")
    }

    return report(2, "{e}")
  }

  limits = Limits { ring_time: options.ring_time, max_wait: options.max_wait }
  worker.run(staff, limits, "{folder}/calls.log") catch e { return report(1, e.message()) }
  0
}

fn main() -> u8 {
  options = cli.read<Options>("interpreter-queue") catch e { return cli.report(e) }
  (exit_code, received) = sockets.until_signal([:int, :term, :hup], grace, () => start(options))
  if received is some(signal) and exit_code == 0 { Signals.exit_with_signal(signal) }
  exit_code
}
