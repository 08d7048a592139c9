// Runs the board against standard input, the clock, the log and standard output.
import io
import streams
import system
import tasks
import time
import ./board { Board, Limits }
import ./history { History }
import ./interpreter { Interpreter }
import ./protocol { Event }

pub type Failure = input(Text) | log(io.Error) | output(io.Error)

pub fn Failure.message(self) -> Text {
  match self {
    :input(cause) => "can't read the input: {cause}"
    :log(error) => "can't keep the log: {error}"
    :output(error) => "can't write the output: {error}"
  }
}

// Returns when the input ends or the task is canceled. Unless the log itself has failed, every
// ticket has an outcome there by then.
pub fn run(take staff: List<Interpreter>, limits: Limits, log: Path) {
  claim never uses Stdout except [publish]

  (recalled, leftovers) = read_history(staff, log).finish()
  var board = Board.new(recalled, limits)
  {
    publish([Event.started] + leftovers, log)
    serve(edit board, log)
  } catch failure {
    // A log with a gap in it would mislead, so nothing is added after a failed write.
    if failure is not :log(_) {
      board.shut_down()
      record(lines_for(board.take_events()), log)
    }

    fail failure
  }

  board.shut_down()
  publish(board.take_events(), log)
}

fn read_history(take staff: List<Interpreter>, log: Path) -> History {
  var history = History.new(staff, Clock.now())
  io.open(log).each_line(line => history.read_line(line)) catch e {
    if e.reason is not :missing { fail Failure.log(e) }
  }

  history
}

fn serve(edit board: Board, log: Path) {
  started = Clock.monotonic()
  var lines = streams.LineReader.new(system.no_limit), has_ended = false
  while not has_ended and not tasks.is_canceled() {
    quiet_time = board.next_deadline().map(due => due - (Clock.monotonic() - started)) else forever
    (input, _) = tasks.race(() => Stdin.read(64 * 1024), () => tasks.sleep(max(quiet_time, 0s)))

    var chunk = List<u8>()
    match take input {
      :ok(bytes) => chunk = bytes
      :closed => has_ended = true
      :timed_out | :canceled => {}
      :failed(cause) => fail Failure.input("{cause}")
      :malformed => fail Failure.input("the read broke")
    }

    board.advance(Clock.monotonic() - started)
    publish(board.take_events(), log)

    // Each line is answered before the next, or in a burst a ring could run out before it's sent.
    while lines.next_from_buffer(edit chunk, has_ended) catch _ { panic("lines have no limit") } {
      if tasks.is_canceled() { return }
      board.handle_line(lines.line(), Clock.monotonic() - started)
      publish(board.take_events(), log)
    }
  }
}

// The log comes first, so that nobody acts on something that it doesn't have.
fn publish(events: [Event], log: Path) {
  claim before io.write_stdout(printed) { io.append_lines(lines: printed) returned _ }

  if events.is_empty() { return }
  lines = lines_for(events)
  record(lines, log)
  as_cleanup(() => io.write_stdout(lines)) catch e { fail Failure.output(e) }
}

fn record(lines: Str, log: Path) {
  tasks.uncanceled(forever, () => io.append_lines(log, lines)) catch e { fail Failure.log(e) }
}

fn lines_for(events: [Event]) -> Text {
  stamp = time.format_ms(Clock.now())
  events.map(event => "{stamp} {event.line()}\n").join("")
}
