// These tests run the real main on a simulated machine.
import server/scenarios {
  CommandResult, HostProcess, main_host, read_file, run_command, start_command, wait,
}

const arguments = "--roster roster --log-folder log"
const staff = "ann th my\nbo th en\nsaw ksw en\n"

fn with_worker(scene: fn()) {
  scenarios.run(
    main,
    autostart: false,
    files: [("roster", staff), ("bad", "ann th my\nbo\n")],
    scene,
  )
}

// Leaves out the times, and puts commas between the lines.
fn events_in(text: Str) -> Text { text.lines().map(line => line.cut(' ').1 else "").join(", ") }

fn log() -> Text { read_file("log/calls.log") else panic("there's no log") }

fn send(process: HostProcess, lines: Str) {
  process.type_text("{lines.replace(",", "\n")}\n")
  wait(100ms)
}

test "what happens is printed and logged, with its time" with scenarios {
  with_worker(() => {
    run = run_command(arguments, input: "in ann\r\nrequest A my urgent\n\nhi\naccept ann A\nend A")
    expect run.exit_code == 0 and run.stderr == ""
    expect events_in(run.stdout)
      == [
        "started",
        "queued A my urgent",
        "ring ann A my urgent",
        "refused unknown_command hi",
        "connected A my urgent direct ann",
        "ended A",
      ].join(", ")
    expect run.stdout.starts_with("2027-03-01T09:00:")
    expect log() == run.stdout
  })
}

test "a command may arrive in pieces" with scenarios {
  with_worker(() => {
    process = start_command(arguments)
    process.type_text("request A m")
    wait(1s)
    send(process, "y urgent")
    expect events_in(process.stdout()) == "started, queued A my urgent"
  })
}

test "a waiting visitor is logged as unmet, however the worker is stopped" with scenarios {
  with_worker(() => {
    process = start_command(arguments)
    send(process, "request A my urgent")
    match each(0..3) {
      0 => {
        process.close_input()
        expect process.wait_for_exit(1s) == 0
        expect process.stdout() == log()
      }
      1 => {
        process.signal(:term)
        expect process.wait_for_exit(1s) == 143
        expect process.stdout() == log()
      }
      else => {
        process.close_output()
        send(process, "in ann")
        expect process.wait_for_exit(1s) == 1
        expect process.stderr().contains("can't write the output")
      }
    }

    expect log().ends_with(" unmet A my urgent shutdown\n")
  })
}

test "a connection that can't be logged isn't announced" with scenarios {
  with_worker(() => {
    process = start_command(arguments)
    send(process, "in ann, request A my urgent")
    main_host().edit_disk(disk => disk.free_bytes = 0)
    send(process, "accept ann A")
    expect process.wait_for_exit(1s) == 1
    expect process.stderr().contains("can't keep the log")
    expect not process.stdout().contains("connected")
  })
}

test "a second worker refuses to start" with scenarios {
  with_worker(() => {
    send(start_command(arguments), "in ann")
    expect run_command(arguments)
      == CommandResult { exit_code: 2, stderr: "interpreter-queue: another worker is using log\n" }
  })
}

test "a bad roster or option stops it from starting" with scenarios {
  with_worker(() => {
    expect run_command("--roster bad --log-folder log") == CommandResult {
      exit_code: 2,
      stderr: "interpreter-queue: bad: line 2: expected a name and at least two languages\n",
    }

    expect run_command("--roster missing --log-folder log").exit_code == 2
    expect run_command("{arguments} --ring-time 0s").exit_code == 2
  })
}

test "several rings and waits run out side by side, with no input" with scenarios {
  with_worker(() => {
    process = start_command("{arguments} --ring-time 10s --max-wait 15s")
    send(process, "in ann, in bo, request A my urgent")
    wait(2s)
    send(process, "request B en routine")
    wait(1m)
    expect process.stdout().lines()[5..].map(line => "{line[17..19]}{line[24..]}") == [
      "10 released ann A unanswered",
      "10 ring ann A my urgent",
      "12 released bo B unanswered",
      "12 ring bo B en routine",
      "15 released ann A closed",
      "15 unmet A my urgent timed_out",
      "17 released bo B closed",
      "17 unmet B en routine timed_out",
    ]
  })
}

test "the end of a break rings for whoever is waiting" with scenarios {
  with_worker(() => {
    process = start_command("{arguments} --work-limit 5m --break-time 2m")
    send(process, "in ann, request A my urgent, accept ann A")
    wait(5m)
    send(process, "request B my urgent, end A")
    wait(119s)
    expect events_in(process.stdout()).ends_with("ended A, break ann 120s")
    wait(2s)
    expect events_in(process.stdout()).ends_with("back ann, ring ann B my urgent")
  })
}

test "after a kill, the next run closes the open tickets and keeps the break" with scenarios {
  with_worker(() => {
    first = start_command(arguments)
    send(first, "in ann, request A my urgent, accept ann A")
    wait(50m)
    send(first, "end A, request B my urgent")
    first.signal(:kill)
    wait(4m)

    second = start_command(arguments)
    send(second, "in ann, request C my urgent")
    expect events_in(second.stdout()).starts_with("started, unmet B my urgent shutdown, break ann")
    wait(359s)
    expect events_in(second.stdout()).ends_with("queued C my urgent")
    wait(2s)
    expect events_in(second.stdout()).ends_with("back ann, ring ann C my urgent")
  })
}

test "whatever fails, each announced ticket has one outcome after a restart" with scenarios {
  with_worker(() => {
    input = "in ann\nrequest A my urgent\naccept ann A\nrequest B my urgent\n"
    printed = simulate(() => run_command(arguments, input: input).stdout)
    expect run_command(arguments).exit_code == 0
    for line in printed.lines() { expect log().contains(line) }
    for ticket in ["A", "B"] {
      if printed.contains("queued {ticket}") {
        expect log().count("connected {ticket} my urgent direct ann\n")
            + log().count("unmet {ticket} my urgent shutdown\n")
          == 1
      }
    }
  })
}
