import ./interpreter { BreakRule }
import ./roster

// Restarts at 10:00. Each line begins with its hour and minute.
fn restart(lines: [Str]) -> (List<Interpreter>, Text) {
  rule = BreakRule { work_limit: 45m, break_time: 10m }
  staff = roster.parse("bo th en\nsaw ksw en").map(entry => Interpreter.new(entry, rule))
  var history = History.new(staff, time.parse("2027-03-01T10:00:00Z") else panic("it's a time"))
  for line in lines {
    history.read_line("2027-03-01T{line[..5]}:00.000Z{line[5..]}")
  }

  (recalled, events) = history.finish()
  (recalled, events.map(event => event.line()).join(", "))
}

test "what a killed run left open is closed" {
  (_, events) = restart([
    "09:50 queued A en urgent",
    "09:50 queued B en routine",
    "09:50 queued C km routine",
    "09:50 unmet C km routine no_interpreter",
    "09:51 connected A en urgent direct bo",
    "09:52 refused unknown_command unmet B en routine x",
    "09:53 queued D en rou",
  ])
  expect events == "unmet B en routine shutdown, ended A"
}

test "a break goes on for the time that's left" {
  call = "09:00 connected A ksw urgent relay saw en bo"
  expect restart([call, "09:56 ended A"]).1 == "break bo 360s, break saw 360s"
  expect restart([call, "09:50 ended A"]).1 == ""
  expect restart([call]).1 == "ended A, break bo 600s, break saw 600s"
}

test "minutes short of the limit are remembered" {
  (staff, _) = restart([
    "08:00 connected A en urgent direct bo",
    "09:00 ended A",
    "09:20 connected A en urgent direct bo",
    "09:30 ended A",
    "09:35 connected B en urgent direct bo",
    "09:55 ended B",
  ])
  expect staff.map(person => person.worked) == [30m, 0s]
}

test "a clock that was set back doesn't lengthen a break" {
  expect restart(["09:00 connected A en urgent direct bo", "23:00 ended A"]).1 == "break bo 600s"
}

test "a rotated log and a changed roster do no harm" {
  expect restart(["09:00 ended A", "09:00 connected B my urgent direct ann"]).1 == "ended B"
}
