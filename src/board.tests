import ./interpreter { BreakRule }

const limits = Limits { ring_time: 20s, max_wait: 15m }
const rule = BreakRule { work_limit: 45m, break_time: 10m }

// Everyone is signed in. In these tests, commas separate lines.
fn board_of(lines: Str) -> Board {
  staff = roster.parse(lines.replace(",", "\n")).map(entry => Interpreter.new(entry, rule))
  var board = Board.new(staff, limits)
  for edit person in board.staff { person.sign_in() }
  board
}

fn Board.heard(edit self) -> Text { @take_events().map(event => event.line()).join(", ") }

fn Board.send(edit self, lines: Str) -> Text {
  for line in lines.split(',') { @handle_line(line, @now) }
  @heard()
}

fn Board.wait(edit self, time: Duration) -> Text {
  @advance(@now + time)
  @heard()
}

// Has ann take a call of this length, and returns what happens when it ends.
fn Board.work(edit self, length: Duration) -> Text {
  expect @send("request W my routine, accept ann W").ends_with("direct ann")
  expect @wait(length) == ""
  @send("end W")
}

test "a call starts when its interpreter accepts, and they're free again when it ends" {
  var board = board_of("ann th my")
  expect board.send("request A my routine") == "queued A my routine, ring ann A my routine"
  expect board.send("request B my routine") == "queued B my routine"
  expect board.send("accept ann A") == "connected A my routine direct ann"
  expect board.send("end A") == "ended A, ring ann B my routine"
}

test "the most urgent ticket goes first, and then the oldest" {
  var board = board_of("ann th my")
  _ = board.send("out ann, request A my routine, request B my urgent, request C my urgent")
  expect board.send("request D my emergency, in ann")
    == "queued D my emergency, ring ann D my emergency"
  expect board.send("accept ann D, end D").ends_with("ring ann B my urgent")
  expect board.send("accept ann B, end B").ends_with("ring ann C my urgent")
  expect board.send("accept ann C, end C").ends_with("ring ann A my routine")
}

test "a ticket that has to wait doesn't hold up one for another language" {
  var board = board_of("ann th my, bo th en")
  expect board.send("out ann, request A my emergency, request B en routine")
    == "queued A my emergency, queued B en routine, ring bo B en routine"
}

test "signing out passes a ring on, but doesn't cut a call short" {
  var board = board_of("ann th my, bo th my")
  _ = board.send("request A my routine")
  expect board.send("out ann") == "released ann A signed_out, ring bo A my routine"
  _ = board.send("accept bo A, request B my routine")
  expect board.send("out bo") == ""
  expect board.send("end A") == "ended A"
}

test "a command that doesn't fit is refused, and changes nothing" {
  var board = board_of("ann th my, bo th en")
  _ = board.send("request A my routine, request B en routine, accept bo B")
  (line, reason) = each(
    ("request A en urgent", "ticket_in_use"),
    ("request B en urgent", "ticket_in_use"),
    ("request C TH urgent", "thai_requested"),
    ("accept bo A", "not_ringing"),
    ("accept bo B", "not_ringing"),
    ("accept ann B", "not_ringing"),
    ("in cy", "unknown_interpreter"),
    ("decline bo B", "not_ringing"),
    ("withdraw C", "unknown_ticket"),
    ("end A", "not_connected"),
  )
  before = copy board
  expect board.send(line) == "refused {reason} {line}"
  expect board == before
}

test "shutting down gives every ticket an outcome" {
  var board = board_of("ann th my, bo th en")
  _ = board.send("request A my routine, request B en routine, accept bo B, request C en urgent")
  board.shut_down()
  expect board.heard()
    == "unmet C en urgent shutdown, released ann A closed, unmet A my routine shutdown, ended B"
}

test "an unanswered ring moves on, and a late answer is refused" {
  var board = board_of("ann th my, bo th my")
  _ = board.send("request A my routine")
  expect board.next_deadline() == 20s
  expect board.wait(20s - 1us) == ""
  expect board.wait(1us) == "released ann A unanswered, ring bo A my routine"
  expect board.send("accept ann A") == "refused not_ringing accept ann A"
  expect board.wait(20s) == "released bo A unanswered, ring ann A my routine"
}

test "an emergency keeps its only interpreter, though they miss a ring" {
  var board = board_of("ann th my")
  _ = board.send("request A my emergency, request B my routine")
  expect board.wait(20s) == "released ann A unanswered, ring ann A my emergency"
}

test "three missed rings in a row sign someone out" {
  var board = board_of("ann th my")
  _ = board.send("request A my routine, request B my routine")
  for _ in 0..2 { _ = board.wait(20s) }
  _ = board.send("accept ann A, end A")
  for _ in 0..2 {
    expect board.wait(20s) == "released ann B unanswered, ring ann B my routine"
  }

  expect board.wait(20s) == "released ann B unanswered, away ann"
  expect board.send("in ann") == "ring ann B my routine"
  expect board.wait(20s) == "released ann B unanswered, ring ann B my routine"
}

test "a ticket that waits too long is unmet, but a call may go on" {
  var board = board_of("ann th my, bo th en")
  _ = board.send("out ann, request A my routine, request B en routine, accept bo B")
  expect board.wait(15m - 1s) == ""
  _ = board.send("in ann")
  expect board.wait(1s) == "released ann A closed, unmet A my routine timed_out"
  expect board.next_deadline() is none
}

test "a withdrawn ticket frees its interpreter, whether ringing or in the call" {
  var board = board_of("ann th my")
  _ = board.send("request A my routine, request B my routine, request C my routine")
  expect board.send("withdraw A")
    == "released ann A closed, unmet A my routine withdrawn, ring ann B my routine"
  _ = board.send("accept ann B")
  expect board.send("withdraw B") == "ended B, ring ann C my routine"
  expect board.send("request A my routine, withdraw A")
    == "queued A my routine, unmet A my routine withdrawn"
}

test "whoever declines isn't rung for that ticket again" {
  var board = board_of("ann th my, bo th my")
  _ = board.send("request A my routine")
  expect board.send("decline ann A") == "released ann A declined, ring bo A my routine"
  expect board.wait(20s) == "released bo A unanswered, ring bo A my routine"
  expect board.send("decline bo A") == "released bo A declined, unmet A my routine declined"
}

test "a decline shows that someone is still there" {
  var board = board_of("ann th my")
  _ = board.send("request A my routine, request B my routine")
  for _ in 0..2 { _ = board.wait(20s) }
  _ = board.send("decline ann A")
  expect board.wait(20s) == "released ann B unanswered, ring ann B my routine"
}

test "the desk hears at once if nobody on the roster could help" {
  var board = board_of("ann th my")
  expect board.send("request A km emergency")
    == "queued A km emergency, unmet A km emergency no_interpreter"
}

test "a relay rings both at once, and starts when the second accepts" {
  var board = board_of("bo th en, saw ksw en")
  expect board.send("request A ksw urgent")
    == "queued A ksw urgent, ring saw A ksw urgent, ring bo A ksw urgent"
  (first, second) = each(("bo", "saw"), ("saw", "bo"))
  expect board.send("accept {first} A") == ""
  expect board.send("request B en emergency") == "queued B en emergency"
  expect board.send("accept {second} A") == "connected A ksw urgent relay saw en bo"
  expect board.send("end A") == "ended A, ring bo B en emergency"
}

test "whoever has accepted a relay stays while another partner is rung" {
  var board = board_of("bo th en, cy th my, saw ksw en my")
  _ = board.send("request A ksw urgent, accept saw A")
  expect board.wait(20s) == "released bo A unanswered, ring cy A ksw urgent"
  expect board.send("accept cy A") == "connected A ksw urgent relay saw my cy"
}

test "half a relay is let go if there's no partner, and goes to the most urgent ticket" {
  var board = board_of("bo th en, saw ksw en")
  _ = board.send("request A ksw urgent, accept bo A, request B en emergency, request C en routine")
  expect board.send("out saw")
    == "released saw A signed_out, released bo A no_partner, ring bo B en emergency"
}

test "a relay that hasn't started gives way to a direct interpreter" {
  var board = board_of("ann th ksw, bo th en, saw ksw en")
  _ = board.send("out ann, request A ksw urgent, accept bo A")
  expect board.send("in ann")
    == "released bo A replaced, released saw A replaced, ring ann A ksw urgent"
  expect board.send("accept saw A") == "refused not_ringing accept saw A"
}

test "a relay is tried when the direct interpreter doesn't answer" {
  var board = board_of("ann th ksw, bo th en, saw ksw en")
  _ = board.send("request A ksw urgent")
  expect board.wait(20s) == "released ann A unanswered, ring saw A ksw urgent, ring bo A ksw urgent"
}

test "withdrawing frees both halves of a relay" {
  var board = board_of("bo th en, saw ksw en")
  _ = board.send("request A ksw urgent, accept bo A")
  expect board.send("withdraw A")
    == "released bo A closed, released saw A closed, unmet A ksw urgent withdrawn"
}

test "reaching the limit brings a whole break, even with an emergency waiting" {
  var board = board_of("ann th my")
  expect board.work(45m) == "ended W, break ann 600s"
  expect board.send("request A my emergency, out ann, in ann") == "queued A my emergency"
  expect board.wait(10m - 1us) == ""
  expect board.wait(1us) == "back ann, ring ann A my emergency"
  expect board.send("accept ann A, end A").ends_with("ended A")
}

test "calls add up across short pauses" {
  var board = board_of("ann th my")
  expect board.work(45m - 1us) == "ended W"
  _ = board.wait(10m - 1us)
  expect board.work(1us) == "ended W, break ann 600s"
}

test "a pause as long as a break starts the count again" {
  var board = board_of("ann th my")
  expect board.work(44m) == "ended W"
  _ = board.wait(10m)
  expect board.work(44m) == "ended W"
}

test "a long relay isn't cut off, and both get a break when it's withdrawn" {
  var board = board_of("bo th en, saw ksw en")
  _ = board.send("request A ksw urgent, accept bo A, accept saw A")
  expect board.wait(3h) == ""
  expect board.send("withdraw A") == "ended A, break bo 600s, break saw 600s"
}
