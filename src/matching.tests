import ./interpreter { BreakRule }
import ./roster
import ./ticket { Request }

// Everyone is signed in. Commas separate the roster's lines.
fn staff_of(lines: Str) -> List<Interpreter> {
  rule = BreakRule { work_limit: 45m, break_time: 10m }
  var staff = roster.parse(lines.replace(",", "\n")).map(entry => Interpreter.new(entry, rule))
  for edit person in staff { person.sign_in() }
  staff
}

fn ticket_for(language: Str) -> Ticket {
  Ticket.new(Request { ticket: "T", language, urgency: :routine }, 15m)
}

fn chosen(staff: [Interpreter], language: Str) -> Text {
  team = choose_team(staff, ticket_for(language)) else return "nobody"
  team.members().map(at => staff[at].name).join(" ")
}

test "only a free speaker of both languages is chosen" {
  var staff = staff_of("ann th my, bo th en, cy th en, di th en")
  staff[1].sign_out()
  staff[2].ring("other", 20s)
  expect chosen(staff, "en") == "di"
  expect chosen(staff, "km") == "nobody"
}

test "the only speaker of a language is saved for it" {
  expect chosen(staff_of("ann th en km, bo th en zh, cy th zh"), "en") == "bo"
  expect chosen(staff_of("bo th en zh, cy th zh, di th en"), "en") == "di"
}

test "one rare language counts for more than several common ones" {
  expect chosen(staff_of("ann th en km, bo th en zh ja, cy th zh ja"), "en") == "bo"
}

test "a language grows scarce as its speakers get busy" {
  var staff = staff_of("ann th en zh, bo th en ja, cy th zh, di th zh, ed th ja")
  expect chosen(staff, "en") == "ann"
  staff[2].ring("one", 20s)
  staff[3].ring("two", 20s)
  expect chosen(staff, "en") == "bo"
}

test "a busy speaker makes a language less scarce than none at all" {
  var staff = staff_of("ann th en km, bo th en ja, cy th ja")
  staff[2].ring("other", 20s)
  expect chosen(staff, "en") == "bo"
}

test "among equals, it's whoever has gone longest without a call" {
  var staff = staff_of("ann th en, bo th en")
  for (at, ended, next) in [(0, 0s, "bo"), (1, 2m, "ann"), (0, 3m, "bo")] {
    staff[at].ring("earlier", 20s)
    staff[at].accept("earlier")
    staff[at].start_call("earlier", ended)
    staff[at].end_call(ended)
    expect chosen(staff, "en") == next
  }
}

test "a ring goes on when someone better becomes free" {
  var staff = staff_of("ann th en km, bo th en")
  staff[0].ring("T", 20s)
  expect chosen(staff, "en") == "ann"
}

test "a relay needs a shared language, and has only two people" {
  expect chosen(staff_of("ann th my, bo th en, saw ksw en"), "ksw") == "saw bo"
  expect chosen(staff_of("bo th en, min my en, saw ksw my"), "ksw") == "nobody"
}

test "a direct interpreter is chosen before a relay, however scarce they are" {
  expect chosen(staff_of("bo th en, saw ksw en, ann th ksw km"), "ksw") == "ann"
}

test "a relay saves rare skills on both sides, and in its shared language" {
  expect chosen(staff_of("ann th en km, bo th en, eh ksw en mnw, saw ksw en"), "ksw") == "saw bo"
  expect chosen(staff_of("ann th shn, bo th en, cy th en, saw ksw shn en"), "ksw") == "saw bo"
}
