// Random shifts, in which desks and interpreters all act among each other. An observer sees only
// the lines that go in and come out, keeps its own books, and checks the rules in NOTES.md. It
// shares no code with the board.
import random
import ./board { Board, Limits }
import ./interpreter { BreakRule, Interpreter }
import ./roster

const ring_time = 20s
const max_wait = 3m
const work_limit = 2m
const break_time = 1m
const languages: List<Text> = ["th", "en", "my", "ksw", "km"]
const urgencies: List<Text> = ["emergency", "urgent", "routine"]

data Person {
  languages: List<Text>,
  is_in: Bool = false,
  ticket: Text? = none,
  has_accepted: Bool = false,
  since: Duration = 0s,  // When their ring or their call began.
  calls: List<(Duration, Duration)> = [],
}

data Visit {
  language: Text,
  urgency: Int,
  number: Int,
  arrived: Duration,
  is_connected: Bool = false,
  declined: Set<Text> = Set(),
  missed: Set<Text> = Set(),
}

data Observer {
  people: Map<Text, Person>,
  visits: Map<Text, Visit> = Map(),
  arrivals: Int = 0,
  now: Duration = 0s,
  seen: Set<Text> = Set(),
}

// Adds up their calls, back to the last pause that was as long as a break.
fn Person.needs_break(self, now: Duration) -> Bool {
  var worked = 0s, next = now
  for (start, end) in reverse @calls {
    if next - end >= break_time { break }
    worked += end - start
    next = start
  }

  worked >= work_limit
}

fn Person.covers(self, visit: Visit) -> Bool {
  @languages.has("th") and @languages.has(visit.language)
}

fn Observer.names_where(self, is_wanted: fn(Str, Person) -> Bool) -> List<Text> {
  @people.keys().filter(name => is_wanted(name, @people[name]))
}

fn Observer.free(self) -> List<Text> {
  @names_where(
    (_, person) => person.is_in and person.ticket is none and not person.needs_break(@now)
  )
}

fn Observer.team(self, ticket: Str) -> List<Text> {
  @names_where((_, person) => person.ticket == ticket)
}

// The free direct interpreters who haven't turned this visit down or let it ring.
fn Observer.untried_direct(self, visit: Visit) -> List<Text> {
  @free().filter(name => {
    @people[name].covers(visit) and not visit.declined.has(name) and not visit.missed.has(name)
  })
}

// A direct interpreter counts as both ends of the chain.
fn Observer.could_serve(self, names: [Text], visit: Visit) -> Bool {
  willing = names.filter(name => not visit.declined.has(name)).map(name => @people[name].languages)
  willing.any(first => willing.any(second => {
    first.has(visit.language) and second.has("th") and first.any(shared => second.has(shared))
  }))
}

// How many free people speak the scarcest of someone's other languages.
fn Observer.cover_for(self, name: Str, visit: Visit) -> Int {
  others = @people[name].languages.filter(other => other != "th" and other != visit.language)
  others.map(other => @free().count(free => @people[free].languages.has(other))).min() else 1000
}

fn Observer.see_ring(edit self, name: Str, ticket: Str) {
  visit = @visits[ticket]
  expect @free().has(name) and not visit.declined.has(name) and not visit.is_connected
  if @people[name].covers(visit) {
    for rival in @untried_direct(visit) {
      expect @cover_for(name, visit) >= @cover_for(rival, visit)
    }
  } else {
    expect @untried_direct(visit).is_empty()
  }

  for id, other in @visits {
    if (other.urgency, other.number) < (visit.urgency, visit.number) and @team(id).is_empty() {
      expect not @could_serve([name], other)
    }
  }

  @people[name] = Person { ..@people[name], ticket, has_accepted: false, since: @now }
}

fn Observer.see_connection(edit self, ticket: Str, names: [Str]) {
  expect not @visits[ticket].is_connected and @team(ticket).size == names.size
  @visits[ticket].is_connected = true
  for name in names {
    edit person = @people[name]
    expect person.ticket == ticket and person.has_accepted and not person.needs_break(@now)
    person.since = @now
  }
}

fn Observer.see_release(edit self, name: Str, ticket: Str, reason: Str) {
  expect @people[name].ticket == ticket and not @visits[ticket].is_connected
  @people[name].ticket = none
  if reason == "declined" { @visits[ticket].declined.add(name) }
  if reason == "unanswered" {
    expect not @people[name].has_accepted and @now - @people[name].since >= ring_time
    @visits[ticket].missed.add(name)
  }

  @seen.add(reason)
}

fn Observer.see(edit self, line: Str) {
  match line.words().list() {
    ["queued", ticket, language, word] => {
      expect not @visits.has(ticket)
      urgency = urgencies.find(word) else panic("it's an urgency")
      @arrivals += 1
      @visits[ticket] = Visit { language, urgency, number: @arrivals, arrived: @now }
    }
    ["ring", name, ticket, _, _] => @see_ring(name, ticket)
    ["released", name, ticket, reason] => @see_release(name, ticket, reason)
    ["away", name] => @people[name].is_in = false
    ["connected", ticket, _, _, "direct", name] => {
      expect @people[name].covers(@visits[ticket])
      @see_connection(ticket, [name])
    }
    ["connected", ticket, language, _, "relay", first, shared, second] => {
      expect @untried_direct(@visits[ticket]).is_empty()
      expect @people[first].languages.has(language) and @people[first].languages.has(shared)
      expect @people[second].languages.has("th") and @people[second].languages.has(shared)
      @see_connection(ticket, [first, second])
      @seen.add("relay")
    }
    ["ended", ticket] => {
      expect @visits.swap_remove(ticket) is some(visit) and visit.is_connected
      for name in @team(ticket) {
        edit person = @people[name]
        person.calls.push((person.since, @now))
        person.ticket = none
      }
    }
    ["unmet", ticket, _, _, reason] => {
      visit = @visits.swap_remove(ticket) else panic("only an open ticket is unmet")
      expect not visit.is_connected and @team(ticket).is_empty()
      if reason == "timed_out" { expect @now - visit.arrived >= max_wait }
      if reason is "no_interpreter" | "declined" { expect not @could_serve(@people.keys(), visit) }
      @seen.add(reason)
    }
    ["break", name, _] => {
      expect @people[name].needs_break(@now)
      @seen.add("break")
    }
    ["back", name] => expect not @people[name].needs_break(@now)
    ["refused", ..] => {}
    else => panic("unexpected line: {line}")
  }
}

// After each step, nothing that could be done is left undone.
fn Observer.see_all(edit self, edit board: Board) {
  for event in board.take_events() { @see(event.line()) }
  for ticket, visit in @visits {
    if visit.is_connected { continue }
    expect @now - visit.arrived < max_wait and @could_serve(@people.keys(), visit)

    team = @team(ticket)
    if team.is_empty() {
      expect not @could_serve(@free(), visit)
    } else {
      expect team.size <= 2 and @could_serve(team, visit)
      expect team.all(name => @people[name].is_in)
      rung = team.filter(name => not @people[name].has_accepted)
      expect not rung.is_empty() and rung.all(name => @now - @people[name].since < ring_time)
    }
  }
}

fn pick(edit rng: random.Rng, words: [Text]) -> Text { words[rng.below(words.size)] }

// Makes up a command, which may well be a mistaken one, and notes what it says.
fn Observer.next_command(edit self, edit rng: random.Rng) -> Text {
  name = pick(edit rng, @people.keys())
  any_ticket = "T{rng.below(8)}"
  edit person = @people[name]
  ticket: Text = if rng.below(8) > 0 and person.ticket is some(own) { own } else { any_ticket }
  match rng.below(20) {
    0..=3 => "request {any_ticket} {pick(edit rng, languages)} {pick(edit rng, urgencies)}"
    4 => "withdraw {ticket}"
    5..=6 => "end {ticket}"
    7..=8 => "decline {name} {ticket}"
    9..=11 => {
      person.is_in = true
      "in {name}"
    }
    12 => {
      person.is_in = false
      "out {name}"
    }
    else => {
      if person.ticket == ticket { person.has_accepted = true }
      "accept {name} {ticket}"
    }
  }
}

// Returns the kinds of thing that happened.
fn run_shift(seed: u32, steps: Int) -> Set<Text> {
  var rng = random.new(seed), staff = List<Interpreter>(), observer = Observer { people: Map() }
  for number in 0..2 + rng.below(6) {
    var spoken = copy languages
    rng.shuffle(edit spoken)
    spoken.truncate(2 + rng.below(2))
    entry = roster.Entry { name: "p{number}", languages: spoken }
    staff.push(Interpreter.new(entry, BreakRule { work_limit, break_time }))
    observer.people[entry.name] = Person { languages: entry.languages }
  }

  var board = Board.new(staff, Limits { ring_time, max_wait })
  for _ in 0..steps {
    if rng.below(5) == 0 {
      observer.now += 10s * (1 + rng.below(3))
      board.advance(observer.now)
    } else {
      board.handle_line(observer.next_command(edit rng), observer.now)
    }

    observer.see_all(edit board)
  }

  board.shut_down()
  observer.see_all(edit board)
  expect observer.visits.is_empty()
  observer.seen
}

test "the rules hold through any shift" (seed: u32) { _ = run_shift(seed, 300) }

test "the shifts reach the cases that matter" {
  var seen = Set<Text>()
  for seed in 0..20 { seen.add_all(run_shift(u32(seed), 300)) }
  for kind in "relay break replaced no_partner unanswered timed_out no_interpreter".words() {
    expect seen.has(kind)
  }
}
