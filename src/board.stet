// The switchboard: who is waiting, who is being rung and who is in a call. It uses no ports. It's
// told the time and the commands, and keeps a list of the events that follow from them.
import ./interpreter { Interpreter, Period }
import ./matching { Team }
import ./protocol { Command, Connection, Event, Refusal, Release, Unmet }
import ./roster
import ./ticket { Request, Ticket }

pub data Limits { ring_time: Period, max_wait: Period }

pub type Board {
  limits: Limits,
  staff: List<Interpreter>,
  queue: List<Ticket> = [],  // By urgency, and then by arrival.
  calls: List<Text> = [],    // The tickets that are connected.
  now: Duration = 0s,
  events: List<Event> = [],
}

pub fn Board.new(take staff: List<Interpreter>, limits: Limits) -> Board { Board { limits, staff } }

// Returns what has happened since the last time that it was asked.
pub fn Board.take_events(edit self) -> List<Event> { replace(edit @events, []) }

pub fn Board.handle_line(edit self, line: [u8], now: Duration) {
  @advance(now)
  {
    if protocol.parse(line) is some(command) { @apply(command) }
  } catch reason {
    @events.push(protocol.refusal_of(line, reason))
  }
}

// The next time at which something will happen without a command.
pub fn Board.next_deadline(self) -> Duration? {
  (@queue.map(ticket => ticket.deadline) + @staff.filter_map(person => person.deadline())).min()
}

// Whatever has come due happens now, however late that is, so a new ring always gets its full time.
pub fn Board.advance(edit self, now: Duration) {
  @now = now
  if @next_deadline() is some(deadline) and deadline <= now {
    while @queue.find_where(ticket => ticket.deadline <= now) is some(place) {
      @give_up(place, :timed_out)
    }

    for person in 0..@staff.size {
      if @staff[person].activity is :ringing(ticket, until) and until <= now {
        @miss_ring(person, ticket)
      }

      if @staff[person].return_from_break(now) { @events.push(:back(@staff[person].name)) }
    }

    @dispatch()
  }
}

// Closes every ticket, so that none is left without an outcome.
pub fn Board.shut_down(edit self) {
  while not @queue.is_empty() { @give_up(0, :shutdown) }
  while not @calls.is_empty() { @end_call(0) }
}

fn Board.apply(edit self, command: Command) {
  match command {
    :request(request) => @enqueue(request)
    :withdraw(ticket) => @withdraw(ticket)
    :end(ticket) => @end_call(@calls.find(ticket) else fail Refusal.not_connected)
    :sign_in(name) => @staff[@find_person(name)].sign_in()
    :sign_out(name) => @sign_out(@find_person(name))
    :accept(name, ticket) => @staff[@find_rung(name, ticket)].accept(ticket)
    :decline(name, ticket) => @decline(@find_person(name), ticket)
  }

  @dispatch()
}

fn Board.find_person(self, name: Str) -> Size {
  @staff.find_where(person => person.name == name) else fail Refusal.unknown_interpreter
}

fn Board.find_rung(self, name: Str, ticket: Str) -> Size {
  person = @find_person(name)
  if not @staff[person].is_rung_for(ticket) { fail Refusal.not_ringing }
  person
}

fn Board.find_queued(self, id: Str) -> Size? { @queue.find_where(ticket => ticket.id == id) }

fn Board.place_of_rung(self, id: Str) -> Size {
  @find_queued(id) else panic("people are only rung for a queued ticket")
}

fn Board.enqueue(edit self, request: Request) {
  if request.language == roster.thai { fail Refusal.thai_requested }
  if @find_queued(request.ticket) is not none or @calls.has(request.ticket) {
    fail Refusal.ticket_in_use
  }

  place = @queue.partition_point(ticket => Int(ticket.urgency) <= Int(request.urgency))
  @queue.insert(place, Ticket.new(request, @now + @limits.max_wait))
  @events.push(:queued(request))
  if not matching.can_ever_serve(@staff, @queue[place]) { @give_up(place, :no_interpreter) }
}

fn Board.withdraw(edit self, ticket: Str) {
  if @find_queued(ticket) is some(place) { return @give_up(place, :withdrawn) }
  @end_call(@calls.find(ticket) else fail Refusal.unknown_ticket)
}

fn Board.decline(edit self, person: Size, ticket: Str) {
  if not @staff[person].is_held_for(ticket) { fail Refusal.not_ringing }
  @release(person, ticket, :declined)
  @staff[person].forget_missed_rings()

  place = @place_of_rung(ticket)
  @queue[place].declined.add(person)
  if not matching.can_ever_serve(@staff, @queue[place]) { @give_up(place, :declined) }
}

// Someone who signs out during a call finishes it.
fn Board.sign_out(edit self, person: Size) {
  if @staff[person].activity is :ringing(ticket, _) | :accepted(ticket) {
    @release(person, ticket, :signed_out)
  }

  @staff[person].sign_out()
}

fn Board.miss_ring(edit self, person: Size, ticket: Str) {
  @release(person, ticket, :unanswered)
  @queue[@place_of_rung(ticket)].missed.add(person)
  @staff[person].count_missed_ring()
  if not @staff[person].is_signed_in { @events.push(:away(@staff[person].name)) }
}

fn Board.release(edit self, person: Size, ticket: Str, reason: Release) {
  @staff[person].release(ticket)
  @events.push(:released(@staff[person].name, ticket, reason))
}

fn Board.give_up(edit self, place: Size, reason: Unmet) {
  ticket = @queue.remove(place)
  for person in 0..@staff.size {
    if @staff[person].is_held_for(ticket.id) { @release(person, ticket.id, :closed) }
  }

  @events.push(:unmet(ticket.request(), reason))
}

fn Board.end_call(edit self, call: Size) {
  ticket = @calls.remove(call)
  @events.push(:ended(ticket))
  for edit person in @staff {
    if not person.is_in_call_for(ticket) { continue }
    person.end_call(@now)
    if person.activity is :on_break(until) { @events.push(:on_break(person.name, until - @now)) }
  }
}

// Gives each ticket in turn the best team that's left, and connects those whose teams have
// accepted. A relay that hasn't started is chosen afresh too, so it gives way to a direct
// interpreter who has become free.
fn Board.dispatch(edit self) {
  var place = 0
  while place < @queue.size {
    found = @find_team(place)
    if found is some(team) and team.has_accepted(@staff, @queue[place].id) {
      @connect(place, team)
      continue
    }

    has_freed = @release_all_but(place, found)
    if found is some(team) { @ring(place, team) }

    // The more urgent tickets get the first chance at anyone who was let go.
    place = if has_freed { 0 } else { place + 1 }
  }
}

// Lets go of those who are held for a ticket but aren't in its team. Says whether there were any.
fn Board.release_all_but(edit self, place: Size, team: Team?) -> Bool {
  ticket = @queue[place].id
  kept = team?.members() else []
  var has_freed = false
  for person in 0..@staff.size {
    if @staff[person].is_held_for(ticket) and not kept.has(person) {
      @release(person, ticket, if team is none { :no_partner } else { :replaced })
      has_freed = true
    }
  }

  has_freed
}

// Those who missed the ring get another as soon as there's nobody else to try. If they were left
// free, a less urgent ticket could take them.
fn Board.find_team(edit self, place: Size) -> Team? {
  claim place < @queue.size
  claim if result is some(found) { matching.is_proper(found, @staff, @queue[place]) }

  team = matching.choose_team(@staff, @queue[place])
  if team is not none or @queue[place].missed.is_empty() { return team }
  @queue[place].missed.clear()
  matching.choose_team(@staff, @queue[place])
}

fn Board.ring(edit self, place: Size, team: Team) {
  for member in team.members() {
    edit person = @staff[member]
    if person.is_free() {
      person.ring(@queue[place].id, @now + @limits.ring_time)
      @events.push(:ring(person.name, @queue[place].request()))
    }
  }
}

// Every call starts here, so a relay's conditions hold when it starts and not only when it's rung.
fn Board.connect(edit self, place: Size, team: Team) {
  proved require place < @queue.size and matching.is_proper(team, @staff, @queue[place])
  proved require match team {
    :direct(person) => @staff[person].has_accepted(@queue[place].id)
    :relay(first, second) =>
      @staff[first].has_accepted(@queue[place].id) and @staff[second].has_accepted(@queue[place].id)
  }

  ticket = @queue.remove(place)
  for person in team.members() { @staff[person].start_call(ticket.id, @now) }
  connection: Connection = match team {
    :direct(person) => :direct(@staff[person].name)
    :relay(first, second) => {
      shared = matching.shared_language(@staff[first], @staff[second]) else panic("a relay has one")
      :relay(@staff[first].name, shared, @staff[second].name)
    }
  }

  @calls.push(ticket.id)
  @events.push(:connected(ticket.request(), connection))
}
