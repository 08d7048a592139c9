// Reads the log of earlier runs, so that a restart costs nobody a break and leaves no ticket
// without an outcome.
import time
import ./interpreter { Interpreter }
import ./protocol { Event }
import ./ticket { Request, Urgency }

data Call { names: List<Text>, since: Duration }

pub type History {
  started: Moment,  // When this run started. Earlier times are negative.
  staff: List<Interpreter>,
  waiting: Map<Text, Request> = Map(),
  calls: Map<Text, Call> = Map(),
}

pub fn History.new(take staff: List<Interpreter>, started: Moment) -> History {
  History { started, staff }
}

// Most events don't matter here. A line that a crash cut short is skipped like those, since it was
// never announced.
pub fn History.read_line(edit self, line: [u8]) {
  (stamp, some(event)) = (line.utf8() else return).cut(' ') else return
  moment = time.parse(stamp) else return

  // If the clock has been set back, the log seems to be from the future.
  at = min(moment - @started, 0s)
  match event.words().list() {
    ["queued", ticket, language, word] => if Urgency.from_name(word) is some(urgency) {
      @waiting[ticket] = Request { ticket, language, urgency }
    }
    ["unmet", ticket, _, _, _] => _ = @waiting.swap_remove(ticket)
    ["connected", ticket, _, _, "direct", name] => @connect(ticket, [name], at)
    ["connected", ticket, _, _, "relay", first, _, second] => @connect(ticket, [first, second], at)
    ["ended", ticket] => @end_call(ticket, at)
    else => {}
  }
}

fn History.connect(edit self, ticket: Str, take names: List<Text>, since: Duration) {
  @waiting.swap_remove(ticket)
  @calls[ticket] = Call { names, since }
}

// Neither the start of the call nor its people need be known, since the log may have been rotated
// and the roster changed.
fn History.end_call(edit self, ticket: Str, ended: Duration) {
  call = @calls.swap_remove(ticket) else return
  for edit person in @staff {
    if call.names.has(person.name) { person.recall_call(min(call.since, ended), ended) }
  }
}

// Returns the staff as they stand now, and the events that close whatever a killed run left open.
// Nobody knows when such a run's calls ended, so they count as work until now.
pub fn History.finish(take self) -> (List<Interpreter>, List<Event>) {
  var events = @waiting.values().map(request => Event.unmet(request, :shutdown))
  for ticket in @calls.keys() {
    @end_call(ticket, 0s)
    events.push(:ended(ticket))
  }

  for edit person in @staff {
    _ = person.return_from_break(0s)
    if person.activity is :on_break(until) { events.push(:on_break(person.name, until)) }
  }

  (take @staff, events)
}
