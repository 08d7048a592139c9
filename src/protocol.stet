// The lines that the worker reads and writes.
import ./roster
import ./ticket { Request, Urgency }

pub type Command =
  | request(Request)
  | withdraw(ticket: Text)
  | end(ticket: Text)
  | sign_in(name: Text)
  | sign_out(name: Text)
  | accept(name: Text, ticket: Text)
  | decline(name: Text, ticket: Text)

// Why a line was refused. A refused line changes nothing.
pub type Refusal =
  | unreadable
  | unknown_command
  | unknown_urgency
  | thai_requested
  | ticket_in_use
  | unknown_ticket
  | not_connected
  | unknown_interpreter
  | not_ringing

pub type Connection = direct(name: Text) | relay(with_visitor: Text, shared: Text, with_staff: Text)

pub type Release = unanswered | declined | signed_out | replaced | no_partner | closed

pub type Unmet = no_interpreter | declined | timed_out | withdrawn | shutdown

pub type Event =
  | started
  | queued(Request)
  | ring(name: Text, Request)
  | released(name: Text, ticket: Text, Release)
  | away(name: Text)
  | connected(Request, Connection)
  | ended(ticket: Text)
  | on_break(name: Text, Duration)
  | back(name: Text)
  | unmet(Request, Unmet)
  | refused(Refusal, line: Text)

// Returns none for a blank line.
pub fn parse(line: [u8]) -> Command? {
  text = line.utf8() else fail Refusal.unreadable
  words = text.words().list()
  if not words.all(word => roster.is_printable(word)) { fail Refusal.unreadable }

  match words {
    [] => none
    ["request", ticket, language, urgency] => :request(Request {
      ticket,
      language: roster.language_from(language),
      urgency: Urgency.from_name(urgency) else fail Refusal.unknown_urgency,
    })
    ["withdraw", ticket] => :withdraw(ticket)
    ["end", ticket] => :end(ticket)
    ["in", name] => :sign_in(name)
    ["out", name] => :sign_out(name)
    ["accept", name, ticket] => :accept(name, ticket)
    ["decline", name, ticket] => :decline(name, ticket)
    else => fail Refusal.unknown_command
  }
}

// The event repeats the line, so that its sender can tell which one it was.
pub fn refusal_of(line: [u8], reason: Refusal) -> Event {
  var shown = ""
  for char in line.utf8_lossy().words().list().join(" ").chars {
    shown.push_char(if char.is_unsafe_to_print() { '?' } else { char })
  }

  :refused(reason, shown)
}

fn describe(request: Request) -> Text {
  "{request.ticket} {request.language} {request.urgency.name}"
}

pub fn Event.line(self) -> Text {
  match self {
    :started => "started"
    :queued(request) => "queued {describe(request)}"
    :ring(name, request) => "ring {name} {describe(request)}"
    :released(name, ticket, reason) => "released {name} {ticket} {reason.name}"
    :away(name) => "away {name}"
    :connected(request, :direct(name)) => "connected {describe(request)} direct {name}"
    :connected(request, :relay(first, shared, second)) =>
      "connected {describe(request)} relay {first} {shared} {second}"
    :ended(ticket) => "ended {ticket}"
    :on_break(name, length) => "break {name} {length}"
    :back(name) => "back {name}"
    :unmet(request, reason) => "unmet {describe(request)} {reason.name}"
    :refused(reason, line) => "refused {reason.name} {line}"
  }
}
