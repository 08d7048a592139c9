// A visitor's request for an interpreter.

// The most urgent comes first.
pub type Urgency = emergency | urgent | routine

pub data Request { ticket: Text, language: Text, urgency: Urgency }

// A request whose call hasn't started.
pub data Ticket {
  id: Text,
  language: Text,
  urgency: Urgency,
  deadline: Duration,
  // Those who didn't answer. They wait until the others have been tried.
  declined: Set<Size> = Set(),  // Those who said no, by position in the staff. That's final.
  missed: Set<Size> = Set(),
}

pub fn Ticket.new(request: Request, deadline: Duration) -> Ticket {
  Ticket { id: request.ticket, language: request.language, urgency: request.urgency, deadline }
}

pub fn Ticket.request(self) -> Request {
  Request { ticket: @id, language: @language, urgency: @urgency }
}
