// Chooses whom to ring for a ticket. People are named by their positions in the staff.
import ./interpreter { Interpreter }
import ./roster { thai }
import ./ticket { Ticket }

pub type Team = direct(Size)

pub fn Team.members(self) -> List<Size> {
  match self {
    :direct(person) => [person]
  }
}

// How many people speak a language: those who are free now, and then all who are signed in.
type Supply = (Int, Int)

// Someone with no other language has nothing to be saved for.
const unlimited: Supply = (Int.max_value(), Int.max_value())

fn supply_by_language(staff: [Interpreter]) -> Map<Text, Supply> {
  var supplies = Map<Text, Supply>()
  for person in staff {
    for language in person.languages {
      edit supply = supplies.get_or_insert(language, (0, 0))
      if person.is_free() { supply.0 += 1 }
      if person.is_signed_in { supply.1 += 1 }
    }
  }

  supplies
}

// What it costs the other visitors to give one person to a ticket. Lower is better, and an earlier
// field counts for more than all the later ones.
data Cost {
  scarcity: (Int, Int),  // The supply of their scarcest other language, negated.
  language_count: Int,
  last_call_ended: Duration,
}

Cost is Ordered

fn cost_of(person: Interpreter, language: Str, supplies: Map<Text, Supply>) -> Cost {
  var scarcest = unlimited
  for other in person.languages {
    if other != thai and other != language { scarcest = min(scarcest, supplies[other]) }
  }

  Cost {
    scarcity: (-scarcest.0, -scarcest.1),
    language_count: person.languages.size,
    last_call_ended: person.last_call_ended else -forever,
  }
}

fn is_available(person: Interpreter, at: Size, ticket: Ticket) -> Bool {
  person.is_held_for(ticket.id)
    or (person.is_free() and not ticket.declined.has(at) and not ticket.missed.has(at))
}

// Says whether waiting could help: whether there would be a team if everyone were free.
pub fn can_ever_serve(staff: [Interpreter], ticket: Ticket) -> Bool {
  any at in 0..staff.size {
    not ticket.declined.has(at) and staff[at].speaks(ticket.language) and staff[at].speaks(thai)
  }
}

// Whoever is already held for the ticket keeps it, so that a ring isn't cut short for a better one.
pub fn choose_team(staff: [Interpreter], ticket: Ticket) -> Team? {
  var direct = List<Size>()
  for at, person in staff {
    if is_available(person, at, ticket) and person.speaks(ticket.language) and person.speaks(thai) {
      direct.push(at)
    }
  }

  if direct.is_empty() { return none }
  supplies = supply_by_language(staff)
  :direct(
    try direct.min_by(at => (staff[at].is_free(), cost_of(staff[at], ticket.language, supplies)))
  )
}
