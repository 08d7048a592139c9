// Chooses whom to ring for a ticket. People are named by their positions in the staff.
import ./interpreter { Interpreter }
import ./roster { thai }
import ./ticket { Ticket }

pub type Team = direct(Size) | relay(with_visitor: Size, with_staff: Size)

pub fn Team.members(self) -> List<Size> {
  match self {
    :direct(person) => [person]
    :relay(first, second) => [first, second]
  }
}

pub fn Team.has_accepted(self, staff: [Interpreter], ticket: Str) -> Bool {
  @members().all(person => staff[person].has_accepted(ticket))
}

// How many people speak a language: those who are free now, and then all who are signed in.
type Supply = (Int, Int)

// Someone with no other language has nothing to be saved for.
const unlimited: Supply = (Int.max_value(), Int.max_value())

fn supply_by_language(staff: [Interpreter]) -> Map<Text, Supply> {
  var supplies = Map<Text, Supply>()
  for person in staff {
    for language in person.languages {
      edit supply = supplies.get_or_insert(language, (0, 0))
      if person.is_free() { supply.0 += 1 }
      if person.is_signed_in { supply.1 += 1 }
    }
  }

  supplies
}

// What it costs the other visitors to give one person to a ticket. Lower is better, and an earlier
// field counts for more than all the later ones.
data Cost {
  scarcity: (Int, Int),  // The supply of their scarcest other language, negated.
  language_count: Int,
  last_call_ended: Duration,
}

Cost is Ordered

fn cost_of(person: Interpreter, language: Str, supplies: Map<Text, Supply>) -> Cost {
  var scarcest = unlimited
  for other in person.languages {
    if other != thai and other != language { scarcest = min(scarcest, supplies[other]) }
  }

  Cost {
    scarcity: (-scarcest.0, -scarcest.1),
    language_count: person.languages.size,
    last_call_ended: person.last_call_ended else -forever,
  }
}

fn is_available(person: Interpreter, at: Size, ticket: Ticket) -> Bool {
  person.is_held_for(ticket.id)
    or (person.is_free() and not ticket.declined.has(at) and not ticket.missed.has(at))
}

fn is_direct(person: Interpreter, language: Str) -> Bool {
  person.speaks(language) and person.speaks(thai)
}

// The first interpreter speaks with the visitor, and the second with the hospital's staff.
fn can_relay(first: Interpreter, second: Interpreter, language: Str) -> Bool {
  first.speaks(language) and second.speaks(thai) and shared_language(first, second) is not none
}

pub fn shared_language(first: Interpreter, second: Interpreter) -> Str? {
  try first.languages.first_where(language => second.speaks(language))
}

// Every relay that these people could form. None of them may be a direct interpreter.
fn relays_among(staff: [Interpreter], people: [Size], language: Str) -> List<(Size, Size)> {
  var relays = List<(Size, Size)>()
  for first in people {
    if not staff[first].speaks(language) { continue }
    for second in people {
      if can_relay(staff[first], staff[second], language) { relays.push((first, second)) }
    }
  }

  relays
}

fn people_where(staff: [Interpreter], is_wanted: fn(Size) -> Bool) -> List<Size> {
  var people = List<Size>()
  for at in 0..staff.size {
    if is_wanted(at) { people.push(at) }
  }

  people
}

// Says whether waiting could help: whether there would be a team if everyone were free.
pub fn can_ever_serve(staff: [Interpreter], ticket: Ticket) -> Bool {
  willing = people_where(staff, at => not ticket.declined.has(at))
  willing.any(at => is_direct(staff[at], ticket.language))
    or not relays_among(staff, willing, ticket.language).is_empty()
}

pub fn choose_team(staff: [Interpreter], ticket: Ticket) -> Team? {
  available = people_where(staff, at => is_available(staff[at], at, ticket))
  direct = available.filter(at => is_direct(staff[at], ticket.language))
  if not direct.is_empty() {
    return :direct(cheapest_direct(staff, direct, ticket.language))
  }

  relays = relays_among(staff, available, ticket.language)
  if relays.is_empty() { return none }
  (first, second) = cheapest_relay(staff, relays, ticket.language)
  :relay(first, second)
}

// Whoever is already held for the ticket keeps it, so that a ring isn't cut short for a better one.
fn cheapest_direct(staff: [Interpreter], people: [Size], language: Str) -> Size {
  supplies = supply_by_language(staff)
  people.min_by(at => (staff[at].is_free(), cost_of(staff[at], language, supplies)))
    else panic("there's someone to choose")
}

// A relay keeps as many of those already held as it can. After that it's judged by the scarcer of
// its two people, and then by the other.
fn cheapest_relay(staff: [Interpreter], relays: [(Size, Size)], language: Str) -> (Size, Size) {
  supplies = supply_by_language(staff)
  costs = staff.map(person => cost_of(person, language, supplies))
  relays.min_by(((first, second)) => {
    new_rings = [first, second].count(at => staff[at].is_free())
    (higher, lower) = (max(costs[first], costs[second]), min(costs[first], costs[second]))
    (new_rings, higher.scarcity, lower.scarcity, higher, lower)
  }) else panic("there's a relay to choose")
}
