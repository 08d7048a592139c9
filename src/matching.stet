// Chooses whom to ring for a ticket. People are named by their positions in the staff.
import ./interpreter { Interpreter }
import ./roster { thai }
import ./ticket { Ticket }

pub type Team = direct(Size) | relay(with_visitor: Size, with_staff: Size)

pub fn Team.members(self) -> List<Size> {
  match self {
    :direct(person) => [person]
    :relay(first, second) => [first, second]
  }
}

pub fn Team.has_accepted(self, staff: [Interpreter], ticket: Str) -> Bool {
  @members().all(person => staff[person].has_accepted(ticket))
}

// How many people speak a language: those who are free now, and then all who are signed in.
type Supply = (Int, Int)

// Someone with no other language has nothing to be saved for.
const unlimited: Supply = (Int.max_value(), Int.max_value())

fn supply_by_language(staff: [Interpreter]) -> Map<Text, Supply> {
  var supplies = Map<Text, Supply>()
  for person in staff {
    for language in person.languages {
      edit supply = supplies.get_or_insert(language, (0, 0))
      if person.is_free() { supply.0 += 1 }
      if person.is_signed_in { supply.1 += 1 }
    }
  }

  supplies
}

// What it costs the other visitors to give one person to a ticket. Lower is better, and an earlier
// field counts for more than all the later ones.
data Cost {
  scarcity: (Int, Int),  // The supply of their scarcest other language, negated.
  language_count: Int,
  last_call_ended: Duration,
}

Cost is Ordered

fn cost_of(person: Interpreter, language: Str, supplies: Map<Text, Supply>) -> Cost {
  var scarcest = unlimited
  for other in person.languages {
    if other != thai and other != language { scarcest = min(scarcest, supplies[other]) }
  }

  Cost {
    scarcity: (-scarcest.0, -scarcest.1),
    language_count: person.languages.size,
    last_call_ended: person.last_call_ended else -forever,
  }
}

fn is_available(person: Interpreter, at: Size, ticket: Ticket) -> Bool {
  person.is_held_for(ticket.id)
    or (person.is_free() and not ticket.declined.has(at) and not ticket.missed.has(at))
}

fn is_direct(person: Interpreter, language: Str) -> Bool {
  person.speaks(language) and person.speaks(thai)
}

// The first interpreter speaks with the visitor, and the second with the hospital's staff.
fn can_relay(first: Interpreter, second: Interpreter, language: Str) -> Bool {
  claim result
    == (first.languages.has(language)
      and second.languages.has("th")
      and any shared in first.languages { second.languages.has(shared) })

  first.speaks(language) and second.speaks(thai) and shared_language(first, second) is not none
}

pub fn shared_language(first: Interpreter, second: Interpreter) -> Str? {
  try first.languages.first_where(language => second.speaks(language))
}

// Every relay that these people could form. None of them may be a direct interpreter.
fn relays_among(staff: [Interpreter], people: [Size], language: Str) -> List<(Size, Size)> {
  claim every pair in result {
    people.has(pair.0) and people.has(pair.1) and can_relay(staff[pair.0], staff[pair.1], language)
  }

  claim if result.is_empty() {
    every a in people {
      every b in people { not can_relay(staff[a], staff[b], language) }
    }
  }

  var relays = List<(Size, Size)>()
  for first in people {
    if not staff[first].speaks(language) { continue }
    for second in people {
      if can_relay(staff[first], staff[second], language) { relays.push((first, second)) }
    }
  }

  relays
}

fn people_where(staff: [Interpreter], is_wanted: fn(Size) -> Bool) -> List<Size> {
  claim every person in result { person < staff.size and is_wanted(person) }
  claim every person in 0..staff.size {
    if is_wanted(person) { result.has(person) }
  }

  var people = List<Size>()
  for at in 0..staff.size {
    if is_wanted(at) { people.push(at) }
  }

  people
}

// Says whether waiting could help: whether there would be a team if everyone were free.
pub fn can_ever_serve(staff: [Interpreter], ticket: Ticket) -> Bool {
  willing = people_where(staff, at => not ticket.declined.has(at))
  willing.any(at => is_direct(staff[at], ticket.language))
    or not relays_among(staff, willing, ticket.language).is_empty()
}

// Someone could take a ticket if they're kept for it already, or are signed in with nothing to do
// and haven't passed it up.
spec fn could_take(staff: [Interpreter], at: Int, ticket: Ticket) -> Bool {
  if not 0 <= at < staff.size { return false }
  match staff[at].activity {
    :idle => staff[at].is_signed_in and not ticket.declined.has(at) and not ticket.missed.has(at)
    :ringing(id, _) | :accepted(id) => id == ticket.id
    :in_call(_, _) | :on_break(_) => false
  }
}

spec fn could_take_alone(staff: [Interpreter], at: Int, ticket: Ticket) -> Bool {
  could_take(staff, at, ticket)
    and staff[at].languages.has(ticket.language)
    and staff[at].languages.has("th")
}

spec fn could_take_together(staff: [Interpreter], first: Int, second: Int, ticket: Ticket) -> Bool {
  could_take(staff, first, ticket)
    and could_take(staff, second, ticket)
    and staff[first].languages.has(ticket.language)
    and staff[second].languages.has("th")
    and any language in staff[first].languages { staff[second].languages.has(language) }
}

// The visitor will be understood, and only gets a relay if no direct interpreter is available.
pub spec fn is_proper(team: Team, staff: [Interpreter], ticket: Ticket) -> Bool {
  match team {
    :direct(person) => could_take_alone(staff, person, ticket)
    :relay(first, second) => first != second
      and could_take_together(staff, first, second, ticket)
      and every at in 0..staff.size { not could_take_alone(staff, at, ticket) }
  }
}

pub fn choose_team(staff: [Interpreter], ticket: Ticket) -> Team? {
  claim if result is some(team) { is_proper(team, staff, ticket) }

  // If there's a team, one is found. A direct interpreter counts as both halves here.
  claim if result is none {
    every a in 0..staff.size {
      every b in 0..staff.size { not could_take_together(staff, a, b, ticket) }
    }
  }

  available = people_where(staff, at => is_available(staff[at], at, ticket))

  direct = available.filter(at => is_direct(staff[at], ticket.language))
  if not direct.is_empty() {
    return :direct(cheapest_direct(staff, direct, ticket.language))
  }

  prove every at in 0..staff.size { not could_take_alone(staff, at, ticket) }
  relays = relays_among(staff, available, ticket.language)
  if relays.is_empty() { return none }
  (first, second) = cheapest_relay(staff, relays, ticket.language)
  :relay(first, second)
}

// Whoever is already held for the ticket keeps it, so that a ring isn't cut short for a better one.
fn cheapest_direct(staff: [Interpreter], people: [Size], language: Str) -> Size {
  claim people.has(result)

  supplies = supply_by_language(staff)
  people.min_by(at => (staff[at].is_free(), cost_of(staff[at], language, supplies)))
    else panic("there's someone to choose")
}

// A relay keeps as many of those already held as it can. After that it's judged by the scarcer of
// its two people, and then by the other.
fn cheapest_relay(staff: [Interpreter], relays: [(Size, Size)], language: Str) -> (Size, Size) {
  claim relays.has(result)

  supplies = supply_by_language(staff)
  costs = staff.map(person => cost_of(person, language, supplies))
  relays.min_by(((first, second)) => {
    new_rings = [first, second].count(at => staff[at].is_free())
    (higher, lower) = (max(costs[first], costs[second]), min(costs[first], costs[second]))
    (new_rings, higher.scarcity, lower.scarcity, higher, lower)
  }) else panic("there's a relay to choose")
}
