// One interpreter's day. An assignment is recorded here and nowhere else, so there's no room for a
// second one. Every time is measured from the start of the worker.
import ./roster

// Someone who misses this many rings in a row has probably walked away.
const max_missed_rings = 3

pub type Period = Duration where it > 0s, "must be more than 0s"

pub data BreakRule { work_limit: Period, break_time: Period }

pub type Activity =
  | idle
  | ringing(ticket: Text, until: Duration)
  | accepted(ticket: Text)
  | in_call(ticket: Text, since: Duration)
  | on_break(until: Duration)

pub type Interpreter {
  pub readonly name: Text,
  pub readonly languages: List<Text>,
  pub readonly rule: BreakRule,
  pub readonly is_signed_in: Bool = false,
  pub readonly activity: Activity = :idle,
  pub readonly last_call_ended: Duration? = none,
  pub readonly worked: Duration = 0s,  // Time in calls since the last pause as long as a break.
  missed_rings: Int = 0,
}
  // Nobody goes from one assignment to another without being let go in between.
  claim every method {
    if (old self).assignment() is some(had) and @assignment() is some(has) { has == had }
  }

  // Nobody is put in a call that they haven't accepted.
  claim every method {
    if @activity is :in_call(ticket, _) {
      (old self).has_accepted(ticket) or @activity == old @activity
    }
  }

  // Only their own answer counts as accepting.
  claim every method except [accept] {
    if @activity is :accepted(_) { @activity == old @activity }
  }

  // Whoever has reached the limit is on a break, which runs in full from the end of their last
  // call.
  claim (@worked >= @rule.work_limit) == (@activity is :on_break(_))
  claim if @activity is :on_break(until) {
    @last_call_ended is some(ended) and until == ended + @rule.break_time
  }

  // Nothing else shortens a break or forgets minutes. The methods left out have their own claims.
  claim every method except [end_call, recall_call, add_work, return_from_break] {
    @worked == old @worked and @last_call_ended == old @last_call_ended and @rule == old @rule
  }

pub fn Interpreter.new(entry: roster.Entry, rule: BreakRule) -> Interpreter {
  Interpreter { name: entry.name, languages: entry.languages, rule }
}

pub fn Interpreter.speaks(self, language: Str) -> Bool { @languages.has(language) }

pub fn Interpreter.is_free(self) -> Bool { @is_signed_in and @activity is :idle }

pub fn Interpreter.assignment(self) -> Str? {
  match @activity {
    :ringing(ticket, _) | :accepted(ticket) | :in_call(ticket, _) => ticket
    :idle | :on_break(_) => none
  }
}

// Says whether they're kept for this ticket's call, which hasn't started.
pub fn Interpreter.is_held_for(self, ticket: Str) -> Bool {
  @is_rung_for(ticket) or @has_accepted(ticket)
}

pub fn Interpreter.is_rung_for(self, ticket: Str) -> Bool {
  @activity is :ringing(held, _) and held == ticket
}

pub fn Interpreter.has_accepted(self, ticket: Str) -> Bool {
  claim if result { @activity is :accepted(id) and id == ticket }

  @activity is :accepted(held) and held == ticket
}

pub fn Interpreter.is_in_call_for(self, ticket: Str) -> Bool {
  @activity is :in_call(held, _) and held == ticket
}

// When their activity will change by itself.
pub fn Interpreter.deadline(self) -> Duration? {
  match @activity {
    :ringing(_, until) | :on_break(until) => until
    :idle | :accepted(_) | :in_call(_, _) => none
  }
}

pub fn Interpreter.sign_in(edit self) {
  @is_signed_in = true
  @missed_rings = 0
}

pub fn Interpreter.sign_out(edit self) { @is_signed_in = false }

pub fn Interpreter.ring(edit self, ticket: Str, until: Duration) {
  proved require @is_free()

  @activity = :ringing(ticket, until)
}

pub fn Interpreter.accept(edit self, ticket: Str) {
  proved require @is_rung_for(ticket)

  @activity = :accepted(ticket)
  @missed_rings = 0
}

pub fn Interpreter.forget_missed_rings(edit self) { @missed_rings = 0 }

// Signs them out if they've missed too many.
pub fn Interpreter.count_missed_ring(edit self) {
  @missed_rings += 1
  if @missed_rings >= max_missed_rings { @sign_out() }
}

pub fn Interpreter.release(edit self, ticket: Str) {
  require @is_held_for(ticket)

  @activity = :idle
}

pub fn Interpreter.start_call(edit self, ticket: Str, now: Duration) {
  proved require @has_accepted(ticket)

  @activity = :in_call(ticket, now)
}

pub fn Interpreter.end_call(edit self, now: Duration) {
  claim (old @activity) is :in_call(_, began) and @has_counted(old self, began, now)

  :in_call(_, since) = @activity else panic("only a call can end")
  @add_work(since, now)
}

// Counts a call that they took before this worker started.
pub fn Interpreter.recall_call(edit self, since: Duration, ended: Duration) {
  require @assignment() is none
  claim @has_counted(old self, since, ended)

  @add_work(since, ended)
}

// A call adds to the earlier ones, unless the pause before it was as long as a break.
spec fn Interpreter.has_counted(
  self,
  before: Interpreter,
  since: Duration,
  ended: Duration,
) -> Bool {
  is_continuous = if before.last_call_ended is some(last) {
    since - last < before.rule.break_time
  } else {
    true
  }

  @worked == (if is_continuous { before.worked } else { 0s }) + (ended - since)
    and @last_call_ended == ended
    and @rule == before.rule
}

fn Interpreter.add_work(edit self, since: Duration, ended: Duration) {
  claim @has_counted(old self, since, ended)

  if @last_call_ended is some(last) and since - last >= @rule.break_time { @worked = 0s }
  @worked += ended - since
  @last_call_ended = ended
  @activity = if @worked >= @rule.work_limit { :on_break(ended + @rule.break_time) } else { :idle }
}

// Ends their break if it's over, and says whether it did.
pub fn Interpreter.return_from_break(edit self, now: Duration) -> Bool {
  claim result == ((old @activity) is :on_break(end) and now >= end)
  claim if result { @activity is :idle } else { self == old self }

  :on_break(until) = @activity else return false
  if now < until { return false }
  @activity = :idle
  @worked = 0s
  true
}
