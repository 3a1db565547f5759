// What a route is, in terms of the steps and handoffs that marketers wrote. Claims are stated in
// these terms, so nothing here depends on how sequences are joined or searched.
import ./lives
import ./steps { Arm, Step, Steps }

// Its steps have no flaw, since a draft with one is never saved.
pub data Sequence { name: Text, version: Int, steps: Steps }

// Where a prospect can be: at a step of a sequence, or on one of a branch's arms.
pub data Spot { sequence: read Sequence, step: read Step, arm: read Arm? }

pub spec fn Spot.is_in(self, sequences: [Sequence]) -> Bool {
  sequences.has(@sequence) and @sequence.steps.has(@step) and @has_own_arm()
}

pub spec fn Spot.has_own_arm(self) -> Bool {
  if @arm is some(arm) { @step is :branch(branch) and branch.arms.has(arm) }
}

// A start leads to both of its sides.
pub spec fn Spot.leads_to(self, to: Spot) -> Bool { @goes_on_to(to) or @starts(to) }

pub spec fn Spot.starts(self, to: Spot) -> Bool {
  @step is :start(start) and to.is_beginning() and to.sequence.name == start.sequence
}

// The prospect stays on the same strand.
pub spec fn Spot.goes_on_to(self, to: Spot) -> Bool {
  if @arm is some(arm) { return to.is_step(@sequence.name, arm.next) }
  match @step {
    :email(email) => to.is_step(@sequence.name, email.next)
    :wait(wait) => to.is_step(@sequence.name, wait.next)
    :branch(branch) =>
      to.arm is not none and to.sequence.name == @sequence.name and to.step.id() == branch.id
    :handoff(handoff) => to.is_beginning() and to.sequence.name == handoff.sequence
    :start(start) => to.is_step(@sequence.name, start.next)
  }
}

spec fn Spot.is_step(self, sequence: Str, id: Str?) -> Bool {
  @arm is none and @sequence.name == sequence and id == @step.id()
}

pub spec fn Spot.is_beginning(self) -> Bool {
  @arm is none and @step.id() == @sequence.steps[0].id()
}

pub spec fn Spot.is_email(self) -> Bool { @step is :email(_) }

pub spec fn Spot.is_unsubscribe(self) -> Bool { @arm is some(arm) and arm.when == :unsubscribed }

// It's another arm of a branch that has an `unsubscribed` one.
pub spec fn Spot.needs_subscriber(self) -> Bool {
  @arm is some(arm)
    and arm.when != :unsubscribed
    and @step is :branch(branch)
    and any other in branch.arms { other.when == :unsubscribed }
}

pub spec fn Spot.hours(self) -> Int {
  if @step is :wait(wait) { wait.hours } else { 0 }
}

// ## Routes
// A route is the spots that a prospect passes, in order. It may begin and end anywhere, so any
// stretch of a route is a route too.

pub spec fn is_route(sequences: [Sequence], route: [Spot]) -> Bool {
  (every spot in route { spot.is_in(sequences) })
    and every i in 1..route.size { route[i - 1].leads_to(route[i]) }
}

pub spec fn emails_on(route: [Spot]) -> Int { route.count(spot => spot.is_email()) }

pub spec fn hours_on(route: [Spot]) -> Int { route.sum(spot => spot.hours()) }

// ## The rules
// These are rules 1 to 3 of NOTES.md along one path. lives.stet has the rules for all strands.

pub spec fn floods(route: [Spot], cap: Int) -> Bool {
  hours_on(route) < 7 * 24 and emails_on(route) > cap
}

// The route is one lap, so its last spot leads back to its first.
pub spec fn is_lap(route: [Spot]) -> Bool {
  route.size > 0 and route[route.size - 1].leads_to(route[0])
}

pub spec fn loops_at_once(route: [Spot]) -> Bool { is_lap(route) and hours_on(route) == 0 }

pub spec fn mails_after_unsubscribe(route: [Spot]) -> Bool {
  route.size > 0 and route[0].is_unsubscribe() and emails_on(route) > 0
}

pub spec fn does_harm(route: [Spot], cap: Int) -> Bool {
  floods(route, cap) or loops_at_once(route) or mails_after_unsubscribe(route)
}

pub spec fn are_safe(sequences: [Sequence], cap: Int) -> Bool {
  are_paths_safe(sequences, cap) and lives.are_safe(sequences, cap)
}

pub spec fn are_paths_safe(sequences: [Sequence], cap: Int) -> Bool {
  every route: [Spot] {
    if is_route(sequences, route) { not does_harm(route, cap) }
  }
}

// Whether some route delivers exactly this many emails in a week, and none delivers more.
pub spec fn is_most_in_a_week(sequences: [Sequence], emails: Int) -> Bool {
  (every route: [Spot] {
    if is_route(sequences, route) { not floods(route, emails) }
  })
    and any route: [Spot] {
      is_route(sequences, route) and hours_on(route) < 7 * 24 and emails_on(route) == emails
    }
}

pub spec fn have_instant_loop(sequences: [Sequence]) -> Bool {
  any route: [Spot] { is_route(sequences, route) and loops_at_once(route) }
}

pub spec fn have_starts(sequences: [Sequence]) -> Bool {
  any sequence in sequences {
    any step in sequence.steps { step is :start(_) }
  }
}

// Taking sequences away can't break a rule.
pub proof fn fewer_are_safe(fewer: [Sequence], all: [Sequence], cap: Int) {
  require every sequence in fewer { all.has(sequence) }
  claim if are_safe(all, cap) { are_safe(fewer, cap) }

  lives.fewer_are_safe(fewer, all, cap)
}
