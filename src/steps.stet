// What a sequence is made of, as a marketer writes it.
import graph { Graph }
import json { Json }

const name_characters = ascii_set("abcdefghijklmnopqrstuvwxyz0123456789-_")

// A name has one spelling, so a handoff can't miss its target by a capital or a space.
pub type Name = Text
  where 1 <= it.size <= 64 and it.bytes.all(byte => name_characters.has(byte)),
    "must have 1 to 64 lower-case letters, digits, dashes or underscores"

pub type Label = Text
  where not it.is_blank() and it.char_count() <= 200, "must have 1 to 200 characters"

pub type Hours = Int where 0 <= it <= 87_600  // ten years

// Wherever `next` is left out, the route ends.
pub type Step = email(Email) | wait(Wait) | branch(Branch) | handoff(Handoff) | start(Start)
pub Step is Json { tag = :member("type") }

pub data Email { id: Name, subject: Label, offer: Label? = none, next: Name? = none }
pub data Wait { id: Name, hours: Hours, next: Name? = none }
pub data Branch { id: Name, arms: Arms }

// The prospect leaves this sequence, and begins the other at its first step.
pub data Handoff { id: Name, sequence: Name }

// The prospect begins the other sequence at once, and also goes on to `next`.
pub data Start { id: Name, sequence: Name, next: Name? = none }

pub type Arms = List<Arm> where not it.is_empty(), "must have at least one arm"
pub data Arm { when: Condition, note: Label? = none, next: Name? = none }

// These are cases and not free text, so that a misspelled unsubscribe is refused and not
// overlooked.
pub type Condition = opened | clicked | replied | purchased | unsubscribed | matches | otherwise

// A prospect begins at the first one.
pub type Steps = List<Step> where not it.is_empty(), "must have at least one step"

pub fn Step.id(self) -> Str {
  match self {
    :email(email) => email.id
    :wait(wait) => wait.id
    :branch(branch) => branch.id
    :handoff(handoff) => handoff.id
    :start(start) => start.id
  }
}

// The steps of the same sequence that can follow this one.
fn Step.next_ids(self) -> List<Name> {
  exits: List<Name?> = match self {
    :email(email) => [email.next]
    :wait(wait) => [wait.next]
    :branch(branch) => branch.arms.map(arm => arm.next)
    :handoff(_) => []
    :start(start) => [start.next]
  }

  exits.filter_map(next => next)
}

// The sequence that this step hands a prospect to, or starts.
pub fn Step.target(self) -> Str? {
  match self {
    :handoff(handoff) => handoff.sequence[..]
    :start(start) => start.sequence[..]
    :email(_) | :wait(_) | :branch(_) => none
  }
}

pub fn targets(steps: [Step]) -> List<Str> { steps.filter_map(step => step.target()) }

// Each arm of a branch counts as a step too.
pub fn Step.size(self) -> Int {
  if self is :branch(branch) { 1 + branch.arms.size } else { 1 }
}

pub fn total_size(steps: [Step]) -> Int { steps.sum(step => step.size()) }

pub const max_size = 500

// Each number is the position of the step that's at fault.
pub type Flaw = too_long | repeated_id(Int) | unknown_next(Int) | unreachable(Int)

// So a `next` can only mean one step.
pub spec fn have_distinct_ids(steps: [Step]) -> Bool {
  every later in 0..steps.size {
    every earlier in 0..later { steps[earlier].id() != steps[later].id() }
  }
}

// A sequence with no flaw has a way from its first step to every other. So a route that begins at
// any step is one that a prospect could really take.
pub fn first_flaw(steps: Steps) -> Flaw? {
  claim if result is none { have_distinct_ids(steps) }

  if total_size(steps) > max_size { return :too_long }

  var positions = Map<Text, Int>()
  for at, step in steps {
    invariant have_distinct_ids(steps[..at])
      and every earlier in steps[..at] { positions.has(earlier.id()) }

    if positions.has(step.id()) { return :repeated_id(at) }
    positions[step.id()] = at
  }

  var links = Graph.new()
  for at, step in steps {
    for id in step.next_ids() { links.add(positions.get(id) else return :unknown_next(at)) }
    links.end_node()
  }

  links.reached([0]).find(false).map(at => Flaw.unreachable(at))
}
