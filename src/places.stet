// How a warning shows a spot.
import json { Json }
import ./routes { Spot }
import ./steps { Condition }

pub type Action = email | wait | branch | arm | handoff | start

pub data Place is Json {
  sequence: Text,
  step: Text,
  action: Action,
  subject: Text? = none,
  offer: Text? = none,
  hours: Int? = none,
  when: Condition? = none,
  note: Text? = none,
  to: Text? = none,
  strand: Int? = none,
  starts: Int? = none,
}

// The strand that a step is on, and the one that it starts if that's shown too.
pub data Strand { number: Int? = none, starts: Int? = none }

pub spec fn Place.describes(self, spot: Spot) -> Bool {
  if @sequence != spot.sequence.name or @step != spot.step.id() { return false }
  if spot.arm is some(arm) {
    return @action == :arm and @when == arm.when and @note == arm.note
  }

  match spot.step {
    :email(email) => @action == :email and @subject == email.subject and @offer == email.offer
    :wait(wait) => @action == :wait and @hours == wait.hours
    :handoff(handoff) => @action == :handoff and @to == handoff.sequence
    :start(start) => @action == :start and @to == start.sequence
    :branch(_) => @action == :branch
  }
}

pub fn of(spot: Spot, strand: Strand) -> Place {
  claim result.describes(spot)

  place = Place {
    sequence: spot.sequence.name,
    step: spot.step.id(),
    action: :branch,
    strand: strand.number,
    starts: strand.starts,
  }

  if spot.arm is some(arm) {
    return Place { ..place, action: :arm, when: arm.when, note: arm.note }
  }

  match spot.step {
    :email(email) => Place { ..place, action: :email, subject: email.subject, offer: email.offer }
    :wait(wait) => Place { ..place, action: :wait, hours: wait.hours }
    :handoff(handoff) => Place { ..place, action: :handoff, to: handoff.sequence }
    :start(start) => Place { ..place, action: :start, to: start.sequence }
    :branch(_) => place
  }
}
