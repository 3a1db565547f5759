// What a prospect lives through on all of their strands together, in terms of the steps that
// marketers wrote. The claims about starts are stated in these terms.
import ./routes { Sequence, Spot }

part proofs/lives

// The prospect is at a spot. Then they go on along that strand, and along the one that it starts. A
// life may begin anywhere, and each strand may end anywhere. Its hours count from its beginning.
pub spec type Life = over | at(Spot, Life, Life)

pub spec fn Life.is_in(self, sequences: [Sequence]) -> Bool {
  :at(spot, onward, started) = self else return true
  spot.is_in(sequences)
    and (if onward is :at(to, _, _) { spot.goes_on_to(to) })
    and (if started is :at(to, _, _) { spot.starts(to) })
    and onward.is_in(sequences)
    and started.is_in(sequences)
}

pub spec fn Life.visits(self, sequence: Sequence) -> Bool {
  self is :at(spot, onward, started)
    and (spot.sequence == sequence or onward.visits(sequence) or started.visits(sequence))
}

// How long its longest strand waits.
pub spec fn Life.hours(self) -> Int {
  claim result >= 0

  :at(spot, onward, started) = self else return 0
  spot.hours() + max(onward.hours(), started.hours())
}

// How long both sides of its first spot go on.
pub spec fn Life.overlap(self) -> Int {
  :at(_, onward, started) = self else return 0
  min(onward.hours(), started.hours())
}

pub spec fn Life.emails_in_week(self, last_hour: Int) -> Int {
  claim result >= 0 and if last_hour < 0 { result == 0 }

  :at(spot, onward, started) = self else return 0
  own = if spot.is_email() and 0 <= last_hour < 7 * 24 { 1 } else { 0 }
  left = last_hour - spot.hours()
  own + onward.emails_in_week(left) + started.emails_in_week(left)
}

pub spec fn Life.emails_after(self, hour: Int) -> Bool {
  :at(spot, onward, started) = self else return false
  left = hour - spot.hours()
  (spot.is_email() and hour < 0) or onward.emails_after(left) or started.emails_after(left)
}

pub spec fn Life.unsubscribes_at(self, hour: Int) -> Bool {
  claim if result { hour >= 0 }

  :at(spot, onward, started) = self else return false
  left = hour - spot.hours()
  (spot.is_unsubscribe() and hour == 0)
    or onward.unsubscribes_at(left)
    or started.unsubscribes_at(left)
}

// Whether the prospect doesn't unsubscribe before this hour, and after it, every branch takes its
// own `unsubscribed` arm if it has one.
pub spec fn Life.heeds(self, hour: Int) -> Bool {
  :at(spot, onward, started) = self else return true
  left = hour - spot.hours()
  (if hour > 0 { not spot.is_unsubscribe() })
    and (if hour < 0 { not spot.needs_subscriber() })
    and onward.heeds(left)
    and started.heeds(left)
}

// ## The rules
// These are rules 1, 3 and 9 of NOTES.md, over all of a prospect's strands.

// Unlike an Int, it may be any number of hours.
pub spec data Time { hour: Int }

// Whether no life has more than this many emails in a week.
pub spec fn stay_within(sequences: [Sequence], limit: Int) -> Bool {
  every life: Life {
    every time: Time {
      if life.is_in(sequences) { life.emails_in_week(time.hour) <= limit }
    }
  }
}

pub spec fn is_most_in_a_week(sequences: [Sequence], emails: Int) -> Bool {
  stay_within(sequences, emails) and not stay_within(sequences, emails - 1)
}

pub spec fn overlaps_end_within(sequences: [Sequence], hours: Int) -> Bool {
  every life: Life {
    if life.is_in(sequences) { life.overlap() <= hours }
  }
}

// The prospect first unsubscribes at this hour, and still gets an email at a later one.
pub spec fn Life.leaks(self, hour: Int) -> Bool {
  @unsubscribes_at(hour) and @heeds(hour) and @emails_after(hour)
}

// Only a life from the beginning of a sequence shows which unsubscribe is the first.
pub spec fn Life.is_whole(self) -> Bool { self is :at(spot, _, _) and spot.is_beginning() }

pub spec fn have_leak(sequences: [Sequence]) -> Bool {
  any life: Life {
    any time: Time {
      life.is_in(sequences) and life.is_whole() and life.leaks(time.hour)
    }
  }
}

pub spec fn are_safe(sequences: [Sequence], cap: Int) -> Bool {
  stay_within(sequences, cap)
    and overlaps_end_within(sequences, 90 * 24)
    and not have_leak(sequences)
}
