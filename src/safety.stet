// The gate for whatever goes live. A launch or a change of the cap can only be saved with a
// Cleared, and only `clear` makes one.
import ./journeys { Journeys }
import ./lives { Life }
import ./mirror
import ./network { Network }
import ./overlaps
import ./pacing { Pacing }
import ./pileups
import ./routes { Sequence, Spot }
import ./stragglers { Stragglers }
import ./unsubscribes
import ./week

// Sequences that may all be live together under this cap.
pub type Cleared { pub readonly sequences: List<Sequence>, pub readonly cap: Int }
  claim routes.are_safe(@sequences, @cap)

pub spec fn is_safe(net: Network, cap: Int) -> Bool {
  week.stays_within(net, cap) and pacing.every_loop_waits(net) and unsubscribes.are_final(net)
}

pub fn clear(take sequences: List<Sequence>, cap: Int) -> Cleared? {
  claim (result is not none) == routes.are_safe(old sequences, cap)
  claim if result is some(cleared) { cleared.sequences == old sequences and cleared.cap == cap }

  if allows(journeys.join(sequences), cap) { Cleared { sequences, cap } } else { none }
}

fn allows(joined: Journeys, cap: Int) -> Bool {
  claim result == routes.are_safe(joined.sequences, cap)

  proof network_decides(joined, cap)
  net = joined.network
  paced = pacing.find(net) else return false
  most = week.busiest(net, paced).emails
  if most > cap or not unsubscribes.leaks(net).is_empty() { return false }
  if net.has_starts() { return allows_strands(joined, paced, cap) }

  proof mirror.starts_agree(joined)
  proof week.bounds_every_life(joined, most)
  proof unsubscribes.no_life_leaks(joined)
  true
}

fn allows_strands(joined: Journeys, paced: Pacing, cap: Int) -> Bool {
  proved require paced.fits(joined.network)
  claim result == lives.are_safe(joined.sequences, cap)

  overlap = overlaps.find(joined).longest
  if overlap > overlaps.max_hours { return false }
  most = pileups.busiest(joined, paced, overlap, cap)?.emails else return false
  most <= cap and Stragglers.new(joined, paced, overlap).leaks.is_empty()
}

// The network breaks a rule along one path just when the written sequences do.
pub proof fn network_decides(joined: Journeys, cap: Int) {
  claim is_safe(joined.network, cap) == routes.are_paths_safe(joined.sequences, cap)

  prove every route: [Spot] {
    if is_safe(joined.network, cap) and routes.is_route(joined.sequences, route) {
      not routes.does_harm(route, cap)
    }
  } by {
    mirror.moves_agree(joined, mirror.numbers_of(joined, route), route)
    mirror.counts_agree(joined, mirror.numbers_of(joined, route), route)
  }

  net = joined.network
  prove every numbers: [Int] {
    if routes.are_paths_safe(joined.sequences, cap) and net.is_route(numbers) {
      (net.hours_on(numbers) >= 7 * 24 or net.emails_on(numbers) <= cap)
        and (not net.is_lap(numbers) or net.hours_on(numbers) > 0)
        and (not net.begins_unsubscribed(numbers) or net.emails_on(numbers) == 0)
    }
  } by {
    mirror.moves_agree(joined, numbers, mirror.spots_at(joined, numbers))
    mirror.counts_agree(joined, numbers, mirror.spots_at(joined, numbers))
  }
}

// ## The harm, as a prospect would see it
// These follow one prospect along a route of any length, and don't depend on how it was checked.

// Of any emails that arrive less than seven days from first to last, there are at most the cap.
pub proof fn inbox_is_never_flooded(cleared: Cleared, route: [Spot], first: Int, last: Int) {
  require routes.is_route(cleared.sequences, route)
  require 0 <= first <= last < route.size, route[last].is_email()
  require routes.hours_on(route[..last]) - routes.hours_on(route[..first]) < 7 * 24
  claim routes.emails_on(route[first..last + 1]) <= cleared.cap

  stretch_is_harmless(cleared, route, first, last + 1)
}

// Time passes before a prospect is in the same spot again.
pub proof fn coming_back_takes_time(cleared: Cleared, route: [Spot], first: Int, again: Int) {
  require routes.is_route(cleared.sequences, route)
  require 0 <= first < again < route.size, route[first] == route[again]
  claim routes.hours_on(route[first..again]) > 0

  // The stretch in between is a lap.
  stretch_is_harmless(cleared, route, first, again)
}

pub proof fn leaving_is_final(cleared: Cleared, route: [Spot], left: Int, later: Int) {
  require routes.is_route(cleared.sequences, route)
  require 0 <= left <= later < route.size, route[left].is_unsubscribe()
  claim not route[later].is_email()

  stretch_is_harmless(cleared, route, left, later + 1)
}

proof fn stretch_is_harmless(cleared: Cleared, route: [Spot], from: Int, to: Int) {
  require routes.is_route(cleared.sequences, route), 0 <= from <= to <= route.size
  claim not routes.does_harm(route[from..to], cleared.cap)

  // Any stretch of a route is a route too.
  prove routes.is_route(cleared.sequences, route[from..to])
  prove routes.are_paths_safe(cleared.sequences, cleared.cap)
}
