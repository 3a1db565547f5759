// The gate for whatever goes live. A launch or a change of the cap can only be saved with a
// Cleared, and only `clear` makes one.
import ./journeys { Journeys }
import ./lives { Life }
import ./mirror
import ./network { Network }
import ./overlaps
import ./pacing { Pacing }
import ./pileups
import ./routes { Sequence, Spot }
import ./stragglers { Stragglers }
import ./unsubscribes
import ./week

// Sequences that may all be live together under this cap.
pub type Cleared { pub readonly sequences: List<Sequence>, pub readonly cap: Int }
  claim routes.are_safe(@sequences, @cap)

pub spec fn is_safe(net: Network, cap: Int) -> Bool {
  week.stays_within(net, cap) and pacing.every_loop_waits(net) and unsubscribes.are_final(net)
}

pub fn clear(take sequences: List<Sequence>, cap: Int) -> Cleared? {
  claim (result is not none) == routes.are_safe(old sequences, cap)
  claim if result is some(cleared) { cleared.sequences == old sequences and cleared.cap == cap }

  if allows(journeys.join(sequences), cap) { Cleared { sequences, cap } } else { none }
}

fn allows(joined: Journeys, cap: Int) -> Bool {
  claim result == routes.are_safe(joined.sequences, cap)

  proof network_decides(joined, cap)
  net = joined.network
  paced = pacing.find(net) else return false
  most = week.busiest(net, paced).emails
  if most > cap or not unsubscribes.leaks(net).is_empty() { return false }
  if net.has_starts() { return allows_strands(joined, paced, cap) }

  proof mirror.starts_agree(joined)
  proof week.bounds_every_life(joined, most)
  proof unsubscribes.no_life_leaks(joined)
  true
}

fn allows_strands(joined: Journeys, paced: Pacing, cap: Int) -> Bool {
  proved require paced.fits(joined.network)
  claim result == lives.are_safe(joined.sequences, cap)

  overlap = overlaps.find(joined).longest
  if overlap > overlaps.max_hours { return false }
  most = pileups.busiest(joined, paced, overlap, cap)?.emails else return false
  most <= cap and Stragglers.new(joined, paced, overlap).leaks.is_empty()
}

// The network breaks a rule along one path just when the written sequences do.
pub proof fn network_decides(joined: Journeys, cap: Int) {
  claim is_safe(joined.network, cap) == routes.are_paths_safe(joined.sequences, cap)

  prove every route: [Spot] {
    if is_safe(joined.network, cap) and routes.is_route(joined.sequences, route) {
      not routes.does_harm(route, cap)
    }
  } by {
    mirror.counts_agree(joined, mirror.numbers_of(joined, route), route)
  }

  net = joined.network
  prove every numbers: [Int] {
    if routes.are_paths_safe(joined.sequences, cap) and net.is_route(numbers) {
      (net.hours_on(numbers) >= 7 * 24 or net.emails_on(numbers) <= cap)
        and (not net.is_lap(numbers) or net.hours_on(numbers) > 0)
        and (not net.begins_unsubscribed(numbers) or net.emails_on(numbers) == 0)
    }
  } by {
    mirror.moves_agree(joined, numbers, mirror.spots_at(joined, numbers))
    mirror.counts_agree(joined, numbers, mirror.spots_at(joined, numbers))
  }
}

// ## The harm, as a prospect would see it
// These follow one prospect along a route of any length, and don't depend on how it was checked.

// Of any emails that arrive less than seven days from first to last, there are at most the cap.
pub proof fn inbox_is_never_flooded(cleared: Cleared, route: [Spot], first: Int, last: Int) {
  require routes.is_route(cleared.sequences, route)
  require 0 <= first <= last < route.size, route[last].is_email()
  require routes.hours_on(route[..last]) - routes.hours_on(route[..first]) < 7 * 24
  claim routes.emails_on(route[first..last + 1]) <= cleared.cap

  // Those emails are on one stretch of the route.
  stretch_is_harmless(cleared, route, first, last + 1)
}

// Time passes before a prospect is in the same spot again.
pub proof fn coming_back_takes_time(cleared: Cleared, route: [Spot], first: Int, again: Int) {
  require routes.is_route(cleared.sequences, route)
  require 0 <= first < again < route.size, route[first] == route[again]
  claim routes.hours_on(route[first..again]) > 0

  // The stretch in between is a lap.
  stretch_is_harmless(cleared, route, first, again)
}

pub proof fn leaving_is_final(cleared: Cleared, route: [Spot], left: Int, later: Int) {
  require routes.is_route(cleared.sequences, route)
  require 0 <= left <= later < route.size, route[left].is_unsubscribe()
  claim not route[later].is_email()

  stretch_is_harmless(cleared, route, left, later + 1)
}

proof fn stretch_is_harmless(cleared: Cleared, route: [Spot], from: Int, to: Int) {
  require routes.is_route(cleared.sequences, route), 0 <= from <= to <= route.size
  claim not routes.does_harm(route[from..to], cleared.cap)

  // Any stretch of a route is a route too.
  prove routes.is_route(cleared.sequences, route[from..to])

  // Only the rules along one path matter here.
  prove routes.are_paths_safe(cleared.sequences, cleared.cap)
}

// ## The same, on many strands

// The hour of each email in a life that begins at `hour`.
pub spec fn inbox(life: Life, hour: Int) -> [Int] {
  :at(spot, onward, started) = life else return []
  later = inbox(onward, hour + spot.hours()) + inbox(started, hour + spot.hours())
  if spot.is_email() { [hour] + later } else { later }
}

// Whichever strands they come from, at most the cap of emails arrive in the seven days from any
// hour.
pub proof fn strands_never_flood(cleared: Cleared, life: Life, first: Int) {
  require life.is_in(cleared.sequences)
  claim inbox(life, 0).count(hour => first <= hour < first + 7 * 24) <= cleared.cap

  inbox_has_the_week(life, 0, first)
}

// If the branches do their part, no strand's email arrives at a later hour than the unsubscribe.
pub proof fn leaving_stops_every_strand(cleared: Cleared, life: Life, left: Int) {
  require life.is_in(cleared.sequences),
    life.is_whole(),
    life.unsubscribes_at(left),
    life.heeds(left)
  claim every hour in inbox(life, 0) { hour <= left }

  inbox_has_the_last(life, 0, left)
}

// Of any two routes from the two sides of a start, one is over within 90 days.
pub proof fn one_side_ends(cleared: Cleared, start: Spot, onward: [Spot], started: [Spot]) {
  require start.is_in(cleared.sequences), onward.size > 0, started.size > 0
  require routes.is_route(cleared.sequences, onward), start.goes_on_to(onward[0])
  require routes.is_route(cleared.sequences, started), start.starts(started[0])
  claim routes.hours_on(onward) <= 90 * 24 or routes.hours_on(started) <= 90 * 24

  // Each route is a life.
  lives.route_is_as_long(cleared.sequences, onward)

  // So they can be the two sides of one.
  lives.route_is_as_long(cleared.sequences, started)
  both = Life.at(start, lives.life_along(onward), lives.life_along(started))
  prove both.is_in(cleared.sequences) and both.overlap() <= 90 * 24
}

proof fn inbox_has_the_week(life: Life, began: Int, first: Int) {
  claim inbox(life, began).count(hour => first <= hour < first + 7 * 24)
    == life.emails_in_week(first + 7 * 24 - 1 - began)

  if life is :at(spot, onward, started) {
    inbox_has_the_week(onward, began + spot.hours(), first)
    inbox_has_the_week(started, began + spot.hours(), first)
  }
}

proof fn inbox_has_the_last(life: Life, began: Int, last: Int) {
  claim life.emails_after(last - began) or every hour in inbox(life, began) { hour <= last }

  if life is :at(spot, onward, started) {
    inbox_has_the_last(onward, began + spot.hours(), last)
    inbox_has_the_last(started, began + spot.hours(), last)
  }
}
