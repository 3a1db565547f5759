// The searches work on a numbered network, and the rules are about written steps. These lemmas
// carry a route from either to the other.
import ./journeys { Journeys }
import ./pacing
import ./routes { Spot }
import ./week { Busiest }

// Whether `numbers` are the nodes of the spots on `route`.
pub spec fn traces(joined: Journeys, numbers: [Int], route: [Spot]) -> Bool {
  numbers.size == route.size
    and every i, at in numbers { 0 <= at < joined.spots.size and joined.spots[at] == route[i] }
}

pub spec fn numbers_of(joined: Journeys, route: [Spot]) -> [Int] {
  claim if routes.is_route(joined.sequences, route) { traces(joined, result, route) }

  route.map(spot => joined.spots.find(spot) else 0)
}

pub spec fn spots_at(joined: Journeys, numbers: [Int]) -> [Spot] {
  claim if joined.network.is_route(numbers) { traces(joined, numbers, result) }

  if not joined.network.is_route(numbers) { return [] }
  numbers.map(at => joined.spots[at])
}

pub proof fn counts_agree(joined: Journeys, numbers: [Int], route: [Spot]) {
  require traces(joined, numbers, route)
  claim joined.network.emails_on(numbers) == routes.emails_on(route)
  claim joined.network.hours_on(numbers) == routes.hours_on(route)
  decreases route.size

  if route.size > 0 {
    counts_agree(joined, numbers[..route.size - 1], route[..route.size - 1])
  }
}

pub proof fn moves_agree(joined: Journeys, numbers: [Int], route: [Spot]) {
  require traces(joined, numbers, route)
  claim joined.network.is_route(numbers) == routes.is_route(joined.sequences, route)
  claim joined.network.is_lap(numbers) == routes.is_lap(route)
  claim joined.network.begins_unsubscribed(numbers)
    == (route.size > 0 and route[0].is_unsubscribe())
}

pub proof fn busiest_agrees(joined: Journeys, busiest: Busiest) {
  require week.stays_within(joined.network, busiest.emails)
  require joined.network.is_route(busiest.route), joined.network.hours_on(busiest.route) < 7 * 24
  require joined.network.emails_on(busiest.route) == busiest.emails
  claim routes.is_most_in_a_week(joined.sequences, busiest.emails)

  counts_agree(joined, busiest.route, spots_at(joined, busiest.route))
  prove every route: [Spot] {
    if routes.is_route(joined.sequences, route) { not routes.floods(route, busiest.emails) }
  } by {
    moves_agree(joined, numbers_of(joined, route), route)
    counts_agree(joined, numbers_of(joined, route), route)
  }
}

pub proof fn pacing_agrees(joined: Journeys) {
  claim pacing.every_loop_waits(joined.network) == not routes.have_instant_loop(joined.sequences)

  prove every route: [Spot] {
    if pacing.every_loop_waits(joined.network) and routes.is_route(joined.sequences, route) {
      not routes.loops_at_once(route)
    }
  } by {
    moves_agree(joined, numbers_of(joined, route), route)
    counts_agree(joined, numbers_of(joined, route), route)
  }

  net = joined.network
  prove every lap: [Int] {
    if net.is_route(lap) and net.is_lap(lap) and net.hours_on(lap) <= 0 {
      routes.have_instant_loop(joined.sequences)
    }
  } by {
    moves_agree(joined, lap, spots_at(joined, lap))
    counts_agree(joined, lap, spots_at(joined, lap))
  }
}
