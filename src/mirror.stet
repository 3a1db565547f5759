// The searches work on a numbered network, and the rules are about written steps. These lemmas
// carry a route from either to the other.
import ./journeys { Journeys }
import ./routes { Spot }

// Whether `numbers` are the nodes of the spots on `route`.
pub spec fn traces(joined: Journeys, numbers: [Int], route: [Spot]) -> Bool {
  numbers.size == route.size
    and every i, at in numbers { 0 <= at < joined.spots.size and joined.spots[at] == route[i] }
}

pub spec fn numbers_of(joined: Journeys, route: [Spot]) -> [Int] {
  claim if routes.is_route(joined.sequences, route) { traces(joined, result, route) }

  route.map(spot => joined.spots.find(spot) else 0)
}

pub spec fn spots_at(joined: Journeys, numbers: [Int]) -> [Spot] {
  claim if joined.network.is_route(numbers) { traces(joined, numbers, result) }

  if not joined.network.is_route(numbers) { return [] }
  numbers.map(at => joined.spots[at])
}

pub proof fn counts_agree(joined: Journeys, numbers: [Int], route: [Spot]) {
  require traces(joined, numbers, route)
  claim joined.network.emails_on(numbers) == routes.emails_on(route)
  claim joined.network.hours_on(numbers) == routes.hours_on(route)
  decreases route.size

  if route.size > 0 {
    counts_agree(joined, numbers[..route.size - 1], route[..route.size - 1])
  }
}

pub proof fn moves_agree(joined: Journeys, numbers: [Int], route: [Spot]) {
  require traces(joined, numbers, route)
  claim joined.network.is_route(numbers) == routes.is_route(joined.sequences, route)
  claim joined.network.is_lap(numbers) == routes.is_lap(route)
  claim joined.network.begins_unsubscribed(numbers)
    == (route.size > 0 and route[0].is_unsubscribe())
}
