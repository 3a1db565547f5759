// The searches work on a numbered network, and the rules are about written steps. These lemmas
// carry a route or a life from either to the other.
import ./journeys { Journeys }
import ./lives { Life }
import ./pacing
import ./routes { Spot }
import ./week { Busiest }

// Whether `numbers` are the nodes of the spots on `route`.
pub spec fn traces(joined: Journeys, numbers: [Int], route: [Spot]) -> Bool {
  numbers.size == route.size
    and every i, at in numbers { 0 <= at < joined.spots.size and joined.spots[at] == route[i] }
}

pub spec fn numbers_of(joined: Journeys, route: [Spot]) -> [Int] {
  claim if routes.is_route(joined.sequences, route) { traces(joined, result, route) }

  route.map(spot => joined.spots.find(spot) else 0)
}

pub spec fn spots_at(joined: Journeys, numbers: [Int]) -> [Spot] {
  claim if joined.network.is_route(numbers) { traces(joined, numbers, result) }

  if not joined.network.is_route(numbers) { return [] }
  numbers.map(at => joined.spots[at])
}

pub proof fn counts_agree(joined: Journeys, numbers: [Int], route: [Spot]) {
  require traces(joined, numbers, route)
  claim joined.network.emails_on(numbers) == routes.emails_on(route)
  claim joined.network.hours_on(numbers) == routes.hours_on(route)
  decreases route.size

  if route.size > 0 {
    counts_agree(joined, numbers[..route.size - 1], route[..route.size - 1])
  }
}

pub proof fn moves_agree(joined: Journeys, numbers: [Int], route: [Spot]) {
  require traces(joined, numbers, route)
  claim joined.network.is_route(numbers) == routes.is_route(joined.sequences, route)
  claim joined.network.is_lap(numbers) == routes.is_lap(route)
  claim joined.network.begins_unsubscribed(numbers)
    == (route.size > 0 and route[0].is_unsubscribe())
}

pub proof fn busiest_agrees(joined: Journeys, busiest: Busiest) {
  require week.stays_within(joined.network, busiest.emails)
  require joined.network.is_route(busiest.route), joined.network.hours_on(busiest.route) < 7 * 24
  require joined.network.emails_on(busiest.route) == busiest.emails
  claim routes.is_most_in_a_week(joined.sequences, busiest.emails)

  counts_agree(joined, busiest.route, spots_at(joined, busiest.route))
  prove every route: [Spot] {
    if routes.is_route(joined.sequences, route) { not routes.floods(route, busiest.emails) }
  } by {
    moves_agree(joined, numbers_of(joined, route), route)
    counts_agree(joined, numbers_of(joined, route), route)
  }
}

pub proof fn pacing_agrees(joined: Journeys) {
  claim pacing.every_loop_waits(joined.network) == not routes.have_instant_loop(joined.sequences)

  prove every route: [Spot] {
    if pacing.every_loop_waits(joined.network) and routes.is_route(joined.sequences, route) {
      not routes.loops_at_once(route)
    }
  } by {
    moves_agree(joined, numbers_of(joined, route), route)
    counts_agree(joined, numbers_of(joined, route), route)
  }

  net = joined.network
  prove every lap: [Int] {
    if net.is_route(lap) and net.is_lap(lap) and net.hours_on(lap) <= 0 {
      routes.have_instant_loop(joined.sequences)
    }
  } by {
    moves_agree(joined, lap, spots_at(joined, lap))
    counts_agree(joined, lap, spots_at(joined, lap))
  }
}

// ## Lives

pub spec fn is_life_from(joined: Journeys, at: Int, life: Life) -> Bool {
  joined.network.has(at)
    and life is :at(spot, _, _)
    and spot == joined.spots[at]
    and life.is_in(joined.sequences)
}

// Whether a side that leads to any of these nodes could go on with this life.
pub spec fn is_life_among(joined: Journeys, choices: [Int], life: Life) -> Bool {
  life is :over or any at in choices { is_life_from(joined, at, life) }
}

pub spec fn node_of(joined: Journeys, life: Life) -> Int {
  claim if life is not :over and life.is_in(joined.sequences) { is_life_from(joined, result, life) }

  if life is :at(spot, _, _) { joined.spots.find(spot) else 0 } else { 0 }
}

// A life goes on from its node's sides.
pub proof fn sides_of(joined: Journeys, at: Int, onward: Life, started: Life) {
  require joined.network.has(at), Life.at(joined.spots[at], onward, started).is_in(joined.sequences)

  spec node = joined.network.nodes[at]
  claim onward is :over
    or (is_life_from(joined, node_of(joined, onward), onward)
      and node.side(:onward).has(node_of(joined, onward))
      and node.next.has(node_of(joined, onward)))
  claim started is :over
    or (is_life_from(joined, node_of(joined, started), started)
      and node.side(:started).has(node_of(joined, started))
      and node.next.has(node_of(joined, started))
      and node.kind is :start(_))
  claim joined.spots[at].hours() == node.hours()
  claim joined.spots[at].is_email() == (node.kind is :email)
  claim joined.spots[at].is_unsubscribe() == (node.kind is :unsubscribe)
}

// Any lives from a node's two sides make one from the node.
pub proof fn sides_join(joined: Journeys, at: Int, onward: Life, started: Life) {
  require joined.network.has(at)
  require is_life_among(joined, joined.network.nodes[at].side(:onward), onward)
  require is_life_among(joined, joined.network.nodes[at].side(:started), started)
  claim is_life_from(joined, at, :at(joined.spots[at], onward, started))

  spec node = joined.network.nodes[at]
  claim joined.spots[at].hours() == node.hours()
  claim joined.spots[at].is_email() == (node.kind is :email)
  claim joined.spots[at].is_unsubscribe() == (node.kind is :unsubscribe)
}

// A life from `to`, with the move from `from` before it.
pub spec fn led_from(joined: Journeys, from: Int, to: Int, life: Life) -> Life {
  claim if joined.network.has(from)
      and joined.network.nodes[from].next.has(to)
      and is_life_from(joined, to, life) {
    is_life_from(joined, from, result)
  }

  if not joined.network.has(from) { return :over }
  spot = joined.spots[from]
  if joined.network.nodes[from].side(:onward).has(to) {
    :at(spot, life, :over)
  } else {
    :at(spot, :over, life)
  }
}

pub proof fn starts_agree(joined: Journeys) {
  claim if joined.network.has_starts() {
    routes.have_starts(joined.sequences)
  } else {
    lives.overlaps_end_within(joined.sequences, 0)
  }
}
