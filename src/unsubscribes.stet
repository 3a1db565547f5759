// Finds the unsubscribe arms that lead to another email, however much later.
import graph
import ./journeys { Journeys }
import ./lives { Life, Time }
import ./mirror
import ./network { Kind, Network }

pub spec fn are_final(net: Network) -> Bool {
  every route: [Int] {
    if net.is_route(route) and net.begins_unsubscribed(route) { net.emails_on(route) == 0 }
  }
}

pub fn leaks(net: Network) -> List<Int> {
  claim result.is_empty() == are_final(net)
  claim if result.is_empty() { are_sealed(net) }
  claim every at: Int {
    result.has(at)
      == (net.has(at) and net.nodes[at].kind is :unsubscribe and leads_to_email(net, at))
  }

  can_email = lead_to_email(net)
  found = nodes_of_kind(net, :unsubscribe).filter(at => can_email.has(at))
  prove if found.is_empty() { seals(net, can_email) }
  prove every route: [Int] {
    if net.is_route(route) and net.begins_unsubscribed(route) and net.emails_on(route) > 0 {
      leads_to_email(net, route[0]) and found.has(route[0])
    }
  }

  found
}

fn nodes_of_kind(net: Network, kind: Kind) -> List<Int> {
  claim every at: Int {
    result.has(at) == (net.has(at) and net.nodes[at].kind == kind)
  }

  List.filled_by(net.nodes.size, at => at).filter(at => net.nodes[at].kind == kind)
}

pub spec fn leads_to_email(net: Network, at: Int) -> Bool {
  any route: [Int] {
    net.is_route(route) and route.size > 0 and route[0] == at and net.emails_on(route) > 0
  }
}

// Searches backward from the emails.
fn lead_to_email(net: Network) -> Set<Int> {
  claim every at: Int { result.has(at) == leads_to_email(net, at) }
  claim is_closed(net, result)

  before = net.predecessors()
  found = graph.reachable(nodes_of_kind(net, :email), at => before[at])

  prove every route: [Int] {
    if route.size > 0 and net.is_route(route) and not found.has(route[0]) {
      net.emails_on(route) == 0
    }
  } by {
    stays_silent(net, found, route)
  }

  spec order = found.keys()
  prove is_search_order(net, order)
  prove every i, at in order { leads_to_email(net, at) } by { reaches_email(net, order, i) }
  found
}

spec fn is_closed(net: Network, found: Set<Int>) -> Bool {
  every at, node in net.nodes {
    found.has(at) or (node.kind is not :email and every to in node.next { not found.has(to) })
  }
}

proof fn stays_silent(net: Network, found: Set<Int>, route: [Int]) {
  require is_closed(net, found)
  require route.size > 0, net.is_route(route), not found.has(route[0])
  claim net.emails_on(route) == 0
  decreases route.size

  if route.size > 1 { stays_silent(net, found, route[1..]) }
}

// Each node is an email, or leads to one that was found before it.
spec fn is_search_order(net: Network, order: [Int]) -> Bool {
  every i, at in order {
    net.has(at) and (net.is_email(at) or any j in 0..i { net.nodes[at].next.has(order[j]) })
  }
}

// A route from `order[i]` to an email, through nodes that were found earlier.
spec fn way_to_email(net: Network, order: [Int], i: Int) -> [Int] {
  claim if is_search_order(net, order) and 0 <= i < order.size {
    0 < result.size <= i + 1
      and result[0] == order[i]
      and net.is_route(result)
      and net.emails_on(result) > 0
  }

  decreases i

  if not (0 <= i < order.size and net.has(order[i])) { return [] }
  at = order[i]
  earlier = order[..i].find_where(to => net.nodes[at].next.has(to)) else return [at]
  [at] + way_to_email(net, order, earlier)
}

proof fn reaches_email(net: Network, order: [Int], i: Int) {
  require is_search_order(net, order), 0 <= i < order.size <= 1 << 32
  claim leads_to_email(net, order[i])

  prove net.is_route(way_to_email(net, order, i))
}

// ## Without starts
// A life is then one route. But a life may be longer than any list, so this goes by the search.

pub spec fn are_sealed(net: Network) -> Bool {
  opaque

  any found: Set<Int> { seals(net, found) }
}

spec fn seals(net: Network, found: Set<Int>) -> Bool {
  is_closed(net, found)
    and every at, node in net.nodes { node.kind is not :unsubscribe or not found.has(at) }
}

pub proof fn no_life_leaks(joined: Journeys) {
  require are_sealed(joined.network), not joined.network.has_starts()
  claim not lives.have_leak(joined.sequences)

  prove every found: Set<Int> {
    every life: Life {
      every time: Time {
        if seals(joined.network, found) and life is not :over and life.is_in(joined.sequences) {
          not life.leaks(time.hour)
        }
      }
    }
  } by {
    life_stays_silent(joined, found, mirror.node_of(joined, life), life, time.hour)
  }
}

proof fn life_stays_silent(joined: Journeys, found: Set<Int>, at: Int, life: Life, hour: Int) {
  require seals(joined.network, found),
    not joined.network.has_starts(),
    mirror.is_life_from(joined, at, life)
  claim if life.emails_after(hour) { found.has(at) and not life.unsubscribes_at(hour) }

  if life is :at(spot, onward, started) {
    if onward is not :over {
      life_stays_silent(joined, found, mirror.node_of(joined, onward), onward, hour - spot.hours())
    }
  }
}
