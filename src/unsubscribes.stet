// Finds the unsubscribe arms that lead to another email, however much later.
import ./network { Network }

pub spec fn are_final(net: Network) -> Bool {
  every route: [Int] {
    if net.is_route(route) and net.begins_unsubscribed(route) { net.emails_on(route) == 0 }
  }
}

pub fn leaks(net: Network) -> List<Int> {
  claim if result.is_empty() { are_final(net) }

  can_email = net.graph().ancestors(net.nodes.map(node => node.kind is :email))
  if not is_complete(net, can_email) { panic("ancestors marks every node that can reach a goal") }

  var found = List<Int>()
  for at, node in net.nodes {
    invariant if found.is_empty() {
      every earlier in 0..at {
        not (net.nodes[earlier].kind is :unsubscribe and can_email[earlier])
      }
    }

    if node.kind is :unsubscribe and can_email[at] { found.push(at) }
  }

  prove every route: [Int] {
    if route.size > 0 and net.is_route(route) and not can_email[route[0]] {
      net.emails_on(route) == 0
    }
  } by {
    stays_silent(net, can_email, route)
  }

  found
}

// Whether the marks cover every email, and every node that's followed by a marked one.
fn is_complete(net: Network, can_email: [Bool]) -> Bool {
  if can_email.size != net.nodes.size { return false }
  for at, node in net.nodes {
    if not can_email[at] and (node.kind is :email or node.next.any(to => can_email[to])) {
      return false
    }
  }

  true
}

proof fn stays_silent(net: Network, can_email: [Bool], route: [Int]) {
  require can_email.size == net.nodes.size
  require every at, node in net.nodes {
    can_email[at] or (node.kind is not :email and every to in node.next { not can_email[to] })
  }

  require route.size > 0, net.is_route(route), not can_email[route[0]]
  claim net.emails_on(route) == 0
  decreases route.size

  if route.size > 1 { stays_silent(net, can_email, route[1..]) }
}
