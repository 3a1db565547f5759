// Finds out whether every loop in a network has a wait in it.
import graph { Graph }
import ./network { Network }

// The nodes in an order where each comes after those that follow it at once. `ranks` gives each
// node's position in `order`. There's only such an order if every loop waits.
pub data Pacing { order: List<Int>, ranks: List<Int> }

pub spec fn Pacing.fits(self, net: Network) -> Bool {
  @order.size == net.nodes.size
    and @ranks.size == net.nodes.size
    and (every rank, at in @order { net.has(at) and @ranks[at] == rank })
    and (every at, rank in @ranks { 0 <= rank < @order.size and @order[rank] == at })
    and every at, node in net.nodes {
      node.hours() > 0 or every to in node.next { @ranks[to] < @ranks[at] }
    }
}

pub spec fn every_loop_waits(net: Network) -> Bool {
  every route: [Int] {
    if net.is_route(route) and net.is_lap(route) { net.hours_on(route) > 0 }
  }
}

// The moves that a prospect makes with no time passing.
pub fn instant_moves(net: Network) -> Graph {
  Graph.of(net.nodes, (edges, node) => if node.hours() == 0 { edges.add_all(node.next) })
}

// Returns none if some loop has no waiting time.
pub fn find(net: Network) -> Pacing? {
  claim (result is not none) == every_loop_waits(net)
  claim if result is some(pacing) { pacing.fits(net) }

  sorted = instant_moves(net).reverse_toposort() catch graph.Cycle(cycle) {
    lap = cycle.nodes.map(at => Int(at))
    if not is_instant_lap(net, lap) { panic("a sort only fails on a cycle") }
    return none
  }

  order = sorted.map(at => Int(at))
  var ranks = List.filled(order.size, 0)
  for rank, at in order { ranks[at] = rank }

  pacing = Pacing { order, ranks }
  if not pacing.is_right_for(net) { panic("a topological sort puts successors first") }
  proof loops_wait(net, pacing)
  pacing
}

fn is_instant_lap(net: Network, lap: [Int]) -> Bool {
  claim result == (net.is_route(lap) and net.is_lap(lap) and net.hours_on(lap) == 0)

  last = lap.last() else return false
  net.can_follow(lap)
    and net.nodes[last].next.has(lap[0])
    and lap.all(at => net.nodes[at].hours() == 0)
}

fn Pacing.is_right_for(self, net: Network) -> Bool {
  claim if result { @fits(net) }

  size = net.nodes.size
  if @order.size != size or @ranks.size != size { return false }
  for i in 0..size {
    if not (0 <= @order[i] < size and @ranks[@order[i]] == i) { return false }
    if not (0 <= @ranks[i] < size and @order[@ranks[i]] == i) { return false }
    node = net.nodes[i]
    if node.hours() == 0 and node.next.any(to => @ranks[to] >= @ranks[i]) { return false }
  }

  true
}

proof fn loops_wait(net: Network, pacing: Pacing) {
  require pacing.fits(net)
  claim every_loop_waits(net)

  // A lap that never waited would lead back to a lower rank than it began with.
  prove every route: [Int] {
    if net.is_route(route) and net.is_lap(route) { net.hours_on(route) > 0 }
  } by {
    // This follows the lap to its last node.
    rank_falls(net, pacing, route, route.size - 1)
  }
}

// Until a route has waited, each node has a lower rank than the last, so it can't come back.
proof fn rank_falls(net: Network, pacing: Pacing, route: [Int], moves: Int) {
  require pacing.fits(net), net.is_route(route), 0 <= moves < route.size
  claim net.hours_on(route[..moves]) > 0
    or pacing.ranks[route[moves]] <= pacing.ranks[route[0]] - moves
  decreases moves

  if moves > 0 { rank_falls(net, pacing, route, moves - 1) }
}
