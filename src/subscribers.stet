// Finds where a prospect can be before their first unsubscribe. One in the same hour isn't earlier,
// so this searches two copies of the network, and the second is for the rest of that hour.
import graph { Graph }
import ./journeys { Journeys }
import ./lead_ins { LeadIns }
import ./lives { Life, Time }
import ./mirror
import ./network

part proofs/subscribers

// The prospect hasn't unsubscribed, and can first do that at any hour.
pub const any_hour = Int.max_value()

fn moves(joined: Journeys, state: Int) -> List<Int> {
  claim every to: Int { result.has(to) == is_move(joined, state, to) }

  size = joined.spots.size
  node = joined.network.nodes[if state < size { state } else { state - size }]
  if state < size and node.kind is not :unsubscribe { return node.next }
  if node.hours() > 0 { [] } else { node.next.map(to => size + to) }
}

// For each node, the most hours after it that a first unsubscribe can come, or -1 if none can.
pub fn latest_first_unsubscribes(joined: Journeys) -> List<Int> {
  claim are_latest(joined, result)

  size = joined.spots.size
  links = List.filled_by(2 * size, state => moves(joined, state))
  beginnings = List.filled_by(size, at => at).filter(at => joined.is_beginning(at))
  reached = network.reachable(beginnings, links)

  spec order = reached.keys()
  prove every from, found in links {
    every to: Int { found.has(to) == is_move(joined, from, to) }
  }

  prove is_search_order(joined, order)
  prove every i, state in order {
    every left: Int {
      if 0 <= left and (state < size or left == 0) { is_felt(joined, state, left) }
    }
  } by {
    leads_back_to_beginning(joined, order, i, left)
  }

  List.filled_by(size, at => if reached.has(at) {
    any_hour
  } else if reached.has(size + at) {
    0
  } else {
    -1
  })
}

// The lead-ins that pass no unsubscribe at an earlier hour than they end.
pub type Ways { joined: read Journeys, lead_ins: LeadIns, latest: List<Int> }

pub fn Ways.new(joined: Journeys) -> Ways {
  links =
    Graph.filled_by(2 * joined.spots.size, (edges, state) => edges.add_all(moves(joined, state)))
  Ways { joined, lead_ins: LeadIns.new(joined, links), latest: latest_first_unsubscribes(joined) }
}

// The way is found among the states of both copies, and then given as nodes of the network.
pub fn Ways.to(self, goal: Int) -> List<Int> {
  size = @joined.spots.size
  state = if @latest[goal] == any_hour { goal } else { size + goal }
  @lead_ins.way_to(state, otherwise: @joined.own_beginning(goal)).map(it => it % size)
}
