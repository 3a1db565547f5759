// Brings a prospect from the beginning of a sequence to where an example's problem is.
import graph { Graph }
import ./journeys { Journeys }

// `came_from` has each node's predecessor on a shortest way from node 0. So one search serves all
// the lead-ins, of which there may be thousands.
pub type LeadIns { joined: read Journeys, links: Graph, came_from: List<Int?> }

pub fn LeadIns.new(joined: Journeys, take links: Graph) -> LeadIns {
  var came_from = List<Int?>.filled(links.node_count, none)

  // allow(slow-guard): it checks one start.
  for from in links.reachable([0]) {
    for to in links.successors(from) {
      if to != 0 and came_from[to] is none { came_from[to] = Int(from) }
    }
  }

  LeadIns { joined, links, came_from }
}

// The shortest way there from the beginning of the first sequence, or else from that of its own.
// `links` may have several copies of the network, one after another.
pub fn LeadIns.to(self, goal: Int) -> List<Int> {
  size = @joined.spots.size
  if @came_from[goal] is not none {
    var way_back = List<Int>(), at = goal
    while @came_from[at] is some(previous) {
      way_back.push(previous % size)
      at = previous
    }

    return way_back.reversed()
  }

  beginning = @joined.beginning_of(@joined.spots[goal % size].sequence.name)
  if beginning == goal { return [] }
  way = @links.shortest_path(beginning, at => at == goal) else panic("every step can be reached")
  way[..way.size - 1].map(at => at % size)
}

// The lead-ins to a prospect's first unsubscribe, which can't pass one at an earlier hour. Their
// graph has a second copy of the network, for someone who has unsubscribed within the hour.
pub type Subscribed { lead_ins: LeadIns, is_reached: List<Bool>, size: Int }

pub fn Subscribed.new(joined: Journeys) -> Subscribed {
  size = joined.spots.size
  links = Graph.filled_by(2 * size, (edges, at) => {
    node = joined.network.nodes[at % size]
    if at < size and node.kind is not :unsubscribe {
      edges.add_all(node.next)
    } else if node.hours() == 0 {
      edges.add_all(node.next.map(to => size + to))
    }
  })

  is_reached =
    links.descendants(List.filled_by(2 * size, at => at < size and joined.is_beginning(at)))
  Subscribed { lead_ins: LeadIns.new(joined, links), is_reached, size }
}

// For each node, the most hours after it that a first unsubscribe can come, or -1 if none can.
pub fn Subscribed.latest(self, limit: Int) -> List<Int> {
  List.filled_by(@size, at => if @is_reached[at] {
    limit
  } else if @is_reached[@size + at] {
    0
  } else {
    -1
  })
}

pub fn Subscribed.lead_in_to(self, goal: Int) -> List<Int> {
  @lead_ins.to(if @is_reached[goal] { goal } else { @size + goal })
}
