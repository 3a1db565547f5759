// Brings a prospect from the beginning of a sequence to where an example's problem is.
import graph { Graph }
import ./journeys { Journeys, first_beginning }
import ./stories { Example }

// `came_from` has each node's predecessor on a shortest way from the first sequence's beginning. So
// one search serves all the lead-ins, of which there may be thousands.
pub type LeadIns { joined: read Journeys, links: Graph, came_from: List<Int?> }

pub fn LeadIns.new(joined: Journeys, take links: Graph) -> LeadIns {
  var came_from = List<Int?>.filled(links.node_count, none)

  // allow(slow-guard): it checks one start.
  for from in links.reachable([first_beginning]) {
    for to in links.successors(from) {
      if to != first_beginning and came_from[to] is none { came_from[to] = Int(from) }
    }
  }

  LeadIns { joined, links, came_from }
}

// The shortest way there from the beginning of the first sequence, or else from that of its own.
pub fn LeadIns.to(self, goal: Int) -> List<Int> { @way_to(goal, @joined.own_beginning(goal)) }

// The shortest way there from the beginning of the first sequence, or else from `otherwise`.
pub fn LeadIns.way_to(self, goal: Int, otherwise: Int) -> List<Int> {
  if @came_from[goal] is not none {
    var way_back = List<Int>(), at = goal
    while @came_from[at] is some(previous) {
      way_back.push(previous)
      at = previous
    }

    return way_back.reversed()
  }

  if otherwise == goal { return [] }
  way = @links.shortest_path(otherwise, at => at == goal) else panic("every step can be reached")
  copy way[..way.size - 1]
}

// The example of a problem that's on this route.
pub fn LeadIns.example_along(self, route: [Int]) -> Example {
  Example.along(@joined.network, @to(route[0]), route)
}

// How many steps `to` gives for each node, or none if no beginning leads there.
pub fn LeadIns.sizes(self) -> List<Int?> {
  var sizes = List<Int?>.filled(@links.node_count, none)
  beginnings = @joined.sequences.map(sequence => @joined.beginning_of(sequence.name))
  for origins in [beginnings[..1], beginnings[1..]] {
    unreached = origins.filter(at => sizes[at] is none)
    for at in unreached { sizes[at] = 0 }

    // allow(slow-guard): checking the starts costs less than the search.
    for from in @links.reachable(unreached) {
      for to in @links.successors(from) {
        if sizes[to] is none { sizes[to] = sizes[from].map(size => size + 1) }
      }
    }
  }

  sizes
}
