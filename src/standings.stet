// Works out where each node stands to the first sequence. That's the draft in a review, and the
// stopped version in a resume.
import graph { Graph }
import ./journeys { Journeys, first_beginning }
import ./network { Parting }

pub type Standings {
  pub readonly forward: Graph,
  pub readonly backward: Graph,

  pub readonly is_own: List<Bool>,     // it's in the first sequence
  pub readonly is_before: List<Bool>,  // it's that sequence's beginning, or can lead there
  pub readonly is_after: List<Bool>,   // that sequence has it, or can lead to it

  // Nodes that share a loop are in one tangle, and have the same number. One on no loop has none.
  pub readonly tangles: List<Int?>,
  pub readonly partings: List<Parting>,
}

pub fn Standings.new(joined: Journeys) -> Standings {
  forward = joined.network.graph()
  backward = forward.reversed()

  // allow(slow-guard): it checks one start.
  (is_before, is_after) = (backward.reached([first_beginning]), forward.reached([first_beginning]))
  Standings {
    is_own: joined.spots.map(spot => spot.sequence.name == joined.sequences[0].name),
    is_before,
    is_after,
    tangles: forward.cycles(),
    partings: joined.network.partings(),
    forward,
    backward,
  }
}

// The starts that can begin the first sequence again and again. The side `one` comes back to the
// start, and `other` can lead to that sequence.
pub fn Standings.feeders(self) -> List<Parting> {
  @partings.filter(it => {
    @tangles[it.start] is some(tangle) and @tangles[it.one] == tangle and @is_before[it.other]
  })
}
