// Chooses the laps that a review shows. Loops that share steps can be combined in countless ways,
// so these are enough to show each handoff or start that's on a loop, and one for each other
// tangle of loops.
import graph { Graph }
import ./journeys { Journeys }
import ./pacing
import ./standings { Standings }

// Only where each lap starts is kept, since there may be thousands of long ones.
pub type Laps { inner: Graph, pub readonly starts: List<Int> }

// The gate refuses these wherever they are, so they're shown even if the draft can't lead to them.
pub fn Laps.without_wait(joined: Journeys) -> Laps {
  moves = pacing.instant_moves(joined.network)
  Laps.new(joined, moves, moves.cycles(), _ => true)
}

// The loops that the first sequence can lead to, and those that keep beginning it. A loop counts
// even if it has a way out, since a prospect may never take it.
pub fn Laps.of_first(joined: Journeys, standings: Standings) -> Laps {
  feeders = Set.of(standings.feeders().map(it => it.start))
  Laps.new(joined, standings.forward, standings.tangles, at => {
    standings.is_after[at] or feeders.has(at)
  })
}

fn Laps.new(joined: Journeys, moves: Graph, tangles: [Int?], is_wanted: fn(Int) -> Bool) -> Laps {
  inner = moves.filter_edges((from, edge) => tangles[from] == tangles[edge.target])
  var looping = List<Int>()
  for at, tangle in tangles {
    if tangle is not none and is_wanted(at) { looping.push(at) }
  }

  looping.sort_by(at => joined.spots[at].step.target() is none)

  var laps = Laps { inner, starts: [] }
  var is_shown = List.filled(tangles.size, false), tangles_shown = Set<Int?>()
  for start in looping {
    is_handoff_or_start = joined.spots[start].step.target() is not none
    if is_shown[start] or (not is_handoff_or_start and tangles_shown.has(tangles[start])) {
      continue
    }

    for at in laps.from(start) { is_shown[at] = true }
    tangles_shown.add(tangles[start])
    laps.starts.push(start)
  }

  laps
}

// A lap's last node leads back to its first.
pub fn Laps.from(self, start: Int) -> List<Int> {
  closed = @inner.shortest_path(start, at => at == start) else panic("it's on a cycle")
  copy closed[..closed.size - 1]
}
