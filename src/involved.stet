// Gathers the sequences on every loop and repeat that runs through the first sequence. There are
// too many of those to list, so this finds the nodes that are on any of them.
import graph { Components, Graph }
import ./journeys { Journeys }
import ./offers
import ./standings { Standings }

// Their names, in order, and without the first sequence's own.
pub fn with_first(joined: Journeys) -> List<Text> {
  standings = Standings.new(joined)
  repeats = Repeats.new(standings)
  var is_involved = on_loops(standings)
  for batch in offers.emails_by_offer(joined).chunks(offers_at_once) {
    for at, repeated in repeats.through_each_node(batch) {
      if repeated != 0 { is_involved[at] = true }
    }
  }

  var names = Set<Text>()
  for at, spot in joined.spots {
    if is_involved[at] and not standings.is_own[at] { names.add(spot.sequence.name) }
  }

  names.keys().sorted()
}

// Whether each node is on a loop through the first sequence, or on one that keeps beginning it, or
// on the way from that. A loop may pass a step more than once, so it takes in its whole tangle.
fn on_loops(standings: Standings) -> List<Bool> {
  (tangles, feeders) = (standings.tangles, standings.feeders())
  var wanted = Set.of(feeders.map(it => tangles[it.start]))
  for at, tangle in tangles {
    if standings.is_own[at] and tangle is not none { wanted.add(tangle) }
  }

  // allow(slow-guard): checking the starts costs less than the search.
  is_fed = standings.forward.reached(feeders.map(it => it.other))
  List.filled_by(tangles.size, at => {
    wanted.has(tangles[at]) or (is_fed[at] and standings.is_before[at])
  })
}

// A set of offers has a bit for each, since thousands are too slow to search for one at a time.
type Offers = u64

const offers_at_once = 64

type Repeats { standings: read Standings, forward: Flow, backward: Flow }

fn Repeats.new(standings: Standings) -> Repeats {
  Repeats {
    standings,
    forward: Flow.new(standings.forward),
    backward: Flow.new(standings.backward),
  }
}

// For each node, the offers that have a repeat through both it and the first sequence. `batch` has
// the emails that make each offer.
fn Repeats.through_each_node(self, batch: [Set<Int>]) -> List<Offers> {
  size = @standings.is_own.size
  var made = List.filled(size, Offers(0))
  for bit, emails in batch {
    for at in emails { made[at] = Offers(1) << bit }
  }

  // The offers that each node leads to, and those that it does by way of the first sequence.
  ahead = @forward.gather(made)
  ahead_by_own = @forward.gather(@only_own(ahead))

  // A repeat's way to the first sequence begins at an offer, or on one side of a start. The rest of
  // it goes on to the offer, from the first sequence and from that start's other side. The start
  // itself needs no mark, since its `next` is in the same sequence.
  var beginnings = made, other_sides = List.filled(size, Offers(0))
  for it in @standings.partings {
    repeated = ahead_by_own[it.one] & ahead[it.other]
    beginnings[it.one] |= repeated
    other_sides[it.other] |= repeated
  }

  begun = @backward.gather(beginnings)
  (past_own, beside) = (@backward.gather(@only_own(begun)), @backward.gather(other_sides))
  List.filled_by(size, at => {
    (begun[at] & ahead_by_own[at]) | ((past_own[at] | beside[at]) & ahead[at])
  })
}

fn Repeats.only_own(self, all: [Offers]) -> List<Offers> {
  List.filled_by(all.size, at => if @standings.is_own[at] { all[at] } else { 0 })
}

type Flow { links: read Graph, components: Components }

fn Flow.new(links: Graph) -> Flow {
  Flow { components: links.strongly_connected_components(), links }
}

// Each node's offers, with those of every node that the links lead it to.
fn Flow.gather(self, take own: List<Offers>) -> List<Offers> {
  @links.gather_bits(@components, own)
}
