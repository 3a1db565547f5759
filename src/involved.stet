// Gathers the sequences on every loop and repeat that runs through the first sequence. There are
// too many of those to list, so this finds the nodes that are on any of them.
import graph { Components, Graph }
import ./journeys { Journeys }
import ./loops
import ./network { Parting }
import ./offers

// Their names, in order, and without the first sequence's own.
pub fn with_first(joined: Journeys) -> List<Text> {
  search = Search.new(joined)
  var is_involved = search.on_loops(joined)
  for batch in offers.emails_by_offer(joined).chunks(offers_at_once) {
    for at, repeated in search.on_repeats(batch) {
      if repeated != 0 { is_involved[at] = true }
    }
  }

  var names = Set<Text>()
  for at, spot in joined.spots {
    if is_involved[at] and not search.is_own[at] { names.add(spot.sequence.name) }
  }

  names.keys().sorted()
}

// A set of offers has a bit for each, since thousands are too slow to search for one at a time.
type Offers = u64

const offers_at_once = 64

type Search {
  forward: Flow,
  backward: Flow,
  is_own: List<Bool>,       // whether each node is in the first sequence
  partings: List<Parting>,  // each way round
}

fn Search.new(joined: Journeys) -> Search {
  links = joined.network.graph()
  Search {
    backward: Flow.new(links.reversed()),
    forward: Flow.new(links),
    is_own: joined.spots.map(spot => spot.sequence.name == joined.sequences[0].name),
    partings: joined.network.partings(),
  }
}

// Whether each node is on a loop through the first sequence, or on one that keeps beginning it, or
// on the way from that. A loop may pass a step more than once, so it takes in its whole tangle.
fn Search.on_loops(self, joined: Journeys) -> List<Bool> {
  links = @forward.links
  (tangles, feeders) = (links.cycles(), loops.feeders(joined, links))
  var wanted = Set.of(feeders.map(it => tangles[it.start]))
  for at, tangle in tangles {
    if @is_own[at] and tangle is not none { wanted.add(tangle) }
  }

  // allow(slow-guard): checking the starts costs less than the search.
  is_fed = links.reached(feeders.map(it => it.other))
  is_before = links.ancestors(joined.only_beginning())
  List.filled_by(tangles.size, at => wanted.has(tangles[at]) or (is_fed[at] and is_before[at]))
}

// For each node, the offers that have a repeat through both it and the first sequence. `batch` has
// the emails that make each offer.
fn Search.on_repeats(self, batch: [Set<Int>]) -> List<Offers> {
  size = @is_own.size
  var made = List.filled(size, Offers(0))
  for bit, emails in batch {
    for at in emails { made[at] = Offers(1) << bit }
  }

  // The offers that each node leads to, and those that it does by way of the first sequence.
  ahead = @forward.gather(made)
  ahead_by_own = @forward.gather(@only_own(ahead))

  // A repeat's way to the first sequence begins at an offer, or on one side of a start. The rest of
  // it goes on to the offer, from the first sequence and from that start's other side. The start
  // itself needs no mark, since its `next` is in the same sequence.
  var beginnings = made, other_sides = List.filled(size, Offers(0))
  for it in @partings {
    repeated = ahead_by_own[it.one] & ahead[it.other]
    beginnings[it.one] |= repeated
    other_sides[it.other] |= repeated
  }

  begun = @backward.gather(beginnings)
  (past_own, beside) = (@backward.gather(@only_own(begun)), @backward.gather(other_sides))
  List.filled_by(size, at => {
    (begun[at] & ahead_by_own[at]) | ((past_own[at] | beside[at]) & ahead[at])
  })
}

fn Search.only_own(self, all: [Offers]) -> List<Offers> {
  List.filled_by(all.size, at => if @is_own[at] { all[at] } else { 0 })
}

type Flow { links: Graph, components: Components }

fn Flow.new(take links: Graph) -> Flow {
  Flow { components: links.strongly_connected_components(), links }
}

// Each node's offers, with those of every node that the links lead it to.
fn Flow.gather(self, take own: List<Offers>) -> List<Offers> {
  @links.gather_bits(@components, own)
}
