// Finds the sequences that a draft's review has to cover.
import graph
import ./journeys { Journeys }
import ./lives { Life }
import ./mirror
import ./network { Node }
import ./routes { Sequence, Spot }
import ./steps

part proofs/connections

// The sequences that share a journey with the first: itself, those that can lead a prospect to it,
// those that it can lead a prospect to, and those that can run beside it. They keep their order.
pub fn of_first(sequences: [Sequence]) -> List<Sequence> {
  require not sequences.is_empty()
  claim result.size > 0 and result[0] == sequences[0]
  claim every sequence in result { sequences.has(sequence) }
  claim cover_first(result, sequences)

  links = links_between(sequences)
  after = reached(sequences[0].name, links)
  before = reached(sequences[0].name, links.map(link => Link { from: link.to, to: link.from }))
  beside = beside_first(sequences)
  connected =
    sequences.filter(it => after.has(it.name) or before.has(it.name) or beside.has(it.name))

  // A route can only leave a sequence by a handoff or a start, and the searches followed all of
  // those.
  prove every route: [Spot] {
    every at, spot in route {
      if routes.is_route(sequences, route) and spot.sequence == sequences[0] {
        routes.is_route(connected, route)
      }
    }
  } by {
    stays_among(sequences, before, after, route, at)
  }

  prove every life: Life {
    if life.is_in(sequences) and life.visits(sequences[0]) { life.is_in(connected) }
  } by {
    visitor_is_covered(life, sequences, before, after, beside, connected)
  }

  connected
}

// Whether every route and every life that passes through the first sequence keeps to the connected
// ones.
pub spec fn cover_first(connected: [Sequence], sequences: [Sequence]) -> Bool {
  (every route: [Spot] {
    every spot in route {
      if routes.is_route(sequences, route) and sequences.first() == spot.sequence {
        routes.is_route(connected, route)
      }
    }
  })
    and every life: Life {
      if sequences.size > 0 and life.is_in(sequences) and life.visits(sequences[0]) {
        life.is_in(connected)
      }
    }
}

// The sequences that one side of a start can lead to, if its other side can lead to the first. This
// goes by steps, since a start's `next` may lead to only some of its sequence's handoffs.
fn beside_first(sequences: [Sequence]) -> Set<Text> {
  require not sequences.is_empty()
  claim has_all_beside(sequences, result)

  if not sequences.any(sequence => sequence.steps.any(step => step is :start(_))) { return Set() }

  beside_first_in(journeys.join(sequences))
}

fn beside_first_in(joined: Journeys) -> Set<Text> {
  require not joined.sequences.is_empty()
  claim has_all_beside(joined.sequences, result)

  (nodes, all) = (joined.network.nodes, List.filled_by(joined.spots.size, at => at))
  own = all.filter(at => joined.spots[at].sequence.name == joined.sequences[0].name)
  sources = joined.network.predecessors()
  leading = network.reachable(own, sources)

  prove every from, node in nodes {
    every to in node.next { sources[to].has(from) }
  }

  var others = List<Int>()
  for done, node in nodes {
    invariant every earlier in nodes[..done] { has_other_sides(earlier, leading, others) }

    :start(sides) = node.kind else continue
    if sides.onward.any(at => leading.has(at)) { others.extend(sides.started) }
    if sides.started.any(at => leading.has(at)) { others.extend(sides.onward) }
  }

  following = network.reachable(others, nodes.map(node => node.next))
  names = Set.of(all.filter(at => following.has(at)).map(at => joined.spots[at].sequence.name))
  proof finds_all_beside(joined, leading, others, following, names)
  names
}

// A handoff or a start, by the names of its two sequences.
data Link { from: Str, to: Str }

fn links_between(sequences: [Sequence]) -> List<Link> {
  claim every sequence in sequences {
    every step in sequence.steps {
      if step.target() is some(to) { result.has(Link { from: sequence.name, to }) }
    }
  }

  sequences.flat_map(sequence => steps.targets(sequence.steps)
    .map(to => Link { from: sequence.name, to }))
}

fn reached(start: Str, links: [Link]) -> Set<Text> {
  claim result.has(start)
  claim every link in links {
    if result.has(link.from) { result.has(link.to) }
  }

  var targets = Map<Text, List<Text>>()
  for at, link in links {
    invariant every done in links[..at] {
      targets.get(done.from) is some(found) and found.has(done.to)
    }

    targets.get_or_insert(link.from, []).push(link.to)
  }

  graph.reachable([copy start], name => copy targets.get(name) else [])
}

// No handoff or start leads out of `after`, or into `before` from outside it.
spec fn are_closed(sequences: [Sequence], before: Set<Text>, after: Set<Text>) -> Bool {
  every sequence in sequences {
    every step in sequence.steps {
      if step.target() is some(target) {
        (not after.has(sequence.name) or after.has(target))
          and (not before.has(target) or before.has(sequence.name))
      }
    }
  }
}

proof fn stays_among(
  sequences: [Sequence],
  before: Set<Text>,
  after: Set<Text>,
  route: [Spot],
  at: Int,
) {
  require are_closed(sequences, before, after),
    routes.is_route(sequences, route),
    0 <= at < route.size
  require before.has(route[at].sequence.name), after.has(route[at].sequence.name)
  claim every i in at..route.size { after.has(route[i].sequence.name) }
  claim every i in 0..=at { before.has(route[i].sequence.name) }

  prove every i in 1..route.size {
    (not after.has(route[i - 1].sequence.name) or after.has(route[i].sequence.name))
      and (not before.has(route[i].sequence.name) or before.has(route[i - 1].sequence.name))
  }
}

// If the others are safe by themselves, only the connected sequences can make the first unsafe.
pub proof fn decide_safety(connected: [Sequence], sequences: [Sequence], cap: Int) {
  require sequences.size > 0, cover_first(connected, sequences)
  claim if routes.are_safe(sequences[1..], cap) and routes.are_safe(connected, cap) {
    routes.are_safe(sequences, cap)
  }

  // A route either passes through the first sequence, or was there without it.
  prove every route: [Spot] {
    if routes.is_route(sequences, route) {
      routes.is_route(connected, route) or routes.is_route(sequences[1..], route)
    }
  }

  // And so does a life.
  prove every life: Life {
    if life.is_in(sequences) and not life.visits(sequences[0]) { life.is_in(sequences[1..]) }
  } by {
    stranger_was_there(life, sequences)
  }
}
