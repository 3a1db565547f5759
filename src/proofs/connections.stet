// Why every life that passes through the first sequence keeps to the connected ones.
part of connections

spec fn keeps_to(life: Life, names: Set<Text>) -> Bool {
  :at(spot, onward, started) = life else return true
  names.has(spot.sequence.name) and keeps_to(onward, names) and keeps_to(started, names)
}

// Whether each side of a start keeps to these sequences, if the other passes through the first.
spec fn has_all_beside(sequences: [Sequence], names: Set<Text>) -> Bool {
  sequences.size > 0 and every life: Life {
    if life.is_in(sequences) and life is :at(_, onward, started) {
      (if onward.visits(sequences[0]) { keeps_to(started, names) })
        and if started.visits(sequences[0]) { keeps_to(onward, names) }
    }
  }
}

proof fn visitor_is_leading(
  joined: Journeys,
  leading: Set<Int>,
  first: Sequence,
  at: Int,
  life: Life,
) {
  require mirror.is_life_from(joined, at, life), life.visits(first)
  require every from, node in joined.network.nodes {
    if joined.spots[from].sequence == first or any to in node.next { leading.has(to) } {
      leading.has(from)
    }
  }

  claim leading.has(at)

  if life is :at(_, onward, started) {
    if onward.visits(first) {
      visitor_is_leading(joined, leading, first, mirror.node_of(joined, onward), onward)
    }

    if started.visits(first) {
      visitor_is_leading(joined, leading, first, mirror.node_of(joined, started), started)
    }
  }
}

proof fn follower_keeps_to(
  joined: Journeys,
  following: Set<Int>,
  names: Set<Text>,
  at: Int,
  life: Life,
) {
  require mirror.is_life_from(joined, at, life), following.has(at)
  require every from, node in joined.network.nodes {
    if following.has(from) {
      names.has(joined.spots[from].sequence.name) and every to in node.next { following.has(to) }
    }
  }

  claim keeps_to(life, names)

  if life is :at(_, onward, started) {
    if onward is not :over {
      follower_keeps_to(joined, following, names, mirror.node_of(joined, onward), onward)
    }

    if started is not :over {
      follower_keeps_to(joined, following, names, mirror.node_of(joined, started), started)
    }
  }
}

// Whether `others` has each side of this node whose other side is leading.
spec fn has_other_sides(node: Node, leading: Set<Int>, others: [Int]) -> Bool {
  if node.kind is :start(sides) {
    (if any at in sides.onward { leading.has(at) } {
      every to in sides.started { others.has(to) }
    })
      and if any at in sides.started { leading.has(at) } {
        every to in sides.onward { others.has(to) }
      }
  }
}

proof fn finds_all_beside(
  joined: Journeys,
  leading: Set<Int>,
  others: [Int],
  following: Set<Int>,
  names: Set<Text>,
) {
  require joined.sequences.size > 0

  spec first = joined.sequences[0]

  require every from, node in joined.network.nodes {
    if joined.spots[from].sequence == first or any to in node.next { leading.has(to) } {
      leading.has(from)
    }
  }

  require every node in joined.network.nodes { has_other_sides(node, leading, others) }
  require every at in others { following.has(at) }
  require every from, node in joined.network.nodes {
    if following.has(from) {
      names.has(joined.spots[from].sequence.name) and every to in node.next { following.has(to) }
    }
  }

  claim has_all_beside(joined.sequences, names)

  prove every life: Life {
    if life.is_in(joined.sequences) and life is :at(_, onward, started) {
      (if onward.visits(first) { keeps_to(started, names) })
        and if started.visits(first) { keeps_to(onward, names) }
    }
  } by {
    if life is :at(_, onward, started) and onward is not :over and started is not :over {
      (at, a, b) = (
        mirror.node_of(joined, life),
        mirror.node_of(joined, onward),
        mirror.node_of(joined, started),
      )
      mirror.sides_of(joined, at, onward, started)
      if onward.visits(first) {
        // This side leads to the first sequence, so the search followed the other.
        visitor_is_leading(joined, leading, first, a, onward)
        follower_keeps_to(joined, following, names, b, started)
      }

      if started.visits(first) {
        visitor_is_leading(joined, leading, first, b, started)
        follower_keeps_to(joined, following, names, a, onward)
      }
    }
  }
}

proof fn keeper_is_in(life: Life, sequences: [Sequence], names: Set<Text>, connected: [Sequence]) {
  require life.is_in(sequences), keeps_to(life, names)
  require every sequence in sequences {
    if names.has(sequence.name) { connected.has(sequence) }
  }

  claim life.is_in(connected)

  if life is :at(_, onward, started) {
    keeper_is_in(onward, sequences, names, connected)
    keeper_is_in(started, sequences, names, connected)
  }
}

proof fn stays_after(life: Life, sequences: [Sequence], before: Set<Text>, after: Set<Text>) {
  require are_closed(sequences, before, after), life.is_in(sequences)
  require if life is :at(spot, _, _) { after.has(spot.sequence.name) }
  claim keeps_to(life, after)

  if life is :at(_, onward, started) {
    stays_after(onward, sequences, before, after)
    stays_after(started, sequences, before, after)
  }
}

proof fn visitor_is_covered(
  life: Life,
  sequences: [Sequence],
  before: Set<Text>,
  after: Set<Text>,
  beside: Set<Text>,
  connected: [Sequence],
) {
  require are_closed(sequences, before, after), has_all_beside(sequences, beside)
  require before.has(sequences[0].name), after.has(sequences[0].name)
  require every it in sequences {
    if before.has(it.name) or after.has(it.name) or beside.has(it.name) { connected.has(it) }
  }

  require life.is_in(sequences), life.visits(sequences[0])
  claim life.is_in(connected) and life is :at(spot, _, _) and before.has(spot.sequence.name)

  if life is :at(spot, onward, started) {
    if spot.sequence == sequences[0] {
      stays_after(life, sequences, before, after)
      keeper_is_in(life, sequences, after, connected)
    } else if onward.visits(sequences[0]) {
      visitor_is_covered(onward, sequences, before, after, beside, connected)

      // The other side runs beside the first sequence.
      keeper_is_in(started, sequences, beside, connected)
    } else {
      visitor_is_covered(started, sequences, before, after, beside, connected)

      // The other side runs beside the first sequence.
      keeper_is_in(onward, sequences, beside, connected)
    }
  }
}

proof fn stranger_was_there(life: Life, sequences: [Sequence]) {
  require sequences.size > 0, life.is_in(sequences), not life.visits(sequences[0])
  claim life.is_in(sequences[1..])

  if life is :at(_, onward, started) {
    stranger_was_there(onward, sequences)
    stranger_was_there(started, sequences)
  }
}
