// Why the lengths of overlaps are exact.
part of overlaps

// Whether some life from `at` goes on for at least this long.
spec fn can_wait(joined: Journeys, at: Int, hours: Int) -> Bool {
  opaque

  any life: Life {
    mirror.is_life_from(joined, at, life) and life.hours() >= hours
  }
}

// Whether each node's entry allows for its own wait and then for that of `to`.
spec fn allows_for(net: Network, longest: [Int], to: Int) -> Bool {
  longest.size == net.nodes.size and net.has(to) and every from, node in net.nodes {
    if node.next.has(to) {
      longest[from] >= min(node.hours() + longest[to], max_hours + 1)
    }
  }
}

spec fn are_real(joined: Journeys, longest: [Int]) -> Bool {
  longest.size == joined.network.nodes.size and every at, hours in longest {
    min(joined.network.hours_at(at), max_hours + 1) <= hours <= max_hours + 1
      and can_wait(joined, at, hours)
  }
}

spec fn are_longest(joined: Journeys, longest: [Int]) -> Bool {
  are_real(joined, longest)
    and every to in 0..longest.size { allows_for(joined.network, longest, to) }
}

proof fn waits_alone(joined: Journeys, at: Int, hours: Int) {
  require joined.network.has(at), hours <= joined.network.hours_at(at)
  claim can_wait(joined, at, hours)

  prove mirror.is_life_from(joined, at, :at(joined.spots[at], :over, :over))
}

proof fn waits_on(joined: Journeys, from: Int, to: Int, rest: Int, hours: Int) {
  require joined.network.has(from), joined.network.nodes[from].next.has(to)
  require can_wait(joined, to, rest), hours <= joined.network.hours_at(from) + rest
  claim can_wait(joined, from, hours)

  prove every life: Life {
    if mirror.is_life_from(joined, to, life) and life.hours() >= rest {
      can_wait(joined, from, hours)
    }
  } by {
    longer = mirror.led_from(joined, from, to, life)
    prove mirror.is_life_from(joined, from, longer) and longer.hours() >= hours
  }
}

proof fn none_waits_longer(joined: Journeys, longest: [Int], at: Int, life: Life) {
  require are_longest(joined, longest), mirror.is_life_from(joined, at, life)
  claim min(life.hours(), max_hours + 1) <= longest[at]

  if life is :at(_, onward, started) {
    if onward is not :over {
      none_waits_longer(joined, longest, mirror.node_of(joined, onward), onward)
    }

    if started is not :over {
      none_waits_longer(joined, longest, mirror.node_of(joined, started), started)
    }
  }
}

// No life from `at` has a longer overlap, up to the limit, and one has a long one if this says so.
spec fn is_length(joined: Journeys, at: Int, hours: Int) -> Bool {
  hours >= 0
    and (every life: Life {
      if mirror.is_life_from(joined, at, life) { min(life.overlap(), max_hours + 1) <= hours }
    })
    and if hours > max_hours { not lives.overlaps_end_within(joined.sequences, max_hours) }
}

proof fn length_is_exact(joined: Journeys, longest: [Int], at: Int, onward: Int, started: Int) {
  require are_longest(joined, longest), joined.network.has(at)
  require network.is_most_of(longest, joined.network.nodes[at].side(:onward), onward)
  require network.is_most_of(longest, joined.network.nodes[at].side(:started), started)
  claim is_length(joined, at, min(onward, started))

  prove every life: Life {
    if mirror.is_life_from(joined, at, life) {
      min(life.overlap(), max_hours + 1) <= min(onward, started)
    }
  } by {
    if life is :at(_, one, other) {
      mirror.sides_of(joined, at, one, other)
      if one is not :over {
        none_waits_longer(joined, longest, mirror.node_of(joined, one), one)
      }

      if other is not :over {
        none_waits_longer(joined, longest, mirror.node_of(joined, other), other)
      }
    }
  }

  node = joined.network.nodes[at]
  prove every a in node.side(:onward) {
    every b in node.side(:started) {
      if longest[a] > max_hours and longest[b] > max_hours {
        not lives.overlaps_end_within(joined.sequences, max_hours)
      }
    }
  } by {
    both_are_long(joined, at, a, b)
  }
}

proof fn both_are_long(joined: Journeys, at: Int, a: Int, b: Int) {
  require joined.network.has(at)
  require joined.network.nodes[at].side(:onward).has(a),
    joined.network.nodes[at].side(:started).has(b)
  require can_wait(joined, a, max_hours + 1), can_wait(joined, b, max_hours + 1)
  claim not lives.overlaps_end_within(joined.sequences, max_hours)

  prove every one: Life {
    every other: Life {
      if mirror.is_life_from(joined, a, one)
          and one.hours() > max_hours
          and mirror.is_life_from(joined, b, other)
          and other.hours() > max_hours {
        not lives.overlaps_end_within(joined.sequences, max_hours)
      }
    }
  } by {
    both = Life.at(joined.spots[at], one, other)
    mirror.sides_join(joined, at, one, other)
    prove both.is_in(joined.sequences) and both.overlap() > max_hours
  }
}
