// Why the search finds a leak just when a prospect could live through one.
part of stragglers

// ## The strand that lingers

// Whether some life from `at` heeds an unsubscribe after `left` hours, and still gets a later
// email.
spec fn can_linger(joined: Journeys, at: Int, left: Int) -> Bool {
  opaque

  any life: Life {
    mirror.is_life_from(joined, at, life) and life.heeds(left) and life.emails_after(left)
  }
}

spec fn may_pass(joined: Journeys, at: Int, left: Int) -> Bool {
  joined.network.has(at)
    and (if left > 0 { joined.network.nodes[at].kind is not :unsubscribe })
    and if left < 0 { not joined.spots[at].needs_subscriber() }
}

proof fn lingers_by_a_successor(joined: Journeys, at: Int, left: Int) {
  require joined.network.has(at)

  spec node = joined.network.nodes[at]
  spec rest = left - node.hours()
  spec is_by_step = may_pass(joined, at, left)
    and ((node.kind is :email and left < 0) or any to in node.next { can_linger(joined, to, rest) })
  claim can_linger(joined, at, left) == is_by_step

  prove every life: Life {
    if mirror.is_life_from(joined, at, life) and life.heeds(left) and life.emails_after(left) {
      is_by_step
    }
  } by {
    if life is :at(_, onward, started) {
      mirror.sides_of(joined, at, onward, started)
      prove if onward.emails_after(rest) {
        can_linger(joined, mirror.node_of(joined, onward), rest)
      }

      prove if started.emails_after(rest) {
        can_linger(joined, mirror.node_of(joined, started), rest)
      }
    }
  }

  alone = Life.at(joined.spots[at], :over, :over)
  mirror.sides_join(joined, at, :over, :over)
  prove if may_pass(joined, at, left) and node.kind is :email and left < 0 {
    alone.heeds(left) and alone.emails_after(left) and can_linger(joined, at, left)
  }

  prove every to in node.next {
    every life: Life {
      if may_pass(joined, at, left)
          and mirror.is_life_from(joined, to, life)
          and life.heeds(rest)
          and life.emails_after(rest) {
        can_linger(joined, at, left)
      }
    }
  } by {
    longer = mirror.led_from(joined, at, to, life)
    prove mirror.is_life_from(joined, at, longer)
      and longer.heeds(left)
      and longer.emails_after(left)
  }
}

proof fn lingers_in_any_past(joined: Journeys, at: Int, left: Int) {
  require left < 0
  claim can_linger(joined, at, left) == can_linger(joined, at, -1)

  prove every life: Life {
    life.heeds(left) == life.heeds(-1) and life.emails_after(left) == life.emails_after(-1)
  } by {
    lives.past_is_past(life, left, -1)
  }
}

spec fn are_emailers(joined: Journeys, found: Set<Int>) -> Bool {
  every at in 0..joined.network.nodes.size { found.has(at) == can_linger(joined, at, -1) }
}

spec fn has_every_emailer(joined: Journeys, found: Set<Int>) -> Bool {
  every at, node in joined.network.nodes {
    if may_pass(joined, at, -1) and (node.kind is :email or any to in node.next { found.has(to) }) {
      found.has(at)
    }
  }
}

proof fn emailer_is_found(joined: Journeys, found: Set<Int>, at: Int, life: Life, left: Int) {
  require has_every_emailer(joined, found), mirror.is_life_from(joined, at, life), left < 0
  claim if life.heeds(left) and life.emails_after(left) { found.has(at) }

  if life is :at(spot, onward, started) {
    if onward is not :over {
      emailer_is_found(joined, found, mirror.node_of(joined, onward), onward, left - spot.hours())
    }

    if started is not :over {
      emailer_is_found(joined, found, mirror.node_of(joined, started), started, left - spot.hours())
    }
  }
}

// Each node is an email, or leads to one that was found before it.
spec fn is_search_order(joined: Journeys, order: [Int]) -> Bool {
  every i, at in order {
    may_pass(joined, at, -1)
      and (joined.network.is_email(at)
        or any j in 0..i { joined.network.nodes[at].next.has(order[j]) })
  }
}

proof fn found_can_email(joined: Journeys, order: [Int], i: Int) {
  require is_search_order(joined, order), 0 <= i < order.size
  claim can_linger(joined, order[i], -1)
  decreases i

  node = joined.network.nodes[order[i]]
  lingers_by_a_successor(joined, order[i], -1)
  if order[..i].find_where(to => node.next.has(to)) is some(j) {
    found_can_email(joined, order, j)
    lingers_in_any_past(joined, order[j], -1 - node.hours())
  }
}

spec fn is_lingering_row(joined: Journeys, left: Int, row: [StepCount]) -> Bool {
  row.size == joined.network.nodes.size
    and every at, steps in row { (steps != impossible) == can_linger(joined, at, left) }
}

spec fn are_lingering_rows(joined: Journeys, rows: [List<StepCount>]) -> Bool {
  every left, row in rows { is_lingering_row(joined, left, row) }
}

// ## The strand that unsubscribes

// Whether some life from `at` first unsubscribes after `left` hours.
spec fn can_leave(joined: Journeys, at: Int, left: Int) -> Bool {
  opaque

  any life: Life {
    mirror.is_life_from(joined, at, life) and life.heeds(left) and life.unsubscribes_at(left)
  }
}

spec fn is_set(table: [List<StepCount>], left: Int, at: Int) -> Bool {
  0 <= left < table.size and 0 <= at < table[left].size and table[left][at] != impossible
}

// Whether `at` is on one side of the start `from`, and the other side can linger.
spec fn is_beside_lingerer(joined: Journeys, from: Int, at: Int, left: Int) -> Bool {
  opaque

  joined.network.has(from)
    and joined.network.nodes[from].kind is :start(sides)
    and ((sides.onward.has(at) and any other in sides.started { can_linger(joined, other, left) })
      or (sides.started.has(at) and any other in sides.onward { can_linger(joined, other, left) }))
}

// Whether a strand that moves from `from` to `at` is exposed there.
spec fn exposes(
  joined: Journeys,
  latest: [Int],
  exposed: [List<StepCount>],
  from: Int,
  at: Int,
  left: Int,
) -> Bool {
  left_before = left + joined.network.hours_at(from)
  left_before < exposed.size
    and may_pass(joined, from, left_before)
    and from < latest.size
    and (is_set(exposed, left_before, from)
      or (left <= latest[from] and is_beside_lingerer(joined, from, at, left)))
}

// The entry is set if a move exposes it, and only if an unsubscribe from there would leak.
spec fn is_settled(
  joined: Journeys,
  latest: [Int],
  exposed: [List<StepCount>],
  at: Int,
  left: Int,
) -> Bool {
  every from, node in joined.network.nodes {
    if node.next.has(at) and exposes(joined, latest, exposed, from, at, left) {
      is_set(exposed, left, at)
    }
  }
}

spec fn are_real(joined: Journeys, exposed: [List<StepCount>]) -> Bool {
  every left, row in exposed {
    row.size == joined.network.nodes.size and every at, steps in row {
      if steps != impossible and can_leave(joined, at, left) { lives.have_leak(joined.sequences) }
    }
  }
}

proof fn exposure_is_real(
  joined: Journeys,
  latest: [Int],
  exposed: [List<StepCount>],
  from: Int,
  at: Int,
  left: Int,
) {
  require subscribers.are_latest(joined, latest),
    are_real(joined, exposed),
    0 <= left < exposed.size
  require exposes(joined, latest, exposed, from, at, left), joined.network.nodes[from].next.has(at)
  claim if can_leave(joined, at, left) { lives.have_leak(joined.sequences) }

  left_before = left + joined.network.hours_at(from)
  prove every life: Life {
    if mirror.is_life_from(joined, at, life) and life.heeds(left) and life.unsubscribes_at(left) {
      can_leave(joined, from, left_before)
    }
  } by {
    longer = mirror.led_from(joined, from, at, life)
    prove mirror.is_life_from(joined, from, longer)
      and longer.heeds(left_before)
      and longer.unsubscribes_at(left_before)
  }

  if can_leave(joined, at, left) and joined.network.nodes[from].kind is :start(sides) {
    prove every other in sides.started {
      if sides.onward.has(at) and can_linger(joined, other, left) {
        subscribers.can_leak(joined, from, left)
      }
    } by {
      sides_leak(joined, from, at, other, left)
    }

    prove every other in sides.onward {
      if sides.started.has(at) and can_linger(joined, other, left) {
        subscribers.can_leak(joined, from, left)
      }
    } by {
      sides_leak(joined, from, other, at, left)
    }
  }
}

proof fn sides_leak(joined: Journeys, start: Int, a: Int, b: Int, left: Int) {
  require joined.network.has(start), left >= 0
  require joined.network.nodes[start].kind is :start(sides)
    and sides.onward.has(a)
    and sides.started.has(b)
  require (can_leave(joined, a, left) and can_linger(joined, b, left))
    or (can_linger(joined, a, left) and can_leave(joined, b, left))
  claim subscribers.can_leak(joined, start, left)

  prove every one: Life {
    every other: Life {
      if mirror.is_life_from(joined, a, one)
          and mirror.is_life_from(joined, b, other)
          and one.heeds(left)
          and other.heeds(left)
          and (one.unsubscribes_at(left) or other.unsubscribes_at(left))
          and (one.emails_after(left) or other.emails_after(left)) {
        subscribers.can_leak(joined, start, left)
      }
    }
  } by {
    mirror.sides_join(joined, start, one, other)
  }
}

// An arm leaks if it's exposed, or if a subscriber who takes it can linger beyond it.
spec fn is_leak(joined: Journeys, latest: [Int], exposed: [List<StepCount>], at: Int) -> Bool {
  joined.network.has(at)
    and joined.network.nodes[at].kind is :unsubscribe
    and at < latest.size
    and (is_set(exposed, 0, at) or (latest[at] >= 0 and can_linger(joined, at, 0)))
}

proof fn leak_is_real(joined: Journeys, latest: [Int], exposed: [List<StepCount>], at: Int) {
  require subscribers.are_latest(joined, latest),
    are_real(joined, exposed),
    is_leak(joined, latest, exposed, at)
  claim lives.have_leak(joined.sequences)

  alone = Life.at(joined.spots[at], :over, :over)
  mirror.sides_join(joined, at, :over, :over)
  prove alone.heeds(0) and alone.unsubscribes_at(0) and can_leave(joined, at, 0)
  prove every life: Life {
    if mirror.is_life_from(joined, at, life) and life.heeds(0) and life.emails_after(0) {
      subscribers.can_leak(joined, at, 0)
    }
  } by {
    prove life.leaks(0)
  }
}

// ## No leak is missed

spec fn finds_nothing(joined: Journeys, latest: [Int], exposed: [List<StepCount>]) -> Bool {
  subscribers.are_latest(joined, latest)
    and exposed.size <= subscribers.any_hour
    and lives.overlaps_end_within(joined.sequences, exposed.size - 1)
    and (every left in 0..exposed.size {
      every at in 0..joined.network.nodes.size { is_settled(joined, latest, exposed, at, left) }
    })
    and every at in 0..joined.network.nodes.size { not is_leak(joined, latest, exposed, at) }
}

proof fn leaver_is_not_exposed(
  joined: Journeys,
  latest: [Int],
  exposed: [List<StepCount>],
  at: Int,
  life: Life,
  left: Int,
) {
  require finds_nothing(joined, latest, exposed), mirror.is_life_from(joined, at, life)
  claim if life.heeds(left) and life.unsubscribes_at(left) { not is_set(exposed, left, at) }

  if life is :at(spot, onward, started) and life.heeds(left) and is_set(exposed, left, at) {
    rest = left - spot.hours()

    // So an exposed strand can't unsubscribe here.
    prove not is_leak(joined, latest, exposed, at)
    if onward.unsubscribes_at(rest) {
      to = mirror.node_of(joined, onward)
      leaver_is_not_exposed(joined, latest, exposed, to, onward, rest)
    }

    if started.unsubscribes_at(rest) {
      to = mirror.node_of(joined, started)
      leaver_is_not_exposed(joined, latest, exposed, to, started, rest)
    }
  }
}

// One side of a start can't unsubscribe while the other lingers.
proof fn sides_do_not_leak(
  joined: Journeys,
  latest: [Int],
  exposed: [List<StepCount>],
  start: Int,
  leaver: Life,
  other: Life,
  left: Int,
) {
  require finds_nothing(joined, latest, exposed),
    joined.network.has(start),
    latest[start] == subscribers.any_hour
  require Life.at(joined.spots[start], leaver, other).is_in(joined.sequences)
    or Life.at(joined.spots[start], other, leaver).is_in(joined.sequences)
  require leaver.heeds(left), other.heeds(left)
  claim not (leaver.unsubscribes_at(left) and other.emails_after(left))

  if leaver.unsubscribes_at(left) and other.emails_after(left) {
    (at, beside) = (mirror.node_of(joined, leaver), mirror.node_of(joined, other))
    if Life.at(joined.spots[start], leaver, other).is_in(joined.sequences) {
      mirror.sides_of(joined, start, leaver, other)
    } else {
      mirror.sides_of(joined, start, other, leaver)
    }

    lives.is_over_by(leaver, left)
    lives.is_over_by(other, left)
    prove is_settled(joined, latest, exposed, at, left)
      and exposes(joined, latest, exposed, start, at, left)
    leaver_is_not_exposed(joined, latest, exposed, at, leaver, left)
  }
}

proof fn subscriber_has_no_leak(
  joined: Journeys,
  latest: [Int],
  exposed: [List<StepCount>],
  at: Int,
  life: Life,
  left: Int,
) {
  require finds_nothing(joined, latest, exposed), mirror.is_life_from(joined, at, life)
  require latest[at] == subscribers.any_hour
  claim not life.leaks(left)

  if life is :at(spot, onward, started) and life.leaks(left) {
    // An unsubscribe here would be among the leaks. Any other is on one of the two sides.
    if not spot.is_unsubscribe() {
      rest = left - spot.hours()
      if onward is not :over {
        subscriber_has_no_leak(
          joined,
          latest,
          exposed,
          mirror.node_of(joined, onward),
          onward,
          rest,
        )
      }

      if started is not :over {
        subscriber_has_no_leak(
          joined,
          latest,
          exposed,
          mirror.node_of(joined, started),
          started,
          rest,
        )
      }

      sides_do_not_leak(joined, latest, exposed, at, onward, started, rest)
      sides_do_not_leak(joined, latest, exposed, at, started, onward, rest)
    }
  }
}

proof fn no_leak_is_missed(joined: Journeys, latest: [Int], exposed: [List<StepCount>]) {
  require finds_nothing(joined, latest, exposed)
  claim not lives.have_leak(joined.sequences)

  prove every life: Life {
    every time: Time {
      if life.is_in(joined.sequences) and life.is_whole() { not life.leaks(time.hour) }
    }
  } by {
    subscriber_has_no_leak(joined, latest, exposed, mirror.node_of(joined, life), life, time.hour)
  }
}
