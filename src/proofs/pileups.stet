// Why the count is exact.
part of pileups

// Whether `count` is just the most emails of any life from `at`, in the week that ends at `left`.
spec fn is_most(joined: Journeys, at: Int, left: Int, count: Int) -> Bool {
  opaque

  (every life: Life {
    if mirror.is_life_from(joined, at, life) { life.emails_in_week(left) <= count }
  })
    and any life: Life {
      mirror.is_life_from(joined, at, life) and life.emails_in_week(left) == count
    }
}

// The same, for a side that leads to any of these nodes.
spec fn is_most_among(joined: Journeys, choices: [Int], left: Int, count: Int) -> Bool {
  opaque

  (every life: Life {
    if mirror.is_life_among(joined, choices, life) { life.emails_in_week(left) <= count }
  })
    and any life: Life {
      mirror.is_life_among(joined, choices, life) and life.emails_in_week(left) == count
    }
}

spec fn is_row(joined: Journeys, left: Int, counts: [Int]) -> Bool {
  counts.size == joined.network.nodes.size
    and every at, count in counts { is_most(joined, at, left, count) }
}

spec fn are_rows(joined: Journeys, rows: [Row]) -> Bool {
  every left, row in rows { is_row(joined, left, row.counts()) }
}

proof fn side_is_exact(joined: Journeys, choices: [Int], left: Int, counts: [Int], most: Int) {
  require network.is_most_of(counts, choices, most)
  require every at in choices { is_most(joined, at, left, counts[at]) }
  claim is_most_among(joined, choices, left, most)

  prove mirror.is_life_among(joined, choices, :over) and Life.over.emails_in_week(left) == 0
}

proof fn late_side_is_empty(joined: Journeys, choices: [Int], left: Int) {
  require left < 0 or choices.size == 0
  claim is_most_among(joined, choices, left, 0)

  prove mirror.is_life_among(joined, choices, :over) and Life.over.emails_in_week(left) == 0
}

// The two sides of a node take their arms independently, so their counts add up.
proof fn sides_add_up(joined: Journeys, at: Int, left: Int, onward: Int, started: Int) {
  require joined.network.has(at), left >= 0

  spec node = joined.network.nodes[at]

  require is_most_among(joined, node.side(:onward), left - node.hours(), onward)
  require is_most_among(joined, node.side(:started), left - node.hours(), started)

  spec count = (if left < week_hours { node.emails() } else { 0 }) + onward + started
  claim is_most(joined, at, left, count)

  prove every life: Life {
    if mirror.is_life_from(joined, at, life) { life.emails_in_week(left) <= count }
  }

  prove every one: Life {
    every other: Life {
      if mirror.is_life_among(joined, node.side(:onward), one)
          and one.emails_in_week(left - node.hours()) == onward
          and mirror.is_life_among(joined, node.side(:started), other)
          and other.emails_in_week(left - node.hours()) == started {
        is_most(joined, at, left, count)
      }
    }
  } by {
    mirror.sides_join(joined, at, one, other)
  }
}

proof fn row_bounds_week(joined: Journeys, left: Int, counts: [Int], before: Int, most: Int) {
  require lives.bounds_weeks(joined.sequences, left, before), before <= most
  require is_row(joined, left, counts), every count in counts { count <= most }
  claim lives.bounds_weeks(joined.sequences, left + 1, most)
}
