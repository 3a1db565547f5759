// Why a leak matters just if it's from one of these nodes.
part of subscribers

// Whether some life from `at` first unsubscribes after `left` hours, and gets an email later.
pub spec fn can_leak(joined: Journeys, at: Int, left: Int) -> Bool {
  opaque

  any life: Life { mirror.is_life_from(joined, at, life) and life.leaks(left) }
}

pub spec fn are_latest(joined: Journeys, latest: [Int]) -> Bool {
  latest.size == joined.network.nodes.size and every at, node in joined.network.nodes {
    (if joined.spots[at].is_beginning() { latest[at] == any_hour })
      and (if latest[at] == any_hour and node.kind is not :unsubscribe {
        every to in node.next { latest[to] == any_hour }
      })
      and every left: Int {
        if 0 <= left <= latest[at] and can_leak(joined, at, left) {
          lives.have_leak(joined.sequences)
        }
      }
  }
}

spec fn node_in(joined: Journeys, state: Int) -> Int {
  if state < joined.spots.size { state } else { state - joined.spots.size }
}

// Whether a leak from this state would be one from the beginning of a sequence.
spec fn is_felt(joined: Journeys, state: Int, left: Int) -> Bool {
  if can_leak(joined, node_in(joined, state), left) { lives.have_leak(joined.sequences) }
}

spec fn is_move(joined: Journeys, from: Int, to: Int) -> Bool {
  (size, at) = (joined.spots.size, node_in(joined, from))
  if not joined.network.has(at) { return false }
  node = joined.network.nodes[at]
  if from < size and node.kind is not :unsubscribe { return node.next.has(to) }
  node.hours() == 0 and node.next.has(to - size)
}

spec fn is_search_order(joined: Journeys, order: [Int]) -> Bool {
  every i, state in order {
    (joined.network.has(state) and joined.spots[state].is_beginning())
      or any j in 0..i { is_move(joined, order[j], state) }
  }
}

proof fn leads_back_to_beginning(joined: Journeys, order: [Int], i: Int, left: Int) {
  require is_search_order(joined, order), 0 <= i < order.size
  require left >= 0, order[i] < joined.spots.size or left == 0
  claim is_felt(joined, order[i], left)
  decreases i

  if order[..i].find_where(from => is_move(joined, from, order[i])) is some(j) {
    (from, to) = (node_in(joined, order[j]), node_in(joined, order[i]))
    leads_back_to_beginning(joined, order, j, left + joined.network.hours_at(from))
    leak_leads_back(joined, from, to, left)
  }
}

proof fn leak_leads_back(joined: Journeys, from: Int, to: Int, left: Int) {
  require joined.network.has(from), joined.network.nodes[from].next.has(to), left >= 0
  require left == 0 or joined.network.nodes[from].kind is not :unsubscribe

  spec left_before = left + joined.network.hours_at(from)
  claim if can_leak(joined, to, left) { can_leak(joined, from, left_before) }

  prove every life: Life {
    if mirror.is_life_from(joined, to, life) and life.leaks(left) {
      can_leak(joined, from, left_before)
    }
  } by {
    longer = mirror.led_from(joined, from, to, life)
    prove mirror.is_life_from(joined, from, longer) and longer.leaks(left_before)
  }
}
