// Finds the most emails that any route delivers within a week, and a route that does.
//
// There are too many routes to try, so this fills in a table. `most[left][at]` is the most emails
// that a route from the node `at` can deliver if it waits for no more than `left` hours in all.
import ./journeys { Journeys }
import ./lives { Life }
import ./mirror
import ./network { Network }
import ./pacing { Pacing }

// Emails are in the same week if the last is less than this long after the first.
pub const week_hours = 168

pub spec fn stays_within(net: Network, limit: Int) -> Bool {
  every route: [Int] {
    if net.is_route(route) and net.hours_on(route) < 7 * 24 { net.emails_on(route) <= limit }
  }
}

// The route is empty if there are no emails at all.
pub data Busiest { emails: Int, route: List<Int> }

pub fn busiest(net: Network, pacing: Pacing) -> Busiest {
  proved require pacing.fits(net)

  // No route delivers more, and this one delivers exactly that many.
  claim stays_within(net, result.emails) and has_table_within(net, result.emails)
  claim net.is_route(result.route) and net.hours_on(result.route) < 7 * 24
  claim net.emails_on(result.route) == result.emails

  most = fill_table(net, pacing)
  in_a_week = most[week_hours - 1]

  // Of several that tie, the week is shown from an email, and from the earliest in the network.
  var emails = 0, first = 0
  for at, count in in_a_week {
    // No start so far gives more.
    invariant every earlier in 0..at { in_a_week[earlier] <= emails }

    is_better_start = count == emails and net.nodes[at].emails() > net.nodes[first].emails()
    if count > emails or is_better_start {
      emails = count
      first = at
    }
  }

  proof table_bounds_every_route(net, most, emails)
  Busiest { emails, route: if emails == 0 { [] } else { trace_route(net, most, first) } }
}

// Whether `count` is the right entry for `at`, given the row for the hours that are left after it.
spec fn is_best(net: Network, at: Int, onward: [Int], count: Int) -> Bool {
  net.has(at)
    and onward.size == net.nodes.size
    and count >= net.nodes[at].emails()
    and (every to in net.nodes[at].next { onward[to] <= count - net.nodes[at].emails() })
    and (count == net.nodes[at].emails()
      or any to in net.nodes[at].next { onward[to] == count - net.nodes[at].emails() })
}

spec fn is_filled(net: Network, most: [List<Int>]) -> Bool {
  (every row in most { row.size == net.nodes.size }) and every left in 0..most.size {
    every at in 0..net.nodes.size {
      if net.hours_at(at) > left {
        most[left][at] == 0
      } else {
        is_best(net, at, most[left - net.hours_at(at)], most[left][at])
      }
    }
  }
}

fn fill_table(net: Network, pacing: Pacing) -> List<List<Int>> {
  proved require pacing.fits(net)
  claim result.size == week_hours and is_filled(net, result)

  var most = List<List<Int>>()
  for left in 0..week_hours {
    invariant most.size == left and is_filled(net, most)

    most.push(next_row(net, pacing, most))
  }

  most
}

// A node that doesn't wait depends on this same row, so the nodes are taken in the pacing's order.
fn next_row(net: Network, pacing: Pacing, earlier: [List<Int>]) -> List<Int> {
  proved require pacing.fits(net), every row in earlier { row.size == net.nodes.size }
  claim result.size == net.nodes.size
  claim every at in 0..net.nodes.size { is_entry_right(net, earlier, result, at) }

  var row = List.filled(net.nodes.size, 0)
  for rank, at in pacing.order {
    invariant every done in 0..net.nodes.size {
      if pacing.ranks[done] < rank { is_entry_right(net, earlier, row, done) }
    }

    hours = net.nodes[at].hours()
    row[at] = if hours > earlier.size {
      0
    } else if hours == 0 {
      best(net, at, row)
    } else {
      best(net, at, earlier[earlier.size - hours])
    }
  }

  row
}

spec fn is_entry_right(net: Network, earlier: [List<Int>], row: [Int], at: Int) -> Bool {
  hours = net.hours_at(at)
  if not 0 <= at < row.size { return false }
  if hours > earlier.size { return row[at] == 0 }
  is_best(net, at, if hours == 0 { row } else { earlier[earlier.size - hours] }, row[at])
}

fn best(net: Network, at: Int, onward: [Int]) -> Int {
  proved require net.has(at), onward.size == net.nodes.size
  claim is_best(net, at, onward, result)

  node = net.nodes[at]
  var count = 0
  for to in node.next { count = max(count, onward[to]) }

  node.emails() + count
}

// Follows the table from `first`, always to a node that still has the rest of the emails to give.
fn trace_route(net: Network, most: [List<Int>], first: Int) -> List<Int> {
  proved require most.size == week_hours, is_filled(net, most)
  proved require net.has(first), most[week_hours - 1][first] > 0
  claim net.is_route(result) and net.hours_on(result) < week_hours
  claim net.emails_on(result) == most[week_hours - 1][first]

  var route = List<Int>(), at = first, left = week_hours - 1
  loop {
    invariant net.has(at) and 0 <= left < week_hours and most[left][at] > 0

    // The route so far leads to `at`.
    invariant route.size == 0 or net.nodes[route[route.size - 1]].next.has(at)
    invariant net.hours_on(route) + left == week_hours - 1
    invariant net.emails_on(route) + most[left][at] == most[week_hours - 1][first]

    node = net.nodes[at]
    remaining = most[left][at] - node.emails()
    left -= node.hours()
    route.push(at)
    if remaining == 0 { return route }
    at = node.next.first_where(to => most[left][to] == remaining)
      else panic("an entry comes from one of its node's successors")
  }
}

proof fn table_bounds_every_route(net: Network, most: [List<Int>], limit: Int) {
  require most.size == week_hours, is_filled(net, most)
  require limit >= 0, every count in most[week_hours - 1] { count <= limit }
  claim stays_within(net, limit)

  prove every route: [Int] {
    if route.size > 0 and net.is_route(route) and net.hours_on(route) < week_hours {
      net.emails_on(route) <= most[week_hours - 1][route[0]]
    }
  } by {
    table_bounds_route(net, most, route, week_hours - 1)
  }
}

proof fn table_bounds_route(net: Network, most: [List<Int>], route: [Int], left: Int) {
  require is_filled(net, most), route.size > 0, net.is_route(route)
  require net.hours_on(route) <= left < most.size
  claim left >= 0 and net.emails_on(route) <= most[left][route[0]]
  decreases route.size

  if route.size > 1 {
    table_bounds_route(net, most, route[1..], left - net.hours_at(route[0]))
  }
}

// ## Without starts
// A life is then one route. But a life may be longer than any list, so this goes by the table.

pub spec fn has_table_within(net: Network, limit: Int) -> Bool {
  opaque

  any most: [List<Int>] { is_table_within(net, most, limit) }
}

spec fn is_table_within(net: Network, most: [List<Int>], limit: Int) -> Bool {
  most.size == week_hours
    and is_filled(net, most)
    and limit >= 0
    and every count in most[week_hours - 1] { count <= limit }
}

pub proof fn bounds_every_life(joined: Journeys, limit: Int) {
  require has_table_within(joined.network, limit), not joined.network.has_starts()
  claim lives.stay_within(joined.sequences, limit) and limit >= 0

  prove every most: [List<Int>] {
    every life: Life {
      every hour in 0..week_hours {
        if is_table_within(joined.network, most, limit)
            and life is not :over
            and life.is_in(joined.sequences) {
          life.emails_in_week(hour) <= limit
        }
      }
    }
  } by {
    table_bounds_life(joined, most, mirror.node_of(joined, life), life, hour, week_hours - 1)
  }

  lives.bounds_every_week(joined.sequences, 0, limit)
}

proof fn table_bounds_life(
  joined: Journeys,
  most: [List<Int>],
  at: Int,
  life: Life,
  hour: Int,
  left: Int,
) {
  require is_filled(joined.network, most), not joined.network.has_starts()
  require mirror.is_life_from(joined, at, life), hour <= left, 0 <= left < most.size
  claim life.emails_in_week(hour) <= most[left][at]

  if life is :at(spot, onward, started) {
    if onward is not :over and spot.hours() <= left {
      table_bounds_life(
        joined,
        most,
        mirror.node_of(joined, onward),
        onward,
        hour - spot.hours(),
        left - spot.hours(),
      )
    }
  }
}
