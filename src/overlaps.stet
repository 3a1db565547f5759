// Finds out how long both sides of a start can go on together.
import ./journeys { Journeys }
import ./lives { Life }
import ./mirror
import ./network { Network, Side, most_of }
import ./stories { Example, Fork }

part proofs/overlaps

// A side is long if some route from it waits for more than this, which is 90 days.
pub const max_hours = 2_160

// `longest` is the longest that both sides of any start can go on, counted to an hour past the
// limit.
pub data Overlaps { longest: Int, long_starts: List<Int> }

pub spec fn Overlaps.are_true_of(self, joined: Journeys) -> Bool {
  @longest >= 0
    and @long_starts.is_empty() == (@longest <= max_hours)
    and @long_starts.is_empty() == lives.overlaps_end_within(joined.sequences, 90 * 24)
    and if @long_starts.is_empty() { lives.overlaps_end_within(joined.sequences, @longest) }
}

pub fn find(joined: Journeys) -> Overlaps {
  claim result.are_true_of(joined)

  nodes = joined.network.nodes
  waits = if joined.network.has_starts() { longest_waits(joined) } else { [] }
  var longest = 0, long_starts = List<Int>()
  for at, node in nodes {
    invariant longest >= 0 and long_starts.is_empty() == (longest <= max_hours)
    invariant if longest > max_hours { not lives.overlaps_end_within(joined.sequences, max_hours) }
    invariant every done in 0..at {
      every life: Life {
        if mirror.is_life_from(joined, done, life) { min(life.overlap(), max_hours + 1) <= longest }
      }
    }

    if node.kind is not :start(_) { continue }

    (onward, started) = (most_of(waits, node.side(:onward)), most_of(waits, node.side(:started)))
    proof length_is_exact(joined, waits, at, onward, started)
    longest = max(longest, min(onward, started))
    if min(onward, started) > max_hours { long_starts.push(at) }
  }

  prove every life: Life {
    if life is not :over and life.is_in(joined.sequences) {
      min(life.overlap(), max_hours + 1) <= longest
    }
  }

  Overlaps { longest, long_starts }
}

// For each node, the most hours that a route from it waits, counted to an hour past the limit. So
// an entry can only rise that many times, even on a loop.
fn longest_waits(joined: Journeys) -> List<Int> {
  claim are_longest(joined, result)

  net = joined.network
  sources = net.predecessors()
  var longest = net.nodes.map(node => min(Int(node.hours()), max_hours + 1))
  prove every at, hours in longest { can_wait(joined, at, hours) } by {
    waits_alone(joined, at, hours)
  }

  var pending = List.filled_by(net.nodes.size, at => at)
  var is_pending = List.filled(net.nodes.size, true)
  while pending.pop() is some(at) {
    invariant are_real(joined, longest) and is_pending.size == net.nodes.size
    invariant every to in 0..net.nodes.size {
      if is_pending[to] { pending.has(to) } else { allows_for(net, longest, to) }
    }

    is_pending[at] = false
    for done, from in sources[at] {
      invariant are_real(joined, longest) and is_pending.size == net.nodes.size
      invariant every to in 0..net.nodes.size {
        if is_pending[to] { pending.has(to) } else { to == at or allows_for(net, longest, to) }
      }

      invariant is_pending[at] or every earlier in sources[at][..done] {
        longest[earlier] >= min(net.hours_at(earlier) + longest[at], max_hours + 1)
      }

      hours = min(net.nodes[from].hours() + longest[at], max_hours + 1)
      if hours <= longest[from] { continue }

      proof waits_on(joined, from, at, longest[at], hours)
      longest[from] = hours
      if not is_pending[from] { pending.push(from) }
      is_pending[from] = true
    }
  }

  longest
}

// ## Showing a long overlap

// `fewest[at][hours]` is the fewest steps in which a route from `at` waits for more than `hours`.
pub type LongWays { net: read Network, max_steps: Int, fewest: List<List<u16>> }

// Searches backward from the waits, a step at a time, and leaves out routes of over `max_steps`.
pub fn LongWays.new(net: Network, max_steps: u16) -> LongWays {
  sources = net.predecessors()
  var fewest = List.filled(net.nodes.size, List<u16>())
  var longest = net.nodes.map(node => min(Int(node.hours()), max_hours + 1))
  var risen = List.filled_by(net.nodes.size, at => at).filter(at => longest[at] > 0)
  for steps in 1..=max_steps {
    if risen.is_empty() { break }
    for at in risen { fewest[at].grow_to(longest[at], steps) }

    for at in replace(edit risen, []) {
      for from in sources[at] {
        hours = min(net.nodes[from].hours() + fewest[at].size, max_hours + 1)
        if hours <= longest[from] { continue }

        if longest[from] == fewest[from].size { risen.push(from) }
        longest[from] = hours
      }
    }
  }

  LongWays { net, max_steps, fewest }
}

// Follows both sides of a start until they pass the limit. It's none if that takes too many steps,
// counting the lead-in.
pub fn LongWays.example(self, lead_in: [Int], start: Int) -> Example? {
  route = try @route_from(start, :started)
  other_route = try @route_from(start, :onward)
  fork = Fork { start, side: :started, route, other_route }
  story = fork.story(@net, lead_in)
  if story.is_too_long(@net, @max_steps) { return none }
  Example { story, from: lead_in.size }
}

fn LongWays.route_from(self, start: Int, side: Side) -> List<Int>? {
  var route = List<Int>(), left = max_hours
  var at = try @quickest(@net.nodes[start].side(side), left)
  loop {
    route.push(at)
    left -= @net.nodes[at].hours()
    if left < 0 { return route }
    at = @quickest(@net.nodes[at].next, left) else panic("an entry comes from a node's successors")
  }
}

fn LongWays.quickest(self, choices: [Int], hours: Int) -> Int? {
  choices.filter(at => hours < @fewest[at].size).min_by(at => @fewest[at][hours])
}
