// Finds out how long both sides of a start can go on together.
import ./network { Network, Side }
import ./stories { Example, Fork }

// A side is long if some route from it waits for more than this, which is 90 days.
pub const max_hours = 2_160

// For each start, how long its shorter side can go on, counted to an hour past the limit. It's 0
// for any other node.
pub fn lengths(net: Network) -> List<Int> {
  if not net.has_starts() { return List.filled(net.nodes.size, 0) }

  longest = longest_waits(net)
  net.nodes.map(node => {
    min(longest_of(node.side(:onward), longest), longest_of(node.side(:started), longest))
  })
}

fn longest_of(side: [Int], longest: [Int]) -> Int {
  var hours = 0
  for at in side { hours = max(hours, longest[at]) }

  hours
}

// For each node, the most hours that a route from it waits, counted to an hour past the limit. So
// an entry can only rise that many times, even on a loop.
fn longest_waits(net: Network) -> List<Int> {
  sources = net.predecessors()
  var longest = net.nodes.map(node => min(Int(node.hours()), max_hours + 1))
  var pending = List.filled_by(net.nodes.size, at => at)
  var is_pending = List.filled(net.nodes.size, true)
  while pending.pop() is some(at) {
    is_pending[at] = false
    for from in sources[at] {
      hours = min(net.nodes[from].hours() + longest[at], max_hours + 1)
      if hours <= longest[from] { continue }

      longest[from] = hours
      if not is_pending[from] { pending.push(from) }
      is_pending[from] = true
    }
  }

  longest
}

// ## Showing a long overlap

// `fewest[at][hours]` is the fewest steps in which a route from `at` waits for more than `hours`.
pub type LongWays { net: read Network, fewest: List<List<u16>> }

// Searches backward from the waits, a step at a time, and leaves out routes of over `max_steps`.
pub fn LongWays.new(net: Network, max_steps: u16) -> LongWays {
  sources = net.predecessors()
  var fewest = List.filled(net.nodes.size, List<u16>())
  var longest = net.nodes.map(node => min(Int(node.hours()), max_hours + 1))
  var risen = List.filled_by(net.nodes.size, at => at).filter(at => longest[at] > 0)
  for steps in 1..=max_steps {
    if risen.is_empty() { break }
    for at in risen { fewest[at].grow_to(longest[at], steps) }

    for at in replace(edit risen, []) {
      for from in sources[at] {
        hours = min(net.nodes[from].hours() + fewest[at].size, max_hours + 1)
        if hours <= longest[from] { continue }

        if longest[from] == fewest[from].size { risen.push(from) }
        longest[from] = hours
      }
    }
  }

  LongWays { net, fewest }
}

// Follows both sides of a start until they pass the limit. It's none if one takes too many steps.
pub fn LongWays.example(self, lead_in: [Int], start: Int) -> Example? {
  route = try @route_from(start, :started)
  other_route = try @route_from(start, :onward)
  fork = Fork { start, side: :started, route, other_route }
  Example { story: fork.story(@net, lead_in), from: lead_in.size }
}

fn LongWays.route_from(self, start: Int, side: Side) -> List<Int>? {
  var route = List<Int>(), left = max_hours
  var at = try @quickest(@net.nodes[start].side(side), left)
  loop {
    route.push(at)
    left -= @net.nodes[at].hours()
    if left < 0 { return route }
    at = @quickest(@net.nodes[at].next, left) else panic("an entry comes from a node's successors")
  }
}

fn LongWays.quickest(self, choices: [Int], hours: Int) -> Int? {
  choices.filter(at => hours < @fewest[at].size).min_by(at => @fewest[at][hours])
}
