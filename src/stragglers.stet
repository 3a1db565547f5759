// Finds the unsubscribe arms after which another strand can still send an email.
//
// The two strands part at some start, so one of them is over within the longest overlap, and the
// unsubscribe comes no later than that. An earlier unsubscribe isn't always a worse one, since more
// branches come after it. So the tables have a row for each number of hours `left` until it
// happens.
import graph { Graph }
import ./journeys { Journeys }
import ./lead_ins { Subscribed }
import ./network { Network, Side }
import ./pacing { Pacing }
import ./stories { Example, Fork }

// An entry is the fewest steps that something takes, so that an example is as short as it can be.
type Steps = u16

const impossible: Steps = 65_535

// Any number that's too large to keep is kept as the largest.
fn one_more(steps: Steps) -> Steps {
  if steps < impossible - 1 { steps + 1 } else { steps }
}

fn fewest_of(row: [Steps], choices: [Int]) -> Steps {
  var fewest = impossible
  for at in choices { fewest = min(fewest, row[at]) }

  fewest
}

pub type Stragglers {
  net: read Network,
  sources: List<List<Int>>,
  subscribed: Subscribed,
  latest: List<Int>,    // for each start, the most hours after it that a first unsubscribe can come
  forced: Graph,        // the moves that are left once a prospect has unsubscribed
  can_email: Set<Int>,  // the nodes from which a strand can email someone who has already left

  // The steps from each node until its strand has waited past the unsubscribe, and can still email.
  lingering: List<List<Steps>>,

  // The steps on both sides of a start that bring one strand to each node, while the other lingers.
  exposed: List<List<Steps>>,
}

// `overlap` is the longest that both sides of any start can go on.
pub fn Stragglers.new(joined: Journeys, pacing: Pacing, overlap: Int) -> Stragglers {
  (net, subscribed) = (joined.network, Subscribed.new(joined))
  sources = net.predecessors()
  emails = List.filled_by(net.nodes.size, at => at).filter(at => net.nodes[at].kind is :email)
  forced = net.nodes.map(node => net.next_once_unsubscribed(node))
  can_email = graph.reachable(emails, at => sources[at].filter(from => forced[from].has(at)))

  var lingering = List<List<Steps>>()
  for _ in 0..=overlap {
    lingering.push(lingering_row(net, pacing, can_email, lingering))
  }

  var found = Stragglers {
    net,
    sources,
    latest: subscribed.latest(overlap),
    subscribed,
    forced: Graph.of_lists(forced),
    can_email,
    lingering,
    exposed: List.filled(overlap + 1, List.filled(net.nodes.size, impossible)),
  }

  for left in reverse 0..=overlap {
    for _, at in reverse pacing.order {
      var fewest = impossible
      for from in found.sources[at] { fewest = min(fewest, found.steps_by(from, at, left)) }

      found.exposed[left][at] = fewest
    }
  }

  found
}

// The arms that a prospect can take first, and then get an email on another strand at a later hour.
pub fn Stragglers.leaks(self) -> List<Int> {
  List
    .filled_by(@net.nodes.size, at => at)
    .filter(at => @net.nodes[at].kind is :unsubscribe and @exposed[0][at] != impossible)
}

// Any unsubscribe before the last hour would be the first, so neither strand may pass one.
fn is_too_soon(net: Network, at: Int, left: Int) -> Bool {
  left > 0 and net.nodes[at].kind is :unsubscribe
}

fn lingering_row(
  net: Network,
  pacing: Pacing,
  can_email: Set<Int>,
  earlier: [List<Steps>],
) -> List<Steps> {
  left = earlier.size
  var row = List.filled(net.nodes.size, impossible)
  for at in pacing.order {
    node = net.nodes[at]
    row[at] = if is_too_soon(net, at, left) {
      impossible
    } else if node.hours() > left {
      if node.next.any(to => can_email.has(to)) { 1 } else { impossible }
    } else if node.hours() == 0 {
      one_more(fewest_of(row, node.next))
    } else {
      one_more(fewest_of(earlier[left - node.hours()], node.next))
    }
  }

  row
}

// The entry of `exposed` for `at`, if the strand comes to it from `from`.
fn Stragglers.steps_by(self, from: Int, at: Int, left: Int) -> Steps {
  left_before = left + @net.nodes[from].hours()
  if left_before >= @exposed.size or is_too_soon(@net, from, left_before) { return impossible }

  var steps = @exposed[left_before][from]
  if left <= @latest[from] and @net.nodes[from].kind is :start(sides) {
    if sides.onward.has(at) {
      steps = min(steps, fewest_of(@lingering[left], sides.started))
    }

    if sides.started.has(at) {
      steps = min(steps, fewest_of(@lingering[left], sides.onward))
    }
  }

  one_more(steps)
}

// ## Showing a leak

// It goes from the arm to the other strand's next email, and is none if it takes over `max_steps`
// to get to the arm.
pub fn Stragglers.example(self, arm: Int, max_steps: Int) -> Example? {
  if @exposed[0][arm] > max_steps { return none }

  var way_back: List<Int> = [arm], left = 0
  loop {
    at = way_back[way_back.size - 1]
    from =
      @sources[at].min_by(it => @steps_by(it, at, left)) else panic("an entry comes from a source")
    left += @net.nodes[from].hours()
    if @lingering_side(from, at, left) is some(side) {
      fork = Fork {
        start: from,
        side,
        route: @lingering_route(from, side, left),
        other_route: way_back.reversed(),
      }

      lead_in = @subscribed.lead_in_to(from)
      story = fork.story(@net, lead_in)

      // The arm is the last event of its hour, so what's sent in that hour is in the lead-in.
      hour = story.events[lead_in.size].hour + left
      return Example { from: story.events.count(event => event.hour <= hour) - 1, story }
    }

    way_back.push(from)
  }
}

// If `from` is the start where the entry for `at` began, the side that lingers.
fn Stragglers.lingering_side(self, from: Int, at: Int, left: Int) -> Side? {
  node = @net.nodes[from]
  if left > @latest[from] or node.kind is not :start(_) { return none }
  Side.all.first_where(side => {
    node.side(side.other()).has(at)
      and fewest_of(@lingering[left], node.side(side)) < @exposed[left][from]
  })
}

fn Stragglers.lingering_route(self, start: Int, side: Side, hours: Int) -> List<Int> {
  var route = List<Int>(), choices = @net.nodes[start].side(side), left = hours
  while left >= 0 {
    at = choices.min_by(it => @lingering[left][it]) else panic("an entry comes from a successor")
    route.push(at)
    choices = @net.nodes[at].next
    left -= @net.nodes[at].hours()
  }

  rest = @forced.shortest_path(route[route.size - 1], at => @net.nodes[at].kind is :email)
    else panic("a strand only lingers if it can email")
  route + rest[1..]
}
