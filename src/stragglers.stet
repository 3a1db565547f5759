// Finds the unsubscribe arms after which another strand can still send an email.
//
// The two strands part at some start, so one of them is over within the longest overlap, and the
// unsubscribe comes no later than that. An earlier unsubscribe isn't always a worse one, since more
// branches come after it. So the tables have a row for each number of hours `left` until it
// happens.
import graph { Graph }
import ./journeys { Journeys }
import ./lives { Life, Time }
import ./mirror
import ./network { Network, Side }
import ./pacing { Pacing }
import ./stories { Example, Fork }
import ./subscribers { Ways }

part proofs/stragglers

// An entry is the fewest steps that something takes, so that an example is as short as it can be.
type StepCount = u16

const impossible: StepCount = 65_535

// Any number that's too large to keep is kept as the largest.
fn one_more(steps: StepCount) -> StepCount {
  if steps < impossible - 1 { steps + 1 } else { steps }
}

fn fewest_of(row: [StepCount], choices: [Int]) -> StepCount {
  claim every at in choices { 0 <= at < row.size }
  claim (result != impossible) == any at in choices { row[at] != impossible }

  var fewest = impossible
  for at in choices { fewest = min(fewest, row[at]) }

  fewest
}

pub type Stragglers {
  joined: read Journeys,
  sources: List<List<Int>>,
  latest: List<Int>,  // for each node, the most hours after it that a first unsubscribe can come
  ways: Ways,
  forced: Graph,  // the moves that are left once a prospect has unsubscribed

  // The steps from each node until its strand has waited past the unsubscribe, and can still email.
  lingering: List<List<StepCount>>,

  // The steps on both sides of a start that bring one strand to each node, while the other lingers.
  exposed: List<List<StepCount>>,

  // The arms that a prospect can take first, and then get an email at a later hour on any strand.
  pub readonly leaks: List<Int>,
}

// `overlap` is the longest that both sides of any start can go on.
pub fn Stragglers.new(joined: Journeys, pacing: Pacing, overlap: Int) -> Stragglers {
  proved require pacing.fits(joined.network)
  proved require overlap >= 0, lives.overlaps_end_within(joined.sequences, overlap)
  claim result.leaks.is_empty() == not lives.have_leak(joined.sequences)

  net = joined.network
  latest = subscribers.latest_first_unsubscribes(joined)
  lingering = lingering_rows(joined, pacing, overlap)
  sources = net.predecessors()
  exposed = exposed_rows(joined, pacing, sources, latest, lingering)
  leaks = List.filled_by(net.nodes.size, at => at).filter(at => {
    net.nodes[at].kind is :unsubscribe
      and (exposed[0][at] != impossible or (latest[at] >= 0 and lingering[0][at] != impossible))
  })

  proof if leaks.is_empty() {
    no_leak_is_missed(joined, latest, exposed)
  } else {
    leak_is_real(joined, latest, exposed, leaks[0])
  }

  Stragglers {
    joined,
    sources,
    latest,
    lingering,
    exposed,
    ways: Ways.new(joined),
    forced: net.graph().filter_edges((_, edge) => not joined.needs_subscriber(edge.target)),
    leaks,
  }
}

// The nodes from which a strand can email someone who has already unsubscribed.
fn emailers(joined: Journeys) -> Set<Int> {
  claim are_emailers(joined, result)

  nodes = joined.network.nodes
  sources = joined.network.predecessors()
  links = sources.map(list => list.filter(from => not joined.needs_subscriber(from)))
  emails = List.filled_by(nodes.size, at => at).filter(at => nodes[at].kind is :email)
  found = network.reachable(emails, links)

  prove every to, list in links {
    every from: Int {
      list.has(from) == (may_pass(joined, from, -1) and nodes[from].next.has(to))
    }
  }

  prove every at in 0..nodes.size {
    every life: Life {
      if mirror.is_life_from(joined, at, life) and life.heeds(-1) and life.emails_after(-1) {
        found.has(at)
      }
    }
  } by {
    emailer_is_found(joined, found, at, life, -1)
  }

  spec order = found.keys()
  prove every i, at in order { can_linger(joined, at, -1) } by { found_can_email(joined, order, i) }
  found
}

// Any unsubscribe before the last hour would be the first, so neither strand may pass one.
fn is_too_soon(net: Network, at: Int, left: Int) -> Bool {
  left > 0 and net.nodes[at].kind is :unsubscribe
}

fn lingering_rows(joined: Journeys, pacing: Pacing, overlap: Int) -> List<List<StepCount>> {
  proved require pacing.fits(joined.network), overlap >= 0
  claim result.size == overlap + 1 and are_lingering_rows(joined, result)

  can_email = emailers(joined)
  var rows = List<List<StepCount>>()
  for left in 0..overlap + 1 {
    invariant rows.size == left and are_lingering_rows(joined, rows)

    rows.push(lingering_row(joined, pacing, can_email, rows))
  }

  rows
}

fn lingering_row(
  joined: Journeys,
  pacing: Pacing,
  can_email: Set<Int>,
  earlier: [List<StepCount>],
) -> List<StepCount> {
  proved require pacing.fits(joined.network),
    are_emailers(joined, can_email),
    are_lingering_rows(joined, earlier)
  claim is_lingering_row(joined, earlier.size, result)

  (net, left) = (joined.network, earlier.size)
  var row = List.filled(net.nodes.size, impossible)
  for rank, at in pacing.order {
    invariant row.size == net.nodes.size and every done in 0..net.nodes.size {
      if pacing.ranks[done] < rank { (row[done] != impossible) == can_linger(joined, done, left) }
    }

    node = net.nodes[at]
    proof lingers_by_a_successor(joined, at, left)
    row[at] = if is_too_soon(net, at, left) {
      impossible
    } else if node.hours() > left {
      prove every to in node.next {
        can_email.has(to) == can_linger(joined, to, left - node.hours())
      } by {
        lingers_in_any_past(joined, to, left - node.hours())
      }

      if node.next.any(to => can_email.has(to)) { 1 } else { impossible }
    } else if node.hours() == 0 {
      one_more(fewest_of(row, node.next))
    } else {
      one_more(fewest_of(earlier[left - node.hours()], node.next))
    }
  }

  row
}

// A strand is exposed by what came before it, so this goes through the hours and the nodes the
// other way round.
fn exposed_rows(
  joined: Journeys,
  pacing: Pacing,
  sources: [List<Int>],
  latest: [Int],
  lingering: [List<StepCount>],
) -> List<List<StepCount>> {
  proved require pacing.fits(joined.network),
    subscribers.are_latest(joined, latest),
    are_lingering_rows(joined, lingering)
  proved require joined.network.are_predecessors(sources)
  claim result.size == lingering.size and are_real(joined, result)
  claim every left in 0..result.size {
    every at in 0..joined.network.nodes.size { is_settled(joined, latest, result, at, left) }
  }

  size = joined.network.nodes.size
  var rows = List.filled(lingering.size, List.filled(size, impossible))
  for left in reverse 0..lingering.size {
    // The rows with more hours left are finished.
    invariant every done in left..rows.size {
      every at in 0..size { is_settled(joined, latest, rows, at, done) }
    }

    for rank, at in reverse pacing.order {
      invariant rows.size == lingering.size and are_real(joined, rows)

      invariant every done in 0..size {
        if pacing.ranks[done] >= rank { is_settled(joined, latest, rows, done, left) }
      }

      var fewest = impossible
      for i, from in sources[at] {
        invariant if fewest != impossible and can_leave(joined, at, left) {
          lives.have_leak(joined.sequences)
        }

        invariant fewest != impossible or every earlier in sources[at][..i] {
          not exposes(joined, latest, rows, earlier, at, left)
        }

        steps = steps_by(joined, latest, lingering, rows, from, at, left)
        proof if steps != impossible { exposure_is_real(joined, latest, rows, from, at, left) }
        fewest = min(fewest, steps)
      }

      rows[left][at] = fewest
    }
  }

  rows
}

// The entry of `exposed` for `at`, if the strand comes to it from `from`.
fn steps_by(
  joined: Journeys,
  latest: [Int],
  lingering: [List<StepCount>],
  exposed: [List<StepCount>],
  from: Int,
  at: Int,
  left: Int,
) -> StepCount {
  claim if left >= 0 and are_lingering_rows(joined, lingering) {
    (result != impossible) == exposes(joined, latest, exposed, from, at, left)
  }

  node = joined.network.nodes[from]
  left_before = left + node.hours()
  if left_before >= exposed.size or is_too_soon(joined.network, from, left_before) {
    return impossible
  }

  var steps = exposed[left_before][from]
  if left <= latest[from] and node.kind is :start(sides) {
    if sides.onward.has(at) {
      steps = min(steps, fewest_of(lingering[left], sides.started))
    }

    if sides.started.has(at) { steps = min(steps, fewest_of(lingering[left], sides.onward)) }
  }

  one_more(steps)
}

// ## Showing a leak

// For an arm whose own path has no email. It goes from there to the other strand's next, and is
// none if it takes over `max_steps`, counting its lead-in.
pub fn Stragglers.example(self, arm: Int, max_steps: Int) -> Example? {
  if @exposed[0][arm] > max_steps { return none }

  var way_back: List<Int> = [arm], left = 0
  loop {
    at = way_back[way_back.size - 1]
    from = @sources[at].min_by(it => steps_by(@joined, @latest, @lingering, @exposed, it, at, left))
      else panic("an entry comes from a source")
    left += @joined.network.nodes[from].hours()
    if @lingering_side(from, at, left) is some(side) {
      fork = Fork {
        start: from,
        side,
        route: @lingering_route(from, side, left),
        other_route: way_back.reversed(),
      }

      lead_in = @ways.to(from)
      story = fork.story(@joined.network, lead_in)
      if story.is_too_long(@joined.network, max_steps) { return none }

      // The arm is the last event of its hour, so what's sent in that hour is in the lead-in.
      hour = story.events[lead_in.size].hour + left
      return Example { from: story.events.count(event => event.hour <= hour) - 1, story }
    }

    way_back.push(from)
  }
}

// If `from` is the start where the entry for `at` began, the side that lingers.
fn Stragglers.lingering_side(self, from: Int, at: Int, left: Int) -> Side? {
  node = @joined.network.nodes[from]
  if left > @latest[from] or node.kind is not :start(_) { return none }
  Side.all.first_where(side => {
    node.side(side.other()).has(at)
      and fewest_of(@lingering[left], node.side(side)) < @exposed[left][from]
  })
}

fn Stragglers.lingering_route(self, start: Int, side: Side, hours: Int) -> List<Int> {
  var route = List<Int>(), choices = @joined.network.nodes[start].side(side), left = hours
  while left >= 0 {
    at = choices.min_by(it => @lingering[left][it]) else panic("an entry comes from a successor")
    route.push(at)
    choices = @joined.network.nodes[at].next
    left -= @joined.network.nodes[at].hours()
  }

  rest = @forced.shortest_path(
    route[route.size - 1],
    at => @joined.network.nodes[at].kind is :email,
  ) else panic("a strand only lingers if it can email")
  route + rest[1..]
}
