// Finds the most emails that all of a prospect's strands deliver within a week.
//
// As in week.stet, `rows[left]` has the most emails from each node in a week that ends `left` hours
// after a prospect gets there. But strands line up by when they parted, so this also has the weeks
// that begin later, for as long as an overlap can last. After that only one side of a start is
// left, so any later week is counted from a later node.
import ./journeys { Journeys }
import ./lead_ins { LeadIns }
import ./lives { Life }
import ./mirror
import ./network { Network, Side, most_of }
import ./pacing { Pacing }
import ./stories { Example, Story }
import ./week { week_hours }

part proofs/pileups

// The busiest week ends `left` hours after a prospect gets to the node `first`.
pub type Pileup { rows: List<Row>, pub readonly emails: Int, first: Int, left: Int }

// `overlap` is the longest that both sides of any start can go on. Starts can double a count at
// each step, so this gives up and returns none as soon as a week has more than `limit`.
pub fn busiest(joined: Journeys, pacing: Pacing, overlap: Int, limit: Int) -> Pileup? {
  proved require pacing.fits(joined.network)
  proved require overlap >= 0, lives.overlaps_end_within(joined.sequences, overlap)
  claim if result is some(pileup) {
    lives.is_most_in_a_week(joined.sequences, pileup.emails)
  } else {
    not lives.stay_within(joined.sequences, limit)
  }

  var rows = List<Row>(), emails = 0, first = 0, first_left = 0
  for left in 0..overlap + week_hours {
    // There's an exact row for each hour so far.
    invariant rows.size == left and are_rows(joined, rows)

    // No week so far has more, and one has that many.
    invariant lives.bounds_weeks(joined.sequences, left, emails)
    invariant emails == 0 or not lives.stay_within(joined.sequences, emails - 1)

    counts = try next_row(joined, pacing, rows, limit)
    spec before = emails

    // Of several that tie, it's the week that ends soonest after its node.
    if counts.find_max_by(count => count) is some(at) and counts[at] > emails {
      emails = counts[at]
      first = at
      first_left = left
    }

    proof row_bounds_week(joined, left, counts, before, emails)
    rows.push(Row.of(counts))
  }

  proof lives.bounds_every_week(joined.sequences, overlap, emails)
  Pileup { rows, emails, first, left: first_left }
}

// A node that doesn't wait depends on this same row, so the nodes are taken in the pacing's order.
fn next_row(joined: Journeys, pacing: Pacing, earlier: [Row], limit: Int) -> List<Int>? {
  proved require pacing.fits(joined.network), are_rows(joined, earlier)
  claim if result is some(counts) {
    is_row(joined, earlier.size, counts)
  } else {
    not lives.stay_within(joined.sequences, limit)
  }

  (nodes, left) = (joined.network.nodes, earlier.size)
  var counts = List.filled(nodes.size, 0)
  for rank, at in pacing.order {
    invariant counts.size == nodes.size and every done in 0..nodes.size {
      if pacing.ranks[done] < rank { is_most(joined, done, left, counts[done]) }
    }

    node = nodes[at]
    if node.hours() > 0 {
      counts[at] = after_wait(joined, at, earlier)
      continue
    }

    own = if left < week_hours { node.emails() } else { 0 }
    (onward, started) = (most_of(counts, node.side(:onward)), most_of(counts, node.side(:started)))
    proof side_is_exact(joined, node.side(:onward), left, counts, onward)
    proof side_is_exact(joined, node.side(:started), left, counts, started)
    proof sides_add_up(joined, at, left, onward, started)
    if onward > limit - started - own { return none }

    counts[at] = own + onward + started
  }

  counts
}

fn after_wait(joined: Journeys, at: Int, earlier: [Row]) -> Int {
  proved require joined.network.hours_at(at) > 0, are_rows(joined, earlier)
  claim is_most(joined, at, earlier.size, result)

  node = joined.network.nodes[at]
  left = earlier.size - node.hours()
  most = if left < 0 { 0 } else { earlier[left].most_of(node.next) }
  proof if left < 0 {
    late_side_is_empty(joined, node.next, left)
  } else {
    side_is_exact(joined, node.next, left, earlier[left].counts(), most)
  }

  proof sides_add_up(joined, at, earlier.size, most, 0)
  most
}

// There may be 46 million counts, and they only need more than 16 bits under a huge cap.
type Row = narrow(List<u16>) | wide(List<Int>)

spec fn Row.counts(self) -> [Int] {
  match self {
    :narrow(counts) => counts.map(count => Int(count))
    :wide(counts) => counts
  }
}

fn Row.of(take counts: List<Int>) -> Row {
  claim result.counts() == old counts

  if counts.all(count => 0 <= count <= 65_535) {
    :narrow(counts.map(count => u16(count)))
  } else {
    :wide(counts)
  }
}

fn Row.get(self, at: Int) -> Int {
  claim 0 <= at < @counts().size and result == @counts()[at]

  match self {
    :narrow(counts) => Int(counts[at])
    :wide(counts) => counts[at]
  }
}

fn Row.most_of(self, choices: [Int]) -> Int {
  claim network.is_most_of(@counts(), choices, result)

  var most = 0
  for at in choices { most = max(most, @get(at)) }

  most
}

// ## Showing the week

// It's none only if every example of the busiest week takes more than `max_steps`. A lead-in counts
// if its example passes a start.
pub fn Pileup.example(self, joined: Journeys, pacing: Pacing, max_steps: Int) -> Example? {
  require @emails > 0, max_steps < too_many

  if @emails > max_steps { return none }

  // Finding the shortest takes another table, so this first tries the first way that it comes to.
  // An example with no start can be longer than the shortest, and still fit.
  lead_in = LeadIns.new(joined, joined.network.graph()).to(@first)
  @trace(joined.network, lead_in + [@first], @left, max_steps, (_, _) => 0)
    else @shortest(joined, pacing, max_steps, may_start: true)
    else @shortest(joined, pacing, max_steps, may_start: false)
}

// An event that's still to be added, `left` hours before the week ends.
data Pending { after: Int, side: Side, at: Int, left: Int }

// Goes on from `route`, whose last node is `left` hours before the week ends, and follows each
// strand for as long as it has an email to add.
fn Pileup.trace(
  self,
  net: Network,
  route: [Int],
  left: Int,
  max_steps: Int,
  cost: fn(Int, Int) -> Int,
) -> Example? {
  var story = Story.along(net, route)
  last = route.size - 1
  week_begins = story.events[last].hour + left - (week_hours - 1)
  var pending = @following(net, last, route[last], left, cost)
  while pending.pop() is some(next) {
    if story.events.size - last >= max_steps { return none }
    added = story.add(net, next.after, next.side, next.at)
    pending.append(@following(net, added, next.at, next.left, cost))
  }

  if story.is_too_long(net, max_steps) { return none }

  story = story.in_order()
  from = story.events.find_where(it => it.hour >= week_begins and net.nodes[it.at].kind is :email)
  Example { story, from: from else panic("the week has an email") }
}

// The best way on from each side of a node, unless it has no email to add.
fn Pileup.following(
  self,
  net: Network,
  after: Int,
  at: Int,
  left_before: Int,
  cost: fn(Int, Int) -> Int,
) -> List<Pending> {
  node = net.nodes[at]
  left = left_before - node.hours()
  Side.all.filter_map(side => {
    to = try @best_of(node.side(side), left, cost)
    if @rows[left].get(to) > 0 { Pending { after, side, at: to, left } } else { none }
  })
}

// The node with the most emails, and then the least `cost(left, node)`.
fn Pileup.best_of(self, choices: [Int], left: Int, cost: fn(Int, Int) -> Int) -> Int? {
  choices.max_by(at => (@rows[left].get(at), -cost(left, at)))
}

// Of all the weeks that are as busy, and all the ways through them, this has the fewest steps with
// its lead-in.
fn Pileup.shortest(
  self,
  joined: Journeys,
  pacing: Pacing,
  max_steps: Int,
  may_start: Bool,
) -> Example? {
  net = joined.network
  links = net.graph().filter_edges((from, _) => may_start or net.nodes[from].kind is not :start(_))
  ways = LeadIns.new(joined, links)
  (lead_ins, lengths) = (ways.sizes(), @lengths(net, pacing, may_start))
  var best: (Int, Int, Int)? = none
  for left, row in lengths {
    for at, length in row {
      if length > max_steps or @rows[left].get(at) != @emails { continue }
      steps = length + (lead_ins[at] else continue)
      if best is not some((fewest, _, _)) or steps < fewest { best = (steps, at, left) }
    }
  }

  (_, first, first_left) = try best
  @trace(net, ways.to(first) + [first], first_left, max_steps, (left, at) => lengths[left][at])
}

// Any length that's too large to keep is kept as this.
const too_many = 65_535

// For each entry of `rows`, the fewest steps in which its emails can be sent.
fn Pileup.lengths(self, net: Network, pacing: Pacing, may_start: Bool) -> List<List<u16>> {
  // On one path, a week can be counted from its first email.
  hours = if may_start { @rows.size } else { week_hours }
  var lengths = List.filled(hours, List.filled(net.nodes.size, u16(0)))
  for left_before in 0..hours {
    for at in pacing.order {
      if @rows[left_before].get(at) == 0 { continue }

      node = net.nodes[at]
      left = left_before - node.hours()
      var steps = if may_start or node.kind is not :start(_) { 1 } else { too_many }
      for side in Side.all {
        to = @best_of(node.side(side), left, (_, it) => lengths[left][it]) else continue
        steps += lengths[left][to]
      }

      lengths[left_before][at] = u16(min(steps, too_many))
    }
  }

  lengths
}
