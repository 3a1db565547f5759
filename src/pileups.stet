// Finds the most emails that all of a prospect's strands deliver within a week.
//
// As in week.stet, `rows[left]` has the most emails from each node in a week that ends `left` hours
// after a prospect gets there. But strands line up by when they parted, so this also has the weeks
// that begin later, for as long as an overlap can last. After that only one side of a start is
// left, so any later week is counted from a later node.
import ./journeys { Journeys }
import ./lives { Life }
import ./mirror
import ./network { most_of }
import ./pacing { Pacing }
import ./week { week_hours }

part proofs/pileups

// The week that ends `left` hours after a prospect gets to the node `first`.
pub data Week { first: Int, left: Int }

// The table, and a week in it that has the most `emails`.
pub type Pileup { rows: List<Row>, pub readonly emails: Int, pub readonly week: Week }

// The most emails from a node, in the week that ends `left` hours after a prospect gets there.
pub fn Pileup.count(self, at: Int, left: Int) -> Int { @rows[left].get(at) }

// `count` takes any `left` that's less than this.
pub fn Pileup.hours(self) -> Int { @rows.size }

// `overlap` is the longest that both sides of any start can go on. Starts can double a count at
// each step, so this gives up and returns none as soon as a week has more than `limit`.
pub fn busiest(joined: Journeys, pacing: Pacing, overlap: Int, limit: Int) -> Pileup? {
  proved require pacing.fits(joined.network)
  proved require overlap >= 0, lives.overlaps_end_within(joined.sequences, overlap)
  claim if result is some(pileup) {
    lives.is_most_in_a_week(joined.sequences, pileup.emails)
  } else {
    not lives.stay_within(joined.sequences, limit)
  }

  var rows = List<Row>(), emails = 0, best = Week { first: 0, left: 0 }
  for left in 0..overlap + week_hours {
    // There's an exact row for each hour so far.
    invariant rows.size == left and are_rows(joined, rows)

    // No week so far has more, and one has that many.
    invariant lives.bounds_weeks(joined.sequences, left, emails)
    invariant emails == 0 or not lives.stay_within(joined.sequences, emails - 1)

    counts = try next_row(joined, pacing, rows, limit)
    spec before = emails

    // Of several that tie, it's the week that ends soonest after its node.
    if counts.find_max_by(count => count) is some(at) and counts[at] > emails {
      emails = counts[at]
      best = Week { first: at, left }
    }

    proof row_bounds_week(joined, left, counts, before, emails)
    rows.push(Row.of(counts))
  }

  proof lives.bounds_every_week(joined.sequences, overlap, emails)
  Pileup { rows, emails, week: best }
}

// A node that doesn't wait depends on this same row, so the nodes are taken in the pacing's order.
fn next_row(joined: Journeys, pacing: Pacing, earlier: [Row], limit: Int) -> List<Int>? {
  proved require pacing.fits(joined.network), are_rows(joined, earlier)
  claim if result is some(counts) {
    is_row(joined, earlier.size, counts)
  } else {
    not lives.stay_within(joined.sequences, limit)
  }

  (nodes, left) = (joined.network.nodes, earlier.size)
  var counts = List.filled(nodes.size, 0)
  for rank, at in pacing.order {
    invariant counts.size == nodes.size and every done in 0..nodes.size {
      if pacing.ranks[done] < rank { is_most(joined, done, left, counts[done]) }
    }

    node = nodes[at]
    if node.hours() > 0 {
      counts[at] = after_wait(joined, at, earlier)
      continue
    }

    own = if left < week_hours { node.emails() } else { 0 }
    (onward, started) = (most_of(counts, node.side(:onward)), most_of(counts, node.side(:started)))
    proof side_is_exact(joined, node.side(:onward), left, counts, onward)
    proof side_is_exact(joined, node.side(:started), left, counts, started)
    proof sides_add_up(joined, at, left, onward, started)
    if onward > limit - started - own { return none }

    counts[at] = own + onward + started
  }

  counts
}

fn after_wait(joined: Journeys, at: Int, earlier: [Row]) -> Int {
  proved require joined.network.hours_at(at) > 0, are_rows(joined, earlier)
  claim is_most(joined, at, earlier.size, result)

  node = joined.network.nodes[at]
  left = earlier.size - node.hours()
  most = if left < 0 { 0 } else { earlier[left].most_of(node.next) }
  proof if left < 0 {
    late_side_is_empty(joined, node.next, left)
  } else {
    side_is_exact(joined, node.next, left, earlier[left].counts(), most)
  }

  proof sides_add_up(joined, at, earlier.size, most, 0)
  most
}

// There may be 46 million counts, and they only need more than 16 bits under a huge cap.
type Row = narrow(List<u16>) | wide(List<Int>)

spec fn Row.counts(self) -> [Int] {
  match self {
    :narrow(counts) => counts.map(count => Int(count))
    :wide(counts) => counts
  }
}

fn Row.of(take counts: List<Int>) -> Row {
  claim result.counts() == old counts

  if counts.all(count => 0 <= count <= 65_535) {
    :narrow(counts.map(count => u16(count)))
  } else {
    :wide(counts)
  }
}

fn Row.get(self, at: Int) -> Int {
  claim 0 <= at < @counts().size and result == @counts()[at]

  match self {
    :narrow(counts) => Int(counts[at])
    :wide(counts) => counts[at]
  }
}

fn Row.most_of(self, choices: [Int]) -> Int {
  claim network.is_most_of(@counts(), choices, result)

  var most = 0
  for at in choices { most = max(most, @get(at)) }

  most
}
