// Finds the most emails that all of a prospect's strands deliver within a week.
//
// As in week.stet, `rows[left]` has the most emails from each node in a week that ends `left` hours
// after a prospect gets there. But strands line up by when they parted, so this also has the weeks
// that begin later, for as long as an overlap can last. After that only one side of a start is
// left, so any later week is counted from a later node.
import ./network { Network, Side }
import ./pacing { Pacing }
import ./stories { Example, Story }
import ./week { week_hours }

// The busiest week ends `left` hours after a prospect gets to the node `first`.
pub type Pileup { rows: List<Row>, pub readonly emails: Int, pub readonly first: Int, left: Int }

// `overlap` is the longest that both sides of any start can go on. Starts can double a count at
// each step, so this gives up and returns none as soon as a week has more than `limit`.
pub fn busiest(net: Network, pacing: Pacing, overlap: Int, limit: Int) -> Pileup? {
  var rows = List<Row>(), emails = 0, first = 0, first_left = week_hours - 1
  for left in 0..overlap + week_hours {
    counts = try next_row(net, pacing, rows, limit)

    // Of several that tie, it's the week that begins soonest after its node, and then at an email.
    if left >= week_hours - 1 {
      for at, count in counts {
        is_tie = count == emails and left == first_left
        if count > emails or (is_tie and net.nodes[at].emails() > net.nodes[first].emails()) {
          emails = count
          first = at
          first_left = left
        }
      }
    }

    rows.push(Row.of(counts))
  }

  Pileup { rows, emails, first, left: first_left }
}

// A node that doesn't wait depends on this same row, so the nodes are taken in the pacing's order.
fn next_row(net: Network, pacing: Pacing, earlier: [Row], limit: Int) -> List<Int>? {
  left = earlier.size
  var counts = List.filled(net.nodes.size, 0)
  for at in pacing.order {
    node = net.nodes[at]
    if node.hours() > left { continue }
    if node.hours() > 0 {
      counts[at] = earlier[left - node.hours()].most_of(node.next)
      continue
    }

    own = if left < week_hours { node.emails() } else { 0 }
    (onward, started) = (most_of(counts, node.side(:onward)), most_of(counts, node.side(:started)))
    if onward > limit - started - own { return none }
    counts[at] = own + onward + started
  }

  counts
}

fn most_of(counts: [Int], choices: [Int]) -> Int {
  var most = 0
  for at in choices { most = max(most, counts[at]) }

  most
}

// There may be 46 million counts, and they only need more than 16 bits under a huge cap.
type Row = narrow(List<u16>) | wide(List<Int>)

fn Row.of(take counts: List<Int>) -> Row {
  if counts.all(count => 0 <= count <= 65_535) {
    :narrow(counts.map(count => u16(count)))
  } else {
    :wide(counts)
  }
}

fn Row.get(self, at: Int) -> Int {
  match self {
    :narrow(counts) => Int(counts[at])
    :wide(counts) => counts[at]
  }
}

fn Row.most_of(self, choices: [Int]) -> Int {
  var most = 0
  for at in choices { most = max(most, @get(at)) }

  most
}

// ## Showing the week

// An event that's still to be added, `left` hours before the week ends.
data Pending { after: Int, side: Side, at: Int, left: Int }

// Follows each strand for as long as it has an email to add. `lead_in` brings a prospect to
// `first`. It's none if that takes more than `max_steps` from there.
pub fn Pileup.example(self, net: Network, lead_in: [Int], max_steps: Int) -> Example? {
  require @emails > 0

  var story = Story.along(net, lead_in + [@first])
  week_begins = story.events[lead_in.size].hour + @left - (week_hours - 1)
  var pending = @following(net, lead_in.size, @first, @left)
  while pending.pop() is some(next) {
    if story.events.size - lead_in.size >= max_steps { return none }
    added = story.add(net, next.after, next.side, next.at)
    pending.append(@following(net, added, next.at, next.left))
  }

  story = story.in_order()
  from = story.events.find_where(it => it.hour >= week_begins and net.nodes[it.at].kind is :email)
  Example { story, from: from else panic("the week has an email") }
}

// The best way on from each side of a node, unless it has no email to add.
fn Pileup.following(self, net: Network, after: Int, at: Int, left_before: Int) -> List<Pending> {
  node = net.nodes[at]
  left = left_before - node.hours()
  Side.all.filter_map(side => {
    to = try node.side(side).max_by(it => @rows[left].get(it))
    if @rows[left].get(to) > 0 { Pending { after, side, at: to, left } } else { none }
  })
}
