// Counts the busiest week, and chooses the example that shows it if it's a flood.
//
// The example is the first of these that fits. Each takes longer to find than the last.
//   1. If there are no starts, the route that week.stet traced.
//   2. The first way to the week that's found in the table of pileups.stet.
//   3. The way with the fewest steps, counting its lead-in.
//   4. The way with the fewest steps, of those that pass no start.
//
// An example's lead-in counts toward the limit only if the example passes a start. That's why the
// fourth can fit where the third doesn't.
import ./journeys { Journeys }
import ./lead_ins { LeadIns }
import ./lives
import ./mirror
import ./network { Node, Side }
import ./pacing { Pacing }
import ./pileups { Pileup, Week }
import ./routes
import ./stories { Example, Story }
import ./week { week_hours }

// What the search that counted the week has left, to show it by.
type Evidence = route(List<Int>) | pileup(Pileup)

pub type BusiestWeek {
  pub readonly joined: read Journeys,
  pacing: read Pacing,
  pub readonly emails: Int,
  evidence: Evidence,
}
  claim @pacing.fits(@joined.network)
  claim if @evidence is :route(route) {
    not @joined.network.has_starts()
      and @joined.network.hours_on(route) < 7 * 24
      and @joined.network.emails_on(route) == @emails
  }

// `overlap` is the longest that both sides of any start can go on. Starts can multiply a count past
// any bound, so with them this returns none as soon as a week has more than `limit`.
pub fn busiest_week(joined: Journeys, pacing: Pacing, overlap: Int, limit: Int) -> BusiestWeek? {
  proved require pacing.fits(joined.network)
  proved require overlap >= 0, lives.overlaps_end_within(joined.sequences, overlap)
  claim if result is some(busiest) {
    identical(busiest.joined, joined)
      and lives.is_most_in_a_week(joined.sequences, busiest.emails)
      and (routes.have_starts(joined.sequences)
        or routes.is_most_in_a_week(joined.sequences, busiest.emails))
  } else {
    not lives.stay_within(joined.sequences, limit)
  }

  proof mirror.starts_agree(joined)
  if joined.network.has_starts() {
    pileup = try pileups.busiest(joined, pacing, overlap, limit)
    return BusiestWeek { joined, pacing, emails: pileup.emails, evidence: :pileup(pileup) }
  }

  busiest = week.busiest(joined.network, pacing)
  proof mirror.busiest_agrees(joined, busiest)
  proof week.bounds_every_life(joined, busiest.emails)
  proof if lives.stay_within(joined.sequences, busiest.emails - 1) {
    lives.routes_stay_within(joined.sequences, busiest.emails - 1)
  }

  BusiestWeek { joined, pacing, emails: busiest.emails, evidence: :route(busiest.route) }
}

// It's none only if every example of the week takes more than `max_steps`.
pub fn BusiestWeek.example(self, lead_ins: LeadIns, max_steps: Int) -> Example? {
  require @emails > 0
  claim if result is some(example) { example.emails(@joined.network) == @emails }

  example = match @evidence {
    :route(route) if route.size <= max_steps =>
      return Example.along(@joined.network, lead_ins.to(route[0]), route)
    :route(_) => {
      pileup = try pileups.busiest(@joined, @pacing, overlap: 0, limit: max_steps)
      try Tracer { joined: @joined, pacing: @pacing, pileup, max_steps }.example(lead_ins)
    }
    :pileup(pileup) =>
      try Tracer { joined: @joined, pacing: @pacing, pileup, max_steps }.example(lead_ins)
  }

  if example.count_emails(@joined.network) != @emails {
    panic("the example has all of the week's emails")
  }

  example
}

// ## Tracing a week through the table

type Tracer { joined: read Journeys, pacing: read Pacing, pileup: read Pileup, max_steps: Int }

fn Tracer.example(self, lead_ins: LeadIns) -> Example? {
  require @max_steps < too_many

  if @pileup.emails > @max_steps { return none }
  @first_found(lead_ins) else @shortest(:any_way) else @shortest(:no_starts)
}

fn Tracer.first_found(self, lead_ins: LeadIns) -> Example? {
  @trace(lead_ins, @pileup.week, (choices, left) => choices.max_by(at => @pileup.count(at, left)))
}

// The ways that an example may take.
type Allowed = any_way | no_starts

fn Allowed.can_pass(self, node: Node) -> Bool { self == :any_way or node.kind is not :start(_) }

// Of all the weeks that are as busy, and all the allowed ways through them, this has the fewest
// steps with its lead-in.
fn Tracer.shortest(self, allowed: Allowed) -> Example? {
  net = @joined.network
  links = net.graph().filter_edges((from, _) => allowed.can_pass(net.nodes[from]))
  lead_ins = LeadIns.new(@joined, links)
  (lead_in_sizes, lengths) = (lead_ins.sizes(), @lengths(allowed))

  var best: Week? = none, fewest_steps = Int.max_value()
  for left, row in lengths {
    for first, length in row {
      if length > @max_steps or @pileup.count(first, left) != @pileup.emails { continue }
      steps = length + (lead_in_sizes[first] else continue)
      if steps < fewest_steps {
        best = Week { first, left }
        fewest_steps = steps
      }
    }
  }

  @trace(lead_ins, try best, (choices, left) => @shortest_of(choices, left, lengths))
}

// Of the choices with the most emails, the one that sends them in the fewest steps.
fn Tracer.shortest_of(self, choices: [Int], left: Int, lengths: [List<u16>]) -> Int? {
  choices.max_by(at => (@pileup.count(at, left), -Int(lengths[left][at])))
}

// Any length that's too large to keep is kept as this.
const too_many = 65_535

// For each entry of the table, the fewest steps in which its emails can be sent.
fn Tracer.lengths(self, allowed: Allowed) -> List<List<u16>> {
  nodes = @joined.network.nodes

  // On one path, a week can be counted from its first email.
  hours = if allowed == :any_way { @pileup.hours() } else { week_hours }
  var lengths = List.filled(hours, List.filled(nodes.size, u16(0)))
  for left_before in 0..hours {
    for at in @pacing.order {
      if @pileup.count(at, left_before) == 0 { continue }

      node = nodes[at]
      left = left_before - node.hours()
      var steps = if allowed.can_pass(node) { 1 } else { too_many }
      for side in Side.all {
        to = @shortest_of(node.side(side), left, lengths) else continue
        steps += lengths[left][to]
      }

      lengths[left_before][at] = u16(min(steps, too_many))
    }
  }

  lengths
}

// An event that's still to be added, `left` hours before the week ends.
data Pending { after: Int, side: Side, at: Int, left: Int }

// Leads in to the week, and follows each strand for as long as it has an email to add. `choose` is
// given the nodes that a side leads to, and the hours that are left.
fn Tracer.trace(
  self,
  lead_ins: LeadIns,
  busiest: Week,
  choose: fn([Int], Int) -> Int?,
) -> Example? {
  (net, lead_in) = (@joined.network, lead_ins.to(busiest.first))
  var story = Story.along(net, lead_in + [busiest.first])
  week_begins = story.events[lead_in.size].hour + busiest.left - (week_hours - 1)
  var pending = @following(lead_in.size, busiest.first, busiest.left, choose)
  while pending.pop() is some(next) {
    if story.events.size - lead_in.size >= @max_steps { return none }
    added = story.add(net, next.after, next.side, next.at)
    pending.append(@following(added, next.at, next.left, choose))
  }

  if story.is_too_long(net, @max_steps) { return none }

  story = story.in_order()
  from = story.events.find_where(it => it.hour >= week_begins and net.nodes[it.at].kind is :email)
  Example { story, from: from else panic("the week has an email") }
}

// The chosen way on from each side of a node, unless it has no email to add.
fn Tracer.following(
  self,
  after: Int,
  at: Int,
  left_before: Int,
  choose: fn([Int], Int) -> Int?,
) -> List<Pending> {
  node = @joined.network.nodes[at]
  left = left_before - node.hours()
  Side.all.filter_map(side => {
    to = try choose(node.side(side), left)
    if @pileup.count(to, left) > 0 { Pending { after, side, at: to, left } } else { none }
  })
}
