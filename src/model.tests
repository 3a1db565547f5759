// A slow, plain reading of the spec, to check reviews against. It follows steps by their names, and
// calls none of the code that it checks.
import ./places { Place }
import ./routes { Sequence }
import ./steps { Step }
import ./warnings { Warning }

pub data Spot { sequence: Text, step: Text }
data Move { to: Spot, is_unsubscribe: Bool = false }

// The draft is first.
pub data World { sequences: List<Sequence> }

fn id_of(step: Step) -> Text {
  match step {
    :email(it) => it.id
    :wait(it) => it.id
    :branch(it) => it.id
    :handoff(it) => it.id
    :start(it) => it.id
  }
}

pub fn start_of(sequence: Sequence) -> Spot {
  Spot { sequence: sequence.name, step: id_of(sequence.steps[0]) }
}

pub fn World.start(self, name: Str) -> Spot? {
  start_of(try @sequences.first_where(it => it.name == name))
}

pub fn World.step_at(self, spot: Spot) -> Step {
  found = @sequences.first_where(it => it.name == spot.sequence) else panic("no such sequence")
  found.steps.first_where(step => id_of(step) == spot.step) else panic("no such step")
}

fn World.hours(self, spot: Spot) -> Int {
  if @step_at(spot) is :wait(wait) { wait.hours } else { 0 }
}

pub fn World.is_email(self, spot: Spot) -> Bool { @step_at(spot) is :email(_) }

fn World.offer(self, spot: Spot) -> Text? {
  if @step_at(spot) is :email(it) { it.offer } else { none }
}

pub fn beside(spot: Spot, next: Str?) -> Spot? { Spot { sequence: spot.sequence, step: try next } }

fn World.moves(self, spot: Spot) -> List<Move> {
  to: Spot? = match @step_at(spot) {
    :email(email) => beside(spot, email.next)
    :wait(wait) => beside(spot, wait.next)
    :handoff(handoff) => @start(handoff.sequence)
    :start(start) => {
      sides = [beside(spot, start.next), @start(start.sequence)]
      return sides.filter_map(side => Move { to: try side })
    }
    :branch(branch) => return branch.arms.filter_map(arm => {
      Move { to: try beside(spot, arm.next), is_unsubscribe: arm.when == :unsubscribed }
    })
  }

  if to is some(next) { [Move { to: next }] } else { [] }
}

// Wherever a prospect can be after one move or more.
fn World.after(self, spot: Spot, may_wait: Bool = true) -> Set<Spot> {
  var found = Set<Spot>(), pending: List<Spot> = [spot]
  while pending.pop() is some(from) {
    if not may_wait and @hours(from) > 0 { continue }
    for move in @moves(from) {
      if found.add(move.to) { pending.push(move.to) }
    }
  }

  found
}

pub fn World.onward(self, spot: Spot) -> List<Spot> { [spot] + @after(spot).keys() }

fn World.spots(self) -> List<Spot> {
  Set.of(@sequences.flat_map(it => @onward(start_of(it)))).keys()
}

pub fn World.has_loop_without_wait(self) -> Bool {
  @spots().any(spot => @after(spot, false).has(spot))
}

// A branch is listed once for each of its unsubscribe arms that leads to an email.
pub fn World.leaks(self) -> List<Spot> {
  @spots().flat_map(spot => {
    leaking = @moves(spot).filter(move => {
      move.is_unsubscribe and @onward(move.to).any(later => @is_email(later))
    })

    leaking.map(_ => spot)
  })
}

pub fn World.mails_after_unsubscribe(self) -> Bool { not @leaks().is_empty() }

// Sends a prospect down every route from every step, and counts their inbox until the week is up.
// That's one path at a time, so prospects.tests has the count for sequences with starts.
pub fn World.most_in_a_week(self) -> Int {
  var most = 0, seen = Set<(Spot, Int, Int)>(), pending = @spots().map(spot => (spot, 0, 0))
  while pending.pop() is some((spot, hour, inbox)) {
    if hour >= 7 * 24 or not seen.add((spot, hour, inbox)) { continue }
    received = if @is_email(spot) { inbox + 1 } else { inbox }
    most = max(most, received)
    for move in @moves(spot) { pending.push((move.to, hour + @hours(spot), received)) }
  }

  most
}

pub fn World.is_safe(self, cap: Int) -> Bool {
  not @has_loop_without_wait() and not @mails_after_unsubscribe() and @most_in_a_week() <= cap
}

// For each step on a loop that the draft can lead to, all the steps that share a loop with it.
pub fn World.tangles(self, may_wait: Bool) -> List<List<Spot>> {
  @onward(start_of(@sequences[0]))
    .map(spot => @after(spot, may_wait).keys().filter(other => @after(other, may_wait).has(spot)))
    .filter(tangle => not tangle.is_empty())
}

pub fn World.is_handoff_or_start(self, spot: Spot) -> Bool {
  @step_at(spot) is :handoff(_) | :start(_)
}

// A start's two sides, each way round, if it has both.
fn World.pairs_at(self, spot: Spot) -> List<(Spot, Spot)> {
  if @step_at(spot) is not :start(_) { return [] }
  [one, other] = @moves(spot) else return []
  [(one.to, other.to), (other.to, one.to)]
}

fn World.pairs(self) -> List<(Spot, Spot)> { @spots().flat_map(spot => @pairs_at(spot)) }

// The starts that one side comes back to, while the other can lead to the draft.
pub fn World.feeders(self) -> List<Spot> {
  draft = start_of(@sequences[0])
  @spots().filter(spot => {
    @pairs_at(spot).any(((a, b)) => @onward(a).has(spot) and @onward(b).has(draft))
  })
}

fn World.is_long(self, side: Spot) -> Bool {
  var seen = Set<(Spot, Int)>(), pending: List<(Spot, Int)> = [(side, 0)]
  while pending.pop() is some((spot, hours)) {
    if not seen.add((spot, hours)) { continue }
    if hours + @hours(spot) > 90 * 24 { return true }
    for move in @moves(spot) { pending.push((move.to, hours + @hours(spot))) }
  }

  false
}

pub fn World.long_overlaps(self) -> List<Spot> {
  @spots().filter(spot => @pairs_at(spot).any(((a, b)) => @is_long(a) and @is_long(b)))
}

// The other sequences that can lead to the draft, that it can lead to, or that can run beside it.
pub fn World.connected(self) -> List<Sequence> {
  start = start_of(@sequences[0])
  @sequences[1..].filter(other => {
    @after(start).has(start_of(other))
      or @after(start_of(other)).has(start)
      or @pairs().any(((a, b)) => @onward(a).has(start) and @onward(b).has(start_of(other)))
  })
}

// The sequences that these hand prospects to, but that aren't in this world.
pub fn World.missing_targets(self, sources: [Sequence]) -> Set<Text> {
  var missing = Set<Text>()
  for source in sources {
    for step in source.steps {
      if step is :handoff(it) and @start(it.sequence) is none { missing.add(it.sequence) }
      if step is :start(it) and @start(it.sequence) is none { missing.add(it.sequence) }
    }
  }

  missing
}

// Those that a prospect who passes through the draft can get again, in it or after it.
pub fn World.repeated_offers(self) -> Set<Text> {
  start = start_of(@sequences[0])
  onward = @onward(start)
  Set.of(@spots().filter_map(first => {
    offer = try @offer(first)
    is_on_the_way = onward.has(first) or @after(first).has(start)
    is_repeated = @after(first).any(second => onward.has(second) and @offer(second) == offer)
    if is_on_the_way and is_repeated { offer } else { none }
  })).union(@offers_side_by_side())
}

fn World.offers_from(self, spot: Spot) -> Set<Text> {
  Set.of(@onward(spot).filter_map(it => @offer(it)))
}

// Those that both sides of a start can reach, with at least one in the draft or after it.
fn World.offers_side_by_side(self) -> Set<Text> {
  start = start_of(@sequences[0])
  var offers = Set<Text>()
  for spot in @spots() {
    for (a, b) in @pairs_at(spot) {
      if @onward(start).has(spot) {
        offers.add_all(@offers_from(a).intersection(@offers_from(b)))
      }

      if @onward(a).has(start) {
        offers.add_all(@offers_from(start).intersection(@offers_from(b)))
      }
    }
  }

  offers
}

// Where a route ends, and the sequences that it runs through, in order of name.
data Way { end: Spot, through: List<Text> }

// Every route from a spot, including the one that goes no further.
fn World.ways(self, spot: Spot) -> List<Way> {
  var found = Set<Way>(), pending: List<Way> = [Way { end: spot, through: [spot.sequence] }]
  while pending.pop() is some(way) {
    if not found.add(way) { continue }
    for move in @moves(way.end) {
      through = Set.of(way.through + [move.to.sequence]).keys().sorted()
      pending.push(Way { end: move.to, through })
    }
  }

  found.keys()
}

// For each loop and each repeat that begins at a spot, the sequences that it runs through.
fn World.loops_and_repeats(self, spot: Spot) -> List<List<Text>> {
  var found = List<List<Text>>()
  for way in @moves(spot).flat_map(move => @ways(move.to)) {
    if way.end == spot or @share_offer(spot, way.end) { found.push(way.through) }
  }

  for (a, b) in @pairs_at(spot) {
    others = @ways(b)
    for one in @ways(a) {
      for other in others {
        is_feeding = one.end == spot and other.end == start_of(@sequences[0])
        if is_feeding or @share_offer(one.end, other.end) {
          found.push(one.through + other.through)
        }
      }
    }
  }

  found.map(through => through + [spot.sequence])
}

fn World.share_offer(self, one: Spot, other: Spot) -> Bool {
  @offer(one) is some(offer) and @offer(other) == offer
}

// The other sequences on every loop and repeat that runs through the first, in order of name.
pub fn World.gathered(self) -> List<Text> {
  own = @sequences[0].name
  problems = @spots().flat_map(spot => @loops_and_repeats(spot)).filter(it => it.has(own))
  Set.of(problems.flat_map(through => through)).keys().filter(name => name != own).sorted()
}

pub fn spots_shown(warning: Warning) -> List<Spot> {
  warning.days.flat_map(day => day.steps.map(visit => {
    Spot { sequence: visit.place.value.sequence, step: visit.place.value.step }
  }))
}

// Where a prospect goes from a place in a warning. After a branch, that's one of its own arms.
fn World.next_after(self, place: Place) -> List<Spot> {
  spot = Spot { sequence: place.sequence, step: place.step }
  :branch(branch) = @step_at(spot) else return @moves(spot).map(move => move.to)
  if place.action == :branch { return [spot] }
  branch.arms.filter(arm => arm.when == place.when).filter_map(arm => beside(spot, arm.next))
}

fn World.follows(self, from: Place, to: Place) -> Bool {
  @next_after(from).has(Spot { sequence: to.sequence, step: to.step })
    and (from.action == :branch) == (to.action == :arm)
}

fn spot_of(place: Place) -> Spot { Spot { sequence: place.sequence, step: place.step } }

// A step of an example, with its hour from the beginning of the lead-in, and the step it came from.
data Lived { place: Place, hour: Int, after: Int? }

// Follows each strand unbroken through all of an example's steps, which have to be in order of
// time.
fn World.live_through(self, whole: [Place]) -> List<Lived> {
  expect @start(whole[0].sequence)?.step == whole[0].step and whole[0].action != :arm

  has_strands = whole.any(place => place.action == :start)
  var lived = List<Lived>(), latest = Map<Int, Int>(), started = Map<Int, Int>()
  for i, place in whole {
    expect (place.strand is not none) == has_strands
    strand = place.strand else 1
    after = latest.get(strand) else started.get(strand)
    var hour = 0
    if after is some(previous) {
      from = whole[previous]
      expect @follows(from, place)
      if @step_at(spot_of(from)) is :start(it) {
        expect from.action == :start and from.to == it.sequence
        side = if latest.has(strand) { beside(spot_of(from), it.next) } else { @start(it.sequence) }
        expect side == spot_of(place)
      }

      hour = lived[previous].hour + @hours(spot_of(from))
      expect hour >= lived[i - 1].hour
    } else {
      expect i == 0 and strand == 1
    }

    lived.push(Lived { place, hour, after })
    latest[strand] = i
    if place.starts is some(number) {
      expect place.action == :start and number == started.size + 2
      started[number] = i
    }
  }

  expect latest.size == started.size + 1
  lived
}

// Takes a prospect through the warning's example, and expects all that it says to happen.
pub fn World.replay(self, warning: Warning, cap: Int) {
  route = warning.days.flat_map(day => day.steps.map(visit => visit.place.value))
  lived = @live_through(warning.lead_in + route)
  began = lived[warning.lead_in.size].hour

  var at = warning.lead_in.size, hour = 0, emails = 0
  for day in warning.days {
    emails_before = emails
    for visit in day.steps {
      (place, spot) = (lived[at].place, spot_of(lived[at].place))
      expect 0 <= visit.hour < 24 and (day.day - 1) * 24 + visit.hour == lived[at].hour - began
      expect (place.action == :email) == @is_email(spot) and place.offer == @offer(spot)
      if @is_email(spot) { emails += 1 }
      hour = max(hour, lived[at].hour - began + @hours(spot))
      at += 1
    }

    expect day.emails == emails - emails_before
  }

  expect warning.emails == emails and warning.hours == hour

  // The steps that no other comes from. Each has to be one that the problem needs.
  passed = Set.of(lived.filter_map(it => it.after))
  ends = List.filled_by(lived.size, i => i).filter(i => not passed.has(i))
  expect ends.all(i => i >= warning.lead_in.size)

  (first, last) = (route[0], route[route.size - 1])
  match warning.problem {
    :over_cap => {
      expect emails > cap and hour < 7 * 24
      expect ends.all(i => lived[i].place.action == :email)
    }
    :loop_without_wait => expect @follows(last, first) and hour == 0 and ends.size == 1
    :endless_loop => expect @follows(last, first) and hour > 0 and ends.size == 1
    :long_overlap => {
      expect ends.size == 2 and lived.count(it => it.after == warning.lead_in.size) == 2
      for i in ends {
        waited = lived[i].hour - began
        expect waited <= 90 * 24 < waited + @hours(spot_of(lived[i].place))
      }
    }
    :email_after_unsubscribe => {
      expect first.when == :unsubscribed and last.action == :email and emails == 1
      if ends.size > 1 {
        expect ends == [warning.lead_in.size, lived.size - 1] and hour > 0
        for it in lived { expect @heeds_unsubscribe(it, began) }
      }
    }
    :repeated_offer => {
      expect first.offer is not none and last.offer == first.offer
      expect route.count(place => place.offer == first.offer) == 2
      expect ends.all(i => lived[i].place.offer == first.offer)
    }
  }
}

fn World.heeds_unsubscribe(self, lived: Lived, hour: Int) -> Bool {
  is_leaving = lived.place.when == :unsubscribed
  if lived.hour < hour { return not is_leaving }
  :branch(branch) = @step_at(spot_of(lived.place)) else return true
  lived.hour == hour
    or lived.place.action == :branch
    or is_leaving
    or branch.arms.all(arm => arm.when != :unsubscribed)
}
