// A slow, plain reading of the spec, to check reviews against. It follows steps by their names, and
// calls none of the code that it checks.
import ./places { Place }
import ./routes { Sequence }
import ./steps { Step }
import ./warnings { Warning }

pub data Spot { sequence: Text, step: Text }
data Move { to: Spot, is_unsubscribe: Bool = false }

// The draft is first.
pub data World { sequences: List<Sequence> }

fn id_of(step: Step) -> Text {
  match step {
    :email(it) => it.id
    :wait(it) => it.id
    :branch(it) => it.id
    :handoff(it) => it.id
    :start(it) => it.id
  }
}

fn start_of(sequence: Sequence) -> Spot {
  Spot { sequence: sequence.name, step: id_of(sequence.steps[0]) }
}

fn World.start(self, name: Str) -> Spot? {
  start_of(try @sequences.first_where(it => it.name == name))
}

fn World.step_at(self, spot: Spot) -> Step {
  found = @sequences.first_where(it => it.name == spot.sequence) else panic("no such sequence")
  found.steps.first_where(step => id_of(step) == spot.step) else panic("no such step")
}

fn World.hours(self, spot: Spot) -> Int {
  if @step_at(spot) is :wait(wait) { wait.hours } else { 0 }
}

fn World.is_email(self, spot: Spot) -> Bool { @step_at(spot) is :email(_) }

fn World.offer(self, spot: Spot) -> Text? {
  if @step_at(spot) is :email(it) { it.offer } else { none }
}

fn beside(spot: Spot, next: Str?) -> Spot? { Spot { sequence: spot.sequence, step: try next } }

fn World.moves(self, spot: Spot) -> List<Move> {
  to: Spot? = match @step_at(spot) {
    :email(email) => beside(spot, email.next)
    :wait(wait) => beside(spot, wait.next)
    :handoff(handoff) => @start(handoff.sequence)
    :start(start) => {
      sides = [beside(spot, start.next), @start(start.sequence)]
      return sides.filter_map(side => Move { to: try side })
    }
    :branch(branch) => return branch.arms.filter_map(arm => {
      Move { to: try beside(spot, arm.next), is_unsubscribe: arm.when == :unsubscribed }
    })
  }

  if to is some(next) { [Move { to: next }] } else { [] }
}

// Wherever a prospect can be after one move or more.
fn World.after(self, spot: Spot, may_wait: Bool = true) -> Set<Spot> {
  var found = Set<Spot>(), pending: List<Spot> = [spot]
  while pending.pop() is some(from) {
    if not may_wait and @hours(from) > 0 { continue }
    for move in @moves(from) {
      if found.add(move.to) { pending.push(move.to) }
    }
  }

  found
}

fn World.onward(self, spot: Spot) -> List<Spot> { [spot] + @after(spot).keys() }

fn World.spots(self) -> List<Spot> {
  Set.of(@sequences.flat_map(it => @onward(start_of(it)))).keys()
}

pub fn World.has_loop_without_wait(self) -> Bool {
  @spots().any(spot => @after(spot, false).has(spot))
}

// A branch is listed once for each of its unsubscribe arms that leads to an email.
pub fn World.leaks(self) -> List<Spot> {
  @spots().flat_map(spot => {
    leaking = @moves(spot).filter(move => {
      move.is_unsubscribe and @onward(move.to).any(later => @is_email(later))
    })

    leaking.map(_ => spot)
  })
}

pub fn World.mails_after_unsubscribe(self) -> Bool { not @leaks().is_empty() }

// Sends a prospect down every route from every step, and counts their inbox until the week is up.
pub fn World.most_in_a_week(self) -> Int {
  var most = 0, seen = Set<(Spot, Int, Int)>(), pending = @spots().map(spot => (spot, 0, 0))
  while pending.pop() is some((spot, hour, inbox)) {
    if hour >= 7 * 24 or not seen.add((spot, hour, inbox)) { continue }
    received = if @is_email(spot) { inbox + 1 } else { inbox }
    most = max(most, received)
    for move in @moves(spot) { pending.push((move.to, hour + @hours(spot), received)) }
  }

  most
}

pub fn World.is_safe(self, cap: Int) -> Bool {
  not @has_loop_without_wait() and not @mails_after_unsubscribe() and @most_in_a_week() <= cap
}

// For each step on a loop that the draft can lead to, all the steps that share a loop with it.
pub fn World.tangles(self, may_wait: Bool) -> List<List<Spot>> {
  @onward(start_of(@sequences[0]))
    .map(spot => @after(spot, may_wait).keys().filter(other => @after(other, may_wait).has(spot)))
    .filter(tangle => not tangle.is_empty())
}

pub fn World.is_handoff(self, spot: Spot) -> Bool { @step_at(spot) is :handoff(_) | :start(_) }

// A start's two sides, each way round, if it has both.
fn World.pairs_at(self, spot: Spot) -> List<(Spot, Spot)> {
  if @step_at(spot) is not :start(_) { return [] }
  [one, other] = @moves(spot) else return []
  [(one.to, other.to), (other.to, one.to)]
}

fn World.pairs(self) -> List<(Spot, Spot)> { @spots().flat_map(spot => @pairs_at(spot)) }

// The other sequences that can lead to the draft, that it can lead to, or that can run beside it.
pub fn World.connected(self) -> List<Sequence> {
  start = start_of(@sequences[0])
  @sequences[1..].filter(other => {
    @after(start).has(start_of(other))
      or @after(start_of(other)).has(start)
      or @pairs().any(((a, b)) => @onward(a).has(start) and @onward(b).has(start_of(other)))
  })
}

// The sequences that these hand prospects to, but that aren't in this world.
pub fn World.missing_targets(self, sources: [Sequence]) -> Set<Text> {
  var missing = Set<Text>()
  for source in sources {
    for step in source.steps {
      if step is :handoff(it) and @start(it.sequence) is none { missing.add(it.sequence) }
      if step is :start(it) and @start(it.sequence) is none { missing.add(it.sequence) }
    }
  }

  missing
}

// Those that a prospect who passes through the draft can get again, in it or after it.
pub fn World.repeated_offers(self) -> Set<Text> {
  start = start_of(@sequences[0])
  onward = @onward(start)
  Set.of(@spots().filter_map(first => {
    offer = try @offer(first)
    is_on_the_way = onward.has(first) or @after(first).has(start)
    is_repeated = @after(first).any(second => onward.has(second) and @offer(second) == offer)
    if is_on_the_way and is_repeated { offer } else { none }
  }))
}

pub fn spots_shown(warning: Warning) -> List<Spot> {
  warning.days.flat_map(day => day.steps.map(visit => {
    Spot { sequence: visit.place.value.sequence, step: visit.place.value.step }
  }))
}

// Where a prospect goes from a place in a warning. After a branch, that's one of its own arms.
fn World.next_after(self, place: Place) -> List<Spot> {
  spot = Spot { sequence: place.sequence, step: place.step }
  :branch(branch) = @step_at(spot) else return @moves(spot).map(move => move.to)
  if place.action == :branch { return [spot] }
  branch.arms.filter(arm => arm.when == place.when).filter_map(arm => beside(spot, arm.next))
}

fn World.follows(self, from: Place, to: Place) -> Bool {
  @next_after(from).has(Spot { sequence: to.sequence, step: to.step })
    and (from.action == :branch) == (to.action == :arm)
}

// Takes a prospect along the warning's route, and expects all that it says to happen.
pub fn World.replay(self, warning: Warning, cap: Int) {
  var route = List<Place>(), hour = 0, emails = 0
  for day in warning.days {
    emails_before = emails
    for visit in day.steps {
      place = visit.place.value
      spot = Spot { sequence: place.sequence, step: place.step }
      expect 0 <= visit.hour < 24 and (day.day - 1) * 24 + visit.hour == hour
      expect (place.action == :email) == @is_email(spot) and place.offer == @offer(spot)
      if @is_email(spot) { emails += 1 }
      hour += @hours(spot)
      route.push(place)
    }

    expect day.emails == emails - emails_before
  }

  expect warning.emails == emails and warning.hours == hour

  whole = warning.lead_in + route
  expect @start(whole[0].sequence)?.step == whole[0].step and whole[0].action != :arm
  for i in 1..whole.size { expect @follows(whole[i - 1], whole[i]) }

  (first, last) = (route[0], route[route.size - 1])
  match warning.problem {
    :over_cap => expect emails > cap and hour < 7 * 24
    :loop_without_wait => expect @follows(last, first) and hour == 0
    :endless_loop => expect @follows(last, first) and hour > 0
    :long_overlap => panic("one path has no overlap")
    :email_after_unsubscribe => expect first.when == :unsubscribed and last.action == :email
    :repeated_offer => {
      expect first.offer is not none and last.offer == first.offer
      expect route.count(place => place.offer == first.offer) == 2
    }
  }
}
