// Tells a problem as one prospect's days. Every warning is made here, so every route is checked
// here.
import format
import json { Json }
import ./journeys { Journeys }
import ./mirror
import ./network { Side }
import ./offers
import ./overlaps
import ./places { Place }
import ./routes { Sequence, Spot }
import ./stories { Example, Story }

pub table Problem         | blocks_launch: Bool {
  over_cap                | true
  loop_without_wait       | true
  long_overlap            | true
  email_after_unsubscribe | true
  endless_loop            | false
  repeated_offer          | false
}

// `lead_in` brings a prospect from the start of a sequence to where `route` shows the problem.
pub data Finding { problem: Problem, lead_in: List<Int>, route: List<Int> }

// The counts and the days are those of the route, and leave out the lead-in.
pub data Warning is Json {
  problem: Problem,
  blocks_launch: Bool,
  emails: Int,
  hours: Int,
  lead_in: List<Place>,
  days: List<Day>,
}

// The route begins at hour 0 of day 1. A day on which the prospect only waits is left out.
pub data Day { day: Int, emails: Int, steps: List<Visit> }
pub data Visit is Json { hour: Int, place: format.Flat<Place> }

// ## What a warning promises

pub spec fn Warning.is_true_of(self, sequences: [Sequence], cap: Int) -> Bool {
  @is_true_route(sequences, cap) or @is_true_story(sequences, cap)
}

// Whether a prospect could really take the route that's shown, from the start of a sequence, and
// would meet the problem on it.
pub spec fn Warning.is_true_route(self, sequences: [Sequence], cap: Int) -> Bool {
  opaque

  @blocks_launch == @problem.blocks_launch and any lead_in: [Spot] {
    any route: [Spot] {
      is_real(sequences, lead_in, route) and @tells(lead_in, route) and @problem.is_on(route, cap)
    }
  }
}

spec fn Problem.is_on(self, route: [Spot], cap: Int) -> Bool {
  match self {
    :over_cap => routes.floods(route, cap)
    :loop_without_wait => routes.loops_at_once(route)
    :long_overlap => false
    :email_after_unsubscribe => routes.mails_after_unsubscribe(route)
    :endless_loop => routes.is_lap(route) and routes.hours_on(route) > 0
    :repeated_offer => route.size > 1 and offers.are_same(route[0], route[route.size - 1])
  }
}

spec fn is_real(sequences: [Sequence], lead_in: [Spot], route: [Spot]) -> Bool {
  route.size > 0
    and routes.is_route(sequences, lead_in + route)
    and (lead_in + route)[0].is_beginning()
}

// Whether it shows just these spots, each at its time, and has their counts.
spec fn Warning.tells(self, lead_in: [Spot], route: [Spot]) -> Bool {
  @lead_in.size == lead_in.size
    and (every i, place in @lead_in { place.describes(lead_in[i]) })
    and are_days_of(@days, route)
    and @emails == routes.emails_on(route)
    and @hours == routes.hours_on(route)
}

spec fn are_days_of(days: [Day], route: [Spot]) -> Bool {
  shown = timeline(days)
  shown.size == route.size
    and (every i, event in shown {
      event.place.describes(route[i]) and event.hour == routes.hours_on(route[..i])
    })
    and every day in days { adds_up(day) }
}

spec fn adds_up(day: Day) -> Bool {
  day.emails == day.steps.count(visit => visit.place.value.action == :email)
    and every visit in day.steps { 0 <= visit.hour < 24 }
}

// The hour counts from the start of the route.
spec data Event { hour: Int, place: Place }

spec fn timeline(days: [Day]) -> [Event] {
  last = days.last() else return []
  timeline(days[..days.size - 1]) + last.steps.map(visit => Event {
    hour: (last.day - 1) * 24 + visit.hour,
    place: visit.place.value,
  })
}

// The same, for what's shown on any number of strands. Each event is at the spot in its position.
pub spec fn Warning.is_true_story(self, sequences: [Sequence], cap: Int) -> Bool {
  opaque

  @blocks_launch == @problem.blocks_launch and any events: [stories.Event] {
    any spots: [Spot] {
      stories.can_be_lived(sequences, events, spots)
        and @tells_story(events, spots)
        and @is_met_in(events, spots, cap)
    }
  }
}

spec fn Warning.tells_story(self, events: [stories.Event], spots: [Spot]) -> Bool {
  from = @lead_in.size
  from < spots.size
    and events.size == spots.size
    and (every i, place in @lead_in { place.describes(spots[i]) })
    and are_days_in(@days, events, spots, from, spots.size)
    and @emails == routes.emails_on(spots[from..])
    and is_span(@hours, events, spots, from, spots.size)
}

spec fn are_days_in(
  days: [Day],
  events: [stories.Event],
  spots: [Spot],
  from: Int,
  to: Int,
) -> Bool {
  shown = timeline(days)
  0 <= from <= to <= spots.size
    and events.size == spots.size
    and shown.size == to - from
    and (every i, event in shown {
      event.place.describes(spots[from + i])
        and event.hour == events[from + i].hour - events[from].hour
    })
    and every day in days { adds_up(day) }
}

// The hours run until the last of these events is over.
spec fn is_span(hours: Int, events: [stories.Event], spots: [Spot], from: Int, to: Int) -> Bool {
  0 <= from <= to <= spots.size
    and events.size == spots.size
    and (every i in from..to {
      events[i].hour + spots[i].hours() - events[from].hour <= hours
    })
    and (hours == 0 or any i in from..to {
      events[i].hour + spots[i].hours() - events[from].hour == hours
    })
}

spec fn Warning.is_met_in(self, events: [stories.Event], spots: [Spot], cap: Int) -> Bool {
  (first, last) = (@lead_in.size, spots.size - 1)
  if first > last or events.size != spots.size { return false }
  match @problem {
    :over_cap => @hours < 7 * 24 and @emails > cap
    :long_overlap => spots[first].step is :start(_) and @hours > 90 * 24
    :email_after_unsubscribe => spots[first].is_unsubscribe()
      and spots[last].is_email()
      and events[last].hour > events[first].hour
    :repeated_offer => first < last and offers.are_same(spots[first], spots[last])
    :loop_without_wait | :endless_loop => false
  }
}

pub proof fn blocks_for_a_reason(warning: Warning, sequences: [Sequence], cap: Int) {
  require warning.is_true_route(sequences, cap)
  claim if warning.blocks_launch { not routes.are_safe(sequences, cap) }
  claim if warning.problem == :loop_without_wait { routes.have_instant_loop(sequences) }
}

// More sequences only add routes.
pub proof fn stays_true(warning: Warning, fewer: [Sequence], all: [Sequence], cap: Int) {
  require warning.is_true_of(fewer, cap), every sequence in fewer { all.has(sequence) }
  claim warning.is_true_of(all, cap)

  prove every lead_in: [Spot] {
    every route: [Spot] {
      if is_real(fewer, lead_in, route) { is_real(all, lead_in, route) }
    }
  }

  prove every events: [stories.Event] {
    every spots: [Spot] {
      if stories.can_be_lived(fewer, events, spots) { stories.can_be_lived(all, events, spots) }
    }
  }
}

// ## Making one

pub fn tell(joined: Journeys, finding: Finding, cap: Int) -> Warning {
  proved require if finding.problem == :over_cap {
    joined.network.hours_on(finding.route) < 7 * 24
      and joined.network.emails_on(finding.route) > cap
  }

  claim result.is_true_route(joined.sequences, cap)
  claim result.problem == finding.problem and result.blocks_launch == finding.problem.blocks_launch
  claim joined.network.is_route(finding.lead_in + finding.route)
  claim result.emails == joined.network.emails_on(finding.route)
  claim result.hours == joined.network.hours_on(finding.route)
  claim result.days.sum(day => day.emails) == result.emails
  claim result.days.sum(day => day.steps.size) == finding.route.size

  whole = finding.lead_in + finding.route
  if finding.route.is_empty()
      or not joined.network.can_follow(whole)
      or not joined.is_beginning(whole[0]) {
    panic("a finding has a real route")
  }

  (lead_in, route) = (joined.spots_at(finding.lead_in), joined.spots_at(finding.route))
  proof mirror.moves_agree(joined, whole, lead_in + route)
  proof mirror.counts_agree(joined, finding.route, route)

  strands = Story.along(joined.network, whole).strands(joined.network)
  var days = List<Day>(), emails = 0, hours = 0
  for i, spot in route {
    invariant hours == routes.hours_on(route[..i]) and hours >= 0
    invariant emails == routes.emails_on(route[..i]) and days.sum(day => day.emails) == emails
    invariant are_days_of(days, route[..i]) and days.sum(day => day.steps.size) == i

    add_visit(edit days, hours, places.of(spot, strands[lead_in.size + i]))
    if spot.step is :email(_) { emails += 1 }
    if spot.step is :wait(wait) { hours += wait.hours }
  }

  if not shows_problem(joined, finding, emails, hours) {
    panic("a finding's route shows its problem")
  }

  warning = Warning {
    problem: finding.problem,
    blocks_launch: finding.problem.blocks_launch,
    emails,
    hours,
    lead_in: List.filled_by(lead_in.size, i => places.of(lead_in[i], strands[i])),
    days,
  }

  prove is_real(joined.sequences, lead_in, route)
  prove warning.tells(lead_in, route)
  proof mirror.moves_agree(joined, finding.route, route)
  prove finding.problem.is_on(route, cap)
  warning
}

// The search for the busiest week is proved, so only the others' routes need this check.
fn shows_problem(joined: Journeys, finding: Finding, emails: Int, hours: Int) -> Bool {
  (first, last) = (finding.route[0], finding.route[finding.route.size - 1])
  nodes = joined.network.nodes
  match finding.problem {
    :over_cap => true
    :loop_without_wait => nodes[last].next.has(first) and hours == 0
    :endless_loop => nodes[last].next.has(first) and hours > 0
    :long_overlap => false
    :email_after_unsubscribe => nodes[first].kind is :unsubscribe and emails > 0
    :repeated_offer =>
      finding.route.size > 1 and offers.are_same(joined.spots[first], joined.spots[last])
  }
}

// For a problem that may take several strands to show.
pub fn tell_example(joined: Journeys, problem: Problem, example: Example, cap: Int) -> Warning {
  claim result.is_true_story(joined.sequences, cap)
  claim result.problem == problem and result.blocks_launch == problem.blocks_launch

  (net, events, from) = (joined.network, example.story.events, example.from)
  if not example.story.can_happen(net)
      or not joined.is_beginning(events[0].at)
      or not 0 <= from < events.size {
    panic("an example has a real story")
  }

  spots = events.map(event => joined.spots[event.at])
  proof stories.is_lived_as_written(joined, events, spots)
  strands = example.story.strands(net)
  var days = List<Day>(), emails = 0, hours = 0
  for i in from..events.size {
    invariant are_days_in(days, events, spots, from, i) and is_span(hours, events, spots, from, i)
    invariant emails == routes.emails_on(spots[from..i])

    hour = events[i].hour - events[from].hour
    add_visit(edit days, hour, places.of(spots[i], strands[i]))
    if spots[i].step is :email(_) { emails += 1 }
    hours = max(hours, if spots[i].step is :wait(wait) { hour + wait.hours } else { hour })
  }

  lead_in = List.filled_by(from, i => places.of(spots[i], strands[i]))
  warning = Warning { problem, blocks_launch: problem.blocks_launch, emails, hours, lead_in, days }
  if not warning.is_shown_by(joined, example, cap) { panic("an example shows its problem") }

  prove warning.tells_story(events, spots)
  prove warning.is_met_in(events, spots, cap)
  warning
}

fn Warning.is_shown_by(self, joined: Journeys, example: Example, cap: Int) -> Bool {
  (net, story) = (joined.network, example.story)
  (first, last) = (story.events[example.from], story.events[story.events.size - 1])
  match @problem {
    :over_cap => @hours < 7 * 24 and @emails > cap
    :long_overlap => net.nodes[first.at].kind is :start(_)
      and @hours > overlaps.max_hours
      and Side.all.all(side => story.hours_beyond(net, example.from, side) > overlaps.max_hours)
    :email_after_unsubscribe => net.nodes[first.at].kind is :unsubscribe
      and net.nodes[last.at].kind is :email
      and last.hour > first.hour
      and story.heeds_unsubscribe(joined, first.hour)
    :repeated_offer => example.from < story.events.size - 1
      and offers.are_same(joined.spots[first.at], joined.spots[last.at])
    :loop_without_wait | :endless_loop => false
  }
}

fn add_visit(edit days: List<Day>, hours: Int, take place: Place) {
  proved require hours >= 0, every day in days { adds_up(day) }
  claim timeline(days) == timeline(old days) + [Event { hour: hours, place: old place }]
  claim every day in days { adds_up(day) }
  claim days.sum(day => day.emails)
    == (old days).sum(day => day.emails) + if (old place).action == :email { 1 } else { 0 }

  claim days.sum(day => day.steps.size) == (old days).sum(day => day.steps.size) + 1

  number = hours / 24 + 1
  if days.last()?.day != number { days.push(Day { day: number, emails: 0, steps: [] }) }
  edit today = days[days.size - 1]
  if place.action == :email { today.emails += 1 }
  today.steps.push(Visit { hour: hours % 24, place: format.Flat(place) })
}
