// Tells a problem as one prospect's days. Every warning is made here, so every example is checked
// here.
import format
import json { Json }
import ./journeys { Journeys }
import ./network { Side }
import ./offers
import ./overlaps
import ./places { Place }
import ./routes { Sequence, Spot }
import ./stories { Example }

pub table Problem         | blocks_launch: Bool {
  over_cap                | true
  loop_without_wait       | true
  long_overlap            | true
  email_after_unsubscribe | true
  endless_loop            | false
  repeated_offer          | false
}

// `lead_in` brings a prospect from the beginning of a sequence to where `days` show the problem.
// The counts leave out the lead-in.
pub data Warning is Json {
  problem: Problem,
  blocks_launch: Bool,
  emails: Int,
  hours: Int,
  lead_in: List<Place>,
  days: List<Day>,
}

// The problem begins at hour 0 of day 1. A day on which the prospect only waits is left out.
pub data Day { day: Int, emails: Int, steps: List<Visit> }
pub data Visit is Json { hour: Int, place: format.Flat<Place> }

// ## What a warning promises

// Whether a prospect could really live through what's shown, from the beginning of a sequence, and
// would meet the problem there. Each event is at the spot in its position.
pub spec fn Warning.is_true_of(self, sequences: [Sequence], cap: Int) -> Bool {
  opaque

  @blocks_launch == @problem.blocks_launch and any events: [stories.Event] {
    any spots: [Spot] {
      stories.can_be_lived(sequences, events, spots)
        and @tells_story(events, spots)
        and @is_met_in(events, spots, cap)
    }
  }
}

// Whether it shows just these spots, each at its time, and has their counts.
spec fn Warning.tells_story(self, events: [stories.Event], spots: [Spot]) -> Bool {
  from = @lead_in.size
  from < spots.size
    and events.size == spots.size
    and (every i, place in @lead_in { place.describes(spots[i]) })
    and are_days_in(@days, events, spots, from, spots.size)
    and @emails == routes.emails_on(spots[from..])
    and is_span(@hours, events, spots, from, spots.size)
}

spec fn are_days_in(
  days: [Day],
  events: [stories.Event],
  spots: [Spot],
  from: Int,
  to: Int,
) -> Bool {
  shown = timeline(days)
  0 <= from <= to <= spots.size
    and events.size == spots.size
    and shown.size == to - from
    and (every i, event in shown {
      event.place.describes(spots[from + i])
        and event.hour == events[from + i].hour - events[from].hour
    })
    and every day in days { adds_up(day) }
}

spec fn adds_up(day: Day) -> Bool {
  day.emails == day.steps.count(visit => visit.place.value.action == :email)
    and every visit in day.steps { 0 <= visit.hour < 24 }
}

// The hour counts from the beginning of the problem.
spec data Event { hour: Int, place: Place }

spec fn timeline(days: [Day]) -> [Event] {
  last = days.last() else return []
  timeline(days[..days.size - 1]) + last.steps.map(visit => Event {
    hour: (last.day - 1) * 24 + visit.hour,
    place: visit.place.value,
  })
}

// The hours run until the last of these events is over.
spec fn is_span(hours: Int, events: [stories.Event], spots: [Spot], from: Int, to: Int) -> Bool {
  0 <= from <= to <= spots.size
    and events.size == spots.size
    and (every i in from..to {
      events[i].hour + spots[i].hours() - events[from].hour <= hours
    })
    and (hours == 0 or any i in from..to {
      events[i].hour + spots[i].hours() - events[from].hour == hours
    })
}

spec fn Warning.is_met_in(self, events: [stories.Event], spots: [Spot], cap: Int) -> Bool {
  (first, last) = (@lead_in.size, spots.size - 1)
  if first > last or events.size != spots.size { return false }
  is_one_path = stories.are_one_path(events)
  is_lap = is_one_path and spots[last].leads_to(spots[first])
  match @problem {
    :over_cap => @hours < 7 * 24 and @emails > cap
    :loop_without_wait => is_lap and @hours == 0
    :endless_loop => is_lap and @hours > 0
    :long_overlap => spots[first].step is :start(_) and @hours > 90 * 24
    :email_after_unsubscribe => spots[first].is_unsubscribe()
      and spots[last].is_email()
      and (is_one_path or events[last].hour > events[first].hour)
    :repeated_offer => first < last and offers.are_same(spots[first], spots[last])
  }
}

// More sequences only add routes.
pub proof fn stays_true(warning: Warning, fewer: [Sequence], all: [Sequence], cap: Int) {
  require warning.is_true_of(fewer, cap), every sequence in fewer { all.has(sequence) }
  claim warning.is_true_of(all, cap)

  prove every events: [stories.Event] {
    every spots: [Spot] {
      if stories.can_be_lived(fewer, events, spots) { stories.can_be_lived(all, events, spots) }
    }
  }
}

// ## Making one

pub fn tell(joined: Journeys, problem: Problem, example: Example, cap: Int) -> Warning {
  claim result.is_true_of(joined.sequences, cap)
  claim result.problem == problem and result.blocks_launch == problem.blocks_launch
  claim stories.are_in_network(example.story.events, joined.network)
  claim result.emails == example.emails(joined.network)
  claim result.days.sum(day => day.emails) == result.emails
  claim result.days.sum(day => day.steps.size) == example.story.events.size - example.from

  (net, events, from) = (joined.network, example.story.events, example.from)
  if not example.story.can_happen(net)
      or not joined.is_beginning(events[0].at)
      or not 0 <= from < events.size {
    panic("an example has a real story")
  }

  spots = events.map(event => joined.spots[event.at])
  proof stories.is_lived_as_written(joined, events, spots)
  strands = example.story.strands(net)
  var days = List<Day>(), emails = 0, hours = 0
  for i in from..events.size {
    invariant are_days_in(days, events, spots, from, i) and is_span(hours, events, spots, from, i)
    invariant emails == routes.emails_on(spots[from..i])
    invariant emails == net.emails_on(example.story.nodes()[from..i])
    invariant days.sum(day => day.emails) == emails and days.sum(day => day.steps.size) == i - from

    hour = events[i].hour - events[from].hour
    add_visit(edit days, hour, places.of(spots[i], strands[i]))
    if spots[i].step is :email(_) { emails += 1 }
    hours = max(hours, if spots[i].step is :wait(wait) { hour + wait.hours } else { hour })
  }

  lead_in = List.filled_by(from, i => places.of(spots[i], strands[i]))
  warning = Warning { problem, blocks_launch: problem.blocks_launch, emails, hours, lead_in, days }
  if not warning.is_shown_by(joined, example, cap) { panic("an example shows its problem") }

  prove warning.tells_story(events, spots)
  prove warning.is_met_in(events, spots, cap)
  warning
}

fn Warning.is_shown_by(self, joined: Journeys, example: Example, cap: Int) -> Bool {
  (net, story) = (joined.network, example.story)
  (first, last) = (story.events[example.from], story.events[story.events.size - 1])
  is_one_path = story.is_one_path()
  is_lap = is_one_path and net.nodes[last.at].next.has(first.at)
  match @problem {
    :over_cap => @hours < 7 * 24 and @emails > cap
    :loop_without_wait => is_lap and @hours == 0
    :endless_loop => is_lap and @hours > 0
    :long_overlap => net.nodes[first.at].kind is :start(_)
      and @hours > overlaps.max_hours
      and Side.all.all(side => story.hours_beyond(net, example.from, side) > overlaps.max_hours)
    :email_after_unsubscribe => net.nodes[first.at].kind is :unsubscribe
      and net.nodes[last.at].kind is :email
      and (is_one_path or (last.hour > first.hour and story.heeds_unsubscribe(joined, first.hour)))
    :repeated_offer => example.from < story.events.size - 1
      and offers.are_same(joined.spots[first.at], joined.spots[last.at])
  }
}

fn add_visit(edit days: List<Day>, hours: Int, take place: Place) {
  proved require hours >= 0, every day in days { adds_up(day) }
  claim timeline(days) == timeline(old days) + [Event { hour: hours, place: old place }]
  claim every day in days { adds_up(day) }
  claim days.sum(day => day.emails)
    == (old days).sum(day => day.emails) + if (old place).action == :email { 1 } else { 0 }

  claim days.sum(day => day.steps.size) == (old days).sum(day => day.steps.size) + 1

  number = hours / 24 + 1
  if days.last()?.day != number { days.push(Day { day: number, emails: 0, steps: [] }) }
  edit today = days[days.size - 1]
  if place.action == :email { today.emails += 1 }
  today.steps.push(Visit { hour: hours % 24, place: format.Flat(place) })
}
