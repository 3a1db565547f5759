// Tells a problem as one prospect's days. Every warning is made here, so every route is checked
// here.
import format
import json { Json }
import ./journeys { Journeys, Place }

pub table Problem         | blocks_launch: Bool {
  over_cap                | true
  loop_without_wait       | true
  email_after_unsubscribe | true
  endless_loop            | false
  repeated_offer          | false
}

// `lead_in` brings a prospect from the start of a sequence to where `route` shows the problem.
pub data Finding { problem: Problem, lead_in: List<Int>, route: List<Int> }

// The counts and the days are those of the route, and leave out the lead-in.
pub data Warning is Json {
  problem: Problem,
  blocks_launch: Bool,
  emails: Int,
  hours: Int,
  lead_in: List<Place>,
  days: List<Day>,
}

// The route begins at hour 0 of day 1. A day on which the prospect only waits is left out.
pub data Day { day: Int, emails: Int, steps: List<Visit> }
pub data Visit is Json { hour: Int, place: format.Flat<Place> }

pub fn tell(joined: Journeys, finding: Finding) -> Warning {
  claim joined.network.is_route(finding.lead_in + finding.route)
  claim result.emails == joined.network.emails_on(finding.route)
  claim result.hours == joined.network.hours_on(finding.route)
  claim result.days.sum(day => day.emails) == result.emails
  claim result.days.sum(day => day.steps.size) == finding.route.size

  net = joined.network
  if not net.can_follow(finding.lead_in + finding.route) { panic("a finding has a real route") }

  var days = List<Day>(), emails = 0, hours = 0
  for i, at in finding.route {
    invariant hours == net.hours_on(finding.route[..i])

    node = net.nodes[at]
    add_visit(edit days, hours, journeys.place_of(joined.spots[at]), node.emails())
    emails += node.emails()
    hours += node.hours()
  }

  Warning {
    problem: finding.problem,
    blocks_launch: finding.problem.blocks_launch,
    emails,
    hours,
    lead_in: finding.lead_in.map(at => journeys.place_of(joined.spots[at])),
    days,
  }
}

fn add_visit(edit days: List<Day>, hours: Int, place: Place, emails: Int) {
  claim days.sum(day => day.emails) == (old days).sum(day => day.emails) + emails
  claim days.sum(day => day.steps.size) == (old days).sum(day => day.steps.size) + 1

  number = hours / 24 + 1
  if days.last()?.day != number { days.push(Day { day: number, emails: 0, steps: [] }) }
  edit today = days[days.size - 1]
  today.emails += emails
  today.steps.push(Visit { hour: hours % 24, place: format.Flat(copy place) })
}
