// Looks for the problems on the routes through the first sequence. `run` and `report_blockers` give
// the order that a review shows them in, and pages.stet decides which are on the page that was
// asked for.
import graph { Graph }
import ./floods
import ./journeys { Journeys }
import ./lead_ins { LeadIns }
import ./lives
import ./loops { Laps }
import ./mirror
import ./offers
import ./overlaps { LongWays, Overlaps }
import ./pacing { Pacing }
import ./pages { Page, Pager, TooTangled, blocks, max_steps_shown }
import ./routes { Sequence }
import ./safety
import ./standings { Standings }
import ./stragglers { Stragglers }
import ./unsubscribes
import ./warnings { Warning }
import ./week

// `most_in_a_week` is none if a loop has no wait or an overlap is long, since a week may then have
// no limit. `next` is where the next page of warnings begins, if there is one.
pub data Audit { can_launch: Bool, most_in_a_week: Int?, warnings: List<Warning>, next: Int? }

// The count is exact, and if it's over the cap then a warning on the first page shows that many
// emails.
pub spec fn counts_week(
  most_in_a_week: Int?,
  found: [Warning],
  sequences: [Sequence],
  cap: Int,
  is_first_page: Bool,
) -> Bool {
  is_countable =
    not routes.have_instant_loop(sequences) and lives.overlaps_end_within(sequences, 90 * 24)
  most = most_in_a_week else return not is_countable
  is_countable
    and lives.is_most_in_a_week(sequences, most)
    and (routes.have_starts(sequences) or routes.is_most_in_a_week(sequences, most))
    and if is_first_page and most > cap {
      any warning in found { warning.problem == :over_cap and warning.emails == most }
    }
}

pub fn run(joined: Journeys, cap: Int, page: Page = Page {}) -> Audit {
  claim if routes.are_safe(joined.sequences, cap) { succeeds }
  claim if succeeds {
    every warning in result.warnings { warning.is_true_of(joined.sequences, cap) }
  }

  claim if succeeds {
    counts_week(result.most_in_a_week, result.warnings, joined.sequences, cap, page.from == 0)
  }

  claim if succeeds { result.can_launch == routes.are_safe(joined.sequences, cap) }
  claim if succeeds and page.from == 0 {
    blocks(result.warnings) == not routes.are_safe(joined.sequences, cap)
  }

  survey = Survey.new(joined)
  var pager = Pager.new(joined, cap, page)
  most_in_a_week = survey.report_blockers(edit pager)

  standings = Standings.new(joined)
  survey.report_endless_loops(edit pager, standings)
  survey.report_repeated_offers(edit pager, standings)

  Audit {
    can_launch: not pager.is_blocked,
    most_in_a_week,
    next: pager.next,
    warnings: pager.shown,
  }
}

// For a new cap, which can't cause any other kind of problem.
pub fn run_week_only(joined: Journeys, cap: Int) -> List<Warning> {
  claim if succeeds {
    every warning in result { warning.is_true_of(joined.sequences, cap) }
  }

  claim if succeeds {
    any most: Int? { counts_week(most, result, joined.sequences, cap, true) }
  }

  var pager = Pager.new(joined, cap, Page {})
  _ = Survey.new(joined).report_week(edit pager)
  pager.shown
}

// For a refused resume. It has the first warning that `run` comes to, if that blocks a launch and
// can be shown.
pub fn first_blocker(joined: Journeys, cap: Int) -> List<Warning> {
  claim every warning in result { warning.is_true_of(joined.sequences, cap) }

  var pager = Pager.for_one_warning(joined, cap)
  _ = Survey.new(joined).report_blockers(edit pager) catch TooTangled(_) { return [] }
  pager.shown
}

// What several of the searches need.
type Survey {
  joined: read Journeys,
  links: Graph,
  lead_ins: LeadIns,
  overlaps: Overlaps,
  pacing: Pacing?,  // none if a loop has no wait
}
  claim @overlaps.are_true_of(@joined)
  claim (@pacing is none) == routes.have_instant_loop(@joined.sequences)
  claim if @pacing is some(paced) { paced.fits(@joined.network) }

fn Survey.new(joined: Journeys) -> Survey {
  proof mirror.pacing_agrees(joined)
  links = joined.network.graph()
  Survey {
    joined,
    lead_ins: LeadIns.new(joined, links),
    links,
    overlaps: overlaps.find(joined),
    pacing: pacing.find(joined.network),
  }
}

// A week can only be counted, and strands lined up in time, if every loop waits and every overlap
// ends.
fn Survey.pacing_if_countable(self) -> read Pacing? {
  if @overlaps.longest <= overlaps.max_hours and @pacing is some(paced) { paced } else { none }
}

spec fn Survey.is_for(self, pager: Pager) -> Bool { identical(@joined, pager.joined) }

// ## The problems that block a launch

// Reports the week or what keeps it from being counted, and then the leaks past an unsubscribe.
// Returns the most emails in a week.
fn Survey.report_blockers(self, edit pager: Pager) -> Int? {
  proved require @is_for(pager), pager.suspects == 0
  claim pager.continues(old pager)
  claim (succeeds and not pager.is_blocked) == routes.are_safe(@joined.sequences, pager.cap)
  claim if succeeds {
    counts_week(result, pager.shown, @joined.sequences, pager.cap, pager.page.from == 0)
  }

  proof safety.network_decides(@joined, pager.cap)
  most_in_a_week = @report_week(edit pager)
  leaks = unsubscribes.leaks(@joined.network)
  @report_leaks_on_one_path(edit pager, leaks)

  // This search is slow, and can add nothing once other blockers have filled the page.
  if not (pager.is_blocked and pager.has_ended()) {
    @report_leaks_between_strands(edit pager, leaks)
  }

  proof if not pager.is_blocked { week_is_safe(@joined, pager.cap) }
  proof if not pager.is_blocked and not @joined.network.has_starts() {
    unsubscribes.no_life_leaks(@joined)
  }

  most_in_a_week
}

proof fn week_is_safe(joined: Journeys, cap: Int) {
  require lives.stay_within(joined.sequences, cap), not routes.have_instant_loop(joined.sequences)
  claim week.stays_within(joined.network, cap) and pacing.every_loop_waits(joined.network)

  mirror.pacing_agrees(joined)
  lives.routes_stay_within(joined.sequences, cap)
  prove every route: [Int] {
    if joined.network.is_route(route) and joined.network.hours_on(route) < 7 * 24 {
      joined.network.emails_on(route) <= cap
    }
  } by {
    mirror.moves_agree(joined, route, mirror.spots_at(joined, route))
    mirror.counts_agree(joined, route, mirror.spots_at(joined, route))
  }
}

// Reports the busiest week if it's over the cap, or else the loops and overlaps that keep it from
// being counted. Returns the count.
fn Survey.report_week(self, edit pager: Pager) -> Int? {
  proved require @is_for(pager), pager.suspects == 0
  claim pager.continues(old pager) and pager.can_take_blocker()
  claim if fails { not routes.are_safe(@joined.sequences, pager.cap) }
  claim if succeeds {
    counts_week(result, pager.shown, @joined.sequences, pager.cap, pager.page.from == 0)
  }

  claim if succeeds {
    pager.is_blocked or (result is some(most) and most <= pager.cap)
  }

  paced = @pacing_if_countable() else {
    @report_loops_without_wait(edit pager)
    @report_long_overlaps(edit pager)
    return none
  }

  // A week with more emails than this is both over the cap and too long to show.
  limit = max(pager.cap, max_steps_shown)
  busiest = floods.busiest_week(@joined, paced, @overlaps.longest, limit) else fail TooTangled {}
  if busiest.emails > pager.cap {
    pager.report_blocker(:over_cap, () => busiest.example(@lead_ins, max_steps_shown))
  }

  busiest.emails
}

fn Survey.report_loops_without_wait(self, edit pager: Pager) {
  proved require @is_for(pager), pager.can_take_blocker()
  claim pager.continues(old pager) and pager.can_take_blocker()
  claim if fails { not routes.are_safe(@joined.sequences, pager.cap) }
  claim if succeeds and @pacing is none { pager.is_blocked }

  if @pacing is not none { return }

  laps = Laps.without_wait(@joined)
  if laps.starts.is_empty() { panic("there's a pacing unless some loop has no wait") }
  for start in laps.starts {
    pager.report_blocker(:loop_without_wait, () => @lead_ins.example_along(laps.from(start)))
  }
}

fn Survey.report_long_overlaps(self, edit pager: Pager) {
  proved require @is_for(pager), pager.can_take_blocker()
  claim pager.continues(old pager) and pager.can_take_blocker()
  claim if fails { not routes.are_safe(@joined.sequences, pager.cap) }
  claim if succeeds {
    pager.is_blocked or lives.overlaps_end_within(@joined.sequences, 90 * 24)
  }

  if @overlaps.long_starts.is_empty() { return }

  ways = LongWays.new(@joined.network, max_steps_shown)
  for start in @overlaps.long_starts {
    pager.report_blocker(:long_overlap, () => ways.example(@lead_ins.to(start), start))
  }
}

fn Survey.report_leaks_on_one_path(self, edit pager: Pager, leaks: [Int]) {
  proved require @is_for(pager),
    pager.can_take_blocker(),
    leaks.is_empty() or not routes.are_safe(@joined.sequences, pager.cap)
  claim pager.continues(old pager) and pager.can_take_blocker()
  claim if fails { not routes.are_safe(@joined.sequences, pager.cap) }
  claim if succeeds { pager.is_blocked or leaks.is_empty() }

  for arm in leaks {
    pager.report_blocker(:email_after_unsubscribe, () => {
      route = @links.shortest_path(arm, at => @joined.network.nodes[at].kind is :email)
      @lead_ins.example_along(route else panic("a leak leads to an email"))
    })
  }
}

// No arm gets two warnings, so this leaves out those that have been `reported`.
fn Survey.report_leaks_between_strands(self, edit pager: Pager, reported: [Int]) {
  proved require @is_for(pager), pager.can_take_blocker()
  claim pager.continues(old pager)
  claim if fails { not routes.are_safe(@joined.sequences, pager.cap) }
  claim if succeeds
      and not pager.is_blocked
      and reported.is_empty()
      and @joined.network.has_starts()
      and not routes.have_instant_loop(@joined.sequences)
      and lives.overlaps_end_within(@joined.sequences, 90 * 24) {
    not lives.have_leak(@joined.sequences)
  }

  if not @joined.network.has_starts() { return }
  paced = @pacing_if_countable() else return

  stragglers = Stragglers.new(@joined, paced, @overlaps.longest)
  skipped = Set.of(reported)
  for arm in stragglers.leaks {
    if skipped.has(arm) { continue }
    pager.report_blocker(:email_after_unsubscribe, () => stragglers.example(arm, max_steps_shown))
  }
}

// ## The problems that only warn

fn Survey.report_endless_loops(self, edit pager: Pager, standings: Standings) {
  proved require @is_for(pager)
  claim succeeds and pager.continues(old pager)

  nodes = @joined.network.nodes
  laps = Laps.of_first(@joined, standings)
  for start in laps.starts {
    pager.report_suspect(:endless_loop, () => {
      lap = laps.from(start)
      if lap.any(at => nodes[at].hours() > 0) { @lead_ins.example_along(lap) } else { none }
    })
  }
}

fn Survey.report_repeated_offers(self, edit pager: Pager, standings: Standings) {
  proved require @is_for(pager)
  claim succeeds and pager.continues(old pager)

  finder = offers.Finder.new(standings)
  for emails in offers.emails_by_offer(@joined) {
    pager.report_suspect(:repeated_offer, () => match try finder.repeat(emails) {
      :along(route) => @lead_ins.example_along(route)
      :beside(fork) => offers.example(@joined.network, @lead_ins.to(fork.start), fork)
    })
  }
}
