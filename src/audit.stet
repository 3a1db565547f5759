// Looks for the problems on the routes through the first sequence, and finds an example of each.
import graph { Graph }
import ./floods
import ./journeys { Journeys }
import ./lead_ins { LeadIns }
import ./lives
import ./loops { Laps }
import ./mirror
import ./offers
import ./overlaps { LongWays, Overlaps }
import ./pacing
import ./routes { Sequence }
import ./safety
import ./stories { Example }
import ./stragglers { Stragglers }
import ./unsubscribes
import ./warnings { Problem, Warning }
import ./week

// `most_in_a_week` is none if a loop has no wait or an overlap is long, since a week may then have
// no limit. `next` is where the next page of warnings begins, if there is one.
pub data Audit { can_launch: Bool, most_in_a_week: Int?, warnings: List<Warning>, next: Int? }

// A route can pass every step 168 times in a week, and each offer can have a route through every
// step, so this keeps a reply to a size that can be sent.
pub const max_steps_shown = 50_000

// A page has as many warnings as fit in `steps`, and at least one. Those that block come first.
pub data Page { from: Int = 0, steps: Int = max_steps_shown }

// A problem blocks the launch, and its example has more than `max_steps_shown` steps by itself.
pub data TooTangled { problem: Problem = :over_cap }

pub spec fn blocks(found: [Warning]) -> Bool {
  any warning in found { warning.blocks_launch }
}

// The count is exact, and if it's over the cap then a warning on the first page shows that many
// emails.
pub spec fn counts_week(
  most_in_a_week: Int?,
  found: [Warning],
  sequences: [Sequence],
  cap: Int,
  is_first_page: Bool,
) -> Bool {
  is_countable =
    not routes.have_instant_loop(sequences) and lives.overlaps_end_within(sequences, 90 * 24)
  most = most_in_a_week else return not is_countable
  is_countable
    and lives.is_most_in_a_week(sequences, most)
    and (routes.have_starts(sequences) or routes.is_most_in_a_week(sequences, most))
    and if is_first_page and most > cap {
      any warning in found { warning.problem == :over_cap and warning.emails == most }
    }
}

pub fn run(joined: Journeys, cap: Int, page: Page = Page {}) -> Audit {
  claim if routes.are_safe(joined.sequences, cap) { succeeds }
  claim if succeeds {
    every warning in result.warnings { warning.is_true_of(joined.sequences, cap) }
  }

  claim if succeeds {
    counts_week(result.most_in_a_week, result.warnings, joined.sequences, cap, page.from == 0)
  }

  claim if succeeds { result.can_launch == routes.are_safe(joined.sequences, cap) }
  claim if succeeds and page.from == 0 {
    blocks(result.warnings) == not routes.are_safe(joined.sequences, cap)
  }

  var search = Search.new(joined, cap, page)
  most_in_a_week = search.count_week()
  leaks = unsubscribes.leaks(joined.network)
  search.report_unsubscribe_leaks(leaks)
  has_stragglers = search.report_stragglers(leaks)
  search.report_endless_loops()
  search.report_repeated_offers()

  can_launch =
    most_in_a_week is some(most) and most <= cap and leaks.is_empty() and not has_stragglers
  proof safety.network_decides(joined, cap)
  proof if most_in_a_week is some(most) and most <= cap { week_is_safe(joined, cap) }
  proof if leaks.is_empty() and not joined.network.has_starts() {
    unsubscribes.no_life_leaks(joined)
  }

  Audit { can_launch, most_in_a_week, warnings: search.found, next: search.next }
}

proof fn week_is_safe(joined: Journeys, cap: Int) {
  require lives.stay_within(joined.sequences, cap), not routes.have_instant_loop(joined.sequences)
  claim week.stays_within(joined.network, cap) and pacing.every_loop_waits(joined.network)

  mirror.pacing_agrees(joined)
  lives.routes_stay_within(joined.sequences, cap)
  prove every route: [Int] {
    if joined.network.is_route(route) and joined.network.hours_on(route) < 7 * 24 {
      joined.network.emails_on(route) <= cap
    }
  } by {
    mirror.moves_agree(joined, route, mirror.spots_at(joined, route))
    mirror.counts_agree(joined, route, mirror.spots_at(joined, route))
  }
}

// For a new cap, which can't cause any other kind of problem.
pub fn run_week_only(joined: Journeys, cap: Int) -> List<Warning> {
  claim if succeeds {
    every warning in result { warning.is_true_of(joined.sequences, cap) }
  }

  claim if succeeds {
    any most: Int? { counts_week(most, result, joined.sequences, cap, true) }
  }

  var search = Search.new(joined, cap, Page {})
  _ = search.count_week()
  search.found
}

// For a refused resume. It has the first warning that `run` comes to, if that blocks a launch and
// can be shown.
pub fn first_blocker(joined: Journeys, cap: Int) -> List<Warning> {
  claim every warning in result { warning.is_true_of(joined.sequences, cap) }

  var search = Search.new(joined, cap, Page { steps: 0 })
  {
    _ = search.count_week()
    search.report_unsubscribe_leaks(unsubscribes.leaks(joined.network))
    if search.found.is_empty() { _ = search.report_stragglers([]) }
  } catch TooTangled(_) {}

  search.found
}

type Search {
  joined: read Journeys,
  cap: Int,
  page: Page,
  links: Graph,
  is_after: List<Bool>,  // whether the first sequence can lead to each node, or has it
  lead_ins: LeadIns,
  overlaps: Overlaps,
  found: List<Warning> = [],
  steps_shown: Int = 0,
  suspects: Int = 0,  // how many places that may have a problem it has come to
  next: Int? = none,
}
  claim every warning in @found { warning.is_true_of(@joined.sequences, @cap) }
  claim if blocks(@found) { not routes.are_safe(@joined.sequences, @cap) }
  claim @overlaps.are_true_of(@joined)
  claim @suspects >= 0 and (@next is none or not @found.is_empty())
  claim every method {
    identical(@joined, old @joined)
      and @cap == old @cap
      and @page == old @page
      and (old @found).is_prefix_of(@found)
  }

fn Search.new(joined: Journeys, cap: Int, page: Page) -> Search {
  links = joined.network.graph()
  is_after = links.descendants(joined.only_beginning())
  Search {
    joined,
    cap,
    page,
    lead_ins: LeadIns.new(joined, links),
    links,
    is_after,
    overlaps: overlaps.find(joined),
  }
}

// Moves on to the next place that may have a problem, and returns whether it belongs to this page.
// Pages go by these and not by warnings, so that a late one needn't repeat the earlier searches.
fn Search.next_suspect(edit self) -> Bool {
  claim @found == old @found
  claim if @page.from == 0 and @found.is_empty() { result }

  @suspects += 1
  @suspects > @page.from and @next is none
}

// Adds a warning about the latest suspect, or else leaves it to begin the next page. `found` is
// none if its example is too long to show.
fn Search.report(edit self, problem: Problem, found: Example?) {
  proved require if problem.blocks_launch { not routes.are_safe(@joined.sequences, @cap) }
  claim if fails { problem.blocks_launch or found is none }
  claim if succeeds and (old @found).is_empty() {
    @found.first() is some(warning)
      and warning.problem == problem
      and warning.blocks_launch == problem.blocks_launch
  }

  example = found else return @give_up(problem)
  if @makes_room(example.story.events.size) {
    @found.push(warnings.tell(@joined, problem, example, @cap))
  }
}

// The latest suspect is too long to show, which fails its page. If this page has a flood, it ends
// here instead, so that whether a flood is shown depends on nothing else.
fn Search.give_up(edit self, problem: Problem) {
  claim if succeeds { not (old @found).is_empty() }

  if @found.first()?.problem != :over_cap { fail TooTangled { problem } }
  @next = @suspects - 1
}

// Returns false, and ends the page before the latest suspect, if these steps don't fit on it.
fn Search.makes_room(edit self, steps: Int) -> Bool {
  claim @found == old @found and if @found.is_empty() { result }

  @steps_shown += steps
  if @steps_shown <= @page.steps or @found.is_empty() { return true }
  @next = @suspects - 1
  false
}

// Reports the busiest week if it's over the cap, or else the loops and overlaps that keep it from
// being counted.
fn Search.count_week(edit self) -> Int? {
  proved require @found.is_empty()
  claim if fails { not routes.are_safe(@joined.sequences, @cap) }
  claim if succeeds {
    counts_week(result, @found, @joined.sequences, @cap, @page.from == 0)
  }

  claim if succeeds and @page.from == 0 {
    if result is some(most) and most <= @cap { @found.is_empty() } else { blocks(@found) }
  }

  proof mirror.pacing_agrees(@joined)
  paced = pacing.find(@joined.network) else {
    @report_loops_without_wait()
    @report_long_overlaps()
    return none
  }

  if @overlaps.longest > overlaps.max_hours {
    @report_long_overlaps()
    return none
  }

  // A week with more emails than this is both over the cap and too long to show.
  limit = max(@cap, max_steps_shown)
  busiest = floods.busiest_week(@joined, paced, @overlaps.longest, limit) else fail TooTangled {}
  if busiest.emails > @cap and @next_suspect() {
    @report(:over_cap, busiest.example(@lead_ins, max_steps_shown))
  }

  busiest.emails
}

// The gate refuses these wherever they are, so they're shown even if the draft can't lead to them.
fn Search.report_loops_without_wait(edit self) {
  proved require @found.is_empty()
  claim if @page.from == 0 { blocks(@found) }

  laps = Laps.new(@joined, pacing.instant_moves(@joined.network), _ => true)
  if laps.starts.is_empty() { panic("this is only called once such a loop has been found") }
  for done, start in laps.starts {
    invariant if @page.from == 0 {
      if done == 0 { @found.is_empty() } else { blocks(@found) }
    }

    if @next_suspect() {
      @report(:loop_without_wait, @lead_ins.example_along(laps.from(start)))
    }
  }
}

fn Search.report_long_overlaps(edit self) {
  claim if fails { not routes.are_safe(@joined.sequences, @cap) }
  claim if succeeds and @page.from == 0 and (old @found).is_empty() {
    blocks(@found) or lives.overlaps_end_within(@joined.sequences, 90 * 24)
  }

  if @overlaps.long_starts.is_empty() { return }

  ways = LongWays.new(@joined.network, max_steps_shown)
  for done, start in copy @overlaps.long_starts {
    invariant if @page.from == 0 and (old @found).is_empty() {
      if done == 0 { @found.is_empty() } else { blocks(@found) }
    }

    if @next_suspect() {
      @report(:long_overlap, ways.example(@lead_ins.to(start), start))
    }
  }
}

fn Search.report_unsubscribe_leaks(edit self, leaks: [Int]) {
  claim if @page.from == 0 and (old @found).is_empty() {
    if leaks.is_empty() { @found.is_empty() } else { blocks(@found) }
  }

  net = @joined.network
  for leak in leaks {
    if not @next_suspect() { continue }
    route = @links.shortest_path(leak, at => net.nodes[at].kind is :email)
      else panic("a leak leads to an email")
    @report(:email_after_unsubscribe, @lead_ins.example_along(route))
  }
}

// Reports the arms that only leak to another strand, and not the `own_path` ones that have been
// reported. Returns whether it found that some life has a leak.
fn Search.report_stragglers(edit self, own_path: [Int]) -> Bool {
  claim if fails or result { not routes.are_safe(@joined.sequences, @cap) }
  claim if succeeds
      and not result
      and @joined.network.has_starts()
      and pacing.every_loop_waits(@joined.network)
      and lives.overlaps_end_within(@joined.sequences, 90 * 24) {
    not lives.have_leak(@joined.sequences)
  }

  claim if succeeds
      and result
      and @page.from == 0
      and (old @found).is_empty()
      and own_path.is_empty() {
    blocks(@found)
  }

  (net, overlap) = (@joined.network, @overlaps.longest)
  if not net.has_starts() or overlap > overlaps.max_hours { return false }
  paced = pacing.find(net) else return false

  stragglers = Stragglers.new(@joined, paced, overlap)
  (leaks, reported) = (stragglers.leaks, Set.of(own_path))
  for done, arm in leaks {
    invariant if @page.from == 0 and (old @found).is_empty() and own_path.is_empty() {
      if done == 0 { @found.is_empty() } else { blocks(@found) }
    }

    if not reported.has(arm) and @next_suspect() {
      @report(:email_after_unsubscribe, stragglers.example(arm, max_steps_shown))
    }
  }

  not leaks.is_empty()
}

// A loop counts even if it has a way out, since a prospect may never take it.
fn Search.report_endless_loops(edit self) {
  nodes = @joined.network.nodes
  feeders = Set.of(loops.feeders(@joined, @links).map(it => it.start))
  laps = Laps.new(@joined, @links, at => @is_after[at] or feeders.has(at))
  for start in laps.starts {
    if not @next_suspect() { continue }
    lap = laps.from(start)
    if lap.any(at => nodes[at].hours() > 0) { @report(:endless_loop, @lead_ins.example_along(lap)) }
  }
}

fn Search.report_repeated_offers(edit self) {
  claim succeeds

  finder = offers.Finder.new(@joined)
  for emails in offers.emails_by_offer(@joined) {
    if not @next_suspect() { continue }
    repeat = finder.repeat(emails) else continue
    match repeat {
      :along(route) => @report(:repeated_offer, @lead_ins.example_along(route))
      :beside(fork) =>
        @report(:repeated_offer, offers.example(@joined.network, @lead_ins.to(fork.start), fork))
    }
  }
}
