// Looks for the problems on the routes through the first sequence, and finds an example of each.
import graph { Graph }
import ./journeys { Journeys }
import ./mirror
import ./offers
import ./pacing
import ./routes { Sequence }
import ./safety
import ./unsubscribes
import ./warnings { Finding, Problem, Warning }
import ./week

// `most_in_a_week` is none if a loop has no wait, since a week may then have no limit.
pub data Audit { most_in_a_week: Int?, warnings: List<Warning> }

pub spec fn blocks(found: [Warning]) -> Bool {
  any warning in found { warning.blocks_launch }
}

// The count is exact, and if it's over the cap then a warning shows that many emails.
pub spec fn counts_week(
  most_in_a_week: Int?,
  found: [Warning],
  sequences: [Sequence],
  cap: Int,
) -> Bool {
  most = most_in_a_week else return routes.have_instant_loop(sequences)
  not routes.have_instant_loop(sequences)
    and routes.is_most_in_a_week(sequences, most)
    and (most <= cap
      or any warning in found { warning.problem == :over_cap and warning.emails == most })
}

// A route can pass every step 168 times in a week, so this keeps a reply to a size that can be
// sent.
pub const max_steps_shown = 50_000
pub data TooTangled {}

pub fn run(joined: Journeys, cap: Int) -> Audit {
  claim if routes.are_safe(joined.sequences, cap) { succeeds }
  claim if succeeds {
    every warning in result.warnings { warning.is_true_of(joined.sequences, cap) }
  }

  claim if succeeds {
    counts_week(result.most_in_a_week, result.warnings, joined.sequences, cap)
  }

  claim if succeeds {
    blocks(result.warnings) == not routes.are_safe(joined.sequences, cap)
  }

  var search = Search.new(joined, cap)
  most_in_a_week = search.count_week()
  search.report_unsubscribe_leaks()
  search.report_endless_loops()
  search.report_repeated_offers()
  proof safety.network_decides(joined, cap)
  prove every warning in search.found {
    if warning.blocks_launch { not routes.are_safe(joined.sequences, cap) }
  } by {
    warnings.blocks_for_a_reason(warning, joined.sequences, cap)
  }

  Audit { most_in_a_week, warnings: search.found }
}

// For a new cap, which can't cause any other kind of problem.
pub fn run_week_only(joined: Journeys, cap: Int) -> Audit {
  claim if succeeds {
    every warning in result.warnings { warning.is_true_of(joined.sequences, cap) }
  }

  claim if succeeds {
    counts_week(result.most_in_a_week, result.warnings, joined.sequences, cap)
  }

  var search = Search.new(joined, cap)
  most_in_a_week = search.count_week()
  Audit { most_in_a_week, warnings: search.found }
}

type Search {
  joined: read Journeys,
  cap: Int,
  links: Graph,
  is_after: List<Bool>,   // whether the first sequence can lead to each node, or has it
  came_from: List<Int?>,  // each node's predecessor on a shortest way from node 0
  found: List<Warning> = [],
  steps_shown: Int = 0,
}
  claim every warning in @found { warning.is_true_of(@joined.sequences, @cap) }
  claim every method {
    identical(@joined, old @joined) and @cap == old @cap and (old @found).is_prefix_of(@found)
  }

fn Search.new(joined: Journeys, cap: Int) -> Search {
  links = joined.network.graph()
  is_after = links.descendants(joined.only_start())
  Search { joined, cap, came_from: shortest_ways(links), links, is_after }
}

// One search serves all the lead-ins, of which there may be thousands.
fn shortest_ways(links: Graph) -> List<Int?> {
  var came_from = List<Int?>.filled(links.node_count, none)

  // allow(slow-guard): it checks one start.
  for from in links.reachable([0]) {
    for to in links.successors(from) {
      if to != 0 and came_from[to] is none { came_from[to] = Int(from) }
    }
  }

  came_from
}

fn Search.report(edit self, problem: Problem, route: [Int]) {
  proved require if problem == :over_cap {
    @joined.network.hours_on(route) < 7 * 24 and @joined.network.emails_on(route) > @cap
  }

  claim if succeeds {
    @found.last() is some(warning)
      and warning.problem == problem
      and warning.blocks_launch == problem.blocks_launch
      and warning.emails == @joined.network.emails_on(route)
  }

  lead_in = @lead_in_to(route[0])
  @steps_shown += lead_in.size + route.size
  if @steps_shown > max_steps_shown { fail TooTangled {} }
  @found.push(warnings.tell(@joined, Finding { problem, lead_in, route: copy route }, @cap))
}

// The shortest way there from the start of the first sequence, or else from the start of its own.
fn Search.lead_in_to(self, goal: Int) -> List<Int> {
  if @is_after[goal] {
    var way_back = List<Int>(), at = goal
    while @came_from[at] is some(previous) {
      way_back.push(previous)
      at = previous
    }

    return way_back.reversed()
  }

  start = @joined.start_of(@joined.spots[goal].sequence.name)
  if start == goal { return [] }
  without_last(
    @links.shortest_path(start, at => at == goal) else panic("every step can be reached")
  )
}

fn without_last(path: [Int]) -> List<Int> { copy path[..path.size - 1] }

// Reports the busiest week if it's over the cap, or else the loops that keep it from being counted.
fn Search.count_week(edit self) -> Int? {
  claim if succeeds { counts_week(result, @found, @joined.sequences, @cap) }
  claim if succeeds and not blocks(@found) {
    pacing.every_loop_waits(@joined.network) and week.stays_within(@joined.network, @cap)
  }

  proof mirror.pacing_agrees(@joined)
  paced = pacing.find(@joined.network) else {
    @report_loops_without_wait()
    return none
  }

  busiest = week.busiest(@joined.network, paced)
  proof mirror.busiest_agrees(@joined, busiest)
  if busiest.emails > @cap { @report(:over_cap, busiest.route) }
  busiest.emails
}

fn Search.report_unsubscribe_leaks(edit self) {
  claim if succeeds and not blocks(@found) { unsubscribes.are_final(@joined.network) }

  net = @joined.network
  for leak in unsubscribes.leaks(net) {
    route = @links.shortest_path(leak, at => net.nodes[at].kind is :email)
      else panic("a leak leads to an email")
    @report(:email_after_unsubscribe, route)
  }
}

fn Search.report_repeated_offers(edit self) {
  finder = offers.Finder.new(@joined)
  for emails in offers.emails_by_offer(@joined) {
    if finder.repeat(emails) is some(route) { @report(:repeated_offer, route) }
  }
}

// The gate refuses these wherever they are, so they're shown even if the draft can't lead to them.
fn Search.report_loops_without_wait(edit self) {
  claim if succeeds { blocks(@found) }

  laps = @laps(pacing.instant_moves(@joined.network), _ => true)
  if laps.is_empty() { panic("this is only called once such a loop has been found") }
  for done, lap in laps {
    invariant done == 0 or blocks(@found)

    @report(:loop_without_wait, lap)
  }
}

// A loop counts even if it has a way out, since a prospect may never take it.
fn Search.report_endless_loops(edit self) {
  nodes = @joined.network.nodes
  for lap in @laps(@links, at => @is_after[at]) {
    if lap.any(at => nodes[at].hours() > 0) { @report(:endless_loop, lap) }
  }
}

// Loops that share steps can be combined in countless ways, so this returns enough laps to show
// each handoff that's on a loop, and one for each other tangle of loops. A lap's last node leads
// back to its first.
fn Search.laps(self, moves: Graph, is_wanted: fn(Int) -> Bool) -> List<List<Int>> {
  tangles = moves.cycles()
  inner = moves.filter_edges((from, edge) => tangles[from] == tangles[edge.target])
  var looping = List<Int>()
  for at, tangle in tangles {
    if tangle is not none and is_wanted(at) { looping.push(at) }
  }

  looping.sort_by(at => @joined.spots[at].step is not :handoff(_))

  var laps = List<List<Int>>(), shown = Set<Int>(), tangles_shown = Set<Int?>(), size = 0
  for start in looping {
    is_handoff = @joined.spots[start].step is :handoff(_)
    if shown.has(start) or (not is_handoff and tangles_shown.has(tangles[start])) { continue }

    lap = without_last(inner.shortest_path(start, at => at == start) else panic("it's on a cycle"))
    size += lap.size
    if size > max_steps_shown { fail TooTangled {} }
    shown.extend(lap)
    tangles_shown.add(tangles[start])
    laps.push(lap)
  }

  laps
}
