import random
import ./build { arm, branch, burst, email, handoff, hub, newsletter, sequence }
import ./draw { names, pick, random_sequence, random_starter }
import ./model { Spot, World, spots_shown }
import ./prospects
import ./safety
import ./warnings { Problem }

test "a review covers only the sequences that share a journey with the draft" {
  fork = branch("b", [arm(:opened, "x"), arm(:otherwise, "y")])
  draft = sequence("draft", [fork, handoff("x", "after"), handoff("y", "absent")])
  (after, stranger) = (sequence("after", burst(2)), sequence("stranger", burst(4)))

  report = of([draft, after, stranger], 5).report.value
  expect report.can_launch and report.most_in_a_week == 2
  expect report.connected == [Connected { name: "after", version: 1 }]
  expect report.dormant_handoffs == ["absent"]
  expect of([draft, after, stranger], 5).stamp == of([draft, after], 5).stamp
}

test "the stamp changes with the draft's steps, the cap and the journey" {
  draft = sequence("draft", [email("e", "go"), handoff("go", "after")])
  reworded = sequence("draft", [email("f", "go"), handoff("go", "after")])
  stamps = [
    of([draft], 5).stamp,
    of([reworded], 5).stamp,
    of([draft], 6).stamp,
    of([draft, sequence("after", burst(1))], 5).stamp,
    of([draft, sequence("after", [email("another")])], 5).stamp,
  ]
  expect Set.of(stamps).size == 5
}

test "the stamp changes when a handoff that the review calls dormant stops being so" {
  (draft, before) = (sequence("draft", burst(1)), sequence("before", hub(["draft", "aside"])))
  expect stamp_of([draft, before], 5) != stamp_of([draft, before, sequence("aside", burst(1))], 5)
}

// Follows `next` to the last page, and returns its stamp and one report with all of the warnings.
fn read_all(proposed: [Sequence], cap: Int, page_steps: Int) -> (Text, Report) {
  var page = of(proposed, cap, none, page_steps), whole = copy page.report.value
  while page.next is some(next) {
    expect page.stamp is none
    page = of(proposed, cap, copy next, page_steps)
    warnings = page.report.value.warnings
    expect not warnings.is_empty() and page.report.value == Report { ..copy whole, warnings }
    expect warnings.size == 1 or warnings.sum(size_of) <= page_steps
    whole.warnings.extend(warnings)
  }

  (page.stamp else panic("the last page has the stamp"), whole)
}

fn size_of(warning: Warning) -> Int { warning.lead_in.size + spots_shown(warning).size }

test "a draft that leads to four year-long newsletters gets a review, which shows what blocks it" {
  newsletters = names.map(name => newsletter(name))
  proposed = [sequence("welcome", hub(names))] + newsletters
  (_, whole) = read_all(proposed, 5, pages.max_steps_shown)
  expect whole.can_launch and whole.warnings.size == 4 + 4 * 52

  report = of(proposed, 0).report.value
  expect not report.can_launch and report.warnings[0].problem == :over_cap
}

// ## Against the model

// Tries a run of launches, as the server would, and returns the problems that came up.
fn launch_at_random(seed: u64) -> Set<Problem> {
  var rng = random.new(seed), live = List<Sequence>(), seen = Set<Problem>()
  cap = 1 + rng.below(8)
  for _ in 0..12 {
    name = pick(edit rng, names)
    proposed = [random_sequence(edit rng, name)] + live.filter(other => other.name != name)
    report = of(proposed, cap).report.value
    expect_as_in_model(report, World { sequences: proposed }, cap)
    expect read_all(proposed, cap, rng.below(30)) == (stamp_of(proposed, cap), report)
    expect (safety.clear(proposed, cap) is not none) == report.can_launch
    seen.extend(report.warnings.map(warning => warning.problem))
    if report.can_launch { live = proposed }

    // Stopping a sequence is never checked, so it mustn't be able to do harm.
    if rng.below(8) == 0 {
      live.retain(other => other.name != name)
      expect World { sequences: live }.is_safe(cap)
    }
  }

  seen
}

// What one path at a time can show, which is the same with or without starts.
fn expect_paths_as_in_model(report: Report, world: World, cap: Int) {
  for warning in report.warnings { world.replay(warning, cap) }

  expect report.warnings.any(it => it.problem == :loop_without_wait)
    == world.has_loop_without_wait()

  repeats = report.warnings.filter(warning => warning.problem == :repeated_offer)
  offers = repeats.filter_map(warning => warning.days[0].steps[0].place.value.offer)
  expect offers.sorted() == world.repeated_offers().keys().sorted()

  expect_laps(routes_of(report, [:loop_without_wait]), world, may_wait: false)
  expect_laps(routes_of(report, [:loop_without_wait, :endless_loop]), world, may_wait: true)

  covered = [world.sequences[0]] + world.connected()
  expect report.connected
    == world.connected().map(other => Connected { name: other.name, version: other.version })
  expect report.dormant_handoffs.sorted() == world.missing_targets(covered).keys().sorted()
}

fn expect_as_in_model(report: Report, world: World, cap: Int) {
  expect_paths_as_in_model(report, world, cap)
  expect report.can_launch == world.is_safe(cap)
  expect first_steps(report, :email_after_unsubscribe) == in_order(world.leaks())

  covered = [world.sequences[0]] + world.connected()
  floods = report.warnings.filter(warning => warning.problem == :over_cap)
  if world.has_loop_without_wait() {
    expect report.most_in_a_week is none and floods.is_empty()
    return
  }

  most = world.most_in_a_week()
  expect floods.map(warning => warning.emails) == if most > cap { [most] } else { List<Int>() }
  expect report.most_in_a_week == World { sequences: covered }.most_in_a_week()
}

fn routes_of(report: Report, problems: [Problem]) -> List<List<Spot>> {
  report.warnings.filter(warning => problems.has(warning.problem)).map(spots_shown)
}

fn first_steps(report: Report, problem: Problem) -> List<Text> {
  in_order(routes_of(report, [problem]).map(route => route[0]))
}

fn in_order(spots: [Spot]) -> List<Text> { spots.map(it => "{it.sequence}.{it.step}").sorted() }

// Every tangle of loops is shown, with each of its handoffs and starts. So is each start that
// begins the draft on every lap, and no other loop is.
fn expect_laps(laps: [List<Spot>], world: World, may_wait: Bool) {
  (shown, tangles) = (Set.of(laps.flat_map(lap => lap)), world.tangles(may_wait))
  for tangle in tangles {
    expect tangle.any(spot => shown.has(spot))
    expect tangle.all(spot => shown.has(spot) or not world.is_handoff_or_start(spot))
  }

  feeders = if may_wait { world.feeders() } else { List<Spot>() }
  expect feeders.all(spot => shown.has(spot))
  for lap in laps {
    expect lap.any(spot => feeders.has(spot))
      or lap.all(spot => tangles.any(tangle => tangle.has(spot)))
  }
}

test "reviews agree with the model, and every problem of one path comes up" {
  set_time_limit(120s)
  var seen = Set<Problem>()
  for seed in 0..200 { seen.add_all(launch_at_random(u64(seed))) }
  expect seen == Set.of(Problem.all.filter(problem => problem != :long_overlap))
}

test "reviews agree with the model for any seed" (seed: u64) { _ = launch_at_random(seed) }

// ## With starts, against a prospect's every life

// Tries a run of launches, and counts the kinds of answer that came up.
fn launch_starters_at_random(seed: u64, edit seen: Map<Text, Int>) {
  var rng = random.new(seed), live = List<Sequence>()
  cap = 2 + rng.below(6)
  for _ in 0..12 {
    name = pick(edit rng, names)
    proposed = [random_starter(edit rng, name)] + live.filter(other => other.name != name)
    cleared = safety.clear(proposed, cap)
    (_, report) = read_all(proposed, cap, rng.below(100)) catch pages.TooTangled(_) {
      expect cleared is none
      most = prospects.most_in_a_week(World { sequences: proposed })
      expect most is not some(emails) or emails > cap
      continue
    }

    expect (cleared is not none) == report.can_launch
    expect report.can_launch == report.warnings.all(warning => not warning.blocks_launch)
    expect first_blocker(proposed, cap)
      == report.warnings.first_items(1).filter(it => it.blocks_launch)
    seen.increment(expect_strands_as_in_model(report, World { sequences: proposed }, cap))
    for warning in report.warnings.filter(is_side_by_side) { seen.increment(warning.problem.name) }
    if report.can_launch { live = proposed }

    // Stopping a sequence is never checked, so it mustn't be able to do harm.
    if rng.below(8) == 0 {
      live.retain(other => other.name != name)
      expect safety.clear(live, cap) is not none
    }
  }
}

// Whether a strand goes on after it has started another that's shown.
fn is_side_by_side(warning: Warning) -> Bool {
  places = warning.lead_in + warning.days.flat_map(day => day.steps.map(visit => visit.place.value))
  List.filled_by(places.size, i => i).any(i => {
    places[i].starts is not none and places[i + 1..].any(later => later.strand == places[i].strand)
  })
}

// Returns how far the model got.
fn expect_strands_as_in_model(report: Report, world: World, cap: Int) -> Str {
  from constants

  expect_paths_as_in_model(report, world, cap)
  expect first_steps(report, :long_overlap) == in_order(world.long_overlaps())

  leaks = first_steps(report, :email_after_unsubscribe)
  floods = report.warnings.filter(warning => warning.problem == :over_cap)
  if world.has_loop_without_wait() or not world.long_overlaps().is_empty() {
    expect report.most_in_a_week is none and floods.is_empty() and leaks == in_order(world.leaks())
    return "uncounted"
  }

  between = prospects.leaks_between_strands(world) else return "gave up"
  expect leaks == in_order(world.leaks() + between)

  most = prospects.most_in_a_week(world) else return "gave up"
  expect floods.map(warning => warning.emails) == if most > cap { [most] } else { List<Int>() }

  covered = World { sequences: [world.sequences[0]] + world.connected() }
  expect report.most_in_a_week == (prospects.most_in_a_week(covered) else return "gave up")
  "counted"
}

test "reviews with starts agree with the model, and every problem between strands comes up" {
  set_time_limit(5m)
  var seen = Map<Text, Int>()
  for seed in 0..200 { launch_starters_at_random(u64(seed), edit seen) }

  for kind in ["over_cap", "long_overlap", "email_after_unsubscribe", "repeated_offer"] {
    expect (seen.get(kind) else 0) >= 20
  }

  expect (seen.get("gave up") else 0) * 50 < (seen.get("counted") else 0)
}

test "reviews with starts agree with the model for any seed" (seed: u64) {
  set_time_limit(5m)
  var seen = Map<Text, Int>()
  launch_starters_at_random(seed, edit seen)
}
