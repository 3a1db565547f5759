import random
import ./build { arm, branch, burst, either, email, pause, sequence, start, written }
import ./draw { random_sequences }
import ./journeys
import ./model { World }
import ./overlaps
import ./routes { Sequence }
import ./warnings

fn most_of_all(sequences: [Sequence], limit: Int = 1_000) -> Int? {
  joined = journeys.join(sequences)
  paced = pacing.find(joined.network) else panic("these loops all wait")
  busiest(joined, paced, overlaps.find(joined).longest, limit)?.emails
}

fn most_with(draft: Str, other: Str) -> Int? {
  most_of_all([sequence("draft", written(draft)), sequence("other", written(other))])
}

test most_with {
  "start other, email", "email"                                   => 2
  "start other, start other", "email, email"                      => 4
  "start other, wait 167, email", "email"                         => 2
  "start other, wait 168, email", "email"                         => 1
  "start other, email", "wait 167, email"                         => 2
  "start other, email", "wait 168, email"                         => 1
  "start other, wait 2160, email", "wait 2327, email"             => 2
  "start other, wait 2160, email", "wait 2328, email"             => 1
  "wait 87600, start other, wait 2160, email", "wait 2160, email" => 2
  "start other, wait 5000, email, email", "wait 2160, email"      => 2
  "start other, wait 1, again", "wait 2160, email"                => 168
  "start other, wait 24, again", "email, wait 1000, email"        => 14
  "start absent, email", "wait 1"                                 => 1
}

test "two runs of one sequence take their arms independently" {
  fork = branch("b", [arm(:opened, "e1"), arm(:otherwise, "w")])
  either = sequence("either", [fork, pause("w", 500, "e1")] + burst(2))
  expect most_of_all([sequence("a", written("start either, wait 500, start either")), either]) == 4
}

// One email, which is started `1 << doublings` times.
fn doubled(doublings: Int) -> List<Sequence> {
  List.filled_by(doublings, n => sequence("s{n}", written("start s{n + 1}, start s{n + 1}")))
    + [sequence("s{doublings}", written("email"))]
}

test "a count is exact up to the largest cap, and none past its limit" {
  for doublings in [15, 16, 17, 62] {
    expect most_of_all(doubled(doublings), 1 << doublings) == 1 << doublings
    expect most_of_all(doubled(doublings), (1 << doublings) - 1) is none
  }

  expect most_of_all(doubled(63), Int.max_value()) is none
}

// ## Showing the week

// The lowest limit on steps under which the busiest week is shown, or none if there's no such week.
fn fewest_steps(sequences: [Sequence]) -> Int? {
  joined = journeys.join(sequences)
  (net, overlap) = (joined.network, overlaps.find(joined).longest)
  if overlap > overlaps.max_hours { return none }
  paced = try pacing.find(net)
  pileup = try busiest(joined, paced, overlap, 100)
  if pileup.emails == 0 { return none }

  var limit = 50_000
  while pileup.example(joined, paced, limit) is some(example) {
    warning = warnings.tell(joined, :over_cap, example, 0)
    World { sequences: copy sequences }.replay(warning, 0)
    expect warning.emails == pileup.emails

    in_days = warning.days.sum(day => day.steps.size)
    steps = if example.story.passes_start(net) { warning.lead_in.size + in_days } else { in_days }
    expect steps <= limit
    limit = steps - 1
  }

  expect limit < 50_000
  limit + 1
}

test "a later week is shown if it's as busy, and takes fewer steps" {
  expect fewest_steps([
    sequence("a", written("email, wait 1, wait 1, email, wait 168, email, email")),
  ]) == 2
}

test "a lead-in doesn't count if some way to the week passes no start" {
  (one, other) = each(("s", "w"), ("w", "s"))
  starting = [start("s", "absent", "e1")] + burst(2)
  expect fewest_steps([sequence("a", starting)]) == 3
  expect fewest_steps([sequence("a", [either("b", one, other), pause("w", 0, "e1")] + starting)])
    == 2
}

// The same sequence, with its arms and all but its first step listed in another order.
fn shuffled(edit rng: random.Rng, original: Sequence) -> Sequence {
  var listed = original.steps.map(step => {
    :branch(fork) = step else return copy step
    var arms = copy fork.arms[..]
    rng.shuffle(edit arms)
    branch(fork.id, arms)
  })

  rng.shuffle(edit listed[1..])
  sequence(original.name, listed)
}

test "a week that's shown under some limit is shown under it in every order" (seed: u64) {
  set_time_limit(120s)
  var rng = random.new(seed)
  for _ in 0..10 {
    sequences = random_sequences(edit rng)
    fewest = fewest_steps(sequences) else continue
    for _ in 0..3 {
      expect fewest_steps(sequences.map(it => shuffled(edit rng, it))) == fewest
    }
  }
}
