import random
import ./build { branch, burst, either, pause, sequence, start, written }
import ./draw { random_sequences }
import ./model { World }
import ./overlaps
import ./routes { Sequence }
import ./warnings

// The lowest limit on steps under which the busiest week is shown, or none if there's no such week.
fn fewest_steps(sequences: [Sequence]) -> Int? {
  joined = journeys.join(sequences)
  (net, overlap) = (joined.network, overlaps.find(joined).longest)
  if overlap > overlaps.max_hours { return none }
  paced = try pacing.find(net)
  pileup = try pileups.busiest(joined, paced, overlap, 100)
  if pileup.emails == 0 { return none }

  lead_ins = LeadIns.new(joined, net.graph())
  var limit = 50_000
  while (Tracer { joined, pacing: paced, pileup, max_steps: limit }).example(lead_ins)
      is some(example) {
    warning = warnings.tell(joined, :over_cap, example, 0)
    World { sequences: copy sequences }.replay(warning, 0)
    expect warning.emails == pileup.emails

    in_days = warning.days.sum(day => day.steps.size)
    steps = if example.story.passes_start(net) { warning.lead_in.size + in_days } else { in_days }
    expect steps <= limit
    limit = steps - 1
  }

  expect limit < 50_000
  limit + 1
}

test "a later week is shown if it's as busy, and takes fewer steps" {
  expect fewest_steps([
    sequence("a", written("email, wait 1, wait 1, email, wait 168, email, email")),
  ]) == 2
}

test "a lead-in doesn't count if some way to the week passes no start" {
  (one, other) = each(("s", "w"), ("w", "s"))
  starting = [start("s", "absent", "e1")] + burst(2)
  expect fewest_steps([sequence("a", starting)]) == 3
  expect fewest_steps([sequence("a", [either("b", one, other), pause("w", 0, "e1")] + starting)])
    == 2
}

// The same sequence, with its arms and all but its first step listed in another order.
fn shuffled(edit rng: random.Rng, original: Sequence) -> Sequence {
  var listed = original.steps.map(step => {
    :branch(fork) = step else return copy step
    var arms = copy fork.arms[..]
    rng.shuffle(edit arms)
    branch(fork.id, arms)
  })

  rng.shuffle(edit listed[1..])
  sequence(original.name, listed)
}

test "a week that's shown under some limit is shown under it in every order" (seed: u64) {
  set_time_limit(120s)
  var rng = random.new(seed)
  for _ in 0..10 {
    sequences = random_sequences(edit rng)
    fewest = fewest_steps(sequences) else continue
    for _ in 0..3 {
      expect fewest_steps(sequences.map(it => shuffled(edit rng, it))) == fewest
    }
  }
}
