import ./build { arm, branch, burst, pause, sequence, written }
import ./journeys
import ./steps { Step }

// The longest overlap in `draft`, which may start `other`.
fn length_of(draft: Str, other: Str) -> Int {
  sequences = [sequence("draft", written(draft)), sequence("other", written(other))]
  find(journeys.join(sequences)).longest
}

test length_of {
  "start other, wait 48", "wait 24, wait 1, email"       => 25
  "start other, wait 2160, email", "wait 168, again"     => 2_160
  "start other, wait 2160, wait 1", "wait 168, again"    => 2_161
  "start other, wait 2000, handoff other", "wait 87600"  => 2_161
  "start other, wait 2000, start other", "wait 2000, start absent, wait 161" => 2_161
  "start other, wait 1, again", "email, wait 100, email" => 100
  "start other, wait 1, again", "wait 7, start draft"    => 2_161
  "start other, wait 9000", "email, again"               => 0
  "start other", "wait 9000"                             => 0
  "start absent, wait 9000", "wait 9000"                 => 0
  "wait 9000, start other, wait 9000", "wait 9000"       => 2_161
  "wait 9000, start other, wait 9", "wait 9000"          => 9
}

fn steps_to_show(other: [Step]) -> Int? {
  sequences = [sequence("draft", written("start other, wait 2161")), sequence("other", other)]
  LongWays.new(journeys.join(sequences).network, 50_000).example([], 0)?.story.events.size
}

test "a long side is shown in the fewest steps, or not at all if it needs too many" {
  hourly = burst(30, pause("w", 1, "e1"))
  expect steps_to_show(hourly) is none

  fork = branch("b", [arm(:opened, "e1"), arm(:otherwise, "long")])
  expect steps_to_show([fork, pause("long", 1_000, "b")] + hourly) == 2 + 3 * 3
}
