import ./build { arm, branch, burst, pause, sequence, written }
import ./journeys
import ./overlaps
import ./routes { Sequence }

fn most_of_all(sequences: [Sequence], limit: Int = 1_000) -> Int? {
  joined = journeys.join(sequences)
  paced = pacing.find(joined.network) else panic("these loops all wait")
  busiest(joined, paced, overlaps.find(joined).longest, limit)?.emails
}

fn most_with(draft: Str, other: Str) -> Int? {
  most_of_all([sequence("draft", written(draft)), sequence("other", written(other))])
}

test most_with {
  "start other, email", "email"                                   => 2
  "start other, start other", "email, email"                      => 4
  "start other, wait 167, email", "email"                         => 2
  "start other, wait 168, email", "email"                         => 1
  "start other, email", "wait 167, email"                         => 2
  "start other, email", "wait 168, email"                         => 1
  "start other, wait 2160, email", "wait 2327, email"             => 2
  "start other, wait 2160, email", "wait 2328, email"             => 1
  "wait 87600, start other, wait 2160, email", "wait 2160, email" => 2
  "start other, wait 5000, email, email", "wait 2160, email"      => 2
  "start other, wait 1, again", "wait 2160, email"                => 168
  "start other, wait 24, again", "email, wait 1000, email"        => 14
  "start absent, email", "wait 1"                                 => 1
}

test "two runs of one sequence take their arms independently" {
  fork = branch("b", [arm(:opened, "e1"), arm(:otherwise, "w")])
  either = sequence("either", [fork, pause("w", 500, "e1")] + burst(2))
  expect most_of_all([sequence("a", written("start either, wait 500, start either")), either]) == 4
}

// One email, which is started `1 << doublings` times.
fn doubled(doublings: Int) -> List<Sequence> {
  List.filled_by(doublings, n => sequence("s{n}", written("start s{n + 1}, start s{n + 1}")))
    + [sequence("s{doublings}", written("email"))]
}

test "a count is exact up to the largest cap, and none past its limit" {
  for doublings in [15, 16, 17, 62] {
    expect most_of_all(doubled(doublings), 1 << doublings) == 1 << doublings
    expect most_of_all(doubled(doublings), (1 << doublings) - 1) is none
  }

  expect most_of_all(doubled(63), Int.max_value()) is none
}
