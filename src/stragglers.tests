import ./build { arm, branch, pause, sequence, start, written }
import ./journeys
import ./overlaps
import ./routes { Sequence }

// The branches whose arms leak.
fn leaks_in(sequences: [Sequence]) -> Text {
  joined = journeys.join(sequences)
  net = joined.network
  paced = pacing.find(net) else panic("these loops all wait")
  Stragglers.new(joined, paced, overlaps.find(joined).longest).leaks
    .map(at => "{joined.spots[at].sequence.name}.{joined.spots[at].step.id()}")
    .join(" ")
}

fn leaks_with(a: Str, b: Str) -> Text {
  leaks_in([sequence("a", written(a)), sequence("b", written(b))])
}

test leaks_with {
  "start b, check", "email"                                  => ""
  "start b, check", "wait 1, email"                          => "a.s1"
  "start b, wait 1, email", "check"                          => "b.s0"
  "start b, check", "wait 87600, email"                      => "a.s1"
  "start b, check", "wait 87600, check, wait 1, email"       => ""
  "start b, wait 47, check", "wait 48, check, wait 1, email" => ""
  "start b, wait 48, check", "wait 48, check, wait 1, email" => "a.s2"
  "start b, wait 49, check", "wait 48, check, wait 1, email" => ""
  "start b, wait 2160, check", "wait 2161, email"            => "a.s2"
  "start b, wait 2159, check, again", "wait 2160, email"     => "a.s2"
  "start b, wait 24, again", "check, email"                  => ""
  "start b, wait 24, again", "check, wait 24, email"         => ""
  "start b, wait 24, again", "check, wait 25, email"         => "b.s0"
  "start b, start b", "wait 1, check, email"                 => ""
  "start b, start b", "check, wait 1, email"                 => "b.s0"
}

test "an arm that only follows an earlier unsubscribe isn't the first" {
  leaving = branch("first", [arm(:unsubscribed, "w")])
  draft = [start("s", "b", "first"), leaving, pause("w", 48, "s0")] + written("check")
  expect leaks_in([sequence("a", draft), sequence("b", written("wait 24, check, wait 100, email"))])
    == ""
  expect leaks_in([sequence("a", draft), sequence("b", written("wait 100, email"))]) == "a.first"
}
