import ./build { arm, branch, burst, email, handoff, pause, sequence }
import ./journeys
import ./routes { Sequence }

fn busiest_of(sequences: [Sequence]) -> Busiest {
  net = journeys.join(sequences).network
  busiest(net, pacing.find(net) else panic("these loops all wait"))
}

fn most_with_gap(hours: Int) -> Int {
  busiest_of([sequence("a", [email("e", "w"), pause("w", hours, "e")])]).emails
}

test most_with_gap {
  1      => 168
  24     => 7
  83     => 3
  84     => 2
  167    => 2
  168    => 1
  87_600 => 1
}

test "the busiest week may begin long after the sequence does, and cross a handoff" {
  found = busiest_of([
    sequence("a", [
      email("e", "w"),
      pause("w", 500, "f"),
      email("f", "v"),
      pause("v", 100, "go"),
      handoff("go", "b"),
    ]),
    sequence("b", burst(2)),
  ])
  expect found == Busiest { emails: 3, route: [2, 3, 4, 5, 6] }
}

test "a branch counts its busiest arm, and not all of them" {
  arms = [arm(:opened, "w"), arm(:clicked, "e2"), arm(:otherwise, "e3")]
  found = busiest_of([sequence("a", [branch("b", arms), pause("w", 1, "e1")] + burst(3))])
  expect found.emails == 3
}

test "with no emails, there's no route to show" {
  expect busiest_of([]) == Busiest { emails: 0, route: [] }
  expect busiest_of([sequence("a", [pause("w", 1, "w")])]) == Busiest { emails: 0, route: [] }
}
