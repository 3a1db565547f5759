import ./build { arm, branch, email, handoff, pause, sequence }
import ./journeys
import ./routes { Sequence }

fn leaks_of(sequences: [Sequence]) -> List<Int> { leaks(journeys.join(sequences).network) }

test "an unsubscribe may lead to steps that send nothing, but not to an email, however late" {
  leaving = sequence("a", [
    branch("b", [arm(:otherwise, "e"), arm(:unsubscribed, "go")]),
    email("e"),
    handoff("go", "cleanup"),
  ])
  expect leaks_of([leaving]).is_empty()
  expect leaks_of([leaving, sequence("cleanup", [pause("w", 24, "w")])]).is_empty()
  expect leaks_of([leaving, sequence("cleanup", [pause("w", 87_600, "e"), email("e")])]) == [2]
}

test "an unsubscribe leaks even if another arm goes to the same email" {
  arms = [arm(:opened, "e"), arm(:unsubscribed, "e")]
  expect leaks_of([sequence("a", [branch("b", arms), email("e")])]) == [2]
}
