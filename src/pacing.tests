import ./build { arm, branch, email, handoff, pause, sequence }
import ./journeys
import ./routes { Sequence }

fn is_paced(sequences: [Sequence]) -> Bool { find(journeys.join(sequences).network) is not none }

test "a loop has to wait for more than zero hours, even if it sends nothing" {
  expect is_paced([sequence("a", [email("e", "w"), pause("w", 1, "e")])])
  expect not is_paced([sequence("a", [email("e", "w"), pause("w", 0, "e")])])
  expect not is_paced([sequence("a", [email("e", "e")])])
  expect not is_paced([sequence("a", [handoff("go", "b")]), sequence("b", [handoff("go", "a")])])
}

test "a wait on one arm doesn't excuse the other" {
  arms = [arm(:opened, "w"), arm(:otherwise, "b")]
  expect not is_paced([sequence("a", [branch("b", arms), pause("w", 24, "b")])])
}

test "the check takes only an order that puts successors first" {
  net = journeys.join([sequence("a", [email("e", "f"), email("f")])]).network
  expect Pacing { order: [1, 0], ranks: [1, 0] }.is_right_for(net)
  expect not Pacing { order: [0, 1], ranks: [0, 1] }.is_right_for(net)
  expect not Pacing { order: [1, 1], ranks: [1, 0] }.is_right_for(net)
}

test "a lap is only believed if it closes, with no wait" {
  fork = branch("b", [arm(:opened, "b"), arm(:otherwise, "w")])
  net = journeys.join([sequence("a", [fork, pause("w", 1, "b")])]).network
  expect is_instant_lap(net, [0, 1])
  expect not is_instant_lap(net, [0, 2]) and not is_instant_lap(net, [0, 2, 3])
  expect not is_instant_lap(net, [])
}
