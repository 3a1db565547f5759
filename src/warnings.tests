import ./build { arm, branch, email, handoff, pause, sequence }
import ./routes { Sequence }

fn two_sequences() -> List<Sequence> {
  [
    sequence("a", [email("e", "f"), email("f", "w"), pause("w", 49, "go"), handoff("go", "b")]),
    sequence("b", [email("g", offer: "10% off")]),
  ]
}

test "a route is told day by day, and the lead-in's emails aren't counted" {
  finding = Finding { problem: :over_cap, lead_in: [0], route: [1, 2, 3, 4] }
  told = tell(journeys.join(two_sequences()), finding, 1)
  expect told.emails == 2 and told.hours == 49 and told.blocks_launch
  expect told.lead_in.map(place => place.step) == ["e"]
  expect told.days.map(day => (day.day, day.emails, day.steps.size)) == [(1, 1, 2), (3, 1, 2)]
  expect json.encode(told.days[1].steps[1])
    == `{"hour":1,"sequence":"b","step":"g","action":"email","subject":"About g","offer":"10% off"}`
}

test "a route that skips a step, or names one that isn't there, can't be followed" {
  net = journeys.join(two_sequences()).network
  expect net.can_follow([2, 3, 4])
  expect not net.can_follow([0, 2]) and not net.can_follow([1, 0]) and not net.can_follow([5])
}

// The nodes are a branch, its unsubscribe arm, and two emails with different offers, in a loop.
fn shows(problem: Problem, route: List<Int>, emails: Int, hours: Int) -> Bool {
  fork = branch("b", [arm(:unsubscribed, "e")])
  looping = sequence("a", [fork, email("e", "f", "x"), email("f", "b", "y")])
  shows_problem(journeys.join([looping]), Finding { problem, lead_in: [], route }, emails, hours)
}

test shows {
  :loop_without_wait, [0, 1, 2, 3], 2, 0 => true
  :loop_without_wait, [0, 1, 2, 3], 2, 1 => false
  :loop_without_wait, [0, 1, 2], 1, 0    => false
  :endless_loop, [0, 1, 2, 3], 2, 1      => true
  :endless_loop, [0, 1, 2, 3], 2, 0      => false
  :endless_loop, [0, 1, 2], 1, 1         => false
  :email_after_unsubscribe, [1, 2], 1, 0 => true
  :email_after_unsubscribe, [1], 0, 0    => false
  :email_after_unsubscribe, [2, 3], 2, 0 => false
  :repeated_offer, [2, 3, 0, 1, 2], 3, 0 => true
  :repeated_offer, [2, 3], 2, 0          => false
  :repeated_offer, [2], 1, 0             => false
  :repeated_offer, [0, 1], 0, 0          => false
}
