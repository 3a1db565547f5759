import ./build { email, handoff, pause, sequence }
import ./routes { Sequence }

fn two_sequences() -> List<Sequence> {
  [
    sequence("a", [email("e", "f"), email("f", "w"), pause("w", 49, "go"), handoff("go", "b")]),
    sequence("b", [email("g", offer: "10% off")]),
  ]
}

test "a route is told day by day, and the lead-in's emails aren't counted" {
  told = tell(journeys.join(two_sequences()), Finding {
    problem: :over_cap,
    lead_in: [0],
    route: [1, 2, 3, 4],
  })

  expect told.emails == 2 and told.hours == 49 and told.blocks_launch
  expect told.lead_in.map(place => place.step) == ["e"]
  expect told.days.map(day => (day.day, day.emails, day.steps.size)) == [(1, 1, 2), (3, 1, 2)]
  expect json.encode(told.days[1].steps[1])
    == `{"hour":1,"sequence":"b","step":"g","action":"email","subject":"About g","offer":"10% off"}`
}

test "a route that skips a step, or names one that isn't there, can't be followed" {
  net = journeys.join(two_sequences()).network
  expect net.can_follow([2, 3, 4])
  expect not net.can_follow([0, 2]) and not net.can_follow([1, 0]) and not net.can_follow([5])
}
