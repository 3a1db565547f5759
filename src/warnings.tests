import ./build { arm, branch, email, handoff, pause, sequence, written }
import ./routes { Sequence }

fn two_sequences() -> List<Sequence> {
  [
    sequence("a", [email("e", "f"), email("f", "w"), pause("w", 49, "go"), handoff("go", "b")]),
    sequence("b", [email("g", offer: "10% off")]),
  ]
}

test "a route is told day by day, and the lead-in's emails aren't counted" {
  sequences = two_sequences()
  joined = journeys.join(sequences)
  told = tell(joined, :over_cap, Example.along(joined.network, [0], [1, 2, 3, 4]), 1)
  expect told.emails == 2 and told.hours == 49 and told.blocks_launch
  expect told.lead_in.map(place => place.step) == ["e"]
  expect told.days.map(day => (day.day, day.emails, day.steps.size)) == [(1, 1, 2), (3, 1, 2)]
  expect json.encode(told.days[1].steps[1])
    == `{"hour":1,"sequence":"b","step":"g","action":"email","subject":"About g","offer":"10% off"}`
}

test "a route that skips a step, or names one that isn't there, can't be followed" {
  net = journeys.join(two_sequences()).network
  expect net.can_follow([2, 3, 4])
  expect not net.can_follow([0, 2]) and not net.can_follow([1, 0]) and not net.can_follow([5])

  is_real = [[2, 3], [0, 2], [1, 0], [4, 5]].map(it => stories.Story.along(net, it).can_happen(net))
  expect is_real == [true, false, false, false]
}

test "a story can't take one side of a step twice" {
  net = journeys.join(two_sequences()).network
  var story = stories.Story.along(net, [0, 1])
  _ = story.add(net, after: 0, side: :onward, at: 1)
  expect not story.can_happen(net)
}

// The nodes are a branch, its unsubscribe arm, and two emails with different offers, in a loop.
fn shows(problem: Problem, route: List<Int>, emails: Int, hours: Int) -> Bool {
  fork = branch("b", [arm(:unsubscribed, "e")])
  looping = sequence("a", [fork, email("e", "f", "x"), email("f", "b", "y")])
  joined = journeys.join([looping])
  warning = Warning { problem, blocks_launch: true, emails, hours, lead_in: [], days: [] }
  warning.is_shown_by(joined, Example.along(joined.network, [], route), 0)
}

test shows {
  :loop_without_wait, [0, 1, 2, 3], 2, 0 => true
  :loop_without_wait, [0, 1, 2, 3], 2, 1 => false
  :loop_without_wait, [0, 1, 2], 1, 0    => false
  :endless_loop, [0, 1, 2, 3], 2, 1      => true
  :endless_loop, [0, 1, 2, 3], 2, 0      => false
  :endless_loop, [0, 1, 2], 1, 1         => false
  :email_after_unsubscribe, [1, 2], 1, 0 => true
  :email_after_unsubscribe, [1], 0, 0    => false
  :email_after_unsubscribe, [2, 3], 2, 0 => false
  :repeated_offer, [2, 3, 0, 1, 2], 3, 0 => true
  :repeated_offer, [2, 3], 2, 0          => false
  :repeated_offer, [2], 1, 0             => false
  :repeated_offer, [0, 1], 0, 0          => false
}

// Both sides of the start lead back to it.
test "steps on two strands aren't a lap" {
  sequences = [sequence("a", written("start b, again")), sequence("b", written("handoff a"))]
  joined = journeys.join(sequences)
  lap = Example.along(joined.network, [], [0, 1])
  fork = stories.Fork { start: 0, side: :onward, route: [0], other_route: [1] }
  forked = Example { story: fork.story(joined.network, []), from: 0 }

  warning = tell(joined, :loop_without_wait, lap, 0)
  expect not warning.is_shown_by(joined, forked, 0)
}
