import ./build { sequence, written }

fn steps_where(joined: Journeys, is_wanted: fn(Int) -> Bool) -> Text {
  wanted = List.filled_by(joined.spots.size, at => at).filter(at => is_wanted(at))
  wanted.map(at => "{joined.spots[at].sequence.name}.{joined.spots[at].step.id()}").join(" ")
}

test "a node stands before the draft, in it, after it or beside it" {
  sequences = [
    sequence("draft", written("email, handoff after")),
    sequence("after", written("email")),
    sequence("beside", written("email")),
    sequence("loop", written("start beside, start draft, wait 168, again")),
  ]
  joined = journeys.join(sequences)
  found = Standings.new(joined)

  looping = "loop.s0 loop.s1 loop.s2"
  expect steps_where(joined, at => found.is_own[at]) == "draft.s0 draft.s1"
  expect steps_where(joined, at => found.is_before[at]) == "draft.s0 {looping}"
  expect steps_where(joined, at => found.is_after[at]) == "draft.s0 draft.s1 after.s0"
  expect steps_where(joined, at => found.tangles[at] is not none) == looping
  expect steps_where(joined, at => found.feeders().any(it => it.start == at)) == "loop.s1"
}
