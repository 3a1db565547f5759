import ./build { arm, branch, email, handoff, sequence, start, written }

test "sequences are connected through any number of handoffs, but not by sharing a target" {
  connected = of_first([
    sequence("c", [handoff("go", "d")]),
    sequence("a", [handoff("go", "b")]),
    sequence("b", [handoff("go", "c")]),
    sequence("d", [handoff("go", "e")]),
    sequence("e", [email("hello")]),
    sequence("rival", [handoff("go", "d")]),
  ])
  expect connected.map(each_one => each_one.name).join("") == "cabde"
}

// Which of a few sequences are connected to the draft, if `hub` has these steps.
fn connected_by(hub: [steps.Step]) -> Text {
  of_first([
    sequence("draft", written("email")),
    sequence("hub", hub),
    sequence("x", written("handoff y")),
    sequence("y", written("email")),
    sequence("way", written("handoff draft")),
  ])[1..]
    .map(it => it.name)
    .join(" ")
}

test connected_by {
  written("start x, handoff draft")      => "hub x y way"
  written("start way, email, handoff x") => "hub x y way"
  written("start y, start draft")        => "hub y way"
  written("start x, handoff y")          => "way"
  written("start draft")                 => "hub way"
}

test "a start on another arm than the draft's doesn't run beside it" {
  fork = branch("b", [arm(:opened, "s"), arm(:otherwise, "go")])
  expect connected_by([fork, start("s", "x", "e"), email("e"), handoff("go", "draft")]) == "hub way"
  expect connected_by([fork, start("s", "draft", "e"), email("e"), handoff("go", "x")]) == "hub way"
}
