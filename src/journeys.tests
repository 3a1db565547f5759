import ./build { arm, branch, email, handoff, pause, sequence, start }
import ./places

test "a handoff leads to its target's first step, and each arm of a branch has a node" {
  joined = join([
    sequence("welcome", [
      branch("check", [arm(:unsubscribed), arm(:clicked, "pause")]),
      handoff("go", "trial"),
      pause("pause", 24, "go"),
    ]),
    sequence("trial", [email("check", "go"), handoff("go", "absent")]),
  ])

  expect joined.network.nodes == [
    Node { kind: :other, next: [1, 2] },
    Node { kind: :unsubscribe, next: [] },
    Node { kind: :other, next: [4] },
    Node { kind: :other, next: [5] },
    Node { kind: :wait(24), next: [3] },
    Node { kind: :email, next: [6] },
    Node { kind: :other, next: [] },
  ]
  expect joined.spots
      .map(spot => places.of(spot, places.Strand {}))
      .map(place => "{place.sequence}/{place.step}:{place.action}")
      .join(" ")
    == "welcome/check:branch welcome/check:arm welcome/check:arm welcome/go:handoff "
      + "welcome/pause:wait trial/check:email trial/go:handoff"
}

test "a start leads to both of its sides, and starts nothing if its sequence isn't there" {
  joined =
    join([sequence("a", [start("s", "b", "t"), start("t", "absent")]), sequence("b", [email("e")])])

  expect joined.network.nodes[..2] == [
    Node { kind: :start(Sides { onward: [1], started: [2] }), next: [1, 2] },
    Node { kind: :start(Sides { onward: [], started: [] }), next: [] },
  ]
}
