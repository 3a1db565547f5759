import ./build { arm, branch, email, handoff, pause, sequence }
import ./places

test "a handoff leads to its target's first step, and each arm of a branch has a node" {
  joined = join([
    sequence("welcome", [
      branch("check", [arm(:unsubscribed), arm(:clicked, "pause")]),
      handoff("go", "trial"),
      pause("pause", 24, "go"),
    ]),
    sequence("trial", [email("check", "go"), handoff("go", "absent")]),
  ])

  expect joined.network.nodes == [
    Node { kind: :other, next: [1, 2] },
    Node { kind: :unsubscribe, next: [] },
    Node { kind: :other, next: [4] },
    Node { kind: :other, next: [5] },
    Node { kind: :wait(24), next: [3] },
    Node { kind: :email, next: [6] },
    Node { kind: :other, next: [] },
  ]
  expect joined.spots
      .map(places.of)
      .map(place => "{place.sequence}/{place.step}:{place.action}")
      .join(" ")
    == "welcome/check:branch welcome/check:arm welcome/check:arm welcome/go:handoff "
      + "welcome/pause:wait trial/check:email trial/go:handoff"
}
