import ./build { arm, branch, burst, email, handoff, sequence }

test "a review covers only the sequences that share a journey with the draft" {
  fork = branch("b", [arm(:opened, "x"), arm(:otherwise, "y")])
  draft = sequence("draft", [fork, handoff("x", "after"), handoff("y", "absent")])
  (after, stranger) = (sequence("after", burst(2)), sequence("stranger", burst(4)))

  report = of([draft, after, stranger], 5).report.value
  expect report.can_launch and report.most_in_a_week == 2
  expect report.connected == [Connected { name: "after", version: 1 }]
  expect report.dormant_handoffs == ["absent"]
  expect of([draft, after, stranger], 5).stamp == of([draft, after], 5).stamp
}

test "the stamp changes with the draft's steps, the cap and the journey" {
  draft = sequence("draft", [email("e", "go"), handoff("go", "after")])
  reworded = sequence("draft", [email("f", "go"), handoff("go", "after")])
  stamps = [
    of([draft], 5).stamp,
    of([reworded], 5).stamp,
    of([draft], 6).stamp,
    of([draft, sequence("after", burst(1))], 5).stamp,
  ]
  expect Set.of(stamps).size == 4
}
