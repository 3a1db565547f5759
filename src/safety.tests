import ./build { arm, branch, burst, email, handoff, sequence, written }

test "sequences that are each under the cap may be over it together" {
  (a, b) = (sequence("a", burst(3, handoff("go", "b"))), sequence("b", burst(3)))
  expect clear([a], 3) is not none and clear([b], 3) is not none
  expect clear([a, b], 5) is none
  expect clear([a, b], 6) is not none
}

test "no cap excuses a loop without a wait, or an email after an unsubscribe" {
  expect clear([sequence("a", [handoff("go", "a")])], Int.max_value()) is none

  leaky = sequence("a", [branch("b", [arm(:unsubscribed, "e")]), email("e")])
  expect clear([leaky], Int.max_value()) is none
}

test "one side of a start may go on forever, if the other ends within 90 days" {
  news = sequence("news", written("email, wait 168, again"))
  expect clear([sequence("intro", written("start news, wait 2160")), news], 5) is not none
  expect clear([sequence("intro", written("start news, wait 2161")), news], Int.max_value()) is none
}
