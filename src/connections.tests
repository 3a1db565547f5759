import ./build { email, handoff, sequence }

test "sequences are connected through any number of handoffs, but not by sharing a target" {
  connected = of_first([
    sequence("c", [handoff("go", "d")]),
    sequence("a", [handoff("go", "b")]),
    sequence("b", [handoff("go", "c")]),
    sequence("d", [handoff("go", "e")]),
    sequence("e", [email("hello")]),
    sequence("rival", [handoff("go", "d")]),
  ])
  expect connected.map(each_one => each_one.name).join("") == "cabde"
}
