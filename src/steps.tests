import ./build { arm, branch, burst, email, handoff, pause, start }

test first_flaw {
  [email("a", "b"), pause("b", 1, "a")]               => none
  [branch("a", [arm(:opened, "b"), arm(:otherwise)]), handoff("b", "elsewhere")] => none
  [email("a", "b"), email("b"), email("a")]           => :repeated_id(2)
  [email("a", "b"), pause("b", 1, "c")]               => :unknown_next(1)
  [branch("a", [arm(:opened), arm(:otherwise, "b")])] => :unknown_next(0)
  [handoff("a", "b"), email("b")]                     => :unreachable(1)
  [email("a"), email("b", "c"), email("c", "b")]      => :unreachable(1)
  [start("a", "other", "b"), email("b")]              => none
  [start("a", "other", "b")]                          => :unknown_next(0)
  [start("a", "b"), email("b")]                       => :unreachable(1)
}

test "arms count toward a sequence's size" {
  expect first_flaw(burst(500)) is none
  expect first_flaw(burst(501)) == :too_long
  expect first_flaw(burst(499, branch("b", [arm(:opened)]))) == :too_long
}
