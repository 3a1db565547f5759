import ./build { burst, sequence }

test "what's read back has to be what was expected, in any order" {
  (a, b) = (sequence("a", burst(1)), sequence("b", burst(1)))
  saved = Live { sequences: [a, b], cap: 5 }
  expect saved.is_just([b, a], 5)
  expect not saved.is_just([a, b], 6)
  expect not saved.is_just([a], 5) and not saved.is_just([a, b, sequence("c", burst(1))], 5)
  expect not saved.is_just([a, sequence("b", burst(2))], 5)
}
