import ./build { sequence, written }

// Reports six suspects, of which the odd ones have a repeat of two steps. Returns those whose
// examples were looked for, how many warnings were shown, and where the next page begins.
fn page_through(from: Int, steps: Int) -> (List<Int>, Int, Int?) {
  sequences = [sequence("a", written("email x, email x"))]
  joined = journeys.join(sequences)
  var pager = Pager.new(joined, 5, Page { from, steps }), searched = List<Int>()
  for suspect in 0..6 {
    pager.report_suspect(:repeated_offer, () => {
      searched.push(suspect)
      if suspect % 2 == 1 { Example.along(joined.network, [], [0, 1]) } else { none }
    })
  }

  (searched, pager.shown.size, pager.next)
}

test page_through {
  0, 6 => ([0, 1, 2, 3, 4, 5], 3, none)
  0, 5 => ([0, 1, 2, 3, 4, 5], 2, 5)
  0, 0 => ([0, 1, 2, 3], 1, 3)
  3, 4 => ([3, 4, 5], 2, none)
  6, 4 => ([], 0, none)
}
