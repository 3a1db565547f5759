import ./build { arm, branch, burst, either, email, handoff, pause, sequence, start, written }
import ./places { Place }
import ./routes { Sequence }

// A step on strand 1 that starts strand 2 is shown as "1:sequence.step+2".
fn path(places: [Place]) -> Text {
  places
    .map(place => {
      strand = place.strand.map(number => "{number}:") else ""
      starts = place.starts.map(number => "+{number}") else ""
      "{strand}{place.sequence}.{place.step}{starts}"
    })
    .join(" ")
}

// Each warning as its problem, its count, its lead-in in brackets, and its route.
fn told(sequences: [Sequence], cap: Int = 100) -> List<Text> {
  run(journeys.join(sequences), cap).warnings.map(warning => {
    route = warning.days.flat_map(day => day.steps.map(visit => visit.place.value))
    "{warning.problem} {warning.emails} [{path(warning.lead_in)}] {path(route)}"
  })
}

test "a route at the cap has no warning, and one over it shows its busiest week" {
  (a, b) = (
    sequence("a", [email("e", "w"), pause("w", 168, "f"), email("f", "go"), handoff("go", "b")]),
    sequence("b", burst(2)),
  )
  expect told([a, b], 3).is_empty()
  expect told([a, b], 2) == ["over_cap 3 [a.e a.w] a.f a.go b.e1 b.e2"]
  expect told([b, a], 2) == ["over_cap 3 [a.e a.w] a.f a.go b.e1 b.e2"]
}

test "a loop without a wait is shown as one lap, and leaves the week uncounted" {
  sequences = [
    sequence("a", [email("e", "go"), handoff("go", "b")]),
    sequence("b", [pause("w", 0, "go"), handoff("go", "a")]),
  ]
  expect told(sequences) == ["loop_without_wait 1 [a.e] a.go b.w b.go a.e"]
  expect run(journeys.join(sequences), 5).most_in_a_week is none
}

test "separate loops without a wait each get a warning" {
  fork = branch("b", [arm(:opened, "e"), arm(:otherwise, "w")])
  expect told([sequence("a", [fork, email("e", "e"), pause("w", 0, "w")])])
    == ["loop_without_wait 1 [a.b a.b] a.e", "loop_without_wait 0 [a.b a.b] a.w"]
}

// This server never makes such a loop live, but another program could.
test "a loop without a wait blocks the draft even if it comes before it" {
  fork = branch("b", [arm(:opened, "go"), arm(:otherwise, "b")])
  expect told([sequence("draft", [email("e")]), sequence("spin", [fork, handoff("go", "draft")])])
    == ["loop_without_wait 0 [] spin.b spin.b"]
}

test "an unsubscribe is followed to its next email" {
  expect told([
    sequence("bye", [pause("w", 720, "e"), email("e", "f"), email("f")]),
    sequence("a", [branch("b", [arm(:unsubscribed, "go")]), handoff("go", "bye")]),
  ]) == ["email_after_unsubscribe 1 [a.b] a.b a.go bye.w bye.e"]
}

test "an example that's too long to send is refused, and not cut short" {
  steps = burst(400, pause("w", 1, "e1"))
  expect run(journeys.join([sequence("a", steps)]), 5) fails TooTangled { problem: :over_cap }
}

test "a loop that waits is a warning, even if it has a way out" {
  fork = branch("b", [arm(:purchased), arm(:otherwise, "e")])
  expect told([sequence("a", [email("e", "w"), pause("w", 168, "b"), fork])])
    == ["endless_loop 1 [] a.e a.w a.b a.b"]
}

test "each handoff on a loop is shown, and a shorter loop doesn't hide it" {
  fork = branch("b", [arm(:opened, "w"), arm(:clicked, "x"), arm(:otherwise, "y")])
  expect told([
    sequence("a", [pause("w", 24, "b"), fork, handoff("x", "b"), handoff("y", "c")]),
    sequence("b", [handoff("go", "a")]),
    sequence("c", [handoff("go", "a")]),
  ])
    == [
      "endless_loop 0 [a.w a.b a.b] a.x b.go a.w a.b a.b",
      "endless_loop 0 [a.w a.b a.b] a.y c.go a.w a.b a.b",
    ]
}

test "a loop with no start is the draft's problem only if the draft can lead to it" {
  fork = branch("b", [arm(:opened, "go"), arm(:otherwise, "w")])
  looping = sequence("looping", [pause("w", 24, "b"), fork, handoff("go", "after")])
  expect told([sequence("after", [email("e")]), looping]).is_empty()
  expect told([sequence("before", [handoff("go", "looping")]), looping]).size == 1
}

test "an offer is repeated across sequences, however it's capitalized and however much later" {
  before = sequence("before", [email("e", "go", "SAVE20"), handoff("go", "draft")])
  draft = sequence("draft", [pause("w", 9_000, "e"), email("e", "go"), handoff("go", "after")])
  after = sequence("after", [email("e", offer: " save20")])
  expect told([draft, before, after])
    == ["repeated_offer 3 [] before.e before.go draft.w draft.e draft.go after.e"]
}

test "an offer on two arms of a branch isn't repeated, but one on a loop is" {
  fork = branch("b", [arm(:opened, "e"), arm(:otherwise, "f")])
  expect told([sequence("a", [fork, email("e", offer: "x"), email("f", offer: "x")])]).is_empty()
  expect told([sequence("a", [email("e", "w", "x"), pause("w", 168, "e")])])
    == ["endless_loop 1 [] a.e a.w", "repeated_offer 2 [] a.e a.w a.e"]
}

test "a repeat that's already live doesn't hide the draft's own" {
  after = sequence("after", [email("e", "f", "x"), email("f", offer: "x")])
  expect told([sequence("draft", [handoff("go", "after")]), after])
    == ["repeated_offer 2 [draft.go] after.e after.f"]
  expect told([sequence("draft", [email("e", "go", "x"), handoff("go", "after")]), after])
    == ["repeated_offer 2 [] draft.e draft.go after.e"]
}

test "a repeat that's over before the draft begins isn't its problem" {
  before = sequence("before", [email("e", "f", "x"), email("f", "go", "x"), handoff("go", "draft")])
  expect told([sequence("draft", [email("e")]), before]).is_empty()
}

// ## Starts

test "one path goes through either side of a start, and shows just the strands that it's on" {
  leaving = [branch("b", [arm(:unsubscribed, "s")]), start("s", "quiet", "t"), start("t", "promo")]
  expect told([
    sequence("a", leaving),
    sequence("quiet", [pause("w", 1)]),
    sequence("promo", [handoff("go", "last")]),
    sequence("last", [email("e")]),
  ]) == ["email_after_unsubscribe 1 [1:a.b] 1:a.b 1:a.s 1:a.t+2 2:promo.go 2:last.e"]
}

test "a loop may go through a start, and each start on one is shown as a handoff would be" {
  expect told([sequence("me", [start("s", "me")])]) == ["loop_without_wait 0 [] 1:me.s"]

  fork = branch("b", [arm(:opened, "x"), arm(:otherwise, "y")])
  expect told([sequence("a", [pause("w", 24, "b"), fork, start("x", "b", "w"), start("y", "a")])])
    == [
      "endless_loop 0 [1:a.w 1:a.b 1:a.b] 1:a.x 1:a.w 1:a.b 1:a.b",
      "endless_loop 0 [1:a.w 1:a.b 1:a.b] 1:a.y+2 2:a.w 2:a.b 2:a.b",
    ]
}

test "each start that keeps beginning the draft is on a lap, and a lap beside it isn't shown" {
  (draft, via) = (sequence("draft", written("email")), sequence("via", written("handoff draft")))
  steps = [pause("w", 168, "b"), either("b", "x", "y"), start("x", "draft", "w")]
  first = "endless_loop 0 [1:p.w 1:p.b 1:p.b] 1:p.x 1:p.w 1:p.b 1:p.b"
  expect told([draft, sequence("p", steps + [start("y", "via", "w")]), via])
    == [first, first.replace("p.x", "p.y")]
  expect told([
    draft,
    sequence("p", steps + [start("y", "aside", "w")]),
    sequence("aside", written("email")),
  ]) == [first]
}

test "a loop on one side of a start isn't the draft's problem unless it comes back to the start" {
  once = sequence("once", [start("s", "draft", "w"), pause("w", 168, "w")])
  expect told([sequence("draft", written("email")), once]).is_empty()
}

test "a long overlap follows each side from its start until it passes the limit" {
  sequences = [
    sequence("a", written("email, start b, wait 2000, email, wait 161, email")),
    sequence("b", written("wait 2100, handoff c")),
    sequence("c", written("wait 500, email")),
  ]
  expect told(sequences, 0)
    == ["long_overlap 1 [1:a.s0] 1:a.s1+2 2:b.s0 1:a.s2 1:a.s3 1:a.s4 2:b.s1 2:c.s0"]

  found = run(journeys.join(sequences), 0)
  expect found.most_in_a_week is none and found.warnings[0].hours == 2_600
}

test "a loop without a wait doesn't hide a long overlap" {
  fork = branch("b", [arm(:opened, "b"), arm(:otherwise, "w")])
  expect told([
    sequence("a", written("start b, wait 2161")),
    sequence("b", [fork, pause("w", 2_161)]),
  ])
    == [
      "loop_without_wait 0 [1:a.s0+2] 2:b.b 2:b.b",
      "long_overlap 0 [] 1:a.s0+2 2:b.b 2:b.b 2:b.w 1:a.s1",
    ]
}

// Each side is an hourly loop, of which 2,161 laps are shown.
fn overlap_with_laps(one: Int, other: Int) -> Audit {
  laps = [one, other].map(steps => burst(steps - 1, pause("w", 1, "e1")))
  run(journeys.join([sequence("a", [start("s", "b", "e1")] + laps[0]), sequence("b", laps[1])]), 5)
}

test "a long overlap is too long to show if its two sides are together" {
  expect overlap_with_laps(11, 12).warnings[0].days.sum(day => day.steps.size) == 1 + 23 * 2_161
  expect overlap_with_laps(12, 12) fails TooTangled { problem: :long_overlap }
  expect overlap_with_laps(2, 24) fails TooTangled { problem: :long_overlap }
}

test "the busiest week leaves out the strands and the steps that add nothing to it" {
  expect told(
    [
      sequence(
        "a",
        written("start early, start quiet, wait 200, start late, email, wait 9, wait 1"),
      ),
      sequence("early", written("email")),
      sequence("quiet", written("wait 300, start late")),
      sequence("late", written("wait 5, email, wait 900")),
    ],
    2,
  )
    == [
      "over_cap 3 [1:a.s0 1:a.s1+2 2:quiet.s0 1:a.s2 1:a.s3+3 3:late.s0] 1:a.s4 3:late.s1 2:quiet.s1+4 4:late.s0 4:late.s1",
    ]
}

test "a week that passes no start has no strands, even if there are starts elsewhere" {
  expect told(
    [
      sequence("a", written("email, email, wait 168, start b, email")),
      sequence("b", written("wait 1")),
    ],
    1,
  ) == ["over_cap 2 [] a.s0 a.s1"]
}

test "a week with starts is too long to show if it is with its lead-in, unless it keeps the cap" {
  hourly = sequence("b", burst(23, pause("w", 1, "e1")))
  late = [sequence("a", written("start b, wait 2160, email")), hourly]
  expect run(journeys.join(late), 5) fails TooTangled { problem: :over_cap }
  expect run(journeys.join(late), 23 * 168 + 1).most_in_a_week == 23 * 168 + 1

  sooner = [sequence("a", written("start b, wait 2000, email")), hourly]
  expect run(journeys.join(sooner), 5).warnings[0].emails == 23 * 168 + 1
}

test "a leak to another strand is shown from the arm, with that hour's emails in its lead-in" {
  expect told([
    sequence("a", written("start b, wait 24, check")),
    sequence("b", written("wait 24, email, check, wait 1, email, email")),
  ])
    == [
      "email_after_unsubscribe 1 [1:a.s0+2 2:b.s0 1:a.s1 2:b.s1 2:b.s2 2:b.s2 2:b.s3 1:a.s2] 1:a.s2 2:b.s4",
    ]
}

test "an arm that leaks on its own path and to another strand gets one warning" {
  draft = [start("s", "b", "c"), branch("c", [arm(:unsubscribed, "e")]), email("e")]
  expect told([sequence("a", draft), sequence("b", written("wait 1, email"))])
    == ["email_after_unsubscribe 1 [1:a.s 1:a.c] 1:a.c 1:a.e"]
}

test "the lead-in to a leak doesn't pass an earlier unsubscribe, even if that's the shorter way" {
  fork = branch("b", [arm(:unsubscribed, "s0"), arm(:otherwise, "w")])
  draft = [fork, pause("w", 1, "s0")] + written("start b, check")
  expect told([sequence("a", draft), sequence("b", written("wait 1, email"))])[1]
    == "email_after_unsubscribe 1 [1:a.b 1:a.b 1:a.w 1:a.s0+2 2:b.s0 1:a.s1] 1:a.s1 2:b.s1"
}

// An hourly loop of 26 steps, which has an email on its way out.
fn slow_leaker() -> Sequence {
  sequence(
    "b",
    List.filled_by(23, n => pause("w{n}", 0, "w{n + 1}")) + [
      pause("w23", 1, "b"),
      branch("b", [arm(:unsubscribed), arm(:opened, "w0"), arm(:otherwise, "x")]),
      pause("x", 1, "e"),
      email("e"),
    ],
  )
}

test "a leak that takes too many steps to reach is too long to show" {
  hourly = slow_leaker()
  expect told([sequence("a", written("start b, wait 1800, check")), hourly], 1).size == 2
  expect told([sequence("a", written("start b, wait 2160, check")), hourly], 1) fails TooTangled {
    problem: :email_after_unsubscribe,
  }
}

test "a leak that's too long to show doesn't take a flood's page with it" {
  sequences = [sequence("a", written("email, email, start b, wait 2160, check")), slow_leaker()]
  first = run(journeys.join(sequences), 2)
  expect first.warnings.map(warning => (warning.problem, warning.emails)) == [(:over_cap, 3)]

  from = first.next else panic("the leak has the next page")
  expect run(journeys.join(sequences), 2, Page { from }) fails TooTangled {
    problem: :email_after_unsubscribe,
  }
}

test "an offer that both sides of a start reach is repeated, even by one email" {
  promo = sequence("promo", written("email x"))
  expect told([sequence("a", written("start promo, wait 1, start promo")), promo])
    == ["repeated_offer 2 [1:a.s0+2] 2:promo.s0 1:a.s1 1:a.s2+3 3:promo.s0"]
  expect told([
    sequence("a", written("start b, email X")),
    sequence("b", written("wait 9, email, handoff promo")),
    promo,
  ]) == ["repeated_offer 3 [1:a.s0+2] 1:a.s1 2:b.s0 2:b.s1 2:b.s2 2:promo.s0"]
}

test "a repeat beside the draft is its problem only if one of the emails is in it or after it" {
  others = [
    sequence("hub", written("start x, email old, handoff draft")),
    sequence("x", written("email old, email new")),
  ]
  expect told([sequence("draft", written("email"))] + others).is_empty()
  expect told([sequence("draft", written("email new"))] + others)
    == ["repeated_offer 3 [1:hub.s0+2 1:hub.s1 1:hub.s2] 1:draft.s0 2:x.s0 2:x.s1"]
}

test "a repeat between strands that's already live doesn't hide the draft's own" {
  promo = sequence("promo", written("email x"))
  twice = sequence("twice", written("start promo, start promo"))
  expect told([sequence("draft", written("handoff twice")), twice, promo])
    == ["repeated_offer 2 [1:draft.s0 1:twice.s0+2] 2:promo.s0 1:twice.s1+3 3:promo.s0"]
  expect told([sequence("draft", written("start twice, email x")), twice, promo])[0]
    .ends_with("1:draft.s1")

  along = sequence("along", written("email x, email x"))
  expect told([sequence("draft", written("start along, email x")), along])
    == ["repeated_offer 2 [1:draft.s0+2] 2:along.s0 1:draft.s1"]
}

test "an unsubscribe in the lead-in only hides those of a later hour" {
  other = sequence("b", written("wait 2, email"))
  counts = ["start b, check", "start b, wait 1, check", "wait 1, start b, check"].map(rest => {
    told([sequence("a", [branch("first", [arm(:unsubscribed, "s0")])] + written(rest)), other]).size
  })

  expect counts == [2, 1, 1]
}
