// Reviews and launches of sequences that start others.
import server/scenarios { start }
import ../build { arm, branch, either, handoff, pause, written }
import ../main
import ../steps
import ./calls {
  launch, launch_with, make_live, outcome, problems, review_of, reviewer, save, set_cap,
  with_server,
}

with main

test "a sequence that starts another and carries on is counted with it" {
  with_server(() => {
    make_live("webinar", written("email, wait 24, email, wait 24, email"))
    save("welcome", written("email, start webinar, wait 48, email, wait 48, email"))
    shown = review_of("welcome")
    expect shown.int_at("most_in_a_week") == 6 and problems(shown) == ["over_cap 6 96"]
    days = List.filled_by(shown.int_at("warnings.0.days.size"), i => "warnings.0.days.{i}")
    expect days.map(day => (shown.int_at("{day}.day"), shown.int_at("{day}.emails")))
      == [(1, 2), (2, 1), (3, 2), (5, 1)]
    expect shown.json_at("warnings.0.days.0.steps.1")
      == `{"hour":0,"sequence":"welcome","step":"s1","action":"start","to":"webinar","strand":1,"starts":2}`
    for day in days {
      for i in 0..shown.int_at("{day}.steps.size") {
        is_own = shown.text_at("{day}.steps.{i}.sequence") == "welcome"
        expect shown.int_at("{day}.steps.{i}.strand") == if is_own { 1 } else { 2 }
      }
    }

    expect launch("welcome") == "refused"
    expect set_cap(6).status() == 200 and launch("welcome") == "live"
    refusal = set_cap(5)
    expect refusal.status() == 409 and problems(refusal) == ["over_cap 6 96"]
  })
}

test "strands are counted as their waits really line up" {
  with_server(() => {
    make_live("late", written("wait 1000, email, wait 1, email, wait 1, email"))
    save("trial", written("start late, wait 1167, email, email, email"))
    shown = review_of("trial")
    expect problems(shown) == ["over_cap 6 167"]
    expect shown.json_at("warnings.0.lead_in")
      == `[{"sequence":"trial","step":"s0","action":"start","to":"late","strand":1,"starts":2},`
        + `{"sequence":"late","step":"s0","action":"wait","hours":1000,"strand":2},`
        + `{"sequence":"trial","step":"s1","action":"wait","hours":1167,"strand":1}]`

    save("trial", written("start late, wait 1168, email, email, email"))
    expect review_of("trial").int_at("most_in_a_week") == 5
    expect launch("trial") == "live"
  })
}

test "a review covers a sequence that runs beside the draft, and its stamp changes with that" {
  with_server(() => {
    save("hub", written("start x, handoff y"))
    expect review_of("hub").json_at("dormant_handoffs") == `["x","y"]`
    expect launch("hub") == "live"
    make_live("x", written("email, email, email"))

    save("y", written("email, email, email"))
    shown = review_of("y")
    expect shown.json_at("connected") == `[{"name":"hub","version":1},{"name":"x","version":1}]`
    expect shown.int_at("most_in_a_week") == 6 and launch("y") == "refused"

    save("y", written("email, email"))
    cut = review_of("y")
    expect cut.int_at("most_in_a_week") == 5 and cut.json_at("can_launch") == "true"
    make_live("x", written("email"))
    expect outcome(launch_with(reviewer(), "y", cut.text_at("stamp"))) == "review_changed"
  })
}

test "a loop may start a short sequence on every lap, but it has to wait" {
  with_server(() => {
    make_live("ping", written("email, wait 100, email"))
    save("drum", written("start ping, wait 48, again"))
    shown = review_of("drum")
    expect shown.int_at("most_in_a_week") == 8
    expect problems(shown) == ["over_cap 8 148", "endless_loop 0 48"]
    save("me", written("start me"))
    expect problems(review_of("me")) == ["loop_without_wait 0 0"]
  })
}

test "a draft is warned of a live loop that begins it on every lap, and not of one that's over" {
  with_server(() => {
    make_live("p", written("wait 168, start d, again"))
    save("d", written("email"))
    shown = review_of("d")
    expect shown.json_at("can_launch") == "true" and shown.int_at("most_in_a_week") == 1
    expect problems(shown) == ["endless_loop 0 168"]
    expect shown.json_at("warnings.0.days.0.steps.0")
      == `{"hour":0,"sequence":"p","step":"s1","action":"start","to":"d","strand":1}`

    make_live("p", written("wait 168, start p, handoff d"))
    expect problems(review_of("d")) == ["endless_loop 0 168"]

    make_live("p", [pause("w", 168, "b"), either("b", "w", "go"), handoff("go", "d")])
    expect problems(review_of("d")).is_empty()
  })
}

test "an overlap may last 90 days, and not an hour more" {
  with_server(() => {
    make_live("news", written("email, wait 168, again"))
    save("intro", written("start news, wait 2160, email"))
    allowed = review_of("intro")
    expect allowed.int_at("most_in_a_week") == 2 and allowed.json_at("can_launch") == "true"

    save("intro", written("start news, wait 2161, email"))
    shown = review_of("intro")
    expect problems(shown) == ["long_overlap 13 2184", "endless_loop 1 168"]
    expect shown.json_at("most_in_a_week") == "null" and launch("intro") == "refused"
  })
}

test "an unsubscribe on one strand has to stop the emails of another" {
  with_server(() => {
    make_live("tips", written("wait 48, email"))
    save("poll", written("start tips, wait 24, check"))
    expect problems(review_of("poll")) == ["email_after_unsubscribe 1 24"]
    expect launch("poll") == "refused"
    save("poll", written("start tips, wait 48, check"))
    expect problems(review_of("poll")).is_empty()

    make_live("tips", written("wait 48, check, email"))
    save("poll", written("start tips, wait 24, check"))
    expect problems(review_of("poll")).is_empty()
    make_live("tips", written("check, wait 48, email"))
    expect problems(review_of("poll")) == ["email_after_unsubscribe 1 24"]
  })
}

test "an offer on both sides of a start only warns, and an unsubscribe can't start an email" {
  with_server(() => {
    make_live("promo", written("email SAVE20"))
    save("sale", written("start promo, wait 24, email save20"))
    expect problems(review_of("sale")) == ["repeated_offer 2 24"]
    expect launch("sale") == "live"

    save("bye", [branch("b", [arm(:unsubscribed, "s0")])] + written("start promo"))
    expect problems(review_of("bye")) == ["email_after_unsubscribe 1 0"]
      and launch("bye") == "refused"
  })
}

test "starts that double 69 times are too tangled to show, unless they send nothing" {
  set_time_limit(120s)
  with_server(() => {
    for n in 1..=69 { make_live("s{n}", written("start s{n + 1}, start s{n + 1}")) }

    save("s70", written("email"))
    refusal = review_of("s70")
    expect refusal.status() == 422 and refusal.text_at("code") == "too_tangled"
    expect refusal.text_at("error").contains("starts")
    save("s70", written("wait 1"))
    expect review_of("s70").int_at("most_in_a_week") == 0 and launch("s70") == "live"
  })
}
