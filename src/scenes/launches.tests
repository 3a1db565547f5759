// Launching a draft, and changing the cap.
import server/scenarios { kill, start }
import server/test_db
import ../build { arm, branch, burst, email, handoff, pause }
import ../main
import ../steps { Email }
import ./calls {
  add_marketer, hello, launch, launch_with, listed, make_live, outcome, review_of, reviewer, save,
  save_as, saved_cap, set_cap, stamp_of, stop, with_server,
}

with main

test "a sequence can't launch if a live one would hand its prospects over the cap" {
  with_server(() => {
    (ann, bo) = (add_marketer("ann"), add_marketer("bo"))
    _ = save_as(ann, "welcome", burst(3, handoff("go", "trial")))
    expect review_of("welcome").json_at("dormant_handoffs") == `["trial"]`
    expect launch("welcome") == "live"
    kill()
    start([])

    _ = save_as(bo, "trial", burst(3))
    expect review_of("trial").int_at("warnings.0.emails") == 6
    expect launch("trial") == "refused"
    _ = save_as(bo, "trial", burst(2))
    expect launch("trial") == "live"
  })
}

test "a launch is refused if it closes a loop without a wait, or mails after an unsubscribe" {
  with_server(() => {
    ann = add_marketer("ann")
    _ = save_as(ann, "a", [branch("b", [arm(:unsubscribed, "go")]), handoff("go", "b")])
    expect launch("a") == "live"

    _ = save_as(ann, "b", [handoff("go", "a")])
    expect review_of("b").text_at("warnings.0.problem") == "loop_without_wait"
    expect launch("b") == "refused"

    _ = save_as(ann, "b", [pause("w", 2_000, "e"), email("e")])
    expect review_of("b").text_at("warnings.0.problem") == "email_after_unsubscribe"
    expect launch("b") == "refused"
  })
}

test "a reviewer may launch a weekly loop, having seen it" {
  with_server(() => {
    _ = save_as(add_marketer("ann"), "news", [email("issue", "w"), pause("w", 168, "issue")])
    shown = review_of("news")
    expect shown.text_at("warnings.0.problem") == "endless_loop"
    expect shown.int_at("warnings.0.hours") == 168 and shown.json_at("can_launch") == "true"
    expect launch("news") == "live"
  })
}

test "editing a draft leaves its live version as it was, until the edit is launched" {
  with_server(() => {
    ann = add_marketer("ann")
    _ = save_as(ann, "trial", burst(4))
    expect launch("trial") == "live"
    _ = save_as(ann, "trial", burst(1))
    _ = save_as(ann, "welcome", burst(3, handoff("go", "trial")))
    expect launch("welcome") == "refused"
    expect launch("trial") == "live" and launch("welcome") == "live"
  })
}

test "only a reviewer launches, and only what their review showed" {
  with_server(() => {
    ann = add_marketer("ann")
    _ = save_as(ann, "welcome", burst(1, handoff("go", "trial")))
    stamp = stamp_of("welcome")
    expect launch_with(ann, "welcome", stamp).status() == 403
    expect launch_with(reviewer(), "absent", stamp).status() == 404

    _ = save_as(ann, "welcome", burst(2, handoff("go", "trial")))
    expect outcome(launch_with(reviewer(), "welcome", stamp)) == "review_changed"

    second_stamp = stamp_of("welcome")
    _ = save_as(ann, "trial", burst(1))
    expect launch("trial") == "live"
    expect outcome(launch_with(reviewer(), "welcome", second_stamp)) == "review_changed"
    expect test_db.rows("select name from launch").size == 1
  })
}

test "a launch can be sent again if its reply is lost" {
  with_server(() => {
    _ = save_as(add_marketer("ann"), "a", burst(1))
    stamp = stamp_of("a")
    _ = simulate(only: [:lost_reply], () => launch_with(reviewer(), "a", stamp))
    expect launch_with(reviewer(), "a", stamp).int_at("live_version") == 1
    expect test_db.rows("select name from launch").size == 1
  })
}

// The stamp is written out, since one that was read on an older build has to go on working.
test "an old stamp launches a stopped sequence again" {
  stamp = "727c6849b0a120f15d2790fdcee7fbc488070183f9a19c1ee55beed1d182034c"
  with_server(() => {
    save("a", [:email(Email { id: "e", subject: "Hello" })])
    expect stamp_of("a") == stamp and launch("a") == "live"
    stop("a")
    expect launch_with(reviewer(), "a", stamp).status() == 200
    expect listed() == `[{"name":"a","owner_id":1,"version":1,"live_version":1}]`
  })
}

// ## The cap

test "the cap can't be lowered past a live route until one of its sequences is stopped" {
  with_server(() => {
    ann = add_marketer("ann")
    _ = save_as(ann, "a", burst(2, handoff("go", "b")))
    _ = save_as(ann, "b", burst(4))
    expect launch("a") == "live" and launch("b") == "refused"
    expect ann.put("/policy", `{"weekly_cap":6}`).status() == 403 and set_cap(-1).status() == 400
    expect set_cap(6).status() == 200 and launch("b") == "live"

    refusal = set_cap(2)
    expect refusal.status() == 409 and refusal.int_at("warnings.0.emails") == 6
    expect ann.get("/policy").int_at("weekly_cap") == 6

    expect ann.delete("/sequences/b/launch").status() == 403
    expect reviewer().delete("/sequences/b/launch").status() == 204
    expect reviewer().delete("/sequences/b/launch").status() == 404
    expect set_cap(2).status() == 200 and ann.get("/policy").int_at("weekly_cap") == 2
  })
}

test "a lower cap gets 422 if the week that passes it is too long to show" {
  with_server(() => {
    expect set_cap(100_000).status() == 200
    make_live("a", burst(400, pause("w", 1, "e1")))
    expect review_of("a").int_at("most_in_a_week") == 67_200

    refusal = set_cap(5)
    expect refusal.status() == 422 and refusal.text_at("code") == "too_tangled"
    expect saved_cap() == 100_000
  })
}

test "with nothing live, any cap can be set, and a cap of 0 lets no email launch" {
  with_server(() => {
    expect set_cap(0).status() == 200
    _ = save_as(add_marketer("ann"), "a", hello)
    expect launch("a") == "refused"
  })
}
