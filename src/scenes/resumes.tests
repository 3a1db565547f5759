// Stopping a sequence, and resuming it.
import server/scenarios { anonymous, kill, start }
import ../build { burst, email, handoff_to_either, pause, written }
import ../main
import ../model
import ./calls {
  add_marketer, add_team, detail_of, goodbye, hello, launch, launch_with, listed, make_live,
  problems, refusal_to_resume, resume, resume_as, review_of, reviewer, save, save_as, set_cap,
  stamp_of, stop, warnings_in, with_rows, with_server,
}
import ./seeds

with main

test "a stop keeps the version that it takes down, until the next launch" {
  with_server(() => {
    make_live("welcome", written("email, wait 24, email"))
    was_live = detail_of("welcome").json_at("live")
    expect not detail_of("welcome").contains(`"stopped"`)

    stop("welcome")
    expect reviewer().delete("/sequences/welcome/launch").status() == 404
    save("welcome", written("email"))
    expect detail_of("welcome").json_at("stopped") == was_live
    expect not detail_of("welcome").contains(`"live"`)
    expect listed() == `[{"name":"welcome","owner_id":1,"version":2,"stopped_version":1}]`

    expect launch("welcome") == "live" and not detail_of("welcome").contains(`"stopped"`)
    expect listed() == `[{"name":"welcome","owner_id":1,"version":2,"live_version":2}]`

    stop("welcome")
    expect resume_as(reviewer(), "welcome").int_at("live_version") == 2
  })
}

test "a resume puts back the launch that was stopped, and leaves the draft alone" {
  with_server(() => {
    (ann, rex, sue) = add_team()
    _ = save_as(ann, "welcome", written("email, wait 24, email"))
    receipt = launch_with(rex, "welcome", stamp_of("welcome"))
    _ = save_as(ann, "welcome", burst(3))
    before = detail_of("welcome")
    stop("welcome")
    scenarios.wait(24h)

    resumed = resume_as(sue, "welcome")
    expect resumed.status() == 200 and resumed.body == receipt.body
    expect detail_of("welcome").body == before.body
    expect listed() == `[{"name":"welcome","owner_id":2,"version":3,"live_version":2}]`
  })
}

test "only a reviewer resumes, and only what's stopped" {
  with_server(() => {
    (ann, _, _) = add_team()
    expect refusal_to_resume("welcome") == "409 not_stopped"
    expect launch("welcome") == "live" and refusal_to_resume("welcome") == "409 is_live"

    stop("welcome")
    expect reviewer().delete("/sequences/welcome/launch").status() == 404
    expect resume_as(ann, "welcome").status() == 403
    expect resume_as(anonymous(), "welcome").status() == 401
    expect resume("welcome") == "live" and resume_as(reviewer(), "nothing").status() == 404
  })
}

test "a stopped sequence isn't live until it's resumed, in either order" {
  (first, second) = each(("welcome", "tips"), ("tips", "welcome"))
  with_server(() => {
    make_live("welcome", written("email, wait 24, handoff tips"))
    make_live("tips", written("email, wait 24, email"))
    stop("welcome")
    stop("tips")

    expect resume(first) == "live"
    if first == "welcome" {
      alone = review_of("welcome")
      expect alone.json_at("dormant_handoffs") == `["tips"]` and alone.int_at("most_in_a_week") == 1
    }

    expect resume(second) == "live"
    joined = review_of("welcome")
    expect joined.json_at("connected") == `[{"name":"tips","version":1}]`
    expect joined.int_at("most_in_a_week") == 3
  })
}

test "deleting a sequence clears its stopped version" {
  with_server(() => {
    (ann, _, _) = add_team()
    expect launch("welcome") == "live"
    stop("welcome")
    expect ann.delete("/sequences/welcome").status() == 204

    expect save_as(add_marketer("bo"), "welcome", goodbye).status() == 200
    expect not detail_of("welcome").contains(`"stopped"`)
    expect refusal_to_resume("welcome") == "409 not_stopped"
  })
}

test "a stopped weekly loop can be resumed after a restart" {
  with_server(() => {
    make_live("news", written("email, wait 168, again"))
    stop("news")
    kill()
    start([])
    expect resume_as(reviewer(), "news").int_at("live_version") == 1
  })
}

// ## Resumes that would break a rule or a quota

test "a resume is refused while what has launched since would make it break a rule" {
  (stopped, since, problem) = each(
    ("email, email, email, handoff b", "email, email, email", "over_cap 6 0"),
    ("start b, email, email, email", "email, email, email", "over_cap 6 0"),
    ("handoff b", "handoff a", "loop_without_wait 0 0"),
    ("start b, wait 24, check", "wait 48, email", "email_after_unsubscribe 1 24"),
    ("start b, wait 2161", "wait 2161", "long_overlap 0 2161"),
  )
  with_server(() => {
    make_live("a", written(stopped))
    stop("a")
    make_live("b", written(since))
    save("a", written("wait 1"))  // The gate would clear this.
    expect refusal_to_resume("a") == "409 refused [{problem}]"
    stop("b")
    expect resume("a") == "live" and refusal_to_resume("b") == "409 refused [{problem}]"
  })
}

test "a resume is refused while it's over a cap that was lowered since" {
  with_server(() => {
    make_live("a", written("email, email, email"))
    stop("a")
    expect set_cap(2).status() == 200 and refusal_to_resume("a") == "409 refused [over_cap 3 0]"
    expect set_cap(3).status() == 200 and resume("a") == "live"
  })
}

test "a refused resume shows the stopped steps, and leaves them and the draft as they were" {
  with_server(() => {
    make_live("a", written("email, email, email, handoff b"))
    save("a", written("email"))
    stop("a")
    make_live("b", written("email, email, email"))
    expect refusal_to_resume("a") == "409 refused [over_cap 6 0]"

    shown = model.spots_shown(warnings_in(resume_as(reviewer(), "a"))[0])
    expect shown.map(it => "{it.sequence}.{it.step}").join(" ")
      == "a.s0 a.s1 a.s2 a.s3 b.s0 b.s1 b.s2"
  })
}

test "a resume whose week is too long to show is still refused, with no warning" {
  with_server(() => {
    expect set_cap(100_000).status() == 200
    make_live("a", burst(400, pause("w", 1, "e1")))
    stop("a")
    expect set_cap(5).status() == 200 and refusal_to_resume("a") == "409 refused []"
  })
}

test "a resume is refused while it would pass the quota of live steps" {
  set_time_limit(120s)
  with_rows(seeds.live(seeds.numbered(19_999), `[{"type":"wait","id":"w","hours":1}]`), () => {
    ann = add_marketer("ann")
    for name in ["a", "b"] { _ = save_as(ann, name, hello) }
    expect launch("a") == "live"
    stop("a")
    expect launch("b") == "live" and refusal_to_resume("a") == "422 too_many_live_steps"
    stop("b")
    expect resume("a") == "live"
  })
}

// ## Loops and repeats that no review has shown

test "a resume can't make a loop live that no review has shown, until one has" {
  with_server(() => {
    make_live("a", written("email, wait 168, handoff b"))
    stop("a")
    make_live("b", written("handoff a"))
    expect refusal_to_resume("a") == "409 unreviewed [b]"

    stop("b")
    expect resume("a") == "live" and refusal_to_resume("b") == "409 unreviewed [a]"
    expect problems(review_of("b")) == ["endless_loop 1 168"] and launch("b") == "live"
    stop("a")
    expect resume("a") == "live"
  })
}

test "a repeat that was live comes back in any order, but not with a new version" {
  (first, second) = each(("a", "b"), ("b", "a"))
  with_server(() => {
    make_live("a", written("email SAVE20, handoff b"))
    make_live("b", written("email SAVE20"))
    for comes_back in ["resumed", "launched"] {
      stop("a")
      stop("b")
      expect (if comes_back == "resumed" { resume(first) } else { launch(first) }) == "live"
      expect resume(second) == "live"
    }

    stop("a")
    make_live("b", written("email SAVE20, wait 1"))
    expect refusal_to_resume("a") == "409 unreviewed [b]"
    make_live("b", written("email SAVE30"))
    expect resume("a") == "live"
  })
}

test "an old repeat on one arm doesn't hide a new one on another" {
  (one, other) = each(("b", "c"), ("c", "b"))
  with_server(() => {
    make_live("b", written("email SAVE20"))
    make_live("a", [email("e", "pick", "SAVE20")] + handoff_to_either(one, other))
    stop("a")
    make_live("c", written("email SAVE20"))
    expect refusal_to_resume("a") == "409 unreviewed [b, c]"
    make_live("c", written("email OTHER"))
    expect resume("a") == "live"
  })
}

test "the stopped version's own repeat doesn't hide a new one that leads into it" {
  with_server(() => {
    make_live("a", written("email SAVE20, wait 24, email SAVE20"))
    stop("a")
    make_live("c", written("email SAVE20, handoff a"))
    expect refusal_to_resume("a") == "409 unreviewed [c]"
    make_live("c", written("email OTHER, handoff a"))
    expect resume("a") == "live"
  })
}

test "a loop is new even if each of its handoffs has been shown on some other lap" {
  with_server(() => {
    make_live("a", written("wait 24, handoff b"))
    make_live("b", handoff_to_either("d", "c"))
    make_live("d", [pause("w", 168, "pick")] + handoff_to_either("a", "b"))
    stop("a")
    make_live("c", written("email, handoff d"))
    expect refusal_to_resume("a") == "409 unreviewed [b, c, d]"
    stop("c")
    expect resume("a") == "live"
  })
}

test "a loop that begins the stopped version on every lap has to have been live with it" {
  with_server(() => {
    make_live("d", written("email"))
    stop("d")
    make_live("p", written("wait 168, start d, again"))
    expect refusal_to_resume("d") == "409 unreviewed [p]"

    expect launch("d") == "live"
    stop("d")
    expect resume("d") == "live"
  })
}

test "a loop that keeps beginning the stopped version doesn't gather what comes after that" {
  steps_of_d = each("email", "email SAVE20")
  with_server(() => {
    make_live("d", written(steps_of_d))
    stop("d")
    make_live("via", written("handoff d"))
    make_live("aside", written("email"))
    make_live("p", written("wait 168, start via, start aside, again"))
    expect refusal_to_resume("d") == "409 unreviewed [p, via]"

    stop("via")
    expect resume("d") == "live"
    if steps_of_d == "email" {
      expect resume("via") == "live"
    } else {
      expect refusal_to_resume("via") == "409 unreviewed [d, p]"
    }
  })
}
