// Several callers act at once, in each order that the simulation tries.
import tasks
import server/test_db
import ../build { burst, handoff, written }
import ../main
import ./calls {
  add_account, add_marketer, admin, can_sign_in, hello, launch, launch_with, listed, make_live,
  outcome, resume, resume_as, reviewer, save, save_as, saved_cap, saved_world, set_cap, stamp_of,
  stop, with_server, with_token,
}

with main

// ## Tokens

test "if a reviewer asks for a new token just as theirs is ended, they're still locked out" {
  with_server(() => {
    clients = [add_account("eve", "reviewer"), admin()]
    replies = simulate(only: [], () => {
      tasks.map_index(2, i => clients[i].post("/accounts/2/token", ""))
    })

    expect with_token("next", replies[1].text_at("token")).get("/policy").status() == 200
    expect replies[0].status() is 401 | 403 and not can_sign_in(clients[0])
  })
}

test "if a token is ended and replaced at once, it stops, and the list says if the new one works" {
  with_server(() => {
    eve = add_account("eve", "reviewer")
    replies = simulate(only: [], () => tasks.map_index(3, i => match i {
      0 => admin().post("/accounts/2/token", "")
      1 => admin().delete("/accounts/2/token")
      else => eve.put("/policy", `{"weekly_cap":50}`)
    }))

    expect replies[1].status() == 204 and not can_sign_in(eve)
    expect admin().get("/accounts").json_at("items.1.has_token")
      == "{can_sign_in(with_token("next", replies[0].text_at("token")))}"
    expect (replies[2].status(), saved_cap()) is (200, 50) | (401, 5)
  })
}

// ## Drafts and launches

test "when two marketers take a name at once, one of them gets it" {
  with_server(() => {
    marketers = [add_marketer("ann"), add_marketer("bo")]
    statuses = simulate(only: [], () => {
      tasks.map_index(2, i => save_as(marketers[i], "a", hello).status())
    })

    expect statuses.sorted() == [200, 403]
  })
}

test "an edit at the same time as a launch never goes live unread" {
  with_server(() => {
    ann = add_marketer("ann")
    _ = save_as(ann, "a", burst(1))
    stamp = stamp_of("a")
    replies = simulate(only: [], () => tasks.map_index(2, i => {
      if i == 0 { launch_with(reviewer(), "a", stamp) } else { save_as(ann, "a", burst(2)) }
    }))

    expect replies[1].int_at("version") == 2
    live_steps = saved_world().sequences.flat_map(one => copy one.steps)
    if outcome(replies[0]) == "live" {
      expect live_steps == burst(1)
    } else {
      expect outcome(replies[0]) == "review_changed" and live_steps.is_empty()
    }
  })
}

test "of two launches at once that are only safe apart, one goes live" {
  with_server(() => {
    ann = add_marketer("ann")
    _ = save_as(ann, "a", burst(3, handoff("go", "b")))
    _ = save_as(ann, "b", burst(3))
    (names, stamps) = (["a", "b"], [stamp_of("a"), stamp_of("b")])
    outcomes = simulate(only: [], () => {
      tasks.map_index(2, i => outcome(launch_with(reviewer(), names[i], stamps[i])))
    })

    expect outcomes.sorted() == ["live", "review_changed"]
    expect test_db.rows("select name from launch").size == 1
  })
}

test "of two launches at once that would run side by side over the cap, one goes live" {
  with_server(() => {
    make_live("hub", written("start x, handoff y"))
    names = ["x", "y"]
    for name in names { save(name, written("email, email, email")) }
    stamps = names.map(name => stamp_of(name))
    outcomes = simulate(only: [], () => {
      tasks.map_index(2, i => outcome(launch_with(reviewer(), names[i], stamps[i])))
    })

    expect outcomes.sorted() == ["live", "review_changed"]
    expect test_db.rows("select name from launch").size == 2
  })
}

test "a launch and a lower cap at once can't both succeed" {
  with_server(() => {
    _ = save_as(add_marketer("ann"), "a", burst(4))
    stamp = stamp_of("a")
    statuses = simulate(only: [], () => tasks.map_index(2, i => {
      if i == 0 { launch_with(reviewer(), "a", stamp).status() } else { set_cap(3).status() }
    }))

    expect statuses.sorted() == [200, 409]
    is_live = test_db.rows("select name from launch").size == 1
    expect reviewer().get("/policy").int_at("weekly_cap") == if is_live { 5 } else { 3 }
  })
}

test "a stop, a launch that needs it and a lower cap, all at once, leave what's live safe" {
  with_server(() => {
    ann = add_marketer("ann")
    _ = save_as(ann, "a", burst(2, handoff("go", "b")))
    _ = save_as(ann, "b", burst(3))
    stamp_of_b_alone = stamp_of("b")
    expect launch("a") == "live"
    statuses = simulate(only: [], () => tasks.map_index(3, i => match i {
      0 => reviewer().delete("/sequences/a/launch").status()
      1 => launch_with(reviewer(), "b", stamp_of_b_alone).status()
      else => set_cap(2).status()
    }))

    expect statuses[0] == 204 and statuses[1..].sorted() == [200, 409]
    live_names = saved_world().sequences.map(one => one.name).join(" ")
    expect (live_names, saved_cap()) == if statuses[1] == 200 { ("b", 5) } else { ("", 2) }
  })
}

// ## Resumes

test "of two resumes at once that only work apart, one goes live" {
  (a, b, refusal) = each(
    ("email, email, email, handoff b", "email, email, email", "refused"),
    ("wait 1, handoff b", "handoff a", "unreviewed"),
  )
  with_server(() => {
    names = ["a", "b"]
    for i, steps in [a, b] {
      make_live(names[i], written(steps))
      stop(names[i])
    }

    outcomes = simulate(only: [], () => tasks.map_index(2, i => resume(names[i])))
    expect outcomes.sorted() == ["live", refusal]
    expect test_db.rows("select from launch").size == 1
    expect test_db.rows("select from stopped").size == 1
  })
}

test "a resume and a lower cap at once can't both succeed" {
  with_server(() => {
    make_live("a", written("email, email, email"))
    stop("a")
    statuses = simulate(only: [], () => tasks.map_index(2, i => {
      if i == 0 { resume_as(reviewer(), "a").status() } else { set_cap(2).status() }
    }))

    expect statuses.sorted() == [200, 409]
    expect (saved_world().sequences.size, saved_cap())
      == if statuses[0] == 200 { (1, 5) } else { (0, 2) }
  })
}

test "a resume at the same time as a launch of the draft leaves the draft live" {
  with_server(() => {
    make_live("a", written("email"))
    stop("a")
    save("a", written("email, email"))
    stamp = stamp_of("a")
    outcomes = simulate(only: [], () => tasks.map_index(2, i => {
      if i == 0 { resume("a") } else { outcome(launch_with(reviewer(), "a", stamp)) }
    }))

    expect outcomes[0] is "live" | "is_live" and outcomes[1] == "live"
    expect listed() == `[{"name":"a","owner_id":1,"version":2,"live_version":2}]`
  })
}

test "a resume and a deletion at once can't both succeed" {
  with_server(() => {
    make_live("a", written("email"))
    stop("a")
    statuses = simulate(only: [], () => tasks.map_index(2, i => {
      (if i == 0 { resume_as(reviewer(), "a") } else { admin().delete("/sequences/a") }).status()
    }))

    expect (statuses[0], statuses[1], saved_world().sequences.size) is (200, 409, 1) | (404, 204, 0)
  })
}
