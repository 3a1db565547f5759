// These tests run the real server beside an empty database, on a simulated network and clock.
import random
import sql
import server/access_test { Customer }
import server/scenarios { Reply, anonymous, kill, start }
import server/test_db
import ./build { burst, email, handoff_to_either, pause, written }
import ./draw { pick, random_sequence }
import ./model { World }
import ./review
import ./routes { Sequence }
import ./scenes/calls {
  add_account, add_marketer, add_team, admin, detail_of, goodbye, hello, launch, launch_with,
  listed, make_live, outcome, problems, refusal_to_resume, resume, resume_as, review_of, reviewer,
  save, save_as, saved_cap, saved_sequences, saved_world, sequences_in, set_cap, stamp_of, stop,
  warnings_in, with_rows, with_server,
}
import ./scenes/seeds

with main

// ## Stopped versions

test "a stop keeps the version that it takes down, until the next launch" {
  with_server(() => {
    make_live("welcome", written("email, wait 24, email"))
    was_live = detail_of("welcome").json_at("live")
    expect not detail_of("welcome").contains(`"stopped"`)

    stop("welcome")
    expect reviewer().delete("/sequences/welcome/launch").status() == 404
    save("welcome", written("email"))
    expect detail_of("welcome").json_at("stopped") == was_live
    expect not detail_of("welcome").contains(`"live"`)
    expect listed() == `[{"name":"welcome","owner_id":1,"version":2,"stopped_version":1}]`

    expect launch("welcome") == "live" and not detail_of("welcome").contains(`"stopped"`)
    expect listed() == `[{"name":"welcome","owner_id":1,"version":2,"live_version":2}]`

    stop("welcome")
    expect resume_as(reviewer(), "welcome").int_at("live_version") == 2
  })
}

test "a resume puts back the launch that was stopped, and leaves the draft alone" {
  with_server(() => {
    (ann, rex, sue) = add_team()
    _ = save_as(ann, "welcome", written("email, wait 24, email"))
    receipt = launch_with(rex, "welcome", stamp_of("welcome"))
    _ = save_as(ann, "welcome", burst(3))
    before = detail_of("welcome")
    stop("welcome")
    scenarios.wait(24h)

    resumed = resume_as(sue, "welcome")
    expect resumed.status() == 200 and resumed.body == receipt.body
    expect detail_of("welcome").body == before.body
    expect listed() == `[{"name":"welcome","owner_id":2,"version":3,"live_version":2}]`
  })
}

test "only a reviewer resumes, and only what's stopped" {
  with_server(() => {
    (ann, _, _) = add_team()
    expect refusal_to_resume("welcome") == "409 not_stopped"
    expect launch("welcome") == "live" and refusal_to_resume("welcome") == "409 is_live"

    stop("welcome")
    expect reviewer().delete("/sequences/welcome/launch").status() == 404
    expect resume_as(ann, "welcome").status() == 403
    expect resume_as(anonymous(), "welcome").status() == 401
    expect resume("welcome") == "live" and resume_as(reviewer(), "nothing").status() == 404
  })
}

test "a stopped sequence isn't live until it's resumed, in either order" {
  (first, second) = each(("welcome", "tips"), ("tips", "welcome"))
  with_server(() => {
    make_live("welcome", written("email, wait 24, handoff tips"))
    make_live("tips", written("email, wait 24, email"))
    stop("welcome")
    stop("tips")

    expect resume(first) == "live"
    if first == "welcome" {
      alone = review_of("welcome")
      expect alone.json_at("dormant_handoffs") == `["tips"]` and alone.int_at("most_in_a_week") == 1
    }

    expect resume(second) == "live"
    joined = review_of("welcome")
    expect joined.json_at("connected") == `[{"name":"tips","version":1}]`
    expect joined.int_at("most_in_a_week") == 3
  })
}

test "deleting a sequence clears its stopped version" {
  with_server(() => {
    (ann, _, _) = add_team()
    expect launch("welcome") == "live"
    stop("welcome")
    expect ann.delete("/sequences/welcome").status() == 204

    expect save_as(add_marketer("bo"), "welcome", goodbye).status() == 200
    expect not detail_of("welcome").contains(`"stopped"`)
    expect refusal_to_resume("welcome") == "409 not_stopped"
  })
}

test "a stopped weekly loop can be resumed after a restart" {
  with_server(() => {
    make_live("news", written("email, wait 168, again"))
    stop("news")
    kill()
    start([])
    expect resume_as(reviewer(), "news").int_at("live_version") == 1
  })
}

test "a resume is refused while what has launched since would make it break a rule" {
  (stopped, since, problem) = each(
    ("email, email, email, handoff b", "email, email, email", "over_cap 6 0"),
    ("start b, email, email, email", "email, email, email", "over_cap 6 0"),
    ("handoff b", "handoff a", "loop_without_wait 0 0"),
    ("start b, wait 24, check", "wait 48, email", "email_after_unsubscribe 1 24"),
    ("start b, wait 2161", "wait 2161", "long_overlap 0 2161"),
  )
  with_server(() => {
    make_live("a", written(stopped))
    stop("a")
    make_live("b", written(since))
    save("a", written("wait 1"))  // The gate would clear this.
    expect refusal_to_resume("a") == "409 refused [{problem}]"
    stop("b")
    expect resume("a") == "live" and refusal_to_resume("b") == "409 refused [{problem}]"
  })
}

test "a resume is refused while it's over a cap that was lowered since" {
  with_server(() => {
    make_live("a", written("email, email, email"))
    stop("a")
    expect set_cap(2).status() == 200 and refusal_to_resume("a") == "409 refused [over_cap 3 0]"
    expect set_cap(3).status() == 200 and resume("a") == "live"
  })
}

test "a refused resume shows the stopped steps, and leaves them and the draft as they were" {
  with_server(() => {
    make_live("a", written("email, email, email, handoff b"))
    save("a", written("email"))
    stop("a")
    make_live("b", written("email, email, email"))
    expect refusal_to_resume("a") == "409 refused [over_cap 6 0]"

    shown = model.spots_shown(warnings_in(resume_as(reviewer(), "a"))[0])
    expect shown.map(it => "{it.sequence}.{it.step}").join(" ")
      == "a.s0 a.s1 a.s2 a.s3 b.s0 b.s1 b.s2"
  })
}

test "a resume whose week is too long to show is still refused, with no warning" {
  with_server(() => {
    expect set_cap(100_000).status() == 200
    make_live("a", burst(400, pause("w", 1, "e1")))
    stop("a")
    expect set_cap(5).status() == 200 and refusal_to_resume("a") == "409 refused []"
  })
}

test "a resume can't make a loop live that no review has shown, until one has" {
  with_server(() => {
    make_live("a", written("email, wait 168, handoff b"))
    stop("a")
    make_live("b", written("handoff a"))
    expect refusal_to_resume("a") == "409 unreviewed [b]"

    stop("b")
    expect resume("a") == "live" and refusal_to_resume("b") == "409 unreviewed [a]"
    expect problems(review_of("b")) == ["endless_loop 1 168"] and launch("b") == "live"
    stop("a")
    expect resume("a") == "live"
  })
}

test "a repeat that was live comes back in any order, but not with a new version" {
  (first, second) = each(("a", "b"), ("b", "a"))
  with_server(() => {
    make_live("a", written("email SAVE20, handoff b"))
    make_live("b", written("email SAVE20"))
    for comes_back in ["resumed", "launched"] {
      stop("a")
      stop("b")
      expect (if comes_back == "resumed" { resume(first) } else { launch(first) }) == "live"
      expect resume(second) == "live"
    }

    stop("a")
    make_live("b", written("email SAVE20, wait 1"))
    expect refusal_to_resume("a") == "409 unreviewed [b]"
    make_live("b", written("email SAVE30"))
    expect resume("a") == "live"
  })
}

test "an old repeat on one arm doesn't hide a new one on another" {
  (one, other) = each(("b", "c"), ("c", "b"))
  with_server(() => {
    make_live("b", written("email SAVE20"))
    make_live("a", [email("e", "pick", "SAVE20")] + handoff_to_either(one, other))
    stop("a")
    make_live("c", written("email SAVE20"))
    expect refusal_to_resume("a") == "409 unreviewed [b, c]"
    make_live("c", written("email OTHER"))
    expect resume("a") == "live"
  })
}

test "the stopped version's own repeat doesn't hide a new one that leads into it" {
  with_server(() => {
    make_live("a", written("email SAVE20, wait 24, email SAVE20"))
    stop("a")
    make_live("c", written("email SAVE20, handoff a"))
    expect refusal_to_resume("a") == "409 unreviewed [c]"
    make_live("c", written("email OTHER, handoff a"))
    expect resume("a") == "live"
  })
}

test "a loop is new even if each of its handoffs has been shown on some other lap" {
  with_server(() => {
    make_live("a", written("wait 24, handoff b"))
    make_live("b", handoff_to_either("d", "c"))
    make_live("d", [pause("w", 168, "pick")] + handoff_to_either("a", "b"))
    stop("a")
    make_live("c", written("email, handoff d"))
    expect refusal_to_resume("a") == "409 unreviewed [b, c, d]"
    stop("c")
    expect resume("a") == "live"
  })
}

test "a loop that begins the stopped version on every lap has to have been live with it" {
  with_server(() => {
    make_live("d", written("email"))
    stop("d")
    make_live("p", written("wait 168, start d, again"))
    expect refusal_to_resume("d") == "409 unreviewed [p]"

    expect launch("d") == "live"
    stop("d")
    expect resume("d") == "live"
  })
}

test "a loop that keeps beginning the stopped version doesn't gather what comes after that" {
  steps_of_d = each("email", "email SAVE20")
  with_server(() => {
    make_live("d", written(steps_of_d))
    stop("d")
    make_live("via", written("handoff d"))
    make_live("aside", written("email"))
    make_live("p", written("wait 168, start via, start aside, again"))
    expect refusal_to_resume("d") == "409 unreviewed [p, via]"

    stop("via")
    expect resume("d") == "live"
    if steps_of_d == "email" {
      expect resume("via") == "live"
    } else {
      expect refusal_to_resume("via") == "409 unreviewed [d, p]"
    }
  })
}

test "a resume is refused while it would pass the quota of live steps" {
  set_time_limit(120s)
  with_rows(seeds.live(seeds.numbered(19_999), `[{"type":"wait","id":"w","hours":1}]`), () => {
    ann = add_marketer("ann")
    for name in ["a", "b"] { _ = save_as(ann, name, hello) }
    expect launch("a") == "live"
    stop("a")
    expect launch("b") == "live" and refusal_to_resume("a") == "422 too_many_live_steps"
    stop("b")
    expect resume("a") == "live"
  })
}

// ## Against the model

fn by_name(all: [Sequence]) -> List<Sequence> { all.sorted_by(one => copy one.name) }

// The first of `proposed` is stopped, and `past` has all that has ever been live together.
fn answer_to_resume(proposed: [Sequence], cap: Int, past: [List<Sequence>]) -> Text {
  world = World { sequences: copy proposed }
  if not world.is_safe(cap) { return "refused" }

  gathered = world.gathered() + [proposed[0].name]
  involved = proposed.filter(one => gathered.has(one.name))
  if past.any(together => involved.all(one => together.has(one))) { "live" } else { "unreviewed" }
}

fn expect_reasons(reply: Reply, world: World, cap: Int) {
  if outcome(reply) == "unreviewed" { expect sequences_in(reply) == world.gathered() }
  if outcome(reply) == "refused" {
    shown = warnings_in(reply)
    expect shown == review.of(world.sequences, cap).report.value.warnings[..1]
    expect shown[0].blocks_launch
    world.replay(shown[0], cap)
  }
}

// Returns the kinds of reply that came up.
fn act_at_random(seed: u64, count: Int) -> Set<Text> {
  var rng = random.new(seed), launched = List<Sequence>(), cap = 5, seen = Set<Text>()
  var stopped = List<Sequence>(), past = List<List<Sequence>>()
  ann = add_marketer("ann")
  for _ in 0..count {
    name = pick(edit rng, draw.names)
    drawn = random_sequence(edit rng, name)
    saved = save_as(ann, name, drawn.steps)
    expect saved.status() == 200
    draft = Sequence { ..drawn, version: saved.int_at("version") }
    others = launched.filter(other => other.name != name)
    match rng.below(9) {
      0 | 2 => {
        status = reviewer().delete("/sequences/{name}/launch").status()
        expect status == if others.size < launched.size { 204 } else { 404 }
        stopped = by_name(stopped + launched.filter(one => one.name == name))
        launched = others
        seen.add("stop {status}")
      }
      1 => {
        wanted = rng.below(6)
        status = set_cap(wanted).status()
        expect status == if (World { sequences: launched }).is_safe(wanted) { 200 } else { 409 }
        if status == 200 { cap = wanted }
        seen.add("cap {status}")
      }
      3 | 4 => {
        (kept, reply) = (stopped.filter(one => one.name == name), resume_as(reviewer(), name))
        answer = outcome(reply)
        if kept.is_empty() {
          expect answer == if others.size < launched.size { "is_live" } else { "not_stopped" }
        } else {
          expect answer == answer_to_resume(kept + others, cap, past)
          expect_reasons(reply, World { sequences: kept + others }, cap)
        }

        if answer == "live" { launched = by_name(kept + others) }
        seen.add("resume {answer}")
      }
      else => {
        proposed = World { sequences: by_name([draft] + others) }
        answer = launch(name)
        expect answer == if proposed.is_safe(cap) { "live" } else { "refused" }
        if answer == "live" { launched = proposed.sequences }
        seen.add(answer)
      }
    }

    past.push(launched)
    stopped.retain(one => launched.all(other => other.name != one.name))
    expect saved_world().sequences == launched and saved_cap() == cap
    expect saved_sequences("select name, version, steps::text from stopped order by name")
      == stopped
  }

  seen
}

test "the tables agree with the model after each edit, launch, stop, resume and new cap" {
  set_time_limit(120s)
  with_server(() => {
    expect act_at_random(1, 300).keys().sorted() == [
      "cap 200", "cap 409", "live", "refused", "resume is_live", "resume live",
      "resume not_stopped", "resume refused", "resume unreviewed", "stop 204", "stop 404",
    ]
  })
}

test "the tables agree with the model for any seed" (seed: u64) {
  set_time_limit(120s)
  with_server(() => _ = act_at_random(seed, 15))
}

// ## Every route

fn set_up_marketer(name: Str) -> Customer {
  marketer = add_marketer(name)
  (launched, drafted) = ("{name.lower_ascii()}-live", "{name.lower_ascii()}-draft")
  for sequence in [launched, drafted] { expect save_as(marketer, sequence, hello).status() == 200 }

  expect launch(launched) == "live"
  expect save_as(marketer, drafted, burst(2)).status() == 200
  expect save_as(add_marketer("{name}-colleague"), "{drafted}-too", burst(2)).status() == 200
  expect launch("{drafted}-too") == "live"
  stop("{drafted}-too")
  _ = marketer.get("/sequences?after={marketer.get("/sequences?limit=1").text_at("next")}")

  rex = add_account("{name}-reviewer", "reviewer")
  _ = admin().get("/accounts?after={admin().get("/accounts?limit=1").text_at("next")}")

  others: Sql =
    "select * from sequence where owner_id <> (select id from account where name = {name})"
  stopped_of_others: Sql = """
    select stopped.* from stopped join sequence using (name)
    where owner_id <> (select id from account where name = {name})
    """
  Customer {
    people: [marketer],
    staff: [admin(), rex],
    staff_only: [
      "/accounts/*", "/sequences/:name/launch", "/sequences/:name/resume", "PUT /policy",
    ],
    refused: [(rex, "/accounts/*")],
    never_changes: [
      ([marketer], "select * from launch"),
      ([marketer], stopped_of_others),
      ([marketer], "select * from policy"),
      ([marketer, rex], "select id, name, role, token_hash::text from account"),
      ([marketer], others),
      ([admin()], "select * from sequence where owner_id <> 1"),
    ],
  }
}

// This finds each route by itself, including any that's added later. It also checks that none lets
// anyone but the admin change an account or its token.
test "no route lets a marketer change what's live or the cap, or anyone change another's draft" {
  set_time_limit(5m)
  access_test.run(with_server, set_up_marketer, [:shared("/*")], read_rows: test_db.rows)
}
