// What a review shows.
import server/scenarios { anonymous }
import ../build { arm, branch, burst, either, email, hub, newsletter, pause, written }
import ../draw
import ../main
import ../model
import ../steps { Arm, Step }
import ./calls {
  add_marketer, detail_of, launch, launch_with, make_live, outcome, problems, resume_as, review_of,
  reviewer, save, save_as, set_cap, stop, warnings_in, with_rows, with_server,
}
import ./seeds

with main

test "a review shows a draft's busiest week, day by day" {
  with_server(() => {
    ann = add_marketer("ann")
    _ = save_as(ann, "daily", [email("tip", "sleep"), pause("sleep", 24, "tip")])
    shown = ann.get("/sequences/daily/review")
    expect shown.json_at("can_launch") == "false"
    expect shown.int_at("cap") == 5 and shown.int_at("most_in_a_week") == 7
    expect shown.text_at("warnings.0.problem") == "over_cap"
    expect shown.int_at("warnings.0.emails") == 7 and shown.int_at("warnings.0.days.size") == 7
    expect shown.json_at("warnings.0.days.6")
      == `{"day":7,"emails":1,"steps":[`
        + `{"hour":0,"sequence":"daily","step":"tip","action":"email","subject":"About tip"}]}`

    expect review_of("absent").status() == 404
    expect anonymous().get("/sequences/daily/review").status() == 401
    _ = save_as(ann, "daily", burst(400, pause("w", 1, "e1")))
    expect review_of("daily").status() == 422
  })
}

test "an example shows which arm the prospect takes, with its note" {
  big_firm = Arm { when: :matches, note: "Big firm", next: "e1" }
  steps = [email("e", "b"), branch("b", [big_firm, arm(:otherwise)])] + burst(5)
  with_server(() => {
    save("a", steps)
    shown = review_of("a")
    expect problems(shown) == ["over_cap 6 0"]
    expect shown.json_at("warnings.0.days.0.steps.2")
      == `{"hour":0,"sequence":"a","step":"b","action":"arm","when":"matches","note":"Big firm"}`
  })
}

test "offers that differ only by odd spaces are one offer, and keep their spelling" {
  (first, second, is_repeat) = each(
    ("20% off", "20%\u{A0}off", true),
    ("20% off", "20%  off", true),
    ("SAVE20", "SAVE20\u{200B}", true),
    ("SAVE20", "SAVE 20", false),
    ("İNDİRİM", "indirim", false),
  )
  with_server(() => {
    save("a", written("email {first}, email {second}"))
    shown = review_of("a")
    expect problems(shown).join(", ") == if is_repeat { "repeated_offer 2 0" } else { "" }
    for at, offer in [first, second] {
      expect detail_of("a").text_at("steps.{at}.offer") == offer
      if is_repeat {
        expect shown.text_at("warnings.0.days.0.steps.{at}.offer") == offer
      }
    }
  })
}

test "a long review has pages, and only the last has the stamp" {
  set_time_limit(120s)
  with_server(() => {
    ann = add_marketer("ann")
    for name in draw.names {
      _ = save_as(ann, name, newsletter(name).steps)
      expect launch(name) == "live"
    }

    _ = save_as(ann, "welcome", hub(draw.names))
    first = review_of("welcome")
    expect first.json_at("can_launch") == "true" and not first.contains(`"stamp"`)

    path = "/sequences/welcome/review?after={first.text_at("next")}"
    expect set_cap(6).status() == 200 and outcome(reviewer().get(path)) == "review_changed"
    expect outcome(reviewer().get("/sequences/welcome/review?after=1")) == "review_changed"
    expect set_cap(5).status() == 200

    last = reviewer().get(path)
    expect first.int_at("warnings.size") + last.int_at("warnings.size") == 4 + 4 * 52
    expect outcome(launch_with(reviewer(), "welcome", first.text_at("next"))) == "review_changed"
    expect outcome(launch_with(reviewer(), "welcome", last.text_at("stamp"))) == "live"
  })
}

test "a review reads every live sequence, with as many as the quota allows" {
  set_time_limit(120s)
  many = seeds.live(seeds.numbered(19_999), `[{"type":"handoff","id":"go","sequence":"last"}]`)
  with_rows(many, () => {
    ann = add_marketer("ann")
    _ = save_as(ann, "last", burst(1))
    expect review_of("last").int_at("connected.size") == 19_999
    _ = save_as(ann, "last", burst(2))
    expect review_of("last").text_at("code") == "too_many_live_steps"
  })
}

// ## Which example a flood gets

test "a flood's example takes the first arm, if that fits" {
  (one, other, size, hours) = each(("w", "e1", 10, 2), ("e1", "w", 8, 0))
  steps = [email("e", "b"), either("b", one, other), pause("w", 1, "v"), pause("v", 1, "e1")]
  with_server(() => {
    save("a", steps + burst(5))
    shown = review_of("a")
    expect problems(shown) == ["over_cap 6 {hours}"] and shown.json_at("warnings.0.lead_in") == "[]"
    expect shown.int_at("warnings.0.days.0.steps.size") == size
  })
}

// The draft sends 6 in a week, which has to be shown in this many steps wherever it's refused.
fn expect_flood_shown(name: Str, steps: [Step], size: Int) {
  save(name, steps)
  reviewed = review_of(name)
  expect reviewed.status() == 200 and reviewed.json_at("can_launch") == "false"

  expect set_cap(6).status() == 200 and launch(name) == "live"
  lowered = set_cap(5)
  stop(name)
  expect set_cap(5).status() == 200
  resumed = resume_as(reviewer(), name)
  for reply in [lowered, resumed] { expect reply.status() == 409 and outcome(reply) == "refused" }

  for reply in [reviewed, lowered, resumed] {
    [warning] = warnings_in(reply).filter(it => it.problem == :over_cap) else panic("no flood")
    expect warning.emails == 6 and warning.lead_in.size + model.spots_shown(warning).size == size
  }
}

test "a flood between strands is shown whichever arm comes first" {
  (one, other) = each(("poll", "long"), ("long", "poll"))
  poll = List.filled_by(12, n => either("b{n}", if n < 11 { "b{n + 1}" } else { "poll" }, "e1"))
  trial = [either("b", one, other), pause("poll", 1, "b0")] + poll + [pause("long", 2_160, "e1")]
  with_server(() => {
    make_live("trial", trial + burst(3))
    expect_flood_shown("main", written("start trial, wait 2160, email, email, email"), 11)
  })
}

test "a flood on one path is shown whichever arm comes first" {
  (one, other) = each(("w", "e1"), ("e1", "w"))
  lap = List.filled_by(160, n => branch("b{n}", [
    arm(:otherwise, if n < 159 { "b{n + 1}" } else { "b" }),
  ]))
  steps = [email("e", "b"), either("b", one, other), pause("w", 1, "b0")] + lap + burst(5)
  with_server(() => expect_flood_shown("a", steps, 8))
}
