// The tables aren't as this server would have left them.
import json
import random
import sim
import sql
import server/test_db
import ../build { burst, written }
import ../draw { pick, random_sequence }
import ../main
import ./calls {
  detail_of, hello, launch, launch_with, listed, make_live, problems, refusal_to_resume, review_of,
  reviewer, save, save_as, set_cap, stamp_of, with_rows,
}
import ./seeds

with main

// ## Another program has written them

test "if another program makes what's live unsafe, nothing launches until a reviewer stops it" {
  with_rows(seeds.live(["spin"], seeds.spin), () => {
    save("a", burst(1))
    expect launch("a") == "refused" and set_cap(9).status() == 409
    expect reviewer().delete("/sequences/spin/launch").status() == 204
    expect launch("a") == "live"
  })
}

test "a resume that another program's sequence blocks doesn't blame a loop that only warns" {
  hourly = `[{"type":"wait","id":"w","hours":1,"next":"w"}]`
  rows =
    seeds.live(["spin"], seeds.spin) + [seeds.drafts(["a"], hourly), seeds.stopped("a", hourly)]
  with_rows(rows, () => {
    expect problems(review_of("a")) == ["endless_loop 0 1"]
    expect refusal_to_resume("a") == "409 refused []"
  })
}

// The server can't read these steps, since it allows no wait of over ten years.
test "a reviewer can stop a sequence that another program made live with steps that can't be read" {
  with_rows(seeds.live(["odd"], `[{"type":"wait","id":"w","hours":100000}]`), () => {
    expect reviewer().delete("/sequences/odd/launch").status() == 204
    expect save_as(reviewer(), "odd", hello).status() == 200
    expect detail_of("odd").int_at("stopped.version") == 1 and refusal_to_resume("odd") == "500"
    save("a", burst(1))
    expect launch("a") == "live"
  })
}

// JSON that another program might save as steps: a sequence with one word changed, or no sequence.
fn damaged_steps(edit rng: random.Rng) -> Text {
  if rng.below(4) == 0 { return pick<Text>(edit rng, ["[]", "\{}", "null", "[1]"]) }

  var pieces = json.encode(random_sequence(edit rng, "a").steps).split('"').map(piece => copy piece)
  quoted = 2 * rng.below(pieces.size / 2) + 1
  pieces[quoted] = pick<Text>(edit rng, ["", "sms", "Not A Name", "hours", "s0", "s9"])
  pieces.join("\"")
}

test "whatever is live, a stop takes that sequence away and leaves the rest" (seed: u64) {
  set_time_limit(120s)
  var rng = random.new(seed)
  damaged = draw.names.map(name => seeds.launches([name], damaged_steps(edit rng)))
  with_rows([seeds.drafts(draw.names, "[]")] + damaged, () => {
    for name in draw.names {
      others = test_db.rows("select * from launch where name <> {name} order by name")
      own = test_db.rows("select * from launch where name = {name}")
      expect reviewer().delete("/sequences/{name}/launch").status() == 204
      expect test_db.rows("select * from launch order by name") == others
      expect test_db.rows("select * from stopped where name = {name}") == own
    }
  })
}

// ## A write saves something else

// The trigger stands in for a statement that doesn't do what it was meant to.
test "a launch, a stop or a new cap is undone if it saves something else" {
  sim.allow_panics(3)
  faulty: Sql = """
    create function zero_cap() returns trigger language plpgsql as
      'begin update policy set weekly_cap = 0 where weekly_cap <> 0; return null; end';
    create trigger zero_cap after insert or delete on launch for each row execute function zero_cap();
    create trigger zero_cap after update on policy for each row execute function zero_cap()
    """
  with_rows(seeds.live(["a"], seeds.one_email) + [faulty], () => {
    save("b", burst(1))
    expect launch_with(reviewer(), "b", stamp_of("b")).status() == 500
    expect reviewer().delete("/sequences/a/launch").status() == 500
    expect set_cap(4).status() == 500
    expect test_db.rows("select name, weekly_cap from launch, policy") == [["a", "5"]]
  })
}

test "a resume is undone if it saves other steps" {
  sim.allow_panics(1)
  faulty: Sql = """
    create function use_draft() returns trigger language plpgsql as
      'begin new.steps = (select draft from sequence); return new; end';
    create trigger use_draft before insert on launch for each row execute function use_draft()
    """
  kept = seeds.one_email.replace("Hello", "Kept")
  with_rows([seeds.drafts(["a"], seeds.one_email), seeds.stopped("a", kept), faulty], () => {
    expect refusal_to_resume("a") == "500"
  })
}

test "a stop is undone if it keeps other steps" {
  sim.allow_panics(1)
  faulty: Sql = """
    create function empty_steps() returns trigger language plpgsql as
      'begin new.steps = ''[]''; return new; end';
    create trigger empty_steps before insert on stopped for each row execute function empty_steps()
    """
  with_rows([faulty], () => {
    make_live("a", written("email"))
    expect reviewer().delete("/sequences/a/launch").status() == 500
    expect listed() == `[{"name":"a","owner_id":1,"version":1,"live_version":1}]`
  })
}
