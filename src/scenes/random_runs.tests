// Edits, launches, stops, resumes and new caps in a random order, against the model.
import random
import server/scenarios { Reply }
import ../draw { pick, random_sequence }
import ../main
import ../model { World }
import ../review
import ../routes { Sequence }
import ./calls {
  add_marketer, launch, outcome, resume, resume_as, reviewer, save_as, saved_cap, saved_sequences,
  saved_world, sequences_in, set_cap, stop, warnings_in, with_server,
}

with main

fn by_name(all: [Sequence]) -> List<Sequence> { all.sorted_by(one => copy one.name) }

// The first of `proposed` is stopped, and `past` has all that has ever been live together.
fn answer_to_resume(proposed: [Sequence], cap: Int, past: [List<Sequence>]) -> Text {
  world = World { sequences: copy proposed }
  if not world.is_safe(cap) { return "refused" }

  gathered = world.gathered() + [proposed[0].name]
  involved = proposed.filter(one => gathered.has(one.name))
  if past.any(together => involved.all(one => together.has(one))) { "live" } else { "unreviewed" }
}

fn expect_reasons(reply: Reply, world: World, cap: Int) {
  if outcome(reply) == "unreviewed" { expect sequences_in(reply) == world.gathered() }
  if outcome(reply) == "refused" {
    shown = warnings_in(reply)
    expect shown == review.of(world.sequences, cap).report.value.warnings[..1]
    expect shown[0].blocks_launch
    world.replay(shown[0], cap)
  }
}

// Returns the kinds of reply that came up.
fn act_at_random(seed: u64, count: Int) -> Set<Text> {
  var rng = random.new(seed), launched = List<Sequence>(), cap = 5, seen = Set<Text>()
  var stopped = List<Sequence>(), past = List<List<Sequence>>()
  ann = add_marketer("ann")
  for _ in 0..count {
    name = pick(edit rng, draw.names)
    drawn = random_sequence(edit rng, name)
    saved = save_as(ann, name, drawn.steps)
    expect saved.status() == 200
    draft = Sequence { ..drawn, version: saved.int_at("version") }
    others = launched.filter(other => other.name != name)
    match rng.below(9) {
      0 | 2 => {
        status = reviewer().delete("/sequences/{name}/launch").status()
        expect status == if others.size < launched.size { 204 } else { 404 }
        stopped = by_name(stopped + launched.filter(one => one.name == name))
        launched = others
        seen.add("stop {status}")
      }
      1 => {
        wanted = rng.below(6)
        status = set_cap(wanted).status()
        expect status == if (World { sequences: launched }).is_safe(wanted) { 200 } else { 409 }
        if status == 200 { cap = wanted }
        seen.add("cap {status}")
      }
      3 | 4 => {
        (kept, reply) = (stopped.filter(one => one.name == name), resume_as(reviewer(), name))
        answer = outcome(reply)
        if kept.is_empty() {
          expect answer == if others.size < launched.size { "is_live" } else { "not_stopped" }
        } else {
          expect answer == answer_to_resume(kept + others, cap, past)
          expect_reasons(reply, World { sequences: kept + others }, cap)
        }

        if answer == "live" { launched = by_name(kept + others) }
        seen.add("resume {answer}")
      }
      else => {
        proposed = World { sequences: by_name([draft] + others) }
        answer = launch(name)
        expect answer == if proposed.is_safe(cap) { "live" } else { "refused" }
        if answer == "live" { launched = proposed.sequences }
        seen.add(answer)
      }
    }

    past.push(launched)
    stopped.retain(one => launched.all(other => other.name != one.name))
    expect saved_world().sequences == launched and saved_cap() == cap
    expect saved_sequences("select name, version, steps::text from stopped order by name")
      == stopped
  }

  seen
}

test "the tables agree with the model after each edit, launch, stop, resume and new cap" {
  set_time_limit(120s)
  with_server(() => {
    expect act_at_random(1, 300).keys().sorted() == [
      "cap 200", "cap 409", "live", "refused", "resume is_live", "resume live",
      "resume not_stopped", "resume refused", "resume unreviewed", "stop 204", "stop 404",
    ]
  })
}

test "the tables agree with the model for any seed" (seed: u64) {
  set_time_limit(120s)
  with_server(() => _ = act_at_random(seed, 15))
}
