import random
import ./build { sequence, written }
import ./draw { names, random_sequences }
import ./model { World }

// Each change stops that sequence if it's live, and otherwise makes it live.
fn history_of(changes: [Text]) -> History {
  var all = List<Spell>()
  for name in changes {
    if all.find_where(spell => spell.name == name and spell.last_id is none) is some(at) {
      all[at].last_id = all.size
    } else {
      all.push(Spell { name, id: all.size + 1, last_id: none })
    }
  }

  History { spells: all.group_by(spell => copy spell.name) }
}

type Pick = Int where 0 <= it < 4

test "spells say just which sequences have been live at once" (picks: List<Pick>) {
  changes = picks.map(at => names[at])
  var current = Set<Text>(), past = List<Set<Text>>()
  for name in changes {
    if not current.add(name) { _ = current.swap_remove(name) }
    past.push(current)
  }

  history = history_of(changes)
  groups: List<List<Str>> = [["a", "b"], ["d", "b"], ["c", "a", "b"], ["d", "c", "b", "a", "d"]]
  for group in groups {
    expect history.were_live_at_once(group) == past.any(live => group.all(name => live.has(name)))
  }
}

fn is_seen(changes: [Text], steps: [Str]) -> Bool {
  proposed = List.filled_by(steps.size, at => sequence(names[at], written(steps[at])))
  history_of(changes).unreviewed(proposed) is none
}

test "a loop or a repeat is new if its sequences have never been live at once" {
  steps: List<Str> = each(
    ["wait 24, handoff b", "handoff a"],
    ["email SAVE20, handoff b", "email save20"],
    ["email SAVE20", "email SAVE20, handoff a"],
    ["start b, start b", "email SAVE20"],
    ["email SAVE20", "start a, email SAVE20"],
  )
  expect is_seen(["a", "b", "a"], steps) and not is_seen(["a", "a", "b"], steps)
}

test "a problem that was already live, or only the stopped version's own, isn't new" {
  steps: List<Str> = each(
    ["email, handoff b", "email"],
    ["handoff b", "email SAVE20, wait 168, again"],
    ["email SAVE20, wait 168, again", "email, handoff a"],
    ["handoff b", "start c, email SAVE20", "email SAVE20"],
  )
  expect is_seen(["a", "a", "b", "c"], steps)
}

test "a loop is new if its sequences have only been live in pairs" {
  ring: List<Str> = ["wait 1, handoff b", "handoff c", "handoff a"]
  expect not is_seen(["a", "b", "b", "c", "a", "b"], ring)
}

test "a newcomer blocks a resume just when it shares a loop or a repeat with it" (seed: u64) {
  set_time_limit(120s)
  var rng = random.new(seed)
  for _ in 0..20 {
    proposed = random_sequences(edit rng)
    gathered = World { sequences: proposed }.gathered()
    for newcomer in proposed[1..] {
      changes = names.filter(name => name != newcomer.name) + [proposed[0].name, newcomer.name]
      expect history_of(changes).unreviewed(proposed)
        == if gathered.has(newcomer.name) { some(gathered) } else { none }
    }
  }
}

test "a new repeat is found however many other offers come before it" {
  many = List.filled_by(130, n => "email {n}").join(", ") + ", handoff b"
  offer = each(0, 63, 64, 127, 129, 130)
  expect is_seen(["a", "a", "b"], [many, "email {offer}"]) == (offer == 130)
}
