// Draws a few small sequences, so that they often hand to each other and share offers.
import random
import ./build { arm, branch, email, handoff, pause, start }
import ./routes { Sequence }
import ./steps { Arm, Condition, Step }

pub const names: List<Text> = ["a", "b", "c", "d"]
const waits: List<Int> = [0, 12, 24, 84, 100, 167, 168]

pub fn pick<T: Copy + Owned>(edit rng: random.Rng, choices: [T]) -> T {
  choices[rng.below(choices.size)]
}

// Each step leads to the next, so all can be reached. An arm or the last step may go anywhere, and
// a branch may have more arms that lead to handoffs.
pub fn random_sequence(edit rng: random.Rng, name: Text) -> Sequence {
  size = 1 + rng.below(5)
  var made = List<Step>(), exits = List<Step>()
  for at in 0..size {
    (id, is_last) = ("s{at}", at == size - 1)
    anywhere: Text? = if rng.below(3) == 0 { none } else { "s{rng.below(size)}" }
    next: Text? = if is_last { anywhere } else { "s{at + 1}" }
    offer: Text? = if rng.below(2) == 0 { none } else { "offer {rng.below(3)}" }
    made.push(match rng.below(if is_last { 12 } else { 5 }) {
      0 | 1 => email(id, next, offer)
      2 | 3 => pause(id, pick(edit rng, waits), next)
      4 => {
        var arms: List<Arm> = [arm(random_condition(edit rng), anywhere), arm(:otherwise, next)]
        for _ in 0..rng.below(3) {
          arms.push(arm(random_condition(edit rng), "x{exits.size}"))
          exits.push(handoff("x{exits.size}", pick(edit rng, names)))
        }

        branch(id, arms)
      }
      else => handoff(id, pick(edit rng, names))
    })
  }

  Sequence { name, version: 1 + rng.below(9), steps: made + exits }
}

const strand_waits: List<Int> = [0, 12, 24, 24, 48, 84, 167, 168, 1_080, 2_160]

// The same, with starts. They mostly lead to later names, so that many can go live together.
pub fn random_starter(edit rng: random.Rng, name: Text) -> Sequence {
  size = 1 + rng.below(6)
  later = names.filter(other => other > name) + ["absent"]
  var made = List<Step>()
  for at in 0..size {
    (id, is_last) = ("s{at}", at == size - 1)
    anywhere: Text? = if rng.below(4) > 0 { none } else { "s{rng.below(size)}" }
    next: Text? = if is_last { anywhere } else { "s{at + 1}" }
    offer: Text? = if rng.below(3) > 0 { none } else { "offer {rng.below(3)}" }
    target = if rng.below(8) == 0 { pick(edit rng, names) } else { pick(edit rng, later) }
    made.push(match rng.below(if is_last { 14 } else { 12 }) {
      0..=2 => email(id, next, offer)
      3..=5 => pause(id, pick(edit rng, strand_waits), next)
      6 | 7 => branch(id, [arm(:unsubscribed, anywhere), arm(:otherwise, next)])
      8 => branch(id, [arm(:opened, anywhere), arm(random_condition(edit rng), next)])
      9..=11 => start(id, target, next)
      else => handoff(id, target)
    })
  }

  Sequence { name, version: 1, steps: made }
}

// A sequence of either kind for each name, in any order.
pub fn random_sequences(edit rng: random.Rng) -> List<Sequence> {
  var made = List<Sequence>()
  for name in names {
    is_plain = rng.below(3) == 0
    made.push(
      if is_plain { random_sequence(edit rng, name) } else { random_starter(edit rng, name) }
    )
  }

  rng.shuffle(edit made)
  made
}

fn random_condition(edit rng: random.Rng) -> Condition {
  if rng.below(3) == 0 { :unsubscribed } else { :opened }
}
