// A slow, plain reading of the rules for starts. It takes one prospect through every way that all
// their strands could go together, a step at a time, and calls none of the code that it checks.
import ./model { Spot, World, beside, start_of }

// It gives up after this many states, since a loop that starts more strands has very many.
const max_states = 10_000

// A strand reaches its step in `due` hours.
data Strand is Ordered { due: Int, sequence: Text, step: Text }

// One of a branch's arms, by its position.
data Choice { branch: Spot, arm: Int }

// One strand takes a step, or else `hours` pass.
data Turn {
  strands: List<Strand>,
  hours: Int = 0,
  is_email: Bool = false,
  unsubscribe: Choice? = none,
}

fn joined_by(others: [Strand], spots: [Spot?], due: Int = 0) -> List<Strand> {
  added =
    spots.filter_map(spot => spot.map(it => Strand { due, sequence: it.sequence, step: it.step }))
  (copy others + added).sorted()
}

fn turns(world: World, strands: [Strand], has_unsubscribed: Bool) -> List<Turn> {
  soonest = strands.first() else return []
  if soonest.due > 0 {
    return [
      Turn {
        strands: strands.map(it => Strand { ..it, due: it.due - soonest.due }),
        hours: soonest.due,
      },
    ]
  }

  (spot, others) = (Spot { sequence: soonest.sequence, step: soonest.step }, strands[1..])
  match world.step_at(spot) {
    :email(it) => [Turn { strands: joined_by(others, [beside(spot, it.next)]), is_email: true }]
    :wait(it) => [Turn { strands: joined_by(others, [beside(spot, it.next)], it.hours) }]
    :handoff(it) => [Turn { strands: joined_by(others, [world.start(it.sequence)]) }]
    :start(it) => [
      Turn { strands: joined_by(others, [world.start(it.sequence), beside(spot, it.next)]) },
    ]
    :branch(it) => {
      is_forced = has_unsubscribed and it.arms.any(arm => arm.when == :unsubscribed)
      var found: List<Turn> = [Turn { strands: copy others }]  // No arm matches.
      for position, arm in it.arms {
        is_leaving = arm.when == :unsubscribed
        if is_forced and not is_leaving { continue }
        found.push(Turn {
          strands: joined_by(others, [beside(spot, arm.next)]),
          unsubscribe: if is_leaving { Choice { branch: spot, arm: position } } else { none },
        })
      }

      found
    }
  }
}

fn beginnings(world: World) -> List<List<Strand>> {
  world.sequences.map(sequence => joined_by([], [start_of(sequence)]))
}

// `hour` counts from the beginning of the week, if it has begun.
data Inbox { strands: List<Strand>, hour: Int? = none, emails: Int = 0 }

// The week may begin at any step. It's none if the search gave up.
pub fn most_in_a_week(world: World) -> Int? {
  var most = 0, seen = Set<Inbox>(), pending = beginnings(world).map(strands => Inbox { strands })
  while pending.pop() is some(inbox) {
    if not seen.add(inbox) { continue }
    if seen.size > max_states { return none }

    most = max(most, inbox.emails)
    if inbox.hour is none { pending.push(Inbox { ..inbox, hour: 0 }) }
    for turn in turns(world, inbox.strands, false) {
      hour = inbox.hour.map(it => it + turn.hours)
      if hour is some(it) and it >= 7 * 24 { continue }
      emails = if turn.is_email and hour is not none { inbox.emails + 1 } else { inbox.emails }
      pending.push(Inbox { strands: turn.strands, hour, emails })
    }
  }

  most
}

// `first` is an arm that was taken in the first hour that any was, and `is_later` if that's over.
data Leaver { strands: List<Strand>, first: Choice? = none, is_later: Bool = false }

// A branch is listed once for each of its arms that leaks to another strand, and not on its own
// path. It's none if the search gave up.
pub fn leaks_between_strands(world: World) -> List<Spot>? {
  var leaks = Set<Choice>(), seen = Set<Leaver>()
  var pending = beginnings(world).map(strands => Leaver { strands })
  while pending.pop() is some(leaver) {
    if not seen.add(leaver) { continue }
    if seen.size > max_states { return none }

    for turn in turns(world, leaver.strands, leaver.is_later) {
      if turn.is_email and leaver.is_later and leaver.first is some(first) { leaks.add(first) }
      is_later = leaver.is_later or (leaver.first is not none and turn.hours > 0)
      pending.push(Leaver {
        strands: turn.strands,
        first: leaver.first else turn.unsubscribe,
        is_later,
      })

      if not is_later and turn.unsubscribe is not none {
        pending.push(Leaver { strands: turn.strands, first: turn.unsubscribe })
      }
    }
  }

  leaks.keys().filter(it => not leaks_on_its_path(world, it)).map(it => it.branch)
}

fn leaks_on_its_path(world: World, choice: Choice) -> Bool {
  :branch(branch) = world.step_at(choice.branch) else panic("only a branch has arms")
  next = beside(choice.branch, branch.arms[choice.arm].next) else return false
  world.onward(next).any(spot => world.is_email(spot))
}
