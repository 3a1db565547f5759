// Short ways for tests to write steps.
import ./routes { Sequence }
import ./steps { Arm, Branch, Condition, Email, Handoff, Start, Step, Wait }

pub fn sequence(name: Text, all: [Step]) -> Sequence {
  Sequence { name, version: 1, steps: copy all }
}

pub fn email(id: Text, next: Text? = none, offer: Text? = none) -> Step {
  :email(Email { id, subject: "About {id}", offer, next })
}

pub fn pause(id: Text, hours: Int, next: Text? = none) -> Step { :wait(Wait { id, hours, next }) }

pub fn branch(id: Text, arms: [Arm]) -> Step { :branch(Branch { id, arms: copy arms }) }

pub fn arm(when: Condition, next: Text? = none) -> Arm { Arm { when, next } }

pub fn handoff(id: Text, sequence: Text) -> Step { :handoff(Handoff { id, sequence }) }

pub fn start(id: Text, sequence: Text, next: Text? = none) -> Step {
  :start(Start { id, sequence, next })
}

// Emails with no wait between them, from "e1" on, and then the step `last`.
pub fn burst(count: Int, last: Step? = none) -> List<Step> {
  var made = List<Step>()
  for n in 1..count { made.push(email("e{n}", "e{n + 1}")) }
  made.push(email("e{count}", last.map(step => copy step.id())))
  if last is some(step) { made.push(step) }
  made
}

// A year of weekly emails, each with its own offer and a way to unsubscribe, which then begins
// again.
pub fn newsletter(name: Text) -> Sequence {
  var made = List<Step>()
  for week in 0..52 {
    made.push(email("e{week}", "b{week}", "{name} offer {week}"))
    made.push(branch("b{week}", [arm(:unsubscribed), arm(:otherwise, "w{week}")]))
    made.push(pause("w{week}", 168, "e{(week + 1) % 52}"))
  }

  sequence(name, made)
}

// Hands each prospect to one of these sequences.
pub fn hub(targets: [Text]) -> List<Step> {
  [branch("pick", targets.map(target => arm(:matches, target)))]
    + targets.map(target => handoff(target, target))
}

pub fn either(id: Text, clicked: Text, otherwise: Text) -> Step {
  branch(id, [arm(:clicked, clicked), arm(:otherwise, otherwise)])
}

// The branch "pick", which hands off to one of two sequences.
pub fn handoff_to_either(one: Text, other: Text) -> List<Step> {
  [either("pick", one, other), handoff(one, one), handoff(other, other)]
}

// Steps that run in the order given, as in "email SAVE20, wait 24, check, start tips, handoff bye".
// A check is a branch whose `unsubscribed` arm ends, and a last "again" goes back to the first
// step.
pub fn written(text: Str) -> List<Step> {
  parts = text.split_text(", ").list()
  count = parts.count(part => part != "again")
  List.filled_by(count, at => {
    (id, (kind, detail)) = ("s{at}", parts[at].cut(' '))
    next: Text? = if at + 1 < parts.size { "s{(at + 1) % count}" } else { none }
    match (kind, detail) {
      ("email", offer) => email(id, next, offer.map(it => copy it))
      ("wait", some(hours)) => pause(id, hours.to_int() else panic("not a number"), next)
      ("check", none) => branch(id, [arm(:unsubscribed), arm(:otherwise, next)])
      ("start", some(target)) => start(id, target, next)
      ("handoff", some(target)) => handoff(id, target)
      else => panic("no such step")
    }
  })
}
