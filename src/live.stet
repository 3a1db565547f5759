// What's live, what's stopped, and the cap. Only this module writes them, and it only makes live
// what safety.stet has cleared. What's live is read back before a write commits, since a proof
// can't see what a statement does. Transactions are serializable, so what `load` returned still
// holds at the commit.
import json
import sql { Row }
import server/db { Tx }
import server/row
import ./access { Launched, Reviewer }
import ./routes { Sequence }
import ./safety { Cleared }
import ./spells

pub data Live { sequences: List<Sequence>, cap: Int }

pub fn load(edit tx: Tx) -> Live {
  claim if succeeds {
    any cap(_) returned saved { result.cap == saved }
  }

  claim if succeeds {
    any Tx.all<Launched>(_, _) returned rows {
      result.sequences.size == rows.size and every at, saved in rows {
        result.sequences[at].name == saved.name and result.sequences[at].steps == saved.steps.value
      }
    }
  }

  launched = tx.all<Launched>("select * from {access.launches()} order by name")
  Live {
    sequences: launched.map(it => Sequence {
      name: it.name,
      version: it.version,
      steps: it.steps.value,
    }),
    cap: cap(edit tx),
  }
}

pub fn cap(edit tx: Tx) -> Int {
  row.required(tx.one<Int>("select weekly_cap from {access.policy()}"))
}

// Whether these are what's live with their first launched, in place of any version that's live.
pub spec fn Live.would_become(self, proposed: [Sequence], cap: Int) -> Bool {
  cap == @cap and proposed.size > 0 and every other: Sequence {
    proposed[1..].has(other) == (@sequences.has(other) and other.name != proposed[0].name)
  }
}

// What would be live after a launch. The draft comes first.
pub fn Live.with_draft(self, draft: Sequence) -> Live {
  claim @would_become(result.sequences, result.cap) and result.sequences[0] == draft

  Live { sequences: [draft] + @sequences.filter(other => other.name != draft.name), cap: @cap }
}

// Whether the tables have been read, and kept rules 1 to 3 and 9.
spec fn were_found_safe() -> Bool {
  any load(_) returned saved { routes.are_safe(saved.sequences, saved.cap) }
}

// Makes the first of the cleared sequences live.
pub fn launch(edit tx: Tx, reviewer: Reviewer, cleared: Cleared) -> Launched {
  claim if succeeds {
    after db.Db.write() returned _ { were_found_safe() }
  }

  sequence = cleared.sequences[0]
  launches = access.launches_for_reviewer(reviewer)
  tx.execute("delete from {launches} where name = {sequence.name}")
  launched = row.required(tx.execute_one<Launched>("""
    insert into {launches} (name, version, steps, reviewer_id)
    values ({sequence.name}, {sequence.version}, {json.AsText(copy sequence.steps)}, {reviewer.id})
    returning *
    """))
  clear_stopped(edit tx, reviewer, sequence.name)
  spells.begin(edit tx, reviewer, sequence)
  read_back(edit tx, cleared.sequences, cleared.cap)
  launched
}

// The first of the cleared sequences is a stopped version, which goes live with the record that it
// had.
pub fn resume(edit tx: Tx, reviewer: Reviewer, cleared: Cleared) -> Launched {
  claim if succeeds {
    after db.Db.write() returned _ { were_found_safe() }
  }

  name = cleared.sequences[0].name
  resumed = row.required(tx.execute_one<Launched>("""
    insert into {access.launches_for_reviewer(reviewer)} (name, version, steps, reviewer_id, launched_at)
    select name, version, steps, reviewer_id, launched_at from {access.stopped()} where name = {name}
    returning *
    """))
  clear_stopped(edit tx, reviewer, name)
  spells.begin(edit tx, reviewer, cleared.sequences[0])
  read_back(edit tx, cleared.sequences, cleared.cap)
  resumed
}

pub fn set_cap(edit tx: Tx, reviewer: Reviewer, cleared: Cleared) {
  claim if succeeds {
    after db.Db.write() returned _ { were_found_safe() }
  }

  tx.must_change("update {access.policy_for_reviewer(reviewer)} set weekly_cap = {cleared.cap}")
  read_back(edit tx, cleared.sequences, cleared.cap)
}

// This panics instead of failing, so that no handler can catch it and go on to commit.
fn read_back(edit tx: Tx, expected: [Sequence], cap: Int) {
  saved = load(edit tx)
  if not saved.is_just(expected, cap) { panic("a write to what's live saves what was expected") }
  proof routes.fewer_are_safe(saved.sequences, expected, cap)
}

// The order doesn't matter, and no two that are saved share a name.
fn Live.is_just(self, expected: [Sequence], cap: Int) -> Bool {
  claim if result {
    @cap == cap and every sequence in @sequences { expected.has(sequence) }
  }

  var positions = Map<Str, Int>()
  for at, sequence in expected { positions[sequence.name] = at }

  @cap == cap and @sequences.size == expected.size and @sequences.all(sequence => {
    positions.get(sequence.name) is some(at) and expected[at] == sequence
  })
}

// ## Stopping

// This needs no clearing, since it only takes routes away or ends them sooner. It's the way out if
// another program has made the tables unsafe, so it mustn't depend on any steps being readable.
pub fn stop(edit tx: Tx, reviewer: Reviewer, name: Str) {
  claim if succeeds {
    outline.calls[0].result is some(first) and after db.Db.write() returned _ {
      (any outline(_) returned left { left == first.without(name) })
        and any outline_of_stopped(_, asked) returned some(kept) {
          asked == name and first.sequences.has(kept)
        }
    }
  }

  before = outline(edit tx)
  clear_stopped(edit tx, reviewer, name)  // An older build that's still serving may have left one.
  tx.execute("""
    insert into {access.stopped_for_reviewer(reviewer)} (name, version, steps, reviewer_id, launched_at)
    select name, version, steps, reviewer_id, launched_at from {access.launches()} where name = {name}
    """)
  tx.must_change("delete from {access.launches_for_reviewer(reviewer)} where name = {name}")
  spells.end(edit tx, reviewer, name)
  if outline(edit tx) != before.without(name) { panic("a stop only takes its own sequence away") }
  if outline_of_stopped(edit tx, name) is not some(kept) or not before.sequences.has(kept) {
    panic("a stop keeps the version that it takes down")
  }
}

fn clear_stopped(edit tx: Tx, reviewer: Reviewer, name: Str) {
  tx.execute("delete from {access.stopped_for_reviewer(reviewer)} where name = {name}")
}

// What's live and the cap, with a hash in place of each sequence's steps.
data Outline { sequences: List<Fingerprint>, cap: Int }
data Fingerprint is Row { name: Text, version: Int, hash: Text }

const fingerprint: Sql =
  "name, version, encode(sha256(convert_to(steps::text, 'UTF8')), 'hex') as hash"

fn outline(edit tx: Tx) -> Outline {
  sequences = tx.all<Fingerprint>("select {fingerprint} from {access.launches()} order by name")
  Outline { sequences, cap: cap(edit tx) }
}

fn outline_of_stopped(edit tx: Tx, name: Str) -> Fingerprint? {
  tx.one<Fingerprint>("select {fingerprint} from {access.stopped()} where name = {name}")
}

fn Outline.without(self, name: Str) -> Outline {
  Outline { sequences: @sequences.filter(sequence => sequence.name != name), cap: @cap }
}
