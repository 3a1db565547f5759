// What's live, and the cap. Only this module writes either, and it only adds what safety.stet has
// cleared. Transactions are serializable, so what `load` returned still holds when a write commits.
import json
import server/db { Tx }
import server/http { Staff }
import server/row
import ./access { Launched }
import ./routes { Sequence }
import ./safety { Cleared }

pub data Live { sequences: List<Sequence>, cap: Int }

pub fn load(edit tx: Tx) -> Live {
  launched = tx.all<Launched>("select * from {access.launches()} order by name")
  Live {
    sequences: launched.map(it => Sequence {
      name: it.name,
      version: it.version,
      steps: it.steps.value,
    }),
    cap: cap(edit tx),
  }
}

pub fn cap(edit tx: Tx) -> Int {
  row.required(tx.one<Int>("select weekly_cap from {access.policy()}"))
}

// Whether these are what's live with their first launched, in place of any version that's live.
pub spec fn Live.would_become(self, proposed: [Sequence], cap: Int) -> Bool {
  cap == @cap and proposed.size > 0 and every other: Sequence {
    proposed[1..].has(other) == (@sequences.has(other) and other.name != proposed[0].name)
  }
}

// What would be live after a launch. The draft comes first.
pub fn Live.with_draft(self, draft: Sequence) -> Live {
  claim @would_become(result.sequences, result.cap) and result.sequences[0] == draft

  Live { sequences: [draft] + @sequences.filter(other => other.name != draft.name), cap: @cap }
}

// Makes the first of the cleared sequences live.
pub fn launch(edit tx: Tx, reviewer: Staff<Text>, cleared: Cleared) -> Launched {
  sequence = cleared.sequences[0]
  launches = access.launches_for_reviewer(reviewer)
  tx.execute("delete from {launches} where name = {sequence.name}")
  row.required(tx.execute_one<Launched>("""
    insert into {launches} (name, version, steps, reviewer_id)
    values ({sequence.name}, {sequence.version}, {json.AsText(copy sequence.steps)}, {reviewer.id}::text::bigint)
    returning *
    """))
}

pub fn set_cap(edit tx: Tx, reviewer: Staff<Text>, cleared: Cleared) {
  tx.must_change("update {access.policy_for_reviewer(reviewer)} set weekly_cap = {cleared.cap}")
}

// This needs no clearing, since it only takes routes away or ends them sooner.
pub fn stop(edit tx: Tx, reviewer: Staff<Text>, name: Str) {
  tx.must_change("delete from {access.launches_for_reviewer(reviewer)} where name = {name}")
}
