// The weekly cap. It can't be lowered past a route that's live, so the cap always holds.
import json { Json }
import server/db { Tx }
import server/http
import server/verbs { Verbs }
import ./access { Credential, Marketer, Policy, Reviewer }
import ./pages { TooTangled }
import ./audit
import ./journeys
import ./live
import ./refusals
import ./routes
import ./safety

pub fn add_routes(edit router: http.Router<Credential>) {
  router.query("GET /policy", show)
  router.change("PUT /policy", set_cap)
}

fn show(_: Marketer, edit tx: Tx) -> Policy { Policy { weekly_cap: live.cap(edit tx) } }

type Cap = Int where it >= 0
data NewPolicy is Json { weekly_cap: Cap }

fn set_cap(reviewer: Reviewer, edit tx: Tx, new: NewPolicy) -> http.Response {
  claim before live.set_cap(_, _, cleared) {
    any live.load(_) returned current {
      cleared.sequences == current.sequences and cleared.cap == new.weekly_cap
    }
  }

  // A cap that what's live keeps is never refused.
  claim live.set_cap called
    or live.load failed _
    or any live.load(_) returned current { not routes.are_safe(current.sequences, new.weekly_cap) }

  sequences = live.load(edit tx).sequences
  if safety.clear(sequences, new.weekly_cap) is some(cleared) {
    live.set_cap(edit tx, reviewer, cleared)
    return http.json(200, json.encode(new))
  }

  found = audit.run_week_only(journeys.join(sequences), new.weekly_cap) catch TooTangled(tangled) {
    fail refusals.too_tangled(tangled)
  }

  refusals.refused("A live route is over that cap. Change or stop its sequences first.", found)
}
