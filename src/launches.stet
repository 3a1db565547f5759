// Reviews of a draft, which anyone may read.
import error
import server/db { Tx }
import server/http { SignedIn }
import server/row
import server/verbs { Verbs }
import ./access { Stored }
import ./audit { TooTangled }
import ./journeys { Sequence }
import ./review { Review }
import ./steps { Name }

pub fn add_routes(edit router: http.Router<Text>) {
  router.read("GET /sequences/:name/review", show_review)
}

fn show_review(_: SignedIn<Text>, request: http.Request, name: Name) -> Review {
  proposal = db.snapshot(tx => propose(edit tx, name))
  request.compute(() => review_of(proposal))
}

// What would be live if a draft were launched. The draft is first.
data Proposal { sequences: List<Sequence>, cap: Int }

fn propose(edit tx: Tx, name: Str) -> Proposal {
  stored = error.found(tx.one<Stored>("select * from {access.all_sequences()} where name = {name}"))
  draft = Sequence { name, version: stored.version, steps: stored.draft.value }
  cap = row.required(tx.one<Int>("select weekly_cap from {access.policy()}"))
  Proposal { sequences: [draft], cap }
}

fn review_of(proposal: Proposal) -> Review {
  review.of(proposal.sequences, proposal.cap) catch TooTangled(_) { fail too_tangled() }
}

fn too_tangled() -> error.Error {
  error.new(
    422,
    "Showing the problems would take over {audit.max_steps_shown} steps. Look for a loop that barely waits.",
    code: "too_tangled",
  )
}
