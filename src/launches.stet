// Anyone may read a draft's review. A reviewer launches the draft by quoting the review's stamp,
// and may later stop it and resume it.
import error
import json { Json }
import server/db { Tx }
import server/http
import server/verbs { Verbs }
import ./access { Credential, Marketer, Reviewer }
import ./pages { TooTangled }
import ./live { Live }
import ./refusals { refused, review_changed, too_tangled, unreviewed }
import ./review { Changed, Review }
import ./routes { Sequence }
import ./safety
import ./sequences
import ./spells { History }
import ./steps { Name }

pub fn add_routes(edit router: http.Router<Credential>) {
  router.read("GET /sequences/:name/review", show_review)
  router.change("POST /sequences/:name/launch", launch)
  router.change("DELETE /sequences/:name/launch", stop)
  router.change("POST /sequences/:name/resume", resume)
}

data Paging is http.Query { after: Text? }

fn show_review(_: Marketer, request: http.Request, name: Name, paging: Paging) -> Review {
  claim if succeeds {
    any propose(_, proposed) returned proposal {
      proposed == name and any review_of(shown, after) returned told {
        shown == proposal and after == paging.after and told == result
      }
    }
  }

  proposal = db.snapshot(tx => propose(edit tx, name))
  request.compute(() => review_of(proposal, paging.after))
}

data Approval is Json { stamp: Text }
data Receipt is Json { name: Text, live_version: Int, launched_at: Moment }

fn launch(reviewer: Reviewer, edit tx: Tx, name: Name, approval: Approval) -> Receipt {
  // What goes live was read in this transaction, cleared, and is what the reviewer was shown.
  claim before live.launch(_, _, cleared) {
    any propose(_, proposed) returned proposal {
      proposed == name
        and cleared.sequences == proposal.sequences
        and cleared.cap == proposal.cap
        and approval.stamp == review.stamp_of(proposal.sequences, proposal.cap)
    }
  }

  // With the current review's stamp, a launch that keeps the rules is never refused.
  claim after propose(_, _) returned proposal {
    if approval.stamp == review.stamp_of(proposal.sequences, proposal.cap)
        and routes.are_safe(proposal.sequences, proposal.cap) {
      live.launch called
    }
  }

  proposal = propose(edit tx, name)
  if review.stamp_of(proposal.sequences, proposal.cap) != approval.stamp { fail review_changed() }

  // The review only covers connected sequences, but the gate is given all of them.
  cleared = safety.clear(proposal.sequences, proposal.cap)
    else fail error.conflict("The review has a problem that blocks a launch.", code: "refused")
  launched = live.launch(edit tx, reviewer, cleared)
  Receipt { name, live_version: launched.version, launched_at: launched.launched_at }
}

fn stop(reviewer: Reviewer, edit tx: Tx, name: Name) { live.stop(edit tx, reviewer, name) }

// The cap and the other sequences may have changed since the stop, so this passes the gate again.
fn resume(reviewer: Reviewer, edit tx: Tx, name: Name) -> http.Response {
  // What goes live is the stopped version that this transaction read, and so never the draft.
  claim before live.resume(_, _, cleared) {
    any sequences.find_stopped(_, asked) returned some(kept) {
      asked == name
        and cleared.sequences.first()
          == Sequence { name, version: kept.version, steps: kept.steps.value }
    }
  }

  claim before live.resume(_, _, cleared) {
    any History.unreviewed(_, proposed) returned none { proposed == cleared.sequences }
  }

  // A resume that's refused has written nothing.
  claim live.resume called or db.Db.write never called

  // A resume that keeps the rules, with no problem that's new, is never refused.
  claim after beside_live(_, _) returned proposal {
    if routes.are_safe(proposal.sequences, proposal.cap) {
      live.resume called or spells.load failed _ or History.unreviewed returned some(_)
    }
  }

  // A refusal's warning is true of the stopped version and what's live.
  claim before refused(_, shown) {
    any beside_live(_, _) returned proposal {
      every warning in shown { warning.is_true_of(proposal.sequences, proposal.cap) }
    }
  }

  _ = error.found(sequences.find(edit tx, name))
  if sequences.find_launch(edit tx, name) is not none {
    fail error.conflict("The sequence is already live.", code: "is_live")
  }

  kept = sequences.find_stopped(edit tx, name)
    else fail error.conflict("The sequence has no stopped version.", code: "not_stopped")
  proposal = beside_live(edit tx, Sequence { name, version: kept.version, steps: kept.steps.value })
  cleared = safety.clear(proposal.sequences, proposal.cap) else return refused(
    "The stopped version now has a problem that blocks it.",
    review.first_blocker(proposal.sequences, proposal.cap),
  )
  if spells.load(edit tx).unreviewed(proposal.sequences) is some(others) {
    return unreviewed(others)
  }

  resumed = live.resume(edit tx, reviewer, cleared)
  receipt = Receipt { name, live_version: resumed.version, launched_at: resumed.launched_at }
  http.json(200, json.encode(receipt))
}

// Every review reads all that's live, so this bounds its time and memory.
const max_live_steps = 20_000

fn propose(edit tx: Tx, name: Str) -> Live {
  // It's the stored draft with all else that's live, under the stored cap.
  claim if succeeds {
    any live.load(_) returned current { current.would_become(result.sequences, result.cap) }
  }

  claim if succeeds {
    any sequences.find(_, asked) returned some(stored) {
      asked == name
        and result.sequences[0]
          == Sequence { name, version: stored.version, steps: stored.draft.value }
    }
  }

  stored = error.found(sequences.find(edit tx, name))
  beside_live(edit tx, Sequence { name, version: stored.version, steps: stored.draft.value })
}

fn beside_live(edit tx: Tx, first: Sequence) -> Live {
  proposal = live.load(edit tx).with_draft(first)
  if proposal.sequences.sum(sequence => steps.total_size(sequence.steps)) > max_live_steps {
    fail error.new(422, "Only {max_live_steps} steps can be live at once.", "too_many_live_steps")
  }

  proposal
}

fn review_of(proposal: Live, after: Str?) -> Review {
  claim if routes.are_safe(proposal.sequences, proposal.cap) and after is none { succeeds }
  claim if succeeds {
    result.report.value.is_true_of(proposal.sequences, proposal.cap, after is none)
      and result.is_stamped_for(proposal.sequences, proposal.cap)
  }

  review.of(proposal.sequences, proposal.cap, after) catch e {
    match e {
      Changed(_) => fail review_changed()
      TooTangled(tangled) => fail too_tangled(tangled)
    }
  }
}
