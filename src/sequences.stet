// Marketers write sequences here. Saving one only changes its draft.
import error
import json { Json }
import sql { Row }
import server/db { Tx }
import server/http { SignedIn }
import server/row
import server/verbs { Verbs }
import ./access
import ./steps { Flaw, Name, Steps }

pub fn add_routes(edit router: http.Router<Text>) {
  router.change("PUT /sequences/:name", save_draft)
}

data Draft is Json { steps: Steps }
data Saved is Json, Row { name: Text, version: Int }

// The version only goes up if the steps differ, so it's safe to send a draft twice.
fn save_draft(marketer: SignedIn<Text>, edit tx: Tx, name: Name, draft: Draft) -> Saved {
  if steps.first_flaw(draft.steps) is some(flaw) { fail explain(flaw) }

  own = access.own_sequences(marketer)
  written = json.AsText(copy draft.steps)
  updated = tx.execute_one<Saved>("""
    update {own} set version = version + (draft <> {written})::int, draft = {written}
    where name = {name} returning name, version
    """)
  if updated is some(saved) { return saved }
  if exists(edit tx, name) { fail not_yours() }

  row.required(
    tx.execute_one<Saved>(
      "insert into {own} (name, draft) values ({name}, {written}) returning name, version"
    )
  )
}

fn explain(flaw: Flaw) -> error.Error {
  match flaw {
    :too_long =>
      error.bad_request("A sequence can have {steps.max_size} steps and arms.", "too_long")
    :repeated_id(at) => error.bad_request("steps[{at}] has an earlier step's id.", "repeated_id")
    :unknown_next(at) => error.bad_request("steps[{at}] leads to an unknown id.", "unknown_next")
    :unreachable(at) => error.bad_request("No route leads to steps[{at}].", "unreachable")
  }
}

fn exists(edit tx: Tx, name: Str) -> Bool {
  tx.one<Text>("select name from {access.all_sequences()} where name = {name}") is not none
}

fn not_yours() -> error.Error {
  error.new(403, "That sequence belongs to another marketer.", code: "not_yours")
}
