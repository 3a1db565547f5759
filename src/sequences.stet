// Marketers write sequences here. Saving one only changes its draft.
import error
import json { Json }
import sql { Row }
import server/db { Page, Tx }
import server/http
import server/owned
import server/row
import server/verbs { Verbs }
import ./access { Credential, Launched, Marketer, Stored }
import ./steps { Flaw, Name, Steps }

pub fn add_routes(edit router: http.Router<Credential>) {
  router.read("GET /sequences", list)
  router.query("GET /sequences/:name", show)
  router.change("PUT /sequences/:name", save_draft)
  router.change("DELETE /sequences/:name", remove)
}

data Summary is Json, Row {
  name: Text,
  owner_id: Int,
  version: Int,
  live_version: Int?,
  stopped_version: Int?,
}

fn list(_: Marketer, paging: owned.Wanted<100>) -> Page<Summary> {
  rows: sql.Rows<Summary> = """
    select draft.name, draft.owner_id, draft.version, live.version as live_version,
      kept.version as stopped_version
    from {access.all_sequences()} draft
      left join {access.launches()} live using (name)
      left join {access.stopped()} kept using (name)
    """
  db.page<Summary>(rows, "name", paging.page())
}

data Detail is Json {
  name: Text,
  owner_id: Int,
  version: Int,
  steps: Steps,
  live: Version?,
  stopped: Version?,
}

data Version { version: Int, reviewer_id: Int, launched_at: Moment, steps: Steps? }

fn show(_: Marketer, edit tx: Tx, name: Name) -> Detail {
  stored = error.found(find(edit tx, name))
  live = find_launch(edit tx, name).map(launched => Version {
    version: launched.version,
    reviewer_id: launched.reviewer_id,
    launched_at: launched.launched_at,
    steps: launched.steps.value,
  })

  Detail {
    name,
    owner_id: stored.owner_id,
    version: stored.version,
    steps: stored.draft.value,
    live,
    stopped: show_stopped(edit tx, name),
  }
}

data Unparsed is Row { version: Int, reviewer_id: Int, launched_at: Moment, steps: Text }

// A stop is the way out if another program has launched steps that can't be read. Those are left
// out here, so that they don't go on hiding the draft.
fn show_stopped(edit tx: Tx, name: Str) -> Version? {
  kept = try tx.one<Unparsed>("select * from {access.stopped()} where name = {name}")
  Version {
    version: kept.version,
    reviewer_id: kept.reviewer_id,
    launched_at: kept.launched_at,
    steps: json.try_decode<Steps>(kept.steps),
  }
}

const max_sequences_each = 1_000

data Draft is Json { steps: Steps }
data Saved is Json, Row { name: Text, version: Int }

// The version only goes up if the steps differ, so it's safe to send a draft twice.
fn save_draft(marketer: Marketer, edit tx: Tx, name: Name, draft: Draft) -> Saved {
  claim before db.Db.write() { steps.have_distinct_ids(draft.steps) }

  if steps.first_flaw(draft.steps) is some(flaw) { fail explain(flaw) }

  own = access.own_sequences(marketer)
  written = json.AsText(copy draft.steps)
  updated = tx.execute_one<Saved>("""
    update {own} set version = version + (draft <> {written})::int, draft = {written}
    where name = {name} returning name, version
    """)
  if updated is some(saved) { return saved }
  if find(edit tx, name) is not none { fail not_yours() }
  if row.required(tx.one<Int>("select count(*) from {own}")) >= max_sequences_each {
    fail error.conflict("A marketer can have {max_sequences_each} sequences.", "too_many_sequences")
  }

  row.required(
    tx.execute_one<Saved>(
      "insert into {own} (name, draft) values ({name}, {written}) returning name, version"
    )
  )
}

fn explain(flaw: Flaw) -> error.Error {
  match flaw {
    :too_long =>
      error.bad_request("A sequence can have {steps.max_size} steps and arms.", "too_long")
    :repeated_id(at) => error.bad_request("steps[{at}] has an earlier step's id.", "repeated_id")
    :unknown_next(at) => error.bad_request("steps[{at}] leads to an unknown id.", "unknown_next")
    :unreachable(at) => error.bad_request("No route leads to steps[{at}].", "unreachable")
  }
}

fn remove(marketer: Marketer, edit tx: Tx, name: Name) {
  stored = error.found(find(edit tx, name))
  if stored.owner_id != marketer.id { fail not_yours() }
  if find_launch(edit tx, name) is not none {
    fail error.conflict("A reviewer has to stop the sequence first.", code: "is_live")
  }

  tx.must_change("delete from {access.own_sequences(marketer)} where name = {name}")
}

pub fn find(edit tx: Tx, name: Str) -> Stored? {
  tx.one<Stored>("select * from {access.all_sequences()} where name = {name}")
}

pub fn find_launch(edit tx: Tx, name: Str) -> Launched? {
  tx.one<Launched>("select * from {access.launches()} where name = {name}")
}

pub fn find_stopped(edit tx: Tx, name: Str) -> Launched? {
  tx.one<Launched>("select * from {access.stopped()} where name = {name}")
}

fn not_yours() -> error.Error {
  error.new(403, "That sequence belongs to another marketer.", code: "not_yours")
}
