// Runs the real server beside an empty database, on a simulated network and clock, and calls it.
// The tests in this folder share these helpers.
import json
import sql
import server/db { Schema }
import server/scenarios { Reply, TestClient, as_user }
import server/test_db
import ../database
import ../main { admin_token }
import ../model { World }
import ../routes { Sequence }
import ../steps { Email, Step, Steps }
import ../warnings { Warning }

pub fn with_server(scene: fn()) { with_rows([], scene) }

// The database has these rows before the server starts.
pub fn with_rows(inserts: [Sql], scene: fn()) {
  with_old_rows(database.Migrations.steps.size, inserts, scene)
}

// The rows were written by an older build, which had only this many migrations.
pub fn with_old_rows(migrations: Int, inserts: [Sql], scene: fn()) {
  test_db.run(main.main, database.Migrations.steps[..migrations], inserts: inserts, scene)
}

// ## Accounts

pub fn with_token(name: Str, token: Str) -> TestClient {
  as_user(name).with_header("authorization", "Bearer {token}")
}

pub fn admin() -> TestClient { with_token("admin", admin_token) }

// The admin is a reviewer too, so a test that only needs one doesn't have to add any.
pub fn reviewer() -> TestClient { admin() }

pub fn add_marketer(name: Str) -> TestClient { add_account(name, "marketer") }

pub fn add_account(name: Str, role: Str) -> TestClient {
  body = json.object().text("name", name).text("role", role).finish()
  give_token(name, admin().post("/accounts", body).int_at("id"))
}

// Adds the marketer Ann (2), who has saved `welcome`, and the reviewers Rex (3) and Sue (4).
pub fn add_team() -> (TestClient, TestClient, TestClient) {
  ann = add_marketer("ann")
  expect save_as(ann, "welcome", hello).status() == 200
  (ann, add_account("rex", "reviewer"), add_account("sue", "reviewer"))
}

pub fn give_token(name: Str, id: Int) -> TestClient {
  reply = admin().post("/accounts/{id}/token", "")
  expect reply.status() == 201
  with_token(name, reply.text_at("token"))
}

pub fn can_sign_in(client: TestClient) -> Bool {
  status = client.get("/policy").status()
  expect status is 200 | 401
  status == 200
}

// ## Drafts

pub const hello: List<Step> = [:email(Email { id: "hello", subject: "Hello" })]
pub const goodbye: List<Step> = [:email(Email { id: "goodbye", subject: "Goodbye" })]

pub fn save_as(client: TestClient, name: Str, steps: [Step]) -> Reply {
  client.put("/sequences/{name}", "\{\"steps\":{json.encode(steps)}}")
}

// The admin saves a draft, which has to work.
pub fn save(name: Str, steps: [Step]) { expect save_as(admin(), name, steps).status() == 200 }

pub fn detail_of(name: Str) -> Reply { reviewer().get("/sequences/{name}") }

pub fn listed() -> Text { reviewer().get("/sequences").json_at("items") }

// ## Reviews

pub fn review_of(name: Str) -> Reply { reviewer().get("/sequences/{name}/review") }

pub fn stamp_of(name: Str) -> Text { review_of(name).text_at("stamp") }

// Each warning as its problem, its emails and its hours.
pub fn problems(shown: Reply) -> List<Text> {
  List.filled_by(shown.int_at("warnings.size"), i => {
    at = "warnings.{i}"
    "{shown.text_at("{at}.problem")} {shown.int_at("{at}.emails")} {shown.int_at("{at}.hours")}"
  })
}

pub fn warnings_in(reply: Reply) -> List<Warning> {
  json.decode<List<Warning>>(reply.json_at("warnings"))
}

// ## What's live

pub fn launch_with(client: TestClient, name: Str, stamp: Str) -> Reply {
  client.post("/sequences/{name}/launch", json.object().text("stamp", stamp).finish())
}

// Reads the review and launches, and returns "live" or the refusal's code.
pub fn launch(name: Str) -> Text { outcome(launch_with(reviewer(), name, stamp_of(name))) }

pub fn outcome(reply: Reply) -> Text {
  if reply.status() == 200 { "live" } else { reply.text_at("code") }
}

pub fn make_live(name: Str, steps: [Step]) {
  save(name, steps)
  expect launch(name) == "live"
}

pub fn stop(name: Str) {
  expect reviewer().delete("/sequences/{name}/launch").status() == 204
}

pub fn resume_as(client: TestClient, name: Str) -> Reply {
  client.post("/sequences/{name}/resume", "")
}

// Returns "live" or the refusal's code.
pub fn resume(name: Str) -> Text { outcome(resume_as(reviewer(), name)) }

// Returns the status, and any code and reasons, and expects that no table has changed.
pub fn refusal_to_resume(name: Str) -> Text {
  tables: List<Sql> = [
    "select * from sequence order by name",
    "select * from launch order by name",
    "select * from stopped order by name",
    "select * from spell order by id",
    "select * from policy",
  ]
  before = tables.map(query => test_db.rows(query))
  reply = resume_as(reviewer(), name)
  expect tables.map(query => test_db.rows(query)) == before
  if reply.status() == 500 { return "500" }

  code = reply.text_at("code")
  match code {
    "refused" => "{reply.status()} {code} [{problems(reply).join(", ")}]"
    "unreviewed" => "{reply.status()} {code} [{sequences_in(reply).join(", ")}]"
    else => "{reply.status()} {code}"
  }
}

pub fn sequences_in(reply: Reply) -> List<Text> {
  json.decode<List<Text>>(reply.json_at("sequences"))
}

pub fn set_cap(cap: Int) -> Reply {
  reviewer().put("/policy", json.object().int("weekly_cap", cap).finish())
}

pub fn saved_cap() -> Int { reviewer().get("/policy").int_at("weekly_cap") }

// What's live, straight from the table.
pub fn saved_world() -> World {
  World {
    sequences: saved_sequences("select name, version, steps::text from launch order by name"),
  }
}

pub fn saved_sequences(query: Sql) -> List<Sequence> {
  test_db.rows(query).map(columns => {
    [some(name), some(version), some(steps)] = columns else panic("no column can be null")
    Sequence {
      name,
      version: version.to_int() else panic("a version is a number"),
      steps: json.decode<Steps>(steps),
    }
  })
}
