// These tests run the real server beside an empty database, on a simulated network and clock.
import json
import keys { FakeKeys }
import server/db { Schema }
import server/scenarios { Reply, TestClient, anonymous, as_user }
import server/test_db
import ./build { burst, email, pause }
import ./steps { Step }

with scenarios

const admin_token: Str = "the admin's token for tests"

// The test database accepts any client, so its password is empty.
with Keys, KeyChecks =
  FakeKeys.with_keys([("DATABASE_URL", "".bytes), ("ADMIN_TOKEN", admin_token.bytes)])

fn with_server(scene: fn()) { test_db.run(main, database.Migrations.steps, scene) }

fn with_token(name: Str, token: Str) -> TestClient {
  as_user(name).with_header("authorization", "Bearer {token}")
}

fn reviewer() -> TestClient { with_token("admin", admin_token) }

fn add_marketer(name: Str) -> TestClient {
  body = json.object().text("name", name).text("role", "marketer").finish()
  id = reviewer().post("/accounts", body).int_at("id")
  with_token(name, reviewer().post("/accounts/{id}/token", "").text_at("token"))
}

// Each step is a JSON object.
fn save_json(client: TestClient, name: Str, steps: Str) -> Reply {
  client.put("/sequences/{name}", "\{\"steps\":[{steps}]}")
}

fn save(client: TestClient, name: Str, steps: [Step]) -> Reply {
  save_json(client, name, steps.map(step => json.encode(step)).join(","))
}

fn review_of(name: Str) -> Reply { reviewer().get("/sequences/{name}/review") }

const hello: Str = `{"type":"email","id":"hello","subject":"Hello"}`
const goodbye: Str = `{"type":"email","id":"goodbye","subject":"Goodbye"}`

test "only reviewers hand out tokens, and a new token ends the last one" {
  with_server(() => {
    ann = add_marketer("ann")
    expect save_json(ann, "welcome", hello).status() == 200
    expect save_json(anonymous(), "welcome", hello).status() == 401
    expect ann.post("/accounts/2/token", "").status() == 403
    expect reviewer().post("/accounts", `{"name":"ann","role":"marketer"}`).status() == 409
    expect reviewer().post("/accounts/2/token", "").status() == 201
    expect save_json(ann, "welcome", hello).status() == 401
  })
}

test "a draft's version goes up when its steps change, and only its marketer changes them" {
  with_server(() => {
    (ann, bo) = (add_marketer("ann"), add_marketer("bo"))
    expect save_json(ann, "welcome", hello).int_at("version") == 1
    expect save_json(ann, "welcome", hello).int_at("version") == 1
    expect save_json(bo, "welcome", goodbye).status() == 403
    expect save_json(reviewer(), "welcome", goodbye).status() == 403
    expect save_json(ann, "welcome", goodbye).int_at("version") == 2
  })
}

test "a draft with a malformed step is refused" {
  with_server(() => {
    ann = add_marketer("ann")
    for steps in [
      "",
      `{"type":"sms","id":"a"}`,
      `{"type":"wait","id":"a","hours":-1}`,
      `{"type":"wait","id":"a","hours":0.5}`,
      `{"type":"wait","id":"a","hours":1,"nxt":"a"}`,
      `{"type":"email","id":"a","subject":" "}`,
      `{"type":"email","id":"a","subject":"a\u0000b"}`,
      `{"type":"branch","id":"a","arms":[]}`,
      `{"type":"branch","id":"a","arms":[{"when":"unsubscribe"}]}`,
      `{"type":"handoff","id":"a","sequence":"Trial"}`,
    ] {
      expect save_json(ann, "welcome", steps).status() == 400
    }
  })
}

test "a draft whose steps don't join up is refused, and the reply says where" {
  with_server(() => {
    reply = save_json(add_marketer("ann"), "welcome", "{hello},{goodbye}")
    expect reply.status() == 400 and reply.text_at("code") == "unreachable"
    expect reply.text_at("error") == "No route leads to steps[1]."
  })
}

test "a review shows a draft's busiest week, day by day" {
  with_server(() => {
    ann = add_marketer("ann")
    _ = save(ann, "daily", [email("tip", "sleep"), pause("sleep", 24, "tip")])
    shown = ann.get("/sequences/daily/review")
    expect shown.json_at("can_launch") == "false"
    expect shown.int_at("cap") == 5 and shown.int_at("most_in_a_week") == 7
    expect shown.text_at("warnings.0.problem") == "over_cap"
    expect shown.int_at("warnings.0.emails") == 7 and shown.int_at("warnings.0.days.size") == 7
    expect shown.json_at("warnings.0.days.6")
      == `{"day":7,"emails":1,"steps":[`
        + `{"hour":0,"sequence":"daily","step":"tip","action":"email","subject":"About tip"}]}`

    expect review_of("absent").status() == 404
    expect anonymous().get("/sequences/daily/review").status() == 401
    _ = save(ann, "daily", burst(400, pause("w", 1, "e1")))
    expect review_of("daily").status() == 422
  })
}
