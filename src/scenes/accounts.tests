// Who may add and list accounts, and when a token works.
import random
import sql
import tasks
import server/scenarios { Reply, TestClient, anonymous, kill, start }
import server/test_db
import ../draw { pick }
import ../main
import ./calls {
  add_account, add_marketer, add_team, admin, can_sign_in, give_token, goodbye, hello, launch,
  launch_with, save_as, saved_cap, stamp_of, with_rows, with_server,
}

with main

test "only the admin hands out tokens, and a new token ends the last one" {
  with_server(() => {
    ann = add_marketer("ann")
    expect save_as(ann, "welcome", hello).status() == 200
    expect save_as(anonymous(), "welcome", hello).status() == 401
    expect ann.post("/accounts/2/token", "").status() == 403
    expect admin().post("/accounts", `{"name":"ann","role":"marketer"}`).status() == 409
    expect admin().post("/accounts/2/token", "").status() == 201
    expect save_as(ann, "welcome", hello).status() == 401
  })
}

test "only the admin gets or ends a token, whatever the id" {
  with_server(() => {
    (ann, rex, sue) = add_team()
    for id in ["2", "4", "3", "1", "999", "-1", "99999999999999999999"] {
      for method in ["POST", "DELETE"] {
        statuses = [rex, ann, anonymous()].map(client => {
          client.call(method, "/accounts/{id}/token", "").status()
        })

        expect (method, id, statuses) == (method, id, [403, 403, 401])
      }
    }

    expect can_sign_in(ann) and can_sign_in(rex) and can_sign_in(sue)
  })
}

test "a reviewer can't add a spare account" {
  with_server(() => {
    (ann, rex, _) = add_team()
    spare = `{"name":"spare","role":"reviewer"}`
    for body in [spare, `{"name":"ann","role":"marketer"}`, "\{"] {
      expect rex.post("/accounts", body).status() == 403
      expect ann.post("/accounts", body).status() == 403
    }

    expect anonymous().post("/accounts", spare).status() == 401
    expect test_db.rows("select id from account").size == 4
  })
}

test "only the admin lists the accounts, in pages that say who can sign in" {
  with_server(() => {
    (ann, rex, _) = add_team()
    expect rex.get("/accounts").status() == 403 and ann.get("/accounts").status() == 403
    expect rex.get("/accounts?limit=0").status() == 403
    expect anonymous().get("/accounts").status() == 401
    expect admin().post("/accounts", `{"name":"bo","role":"marketer"}`).status() == 201

    first = admin().get("/accounts?limit=3")
    expect first.json_at("items")
      == `[{"id":1,"name":"admin","role":"reviewer","has_token":true},`
        + `{"id":2,"name":"ann","role":"marketer","has_token":true},`
        + `{"id":3,"name":"rex","role":"reviewer","has_token":true}]`
    expect admin().get("/accounts?limit=3&after={first.text_at("next")}").body
      == `{"items":[{"id":4,"name":"sue","role":"reviewer","has_token":true},`
        + `{"id":5,"name":"bo","role":"marketer","has_token":false}]}`
  })
}

test "the pages of accounts have each one once, in order of id" {
  many: Sql =
    "insert into account (name, role) select 'm' || n, 'marketer' from generate_series(2, 250) n"
  with_rows([many], () => {
    _ = give_token("m2", 2)  // This moves its row to the end of the table.
    var page = admin().get("/accounts"), pages: List<List<Int>> = [ids_on(page)]
    while page.contains(`"next"`) {
      page = admin().get("/accounts?after={page.text_at("next")}")
      pages.push(ids_on(page))
    }

    expect pages.map(ids => ids.size) == [100, 100, 50]
    expect pages.flat_map(ids => copy ids) == List.filled_by(250, at => at + 1)
  })
}

fn ids_on(page: Reply) -> List<Int> {
  List.filled_by(page.int_at("items.size"), at => page.int_at("items.{at}.id"))
}

test "the admin gets no new token, since that couldn't end ADMIN_TOKEN" {
  with_server(() => {
    refusal = admin().post("/accounts/1/token", "")
    expect refusal.status() == 409 and refusal.text_at("code") == "is_admin"
  })
}

test "the admin's token can't be ended, and nor can that of an id that no account has" {
  with_server(() => {
    refusal = admin().delete("/accounts/1/token")
    expect refusal.status() == 409 and refusal.text_at("code") == "is_admin"
    expect admin().delete("/accounts/999/token").status() == 404
    expect can_sign_in(admin())
  })
}

test "a reviewer whose token is ended is locked out, and what they did stays" {
  with_server(() => {
    (_, rex, sue) = add_team()
    expect launch_with(rex, "welcome", stamp_of("welcome")).status() == 200
    expect rex.put("/policy", `{"weekly_cap":6}`).status() == 200
    for _ in 0..2 { expect admin().delete("/accounts/3/token").status() == 204 }

    expect not can_sign_in(rex)
    expect admin().get("/accounts").json_at("items.2")
      == `{"id":3,"name":"rex","role":"reviewer","has_token":false}`
    expect sue.get("/sequences/welcome").int_at("live.reviewer_id") == 3 and saved_cap() == 6
    expect sue.delete("/sequences/welcome/launch").status() == 204
  })
}

test "a marketer whose token is ended keeps her sequences, and can be given another" {
  with_server(() => {
    (ann, _, _) = add_team()
    expect launch("welcome") == "live"
    expect admin().delete("/accounts/2/token").status() == 204
    shown = admin().get("/sequences/welcome")
    for steps in ["steps.0", "live.steps.0"] {
      expect shown.json_at(steps) == `{"type":"email","id":"hello","subject":"Hello"}`
    }

    back = give_token("ann", 2)
    expect not can_sign_in(ann)
    saved = save_as(back, "welcome", goodbye)
    expect saved.status() == 200 and saved.int_at("version") == 2
  })
}

// ## Requests that are still arriving

// The ways to end a token.
table Ending | method: Str | status: Int {
  replace    | "POST"      | 201
  remove     | "DELETE"    | 204
}

// Ends the token of account 2 while `send` is still sending its request's body.
fn send_as_token_ends(
  client: TestClient,
  ending: Ending,
  send: concurrent fn(TestClient) -> Reply,
) -> Reply {
  replies = tasks.map_index(2, i => {
    if i == 0 { return send(client.with_slow_body(2s)) }
    scenarios.wait(500ms)
    admin().call(ending.method, "/accounts/2/token", "")
  })

  expect replies[1].status() == ending.status
  replies[0]
}

test "a reviewer can't outlast their token by slowly asking for another" {
  with_server(() => {
    eve = add_account("eve", "reviewer")
    expect send_as_token_ends(eve, :replace, slow => slow.post("/accounts/2/token", "\{    }"))
        .status()
      == 401
  })
}

test "a cap that's still arriving when its reviewer's token is ended isn't set" {
  with_server(() => {
    sue = add_account("sue", "reviewer")
    expect sue.put("/policy", `{"weekly_cap":6}`).status() == 200
    reply = send_as_token_ends(sue, :remove, slow => slow.put("/policy", `{"weekly_cap":50}`))
    expect reply.status() == 401 and saved_cap() == 6
  })
}

test "no route serves a request whose token ended while it was arriving" {
  ending = each(Ending.all)
  with_server(() => {
    _ = add_account("eve", "reviewer")
    for (method, pattern) in scenarios.served_routes() {
      if pattern == "/healthz" { continue }
      eve = give_token("eve", 2)
      path = scenarios.fill_in_path(pattern, ["2"])[0]
      reply = send_as_token_ends(eve, ending, slow => slow.call(method, path, "\{    }"))
      expect (method, pattern, reply.status()) == (method, pattern, 401)
    }
  })
}

// ## Against a model

// Each step gives or ends a token, as the admin or with any token that was ever given. Then just
// each account's latest token has to work, unless the admin has ended it.
test "only the admin's changes to tokens count, and one that has ended stays so" (seed: u64) {
  set_time_limit(120s)
  var rng = random.new(seed)
  with_server(() => {
    (ann, rex, sue) = add_team()
    var given: List<TestClient> = [ann, rex, sue]
    var latest = Map.of_pairs([(2, 0), (3, 1), (4, 2)])  // by account, its position in `given`
    for _ in 0..8 {
      (id, ending) = (2 + rng.below(3), pick(edit rng, Ending.all))
      if rng.below(3) == 0 {
        at = rng.below(given.size)
        expect given[at].call(ending.method, "/accounts/{id}/token", "").status()
          == if latest.values().has(at) { 403 } else { 401 }
      } else if ending is :replace {
        latest[id] = given.size
        given.push(give_token("holder {given.size}", id))
      } else {
        expect admin().delete("/accounts/{id}/token").status() == 204
        _ = latest.swap_remove(id)
      }

      for at, client in given { expect can_sign_in(client) == latest.values().has(at) }

      listed = admin().get("/accounts")
      for account in 2..=4 {
        expect listed.json_at("items.{account - 1}.has_token") == "{latest.has(account)}"
      }
    }

    kill()
    start([])
    for at, client in given { expect can_sign_in(client) == latest.values().has(at) }
  })
}
