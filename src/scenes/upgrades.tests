// The tables have rows that an older build wrote.
import json
import sql
import ../build { written }
import ../main
import ./calls {
  admin, detail_of, resume, reviewer, saved_cap, stop, with_old_rows, with_rows, with_token,
}
import ./seeds

with main

test "a spare that a reviewer added on an older build works, until the admin finds and ends it" {
  stored: Sql = """
    insert into account (name, role, token_hash)
    values ('spare', 'reviewer', sha256('the token that Rex kept'))
    """
  with_rows([stored], () => {
    spare = with_token("rex", "the token that Rex kept")
    expect spare.put("/policy", `{"weekly_cap":6}`).status() == 200
    expect admin().get("/accounts").json_at("items.1")
      == `{"id":2,"name":"spare","role":"reviewer","has_token":true}`
    expect admin().delete("/accounts/2/token").status() == 204
    expect spare.put("/policy", `{"weekly_cap":50}`).status() == 401 and saved_cap() == 6
  })
}

test "a token that an older build stored for the admin stops working" {
  stored: Sql = "update account set token_hash = sha256('an old token of the admin')"
  with_old_rows(migrations: 5, [stored], () => {
    expect with_token("eve", "an old token of the admin").get("/policy").status() == 401
    expect reviewer().get("/policy").status() == 200
  })
}

test "a sequence that was live before the upgrade can be resumed, but not one stopped before it" {
  rows = seeds.live(["on"], seeds.one_email) + [seeds.drafts(["off"], seeds.one_email)]
  with_old_rows(migrations: 6, rows, () => {
    stop("on")
    expect resume("on") == "live" and resume("off") == "not_stopped"
  })
}

test "a loop that was live before the upgrade counts as shown" {
  rows = seeds.live(["a"], json.encode(written("wait 1, handoff b")))
    + seeds.live(["b"], json.encode(written("handoff a")))
  with_old_rows(migrations: 6, rows, () => {
    stop("a")
    stop("b")
    expect resume("a") == "live" and resume("b") == "live"
  })
}

test "a stop replaces a version that an older build's launch left behind" {
  rows = seeds.live(["a"], seeds.one_email, version: 2) + [seeds.stopped("a", seeds.one_email)]
  with_rows(rows, () => {
    stop("a")
    expect detail_of("a").int_at("stopped.version") == 2
  })
}
