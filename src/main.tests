// Calls every route as every kind of caller. The server's other tests are in scenes/, by topic.
import sql
import server/access_test { Customer }
import server/test_db
import ./build { burst }
import ./scenes/calls {
  add_account, add_marketer, admin, hello, launch, reviewer, save_as, stop, with_server,
}

with main

fn set_up_marketer(name: Str) -> Customer {
  marketer = add_marketer(name)
  (launched, drafted) = ("{name.lower_ascii()}-live", "{name.lower_ascii()}-draft")
  for sequence in [launched, drafted] { expect save_as(marketer, sequence, hello).status() == 200 }

  expect launch(launched) == "live"
  expect save_as(marketer, drafted, burst(2)).status() == 200
  expect save_as(add_marketer("{name}-colleague"), "{drafted}-too", burst(2)).status() == 200
  expect launch("{drafted}-too") == "live"
  stop("{drafted}-too")
  _ = marketer.get("/sequences?after={marketer.get("/sequences?limit=1").text_at("next")}")

  rex = add_account("{name}-reviewer", "reviewer")
  _ = admin().get("/accounts?after={admin().get("/accounts?limit=1").text_at("next")}")

  others: Sql =
    "select * from sequence where owner_id <> (select id from account where name = {name})"
  stopped_of_others: Sql = """
    select stopped.* from stopped join sequence using (name)
    where owner_id <> (select id from account where name = {name})
    """
  Customer {
    people: [marketer],
    staff: [admin(), rex],
    staff_only: [
      "/accounts/*", "/sequences/:name/launch", "/sequences/:name/resume", "PUT /policy",
    ],
    refused: [(rex, "/accounts/*")],
    never_changes: [
      ([marketer], "select * from launch"),
      ([marketer], stopped_of_others),
      ([marketer], "select * from policy"),
      ([marketer, rex], "select id, name, role, token_hash::text from account"),
      ([marketer], others),
      ([admin()], "select * from sequence where owner_id <> 1"),
    ],
  }
}

// This finds each route by itself, including any that's added later. It also checks that none lets
// anyone but the admin change an account or its token.
test "no route lets a marketer change what's live or the cap, or anyone change another's draft" {
  set_time_limit(5m)
  access_test.run(with_server, set_up_marketer, [:shared("/*")], read_rows: test_db.rows)
}
