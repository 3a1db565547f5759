// Saving, reading and deleting drafts.
import json
import server/scenarios { Reply, TestClient, anonymous }
import ../build { email, pause, written }
import ../main
import ../steps { Step }
import ./calls {
  add_marketer, admin, detail_of, goodbye, hello, launch, reviewer, save, save_as, with_rows,
  with_server,
}
import ./seeds

with main

test "a draft's version goes up when its steps change, and only its marketer changes them" {
  with_server(() => {
    (ann, bo) = (add_marketer("ann"), add_marketer("bo"))
    expect save_as(ann, "welcome", hello).int_at("version") == 1
    expect save_as(ann, "welcome", hello).int_at("version") == 1
    expect save_as(bo, "welcome", goodbye).status() == 403
    expect save_as(reviewer(), "welcome", goodbye).status() == 403
    expect save_as(ann, "welcome", goodbye).int_at("version") == 2
  })
}

test "everyone can read each sequence's draft and its live version" {
  with_server(() => {
    (ann, bo) = (add_marketer("ann"), add_marketer("bo"))
    _ = save_as(ann, "a", hello)
    expect launch("a") == "live"
    _ = save_as(ann, "a", goodbye)
    _ = save_as(bo, "b", hello)

    shown = bo.get("/sequences/a")
    expect shown.json_at("steps.0") == `{"type":"email","id":"goodbye","subject":"Goodbye"}`
    expect shown.json_at("live.steps.0") == `{"type":"email","id":"hello","subject":"Hello"}`
    expect shown.int_at("live.reviewer_id") == 1

    first_page = bo.get("/sequences?limit=1")
    expect first_page.json_at("items") == `[{"name":"a","owner_id":2,"version":2,"live_version":1}]`
    expect bo.get("/sequences?after={first_page.text_at("next")}").json_at("items")
      == `[{"name":"b","owner_id":3,"version":1}]`
    expect anonymous().get("/sequences").status() == 401
    expect anonymous().get("/sequences/a").status() == 401
  })
}

test "only its marketer deletes a sequence, and not while it's live" {
  with_server(() => {
    (ann, bo) = (add_marketer("ann"), add_marketer("bo"))
    _ = save_as(ann, "a", hello)
    expect launch("a") == "live"
    expect ann.delete("/sequences/a").text_at("code") == "is_live"
    _ = reviewer().delete("/sequences/a/launch")
    expect bo.delete("/sequences/a").status() == 403
    expect ann.delete("/sequences/a").status() == 204
    expect ann.get("/sequences/a").status() == 404
  })
}

test "a marketer at the quota can still edit, but can't add a sequence" {
  with_rows([seeds.drafts(seeds.numbered(999), "[]")], () => {
    expect save_as(reviewer(), "last", hello).status() == 200
    expect save_as(reviewer(), "more", hello).text_at("code") == "too_many_sequences"
    expect save_as(reviewer(), "last", goodbye).status() == 200
  })
}

// ## Drafts that are refused

test "a name that no sequence can have gets 404" {
  with_server(() => {
    for name in ["Welcome", "a".repeat(65)] {
      refusal = save_as(admin(), name, hello)
      expect refusal.status() == 404 and refusal.text_at("field") == "name"
    }

    expect save_as(admin(), "a-1_".repeat(16), hello).status() == 200
  })
}

// For what a `Step` can't hold. `steps` is their JSON, without the brackets.
fn save_json(client: TestClient, name: Str, steps: Str) -> Reply {
  client.put("/sequences/{name}", "\{\"steps\":[{steps}]}")
}

test "a draft with a malformed step is refused" {
  with_server(() => {
    ann = add_marketer("ann")
    for steps in [
      "",
      `{"type":"sms","id":"a"}`,
      `{"type":"wait","id":"a","hours":-1}`,
      `{"type":"wait","id":"a","hours":0.5}`,
      `{"type":"wait","id":"a","hours":1,"nxt":"a"}`,
      `{"type":"email","id":"a","subject":" "}`,
      `{"type":"email","id":"a","subject":"a\u0000b"}`,
      `{"type":"branch","id":"a","arms":[]}`,
      `{"type":"branch","id":"a","arms":[{"when":"unsubscribe"}]}`,
      `{"type":"handoff","id":"a","sequence":"Trial"}`,
      `{"type":"start","id":"a","sequence":"Trial"}`,
      `{"type":"start","id":"a"}`,
    ] {
      expect save_json(ann, "welcome", steps).status() == 400
    }
  })
}

test "a subject can have 200 characters and a wait ten years, but an offer can't be invisible" {
  plain = `{"type":"email","id":"e","subject":"Hello"}`
  with_server(() => {
    for step in [plain.replace("Hello", "\u{E9}".repeat(200)), json.encode(pause("w", 87_600))] {
      expect save_json(admin(), "a", step).status() == 200
    }

    refused: List<(Text, Str)> = [
      (plain.replace("Hello", "\u{E9}".repeat(201)), "steps[0].subject"),
      (`{"type":"wait","id":"w","hours":87601}`, "steps[0].hours"),
      (plain.replace(`}`, ",\"offer\":\"\u{200B}\"}"), "steps[0].offer"),
    ]

    for (step, field) in refused {
      refusal = save_json(admin(), "a", step)
      expect refusal.status() == 400 and refusal.text_at("field") == field
    }
  })
}

test "a draft whose steps don't join up is refused, and the reply says where" {
  with_server(() => {
    reply = save_as(add_marketer("ann"), "welcome", hello + goodbye)
    expect reply.status() == 400 and reply.text_at("code") == "unreachable"
    expect reply.text_at("error") == "No route leads to steps[1]."
  })
}

test "a draft with a flaw is refused, and the one that was saved stays" {
  with_server(() => {
    save("a", hello)
    flawed: List<(List<Step>, Str, Str)> = [
      ([email("e"), email("e")], "repeated_id", "steps[1] has an earlier step's id."),
      ([email("e", "f"), email("f", "g")], "unknown_next", "steps[1] leads to an unknown id."),
      (
        written(List.filled(501, "wait 1").join(", ")),
        "too_long",
        "A sequence can have 500 steps and arms.",
      ),
    ]

    for (steps, code, why) in flawed {
      refusal = save_as(admin(), "a", steps)
      expect refusal.status() == 400 and refusal.text_at("code") == code
      expect refusal.text_at("error") == why and detail_of("a").int_at("version") == 1
    }
  })
}
