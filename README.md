# Campaign Email Pileup

Marketers each write email sequences, and one sequence can hand a prospect to another. This HTTP
service follows those handoffs. It finds the most emails that any route delivers in a week, along
with loops and repeated offers, and shows a reviewer a day-by-day example of each problem before
they launch a sequence. It keeps its data in Postgres 14 or later.

## Running it

    stet release
    export ADMIN_TOKEN=$(openssl rand -hex 16)
    DATABASE_URL=postgres://localhost/pileup out/main

It creates its tables, and listens on 127.0.0.1:8080 unless HOST or PORT says otherwise. ADMIN_TOKEN
signs in the first reviewer.

## An example

    api() { curl -s -H "Authorization: Bearer $ADMIN_TOKEN" -X "$1" "127.0.0.1:8080$2" ${3:+--json "$3"}; }
    stamp() { api GET "/sequences/$1/review" | cut -d '"' -f 4; }

    api PUT /sequences/welcome '{"steps": [
      {"type": "email", "id": "hello", "subject": "Welcome", "offer": "SAVE20", "next": "pause"},
      {"type": "wait", "id": "pause", "hours": 12, "next": "check"},
      {"type": "branch", "id": "check", "arms": [{"when": "unsubscribed"}, {"when": "clicked", "next": "go"}]},
      {"type": "handoff", "id": "go", "sequence": "tips"}]}'
    api POST /sequences/welcome/launch "{\"stamp\": \"$(stamp welcome)\"}"

    api PUT /sequences/tips '{"steps": [
      {"type": "email", "id": "tip", "subject": "A tip", "next": "pause"},
      {"type": "wait", "id": "pause", "hours": 36, "next": "tip"}]}'
    api GET /sequences/tips/review
    api POST /sequences/tips/launch "{\"stamp\": \"$(stamp tips)\"}"

Alone, `tips` sends 5 emails in a week, which is the cap. After `welcome` it makes 6, so its review
has an `over_cap` warning with those six emails, and the launch gets 409 `refused`.

## Steps

A prospect begins at the first step. Each step has an `id`, and a route ends where `next` is left out.

| `type` | Fields |
|-|-|
| `email` | `subject`, and optionally `offer` and `next` |
| `wait` | whole `hours`, and optionally `next` |
| `branch` | `arms`, each with `when`, and optionally `note` and `next`. `when` is `opened`, `clicked`, `replied`, `purchased`, `unsubscribed`, `otherwise`, or `matches` for a condition that the note describes |
| `handoff` | the `sequence` that the prospect moves to |

## Routes

Each takes a bearer token. Everyone who has one can read everything.

| Route | Who | What it does |
|-|-|-|
| `PUT /sequences/:name` `{steps}` | its marketer | Saves the draft. The live version doesn't change |
| `DELETE /sequences/:name` | its marketer | Deletes a sequence that isn't live |
| `GET /sequences`, `GET /sequences/:name` | everyone | Lists them (`limit`, and `after` from a page's `next`), or shows a draft and its live version |
| `GET /sequences/:name/review` | everyone | Shows what launching the draft would do |
| `POST /sequences/:name/launch` `{stamp}` | reviewers | Makes the draft live. It's 409 `review_changed` unless the review still has that `stamp`, and 409 `refused` if a problem blocks it |
| `DELETE /sequences/:name/launch` | reviewers | Stops a live sequence |
| `GET /policy` | everyone | Shows the `weekly_cap`, which starts at 5 |
| `PUT /policy` `{weekly_cap}` | reviewers | Changes it. If a live route is over the new cap, it's 409 with that route |
| `POST /accounts` `{name, role}` | reviewers | Adds a `marketer` or a `reviewer` |
| `POST /accounts/:id/token` | reviewers | Gives an account a new token, and ends its last |

A review has `can_launch`, `most_in_a_week`, the live sequences that are `connected` to the draft,
the `dormant_handoffs` to sequences that aren't live, and `warnings`. A warning's `lead_in` brings a
prospect from the start of a sequence to the problem. Its `days` show the problem itself, with
exactly `emails` emails and `hours` hours of waiting.

| `problem` | Blocks a launch | Its days show |
|-|-|-|
| `over_cap` | yes | the busiest week |
| `loop_without_wait` | yes | one lap |
| `email_after_unsubscribe` | yes | from the unsubscribe to the next email |
| `endless_loop` | no | one lap |
| `repeated_offer` | no | from the offer to its repeat |

A sequence can have 500 steps, a marketer 1,000 sequences, and 20,000 steps can be live, counting each
arm as a step. A review that would pass that, or whose examples would take over 50,000 steps, gets 422
and nothing launches.

## What's proved, and what's tested

The proofs are about the numbered network that sequences are joined into. The joining is only tested.

**Proved**, for any network:
- The weekly count is exact. No route delivers more in any 168 hours, and the route found delivers that many.
- A launch or a new cap is only saved once the sequences read in that request have passed a gate. Of
  whatever passes it, no route is over the cap, every loop waits, and no email follows an unsubscribe.
  The last two rest on an order and a search that are checked on every call.
- A launch is only saved if its stamp matches a review of those same sequences.
- A warning's `emails` and `hours` are those of its route, and its days' counts add up to `emails`.

**Checked on every call:** each step of a warning's route leads to the next.

**Only tested:**
- Against a plain model, on random sequences: that steps and handoffs are joined rightly, that a safe
  draft isn't refused, that each kind of problem is found and its example shows it, on the right days,
  and that stopping a sequence does no harm.
- On Postgres: what the SQL reads and writes, who may do what, and that launches and cap changes made
  at the same time can't together break a rule. test/largest.py runs the built server at its quotas.
