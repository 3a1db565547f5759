# Campaign Email Pileup

Marketers each write email sequences, and one sequence can hand a prospect to another. This HTTP
service follows those handoffs. It finds the most emails that any route delivers in a week, along
with loops and repeated offers, and shows a reviewer a day-by-day example of each problem before
they launch a sequence. It keeps its data in Postgres 14 or later.

**Someone who is partway through a replaced or stopped version can get more than the cap.** The
service knows of no prospects, so it only counts the versions that are live together. Say that the cap
is 5, and that `a` sends 5 emails and hands to `b` an hour later. A reviewer can stop `a` and launch
a `b` that sends 5, and someone who is still in `a` then gets 10 emails in that week.

## Running it

    stet release
    export ADMIN_TOKEN=$(openssl rand -hex 16)
    DATABASE_URL=postgres://localhost/pileup out/main

It creates its tables, and listens on 127.0.0.1:8080 unless HOST or PORT says otherwise.

Whoever signs in with ADMIN_TOKEN is the admin. The admin is a reviewer, and is the only one who adds
accounts and gives out or ends tokens. So **the admin can act as anyone,** by giving them a new token
and using it. The record of a launch then names that person, and their own token stops working.

## An example

    api() { curl -s -H "Authorization: Bearer $ADMIN_TOKEN" -X "$1" "127.0.0.1:8080$2" ${3:+--json "$3"}; }
    stamp() { api GET "/sequences/$1/review" | cut -d '"' -f 4; }

    api PUT /sequences/welcome '{"steps": [
      {"type": "email", "id": "hello", "subject": "Welcome", "offer": "SAVE20", "next": "pause"},
      {"type": "wait", "id": "pause", "hours": 12, "next": "check"},
      {"type": "branch", "id": "check", "arms": [{"when": "unsubscribed"}, {"when": "clicked", "next": "go"}]},
      {"type": "handoff", "id": "go", "sequence": "tips"}]}'
    api POST /sequences/welcome/launch "{\"stamp\": \"$(stamp welcome)\"}"

    api PUT /sequences/tips '{"steps": [
      {"type": "email", "id": "tip", "subject": "A tip", "next": "pause"},
      {"type": "wait", "id": "pause", "hours": 36, "next": "tip"}]}'
    api GET /sequences/tips/review
    api POST /sequences/tips/launch "{\"stamp\": \"$(stamp tips)\"}"

Alone, `tips` sends 5 emails in a week, which is the cap. After `welcome` it makes 6, so its review
has an `over_cap` warning with those six emails, and the launch gets 409 `refused`.

## Steps

A prospect begins at the first step. Each step has an `id`, and a route ends where `next` is left out.

| `type` | Fields |
|-|-|
| `email` | `subject`, and optionally `offer` and `next` |
| `wait` | whole `hours`, and optionally `next` |
| `branch` | `arms`, each with `when`, and optionally `note` and `next`. `when` is `opened`, `clicked`, `replied`, `purchased`, `unsubscribed`, `otherwise`, or `matches` for a condition that the note describes |
| `handoff` | the `sequence` that the prospect moves to |

## Routes

Each takes a bearer token. Everyone who has one can read everything but the list of accounts.

| Route | Who | What it does |
|-|-|-|
| `PUT /sequences/:name` `{steps}` | its marketer | Saves the draft. The live version doesn't change |
| `DELETE /sequences/:name` | its marketer | Deletes a sequence that isn't live |
| `GET /sequences`, `GET /sequences/:name` | everyone | Lists them (`limit`, and `after` from a page's `next`), or shows a draft and its live version |
| `GET /sequences/:name/review` | everyone | Shows what launching the draft would do (`after` from a page's `next`) |
| `POST /sequences/:name/launch` `{stamp}` | reviewers | Makes the draft live. It's 409 `review_changed` unless the review still has that `stamp`, and 409 `refused` if a problem blocks it |
| `DELETE /sequences/:name/launch` | reviewers | Stops a live sequence |
| `GET /policy` | everyone | Shows the `weekly_cap`, which starts at 5 |
| `PUT /policy` `{weekly_cap}` | reviewers | Changes it. If a live route is over the new cap, it's 409 with that route |
| `GET /accounts` | the admin | Lists each one's `id`, `name`, `role` and `has_token`, which says if it can sign in. They're in order of id, in pages as sequences are |
| `POST /accounts` `{name, role}` | the admin | Adds a `marketer` or a `reviewer` |
| `POST /accounts/:id/token` | the admin | Gives an account a new token, and ends its last. For the admin it's 409, so change ADMIN_TOKEN and restart |
| `DELETE /accounts/:id/token` | the admin | Ends an account's token, if it has one, and gives no new one. For the admin it's 409 too |

To remove someone, end their token. The account stays, and so do its drafts, its live sequences and
the record of what it launched. The admin can give it a token again.

A review has `can_launch`, `most_in_a_week`, the live sequences that are `connected` to the draft,
the `dormant_handoffs` to sequences that aren't live, and `warnings`. A warning's `lead_in` brings a
prospect from the start of a sequence to the problem. Its `days` show the problem itself, with
exactly `emails` emails and `hours` hours of waiting.

| `problem` | Blocks a launch | Its days show |
|-|-|-|
| `over_cap` | yes | the busiest week |
| `loop_without_wait` | yes | one lap |
| `email_after_unsubscribe` | yes | from the unsubscribe to the next email |
| `endless_loop` | no | one lap |
| `repeated_offer` | no | from the offer to its repeat |

If the warnings take over 50,000 steps to show, the review has pages, with those that block a launch
first. Each page but the last has `next`, and only the last has the `stamp`. Asking for a page gets
409 `review_changed` if the review is no longer the one that gave its `next`.

A request's body can be 1 MiB, a subject, offer or note 200 characters, and a wait ten years.
A sequence can have 500 steps, a marketer 1,000 sequences, and 20,000 steps can be live, counting each
arm as a step. A draft that would pass that last limit gets 422 in place of a review, and can't launch.
So does one that's over the cap in a week that takes more than 50,000 steps to show.

## What's proved, and what's tested

The claims are about the steps and handoffs that marketers wrote. src/routes.stet defines a route,
and calls sequences *safe* if no route is over the cap in any 168 hours, every loop waits, and no
email follows an unsubscribe. They don't rule out a panic, which gets 500 and undoes its transaction,
or a busy server running short of time or memory.

**Proved:**
- The gate clears sequences just when they're safe.
- Whichever route launches or sets the cap, the gate has cleared the result, given all that the same
  transaction last read as live. Stopping a sequence can't make the others unsafe.
- A launch is of the stored draft, and quotes the stamp that a review of those same sequences has on
  its last page and on no other.
- If the gate would clear a draft, working out its review's first page can't fail, and that says
  `can_launch`. Once the draft has been read and is within the quota, a launch with the current stamp
  isn't refused. Nor is a cap that the live sequences keep.
- A review says `can_launch` just when no warning on its first page blocks it. As long as the other
  live sequences are safe, it says so only if the gate would clear the draft.
- Some route delivers exactly `most_in_a_week` emails in a week, and none through the draft delivers
  more. If that's over the cap, an `over_cap` warning on the first page has that many, within 168
  hours. It's only null if a loop has no wait.
- A warning shows the steps that were counted, each on its day and hour. Its `emails` and `hours`,
  and each day's `emails`, are those of the steps shown.
- No draft is saved with two steps of one id.

**Checked on every call.** The proofs rely on these checks, and a request that fails one gets 500:
- A launch, a stop or a new cap reads both tables back before it commits, and they have to hold just
  what was meant. From that, it's proved that they're safe when a launch or a cap commits. A stop
  compares hashes of the steps, and has to leave all as it was but for that sequence. The compiler
  checks that no other function calls those in src/access.stet that let it write them.
- The sort that decides whether every loop waits gives a right order, or a real loop. If there's such
  a loop, the review has found one to show.
- A warning's route begins at the start of a sequence, and each step leads to the next.
- A lap closes, with or without a wait as its warning says. An `email_after_unsubscribe` route goes
  from an unsubscribe to an email, and a `repeated_offer` route has one offer at both ends.

**Only tested:**
- Against a plain model, on random sequences: that each tangle of loops, each handoff on one, each
  leaking unsubscribe arm and each repeated offer is shown, that `connected` and `dormant_handoffs`
  are exact, that a review's pages add up to the whole of it, and that none of the checks above
  fails.
- By examples: which spellings are one offer, a draft's other flaws, the quotas and the 422s, the JSON
  of a reply, and that the stamp changes with the review.
- On Postgres: that the SQL reads every launch and the cap, that the tables follow the model through
  random edits, launches, stops and caps, who may do what, that a stop works whatever is live, and
  that those changes can't together break a rule when they're made at the same time. The scripts in
  test/ run the built server at its quotas.
- Also on Postgres: that no route lets anyone but the admin change an account or a token, that a token
  which has ended stays refused, and that the list of accounts has just its four fields. The compiler
  checks that the one function that lets a statement write the accounts is given an `Admin`.

Nothing keeps a migration or another program from making the tables unsafe.
