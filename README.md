# Campaign Email Pileup

Marketers each write email sequences, and one sequence can hand a prospect to another, or start
another and carry on. This HTTP service follows those handoffs and starts. It finds the most emails
that a prospect can get in a week, along with loops and repeated offers, and shows a reviewer a
day-by-day example of each problem before they launch a sequence. It keeps its data in Postgres 14
or later.

**Someone who is partway through a replaced or stopped version can get more than the cap.** The
service knows of no prospects, so it only counts the versions that are live together. Say that the cap
is 5, and that `a` sends 5 emails and hands to `b` an hour later. A reviewer can stop `a` and launch
a `b` that sends 5, and someone who is still in `a` then gets 10 emails in that week.

## Running it

    stet release
    export ADMIN_TOKEN=$(openssl rand -hex 16)
    DATABASE_URL=postgres://localhost/pileup out/main

It creates its tables, and listens on 127.0.0.1:8080 unless HOST or PORT says otherwise.

Whoever signs in with ADMIN_TOKEN is the admin. The admin is a reviewer, and is the only one who adds
accounts and gives out or ends tokens. So **the admin can act as anyone,** by giving them a new token
and using it. The record of a launch then names that person, and their own token stops working.

## An example

    api() { curl -s -H "Authorization: Bearer $ADMIN_TOKEN" -X "$1" "127.0.0.1:8080$2" ${3:+--json "$3"}; }
    stamp() { api GET "/sequences/$1/review" | cut -d '"' -f 4; }

    api PUT /sequences/welcome '{"steps": [
      {"type": "email", "id": "hello", "subject": "Welcome", "offer": "SAVE20", "next": "pause"},
      {"type": "wait", "id": "pause", "hours": 12, "next": "check"},
      {"type": "branch", "id": "check", "arms": [{"when": "unsubscribed"}, {"when": "clicked", "next": "go"}]},
      {"type": "handoff", "id": "go", "sequence": "tips"}]}'
    api POST /sequences/welcome/launch "{\"stamp\": \"$(stamp welcome)\"}"

    api PUT /sequences/tips '{"steps": [
      {"type": "email", "id": "tip", "subject": "A tip", "next": "pause"},
      {"type": "wait", "id": "pause", "hours": 36, "next": "tip"}]}'
    api GET /sequences/tips/review
    api POST /sequences/tips/launch "{\"stamp\": \"$(stamp tips)\"}"

Alone, `tips` sends 5 emails in a week, which is the cap. After `welcome` it makes 6, so its review
has an `over_cap` warning with those six emails, and the launch gets 409 `refused`.

## Steps

A prospect begins at the first step. Each step has an `id`, and a route ends where `next` is left out.

| `type` | Fields |
|-|-|
| `email` | `subject`, and optionally `offer` and `next` |
| `wait` | whole `hours`, and optionally `next` |
| `branch` | `arms`, each with `when`, and optionally `note` and `next`. `when` is `opened`, `clicked`, `replied`, `purchased`, `unsubscribed`, `otherwise`, or `matches` for a condition that the note describes |
| `handoff` | the `sequence` that the prospect moves to |
| `start` | the `sequence` that the prospect begins at once, and optionally `next`, which they also go on to |

## Starts

A start's sequence and its `next` are its two *sides*, and each path that the prospect is then on is a
*strand*. Strands take arms independently, and may hand off or start more. Starting a sequence that
the prospect is already in runs it twice. Starting one that isn't live starts nothing.

- **The cap counts all of a prospect's strands together,** in any 168 hours, as their waits really
  line up. So do `most_in_a_week` and a change of the cap.
- **An overlap must end.** A side is long if some route from it, through handoffs and starts, waits
  for over 2,160 hours (90 days) in all. A start with two long sides is a `long_overlap`.
- **An unsubscribe covers every strand.** Once one strand takes an `unsubscribed` arm, any branch that's
  reached at a later hour takes its own, if it has one. If another strand can still send an email at a
  later hour, the first arm gets `email_after_unsubscribe`. So put a branch with an `unsubscribed` arm
  between each wait and the email after it. The same hour isn't later.
- **An offer that both sides of a start can reach** is a `repeated_offer`.
- **A loop can begin the draft again and again.** If one side of a start comes back to it, and the other
  can lead to the draft, that start is on the lap of an `endless_loop`. A lap is one path, so its `emails`
  leave out what its other strands send. They can be 0, though the draft sends an email on every lap.
- **Along one path,** a start leads to both sides, as if it were a branch. That's how loops are found,
  and emails that follow an unsubscribe or repeat an offer on the same path.

A review counts a start as a handoff. It also covers each live sequence that one side of a start can
lead to, if the other side can lead to the draft. While there's a long overlap or a loop without a
wait, `most_in_a_week` is null, and neither `over_cap` nor an unsubscribe between strands is shown.

In an example that passes a start, every step has a `strand` number, beginning at 1. A strand keeps
its number through handoffs and `next`. A start has the `action` `start` and `to`, and if the strand
that it begins is shown, `starts` is that strand's number. Steps are in order of time, and those
before the problem are in `lead_in`, whichever strand they're on. Strands that the problem doesn't
need are left out.

## Stopping and resuming

    api DELETE /sequences/welcome/launch
    api POST /sequences/welcome/resume

A stop keeps the version that it takes down. It isn't live, but `GET /sequences/:name` shows it as
`stopped`, in the same form as `live`, and the list has its `stopped_version`. A resume makes it live
again with the `version`, steps, `reviewer_id` and `launched_at` that it had, and replies as a launch
does. The draft doesn't change.

A sequence keeps one stopped version at most. Resuming, launching or deleting the sequence clears it,
and saving a draft doesn't. Stops from before there were resumes kept nothing. A build from then won't
start on an upgraded database, and any that's still serving should be stopped, since its launches don't
clear a stopped version.

**A resume can be refused,** since the cap and the other sequences can change during a stop. Nothing
then changes, so it can be tried again.

| Refusal | Why |
|-|-|
| 409 `is_live` | The sequence is live |
| 409 `not_stopped` | It has no stopped version |
| 409 `refused` | With what's live now and today's cap, it has a problem that would block a launch. `warnings` has the first warning that a review of the stopped steps would show. It's empty if that one wouldn't block a launch, or is too long to show |
| 409 `unreviewed` | It's safe, but the versions on its loops and repeated offers have never all been live at once. `sequences` names the others among them, each once, in order of name |
| 422 `too_many_live_steps` | It would pass the quota of live steps |

`unreviewed` takes every loop and repeat that runs through the stopped version, whether or not a review
would pick it as an example, and gathers all the versions that those run through. A repeat runs from
an offer to any later one like it, or from a start to the offer on both sides. A loop may pass a step
more than once. One that can begin the stopped version again and again runs through it too, and through
the sequences on the way to it.

A review is always of the draft. So to see every problem, or to accept an `unreviewed` one, have the
marketer save the `stopped` steps as the draft. **That overwrites their draft, so they should keep a copy
of it first.** If the review only warns, the stopped steps can then be launched.

## Routes

Each takes a bearer token. Everyone who has one can read everything but the list of accounts.

| Route | Who | What it does |
|-|-|-|
| `PUT /sequences/:name` `{steps}` | its marketer | Saves the draft. The live version doesn't change |
| `DELETE /sequences/:name` | its marketer | Deletes a sequence that isn't live |
| `GET /sequences`, `GET /sequences/:name` | everyone | Lists them (`limit`, and `after` from a page's `next`), or shows a draft and its live or stopped version |
| `GET /sequences/:name/review` | everyone | Shows what launching the draft would do (`after` from a page's `next`) |
| `POST /sequences/:name/launch` `{stamp}` | reviewers | Makes the draft live. It's 409 `review_changed` unless the review still has that `stamp`, and 409 `refused` if a problem blocks it |
| `DELETE /sequences/:name/launch` | reviewers | Stops a live sequence, and keeps that version |
| `POST /sequences/:name/resume` | reviewers | Makes the stopped version live again |
| `GET /policy` | everyone | Shows the `weekly_cap`, which starts at 5 |
| `PUT /policy` `{weekly_cap}` | reviewers | Changes it. If what's live is over the new cap, it's 409 with its busiest week |
| `GET /accounts` | the admin | Lists each one's `id`, `name`, `role` and `has_token`, which says if it can sign in. They're in order of id, in pages as sequences are |
| `POST /accounts` `{name, role}` | the admin | Adds a `marketer` or a `reviewer` |
| `POST /accounts/:id/token` | the admin | Gives an account a new token, and ends its last. For the admin it's 409, so change ADMIN_TOKEN and restart |
| `DELETE /accounts/:id/token` | the admin | Ends an account's token, if it has one, and gives no new one. For the admin it's 409 too |

To remove someone, end their token. The account stays, and so do its drafts, its live sequences and
the record of what it launched. The admin can give it a token again.

A review has `can_launch`, `most_in_a_week`, the live sequences that are `connected` to the draft,
the `dormant_handoffs` to sequences that aren't live, and `warnings`. A warning's `lead_in` brings a
prospect from the beginning of a sequence to the problem. Its `days` show the problem itself. They have
exactly `emails` emails, and span `hours` hours, up to the end of their last wait.

| `problem` | Blocks a launch | Its days show |
|-|-|-|
| `over_cap` | yes | the busiest week |
| `loop_without_wait` | yes | one lap |
| `long_overlap` | yes | the start, and each side until it passes 90 days |
| `email_after_unsubscribe` | yes | from the unsubscribe to the next email |
| `endless_loop` | no | one lap |
| `repeated_offer` | no | from the offer to its repeat |

In comparing offers, U+00AD, U+200B to U+200D, U+2060 and U+FEFF are dropped. Then each run of white
space, including no-break spaces, counts as one space. Case and outer spaces are ignored, as is whether
an accented letter was typed as one character or two. Other look-alikes differ, such as a Latin and a
Cyrillic `a`, `İNDİRİM` and `indirim`, or `SAVE20` and `SAVE 20`. Steps and examples keep the marketer's
spelling.

If the warnings take over 50,000 steps to show, the review has pages, with those that block a launch
first. Each page but the last has `next`, and only the last has the `stamp`. Asking for a page gets
409 `review_changed` if the review is no longer the one that gave its `next`.

A request's body can be 1 MiB, a subject, offer or note 200 characters, and a wait ten years.
A sequence can have 500 steps, a marketer 1,000 sequences, and 20,000 steps can be live, counting each
arm as a step. A draft that would pass that last limit gets 422 in place of a review, and can't launch.
So does one that's over the cap in a week that takes more than 50,000 steps to show, or that has any
blocking example with starts that's as long, counting its `lead_in`. That's 422 `too_tangled`.
A flood only gets it if every way to that many emails in a week is too long.

With 20,000 live steps and an overlap of 90 days, a review, a launch or a resume takes up to about
3 seconds and 250 MB, or 400 MB under a cap of over 65,535. The slowest page of a review takes about
4 seconds. A refused resume can take twice as long as one that succeeds, since it also finds its warning.
The slow resumes in REVIEWS.md take 0.3 seconds for the ring of 39 sequences, which slow/ring.py times,
and 1.2 seconds for the ring of 666.

## What's proved, and what's tested

The claims are about the steps that marketers wrote. src/routes.stet defines a *route*, which is one
path, and src/lives.stet a *life*, which is all of a prospect's strands together. Sequences are *safe* if:
- no life has more than the cap in any 168 hours
- every loop waits
- no start has two sides that can both go on for over 90 days
- no email follows an unsubscribe on a route, and none on any strand comes at a later hour than the
  first unsubscribe, given that later branches take their `unsubscribed` arms.

To *unsubscribe* is to take an `unsubscribed` arm, so nothing is proved of someone who leaves where a
sequence has none. The *gate* is the check that a launch, a resume or a new cap has to pass.

The claims hold with or without starts. They share two gaps:
- They're about what a request read from the database. That the SQL reads the right draft, stopped
  version, live sequences and cap is only tested.
- They don't rule out a panic, which gets 500 and undoes its transaction, or a request running short
  of time or memory.

**Proved:**
- The gate clears sequences just when they're safe.
- Every launch, resume and new cap passes the gate, together with all else that's live. Stopping a
  sequence can't make the others unsafe.
- A launch is of the stored draft, and needs the stamp of its current review, which only the last
  page has. That the stamp changes when the review does is only tested.
- A resume is of the stopped version, and one that's refused writes nothing. Any warning that it gives shows
  a real problem among that version and what's live, with exact counts. That it gives one, and that this
  is the review's first, is only tested.
- A safe draft that's within the quota gets a review whose first page says `can_launch`, and its launch
  with the current stamp isn't refused. Nor is a cap under which the live sequences are safe.
- A safe resume that's within the quota is refused only as `unreviewed`. Every resume has to pass that
  check, but it isn't proved that the check finds the right loops and repeats.
- A review says `can_launch` just when no warning on its first page blocks it. As long as the other
  live sequences are safe, it says so only if the gate would clear the draft.
- No life that passes through the draft has more than `most_in_a_week` emails in a week. Some life has
  exactly that many, though it may not pass through the draft. If that's over the cap, an `over_cap`
  warning on the first page has that many, within 168 hours. The count is only null if a loop has no
  wait or an overlap is long.
- A warning shows the steps that were counted, each on its day and hour. Its `emails` and `hours`,
  and each day's `emails`, are those of the steps shown.
- No draft is saved with two steps of one id.

**Checked on every call.** The proofs rely on these checks, and a request that fails one gets 500:
- Before it commits, a launch, a resume or a new cap reads back what's live and the cap. They have to
  be just what the gate cleared, so what's saved is safe.
- A stop reads back too, comparing hashes of the steps. It has to take down only its own sequence, and
  to keep that version and its steps. The compiler checks that only these four kinds of change call the
  functions in src/access.stet that write what's live, what's stopped or the cap.
- The sort that decides whether every loop waits gives a right order, or a real loop. If there's such
  a loop, the review has found one to show.
- A warning's route begins at the first step of a sequence, and each step leads to the next. On several
  strands, each step follows an earlier one at the right hour, no side of a step is taken twice, and
  they're all in order of time.
- A lap closes, with or without a wait as its warning says. An `email_after_unsubscribe` example goes
  from an unsubscribe to an email, and a `repeated_offer` example has one offer at both ends.
- With starts, or if the first route was too long to show, an `over_cap` example has all of the busiest
  week's emails within 168 hours.
- Both sides of a `long_overlap` pass 90 days. In a leak between strands, the email is at a later hour, no
  unsubscribe is at an earlier one, and every later branch takes its `unsubscribed` arm.

**Only tested:**
- Against a plain model, on random sequences: that each tangle of loops, each handoff on one, each
  leaking unsubscribe arm and each repeated offer is shown, that `connected` and `dormant_handoffs`
  are exact, that a review's pages add up to the whole of it, and that none of the checks above
  fails.
- With starts, against a model that takes a prospect through every way that their strands could go:
  all of that again, that each long overlap, each arm that leaks to another strand, each offer on
  two sides and each start that keeps beginning the draft is shown, that `strand` and `starts` are right,
  and that no needless strand is shown.
- On random inputs: that the order of arms and steps doesn't decide whether a flood is shown, and which
  spellings are one offer.
- By examples: a draft's other flaws, the quotas and the 422s, the JSON of a reply, and that the stamp
  changes with the review.
- On Postgres: that the SQL reads every launch and the cap, that the tables follow the model through
  random edits, launches, stops, resumes and caps, who may do what, that a stop works whatever is live,
  and that those changes can't together break a rule when they're made at the same time. The scripts in
  test/ run the built server at its quotas, and give each review with starts 10 seconds.
- Also on Postgres: what clears a stopped version, and that a resume keeps the launch's `reviewer_id`
  and `launched_at`.
- Against a model that lists every loop and repeat, and also on Postgres: which resumes get `unreviewed`,
  and their `sequences`.
- Also on Postgres: that no route lets anyone but the admin change an account or a token, that a token
  which has ended stays refused, and that the list of accounts has just its four fields. The compiler
  checks that the one function that lets a statement write the accounts is given an `Admin`.

Nothing keeps a migration or another program from making the tables unsafe.
