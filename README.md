# Campaign Email Pileup

This HTTP service keeps a firm's marketing emails from piling up on one prospect. Marketers each write
*sequences* of emails, waits and branches, and one sequence can send a prospect into another, so nobody
sees the whole journey. The service follows that journey before a sequence goes into use. It finds the
most emails that a prospect could get in a week, along with endless loops, repeated offers and emails
that follow an unsubscribe. It sends no email itself.

A marketer saves a sequence as a *draft*. A reviewer then reads the draft's *review*, which has a
*warning* with a day-by-day example for each problem, and *launches* the draft, which makes that version
*live*. The service refuses a launch that would let the live sequences send someone more emails in a week
than the firm's *cap*. A reviewer can later *stop* a live version, and *resume* it.

**Someone who is partway through a replaced or stopped version can get more than the cap.** The
service knows of no prospects, so it only counts the versions that are live together. Say that the cap
is 5, and that `a` sends 5 emails and hands to `b` an hour later. A reviewer can stop `a` and launch
a `b` that sends 5, and someone who is still in `a` then gets 10 emails in that week.

## Running it

To try the service, run these commands from this folder. They build it, run it in the background on a
development database that comes with Stet, and wait until it answers.

    stet build
    export ADMIN_TOKEN=$(openssl rand -hex 16)
    kit/bin/with-database tmp/main &
    curl -s --retry 30 --retry-delay 1 --retry-connrefused 127.0.0.1:8080/healthz

For real use, build it with `stet release`, and run `out/main` with ADMIN_TOKEN set and with DATABASE_URL
naming a database on Postgres 14 or later, such as `postgres://localhost/pileup`. It creates its own
tables, and listens on 127.0.0.1:8080 unless HOST or PORT says otherwise.

## An example

Run this in the same shell, on an empty database. It needs curl and jq. First the admin, who is whoever
has ADMIN_TOKEN, adds the marketer Ann and the reviewer Rex. Rex lowers the cap from 5 to 2.

    api() { curl -s -w '\n' -H "Authorization: Bearer $1" -X "$2" "127.0.0.1:8080$3" ${4:+--json} ${4:+"$4"}; }
    add() {
      id=$(api "$ADMIN_TOKEN" POST /accounts "{\"name\": \"$1\", \"role\": \"$2\"}" | jq .id)
      api "$ADMIN_TOKEN" POST "/accounts/$id/token" | jq -r .token
    }

    ANN=$(add ann marketer)
    REX=$(add rex reviewer)
    api "$REX" PUT /policy '{"weekly_cap": 2}'

Ann saves two drafts. `welcome` sends one email, and a day later hands the prospect to `tips`, which
sends two more.

    api "$ANN" PUT /sequences/welcome '{"steps": [
      {"type": "email", "id": "hello", "subject": "Welcome", "next": "pause"},
      {"type": "wait", "id": "pause", "hours": 24, "next": "go"},
      {"type": "handoff", "id": "go", "sequence": "tips"}]}'
    api "$ANN" PUT /sequences/tips '{"steps": [
      {"type": "email", "id": "first", "subject": "A tip", "next": "pause"},
      {"type": "wait", "id": "pause", "hours": 48, "next": "second"},
      {"type": "email", "id": "second", "subject": "Another tip"}]}'

Each review has a *stamp*, which identifies what was reviewed, and a launch has to quote it. Rex launches
`welcome`, and then reads the review of `tips`.

    review() { api "$REX" GET "/sequences/$1/review"; }
    launch() { api "$REX" POST "/sequences/$1/launch" "$(review "$1" | jq '{stamp}')"; }

    launch welcome
    review tips | jq '{can_launch, cap, most_in_a_week, connected, warnings}'

That prints the following, though on more lines.

```json
{"can_launch": false, "cap": 2, "most_in_a_week": 3,
 "connected": [{"name": "welcome", "version": 1}],
 "warnings": [
  {"problem": "over_cap", "blocks_launch": true, "emails": 3, "hours": 72, "lead_in": [],
   "days": [
    {"day": 1, "emails": 1, "steps": [
      {"hour": 0, "sequence": "welcome", "step": "hello", "action": "email", "subject": "Welcome"},
      {"hour": 0, "sequence": "welcome", "step": "pause", "action": "wait", "hours": 24}]},
    {"day": 2, "emails": 1, "steps": [
      {"hour": 0, "sequence": "welcome", "step": "go", "action": "handoff", "to": "tips"},
      {"hour": 0, "sequence": "tips", "step": "first", "action": "email", "subject": "A tip"},
      {"hour": 0, "sequence": "tips", "step": "pause", "action": "wait", "hours": 48}]},
    {"day": 4, "emails": 1, "steps": [
      {"hour": 0, "sequence": "tips", "step": "second", "action": "email", "subject": "Another tip"}]}]}]}
```

By itself, `tips` keeps to the cap. But the warning shows that a prospect who comes from `welcome` gets
emails on days 1, 2 and 4, which makes 3 in 72 hours. So the first launch below gets 409 with the code
`refused`. Ann then makes the wait a week long, and the second launch succeeds.

    launch tips
    api "$ANN" PUT /sequences/tips '{"steps": [
      {"type": "email", "id": "first", "subject": "A tip", "next": "pause"},
      {"type": "wait", "id": "pause", "hours": 168, "next": "second"},
      {"type": "email", "id": "second", "subject": "Another tip"}]}'
    launch tips

When you've finished, `kill $!` stops the server. Its data stays for the next run.

## Writing a sequence

A sequence is a list of steps, and a prospect begins at the first. Each step has an `id`, and its `next`
names the step that follows. A *route* is one path that a prospect can take through the steps, and it ends
where `next` is left out. A branch has *arms*, of which a prospect takes one.

| `type` | Fields |
|-|-|
| `email` | `subject`, and optionally `offer` and `next` |
| `wait` | whole `hours`, and optionally `next` |
| `branch` | `arms`, each with `when`, and optionally `note` and `next`. `when` is `opened`, `clicked`, `replied`, `purchased`, `unsubscribed`, `otherwise`, or `matches` for a condition that the note describes |
| `handoff` | the `sequence` that the prospect moves to |
| `start` | the `sequence` that the prospect begins at once, and optionally `next`, which they also go on to |

A sequence's name and a step's id each have 1 to 64 characters, which can be the letters `a` to `z`,
digits, dashes and underscores. Any other name gets 404 in a path, and 400 in a body.

A draft also gets 400 if two steps share an id, if a `next` names no step, or if no route leads from the
first step to some other. It may name a sequence that isn't live. A handoff to one ends its route, and a
start of one starts nothing. Each is checked when that sequence launches or resumes.

## Reading a review

A review shows what would happen if the draft were launched beside the sequences that are live. It has
these fields, along with the `cap` and the draft's `name`, `version` and `steps`.

| Field | What it says |
|-|-|
| `can_launch` | It's true unless a problem blocks the launch |
| `most_in_a_week` | This is the most emails that a prospect can get in a week |
| `connected` | The review covers these live sequences, which can lead to the draft or be led to by it |
| `dormant_handoffs` | These sequences are named by a handoff or a start, but aren't live |
| `warnings` | Each shows one problem. Those that block a launch come first |
| `stamp` | A launch has to quote this |

A *week* is any 168 hours in a row, and not a calendar week. Two emails that are exactly 168 hours apart
are in different weeks, so a weekly newsletter counts once. A *loop* is a route that comes back to one of
its own steps, and a *lap* is once round it.

| `problem` | What it means | Blocks a launch | Its example shows |
|-|-|-|-|
| `over_cap` | A week has more emails than the cap. This is also called a *flood* | yes | the busiest week |
| `loop_without_wait` | A lap takes no time | yes | one lap |
| `long_overlap` | A started sequence and the one that started it can both go on for over 90 days | yes | the start, and each until it passes 90 days |
| `email_after_unsubscribe` | An email can follow an `unsubscribed` arm | yes | from the unsubscribe to the next email |
| `endless_loop` | A prospect could stay on a loop that waits, even if it has a way out | no | one lap |
| `repeated_offer` | A prospect can get one `offer` twice, however far apart. This is also called a *repeat* | no | from the offer to its repeat |

A warning's `lead_in` has the steps that bring a prospect from the beginning of a sequence to the problem.
Its `days` show the problem itself, from hour 0 of day 1, and leave out any day on which the prospect only
waits. They have exactly `emails` emails, and span `hours` hours, up to the end of their last wait.

In comparing offers, U+00AD, U+200B to U+200D, U+2060 and U+FEFF are dropped. Then each run of white
space, including no-break spaces, counts as one space. Case and outer spaces are ignored, as is whether
an accented letter was typed as one character or two. Other look-alikes differ, such as a Latin and a
Cyrillic `a`, `İNDİRİM` and `indirim`, or `SAVE20` and `SAVE 20`. Steps and examples keep the marketer's
spelling.

If the warnings take over 50,000 steps to show, the review has pages. Each page but the last has `next`,
and only the last has the `stamp`. Asking for a page gets 409 `review_changed` if the review is no longer
the one that gave its `next`.

**A stamp doesn't show that anyone read the review.** It has no secret in it, and can be worked out from
the sequences and the cap. Nor does a launch use it up, so **an old stamp launches a stopped sequence
again,** as long as the review is the same.

## Starts

A `start` step puts a prospect in another sequence while they carry on in this one. That sequence and the
step's `next` are the start's two *sides*, and each path that the prospect is then on is a *strand*.
Strands take arms independently, and may hand off or start more. Starting a sequence that the prospect is
already in runs it twice.

- **The cap counts all of a prospect's strands together,** in any 168 hours, as their waits really
  line up. So do `most_in_a_week` and a change of the cap.
- **An overlap must end.** That's the time for which both sides go on. A side is long if some route from
  it, through handoffs and starts, waits for over 2,160 hours (90 days) in all. A start with two long
  sides is a `long_overlap`.
- **An unsubscribe covers every strand.** Once one strand takes an `unsubscribed` arm, any branch that's
  reached at a later hour takes its own, if it has one. If another strand can still send an email at a
  later hour, the first arm gets `email_after_unsubscribe`. So put a branch with an `unsubscribed` arm
  between each wait and the email after it. The same hour isn't later.
- **An offer that both sides of a start can reach** is a `repeated_offer`.
- **A loop can begin the draft again and again.** If one side of a start comes back to it, and the other
  can lead to the draft, that start is on the lap of an `endless_loop`. A lap is one path, so its `emails`
  leave out what its other strands send. They can be 0, though the draft sends an email on every lap.
- **Along one path,** a start leads to both sides, as if it were a branch. That's how loops are found,
  and emails that follow an unsubscribe or repeat an offer on the same path.

A review counts a start as a handoff. It also covers each live sequence that one side of a start can
lead to, if the other side can lead to the draft. While there's a long overlap or a loop without a
wait, `most_in_a_week` is null, and neither `over_cap` nor an unsubscribe between strands is shown.

In an example that passes a start, every step has a `strand` number, beginning at 1. A strand keeps
its number through handoffs and `next`. A start has the `action` `start` and `to`, and if the strand
that it begins is shown, `starts` is that strand's number. Steps are in order of time, and those
before the problem are in `lead_in`, whichever strand they're on. Strands that the problem doesn't
need are left out.

## Stopping and resuming

After the example above, Rex can stop `welcome` and then resume it.

    api "$REX" DELETE /sequences/welcome/launch
    api "$REX" POST /sequences/welcome/resume

A stop keeps the version that it takes down. It isn't live, but `GET /sequences/:name` shows it as
`stopped`, in the same form as `live`, and the list has its `stopped_version`. A resume makes it live
again with the `version`, steps, `reviewer_id` and `launched_at` that it had, and replies as a launch
does. The draft doesn't change.

A sequence keeps one stopped version at most. Resuming, launching or deleting the sequence clears it,
and saving a draft doesn't. Stops from before there were resumes kept nothing. A build from then won't
start on an upgraded database, and any that's still serving should be stopped, since its launches don't
clear a stopped version.

**A resume can be refused,** since the cap and the other sequences can change during a stop. Nothing
then changes, so it can be tried again.

| Refusal | Why |
|-|-|
| 409 `is_live` | The sequence is live |
| 409 `not_stopped` | It has no stopped version |
| 409 `refused` | With what's live now and today's cap, it has a problem that would block a launch. `warnings` has the first warning that a review of the stopped steps would show. It's empty if that one wouldn't block a launch, or is too long to show |
| 409 `unreviewed` | It's safe, but the versions on its loops and repeated offers have never all been live at once. `sequences` names the others among them, each once, in order of name |
| 422 `too_many_live_steps` | It would make more than 20,000 steps live |

`unreviewed` takes every loop and repeat that runs through the stopped version, whether or not a review
would pick it as an example, and gathers all the versions that those run through. A repeat runs from
an offer to any later one like it, or from a start to the offer on both sides. A loop may pass a step
more than once. One that can begin the stopped version again and again runs through it too, and through
the sequences on the way to it. But such a loop doesn't gather the sequences that come after the stopped
version. Say that `p` starts `via` every week, and `via` hands off to `d`, which sends one email. A resume
of `via` gathers `p` and not `d`. If that email has an offer, `d` is on a repeat, and is gathered too.

A review is always of the draft. So to see every problem, or to accept an `unreviewed` one, have the
marketer save the `stopped` steps as the draft. **That overwrites their draft, so they should keep a copy
of it first.** If the review only warns, the stopped steps can then be launched.

## The requests

Each request takes a bearer token. Everyone who has one can read everything but the list of accounts.

| Request | Who | What it does |
|-|-|-|
| `PUT /sequences/:name` `{steps}` | its marketer | Saves the draft. The live version doesn't change |
| `DELETE /sequences/:name` | its marketer | Deletes a sequence that isn't live |
| `GET /sequences`, `GET /sequences/:name` | everyone | Lists them (`limit`, and `after` from a page's `next`), or shows a draft and its live or stopped version |
| `GET /sequences/:name/review` | everyone | Shows what launching the draft would do (`after` from a page's `next`) |
| `POST /sequences/:name/launch` `{stamp}` | reviewers | Makes the draft live. It's 409 `review_changed` unless the review still has that `stamp`, and 409 `refused` if a problem blocks it |
| `DELETE /sequences/:name/launch` | reviewers | Stops a live sequence, and keeps that version |
| `POST /sequences/:name/resume` | reviewers | Makes the stopped version live again |
| `GET /policy` | everyone | Shows the `weekly_cap`, which starts at 5 |
| `PUT /policy` `{weekly_cap}` | reviewers | Changes it. If what's live is over the new cap, it's 409 with its busiest week |
| `GET /accounts` | the admin | Lists each one's `id`, `name`, `role` and `has_token`, which says if it can sign in. They're in order of id, in pages as sequences are |
| `POST /accounts` `{name, role}` | the admin | Adds a `marketer` or a `reviewer` |
| `POST /accounts/:id/token` | the admin | Gives an account a new token, and ends its last. For the admin it's 409, so change ADMIN_TOKEN and restart |
| `DELETE /accounts/:id/token` | the admin | Ends an account's token, if it has one, and gives no new one. For the admin it's 409 too |

The admin is a reviewer, and is the only one who adds accounts and gives out or ends tokens. So **the
admin can act as anyone,** by giving them a new token and using it. The record of a launch then names that
person, and their own token stops working.

To remove someone, end their token. An account is never deleted, so its drafts, its live sequences and
the record of what it launched all stay. The admin can give it a token again.

## Limits and speed

A request's body can be 1 MiB, a subject, offer or note 200 characters, and a wait ten years. A sequence
can have 500 steps, and a marketer 1,000 sequences. There's also a *quota* of 20,000 live steps. Each arm
counts as a step. A draft that would pass the quota gets 422 `too_many_live_steps` in place of a review,
and can't launch.

A draft gets 422 `too_tangled` if it's over the cap in a week that takes more than 50,000 steps to show,
or has any blocking example with starts that's as long, counting its `lead_in`. A flood only gets that if
every way to that many emails in a week is too long. A lower cap gets it too, if the week that passes
that cap is too long to show.

With 20,000 live steps and an overlap of 90 days, a review, a launch or a resume takes up to about
3 seconds and 250 MB, or 400 MB under a cap of over 65,535. The slowest page of a review takes about
4 seconds, and dozens of large reviews at once delay other callers.

A *ring* is a loop through several sequences. **A ring of many offers has a very long review,** since each
offer is repeated a lap later, and its warning shows that whole lap. For 396 daily offers, the review took
20 pages and 71 MB.

A resume into a ring near the quota takes 0.3 seconds if the ring has 39 sequences of 494 offers each,
which slow/ring.py times, and 1.2 seconds if it has 666 sequences of 28. A refused resume can take twice
as long as one that succeeds, since it also finds its warning.

**Near the quota, resume one sequence at a time.** Of 20 resumes that were sent at once, 9 got 503.

## What's proved, and what's tested

The code states *claims*, which `stet prove --thorough` proves for every input. Other rules are checked as
the service runs, and the rest are only tried on some inputs, by `stet test --thorough --scripts`.

In short, it's proved that a launch, a resume or a new cap is only let through if the live sequences keep
the cap, wait on every loop and heed an unsubscribe as Starts describes. Each warning is checked to be real
before it's sent. It's only tested that a review finds every endless loop and repeated offer, that the SQL
reads the right rows, and that each caller can do only what their role allows.

The claims are about the steps that marketers wrote. src/routes.stet defines a route, and src/lives.stet
a *life*, which is all of a prospect's strands together. Sequences are *safe* if:
- no life has more than the cap in any 168 hours
- every loop waits
- no start has two sides that can both go on for over 90 days
- no email follows an unsubscribe on a route, and none on any strand comes at a later hour than the
  first unsubscribe, given that later branches take their `unsubscribed` arms.

To *unsubscribe* is to take an `unsubscribed` arm, so nothing is proved of someone who leaves where a
sequence has none. The *gate* is the check that a launch, a resume or a new cap has to pass.

The claims hold with or without starts. They share two gaps:
- They're about what a request read from the database. That the SQL reads the right draft, stopped
  version, live sequences and cap is only tested.
- They don't rule out a panic, which gets 500 and undoes its transaction, or a request running short
  of time or memory.

**These are proved:**
- The gate clears sequences just when they're safe.
- Every launch, resume and new cap passes the gate, together with all else that's live. Stopping a
  sequence can't make the others unsafe.
- A launch is of the stored draft, and needs the stamp of its current review, which only the last
  page has. That the stamp changes when the review does is only tested.
- A resume is of the stopped version, and one that's refused writes nothing. Any warning that it gives shows
  a real problem among that version and what's live, with exact counts. That it gives one, and that this
  is the review's first, is only tested.
- A safe draft that's within the quota gets a review whose first page says `can_launch`, and its launch
  with the current stamp isn't refused. Nor is a cap under which the live sequences are safe.
- A safe resume that's within the quota is refused only as `unreviewed`. Every resume has to pass that
  check, but it isn't proved that the check finds the right loops and repeats.
- A review says `can_launch` just when no warning on its first page blocks it. As long as the other
  live sequences are safe, it says so only if the gate would clear the draft.
- No life that passes through the draft has more than `most_in_a_week` emails in a week. Some life has
  exactly that many, though it may not pass through the draft. If that's over the cap, an `over_cap`
  warning on the first page has that many, within 168 hours. The count is only null if a loop has no
  wait or an overlap is long.
- A warning shows the steps that were counted, each on its day and hour. Its `emails` and `hours`,
  and each day's `emails`, are those of the steps shown.
- No draft is saved with two steps of one id.

**These are checked on every call.** The proofs rely on the checks, and a request that fails one gets 500:
- Before it commits, a launch, a resume or a new cap reads back what's live and the cap. They have to
  be just what the gate cleared, so what's saved is safe.
- A stop reads back too, comparing hashes of the steps. It has to take down only its own sequence, and
  to keep that version and its steps. The compiler checks that only these four kinds of change call the
  functions in src/access.stet that write what's live, what's stopped or the cap.
- The sort that decides whether every loop waits gives a right order, or a real loop. If there's such
  a loop, the review has found one to show.
- A warning's example begins at the first step of a sequence. Each step follows an earlier one at the
  right hour, no side of a step is taken twice, and they're all in order of time.
- A lap is one path that closes, with or without a wait as its warning says. An `email_after_unsubscribe`
  example goes from an unsubscribe to an email, and a `repeated_offer` example has one offer at both ends.
- An `over_cap` example has more than the cap within 168 hours. With starts, or if the first route was too
  long to show, it's also checked to have all of the busiest week's emails.
- Both sides of a `long_overlap` pass 90 days. If an email follows an unsubscribe on another strand, it's
  at a later hour, no unsubscribe is at an earlier one, and every later branch takes its `unsubscribed` arm.

**These are only tested:**
- Reviews of random sequences are compared with a slow, plain model. That tests that each group of loops
  that share steps is shown, as is each handoff on a loop, each unsubscribe that leads to an email and each
  repeated offer. It also tests that `connected` and `dormant_handoffs` are exact, that a review's pages add
  up to the whole of it, and that none of the checks above fails.
- With starts, the model takes a prospect through every way that their strands could go. That tests all of
  the same again. It also tests that a review shows each long overlap, each unsubscribe that another strand
  ignores, each offer on two sides and each start that keeps beginning the draft, that `strand` and `starts`
  are right, and that no needless strand is shown.
- Random inputs test which spellings are one offer, and that the order of arms and steps doesn't decide
  whether a flood is shown.
- Examples test names, a draft's other flaws, the limits and the 422s, the JSON of a reply, which example a
  flood gets, and that the stamp changes with the review.
- Tests on Postgres cover who may do what, that the SQL reads every launch and the cap, and that a stop
  works whatever is live. The tables have to follow the model through random edits, launches, stops, resumes
  and caps, and those changes mustn't break a rule when they're made at the same time.
- They also cover what clears a stopped version, and that a resume keeps the launch's `reviewer_id` and
  `launched_at`. Which resumes get `unreviewed`, and their `sequences`, is tested there and against a model
  that lists every loop and repeat.
- They test that no request lets anyone but the admin change an account or a token, that a token which has
  ended stays refused, and that the list of accounts has just its four fields. The compiler checks that the
  one function that lets a statement write the accounts is given an `Admin`.
- The scripts in test/ run the built server at its limits, and give each review with starts 10 seconds.
  They also race two copies of it on one database.

Nothing keeps a migration or another program from making the tables unsafe.
