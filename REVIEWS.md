# Reviews

## 2027-01-07, at 7466067

Two bugs, both in resumes. Neither lets a problem that blocks a launch go live. Below, steps run in
the order given, waits are in hours, and the cap is 5 unless it says otherwise.

### Bugs

**1. A resume makes a repeat or a loop live unseen, if an older one hides it.**

1. Launch `a`: email with the offer `SAVE20`, then a branch whose first arm hands off to `b`, and whose
   second hands off to `c`. `b` is already live, and is one email with `SAVE20`. `c` doesn't exist.
2. Stop `a`.
3. Launch `c`: one email with `SAVE20`. Its review has no warnings.
4. Resume `a`.

The right answer is 409 `unreviewed`. The repeat from `a` to `c` runs through versions that have never
been live at once, and no review has shown it. That's the case in README.md's table of refusals, and
in NOTES.md's line on rule 5.

It got 200, and the review of `c` then had a `repeated_offer` from `a` to `c`, already live. With the
two handoffs swapped between the arms, the same steps get 409 `unreviewed`.

Two more inputs get 200 where they should get that 409:
- Launch `a` (email `SAVE20`, wait 24, email `SAVE20`) and stop it. Launch `c` (email `SAVE20`, hand
  off to `a`), which has no warnings, and resume `a`. A prospect now gets the offer three times. If `a`
  is only its first email, so that they'd get it twice, the resume is refused.
- Launch `a` (wait 24, hand off to `b`), `b` (a branch that hands off to `d` or `c`) and `d` (wait 168,
  a branch that hands off to `a` or `b`). Stop `a`, launch `c` (email, hand off to `d`), and resume `a`.
  The loop through `a`, `b`, `c` and `d` is new. This one is milder, since each of its handoffs has
  been shown on some other lap.

A launch of `a` wouldn't show these either, since a review has one warning for an offer, and only some
of the laps. So the owner may prefer to narrow the rule.

**2. A resume near the quota takes 10 seconds, where README.md says up to about 3.** This is minor.

1. Set the cap to 500. Launch `p0` to `p38`. Each has 494 emails, whose offers are all different, then
   wait 168, and a branch that hands off to the next one or to `hub`. The next after `p38` is `p0`.
   Just before `p38`, launch `hub`, a branch that hands off to each of the 39.
2. Stop `hub` and `p0`. Launch `new`, which only hands off to `p0`.
3. Resume `p0`.

It got 200 after 10.0 s, from a release build on an otherwise idle machine. Without `new` it took 0.06 s.
That's half of a request's 20 s limit. I didn't get a resume to pass that limit.

### For the owner to decide

I saw each of these. They look deliberate, but could hurt.

- **Someone partway through a stopped version isn't protected.** README.md says so of the cap, and it
  goes for unsubscribes too. Launch `a` (an `unsubscribed` arm, wait 24, hand off to `b`) while `b`
  isn't live, and stop it. Then `b` (email) launches, though someone who left may still be on their way.
- **Seeing why a resume was refused costs the draft.** The 409 has no example, and `refused` doesn't
  name the rule. The review is of the draft, and can say `can_launch` with no warnings. README.md's way
  to see the problem overwrites the marketer's newer draft, and doesn't tell them to keep a copy.
- **Mending a typo can block a resume.** `a` and `b` are live with an approved repeat. Stop `a`, and
  launch `b` with only a new subject. The resume of `a` gets `unreviewed`, and no reviewer can accept
  that without the marketer's help. This bears on the open question in NOTES.md.
- **A launch that's sent again undoes a stop,** since its old stamp still works.
- **A stamp doesn't show that a review was read.** It has no secret in it. I worked one out from
  `GET /sequences/:name` and the cap, and launched a repeated offer without asking for its review. A
  reviewer can also launch their own sequence.
- **An unsubscribe only counts where there's an `unsubscribed` arm.** A branch, a wait and then an
  email can launch, with no check after the wait. So can an email on another strand in the same hour
  as the unsubscribe.
- **Sequences that aren't linked aren't added up.** Two that each send 5 at once can both be live.

### What I tried, and found right

All of it was over HTTP, on the built server and Postgres.

- About 88,000 reviews and launches of random drafts with starts, 10,500 resumes and 26,000 caps,
  against a model of my own, on two copies of the server. They agreed on the blocking problems,
  `most_in_a_week`, the repeated offers and whether there's a loop. Each resume put back what was
  stopped, or left the sequence as it was. None got 500. The model didn't judge `unreviewed` by route.
- 300 races of two resumes, a launch, a stop and a lower cap, killing and restarting a copy in 30 of
  them. Also 100 stops at once, and 100 resumes.
- A stranger, and a marketer on others' sequences and on the reviewers' and the admin's routes.
- NUL, half a surrogate pair, SQL and 200 characters in labels. Unknown and repeated fields, odd
  numbers, the largest cap, bad cursors, and paging through odd names.
- Near the quota: thousands of starts, long overlaps and laps, and hundreds of leaks. Each first page
  took under 2 s. With 40 large reviews asked for at once, a stop took 0.03 s.

I didn't try tables that another program had written, or an upgrade from an older build.

## 2027-01-07, again, at 1e69934

This looked where the review above didn't. It found one new bug, which is minor and lets nothing
unsafe go live. The code hasn't changed, so both bugs above are still open. Inputs are written as above.

### Bug

**3. A flood that takes 11 steps to show gets 422 and no example, if a longer way to it comes first.**

1. Launch `trial`, which begins with a branch of two arms and ends with three emails.
   - The first arm leads to an hourly poll: wait 1, then 12 branches in a row. In each, the first arm
     goes on, or from the last one back to the wait, and the second leads to the emails.
   - The second arm leads to wait 2160, and then the emails.
2. Save `main` (start `trial`, wait 2160, three emails), and ask for its review.

The right answer is an `over_cap` warning with 6 emails. SPEC.md promises an example of each problem,
and NOTES.md only excuses a week that's too long to show. This one takes 11 steps, with its `lead_in`.

It got 422 `too_tangled`, "its week has too many steps to show", which names no sequence and takes the
place of the whole review. With the first branch's two arms swapped, it gets the 11 steps. If both are
live under a cap of 6, lowering that to 5 likewise gets 422 in one order, and 409 with the week in the other.

It happens without starts too. Take an email, then a branch whose first arm leads round a loop (wait 1,
160 branches of one arm, and back to that branch), and whose second leads to five emails. That gets
422, or 8 steps with the arms swapped.

The long way is a real route as well, and README.md's "any blocking example" can be read to allow the
422. So the owner may prefer to say that.

### More on bug 2

A resume can come right up to its 20 s limit. Under a cap of 28, launch a ring of 666 sequences with
names of about 64 characters. Each has 28 emails whose offers all differ, wait 168, and a handoff to the
next, with all but its first step listed in random order. (I worked out the last one's stamp, to skip its
pages.) Stop one, launch `new` (start that one, wait 2160), and resume it. That got 200 after 19.8 s, from
a release build. Other such rings took 11 to 18 s. None failed.

### For the owner to decide

I saw each of these.

- **A draft that will be sent for ever can have no warning.** Launch `p` (wait 168, start `d`, and back to
  its first step) while `d` isn't live. Its `endless_loop` has 0 emails. The review of `d` (email) then
  has no warnings, and once `d` is live, the lap of `p` still has 0 emails. So no example ever shows the
  weekly email. NOTES.md leaves out loops that lie wholly beside the draft, but this one starts it.
- **A safe draft's review can take 2,790 pages.** Under a cap of 7, link 40 sequences in a ring. Each has
  99 days of a check for an unsubscribe, an email with its own offer, and wait 24. Each offer's warning
  shows the whole lap, so reaching the last sequence's stamp took 160 s and 7 GB. A ring of 4, which is
  13 months of daily deals, took 20 pages and 71 MB.
- **Resuming many sequences at once can fail near the quota,** as after an outage. With 19,300 live steps
  and one overlap of 90 days, I sent 20 resumes of unlinked sequences of one email. Eight got 503 after
  about 30 s, and changed nothing. Meanwhile a stop took 5 s, and `/healthz` got 503. Ten at once all worked.
- **Offers that look the same can count as different,** and so get no warning: `20% off` with a no-break
  space or two spaces in it, `SAVE20` with a zero-width space after it, and `İNDİRİM` with `indirim`.

### What I tried, and found right

All of it was over HTTP, on a release build and Postgres.

- The examples themselves. I replayed about 172,000 warnings, from 117,000 random reviews and 60,000
  refused caps, against the saved steps: each move and hour, the counts, `strand` and `starts`, and that
  no strand was needless. `connected` and `dormant_handoffs` were exact. Waits were near a week and 90 days.
- Upgrades from 5982e1e, d53926d and fe7fd44. Tokens and live versions were kept, and those stopped and
  resumed with their loops and repeats. An old build wouldn't start again. One left serving can make a
  resume put back an older version, as README.md warns.
- Tables that another program had written: unreadable steps, a `next` that names nothing, a loop with no
  wait, and too low a cap. A stop was the way out of each. It only got 500 with the cap's row deleted.
- On two copies, 400 races of two marketers for one name, 400 of a delete with a new owner's save, a
  resume and a launch, and 1,100 saves racing for a marketer's 1,000 sequences.
- Cutting the database's connections 153 times during 10,000 stops and resumes. No version was lost, and
  each 503 had either changed nothing or said that it may have been done.
- The longest labels at the quota, with replies of up to 127 MB. The slowest page of a review took 4.2 s.
- Odd spellings of the admin's id, and paging by name under another collation.
