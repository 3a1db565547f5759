# Reviews

## 2027-01-07, at 7466067

Two bugs, both in resumes. Neither lets a problem that blocks a launch go live. Below, steps run in
the order given, waits are in hours, and the cap is 5 unless it says otherwise.

### Bugs

**1. A resume makes a repeat or a loop live unseen, if an older one hides it.**

1. Launch `a`: email with the offer `SAVE20`, then a branch whose first arm hands off to `b`, and whose
   second hands off to `c`. `b` is already live, and is one email with `SAVE20`. `c` doesn't exist.
2. Stop `a`.
3. Launch `c`: one email with `SAVE20`. Its review has no warnings.
4. Resume `a`.

The right answer is 409 `unreviewed`. The repeat from `a` to `c` runs through versions that have never
been live at once, and no review has shown it. That's the case in README.md's table of refusals, and
in NOTES.md's line on rule 5.

It got 200, and the review of `c` then had a `repeated_offer` from `a` to `c`, already live. With the
two handoffs swapped between the arms, the same steps get 409 `unreviewed`.

Two more inputs get 200 where they should get that 409:
- Launch `a` (email `SAVE20`, wait 24, email `SAVE20`) and stop it. Launch `c` (email `SAVE20`, hand
  off to `a`), which has no warnings, and resume `a`. A prospect now gets the offer three times. If `a`
  is only its first email, so that they'd get it twice, the resume is refused.
- Launch `a` (wait 24, hand off to `b`), `b` (a branch that hands off to `d` or `c`) and `d` (wait 168,
  a branch that hands off to `a` or `b`). Stop `a`, launch `c` (email, hand off to `d`), and resume `a`.
  The loop through `a`, `b`, `c` and `d` is new. This one is milder, since each of its handoffs has
  been shown on some other lap.

A launch of `a` wouldn't show these either, since a review has one warning for an offer, and only some
of the laps. So the owner may prefer to narrow the rule.

**2. A resume near the quota takes 10 seconds, where README.md says up to about 3.** This is minor.

1. Set the cap to 500. Launch `p0` to `p38`. Each has 494 emails, whose offers are all different, then
   wait 168, and a branch that hands off to the next one or to `hub`. The next after `p38` is `p0`.
   Just before `p38`, launch `hub`, a branch that hands off to each of the 39.
2. Stop `hub` and `p0`. Launch `new`, which only hands off to `p0`.
3. Resume `p0`.

It got 200 after 10.0 s, from a release build on an otherwise idle machine. Without `new` it took 0.06 s.
That's half of a request's 20 s limit. I didn't get a resume to pass that limit.

### For the owner to decide

I saw each of these. They look deliberate, but could hurt.

- **Someone partway through a stopped version isn't protected.** README.md says so of the cap, and it
  goes for unsubscribes too. Launch `a` (an `unsubscribed` arm, wait 24, hand off to `b`) while `b`
  isn't live, and stop it. Then `b` (email) launches, though someone who left may still be on their way.
- **Seeing why a resume was refused costs the draft.** The 409 has no example, and `refused` doesn't
  name the rule. The review is of the draft, and can say `can_launch` with no warnings. README.md's way
  to see the problem overwrites the marketer's newer draft, and doesn't tell them to keep a copy.
- **Mending a typo can block a resume.** `a` and `b` are live with an approved repeat. Stop `a`, and
  launch `b` with only a new subject. The resume of `a` gets `unreviewed`, and no reviewer can accept
  that without the marketer's help. This bears on the open question in NOTES.md.
- **A launch that's sent again undoes a stop,** since its old stamp still works.
- **A stamp doesn't show that a review was read.** It has no secret in it. I worked one out from
  `GET /sequences/:name` and the cap, and launched a repeated offer without asking for its review. A
  reviewer can also launch their own sequence.
- **An unsubscribe only counts where there's an `unsubscribed` arm.** A branch, a wait and then an
  email can launch, with no check after the wait. So can an email on another strand in the same hour
  as the unsubscribe.
- **Sequences that aren't linked aren't added up.** Two that each send 5 at once can both be live.

### What I tried, and found right

All of it was over HTTP, on the built server and Postgres.

- About 88,000 reviews and launches of random drafts with starts, 10,500 resumes and 26,000 caps,
  against a model of my own, on two copies of the server. They agreed on the blocking problems,
  `most_in_a_week`, the repeated offers and whether there's a loop. Each resume put back what was
  stopped, or left the sequence as it was. None got 500. The model didn't judge `unreviewed` by route.
- 300 races of two resumes, a launch, a stop and a lower cap, killing and restarting a copy in 30 of
  them. Also 100 stops at once, and 100 resumes.
- A stranger, and a marketer on others' sequences and on the reviewers' and the admin's routes.
- NUL, half a surrogate pair, SQL and 200 characters in labels. Unknown and repeated fields, odd
  numbers, the largest cap, bad cursors, and paging through odd names.
- Near the quota: thousands of starts, long overlaps and laps, and hundreds of leaks. Each first page
  took under 2 s. With 40 large reviews asked for at once, a stop took 0.03 s.

I didn't try tables that another program had written, or an upgrade from an older build.
