# Notes

## Open questions
1. Should an upgrade end the stamps that were read before it? It's taken not to. So a review that was
   read on an older build can still launch its draft, even if this build would show it another warning.

## Rules that must always hold
1. The live sequences never send a prospect more emails in a week than the cap, over all their strands.
2. No loop without waiting time is ever live, whether or not it sends email.
3. A prospect who unsubscribes gets no further email, in that sequence or any that it hands them to or
   starts, and none at a later hour on any other strand.
4. Every warning shows what a prospect could really live through, with exactly the stated count.
5. Only a reviewer launches a sequence, and only with the steps and the problems that they were shown.
   No resume makes a loop or a repeated offer live through versions that have never been live at once.
6. Only a sequence's own marketer changes its steps.
7. Nobody but the admin can add an account, or get or end any account's token, by any route.
8. A token that has ended never works again, and the list of accounts never shows a token or its hash.
9. Nothing is ever live in which both sides of a start can go on for over 90 days.
10. A resume puts back exactly the steps that were stopped, and never the draft's.
11. A resume that doesn't succeed changes nothing.
12. A draft that a live loop can begin again and again always has a warning.
13. The order of a branch's arms never decides whether a resume succeeds, or whether a flood is shown.

## Other rules
- A week is any 168 hours in a row, and not a calendar week. Two emails that are exactly 168 hours
  apart are in different weeks, so a weekly newsletter counts once.
- The firm has one cap. It can't be lowered to less than the live sequences deliver.
- Loops that wait, and repeated offers, warn and don't block a launch.
- Only a start puts a prospect on two paths at once. One who is put in two sequences in some other way
  isn't counted.
- The service knows of no prospects, so it counts the versions that are live together. The emails that
  someone got from a replaced or stopped version aren't added to those of a new one.
- A flood's example is the first that's found, which may not be the shortest. Only if that's too long to
  show is a shorter one looked for, among the weeks that are just as busy.
- A blocking example that's too long to show gets 422 in place of its page. If earlier warnings fill a
  page, or one of them is a flood, it's a later page that gets the 422.
- One account's reviews aren't limited, though dozens of large ones at once delay other callers.
- An account is never deleted, and its token works until the admin ends it, whoever gave it out.
- A draft is refused if two steps share an id, if a `next` names no step, or if no route leads from
  the first step to some other.
- A review covers the draft, the live sequences that can lead to it, those that it can lead to, and those
  that one side of a start can lead to if the other side can lead to the draft.
- A review leaves out the loops and repeats that lie wholly beside the draft.
- Every arm of a branch is taken to be possible, whatever the prospect did before, except in asking
  whether an unsubscribe on one strand stops another's emails. So an email after an unsubscribe on one
  path is refused, whatever later branches do.
- A prospect may match no arm of a branch. So a branch that has only an `unsubscribed` arm doesn't
  excuse what other strands send.
- Between strands, only a prospect's first unsubscribe gets `email_after_unsubscribe`, or each of
  those in that first hour. No arm gets two warnings.
- The stamp changes with the draft, the cap, any connected sequence and the dormant handoffs. Stopping
  the draft's own live version doesn't change it, so the same stamp launches it again.
- A resume is refused if it would break rule 1, 2, 3 or 9, or pass the quota of live steps, given the
  cap and what's live by then. The stopped version is kept, so it can be tried again.
- For rule 5, any reviewer may resume what another launched. It goes by versions, so a new version of
  a sequence makes its loops and repeats new, however little has changed.
- A review has one `over_cap` warning, for the busiest week. While a loop has no wait or an overlap is
  long it has none, and `most_in_a_week` is null.
- Each start with two long sides gets one `long_overlap`. Its `hours` run to the end of its last wait.
- Loops that share steps get enough warnings to show each of their handoffs and starts, or one if they
  have none. If the draft can't lead to them, they only get enough to show each start that begins it.
- A handoff to a sequence that isn't live ends its route, and a start of one starts nothing. Each is
  checked when that sequence launches or resumes.
- A request gets 401 if its token ends while it's still arriving. One that's already running may finish.
- A reviewer may write sequences too, and may launch their own.
- A loop is endless if a prospect could stay on it, even if it has a way out.
- An offer is repeated if one route has it twice, or both sides of a start can reach it, however far
  apart. Each such offer gets one warning.
- A loop that waits, or a repeat, isn't in the draft's review if it's over before the draft begins.
- No other program writes the tables. If one does and makes what's live unsafe, any launch, resume or
  cap that leaves it so is refused, even where the draft's review says `can_launch`. If it saves steps
  that can't be read, every review, launch, resume and cap gets 500. A reviewer can always stop
  sequences. Such a version is then shown as `stopped` without its `steps`, and only its resume gets 500.
