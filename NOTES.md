# Notes

## Open questions
- **Does a handoff move a prospect, or also leave them in the first sequence?** It moves them. So a
  route is one path, and a prospect who is put in two sequences at once isn't counted.
- **Do loops that wait, and repeated offers, stop a launch?** No. The spec only refuses a route over
  the cap, a loop with no wait and an email after an unsubscribe. The reviewer judges the others.
- **What about prospects who are partway through a version that's replaced or stopped?** The service
  doesn't know of any prospects, so routes are those of the versions that are live together. The
  emails that someone got from an old version aren't added to those of a new one. So
  if `a` sends 5 and hands to `b` an hour later, a reviewer can stop `a` and launch a `b` that sends
  5, and someone still in `a` gets 10. The alternative is to count an old version until its routes end.
- **What is the cap, and who sets it?** It's one number for the firm. It starts at 5, and a reviewer
  can change it, but not to less than a live route delivers.
- **What is a week?** Any 168 hours in a row, and not a calendar week. Two emails that are exactly
  168 hours apart are in different weeks, so a weekly newsletter counts once.
- **Should one account's reviews be limited?** They aren't. A marketer can write a draft whose review
  is over 100 MB, and asking for dozens at once delays other callers by a few seconds.
- **Will another program write these tables?** It's assumed not. If one makes what's live unsafe, the
  refusals that follow may not name the sequence at fault. The alternative is a report on all that's live.

## Rules that must always hold
1. No route through the live sequences sends a prospect more emails in a week than the cap.
2. No loop without waiting time is ever live, whether or not it sends email.
3. A prospect who unsubscribes gets no further email, in that sequence or any that it hands them to.
4. Every warning shows a route that a prospect could really take, with exactly the stated count.
5. Only a reviewer launches a sequence, and only with the steps and the problems that they were shown.
6. Only a sequence's own marketer changes its steps.
7. Nobody but the admin can add an account, or get or end any account's token, by any route.
8. A token that has ended never works again, and the list of accounts never shows a token or its hash.

## Other rules
- A draft is refused if two steps share an id, if a `next` names no step, or if no route leads from
  the first step to some other.
- A review covers the draft, the live sequences that can lead to it, and those that it can lead to.
- Every arm of a branch is taken to be possible, whatever the prospect did before.
- The stamp changes with the draft, the cap, any connected sequence and the dormant handoffs. Stopping
  the draft's own live version doesn't change it, so the same stamp launches it again.
- A review has one `over_cap` warning, for the busiest week. While a loop has no wait it has none,
  and `most_in_a_week` is null.
- Loops that share steps get enough warnings to show each of their handoffs, or one if they have none.
- A handoff to a sequence that isn't live ends its route. It's checked when that sequence launches.
- A request gets 401 if its token ends while it's still arriving. One that's already running may finish.
- A reviewer may write sequences too, and may launch their own.
- A loop is endless if a prospect could stay on it, even if it has a way out.
- An offer is repeated if one route has it twice, however far apart, ignoring case and outer spaces.
  Each such offer gets one warning.
- A loop that waits, or a repeat, isn't in the draft's review if it's over before the draft begins.
- If another program makes what's live unsafe, any launch or cap that leaves it so is refused, even
  where the draft's review says `can_launch`. If it saves steps that can't be read, every review,
  launch and cap gets 500. A reviewer can always stop sequences.
