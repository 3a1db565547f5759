# Notes

## Open questions
None.

## Rules that must always hold
1. No route through the live sequences sends a prospect more emails in a week than the cap.
2. No loop without waiting time is ever live, whether or not it sends email.
3. A prospect who unsubscribes gets no further email, in that sequence or any that it hands them to.
4. Every warning shows a route that a prospect could really take, with exactly the stated count.
5. Only a reviewer launches a sequence, and only with the steps and the problems that they were shown.
6. Only a sequence's own marketer changes its steps.
7. Nobody but the admin can add an account, or get or end any account's token, by any route.
8. A token that has ended never works again, and the list of accounts never shows a token or its hash.

## Other rules
- A week is any 168 hours in a row, and not a calendar week. Two emails that are exactly 168 hours
  apart are in different weeks, so a weekly newsletter counts once.
- The firm has one cap. It can't be lowered to less than a live route delivers.
- Loops that wait, and repeated offers, warn and don't block a launch.
- A handoff moves a prospect out of the sequence that they were in. So a route is one path, and a
  prospect who is put in two sequences at once isn't counted.
- The service knows of no prospects, so it counts the versions that are live together. The emails that
  someone got from a replaced or stopped version aren't added to those of a new one.
- A week that's over the cap and too long to show gets 422, with no example.
- One account's reviews aren't limited, though dozens of large ones at once delay other callers.
- An account is never deleted, and its token works until the admin ends it, whoever gave it out.
- A draft is refused if two steps share an id, if a `next` names no step, or if no route leads from
  the first step to some other.
- A review covers the draft, the live sequences that can lead to it, and those that it can lead to.
- Every arm of a branch is taken to be possible, whatever the prospect did before.
- The stamp changes with the draft, the cap, any connected sequence and the dormant handoffs. Stopping
  the draft's own live version doesn't change it, so the same stamp launches it again.
- A review has one `over_cap` warning, for the busiest week. While a loop has no wait it has none,
  and `most_in_a_week` is null.
- Loops that share steps get enough warnings to show each of their handoffs, or one if they have none.
- A handoff to a sequence that isn't live ends its route. It's checked when that sequence launches.
- A request gets 401 if its token ends while it's still arriving. One that's already running may finish.
- A reviewer may write sequences too, and may launch their own.
- A loop is endless if a prospect could stay on it, even if it has a way out.
- An offer is repeated if one route has it twice, however far apart, ignoring case and outer spaces.
  Each such offer gets one warning.
- A loop that waits, or a repeat, isn't in the draft's review if it's over before the draft begins.
- No other program writes the tables. If one does and makes what's live unsafe, any launch or cap that
  leaves it so is refused, even where the draft's review says `can_launch`. If it saves steps that
  can't be read, every review, launch and cap gets 500. A reviewer can always stop sequences.
