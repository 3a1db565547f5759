# Notes

## Rules that must always hold
1. The live sequences never send a prospect more emails in a week than the cap, over all their strands.
2. No loop without waiting time is ever live, whether or not it sends email.
3. A prospect who unsubscribes gets no further email, in that sequence or any that it hands them to or
   starts, and none at a later hour on any other strand.
4. Every warning shows what a prospect could really live through, with exactly the stated count.
5. Only a reviewer launches a sequence, and only with the steps and the problems that they were shown.
   No resume makes a loop or a repeated offer live through versions that have never been live at once.
6. Only a sequence's own marketer changes its steps.
7. Nobody but the admin can add an account, or get or end any account's token, by any route.
8. A token that has ended never works again, and the list of accounts never shows a token or its hash.
9. Nothing is ever live in which both sides of a start can go on for over 90 days.
10. A resume puts back exactly the steps that were stopped, and never the draft's.
11. A resume that doesn't succeed changes nothing.
12. A draft that a live loop can begin again and again always has a warning.
13. The order of a branch's arms never decides whether a resume succeeds, or whether a flood is shown.

## Other rules
- Only a start puts a prospect on two paths at once. One who is put in two sequences in some other way
  isn't counted.
- Every arm of a branch is taken to be possible, whatever the prospect did before, and so is matching
  none. So an email after an unsubscribe on one path is refused, whatever later branches do. The one
  exception is in asking whether an unsubscribe on one strand stops another's emails, and even there, a
  branch that has only an `unsubscribed` arm doesn't excuse what other strands send.
- A review has one warning for the busiest week if that's over the cap, one for each start with two long
  sides, and one for each repeated offer. Loops that share steps get enough to show each of their handoffs
  and starts, or one if they have none.
- No arm gets two warnings. Between strands, only a prospect's first unsubscribe gets one, or each of
  those in that first hour.
- A review leaves out a loop that waits, or a repeat, if it lies wholly beside the draft or is over before
  the draft begins. Loops that the draft can't lead to only get enough warnings to show each start that
  keeps beginning it.
- A flood's example is the first that's found, which may not be the shortest. Only if that's too long to
  show is a shorter one looked for, among the weeks that are just as busy.
- A blocking example that's too long to show gets 422 in place of its page. If earlier warnings fill a
  page, or one of them is a flood, it's a later page that gets the 422.
- The stamp changes with the draft, the cap, any connected sequence and the dormant handoffs, and with
  nothing else. So it outlasts an upgrade, even if the new build would show another warning.
- For rule 5, any reviewer may resume what another launched. It goes by versions, so a new version of a
  sequence makes its loops and repeats new, however little has changed. Those that are already live
  together count as seen, even if the build that launched them didn't show them.
- A reviewer may write sequences too, and may launch their own.
- A request gets 401 if its token ends while it's still arriving. One that's already running may finish.
- If another program writes the tables and makes what's live unsafe, any launch, resume or cap that leaves
  it so is refused, even where the draft's review says `can_launch`. If it saves steps that can't be read,
  every review, launch, resume and cap gets 500. A reviewer can always stop sequences. Such a version is
  then shown as `stopped` without its `steps`, and only its resume gets 500.
