# Notes

## Rules that must always hold
"I" is an agent whose calls are reviewed.

1. An item that doesn't apply never counts against me. Its weight goes to the others in its section.
2. Improving one of my answers never lowers my score.
3. 100, less the deductions that I'm shown, plus the bonuses that I'm shown, is exactly the score
   that I'm shown.
4. Missing a critical item costs me that whole section, and no other.
5. No score and no end of a trial's range is above its cap, and a cap only affects a call that would
   score more.
6. No trial, adoption or follow-up changes a score that I've been given, or anything that I'm shown
   of a review.
7. No other agent sees my reviews.
8. Nobody submits or withdraws a review or a follow-up of their own call.
9. A trial never guesses. Whatever the unrecorded answers were, including whether an item applied, a
   call's score would be in its range. Every call in the averages would get a score, and their real
   average, rounded as usual, would be in the range shown.
10. Once an adopted version keeps a scale's names but changes what an old answer means, no trial
    reads that answer as if nothing had changed.
11. Trying an exact copy of the form in use says "same" for every review that was made on that
    version, with nothing unknown.
12. A follow-up only narrows. In every draft's trial, any range that a call still has lies within
    its range without that follow-up. Once nothing is unknown, both ends are the score that those
    answers earn on the draft, or the call is unscored.
13. A correction either replaces its review or changes nothing.
14. An invitation's code never works once its giver has stopped being a manager. The one exception,
    for data from an earlier release, is under Limits in README.md.

## Other rules

### Forms and scores
- Every section needs an item that has a weight. Item ids are unique in a form.
- If nothing in a section applies, its weight passes to the other sections. A critical item with no
  weight only makes its section count by failing it.
- In a failed section, each miss has its usual cost, and the critical items that failed it share the
  rest equally.
- A bonus that isn't earned is never a miss, and a bonus item takes no weight from an "n/a".
- Scores have two decimal places, and a tie rounds up. So may a score that's less than 0.00000001
  below a tie, as 82.994999996 does to 83.00. Equal misses may differ by 0.01, so that the
  deductions add up.

### Reviews
- A review where nothing that's scored applies is refused.
- A review names the version that was filled in, and gets 409 unless that's the one in use or it's
  a correction.
- A call may be reviewed more than once. Each review counts, and has its own follow-ups.
- A withdrawn review or follow-up is deleted, and leaves the trials too.
- A correction has its own id, time, `call` and `comment`, and its sender as its reviewer. It
  doesn't show what it replaced. A null `replaces` is the same as none.

### Drafts, trials and follow-ups
- A draft can't be adopted once another has been adopted since it was made. It can still be tried.
- None of a conversion's lists may be longer than the new scale. A level that's listed twice counts
  once.
- A new draft's conversion may be for a scale that no item is on, and it may be copied from any
  scale of the version in use. A new form's needn't fit a scale.
- Across versions, "another level" goes by name. Reversing a 1-to-5 scale with a conversion changes
  what "5" means, but not "3".
- The range of a `maybe_unscored` call counts answers that leave nothing to score as having lost
  nothing. So it can reach 100 where the call could only score 0 or go unscored.
- Whether an item is asked the same way goes by all of its scale's conversions, even one that no
  review needs.
- A follow-up with several faults is refused for the first of these: the draft, the review, its
  being your own call, and then each answer in the order that they were sent.
- A sample is chosen afresh for each request. So with `only=open` and `per_agent`, settling a call
  brings in that agent's next one, even between two pages.
- An empty `only` or `per_agent` is 400, though an empty `agent` or `version` filters nothing.

### Accounts
- Anyone with an account can be reviewed, even a lead, and even before they've joined.
- A name belongs to one account, whatever its case, even before its owner has joined. A new code for
  that account has to be asked for by its id.
- An invitation works once, for seven days. Nobody is promoted until they've joined, and a second
  invitation makes them an agent again.
- Managers can't demote, disable or reinvite themselves. Accounts are disabled and never removed,
  and their reviews stay. Disabling one ends its code, and it gets no other until it's enabled.
