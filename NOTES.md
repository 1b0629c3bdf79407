# Notes

## Open questions
- Should a tightening that's dropped and then adopted again count as a second tightening? Say that
  version 2 has one, version 3 doesn't, and version 4 has it again. For now a "good" from version 2
  stands, since its own scale already had that conversion, while one from version 3 may be "fair".
- A code whose giver left and came back before codes were ended for good still works, for the rest
  of its seven days, since nothing saved says that they left. Should an upgrade end every code?

## Rules that must always hold
1. An item that doesn't apply never counts against me. Its weight goes to the others in its section.
2. Improving one of my answers never lowers my score.
3. 100, less the deductions that I'm shown, plus the bonuses that I'm shown, is exactly the score
   that I'm shown.
4. Missing a critical item costs me that whole section, and no other.
5. A trial never guesses. Whatever the unrecorded answers were, including whether an item applied,
   a call's score would be in its range.
6. Trying or adopting a redesign never changes a score that I've already been given.
7. No other agent sees my reviews, and nobody submits or withdraws a review of their own call.
8. Trying an exact copy of the form in use says "same" for every review that was made on that
   version, with nothing unknown.
9. Whatever the unrecorded answers were, every call in a trial's averages would get a score, and
   their real average, rounded as usual, would be in the range shown.
10. A follow-up only narrows. In every draft's trial, any range that a call still has lies within
    its range without that follow-up. Once nothing is unknown, both ends are the score that those
    answers earn on the draft, or the call is unscored.
11. A follow-up never changes a score that I've been given, or anything that I'm shown of a review.
12. Nobody gives or withdraws a follow-up on their own call.
13. Where there's a cap, no review's score and no end of a trial's range is above it.
14. A cap changes nothing about a call that would score at or under it.
15. Once an adopted version keeps a scale's names but changes what an old answer means, no trial
    reads that answer as if nothing had changed.
16. A code never works once its giver has stopped being a manager.
17. A correction either replaces its review or changes nothing.

## Other rules
- Leads and managers both design and adopt forms. Only managers look after accounts.
- Managers are trusted. The rules are about accounts, and a manager can take over any, or make a
  second one and use it to follow up or withdraw a review of their own call.
- If nothing in a section applies, its weight passes to the other sections.
- Bonuses can take a score over 100, up to the cap if there is one. A failed section loses its
  bonuses.
- A cap changes no deduction. So a miss can raise a bonus that the cap had cut, even in another
  section.
- A redesign's item is the same question as an old one if it has the same id, however it's worded.
  A question whose meaning changes needs a new id.
- Scores have two decimal places, and a tie rounds up. Equal misses may differ by 0.01, so that the
  deductions add up. For the same reason, a miss in one section can move another's deductions by
  0.01.
- A score that's less than 0.00000001 below a tie may round up, as 82.994999996 does to 83.00. Its
  lines still add up.
- A critical item with no weight only makes its section count by failing it. If nothing else there
  applies, passing it leaves the section out.
- In a failed section, each miss has its usual cost, and the critical items that failed it share the
  rest equally.
- A bonus that isn't earned is never a miss, and a bonus item takes no weight from an "n/a".
- Every section needs an item that has a weight. Item ids are unique in a form.
- A review has to answer every item. One where nothing that's scored applies is refused.
- A review names the version that was filled in, and gets 409 unless that's the one in use or it's
  a correction.
- A call may be reviewed more than once, and each review counts.
- Reviews and drafts can't be edited. Replace a review with a correction, or discard a draft and
  send another. A withdrawn review is deleted, and leaves the trials too.
- A correction is a new review, with its own id, time, `call` and `comment`, and its sender as its
  reviewer. It doesn't show what it replaced. A null `replaces` is the same as none.
- A draft can't be adopted once another has been adopted since it was made. It can still be tried.
- A trial covers the reviews on all of its form's versions, and compares with the scores that they
  were given.
- The range of a `maybe_unscored` call counts answers that leave nothing to score as having lost
  nothing. So it can reach 100 where the call could only score 0 or go unscored.
- A conversion is for an old scale that has exactly the levels that it names. None of its lists may
  be longer than the new scale.
- A new draft's conversion may be for any scale of any version, even one that no item is on, and it
  may be copied from any scale of the version in use. A new form's needn't fit a scale.
- Across versions, "another level" goes by name. Reversing a 1-to-5 scale with a conversion changes
  what "5" means, and leaves "3" as it was.
- A follow-up is of one review. It says nothing about a second review of the same call.
- A follow-up's answer counts wherever its item is asked the same way. That compares all of the
  scale's conversions, even one that no review needs. A level that's listed twice counts once.
- An item's choices are just the answers that it could have had, even where its range is wider. A
  level that a conversion skips isn't one.
- A follow-up with several faults is refused for the first of these: the draft, the review, its
  being your own call, and then each answer in the order that they were sent.
- Withdrawing a review withdraws its follow-ups, whoever gave them. A withdrawn one is deleted.
- A sample is chosen afresh for each request. So with `only=open` and `per_agent`, settling a call
  brings in that agent's next one, even between two pages.
- An empty `only` or `per_agent` is 400, though an empty `agent` or `version` filters nothing.
- Anyone with an account can be reviewed, even a lead, and even before they've joined.
- A name belongs to one account, whatever its case, even before its owner has joined. A new code for
  that account has to be asked for by its id.
- An invitation works once, for seven days. It ends for good when its giver is demoted, disabled or
  reinvited, and gets 403 `inviter_left` until it expires or is replaced. Nobody is promoted until
  they've joined, and a second invitation makes them an agent again.
- Managers can't demote, disable or reinvite themselves. Accounts are disabled and never removed,
  and their reviews stay. Disabling one ends its code, and it gets no other until it's enabled.
