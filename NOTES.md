# Notes

## Open questions
- **Who designs a form?** The spec's first line has shift leads design and adopt forms, and its
  second paragraph has a manager define them. Both may. Only managers look after accounts.
- **What if nothing in a section applies?** There are no others in the section to take the weight,
  so it passes to the other sections. The alternative, full marks for the section, would reward a
  call for what never came up.
- **Can bonuses take a score over 100?** They can. A cap would make some bonuses worth less than
  the scorecard says.
- **Does a failed section keep its bonuses?** No. "Outright" is taken to include them.
- **When is a redesign's item the same question as an old one?** When it has the same id, however
  it's worded. A question whose meaning changes needs a new id.

## Rules that must always hold
1. An item that doesn't apply never counts against me. Its weight goes to the others in its section.
2. Improving one of my answers never lowers my score.
3. 100, less the deductions that I'm shown, plus the bonuses that I'm shown, is exactly the score
   that I'm shown.
4. Missing a critical item costs me that whole section, and no other.
5. A trial never guesses. Whatever the unrecorded answers were, the score would be in its range.
6. Trying or adopting a redesign never changes a score that I've already been given.
7. No other agent sees my reviews, and nobody submits or withdraws a review of their own call.
