# Reviews

## 2027-01-07, at 04b6f6f (after caps)
**No bug found.** All of this was tried on the built server:
- 586 random forms with caps, conversions, critical items and "n/a", 6,900 reviews and 7,200
  follow-ups, against a separate model in exact fractions. Scores, lines, ranges, choices, filters,
  pages and averages all agreed with README.md.
- Odd caps, names, ids and queries, repeated and misspelled fields, and README.md's examples.
- A stranger, another agent, a demoted lead, repeats with an `idempotency-key`, and twelve callers
  at once who follow up, adopt, submit or invite.
- A kill during 3,000 submissions, and then retries. None was lost or saved twice. Data from before
  caps opens unchanged. A second server on the same data, or a journal cut short, refuses to start.
- A 1,500-item form with the largest conversions, 21 versions and 1,000 reviews, whose trial took
  2.4 s. With 100,000 reviews of a small form it took 0.2 s.

### For the owner to decide
Each of these follows README.md or NOTES.md, but could mislead someone. The worst come first. They
use the form and call B from README.md's example. Call A is greeting yes, identity yes, solution
good, hold n/a and extra yes, which scores 105.

1. **A conversion that fits no old scale is accepted and ignored.** Tighten `quality` with
   `"converts": [{"fair": ["fair"], "good": ["fair", "good"]}]`, leaving out `poor`, which doesn't
   change. The draft gets 201, and A gets 105 to 105, "same", with nothing unknown. So it does if
   `poor` is there but spelled `Poor`. Written in full, A gets 75 to 105. Nothing tells the lead that
   the conversion wasn't used. Should such a draft be refused, or its trial say so?
2. **An adopted tightening is forgotten unless each later draft carries it.** Adopt that conversion,
   written in full, as version 2. A copy of version 2 gives A, from version 1, 75 to 105. A draft
   that drops the conversion gives it 105 to 105, "same". So does one that replaces it with the next
   tightening, `{"poor": ["poor"], "fair": ["poor", "fair"], "good": ["good"]}`, though version 2
   said that A's "good" may only be "fair". A scale can't have one conversion for each of those
   versions. Should a trial go through the versions in between?
3. **A follow-up answers a different question that reuses its id.** One draft adds `q6`, "Got
   consent": yes/no, weight 1, critical. Follow A up with yes, and discard that draft. Another adds
   `q6`, "Read the refund terms". There A gets 105 to 105, "same", though nobody listened for that,
   and answering it gets 409 `settled`. The second lead can't see the discarded draft, and the
   follow-up doesn't show what it was asked. Should it keep its question's words?
4. **A capped review doesn't say that it's capped** (the open question in NOTES.md). With a cap of
   100, A shows `extra` as "yes" with a bonus of 0.00, and nothing mentions a cap. With hold no it
   shows a deduction of 15.00 and a bonus of 5.00, and scores 90. So the miss seems to earn a bonus,
   and to cost 15 where the score fell by 10. An agent can't read the form to find out why.
5. **Some ranges are much wider than the call could score.** Let `solution` not apply. B gets 31.67
   to 91.67, though its only choices are fair (61.67) and n/a (71.67), so it can't fall. The averages
   take the wide range. And a form's only item, answered no and then allowed not to apply, gets 0 to
   100, where the call could only score 0 or go unscored.

Smaller things:
- Limits on text are in bytes, and README.md doesn't give them. The 26-character level name
  "Не соответствует ожиданиям" gets 400, and so does a comment of 1,400 Japanese characters.
- A misspelled filter, such as `perAgent=1`, is ignored, so the trial is of every review.
- `POST /login` gives `role` as 0, 1 or 2, where `GET /people` gives its name.
